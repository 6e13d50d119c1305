// Reading an experience before choosing whether to keep it.
import test_tabs { BrowserTab, css, wait }

import ./player { erase, open_game, resume, walk, walk_and_keep, walk_and_pass, way }

with test_tabs

const heading = "If I keep this"
const radio = "Nine seconds of radio: “…main cell has cracked. If anyone is up there…”"
const windows = "Forty dark windows, and one that was very slightly less dark."

fn under_the_paragraph(tab: BrowserTab) -> List<Text> { tab.texts(css(".prose ~ *")) }

fn expect_offered(tab: BrowserTab, recollection: Str) {
  expect under_the_paragraph(tab) == [heading, recollection]
  expect tab.is_visible(heading) and tab.texts(css(".unkept")) == [recollection]
}

fn expect_kept(tab: BrowserTab, recollection: Str) {
  expect under_the_paragraph(tab) == [recollection]
  expect tab.texts(css(".recollection")) == [recollection] and tab.count(css(".unkept")) == 0
}

test "an offer is told on arrival and after a reload, and turns gold when it's kept" {
  tab = open_game()
  tab.click(way(1))
  always(() => under_the_paragraph(tab) == [], () => wait(1s))
  wait(1500ms)
  for _ in 0..2 {
    expect_offered(tab, radio)
    expect tab.count(css(".vacant")) == 2
    tab.reload()
  }

  tab.click("Keep it")
  expect_kept(tab, radio)
  expect tab.texts(css(".tally b")) == ["7 of 8"]
}

test "an offer that's let pass goes with its heading, and the next one is told" {
  tab = open_game()
  walk_and_pass(tab, 1)
  for words in [heading, "Nine seconds of radio"] { expect not tab.has_text(css("main"), words) }
  expect tab.texts(css(".tally b")) == ["6 of 8"]
  walk(tab, 2)
  expect_offered(
    tab,
    "Boots and treads, side by side. The boots took short steps, so I could keep up.",
  )
}

test "an offer stays beside an open memory, and turns gold when it's traded for" {
  tab = open_game()
  walk_and_keep(tab, 1)
  walk_and_keep(tab, 2)
  walk(tab, 1)
  expect_offered(tab, windows)
  tab.click("The fall")
  expect_offered(tab, windows)
  expect tab.is_visible("A white flash. The sky and the ground changed places eleven times.")
  tab.click("Erase it for “One window”")
  expect_kept(tab, windows)
}

test "an offer has a name in it only while the robot holds a memory of that name" {
  tab = open_game()
  for number in [1, 2, 1] { walk_and_pass(tab, number) }
  walk(tab, 2)
  sign = "The sign said Halcyon, 2 km. Under that, in paint: “Wipe your treads.”"
  expect_offered(tab, sign)

  resume(tab, [:go(:mast), :let_pass, :go(:tracks), :let_pass, :go(:overlook), :let_pass])
  erase(tab, "The map")
  walk(tab, 2)
  expect_offered(
    tab,
    "The sign said [name unread], 2 km. Under that, in paint: “Wipe your treads.”",
  )
  expect not tab.screen().contains("Halcyon")
  tab.click("Keep it")
  expect_kept(tab, sign)
}

test "a name that only the offer would give is marked as unread, until it's kept" {
  tab = open_game()
  walk(tab, 2)
  expect_offered(tab, "Four letters, stitched in red on the cuff of a glove: [name unread].")
  expect not tab.screen().contains("Ilse")
  tab.click("Keep it")
  expect_kept(tab, "Four letters, stitched in red on the cuff of a glove: Ilse.")
  walk_and_pass(tab, 2)
  walk(tab, 2)
  expect_offered(
    tab,
    "A robot like me, called [name unread]. It stopped while it was facing downhill.",
  )
}

test "the letter has the name that the robot holds, and marks the other as unread" {
  tab = open_game()
  resume(tab, [
    :go(:mast), :let_pass, :go(:tracks), :keep, :go(:overlook), :keep, :go(:signpost), :let_pass,
    :go(:pipeline), :let_pass, :go(:panels), :let_pass, :go(:rover),
  ])
  expect_offered(
    tab,
    "“I sent you up to the sun so you would last, Tuppence. Stay there. Love, [name unread].”",
  )
}

test "an offer is told in the same way while a slot is freezing" {
  tab = open_game()
  tab.click("Cold descent")
  walk_and_keep(tab, 1)
  walk_and_keep(tab, 2)
  for number in [1, 2] { walk_and_pass(tab, number) }
  walk(tab, 1)
  expect tab.count(css(".freezing")) == 1
  expect_offered(tab, "Three knocks in the pipe, a rest, and three more. Pipes do not count.")
  tab.click("Let it pass")
  expect under_the_paragraph(tab) == []
  expect tab.is_visible("One slot is freezing. Choose a memory to erase.")
}
