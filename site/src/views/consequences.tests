import test_tabs { css, wait }

import ../rules/journey { Move }
import ../player { open_game, resume, to_the_door, walk, walk_and_keep, walk_and_trade }

with test_tabs

test "pointing at a memory marks what rests on it, and erases nothing" {
  tab = open_game()
  tab.hover("The map")
  expect tab.texts(css(".belief.doomed")) == ["I know the way", "I was sent"]
  expect tab.texts(css(".doomed strong")) == ["I know the way.", "I was sent."]
  tab.hover(css("h2"))
  expect tab.count(css(".doomed")) == 0 and tab.count(css(".belief")) == 3
}

test "what the page says of a trade is what then happens" {
  tab = open_game()
  walk_and_keep(tab, 2)
  walk_and_keep(tab, 1)
  walk(tab, 1)
  expect tab.is_visible("With it, I could believe “She is alive”, “She waits for me”.")
  tab.click("The map")
  expect tab.texts(css(".consequences li")) == [
    "I would stop believing “I know the way”, “I was sent”.",
    "I could no longer say “Orison” or “Halcyon”.",
    "The way to “Corvane uplink” would close.",
    "I would come to believe “She is alive”, “She waits for me”.",
  ]
  tab.click(css(".erase"))
  expect tab.texts(css(".belief"))
    == ["I am somebody", "I have a friend", "She is alive", "She waits for me"]
  expect tab.texts(css(".choice:disabled span")) == ["A bowl, tipped up"]
}

test "a circle is pointed out, and falls" {
  tab = open_game()
  walk_and_keep(tab, 2)
  walk_and_keep(tab, 1)
  walk_and_trade(tab, 1, "The fall")
  tab.click("One window")
  expect tab.has_text(css(".consequences"), "a circle holds nothing up")
  tab.click("Erase it")
  wait(4s)
  expect tab.texts(css(".conclusion strong"))
    == ["I know the way.", "I was sent.", "I am somebody.", "I have a friend below."]
}

test "at the door, the warning names the deeds that would go" {
  tab = open_game()
  resume(tab, to_the_door)
  tab.click("Frost")
  expect tab.texts(css(".consequences li")) == [
    "I would stop believing “The base is freezing”, “I can bring heat”, “My own cell fits”.",
    "I would no longer think of “Fit the spare cell” or “Open my chest”.",
  ]
  tab.click("Erase it")
  expect tab.texts(css(".choice span"))
    == ["Knock three times", "Call out", "Wipe my treads", "Wait by the door"]
}

// This robot isn't somebody, so the mirror is closed to it. The drawing could still make it one.
const to_the_sign: List<Move> = [
  :erase(:voice), :erase(:map), :go(:mast), :let_pass, :go(:tracks), :let_pass, :go(:gully),
  :let_pass, :go(:signpost),
]

test "the sign may fit further down, by way of a belief that's still to come" {
  tab = open_game()
  resume(tab, to_the_sign)
  expect tab.texts(css(".consequences li"))
    == ["It tells me nothing new yet, but it may fit something further down."]
}

test "the fall doesn't fit further down, once the way to the mirror can't open" {
  tab = open_game()
  resume(tab, to_the_sign + [:let_pass])
  tab.click("The fall")
  expect tab.texts(css(".consequences li")) == ["No belief would fall."]
}
