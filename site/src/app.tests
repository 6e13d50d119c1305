import test_tabs { css, open_tab, wait }

import ./player {
  carry_the_cell_down, erase, open_game, resume, walk, walk_and_keep, walk_and_pass, walk_and_trade,
  way,
}
import ./routes { the_plain_way }

with test_tabs

test "the canvas shows a sunrise over dark ground" {
  tab = open_tab("/")
  wait(100ms)
  box = tab.bounding_box(css("canvas"))
  sun_y = box.height - 371.0 * min(box.width / 760.0, box.height / 530.0)
  expect tab.color_at(css("canvas"), box.width * 0.53, sun_y).r > 220
  expect tab.color_at(css("canvas"), 20.0, box.height - 20.0).r < 60
}

test "the robot wakes with six memories, and three conclusions" {
  tab = open_game()
  expect tab.texts(css(".slots li")) == [
    "A voice", "My name", "Sunrise", "The map", "Work order", "The fall", "Empty", "Empty",
    "6 of 8 memories",
  ]
  expect tab.texts(css(".conclusion")) == [
    "I have a map, and I saw where the sun rose. I know the way.",
    "I have an order, and a map to go with it. I was sent.",
    "I have a name, and I have been teased. I am somebody.",
  ]
}

test "the example in README.md plays as it's shown" {
  tab = open_game()
  tab.click("Survey cairn")
  wait(2500ms)
  expect tab.is_visible("Four letters, stitched in red on the cuff of a glove: [name unread].")
  tab.click("Keep it")
  expect tab.texts(css(".conclusion")).last()
    == "The voice has a name, and it is Ilse. I have a friend below."
  expect tab.texts(css(".choice:enabled span")).has("Our bench")
  tab.click("Her name")
  expect tab.texts(css(".consequences li")) == [
    "I would stop believing “I have a friend”.",
    "I could no longer say “Ilse”.",
    "The way to “Our bench” would close.",
  ]
  tab.click("Erase it")
  wait(4s)
  expect tab.count(css(".gap")) == 1
  expect tab.texts(css(".closed > *")) == ["A plank on two stones", "needs “I have a friend”"]
}

test "a ninth memory can be kept only in place of another" {
  tab = open_game()
  walk_and_keep(tab, 2)
  walk_and_keep(tab, 3)
  expect tab.texts(css(".tally")) == ["8 of 8 memories"]
  walk(tab, 1)
  expect not tab.is_visible("Keep it") and tab.is_visible("690 m below the rim")
  tab.click("The fall")
  tab.click("Put it back")
  tab.click("Sunrise")
  tab.click("Erase it for “One window”")
  expect tab.texts(css(".slot")) == [
    "A voice", "My name", "The map", "Work order", "The fall", "Her name", "A song", "One window",
  ]
}

test "erasing a memory takes its conclusions, and closes their way" {
  tab = open_game()
  walk_and_keep(tab, 2)
  expect tab.is_enabled(way(3)) and tab.has_text(way(3), "because “I have a friend”")
  erase(tab, "A voice")
  wait(4s)
  expect tab.texts(css(".conclusion strong")) == ["I know the way.", "I was sent."]
  expect tab.count(css(".gap")) == 2
  expect tab.is_disabled(way(3)) and tab.has_text(way(3), "needs “I have a friend”")
}

test "a memory is put back by a second click, and a robot can be left with no belief" {
  tab = open_game()
  expect tab.is_disabled("Start over")
  tab.click("The fall")
  expect tab.texts(css(".decision h3")) == ["Memory: The fall"]
  tab.click(css(".slot", text: "The fall"))
  expect tab.texts(css(".decision h3")) == ["Which way down?"] and tab.count(css(".slot")) == 6
  erase(tab, "The map")
  expect tab.is_enabled("Start over")
  erase(tab, "A voice")
  expect tab.texts(css(".web")) == ["Nothing that I have adds up to anything."]
  wait(4s)
  expect tab.count(css(".gap")) == 3 and tab.count(css(".conclusion, .afterimage")) == 0
}

test "a double click makes one move" {
  tab = open_game()
  walk(tab, 2)
  tab.double_click("Keep it")
  wait(3s)
  expect tab.is_visible("230 m below the rim") and tab.count(css(".slot")) == 7
}

test "a whole descent ends with an explanation and a deed, and can be played again" {
  set_time_limit(120s)
  tab = open_game()
  carry_the_cell_down(tab)
  expect tab.is_visible("1,840 m below the rim")
  expect tab.texts(css(".explanation p")) == [
    "My name is Tuppence.",
    "I came because Ilse is cold, and I am carrying the heat.",
    "I know this because I kept a voice, her name, a spare cell, one window and some frost. "
      + "There are 2 gaps in my account. I hope that they were small.",
  ]
  expect tab.texts(css(".choice span"))
    == ["Fit the spare cell", "Knock three times", "Call out", "Wipe my treads", "Wait by the door"]
  expect tab.is_visible("3 other things did not occur to me.")
  tab.click(way(1))
  expect tab.texts(css("h2")) == ["Warmth"] and tab.has_text(css(".prose"), "about the tea.")
  tab.click("A voice")
  expect tab.count(css(".erase")) == 0
  tab.click("Put it back")
  tab.click("Go down again")
  expect tab.is_visible("0 m below the rim") and tab.count(css(".gap")) == 0
}

test "the explanation changes if the robot forgets at the door" {
  set_time_limit(120s)
  tab = open_game()
  carry_the_cell_down(tab)
  erase(tab, "Her name")
  expect tab.is_visible("I came because something here is broken, and I have the part.")
  erase(tab, "Frost")
  erase(tab, "My name")
  expect tab.is_visible("I came because the ground sloped.")
  expect tab.texts(css(".choice")) == ["Wait by the door"]
}

test "a robot that is only somebody says so, and lists the memories that prove nothing" {
  tab = open_game()
  resume(tab, the_plain_way)
  for title in ["The map", "Work order"] { erase(tab, title) }
  expect tab.texts(css(".answer, .answer + p")) == [
    "I do not know why I came. But it was I who came.",
    "I know this because I kept a voice and my name. "
      + "I also have a sunrise and a fall. They prove nothing. I kept them anyway. "
      + "There are 2 gaps in my account. I hope that they were small.",
  ]
  expect tab.texts(css(".choice")) == ["Wait by the door"]
  expect tab.is_visible("7 other things did not occur to me.")
}

test "an ending is listed in its place, among what the others need" {
  tab = open_game()
  resume(tab, the_plain_way)
  tab.click(css(".choice span", text: "Recover the records"))
  expect tab.texts(css(".scene .eyebrow, .scene h2")) == ["The end", "Order Closed"]
  expect tab.texts(css(".decision h3, .endings li")) == [
    "Endings found: 1 of 8", "needs “I can bring heat”", "needs “My own cell fits”",
    "needs “She is alive”", "needs “I have a friend”", "needs “It is my home”",
    "needs “It is worth seeing”", "Order Closed", "needs nothing at all",
  ]
}

test "a robot that has lost its name can still be somebody, and come home" {
  tab = open_game()
  resume(tab, [
    :go(:mast), :let_pass, :go(:tracks), :keep, :go(:overlook), :let_pass, :go(:signpost), :keep,
    :erase(:own_name), :go(:pipeline), :let_pass, :go(:panels), :let_pass, :go(:crates), :let_pass,
    :go(:lamp), :let_pass, :go(:door),
  ])
  wait(4s)
  expect tab.texts(css(".explanation p"))[..2]
    == ["I have lost my name, but I had one.", "I did not come. I came back. I live here."]
  expect tab.name_of(css("canvas")).starts_with("A robot in a crater. Its labels: Me, ")
  expect not tab.screen().contains("Tuppence") and not tab.has_text(css("main"), "Tuppence")
}

test "a robot that gives up every name reaches its ending without showing one" {
  set_time_limit(120s)
  tab = open_game()
  names = ["Ilse", "Tuppence", "Orison", "Halcyon", "Corvane", "Brindle"]
  expect tab.screen().contains("Tuppence") and tab.screen().contains("Halcyon")
  for title in ["My name", "The map", "Work order"] { erase(tab, title) }
  always(
    () => {
      shown = tab.screen()
      not names.any(name => shown.contains(name))
    },
    () => {
      for number in [1, 2, 1, 3, 1] { walk_and_keep(tab, number) }
      for title in ["Sunrise", "The fall", "Frost"] { walk_and_trade(tab, 2, title) }
      walk(tab, 1)
      tab.click(way(1))
    },
  )
  expect tab.is_visible("I came because someone is waiting, and I am late.")
  expect tab.has_text(css(".prose"), "starting with her name.")
}

test "random use never breaks the page" {
  set_time_limit(120s)
  tab = open_game()
  tab.run_random_steps(40)
  expect tab.count(css(".slot")) <= 8
}

test "an experience is told only while it's offered or held, and one that passes leaves nothing" {
  tab = open_game()
  walk(tab, 2)
  expect tab.texts(css(".recollection"))
    == ["Four letters, stitched in red on the cuff of a glove: [name unread]."]
  tab.click("Keep it")
  expect tab.is_visible("Four letters, stitched in red on the cuff of a glove: Ilse.")
  erase(tab, "Her name")
  expect tab.count(css(".recollection")) == 0
  walk_and_pass(tab, 2)
  expect tab.count(css(".recollection")) == 0 and tab.count(css(".slot")) == 6
}

test "a second set of support is drawn as a spare thread until it's needed" {
  tab = open_game()
  walk_and_keep(tab, 2)
  walk_and_keep(tab, 2)
  expect tab.count(css(".web path")) == 9 and tab.count(css(".web .spare")) == 1
  erase(tab, "Her name")
  expect tab.count(css(".web path")) == 8 and tab.count(css(".web .spare")) == 0
}
