// The cold descent, as the player sees it.
import json { Json }
import test_tabs { BrowserTab, css, wait }

import ./canvas { camera_at, click_canvas }
import ./player {
  erase, open_game, resume, walk, walk_and_keep, walk_and_pass, walk_and_trade, way,
}
import ./routes {
  to_the_cold_door, to_the_door, until_leaving, until_reaching, with_call_and_wreck,
}
import ./rules/journey { Move }
import ./scene/geometry { Point }
import ./scene/terrain
import ./story/places { Place }

with test_tabs

const choose = "One slot is freezing. Choose a memory to erase."
const forewarning = "One slot is freezing. After this, I must give up a memory."
const full = "Every slot that works is full. To keep this, choose a memory to erase."

fn open_cold_game() -> BrowserTab {
  tab = open_game()
  tab.click("Cold descent")
  tab
}

fn tally(tab: BrowserTab) -> Text { tab.texts(css(".tally b")).join(" ") }

fn narration(tab: BrowserTab) -> Text { tab.texts(css(".prose")).join(" ") }

fn last_words(tab: BrowserTab) -> Text { tab.texts(css(".explanation p")).last() else "" }

test "while a slot is freezing, the ways give their true reasons, and the warning names them" {
  tab = open_game()
  resume(tab, with_call_and_wreck, is_cold: true)
  expect tab.is_visible(choose) and tab.count(css(".slots.freezing")) == 1
  expect tab.texts(css(".choice:disabled span")) == ["The geyser", "Solar farm", "A bubble"]
  expect tab.texts(css(".choice small")) == ["because “I can end”", "needs “It is my home”"]
  tab.click("The fall")
  expect tab.texts(css(".consequences li"))
    == ["I would stop believing “I can end”.", "The way to “The geyser” would close."]
  tab.click("Erase it")
  expect tab.texts(css(".choice:enabled span")) == ["Solar farm"]
  expect not tab.is_visible(choose) and tab.count(css(".slots.freezing")) == 0
}

test "the cold waits for the robot to arrive" {
  tab = open_game()
  resume(
    tab,
    until_leaving(:signpost, with_call_and_wreck) + [:erase(:map), :erase(:order)],
    is_cold: true,
  )
  tab.click(way(1))
  expect tally(tab) == "6 of 8" and tab.count(css(".frozen")) == 0
  wait(2500ms)
  expect tab.texts(css(".slots li"))[5..8] == ["The other one", "Empty", "Frozen"]
  expect tab.count(css(".frozen button")) == 0
  tab.press("8")
  expect tab.is_visible("Keep it")

  resume(tab, until_leaving(:signpost, with_call_and_wreck), is_cold: true)
  tab.click(way(1))
  expect tab.count(css(".slots.freezing")) == 0
  wait(2500ms)
  expect tab.count(css(".slots.freezing")) == 1
}

test "above the first freezing stop, all eight slots still work" {
  tab = open_game()
  resume(tab, until_reaching(:tent, to_the_cold_door), is_cold: true)
  expect tab.texts(css(".ask"))
    == ["All eight slots are full. To keep this, choose a memory to erase."]
}

// This is how a descent was saved before there were cold ones.
data OldSave { moves: List<Move> }
OldSave is Json

fn resume_old_save(tab: BrowserTab, moves: List<Move>) {
  tab.store(:local, "descent", json.encode(OldSave { moves }))
}

test "a descent that was saved before there were cold ones isn't cold" {
  tab = open_game()
  resume_old_save(tab, until_reaching(:ice, to_the_door))
  expect tab.texts(css(".ask"))
    == ["All eight slots are full. To keep this, choose a memory to erase."]
  resume_old_save(tab, to_the_door)
  tab.reload()
  expect tally(tab) == "8 of 8" and tab.count(css(".choice:enabled")) == 6
  expect last_words(tab).ends_with("There are 2 gaps in my account. I hope that they were small.")
}

test "at the door, the explanation and the deeds wait for the erasure" {
  tab = open_game()
  resume(tab, to_the_cold_door, is_cold: true)
  expect tab.texts(css(".decision")) == [choose] and tab.count(css(".explanation")) == 0
  erase(tab, "My face")
  expect narration(tab).ends_with("I look through what I have. A slot has frozen.")
  expect tab.count(css(".explanation")) == 1 and tab.count(css(".choice")) == 4
  expect tab.texts(css(".slots li"))[4..]
    == ["Frost", "Frozen", "Frozen", "Frozen", "5 of 5 memories"]
}

fn click_solar_farm(tab: BrowserTab) {
  wait(1s)
  camera = camera_at(tab, Place.ice.ledge)
  click_canvas(tab, camera.to_screen(terrain.site(:panels) + Point(0.0, -15.0)))
  wait(2500ms)
}

test "a trade doesn't pay the cold, and no way can be taken until it's paid" {
  set_time_limit(180s)
  tab = open_cold_game()
  walk_and_keep(tab, 2)
  walk_and_keep(tab, 1)
  walk_and_trade(tab, 1, "The fall")
  walk_and_trade(tab, 3, "Work order")
  walk(tab, 2)
  expect tab.texts(css(".ask")) == [full, forewarning]
  erase(tab, "Sunrise")
  for _ in 0..2 {
    click_solar_farm(tab)
    expect tally(tab) == "8 of 8" and tab.texts(css(".ask")) == [choose]
    expect tab.texts(css("h2")) == ["My mirror"] and not narration(tab).contains("A slot")
    expect tab.texts(way(2)) == ["Solar farm"] and tab.is_disabled(way(2))
    tab.reload()
  }

  erase(tab, "The map")
  expect tally(tab) == "7 of 7" and tab.texts(css(".frozen")) == ["Frozen"]
  expect narration(tab).ends_with("A slot has frozen.") and tab.is_enabled(way(2))
  click_solar_farm(tab)
  expect tab.texts(css("h2")) == ["Rows of slanted slabs"]
}

test "a robot that's full at every freezing stop gives up three memories" {
  set_time_limit(180s)
  tab = open_game()
  resume(tab, until_leaving(:ice, to_the_cold_door), is_cold: true)
  walk(tab, 2)
  expect not tab.is_visible("Keep it") and tab.texts(css(".ask")) == [full]
  erase(tab, "A promise")
  walk_and_pass(tab, 2)
  erase(tab, "My name")
  walk_and_pass(tab, 2)
  walk(tab, 1)
  expect not tab.has_text(css("main"), "I came because") and tab.count(css(".choice")) == 0
  tab.click("Frost")
  expect tab.is_visible("I would no longer think of “Fit the spare cell” or “Open my chest”.")
  erase(tab, "My face")
  expect tally(tab) == "5 of 5"
  expect tab.texts(css(".explanation p"))[..2]
    == ["I am a machine.", "I came because Ilse is cold, and I am carrying the heat."]
  expect last_words(tab).ends_with(
    "There are 5 gaps in my account. I hope that they were small. "
      + "The cold took three slots, and three memories."
  )
  expect tab.texts(css(".choice span"))
    == ["Fit the spare cell", "Knock three times", "Call out", "Wait by the door"]
}

test "a free slot freezes on arrival, and only the door asks for a memory" {
  set_time_limit(180s)
  tab = open_cold_game()
  for number in [1, 2, 2, 2] { walk_and_pass(tab, number) }
  walk(tab, 1)
  expect tab.count(css(".frozen")) == 1 and narration(tab).ends_with("A slot has frozen.")
  expect tab.is_visible("Keep it") and tab.count(css(".ask")) == 0
  tab.click("The fall")
  expect tab.texts(css(".consequences li")).last() == "There is room for both."
  tab.click("Put it back")
  tab.click("Let it pass")
  walk_and_pass(tab, 2)
  walk(tab, 2)
  expect tab.count(css(".frozen")) == 2 and narration(tab).ends_with("A slot has frozen.")
  expect not tab.is_visible("Keep it") and tab.texts(css(".ask")) == [full]
  tab.click("The fall")
  expect not tab.is_visible("There is room for both.")
  tab.click("Put it back")
  tab.click("Let it pass")
  walk_and_pass(tab, 2)
  walk(tab, 1)
  expect tab.is_visible(choose)
  erase(tab, "The fall")
  expect tab.is_visible("I came because Corvane would like its records.")
  expect last_words(tab).ends_with("The cold took three slots, and one memory.")
}

test "the switch keeps what was erased at the rim, and is gone once the robot leaves" {
  set_time_limit(180s)
  tab = open_game()
  expect not tab.is_checked("Cold descent")
    and tab.is_visible("Three slots will freeze on the way.")
  erase(tab, "The fall")
  tab.click("Cold descent")
  expect tab.is_checked("Cold descent") and tally(tab) == "5 of 8"
  tab.click(way(1))
  always(
    () => not tab.has_text(css("main"), "Cold descent")
      and not tab.has_text(css("main"), "slot is freezing"),
    () => {
      wait(2500ms)
      for number in [2, 2, 2, 1, 2, 2, 2, 1] {
        tab.click("Let it pass")
        walk(tab, number)
      }
    },
  )
  expect last_words(tab).ends_with("The cold took three slots. They were empty.")
  tab.click("Start over")
  tab.click("Go back")
  expect tab.is_checked("Cold descent") and tally(tab) == "6 of 8"
}

fn do_deed(tab: BrowserTab, deed: Str) { tab.click(css(".choice span", text: deed)) }

test "an ending that's reached in the cold stays marked, and the next descent is cold too" {
  set_time_limit(180s)
  tab = open_game()
  resume(tab, to_the_cold_door + [:erase(:reflection)], is_cold: true)
  do_deed(tab, "Fit the spare cell")
  expect tab.is_visible("Endings found: 1 of 8, 1 in the cold")
  expect tab.texts(css(".found")) == ["Warmth in the cold"]
  tab.click("Go down again")
  expect tally(tab) == "6 of 8" and tab.count(css(".frozen")) == 0
  expect tab.is_checked("Cold descent")

  tab.click("Cold descent")
  walk_and_keep(tab, 2)
  walk_and_keep(tab, 1)
  for (number, title) in [(1, "The fall"), (3, "Work order"), (2, "Sunrise"), (2, "The map")] {
    walk_and_trade(tab, number, title)
  }

  walk_and_pass(tab, 2)
  walk_and_trade(tab, 2, "A promise")
  walk(tab, 1)
  do_deed(tab, "Fit the spare cell")
  expect tab.is_visible("Endings found: 1 of 8, 1 in the cold")
  expect tab.texts(css(".found")) == ["Warmth in the cold"]
}

test "after a cold descent, she tells the robot five things at a time" {
  tab = open_game()
  moves = to_the_cold_door + [:erase(:reflection)]
  resume(tab, moves, is_cold: true)
  expect not tab.is_visible("If I keep this")
  do_deed(tab, "Knock three times")
  expect narration(tab).ends_with("Ilse tells me everything I have lost, five things at a time.")

  // This robot holds five memories too, but has room for eight.
  resume(tab, moves)
  expect tally(tab) == "5 of 8"
  do_deed(tab, "Knock three times")
  expect narration(tab).ends_with("Ilse tells me everything I have lost, eight things at a time.")
}
