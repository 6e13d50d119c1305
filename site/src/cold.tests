// The cold descent, as the player sees it.
import test_tabs { BrowserTab, css, wait }

import ./player { erase, open_game, resume, resume_cold, to_the_cold_door, to_the_door, walk, way }
import ./rules/journey { Move }

with test_tabs

const choose = "One slot is freezing. Choose a memory to erase."

fn tally(tab: BrowserTab) -> Text { tab.texts(css(".tally b")).join(" ") }

fn narration(tab: BrowserTab) -> Text { tab.texts(css(".prose")).join(" ") }

fn last_words(tab: BrowserTab) -> Text { tab.texts(css(".explanation p")).last() else "" }

// It's full, with the wreck and the fall among its memories, and has let the knocking pass.
const to_the_water_line: List<Move> = [
  :go(:mast), :keep, :go(:tracks), :let_pass, :go(:gully), :keep, :go(:signpost), :let_pass,
  :go(:pipeline), :let_pass,
]

test "while a slot is freezing, the ways give their true reasons, and the warning names them" {
  tab = open_game()
  resume_cold(tab, to_the_water_line)
  expect tab.is_visible(choose) and tab.count(css(".slots.freezing")) == 1
  expect tab.texts(css(".choice:disabled span")) == ["The geyser", "Solar farm", "A bubble"]
  expect tab.texts(css(".choice small")) == ["because “I can end”", "needs “It is my home”"]
  tab.click("The fall")
  expect tab.texts(css(".consequences li"))
    == ["I would stop believing “I can end”.", "The way to “The geyser” would close."]
  tab.click("Erase it")
  expect tab.texts(css(".choice:enabled span")) == ["Solar farm"]
  expect not tab.is_visible(choose) and tab.count(css(".slots.freezing")) == 0
}

test "the cold waits for the robot to arrive" {
  tab = open_game()
  resume_cold(tab, to_the_water_line[..8] + [:erase(:map), :erase(:order)])
  tab.click(way(1))
  expect tally(tab) == "6 of 8" and tab.count(css(".frozen")) == 0
  wait(2500ms)
  expect tab.texts(css(".slots li"))[5..8] == ["The other one", "Empty", "Frozen"]
  expect tab.count(css(".frozen button")) == 0
  tab.press("8")
  expect tab.is_visible("Keep it")

  resume_cold(tab, to_the_water_line[..8])
  tab.click(way(1))
  expect tab.count(css(".slots.freezing")) == 0
  wait(2500ms)
  expect tab.count(css(".slots.freezing")) == 1
}

test "above the first freezing stop, all eight slots still work" {
  tab = open_game()
  resume_cold(tab, to_the_cold_door[..7])
  expect tab.texts(css(".ask"))
    == ["All eight slots are full. To keep this, choose a memory to erase."]
}

test "a descent that was saved before there were cold ones isn't cold" {
  tab = open_game()
  resume(tab, to_the_door[..9])
  expect tab.texts(css(".ask"))
    == ["All eight slots are full. To keep this, choose a memory to erase."]
  resume(tab, to_the_door)
  tab.reload()
  expect tally(tab) == "8 of 8" and tab.count(css(".choice:enabled")) == 6
  expect last_words(tab).ends_with("There are 2 gaps in my account. I hope that they were small.")
}

test "at the door, the explanation and the deeds wait for the erasure" {
  tab = open_game()
  resume_cold(tab, to_the_cold_door)
  expect tab.texts(css(".decision")) == [choose] and tab.count(css(".explanation")) == 0
  erase(tab, "My face")
  expect narration(tab).ends_with("I look through what I have. A slot has frozen.")
  expect tab.count(css(".explanation")) == 1 and tab.count(css(".choice")) == 4
  expect tab.texts(css(".slots li"))[4..]
    == ["Frost", "Frozen", "Frozen", "Frozen", "5 of 5 memories"]
}
