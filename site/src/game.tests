import test_tabs { css, wait }

import ./player { erase, open_game, walk_and_keep, way }
import ./routes { to_the_cold_door, to_the_door, until_leaving, until_reaching }
import ./story/places { Place }

with test_tabs

test "a reload in the middle of a walk arrives, and what was erased stays erased" {
  tab = open_game()
  erase(tab, "The map")
  tab.click(way(2))
  tab.reload()
  expect tab.is_visible("Keep it") and tab.count(css(".slot")) == 5
  expect tab.count(css(".gap")) == 2 and not tab.has_text(css("main"), "Halcyon")
}

test "no memory can be opened during a walk" {
  tab = open_game()
  tab.click(way(2))
  expect tab.texts(css(".scene")) == ["Going down to Survey cairn My left tread squeaks."]
  tab.click("The map")
  wait(3s)
  expect tab.is_visible("Keep it")
}

test "starting over asks first, and cuts a walk short" {
  tab = open_game()
  walk_and_keep(tab, 2)
  tab.click("Start over")
  tab.click("Cancel")
  expect tab.count(css(".slot")) == 7
  tab.click(way(1))
  tab.click("Start over")
  tab.click("Go back")
  expect tab.count(css(".slot")) == 6 and tab.is_visible("Relay mast")
}

test "two tabs share one descent, and an offer can't be traded for twice" {
  set_time_limit(120s)
  (first, second) = (open_game(), open_game())
  walk_and_keep(first, 2)
  walk_and_keep(second, 1)
  player.walk(first, 1)
  second.click("The map")
  erase(first, "The fall")
  expect second.count(css(".erase")) == 0 and second.is_visible("One window")
  expect second.texts(css(".slot")) == first.texts(css(".slot"))
}

test "a tab that missed a move doesn't erase on the strength of its old warning" {
  tab = open_game()
  walk_and_keep(tab, 2)
  walk_and_keep(tab, 2)
  tab.click("Two tracks")
  expect tab.has_text(css(".consequences"), "No belief would fall.")

  // Another tab erases the glove while this one is frozen, so the friend now rests on the tracks.
  newer = json.encode(Save { moves: [:go(:cairn), :keep, :go(:tracks), :keep, :erase(:glove)] })
  tab.store(:local, "descent", newer, is_heard: false)
  tab.click("Erase it")
  expect tab.stored(:local, "descent") == newer
  tab.click("Two tracks")
  expect tab.has_text(css(".consequences"), "I would stop believing “I have a friend”.")
}

test "going down again in a tab that was left at an ending doesn't wipe a newer descent" {
  tab = open_game()
  tab.store(:local, "descent", json.encode(Save { moves: to_the_door + [:finish(:warmth)] }))
  newer = json.encode(Save { moves: [:go(:mast), :keep] })
  tab.store(:local, "descent", newer, is_heard: false)
  tab.click("Go down again")
  expect tab.stored(:local, "descent") == newer
  expect tab.texts(css("h2")) == ["Relay mast"]
}

// Every kind of decision is among these, with an opened memory as the last.
const decisions: List<(List<Move>, Bool)> = [
  (until_reaching(:cairn, to_the_door), false),
  (until_leaving(:cairn, to_the_door), false),
  (to_the_door, false),
  (to_the_door + [:finish(:warmth)], false),
  (until_reaching(:overlook, to_the_door), true),
]

test "no button in a tab that has missed a move changes the save" {
  set_time_limit(300s)
  tab = open_game()
  newer = json.encode(Save { moves: [:go(:mast), :keep], endings: [:view] })
  for (moves, opens_memory) in decisions {
    var pressed = 0
    loop {
      tab.store(:local, "descent", json.encode(Save {}))
      tab.store(:local, "descent", json.encode(Save { moves }))
      if opens_memory { tab.press("1") }
      buttons = tab.texts(css(".choice span, .decision footer button")) + ["Start over"]
      button = buttons.get(pressed) else break
      tab.store(:local, "descent", newer, is_heard: false)
      tab.press_in(
        if button == "Start over" { button } else { css(".decision button", showing: button) },
        "enter",
      )
      if button == "Start over" { tab.click("Go back") }
      expect (button, tab.stored(:local, "descent")) == (button, some(newer))
      pressed += 1
    }

    expect pressed >= 2
  }
}

test "a forged save can't overfill the mind or jump to the door" {
  tab = open_game()
  moves: List<Move> = [:go(:mast), :keep, :go(:pod), :keep, :go(:gully), :keep, :go(:door)]
  tab.store(:local, "descent", json.encode(Save { moves }))
  tab.reload()
  expect tab.count(css(".slot")) == 8 and tab.is_visible("690 m below the rim")
}

test "the game can be played over a broken save, or with no room to save" {
  tab = open_game()
  tab.store(:local, "descent", "static")
  tab.reload()
  walk_and_keep(tab, 2)
  tab.set_storage_full(true)
  walk_and_keep(tab, 1)
  expect tab.count(css(".slot")) == 8
  erase(tab, "The fall")
  expect tab.count(css(".slot")) == 7
}

test "an ending joins those found before, and they outlast a new descent" {
  tab = open_game()
  var moves = List<Move>()
  for place in [Place.mast, :tracks, :gully, :signpost, :pipeline, :panels, :crates, :lamp] {
    moves += [Move.go(place), :let_pass]
  }

  tab.store(:local, "descent", json.encode(Save { moves, endings: [:view, :records] }))
  player.walk(tab, 1)
  tab.click("Wait by the door")
  expect tab.is_visible("Endings found: 3 of 8")
  expect tab.texts(css(".found")) == ["The View", "Order Closed", "A Good Place to Stop"]
  tab.click("Go down again")
  expect tab.stored(:local, "descent")
    == json.encode(Save { endings: [:view, :records, :stillness] })
}

test "the switch is saved, and shared between tabs" {
  (first, second) = (open_game(), open_game())
  first.click("Cold descent")
  expect second.is_checked("Cold descent")
  second.reload()
  expect second.is_checked("Cold descent")
  second.press_in("Cold descent", "space")
  expect not first.is_checked("Cold descent")

  // The shortcuts still work while it has the focus.
  second.press("1")
  expect second.is_visible("Memory: A voice")
}

test "a tab that missed the switch doesn't set off in the wrong weather" {
  tab = open_game()
  newer = json.encode(Save { is_cold: true })
  tab.store(:local, "descent", newer, is_heard: false)
  tab.click(way(1))
  expect tab.stored(:local, "descent") == newer and tab.is_checked("Cold descent")
}

test "the switch in a tab that missed a move only brings it up to date" {
  tab = open_game()
  moves: List<Move> = each(to_the_door, [Move.erase(:fall)])
  newer = json.encode(Save { moves })
  tab.store(:local, "descent", newer, is_heard: false)
  tab.click("Cold descent")
  expect tab.stored(:local, "descent") == newer and tab.count(css("input:checked")) == 0
  expect tab.count(css(".slot")) == rules.replay(moves).mind.memories.size
}

test "a forged save can't get past a freezing slot" {
  tab = open_game()
  moves = until_leaving(:ice, to_the_door) + [:go(:panels), :keep, :finish(:stillness)]
  tab.store(:local, "descent", json.encode(Save { moves, is_cold: true }))
  expect tab.count(css(".slot")) == 8 and tab.is_visible("1,150 m below the rim")
}

data OldSave { moves: List<Move>, endings: List<Ending> }
OldSave is Json

test "an old save's endings aren't marked, until one is reached again in the cold" {
  tab = open_game()
  older = OldSave { moves: to_the_door + [:finish(:warmth)], endings: [:view, :warmth] }
  tab.store(:local, "descent", json.encode(older))
  tab.reload()
  expect tab.is_visible("Endings found: 2 of 8")
  expect tab.texts(css(".found")) == ["Warmth", "The View"]

  moves = to_the_cold_door + [:erase(:reflection)]
  tab.store(:local, "descent", json.encode(Save {
    moves,
    endings: [:view, :warmth],
    is_cold: true,
  }))

  tab.click(way(1))
  expect tab.is_visible("Endings found: 2 of 8, 1 in the cold")
  expect tab.texts(css(".found")) == ["Warmth in the cold", "The View"]
}
