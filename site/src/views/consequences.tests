import random
import test_tabs { BrowserTab, css, wait }

import ../rules/journey { Move, replay }
import ../player { open_game, resume, walk, walk_and_keep, walk_and_trade }
import ../routes { the_plain_way, to_the_door, until_reaching, with_call_and_tracks }

with test_tabs

test "pointing at a memory marks what rests on it, and erases nothing" {
  tab = open_game()
  tab.hover("The map")
  expect tab.texts(css(".belief.doomed")) == ["I know the way", "I was sent"]
  expect tab.texts(css(".doomed strong")) == ["I know the way.", "I was sent."]
  tab.hover(css("h2"))
  expect tab.count(css(".doomed")) == 0 and tab.count(css(".belief")) == 3
}

test "what the page says of a trade is what then happens" {
  tab = open_game()
  walk_and_keep(tab, 2)
  walk_and_keep(tab, 1)
  walk(tab, 1)
  expect tab.is_visible("With it, I could believe “She is alive”, “She waits for me”.")
  tab.click("The map")
  expect tab.texts(css(".consequences li")) == [
    "I would stop believing “I know the way”, “I was sent”.",
    "I could no longer say “Orison” or “Halcyon”.",
    "The way to “Corvane uplink” would close.",
    "I would come to believe “She is alive”, “She waits for me”.",
  ]
  tab.click(css(".erase"))
  expect tab.texts(css(".belief"))
    == ["I am somebody", "I have a friend", "She is alive", "She waits for me"]
  expect tab.texts(css(".choice:disabled span")) == ["A bowl, tipped up"]
}

test "a circle is pointed out, and falls" {
  tab = open_game()
  walk_and_keep(tab, 2)
  walk_and_keep(tab, 1)
  walk_and_trade(tab, 1, "The fall")
  tab.click("One window")
  expect tab.has_text(css(".consequences"), "a circle holds nothing up")
  tab.click("Erase it")
  wait(4s)
  expect tab.texts(css(".conclusion strong"))
    == ["I know the way.", "I was sent.", "I am somebody.", "I have a friend below."]
}

test "at the door, the warning names the deeds that would go" {
  tab = open_game()
  resume(tab, to_the_door)
  tab.click("Frost")
  expect tab.texts(css(".consequences li")) == [
    "I would stop believing “The base is freezing”, “I can bring heat”, “My own cell fits”.",
    "I would no longer think of “Fit the spare cell” or “Open my chest”.",
  ]
  tab.click("Erase it")
  expect tab.texts(css(".choice span"))
    == ["Knock three times", "Call out", "Wipe my treads", "Wait by the door"]
}

// This robot isn't somebody, so the mirror is closed to it. The drawing could still make it one.
const to_the_sign: List<Move> = [
  :erase(:voice), :erase(:map), :go(:mast), :let_pass, :go(:tracks), :let_pass, :go(:gully),
  :let_pass, :go(:signpost),
]

test "the sign may fit further down, by way of a belief that's still to come" {
  tab = open_game()
  resume(tab, to_the_sign)
  expect tab.texts(css(".consequences li"))
    == ["It tells me nothing new yet, but it may fit something further down."]
}

test "the fall doesn't fit further down, once the way to the mirror can't open" {
  tab = open_game()
  resume(tab, to_the_sign + [:let_pass])
  tab.click("The fall")
  expect tab.texts(css(".consequences li")) == ["No belief would fall."]
}

test "the last offer tells a robot with no name nothing new, and nothing is further down" {
  tab = open_game()
  resume(tab, [Move.erase(:own_name)] + until_reaching(:lamp, the_plain_way))
  expect tab.texts(css(".decision h3")) == ["Something new: A low lamp"]
  expect tab.texts(css(".consequences li")) == ["It tells me nothing new."]
}

fn warning_for(tab: BrowserTab, title: Str) -> List<Text> {
  tab.click(css(".slot", text: title))
  tab.texts(css(".consequences li"))
}

test "a trade says when it erases the offer's only partner" {
  tab = open_game()
  walk_and_keep(tab, 1)
  walk_and_keep(tab, 1)
  walk(tab, 2)
  expect warning_for(tab, "Sunrise").last() == "I would come to believe “I can end”."
  expect warning_for(tab, "The fall") == [
    "No belief would fall. But it may fit something further down.",
    "But I would not come to believe “I can end”.",
  ]
  expect tab.texts(css(".loss")) == ["But I would not come to believe “I can end”."]
  tab.click("Erase it for “The other one”")
  expect tab.texts(css(".belief")).sorted()
    == ["I am somebody", "I can bring heat", "I know the way", "I was sent"]
}

test "a trade can miss some of what an offer holds out, or none of it" {
  tab = open_game()
  resume(tab, until_reaching(:overlook, with_call_and_tracks))
  expect warning_for(tab, "The last call") is [
    ..,
    "I would come to believe “She is alive”, “She waits for me”.",
    "But I would not come to believe “The base is freezing”.",
  ]
  expect warning_for(tab, "My name").last() == "But I would not come to believe “She waits for me”."
  expect warning_for(tab, "A voice").last()
    == "But I would not come to believe “She is alive”, “She waits for me”."
  expect warning_for(tab, "The fall").last()
    == "I would come to believe “The base is freezing”, “She is alive”, “She waits for me”."
}

test "there's room for both only while the offer waits" {
  tab = open_game()
  walk(tab, 2)
  expect warning_for(tab, "A voice") == [
    "I would stop believing “I am somebody”.",
    "But I would not come to believe “I have a friend”.",
    "There is room for both.",
  ]
  expect tab.is_enabled("Erase it for “Her name”")
  tab.click("Put it back")
  tab.click("Let it pass")
  expect warning_for(tab, "A voice") == ["I would stop believing “I am somebody”."]
}

// The beliefs that are quoted in the line that begins with these words.
fn named_after(opening: Str, lines: [Text]) -> List<Text> {
  line = lines.first_where(line => line.starts_with("{opening} “")) else return []
  line
    .replace("{opening} “", "")
    .replace("”.", "")
    .split_text("”, “")
    .list()
    .map(title => "{title}")
}

test "each belief that an offer holds out is named as gained or missed, and the trade does that" {
  set_time_limit(300s)
  tab = open_game()
  var rng = random.new(each(0..3)), moves = List<Move>()
  for _ in 1..=8 {
    above = replay(moves)
    ways = above.ways_down().filter(place => above.allows(:go(place)))
    moves.push(:go(ways[rng.below(ways.size)]))
    resume(tab, moves)
    held_out = named_after("With it, I could believe", tab.texts(css(".consequences li")))
    held = replay(moves).mind.memories
    for memory in held {
      lines = warning_for(tab, memory.title)
      standing = replay(moves + [:erase(memory)]).mind.argument.map(step => "{step.belief.title}")
      expect named_after("I would come to believe", lines)
        == held_out.filter(title => standing.has(title))
      expect named_after("But I would not come to believe", lines)
        == held_out.filter(title => not standing.has(title))
      expect (lines.last() == "There is room for both.") == (held.size < 8)
    }

    moves.push(if held.size < 8 { :keep } else { :erase(held[rng.below(8)]) })
  }
}
