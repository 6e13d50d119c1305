import random

import ../routes { to_the_cold_door, to_the_door, until_leaving, until_reaching }
import ./journey { replay }
import ./playthroughs { wander }

// The robot believes that she is alive, and that she waits for it.
const hopeful: List<Move> = until_leaving(:overlook, to_the_door)

test "a forecast follows a loss through the beliefs that rest on it" {
  expect of(replay(hopeful), :erase(:glove)) == Forecast {
    lost: [:friend, :alive, :waiting],
    has_circle: true,
    lost_names: [:friend],
    lost_labels: [
      :friend, :place(:cairn), :place(:bench), :place(:tent), :place(:rover), :place(:vent),
    ],
    closed_ways: [:tent],
  }
}

test "a plain chain of losses isn't called a circle" {
  forecast = of(replay(hopeful), :erase(:own_name))
  expect forecast.lost == [:somebody, :waiting] and not forecast.has_circle
}

test "an offer can take over from the memory that it replaces" {
  expect of(replay([:go(:cairn), :keep, :go(:bench)]), :erase(:voice)).lost == [:somebody]
}

test "a label that loses its name is lost, but not one that the offer betters" {
  expect of(replay([:go(:cairn), :keep, :go(:tracks)]), :erase(:glove)).lost_labels
    == [:friend, :place(:cairn)]

  // The sign turns "Halcyon" into "Home".
  expect of(replay(hopeful + [:go(:signpost)]), :erase(:cell)).lost_labels == [:place(:pod)]
}

test "a full mind is still told what an offer could bring" {
  expect prospects(replay(until_reaching(:overlook, hopeful))) == [:alive, :waiting]
  expect prospects(replay([:go(:mast)])) == []
}

test "a trade misses the prospects that needed the erased memory" {
  now = replay(until_reaching(:overlook, hopeful))
  expect missed(now, :glove) == [:alive, :waiting]
  expect missed(now, :own_name) == [:waiting]
  expect missed(now, :fall) == []
  expect missed(played(now, :let_pass), :glove) == []
}

test "the map fits something below until the robot has passed the sign" {
  expect fits_below(replay(hopeful), :map)
  expect not fits_below(replay(hopeful + [:go(:tent)]), :map)
}

// Whether some belief needs both this memory and one that was found below the ledge.
fn joins_lower(mind: Mind, memory: Memory, ledge: Int) -> Bool {
  lost = only_in(mind, without(mind, memory))
  not lost.is_empty()
    and Place.all.any(
      place => place.ledge > ledge
        and place.memory is some(lower)
        and mind.holds(lower)
        and only_in(mind, without(mind, lower)).any(belief => lost.has(belief))
    )
}

fn without(take mind: Mind, memory: Memory) -> Mind {
  mind.erase(memory)
  mind
}

test "a memory that goes on to join one from further down was always said to fit" (seed: Int) {
  set_time_limit(120s)
  states = wander(seed)
  for at, now in states {
    for memory in Memory.all {
      if (now.mind.holds(memory) or now.offer == memory) and not fits_below(now, memory) {
        expect not states[at..].any(later => joins_lower(later.mind, memory, now.place.ledge))
      }
    }
  }
}

// Plays every route to the door, keeping all that it finds, and tries every part of what it has.
fn could_join_lower(now: Journey, memory: Memory, ledge: Int) -> Bool {
  if now.place != :door {
    return now.ways_down().any(
      place => now.allows(:go(place))
        and could_join_lower(played(played(now, :go(place)), :keep), memory, ledge)
    )
  }

  var minds: List<Mind> = [now.mind]
  for other in now.mind.memories.filter(other => other != memory) {
    minds += minds.map(mind => without(mind, other)).filter(mind => not mind.argument.is_empty())
  }

  minds.any(mind => joins_lower(mind, memory, ledge))
}

test "a memory is said to fit further down just when some way of playing on shows it" (seed: Int) {
  set_time_limit(120s)

  // With four memories and at most four ledges to go, there's room to keep everything.
  var rng = random.new(seed)
  ledge = 4 + rng.below(4)
  var now = copy wander(seed)[2 * ledge]
  while now.mind.memories.size > 4 {
    _ = now.play(:erase(now.mind.memories[rng.below(now.mind.memories.size)]))
  }

  for memory in now.mind.memories {
    expect fits_below(now, memory) == could_join_lower(now, memory, ledge)
  }
}

// Tries every group of the lost beliefs, for one in which each has a reason among the rest.
fn could_prop_each_other(lost: [Belief], mind: Mind) -> Bool {
  var groups: List<List<Belief>> = [[]]
  for belief in lost { groups += groups.map(group => group + [belief]) }
  groups[1..].any(
    group => group.all(
      belief => reasons.any(
        reason => reason.belief == belief
          and reason.memories.all(memory => mind.holds(memory))
          and reason.beliefs.all(other => group.has(other) or mind.believes(other))
      )
    )
  )
}

test "a circle is pointed out just when some lost beliefs could prop each other up" (seed: Int) {
  for journey in wander(seed) {
    for memory in journey.mind.memories {
      forecast = of(journey, :erase(memory))
      expect forecast.has_circle
        == could_prop_each_other(forecast.lost, played(journey, :erase(memory)).mind)
    }
  }
}

test "the deeds that would go are named, though a freezing slot holds them all back" {
  now = replay(to_the_cold_door, is_cold: true)
  expect now.is_freezing() and not now.allows(:finish(:stillness))
  expect of(now, :erase(:frost)).closed_endings == [:warmth, :gift]
  expect of(now, :erase(:reflection)).closed_endings == [:gift]
}
