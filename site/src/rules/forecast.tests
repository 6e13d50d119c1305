import ../routes { to_the_cold_door, to_the_door, until_leaving, until_reaching }
import ./journey { replay }
import ./playthroughs { wander }

// The robot believes that she is alive, and that she waits for it.
const hopeful: List<Move> = until_leaving(:overlook, to_the_door)

test "a forecast follows a loss through the beliefs that rest on it" {
  expect of(replay(hopeful), :erase(:glove)) == Forecast {
    lost: [:friend, :alive, :waiting],
    has_circle: true,
    lost_names: [:friend],
    lost_labels: [
      :friend, :place(:cairn), :place(:bench), :place(:tent), :place(:rover), :place(:vent),
    ],
    closed_ways: [:tent],
  }
}

test "a plain chain of losses isn't called a circle" {
  forecast = of(replay(hopeful), :erase(:own_name))
  expect forecast.lost == [:somebody, :waiting] and not forecast.has_circle
}

test "an offer can take over from the memory that it replaces" {
  expect of(replay([:go(:cairn), :keep, :go(:bench)]), :erase(:voice)).lost == [:somebody]
}

test "a label that loses its name is lost, but not one that the offer betters" {
  expect of(replay([:go(:cairn), :keep, :go(:tracks)]), :erase(:glove)).lost_labels
    == [:friend, :place(:cairn)]

  // The sign turns "Halcyon" into "Home".
  expect of(replay(hopeful + [:go(:signpost)]), :erase(:cell)).lost_labels == [:place(:pod)]
}

test "a full mind is still told what an offer could bring" {
  expect prospects(replay(until_reaching(:overlook, hopeful))) == [:alive, :waiting]
  expect prospects(replay([:go(:mast)])) == []
}

test "a trade misses the prospects that needed the erased memory" {
  now = replay(until_reaching(:overlook, hopeful))
  expect missed(now, :glove) == [:alive, :waiting]
  expect missed(now, :own_name) == [:waiting]
  expect missed(now, :fall) == []
  expect missed(played(now, :let_pass), :glove) == []
}

// Tries every group of the lost beliefs, for one in which each has a reason among the rest.
fn could_prop_each_other(lost: [Belief], mind: Mind) -> Bool {
  var groups: List<List<Belief>> = [[]]
  for belief in lost { groups += groups.map(group => group + [belief]) }
  groups[1..].any(
    group => group.all(
      belief => reasons.any(
        reason => reason.belief == belief
          and reason.memories.all(memory => mind.holds(memory))
          and reason.beliefs.all(other => group.has(other) or mind.believes(other))
      )
    )
  )
}

test "a circle is pointed out just when some lost beliefs could prop each other up" (seed: Int) {
  for journey in wander(seed) {
    for memory in journey.mind.memories {
      forecast = of(journey, :erase(memory))
      expect forecast.has_circle
        == could_prop_each_other(forecast.lost, played(journey, :erase(memory)).mind)
    }
  }
}

test "the deeds that would go are named, though a freezing slot holds them all back" {
  now = replay(to_the_cold_door, is_cold: true)
  expect now.is_freezing() and not now.allows(:finish(:stillness))
  expect of(now, :erase(:frost)).closed_endings == [:warmth, :gift]
  expect of(now, :erase(:reflection)).closed_endings == [:gift]
}
