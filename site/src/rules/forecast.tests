import ./journey { replay }
import ./playthroughs { wander }

const hopeful: [Move; _] = [:go(:cairn), :keep, :go(:pod), :keep, :go(:overlook), :erase(:fall)]

test "a forecast follows a loss through the beliefs that rest on it" {
  expect of(replay(hopeful), :erase(:glove)) == Forecast {
    lost: [:friend, :alive, :waiting],
    has_circle: true,
    lost_names: [:friend],
    lost_labels: [
      :friend, :place(:cairn), :place(:bench), :place(:tent), :place(:rover), :place(:vent),
    ],
    closed_ways: [:tent],
  }
}

test "a plain chain of losses isn't called a circle" {
  forecast = of(replay(hopeful), :erase(:own_name))
  expect forecast.lost == [:somebody, :waiting] and not forecast.has_circle
}

test "an offer can take over from the memory that it replaces" {
  expect of(replay([:go(:cairn), :keep, :go(:bench)]), :erase(:voice)).lost == [:somebody]
}

test "a label that loses its name is lost, but not one that the offer betters" {
  expect of(replay([:go(:cairn), :keep, :go(:tracks)]), :erase(:glove)).lost_labels
    == [:friend, :place(:cairn)]

  // The sign turns "Halcyon" into "Home".
  expect of(replay(hopeful[..] + [:go(:signpost)]), :erase(:cell)).lost_labels == [:place(:pod)]
}

test "a full mind is still told what an offer could bring" {
  expect prospects(replay(hopeful[..5])) == [:alive, :waiting]
  expect prospects(replay([:go(:mast)])) == []
}

test "the map fits something below until the robot has passed the sign" {
  expect fits_below(replay(hopeful), :map)
  expect not fits_below(replay(hopeful[..] + [:go(:tent)]), :map)
}

// Tries every group of the lost beliefs, for one in which each has a reason among the rest.
fn could_prop_each_other(lost: [Belief], mind: Mind) -> Bool {
  var groups: List<List<Belief>> = [[]]
  for belief in lost { groups += groups.map(group => group + [belief]) }
  groups[1..].any(
    group => group.all(
      belief => reasons.any(
        reason => reason.belief == belief
          and reason.memories.all(memory => mind.holds(memory))
          and reason.beliefs.all(other => group.has(other) or mind.believes(other))
      )
    )
  )
}

test "a circle is pointed out just when some lost beliefs could prop each other up" (seed: Int) {
  for journey in wander(seed) {
    for memory in journey.mind.memories {
      forecast = of(journey, :erase(memory))
      expect forecast.has_circle
        == could_prop_each_other(forecast.lost, played(journey, :erase(memory)).mind)
    }
  }
}
