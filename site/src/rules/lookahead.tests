import random

import ../routes { to_the_door, until_leaving }
import ./journey { replay }
import ./mind { Mind }
import ./playthroughs { wander }

test "the map fits something below until the robot has passed the sign" {
  above_the_sign = until_leaving(:overlook, to_the_door)
  expect fits_below(replay(above_the_sign), :map)
  expect not fits_below(replay(above_the_sign + [:go(:tent)]), :map)
}

// Whether some belief needs both this memory and one that was found below the ledge.
fn joins_lower(mind: Mind, memory: Memory, ledge: Int) -> Bool {
  lost = lost_without(mind, memory)
  not lost.is_empty()
    and Place.all.any(
      place => place.ledge > ledge
        and place.memory is some(lower)
        and mind.holds(lower)
        and lost_without(mind, lower).any(belief => lost.has(belief))
    )
}

fn lost_without(mind: Mind, memory: Memory) -> List<Belief> {
  rest = without(mind, memory)
  Belief.all.filter(belief => mind.believes(belief) and not rest.believes(belief))
}

fn without(take mind: Mind, memory: Memory) -> Mind {
  mind.erase(memory)
  mind
}

test "a memory that goes on to join one from further down was always said to fit" (seed: Int) {
  set_time_limit(120s)
  states = wander(seed)
  for at, now in states {
    for memory in Memory.all {
      if (now.mind.holds(memory) or now.offer == memory) and not fits_below(now, memory) {
        expect not states[at..].any(later => joins_lower(later.mind, memory, now.place.ledge))
      }
    }
  }
}

// Plays every route to the door, keeping all that it finds, and tries every part of what it has.
fn could_join_lower(now: Journey, memory: Memory, ledge: Int) -> Bool {
  if now.place != :door {
    return now.ways_down().any(place => {
      var next = copy now
      if not next.play(:go(place)) { return false }
      _ = next.play(:keep)
      could_join_lower(next, memory, ledge)
    })
  }

  var minds: List<Mind> = [now.mind]
  for other in now.mind.memories.filter(other => other != memory) {
    minds += minds.map(mind => without(mind, other)).filter(mind => not mind.argument.is_empty())
  }

  minds.any(mind => joins_lower(mind, memory, ledge))
}

test "a memory is said to fit further down just when some way of playing on shows it" (seed: Int) {
  set_time_limit(120s)

  // With four memories and at most four ledges to go, there's room to keep everything.
  var rng = random.new(seed)
  ledge = 4 + rng.below(4)
  var now = copy wander(seed)[2 * ledge]
  while now.mind.memories.size > 4 {
    _ = now.play(:erase(now.mind.memories[rng.below(now.mind.memories.size)]))
  }

  for memory in now.mind.memories {
    expect fits_below(now, memory) == could_join_lower(now, memory, ledge)
  }
}
