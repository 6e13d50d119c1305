import ../routes { to_the_cold_door, until_leaving }
import ../story/memories { first_memories }
import ./journey { Move, replay }
import ./playthroughs { wander }

test "the evidence goes down through other beliefs to the memories" {
  journey = replay([:go(:mast), :keep, :go(:tracks), :keep, :go(:overlook), :erase(:order)])
  expect explain(journey) == Explanation {
    greeting: "My name is Tuppence.",
    answer: "I came because someone is waiting, and I am late.",
    evidence: "I know this because I kept a voice, my name, two lines of tracks and one window.",
    remainder: "I also have a fall. It proves nothing. I kept it anyway. "
      + "There is one gap in my account. I hope that it was small.",
  }
}

test "a robot with nothing left still has an answer" {
  expect explain(replay(first_memories.map(memory => Move.erase(memory)))) == Explanation {
    greeting: "I am a machine.",
    answer: "I came because the ground sloped.",
    evidence: "If there was more to it, I did not keep it.",
    remainder: "There are 3 gaps in my account. I hope that they were small.",
  }
}

test "it blames the slope only when it believes nothing" (held: List<Memory>) {
  mind = Mind(held)
  expect (motive_of(mind) == :gravity) == mind.argument.is_empty()
}

test "a robot that believes only that it chose to come says so" {
  expect motive_of(Mind([:promise, :letter])) == :resolve
}

fn rests_on(mind: Mind, belief: Belief, memory: Memory) -> Bool {
  mind.argument.any(
    step => step.belief == belief
      and (step.memories.has(memory) or step.beliefs.any(lower => rests_on(mind, lower, memory)))
  )
}

// The claims say that it cites enough, and citing everything would meet them.
test "it cites no memory that its motive doesn't rest on" (seed: Int) {
  for journey in wander(seed) {
    mind = journey.mind
    beliefs = motive_of(mind).beliefs
    expect memories_under(mind, beliefs)
      == mind.memories.filter(memory => beliefs.any(belief => rests_on(mind, belief, memory)))
  }
}

test "a memory proves nothing if it helps only by a circle, but a spare one isn't idle" {
  expect idle_memories(Mind([:sign, :footprints, :lantern])) == [:lantern]
  expect idle_memories(Mind([:voice, :glove, :song, :fall])) == [:fall]
}

test "the cold's toll counts only the memories that were given up to a freezing slot" {
  (moves, toll) = each(
    (to_the_cold_door + [:erase(:frost)], ", and three memories."),
    (to_the_cold_door + [:erase(:frost), :erase(:voice)], ", and three memories."),
    (until_leaving(:lamp, to_the_cold_door) + [:erase(:frost), :go(:door)], ", and two memories."),
    (
      until_leaving(:crates, to_the_cold_door)
        + [:erase(:frost), :go(:lamp), :let_pass, :go(:door)],
      ", and two memories.",
    ),
  )
  expect explain(replay(moves, is_cold: true)).remainder
    .ends_with("I hope that they were small. The cold took three slots{toll}")
}
