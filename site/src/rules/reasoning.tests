import ../story/beliefs { reasons }
import ./playthroughs { wander }

fn believed(held: [Memory]) -> List<Belief> {
  argument = argue(held, reasons)
  Belief.all.filter(belief => concludes(argument, belief))
}

test "a voice and a name together mean a friend, and neither does alone" {
  expect believed([:voice, :glove]) == [:friend]
  expect believed([:voice]) == [] and believed([:glove]) == []
}

test "no belief comes from one memory, or from none" {
  expect believed([]) == [] and believed([each(Memory.all)]) == []
}

test "half of one set and half of another are not a set" { expect believed([:voice, :song]) == [] }

test "two beliefs that argue for each other fall with the memory under them" {
  expect believed([:voice, :glove, :own_name, :knock]) == [:somebody, :friend, :alive, :waiting]
  expect believed([:voice, :glove, :own_name]) == [:somebody, :friend]
  expect believed([:own_name, :voice, :sign]) == [:somebody, :home]
  expect believed([:voice, :sign]) == []
}

// The model works backward from the belief, and refuses to pass through the same belief twice.
fn can_justify(belief: Belief, held: [Memory], rules: [Reason], asking: [Belief]) -> Bool {
  not asking.has(belief)
    and rules.any(
      rule => rule.belief == belief
        and rule.memories.all(memory => held.has(memory))
        and rule.beliefs.all(other => can_justify(other, held, rules, asking + [belief]))
    )
}

test "the story's beliefs match a backward search" (held: List<Memory>) {
  expect believed(held) == Belief.all.filter(belief => can_justify(belief, held, reasons, []))
}

test "the complete sets are those that a backward search accepts" (seed: Int) {
  for journey in wander(seed) {
    held = journey.mind.memories
    expect journey.mind.complete_reasons() == reasons.filter(
      reason => reason.memories.all(memory => held.has(memory))
        and reason.beliefs.all(other => can_justify(other, held, reasons, [reason.belief]))
    )
  }
}
