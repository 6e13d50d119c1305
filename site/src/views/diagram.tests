import ../rules/playthroughs { wander }

test "each belief is drawn once, inside the diagram and clear of the others" (seed: Int) {
  for journey in wander(seed) {
    placed = nodes(journey.mind)
    expect placed.size == journey.mind.argument.size
    for node in placed {
      expect journey.mind.believes(node.belief) and 9.99 <= node.x <= 90.01
      expect placed.count(other => other.row == node.row and (other.x - node.x).abs() < 19.99) == 1
    }
  }
}

test "threads run from the right slots, and a second set of support is spare" {
  mind = Mind([:song, :glove, :knock, :voice])
  drawn = threads(mind, nodes(mind))
  expect drawn.map(thread => (thread.support, thread.x.round(), thread.to.belief, thread.is_spare))
    == [
      (:memory(:song), 6.0, :friend, true),
      (:memory(:glove), 17.0, :friend, false),
      (:memory(:voice), 39.0, :friend, false),
      (:memory(:knock), 28.0, :alive, false),
      (:belief(:friend), 28.0, :alive, false),
    ]
}

test "a spare set that's made of beliefs has dotted threads" {
  mind = Mind([:own_name, :voice, :sign, :footprints])
  drawn = threads(mind, nodes(mind)).filter(thread => thread.to.belief == :somebody)
  expect drawn.map(thread => (thread.support, thread.is_spare))
    == [(:memory(:own_name), false), (:memory(:voice), false), (:belief(:home), true)]
}

fn supports(reason: Reason) -> List<Support> {
  reason.memories.map(memory => Support.memory(memory))
    + reason.beliefs.map(belief => Support.belief(belief))
}

test "each part of each complete set has one thread, which is dotted unless it's in use" (
  seed: Int,
) {
  for journey in wander(seed) {
    mind = journey.mind
    var is_dotted = Map<(Support, Belief), Bool>()
    for reason in mind.complete_reasons() + mind.argument {
      for support in supports(reason) {
        is_dotted[(support, reason.belief)] = not mind.argument.has(reason)
      }
    }

    drawn = threads(mind, nodes(mind))
    expect drawn.size == is_dotted.size
    expect Map.of(drawn, thread => ((thread.support, thread.to.belief), thread.is_spare))
      == is_dotted
  }
}
