// Works out which beliefs a set of memories supports. Nothing here depends on the story's own
// reasons, so the claims hold for any that are added later.
import ../story/beliefs { Belief, Reason }
import ../story/memories { Memory }

// An argument is a list of reasons, in the order in which they were accepted.
pub fn concludes(argument: [Reason], belief: Belief) -> Bool {
  claim result == any step in argument { step.belief == belief }

  argument.any(step => step.belief == belief)
}

pub fn is_complete(reason: Reason, held: [Memory], argument: [Reason]) -> Bool {
  spec lacks_memory = any memory in reason.memories { not held.has(memory) }
  spec lacks_belief = any belief in reason.beliefs { not concludes(argument, belief) }
  claim result == not (lacks_memory or lacks_belief)

  reason.memories.all(memory => held.has(memory))
    and reason.beliefs.all(belief => concludes(argument, belief))
}

// Each step is a known reason that rests only on memories that are held, and on earlier steps. So
// no step can lead back to itself.
pub spec fn is_grounded(argument: [Reason], held: [Memory], reasons: [Reason]) -> Bool {
  every step in 0..argument.size {
    reasons.has(argument[step])
      and (every memory in argument[step].memories { held.has(memory) })
      and (every belief in argument[step].beliefs {
        any earlier in 0..step { argument[earlier].belief == belief }
      })
  }
}

// No belief that has complete support is left out.
pub spec fn is_exhaustive(argument: [Reason], held: [Memory], reasons: [Reason]) -> Bool {
  every reason in reasons {
    if is_complete(reason, held, argument) { concludes(argument, reason.belief) }
  }
}

// No belief is concluded twice, so each has just one reason for the robot to give.
pub spec fn is_concise(argument: [Reason]) -> Bool {
  every later in 0..argument.size {
    every earlier in 0..later { argument[earlier].belief != argument[later].belief }
  }
}

// This always starts from no beliefs at all. Pruning yesterday's beliefs instead would leave a
// circle standing, since each belief in it would still have a reason.
pub fn argue(held: [Memory], reasons: [Reason]) -> List<Reason> {
  claim is_grounded(result, held, reasons)
  claim is_exhaustive(result, held, reasons)
  claim is_concise(result)
  claim terminates

  var argument = List<Reason>()
  loop {
    // A step is added only for a new belief, and only once all of its support is there.
    invariant is_grounded(argument, held, reasons) and is_concise(argument)
    decreases reasons.count(reason => not concludes(argument, reason.belief))

    next = reasons.find_where(
      reason => not concludes(argument, reason.belief) and is_complete(reason, held, argument)
    ) else return argument
    argument.push(reasons[next])
  }
}

// What would be concluded if there were no reason at all for this belief.
pub fn argue_without(doubted: Belief, held: [Memory], reasons: [Reason]) -> List<Reason> {
  claim is_grounded(result, held, reasons) and not concludes(result, doubted)
  claim is_exhaustive_but_for(doubted, result, held, reasons)

  argue(held, reasons.filter(reason => reason.belief != doubted))
}

pub spec fn is_exhaustive_but_for(
  doubted: Belief,
  argument: [Reason],
  held: [Memory],
  reasons: [Reason],
) -> Bool {
  every reason in reasons {
    if reason.belief != doubted and is_complete(reason, held, argument) {
      concludes(argument, reason.belief)
    }
  }
}

// The reasons that are complete without any help from the belief that they support.
pub fn complete_reasons(argument: [Reason], held: [Memory], reasons: [Reason]) -> List<Reason> {
  proved require is_grounded(argument, held, reasons), is_exhaustive(argument, held, reasons)
  proved require is_concise(argument)
  claim every reason in result { reasons.has(reason) and is_complete(reason, held, argument) }
  claim every reason in reasons {
    result.has(reason) == is_complete(reason, held, argue_without(reason.belief, held, reasons))
  }

  claim every step in argument { result.has(step) }

  reasons.filter(reason => can_rely_on(reason, argument, held, reasons))
}

fn can_rely_on(reason: Reason, argument: [Reason], held: [Memory], reasons: [Reason]) -> Bool {
  proved require is_grounded(argument, held, reasons), is_exhaustive(argument, held, reasons)
  proved require is_concise(argument)
  claim if argue_without(reason.belief, held, reasons) returns rest {
    result == is_complete(reason, held, rest)
  }

  claim if argument.has(reason) { result }
  claim if result { is_complete(reason, held, argument) }

  proof {
    if argue_without(reason.belief, held, reasons) returns rest {
      forgetting_adds_nothing(held, rest, held, argument, reasons)
      if argument.find(reason) is some(at) {
        doubt_spares_earlier_steps(reason.belief, argument[..at], rest, held, reasons)
      }
    }
  }

  // Arguing afresh is slow, so it's left for the few sets that could be part of a circle.
  is_complete(reason, held, argument)
    and (reason.beliefs.is_empty()
      or is_complete(reason, held, argue_without(reason.belief, held, reasons)))
}

proof fn doubt_spares_earlier_steps(
  doubted: Belief,
  earlier: [Reason],
  rest: [Reason],
  held: [Memory],
  reasons: [Reason],
) {
  require is_grounded(earlier, held, reasons), not concludes(earlier, doubted)
  require is_exhaustive_but_for(doubted, rest, held, reasons)
  claim every step in earlier { concludes(rest, step.belief) }

  if earlier.size > 0 {
    doubt_spares_earlier_steps(doubted, earlier[..earlier.size - 1], rest, held, reasons)
  }
}

// Take any group of beliefs whose every reason either lacks a memory or leans on the group itself.
// Then none of them is believed.
pub proof fn circles_fall(circle: [Belief], argument: [Reason], held: [Memory], reasons: [Reason]) {
  require is_grounded(argument, held, reasons)
  require every reason in reasons {
    if circle.has(reason.belief) {
      (any memory in reason.memories { not held.has(memory) })
        or (any belief in reason.beliefs { circle.has(belief) })
    }
  }

  claim every step in argument { not circle.has(step.belief) }

  if argument.size > 0 {
    circles_fall(circle, argument[..argument.size - 1], held, reasons)
  }
}

// Whatever can be believed on some memories is also believed on more, so forgetting never adds a
// belief, and a new memory never removes one.
pub proof fn forgetting_adds_nothing(
  fewer: [Memory],
  from_fewer: [Reason],
  more: [Memory],
  from_more: [Reason],
  reasons: [Reason],
) {
  require every memory in fewer { more.has(memory) }
  require is_grounded(from_fewer, fewer, reasons), is_exhaustive(from_more, more, reasons)
  claim every step in from_fewer { concludes(from_more, step.belief) }

  if from_fewer.size > 0 {
    forgetting_adds_nothing(fewer, from_fewer[..from_fewer.size - 1], more, from_more, reasons)
  }
}

// A part of an argument that leans on no belief outside it needs only its own memories.
pub proof fn part_stands_alone(
  beliefs: Set<Belief>,
  argument: [Reason],
  held: [Memory],
  kept: [Memory],
  from_kept: [Reason],
  reasons: [Reason],
) {
  require is_grounded(argument, held, reasons), is_exhaustive(from_kept, kept, reasons)
  require every step in argument {
    if beliefs.has(step.belief) {
      (every memory in step.memories { kept.has(memory) })
        and (every belief in step.beliefs { beliefs.has(belief) })
    }
  }

  claim every step in argument {
    if beliefs.has(step.belief) { concludes(from_kept, step.belief) }
  }

  if argument.size > 0 {
    part_stands_alone(beliefs, argument[..argument.size - 1], held, kept, from_kept, reasons)
  }
}
