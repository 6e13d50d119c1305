// At the bottom, the robot explains why it came from whatever it has left.
import ../story/beliefs { Belief, reasons }
import ../story/memories { Memory }
import ../story/motives { Motive }
import ./journey { Journey }
import ./mind { Mind }
import ./reasoning
import ./voice { is_sayable, knows, say }

pub data Explanation { greeting: Text, answer: Text, evidence: Text, remainder: Text }

pub fn explain(journey: Journey) -> Explanation {
  claim is_sayable(journey.mind, result.greeting) and is_sayable(journey.mind, result.answer)
  claim is_sayable(journey.mind, result.evidence) and is_sayable(journey.mind, result.remainder)

  // The answer is the motive's, and the evidence is made of the memories under that same motive.
  spec chosen = motive_of(journey.mind)
  claim result.answer == say(journey.mind, chosen.answer)
  claim result.evidence == say(journey.mind, evidence(memories_under(journey.mind, chosen.beliefs)))

  claim result.greeting == say(journey.mind, greeting(journey.mind))

  mind = journey.mind
  motive = motive_of(mind)
  rest = [keepsakes(mind), losses(journey), toll(journey)].filter(text => not text.is_empty())
  Explanation {
    greeting: say(mind, greeting(mind)),
    answer: say(mind, motive.answer),
    evidence: say(mind, evidence(memories_under(mind, motive.beliefs))),
    remainder: say(mind, rest.join(" ")),
  }
}

pub fn motive_of(mind: Mind) -> Motive {
  claim every belief in result.beliefs { mind.believes(belief) }

  // It never settles for a lesser motive, which is one further down the table.
  claim every better: Motive {
    if Int(better) < Int(result) {
      any belief in better.beliefs { not mind.believes(belief) }
    }
  }

  Motive.all.first_where(motive => motive.beliefs.all(belief => mind.believes(belief)))
    else :gravity
}

fn greeting(mind: Mind) -> Literal {
  // A robot with no name is just a machine, unless it believes that it's somebody.
  claim (result == "My name is Tuppence.") == knows(mind, :robot)
  claim (result == "I am a machine.") == not (knows(mind, :robot) or mind.believes(:somebody))

  if knows(mind, :robot) { return "My name is Tuppence." }
  if mind.believes(:somebody) { "I have lost my name, but I had one." } else { "I am a machine." }
}

fn evidence(roots: [Memory]) -> Text {
  claim if not roots.is_empty() { result == "I know this because I kept {in_words(roots)}." }

  if roots.is_empty() { return "If there was more to it, I did not keep it." }
  "I know this because I kept {in_words(roots)}."
}

// Each step of the argument leans only on earlier ones, so one pass backward finds every root.
fn memories_under(mind: Mind, beliefs: [Belief]) -> List<Memory> {
  proved require every belief in beliefs { mind.believes(belief) }
  claim every memory in result { mind.holds(memory) }

  // They're enough: a robot that held nothing else would come to the same beliefs.
  claim every belief in beliefs {
    reasoning.concludes(reasoning.argue(result, reasons), belief)
  }

  var needed = Set.of(beliefs), roots = Set<Memory>()
  for at, step in reverse mind.argument {
    invariant every belief in beliefs { needed.has(belief) }
    invariant every done in at..mind.argument.size {
      if needed.has(mind.argument[done].belief) {
        (every memory in mind.argument[done].memories { roots.has(memory) })
          and (every belief in mind.argument[done].beliefs { needed.has(belief) })
      }
    }

    if not needed.has(step.belief) { continue }
    needed.extend(step.beliefs)
    roots.extend(step.memories)
  }

  cited = mind.memories.filter(memory => roots.has(memory))
  proof reasoning.part_stands_alone(
    needed,
    mind.argument,
    mind.memories,
    cited,
    reasoning.argue(cited, reasons),
    reasons,
  )
  cited
}

fn idle_memories(mind: Mind) -> List<Memory> {
  // It never says that a memory proves nothing while one of its conclusions rests on that memory.
  claim every memory in result {
    mind.holds(memory) and every step in mind.argument { not step.memories.has(memory) }
  }

  support = mind.complete_reasons()
  mind.memories.filter(memory => not support.any(reason => reason.memories.has(memory)))
}

fn keepsakes(mind: Mind) -> Text {
  idle = idle_memories(mind)
  match idle.size {
    0 => ""
    1 => "I also have {in_words(idle)}. It proves nothing. I kept it anyway."
    else => "I also have {in_words(idle)}. They prove nothing. I kept them anyway."
  }
}

fn losses(journey: Journey) -> Text {
  match journey.told.count(belief => not journey.mind.believes(belief)) {
    0 => ""
    1 => "There is one gap in my account. I hope that it was small."
    gaps => "There are {gaps} gaps in my account. I hope that they were small."
  }
}

fn toll(journey: Journey) -> Text {
  if not journey.is_cold { return "" }
  match journey.given_up {
    0 => "The cold took three slots. They were empty."
    1 => "The cold took three slots, and one memory."
    2 => "The cold took three slots, and two memories."
    3 => "The cold took three slots, and three memories."
    else => panic("only three slots freeze")
  }
}

fn in_words(memories: [Memory]) -> Text {
  require memories.size > 0
  claim every memory in memories { result.contains(memory.mention) }

  mentions = memories.map(memory => "{memory.mention}")
  last = mentions.size - 1
  if last == 0 { mentions[0] } else { "{mentions[..last].join(", ")} and {mentions[last]}" }
}
