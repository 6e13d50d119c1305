// At the bottom, the robot explains why it came from whatever it has left.
import ../story/beliefs { Belief }
import ../story/memories { Memory }
import ../story/motives { Motive }
import ./journey { Journey }
import ./mind { Mind }
import ./voice { is_sayable, knows, say }

pub data Explanation { greeting: Text, answer: Text, evidence: Text, remainder: Text }

pub fn explain(journey: Journey) -> Explanation {
  claim is_sayable(journey.mind, result.greeting) and is_sayable(journey.mind, result.answer)
  claim is_sayable(journey.mind, result.evidence) and is_sayable(journey.mind, result.remainder)

  mind = journey.mind
  motive = motive_of(mind)
  Explanation {
    greeting: say(mind, greeting(mind)),
    answer: say(mind, motive.answer),
    evidence: say(mind, evidence(mind, motive)),
    remainder: say(mind, "{keepsakes(mind)} {losses(journey)}".trim()),
  }
}

pub fn motive_of(mind: Mind) -> Motive {
  claim every belief in result.beliefs { mind.believes(belief) }

  Motive.all.first_where(motive => motive.beliefs.all(belief => mind.believes(belief)))
    else :gravity
}

fn greeting(mind: Mind) -> Literal {
  if knows(mind, :robot) { return "My name is Tuppence." }
  if mind.believes(:somebody) { "I have lost my name, but I had one." } else { "I am a machine." }
}

fn evidence(mind: Mind, motive: Motive) -> Text {
  roots = memories_under(mind, motive.beliefs)
  if roots.is_empty() { return "If there was more to it, I did not keep it." }
  "I know this because I kept {in_words(roots)}."
}

// Each step of the argument leans only on earlier ones, so one pass backward finds every root.
fn memories_under(mind: Mind, beliefs: [Belief]) -> List<Memory> {
  var needed = Set.of(beliefs), roots = Set<Memory>()
  for step in reverse mind.argument {
    if not needed.has(step.belief) { continue }
    needed.extend(step.beliefs)
    roots.extend(step.memories)
  }

  mind.memories.filter(memory => roots.has(memory))
}

fn keepsakes(mind: Mind) -> Text {
  support = mind.complete_reasons()
  idle = mind.memories.filter(memory => not support.any(reason => reason.memories.has(memory)))
  match idle.size {
    0 => ""
    1 => "I also have {in_words(idle)}. It proves nothing. I kept it anyway."
    else => "I also have {in_words(idle)}. They prove nothing. I kept them anyway."
  }
}

fn losses(journey: Journey) -> Text {
  match journey.told.count(belief => not journey.mind.believes(belief)) {
    0 => ""
    1 => "There is one gap in my account. I hope that it was small."
    gaps => "There are {gaps} gaps in my account. I hope that they were small."
  }
}

fn in_words(memories: [Memory]) -> Text {
  require memories.size > 0

  mentions = memories.map(memory => "{memory.mention}")
  last = mentions.size - 1
  if last == 0 { mentions[0] } else { "{mentions[..last].join(", ")} and {mentions[last]}" }
}
