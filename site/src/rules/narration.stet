// What the robot says. None of it is stored: it's all told afresh from the mind as it is now.
import ../story/beliefs { Belief, reasons }
import ../story/memories { recollection }
import ../story/scenes
import ../story/script { Ground, Line }
import ./journey { Journey }
import ./mind { Mind }
import ./voice { held_memory_is_sayable, is_sayable, knows, say }

pub fn has_ground(mind: Mind, ground: Ground) -> Bool {
  match ground {
    :always => true
    :holding(memory) => mind.holds(memory)
    :believing(belief) => mind.believes(belief)
    :knowing(name) => knows(mind, name)
  }
}

// A line is told only while what it rests on is there.
spec fn fitting_words(mind: Mind, line: Line) -> Str {
  match line.ground {
    :holding(memory) if not mind.memories.has(memory) => line.otherwise
    :believing(belief) if not mind.believes(belief) => line.otherwise
    :knowing(name) if not knows(mind, name) => line.otherwise
    else => line.text
  }
}

pub fn tell(mind: Mind, lines: [Line]) -> Text {
  claim is_sayable(mind, result)
  claim result == say(mind, script_for(mind, lines))

  say(mind, script_for(mind, lines))
}

fn script_for(mind: Mind, lines: [Line]) -> Text {
  claim result
    == lines.map(line => fitting_words(mind, line)).filter(text => not text.is_empty()).join(" ")

  var script = List<Text>()
  for line in lines {
    text = if has_ground(mind, line.ground) { line.text } else { line.otherwise }
    if not text.is_empty() { script.push(text) }
  }

  script.join(" ")
}

pub fn scene(journey: Journey) -> Text {
  claim is_sayable(journey.mind, result)

  thought = tell(journey.mind, [scenes.thought(journey.place)])
  seen = "{scenes.sight(journey.place)} {thought}"
  has_frozen = journey.frozen() > journey.frozen_earlier()
  say(journey.mind, if has_frozen { "{seen.trim()} A slot has frozen." } else { seen.trim() })
}

pub data Experience { recollection: Text, is_kept: Bool }

// What was found at this stop, while it's on offer or held. An offer isn't a memory yet, so a name
// that only it would give is marked as unread.
pub fn experience(journey: Journey) -> Experience? {
  spec mind = journey.mind
  claim if result is some(found) { is_sayable(mind, found.recollection) }

  // Every offer can be read before it's answered, and none passes for a memory.
  claim if journey.offer is some(offer) {
    result
      == Experience { recollection: say(mind, recollection(offer), blank: :unread), is_kept: false }
  }

  // After that, it's told word for word while it's held, and otherwise not at all.
  claim if journey.offer is none {
    if journey.place.memory is some(found) and mind.memories.has(found) {
      result == Experience { recollection: recollection(found), is_kept: true }
    } else {
      result is none
    }
  }

  memory = try journey.place.memory
  is_kept = journey.mind.holds(memory)
  if not is_kept and journey.offer is none { return none }
  proof held_memory_is_sayable(mind, memory)
  Experience { recollection: say(journey.mind, recollection(memory), blank: :unread), is_kept }
}

pub data Conclusion { because: Text, statement: Text }

// A belief's place in the robot's account of itself. It's a gap once the belief has fallen.
pub data Passage { key belief: Belief, conclusion: Conclusion? }

pub fn account(journey: Journey) -> List<Passage> {
  claim every belief: Belief {
    journey.mind.believes(belief)
      == (any passage in result { passage.belief == belief and passage.conclusion is not none })
  }

  claim every passage in result {
    if passage.conclusion is some(said) {
      is_sayable(journey.mind, said.because) and is_sayable(journey.mind, said.statement)
    }
  }

  // A conclusion states its own belief, and gives a reason for that belief whose memories are all
  // held. Any belief that the reason leans on was reached first, so the account has no circle.
  spec mind = journey.mind
  claim every passage in result {
    if passage.conclusion is some(said) {
      said.statement == say(mind, passage.belief.statement) and any step in 0..mind.argument.size {
        reason = mind.argument[step]
        said.because == say(mind, reason.because)
          and reasons.has(reason)
          and reason.belief == passage.belief
          and (every memory in reason.memories { mind.memories.has(memory) })
          and (every belief in reason.beliefs {
            any earlier in 0..step { mind.argument[earlier].belief == belief }
          })
      }
    }
  }

  claim result.map(passage => passage.belief) == journey.told

  journey.told.map(belief => Passage { belief, conclusion: conclusion(journey.mind, belief) })
}

fn conclusion(mind: Mind, belief: Belief) -> Conclusion? {
  reason = try mind.argument.first_where(step => step.belief == belief)
  Conclusion { because: say(mind, reason.because), statement: say(mind, belief.statement) }
}
