// Which parts of the landscape the robot still has a word for.
import ../story/places { Place }
import ./journey { Journey }
import ./voice { is_sayable, knows, say }

pub type Subject = robot | sun | planet | crater | friend | place(Place)

pub const subjects: List<Subject> =
  [Subject.robot, :sun, :planet, :crater, :friend] + Place.all.map(place => Subject.place(place))

pub fn label(journey: Journey, subject: Subject) -> Text? {
  claim if result is some(text) { is_sayable(journey.mind, text) }

  // A label lasts just as long as what it rests on.
  spec mind = journey.mind
  claim (result is not none) == match subject {
    :robot => knows(mind, :robot) or mind.believes(:somebody)
    :sun => mind.holds(:sunrise)
    :planet => mind.believes(:beauty)
    :crater => knows(mind, :crater)
    :friend => mind.believes(:friend)
    :place(:rim) => mind.holds(:fall) or mind.holds(:map)
    :place(:door) => mind.believes(:home) or knows(mind, :base)
    :place(place) => match (place.memory, place.gate) {
      (some(memory), _) if journey.route().has(place) and journey.offer != memory =>
        mind.holds(memory)
      (_, some(belief)) => mind.believes(belief)
      else => mind.holds(:map)
    }
  }

  // Where a thing has two labels, the better one rests on more.
  claim if subject == :robot { (result == "Tuppence") == knows(mind, :robot) }
  claim if subject == :place(:rim) { (result == "Where I fell") == mind.holds(:fall) }
  claim if subject == :place(:door) { (result == "Home") == mind.believes(:home) }

  say(journey.mind, try wording(journey, subject))
}

// What the robot calls a place: its label if it has one, and otherwise its shape.
pub fn title(journey: Journey, place: Place) -> Text {
  claim is_sayable(journey.mind, result)
  claim if label(journey, :place(place)) is some(text) {
    result == text
  } else {
    result == place.shape()
  }

  label(journey, :place(place)) else say(journey.mind, place.shape())
}

fn wording(journey: Journey, subject: Subject) -> Text? {
  mind = journey.mind
  match subject {
    :robot if knows(mind, :robot) => "Tuppence"
    :robot if mind.believes(:somebody) => "Me"
    :sun if mind.holds(:sunrise) => "Sunrise"
    :planet if mind.believes(:beauty) => "Worth seeing"
    :crater if knows(mind, :crater) => "Orison crater"
    :friend if mind.believes(:friend) => "Ilse is here"
    :place(:rim) if mind.holds(:fall) => "Where I fell"
    :place(:door) if mind.believes(:home) => "Home"
    :place(place) if recognizes(journey, place) => place.label
    else => none
  }
}

// A place that it has visited is known by the memory that it made there. Any other is known by the
// belief that leads there, or else by the map.
fn recognizes(journey: Journey, place: Place) -> Bool {
  mind = journey.mind
  if place == :door { return knows(mind, :base) }
  if place.memory is some(memory) and journey.route().has(place) and journey.offer != memory {
    return mind.holds(memory)
  }

  if place.gate is some(belief) { mind.believes(belief) } else { mind.holds(:map) }
}
