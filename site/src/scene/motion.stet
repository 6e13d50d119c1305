// A move takes effect at once, and the picture catches up. This is how far it has got.
import ../rules/journey { Journey }
import ../rules/labels { Subject }
import ../story/places { Place }
import ./finale { Finale }
import ./geometry { Point, ease, mix }
import ./terrain

pub const walking_time = 2400ms
const fading_seconds = 1.8
const finale_seconds = 4.0
const zooming_seconds = 1.2

// `stride` goes from 0 to 1 during the walk between `from` and `to`. `seconds` is the clock for
// things that move by themselves, such as the snow.
pub data Motion {
  from: Place,
  to: Place,
  stride: F64 = 1.0,
  seconds: F64 = 0.0,
  overview: F64 = 0.0,
  finale: Finale = Finale {},
  since_ending: F64 = 0.0,
  clarities: Map<Subject, F64> = Map(),
}

pub fn Motion.new(journey: Journey) -> Motion {
  Motion { from: journey.behind.last() else journey.place, to: journey.place }
}

pub fn Motion.follow(edit self, journey: Journey, seconds: F64) {
  if journey.place != @to {
    @stride = if journey.behind.last() == @to { 0.0 } else { 1.0 }
    @from = journey.behind.last() else journey.place
    @to = journey.place
  }

  @stride = approach(@stride, true, seconds * 1000.0 / F64(walking_time.ms()))
  @since_ending = if journey.ending is none { 0.0 } else { @since_ending + seconds }
  @finale = finale.of(journey.ending) * ease(@since_ending, to: finale_seconds)
  for subject in labels.subjects {
    is_labeled = labels.label(journey, subject) is not none
    @clarities[subject] = approach(@clarity(subject), is_labeled, seconds / fading_seconds)
  }
}

pub fn Motion.zoom(edit self, shows_everything: Bool, seconds: F64) {
  @overview = approach(@overview, shows_everything, seconds / zooming_seconds)
}

// This is 1 for a thing that has a label, and sinks to 0 once the label is lost.
pub fn Motion.clarity(self, subject: Subject) -> F64 { @clarities.get(subject) else 0.0 }

fn approach(amount: F64, is_on: Bool, step: F64) -> F64 {
  if is_on { min(amount + step, 1.0) } else { max(amount - step, 0.0) }
}

pub fn Motion.is_walking(self) -> Bool { @stride < 1.0 }

pub fn Motion.depth(self) -> F64 {
  mix(F64(@from.ledge), F64(@to.ledge), ease(@stride)) / F64(Place.door.ledge)
}

pub fn Motion.position(self) -> Point { terrain.trail(@from, @to, ease(@stride)) }

// The robot leans with the trail while it's moving, and is upright at either end.
pub fn Motion.tilt(self) -> F64 {
  part = ease(@stride)
  step = terrain.trail(@from, @to, part + 0.05) - terrain.trail(@from, @to, part - 0.05)
  step.y.atan2(step.x) * 2.8 * part * (1.0 - part)
}
