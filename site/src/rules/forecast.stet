// What a move would do. It's found by playing the move on a copy, so it can't disagree with the
// game.
import ../story/beliefs { Belief, reasons }
import ../story/memories { Memory }
import ../story/names { Name }
import ../story/places { Place }
import ./journey { Journey, Move, is_open }
import ./labels { Subject }
import ./mind { Mind }
import ./reasoning
import ./voice { knows }

pub data Forecast {
  gained: List<Belief> = [],
  lost: List<Belief> = [],
  has_circle: Bool = false,
  lost_names: List<Name> = [],
  lost_labels: List<Subject> = [],
  closed_ways: List<Place> = [],
}

pub fn of(now: Journey, move: Move) -> Forecast {
  var next = copy now
  _ = next.play(move)
  Forecast {
    gained: only_in(next.mind, now.mind),
    lost: only_in(now.mind, next.mind),
    has_circle: leaves_circle(now.mind, next.mind),
    lost_names: Name.all.filter(name => knows(now.mind, name) and not knows(next.mind, name)),
    lost_labels: labels.subjects.filter(
      subject => labels.label(now, subject) is not none and labels.label(next, subject) is none
    ),
    closed_ways: now.ways_down()
      .filter(place => is_open(now.mind, place.gate) and not is_open(next.mind, place.gate)),
  }
}

fn only_in(mind: Mind, other: Mind) -> List<Belief> {
  Belief.all.filter(belief => mind.believes(belief) and not other.believes(belief))
}

// Whether some of the beliefs that fall would have survived, had they been allowed to vouch for
// each other. This prunes the old beliefs until each has a reason among the rest.
fn leaves_circle(now: Mind, next: Mind) -> Bool {
  var hopeful =
    reasons.filter(reason => now.believes(reason.belief) or next.believes(reason.belief))
  while hopeful.find_where(reason => not reasoning.is_complete(reason, next.memories, hopeful))
      is some(weak) {
    _ = hopeful.remove(weak)
  }

  hopeful.any(reason => not next.believes(reason.belief))
}

// The beliefs that keeping the offer could bring, if the right memory made room for it.
pub fn prospects(now: Journey) -> List<Belief> {
  moves = [Move.keep] + now.mind.memories.map(memory => Move.erase(memory))
  gains = moves.flat_map(move => of(now, move).gained)
  Belief.all.filter(belief => gains.has(belief))
}

// Whether something further down would join with this memory to support a belief.
pub fn fits_below(now: Journey, memory: Memory) -> Bool {
  below = Place.all.filter(place => place.ledge > now.place.ledge).filter_map(place => place.memory)
  reasons.any(
    reason => reason.memories.has(memory) and reason.memories.any(other => below.has(other))
  )
}
