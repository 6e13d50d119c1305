// What a move would do. It's found by playing the move on a copy, so it can't disagree with the
// game.
import ../story/beliefs { Belief, reasons }
import ../story/endings { Ending }
import ../story/memories { Memory }
import ../story/names { Name }
import ../story/places { Place }
import ./journey { Journey, Move, is_open }
import ./labels { Subject }
import ./mind { Mind }
import ./reasoning
import ./voice { knows }

pub data Forecast {
  gained: List<Belief> = [],
  lost: List<Belief> = [],
  has_circle: Bool = false,
  lost_names: List<Name> = [],
  lost_labels: List<Subject> = [],
  closed_ways: List<Place> = [],
  closed_endings: List<Ending> = [],
}

// What really follows a move. It's for the claims, and the code mustn't share it.
fn played(now: Journey, move: Move) -> Journey {
  var journey = copy now
  _ = journey.play(move)
  journey
}

pub fn of(now: Journey, move: Move) -> Forecast {
  // It lists all that would be lost or gained, and nothing else.
  spec then = played(now, move)
  claim every belief: Belief {
    result.lost.has(belief) == (now.mind.believes(belief) and not then.mind.believes(belief))
      and result.gained.has(belief)
        == (then.mind.believes(belief) and not now.mind.believes(belief))
  }

  // Only an offer can bring a belief.
  claim every _belief in result.gained { now.offer is not none }

  claim every name: Name {
    result.lost_names.has(name) == (knows(now.mind, name) and not knows(then.mind, name))
  }

  // A label is lost even if a lesser one takes its place, but not if it's just the offer that
  // rewords it.
  spec without_offer = played(played(now, :let_pass), move)
  claim every subject in labels.subjects {
    (words, later) = (labels.label(now, subject), labels.label(then, subject))
    result.lost_labels.has(subject)
      == (words is not none
        and later != words
        and (later is none or labels.label(without_offer, subject) != words))
  }

  // A way or a deed is listed when its belief is lost, even if an offer or a freezing slot holds it
  // back for now. The two proofs below say what that means for the moves that the player has.
  claim every place: Place {
    result.closed_ways.has(place)
      == (place.ledge == now.place.ledge + 1
        and place.gate is some(belief)
        and result.lost.has(belief))
  }

  claim every ending: Ending {
    result.closed_endings.has(ending)
      == (now.place == :door and ending.gate is some(belief) and result.lost.has(belief))
  }

  var next = copy now
  _ = next.play(move)
  Forecast {
    gained: only_in(next.mind, now.mind),
    lost: only_in(now.mind, next.mind),
    has_circle: leaves_circle(now.mind, next.mind),
    lost_names: Name.all.filter(name => knows(now.mind, name) and not knows(next.mind, name)),
    lost_labels: fading(now, next, move),
    closed_ways: closing(now, next.mind),
    closed_endings: Ending.all.filter(
      ending => now.place == :door
        and is_open(now.mind, ending.gate)
        and not is_open(next.mind, ending.gate)
    ),
  }
}

// There's no undo, so an erasure never takes a choice from a player who wasn't warned. Nor is the
// player warned of a deed that would stay.
pub proof fn erasing_hides_no_loss(now: Journey, memory: Memory, place: Place, ending: Ending) {
  spec then = played(now, :erase(memory))
  claim if of(now, :erase(memory)) returns warning {
    if now.allows(:go(place)) and not then.allows(:go(place)) { warning.closed_ways.has(place) }
  }

  claim if not now.is_freezing() and of(now, :erase(memory)) returns warning {
    warning.closed_endings.has(ending)
      == (now.allows(:finish(ending)) and not then.allows(:finish(ending)))
  }
}

// A freezing slot already holds back every way and deed. So a player who pays the cold is warned of
// each choice that erasing another memory would have left.
pub proof fn paying_hides_no_loss(now: Journey, memory: Memory, other: Memory, choice: Move) {
  require now.offer is none and now.allows(:erase(memory))
  require played(now, :erase(other)).allows(choice)
  require not played(now, :erase(memory)).allows(choice)
  claim if of(now, :erase(memory)) returns warning {
    (if choice is :go(place) { warning.closed_ways.has(place) })
      and (if choice is :finish(ending) { warning.closed_endings.has(ending) })
  }
}

// The labels that the move would take away or reword. A trade also keeps the offer, which can
// reword one for the better, as the sign turns "Halcyon" into "Home". So new words count as a loss
// only if the move would change them without the offer too.
fn fading(now: Journey, next: Journey, move: Move) -> List<Subject> {
  var without_offer = copy now
  _ = without_offer.play(:let_pass)
  _ = without_offer.play(move)
  labels.subjects.filter(subject => {
    words = labels.label(now, subject) else return false
    later = labels.label(next, subject) else return true
    later != words and labels.label(without_offer, subject) != words
  })
}

fn closing(now: Journey, next: Mind) -> List<Place> {
  claim every place: Place {
    result.has(place)
      == (place.ledge == now.place.ledge + 1
        and place.gate is some(belief)
        and now.mind.believes(belief)
        and not next.believes(belief))
  }

  now.ways_down().filter(place => is_open(now.mind, place.gate) and not is_open(next, place.gate))
}

fn only_in(mind: Mind, other: Mind) -> List<Belief> {
  claim every belief: Belief {
    result.has(belief) == (mind.believes(belief) and not other.believes(belief))
  }

  Belief.all.filter(belief => mind.believes(belief) and not other.believes(belief))
}

// Whether some of the beliefs that fall would have survived, had they been allowed to vouch for
// each other. This prunes the old beliefs until each has a reason among the rest.
fn leaves_circle(now: Mind, next: Mind) -> Bool {
  var hopeful =
    reasons.filter(reason => now.believes(reason.belief) or next.believes(reason.belief))
  while hopeful.find_where(reason => not reasoning.is_complete(reason, next.memories, hopeful))
      is some(weak) {
    _ = hopeful.remove(weak)
  }

  hopeful.any(reason => not next.believes(reason.belief))
}

// The beliefs that keeping the offer could bring, if the right memory made room for it.
pub fn prospects(now: Journey) -> List<Belief> {
  claim every belief in result { now.offer is not none and not now.mind.believes(belief) }

  moves = [Move.keep] + now.mind.memories.map(memory => Move.erase(memory))
  var gains = List<Belief>()
  for move in moves {
    invariant every belief in gains { now.offer is not none and not now.mind.believes(belief) }

    gains += of(now, move).gained
  }

  Belief.all.filter(belief => gains.has(belief))
}

// The offer's prospects that wouldn't stand, if this memory made room for it.
pub fn missed(now: Journey, memory: Memory) -> List<Belief> {
  spec then = played(now, :erase(memory))
  claim result == prospects(now).filter(belief => not then.mind.believes(belief))
  claim if now.offer is none { result.is_empty() }

  // A player who trades for a belief is always told whether it would come, and never told both.
  claim every belief in prospects(now) {
    if of(now, :erase(memory)) returns trade { result.has(belief) != trade.gained.has(belief) }
  }

  var next = copy now
  _ = next.play(:erase(memory))
  prospects(now).filter(belief => not next.mind.believes(belief))
}
