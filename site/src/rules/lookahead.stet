// The search behind the hint that a memory "may fit something further down".
import ../story/beliefs { Belief, reasons }
import ../story/memories { Memory }
import ../story/places { Place }
import ./journey { Journey }
import ./reasoning

// Whether something that can still be reached further down would join with this memory to support
// a belief.
pub fn fits_below(now: Journey, memory: Memory) -> Bool {
  at_hand = Memory.all.filter(other => now.mind.holds(other) or now.offer == other)
  unfinished = least_sets.filter(set => set.has(memory) and not has_all(at_hand, set))
  can_finish(unfinished, at_hand, now.place.ledge)
}

// Whether a robot that kept everything could complete one of the sets, by ways that were open to
// it.
fn can_finish(sets: [List<Memory>], held: [Memory], ledge: Int) -> Bool {
  if sets.any(set => has_all(held, set)) { return true }
  below = Place.all.filter(place => place.ledge > ledge)
  at_most = held + below.filter_map(place => place.memory)
  hopeful = sets.filter(set => has_all(at_most, set))
  if hopeful.is_empty() { return false }

  argument = reasoning.argue(held, reasons)
  below.any(place => {
    if place.ledge > ledge + 1 { return false }
    if place.gate is some(belief) and not reasoning.concludes(argument, belief) { return false }
    place.memory is some(found) and can_finish(hopeful, held + [found], place.ledge)
  })
}

fn has_all(held: [Memory], set: [Memory]) -> Bool { set.all(memory => held.has(memory)) }

// Every set of memories that's enough for some belief, with none to spare.
const least_sets: List<List<Memory>> =
  Belief.all.flat_map(belief => sets_under(belief, []).filter(set => not has_spare(set, belief)))

// `above` has the beliefs that this one is being asked to support, and so can't lean on.
fn sets_under(belief: Belief, above: [Belief]) -> List<List<Memory>> {
  if above.has(belief) { return [] }
  reasons.filter(reason => reason.belief == belief).flat_map(reason => {
    var sets: List<List<Memory>> = [reason.memories]
    for lower in reason.beliefs {
      sets = sets_under(lower, above + [belief]).flat_map(more => sets.map(set => set + more))
    }

    sets
  })
}

fn has_spare(set: [Memory], belief: Belief) -> Bool {
  set.any(
    spare => reasoning.concludes(
      reasoning.argue(set.filter(memory => memory != spare), reasons),
      belief,
    )
  )
}
