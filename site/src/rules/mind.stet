// What the robot holds in its head. No other file can build a Mind or write to one.
import ../story/beliefs { Belief, Reason, reasons }
import ../story/memories { Memory }
import ./reasoning

pub const capacity = 8

// `argument` has the reason for each belief that stands.
pub type Mind { pub readonly memories: List<Memory>, pub readonly argument: List<Reason> }
  // The brief's number is written out, so that a change to `capacity` can't loosen the rule.
  claim @memories.size <= 8
  claim every later in 0..@memories.size {
    every earlier in 0..later { @memories[earlier] != @memories[later] }
  }
  claim reasoning.is_grounded(@argument, @memories, reasons)
  claim reasoning.is_exhaustive(@argument, @memories, reasons)
  claim reasoning.is_concise(@argument)

// A mind with as many of these memories as fit.
pub fn Mind.new(memories: [Memory]) -> Mind {
  claim every memory in result.memories { memories.has(memory) }

  var mind = Mind { memories: [], argument: reasoning.argue([], reasons) }
  for memory in memories { _ = mind.keep(memory) }
  mind
}

pub fn Mind.holds(self, memory: Memory) -> Bool {
  claim result == any held in @memories { held == memory }

  @memories.has(memory)
}

pub fn Mind.believes(self, belief: Belief) -> Bool {
  claim result == any step in @argument { step.belief == belief }

  reasoning.concludes(@argument, belief)
}

// Every set of support that's complete, including the spare ones that the argument didn't need.
pub fn Mind.complete_reasons(self) -> List<Reason> {
  claim every reason in result {
    reasons.has(reason)
      and @believes(reason.belief)
      and (every memory in reason.memories { @holds(memory) })
      and (every belief in reason.beliefs { @believes(belief) })
  }

  // A set that leans on its own belief could never take over, so it isn't counted. Any other is.
  claim every reason in reasons {
    result.has(reason) == reasoning.is_complete(
      reason,
      @memories,
      reasoning.argue_without(reason.belief, @memories, reasons),
    )
  }

  claim every step in @argument { result.has(step) }

  reasoning.complete_reasons(@argument, @memories, reasons)
}

pub fn Mind.is_full(self) -> Bool { @memories.size >= capacity }

// Returns false if there's no room, or if it has the memory already. Nothing is ever pushed out.
pub fn Mind.keep(edit self, memory: Memory) -> Bool {
  claim result == (old @memories.size < 8 and not old @holds(memory))
  claim if result { @memories == old @memories + [memory] } else { identical(self, old self) }

  if @is_full() or @holds(memory) { return false }
  @memories.push(memory)
  @argument = reasoning.argue(@memories, reasons)
  true
}

pub fn Mind.erase(edit self, memory: Memory) {
  claim every other: Memory {
    @holds(other) == (other != memory and (old self).holds(other))
  }

  claim every step in @argument { (old self).believes(step.belief) }
  claim @memories.size == old @memories.size - if old @holds(memory) { 1 } else { 0 }

  slot = @memories.find(memory) else return
  _ = @memories.remove(slot)
  @argument = reasoning.argue(@memories, reasons)
  proof reasoning.forgetting_adds_nothing(
    @memories,
    @argument,
    old @memories,
    old @argument,
    reasons,
  )
}
