// Lays out the beliefs above the memories that hold them up. Both axes run from 0 to 100.
import ../rules/mind { Mind }
import ../story/beliefs { Belief, Reason }
import ../story/memories { Memory }

const rows = 3
const per_row = 5
const node_width = 20.0

pub data Node { key belief: Belief, row: Int, x: F64, y: F64 = 0.0 }

pub type Support = memory(Memory) | belief(Belief)

// A spare thread is part of a second complete set, which doesn't lean on the belief itself.
pub data Thread { support: Support, x: F64, y: F64, to: Node, is_spare: Bool }

pub fn nodes(mind: Mind) -> List<Node> {
  var wishes = List<Node>(), placed = List<Node>()
  for reason in mind.argument { wishes.push(above_support(mind, reason, wishes)) }
  for row in 0..rows { placed += spread(wishes.filter(node => node.row == row)) }

  // The rows that are in use share the height between them.
  top_row = placed.map(node => node.row).max() else 0
  for edit node in placed { node.y = row_y(node.row, top_row) }
  placed
}

table row_y(row: Int, top_row: Int) -> F64 {
  0 | 0 => 40.0
  0 | 1 => 56.0
  0 | _ => 66.0
  1 | 2 => 38.0
  _ | _ => 10.0
}

fn above_support(mind: Mind, reason: Reason, earlier: [Node]) -> Node {
  below = earlier.filter(node => reason.beliefs.has(node.belief))
  var row = min(below.map(node => node.row + 1).max() else 0, rows - 1)
  while earlier.count(node => node.row == row) >= per_row { row = (row + 1) % rows }
  xs = reason.memories.map(memory => slot_x(mind, memory)) + below.map(node => node.x)
  Node { belief: reason.belief, row, x: xs.sum() / F64(xs.size) }
}

expect Belief.all.size <= rows * per_row

// Pushes the nodes of a row apart, first away from the left edge and then away from the right.
fn spread(take row: List<Node>) -> List<Node> {
  row.sort_with((a, b) => a.x < b.x)
  var limit = node_width / 2.0
  for edit node in row {
    node.x = max(node.x, limit)
    limit = node.x + node_width
  }

  limit = 100.0 - node_width / 2.0
  for index in reverse 0..row.size {
    row[index].x = min(row[index].x, limit)
    limit = row[index].x - node_width
  }

  row
}

// There are nine columns, since the last is for the experience that's on offer.
fn slot_x(mind: Mind, memory: Memory) -> F64 {
  slot = mind.memories.find(memory) else panic("a complete reason has only held memories")
  (F64(slot) + 0.5) * 100.0 / 9.0
}

pub fn threads(mind: Mind, placed: [Node]) -> List<Thread> {
  var found = List<Thread>()
  complete = mind.complete_reasons()
  anchors = mind.memories.map(memory => (Support.memory(memory), slot_x(mind, memory), 100.0))
    + placed.map(node => (Support.belief(node.belief), node.x, node.y))
  for to in placed {
    used = mind.argument.first_where(step => step.belief == to.belief)
      else panic("only a belief that stands is drawn")
    for (support, x, y) in anchors {
      if complete.any(reason => reason.belief == to.belief and needs(reason, support)) {
        found.push(Thread { support, x, y, to, is_spare: not needs(used, support) })
      }
    }
  }

  found
}

fn needs(reason: Reason, support: Support) -> Bool {
  match support {
    :memory(memory) => reason.memories.has(memory)
    :belief(belief) => reason.beliefs.has(belief)
  }
}
