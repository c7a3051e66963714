// The precedence graph, which says what has to be read before what.
import ./columns { Columns }

// A block is read after the blocks directly over it, and after the columns across its gutter.
type Edge = down(to: Size) | across(to: Size)

// How many edges of each kind lead to a block from blocks that haven't been read.
data Waiting { down: Int = 0, across: Int = 0 }

pub type Graph { edges_from: List<List<Edge>>, gutter_x: List<Int> }

pub fn Graph.new(columns: Columns) -> Graph {
  claim result.edges_from.size == columns.text_over.size

  var edges_from = List.filled(columns.text_over.size, List<Edge>())
  for block, uppers in columns.text_over {
    for upper in uppers { edges_from[upper].push(:down(block)) }
    if columns.gutters[block] is some(gutter) {
      for foot in gutter.feet { edges_from[foot].push(:across(block)) }
    }
  }

  Graph { edges_from, gutter_x: columns.gutters.map(gutter => gutter?.x else 0) }
}

fn tally(edit waiting: [Waiting], edges: [Edge], change: Int) {
  for edge in edges {
    match edge {
      :down(to) => waiting[to].down += change
      :across(to) => waiting[to].across += change
    }
  }
}

// A topological order, which takes the highest block whenever it has a choice. Blocks that step
// sideways can form a cycle, which holds up every column on its right. It's broken at the leftmost
// gutter, so each of those columns is still read from its top to its foot.
pub fn Graph.order(self) -> List<Size> {
  claim has_each_once(result, @edges_from.size)

  var waiting = List.filled(@edges_from.size, Waiting {})
  for edges in @edges_from { tally(edit waiting, edges, 1) }

  var order: List<Size> = List.filled_by(@edges_from.size, block => block)
  for done in 0..order.size {
    next = order[done..].find_min_by(block => {
      is_held_up = waiting[block].across > 0
      (waiting[block].down > 0, is_held_up, if is_held_up { @gutter_x[block] } else { 0 }, block)
    }) else panic("a block is still unread")

    order.swap(done, done + next)
    tally(edit waiting, @edges_from[order[done]], -1)
  }

  order
}

pub spec fn has_each_once(order: [Size], block_count: Int) -> Bool {
  (every block in order { block < block_count })
    and every block in 0..block_count { order.count(each => each == block) == 1 }
}
