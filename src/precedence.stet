// The precedence graph, which says what has to be read before what.
import ./columns { Columns, Gutter, is_across, is_at_left_edge, leads_down_to, lists_text_over }
import ./geometry { Coordinate }
import ./layout { is_directly_over, is_over, is_text, lies_left_of, must_place_before }
import ./page { Page }

part proofs/precedence

// A block is read after the blocks directly over it, and after the columns across its gutter.
type Edge = down(to: Size) | across(to: Size)

// How many edges of each kind lead to a block from blocks that haven't been read.
data Waiting { down: Int = 0, across: Int = 0 }

pub type Graph { edges_from: List<List<Edge>>, gutter_x: List<Int> }
  // No cycle runs only downward.
  claim every from, edges in @edges_from {
    every edge in edges {
      if edge is :down(to) { from < to }
    }
  }

// All the page's blocks, with its text column by column. Every divider across a gutter ends it, so
// that even a picture's frame parts the stories over and under it.
pub fn column_order(page: Page, columns: Columns) -> List<Size> {
  proved require columns.describes(page)
  claim has_each_once(result, page.blocks.size)
  claim places_text_by_column(page, result)

  order_by_gutters(page, columns.text_over, columns.gutters)
}

// All the page's blocks, with each after the text that's over it or across its gutter.
pub fn order_by_gutters(page: Page, text_over: [List<Size>], gutters: [Gutter?]) -> List<Size> {
  proved require lists_text_over(page, text_over), lists_gutters(page, gutters)
  claim has_each_once(result, page.blocks.size)
  claim every later in 0..result.size {
    every earlier in 0..later { not precedes(page, gutters, result[later], result[earlier]) }
  }

  graph = Graph(text_over, gutters)
  order = graph.order()
  prove every later in 0..order.size {
    every earlier in 0..later { not precedes(page, gutters, order[later], order[earlier]) }
  } by {
    keeps_the_columns(page, text_over, gutters, graph, order, earlier, later)
  }

  order
}

pub fn Graph.new(text_over: [List<Size>], gutters: [Gutter?]) -> Graph {
  proved require gutters.size == text_over.size
  proved require every lower, uppers in text_over {
    every upper in uppers { upper < lower }
  }

  claim result.edges_from.size == text_over.size
  claim result.has_edges_of(text_over, gutters)

  var edges_from = List.filled(text_over.size, List<Edge>())
  for block, uppers in text_over {
    invariant every from, edges in edges_from {
      every edge in edges {
        if edge is :down(to) { to < block and text_over[to].has(from) }
      }
    }

    invariant every to in 0..block {
      if gutters[to] is some(found) {
        every foot in found.feet { foot < edges_from.size and edges_from[foot].has(:across(to)) }
      }
    }

    add_edges(edit edges_from, uppers, :down(block))
    if gutters[block] is some(gutter) { add_edges(edit edges_from, gutter.feet, :across(block)) }
  }

  Graph { edges_from, gutter_x: gutters.map(gutter => gutter?.x else 0) }
}

fn add_edges(edit edges_from: [List<Edge>], blocks: [Size], added: Edge) {
  claim every from in blocks { from < edges_from.size }
  claim every from, edges in edges_from {
    every edge: Edge {
      edges.has(edge) == ((old edges_from)[from].has(edge) or (edge == added and blocks.has(from)))
    }
  }

  for from in blocks { edges_from[from].push(added) }
}

fn tally(edit waiting: [Waiting], edges: [Edge], change: Int) {
  claim every at, count in waiting {
    count.down == (old waiting)[at].down + change * edges.count(edge => edge == :down(at))
      and count.across
        == (old waiting)[at].across + change * edges.count(edge => edge == :across(at))
  }

  for edge in edges {
    match edge {
      :down(to) => waiting[to].down += change
      :across(to) => waiting[to].across += change
    }
  }
}

// A topological order, which takes the highest block whenever it has a choice. Blocks that step
// sideways can form a cycle, which holds up every column on its right. It's broken at the leftmost
// gutter, so each of those columns is still read from its top to its foot.
pub fn Graph.order(self) -> List<Size> {
  claim has_each_once(result, @edges_from.size)
  claim every position, block in result { @may_follow(result[..position], block) }

  var waiting = List.filled(@edges_from.size, Waiting {})
  for done, edges in @edges_from {
    invariant every at, count in waiting {
      count.down == @edges_from[..done].sum(from => from.count(edge => edge == :down(at)))
        and count.across == @edges_from[..done].sum(from => from.count(edge => edge == :across(at)))
    }

    tally(edit waiting, edges, 1)
  }

  var order: List<Size> = List.filled_by(@edges_from.size, block => block)
  for done in 0..order.size {
    invariant order.size == @edges_from.size and has_each_once(order, @edges_from.size)
    invariant @is_tally_of(waiting, order[done..])
    invariant every position in 0..done { @may_follow(order[..position], order[position]) }

    next = @find_next(waiting, order[done..])
    spec before = order
    proof unread_are_the_rest(self, order, done, order[done + next])
    order.swap(done, done + next)
    prove every position in 0..=done { order[..position] == before[..position] }
    prove every edge: Edge {
      @count_from(before[done..], edge) == @count_from(order[done..], edge)
    }

    prove every edge: Edge {
      @count_from(order[done..], edge)
        == @count_from(order[done + 1..], edge)
          + @edges_from[order[done]].count(other => other == edge)
    }

    tally(edit waiting, @edges_from[order[done]], -1)
  }

  order
}

fn Graph.find_next(self, waiting: [Waiting], unread: [Size]) -> Size {
  proved require @is_tally_of(waiting, unread), every block in unread { block < @edges_from.size }
  claim result < unread.size and @may_be_first_of(unread, unread[result])

  prove every block in unread {
    (waiting[block].down > 0) == @has_edge(unread, :down(block))
      and (waiting[block].across > 0) == @has_edge(unread, :across(block))
  }

  prove if unread.min() is some(highest) { not @has_edge(unread, :down(highest)) }
  unread.find_min_by(block => {
    is_held_up = waiting[block].across > 0
    (waiting[block].down > 0, is_held_up, if is_held_up { @gutter_x[block] } else { 0 }, block)
  }) else panic("a block is still unread")
}

pub spec fn lists_gutters(page: Page, gutters: [Gutter?]) -> Bool {
  gutters.size == page.blocks.size
    and every at, gutter in gutters { is_at_left_edge(page, gutter, at) }
}

pub spec fn precedes(page: Page, gutters: [Gutter?], first: Size, second: Size) -> Bool {
  is_over(page, first, second)
    or (second < gutters.size
      and is_across(page, gutters[second], first)
      and any x: Coordinate { lies_left_of(page, first, second, x) })
}

pub spec fn places_text_by_column(page: Page, order: [Size]) -> Bool {
  every later in 0..order.size {
    every earlier in 0..later { not must_place_before(page, order[later], order[earlier]) }
  }
}

pub spec fn has_each_once(order: [Size], block_count: Int) -> Bool {
  (every block in order { block < block_count })
    and every block in 0..block_count { order.count(each => each == block) == 1 }
}
