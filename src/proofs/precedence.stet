// Why the graph's order reads each column to its foot, even if the graph has a cycle.
part of precedence

spec fn Graph.links(self, from: Size, edge: Edge) -> Bool {
  from < @edges_from.size and @edges_from[from].has(edge)
}

pub spec fn Graph.has_edges_of(self, text_over: [List<Size>], gutters: [Gutter?]) -> Bool {
  (every lower, uppers in text_over {
    every upper in 0..text_over.size { @links(upper, :down(lower)) == uppers.has(upper) }
  })
    and every block, found in gutters {
      if found is some(gutter) {
        @gutter_x.get(block) == gutter.x
          and every foot in gutter.feet { @links(foot, :across(block)) }
      } else {
        @gutter_x.get(block) == 0
      }
    }
}

spec fn Graph.count_from(self, blocks: [Size], edge: Edge) -> Int {
  blocks.sum(from => if from < @edges_from.size {
    @edges_from[from].count(other => other == edge)
  } else {
    0
  })
}

spec fn Graph.has_edge(self, blocks: [Size], edge: Edge) -> Bool {
  any from in blocks { @links(from, edge) }
}

spec fn Graph.is_tally_of(self, waiting: [Waiting], unread: [Size]) -> Bool {
  waiting.size == @edges_from.size and every at in 0..@edges_from.size {
    waiting[at].down == @count_from(unread, :down(at))
      and waiting[at].across == @count_from(unread, :across(at))
  }
}

// Nothing over the block is unread. If something across its gutter is, no column that could be read
// next is farther left.
spec fn Graph.may_be_first_of(self, unread: [Size], block: Size) -> Bool {
  not @has_edge(unread, :down(block))
    and if @has_edge(unread, :across(block)) {
      every other in unread {
        @has_edge(unread, :down(other))
          or (@gutter_x.get(block) else 0) <= (@gutter_x.get(other) else 0)
      }
    }
}

spec fn Graph.awaits(self, done: [Size], edge: Edge) -> Bool {
  any from in 0..@edges_from.size { not done.has(from) and @links(from, edge) }
}

// The same, in terms of the blocks that have been read.
pub spec fn Graph.may_follow(self, done: [Size], block: Size) -> Bool {
  opaque

  not @awaits(done, :down(block))
    and if @awaits(done, :across(block)) {
      every other in 0..@edges_from.size {
        done.has(other)
          or @awaits(done, :down(other))
          or (@gutter_x.get(block) else 0) <= (@gutter_x.get(other) else 0)
      }
    }
}

proof fn unread_are_the_rest(graph: Graph, order: [Size], done: Size, block: Size) {
  require has_each_once(order, graph.edges_from.size), done <= order.size
  require graph.may_be_first_of(order[done..], block)
  claim graph.may_follow(order[..done], block)

  prove every at in 0..graph.edges_from.size { order[..done].has(at) != order[done..].has(at) }
}

spec fn Graph.is_graph_of(self, page: Page, text_over: [List<Size>], gutters: [Gutter?]) -> Bool {
  lists_text_over(page, text_over)
    and lists_gutters(page, gutters)
    and @edges_from.size == page.blocks.size
    and @has_edges_of(text_over, gutters)
}

spec fn Graph.allows(self, order: [Size]) -> Bool {
  has_each_once(order, @edges_from.size)
    and every position, block in order { @may_follow(order[..position], block) }
}

// All the text over each of these blocks is among them.
spec fn has_no_holes(page: Page, done: [Size]) -> Bool {
  every lower in done { has_all_over(page, done, lower) }
}

spec fn has_all_over(page: Page, done: [Size], lower: Size) -> Bool {
  every upper in 0..lower {
    if is_over(page, upper, lower) { done.has(upper) }
  }
}

proof fn keeps_the_columns(
  page: Page,
  text_over: [List<Size>],
  gutters: [Gutter?],
  graph: Graph,
  order: [Size],
  earlier: Size,
  later: Size,
) {
  require graph.is_graph_of(page, text_over, gutters),
    graph.allows(order),
    earlier < later < order.size
  claim not precedes(page, gutters, order[later], order[earlier])

  (done, block, unread) = (order[..earlier], order[earlier], order[later])
  is_unread_until_its_position(order, page.blocks.size, later)
  prove every position in 0..=earlier {
    every upper in 0..order[position] {
      if is_over(page, upper, order[position]) { done.has(upper) }
    }
  } by {
    reads_downward(page, text_over, gutters, graph, order, position, upper)
  }

  prove every x: Coordinate {
    not (lies_left_of(page, unread, block, x) and is_across(page, gutters[block], unread))
  } by {
    reads_rightward(page, text_over, gutters, graph, done, unread, block, x)
  }
}

proof fn is_unread_until_its_position(order: [Size], block_count: Int, position: Size) {
  require has_each_once(order, block_count), position < order.size
  claim not order[..position].has(order[position])
}

// Text that isn't directly over a block is over something between them.
proof fn reads_downward(
  page: Page,
  text_over: [List<Size>],
  gutters: [Gutter?],
  graph: Graph,
  order: [Size],
  position: Size,
  upper: Size,
) {
  require graph.is_graph_of(page, text_over, gutters), graph.allows(order), position < order.size
  require is_over(page, upper, order[position])
  decreases order[position] - upper
  claim order[..position].has(upper)

  lower = order[position]
  if is_directly_over(page, upper, lower) {
    // The graph has this edge, and the order never breaks one that runs downward.
    prove graph.links(upper, :down(lower))
  } else {
    prove every between in upper + 1..lower {
      if is_over(page, upper, between) and is_over(page, between, lower) {
        order[..position].has(upper)
      }
    } by {
      reads_downward(page, text_over, gutters, graph, order, position, between)
      if order[..position].find(between) is some(its_position) {
        reads_downward(page, text_over, gutters, graph, order, its_position, upper)
      }
    }
  }
}

proof fn reads_rightward(
  page: Page,
  text_over: [List<Size>],
  gutters: [Gutter?],
  graph: Graph,
  done: [Size],
  left: Size,
  block: Size,
  x: Coordinate,
) {
  require graph.is_graph_of(page, text_over, gutters), graph.may_follow(done, block)
  require has_no_holes(page, done), has_all_over(page, done, block)
  claim if lies_left_of(page, left, block, x) and is_across(page, gutters[block], left) {
    done.has(left)
  }

  if lies_left_of(page, left, block, x)
      and gutters[block] is some(gutter)
      and leads_down_to(page, left, gutter.feet) {
    if graph.awaits(done, :across(block)) {
      breaks_cycles_on_the_left(page, text_over, gutters, graph, done, left, block, x, left)
    } else {
      is_read_with_its_foot(page, done, left, gutter.feet)
    }
  }
}

proof fn is_read_with_its_foot(page: Page, done: [Size], at: Size, feet: [Size]) {
  require has_no_holes(page, done),
    leads_down_to(page, at, feet),
    every foot in feet { done.has(foot) }
  decreases page.blocks.size - at
  claim done.has(at)

  prove every lower in at + 1..page.blocks.size {
    if is_over(page, at, lower) and leads_down_to(page, lower, feet) { done.has(lower) }
  } by {
    is_read_with_its_foot(page, done, lower, feet)
  }
}

// If `at` were unread, then going up from it would lead to the head of a column that's left of
// `block`, and the cycle would have been broken there.
proof fn breaks_cycles_on_the_left(
  page: Page,
  text_over: [List<Size>],
  gutters: [Gutter?],
  graph: Graph,
  done: [Size],
  left: Size,
  block: Size,
  x: Coordinate,
  at: Size,
) {
  require graph.is_graph_of(page, text_over, gutters), graph.may_follow(done, block)
  require graph.awaits(done, :across(block)),
    has_all_over(page, done, block),
    lies_left_of(page, left, block, x),
    gutters[block] is not none
  require is_text(page, at), page.blocks[at].x.start < page.blocks[block].x.start
  require at < block or (at <= left and page.blocks[at].x.end <= x)
  decreases at
  claim done.has(at)

  if not done.has(at) {
    prove every upper in 0..at {
      if is_over(page, upper, at) { done.has(upper) }
    } by {
      if not done.has(upper) {
        breaks_cycles_on_the_left(page, text_over, gutters, graph, done, left, block, x, upper)
      }
    }

    // So `at` could have been next, and it's farther left than `block`.
    prove not graph.awaits(done, :down(at))
  }
}
