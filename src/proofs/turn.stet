// Why rounding leaves each block and divider close to where the turn puts it. The lemmas are small
// because the prover follows only a few floats at a time.
part of turn

// If a point that was `before` pixels out is moved by `shift`, it's at most `after` pixels out.
data Leeway { before: F64, shift: F64, after: F64 }

// A cosine and a sine add up to less than 1.7.
spec fn Leeway.is_enough(self) -> Bool {
  0.0 <= @before <= 1.0
    and 0.0 <= @shift <= 10.0
    and @before + 1.7 * @shift + 0.05 <= @after <= 20.0
}

spec fn Turn.is_outline_of(self, x: Interval, y: Interval, block: Block) -> Bool {
  opaque

  @takes(x.middle(), y.middle(), middle_of(block.x), middle_of(block.y), 0.1)
    and @gives_size(x.end - x.start, y.end - y.start, block, 0.1)
}

proof fn rounding_keeps_the_block(
  turn: Turn,
  x: Interval,
  y: Interval,
  straight: Block,
  scanned: Block,
) {
  require straight.id == scanned.id, straight.kind == scanned.kind, x.is_measured(), y.is_measured()
  require turn.is_outline_of(x, y, scanned)
  require is_near(straight.x.start, x.start, 3.1), is_near(straight.x.end, x.end, 3.1)
  require is_near(straight.y.start, y.start, 3.1), is_near(straight.y.end, y.end, 3.1)
  claim turn.makes_block(straight, scanned)

  rounding_keeps_the_span(x, straight.x)
  rounding_keeps_the_span(y, straight.y)
  takes_nearby(
    turn,
    (x.middle(), y.middle()),
    (unmoved(middle_of(straight.x)), unmoved(middle_of(straight.y))),
    (middle_of(scanned.x), middle_of(scanned.y)),
    Leeway { before: 0.1, shift: 3.15, after: 6.0 },
  )
  gives_nearby_size(
    turn,
    (x.end - x.start, y.end - y.start),
    (length_of(straight.x), length_of(straight.y)),
    scanned,
    Leeway { before: 0.1, shift: 6.25, after: 11.0 },
  )
}

proof fn rounding_keeps_the_span(interval: Interval, span: Span) {
  require interval.is_measured(),
    is_near(span.start, interval.start, 3.1),
    is_near(span.end, interval.end, 3.1)
  claim is_close(interval.middle(), unmoved(middle_of(span)), 3.15)
  claim is_close(interval.end - interval.start, length_of(span), 6.25)
}

proof fn takes_nearby(
  turn: Turn,
  exact: (F64, F64),
  near: (F64, F64),
  to: (F64, F64),
  leeway: Leeway,
) {
  require turn.takes(exact.0, exact.1, to.0, to.1, leeway.before), leeway.is_enough()
  require is_close(exact.0, near.0, leeway.shift), is_close(exact.1, near.1, leeway.shift)
  claim turn.takes(near.0, near.1, to.0, to.1, leeway.after)

  still_adds_up(exact.0, exact.1, turn.cos, -turn.sin, to.0, near.0, near.1, leeway)
  still_adds_up(exact.1, exact.0, turn.cos, turn.sin, to.1, near.1, near.0, leeway)
}

proof fn gives_nearby_size(
  turn: Turn,
  exact: (F64, F64),
  near: (F64, F64),
  scanned: Block,
  leeway: Leeway,
) {
  require turn.gives_size(exact.0, exact.1, scanned, leeway.before), leeway.is_enough()
  require is_close(exact.0, near.0, leeway.shift), is_close(exact.1, near.1, leeway.shift)
  claim turn.gives_size(near.0, near.1, scanned, leeway.after)

  (across, down, sin) = (length_of(scanned.x), length_of(scanned.y), turn.sin.abs())
  if across * turn.cos - down * sin >= 2.0 and down * turn.cos - across * sin >= 2.0 {
    still_adds_up(exact.0, exact.1, turn.cos, sin, across, near.0, near.1, leeway)
    still_adds_up(exact.1, exact.0, turn.cos, sin, down, near.1, near.0, leeway)
  }
}

proof fn still_adds_up(
  a: F64,
  b: F64,
  cos: F64,
  sin: F64,
  total: F64,
  near_a: F64,
  near_b: F64,
  leeway: Leeway,
) {
  require 0.72 <= cos <= 1.0, -0.69 <= sin <= 0.69, leeway.is_enough()
  require adds_up(a, b, cos, sin, total, leeway.before),
    is_close(a, near_a, leeway.shift),
    is_close(b, near_b, leeway.shift)
  claim adds_up(near_a, near_b, cos, sin, total, leeway.after)

  products_stay_close(a, near_a, cos, sin, leeway.shift)
  products_stay_close(b, near_b, cos, sin, leeway.shift)
}

proof fn products_stay_close(a: F64, b: F64, cos: F64, sin: F64, shift: F64) {
  require 0.72 <= cos <= 1.0, -0.69 <= sin <= 0.69, 0.0 <= shift <= 10.0, is_close(a, b, shift)
  claim (a * cos - b * cos).abs() <= shift + 0.01
  claim (a * sin - b * sin).abs() <= 0.69 * shift + 0.01
}

proof fn takes_sums(turn: Turn, start: (F64, F64), step: (F64, F64), a: Point, b: Point) {
  require start.0.abs() <= 4e10, start.1.abs() <= 4e10, step.0.abs() <= 4e10, step.1.abs() <= 4e10
  require turn.takes(start.0, start.1, F64(a.x), F64(a.y), 0.001)
  require turn.takes(step.0, step.1, F64(b.x - a.x), F64(b.y - a.y), 0.001)
  claim turn.takes(start.0 + step.0, start.1 + step.1, F64(b.x), F64(b.y), 0.1)

  // The start and the step add up across the page.
  sums_add_up(start.0, start.1, step.0, step.1, turn.cos, -turn.sin, a.x, b.x)

  // And likewise down the page.
  sums_add_up(start.1, start.0, step.1, step.0, turn.cos, turn.sin, a.y, b.y)
}

proof fn sums_add_up(
  a: F64,
  b: F64,
  more_a: F64,
  more_b: F64,
  cos: F64,
  sin: F64,
  from: Coordinate,
  to: Coordinate,
) {
  require a.abs() <= 4e10,
    b.abs() <= 4e10,
    more_a.abs() <= 4e10,
    more_b.abs() <= 4e10,
    cos.abs() <= 1.0,
    sin.abs() <= 1.0
  require adds_up(a, b, cos, sin, F64(from), 0.001),
    adds_up(more_a, more_b, cos, sin, F64(to - from), 0.001)
  claim adds_up(a + more_a, b + more_b, cos, sin, F64(to), 0.1)
}

proof fn rounding_keeps_the_ends(start: Coordinate, position: F64, end: Coordinate, length: F64) {
  require position.abs() <= 4e10, length.abs() <= 4e10
  require is_near(start, position, 0.51), (F64(end - start) - length).abs() <= 0.501
  claim is_close(position, unmoved(F64(start)), 1.05)
  claim is_close(position + length, unmoved(F64(end)), 1.05)
}

proof fn sides_add_up(turn: Turn, side: F64, other: F64) {
  require 1.0 <= side <= 2e10, 1.0 <= other <= 2e10
  claim if side * turn.cos - other * turn.sin.abs() >= 2.0
      and other * turn.cos - side * turn.sin.abs() >= 2.0 {
    adds_up(
      turn.side_before(side, other),
      turn.side_before(other, side),
      turn.cos,
      turn.sin.abs(),
      side,
      0.04,
    )
  }

  divisor = turn.cos * turn.cos - turn.sin * turn.sin
  prove 0.04 <= divisor <= 1.001
  if side * turn.cos - other * turn.sin.abs() >= 2.0
      and other * turn.cos - side * turn.sin.abs() >= 2.0 {
    prove (side * turn.cos - other * turn.sin.abs()) / divisor >= 1.5
    prove (other * turn.cos - side * turn.sin.abs()) / divisor >= 1.5
  }
}

proof fn is_the_outline(
  turn: Turn,
  block: Block,
  x: F64,
  y: F64,
  text_width: F64,
  text_height: F64,
  across: Interval,
  down: Interval,
) {
  require turn.takes(x, y, middle_of(block.x), middle_of(block.y), 0.001)
  require identical(text_width, turn.side_before(length_of(block.x), length_of(block.y)))
  require identical(text_height, turn.side_before(length_of(block.y), length_of(block.x)))
  require is_close(x, across.middle(), 0.001),
    is_close(text_width, across.end - across.start, 0.001)
  require is_close(y, down.middle(), 0.001), is_close(text_height, down.end - down.start, 0.001)
  claim turn.is_outline_of(across, down, block)

  (width, height) = (length_of(block.x), length_of(block.y))
  prove turn.gives_size(text_width, text_height, block, 0.04) by {
    sides_add_up(turn, width, height)
    sides_add_up(turn, height, width)
  }

  takes_nearby(
    turn,
    (x, y),
    (across.middle(), down.middle()),
    (middle_of(block.x), middle_of(block.y)),
    Leeway { before: 0.001, shift: 0.001, after: 0.1 },
  )
  gives_nearby_size(
    turn,
    (text_width, text_height),
    (across.end - across.start, down.end - down.start),
    block,
    Leeway { before: 0.04, shift: 0.001, after: 0.1 },
  )
}

proof fn rounding_keeps_the_line(
  turn: Turn,
  scanned: (Point, Point),
  exact: (F64, F64),
  step: (F64, F64),
  ends: (Point, Point),
) {
  require exact.0.abs() <= 4e10, exact.1.abs() <= 4e10, step.0.abs() <= 4e10, step.1.abs() <= 4e10
  require turn.takes(exact.0, exact.1, F64(scanned.0.x), F64(scanned.0.y), 0.001)
  require turn.takes(
    step.0,
    step.1,
    F64(scanned.1.x - scanned.0.x),
    F64(scanned.1.y - scanned.0.y),
    0.001,
  )
  require is_near(ends.0.x, exact.0, 0.51), (F64(ends.1.x - ends.0.x) - step.0).abs() <= 0.501
  require is_near(ends.0.y, exact.1, 0.51), (F64(ends.1.y - ends.0.y) - step.1).abs() <= 0.501
  claim turn.makes_point(ends.0, scanned.0) and turn.makes_point(ends.1, scanned.1)

  ((a, b), (x, y), (right, down), (start, end)) = (scanned, exact, step, ends)
  takes_sums(turn, (x, y), (right, down), a, b)
  rounding_keeps_the_ends(start.x, x, end.x, right)
  rounding_keeps_the_ends(start.y, y, end.y, down)
  takes_nearby(
    turn,
    (x, y),
    (unmoved(F64(start.x)), unmoved(F64(start.y))),
    (F64(a.x), F64(a.y)),
    Leeway { before: 0.001, shift: 1.05, after: 2.0 },
  )
  takes_nearby(
    turn,
    (x + right, y + down),
    (unmoved(F64(end.x)), unmoved(F64(end.y))),
    (F64(b.x), F64(b.y)),
    Leeway { before: 0.1, shift: 1.05, after: 2.0 },
  )
}

pub proof fn keeps_the_ids(a: Page, b: Page) {
  require has_same_contents(a, b)
  claim every id: Text {
    a.blocks.count(block => block.id == id) == b.blocks.count(block => block.id == id)
  } by {
    counts_by_kind(a.blocks, id)
  }
}

proof fn counts_by_kind(blocks: [Block], id: Text) {
  claim blocks.count(block => block.id == id)
    == count_of(blocks, id, :headline)
      + count_of(blocks, id, :body)
      + count_of(blocks, id, :picture)
      + count_of(blocks, id, :caption)
}
