// Printed lines, and which blocks they come between.
import ./geometry { Coordinate, Span }
import ./layout { Line }
import ./page { Block }

part proofs/divider

pub data Point { x: Coordinate, y: Coordinate }

pub type Direction = horizontal | vertical

// A scan is seldom straight, so a divider may slope. Its "level" is its y if it's horizontal, and
// its x if it's vertical.
pub type Divider {
  pub readonly direction: Direction,
  pub readonly is_boundary: Bool,
  pub readonly extent: Span,
  pub readonly start_level: Coordinate,
  pub readonly end_level: Coordinate,
}
  claim match @direction {
    :horizontal => (@end_level - @start_level).abs() <= @extent.end - @extent.start
    :vertical => (@end_level - @start_level).abs() < @extent.end - @extent.start
  }

// Returns none if the two ends are the same point.
pub fn Divider.between(a: Point, b: Point, is_boundary: Bool) -> Divider? {
  claim (result is none) == (a == b)
  claim if result is some(divider) { divider.joins(a, b) and divider.is_boundary == is_boundary }

  if a == b { return none }

  is_horizontal = (a.x - b.x).abs() >= (a.y - b.y).abs()
  var ends = if is_horizontal { [(a.x, a.y), (b.x, b.y)] } else { [(a.y, a.x), (b.y, b.x)] }
  ends.sort()
  [(start, start_level), (end, end_level)] = ends
  Divider {
    direction: if is_horizontal { :horizontal } else { :vertical },
    is_boundary,
    extent: Span { start, end },
    start_level,
    end_level,
  }
}

pub fn Divider.ends(self) -> (Point, Point) {
  if @direction is :horizontal {
    (Point { x: @extent.start, y: @start_level }, Point { x: @extent.end, y: @end_level })
  } else {
    (Point { x: @start_level, y: @extent.start }, Point { x: @end_level, y: @extent.end })
  }
}

fn Divider.along(self, block: Block) -> Span {
  if @direction is :horizontal { block.x } else { block.y }
}

fn Divider.across(self, block: Block) -> Span {
  if @direction is :horizontal { block.y } else { block.x }
}

pub fn Divider.runs_alongside(self, block: Block) -> Bool {
  claim result == @line().is_alongside(block)

  @extent.meets(@along(block))
}

// The divider's level where it passes the block's middle, or at its nearer end if it stops short.
pub fn Divider.level_at(self, block: Block) -> Int {
  claim min(@start_level, @end_level) <= result <= max(@start_level, @end_level)

  claim (@across(block).middle() < result) == @line().is_past(block)

  distance = @along(block).middle().clamp(@extent.start, @extent.end) - @extent.start
  spec (height, rise) = (@across(block).middle() - @start_level, @end_level - @start_level)
  prove @line().is_flat() == (@direction is :horizontal)
  prove distance == max(0, min(@along(block).middle() - @extent.start, @extent.length()))
  prove @line().offset_of(block) == height * @extent.length() - rise * distance by {
    cases @direction
  }

  proof is_below_quotient(height, rise, distance, @extent.length())
  @start_level + (@end_level - @start_level) * distance / @extent.length()
}

// Whether the block's middle is above a horizontal divider, or to the left of a vertical one.
pub fn Divider.comes_after(self, block: Block) -> Bool {
  @across(block).middle() < @level_at(block)
}

pub fn Divider.separates(self, a: Block, b: Block) -> Bool {
  // The rule about story boundaries is stated with this function, so these pin down what it means.
  claim result == @line().divides(a, b)

  // The plainest cases, with no arithmetic to get wrong.
  claim if @spans_or_fits_in(a)
      and @spans_or_fits_in(b)
      and @is_wholly_after(a)
      and @is_wholly_before(b) {
    result
  }

  claim if @is_wholly_after(a) and @is_wholly_after(b) { not result }
  claim if @is_wholly_before(a) and @is_wholly_before(b) { not result }

  @runs_alongside(a) and @runs_alongside(b) and @comes_after(a) != @comes_after(b)
}

// Whether more than a tenth of the block is on each side.
pub fn Divider.runs_through(self, block: Block) -> Bool {
  claim result == @line().cuts(block)

  span = @across(block)
  level = @level_at(block)
  @runs_alongside(block) and min(level - span.start, span.end - level) * 10 > span.length()
}

// How far the levels that one divider passes through are from those of the other.
pub fn Divider.levels_gap(self, other: Divider) -> Int {
  before = min(other.start_level, other.end_level) - max(@start_level, @end_level)
  after = min(@start_level, @end_level) - max(other.start_level, other.end_level)
  max(max(before, after), 0)
}

// Whether the divider gets more than `margin` pixels inside the block.
pub fn Divider.enters(self, block: Block, margin: Size) -> Bool {
  span = @across(block)
  @extent.overlap(@along(block)) > margin
    and span.start + margin < @level_at(block) < span.end - margin
}

// Whether the other divider meets this one, and goes more than `margin` pixels past it both ways.
pub fn Divider.is_crossed_by(self, other: Divider, margin: Size) -> Bool {
  claim if result and margin == 0 and other.start_level == other.end_level {
    other.passes_between(@ends().0, @ends().1)
  }

  ((a, b), (other_a, other_b)) = (@ends(), other.ends())
  proof crosses_between_the_ends(self, other)
  @side_of(other_a, margin) * @side_of(other_b, margin) < 0
    and other.side_of(a, margin) * other.side_of(b, margin) <= 0
}

// 1 or -1 by the side that the point is on, or 0 if it's within `margin` pixels of being in line.
fn Divider.side_of(self, point: Point, margin: Size) -> Int {
  offset = @offset_of(point)
  Int(offset > @scaled(margin)) - Int(offset < -@scaled(margin))
}

// Whether the points all fit in a strip that's parallel to the divider, and `width` pixels across.
pub fn Divider.lines_up(self, points: [Point], width: Int) -> Bool {
  claim if @start_level == @end_level and every a in points {
    every b in points {
      (if @direction is :horizontal { a.y - b.y } else { a.x - b.x }) <= width
    }
  } {
    result
  }

  points.all(a => points.all(b => @offset_of(a) - @offset_of(b) <= @scaled(width)))
}

// How far a point is below or to the right of the divider, if that's carried on past its ends. It's
// scaled by the divider's length, so that nothing has to be rounded.
fn Divider.offset_of(self, point: Point) -> i128 {
  (along, level) = if @direction is :horizontal { (point.x, point.y) } else { (point.y, point.x) }
  @scaled(level - @start_level) - i128(@end_level - @start_level) * i128(along - @extent.start)
}

fn Divider.scaled(self, pixels: Int) -> i128 { i128(pixels) * i128(@extent.length()) }

pub spec fn Divider.line(self) -> Line { Line { from: @ends().0, to: @ends().1 } }

pub spec fn Divider.joins(self, a: Point, b: Point) -> Bool {
  @ends() == (a, b) or @ends() == (b, a)
}

spec fn Divider.spans_or_fits_in(self, block: Block) -> Bool {
  side = @along(block)
  (@extent.start <= side.start and side.end <= @extent.end)
    or (side.start <= @extent.start and @extent.end <= side.end)
}

spec fn Divider.is_wholly_after(self, block: Block) -> Bool {
  @across(block).end <= min(@start_level, @end_level)
}

spec fn Divider.is_wholly_before(self, block: Block) -> Bool {
  max(@start_level, @end_level) <= @across(block).start
}

// For a divider that doesn't slope: it meets the rectangle that has these corners, and doesn't just
// end at its edge.
pub spec fn Divider.passes_between(self, a: Point, b: Point) -> Bool {
  (along, level) = if @direction is :horizontal {
    ((a.x, b.x), (a.y, b.y))
  } else {
    ((a.y, b.y), (a.x, b.x))
  }

  min(level.0, level.1) <= @start_level <= max(level.0, level.1)
    and min(along.0, along.1) < @extent.end
    and @extent.start < max(along.0, along.1)
}

proof fn is_below_quotient(height: Int, rise: Int, distance: Int, length: Int) {
  require length > 0, distance >= 0
  claim (height < rise * distance / length)
    == if rise > 0 {
      height * length - rise * distance <= -length
    } else {
      height * length - rise * distance < 0
    }
}
