// Works out where a page's blocks and dividers were before the scanner turned it.
import ./divider { Divider, Point }
import ./geometry { Coordinate, Span, max_pixel }
import ./page { Block, Kind, Page }

part turn_rules, proofs/turn

// The angle by which a page was turned, clockwise, in radians. It has to stay clear of 45
// degrees, where `side_before` would divide by zero.
pub type Turn { pub readonly angle: F64, cos: F64, sin: F64 }
  where 0.72 <= cos <= 1.0, -0.69 <= sin <= 0.69, (cos * cos + sin * sin - 1.0).abs() <= 1e-14

pub fn Turn.new(angle: F64) -> Turn { Turn { angle, cos: angle.cos(), sin: angle.sin() } }

// A Span whose ends needn't be whole pixels.
pub data Interval { start: F64, end: F64 }

// Where each block lies across the page, and down it.
pub data Outlines { x: List<Interval>, y: List<Interval> }

// Rounding to whole pixels can put edges that were in line this far apart.
pub const rounding_error = 1.25

// Each of two distances may be a pixel out.
const slack = 2

fn Turn.point_before(self, x: F64, y: F64) -> (F64, F64) {
  proved require x.abs() <= 2e10, y.abs() <= 2e10
  claim result.0.abs() <= 4e10 and result.1.abs() <= 4e10
  claim @takes(result.0, result.1, x, y, 0.001)

  (x * @cos + y * @sin, y * @cos - x * @sin)
}

// The scanner gives the upright rectangle around the turned text. It has the same middle as the
// text, but each of its sides is longer, by a share of the other side.
fn Turn.outline_before(self, block: Block) -> (Interval, Interval) {
  claim result.0.is_measured() and result.1.is_measured()
  claim @is_outline_of(result.0, result.1, block)

  (x, y) =
    @point_before(F64(block.x.start + block.x.end) / 2.0, F64(block.y.start + block.y.end) / 2.0)
  (width, height) = (F64(block.x.length()), F64(block.y.length()))
  (text_width, text_height) = (@side_before(width, height), @side_before(height, width))
  prove 1.0 <= text_width <= 5e11 and 1.0 <= text_height <= 5e11
  (across, down) = (around(x, text_width), around(y, text_height))
  proof is_the_outline(self, block, x, y, text_width, text_height, across, down)
  (across, down)
}

// A rectangle may be too thin to have had turned text in it. It's still a block, one pixel thick.
fn Turn.side_before(self, side: F64, other_side: F64) -> F64 {
  max((side * @cos - other_side * @sin.abs()) / (@cos * @cos - @sin * @sin), 1.0)
}

fn around(middle: F64, length: F64) -> Interval {
  proved require middle.abs() <= 4e10, 1.0 <= length <= 5e11
  claim result.is_measured() and is_close(middle, result.middle(), 0.001)
  claim is_close(length, result.end - result.start, 0.001)

  Interval { start: middle - length / 2.0, end: middle + length / 2.0 }
}

pub fn Turn.outlines_before(self, blocks: [Block]) -> Outlines {
  outlines = blocks.map(block => @outline_before(block))
  Outlines { x: outlines.map(outline => outline.0), y: outlines.map(outline => outline.1) }
}

// The page as it would have been scanned straight. The turn has to be one that its rectangles
// allow.
pub fn Turn.undo(self, page: Page) -> Page {
  claim has_same_contents(result, page)
  claim @makes(result, page)

  outlines = @outlines_before(page.blocks)
  (x, y) = (spans_of(outlines.x), spans_of(outlines.y))
  blocks = List.filled_by(page.blocks.size, at => Block { ..page.blocks[at], x: x[at], y: y[at] })
  prove every at, block in blocks { @makes_block(block, page.blocks[at]) } by {
    rounding_keeps_the_block(self, outlines.x[at], outlines.y[at], block, page.blocks[at])
  }

  Page(blocks, page.dividers.map(divider => @divider_before(divider)), slack)
}

// No block is lost, doubled or given another kind, and every story boundary is still one.
pub spec fn has_same_contents(a: Page, b: Page) -> Bool {
  a.dividers.map(divider => divider.is_boundary) == b.dividers.map(divider => divider.is_boundary)
    and every id: Text {
      every kind: Kind { count_of(a.blocks, id, kind) == count_of(b.blocks, id, kind) }
    }
}

spec fn count_of(blocks: [Block], id: Text, kind: Kind) -> Int {
  blocks.count(block => block.id == id and block.kind == kind)
}

fn Turn.divider_before(self, divider: Divider) -> Divider {
  claim result.is_boundary == divider.is_boundary
  claim @makes_divider(result, divider)

  (a, b) = divider.ends()
  (x, y) = @point_before(F64(a.x), F64(a.y))
  start = Point { x: edge_at(x), y: edge_at(y) }

  // Rounding the length, and not the far end, keeps the shortest divider from becoming a point.
  (right, down) = @point_before(F64(b.x - a.x), F64(b.y - a.y))
  end = Point { x: start.x + whole(right), y: start.y + whole(down) }
  proof rounding_keeps_the_line(self, (a, b), (x, y), (right, down), (start, end))
  Divider.between(start, end, divider.is_boundary) else panic("a turn keeps a divider's length")
}

fn spans_of(intervals: [Interval]) -> List<Span> {
  proved require every interval in intervals { interval.is_measured() }
  claim result.size == intervals.size
  claim every at, interval in intervals {
    is_near(result[at].start, interval.start, 3.1) and is_near(result[at].end, interval.end, 3.1)
  }

  starts = lined_up(intervals.map(interval => interval.start))
  ends = lined_up(intervals.map(interval => interval.end))
  List.filled_by(intervals.size, at => Span {
    start: starts[at],
    end: max(ends[at], starts[at] + 1),
  })
}

// Rounds positions to whole pixels. Those that only the scanner's rounding has put out of line get
// the same pixel, since the reading order depends on which of two blocks starts first.
fn lined_up(positions: [F64]) -> List<Coordinate> {
  proved require every position in positions { position.abs() <= 1e12 }
  claim result.size == positions.size
  claim every at, position in positions { is_near(result[at], position, 3.05) }

  order = List.filled_by(positions.size, at => at).sorted_by(at => positions[at])
  sorted = order.map(at => positions[at])
  var edges: List<Coordinate> = List.filled(positions.size, 0), first = 0
  while first < sorted.size {
    invariant edges.size == positions.size and 0 <= first <= sorted.size
    invariant every at in order[..first] { is_near(edges[at], positions[at], 3.05) }

    count = count_in_line(sorted[first..])
    edge = shared_edge(sorted[first..first + count])
    prove every at in order[first..first + count] { is_near(edge, positions[at], 3.05) }
    for at in order[first..first + count] { edges[at] = edge }
    first += count
  }

  edges
}

fn shared_edge(in_line: [F64]) -> Coordinate {
  proved require in_line.size > 0
  proved require every position in in_line {
    position.abs() <= 1e12 and in_line[0] <= position and position - in_line[0] <= 2.5
  }

  claim every position in in_line { is_near(result, position, 3.05) }

  // A long sum's rounding could otherwise put the mean outside the positions.
  mean = in_line.sum() / F64(in_line.size)
  edge_at(mean.clamp(in_line[0], in_line[in_line.size - 1]))
}

// How many of these positions are in line with the first. On a crowded page every position may be
// close to the next, so a line has a greatest width too.
fn count_in_line(sorted: [F64]) -> Size {
  claim min(sorted.size, 1) <= result <= sorted.size
  claim every at in 1..result { not (sorted[at] - sorted[0] > 2.5) }

  for at in 1..sorted.size {
    is_apart = sorted[at] - sorted[at - 1] > rounding_error
    if is_apart or sorted[at] - sorted[0] > 2.0 * rounding_error { return at }
  }

  sorted.size
}

// A turn can take a corner off the top or the left of the page, so everything is moved in.
fn edge_at(position: F64) -> Coordinate {
  claim is_near(result, position, 0.51)

  whole(position) + 2 * max_pixel
}

fn whole(pixels: F64) -> Int {
  claim if pixels.abs() <= 1e12 { (F64(result) - pixels).abs() <= 0.501 }

  pixels.round().to_int() else panic("a position is finite")
}
