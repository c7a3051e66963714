// Works out where a page's blocks and dividers were before the scanner turned it.
import ./divider { Divider, Point }
import ./geometry { Edge, Span, max_pixel }
import ./page { Block, Kind, Page }

// The angle by which a page was turned, clockwise, in radians.
pub type Turn { pub readonly angle: F64, cos: F64, sin: F64 }

pub fn Turn.new(angle: F64) -> Turn { Turn { angle, cos: angle.cos(), sin: angle.sin() } }

// A Span whose ends needn't be whole pixels.
pub data Interval { start: F64, end: F64 }

// Where each block lies across the page, and down it.
pub data Outlines { x: List<Interval>, y: List<Interval> }

// Rounding to whole pixels can put edges that were in line this far apart.
pub const rounding_error = 1.25

// Each of two distances may be a pixel out.
const slack = 2

fn Turn.point_before(self, x: F64, y: F64) -> (F64, F64) {
  (x * @cos + y * @sin, y * @cos - x * @sin)
}

// The scanner gives the upright rectangle around the turned text. It has the same middle as the
// text, but each of its sides is longer, by a share of the other side.
fn Turn.outline_before(self, block: Block) -> (Interval, Interval) {
  (x, y) =
    @point_before(F64(block.x.start + block.x.end) / 2.0, F64(block.y.start + block.y.end) / 2.0)
  (width, height) = (F64(block.x.length()), F64(block.y.length()))
  (around(x, @side_before(width, height)), around(y, @side_before(height, width)))
}

// A rectangle may be too thin to have had turned text in it. It's still a block, one pixel thick.
fn Turn.side_before(self, side: F64, other_side: F64) -> F64 {
  max((side * @cos - other_side * @sin.abs()) / (@cos * @cos - @sin * @sin), 1.0)
}

fn around(middle: F64, length: F64) -> Interval {
  Interval { start: middle - length / 2.0, end: middle + length / 2.0 }
}

pub fn Turn.outlines_before(self, blocks: [Block]) -> Outlines {
  outlines = blocks.map(block => @outline_before(block))
  Outlines { x: outlines.map(outline => outline.0), y: outlines.map(outline => outline.1) }
}

// The page as it would have been scanned straight. The turn has to be one that its rectangles
// allow.
pub fn Turn.undo(self, page: Page) -> Page {
  claim has_same_contents(result, page)

  outlines = @outlines_before(page.blocks)
  (x, y) = (spans_of(outlines.x), spans_of(outlines.y))
  blocks = List.filled_by(page.blocks.size, at => Block { ..page.blocks[at], x: x[at], y: y[at] })
  Page(blocks, page.dividers.map(divider => @divider_before(divider)), slack)
}

// No block is lost, doubled or given another kind, and every story boundary is still one.
pub spec fn has_same_contents(a: Page, b: Page) -> Bool {
  a.dividers.map(divider => divider.is_boundary) == b.dividers.map(divider => divider.is_boundary)
    and every id: Text {
      every kind: Kind { count_of(a.blocks, id, kind) == count_of(b.blocks, id, kind) }
    }
}

spec fn count_of(blocks: [Block], id: Text, kind: Kind) -> Int {
  blocks.count(block => block.id == id and block.kind == kind)
}

fn Turn.divider_before(self, divider: Divider) -> Divider {
  claim result.is_boundary == divider.is_boundary

  (a, b) = divider.ends()
  (x, y) = @point_before(F64(a.x), F64(a.y))
  start = Point { x: edge_at(x), y: edge_at(y) }

  // Rounding the length, and not the far end, keeps the shortest divider from becoming a point.
  (right, down) = @point_before(F64(b.x - a.x), F64(b.y - a.y))
  end = Point { x: start.x + whole(right), y: start.y + whole(down) }
  Divider.between(start, end, divider.is_boundary) else panic("a turn keeps a divider's length")
}

fn spans_of(intervals: [Interval]) -> List<Span> {
  starts = lined_up(intervals.map(interval => interval.start))
  ends = lined_up(intervals.map(interval => interval.end))
  List.filled_by(intervals.size, at => Span {
    start: starts[at],
    end: max(ends[at], starts[at] + 1),
  })
}

// Rounds positions to whole pixels. Those that only the scanner's rounding has put out of line get
// the same pixel, since the reading order depends on which of two blocks starts first.
fn lined_up(positions: [F64]) -> List<Edge> {
  order = List.filled_by(positions.size, at => at).sorted_by(at => positions[at])
  sorted = order.map(at => positions[at])
  var edges: List<Edge> = List.filled(positions.size, 0), first = 0
  while first < sorted.size {
    count = count_in_line(sorted[first..])
    edge = edge_at(sorted[first..first + count].sum() / F64(count))
    for at in order[first..first + count] { edges[at] = edge }
    first += count
  }

  edges
}

// How many of these positions are in line with the first. On a crowded page every position may be
// close to the next, so a line has a greatest width too.
fn count_in_line(sorted: [F64]) -> Size {
  for at in 1..sorted.size {
    is_apart = sorted[at] - sorted[at - 1] > rounding_error
    if is_apart or sorted[at] - sorted[0] > 2.0 * rounding_error { return at }
  }

  sorted.size
}

// A turn can take a corner off the top or the left of the page, so everything is moved in.
fn edge_at(position: F64) -> Edge { whole(position) + 2 * max_pixel }

fn whole(pixels: F64) -> Int { pixels.round().to_int() else panic("a position is finite") }
