// Finds how crooked a scan is. Print lines up: the blocks of a column share their sides, those of a
// row share their tops, and columns are equally wide. So the page's turn is the one whose undoing
// leaves those least scattered.
import ./layout { has_unique_ids }
import ./page { Block, Page }
import ./turn { Interval, Turn, has_same_contents, is_straightened, keeps_the_ids, rounding_error }

// Angles are in radians. Two degrees is 0.035, and rounding can make a small page seem to be turned
// by a little more.
const slight_angle = 0.042

// At 45 degrees, which is 0.785, every rectangle is a square, and says nothing of its text's shape.
const steep_angle = 0.75

const first_step = 0.002

// The page with its turn undone, or as it's given if its blocks don't show one. Dividers aren't
// evidence, since one may slope on a straight page.
pub fn straightened(take page: Page) -> Page {
  claim has_same_contents(result, old page)
  claim is_straightened(result, old page)
  claim if has_unique_ids(old page) { has_unique_ids(result) } by {
    keeps_the_ids(result, old page)
  }

  if find_turn(page) is some(turn) { turn.undo(page) } else { page }
}

fn find_turn(page: Page) -> Turn? {
  size = try size_of(page.blocks)

  // On a steep scan a block can drift past the end of a story boundary, so that's straightened too.
  // With so many angles to match by chance, it takes both kinds of evidence.
  if has_text_on_text(page)
      and best_turn(page.blocks, size, steepest_possible(page.blocks)) is some(steep)
      and lines_up(steep, page.blocks, size)
      and untangles(steep, page) {
    return steep
  }

  slight = try best_turn(page.blocks, size, slight_angle)
  if lines_up(slight, page.blocks, size) or untangles(slight, page) { slight } else { none }
}

// Text can't have been turned by more than the slope of its rectangle's diagonal.
fn steepest_possible(blocks: [Block]) -> F64 {
  var steepest = steep_angle
  for block in blocks {
    (width, height) = (F64(block.x.length()), F64(block.y.length()))
    steepest = min(steepest, min(width, height).atan2(max(width, height)))
  }

  steepest
}

// Whether undoing the turn lines the edges up better than chance would.
fn lines_up(turn: Turn, blocks: [Block], size: Dimensions) -> Bool {
  (given_x, given_y) = gaps_without(Turn(0.0), blocks)
  (turned_x, turned_y) = gaps_without(turn, blocks)

  // Any two blocks that are a little out of line suggest some turn, so it takes two such pairs.
  if turned_x.pairs_in_line() + turned_y.pairs_in_line() < 2 { return false }

  (drift_x, drift_y) = (turn.angle.abs() * size.height, turn.angle.abs() * size.width)
  kinds = [
    Evidence(given_x.edges(), turned_x.edges(), drift_x),
    Evidence(given_y.edges(), turned_y.edges(), drift_y),
    Evidence(given_x.lengths, turned_x.lengths, drift_x),
    Evidence(given_y.lengths, turned_y.lengths, drift_y),
  ]

  // A real turn changes them all. Columns that step sideways under level headlines aren't one.
  total = total_of(kinds)
  total.shows_turn() and not kinds.any(kind => kind.denies(total))
}

// A few tall columns have few edges to line up, but text isn't printed on top of other text.
fn untangles(turn: Turn, page: Page) -> Bool {
  has_text_on_text(page) and not has_text_on_text(turn.undo(page))
}

fn has_text_on_text(page: Page) -> Bool {
  for at, upper in page.blocks {
    if not upper.kind.is_text { continue }

    for lower in page.blocks[at + 1..] {
      if lower.y.start >= upper.y.end { break }
      if lower.kind.is_text and lower.x.meets(upper.x) and lower.y.meets(upper.y) { return true }
    }
  }

  false
}

data Dimensions { width: F64, height: F64 }

// The size of the printed area.
fn size_of(blocks: [Block]) -> Dimensions? {
  first = try blocks.first()
  var x = first.x, y = first.y
  for block in blocks {
    x = x.joined(block.x)
    y = y.joined(block.y)
  }

  Dimensions { width: F64(x.length()), height: F64(y.length()) }
}

// Tries the whole range, and then finer and finer steps, until one moves an edge by a tenth of a
// pixel. Returns none if the best turn is past `max_angle`, or doesn't move an edge by a pixel.
fn best_turn(blocks: [Block], size: Dimensions, max_angle: F64) -> Turn? {
  longer_side = max(size.width, size.height)
  steps = (max_angle / first_step).ceil().to_int() else panic("an angle is finite")
  var step = first_step
  var best = best_around(blocks, 0.0, step, steps + 1)
  while step * longer_side > 0.1 {
    step /= 4.0
    best = best_around(blocks, best.angle, step, 3)
  }

  if 1.0 / longer_side <= best.angle.abs() < max_angle { best } else { none }
}

fn best_around(blocks: [Block], angle: F64, step: F64, steps_each_way: Size) -> Turn {
  turns =
    List.filled_by(2 * steps_each_way + 1, at => Turn(angle + F64(at - steps_each_way) * step))
  turns.min_by(turn => {
    (x, y) = gaps_without(turn, blocks)
    x.scatter() + y.scatter()
  }) else panic("the angle itself is tried")
}

// On one axis, the distances from each block's start to the next start, and likewise for the ends
// and the lengths.
data Gaps { starts: List<F64>, ends: List<F64>, lengths: List<F64> }

// The gaps across the page and down it, once the turn is undone.
fn gaps_without(turn: Turn, blocks: [Block]) -> (Gaps, Gaps) {
  outlines = turn.outlines_before(blocks)
  (Gaps(outlines.x), Gaps(outlines.y))
}

fn Gaps.new(intervals: [Interval]) -> Gaps {
  Gaps {
    starts: gaps_between(intervals.map(interval => interval.start)),
    ends: gaps_between(intervals.map(interval => interval.end)),
    lengths: gaps_between(intervals.map(interval => interval.end - interval.start)),
  }
}

fn gaps_between(take positions: List<F64>) -> List<F64> {
  positions.sort_by(position => position)
  List.filled_by(positions.size - 1, at => positions[at + 1] - positions[at])
}

fn Gaps.edges(self) -> List<F64> { @starts + @ends }

fn Gaps.scatter(self) -> F64 { scatter_of(@edges()) + scatter_of(@lengths) }

// A gap counts by its logarithm, so that bringing two edges into line counts for much, and moving
// two that are far apart anyway for little. Under a pixel it's rounding, and counts as itself.
fn scatter_of(gaps: [F64]) -> F64 {
  gaps.sum(gap => if gap < 1.0 { gap } else { 1.0 + gap.ln() })
}

// Two blocks of one size are in line at both ends, and are still one pair.
fn Gaps.pairs_in_line(self) -> Int {
  max(@starts.count(gap => gap <= rounding_error), @ends.count(gap => gap <= rounding_error))
}

// `gain` is how much of the scatter goes when the turn is undone. `near_misses` counts the edges
// that are then close but not in line, through which any turn gains or loses by chance.
data Evidence { gain: F64, near_misses: Int }

// `drift` is the farthest that the turn can move one edge past another.
fn Evidence.new(given: [F64], turned: [F64], drift: F64) -> Evidence {
  Evidence {
    gain: scatter_of(given) - scatter_of(turned),
    near_misses: turned.count(gap => rounding_error < gap < drift),
  }
}

fn total_of(kinds: [Evidence]) -> Evidence {
  Evidence { gain: kinds.sum(kind => kind.gain), near_misses: kinds.sum(kind => kind.near_misses) }
}

// About how much is gained or lost by chance.
fn Evidence.chance(self) -> F64 { F64(@near_misses).sqrt() }

// What's gained by lining up one pair of edges that were four or five pixels out.
const least_gain = 2.5

// The margins are from trials on generated pages, straight and turned. A doubtful turn is left
// alone, so it takes less to deny one than to show it.
fn Evidence.shows_turn(self) -> Bool { @gain > least_gain + 3.0 * @chance() }

// Even a loss that's unlikely by chance can't outweigh a full page of straight columns.
fn Evidence.denies(self, total: Evidence) -> Bool {
  -@gain > max(least_gain + 2.0 * @chance(), total.gain / 5.0)
}
