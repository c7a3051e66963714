import ./articles { assemble }
import ./divider { Point }
import ./geometry { Coordinate, Span, max_pixel }
import ./page { Block }

// A divider's x1, y1, x2 and y2, or a block's left, top, right and bottom.
type Corners = (Coordinate, Coordinate, Coordinate, Coordinate)

fn flipped(corners: Corners, is_flipped: Bool) -> Corners {
  if is_flipped { (corners.1, corners.0, corners.3, corners.2) } else { corners }
}

fn page_of(boundaries: [Corners], plain: [Corners], blocks: [Corners], is_flipped: Bool) -> Page {
  lines = boundaries.map(ends => (ends, true)) + plain.map(ends => (ends, false))
  dividers = lines.map(((ends, is_boundary)) => {
    (x1, y1, x2, y2) = flipped(ends, is_flipped)
    Divider.between(Point { x: x1, y: y1 }, Point { x: x2, y: y2 }, is_boundary)
      else panic("the ends differ")
  })

  bodies = blocks.map(corners => {
    (left, top, right, bottom) = flipped(corners, is_flipped)
    (x, y) = (Span { start: left, end: right }, Span { start: top, end: bottom })
    Block { id: "{left},{top}", kind: :body, x, y }
  })

  Page(bodies, dividers)
}

// Tries the page with its lines horizontal and vertical, and listed forward and backward.
fn expect_lines(
  given: [Corners],
  expected: [Corners],
  plain: [Corners] = [],
  blocks: [Corners] = [],
) {
  is_flipped = each(false, true)
  page = page_of(given, plain, blocks, is_flipped)
  found = joined(page.with_dividers(each(page.dividers, page.dividers.reversed()))).dividers
  wanted = page_of(expected, plain, blocks, is_flipped).dividers
  expect found.size == wanted.size and wanted.all(line => found.has(line))
}

const halves: [Corners; 2] = [(0, 100, 300, 100), (320, 100, 620, 100)]
const one_line: [Corners; 1] = [(0, 100, 620, 100)]

test "pieces join if they overlap, touch, or are up to a quarter of the shorter one apart" {
  start = each(100, 399, 400, 425)
  expect_lines([(0, 9, 400, 9), (start, 9, start + 100, 9)], [(0, 9, max(start + 100, 400), 9)])
}

test "a gap is measured against the pieces as they're given" {
  expect_lines(
    [(0, 9, 400, 9), (400, 9, 503, 9), (529, 9, 900, 9)],
    [(0, 9, 503, 9), (529, 9, 900, 9)],
  )
}

test "pieces may be three pixels out of line, but not four" {
  (start, y) = (each(200, 300, 375), each(96..=104))
  given: [Corners; 2] = [(0, 100, 300, 100), (start, y, 700, y)]
  if 97 <= y <= 103 { expect_lines(given, [(0, 100, 700, y)]) } else { expect_lines(given, given) }
}

test "the pieces of a sloping line join" {
  expect_lines([(0, 0, 300, 30), (360, 36, 700, 70), (720, 73, 1000, 100)], [(0, 0, 1000, 100)])
}

test "lines that meet at an angle don't" {
  given: [Corners; 2] = [(0, 100, 300, 100), each((300, 100, 600, 130), (300, 100, 300, 400))]
  expect_lines(given, given)
}

test "plain dividers aren't joined, to each other or to a boundary" {
  expect_lines([(640, 100, 940, 100)], [(640, 100, 940, 100)], plain: halves)
}

test "a block keeps pieces apart if it passes through the gap" {
  expect_lines(halves, halves, blocks: [each((305, 50, 315, 150), (0, 99, 620, 400))])
}

test "but not if it's beside the gap, or past its end" {
  expect_lines(halves, one_line, blocks: [
    each((0, 100, 620, 400), (0, 0, 620, 100), (0, 50, 300, 150)),
  ])
}

test "a divider of either kind keeps pieces apart if it passes through the gap" {
  other: Corners =
    each((310, 0, 310, 101), (300, 0, 300, 200), (320, 0, 320, 200), (210, 50, 410, 150))
  expect_lines(halves, halves, plain: [other])
  expect_lines([halves[0], other, halves[1]], [halves[0], other, halves[1]])
}

test "but not if it ends at the gap, crosses a piece or runs beside them" {
  other: Corners = each((310, 0, 310, 100), (299, 0, 299, 200), (0, 110, 620, 110))
  expect_lines(halves, one_line, plain: [other])
}

test "nor does a scrap of the line that's left in the gap" {
  scrap: Corners = (305, 101, 315, 101)
  expect_lines([(0, 100, 300, 100), scrap, (320, 102, 620, 102)], [(0, 100, 620, 102), scrap])
}

test "two lines that are both broken where they cross are both joined" {
  expect_lines(
    [halves[0], halves[1], (310, 0, 310, 90), (310, 110, 310, 200)],
    [one_line[0], (310, 0, 310, 200)],
  )
}

test "a line that's given twice is the same whichever comes first" {
  expect_lines([(0, 100, 620, 100), (0, 102, 620, 102)], one_line)
}

test "the longest pieces don't overflow" {
  (half, far) = (2 * max_pixel, 5 * max_pixel)
  expect_lines([(0, 0, half, half - 2), (half, half - 2, far, far - 5)], [(0, 0, far, far - 5)])
}

test "no article continues across a piece where the line bends" {
  bent: List<Corners> = List.filled_by(5, at => {
    y = 106 - 3 * (at - 2).abs()
    (at * 300, y, at * 300 + 300, y)
  })

  // The upper block's middle is below the straight line, but above the piece.
  page = page_of(bent, [], [(600, 98, 900, 105), (600, 110, 900, 400)], is_flipped: false)
  expect assemble(joined(page)).articles.size == 2
}
