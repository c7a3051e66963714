// Positions on a page, in whole pixels from its top left corner.
import ./layout { share_a_tenth }

// No side of a PNG image can be longer, and the product of two such numbers fits in an Int.
pub const max_pixel = 2_147_483_647

pub type Pixel = Int where 0 <= it <= max_pixel
pub type Length = Int where 1 <= it <= max_pixel

// A Pixel, or a Pixel plus a Length, with room to turn the page straight.
pub type Coordinate = Int where 0 <= it <= 5 * max_pixel

// A stretch of one axis. It includes `start` and leaves out `end`.
pub data Span { start: Coordinate, end: Coordinate } where start < end

pub fn Span.length(self) -> Int { @end - @start }

pub fn Span.middle(self) -> Int { (@start + @end) / 2 }

// The number of pixels that are in both spans.
pub fn Span.overlap(self, other: Span) -> Int {
  max(min(@end, other.end) - max(@start, other.start), 0)
}

// The number of pixels between the spans.
pub fn Span.gap(self, other: Span) -> Int {
  max(max(@start, other.start) - min(@end, other.end), 0)
}

// Whether the spans share at least a tenth of the shorter one. Rectangles from a crooked scan stray
// into their neighbors, so less than that is noise. A ratio works at any resolution.
pub fn Span.meets(self, other: Span) -> Bool {
  claim result == share_a_tenth(self, other)

  @overlap(other) * 10 >= min(@length(), other.length())
}

pub fn Span.is_before(self, other: Span) -> Bool { @start < other.start and not @meets(other) }

// A space that's as wide as the wider of two columns is an empty column, and not a gutter.
pub fn Span.is_near(self, other: Span) -> Bool { @gap(other) < max(@length(), other.length()) }

pub fn Span.joined(self, other: Span) -> Span {
  Span { start: min(@start, other.start), end: max(@end, other.end) }
}

test "spans meet if they share a tenth of the shorter one" {
  column = Span { start: 0, end: 100 }
  expect column.meets(Span { start: 90, end: 900 })
  expect not column.meets(Span { start: 91, end: 900 })
  expect column.meets(Span { start: 99, end: 100 })
  expect not column.meets(Span { start: 100, end: 101 })
}

test "a gutter is narrower than the wider of its columns" {
  column = Span { start: 0, end: 100 }
  expect column.is_near(Span { start: 199, end: 210 })
  expect not column.is_near(Span { start: 200, end: 210 })
}

expect Span { start: 0, end: 10 }.gap(Span { start: 14, end: 20 }) == 4
expect Span { start: 5, end: 20 }.gap(Span { start: 0, end: 10 }) == 0
