// What a reader sees on a page, in the terms that the claims use. These are written from the rules
// in NOTES.md, and call none of the program's geometry, so that a slip there can't change them too.
import ./divider { Point }
import ./geometry { Span }
import ./page { Block, Page }

// This is negative if there's white space between the spans.
pub spec fn shared_length(a: Span, b: Span) -> Int { min(a.end, b.end) - max(a.start, b.start) }

pub spec fn share_a_tenth(a: Span, b: Span) -> Bool {
  opaque

  10 * shared_length(a, b) >= a.end - a.start or 10 * shared_length(a, b) >= b.end - b.start
}

pub spec fn is_headline(page: Page, at: Int) -> Bool {
  0 <= at < page.blocks.size and page.blocks[at].kind is :headline
}

pub spec fn is_body(page: Page, at: Int) -> Bool {
  0 <= at < page.blocks.size and page.blocks[at].kind is :body
}

pub spec fn is_text(page: Page, at: Int) -> Bool { is_headline(page, at) or is_body(page, at) }

pub spec fn share_a_column(page: Page, a: Int, b: Int) -> Bool {
  0 <= a < page.blocks.size
    and 0 <= b < page.blocks.size
    and share_a_tenth(page.blocks[a].x, page.blocks[b].x)
}

// Both are text, they share a column, and `upper` comes first from the top of the page.
pub spec fn is_over(page: Page, upper: Int, lower: Int) -> Bool {
  is_text(page, upper)
    and is_text(page, lower)
    and upper < lower
    and share_a_column(page, upper, lower)
}

// No other text is between them, though a picture may be.
pub spec fn is_directly_over(page: Page, upper: Int, lower: Int) -> Bool {
  is_over(page, upper, lower) and not any between in upper + 1..lower {
    is_over(page, upper, between) and is_over(page, between, lower)
  }
}

// A printed line. If it's flat it runs from left to right, and otherwise from the top down.
pub data Line { from: Point, to: Point }

pub spec fn Line.is_flat(self) -> Bool { (@to.x - @from.x).abs() >= (@to.y - @from.y).abs() }

pub spec fn Line.extent(self) -> Int {
  if @is_flat() { @to.x - @from.x } else { @to.y - @from.y }
}

pub spec fn Line.is_alongside(self, block: Block) -> Bool {
  (start, end, side) = if @is_flat() {
    (@from.x, @to.x, block.x)
  } else {
    (@from.y, @to.y, block.y)
  }

  common = min(end, side.end) - max(start, side.start)
  10 * common >= end - start or 10 * common >= side.end - side.start
}

// How far the block's middle is below or to the right of the line, or of its nearer end if the line
// stops short. It's multiplied by the line's extent, so that nothing has to be rounded.
pub spec fn Line.offset_of(self, block: Block) -> Int {
  (x, y) =
    ((block.x.start + block.x.end) / 2 - @from.x, (block.y.start + block.y.end) / 2 - @from.y)
  (width, height) = (@to.x - @from.x, @to.y - @from.y)
  if @is_flat() {
    y * width - height * max(0, min(x, width))
  } else {
    x * height - width * max(0, min(y, height))
  }
}

// The line runs alongside both blocks. The first one's middle is a pixel or more above it or to its
// left, and the second one's is on it or past it.
pub spec fn Line.is_between(self, first: Block, second: Block) -> Bool {
  @is_alongside(first)
    and @is_alongside(second)
    and @offset_of(first) <= -@extent()
    and @offset_of(second) >= 0
}

// The same, except that a middle less than a pixel short of the line may count as on either side.
// That can only happen if the line slopes.
pub spec fn Line.may_be_between(self, first: Block, second: Block) -> Bool {
  @is_alongside(first)
    and @is_alongside(second)
    and @offset_of(first) < 0
    and @offset_of(second) > -@extent()
}
