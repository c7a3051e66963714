// What a reader sees on a page, in the terms that the claims use. These are written from the rules
// in NOTES.md, and call none of the program's geometry, so that a slip there can't change them too.
import ./divider { Divider, Point }
import ./geometry { Coordinate, Span }
import ./page { Block, Page }

// This is negative if there's white space between the spans.
pub spec fn shared_length(a: Span, b: Span) -> Int { min(a.end, b.end) - max(a.start, b.start) }

pub spec fn space_between(a: Span, b: Span) -> Int { max(-shared_length(a, b), 0) }

pub spec fn share_a_tenth(a: Span, b: Span) -> Bool {
  opaque

  10 * shared_length(a, b) >= a.end - a.start or 10 * shared_length(a, b) >= b.end - b.start
}

pub spec fn has_unique_ids(page: Page) -> Bool {
  every id: Text { page.blocks.count(block => block.id == id) <= 1 }
}

pub spec fn is_headline(page: Page, at: Int) -> Bool {
  0 <= at < page.blocks.size and page.blocks[at].kind is :headline
}

pub spec fn is_body(page: Page, at: Int) -> Bool {
  0 <= at < page.blocks.size and page.blocks[at].kind is :body
}

pub spec fn is_text(page: Page, at: Int) -> Bool { is_headline(page, at) or is_body(page, at) }

pub spec fn share_a_column(page: Page, a: Int, b: Int) -> Bool {
  0 <= a < page.blocks.size
    and 0 <= b < page.blocks.size
    and share_a_tenth(page.blocks[a].x, page.blocks[b].x)
}

// Both are text, they share a column, and `upper` comes first from the top of the page.
pub spec fn is_over(page: Page, upper: Int, lower: Int) -> Bool {
  is_text(page, upper)
    and is_text(page, lower)
    and upper < lower
    and share_a_column(page, upper, lower)
}

// No other text is between them, though a picture may be.
pub spec fn is_directly_over(page: Page, upper: Int, lower: Int) -> Bool {
  is_over(page, upper, lower) and not any between in upper + 1..lower {
    is_over(page, upper, between) and is_over(page, between, lower)
  }
}

// Text in the lower block's column is in between, across most of the width that the two share. A
// block that only grazes a column can share enough with a short line there to be directly over it.
pub spec fn is_screened(page: Page, upper: Size, lower: Size) -> Bool {
  opaque

  lower < page.blocks.size and any between in upper + 1..lower {
    (a, b, screen) = (page.blocks[upper].x, page.blocks[lower].x, page.blocks[between].x)
    covered = min(min(a.end, b.end), screen.end) - max(max(a.start, b.start), screen.start)
    is_text(page, between) and share_a_tenth(screen, b) and 2 * covered > shared_length(a, b)
  }
}

// The body block lies directly under the headline, with no story boundary between them.
pub spec fn heads(page: Page, headline: Size, body: Size) -> Bool {
  opaque

  is_headline(page, headline)
    and is_body(page, body)
    and is_directly_over(page, headline, body)
    and not is_screened(page, headline, body)
    and not is_divided(page, headline, body)
}

// A body block follows on from the headlines directly over it, or if it has none, from the text.
pub spec fn leads_into(page: Page, upper: Size, body: Size) -> Bool {
  opaque

  is_body(page, body)
    and is_directly_over(page, upper, body)
    and not is_screened(page, upper, body)
    and not is_divided(page, upper, body)
    and (is_headline(page, upper) or not any headline in 0..body { heads(page, headline, body) })
}

// No headline over the block has a better claim than this one, though another's may be as good.
pub spec fn heads_best(page: Page, headline: Size, body: Size) -> Bool {
  opaque

  heads(page, headline, body) and every other in 0..body {
    if heads(page, other, body) {
      covers_as_well(page.blocks[headline], page.blocks[other], page.blocks[body], page.slack)
    }
  }
}

// The headline covers clearly more of the block than the other does, or as much and is no farther.
pub spec fn covers_as_well(headline: Block, other: Block, body: Block, slack: Int) -> Bool {
  wider_by = shared_length(headline.x, body.x) - shared_length(other.x, body.x)
  farther_by = space_between(headline.y, body.y) - space_between(other.y, body.y)
  wider_by > 2 * slack or (wider_by.abs() <= slack and farther_by <= slack)
}

// No text crosses the vertical line at `x`, from the top of one block to the top of the other.
pub spec fn is_white_between(page: Page, a: Int, b: Int, x: Int) -> Bool {
  every at, block in page.blocks {
    if min(a, b) < at < max(a, b) and is_text(page, at) { block.x.end <= x or x <= block.x.start }
  }
}

// Both are text, and a white line runs between them at `x`, though pictures may cross it. The
// blocks needn't be level, or in columns that are next to each other.
pub spec fn lies_left_of(page: Page, left: Int, right: Int, x: Int) -> Bool {
  is_text(page, left)
    and is_text(page, right)
    and page.blocks[left].x.end <= x <= page.blocks[right].x.start
    and is_white_between(page, left, right, x)
}

// It's a picture that's directly over or under the line, with no text between them.
pub spec fn is_framed_by(page: Page, line: Line, picture: Block) -> Bool {
  opaque

  picture.kind is :picture and line.is_alongside(picture) and not any at, text in page.blocks {
    middle = (text.y.start + text.y.end) / 2
    is_text(page, at)
      and share_a_tenth(text.x, picture.x)
      and line.is_alongside(text)
      and line.is_past(text) == line.is_past(picture)
      and if line.is_past(picture) { picture.y.end <= middle } else { middle < picture.y.start }
  }
}

// The divider is horizontal, and has one of the blocks over it and the other under it.
pub spec fn crosses_between(divider: Divider, a: Block, b: Block) -> Bool {
  divider.line().is_flat() and divider.line().divides(a, b)
}

// The divider is plain, and frames a picture that shares a column with each block.
pub spec fn is_frame_across(page: Page, divider: Divider, a: Block, b: Block) -> Bool {
  opaque

  not divider.is_boundary and any picture in page.blocks {
    is_framed_by(page, divider.line(), picture)
      and share_a_tenth(picture.x, a.x)
      and share_a_tenth(picture.x, b.x)
  }
}

// The divider ends the gutter between the blocks, even if they're in one article.
pub spec fn ends_reading_gutter(page: Page, divider: Divider, a: Block, b: Block) -> Bool {
  crosses_between(divider, a, b) and not is_frame_across(page, divider, a, b)
}

// A gutter runs between the blocks at `x`, and neither text nor any divider ends it.
pub spec fn is_left_for_placing(page: Page, left: Int, right: Int, x: Int) -> Bool {
  lies_left_of(page, left, right, x) and not any divider in page.dividers {
    crosses_between(divider, page.blocks[left], page.blocks[right])
  }
}

// The same, but the gutter runs on past frames.
pub spec fn is_left_for_reading(page: Page, left: Int, right: Int, x: Int) -> Bool {
  lies_left_of(page, left, right, x) and not any divider in page.dividers {
    ends_reading_gutter(page, divider, page.blocks[left], page.blocks[right])
  }
}

// A column's blocks are given to articles from the top down, before any text across its gutter.
pub spec fn must_place_before(page: Page, first: Int, second: Int) -> Bool {
  opaque

  is_over(page, first, second) or any x: Coordinate { is_left_for_placing(page, first, second, x) }
}

// An article's column is read from the top down, past any frames, before any text across its
// gutter.
pub spec fn must_read_before(page: Page, first: Int, second: Int) -> Bool {
  opaque

  is_over(page, first, second) or any x: Coordinate { is_left_for_reading(page, first, second, x) }
}

// It's body text, and shares a column and a third of either one's height with other body text.
pub spec fn is_overlapping(page: Page, block: Block) -> Bool {
  opaque

  block.kind is :body and any other in page.blocks {
    shared = shared_length(block.y, other.y)
    other.kind is :body
      and other.id != block.id
      and share_a_tenth(block.x, other.x)
      and (3 * shared >= block.y.end - block.y.start or 3 * shared >= other.y.end - other.y.start)
  }
}

// From the left edge of the article's leftmost block to the right edge of its rightmost.
pub spec fn is_width_of(page: Page, article: [Size], width: Span) -> Bool {
  (every at in article {
    at < page.blocks.size
      and width.start <= page.blocks[at].x.start
      and page.blocks[at].x.end <= width.end
  })
    and (any at in article { page.blocks[at].x.start == width.start })
    and any at in article { page.blocks[at].x.end == width.end }
}

// The block is no taller than one of the article's headlines, and has its row to itself across the
// article's width.
pub spec fn is_lone_line(page: Page, article: [Size], at: Size) -> Bool {
  opaque

  page.blocks.get(at) is some(line)
    and (any headline in article {
      is_headline(page, headline)
        and line.y.end - line.y.start
          <= page.blocks[headline].y.end - page.blocks[headline].y.start + page.slack
    })
    and any width: Span {
      is_width_of(page, article, width) and every other, block in page.blocks {
        if share_a_tenth(block.y, line.y) and share_a_tenth(block.x, width) { other == at }
      }
    }
}

// The article's text is all lone lines, from its top down to this block.
pub spec fn is_opening_line(page: Page, article: [Size], at: Size) -> Bool {
  opaque

  article.has(at) and is_body(page, at) and every upper in article {
    if is_body(page, upper) and upper <= at { is_lone_line(page, article, upper) }
  }
}

// A printed line. If it's flat it runs from left to right, and otherwise from the top down.
pub data Line { from: Point, to: Point }

pub spec fn Line.is_flat(self) -> Bool { (@to.x - @from.x).abs() >= (@to.y - @from.y).abs() }

pub spec fn Line.extent(self) -> Int {
  if @is_flat() { @to.x - @from.x } else { @to.y - @from.y }
}

pub spec fn Line.is_alongside(self, block: Block) -> Bool {
  (start, end, side) = if @is_flat() {
    (@from.x, @to.x, block.x)
  } else {
    (@from.y, @to.y, block.y)
  }

  common = min(end, side.end) - max(start, side.start)
  10 * common >= end - start or 10 * common >= side.end - side.start
}

// How far the block's middle is below or to the right of the line, or of its nearer end if the line
// stops short. It's multiplied by the line's extent, so that nothing has to be rounded.
pub spec fn Line.offset_of(self, block: Block) -> Int {
  (x, y) =
    ((block.x.start + block.x.end) / 2 - @from.x, (block.y.start + block.y.end) / 2 - @from.y)
  (width, height) = (@to.x - @from.x, @to.y - @from.y)
  if @is_flat() {
    y * width - height * max(0, min(x, width))
  } else {
    x * height - width * max(0, min(y, height))
  }
}

// The block's middle is above the line or to its left. A sloping line passes between whole pixels,
// and is taken to be at the one that's nearer to where it starts.
pub spec fn Line.is_past(self, block: Block) -> Bool {
  slope = if @is_flat() { @to.y - @from.y } else { @to.x - @from.x }
  if slope > 0 { @offset_of(block) <= -@extent() } else { @offset_of(block) < 0 }
}

pub spec fn Line.divides(self, a: Block, b: Block) -> Bool {
  opaque

  @is_alongside(a) and @is_alongside(b) and @is_past(a) != @is_past(b)
}

// More than a tenth of the block is on each side of the line, where that passes its middle.
pub spec fn Line.cuts(self, block: Block) -> Bool {
  opaque

  (along, across, start, level, slope) = if @is_flat() {
    (block.x, block.y, @from.x, @from.y, @to.y - @from.y)
  } else {
    (block.y, block.x, @from.y, @from.x, @to.x - @from.x)
  }

  distance = max(0, min((along.start + along.end) / 2 - start, @extent()))
  cut = level + if @extent() > 0 { slope * distance / @extent() } else { 0 }
  @is_alongside(block)
    and 10 * min(cut - across.start, across.end - cut) > across.end - across.start
}

// A story boundary runs alongside both blocks, and their middles are on opposite sides of it.
pub spec fn is_divided(page: Page, a: Size, b: Size) -> Bool {
  opaque

  a < page.blocks.size and b < page.blocks.size and any divider in page.dividers {
    divider.is_boundary and divider.line().divides(page.blocks[a], page.blocks[b])
  }
}

// Each `with` names a block that starts, or an undecided headline. A headline only names a
// headline.
pub spec fn has_valid_decisions(page: Page) -> Bool {
  every at in 0..page.blocks.size {
    if page.decisions.get(at) is some(:goes_with(named)) {
      named < page.blocks.size
        and (page.decisions.get(named) == :starts
          or (is_headline(page, named) and not page.decisions.has(named)))
        and if is_headline(page, at) { is_headline(page, named) }
    }
  }
}

pub spec fn is_undecided(page: Page) -> Bool {
  every at in 0..page.blocks.size { not page.decisions.has(at) }
}

// The headline is higher up the block's column, or is to the left of that column at any height.
pub spec fn is_before(page: Page, headline: Size, at: Size) -> Bool {
  opaque

  is_headline(page, headline)
    and at < page.blocks.size
    and if share_a_column(page, headline, at) {
      page.blocks[headline].y.start < page.blocks[at].y.start
    } else {
      page.blocks[headline].x.start < page.blocks[at].x.start
    }
}
