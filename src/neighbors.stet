// Finds the blocks that are next to a block, nearest first. Each search looks only at the kinds
// that `counts` accepts, and sees through the others.
import ./geometry { Span }
import ./layout { is_screened, share_a_column, share_a_tenth }
import ./page { Block, Kind, Page }

pub type Side = left | right

pub fn directly_over(page: Page, at: Size, counts: fn(Kind) -> Bool) -> List<Size> {
  require at < page.blocks.size
  claim every upper in result { upper < at }
  claim every upper in 0..at {
    result.has(upper)
      == (counts(page.blocks[upper].kind)
        and share_a_column(page, upper, at)
        and not any between in upper + 1..at {
          counts(page.blocks[between].kind)
            and share_a_column(page, between, at)
            and share_a_column(page, upper, between)
        })
  }

  over = in_column_of(page, at, counts).filter(other => other < at).reversed()
  prove every upper in over {
    upper < at and counts(page.blocks[upper].kind) and share_a_column(page, upper, at)
  }

  prove every upper in 0..at {
    if counts(page.blocks[upper].kind) and share_a_column(page, upper, at) { over.has(upper) }
  }

  prove every far in 0..over.size {
    every near in 0..far { over[far] < over[near] }
  }

  unhidden(page, over, block => block.x)
}

// Those of `uppers` that this block can see. One that only grazes the column is hidden by the
// column's text, though it may share too little with that text to be over it.
pub fn unscreened(page: Page, at: Size, uppers: [Size]) -> List<Size> {
  claim every upper: Size {
    result.has(upper) == (uppers.has(upper) and not is_screened(page, upper, at))
  }

  uppers.filter(upper => not has_screen_between(page, upper, at))
}

fn has_screen_between(page: Page, upper: Size, lower: Size) -> Bool {
  claim result == is_screened(page, upper, lower)

  (a, b) = (page.blocks[upper].x, page.blocks[lower].x)
  for between in upper + 1..lower {
    screen = page.blocks[between]
    covered = min(min(a.end, b.end), screen.x.end) - max(max(a.start, b.start), screen.x.start)
    if screen.kind.is_text and screen.x.meets(b) and 2 * covered > a.overlap(b) { return true }
  }

  false
}

// The blocks of any kind that would be directly over this one, if it covered `x`.
pub fn directly_over_span(page: Page, at: Size, x: Span) -> List<Size> {
  over = page.find_all(other => other.x.meets(x)).filter(other => other < at)
  unhidden(page, over.reversed(), block => block.x)
}

// Of the blocks of any kind that start higher in this one's column, the one that ends lowest.
pub fn nearest_over(page: Page, block: Block) -> Size? {
  page
    .find_all(other => other.y.start < block.y.start and other.x.meets(block.x))
    .max_by(other => page.blocks[other].y.end)
}

pub fn directly_under(page: Page, at: Size, counts: fn(Kind) -> Bool) -> List<Size> {
  unhidden(page, in_column_of(page, at, counts).filter(other => other > at), block => block.x)
}

pub fn directly_beside(page: Page, at: Size, side: Side, counts: fn(Kind) -> Bool) -> List<Size> {
  block = page.blocks[at]
  level = page.find_all(other => {
    counts(other.kind)
      and other.y.meets(block.y)
      and (if side is :left { other.x.is_before(block.x) } else { block.x.is_before(other.x) })
      and other.x.is_near(block.x)
  })

  unhidden(page, level.sorted_by(other => page.blocks[other].x.gap(block.x)), other => other.y)
}

fn in_column_of(page: Page, at: Size, counts: fn(Kind) -> Bool) -> List<Size> {
  page.find_all(other => counts(other.kind) and other.x.meets(page.blocks[at].x))
}

// Leaves out each block that's behind a nearer one.
fn unhidden(page: Page, nearest_first: [Size], face: fn(Block) -> Span) -> List<Size> {
  proved require every at in nearest_first { at < page.blocks.size }
  claim every at in result {
    any position, listed in nearest_first {
      listed == at and every nearer in 0..position {
        not share_a_tenth(face(page.blocks[at]), face(page.blocks[nearest_first[nearer]]))
      }
    }
  }

  claim every position, at in nearest_first {
    result.has(at) or any nearer in 0..position {
      share_a_tenth(face(page.blocks[at]), face(page.blocks[nearest_first[nearer]]))
    }
  }

  var visible = List<Size>()
  for position, at in nearest_first {
    cover = nearest_first[..position].find_last_where(nearer => {
      face(page.blocks[nearer]).meets(face(page.blocks[at]))
    })

    if cover is none { visible.push(at) }
  }

  visible
}
