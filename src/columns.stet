// Finds how the text is laid out: which blocks lie directly under which, and the white gutters
// between the columns. Pictures and captions are left out, so that a column runs on past them.
import ./divider { Divider }
import ./geometry { Coordinate }
import ./headlines { Reach, reaches }
import ./layout { is_directly_over, is_left_for_placing, is_over, is_text, lies_left_of }
import ./neighbors { directly_over }
import ./page { Block, Page }

// The white strip down the left side of a block. It runs up and down the page until text or a
// horizontal divider crosses it.
pub data Gutter {
  x: Int,            // Where the block starts.
  feet: List<Size>,  // The last block of each column on its left.
}

// `text_over` and `gutters` have an item for each block of the page.
pub data Columns { text_over: List<List<Size>>, gutters: List<Gutter?>, reaches: List<Reach> }

pub fn Columns.find(page: Page) -> Columns {
  claim result.describes(page)

  text_over = List.filled_by(page.blocks.size, at => text_directly_over(page, at))
  gutters = List.filled_by(page.blocks.size, at => gutter_left_of(page, text_over, at))
  Columns { text_over, gutters, reaches: reaches(page) }
}

fn text_directly_over(page: Page, at: Size) -> List<Size> {
  claim is_all_text_over(page, result, at)

  directly_over(page, at, kind => kind.is_text)
}

// Sweeps up the page from a block if `step` is -1, or down if it's 1, and returns the text that
// lies to the left of the block's gutter.
fn sweep(page: Page, at: Size, step: Int) -> List<Size> {
  proved require step == 1 or step == -1
  claim every other in result { is_text(page, other) }
  claim every left in 0..page.blocks.size {
    every x: Coordinate {
      if lies_left_of(page, left, at, x) and (left > at) == (step == 1) { result.has(left) }
    }
  }

  // Text that crosses the gutter widens this, and so hides the columns that it spans.
  var spanned = page.blocks[at].x
  var found = List<Size>(), next = at + step
  while 0 <= next < page.blocks.size {
    invariant if step == 1 { at < next } else { next < at }
    invariant every left in 0..page.blocks.size {
      every x: Coordinate {
        if lies_left_of(page, left, at, x) and (left > at) == (step == 1) {
          found.has(left)
            or (x <= spanned.start and if step == 1 { next <= left } else { left <= next })
        }
      }
    }

    other = page.blocks[next]
    if other.kind.is_text and other.x.start < spanned.start {
      if other.x.meets(spanned) { spanned.start = other.x.start } else { found.push(next) }
    }

    next += step
  }

  found
}

fn gutter_left_of(page: Page, text_over: [List<Size>], at: Size) -> Gutter? {
  proved require lists_text_over(page, text_over)
  claim is_placing_gutter(page, result, at)

  block = page.blocks[at]
  if not block.kind.is_text { return none }

  beside = on_same_side(page, dividers_across_gutter(page, block), text_left_of(page, at), block)
  gutter_between(page, text_over, beside, at)
}

// The text that would be across a block's gutter if there were no dividers.
pub fn text_left_of(page: Page, at: Size) -> List<Size> {
  claim every other in result { is_text(page, other) }
  claim every left in 0..page.blocks.size {
    every x: Coordinate {
      if lies_left_of(page, left, at, x) { result.has(left) }
    }
  }

  sweep(page, at, -1) + sweep(page, at, 1)
}

// Most dividers stay inside one column. Leaving them out saves a test for each block.
pub fn dividers_across_gutter(page: Page, block: Block) -> List<Divider> {
  claim every divider in result { page.dividers.has(divider) and divider.line().is_flat() }

  var across = page.dividers.filter(divider => {
    divider.direction is :horizontal
      and divider.extent.start < block.x.start
      and divider.runs_alongside(block)
  })

  // Most of the text on the left is beyond the nearest dividers, so those are tried first.
  across.sort_by_int(divider => (divider.level_at(block) - block.y.middle()).abs())
  across
}

// Those of `on_left` that none of the dividers separates from this block.
pub fn on_same_side(page: Page, dividers: [Divider], on_left: [Size], block: Block) -> List<Size> {
  proved require every left in on_left { left < page.blocks.size }
  claim every left in result { on_left.has(left) }
  claim every left in on_left {
    result.has(left) or any divider in dividers { divider.line().divides(page.blocks[left], block) }
  }

  on_left.filter(left => not dividers.any(divider => divider.separates(page.blocks[left], block)))
}

pub fn gutter_between(page: Page, text_over: [List<Size>], on_left: [Size], at: Size) -> Gutter? {
  proved require lists_text_over(page, text_over), is_text(page, at)
  proved require every left in on_left { is_text(page, left) }
  claim is_at_left_edge(page, result, at)
  claim every left in on_left { is_across(page, result, left) }

  if on_left.is_empty() { return none }

  Gutter { x: page.blocks[at].x.start, feet: feet_of(page, text_over, on_left) }
}

// Those of the blocks that have none of the others directly under them.
fn feet_of(page: Page, text_over: [List<Size>], blocks: [Size]) -> List<Size> {
  proved require lists_text_over(page, text_over), every at in blocks { is_text(page, at) }
  claim every at in blocks { leads_down_to(page, at, result) }

  var has_text_under = List.filled(page.blocks.size, false)
  for lower in blocks {
    invariant every at, is_marked in has_text_under {
      if is_marked {
        any other in blocks { is_over(page, at, other) }
      }
    }

    for upper in text_over[lower] { has_text_under[upper] = true }
  }

  feet = blocks.filter(other => not has_text_under[other])
  prove every at in blocks { leads_down_to(page, at, feet) } by {
    reaches_a_foot(page, blocks, feet, at)
  }

  feet
}

pub spec fn Columns.describes(self, page: Page) -> Bool {
  lists_text_over(page, @text_over)
    and @gutters.size == page.blocks.size
    and every at, gutter in @gutters { is_placing_gutter(page, gutter, at) }
}

// The gutter has all the text that has to be placed before this block, for being on its left.
spec fn is_placing_gutter(page: Page, gutter: Gutter?, at: Int) -> Bool {
  is_at_left_edge(page, gutter, at) and every left in 0..page.blocks.size {
    every x: Coordinate {
      if is_left_for_placing(page, left, at, x) { is_across(page, gutter, left) }
    }
  }
}

pub spec fn is_at_left_edge(page: Page, found: Gutter?, at: Int) -> Bool {
  if found is some(gutter) { is_text(page, at) and gutter.x == page.blocks[at].x.start }
}

// The text is at one of the gutter's feet, or over one.
pub spec fn is_across(page: Page, found: Gutter?, left: Int) -> Bool {
  found is some(gutter) and leads_down_to(page, left, gutter.feet)
}

pub spec fn leads_down_to(page: Page, at: Int, feet: [Size]) -> Bool {
  decreases page.blocks.size - at

  (any foot in feet { foot == at }) or any lower in at + 1..page.blocks.size {
    is_over(page, at, lower) and leads_down_to(page, lower, feet)
  }
}

pub spec fn lists_text_over(page: Page, text_over: [List<Size>]) -> Bool {
  text_over.size == page.blocks.size
    and every lower, uppers in text_over { is_all_text_over(page, uppers, lower) }
}

pub spec fn is_all_text_over(page: Page, uppers: [Size], lower: Int) -> Bool {
  (every upper in uppers { upper < lower })
    and if is_text(page, lower) {
      every upper in 0..lower { uppers.has(upper) == is_directly_over(page, upper, lower) }
    }
}

proof fn reaches_a_foot(page: Page, blocks: [Size], feet: [Size], at: Size) {
  require blocks.has(at)
  require every upper in blocks {
    feet.has(upper) or any lower in blocks { is_over(page, upper, lower) }
  }

  decreases page.blocks.size - at
  claim leads_down_to(page, at, feet)

  if blocks.first_where(other => is_over(page, at, other)) is some(lower) {
    reaches_a_foot(page, blocks, feet, lower)
  }
}
