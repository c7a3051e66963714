// Finds how the text is laid out: which blocks lie directly under which, and the white gutters
// between the columns. Pictures and captions are left out, so that a column runs on past them.
import ./headlines { Reach, reaches }
import ./layout { is_directly_over, is_text }
import ./neighbors { directly_over }
import ./page { Page }

// The white strip down the left side of a block. It runs up and down the page until text or a
// horizontal divider crosses it.
pub data Gutter {
  x: Int,            // Where the block starts.
  feet: List<Size>,  // The last block of each column on its left.
}

// `text_over` and `gutters` have an item for each block of the page.
pub data Columns { text_over: List<List<Size>>, gutters: List<Gutter?>, reaches: List<Reach> }

pub fn Columns.find(page: Page) -> Columns {
  claim lists_text_over(page, result.text_over)

  text_over = List.filled_by(page.blocks.size, at => text_directly_over(page, at))
  gutters = List.filled_by(page.blocks.size, at => gutter_left_of(page, text_over, at))
  Columns { text_over, gutters, reaches: reaches(page) }
}

fn text_directly_over(page: Page, at: Size) -> List<Size> {
  claim is_all_text_over(page, result, at)

  directly_over(page, at, kind => kind.is_text)
}

// Sweeps up the page from a block if `step` is -1, or down if it's 1, and returns the text that
// lies to the left of the block's gutter.
fn sweep(page: Page, at: Size, step: Int) -> List<Size> {
  // Text that crosses the gutter widens this, and so hides the columns that it spans.
  var spanned = page.blocks[at].x
  var found = List<Size>(), next = at + step
  while 0 <= next < page.blocks.size {
    other = page.blocks[next]
    if other.kind.is_text and other.x.start < spanned.start {
      if other.x.meets(spanned) { spanned.start = other.x.start } else { found.push(next) }
    }

    next += step
  }

  found
}

fn gutter_left_of(page: Page, text_over: [List<Size>], at: Size) -> Gutter? {
  block = page.blocks[at]
  if not block.kind.is_text { return none }

  // Most dividers stay inside one column. Leaving them out here saves a test for each block.
  rules = page.dividers.filter(divider => {
    divider.direction is :horizontal
      and divider.extent.start < block.x.start
      and divider.runs_alongside(block)
  })

  beside = (sweep(page, at, -1) + sweep(page, at, 1)).filter(other => {
    not rules.any(rule => rule.separates(page.blocks[other], block))
  })

  if beside.is_empty() { return none }

  var has_text_under = List.filled(page.blocks.size, false)
  for lower in beside {
    for upper in text_over[lower] { has_text_under[upper] = true }
  }

  Gutter { x: block.x.start, feet: beside.filter(other => not has_text_under[other]) }
}

pub spec fn lists_text_over(page: Page, text_over: [List<Size>]) -> Bool {
  text_over.size == page.blocks.size
    and every lower, uppers in text_over { is_all_text_over(page, uppers, lower) }
}

pub spec fn is_all_text_over(page: Page, uppers: [Size], lower: Int) -> Bool {
  (every upper in uppers { upper < lower })
    and if is_text(page, lower) {
      every upper in 0..lower { uppers.has(upper) == is_directly_over(page, upper, lower) }
    }
}
