// Finds how the text is laid out: which blocks lie directly under which, and the white gutters
// between the columns. Pictures and captions are left out, so that a column runs on past them.
import ./frames { Frame, has_each_frame, past_frames }
import ./geometry { Edge }
import ./headlines { Reach, reaches }
import ./layout { is_directly_over, is_ended_by, is_left_of, is_over, is_text, lies_left_of }
import ./neighbors { directly_over }
import ./page { Page }

// The white strip down the left side of a block. It runs up and down the page until text or a
// horizontal divider crosses it.
pub data Gutter {
  x: Int,            // Where the block starts.
  feet: List<Size>,  // The last block of each column on its left.
}

// `text_over` and `gutters` have an item for each block of the page. So does `owners`, once they're
// known, and then the gutters between an article's columns run on past its pictures' frames.
pub data Columns {
  text_over: List<List<Size>>,
  gutters: List<Gutter?>,
  reaches: List<Reach>,
  owners: List<Size> = [],
}

pub fn Columns.find(page: Page) -> Columns {
  claim result.describes(page)

  text_over = List.filled_by(page.blocks.size, at => text_directly_over(page, at))
  gutters = List.filled_by(page.blocks.size, at => gutter_left_of(page, text_over, at, [], []))
  Columns { text_over, gutters, reaches: reaches(page) }
}

pub fn Columns.within_articles(self, page: Page, frames: [Frame], owners: [Size]) -> Columns {
  proved require @describes(page), has_each_frame(page, frames)
  claim result.describes(page) and result.owners == owners

  gutters =
    List.filled_by(page.blocks.size, at => gutter_left_of(page, @text_over, at, frames, owners))
  Columns { ..self, gutters, owners }
}

fn text_directly_over(page: Page, at: Size) -> List<Size> {
  claim is_all_text_over(page, result, at)

  directly_over(page, at, kind => kind.is_text)
}

// Sweeps up the page from a block if `step` is -1, or down if it's 1, and returns the text that
// lies to the left of the block's gutter.
fn sweep(page: Page, at: Size, step: Int) -> List<Size> {
  proved require step == 1 or step == -1
  claim every other in result { is_text(page, other) }
  claim every left in 0..page.blocks.size {
    every x: Edge {
      if lies_left_of(page, left, at, x) and (left > at) == (step == 1) { result.has(left) }
    }
  }

  // Text that crosses the gutter widens this, and so hides the columns that it spans.
  var spanned = page.blocks[at].x
  var found = List<Size>(), next = at + step
  while 0 <= next < page.blocks.size {
    invariant if step == 1 { at < next } else { next < at }
    invariant every left in 0..page.blocks.size {
      every x: Edge {
        if lies_left_of(page, left, at, x) and (left > at) == (step == 1) {
          found.has(left)
            or (x <= spanned.start and if step == 1 { next <= left } else { left <= next })
        }
      }
    }

    other = page.blocks[next]
    if other.kind.is_text and other.x.start < spanned.start {
      if other.x.meets(spanned) { spanned.start = other.x.start } else { found.push(next) }
    }

    next += step
  }

  found
}

fn gutter_left_of(
  page: Page,
  text_over: [List<Size>],
  at: Size,
  frames: [Frame],
  owners: [Size],
) -> Gutter? {
  proved require lists_text_over(page, text_over), owners.is_empty() or has_each_frame(page, frames)
  claim is_gutter_of(page, owners, result, at)

  block = page.blocks[at]
  if not block.kind.is_text { return none }

  // Most dividers stay inside one column. Leaving them out here saves a test for each block.
  var rules = page.dividers.filter(divider => {
    divider.direction is :horizontal
      and divider.extent.start < block.x.start
      and divider.runs_alongside(block)
  })

  // Most of the text on the left is beyond the nearest rules, so those are tried first.
  rules.sort_by_int(rule => (rule.level_at(block) - block.y.middle()).abs())

  on_left = sweep(page, at, -1) + sweep(page, at, 1)
  prove every rule in rules { page.dividers.has(rule) and rule.line().is_flat() }
  prove every left in 0..page.blocks.size {
    every x: Edge {
      if lies_left_of(page, left, at, x) { on_left.has(left) }
    }
  }

  var beside = on_left.filter(other => {
    not rules.any(rule => rule.separates(page.blocks[other], block))
  })

  prove every left in on_left {
    beside.has(left)
      or any rule in rules { is_ended_by(page, rule, page.blocks[left], block, false) }
  }

  if owners.get(at) is some(owner) {
    own = on_left.filter(other => owners.get(other) == owner)
    beside += past_frames(page, frames, rules, own, block)
  }

  prove every left in on_left {
    beside.has(left) or any rule in rules {
      is_ended_by(page, rule, page.blocks[left], block, share_an_article(owners, left, at))
    }
  }

  prove every left in 0..page.blocks.size {
    every x: Edge {
      if is_left_of(page, left, at, x, share_an_article(owners, left, at)) { beside.has(left) }
    }
  }

  if beside.is_empty() { return none }

  Gutter { x: block.x.start, feet: feet_of(page, text_over, beside) }
}

// Those of the blocks that have none of the others directly under them.
fn feet_of(page: Page, text_over: [List<Size>], blocks: [Size]) -> List<Size> {
  proved require lists_text_over(page, text_over), every at in blocks { is_text(page, at) }
  claim every at in blocks { leads_down_to(page, at, result) }

  var has_text_under = List.filled(page.blocks.size, false)
  for lower in blocks {
    invariant every at, is_marked in has_text_under {
      if is_marked {
        any other in blocks { is_over(page, at, other) }
      }
    }

    for upper in text_over[lower] { has_text_under[upper] = true }
  }

  feet = blocks.filter(other => not has_text_under[other])
  prove every at in blocks { leads_down_to(page, at, feet) } by {
    reaches_a_foot(page, blocks, feet, at)
  }

  feet
}

pub spec fn Columns.describes(self, page: Page) -> Bool {
  lists_text_over(page, @text_over)
    and @gutters.size == page.blocks.size
    and every at, gutter in @gutters { is_gutter_of(page, @owners, gutter, at) }
}

pub spec fn share_an_article(owners: [Size], a: Int, b: Int) -> Bool {
  owners.get(a) is some(owner) and owners.get(b) == owner
}

// All the text across a gutter from this block is at one of the gutter's feet, or over one.
pub spec fn is_gutter_of(page: Page, owners: [Size], found: Gutter?, at: Int) -> Bool {
  (if found is some(gutter) { is_text(page, at) and gutter.x == page.blocks[at].x.start })
    and every left in 0..page.blocks.size {
      every x: Edge {
        if is_left_of(page, left, at, x, share_an_article(owners, left, at)) {
          found is some(gutter) and leads_down_to(page, left, gutter.feet)
        }
      }
    }
}

pub spec fn leads_down_to(page: Page, at: Int, feet: [Size]) -> Bool {
  decreases page.blocks.size - at

  (any foot in feet { foot == at }) or any lower in at + 1..page.blocks.size {
    is_over(page, at, lower) and leads_down_to(page, lower, feet)
  }
}

pub spec fn lists_text_over(page: Page, text_over: [List<Size>]) -> Bool {
  text_over.size == page.blocks.size
    and every lower, uppers in text_over { is_all_text_over(page, uppers, lower) }
}

pub spec fn is_all_text_over(page: Page, uppers: [Size], lower: Int) -> Bool {
  (every upper in uppers { upper < lower })
    and if is_text(page, lower) {
      every upper in 0..lower { uppers.has(upper) == is_directly_over(page, upper, lower) }
    }
}

proof fn reaches_a_foot(page: Page, blocks: [Size], feet: [Size], at: Size) {
  require blocks.has(at)
  require every upper in blocks {
    feet.has(upper) or any lower in blocks { is_over(page, upper, lower) }
  }

  decreases page.blocks.size - at
  claim leads_down_to(page, at, feet)

  if blocks.first_where(other => is_over(page, at, other)) is some(lower) {
    reaches_a_foot(page, blocks, feet, lower)
  }
}
