// A *frame* is a plain divider that's printed over or under a picture. It only sets the picture
// off, so an article's columns are read on past it.
import ./columns {
  Columns, Gutter, dividers_across_gutter, gutter_between, is_across, is_at_left_edge,
  lists_text_over, on_same_side, text_left_of,
}
import ./divider { Divider }
import ./geometry { Coordinate, Span }
import ./layout {
  crosses_between, ends_reading_gutter, is_framed_by, is_left_for_placing, is_left_for_reading,
  must_read_before, share_a_tenth,
}
import ./page { Block, Page }
import ./precedence { has_each_once, order_by_gutters, places_text_by_column }

// A divider, and the columns that its picture covers.
data Frame { divider: Divider, picture: Span }

// What `by_column` becomes once the gutters inside each article run on past frames. `owners` has
// each block's article.
pub fn order_past_frames(
  page: Page,
  columns: Columns,
  by_column: [Size],
  owners: [Size],
) -> List<Size> {
  proved require columns.describes(page), owners.size == page.blocks.size
  proved require has_each_once(by_column, page.blocks.size), places_text_by_column(page, by_column)
  claim has_each_once(result, page.blocks.size)
  claim places_text_by_column(page, result)
  claim reads_text_by_column(page, owners, result)

  frames = frames_on(page)
  if frames.is_empty() {
    proof needs_no_second_order(page, owners, by_column)
    return by_column
  }

  gutters = List.filled_by(page.blocks.size, at => {
    gutter_past_frames(page, columns.text_over, frames, owners, at)
  })

  order_by_gutters(page, columns.text_over, gutters)
}

fn gutter_past_frames(
  page: Page,
  text_over: [List<Size>],
  frames: [Frame],
  owners: [Size],
  at: Size,
) -> Gutter? {
  proved require lists_text_over(page, text_over), has_each_frame(page, frames)
  proved require owners.size == page.blocks.size
  claim is_reading_gutter(page, owners, result, at)

  block = page.blocks[at]
  if not block.kind.is_text { return none }

  dividers = dividers_across_gutter(page, block)
  on_left = text_left_of(page, at)
  own = on_left.filter(left => owners[left] == owners[at])
  beside =
    on_same_side(page, dividers, on_left, block) + past_frames(page, frames, dividers, own, block)
  prove every left in on_left {
    beside.has(left) or any divider in page.dividers {
      crosses_between(divider, page.blocks[left], block)
        and if own.has(left) { ends_reading_gutter(page, divider, page.blocks[left], block) }
    }
  }

  gutter_between(page, text_over, beside, at)
}

fn frames_on(page: Page) -> List<Frame> {
  claim has_each_frame(page, result)

  dividers =
    page.dividers.filter(divider => divider.direction is :horizontal and not divider.is_boundary)
  var frames = List<Frame>()
  for done, picture in page.blocks {
    invariant every divider in dividers {
      every earlier in page.blocks[..done] {
        if is_framed_by(page, divider.line(), earlier) {
          frames.has(Frame { divider, picture: earlier.x })
        }
      }
    }

    if picture.kind is not :picture { continue }

    frames += dividers_framing(page, dividers, picture)
      .map(divider => Frame { divider, picture: picture.x })
  }

  frames
}

fn dividers_framing(page: Page, dividers: [Divider], picture: Block) -> List<Divider> {
  claim every divider in dividers {
    if is_framed_by(page, divider.line(), picture) { result.has(divider) }
  }

  alongside = dividers.filter(divider => divider.runs_alongside(picture))
  if alongside.is_empty() { return [] }

  // Most dividers are beyond the nearest text, so that's tried first.
  var text = page.find_all(block => block.kind.is_text and block.x.meets(picture.x))
  text.sort_by_int(at => page.blocks[at].y.gap(picture.y))
  alongside.filter(divider => not text.any(at => is_between(page.blocks[at], divider, picture)))
}

// Text that wraps around the picture is level with it, and isn't in between.
fn is_between(text: Block, divider: Divider, picture: Block) -> Bool {
  divider.runs_alongside(text)
    and if divider.comes_after(picture) {
      divider.comes_after(text) and picture.y.end <= text.y.middle()
    } else {
      not divider.comes_after(text) and text.y.middle() < picture.y.start
    }
}

// Those of the blocks on this one's left that only frames divide from it, if any dividers do.
fn past_frames(
  page: Page,
  frames: [Frame],
  dividers: [Divider],
  on_left: [Size],
  block: Block,
) -> List<Size> {
  proved require every left in on_left { left < page.blocks.size }
  proved require every divider in dividers {
    page.dividers.has(divider) and divider.line().is_flat()
  }

  claim every left in result { on_left.has(left) }
  claim if has_each_frame(page, frames) {
    every left in on_left {
      result.has(left)
        or any divider in dividers { ends_reading_gutter(page, divider, page.blocks[left], block) }
    }
  }

  var found = copy on_left
  for divider in dividers {
    invariant every left in found { on_left.has(left) }
    invariant if has_each_frame(page, frames) {
      every left in on_left {
        found.has(left)
          or any ending in dividers { ends_reading_gutter(page, ending, page.blocks[left], block) }
      }
    }

    if not found.any(left => divider.separates(page.blocks[left], block)) { continue }

    // A picture may cover only part of a column, and miss its short lines.
    covered = spanned_with(page, frames, divider, on_left, block)
    prove every left in on_left {
      if has_each_frame(page, frames) and divider.line().divides(page.blocks[left], block) {
        covered.has(left) or ends_reading_gutter(page, divider, page.blocks[left], block)
      }
    }

    columns = covered.filter(left => page.blocks[left].kind is :body)
    edge = columns.map(left => page.blocks[left].x.start).min()
    found.retain(left => {
      other = page.blocks[left]
      not divider.separates(other, block)
        or (edge is some(x) and x <= other.x.middle())
        or covered.has(left)
    })
  }

  found
}

// Those of `on_left` that one of the divider's pictures spans, along with this block.
fn spanned_with(
  page: Page,
  frames: [Frame],
  divider: Divider,
  on_left: [Size],
  block: Block,
) -> List<Size> {
  proved require every left in on_left { left < page.blocks.size }
  claim every left in on_left {
    every frame in frames {
      if frame.divider == divider
          and share_a_tenth(frame.picture, block.x)
          and share_a_tenth(frame.picture, page.blocks[left].x) {
        result.has(left)
      }
    }
  }

  own = frames.filter(frame => frame.divider == divider and frame.picture.meets(block.x))
  on_left.filter(left => own.any(frame => frame.picture.meets(page.blocks[left].x)))
}

spec fn has_each_frame(page: Page, frames: [Frame]) -> Bool {
  every divider in page.dividers {
    every picture in page.blocks {
      if divider.line().is_flat()
          and not divider.is_boundary
          and is_framed_by(page, divider.line(), picture) {
        frames.has(Frame { divider, picture: picture.x })
      }
    }
  }
}

// The gutter runs on past frames, but only to the text of the block's own article.
spec fn is_reading_gutter(page: Page, owners: [Size], gutter: Gutter?, at: Int) -> Bool {
  is_at_left_edge(page, gutter, at) and every left in 0..page.blocks.size {
    every x: Coordinate {
      if is_left_for_placing(page, left, at, x)
          or (share_an_article(owners, left, at) and is_left_for_reading(page, left, at, x)) {
        is_across(page, gutter, left)
      }
    }
  }
}

pub spec fn reads_text_by_column(page: Page, owners: [Size], order: [Size]) -> Bool {
  every later in 0..order.size {
    every earlier in 0..later {
      if share_an_article(owners, order[later], order[earlier]) {
        not must_read_before(page, order[later], order[earlier])
      }
    }
  }
}

spec fn share_an_article(owners: [Size], a: Int, b: Int) -> Bool {
  owners.get(a) is some(owner) and owners.get(b) == owner
}

proof fn needs_no_second_order(page: Page, owners: [Size], order: [Size]) {
  require has_each_frame(page, []), places_text_by_column(page, order)
  claim reads_text_by_column(page, owners, order)
}
