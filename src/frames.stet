// Finds the plain rules that are printed over or under pictures. They only set a picture off, so an
// article's columns run on past them.
import ./divider { Divider }
import ./geometry { Span }
import ./layout { is_ended_by, is_next_to, share_a_tenth }
import ./page { Block, Page }

// A rule, and the columns that its picture covers.
pub data Frame { rule: Divider, picture: Span }

pub fn frames_on(page: Page) -> List<Frame> {
  claim has_each_frame(page, result)

  rules =
    page.dividers.filter(divider => divider.direction is :horizontal and not divider.is_boundary)
  var frames = List<Frame>()
  for done, picture in page.blocks {
    invariant every rule in rules {
      every earlier in page.blocks[..done] {
        if is_next_to(page, rule.line(), earlier) { frames.has(Frame { rule, picture: earlier.x }) }
      }
    }

    if picture.kind is not :picture { continue }

    frames += rules_next_to(page, rules, picture).map(rule => Frame { rule, picture: picture.x })
  }

  frames
}

fn rules_next_to(page: Page, rules: [Divider], picture: Block) -> List<Divider> {
  claim every rule in rules {
    if is_next_to(page, rule.line(), picture) { result.has(rule) }
  }

  alongside = rules.filter(rule => rule.runs_alongside(picture))
  if alongside.is_empty() { return [] }

  // Most rules are beyond the nearest text, so that's tried first.
  var text = page.find_all(block => block.kind.is_text and block.x.meets(picture.x))
  text.sort_by_int(at => page.blocks[at].y.gap(picture.y))
  alongside.filter(rule => not text.any(at => is_between(page.blocks[at], rule, picture)))
}

// Text that wraps around the picture is level with it, and isn't in between.
fn is_between(text: Block, rule: Divider, picture: Block) -> Bool {
  rule.runs_alongside(text)
    and if rule.comes_after(picture) {
      rule.comes_after(text) and picture.y.end <= text.y.middle()
    } else {
      not rule.comes_after(text) and text.y.middle() < picture.y.start
    }
}

// Those of the blocks on this one's left that only frames divide from it, if any rules do.
pub fn past_frames(
  page: Page,
  frames: [Frame],
  rules: [Divider],
  on_left: [Size],
  block: Block,
) -> List<Size> {
  proved require every left in on_left { left < page.blocks.size }
  proved require every rule in rules { page.dividers.has(rule) and rule.line().is_flat() }
  claim every left in result { on_left.has(left) }
  claim if has_each_frame(page, frames) {
    every left in on_left {
      result.has(left)
        or any rule in rules { is_ended_by(page, rule, page.blocks[left], block, true) }
    }
  }

  var found = copy on_left
  for rule in rules {
    invariant every left in found { on_left.has(left) }
    invariant if has_each_frame(page, frames) {
      every left in on_left {
        found.has(left)
          or any ending in rules { is_ended_by(page, ending, page.blocks[left], block, true) }
      }
    }

    if not found.any(left => rule.separates(page.blocks[left], block)) { continue }

    // A picture may cover only part of a column, and miss its short lines.
    covered = spanned_with(page, frames, rule, on_left, block)
    prove every left in on_left {
      if has_each_frame(page, frames) and rule.line().divides(page.blocks[left], block) {
        covered.has(left) or is_ended_by(page, rule, page.blocks[left], block, true)
      }
    }

    columns = covered.filter(left => page.blocks[left].kind is :body)
    edge = columns.map(left => page.blocks[left].x.start).min()
    found.retain(left => {
      other = page.blocks[left]
      not rule.separates(other, block)
        or (edge is some(x) and x <= other.x.middle())
        or covered.has(left)
    })
  }

  found
}

// Those of `on_left` that one of the rule's pictures spans, along with this block.
fn spanned_with(
  page: Page,
  frames: [Frame],
  rule: Divider,
  on_left: [Size],
  block: Block,
) -> List<Size> {
  proved require every left in on_left { left < page.blocks.size }
  claim every left in on_left {
    every frame in frames {
      if frame.rule == rule
          and share_a_tenth(frame.picture, block.x)
          and share_a_tenth(frame.picture, page.blocks[left].x) {
        result.has(left)
      }
    }
  }

  own = frames.filter(frame => frame.rule == rule and frame.picture.meets(block.x))
  on_left.filter(left => own.any(frame => frame.picture.meets(page.blocks[left].x)))
}

pub spec fn has_each_frame(page: Page, frames: [Frame]) -> Bool {
  every rule in page.dividers {
    every picture in page.blocks {
      if rule.line().is_flat() and not rule.is_boundary and is_next_to(page, rule.line(), picture) {
        frames.has(Frame { rule, picture: picture.x })
      }
    }
  }
}
