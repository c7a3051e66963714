// What joining has to do, for the claims in pieces.stet.
part of pieces

pub spec fn is_joined(page: Page, given: Page) -> Bool {
  opaque

  page.blocks == given.blocks and page.slack == given.slack and any line_of: [Size] {
    numbers_the_lines(given, line_of)
      and has_the_lines(given, line_of, page.dividers, given.dividers.size)
  }
}

// Two dividers have the same number exactly when a chain of pieces links them.
spec fn numbers_the_lines(page: Page, line_of: [Size]) -> Bool {
  links_pieces(page, line_of, page.dividers.size)
    and links_only_pieces(page, line_of)
    and every line in line_of { line < page.dividers.size }
}

// Of the first `count` dividers, any two that are pieces of one line have the same number.
spec fn links_pieces(page: Page, line_of: [Size], count: Size) -> Bool {
  count <= line_of.size == page.dividers.size and every later in 0..count {
    every earlier in 0..later {
      if are_pieces(page, page.dividers[earlier], page.dividers[later]) {
        line_of[earlier] == line_of[later]
      }
    }
  }
}

// Dividers share a number only if every way of linking the pieces would link them.
spec fn links_only_pieces(page: Page, line_of: [Size]) -> Bool {
  line_of.size == page.dividers.size and every other: [Size] {
    if links_pieces(page, other, page.dividers.size) {
      every a in 0..line_of.size {
        every b in 0..line_of.size {
          if line_of[a] == line_of[b] { other[a] == other[b] }
        }
      }
    }
  }
}

spec fn is_piece_of(page: Page, line_of: [Size], line: Size, piece: Divider) -> Bool {
  any at, divider in page.dividers { line_of.get(at) == line and divider == piece }
}

spec fn runs_end_to_end(whole: Divider, pieces: [Divider]) -> Bool {
  opaque

  any first in pieces {
    any last in pieces {
      whole.joins(first.ends().0, last.ends().1)
        and whole.is_boundary == first.is_boundary
        and every piece in pieces {
          first.extent.start <= piece.extent.start and piece.extent.end <= last.extent.end
        }
    }
  }
}

spec fn is_whole_of(page: Page, line_of: [Size], line: Size, whole: Divider) -> Bool {
  opaque

  any pieces: [Divider] {
    runs_end_to_end(whole, pieces)
      and every piece: Divider { pieces.has(piece) == is_piece_of(page, line_of, line, piece) }
  }
}

// Of the blocks that the whole line runs alongside, it divides any two that the piece does.
spec fn divides_as_much(page: Page, whole: Divider, piece: Divider) -> Bool {
  opaque

  every a in page.blocks {
    every b in page.blocks {
      if piece.line().divides(a, b)
          and whole.line().is_alongside(a)
          and whole.line().is_alongside(b) {
        whole.line().divides(a, b)
      }
    }
  }
}

// The line is there whole, and a piece is left out only if the whole line does its job.
spec fn has_the_line(page: Page, line_of: [Size], dividers: [Divider], line: Size) -> Bool {
  opaque

  any whole in dividers {
    is_whole_of(page, line_of, line, whole) and every piece: Divider {
      if is_piece_of(page, line_of, line, piece) {
        dividers.has(piece) or divides_as_much(page, whole, piece)
      }
    }
  }
}

// The dividers have each line that's numbered below `count`, and nothing that wasn't printed.
spec fn has_the_lines(page: Page, line_of: [Size], dividers: [Divider], count: Size) -> Bool {
  (every line in 0..count {
    if line_of.has(line) { has_the_line(page, line_of, dividers, line) }
  })
    and every divider in dividers {
      page.dividers.has(divider)
        or any line in 0..count { is_whole_of(page, line_of, line, divider) }
    }
}

spec fn are_close_boundaries(a: Divider, b: Divider, slack: Size) -> Bool {
  gap = space_between(a.extent, b.extent) - slack
  a.is_boundary
    and b.is_boundary
    and a.direction == b.direction
    and 4 * gap <= a.extent.end - a.extent.start
    and 4 * gap <= b.extent.end - b.extent.start
}

// The README's rule, for a page that's read as it's given and has no sloping divider.
spec fn are_plainly_pieces(page: Page, a: Divider, b: Divider) -> Bool {
  are_close_boundaries(a, b, 0)
    and are_plainly_in_line(a, b)
    and is_plainly_open(page, a, b)
    and is_plainly_open(page, b, a)
}

spec fn has_no_slope(divider: Divider) -> Bool { divider.start_level == divider.end_level }

spec fn are_plainly_in_line(a: Divider, b: Divider) -> Bool {
  has_no_slope(a)
    and has_no_slope(b)
    and a.direction == b.direction
    and (a.start_level - b.start_level).abs() <= 3
}

// If `second` starts after `first` ends, nothing in between is on both sides of their line.
spec fn is_plainly_open(page: Page, first: Divider, second: Divider) -> Bool {
  (start, end) = (first.extent.end, second.extent.start)
  (low, high) = (min(first.end_level, second.start_level), max(first.end_level, second.start_level))
  end <= start
    or (page.slack == 0
      and (every block in page.blocks {
        (along, across) = if first.direction is :horizontal {
          (block.x, block.y)
        } else {
          (block.y, block.x)
        }

        along.end <= start or end <= along.start or across.end <= low or high <= across.start
      })
      and every other in page.dividers {
        has_no_slope(other)
          and (other.direction == first.direction
            or other.start_level < start
            or end < other.start_level
            or other.extent.end <= low
            or high <= other.extent.start)
      })
}
