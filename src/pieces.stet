// Joins up the story boundaries that the scanner has broken into pieces.
import ./divider { Divider }
import ./layout { space_between }
import ./page { Page }

part pieces_rules, proofs/pieces

// How many pixels out of line two pieces may be.
const max_offset = 3

// The page with the whole line in place of each boundary's pieces. Left in, a piece under one
// column would close that column's story.
pub fn joined(page: Page) -> Page {
  claim result.blocks == page.blocks
  claim is_joined(result, page)

  line_of = number_lines(page)
  var dividers = List<Divider>()
  for line in 0..page.dividers.size {
    invariant has_the_lines(page, line_of, dividers, line)

    pieces = pieces_of(page, line_of, line)
    whole = whole_line(pieces) else continue
    bends = pieces.filter(piece => bends_past_a_block(page, piece, whole))
    proof adds_a_line(page, line_of, dividers, line, whole, bends)
    dividers += [whole] + bends
  }

  page.with_dividers(dividers)
}

// A number for each divider, which the pieces of one line share.
fn number_lines(page: Page) -> List<Size> {
  claim numbers_the_lines(page, result)

  var line_of: List<Size> = List.filled_by(page.dividers.size, at => at)
  for later in 0..page.dividers.size {
    for earlier in 0..later {
      invariant links_pieces(page, line_of, later) and links_only_pieces(page, line_of)
      invariant every done in 0..earlier {
        if are_pieces(page, page.dividers[done], page.dividers[later]) {
          line_of[done] == line_of[later]
        }
      }

      (kept, merged) = (line_of[earlier], line_of[later])
      if kept != merged and are_pieces(page, page.dividers[earlier], page.dividers[later]) {
        line_of = line_of.map(line => if line == merged { kept } else { line })
      }
    }
  }

  line_of
}

fn are_pieces(page: Page, a: Divider, b: Divider) -> Bool {
  // Joining is stated with this function, so these pin down what it means.
  claim if result { are_close_boundaries(a, b, page.slack) }
  claim if are_plainly_pieces(page, a, b) { result }

  a.is_boundary
    and b.is_boundary
    and a.direction == b.direction
    and not page.exceeds(a.extent.gap(b.extent), min(a.extent.length(), b.extent.length()) / 4)
    and are_in_line(page, a, b)
    and not is_interrupted(page, a, b)
    and not is_interrupted(page, b, a)
}

// Whether a straight strip that's `max_offset` wide holds both. It may slope, and if any strip will
// do, so will one whose side runs through two of their ends.
fn are_in_line(page: Page, a: Divider, b: Divider) -> Bool {
  claim if are_plainly_in_line(a, b) { result }

  // The slack allows for two rounded distances, and this compares just one with a limit.
  width = max_offset + page.slack / 2

  // No strip slopes by more than 45 degrees, which rules out most pairs quickly.
  if a.levels_gap(b) > a.extent.gap(b.extent) + width { return false }

  ends = [a.ends().0, a.ends().1, b.ends().0, b.ends().1]
  ends.any(from => ends.any(to => {
    side = Divider.between(from, to, is_boundary: false) else return false
    side.direction == a.direction and side.lines_up(ends, width)
  }))
}

// Whether there's a gap from the end of `first` to the start of `second`, and something crosses it.
// A scrap of line that lies along the gap doesn't.
fn is_interrupted(page: Page, first: Divider, second: Divider) -> Bool {
  claim if are_plainly_in_line(first, second) and is_plainly_open(page, first, second) {
    not result
  }

  if not page.exceeds(second.extent.start, first.extent.end) { return false }

  gap = Divider.between(first.ends().1, second.ends().0, is_boundary: false)
    else panic("the pieces are apart")
  page.blocks.any(block => gap.enters(block, page.slack)) or page.dividers.any(other => {
    gap.is_crossed_by(other, page.slack) and not are_in_line(page, first, other)
  })
}

fn pieces_of(page: Page, line_of: [Size], line: Size) -> List<Divider> {
  proved require line_of.size == page.dividers.size
  claim result.is_empty() == not line_of.has(line)
  claim every piece: Divider { result.has(piece) == is_piece_of(page, line_of, line, piece) }

  var pieces = List<Divider>()
  for at, divider in page.dividers {
    if line_of[at] == line { pieces.push(divider) }
  }

  pieces
}

// The levels settle ties, so that the order of the input can't affect the result.
fn whole_line(pieces: [Divider]) -> Divider? {
  claim (result is none) == pieces.is_empty()
  claim if result is some(whole) { runs_end_to_end(whole, pieces) }

  first = try pieces.min_by(piece => (piece.extent.start, piece.start_level))
  last = try pieces.max_by(piece => (piece.extent.end, -piece.end_level))
  Divider.between(first.ends().0, last.ends().1, first.is_boundary)
    else panic("a line is as long as its pieces")
}

// A long line may bend, and so pass a block on the other side than the straight one does. The piece
// there is kept too, so that no article continues across it.
fn bends_past_a_block(page: Page, piece: Divider, whole: Divider) -> Bool {
  claim result or divides_as_much(page, whole, piece)

  piece != whole and page.blocks.any(block => {
    piece.runs_alongside(block)
      and whole.runs_alongside(block)
      and piece.comes_after(block) != whole.comes_after(block)
  })
}
