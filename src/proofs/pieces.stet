// Why `joined` keeps the lines that it has as it adds each of the others.
part of pieces

proof fn adds_a_line(
  page: Page,
  line_of: [Size],
  before: [Divider],
  line: Size,
  whole: Divider,
  kept: [Divider],
) {
  require line < page.dividers.size, has_the_lines(page, line_of, before, line)
  require is_whole_of(page, line_of, line, whole), every piece in kept { page.dividers.has(piece) }
  require every piece: Divider {
    if is_piece_of(page, line_of, line, piece) {
      kept.has(piece) or divides_as_much(page, whole, piece)
    }
  }

  spec after = before + ([whole] + kept)
  claim has_the_lines(page, line_of, after, line + 1)
}
