// Finds what pictures and captions go with.
import ./neighbors { directly_beside, directly_over, directly_under }
import ./page { Page }

// What a caption describes: the pictures right over it, or else those right under or beside it.
// A caption that's in two blocks, as with a photographer's credit, follows its first block.
pub fn subjects_of(page: Page, at: Size) -> List<Size> {
  caption = page.blocks[at]
  text_over = directly_over(page, at, kind => kind.is_text)
  over = page.undivided_from(at, directly_over(page, at, kind => not kind.is_text))
    .filter(figure => {
      // Text that wraps around the picture may overlap it, and isn't in between.
      not text_over.any(
        text => page.blocks[figure].is_above(page.blocks[text])
          and page.blocks[text].is_above(caption)
      )
    })

  if over.any(figure => page.blocks[figure].kind is :picture) { return over }

  around = directly_under(page, at, _ => true)
    + directly_beside(page, at, :left, _ => true)
    + directly_beside(page, at, :right, _ => true)
  pictures = page.undivided_from(at, around).filter(other => page.blocks[other].kind is :picture)
  if pictures.is_empty() { over } else { pictures }
}

data Position { row: Int, left: Int, block: Size }

Position is Ordered

// A number for each block that puts the pictures and captions in reading order. Pictures go by rows
// and then from the left, and a caption comes right after the last of its subjects.
pub fn turns(page: Page) -> List<Int> {
  var positions = List.filled_by(page.blocks.size, at => own_position(page, at))
  for at in page.find_all(block => block.kind is :caption) {
    positions[at] = subjects_of(page, at).map(subject => positions[subject]).max() else continue
  }

  order = page
    .find_all(block => not block.kind.is_text)
    .sorted_by(at => (positions[at], positions[at].block != at))
  var turn_of = List.filled(page.blocks.size, 0)
  for turn, at in order { turn_of[at] = turn }

  turn_of
}

// Pictures that are side by side seldom start at the same pixel, so a row goes by its highest.
fn own_position(page: Page, at: Size) -> Position {
  block = page.blocks[at]
  highest = page.blocks.first_where(other => other.kind == block.kind and other.y.meets(block.y))
    else panic("a block is level with itself")
  Position { row: highest.y.start, left: block.x.start, block: at }
}
