// Finds what pictures and captions go with.
import ./neighbors { directly_beside, directly_over, directly_over_span, directly_under }
import ./page { Block, Page }

// What a caption describes: the pictures right over it, unless one under or beside it fits better.
// A caption that's in two blocks, as with a photographer's credit, follows its first block.
pub fn subjects_of(page: Page, at: Size) -> List<Size> {
  caption = page.blocks[at]
  over = figures_over(page, at)
  around = directly_under(page, at, _ => true)
    + directly_beside(page, at, :left, _ => true)
    + directly_beside(page, at, :right, _ => true)
  better = page.undivided_from(at, around).filter(other => {
    picture = page.blocks[other]
    picture.kind is :picture
      and over.all(upper => is_better_subject(page, picture, page.blocks[upper], caption))
  })

  if better.is_empty() { over } else { better }
}

// Compares a picture that's under or beside a caption with a figure that's over it.
fn is_better_subject(page: Page, picture: Block, upper: Block, caption: Block) -> Bool {
  (to_picture, to_upper) = (picture.distance_to(caption), upper.distance_to(caption))
  if picture.x.meets(caption.x) {
    page.exceeds(to_upper, to_picture)
  } else {
    upper.kind is :caption and not page.exceeds(to_picture, to_upper)
  }
}

fn figures_over(page: Page, at: Size) -> List<Size> {
  // Text that wraps around the picture may overlap it or the caption, and isn't in between.
  text = directly_over(page, at, kind => kind.is_text)
    .filter(other => page.blocks[other].is_above(page.blocks[at]))
  figures = page.undivided_from(at, directly_over(page, at, kind => not kind.is_text))
  figures.filter(figure => not text.any(other => page.blocks[figure].is_above(page.blocks[other])))
}

// If the picture sits on top of this headline, returns the height of the white space between them.
// It doesn't if it's set into the story before, whose text then comes down beside it.
pub fn space_over_headline(page: Page, picture: Block, at: Size) -> Int? {
  // A short headline may stop before the picture does.
  headline = Block { ..page.blocks[at], x: page.blocks[at].x.joined(picture.x) }
  over = directly_over_span(page, at, headline.x)
    .map(other => page.blocks[other])
    .filter(block => not page.has_boundary_between(headline, block))
  if over.any(block => block.kind.is_text and not block.is_above(picture)) { return none }

  over.filter(block => block.x.meets(picture.x)).map(block => block.y.gap(headline.y)).min()
}

// The text next to a figure, on both sides.
pub fn text_beside(page: Page, at: Size) -> List<Size> {
  left = directly_beside(page, at, :left, kind => kind.is_text)
  page.undivided_from(at, left + directly_beside(page, at, :right, kind => kind.is_text))
}

// The headlines next to a picture that start within a line of its top.
pub fn headlines_beside(page: Page, at: Size) -> List<Size> {
  text_beside(page, at).filter(other => {
    block = page.blocks[other]
    offset = (block.y.start - page.blocks[at].y.start).abs()
    block.kind is :headline and page.exceeds(block.y.length(), offset)
  })
}

data Position { row: Int, left: Int, block: Size }

Position is Ordered

// A number for each block that puts the pictures and captions in reading order. Pictures go by rows
// and then from the left, and a caption comes right after the last of its subjects.
pub fn turns(page: Page) -> List<Int> {
  var positions = List.filled_by(page.blocks.size, at => own_position(page, at))
  for at in page.find_all(block => block.kind is :caption) {
    positions[at] = subjects_of(page, at).map(subject => positions[subject]).max() else continue
  }

  order = page
    .find_all(block => not block.kind.is_text)
    .sorted_by(at => (positions[at], positions[at].block != at))
  var turn_of = List.filled(page.blocks.size, 0)
  for turn, at in order { turn_of[at] = turn }

  turn_of
}

// Pictures that are side by side seldom start at the same pixel, so a row goes by its highest.
fn own_position(page: Page, at: Size) -> Position {
  block = page.blocks[at]
  highest = page.blocks.first_where(other => other.kind == block.kind and other.y.meets(block.y))
    else panic("a block is level with itself")
  Position { row: highest.y.start, left: block.x.start, block: at }
}
