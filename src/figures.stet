// Finds what pictures and captions go with.
import ./captions { caption_order }
import ./neighbors { directly_beside, directly_over, directly_over_span, directly_under }
import ./page { Block, Page }

// What a caption describes: the pictures right over it, unless one under or beside it fits better.
// A caption that's in two blocks, as with a photographer's credit, follows its first block.
pub fn subjects_of(page: Page, at: Size) -> List<Size> {
  caption = page.blocks[at]
  over = figures_over(page, at)
  around = directly_under(page, at, _ => true)
    + directly_beside(page, at, :left, _ => true)
    + directly_beside(page, at, :right, _ => true)
  better = page.undivided_from(at, around).filter(other => {
    picture = page.blocks[other]
    picture.kind is :picture
      and over.all(upper => is_better_subject(page, picture, page.blocks[upper], caption))
  })

  if better.is_empty() { over } else { better }
}

// Compares a picture that's under or beside a caption with a figure that's over it.
fn is_better_subject(page: Page, picture: Block, upper: Block, caption: Block) -> Bool {
  (to_picture, to_upper) = (picture.distance_to(caption), upper.distance_to(caption))
  if picture.x.meets(caption.x) {
    page.exceeds(to_upper, to_picture)
  } else {
    upper.kind is :caption and not page.exceeds(to_picture, to_upper)
  }
}

fn figures_over(page: Page, at: Size) -> List<Size> {
  // Text that wraps around the picture may overlap it or the caption, and isn't in between.
  text = directly_over(page, at, kind => kind.is_text)
    .filter(other => page.blocks[other].is_above(page.blocks[at]))
  figures = page.undivided_from(at, directly_over(page, at, kind => not kind.is_text))
  figures.filter(figure => not text.any(other => page.blocks[figure].is_above(page.blocks[other])))
}

// If the picture sits on top of this headline, returns the height of the white space between them.
// It doesn't if it's set into the story before, whose text then comes down beside it.
pub fn space_over_headline(page: Page, picture: Block, at: Size) -> Int? {
  // A short headline may stop before the picture does.
  headline = Block { ..page.blocks[at], x: page.blocks[at].x.joined(picture.x) }
  over = directly_over_span(page, at, headline.x)
    .map(other => page.blocks[other])
    .filter(block => not page.has_boundary_between(headline, block))
  if over.any(block => block.kind.is_text and not block.is_above(picture)) { return none }

  over.filter(block => block.x.meets(picture.x)).map(block => block.y.gap(headline.y)).min()
}

// The text next to a figure, on both sides.
pub fn text_beside(page: Page, at: Size) -> List<Size> {
  left = directly_beside(page, at, :left, kind => kind.is_text)
  page.undivided_from(at, left + directly_beside(page, at, :right, kind => kind.is_text))
}

// The headlines next to a picture that start within a line of its top.
pub fn headlines_beside(page: Page, at: Size) -> List<Size> {
  text_beside(page, at).filter(other => {
    block = page.blocks[other]
    offset = (block.y.start - page.blocks[at].y.start).abs()
    block.kind is :headline and page.exceeds(block.y.length(), offset)
  })
}

// The pictures and captions among these blocks, with each caption after its subjects.
pub fn subjects_first(page: Page, blocks: [Size]) -> List<Size> {
  with_their_captions(page, blocks).join([])
}

// The same, but with each picture's captions column by column.
pub fn as_read(page: Page, blocks: [Size]) -> List<Size> {
  with_their_captions(page, blocks)
    .flat_map(figure => figure[..1] + caption_order(page, figure[1..]))
}

// Where a picture comes among the rows. Its captions share its slot.
data Slot { row: Int, left: Int, block: Size }

Slot is Ordered

// A list for each picture, which is followed by its captions from the top down. Pictures go by rows
// and then from the left, and a caption is with the last of its subjects.
fn with_their_captions(page: Page, blocks: [Size]) -> List<List<Size>> {
  figures = blocks.filter(at => not page.blocks[at].kind.is_text).sorted()
  among = Set.of(figures)
  subjects = Map.of(figures, at => {
    all = if page.blocks[at].kind is :caption { subjects_of(page, at) } else { [] }
    (at, all.filter(subject => among.has(subject)))
  })

  var slots =
    by_rows(page, subjects.filter_map((at, found) => if found.is_empty() { at } else { none }))
  for at, found in subjects {
    // A subject is a picture, or a caption that's higher up.
    last = found.map(subject => slots.get(subject) else panic("a subject has its slot"))
    slots[at] = last.max() else continue
  }

  order = slots.map((at, slot) => (slot, slot.block != at, at)).sorted()
  order.chunks_by(entry => entry.0).map(figure => figure.map(entry => entry.2))
}

// Pictures that are side by side seldom start at the same pixel, so a row goes on for as long as
// they're all level with each other.
fn by_rows(page: Page, from_the_top: [Size]) -> Map<Size, Slot> {
  var slots = Map<Size, Slot>(), row = 0
  for next, at in from_the_top {
    block = page.blocks[at]
    if not from_the_top[row..next].all(other => page.blocks[other].y.meets(block.y)) { row = next }
    slots[at] = Slot { row, left: block.x.start, block: at }
  }

  slots
}
