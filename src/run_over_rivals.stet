// Text that runs over goes to the story at the foot of the column before, but it may belong to one
// that's higher up that column. There are two searches for those, and neither can replace the
// other.
//
// `text_beside_first_block` is asked while the text is being placed. It makes ordinary claims, so
// one wins if a boundary keeps the text out of the story at the foot. But pictures have no owners
// yet, and what it sees depends on where the scanner ended the text's first block.
//
// `story_level_with_top` has neither of those limits, because it's asked once every block has an
// owner. By then it can only add a flag, and it misses a story that starts lower down.
import ./articles { Reading }
import ./columns { Columns }
import ./geometry { Span }
import ./neighbors { directly_beside }
import ./page { Page }
import ./run_over { at_column_width }

// The highest text on a block's left. If a figure there is higher, the text over that counts too.
pub fn text_beside_first_block(page: Page, columns: Columns, at: Size) -> List<Size> {
  text = page.undivided_from(at, directly_beside(page, at, :left, kind => kind.is_text))
  var found = copy text.sorted().first_items(1)
  if page.undivided_from(at, directly_beside(page, at, :left, _ => true)).min() is some(highest)
      and not page.blocks[highest].kind.is_text {
    found += page.undivided_from(at, columns.text_over[highest])
  }

  found
}

// A part of the page that an article takes up.
data Area { article: Size, x: Span, y: Span }

// The story that the column before holds at the top of text that runs over from `foot`. It goes by
// the top alone, so it doesn't matter where the text's first block ends.
pub fn story_level_with_top(
  page: Page,
  columns: Columns,
  reading: Reading,
  at: Size,
  foot: Size,
) -> Size? {
  top = page.blocks[at].y.start
  column = at_column_width(page, columns, foot, page.blocks[at]).x
  areas = areas_in(page, columns, reading, column)
  over = areas.filter(area => not page.exceeds(area.y.end, top))
  under = areas.filter(area => page.exceeds(area.y.end, top))

  // Tops that are meant to be level seldom start at the same pixel.
  level = under.filter(area => not page.exceeds(area.y.start - top, column.length() / 10))
  if level.max_by(area => area.x.end) is some(nearest) {
    return level.filter(area => area.x.meets(nearest.x)).min_by(area => area.y.start)?.article
  }

  // The top may be level with a space inside a story.
  story = (try over.max_by(area => area.y.end)).article
  if under.min_by(area => area.y.start)?.article == story { story } else { none }
}

// The blocks of any kind in this column, and the white space beside short headlines.
fn areas_in(page: Page, columns: Columns, reading: Reading, column: Span) -> List<Area> {
  blocks = page.find_all(block => block.x.meets(column)).map(at => {
    Area { article: reading.article_of(at), x: page.blocks[at].x, y: page.blocks[at].y }
  })

  blocks + columns.reaches.filter(reach => reach.widened.x.meets(column)).map(reach => {
    Area { article: reading.article_of(reach.headline), x: reach.widened.x, y: reach.widened.y }
  })
}
