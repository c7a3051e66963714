// Puts one picture's captions in reading order.
import ./columns { Columns }
import ./page { Block, Page }
import ./precedence { column_order }

// They're read column by column. One that has its row to itself parts those above it from those
// below, if it's the first or spans a gutter.
pub fn caption_order(page: Page, from_the_top: [Size]) -> List<Size> {
  captions = from_the_top.map(at => page.blocks[at])
  pairs = captions.filter_map(left => (left, try next_on_right(captions, left)))
  var order = List<Size>(), start = 0
  for next, caption in captions {
    is_alone = captions.count(other => other.y.meets(caption.y)) == 1
    spans_gutter =
      pairs.any(((left, right)) => caption.x.meets(left.x) and caption.x.meets(right.x))
    if is_alone and (next == 0 or spans_gutter) {
      order += by_columns(page, from_the_top[start..next])
      order.push(from_the_top[next])
      start = next + 1
    }
  }

  order + by_columns(page, from_the_top[start..])
}

fn next_on_right(captions: [Block], left: Block) -> Block? {
  captions
    .filter(other => other.y.meets(left.y) and left.x.is_before(other.x))
    .min_by(other => other.x.start)
}

// Reads them as the text of a page of their own, which lists them in the same order.
fn by_columns(page: Page, from_the_top: [Size]) -> List<Size> {
  alone = Page(from_the_top.map(at => Block { ..page.blocks[at], kind: :body }), [])
  column_order(alone, Columns.find(alone)).map(at => from_the_top[at])
}
