// A story that fills its column may run over to the head of the next, with no new headline.
import ./columns { Columns }
import ./geometry { Span }
import ./page { Block, Page }

// If this block is at the head of its column, returns the foot of the column across the gutter.
pub fn source_of(page: Page, columns: Columns, at: Size) -> Size? {
  gutter = try columns.gutters[at]
  source = try gutter.feet.max_by(foot => page.blocks[foot].x.end)
  head = page.blocks[at]
  foot = at_column_width(page, columns, source, head)
  crossings = gutter_crossings(page, foot, head)

  is_at_head = columns.text_over[at].all(upper => {
    crossings.any(y => page.blocks[upper].y.middle() <= y <= head.y.middle())
  })

  is_open = not is_walled_off(page, foot, head) and not is_closed_off(page, foot, head, crossings)
  if is_at_head and is_open and foot.x.is_near(head.x) { source } else { none }
}

// A column's last lines may be short, so this widens its foot to the text over it in the same
// story. It stops at text that also spans another column.
pub fn at_column_width(page: Page, columns: Columns, at: Size, head: Block) -> Block {
  var foot = copy page.blocks[at], lower = at
  while page.blocks[lower].kind is :body and columns.text_over[lower].max() is some(upper) {
    x = foot.x.joined(page.blocks[upper].x)
    if x != foot.x and (x.meets(head.x) or has_neighbor_in(page, page.blocks[lower], x)) { break }

    foot.x = x
    lower = upper
  }

  foot
}

fn has_neighbor_in(page: Page, block: Block, x: Span) -> Bool {
  page.blocks.any(
    other => other.y.meets(block.y) and other.x.meets(x) and not other.x.meets(block.x)
  )
}

// The heights at which text or a divider spans both columns, and so ends the gutter between them.
fn gutter_crossings(page: Page, foot: Block, head: Block) -> List<Int> {
  text =
    page.find_all(block => block.kind.is_text and block.x.meets(foot.x) and block.x.meets(head.x))
  dividers = page.dividers.filter(divider => {
    divider.direction is :horizontal
      and divider.runs_alongside(foot)
      and divider.runs_alongside(head)
  })

  text.map(at => page.blocks[at].y.middle()) + dividers.map(divider => divider.level_at(head))
}

// The foot and the head may be far apart, and a scanner may break one line into pieces. So it's
// enough for a boundary in the gutter to run alongside either of them.
fn is_walled_off(page: Page, foot: Block, head: Block) -> Bool {
  page.dividers.any(divider => {
    divider.is_boundary
      and divider.direction is :vertical
      and (divider.runs_alongside(foot) or divider.runs_alongside(head))
      and divider.comes_after(foot) != divider.comes_after(head)
  })
}

// A boundary under the foot alone ends its story. One under both columns only ends the gutter.
fn is_closed_off(page: Page, foot: Block, head: Block, crossings: [Int]) -> Bool {
  page.dividers.any(divider => {
    divider.is_boundary
      and divider.direction is :horizontal
      and divider.runs_alongside(foot)
      and not divider.runs_alongside(head)
      and divider.comes_after(foot)
      and not crossings.any(y => foot.y.middle() < y < divider.level_at(foot))
  })
}
