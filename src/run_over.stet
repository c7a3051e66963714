// A story that fills its column may run over to the head of the next, with no new headline.
import ./columns { Columns }
import ./page { Block, Page }

// If this block is at the head of its column, returns the foot of the column across the gutter.
pub fn source_of(page: Page, columns: Columns, at: Size) -> Size? {
  gutter = try columns.gutters[at]
  source = try gutter.feet.max_by(foot => page.blocks[foot].x.end)
  foot = page.blocks[source]
  head = page.blocks[at]
  crossings = gutter_crossings(page, foot, head)

  is_at_head = columns.text_over[at].all(upper => {
    crossings.any(y => page.blocks[upper].y.middle() <= y <= head.y.middle())
  })

  is_open = not is_walled_off(page, foot, head) and not is_ruled_off(page, foot, head, crossings)
  if is_at_head and is_open and foot.x.is_near(head.x) { source } else { none }
}

// The heights at which text or a divider spans both columns, and so ends the gutter between them.
fn gutter_crossings(page: Page, foot: Block, head: Block) -> List<Int> {
  text =
    page.find_all(block => block.kind.is_text and block.x.meets(foot.x) and block.x.meets(head.x))
  rules = page.dividers.filter(divider => {
    divider.direction is :horizontal
      and divider.runs_alongside(foot)
      and divider.runs_alongside(head)
  })

  text.map(at => page.blocks[at].y.middle()) + rules.map(rule => rule.level_at(head))
}

// The foot and the head may be far apart, and a scanner may break one line into pieces. So it's
// enough for a boundary in the gutter to run alongside either of them.
fn is_walled_off(page: Page, foot: Block, head: Block) -> Bool {
  page.dividers.any(divider => {
    divider.is_boundary
      and divider.direction is :vertical
      and (divider.runs_alongside(foot) or divider.runs_alongside(head))
      and divider.comes_after(foot) != divider.comes_after(head)
  })
}

// A boundary under the foot alone ends its story. One under both columns only ends the gutter.
fn is_ruled_off(page: Page, foot: Block, head: Block, crossings: [Int]) -> Bool {
  page.dividers.any(divider => {
    divider.is_boundary
      and divider.direction is :horizontal
      and divider.runs_alongside(foot)
      and not divider.runs_alongside(head)
      and divider.comes_after(foot)
      and not crossings.any(y => foot.y.middle() < y < divider.level_at(foot))
  })
}
