// Finds the blocks that are next to a block, nearest first. Each search looks only at the kinds
// that `counts` accepts, and sees through the others.
import ./geometry { Span }
import ./page { Block, Kind, Page }

pub type Side = left | right

pub fn directly_over(page: Page, at: Size, counts: fn(Kind) -> Bool) -> List<Size> {
  unhidden(
    page,
    in_column_of(page, at, counts).filter(other => other < at).reversed(),
    block => block.x,
  )
}

pub fn directly_under(page: Page, at: Size, counts: fn(Kind) -> Bool) -> List<Size> {
  unhidden(page, in_column_of(page, at, counts).filter(other => other > at), block => block.x)
}

pub fn directly_beside(page: Page, at: Size, side: Side, counts: fn(Kind) -> Bool) -> List<Size> {
  block = page.blocks[at]
  level = page.find_all(other => {
    counts(other.kind)
      and other.y.meets(block.y)
      and (if side is :left { other.x.is_before(block.x) } else { block.x.is_before(other.x) })
      and other.x.is_near(block.x)
  })

  unhidden(page, level.sorted_by(other => page.blocks[other].x.gap(block.x)), other => other.y)
}

fn in_column_of(page: Page, at: Size, counts: fn(Kind) -> Bool) -> List<Size> {
  page.find_all(other => counts(other.kind) and other.x.meets(page.blocks[at].x))
}

// Leaves out each block that's behind a nearer one.
fn unhidden(page: Page, nearest_first: [Size], face: fn(Block) -> Span) -> List<Size> {
  var visible = List<Size>()
  for position, at in nearest_first {
    cover = nearest_first[..position].find_last_where(nearer => {
      face(page.blocks[nearer]).meets(face(page.blocks[at]))
    })

    if cover is none { visible.push(at) }
  }

  visible
}
