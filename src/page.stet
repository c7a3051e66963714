// A scanned page, as the rest of the program sees it.
import json { Json }
import ./divider { Divider }
import ./geometry { Span }

pub table Kind | is_text: Bool {
  headline     | true
  body         | true
  picture      | false
  caption      | false  // It goes with its picture, and isn't part of the running text.
}

pub Kind is Json

pub data Block { id: Text, kind: Kind, x: Span, y: Span }

pub fn Block.is_above(self, other: Block) -> Bool { @y.is_before(other.y) }

// Other modules refer to a block by its index in `blocks`. They're sorted from the top of the page
// down, so of two blocks in one column, the upper has the lower index.
pub type Page { pub readonly blocks: List<Block>, pub readonly dividers: List<Divider> }

pub fn Page.new(take blocks: List<Block>, take dividers: List<Divider>) -> Page {
  // The id settles ties, so that the order of the input can't affect the result.
  blocks.sort_by(block => (block.y.start, Int(block.kind), block.x.start, block.id[..]))
  Page { blocks, dividers }
}

pub fn Page.has_boundary_between(self, a: Block, b: Block) -> Bool {
  @dividers.any(divider => divider.is_boundary and divider.separates(a, b))
}
