// A scanned page, as the rest of the program sees it.
import json { Json }
import ./divider { Divider }
import ./geometry { Span }
import ./layout { is_divided }

// `is_text` means the running text, which a caption isn't part of. An article is read in order of
// `stage`.
pub table Kind | is_text: Bool | stage: Int {
  headline     | true          | 0
  body         | true          | 1
  picture      | false         | 2
  caption      | false         | 2
}

pub Kind is Json

pub data Block { id: Text, kind: Kind, x: Span, y: Span }

pub fn Block.is_above(self, other: Block) -> Bool { @y.is_before(other.y) }

pub fn Block.distance_to(self, other: Block) -> Int { @x.gap(other.x) + @y.gap(other.y) }

// What a reviewer has said about a block's article.
pub type Decision = starts | goes_with(Size)

// Other modules refer to a block by its index in `blocks`. They're sorted from the top of the page
// down, so of two blocks in one column, the upper has the lower index.
// `slack` is how far apart two equal distances may measure, if the page has been straightened.
pub type Page {
  pub readonly blocks: List<Block>,
  pub readonly dividers: List<Divider>,
  pub readonly slack: Size,
  pub readonly decisions: Map<Size, Decision>,
}
  claim every lower in 0..@blocks.size {
    every upper in 0..lower { @blocks[upper].y.start <= @blocks[lower].y.start }
  }

pub fn Page.new(take blocks: List<Block>, take dividers: List<Divider>, slack: Size = 0) -> Page {
  claim is_permutation(result.blocks, old blocks)
  claim result.dividers == old dividers and result.slack == slack

  // The id settles ties, so that the order of the input can't affect the result.
  blocks.sort_by(block => (block.y.start, Int(block.kind), block.x.start, block.id[..]))
  Page { blocks, dividers, slack, decisions: Map() }
}

pub fn Page.with_dividers(self, take dividers: List<Divider>) -> Page { Page { ..self, dividers } }

pub fn Page.with_decisions(self, take decisions: Map<Size, Decision>) -> Page {
  Page { ..self, decisions }
}

pub fn Page.is_decided(self, at: Size) -> Bool { @decisions.has(at) }

// Compare distances by these wherever a printer would make them equal, so that rounding can't
// decide.
pub fn Page.exceeds(self, distance: Int, other: Int) -> Bool { distance - other > @slack }

pub fn Page.is_about(self, distance: Int, other: Int) -> Bool { (distance - other).abs() <= @slack }

pub fn Page.has_boundary_between(self, a: Block, b: Block) -> Bool {
  @dividers.any(divider => divider.is_boundary and divider.separates(a, b))
}

// Those of `others` that no story boundary separates from this block.
pub fn Page.undivided_from(self, at: Size, others: [Size]) -> List<Size> {
  claim every other: Size {
    result.has(other) == (others.has(other) and not is_divided(self, other, at))
  }

  others.filter(other => not @has_boundary_between(@blocks[at], @blocks[other]))
}

pub fn Page.may_join(self, members: [Size], at: Size) -> Bool {
  claim result == every member in members { not is_divided(self, member, at) }

  block = @blocks[at]
  not @dividers.any(divider => {
    divider.is_boundary
      and divider.runs_alongside(block)
      and members.any(member => divider.separates(@blocks[member], block))
  })
}

pub fn Page.find_all(self, is_wanted: fn(Block) -> Bool) -> List<Size> {
  claim every at in result { at < @blocks.size and is_wanted(@blocks[at]) }
  claim every at, block in @blocks {
    if is_wanted(block) { result.has(at) }
  }

  claim every later in 0..result.size {
    every earlier in 0..later { result[earlier] < result[later] }
  }

  var found = List<Size>()
  for at, block in @blocks {
    if is_wanted(block) { found.push(at) }
  }

  found
}
