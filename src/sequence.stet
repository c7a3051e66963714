// An order of blocks that can say where each one comes, so that other lists can be sorted by it.
pub type Sequence { positions: Map<Size, Size> }

pub fn Sequence.new(order: [Size]) -> Sequence {
  claim result.is_made_from(order)

  var positions = Map<Size, Size>()
  for position, block in order { positions[block] = position }
  Sequence { positions }
}

pub fn Sequence.position_of(self, block: Size) -> Size {
  @positions.get(block) else panic("the block is in the sequence")
}

pub spec fn Sequence.is_made_from(self, order: [Size]) -> Bool {
  every block in order {
    @positions.get(block) is some(position) and order.get(position) == block
  }
}

pub spec fn Sequence.has_in_order(self, first: Size, second: Size) -> Bool {
  @positions.get(first) is some(earlier)
    and @positions.get(second) is some(later)
    and earlier < later
}

expect [0, 4, 7].map(block => Sequence([7, 0, 4]).position_of(block)) == [1, 2, 0]
