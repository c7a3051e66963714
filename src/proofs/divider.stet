// Why a divider that doesn't slope can only cross a line between that line's ends.
part of divider

proof fn crosses_between_the_ends(line: Divider, other: Divider) {
  (a, b, c, d) = (line.ends().0, line.ends().1, other.ends().0, other.ends().1)
  claim if other.start_level == other.end_level
      and line.side_of(c, 0) * line.side_of(d, 0) < 0
      and other.side_of(a, 0) * other.side_of(b, 0) <= 0 {
    other.passes_between(a, b)
  }

  if other.start_level == other.end_level and other.side_of(a, 0) * other.side_of(b, 0) <= 0 {
    (from, to) = if other.direction is :horizontal { (a.y, b.y) } else { (a.x, b.x) }
    prove other.side_of(a, 0) == (from - other.start_level).sign()
    prove other.side_of(b, 0) == (to - other.start_level).sign()
    is_on_a_side(line, c)
    is_on_a_side(line, d)
  }
}

// The side of a point that's straight out from an edge of the rectangle around the line.
proof fn is_on_a_side(line: Divider, point: Point) {
  along = if line.direction is :horizontal { point.x } else { point.y }
  level = if line.direction is :horizontal { point.y } else { point.x }
  (low, high) = (min(line.start_level, line.end_level), max(line.start_level, line.end_level))
  (side, is_rising) = (line.side_of(point, 0), line.start_level <= line.end_level)
  claim if line.extent.start <= along <= line.extent.end {
    (if level <= low { side <= 0 }) and if high <= level { side >= 0 }
  }

  claim if low <= level <= high and along <= line.extent.start {
    if is_rising { side >= 0 } else { side <= 0 }
  }

  claim if low <= level <= high and line.extent.end <= along {
    if is_rising { side <= 0 } else { side >= 0 }
  }

  (rise, length) = (line.end_level - line.start_level, line.extent.end - line.extent.start)
  (height, distance) = (level - line.start_level, along - line.extent.start)
  prove line.offset_of(point) == height * length - rise * distance
}
