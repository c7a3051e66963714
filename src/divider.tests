import ./sketches { index_of, sketch }

fn divides_a_from_b(drawing: Str) -> Bool {
  page = sketch(drawing)
  page.has_boundary_between(page.blocks[index_of(page, "a")], page.blocks[index_of(page, "b")])
}

test "a story boundary divides the blocks on its two sides, and a plain divider doesn't" {
  expect divides_a_from_b(each("a#b", "a\n=\nb", "b#a", "a#\n #b"))
  expect not divides_a_from_b(each("a|b", "a\n-\nb", "ab#", "=\na\nb"))
}

test "a boundary divides nothing beyond its ends" {
  expect not divides_a_from_b(each("a\n  ==\nb", "a b\na#"))
}

fn square(x: Coordinate, y: Coordinate) -> Block {
  Block {
    id: "",
    kind: :body,
    x: Span { start: x, end: x + 20 },
    y: Span { start: y, end: y + 20 },
  }
}

fn boundary(a: Point, b: Point) -> Divider {
  Divider.between(a, b, true) else panic("the ends differ")
}

test "a sloping divider is judged where it passes each block" {
  sloping = boundary(Point { x: 1000, y: 200 }, Point { x: 0, y: 100 })
  expect sloping.separates(square(0, 140), square(980, 140))
  expect not sloping.separates(square(0, 70), square(980, 170))
}

test "the longest divider doesn't overflow" {
  far = 2_147_483_647
  diagonal = boundary(Point { x: 0, y: 0 }, Point { x: far, y: far })
  expect diagonal.separates(square(0, far), square(far - 10, 0))
}

test "a boundary has to run alongside a tenth of each block, and goes by their middles" {
  divider = boundary(Point { x: 100, y: 50 }, Point { x: 200, y: 50 })
  expect divider.separates(square(each(82, 198), 39), square(150, 40))
  expect not divider.separates(square(each(81, 199), 39), square(150, 40))
  expect not divider.separates(square(100, 0), square(150, 39))
  expect not divider.separates(square(100, 40), square(150, 90))
}
