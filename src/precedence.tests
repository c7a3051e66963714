import ./sketches { ids, sketch }

fn order_of(drawing: Str) -> Text {
  page = sketch(drawing)
  ids(page, column_order(page, Columns.find(page)))
}

test "reads down each column, even if the paragraphs line up in rows" {
  drawing = """
    AAAAAAAA
    aa cc ee
    bb dd ff
    """
  expect order_of(drawing) == "Aabcdef"
}

test "reads the left column first, even if it starts below the next one's foot" {
  expect order_of("   bb\naa") == "ab"
}

test "finishes the columns above a wide headline before it goes below" {
  drawing = """
    aa bb ee
    BBBBB ee
    cc dd ff
    """
  expect order_of(drawing) == "abBcdef"
}

expect order_of("aa bb\n-----\ncc dd") == "abcd"

test "a cycle is broken at a gutter" {
  graph = Graph(text_over: [[], [0], [1]], gutters: [Gutter { x: 0, feet: [2] }, none, none])
  expect graph.order() == [0, 1, 2]
}

// c is under b, which is under a. But c shares too little with the two of them to end a's gutter.
test "a cycle doesn't mix the columns beside it" {
  drawing = """
    AAAAAAAAAAAAAAAAAAAAAAAA
                       dd ff
                       ee gg
              aaaaaaaa
            bbb
    ccccccccc
    """
  expect order_of(drawing) == "Aabcdefg"
}
