import ./sketches { ids, index_of, sketch }

fn over(page: Page, id: Str) -> Text {
  ids(page, Columns.find(page).text_over[index_of(page, id)].sorted())
}

fn feet(page: Page, id: Str) -> Text? {
  Columns.find(page).gutters[index_of(page, id)].map(gutter => ids(page, gutter.feet.sorted()))
}

const two_stories = """
  AAAAAAAA
  aa cc ee
  11111 ee
  bb dd ee
  BBBBB ee
  ff gg ee
  """

test "finds the text directly over a block, looking through pictures" {
  page = sketch(two_stories)
  expect over(page, "A") == ""
  expect over(page, each("a", "c", "e")) == "A"
  expect over(page, "b") == "a"
  expect over(page, "1") == "ac"
  expect over(page, "B") == "bd"
}

test "a gutter runs past a picture, and ends at text that crosses it" {
  page = sketch(two_stories)
  expect feet(page, each("A", "a", "1")) is none
  expect feet(page, each("c", "d")) == "b"
  expect feet(page, "g") == "f"
  expect feet(page, "e") == "fg"
}

test "a divider ends a gutter only if it crosses it" {
  expect feet(sketch("aa cc\n-----\nbb dd"), "c") == "a"
  expect feet(sketch("aa cc\n-- --\nbb dd"), "c") == "b"
}
