import ./sketches { flags, read_aloud }

test "an opening line is no taller than the article's tallest headline" {
  expect read_aloud("AAAAA\n   aa\n   aa\nbb cc") == "Abac"
  expect read_aloud("AAAAA\nBBBBB\nBBBBB\n   aa\n   aa\nbb cc") == "ABabc"
  expect read_aloud("AAAAA BB\n   aa BB\n   aa dd\nbb cc dd") == "Abac Bd"
}

test "two lines side by side are read in their columns" {
  expect read_aloud("AAAAA\naa cc\nbb dd") == "Aabcd"
}

test "a line isn't an opening line if a figure shares its row" {
  figure = each("1", "*")
  expect read_aloud("AAAAA\n{figure.repeat(2)} bb\naa cc") == "Aabc{figure}"
}

test "nor if another article's block does, within this one's width" {
  drawing = """
    AAAAAAAA
          ==
       bb dd
    aa cc dd
    """
  expect read_aloud(drawing) == "Aabc d"
}

test "an article is as wide as all its blocks, though its headline is short" {
  expect read_aloud("AAAAA\n   bb dd\naa cc dd") == "Aabcd"
}

test "the opening lines stop at the first block that isn't one" {
  drawing = """
    AAAAA
       aa
    bbbbb
    bbbbb
       dd
    cc
    """
  expect read_aloud(drawing) == "Aabcd"
}

test "an article with no headline has no opening lines" {
  expect read_aloud("aaaaa\n   cc\nbb dd") == "abcd"
}

test "an opening line keeps its owner and its flag" {
  drawing = """
    AAAAAA BB
       aaaaa
    bb
    """
  expect read_aloud(drawing) == "Aab B"
  expect flags(drawing) == "a:rival(AB)"
}
