import ./sketches { flags, read_aloud }

const divided_stack = """
  AAAAAAA
  BBB ===
  CCCCCCC
  aaaaaaa
  """

test "a boundary keeps a subheading from a headline that's further up its stack" {
  expect read_aloud(divided_stack, each("", "A!")) == "AB Ca"
  expect read_aloud(divided_stack.replace("=", "-")) == "ABCa"
}

test "a headline that starts isn't a subheading, and keeps its own" {
  drawing = "AA\nBB\nCC\naa"
  expect read_aloud(drawing, "A!") == "ABCa"
  expect read_aloud(drawing, "B!") == "A BCa"
  expect read_aloud(drawing, "B! C!") == "A B Ca"
}

test "a masthead doesn't reach the story of a headline that starts under it" {
  drawing = """
    AAAA
    BBBB
    aaaa bbbb
    """
  expect read_aloud(drawing, "B!") == "A Bab"
  expect flags(drawing, "B!") == ""
}

test "text that starts takes the text under it, and the column that it runs over to" {
  drawing = """
    AAAAA
    aaaaa
    -----
    bb dd
    cc dd
    """
  expect read_aloud(drawing, "b!") == "Aad bc"
  expect read_aloud("aa dd\nbb dd\ncc dd", "b!") == "a bcd"
}

test "a picture that starts takes its caption, and not the text that runs past it" {
  expect read_aloud("AA\naa\n11\n**\nbb", "1!") == "Aab 1*"
  expect flags("AA\naa\n11\n**\nbb", "1!") == ""
}

test "a block that starts isn't flagged over its owner, and passes on no doubt" {
  drawing = each(
    "AAA BBB\n xxxxx\n yyyyy",    // tie
    "AAA BBB\n  xxxxx\n  yyyyy",  // rival
    "AAAAA\naa#xx\naa#yy",        // cut_off
    "AA\naa\n==\nxx\nyy",         // no_headline
  )

  expect flags(drawing).starts_with("x:")
  expect flags(drawing, "x!") == ""
  expect read_aloud(drawing, "x!").ends_with(" xy")
}

test "a decided block keeps its other flags" {
  expect flags("AAAA BBBB\naaaa#bbbb\naaaaaabbb", "a! b!")
    == "a:on_boundary() a:overlap() b:overlap()"
}
