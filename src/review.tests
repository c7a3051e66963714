import ./sketches { flags, read_aloud }

test "a block that's equally under two headlines is a tie, and so is the block under it" {
  drawing = """
    AAA BBB
     aaaaa
     bbbbb
    """
  expect read_aloud(drawing) == "Aab B"
  expect flags(drawing) == "a:tie(AB) b:tie(AB)"
}

test "the headline that covers more of a block gets it, and the other is a rival" {
  drawing = """
    AAA BBB
      aaaaa
      bbbbb
    """
  expect read_aloud(drawing) == "A Bab"
  expect flags(drawing) == "a:rival(AB) b:rival(AB)"
}

test "of two headlines that cover as much, the nearer gets the block" {
  drawing = """
    AAA
        BBB
    aaaaaaa
    """
  expect read_aloud(drawing) == "A Ba"
  expect flags(drawing) == "a:rival(AB)"
}

test "headlines claim a block through their text" {
  expect flags("AA BB\naa bb\nccccc") == "c:tie(AB)"
}

test "two columns of one article aren't rivals" { expect flags("AAAAA\naa bb\nccccc") == "" }

test "a story boundary settles a tie" {
  drawing = """
    AA BB
    ==
    aaaaa
    """
  expect read_aloud(drawing) == "A Ba"
  expect flags(drawing) == ""
}

test "an article with no headline is flagged where it starts" {
  expect flags("AA\naa\n==\nbb\ncc") == "b:no_headline()"
  expect flags("AAAAA\naa#bb\naa#cc") == "b:cut_off(A)"
}

test "a block that a story boundary runs through is flagged" {
  expect flags("AA\naa\naa\n==\naa") == "a:on_boundary()"
  expect flags("AA\naa\naa\n--\naa") == ""
}

test "body blocks that overlap are flagged, whatever their articles, after their other flags" {
  drawing = """
    AAAA BBBB
    aaaa#bbbb
    aaaaaabbb
    """
  expect read_aloud(drawing) == "Aa B b"
  expect flags(drawing) == "a:rival(AB) a:on_boundary() a:overlap() b:no_headline() b:overlap()"
}

test "it's enough to share a third of the shorter block's height" {
  expect flags("AAAA\naaaa\naaaa\naabb\naaaa\naaaa") == "a:overlap() b:overlap()"
}

test "text that overlaps a headline, a picture or a caption isn't flagged" {
  mark = each("B", "1", "*")
  expect flags("AAAA\naaaa\naa{mark}{mark}\naaaa") == ""
}
