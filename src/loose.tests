import ./sketches { flags, read_aloud }

fn joined(drawing: Str, decisions: Str = "") -> Text {
  read_aloud(drawing, decisions, joins_loose: true)
}

fn joined_flags(drawing: Str, decisions: Str = "") -> Text {
  flags(drawing, decisions, joins_loose: true)
}

test "a loose block takes its text and pictures along, and only it is flagged" {
  drawing = """
    AA    bb dd
    aa    11 dd
    aa    ** dd
    aa    cc dd
    """
  expect read_aloud(drawing) == "Aa bcd1*"
  expect joined(drawing) == "Aabcd1*"
  expect joined_flags(drawing) == "b:no_headline()"
}

test "a headline on the left is before a block at any height" {
  expect joined("AA    cc\naa\nBB\nbb") == "Aa Bbc"
  expect joined("AA\naa\nBB\nbb\n      cc") == "Aa Bbc"
}

test "a headline on the right isn't, and nor is one in its column that's no higher" {
  expect joined("      AA\n      aa\nbb") == "Aa b"
  expect joined("  bb\nAAAA\naaaa") == "Aa b"
}

test "a subheading can put its article before a block" {
  drawing = """
          aa
    AAAAAAAA
    BB
    """
  expect read_aloud(drawing) == "AB a"
  expect joined(drawing) == "ABa"
}

test "pictures and captions that nothing claims stay as they are" {
  mark = each("1", "*")
  expect joined("AA\naa\n      {mark}{mark}") == "Aa {mark}"
}

test "a decided block isn't loose, and an article with no headline isn't joined" {
  expect joined("AA    bb    cc\naa", "b!") == "Aac b"
  expect joined("AA    bb    cc\naa", "c! b>c") == "Aa bc"
  expect joined("aa    bb") == "a b"
}

test "a loose block stays out of a story that a boundary divides from it" {
  drawing = each(
    "AA  # bb\naa  # bb",          // across an empty column
    "AA\naa\n==\nbb",              // under a boxed story
    "AAAAA\naa#bb",                // cut off from its headline
    "AA BB\naa bb\naa ==\naa cc",  // with an earlier story that isn't divided from it
  )

  expect joined(drawing) == read_aloud(drawing)
  expect joined_flags(drawing) == flags(drawing)
}

test "a plain divider doesn't keep it out, or a boundary that isn't alongside both" {
  expect joined("AA  | bb\naa  | bb") == "Aab"
  expect joined("AA bb\naa bb\n== bb") == "Aab"
  expect joined("AA bb\naa\naa#") == "Aab"
}

test "a loose block doesn't push out the story's own text or picture, which is placed later" {
  boxed_corner = """
    AA    bb
    aa    ==
    cccccccc
    """
  under_a_picture = """
    AA 11111
    aa *****
    aa =====
    aa    bb
    """
  expect joined(boxed_corner) == "Aac b"
  expect joined(under_a_picture) == "Aa1* b"
  expect joined_flags(each(boxed_corner, under_a_picture)) == "b:no_headline()"
}

test "a decided block keeps out a loose one that's read first" {
  expect joined("AA\naa\n      bb#cc", "c>A") == "Aac b"
}

test "of two loose blocks that a boundary divides, only the first joins" {
  expect joined("AA\naa\n      bb#cc") == "Aab c"
}

test "text that a boundary keeps from following a loose block is cut off" {
  drawing = """
    AA    bb
    aa    bb
    aa  # cc
    """
  expect joined(drawing) == "Aab c"
  expect joined_flags(drawing) == "b:no_headline() c:cut_off(A)"
}

test "text that does follow keeps out a later block that a boundary divides from it" {
  drawing = """
    AA    bb
    aa    bb
    11  # cc
    """
  expect joined(drawing) == "Aabc 1"
  expect joined_flags(drawing) == "b:no_headline() 1:cut_off(A)"
}

test "text that's cut off from one story may join a later one, and keeps that flag" {
  drawing = """
    AAAAAAAAAAA
    aa BB
    aa bb
    aa
    aa#      cc
    """
  expect read_aloud(drawing) == "Aa Bb c"
  expect joined(drawing) == "Aa Bbc"
  expect joined_flags(drawing) == "c:cut_off(A)"
}

test "text that's cut off from a headline that it overlaps isn't read before that headline" {
  drawing = """
    AA    BBBcB
          bb#cc
    """
  expect flags(drawing) == "c:cut_off(B)"
  expect joined(drawing) == "A Bb c"
}

test "a loose block is still flagged if it follows other loose text into a story" {
  drawing = """
    AA    bbbbb
    aa    bbbbb
    ==    bbbbb
    cccccccc#dd
    """
  expect read_aloud(drawing) == "Aa bc d"
  expect flags(drawing) == "b:no_headline() d:cut_off(b)"
  expect joined(drawing) == "Aabd c"
  expect joined_flags(drawing) == "b:no_headline() c:cut_off(A) d:no_headline()"
}
