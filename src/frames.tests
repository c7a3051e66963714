import ./sketches { flags, read_aloud }

test "columns run on past a divider over a picture, under it or under its caption" {
  between = each("-----\n11111", "11111\n-----", "-----\n-----\n11111", "11111\n*****\n-----")
  drawing = "AAAAA\naa cc\n{between}\nbb dd"
  expect read_aloud(drawing).starts_with("Aabcd1")
  expect flags(drawing) == ""
}

test "other plain dividers still end gutters" {
  expect read_aloud("AAAAA\naa bb\n-----\n11\ncc dd") == "Aabcd1"
  expect read_aloud("AAAAA\naa bb\n-----\n11 22\ncc dd") == "Aabcd12"
  expect read_aloud("AAAAA\naa bb\n-----\n*****\ncc dd") == "Aabcd*"
  expect read_aloud("AAAAA\naa bb\n-----\ncc\n11111\ndd ee") == "Aabcde1"
  expect read_aloud("AAAAA\naa cc\n-----\n11111\nbb dd\n-----\nee ff") == "Aabcdef1"
}

test "a divider that's wider than its picture ends the gutters that the picture doesn't span" {
  expect read_aloud("AAAAAAAA\naa bb dd\n--------\n   11111\ncc ee ff") == "Aabcedf1"
  expect read_aloud("AAAAAAAA\naa bb cc\n--------\n   11111\ndd") == "Aabcd1"
  expect read_aloud("AAAAA cc\naa bb cc\n--------\n   11111\ndd") == "Aabcd1"
}

test "text beside the picture isn't between it and the divider" {
  expect read_aloud("AAAAAAAA\naa cc ee\n----- ee\n      ff\n11111 gg\nbb dd gg") == "Aabcdefg1"
}

test "a picture across part of a column carries its short lines too" {
  drawing = """
    AAAAAAAAA
    aaaa dddd
    ---------
      11111
    bbbb eeee
    cc   eeee
    """
  expect read_aloud(drawing) == "Aabcde1"
}

test "the stories under a frame don't hold up the columns over it" {
  drawing = """
    AAAAAAAA
    aa bb cc
       11111
    --------
    dd BB CC
    dd ee ff
    """
  expect read_aloud(drawing) == "Aabcd1 Be Cf"
}

test "text with no headline runs on past a frame too" {
  expect read_aloud("aa cc\n-----\n11111\nbb dd") == "abcd1"
  expect read_aloud("   bb\n-----\n11111\naa cc", "b! a>b") == "abc1"
}
