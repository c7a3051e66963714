import ./sketches { flags, read_aloud }

test "each column runs on past a picture, which is read after the text" {
  drawing = """
    AAAAAAAA
    aa cc ee
    11111 ee
    ***** ff
    bb dd ff
    """
  expect read_aloud(drawing) == "Aabcdef1*"
  expect flags(drawing) == ""
}

test "text may wrap around a picture, so that their rectangles overlap" {
  drawing = """
    AAAAAAAAA
    aaaa cccc
    aa 111 cc
    bb 111 dd
    bb *** dd
    bbbb dddd
    """
  expect read_aloud(drawing) == "Aabcd1*"
}

test "each caption is read right after its picture, wherever it's printed" {
  expect read_aloud("AAAAA\n11 22\n** ++") == "A1*2+"
  expect read_aloud("AAAAA\n** ++\n11 22") == "A1*2+"
  expect read_aloud("AAAAA\n** 11\naaaaa\n22 ++") == "Aa1*2+"
  expect read_aloud("AAAAA\n11 22\n** ++\n~~") == "A1*~2+"
  expect read_aloud("AAAAA\n11 **\n11\n22 ++\n22") == "A1*2+"
}

test "a picture between two stories is flagged, and doesn't mix their text" {
  drawing = """
    AA BB
    aa cc
    11111
    **
    bb dd
    """
  expect read_aloud(drawing) == "Aab1* Bcd"
  expect flags(drawing) == "1:tie(AB) *:tie(AB)"
}

test "a caption with no picture stays in its column's story" {
  expect read_aloud("AA\n11\nBB\naa\n**") == "A1 Ba*"
}

expect read_aloud("AA\n11\n==\n**") == "A1 *"
