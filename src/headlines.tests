import ./sketches { flags, read_aloud }

test "stacked headlines open one article" {
  expect read_aloud("AAAAA\n BBB\n BBB\n-----\nCCCCC\naa bb") == "ABCab"
  expect read_aloud("AAAAA\nBB bb\naa bb") == "ABab"
  expect flags("AAAAA\nBB bb\naa bb") == ""
}

test "stories side by side under a banner stay apart" {
  expect read_aloud("AAAAA\nBB CC\nbb cc") == "A Bb Cc"
  expect read_aloud("AAAAA\naa BB\naa bb") == "Aa Bb"
}

test "a boundary, a picture or a wide space keeps stacked headlines apart" {
  expect read_aloud("AA\nAA\n==\nBB\nbb") == "A Bb"
  expect read_aloud("AA\nAA\n11\nBB\nbb") == "A1 Bb"
  expect read_aloud("AA\n\n\nBB\nbb") == "A Bb"
}
