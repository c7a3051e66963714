import ./sketches { flags, read_aloud }

test "the story beside the head is a rival, even if only its picture is level with it" {
  drawing = """
    AA 11
    aa 11
    22 bb
    == ==
    BB CC
    cc dd
    """
  expect flags(drawing) == "b:rival(AB)"
}

test "run-over text is in doubt between two stories, whatever of the upper is beside it" {
  beside = each(["aa", "aa"], ["22", "aa"], ["22", "22"], ["22", "**"], ["22", "BB"])
  drawing = """
    AA 11
    aa 11
    {beside[0]} bb
    {beside[1]} bb
    BB CC
    cc dd
    """
  expect flags(drawing).words().has("b:rival(AB)")
}

test "the story beside the first block is a rival, even if it starts below the text's top" {
  drawing = """
       cc
    AA cc
    aa cc
    BB cc
    bb cc
    """
  expect flags(drawing) == "c:rival(AB)"
}

test "and it takes the text, if a boundary keeps that out of the story at the foot" {
  drawing = """
    AAAAA cc
    aaaaa cc
    BB    cc
    BB#   cc
    bbbbb cc
    """
  expect read_aloud(drawing) == "Aac Bb"
}

test "a picture that's level with run-over text is a rival for whichever story it's in" {
  drawing = """
    AA 11 cc
    aa 11 cc
    BBBBB cc
    bb dd cc
    """
  expect flags(drawing, each("", "1>A")) == "c:rival(AB)"
  expect flags(drawing, "1>B") == ""
  expect flags(drawing, "1!") == "c:rival(B1)"
  expect flags(drawing, each("c>A", "c>B")) == ""
}

test "a story isn't level with run-over text past an empty column, or if it starts lower" {
  expect flags("AA    cc\naa    dd\nBBBBB dd\nbb ee dd") == ""
  expect flags("      cc\nAAAAA dd\naa ff dd\nBBBBB dd\nbb ee dd") == ""
}

test "text that's cut off from the story that runs over doesn't go to the one that's level" {
  drawing = """
    AA 11 cc
    aa 11 cc
    BB    cc
    BB#   cc
    bbbbb cc
    """
  expect read_aloud(drawing) == "Aa1 Bb c"
  expect flags(drawing) == "c:cut_off(B)"
}
