import ./sketches { flags, read_aloud }

test "a story runs over from column to column" {
  drawing = """
    AA|bb|cc
    aa|bb|==
    aa|bb|BB
    aa|bb|dd
    """
  expect read_aloud(drawing) == "Aabc Bd"
  expect flags(drawing) == ""
}

test "the story at the foot of a column runs over, and the one beside the head is a rival" {
  drawing = """
    AA cc
    aa cc
    BB CC
    bb dd
    """
  expect read_aloud(drawing) == "Aa Bbc Cd"
  expect flags(drawing) == "c:rival(AB)"
}

test "the foot is where the gutter ends" {
  expect read_aloud("AA bb\naa bb\nBBBBB\ncc dd\n==") == "Aab Bcd"
  expect read_aloud("AA bb\naa bb\n=====\nBB dd\ncc dd") == "Aab Bcd"
}

test "a story doesn't run over a boundary, or even a piece of one" {
  expect read_aloud("AA#bb\naa#bb") == "Aa b"
  expect read_aloud("AA bb\naa\naa#") == "Aa b"
}

test "a story that's been closed off doesn't run over" {
  expect read_aloud("AA bb\naa bb\n== bb") == "Aa b"
}

test "a story doesn't run into the middle of a column, or over an empty one" {
  expect read_aloud("AA BB\naa bb\naa ==\naa cc") == "Aa Bb c"
  expect read_aloud("AA    bb\naa    bb") == "Aa b"
}

test "columns that a boundary cuts off from their headline stay together" {
  drawing = "AAAAAAAA\naa#bb cc"
  expect read_aloud(drawing) == "Aa bc"
  expect flags(drawing) == "b:cut_off(A)"
}

test "a piece of boundary that's beside only the head stops a story too" {
  expect read_aloud("AA bb\naa bb\n  #bb") == "Aa b"
}

test "a story isn't closed off by a plain divider, or by a boundary over it" {
  expect read_aloud("AA bb\naa bb\n-- bb") == "Aab"
  expect read_aloud("AA cc\naa cc\n== cc\nBB cc\nbb cc") == "Aa Bbc"
}

test "a story whose last line is short is still closed off, and still runs over" {
  expect read_aloud("AAAAAAAA cccccccc\naaaaaaaa cccccccc\nbb\n   ==") == "Aab c"
  expect read_aloud("AAAAAAAA cc\naaaaaaaa dddddddd\nbb       dddddddd") == "Aabcd"
}

// A line of text, or of a boundary, anywhere in a column that's eight characters wide.
fn any_line(mark: Str) -> Text {
  each("XXXXXXXX", "XX      ", "   XX   ", "      XX").replace("X", mark)
}

test "a story runs over unless it's closed off, whatever the lengths of its lines" {
  is_closed_off = each(false, true)
  drawing = """
    AAAAAAAA {any_line("d")}
    aaaaaaaa eeeeeeee
    {any_line("b")} eeeeeeee
    {any_line("c")} eeeeeeee
    {if is_closed_off { any_line("=") } else { "" }}
    """
  articles = read_aloud(drawing).words().list()
  expect articles.map(article => article.size) == if is_closed_off { [4, 2] } else { [6] }
  expect flags(drawing) == if is_closed_off { "d:no_headline()" } else { "" }
}

test "a column isn't as wide as a headline that spans two" {
  expect read_aloud("AAAAA    dd\naa bb    dd\n   cc    dd") == "Aabc d"
}

test "a story doesn't run over past a column that's all picture" {
  drawing = "AA 11 bb\naa 11 bb"
  expect read_aloud(drawing) == "Aa1 b"
  expect flags(drawing) == "b:no_headline()"
}
