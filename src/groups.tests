import ./sketches { flags, read_aloud }

const divided_stack = """
  AAAAAAA
  BBB ===
  CCCCCCC
  aaaaaaa
  """

test "a boundary keeps a subheading from a headline that's further up its stack" {
  expect read_aloud(divided_stack, each("", "A!")) == "AB Ca"
  expect read_aloud(divided_stack.replace("=", "-")) == "ABCa"
}

test "a headline that starts isn't a subheading, and keeps its own" {
  drawing = "AA\nBB\nCC\naa"
  expect read_aloud(drawing, "A!") == "ABCa"
  expect read_aloud(drawing, "B!") == "A BCa"
  expect read_aloud(drawing, "B! C!") == "A B Ca"
}

test "a masthead doesn't reach the story of a headline that starts under it" {
  drawing = """
    AAAA
    BBBB
    aaaa bbbb
    """
  expect read_aloud(drawing, "B!") == "A Bab"
  expect flags(drawing, "B!") == ""
}

test "text that starts takes the text under it, and the column that it runs over to" {
  drawing = """
    AAAAA
    aaaaa
    -----
    bb dd
    cc dd
    """
  expect read_aloud(drawing, "b!") == "Aad bc"
  expect read_aloud("aa dd\nbb dd\ncc dd", "b!") == "a bcd"
}

test "a picture that starts takes its caption, and not the text that runs past it" {
  expect read_aloud("AA\naa\n11\n**\nbb", "1!") == "Aab 1*"
  expect flags("AA\naa\n11\n**\nbb", "1!") == ""
}

test "a block that starts isn't flagged over its owner, and passes on no doubt" {
  drawing = each(
    "AAA BBB\n xxxxx\n yyyyy",    // tie
    "AAA BBB\n  xxxxx\n  yyyyy",  // rival
    "AAAAA\naa#xx\naa#yy",        // cut_off
    "AA\naa\n==\nxx\nyy",         // no_headline
  )

  expect flags(drawing).starts_with("x:")
  expect flags(drawing, "x!") == ""
  expect read_aloud(drawing, "x!").ends_with(" xy")
}

test "a decided block keeps its other flags" {
  expect flags("AAAA BBBB\naaaa#bbbb\naaaaaabbb", "a! b!")
    == "a:on_boundary() a:overlap() b:overlap()"
}

test "a decision moves a run of text, to an earlier article or a later one" {
  drawing = "AAA BBB\n aaaaa\n bbbbb"
  expect read_aloud(drawing, "a>A") == "Aab B"
  expect read_aloud(drawing, "a>B") == "A Bab"
  expect flags(drawing, each("a>A", "a>B")) == ""
}

test "other blocks keep their own doubts, and their better claims" {
  expect flags("AAA BBB\n aaaaa\n bbbbb", "b>B") == "a:tie(AB)"
  drawing = "AAAAAAA BB\naaaa bb dd\nccccccc dd"
  expect read_aloud(drawing, "b>B") == "Aac Bbd"
  expect flags(drawing, "b>B") == "c:rival(AB)"
}

test "a picture takes its caption to another article" {
  expect read_aloud("AA BB\naa bb\n11 bb\n** bb", "1>B") == "Aa Bb1*"
}

test "a headline takes its subheading and its story, and the first block places the article" {
  drawing = "AA CC DD\nBB cc dd\naa cc dd"
  expect read_aloud(drawing, each("A>D", "D>A", "D>B", "D! A>D")) == "ABDad Cc"
}

test "two headlines that share an article aren't rivals" {
  expect flags(each("AAA BBB\n aaaaa", "AAA BBB\n  aaaaa"), each("A>B", "B>A")) == ""
}

test "a headline may go with its own subheading, or round a ring of them" {
  expect read_aloud("AA\nBB\nCC\naa", each("A>B", "A>C", "B! A>B")) == "ABCa"
  expect read_aloud("AA CC\nBB DD\naa bb", "A>D C>B") == "ABCDab"
}

test "a subheading that goes elsewhere takes all its story, with no doubt" {
  drawing = """
    AAAA      CC
    BBBB      cc
    aaaa bbbb cc
    """
  expect read_aloud(drawing, "B>C") == "A BCabc"
  expect flags(drawing, "B>C") == ""
}

test "a subheading that's decided to stay in its stack still stops at the next story" {
  drawing = """
    AA DD
    BB
    CC
    aa dd
    """
  decisions = each("", "B>A", "C>A", "C>B", "B>A C>A")
  expect read_aloud(drawing, decisions) == "ABCa Dd"
  expect flags(drawing, decisions) == ""
}

test "a block may go with one that's read later, and the article is numbered by the first" {
  expect read_aloud("aa     bb     cc", "c! a>c") == "ac b"
  expect read_aloud("aa     bb     11", "1! a>1") == "a1 b"
  expect read_aloud("aa     bb     cc", "b!") == "a b c"
}

test "pictures that are decided to be an article go by their own rows" {
  drawing = """
          33
       22 33
    11 22
    11 22
    """
  expect read_aloud(drawing, each("1! 2>1", "2! 1>2")).words().has("12")
}

test "a decided block keeps out one that a boundary divides from it, even if that's read first" {
  mark = each("b", "1", "*")
  drawing = "AAAAA\naa#{mark}{mark}"
  expect read_aloud(drawing, "{mark}>A") == "A{mark} a"
  expect flags(drawing, "{mark}>A") == "a:cut_off(A)"
}

test "a boundary can't divide a decided block from a headline of its article, or a decided block" {
  expect read_aloud("AA#BB\naa#bb", "b>A") fails DividedGroup { decided: "b", other: "A" }
  expect read_aloud("AA#BB\naa#bb", "B>A") fails DividedGroup { decided: "B", other: "A" }
  expect read_aloud("AAAAA\naa#bb", "a>A b>A") fails DividedGroup { decided: "a", other: "b" }
  expect read_aloud("aa#bb", "b! a>b") fails DividedGroup { decided: "a", other: "b" }
}

test "nor from a headline that it doesn't name" {
  drawing = "AA cc\nBB#CC\naa#dd"
  expect read_aloud(drawing, "d>A") fails DividedGroup { decided: "d", other: "B" }
  expect read_aloud(drawing, "C>A") fails DividedGroup { decided: "C", other: "B" }
  expect read_aloud("AA#cc\nBB\naa", "c>B") fails DividedGroup { decided: "c", other: "A" }
}

test "a boundary between two undecided subheadings keeps out the one that's read later" {
  expect read_aloud("AA CC\nBB#DD\naa#bb", each("A>C", "C>A")) == "ABCa Db"
}
