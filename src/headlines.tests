import ./sketches { flags, read_aloud }

test "stacked headlines open one article" {
  expect read_aloud("AAAAA\n BBB\n BBB\n-----\nCCCCC\naa bb") == "ABCab"
  expect read_aloud("AAAAA\nBB bb\naa bb") == "ABab"
  expect flags("AAAAA\nBB bb\naa bb") == ""
}

test "stories side by side under a banner stay apart" {
  expect read_aloud("AAAAA\nBB CC\nbb cc") == "A Bb Cc"
  expect read_aloud("AAAAA\naa BB\naa bb") == "Aa Bb"
}

test "a boundary, a picture or a wide space keeps stacked headlines apart" {
  expect read_aloud("AA\nAA\n==\nBB\nbb") == "A Bb"
  expect read_aloud("AA\nAA\n11\nBB\nbb") == "A1 Bb"
  expect read_aloud("AA\n\n\nBB\nbb") == "A Bb"
}

test "a short headline takes the columns under the white space beside it" {
  drawing = """
       AA
    aa bb 11
    aa cc dd
    """
  expect read_aloud(drawing) == "Aabcd1"
  expect flags(drawing) == ""
}

test "the story above that white space is a rival, unless it's been closed off" {
  drawing = """
    AAAAA
    aa bb
    .....
    BB
    cc dd
    """
  expect read_aloud(drawing) == "Aab Bcd"
  expect flags(drawing) == "d:rival(AB)"
  expect flags(drawing.replace(".", "=")) == ""
}

test "a column between two short headlines is a tie, unless a boundary settles it" {
  expect flags("AA    BB\naa bb cc") == "b:tie(AB)"
  expect read_aloud("AA    BB\naa#bb cc") == "Aa Bbc"
}

test "a headline doesn't reach into a column that has a picture beside it" {
  drawing = """
    AA CC
    aa cc
    BB 11
    bb dd
    """
  expect read_aloud(drawing) == "Aa Bb Ccd1"
}

test "the space over a subheading goes by the taller of the two headlines" {
  expect read_aloud(each("AA\nAA\n\nBB\nbb", "AA\n\nBB\nBB\nbb")) == "ABb"
  expect read_aloud("AA\n\nBB\nbb") == "A Bb"
}

test "a short headline doesn't reach past an empty column or another headline" {
  expect read_aloud("AA\naa    bb") == "Aa b"
  expect read_aloud("AA\naa BB cc\naa bb cc") == "Aa Bbc"
}

test "a short headline doesn't reach past a boundary" {
  expect flags(each("AA\naa#bb", "AA#\n  #bb\naa bb")) == "b:no_headline()"
  expect read_aloud("AA\n   ==\naa cc\nBB cc\nbb cc") == "Aa Bbc"
}

test "a short headline keeps its columns if a picture or a byline comes first" {
  above = "AAAAAAAA\naa bb cc\n"
  expect read_aloud(above + "   BB\n11111111\ndd ee ff") == "Aabc Bdef1"
  expect read_aloud(above + "   BB\n   xx\ndd ee ff") == "Aabc Bxdef"
  expect read_aloud(above + "   BB\nxx\ndddddddd") == "Aabc Bxd"
}

// A line of a drawing, or nothing if the block isn't printed.
fn line_of(mark: Str, place: (Int, Int)?) -> Text {
  (start, end) = place else return ""
  "{" ".repeat(start)}{mark.repeat(end - start)}\n"
}

test "a story keeps all its blocks, wherever its headline is and however it opens" {
  start = each(0, 3, 6, 11, 15)
  opening = [
    line_of("B", (start, min(start + each(3, 8), 19))),
    line_of("C", each(none, (start + 1, start + 2))),     // a subheading
    line_of("x", each(none, (0, 4), (8, 11), (15, 19))),  // a byline
    line_of(each("1", "y"), each(none, (0, 19), (0, 9), (5, 14), (10, 19))),
  ]

  above = "AAAAAAAAAAAAAAAAAAA\naaaa bbbb cccc dddd\n" + each("", "===================\n")
  drawing = above + opening.join("") + "eeee ffff gggg hhhh"
  articles = read_aloud(drawing).words().list()
  expect articles.size == 2 and articles[0] == "Aabcd"
}

test "a short headline doesn't reach text that starts far down, or beside the next story" {
  expect flags("AA\naa\nbb\nbb xx\nBB xx\ncc xx") == "x:rival(AB)"
  expect flags("AAAA\naaaa\nBBBB\nbbbb cccc") == ""
}

test "a subheading doesn't reach under the headline next door" {
  drawing = """
    AAAAAAAA CCCCCCCC
       BB       DD
    aa bb cc dd ee ff
    """
  expect read_aloud(drawing) == "ABabc CDdef"
  expect flags(drawing) == ""
}

fn any_subheading() -> Str {
  each("        ", "XXXXXXXX", "XX      ", "   XX   ", "  XXXXX ", "      XX")
}

test "stories side by side under full headlines raise no flag, whatever their subheadings" {
  (left, right) = (any_subheading(), any_subheading())
  drawing = """
    AAAAAAAA DDDDDDDD
    {left.replace("X", "B")} {right.replace("X", "E")}
    {left.replace("X", each("C", " "))} {right.replace("X", each("F", " "))}
    aa bb cc dd ee ff
    """
  expect flags(drawing) == ""
}

test "a short headline doesn't reach past another story's column, or under its own boundary" {
  expect flags("AAAAAAAAAAAA\naa bb cccccc\nBB bb\ndd bb eeeeee") == ""
  expect read_aloud("AAAA\naaaa\n====\nbbbb cccc") == "Aa bc"
}

test "a short headline reaches a column that it only grazes" {
  drawing = """
    AAAAAAAAAAAAAAAAAAAAA
    aaaaaaaaaa bbbbbbbbbb
             BBBBBBBBBBBB
    cccccccccc dddddddddd
    """
  expect read_aloud(drawing) == "Aab Bcd"
}

test "a wide block far below a headline goes by the text over it" {
  expect read_aloud("AA BBB\naa bbb\nCC\n" + "cc\n".repeat(6) + "dddddd") == "Aa Cc Bbd"
}

test "a headline in the middle of a story starts an article, with no flag" {
  drawing = "AA\naa\nBB\nbb"
  expect read_aloud(drawing) == "Aa Bb"
  expect flags(drawing) == ""
}
