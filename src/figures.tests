import random
import ./articles { assemble }
import ./geometry { Span }
import ./scanner { scanned }
import ./sketches { flags, read_aloud }
import ./skew { straightened }
import ./typesetter { typeset_long_caption }

test "each column runs on past a picture, which is read after the text" {
  drawing = """
    AAAAAAAA
    aa cc ee
    11111 ee
    ***** ff
    bb dd ff
    """
  expect read_aloud(drawing) == "Aabcdef1*"
  expect flags(drawing) == ""
}

test "text may wrap around a picture, so that their rectangles overlap" {
  drawing = """
    AAAAAAAAA
    aaaa cccc
    aa 111 cc
    bb 111 dd
    bb *** dd
    bbbb dddd
    """
  expect read_aloud(drawing) == "Aabcd1*"
}

test "each caption is read right after its picture, wherever it's printed" {
  expect read_aloud("AAAAA\n11 22\n** ++") == "A1*2+"
  expect read_aloud("AAAAA\n** ++\n11 22") == "A1*2+"
  expect read_aloud("AAAAA\n** 11\naaaaa\n22 ++") == "Aa1*2+"
  expect read_aloud("AAAAA\n11 22\n** ++\n~~") == "A1*~2+"
  expect read_aloud("AAAAA\n11 **\n11\n22 ++\n22") == "A1*2+"
}

test "a picture between two stories is flagged, and doesn't mix their text" {
  drawing = """
    AA BB
    aa cc
    11111
    **
    bb dd
    """
  expect read_aloud(drawing) == "Aab1* Bcd"
  expect flags(drawing) == "1:tie(AB) *:tie(AB)"
}

test "a caption with no picture stays in its column's story" {
  expect read_aloud("AA\n11\nBB\naa\n**") == "A1 Ba*"
}

expect read_aloud("AA\n11\n==\n**") == "A1 *"

test "a picture may be printed over or beside its headline" {
  expect read_aloud("11\n**\nAA\naa") == "Aa1*"
  expect read_aloud("AA\naa\n==\n11\n**\nBB\nbb") == "Aa Bb1*"
  expect read_aloud(each("AA 11\naa 11", "11 AA\n11 aa", "AA\naa 11")) == "Aa1"
  expect read_aloud("AA#11\naa#**") == "Aa 1*"
  expect flags("AA 11 BB\naa 11 bb") == "1:tie(AB)"
}

test "a picture between one story and the next headline goes with the nearer" {
  expect read_aloud("AA\naa\n11\n**\n\nBB") == "Aa1* B"
  expect flags("AA\naa\n11\n**\n\nBB") == ""
  expect read_aloud("AA\naa\n\n11\n**\nBB") == "Aa B1*"
  expect flags("AA\naa\n\n11\n**\nBB") == "1:rival(AB) *:rival(AB)"
  expect flags("AA\naa\n11\nBB") == "1:tie(AB)"
}

test "a picture that's set into a story isn't claimed by other headlines" {
  expect flags("AAAAA\naa bb\naa 11\nBBBBB") == ""
  expect flags("AA CC\naa cc\nBB 11\nbb dd") == ""
}

test "a caption between two pictures goes with the upper, unless the lower is nearer" {
  expect read_aloud("AA\n11\n**\n22") == "A1*2"
  expect read_aloud("AA\n11\n\n**\n22") == "A12*"
}

test "a caption doesn't go with a nearer picture that's across a boundary" {
  expect read_aloud("AA\n11\n\n\n**\n==\n22") == "A1* 2"
}

test "a headline that starts far below a picture's top has no claim on it" {
  drawing = "AA 11\naa 11\nBB 11\nbb 11"
  expect read_aloud(drawing) == "Aa1 Bb"
  expect flags(drawing) == ""
}

test "pictures in a row are read from the left, even if their tops aren't level" {
  expect read_aloud("AAAAA\n   22\n11 22") == "A12"
}

test "a picture on top of a short headline goes with it" {
  drawing = """
    AAAAAAAA
    aa bb cc

    11111111
       BB
    dd ee ff
    """
  expect read_aloud(drawing) == "Aabc Bdef1"
}

fn flags_on_figures(drawing: Str) -> List<Text> {
  flags(drawing).words().filter(flag => flag[0] is '1' | '*').map(flag => "{flag}")
}

test "a picture between two stories goes the same way however short the lower headline is" {
  indent = " ".repeat(each(0, 3, 6))
  picture = indent + each("11", "11111")
  caption = each("", "{indent}**\n", picture.replace("1", "*") + "\n")
  above = "AAAAAAAAAAA\naa bb cc dd\n" + each("", "\n", "===========\n")
  between = "{picture}\n{caption}" + each("", "\n")
  full = "{above}{between}BBBBBBBBBBB\nee ff gg hh"
  short = full.replace("BBBBBBBBBBB", each("BB", "   BBBBB", "      BB", "        BBB"))
  expect read_aloud(short) == read_aloud(full)
  expect flags_on_figures(short) == flags_on_figures(full)
}

test "a picture stays with its headline if that also reaches the column next door" {
  drawing = """
    AAAAA CC
    aa bb cc
    aa bb
    aa bb 11
    BB    DD
    dd ee ff
    """
  expect read_aloud(drawing) == "Aab Bde Cc Df1"
}

test "a picture beside a short headline's subheading isn't set into the text under them" {
  expect read_aloud("AAAAA\naa bb\n\n   11\nBB\nCC\nccccc") == "Aab BCc1"
}

test "a picture on top of one headline, and under another's white space, is flagged" {
  expect flags("AA\naa\naa 11\naa BB\naa bb") == "1:rival(AB)"
}

test "another story's picture doesn't put this one's out of order" {
  drawing = """
    AA BBBBB
    11 bb 22
    11 33 cc
    aa dd cc
    """
  expect read_aloud(drawing) == "Aa1 Bbdc23"
}

// Two stories side by side, each with pictures of any height in its two columns.
fn illustrated(seed: u64) -> Page {
  var rng = random.new(seed), blocks = List<Block>()
  for story in 0..2 {
    x = Span { start: story * 640, end: story * 640 + 620 }
    blocks.push(Block { id: "story {story}", kind: :headline, x, y: Span { start: 0, end: 60 } })
  }

  for column in 0..4 {
    var top = 70
    for _ in 0..rng.below(4) {
      left = column * 320 + rng.below(4)
      x = Span { start: left, end: left + 296 }
      start = top + 100 * rng.below(3)
      y = Span { start, end: start + 90 + 100 * rng.below(6) }
      blocks.push(Block { id: "{blocks.size}", kind: :picture, x, y })
      top = y.end + 10
    }
  }

  Page(blocks, [])
}

fn pictures_in(page: Page, article: [Size]) -> List<Block> {
  article.map(at => page.blocks[at]).filter(block => block.kind is :picture)
}

test "no picture is read before one that's higher up in its article" (seed: u64) {
  page = illustrated(seed)
  for article in assemble(page).articles {
    pictures = pictures_in(page, article)
    for position, later in pictures {
      expect pictures[..position].all(earlier => earlier.y.start < later.y.end)
    }
  }
}

test "an article's pictures are in the same order if it's alone on the page" (seed: u64) {
  page = illustrated(seed)
  for article in assemble(page).articles {
    alone = Page(article.map(at => page.blocks[at]), [])
    expect pictures_in(alone, assemble(alone).articles[0]) == pictures_in(page, article)
  }
}

test "text under a picture that's level with a headline stays with the story above" {
  drawing = "AAAAA\naa bb\nBB 11\ncc dd"
  expect read_aloud(drawing) == "Aabd1 Bc"
  expect flags(drawing) == ""
}

test "a caption is read as it was set, in any number of columns" {
  (printed, story) = typeset_long_caption(each(0..300))
  page = straightened(scanned(printed, each(0.0, -2.0, 1.2)))
  expect assemble(page).articles.map(article => article.map(at => page.blocks[at].id)) == [story]
}
