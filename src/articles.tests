import ./page { Block }
import ./scanner { any_angle, scanned }
import ./skew { straightened }
import ./sketches { flags, read_aloud }
import ./typesetter { typeset, with_framed_pictures }

test "each headline gets the columns under it" {
  drawing = """
    AAAAA CC
    aa cc gg
    bb dd gg
    BBBBB hh
    ee ff hh
    """
  expect read_aloud(drawing) == "Aabcd Bef Cgh"
}

test "a story boundary ends an article, and a plain divider doesn't" {
  expect read_aloud("AA\naa\n==\nbb") == "Aa b"
  expect read_aloud("AA\naa\n--\nbb") == "Aab"
  expect read_aloud("AAAAA\naa#bb") == "Aa b"
  expect read_aloud("AAAAA\naa|bb") == "Aab"
}

test "an L-shaped story stays whole beside a boxed one" {
  drawing = """
    AAAAAAAA
    aa cc dd
    aa =====
    bb#BBBBB
    bb#ee ff
    """
  expect read_aloud(drawing) == "Aabcd Bef"
}

test "the far leg of a U-shaped story stays out of it, flagged as cut off" {
  drawing = """
    AAAAAAAA
    aa cc dd
    aa == dd
    bb#BB#ee
    bb#ff#ee
    """
  expect read_aloud(drawing) == "Aabcd Bf e"
  expect flags(drawing) == "e:cut_off(A)"
}

test "a short headline hides the story before from a wider block" {
  drawing = """
    AAAAAAAA
    aa bb cc
       BB
    dddddddd
    """
  expect read_aloud(drawing) == "Aabc Bd"
}

test "text that's cut off from the headline over it isn't read before that headline" {
  drawing = """
    AAAAAAAA
    aaaaa bb
    BBBBB bb
    cc#ddddd
    """
  expect read_aloud(drawing) == "Aab Bc d"
  expect flags(drawing) == "d:cut_off(B)"
}

test "it can still join a story that's read after that headline" {
  drawing = """
    AAAAAAAA
    aa#BB cc
    aa#bb cc
    """
  expect read_aloud(drawing) == "Aa Bbc"
  expect flags(drawing) == ""
}

expect read_aloud("") == ""
expect read_aloud("aa\nAA") == "A a"

fn nearest_block_over(page: Page, block: Block) -> Block? {
  page.blocks
    .filter(other => other.x.meets(block.x) and other.y.start < block.y.start)
    .max_by(other => other.y.end)
}

// The README's rule, for a typeset page. There, no column is empty and no text is wider than one.
fn starts_beside(page: Page, block: Block, headline: Block) -> Bool {
  if block.kind is not :body or headline.kind is not :headline { return false }
  if 2 * ((block.y.start - headline.y.start).abs() - page.slack) > headline.y.length() {
    return false
  }

  is_next = page.blocks.any(left => {
    left.x.is_before(block.x)
      and left.x.gap(block.x) < block.x.length()
      and (left == headline or starts_beside(page, left, headline))
  })

  over = nearest_block_over(page, block) else return false
  over_headline = nearest_block_over(page, headline) else return false
  is_next
    and over.kind is not :headline
    and not page.has_boundary_between(headline, block)
    and over.y.end - page.slack <= headline.y.start
    and 2 * (over.y.gap(block.y) + page.slack) >= over_headline.y.gap(headline.y)
}

test "recovers the stories of a crooked typeset page, and only doubts text beside a headline" {
  seed = each(0..500)
  (printed, stories) = typeset(seed, max_error: 4)
  page = straightened(scanned(printed, any_angle(seed, max_degrees: each(0.3, 2.0))))
  reading = assemble(page)
  found = reading.articles.map(article => article.map(at => page.blocks[at].id))
  expect found.sorted() == stories.sorted()

  doubted = reading.placements.filter_map((at, placement) => placement.verdict.doubt.map(_ => at))
  for at, block in page.blocks {
    if page.blocks.any(headline => starts_beside(page, block, headline)) {
      expect doubted.has(at)
    } else if doubted.has(at) {
      expect doubted.any(upper => {
        upper < at
          and reading.article_of(upper) == reading.article_of(at)
          and page.blocks[upper].x.meets(block.x)
      })
    }
  }
}

test "plain dividers around its pictures don't change how a typeset page is read" {
  seed = each(0..200)
  (plain, stories) = typeset(seed, max_error: 2)
  degrees = each(0.0, -2.0, 1.2)
  page = straightened(scanned(with_framed_pictures(plain, seed), degrees))
  articles = assemble(page).articles
  expect articles.map(article => article.map(at => page.blocks[at].id)).sorted() == stories.sorted()
  expect articles == assemble(straightened(scanned(plain, degrees))).articles
}

test "a headline that grazes a column doesn't take a short line from a story further down" {
  drawing = """
    AAAAAAAAAAAA
    aaaaaaaaaa bbbbbbbbbb
    aaaaaaaaaa BBBBBBBBBB
    aaaaaaaaaa cccccccccc
    aaaaaaaaaa dd
    aaaaaaaaaa eeeeeeeeee
    """
  expect read_aloud(drawing) == "Aab Bcde"
  expect flags(drawing) == ""
}

test "nothing reaches a story through its text, however short its lines are" {
  graze = each("A", "x")
  short = each("XX", "XXXXX", "XXXXXXXXXX")
  drawing = """
    AAAAAAAAAA
    {graze.repeat(12)}
    aaaaaaaaaa bbbbbbbbbb
    aaaaaaaaaa BBBBBBBBBB
    aaaaaaaaaa {short.replace("X", each("C", "c", "1"))}
    aaaaaaaaaa dddddddddd
    aaaaaaaaaa {short.replace("X", each("e", "2"))}
    aaaaaaaaaa ffffffffff
    """
  articles = read_aloud(drawing).words().list()
  expect articles.size == 2 and articles[0].replace("x", "") == "Aab"
  expect flags(drawing) == ""
}

test "lines over an article's columns are read first, wherever they're set" {
  places = ["XX", "   XX", "      XX", " XXX", "    XXXX", "XXXXXXXX"]
  drawing = """
    AAAAAAAA BB
    {each(places).replace("X", "a").pad_end(8)} hh
    {each(places).replace("X", "b").pad_end(8)} hh
    cc ee gg hh
    dd ff gg hh
    """
  expect read_aloud(drawing) == "Aabcdefg Bh"
  expect flags(drawing) == ""
}
