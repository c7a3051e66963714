import random
import ./articles { assemble }
import ./review { flags_for }
import ./scanner { scanned }
import ./sketches { flags, index_of, read_aloud }
import ./skew { straightened }
import ./typesetter { typeset_beside_a_headline, typeset_running_over }

// The harm is text that's read in the wrong story with nobody asked to check. So each body block is
// with its own headline, or is flagged with that article as a candidate.
fn expect_right_or_flagged(page: Page, stories: [List<Text>]) {
  reading = assemble(page)
  for story in stories {
    own = reading.articles.find_where(article => article.has(index_of(page, story[0])))
      else panic("every block is read")
    for at in story.map(id => index_of(page, id)) {
      placement = reading.placements.get(at) else panic("every block is placed")
      expect page.blocks[at].kind is not :body
        or reading.articles[own].has(at)
        or flags_for(page, at, placement).any(flag => flag.articles.has(own))
    }
  }
}

// A reviewer has rightly decided some of the blocks.
fn partly_reviewed(page: Page, stories: [List<Text>], seed: Int) -> Page {
  var rng = random.new(seed), decisions = copy page.decisions
  for story in stories {
    for id in story[1..] {
      if rng.chance(0.2) {
        decisions[index_of(page, id)] = :goes_with(index_of(page, story[0]))
      }
    }
  }

  page.with_decisions(decisions)
}

test "no column that starts beside its headline is read in another story without a flag" {
  seed = each(0..200)
  (printed, stories) = typeset_beside_a_headline(seed)
  page = straightened(scanned(printed, each(0.0, -2.0, 1.2)))
  expect_right_or_flagged(each(page, partly_reviewed(page, stories, seed)), stories)
}

test "no column that runs over is read in another story without a flag, however it's cut" {
  seed = each(0..300)
  (printed, stories) = typeset_running_over(seed)
  page = straightened(scanned(printed, each(0.0, -2.0, 1.2)))
  expect_right_or_flagged(each(page, partly_reviewed(page, stories, seed)), stories)
}

test "what follows on from text beside a headline is flagged too, and it all stays where it is" {
  drawing = """
    AAAAA
    aa bb
    BB cc
    ee 11
    ee **
    ee dd
    """
  expect read_aloud(drawing) == "Aabcd1* Be"
  expect flags(drawing) == "c:rival(AB) d:rival(AB) 1:rival(AB) *:rival(AB)"
  expect flags(drawing, each("c>A", "c>B")) == ""
}

test "a decision about one column doesn't hide the next one's doubt" {
  expect flags("AAAAAAAA\naa bb cc\nBB dd ee\nff dd ee", each("d>A", "d>B")) == "e:rival(AB)"
}

test "a short headline's white space isn't an empty column" {
  expect flags("AAAAA CC\naa bb cc\n=====\nBB    ff\ndd ee ff") == "f:rival(BC)"
}

test "text doesn't start beside a headline past a picture, an empty column or a boundary" {
  drawing = each(
    "AAAAAAAA\naa bb cc\nBB    ee\ndd    ee",
    "AAAAAAAAAAA\naa bb cc ff\nBBBBB    ee\nddddd    ee",
    "AAAAAAAA\naa bb cc\nBB bb ee\ndd bb ee",
    "AAAAA CC\naa bb cc\nBBBBB#ee\nddddd ee",
  )

  expect flags(drawing) == ""
  expect flags("AAAAAAAA\naa bb cc\nBB 11 ee\ndd 11 ee") == "1:rival(AB)"
}

test "nor on its left, beside a subheading, or beside a headline with nothing over it" {
  expect flags("AAAAA\naa bb\ncc BB\ncc dd") == ""
  expect flags("AA CC\nAA cc\nBB dd\naa dd") == ""
  expect flags("   CC\n   cc\nAA dd\naa dd") == ""
}

test "text that's right under a headline only starts beside another that's under it too" {
  expect flags("AA\naa CC\nBB cc\nbb cc") == ""
  expect flags("AAAAAAAA\nBB CC dd\nbb cc dd") == "d:rival(AC)"
  expect flags("AAAAA\naa 11\nBB cc\nbb cc").words().has("c:rival(AB)")
}

test "a boundary that's only under the headline doesn't stop the flag" {
  expect flags("AA CC\naa cc\nBB dd\nbb#dd") == "d:rival(BC)"
}

test "text that's cut off doesn't go to the rival of the text over it" {
  drawing = """
    AAAAAAAA
    aa bb cc
    aa BB dd
    aa ee dd
    aa#ee ff
    """
  expect read_aloud(drawing).ends_with(" f")
  expect flags(drawing) == "d:rival(AB) f:cut_off(A)"
}
