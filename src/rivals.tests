import random
import ./articles { assemble }
import ./page { Page }
import ./review { flags_for }
import ./scanner { scanned }
import ./sketches { index_of }
import ./skew { straightened }
import ./typesetter { typeset_beside_a_headline }

// The harm is text that's read in the wrong story with nobody asked to check. So each body block is
// with its own headline, or is flagged with that article as a candidate.
fn expect_right_or_flagged(page: Page, stories: [List<Text>]) {
  reading = assemble(page)
  for story in stories {
    own = reading.articles.find_where(article => article.has(index_of(page, story[0])))
      else panic("every block is read")
    for at in story.map(id => index_of(page, id)) {
      placement = reading.placements.get(at) else panic("every block is placed")
      expect page.blocks[at].kind is not :body
        or reading.articles[own].has(at)
        or flags_for(page, at, placement).any(flag => flag.articles.has(own))
    }
  }
}

// A reviewer has rightly decided some of the blocks.
fn partly_reviewed(page: Page, stories: [List<Text>], seed: Int) -> Page {
  var rng = random.new(seed), decisions = copy page.decisions
  for story in stories {
    for id in story[1..] {
      if rng.chance(0.2) {
        decisions[index_of(page, id)] = :goes_with(index_of(page, story[0]))
      }
    }
  }

  page.with_decisions(decisions)
}

test "no column that starts beside its headline is read in another story without a flag" {
  seed = each(0..200)
  (printed, stories) = typeset_beside_a_headline(seed)
  page = straightened(scanned(printed, each(0.0, -2.0, 1.2)))
  expect_right_or_flagged(each(page, partly_reviewed(page, stories, seed)), stories)
}
