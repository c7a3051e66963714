// Guesses which story loose text belongs to. That's text that no article can claim.
import ./articles { Article, Placement, Reading, assemble }
import ./layout { has_valid_decisions, is_before, is_body, is_undecided }
import ./links { Link, show_the_headlines }
import ./ownership { Verdict }
import ./page { Block, Page }
import ./rules {
  fits_the_page, has_right_guesses, is_kept_out, is_loose, is_rightly_guessed, is_story_before,
  keeps_the_rules, owner_of,
}

// Reads the page again, with each loose block in the story before it.
pub fn with_loose_joined(page: Page, take unjoined: Reading) -> Reading {
  proved require has_valid_decisions(page)
  claim if is_undecided(page) { succeeds }
  claim if any at in 0..page.blocks.size { is_loose(page, (old unjoined).articles, at) } {
    if succeeds {
      keeps_the_rules(page, result) and has_right_guesses(page, (old unjoined).articles[..], result)
    }
  } else {
    succeeds and identical(result, old unjoined)
  }

  if not unjoined.articles.any(article => may_be_loose(page, article[0])) { return unjoined }

  assemble(page, unjoined.articles)
}

// Puts a block that nothing claims in the story before it, if it may go there. `unjoined` has the
// articles as they are with no guesses.
pub fn with_guess(
  page: Page,
  unjoined: [Article],
  reading: Reading,
  at: Size,
  placement: Placement,
) -> Placement {
  proved require reading.has_every_headline(page)
  proved require fits_the_page(page, reading, at, placement.verdict)
  proved require not is_kept_out(page, reading, placement.verdict.owner, at)
  proved require if placement.verdict.claims.is_empty() {
    placement.verdict.owner == reading.articles.size
  } else {
    placement.verdict.owner < reading.articles.size
  }

  proved require if is_body(page, at) { show_the_headlines(page, placement.links, at) }
  claim not is_kept_out(page, reading, result.verdict.owner, at)
  claim fits_the_page(page, reading, at, result.verdict)
  claim result.verdict.claims.is_empty() or result.verdict.owner < reading.articles.size
  claim is_rightly_guessed(page, unjoined, reading, at, result.verdict)
  claim result.was_loose == is_loose(page, unjoined, at)

  was_loose = is_loose_in(page, unjoined, at)
  needs_a_story = may_be_loose(page, at) and placement.verdict.claims.is_empty()
  if needs_a_story
      and story_before(page, reading, at) is some(story)
      and is_open_to(page, unjoined, reading, story, at)
      and comes_after_headlines(reading, story, placement.links) {
    // A guess isn't a claim, so the block keeps its flag, and passes on no doubt.
    return Placement { ..placement, verdict: Verdict([], unclaimed: story), was_loose }
  }

  Placement { ..placement, was_loose }
}

// No boundary divides the block from the story. That includes the story's own blocks that are still
// to be placed, which a guess mustn't keep out.
fn is_open_to(page: Page, unjoined: [Article], reading: Reading, story: Size, at: Size) -> Bool {
  reading.admits(page, story, at) and page.may_join(unjoined[story], at)
}

// Text that's cut off from the headlines directly over it still can't be read before them.
fn comes_after_headlines(reading: Reading, story: Size, links: [Link]) -> Bool {
  links.all(link => not link.strength.is_under_headline() or reading.article_of(link.from) < story)
}

fn is_loose_in(page: Page, unjoined: [Article], at: Size) -> Bool {
  claim result == is_loose(page, unjoined, at)

  may_be_loose(page, at) and unjoined.any(article => article[0] == at)
}

// Such a block is loose if it would begin an article.
fn may_be_loose(page: Page, at: Size) -> Bool {
  page.blocks[at].kind is :body and not page.is_decided(at)
}

// The last of the articles that have a headline before this block.
fn story_before(page: Page, reading: Reading, at: Size) -> Size? {
  proved require reading.has_every_headline(page)
  claim every story: Size {
    (result == story) == is_story_before(page, reading, story, at)
  }

  last = reading.articles.find_last_where(article => has_headline_before(page, article, at))
  prove every headline in 0..page.blocks.size {
    if is_before(page, headline, at) {
      last is some(story) and owner_of(reading, headline) <= story
    }
  }

  last
}

fn has_headline_before(page: Page, article: [Size], at: Size) -> Bool {
  claim result == any member in article { is_before(page, member, at) }

  block = page.blocks[at]
  article.any(member => is_headline_before(page.blocks[member], block))
}

fn is_headline_before(other: Block, block: Block) -> Bool {
  other.kind is :headline
    and if other.x.meets(block.x) {
      other.y.start < block.y.start
    } else {
      other.x.is_before(block.x)
    }
}
