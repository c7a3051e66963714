// Guesses which story loose text belongs to. That's text that no article can claim.
import ./articles { Article, Reading, assemble }
import ./layout { has_valid_decisions, is_before, is_undecided }
import ./page { Block, Page }
import ./rules { has_right_guesses, is_loose, is_story_before, keeps_the_rules, owner_of }

// Reads the page again, with each loose block in the story before it.
pub fn with_loose_joined(page: Page, take unjoined: Reading) -> Reading {
  proved require has_valid_decisions(page)
  claim if is_undecided(page) { succeeds }
  claim if any at in 0..page.blocks.size { is_loose(page, (old unjoined).articles, at) } {
    if succeeds {
      keeps_the_rules(page, result) and has_right_guesses(page, (old unjoined).articles[..], result)
    }
  } else {
    succeeds and identical(result, old unjoined)
  }

  if not unjoined.articles.any(article => may_be_loose(page, article[0])) { return unjoined }

  assemble(page, unjoined.articles)
}

pub fn is_loose_in(page: Page, unjoined: [Article], at: Size) -> Bool {
  claim result == is_loose(page, unjoined, at)

  may_be_loose(page, at) and unjoined.any(article => article[0] == at)
}

// Such a block is loose if it would begin an article.
pub fn may_be_loose(page: Page, at: Size) -> Bool {
  page.blocks[at].kind is :body and not page.is_decided(at)
}

// The last of the articles that have a headline before this block.
pub fn story_before(page: Page, reading: Reading, at: Size) -> Size? {
  proved require reading.has_every_headline(page)
  claim every story: Size {
    (result == story) == is_story_before(page, reading, story, at)
  }

  last = reading.articles.find_last_where(article => has_headline_before(page, article, at))
  prove every headline in 0..page.blocks.size {
    if is_before(page, headline, at) {
      last is some(story) and owner_of(reading, headline) <= story
    }
  }

  last
}

fn has_headline_before(page: Page, article: [Size], at: Size) -> Bool {
  claim result == any member in article { is_before(page, member, at) }

  block = page.blocks[at]
  article.any(member => is_headline_before(page.blocks[member], block))
}

fn is_headline_before(other: Block, block: Block) -> Bool {
  other.kind is :headline
    and if other.x.meets(block.x) {
      other.y.start < block.y.start
    } else {
      other.x.is_before(block.x)
    }
}
