// Guesses which story loose text belongs to. That's text that no article can claim.
import ./articles { Article, Reading, assemble }
import ./page { Block, Page }

// Reads the page again, with each loose block in the story before it.
pub fn with_loose_joined(page: Page, take unjoined: Reading) -> Reading {
  if not unjoined.articles.any(article => may_be_loose(page, article[0])) { return unjoined }

  assemble(page, unjoined.articles)
}

pub fn is_loose_in(page: Page, unjoined: [Article], at: Size) -> Bool {
  may_be_loose(page, at) and unjoined.any(article => article[0] == at)
}

// Such a block is loose if it would begin an article.
pub fn may_be_loose(page: Page, at: Size) -> Bool {
  page.blocks[at].kind is :body and not page.is_decided(at)
}

// The last of the articles that have a headline before this block.
pub fn story_before(page: Page, articles: [Article], at: Size) -> Size? {
  articles.find_last_where(article => {
    article.any(member => is_headline_before(page.blocks[member], page.blocks[at]))
  })
}

fn is_headline_before(other: Block, block: Block) -> Bool {
  other.kind is :headline
    and if other.x.meets(block.x) {
      other.y.start < block.y.start
    } else {
      other.x.is_before(block.x)
    }
}
