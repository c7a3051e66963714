// Finds the blocks that each block may follow on from, and how good the evidence is.
import ./columns { Columns }
import ./page { Block, Page }

// The kinds of evidence, from the weakest to the strongest.
pub type Basis =
  | inherited       // The article has a losing claim on the block that this one follows.
  | under_body      // It lies directly under the article's text.
  | under_headline  // It lies directly under the headline.

// Strengths are compared field by field.
pub data Strength { rank: Int, shared_width: Int = 0, nearness: Int = 0 }

pub Strength is Ordered

pub data Link { from: Size, strength: Strength }

pub fn links_to(page: Page, columns: Columns, at: Size) -> List<Link> {
  if page.blocks[at].kind is :headline { [] } else { links_from_above(page, columns, at) }
}

fn vertical_link(page: Page, from: Size, block: Block, basis: Basis) -> Link {
  other = page.blocks[from]
  strength = Strength {
    rank: Int(basis),
    shared_width: other.x.overlap(block.x),
    nearness: -other.y.gap(block.y),
  }

  Link { from, strength }
}

fn links_from_above(page: Page, columns: Columns, at: Size) -> List<Link> {
  block = page.blocks[at]
  over = columns.text_over[at].filter(upper => {
    not page.has_boundary_between(page.blocks[upper], block)
  })

  headlines = over.filter(upper => page.blocks[upper].kind is :headline)

  // A block that's wider than its headline can see the end of the story before, which has no claim.
  bodies = over.filter(upper => {
    page.blocks[upper].kind is :body
      and not headlines.any(headline => page.blocks[upper].is_above(page.blocks[headline]))
  })

  headlines.map(headline => vertical_link(page, headline, block, :under_headline))
    + bodies.map(body => vertical_link(page, body, block, :under_body))
}
