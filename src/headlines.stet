// Finds the headlines that are printed in several blocks.
import ./neighbors { directly_over, directly_under }
import ./page { Page }

// If this headline is a subheading, or a second line, returns the headline that it follows. Several
// headlines side by side under a banner are stories of their own, and so is one with the banner's
// text on its left.
pub fn main_headline_of(page: Page, at: Size) -> Size? {
  lower = page.blocks[at]
  over = page.undivided_from(at, directly_over(page, at, _ => true))
  [main] = over.filter(other => page.blocks[other].kind is :headline) else return none
  upper = page.blocks[main]

  is_close = upper.y.gap(lower.y) <= max(upper.y.length(), lower.y.length())
  comes_first = directly_under(page, main, kind => kind.is_text).all(other => {
    block = page.blocks[other]
    other == at or lower.is_above(block) or (block.kind is :body and lower.x.is_before(block.x))
  })

  if is_close and comes_first { main } else { none }
}
