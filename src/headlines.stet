// Finds the headlines that are printed in several blocks, or are narrower than their stories.
import ./layout { is_headline }
import ./neighbors { directly_over, directly_under }
import ./page { Block, Page }

// If this headline is a subheading, or a second line, returns the headline that it follows. Several
// headlines side by side under a banner are stories of their own, and so is one with the banner's
// text on its left.
pub fn main_headline_of(page: Page, at: Size) -> Size? {
  claim if result is some(headline) { is_headline(page, headline) }

  lower = page.blocks[at]
  over = page.undivided_from(at, directly_over(page, at, _ => true))
  [main] = over.filter(other => page.blocks[other].kind is :headline) else return none
  upper = page.blocks[main]

  is_close = not page.exceeds(upper.y.gap(lower.y), max(upper.y.length(), lower.y.length()))
  comes_first = directly_under(page, main, kind => kind.is_text).all(other => {
    block = page.blocks[other]
    other == at or lower.is_above(block) or (block.kind is :body and lower.x.is_before(block.x))
  })

  if is_close and comes_first { main } else { none }
}

// A headline's words may be narrower than its story. `widened` takes in the white space beside
// them.
pub data Reach { headline: Size, widened: Block }

pub fn reaches(page: Page) -> List<Reach> {
  page.find_all(block => block.kind is :headline).filter_map(at => reach_of(page, at))
}

// Goes outward along the row of blocks that opens the story, one gutter at a time.
fn reach_of(page: Page, at: Size) -> Reach? {
  headline = page.blocks[at]
  first = try page.undivided_from(at, directly_under(page, at, _ => true)).first()
  opening = page.blocks[first]
  row = page
    .find_all(block => block.y.meets(opening.y) and not block.x.meets(opening.x))
    .sorted_by(other => page.blocks[other].x.gap(opening.x))

  var widened = copy headline
  for is_left in [true, false] {
    var previous = first
    for next in row.filter(other => page.blocks[other].x.is_before(opening.x) == is_left) {
      block = page.blocks[next]
      if not block.x.meets(headline.x) {
        if not extends_to(page, headline, page.blocks[previous], block) { break }
        widened.x = widened.x.joined(block.x)
      }

      previous = next
    }
  }

  if widened.x == headline.x { none } else { Reach { headline: at, widened } }
}

fn extends_to(page: Page, headline: Block, previous: Block, block: Block) -> Bool {
  block.kind is not :headline
    and block.x.is_near(previous.x)
    and not page.has_boundary_between(previous, block)
    and not page.has_boundary_between(headline, block)
    and not page.blocks.any(other => other.y.meets(headline.y) and other.x.meets(block.x))
}

// Whether the block lies directly under the white space beside the headline.
pub fn Reach.covers(self, page: Page, block: Block, text_over: [Size]) -> Bool {
  @widened.x.meets(block.x)
    and @widened.is_above(block)
    and text_over.all(upper => page.blocks[upper].is_above(@widened))
    and not page.has_boundary_between(@widened, block)
}
