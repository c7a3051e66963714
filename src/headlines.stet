// Finds the headlines that are printed in several blocks, or are narrower than their stories.
import ./layout { is_headline, is_over }
import ./neighbors { directly_over, directly_under, unscreened }
import ./page { Block, Page }

// If this headline is a subheading, or a second line, returns the headline that it follows. A
// decided one is only a subheading if its decision leaves it in the same stack of headlines.
pub fn main_headline_of(page: Page, at: Size) -> Size? {
  claim if result is some(headline) { is_headline(page, headline) }
  claim if result is some(headline) and is_headline(page, at) { is_over(page, headline, at) }

  main = try stacked_under(page, at)
  match page.decisions.get(at) {
    none => main
    some(:goes_with(named)) if is_stacked_with(page, main, named) => main
    some(_) => none
  }
}

// Whether the way up a stack from this headline leads to the named one.
fn is_stacked_with(page: Page, headline: Size, named: Size) -> Bool {
  var at = headline
  while at != named {
    if page.decisions.get(at) is some(decision) { return decision == :goes_with(named) }

    at = stacked_under(page, at) else return false
  }

  true
}

// The headline that this one follows, by the look of the page. Several headlines side by side under
// a banner are stories of their own, and so is one with the banner's text on its left.
fn stacked_under(page: Page, at: Size) -> Size? {
  lower = page.blocks[at]
  over = page.undivided_from(at, unscreened(page, at, directly_over(page, at, _ => true)))
  [main] = over.filter(other => page.blocks[other].kind is :headline) else return none
  upper = page.blocks[main]

  is_close = not page.exceeds(upper.y.gap(lower.y), max(upper.y.length(), lower.y.length()))
  comes_first = directly_under(page, main, kind => kind.is_text).all(other => {
    block = page.blocks[other]
    other == at or lower.is_above(block) or (block.kind is :body and lower.x.is_before(block.x))
  })

  if is_close and comes_first { main } else { none }
}

// A headline's words may be narrower than its story. `widened` takes in the white space beside
// them.
pub data Reach { headline: Size, widened: Block }

pub fn reaches(page: Page) -> List<Reach> {
  mains = List.filled_by(page.blocks.size, at => {
    if page.blocks[at].kind is :headline { main_headline_of(page, at) } else { none }
  })

  page.find_all(block => block.kind is :headline).map(at => reach_of(page, mains, at))
}

// Goes outward through the blocks that open the story, one gutter at a time. `mains` has the main
// headline of each subheading.
fn reach_of(page: Page, mains: [Size?], at: Size) -> Reach {
  headline = page.blocks[at]
  opening = opening_of(page, mains, at)
  obstacles = obstacles_to(page, mains, at, opening)

  var widened = copy headline, reached = List<Size>()
  for next in opening.sorted_by(other => outward_from(headline, page.blocks[other])) {
    block = page.blocks[next]
    if page.has_boundary_between(headline, block) { continue }

    is_under = block.x.meets(headline.x)
    is_clear = not obstacles.any(other => is_in_the_way(page.blocks[other], headline, block))
    if is_under or (is_clear and adjoins_reached(page, reached, block)) {
      reached.push(next)
      if is_clear { widened.x = widened.x.joined(block.x) }
    }
  }

  Reach { headline: at, widened }
}

// The blocks in any column that are level with the first one under the headline. That may be only a
// byline, so those that start less than their own width below the headline count too.
fn opening_of(page: Page, mains: [Size?], at: Size) -> List<Size> {
  headline = page.blocks[at]
  first = page.undivided_from(at, directly_under(page, at, _ => true)).first() else return []
  end = end_of_story(page, mains, at)
  page.find_all(block => {
    is_close = headline.is_above(block) and headline.y.gap(block.y) < block.x.length()
    block.y.meets(page.blocks[first].y) or (is_close and block.y.start < end)
  })
}

// The height at which the next story starts under this headline.
fn end_of_story(page: Page, mains: [Size?], at: Size) -> Int {
  headline = page.blocks[at]
  for lower in at + 1..page.blocks.size {
    block = page.blocks[lower]
    if not block.x.meets(headline.x) { continue }

    is_main_headline = block.kind is :headline and mains[lower] is none
    if is_main_headline or page.has_boundary_between(headline, block) { return block.y.start }
  }

  Int.max_value()
}

// What's level with the headline, and the headlines of the stories on either side. Those may be
// among the opening blocks, or level with the main headline if this is a subheading.
fn obstacles_to(page: Page, mains: [Size?], at: Size, opening: [Size]) -> List<Size> {
  headline = page.blocks[at]
  var top = at
  while mains[top] is some(main) { top = main }

  stack = headline.y.joined(page.blocks[top].y)
  headlines = (opening + page.find_all(block => block.y.meets(stack))).filter(other => {
    block = page.blocks[other]
    block.kind is :headline and not block.x.meets(headline.x)
  })

  headlines + page.find_all(block => block.y.meets(headline.y) and block.id != headline.id)
}

fn outward_from(headline: Block, block: Block) -> (Bool, Int) {
  (not block.x.meets(headline.x), block.x.gap(headline.x))
}

// Whether the obstacle is over the block, or between it and the headline.
fn is_in_the_way(obstacle: Block, headline: Block, block: Block) -> Bool {
  (left, right) = if block.x.start < headline.x.start {
    (block.x, headline.x)
  } else {
    (headline.x, block.x)
  }

  is_between = left.is_before(obstacle.x) and obstacle.x.is_before(right)
  (obstacle.x.meets(block.x) or is_between) and not block.is_above(obstacle)
}

fn adjoins_reached(page: Page, reached: [Size], block: Block) -> Bool {
  reached.any(at => page.blocks[at].x.is_near(block.x))
    and not reached.any(at => page.has_boundary_between(page.blocks[at], block))
}

pub fn Reach.is_over(self, block: Block) -> Bool {
  @widened.x.meets(block.x) and @widened.is_above(block)
}

// Whether the block lies directly under the white space beside the headline.
pub fn Reach.covers(self, page: Page, block: Block, text_over: [Size]) -> Bool {
  if not @is_over(block) { return false }

  uppers = text_over.map(upper => page.blocks[upper])
  (uppers.all(upper => upper.is_above(@widened)) or @shows_past(uppers))
    and not page.has_boundary_between(@widened, block)
}

// A byline may be over part of a block, which still sees the story above through the white space.
fn Reach.shows_past(self, uppers: [Block]) -> Bool {
  uppers.any(upper => upper.is_above(@widened) and upper.x.meets(@widened.x))
    and uppers.all(upper => {
      upper.is_above(@widened) or (upper.kind is :body and @widened.is_above(upper))
    })
}

// Whether the figure is on top of the headline, or of the white space beside it.
pub fn Reach.is_under(self, page: Page, figure: Block, text_under: [Size]) -> Bool {
  text_under.has(@headline)
    or (@widened.x.meets(figure.x)
      and figure.is_above(@widened)
      and not text_under.any(lower => page.blocks[lower].is_above(@widened)))
}
