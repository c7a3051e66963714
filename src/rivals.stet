// Finds the stories that a block may belong to because it starts level with them. That's too weak
// to choose an owner, so they're only looked for once every block has one.
import ./articles { Reading }
import ./columns { Columns }
import ./geometry { Span }
import ./headlines { Reach, main_headline_of }
import ./links { Basis, links_to }
import ./neighbors { nearest_over }
import ./page { Block, Page }
import ./run_over_rivals { story_level_with_top }

// The articles that have a losing claim on each block, including those that it inherits.
pub fn rivals_in(page: Page, columns: Columns, reading: Reading) -> Map<Size, List<Size>> {
  proved require columns.describes(page)

  var beside = Map<Size, List<Size>>()
  for reach in columns.reaches {
    for at in text_starting_beside(page, columns, reading, reach) {
      beside.get_or_insert(at, []).push(reading.article_of(reach.headline))
    }
  }

  var rivals = Map<Size, List<Size>>()
  for at, placement in reading.placements {
    if placement.verdict.claims.is_empty() { continue }

    var found = Set<Size>()
    for link in placement.links {
      found.extend(rivals.get(link.from) else [])
      if link.strength.rank == Int(Basis.run_over)
          and story_level_with_top(page, columns, reading, at, link.from) is some(story) {
        found.add(story)
      }
    }

    found.retain(article => reading.admits(page, article, at))
    found.extend(beside.get(at) else [])
    if not found.is_empty() { rivals[at] = found.keys() }
  }

  rivals
}

// A headline that text may start beside, and what's on its right.
data Row {
  headline: Block,
  widened: Block,      // The headline with its white space.
  space_over: Int,     // The height of the white space over the headline.
  blocks: List<Size>,  // Those of any kind that are level with it.
  texts: List<Size>,   // The body blocks that start level with it, from the left.
}

// Goes to the right from a headline, for as long as each column's text starts beside it. It goes on
// past a decided block, so that a decision doesn't hide the next column's doubt.
fn text_starting_beside(
  page: Page,
  columns: Columns,
  reading: Reading,
  reach: Reach,
) -> List<Size> {
  proved require columns.describes(page)

  row = row_beside(page, reach) else return []
  story = reading.article_of(reach.headline)
  is_subheading =
    main_headline_of(page, reach.headline) is some(main) and reading.article_of(main) == story
  if is_subheading { return [] }

  var found = List<Size>(), last = row.widened.x
  for at in row.texts {
    is_own_text = reading.article_of(at) == story and not page.is_decided(at)
    if not is_own_text and row.continues_with(page, columns, last, at) {
      found.push(at)
      last = page.blocks[at].x
    }
  }

  found
}

// Returns none if no text starts level with the headline, or if nothing is over it.
fn row_beside(page: Page, reach: Reach) -> Row? {
  headline = page.blocks[reach.headline]
  blocks = page.find_all(block => {
    (block.y.meets(headline.y) or starts_level(page, block, headline))
      and headline.x.is_before(block.x)
  })

  texts = blocks
    .filter(at => page.blocks[at].kind is :body and starts_level(page, page.blocks[at], headline))
    .sorted_by(at => page.blocks[at].x.start)
  if texts.is_empty() { return none }

  space_over = page.blocks[try nearest_over(page, headline)].y.gap(headline.y)
  Row { headline, widened: reach.widened, space_over, blocks, texts }
}

// Whether this one of the row's texts starts beside the headline, in the column after `last`.
fn Row.continues_with(self, page: Page, columns: Columns, last: Span, at: Size) -> Bool {
  proved require columns.describes(page)

  block = page.blocks[at]
  is_next = is_gutter(last, block, @widened) and not @has_block_between(page, last, block)
  if not is_next { return false }

  over = page.blocks[nearest_over(page, block) else return false]
  is_gutter(last, block, over)
    and not page.has_boundary_between(@headline, block)
    and @is_set_apart(page, block, over)
    and goes_with_the_story_above(page, columns, at, over, @headline)
}

fn Row.has_block_between(self, page: Page, left: Span, block: Block) -> Bool {
  @blocks.any(at => {
    other = page.blocks[at]
    left.is_before(other.x) and other.x.is_before(block.x) and other.y.meets(block.y)
  })
}

// What's over the block ends no lower than the headline's top, and leaves at least half as much
// white space as the headline has.
fn Row.is_set_apart(self, page: Page, block: Block, over: Block) -> Bool {
  not page.exceeds(over.y.end, @headline.y.start)
    and not page.exceeds(@space_over.ceil_div(2), over.y.gap(block.y))
}

fn starts_level(page: Page, block: Block, headline: Block) -> Bool {
  not page.exceeds((block.y.start - headline.y.start).abs(), headline.y.length() / 2)
}

// Whether the space on the block's left is too narrow for an empty column. The block may be a short
// line, so a column may be as wide as `sample`.
fn is_gutter(left: Span, block: Block, sample: Block) -> Bool {
  left.gap(block.x) < max(block.x.length(), sample.x.length())
}

// Text that's right under a headline opens a story next door instead, unless that headline is over
// both stories. `over` is the nearest block over the text.
fn goes_with_the_story_above(
  page: Page,
  columns: Columns,
  at: Size,
  over: Block,
  beside: Block,
) -> Bool {
  proved require columns.describes(page)

  // The placement's links won't do. A decided block has none there, and text that runs over has
  // sideways ones, though no story is above it.
  links = links_to(page, columns, at)
  not links.is_empty() and not links.any(link => {
    upper = page.blocks[link.from]
    upper.kind is :headline and upper.y.end >= over.y.end and not upper.x.meets(beside.x)
  })
}
