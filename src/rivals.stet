// Finds the stories that a block may belong to because it starts level with them. That's too weak
// to choose an owner, so they're only looked for once every block has one.
import ./articles { Reading }
import ./columns { Columns }
import ./geometry { Span }
import ./headlines { Reach, main_headline_of }
import ./links { Basis, links_to }
import ./neighbors { nearest_over }
import ./page { Block, Page }
import ./run_over_rivals { story_level_with_top }

// The articles that have a losing claim on each block, including those that it inherits.
pub fn rivals_in(page: Page, columns: Columns, reading: Reading) -> Map<Size, List<Size>> {
  proved require columns.describes(page)

  var beside = Map<Size, List<Size>>()
  for reach in columns.reaches {
    for at in text_starting_beside(page, columns, reading, reach) {
      beside.get_or_insert(at, []).push(reading.article_of(reach.headline))
    }
  }

  var rivals = Map<Size, List<Size>>()
  for at, placement in reading.placements {
    if placement.verdict.claims.is_empty() { continue }

    var found = Set<Size>()
    for link in placement.links {
      found.extend(rivals.get(link.from) else [])
      if link.strength.rank == Int(Basis.run_over)
          and story_level_with_top(page, columns, reading, at, link.from) is some(story) {
        found.add(story)
      }
    }

    found.retain(article => reading.admits(page, article, at))
    found.extend(beside.get(at) else [])
    if not found.is_empty() { rivals[at] = found.keys() }
  }

  rivals
}

// Goes to the right from a headline, for as long as each column's text starts beside it. It goes on
// past a decided block, so that a decision doesn't hide the next column's doubt.
fn text_starting_beside(
  page: Page,
  columns: Columns,
  reading: Reading,
  reach: Reach,
) -> List<Size> {
  proved require columns.describes(page)

  headline = page.blocks[reach.headline]
  story = reading.article_of(reach.headline)
  row = page.find_all(block => {
    (block.y.meets(headline.y) or starts_level(page, block, headline))
      and headline.x.is_before(block.x)
  })

  texts = row.filter(at => {
    page.blocks[at].kind is :body and starts_level(page, page.blocks[at], headline)
  })

  if texts.is_empty() { return [] }
  if main_headline_of(page, reach.headline) is some(main) and reading.article_of(main) == story {
    return []
  }

  over_headline = nearest_over(page, headline) else return []
  space = page.blocks[over_headline].y.gap(headline.y)

  var found = List<Size>(), last = reach.widened.x
  for at in texts.sorted_by(text => page.blocks[text].x.start) {
    block = page.blocks[at]
    if not is_gutter(last, block, reach.widened) or has_block_between(page, row, last, block) {
      continue
    }

    over = page.blocks[nearest_over(page, block) else continue]
    if is_gutter(last, block, over)
        and not page.has_boundary_between(headline, block)
        and not page.exceeds(over.y.end, headline.y.start)
        and not page.exceeds(space.ceil_div(2), over.y.gap(block.y))
        and goes_with_the_story_above(page, columns, at, over, headline)
        and (page.is_decided(at) or reading.article_of(at) != story) {
      found.push(at)
      last = block.x
    }
  }

  found
}

fn starts_level(page: Page, block: Block, headline: Block) -> Bool {
  not page.exceeds((block.y.start - headline.y.start).abs(), headline.y.length() / 2)
}

// Whether the space on the block's left is too narrow for an empty column. The block may be a short
// line, so a column may be as wide as `sample`.
fn is_gutter(left: Span, block: Block, sample: Block) -> Bool {
  left.gap(block.x) < max(block.x.length(), sample.x.length())
}

fn has_block_between(page: Page, row: [Size], left: Span, block: Block) -> Bool {
  row.any(at => {
    other = page.blocks[at]
    left.is_before(other.x) and other.x.is_before(block.x) and other.y.meets(block.y)
  })
}

// Text that's right under a headline opens a story next door instead, unless that headline is over
// both stories. `over` is the nearest block over the text.
fn goes_with_the_story_above(
  page: Page,
  columns: Columns,
  at: Size,
  over: Block,
  beside: Block,
) -> Bool {
  proved require columns.describes(page)

  links = links_to(page, columns, at)
  not links.is_empty() and not links.any(link => {
    upper = page.blocks[link.from]
    upper.kind is :headline and upper.y.end >= over.y.end and not upper.x.meets(beside.x)
  })
}
