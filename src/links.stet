// Finds the blocks that each block may follow on from, and how good the evidence is.
import ./columns { Columns, is_all_text_over }
import ./figures { headlines_beside, space_over_headline, subjects_of, text_beside }
import ./layout { heads, heads_best, is_body, leads_into, shared_length, space_between }
import ./neighbors { directly_under, unscreened }
import ./page { Block, Page }
import ./run_over
import ./run_over_rivals { text_beside_first_block }

part proofs/links

// The kinds of evidence, from the weakest to the strongest.
pub type Basis =
  | inherited        // The article has a losing claim on the block that this one follows.
  | beside           // It's next to the article.
  | run_over         // It heads a column, and the article is at the foot of the one before.
  | under_body       // It lies directly under the article's text.
  | beside_headline  // It's a picture that starts level with the headline.
  | over_headline    // It's a picture on top of the headline.
  | within_reach     // It lies under the white space beside the headline.
  | under_headline   // It lies directly under the headline.
  | caption_of       // It describes one of the article's pictures.

// Strengths are compared field by field.
pub data Strength { rank: Int, shared_width: Int = 0, nearness: Int = 0 }

pub Strength is Ordered

pub fn Strength.is_under_headline(self) -> Bool { @rank == Int(Basis.under_headline) }

pub data Link { from: Size, strength: Strength }

pub fn links_to(page: Page, columns: Columns, at: Size) -> List<Link> {
  proved require columns.describes(page)
  claim if is_body(page, at) { are_links_to(page, result, at) }
  claim if is_body(page, at) { show_the_headlines(page, result, at) }

  match page.blocks[at].kind {
    :headline => []  // It goes with its group.
    :body => links_from_above(page, columns, at)
    :picture => picture_links(page, columns, at)
    :caption => caption_links(page, columns, at)
  }
}

// The links to try if no article can claim the block by those of `links_to`.
pub fn sideways_links_to(page: Page, columns: Columns, at: Size) -> List<Link> {
  claim every link in result { not link.strength.is_under_headline() }

  match page.blocks[at].kind {
    :headline => []
    :body => run_over_links(page, columns, at)
    :picture | :caption => text_beside(page, at).map(text => plain_link(text, :beside))
  }
}

fn run_over_links(page: Page, columns: Columns, at: Size) -> List<Link> {
  foot = run_over.source_of(page, columns, at) else return []
  [plain_link(foot, :run_over)]
    + text_beside_first_block(page, columns, at).map(text => plain_link(text, :beside))
}

// A picture that has no headline over it, and no text running past it, may open a story.
fn picture_links(page: Page, columns: Columns, at: Size) -> List<Link> {
  above = links_from_above(page, columns, at)
  if above.any(link => link.strength.is_under_headline()) { return above }

  picture = page.blocks[at]
  under = directly_under(page, at, kind => kind.is_text)
  reaches_under = columns.reaches.filter(reach => reach.is_under(page, picture, under))
  has_text_under = page.undivided_from(at, under).any(lower => {
    block = page.blocks[lower]
    block.kind is :body and not reaches_under.any(reach => reach.is_over(block))
  })

  if has_text_under and not above.is_empty() { return above }

  above
    + reaches_under.filter_map(reach => link_from_below(page, picture, reach.headline, above))
    + headlines_beside(page, at).map(headline => plain_link(headline, :beside_headline))
}

// The headline under a picture beats the story above if it's nearer, and ties if it's as near.
fn link_from_below(page: Page, picture: Block, headline: Size, above: [Link]) -> Link? {
  space_below = try space_over_headline(page, picture, headline)
  rival = above.max_by(link => link.strength) else return plain_link(headline, :over_headline)
  space_above = page.blocks[rival.from].y.gap(picture.y)
  if page.exceeds(space_below, space_above) { return none }

  if page.is_about(space_below, space_above) {
    Link { ..rival, from: headline }
  } else {
    plain_link(headline, :over_headline)
  }
}

fn caption_links(page: Page, columns: Columns, at: Size) -> List<Link> {
  subjects = subjects_of(page, at)
  if subjects.is_empty() { return links_from_above(page, columns, at) }

  evened(page, subjects.map(subject => vertical_link(page, subject, page.blocks[at], :caption_of)))
}

fn plain_link(from: Size, basis: Basis) -> Link {
  Link { from, strength: Strength { rank: Int(basis) } }
}

fn vertical_link(page: Page, from: Size, block: Block, basis: Basis) -> Link {
  other = page.blocks[from]
  strength = Strength {
    rank: Int(basis),
    shared_width: other.x.overlap(block.x),
    nearness: -other.y.gap(block.y),
  }

  Link { from, strength }
}

fn links_from_above(page: Page, columns: Columns, at: Size) -> List<Link> {
  claim if columns.describes(page) and is_body(page, at) { are_links_to(page, result, at) }

  measured = measured_links(page, columns, at)
  links = evened(page, measured)
  prove if columns.describes(page) and is_body(page, at) { are_links_to(page, links, at) } by {
    evening_keeps_the_links(page, measured, links, at)
  }

  links
}

fn measured_links(page: Page, columns: Columns, at: Size) -> List<Link> {
  claim if columns.describes(page) and is_body(page, at) { come_from_above(page, result, at) }
  claim if columns.describes(page) and is_body(page, at) { are_measured(page, result, at) }

  block = page.blocks[at]
  (headlines, bodies) = text_leading_into(page, columns.text_over[at], at)
  reaches = columns.reaches.filter(reach => reach.covers(page, block, columns.text_over[at]))

  headlines.map(headline => vertical_link(page, headline, block, :under_headline))
    + reaches.map(reach => vertical_link(page, reach.headline, block, :within_reach))
    + bodies.map(body => vertical_link(page, body, block, :under_body))
}

// The headlines directly over a block, and the body blocks that it may follow on from.
fn text_leading_into(page: Page, text_over: [Size], at: Size) -> (List<Size>, List<Size>) {
  claim if is_all_text_over(page, text_over, at) and is_body(page, at) {
    (every upper: Size { result.0.has(upper) == heads(page, upper, at) }) and every upper in 0..at {
      if leads_into(page, upper, at) { result.0.has(upper) or result.1.has(upper) }
    }
  }

  over = page.undivided_from(at, unscreened(page, at, text_over))
  headlines = over.filter(upper => page.blocks[upper].kind is :headline)

  // A block that's wider than its headline can see the end of the story before, which has no claim.
  bodies = over.filter(upper => {
    page.blocks[upper].kind is :body
      and not headlines.any(headline => page.blocks[upper].is_above(page.blocks[headline]))
  })

  (headlines, bodies)
}

// Makes links of one kind equally wide, and then equally near, if only rounding sets them apart.
fn evened(page: Page, links: [Link]) -> List<Link> {
  links.map(link => evened_among(page, links, link))
}

fn evened_among(page: Page, links: [Link], link: Link) -> Link {
  claim result.from == link.from and is_evened(result.strength, link.strength, links, page.slack)

  own = link.strength
  as_wide = links.map(other => other.strength).filter(other => {
    other.rank == own.rank and page.is_about(other.shared_width, own.shared_width)
  })

  as_near = as_wide.filter(other => page.is_about(other.nearness, own.nearness))
  strength = Strength {
    ..own,
    shared_width: as_wide.map(other => other.shared_width).max() else panic("it's like itself"),
    nearness: as_near.map(other => other.nearness).max() else panic("it's like itself"),
  }

  Link { ..link, strength }
}

// The links to a body block agree with the page, and a headline that covers it best has a best one.
pub spec fn are_links_to(page: Page, links: [Link], body: Size) -> Bool {
  opaque

  come_from_above(page, links, body) and every headline in 0..body {
    if heads_best(page, headline, body) {
      any link in links {
        link.from == headline and every other in links { other.strength <= link.strength }
      }
    }
  }
}

// The `under_headline` links come from just the headlines that are directly over the block.
pub spec fn show_the_headlines(page: Page, links: [Link], body: Size) -> Bool {
  every upper: Size {
    heads(page, upper, body)
      == any link in links { link.from == upper and link.strength.is_under_headline() }
  }
}

// All that leads into the block has a link, and the headlines directly over it outrank the rest.
spec fn come_from_above(page: Page, links: [Link], body: Size) -> Bool {
  (every upper in 0..body {
    if leads_into(page, upper, body) {
      any link in links { link.from == upper }
    }
  })
    and (every upper in 0..body {
      if heads(page, upper, body) {
        any link in links { link.from == upper and link.strength.is_under_headline() }
      }
    })
    and every link in links {
      link.strength.rank < Int(Basis.under_headline)
        or (link.strength.is_under_headline() and heads(page, link.from, body))
    }
}
