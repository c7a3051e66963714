// Gathers a page's blocks into articles. Other modules propose an order and owners from the look
// of the page. Whatever they propose, each block is read once, and no article crosses a boundary.
import ./columns { Columns }
import ./groups { Groups, divides_both_ways, goes_by_group, is_grouped }
import ./layout {
  has_valid_decisions, heads, heads_best, is_before, is_body, is_divided, is_headline, is_undecided,
  leads_into, must_place_before,
}
import ./links { Basis, Link, are_links_to, links_to, show_the_headlines, sideways_links_to }
import ./loose { with_guess }
import ./ordering { in_reading_order, is_reordering, placing_order }
import ./ownership { Claim, Verdict, articles_of, is_best }
import ./page { Page }
import ./precedence { column_order, has_each_once }
import ./rivals { rivals_in }
import ./rules {
  appearances, crosses_no_boundary, fits_the_page, has_a_decision, has_headlines_first,
  has_right_guesses, has_text_in_order, has_whole_groups, is_from_page, is_in, is_kept_out,
  is_placed_too_soon, is_rightly_gathered, is_rightly_guessed, may_follow, obeys_the_decisions,
  owner_of, places_body_by_column, starts_unclaimed, was_loose_in,
}

part proofs/articles, proofs/decided, proofs/guessed, proofs/rivals

// An article is its blocks, in reading order.
pub type Article = List<Size>

// `barred` has the articles whose claims a story boundary ruled out, and `links` has what the block
// follows on from, unless it's decided. `was_loose` means that it began an article before any loose
// text was joined.
pub data Placement {
  verdict: Verdict,
  barred: List<Size>,
  links: List<Link> = [],
  was_loose: Bool = false,
}

// `placements` says how each block came to be in its article, in the order that they were placed.
// `groups` has the group that began each article, including any of its blocks that are still to be
// placed.
pub data Reading {
  articles: List<Article>,
  groups: List<List<Size>>,
  placements: Map<Size, Placement>,
}

// To join loose text, pass `unjoined`: the articles as they are without that. Headlines are placed
// first, so a story has the same number either way.
pub fn assemble(page: Page, unjoined: [Article]? = none) -> Reading {
  proved require has_valid_decisions(page)
  claim if is_undecided(page) { succeeds }
  claim if succeeds {
    obeys_the_decisions(page, result) and has_whole_groups(result)
  }

  // Every block appears exactly once, and nothing else appears.
  claim if succeeds {
    every block in 0..page.blocks.size { appearances(result.articles, block) == 1 }
  }

  claim if succeeds {
    every article in result.articles { is_from_page(page, article) }
  }

  claim if succeeds {
    every article in result.articles { has_headlines_first(page, article) }
  }

  claim if succeeds {
    every article in result.articles { crosses_no_boundary(page, article) }
  }

  claim if succeeds {
    every article in result.articles { has_text_in_order(page, article) }
  }

  // Every block has a verdict, and is in the article that the verdict names.
  claim if succeeds {
    every block in 0..page.blocks.size {
      result.placements.get(block) is some(placement)
        and is_in(result.articles, placement.verdict.owner, block)
    }
  }

  // Undecided text is read after the headline that it's under, and is in doubt if it's under two
  // stories.
  claim if succeeds {
    every block in 0..page.blocks.size {
      result.placements.get(block) is some(placement)
        and fits_the_page(page, result, block, placement.verdict)
    }
  }

  // But for a decision, only a block that nothing claims starts an article, so it's flagged unless
  // it's a headline.
  claim if succeeds {
    every article in result.articles {
      starts_unclaimed(result, article) or has_a_decision(page, article)
    }
  }

  claim if succeeds { has_right_guesses(page, unjoined, result) }

  columns = Columns.find(page)
  order = column_order(page, columns)
  var reading = gather(page, columns, placing_order(page, order), unjoined)
  spec placed = reading
  reading.add_rivals(rivals_in(page, columns, reading))
  proof rivals_keep_the_rules(page, unjoined, placed, reading)
  spec gathered = reading
  reading.articles = in_reading_order(page, columns, order, reading)
  proof reordering_keeps_the_rules(page, gathered, reading)
  proof reordering_keeps_the_guesses(page, unjoined, gathered, reading)
  reading
}

// Puts each block at the end of its group's article, or of the one that has the best claim on it.
fn gather(page: Page, columns: Columns, order: [Size], unjoined: [Article]?) -> Reading {
  proved require has_valid_decisions(page), columns.describes(page)
  proved require has_each_once(order, page.blocks.size)
  proved require has_headlines_first(page, order), places_body_by_column(page, order)
  claim if is_undecided(page) { succeeds }
  claim if succeeds {
    is_rightly_gathered(page, result) and obeys_the_decisions(page, result)
  }

  claim if succeeds {
    every article in result.articles { places_body_by_column(page, article) }
  }

  claim if succeeds { has_right_guesses(page, unjoined, result) }

  groups = Groups.find(page, order)
  var reading = Reading { articles: [], groups: [], placements: Map() }
  for done, block in order {
    invariant reading.has_just(page, order[..done])
    invariant reading.is_in_order(page)
    invariant reading.is_fair(page, order[..done])
    invariant reading.has_sure_headlines(page)
    invariant reading.has_unclaimed_starts()
    invariant reading.goes_by(page, groups, order[..done])
    invariant reading.has_guessed(page, unjoined, order[..done])

    proof is_next(page, order, done)
    proof is_ready(page, groups, reading, order[..done], block)
    proof follows_the_headlines(page, unjoined, reading, order, done)
    placement = if goes_by_group(page, block) {
      with_its_group(reading, block)
    } else {
      by_claims = placement_of(page, columns, reading, block)
      if unjoined is some(articles) {
        with_guess(page, articles, reading, block, by_claims)
      } else {
        by_claims
      }
    }

    spec before = reading
    reading.add(groups, block, placement)
    proof adds_one_block(page, before, reading, order[..done], block, placement)
    proof keeps_the_groups(page, groups, before, reading, order[..done], block, placement)
    proof stays_in_order(page, before, reading, order[..done], block, placement)
    proof stays_fair(page, before, reading, order[..done], block, placement)
    proof keeps_unclaimed_starts(page, before, reading, order[..done], block, placement)
    proof keeps_the_guesses(page, unjoined, before, reading, order[..done], block, placement)
    prove order[..done + 1] == order[..done] + [block]
  }

  proof obeys_by_the_groups(page, groups, reading, order)
  prove every article in reading.articles {
    has_headlines_first(page, article)
      and crosses_no_boundary(page, article)
      and places_body_by_column(page, article)
  } by {
    keeps_each_rule(page, article)
  }

  reading
}

fn Reading.add(edit self, groups: Groups, block: Size, placement: Placement) {
  claim @extends(old self, block, placement)
  claim @extends_groups(old self, groups, block, placement)

  owner = placement.verdict.owner
  if owner == @articles.size {
    @articles.push([block])
    @groups.push(groups.around(block))
  } else {
    @articles[owner].push(block)
  }

  @placements[block] = placement
}

pub fn Reading.article_of(self, block: Size) -> Size {
  placement = @placements.get(block) else panic("every block has been placed")
  placement.verdict.owner
}

fn Reading.add_rivals(edit self, rivals: Map<Size, List<Size>>) {
  claim @only_adds_doubt_to(old self)

  for block, articles in rivals {
    invariant @only_adds_doubt_to(old self)

    edit placement = @placements.get(block) else panic("every block has been placed")
    placement.verdict.add_rivals(articles)
  }
}

// A decided block keeps others out of its article even before it's placed.
pub fn Reading.admits(self, page: Page, article: Size, block: Size) -> Bool {
  claim article < @articles.size and result == not is_kept_out(page, self, article, block)

  page.may_join(@articles[article], block) and page.may_join(@groups[article], block)
}

// No claims are weighed, so there's no doubt to flag or to pass on. Whichever of a group's blocks
// is read first begins its article.
fn with_its_group(reading: Reading, block: Size) -> Placement {
  owner = reading.groups.find_where(group => group.has(block)) else reading.articles.size
  Placement { verdict: Verdict([], unclaimed: owner), barred: [] }
}

fn placement_of(page: Page, columns: Columns, reading: Reading, block: Size) -> Placement {
  proved require columns.describes(page), reading.is_ready_for(page, block)
  proved require reading.has_every_headline(page)
  claim not is_kept_out(page, reading, result.verdict.owner, block)
  claim fits_the_page(page, reading, block, result.verdict)
  claim result.verdict.claims.is_empty() or result.verdict.owner < reading.articles.size
  claim if result.verdict.claims.is_empty() { result.verdict.owner == reading.articles.size }
  claim is_rightly_guessed(page, none, reading, block, result.verdict) and not result.was_loose
  claim if is_body(page, block) { show_the_headlines(page, result.links, block) }

  var links = links_to(page, columns, block)
  found = claims_by(links, reading.placements)
  prove if is_body(page, block) { are_claims_on(page, reading, block, found) } by {
    links_make_claims(page, reading, block, links, found)
  }

  // The claims of the headlines that a body block is directly under, which outrank all others.
  headed =
    found.filter(each => page.blocks[block].kind is :body and each.strength.is_under_headline())
  if headed.any(each => reading.admits(page, each.article, block)) {
    placement = Placement { ..place(page, reading, block, found), links }
    proof goes_with_a_headline(page, reading, block, found, placement.verdict)
    return placement
  }

  var claims = not_before(headed, found, page, reading, block)
  if not claims.any(each => reading.admits(page, each.article, block)) {
    sideways = sideways_links_to(page, columns, block)
    claims += not_before(headed, claims_by(sideways, reading.placements), page, reading, block)
    links += sideways
  }

  placement = Placement { ..place(page, reading, block, claims), links }
  prove if is_body(page, block) { fits_the_page(page, reading, block, placement.verdict) } by {
    has_no_headline_to_go_with(page, reading, block, found, headed, claims, placement.verdict)
  }

  placement
}

// Text that's cut off from the headlines over it still can't be read before them. This leaves out
// the claims that could put it in an earlier article than theirs.
fn not_before(
  headed: [Claim],
  claims: [Claim],
  page: Page,
  reading: Reading,
  block: Size,
) -> List<Claim> {
  claim every made: Claim {
    result.has(made)
      == (claims.has(made) and is_barred_or_later(page, reading, block, headed, made))
  }

  claims.filter(each => {
    headed.all(headline => headline.article < each.article)
      or not reading.admits(page, each.article, block)
  })
}

// A link from a block that hasn't been placed yet has no article behind it, and makes no claim.
fn claims_by(links: [Link], placements: Map<Size, Placement>) -> List<Claim> {
  claim are_claims_by(result, links, placements)

  var claims = List<Claim>()
  for link in links {
    if placements.get(link.from) is some(placed) {
      claims += placed.verdict.passed_on(link.strength)
    }
  }

  claims
}

fn place(page: Page, reading: Reading, block: Size, claims: [Claim]) -> Placement {
  // Only a story boundary keeps a claim from being weighed.
  claim every made in claims {
    result.verdict.claims.has(made) or is_kept_out(page, reading, made.article, block)
  }

  claim result.verdict.owner <= reading.articles.size
  claim is_verdict_on(page, reading, block, claims, result.verdict)
  claim every article: Size {
    result.barred.has(article)
      == (is_kept_out(page, reading, article, block)
        and any made in claims { made.article == article })
  }

  claim if result.verdict.owner < reading.articles.size {
    every member in reading.articles[result.verdict.owner] { not is_divided(page, member, block) }
  }

  var allowed = List<Claim>(), barred = List<Claim>()
  for done, each in claims {
    invariant every made in claims[..done] { allowed.has(made) or barred.has(made) }
    invariant every lost in barred {
      claims.has(lost) and is_kept_out(page, reading, lost.article, block)
    }

    if reading.admits(page, each.article, block) { allowed.push(each) } else { barred.push(each) }
  }

  verdict = Verdict(allowed, unclaimed: reading.articles.size)
  Placement { verdict, barred: articles_of(barred) }
}
