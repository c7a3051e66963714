// Why `assemble` keeps its rules as it adds each block.
part of articles

spec fn Reading.has_just(self, page: Page, done: [Size]) -> Bool {
  opaque

  (every block in 0..page.blocks.size {
    appearances(@articles, block) == done.count(each => each == block)
  })
    and (every article in @articles {
      is_from_page(page, article) and every member in article { done.has(member) }
    })
    and every block in done {
      @placements.get(block) is some(placed) and is_in(@articles, placed.verdict.owner, block)
    }
}

spec fn Reading.is_in_order(self, page: Page) -> Bool {
  opaque

  every article in @articles { is_sound(page, article) }
}

spec fn is_sound(page: Page, article: [Size]) -> Bool {
  opaque

  every later in 0..article.size {
    every earlier in 0..later {
      may_precede(page, article[earlier], article[later])
        and not is_divided(page, article[earlier], article[later])
    }
  }
}

spec fn may_precede(page: Page, earlier: Size, later: Size) -> Bool {
  opaque

  not is_placed_too_soon(page, earlier, later)
    and if is_headline(page, later) { is_headline(page, earlier) }
}

spec fn may_come_next(page: Page, done: [Size], block: Size) -> Bool {
  block < page.blocks.size
    and not done.has(block)
    and every earlier in done { may_precede(page, earlier, block) }
}

spec fn Reading.extends(self, before: Reading, block: Size, placement: Placement) -> Bool {
  opaque

  owner = placement.verdict.owner
  @placements.get(block) == placement
    and (every other: Size {
      other == block or @placements.get(other) == before.placements.get(other)
    })
    and @keeps_groups_of(before)
    and if owner < before.articles.size {
      identical(@articles, before.articles.with_item_at(owner, before.articles[owner] + [block]))
    } else {
      owner == before.articles.size and identical(@articles, before.articles + [[block]])
    }
}

proof fn is_next(page: Page, order: [Size], done: Size) {
  require has_each_once(order, page.blocks.size), done < order.size
  require has_headlines_first(page, order), places_body_by_column(page, order)
  claim may_come_next(page, order[..done], order[done])
  claim has_all_leading_into(page, order[..done], order[done])

  prove every upper in 0..order[done] {
    if leads_into(page, upper, order[done]) { order[..done].has(upper) }
  } by {
    prove must_place_before(page, upper, order[done]) and is_body(page, order[done])
    prove is_body(page, upper) or is_headline(page, upper)
    prove order.has(upper)
  }
}

proof fn adds_one_block(
  page: Page,
  before: Reading,
  after: Reading,
  done: [Size],
  block: Size,
  placement: Placement,
) {
  require before.has_just(page, done),
    may_come_next(page, done, block),
    after.extends(before, block, placement)
  claim after.has_just(page, done + [block])

  prove is_in(after.articles, placement.verdict.owner, block)
  prove every owner, article in before.articles {
    every member in article { is_in(after.articles, owner, member) }
  }
}

proof fn stays_in_order(
  page: Page,
  before: Reading,
  after: Reading,
  done: [Size],
  block: Size,
  placement: Placement,
) {
  require before.has_just(page, done),
    may_come_next(page, done, block),
    after.extends(before, block, placement)
  require before.is_in_order(page), not is_kept_out(page, before, placement.verdict.owner, block)
  claim after.is_in_order(page)
}

proof fn keeps_each_rule(page: Page, article: [Size]) {
  require is_sound(page, article)
  claim has_headlines_first(page, article) and places_body_by_column(page, article)
  claim crosses_no_boundary(page, article)

  prove every a in article {
    every b in article { is_divided(page, a, b) == is_divided(page, b, a) }
  }
}

spec fn Reading.has_sure_headlines(self, page: Page) -> Bool {
  every block in 0..page.blocks.size {
    if is_headline(page, block) and @placements.get(block) is some(placed) {
      placed.verdict.doubt is none
    }
  }
}

spec fn has_all_leading_into(page: Page, done: [Size], block: Size) -> Bool {
  every upper in 0..block {
    if leads_into(page, upper, block) { done.has(upper) }
  }
}

spec fn Reading.is_fair(self, page: Page, done: [Size]) -> Bool {
  opaque

  every block in done {
    has_all_leading_into(page, done, block)
      and @placements.get(block) is some(placed)
      and fits_the_page(page, self, block, placed.verdict)
  }
}

proof fn stays_fair(
  page: Page,
  before: Reading,
  after: Reading,
  done: [Size],
  block: Size,
  placement: Placement,
) {
  require before.is_fair(page, done), not done.has(block), after.extends(before, block, placement)
  require has_all_leading_into(page, done, block),
    fits_the_page(page, before, block, placement.verdict)
  claim after.is_fair(page, done + [block])

  still_fits(page, before, after, done, block, placement.verdict)
  prove every other in done {
    after.placements.get(other) is some(placed)
      and fits_the_page(page, after, other, placed.verdict)
  } by {
    if before.placements.get(other) is some(earlier) {
      still_fits(page, before, after, done, other, earlier.verdict)
    }
  }
}

spec fn Reading.keeps(self, before: Reading, done: [Size]) -> Bool {
  (every block in done { @placements.get(block) == before.placements.get(block) })
    and @keeps_groups_of(before)
    and every owner, article in before.articles {
      every member in article { is_in(@articles, owner, member) }
    }
}

proof fn still_fits(
  page: Page,
  before: Reading,
  after: Reading,
  done: [Size],
  block: Size,
  verdict: Verdict,
) {
  require after.keeps(before, done),
    has_all_leading_into(page, done, block),
    fits_the_page(page, before, block, verdict)
  claim fits_the_page(page, after, block, verdict)

  prove every upper in 0..block {
    if heads(page, upper, block) { leads_into(page, upper, block) }
  }

  prove every upper in done { owner_of(after, upper) == owner_of(before, upper) }
  prove every upper in done {
    if may_follow(page, after, upper, block) { may_follow(page, before, upper, block) }
  }
}

spec fn are_claims_by(claims: [Claim], links: [Link], placements: Map<Size, Placement>) -> Bool {
  opaque

  (every link in links {
    if placements.get(link.from) is some(placed) {
      claims.has(Claim { article: placed.verdict.owner, strength: link.strength })
    }
  })
    and every made in claims {
      any link in links {
        (made.strength == link.strength or made.strength.rank == 0)
          and placements.get(link.from) is some(placed)
          and (placed.verdict.doubt is not none or made.article == placed.verdict.owner)
      }
    }
}

spec fn is_verdict_on(
  page: Page,
  reading: Reading,
  block: Size,
  claims: [Claim],
  verdict: Verdict,
) -> Bool {
  (every made in claims {
    verdict.claims.has(made) or is_kept_out(page, reading, made.article, block)
  })
    and (every made in verdict.claims {
      claims.has(made) and not is_kept_out(page, reading, made.article, block)
    })
    and verdict.claims.is_empty() == (verdict.owner == reading.articles.size)
}

spec fn is_barred_or_later(
  page: Page,
  reading: Reading,
  block: Size,
  headed: [Claim],
  made: Claim,
) -> Bool {
  is_kept_out(page, reading, made.article, block)
    or every headline in headed { headline.article < made.article }
}

spec fn Reading.is_ready_for(self, page: Page, block: Size) -> Bool {
  @groups.size == @articles.size and @has_sure_headlines(page) and every upper in 0..block {
    if leads_into(page, upper, block) { @placements.has(upper) }
  }
}

proof fn is_ready(page: Page, groups: Groups, reading: Reading, done: [Size], block: Size) {
  require reading.has_just(page, done), reading.goes_by(page, groups, done)
  require reading.has_sure_headlines(page), has_all_leading_into(page, done, block)
  claim reading.is_ready_for(page, block)
}

// What the links to a body block say, in terms of the claims that they make.
spec fn are_claims_on(page: Page, reading: Reading, block: Size, claims: [Claim]) -> Bool {
  (every upper in 0..block {
    if leads_into(page, upper, block) {
      any made in claims { made.article == owner_of(reading, upper) }
    }
  })
    and (every upper in 0..block {
      if heads(page, upper, block) {
        any made in claims {
          made.article == owner_of(reading, upper) and made.strength.is_under_headline()
        }
      }
    })
    and (every upper in 0..block {
      if heads_best(page, upper, block) {
        any made in claims {
          made.article == owner_of(reading, upper) and is_best(made, claims)
        }
      }
    })
    and every made in claims {
      made.strength.rank < Int(Basis.under_headline)
        or (made.strength.is_under_headline() and any upper in 0..block {
          heads(page, upper, block) and made.article == owner_of(reading, upper)
        })
    }
}

proof fn links_make_claims(
  page: Page,
  reading: Reading,
  block: Size,
  links: [Link],
  claims: [Claim],
) {
  require reading.is_ready_for(page, block),
    are_links_to(page, links, block),
    are_claims_by(claims, links, reading.placements)
  claim are_claims_on(page, reading, block, claims)

  prove every upper in 0..block {
    if heads_best(page, upper, block) { heads(page, upper, block) }
  }

  prove every upper: Size {
    if heads(page, upper, block) {
      upper < block and is_headline(page, upper) and leads_into(page, upper, block)
    }
  }
}

proof fn goes_with_a_headline(
  page: Page,
  reading: Reading,
  block: Size,
  claims: [Claim],
  verdict: Verdict,
) {
  require are_claims_on(page, reading, block, claims),
    is_verdict_on(page, reading, block, claims, verdict)
  require any made in verdict.claims { made.strength.is_under_headline() }
  claim fits_the_page(page, reading, block, verdict)

  prove every made in claims {
    if is_best(made, claims) { is_best(made, verdict.claims) }
  }
}

proof fn has_no_headline_to_go_with(
  page: Page,
  reading: Reading,
  block: Size,
  found: [Claim],
  headed: [Claim],
  claims: [Claim],
  verdict: Verdict,
) {
  require are_claims_on(page, reading, block, found),
    is_verdict_on(page, reading, block, claims, verdict)
  require every made: Claim {
    headed.has(made) == (found.has(made) and made.strength.is_under_headline())
  }

  require reading.groups.size == reading.articles.size
  require every made in headed { is_kept_out(page, reading, made.article, block) }
  require every made in claims { is_barred_or_later(page, reading, block, headed, made) }
  require every made in found { claims.has(made) or not headed.is_empty() }
  claim fits_the_page(page, reading, block, verdict)

  prove every upper in 0..block {
    if heads_best(page, upper, block) { heads(page, upper, block) }
  }

  prove every made in headed { made.article < verdict.owner }
  prove every upper in 0..block {
    if heads(page, upper, block) {
      not may_follow(page, reading, upper, block) and owner_of(reading, upper) < verdict.owner
    }
  }

  if headed.first() is some(made) {
    prove headed.has(made)
    prove every upper in 0..block {
      if leads_into(page, upper, block) { heads(page, upper, block) }
    }
  }
}

spec fn Reading.has_unclaimed_starts(self) -> Bool {
  opaque

  every article in @articles { starts_unclaimed(self, article) }
}

proof fn keeps_unclaimed_starts(
  page: Page,
  before: Reading,
  after: Reading,
  done: [Size],
  block: Size,
  placement: Placement,
) {
  require before.has_just(page, done), not done.has(block), after.extends(before, block, placement)
  require before.has_unclaimed_starts(),
    placement.verdict.claims.is_empty() or placement.verdict.owner < before.articles.size
  claim after.has_unclaimed_starts()
}

proof fn reordering_keeps_the_rules(page: Page, before: Reading, after: Reading) {
  require is_rightly_gathered(page, before), identical(after.placements, before.placements)
  require after.articles.size == before.articles.size, identical(after.groups, before.groups)
  require obeys_the_decisions(page, before)
  require every at, article in after.articles { is_reordering(page, article, before.articles[at]) }
  claim is_rightly_gathered(page, after) and obeys_the_decisions(page, after)

  prove every block in 0..page.blocks.size {
    appearances(after.articles, block) == appearances(before.articles, block)
  }

  prove every at, article in after.articles {
    is_from_page(page, article)
      and has_headlines_first(page, article)
      and crosses_no_boundary(page, article)
      and (starts_unclaimed(after, article) or has_a_decision(page, article))
  } by {
    prove before.articles.has(before.articles[at])
  }

  prove every block in 0..page.blocks.size {
    after.placements.get(block) is some(placed)
      and is_in(after.articles, placed.verdict.owner, block)
      and fits_the_page(page, after, block, placed.verdict)
  } by {
    if before.placements.get(block) is some(earlier) {
      fits_in_any_order(page, before, after, block, earlier.verdict)
    }
  }
}

proof fn fits_in_any_order(
  page: Page,
  before: Reading,
  after: Reading,
  block: Size,
  verdict: Verdict,
) {
  require identical(after.placements, before.placements),
    identical(after.groups, before.groups),
    after.articles.size == before.articles.size
  require every at, article in after.articles {
    every member: Size { article.has(member) == before.articles[at].has(member) }
  }

  require fits_the_page(page, before, block, verdict)
  claim fits_the_page(page, after, block, verdict)

  prove every owner: Size {
    is_kept_out(page, after, owner, block) == is_kept_out(page, before, owner, block)
  }
}
