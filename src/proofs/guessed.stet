// Why a guess that's right when it's made is still right once every block has been placed.
part of articles

// Every headline has been placed, and is only in its owner's article.
pub spec fn Reading.has_every_headline(self, page: Page) -> Bool {
  opaque

  every headline in 0..page.blocks.size {
    every article: Size {
      if is_headline(page, headline) {
        is_in(@articles, article, headline) == (article == owner_of(self, headline))
      }
    }
  }
}

spec fn has_the_headlines(page: Page, done: [Size]) -> Bool {
  opaque

  every headline in 0..page.blocks.size {
    if is_headline(page, headline) { done.has(headline) }
  }
}

spec fn Reading.has_guessed(self, page: Page, unjoined: [Article]?, done: [Size]) -> Bool {
  opaque

  (every owner, article in @articles {
    every member in article { owner_of(self, member) == owner }
  })
    and every block in done {
      (is_headline(page, block) or has_the_headlines(page, done))
        and @placements.get(block) is some(placed)
        and placed.was_loose == was_loose_in(page, unjoined, block)
        and is_rightly_guessed(page, unjoined, self, block, placed.verdict)
    }
}

proof fn follows_the_headlines(
  page: Page,
  unjoined: [Article]?,
  reading: Reading,
  order: [Size],
  done: Size,
) {
  require has_each_once(order, page.blocks.size), done < order.size
  require has_headlines_first(page, order)
  require reading.has_just(page, order[..done]), reading.has_guessed(page, unjoined, order[..done])
  claim is_headline(page, order[done])
    or (has_the_headlines(page, order[..done]) and reading.has_every_headline(page))
}

proof fn keeps_the_guesses(
  page: Page,
  unjoined: [Article]?,
  before: Reading,
  after: Reading,
  done: [Size],
  block: Size,
  placement: Placement,
) {
  require before.has_just(page, done), before.has_guessed(page, unjoined, done)
  require not done.has(block), after.extends(before, block, placement)
  require is_headline(page, block) or has_the_headlines(page, done)
  require placement.was_loose == was_loose_in(page, unjoined, block)
  require is_rightly_guessed(page, unjoined, before, block, placement.verdict)
  claim after.has_guessed(page, unjoined, done + [block])

  is_still_right(page, unjoined, before, after, block, placement.verdict)
  prove every other in done {
    after.placements.get(other) is some(placed)
      and is_rightly_guessed(page, unjoined, after, other, placed.verdict)
  } by {
    if before.placements.get(other) is some(earlier) {
      is_still_right(page, unjoined, before, after, other, earlier.verdict)
    }
  }
}

proof fn is_still_right(
  page: Page,
  unjoined: [Article]?,
  before: Reading,
  after: Reading,
  block: Size,
  verdict: Verdict,
) {
  require after.keeps(before, []), is_rightly_guessed(page, unjoined, before, block, verdict)
  require is_headline(page, block) or every headline in 0..page.blocks.size {
    if is_headline(page, headline) { owner_of(after, headline) == owner_of(before, headline) }
  }

  claim is_rightly_guessed(page, unjoined, after, block, verdict)
}

proof fn reordering_keeps_the_guesses(
  page: Page,
  unjoined: [Article]?,
  before: Reading,
  after: Reading,
) {
  require has_right_guesses(page, unjoined, before), identical(after.placements, before.placements)
  require after.articles.size == before.articles.size, identical(after.groups, before.groups)
  require every at, article in after.articles { is_reordering(page, article, before.articles[at]) }
  claim has_right_guesses(page, unjoined, after)

  prove every block in 0..page.blocks.size {
    after.placements.get(block) is some(placed)
      and is_rightly_guessed(page, unjoined, after, block, placed.verdict)
  } by {
    if before.placements.get(block) is some(earlier) {
      is_still_right(page, unjoined, before, after, block, earlier.verdict)
    }
  }
}
