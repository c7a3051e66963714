// The rules that must always hold, as they're claimed of a page's articles.
import ./articles { Article, Reading }
import ./layout {
  heads, heads_best, is_before, is_body, is_divided, is_headline, is_opening_line, is_over,
  leads_into, must_place_before, must_read_before,
}
import ./ownership { Verdict }
import ./page { Page }

// All that `assemble` claims but its guesses, for the claims about the report to refer to.
pub spec fn keeps_the_rules(page: Page, reading: Reading) -> Bool {
  is_rightly_gathered(page, reading)
    and obeys_the_decisions(page, reading)
    and every article in reading.articles { has_text_in_order(page, article) }
}

// The rules that don't depend on the order of an article's text.
pub spec fn is_rightly_gathered(page: Page, reading: Reading) -> Bool {
  opaque

  (every block in 0..page.blocks.size { appearances(reading.articles, block) == 1 })
    and (every article in reading.articles {
      is_from_page(page, article)
        and has_headlines_first(page, article)
        and crosses_no_boundary(page, article)
        and (starts_unclaimed(reading, article) or has_a_decision(page, article))
    })
    and has_whole_groups(reading)
    and every block in 0..page.blocks.size {
      reading.placements.get(block) is some(placed)
        and is_in(reading.articles, placed.verdict.owner, block)
        and fits_the_page(page, reading, block, placed.verdict)
    }
}

pub spec fn appearances(articles: [Article], block: Int) -> Int {
  articles.sum(article => article.count(each => each == block))
}

pub spec fn is_in(articles: [Article], owner: Size, block: Size) -> Bool {
  owner < articles.size and articles[owner].has(block)
}

pub spec fn is_from_page(page: Page, article: [Size]) -> Bool {
  article.size > 0 and every block in article { block < page.blocks.size }
}

pub spec fn has_headlines_first(page: Page, blocks: [Size]) -> Bool {
  every later in 0..blocks.size {
    every earlier in 0..later {
      if is_headline(page, blocks[later]) { is_headline(page, blocks[earlier]) }
    }
  }
}

// An article's group counts from the start, and is all in the article by the end.
pub spec fn is_kept_out(page: Page, reading: Reading, article: Size, block: Size) -> Bool {
  is_divided_from(page, reading.articles, article, block)
    or is_divided_from(page, reading.groups, article, block)
}

spec fn is_divided_from(page: Page, articles: [Article], article: Size, block: Size) -> Bool {
  article < articles.size and any member in articles[article] { is_divided(page, member, block) }
}

pub spec fn crosses_no_boundary(page: Page, article: [Size]) -> Bool {
  every a in article {
    every b in article { not is_divided(page, a, b) }
  }
}

// Only headlines and higher opening lines are read before an opening line. All the other text is
// read column by column.
pub spec fn has_text_in_order(page: Page, article: [Size]) -> Bool {
  opaque

  every later in 0..article.size {
    every earlier in 0..later {
      (first, second) = (article[earlier], article[later])
      if is_opening_line(page, article, second) {
        is_headline(page, first) or (is_opening_line(page, article, first) and first <= second)
      } else {
        is_opening_line(page, article, first) or not is_read_too_soon(page, article, first, second)
      }
    }
  }
}

// A column runs on past a picture's frame. But an article with no headline is read from the block
// that began it, unless that's decided, and that block was chosen in placing order.
pub spec fn is_read_too_soon(page: Page, article: [Size], earlier: Size, later: Size) -> Bool {
  is_body(page, earlier)
    and if article.first() == earlier and not page.decisions.has(earlier) {
      must_place_before(page, later, earlier)
    } else {
      must_read_before(page, later, earlier)
    }
}

// This leaves out the headlines, which are all placed first.
pub spec fn places_body_by_column(page: Page, blocks: [Size]) -> Bool {
  every later in 0..blocks.size {
    every earlier in 0..later { not is_placed_too_soon(page, blocks[earlier], blocks[later]) }
  }
}

pub spec fn is_placed_too_soon(page: Page, earlier: Size, later: Size) -> Bool {
  is_body(page, earlier) and must_place_before(page, later, earlier)
}

pub spec fn owner_of(reading: Reading, block: Size) -> Size {
  if reading.placements.get(block) is some(placed) { placed.verdict.owner } else { 0 }
}

// No story boundary keeps the block out of the article that `upper` is in.
pub spec fn may_follow(page: Page, reading: Reading, upper: Size, block: Size) -> Bool {
  not is_kept_out(page, reading, owner_of(reading, upper), block)
}

// Text that's directly under headlines goes with one of them. Only boundaries can prevent that, and
// then it's read after them all.
pub spec fn follows_its_headline(
  page: Page,
  reading: Reading,
  block: Size,
  verdict: Verdict,
) -> Bool {
  opaque

  (any headline in 0..block {
    heads(page, headline, block) and owner_of(reading, headline) == verdict.owner
  })
    or every headline in 0..block {
      if heads(page, headline, block) {
        not may_follow(page, reading, headline, block)
          and owner_of(reading, headline) < verdict.owner
      }
    }
}

// Each article that leads into the block has its claim weighed, unless a boundary rules it out. By
// the claims on Verdict, the block is then flagged if it goes to any other.
pub spec fn weighs_each_story(page: Page, reading: Reading, block: Size, verdict: Verdict) -> Bool {
  opaque

  every upper in 0..block {
    if leads_into(page, upper, block) and may_follow(page, reading, upper, block) {
      any made in verdict.claims { made.article == owner_of(reading, upper) }
    }
  }
}

// The block lies equally under the headlines of two articles, and could join either.
pub spec fn is_equally_claimed(page: Page, reading: Reading, block: Size) -> Bool {
  opaque

  any a in 0..block {
    any b in 0..block {
      heads_best(page, a, block)
        and heads_best(page, b, block)
        and owner_of(reading, a) != owner_of(reading, b)
        and may_follow(page, reading, a, block)
        and may_follow(page, reading, b, block)
    }
  }
}

// Decided text is the body of its own article, whatever it's under.
pub spec fn fits_the_page(page: Page, reading: Reading, block: Size, verdict: Verdict) -> Bool {
  page.decisions.has(block)
    or (follows_its_headline(page, reading, block, verdict)
      and weighs_each_story(page, reading, block, verdict)
      and if is_equally_claimed(page, reading, block) { verdict.doubt == :tie })
}

pub spec fn starts_unclaimed(reading: Reading, article: [Size]) -> Bool {
  article.first() is some(first)
    and reading.placements.get(first) is some(placed)
    and placed.verdict.claims.is_empty()
}

pub spec fn has_a_decision(page: Page, article: [Size]) -> Bool {
  any block in article { page.decisions.has(block) }
}

pub spec fn has_whole_groups(reading: Reading) -> Bool {
  every article, group in reading.groups {
    every member in group { is_in(reading.articles, article, member) }
  }
}

pub spec fn obeys_the_decisions(page: Page, reading: Reading) -> Bool {
  opaque

  every at in 0..page.blocks.size {
    match page.decisions.get(at) {
      none => true
      some(:goes_with(named)) => owner_of(reading, at) == owner_of(reading, named)
      some(:starts) => every other in 0..page.blocks.size {
        if other != at and owner_of(reading, other) == owner_of(reading, at) {
          may_go_with_start(page, reading, other, at)
        }
      }
    }
  }
}

// No two blocks start one article, and it has no headline unless a headline starts it. Any other
// headline there is decided, or is under one of the article's own.
pub spec fn may_go_with_start(page: Page, reading: Reading, block: Size, start: Size) -> Bool {
  opaque

  page.decisions.get(block) != :starts
    and if is_headline(page, block) {
      is_headline(page, start)
        and (page.decisions.has(block) or any main in 0..block {
          is_headline(page, main)
            and is_over(page, main, block)
            and owner_of(reading, main) == owner_of(reading, block)
        })
    }
}

// It's undecided body text that begins one of these articles, which then has no headline.
pub spec fn is_loose(page: Page, unjoined: [Article], block: Size) -> Bool {
  opaque

  is_body(page, block)
    and not page.decisions.has(block)
    and any article in unjoined { article.first() == block }
}

pub spec fn was_loose_in(page: Page, unjoined: [Article]?, block: Size) -> Bool {
  unjoined is some(articles) and is_loose(page, articles, block)
}

// It's the last article that has a headline before the block.
pub spec fn is_story_before(page: Page, reading: Reading, story: Size, block: Size) -> Bool {
  opaque

  (any headline in 0..page.blocks.size {
    is_before(page, headline, block) and owner_of(reading, headline) == story
  })
    and every headline in 0..page.blocks.size {
      if is_before(page, headline, block) { owner_of(reading, headline) <= story }
    }
}

// An undecided block that nothing claims is only in a story if loose text is being joined, it's
// body text, and that's the story before it. It's always there, unless a boundary is in the way or
// it would be read before a headline that's directly over it.
pub spec fn is_rightly_guessed(
  page: Page,
  unjoined: [Article]?,
  reading: Reading,
  block: Size,
  verdict: Verdict,
) -> Bool {
  opaque

  if is_headline(page, block) or page.decisions.has(block) or not verdict.claims.is_empty() {
    return true
  }

  (every headline in 0..page.blocks.size {
    if is_headline(page, headline) and owner_of(reading, headline) == verdict.owner {
      unjoined is not none
        and is_body(page, block)
        and is_story_before(page, reading, verdict.owner, block)
    }
  })
    and every story: Size {
      if unjoined is some(articles)
          and is_body(page, block)
          and is_story_before(page, reading, story, block) {
        verdict.owner == story
          or is_kept_out(page, reading, story, block)
          or is_divided_from(page, articles, story, block)
          or any headline in 0..block {
            heads(page, headline, block) and story < owner_of(reading, headline)
          }
      }
    }
}

pub spec fn has_right_guesses(page: Page, unjoined: [Article]?, reading: Reading) -> Bool {
  opaque

  every block in 0..page.blocks.size {
    reading.placements.get(block) is some(placed)
      and placed.was_loose == was_loose_in(page, unjoined, block)
      and is_rightly_guessed(page, unjoined, reading, block, placed.verdict)
  }
}
