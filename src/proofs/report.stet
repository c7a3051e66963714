// Why the rules about a reading's indexes carry over to the report's ids.
part of report

proof fn shows_the_rules(page: Page, reading: Reading, report: Report) {
  require has_unique_ids(page), report.shows(page, reading)
  claim report.is_right_for(page)

  prove every id: Text {
    report.times_read(id) == Int(page.blocks.any(block => block.id == id))
  } by {
    reads_once(page, reading, report, id)
  }

  prove every article in 0..report.articles.size {
    every at, block in page.blocks {
      if report.has(article, block.id) { report.is_open_to(page, article, at) }
    }
  } by {
    has_the_members(page, reading, report, article)
  }

  shows_the_flags(page, reading, report)
  shows_the_decisions(page, reading, report)
  prove every at, block in page.blocks {
    report.flags_an_overlap(block.id) == is_overlapping(page, block)
  } by {
    shows_the_overlap(page, reading, report, at)
  }
}

proof fn ids_differ(page: Page) {
  require has_unique_ids(page)
  claim every a in 0..page.blocks.size {
    every b in 0..a { page.blocks[a].id != page.blocks[b].id }
  } by {
    id = page.blocks[a].id
    prove page.blocks[..a].count(block => block.id == id)
        + page.blocks[a..].count(block => block.id == id)
      <= 1
  }
}

proof fn reads_once(page: Page, reading: Reading, report: Report, id: Text) {
  require has_unique_ids(page), report.shows(page, reading)
  claim report.times_read(id) == Int(page.blocks.any(block => block.id == id))

  ids_differ(page)
  if page.blocks.find_where(block => block.id == id) is some(at) {
    prove every index, entry in report.articles {
      entry.blocks.count(block => block.id == id)
        == reading.articles[index].count(each => each == at)
    }
  }
}

proof fn has_the_members(page: Page, reading: Reading, report: Report, article: Size) {
  require has_unique_ids(page),
    report.has_articles_of(page, reading),
    article < report.articles.size
  claim every at, block in page.blocks {
    report.has(article, block.id) == reading.articles[article].has(at)
  }

  ids_differ(page)
}

proof fn is_with_its_owner(page: Page, reading: Reading, report: Report, article: Size, at: Size) {
  require has_unique_ids(page),
    report.shows(page, reading),
    article < report.articles.size,
    at < page.blocks.size
  claim report.has(article, page.blocks[at].id) == (article == owner_of(reading, at))

  has_the_members(page, reading, report, article)
  is_in_only_one(reading.articles, at, article, owner_of(reading, at))
}

proof fn is_in_only_one(articles: [List<Size>], block: Size, a: Size, b: Size) {
  require appearances(articles, block) == 1
  claim if is_in(articles, a, block) and is_in(articles, b, block) { a == b }
}

proof fn shows_the_flags(page: Page, reading: Reading, report: Report) {
  require has_unique_ids(page), report.shows(page, reading)
  claim report.flags_each_doubt(page)
  claim report.flags_each_tie(page)

  prove every at in 0..page.blocks.size {
    every upper in 0..at {
      every article in 0..report.articles.size {
        if report.could_follow(page, article, upper, at) {
          article == owner_of(reading, upper) and may_follow(page, reading, upper, at)
        }
      }
    }
  }

  prove every at, block in page.blocks {
    every upper in 0..at {
      every article in 0..report.articles.size {
        if not page.decisions.has(at)
            and leads_into(page, upper, at)
            and report.could_follow(page, article, upper, at) {
          report.has(article, block.id) or any entry in report.review {
            entry.block == block.id
              and entry.reason is :tie | :rival
              and entry.candidates.has(article + 1)
          }
        }
      }
    }
  } by {
    is_with_its_owner(page, reading, report, article, at)
    prove reading.placements.get(at) is some(placed)
      and any made in placed.verdict.claims { made.article == article }
    lists_the_doubt(page, reading, report, at)
  }

  prove every at, block in page.blocks {
    every later in 0..report.articles.size {
      every earlier in 0..later {
        if not page.decisions.has(at)
            and report.has_best_headline(page, earlier, at)
            and report.has_best_headline(page, later, at) {
          any entry in report.review { entry.block == block.id and entry.reason is :tie }
        }
      }
    }
  } by {
    prove is_equally_claimed(page, reading, at)
    lists_the_doubt(page, reading, report, at)
  }
}

proof fn lists_the_doubt(page: Page, reading: Reading, report: Report, at: Size) {
  require report.shows(page, reading), at < page.blocks.size, not page.decisions.has(at)
  claim if reading.placements.get(at) is some(placed) and placed.verdict.doubt is some(doubt) {
    any entry in report.review {
      entry.block == page.blocks[at].id
        and (if doubt is :tie { entry.reason is :tie } else { entry.reason is :rival })
        and every article in placed.verdict.claimants { entry.candidates.has(article + 1) }
    }
  }

  if reading.placements.get(at) is some(placed) and placed.verdict.doubt is some(doubt) {
    (block, owner) = (page.blocks[at], placed.verdict.owner)
    flag = Flag {
      reason: if doubt is :tie { :tie } else { :rival },
      articles: placed.verdict.claimants,
    }

    entry = ReviewEntry {
      block: block.id,
      article: owner + 1,
      reason: flag.reason,
      candidates: flag.articles.map(article => article + 1),
    }

    prove is_in(reading.articles, owner, at) and flag.is_due(page, at, placed)
    prove entry.is_due(page, at, placed)
    prove report.review.has(entry)
  }
}

proof fn shows_the_overlap(page: Page, reading: Reading, report: Report, at: Size) {
  require has_unique_ids(page), report.shows(page, reading), at < page.blocks.size
  claim report.flags_an_overlap(page.blocks[at].id) == is_overlapping(page, page.blocks[at])

  block = page.blocks[at]
  if is_overlapping(page, block) and reading.placements.get(at) is some(placed) {
    owner = placed.verdict.owner
    entry = ReviewEntry { block: block.id, article: owner + 1, reason: :overlap, candidates: [] }
    flag = Flag { reason: :overlap }
    prove is_in(reading.articles, owner, at) and flag.is_due(page, at, placed)
    prove entry.is_due(page, at, placed)
  }

  ids_differ(page)
}

proof fn shows_the_decisions(page: Page, reading: Reading, report: Report) {
  require has_unique_ids(page), report.shows(page, reading)
  claim report.puts_each_with_the_named(page) and report.doubts_no_decision(page)

  ids_differ(page)
  prove every article in 0..report.articles.size {
    every at, block in page.blocks {
      report.has(article, block.id) == (article == owner_of(reading, at))
    }
  } by {
    is_with_its_owner(page, reading, report, article, at)
  }
}

proof fn shows_the_loose_flags(page: Page, unjoined: Reading, reading: Reading, report: Report) {
  require has_unique_ids(page), report.shows(page, reading)
  claim if has_right_guesses(page, unjoined.articles[..], reading) {
    report.flags_each_loose_block(page, unjoined)
  }

  prove every at, block in page.blocks {
    if has_right_guesses(page, unjoined.articles[..], reading)
        and is_loose(page, unjoined.articles, at) {
      report.doubts_the_owner_of(block.id)
    }
  } by {
    lists_the_loose_block(page, reading, report, at)
  }
}

proof fn lists_the_loose_block(page: Page, reading: Reading, report: Report, at: Size) {
  require has_unique_ids(page), report.shows(page, reading), at < page.blocks.size
  require page.blocks[at].kind is :body, not page.decisions.has(at)
  require reading.placements.get(at)?.was_loose == true
  claim report.doubts_the_owner_of(page.blocks[at].id)

  if reading.placements.get(at) is some(placed) {
    owner = placed.verdict.owner
    flag = match placed.verdict.doubt {
      some(:tie) => Flag { reason: :tie, articles: placed.verdict.claimants }
      some(:rival) => Flag { reason: :rival, articles: placed.verdict.claimants }
      none if placed.barred.is_empty() => Flag { reason: :no_headline }
      none => Flag { reason: :cut_off, articles: placed.barred }
    }

    entry = ReviewEntry {
      block: page.blocks[at].id,
      article: owner + 1,
      reason: flag.reason,
      candidates: flag.articles.map(article => article + 1),
    }

    prove is_in(reading.articles, owner, at) and flag.is_due(page, at, placed)
    prove entry.is_due(page, at, placed)
  }
}
