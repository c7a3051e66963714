// Why sorting an article by the columns' second order reads each column past its frames.
part of articles

spec fn are_turns_of(page: Page, article: [Size], turns: [Size]) -> Bool {
  turns.size == page.blocks.size and every first in article {
    every second in article {
      if comes_before(page, first, second, true) {
        (turns.get(first) else 0) < (turns.get(second) else 0)
      }
    }
  }
}

spec fn never_jumps(page: Page, article: [Size]) -> Bool {
  opaque

  every later in 0..article.size {
    every earlier in 0..later {
      not jumps_columns(page, article, article[earlier], article[later])
    }
  }
}

spec fn inverts(turns: [Size], order: [Size], block_count: Int) -> Bool {
  turns.size == block_count and every block, turn in turns { order.get(turn) == block }
}

proof fn needs_no_second_order(page: Page, owners: [Size], order: [Size]) {
  require has_each_frame(page, []), is_column_order(page, [], order)
  claim is_column_order(page, owners, order)
}

proof fn has_one_owner(page: Page, reading: Reading, article: Article) {
  require is_rightly_gathered(page, reading), reading.articles.has(article)
  claim is_from_page(page, article) and every a in article {
    every b in article { owner_of(reading, a) == owner_of(reading, b) }
  }

  prove every owner, members in reading.articles {
    every member in members { owner_of(reading, member) == owner }
  } by {
    prove appearances(reading.articles, member) == 1
    prove is_in(reading.articles, owner_of(reading, member), member)
  }
}

proof fn turns_keep_the_order(
  page: Page,
  owners: [Size],
  order: [Size],
  turns: [Size],
  article: [Size],
) {
  require is_column_order(page, owners, order), inverts(turns, order, page.blocks.size)
  require is_from_page(page, article), owners.size == page.blocks.size
  require every a in article {
    every b in article { owners[a] == owners[b] }
  }

  claim are_turns_of(page, article, turns)
}

proof fn starts_as_before(page: Page, after: [Size], before: [Size]) {
  require after.first() == before.first() or (before.first() is some(at) and page.decisions.has(at))
  require every later in 0..after.size {
    every earlier in 0..later {
      not jumps_columns(page, before, after[earlier], after[later])
    }
  }

  claim never_jumps(page, after)
}
