// Why sorting an article keeps its blocks, and reads each of its columns past any frames.
part of ordering

// The same blocks, starting with the same one unless that's decided, and still with the headlines
// first.
pub spec fn is_reordering(page: Page, after: [Size], before: [Size]) -> Bool {
  (every block: Int {
    after.count(each => each == block) == before.count(each => each == block)
  })
    and (every block: Size { after.has(block) == before.has(block) })
    and (after.first() == before.first() or has_a_decision(page, before.first_items(1)))
    and if has_headlines_first(page, before) { has_headlines_first(page, after) }
}

spec fn sorts_by_column(page: Page, text: Sequence, article: [Size]) -> Bool {
  every first in article {
    every second in article {
      if must_read_before(page, first, second) { text.has_in_order(first, second) }
    }
  }
}

spec fn reads_body_by_column(page: Page, article: [Size]) -> Bool {
  opaque

  every later in 0..article.size {
    every earlier in 0..later {
      not is_read_too_soon(page, article, article[earlier], article[later])
    }
  }
}

proof fn has_one_owner(page: Page, reading: Reading, article: Article) {
  require is_rightly_gathered(page, reading), reading.articles.has(article)
  claim is_from_page(page, article) and every a in article {
    every b in article { owner_of(reading, a) == owner_of(reading, b) }
  }

  prove every owner, members in reading.articles {
    every member in members { owner_of(reading, member) == owner }
  } by {
    prove appearances(reading.articles, member) == 1
    prove is_in(reading.articles, owner_of(reading, member), member)
  }
}

proof fn sequence_keeps_the_order(
  page: Page,
  owners: [Size],
  order: [Size],
  text: Sequence,
  article: [Size],
) {
  require reads_text_by_column(page, owners, order), has_each_once(order, page.blocks.size)
  require text.is_made_from(order)
  require is_from_page(page, article), owners.size == page.blocks.size
  require every a in article {
    every b in article { owners[a] == owners[b] }
  }

  claim sorts_by_column(page, text, article)

  prove every block in article { order.count(each => each == block) == 1 and order.has(block) }
}

proof fn starts_as_before(page: Page, after: [Size], before: [Size]) {
  require after.first() == before.first() or (before.first() is some(at) and page.decisions.has(at))
  require every later in 0..after.size {
    every earlier in 0..later {
      not is_read_too_soon(page, before, after[earlier], after[later])
    }
  }

  claim reads_body_by_column(page, after)
}

proof fn keeps_the_opening_lines(page: Page, after: [Size], before: [Size]) {
  require every block: Size { after.has(block) == before.has(block) }
  claim every at: Size {
    is_opening_line(page, after, at) == is_opening_line(page, before, at)
  }

  prove every at: Size {
    is_lone_line(page, after, at) == is_lone_line(page, before, at)
  }
}
