// Why `assemble` keeps its rules as it adds each block.
part of articles

spec fn Reading.has_just(self, page: Page, done: [Size]) -> Bool {
  opaque

  (every block in 0..page.blocks.size {
    appearances(@articles, block) == done.count(each => each == block)
  })
    and (every article in @articles {
      is_from_page(page, article) and every member in article { done.has(member) }
    })
    and every block in done {
      @placements.get(block) is some(placed) and is_in(@articles, placed.verdict.owner, block)
    }
}

spec fn Reading.is_in_order(self, page: Page) -> Bool {
  opaque

  every article in @articles { is_sound(page, article) }
}

spec fn is_sound(page: Page, article: [Size]) -> Bool {
  opaque

  every later in 0..article.size {
    every earlier in 0..later {
      may_precede(page, article[earlier], article[later])
        and not is_divided(page, article[earlier], article[later])
    }
  }
}

spec fn may_precede(page: Page, earlier: Size, later: Size) -> Bool {
  opaque

  not is_out_of_turn(page, earlier, later)
    and if is_headline(page, later) { is_headline(page, earlier) }
}

spec fn may_come_next(page: Page, done: [Size], block: Size) -> Bool {
  block < page.blocks.size
    and not done.has(block)
    and every earlier in done { may_precede(page, earlier, block) }
}

spec fn Reading.extends(self, before: Reading, block: Size, placement: Placement) -> Bool {
  opaque

  owner = placement.verdict.owner
  @placements.get(block) == placement
    and (every other: Size {
      other == block or @placements.get(other) == before.placements.get(other)
    })
    and if owner < before.articles.size {
      identical(@articles, before.articles.with_item_at(owner, before.articles[owner] + [block]))
    } else {
      owner == before.articles.size and identical(@articles, before.articles + [[block]])
    }
}

proof fn is_next(page: Page, order: [Size], done: Size) {
  require has_each_once(order, page.blocks.size), done < order.size
  require has_headlines_first(page, order), follows_the_columns(page, order)
  claim may_come_next(page, order[..done], order[done])
}

proof fn adds_one_block(
  page: Page,
  before: Reading,
  after: Reading,
  done: [Size],
  block: Size,
  placement: Placement,
) {
  require before.has_just(page, done),
    may_come_next(page, done, block),
    after.extends(before, block, placement)
  claim after.has_just(page, done + [block])

  prove is_in(after.articles, placement.verdict.owner, block)
  prove every owner, article in before.articles {
    every member in article { is_in(after.articles, owner, member) }
  }
}

proof fn stays_in_order(
  page: Page,
  before: Reading,
  after: Reading,
  done: [Size],
  block: Size,
  placement: Placement,
) {
  require before.has_just(page, done),
    may_come_next(page, done, block),
    after.extends(before, block, placement)
  require before.is_in_order(page),
    not is_kept_out(page, before.articles, placement.verdict.owner, block)
  claim after.is_in_order(page)

  if before.articles.get(placement.verdict.owner) is some(article) {
    prove every member in article {
      may_precede(page, member, block) and not is_divided(page, member, block)
    }

    prove is_sound(page, article + [block])
    prove after.articles[placement.verdict.owner] == article + [block]
  }

  prove every at, article in after.articles {
    at == placement.verdict.owner or (at < before.articles.size and article == before.articles[at])
  }

  prove is_sound(page, after.articles[placement.verdict.owner])
}

proof fn keeps_each_rule(page: Page, article: [Size]) {
  require is_sound(page, article)
  claim has_headlines_first(page, article) and follows_the_columns(page, article)
  claim crosses_no_boundary(page, article)

  prove every a in article {
    every b in article { is_divided(page, a, b) == is_divided(page, b, a) }
  }

  prove every a in article { not is_divided(page, a, a) }
}
