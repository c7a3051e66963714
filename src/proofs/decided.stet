// Why each group ends up whole in an article of its own, so that the decisions are obeyed.
part of articles

spec fn Reading.keeps_groups_of(self, before: Reading) -> Bool {
  @groups.size >= before.groups.size
    and every article, group in before.groups { identical(@groups[article], group) }
}

spec fn Reading.extends_groups(
  self,
  before: Reading,
  groups: Groups,
  block: Size,
  placement: Placement,
) -> Bool {
  opaque

  if placement.verdict.owner == before.articles.size {
    @groups.size == before.groups.size + 1 and every other: Size {
      @groups[before.groups.size].has(other) == groups.join(block, other)
    }
  } else {
    @groups.size == before.groups.size
  }
}

spec fn Reading.awaits(self, article: Size, block: Size) -> Bool {
  opaque

  is_in(@groups, article, block)
}

// Each article has a whole group that no other has, and no block that's divided from that group.
spec fn Reading.goes_by(self, page: Page, groups: Groups, done: [Size]) -> Bool {
  opaque

  @groups.size == @articles.size
    and (every block in done {
      if is_grouped(page, block) { @awaits(owner_of(self, block), block) }
    })
    and every article: Size {
      every member: Size {
        if @awaits(article, member) {
          member < page.blocks.size
            and (is_grouped(page, member) or is_in(@articles, article, member))
            and (every other: Size { @awaits(article, other) == groups.join(member, other) })
            and (every other: Size {
              if @awaits(other, member) { other == article }
            })
            and every other: Size {
              if is_in(@articles, article, other) { not is_divided(page, other, member) }
            }
        }
      }
    }
}

proof fn keeps_the_groups(
  page: Page,
  groups: Groups,
  before: Reading,
  after: Reading,
  done: [Size],
  block: Size,
  placement: Placement,
) {
  owner = placement.verdict.owner

  require groups.follow_the_decisions(page), groups.are_undivided(page)
  require before.has_just(page, done), before.goes_by(page, groups, done)
  require block < page.blocks.size, not done.has(block)
  require after.extends(before, block, placement),
    after.extends_groups(before, groups, block, placement)
  require if is_grouped(page, block) {
    before.awaits(owner, block)
      or (owner == before.articles.size
        and every article: Size { not before.awaits(article, block) })
  } else {
    not is_kept_out(page, before, owner, block)
  }

  claim after.goes_by(page, groups, done + [block])
  claim not is_kept_out(page, before, owner, block)

  divides_both_ways(page)
  prove every other: Size {
    if groups.join(block, other) { other == block or is_grouped(page, other) }
  } by {
    prove groups.lead_rightly(page, block) and groups.lead_rightly(page, other)
  }

  is_new = owner == before.articles.size
  prove every article: Size {
    every other: Size {
      after.awaits(article, other)
        == if is_new and article == owner {
          groups.join(block, other)
        } else {
          before.awaits(article, other)
        }
    }
  }

  prove every article: Size {
    every other: Size {
      is_in(after.articles, article, other)
        == (is_in(before.articles, article, other) or (article == owner and other == block))
    }
  }

  prove every article: Size {
    if is_new { not before.awaits(article, block) }
  }
}

proof fn obeys_by_the_groups(page: Page, groups: Groups, reading: Reading, order: [Size]) {
  require has_valid_decisions(page), groups.follow_the_decisions(page)
  require has_each_once(order, page.blocks.size)
  require reading.has_just(page, order), reading.goes_by(page, groups, order)
  claim has_whole_groups(reading) and obeys_the_decisions(page, reading)

  prove every block in 0..page.blocks.size { order.has(block) }
  prove every article, group in reading.groups {
    every member in group { is_in(reading.articles, article, member) }
  } by {
    prove reading.awaits(article, member)
    prove order.has(member)
  }

  prove every a in 0..page.blocks.size {
    every b in 0..page.blocks.size {
      if is_grouped(page, a) and is_grouped(page, b) {
        (owner_of(reading, a) == owner_of(reading, b)) == groups.join(a, b)
      }
    }
  }
}
