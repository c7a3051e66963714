// What's known of the groups, and why merging a subheading's into its main headline's keeps it so.
part of groups

pub spec fn is_grouped(page: Page, at: Size) -> Bool {
  is_headline(page, at) or page.decisions.has(at)
}

// The two blocks are in one group.
pub spec fn Groups.join(self, a: Size, b: Size) -> Bool {
  a < @leader_of.size and b < @leader_of.size and @leader_of[a] == @leader_of[b]
}

pub spec fn Groups.follow_the_decisions(self, page: Page) -> Bool {
  @leader_of.size == page.blocks.size and every at in 0..@leader_of.size { @lead_rightly(page, at) }
}

pub spec fn Groups.lead_rightly(self, page: Page, at: Size) -> Bool {
  opaque

  leader = @leader_of.get(at) else return false
  @join(at, leader)
    and (leader == at or is_grouped(page, leader))
    and (if is_headline(page, at) { is_headline(page, leader) })
    and match page.decisions.get(at) {
      some(:starts) => leader == at
      some(:goes_with(named)) => @join(at, named)
      none => leader == at
        or (is_headline(page, at) and any main in 0..at {
          is_headline(page, main) and is_over(page, main, at) and @join(at, main)
        })
    }
}

pub spec fn Groups.are_undivided(self, page: Page) -> Bool {
  every a: Size {
    every b: Size {
      if @join(a, b) { not is_divided(page, a, b) }
    }
  }
}

spec fn Groups.divide_only_decided(self, page: Page) -> Bool {
  every a: Size {
    every b: Size {
      if @join(a, b) and is_divided(page, a, b) { page.decisions.has(a) or page.decisions.has(b) }
    }
  }
}

spec fn Groups.could_merge(self, page: Page, subheading: Size, top: Size) -> Bool {
  every a: Size {
    every b: Size {
      if @join(top, a) and @join(subheading, b) and is_divided(page, a, b) {
        page.decisions.has(a) or page.decisions.has(b)
      }
    }
  }
}

pub proof fn divides_both_ways(page: Page) {
  claim every a: Size {
    every b: Size { is_divided(page, a, b) == is_divided(page, b, a) }
  }
}

proof fn merging_keeps_the_rules(
  page: Page,
  before: Groups,
  after: Groups,
  subheading: Size,
  main: Size,
  top: Size,
) {
  require before.follow_the_decisions(page), before.divide_only_decided(page)
  require is_headline(page, subheading), not page.decisions.has(subheading)
  require is_headline(page, main), is_over(page, main, subheading)
  require before.join(main, top), before.could_merge(page, subheading, top)
  require after.leader_of.size == before.leader_of.size
  require every at, leader in before.leader_of {
    after.leader_of[at] == if leader == subheading { before.leader_of[main] } else { leader }
  }

  claim after.follow_the_decisions(page) and after.divide_only_decided(page)
  claim every a: Size {
    every b: Size {
      if before.join(a, b) { after.join(a, b) }
    }
  }

  divides_both_ways(page)
  prove every at in 0..page.blocks.size { after.lead_rightly(page, at) } by {
    prove before.lead_rightly(page, at) and before.lead_rightly(page, main)
  }
}
