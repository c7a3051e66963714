// Why evening out the links leaves the best headline with a best link.
part of links

spec fn are_measured(page: Page, links: [Link], body: Size) -> Bool {
  every link in links {
    if link.strength.is_under_headline() {
      link.from < page.blocks.size
        and body < page.blocks.size
        and link.strength.shared_width
          == shared_length(page.blocks[link.from].x, page.blocks[body].x)
        and link.strength.nearness == -space_between(page.blocks[link.from].y, page.blocks[body].y)
    }
  }
}

spec fn is_as_wide(a: Strength, b: Strength, slack: Int) -> Bool {
  a.rank == b.rank and (a.shared_width - b.shared_width).abs() <= slack
}

spec fn is_as_near(a: Strength, b: Strength, slack: Int) -> Bool {
  is_as_wide(a, b, slack) and (a.nearness - b.nearness).abs() <= slack
}

spec fn is_evened(even: Strength, own: Strength, links: [Link], slack: Int) -> Bool {
  opaque

  even.rank == own.rank
    and (any link in links {
      is_as_wide(link.strength, own, slack) and link.strength.shared_width == even.shared_width
    })
    and (any link in links {
      is_as_near(link.strength, own, slack) and link.strength.nearness == even.nearness
    })
    and (every link in links {
      if is_as_wide(link.strength, own, slack) { link.strength.shared_width <= even.shared_width }
    })
    and every link in links {
      if is_as_near(link.strength, own, slack) { link.strength.nearness <= even.nearness }
    }
}

spec fn is_unbeaten(own: Strength, links: [Link], slack: Int) -> Bool {
  every link in links {
    other = link.strength
    other.rank < own.rank
      or (other.rank == own.rank and own.shared_width - other.shared_width > 2 * slack)
      or (is_as_wide(other, own, slack) and other.nearness - own.nearness <= slack)
  }
}

proof fn evening_keeps_the_links(page: Page, measured: [Link], links: [Link], body: Size) {
  require come_from_above(page, measured, body),
    are_measured(page, measured, body),
    links.size == measured.size
  require every at, link in links {
    link.from == measured[at].from
      and is_evened(link.strength, measured[at].strength, measured, page.slack)
  }

  claim are_links_to(page, links, body)

  prove every at, link in measured {
    if link.strength.is_under_headline() and heads_best(page, link.from, body) {
      every other in links { other.strength <= links[at].strength }
    }
  } by {
    prove is_unbeaten(link.strength, measured, page.slack)
  }
}
