// Gathers a page's blocks into articles. Other modules propose an order and owners from the look
// of the page. The rules that are claimed here hold whatever owners they propose.
import ./columns { Columns }
import ./figures
import ./links { Link, links_to, sideways_links_to }
import ./ownership { Claim, Verdict, articles_of }
import ./page { Page }
import ./precedence { Graph, has_each_once }

// An article is its blocks, in reading order.
pub type Article = List<Size>

// `barred` has the articles whose claims a story boundary ruled out.
pub data Placement { verdict: Verdict, barred: List<Size> }

// `placements` says how each block came to be in its article.
pub data Reading { articles: List<Article>, placements: Map<Size, Placement> }

pub fn assemble(page: Page) -> Reading {
  // Every block appears exactly once, and nothing else appears.
  claim every block in 0..page.blocks.size { appearances(result.articles, block) == 1 }
  claim every article in result.articles { is_from_page(page, article) }

  claim every article in result.articles { has_headlines_first(page, article) }
  claim every article in result.articles { crosses_no_boundary(page, article) }

  // Every block has a verdict, and is in the article that the verdict names.
  claim every block in 0..page.blocks.size {
    result.placements.get(block) is some(placement)
      and is_in(result.articles, placement.verdict.owner, block)
  }

  columns = Columns.find(page)
  order = placing_order(page, columns)
  var articles = List<Article>(), placements = Map<Size, Placement>()
  for done, block in order {
    invariant every other in 0..page.blocks.size {
      appearances(articles, other) == order[..done].count(each => each == other)
    }

    invariant every article in articles { is_from_page(page, article) }
    invariant every article in articles {
      every member in article { order[..done].has(member) }
    }

    invariant every article in articles { has_headlines_first(page, article) }
    invariant every article in articles { crosses_no_boundary(page, article) }
    invariant every other in order[..done] {
      placements.get(other) is some(placed) and is_in(articles, placed.verdict.owner, other)
    }

    var claims = claims_by(links_to(page, columns, block), placements)
    if not claims.any(each => may_join(page, articles[each.article], block)) {
      claims += claims_by(sideways_links_to(page, columns, block), placements)
    }

    placement = place(page, articles, block, claims)
    owner = placement.verdict.owner
    prove every other in 0..page.blocks.size {
      is_divided(page, other, block) == is_divided(page, block, other)
    }

    prove not is_divided(page, block, block)
    if owner == articles.size { articles.push([block]) } else { articles[owner].push(block) }
    placements[block] = placement
  }

  Reading { articles, placements }
}

// A link from a block that hasn't been placed yet has no article behind it, and makes no claim.
fn claims_by(links: [Link], placements: Map<Size, Placement>) -> List<Claim> {
  links.filter_map(link => placements.get(link.from)?.verdict.passed_on(link.strength)).join([])
}

fn place(page: Page, articles: [Article], block: Size, claims: [Claim]) -> Placement {
  // Only a story boundary keeps a claim from being weighed.
  claim every made in claims {
    result.verdict.claims.has(made)
      or (made.article < articles.size
        and any member in articles[made.article] { is_divided(page, member, block) })
  }

  claim result.verdict.owner <= articles.size
  claim if result.verdict.owner < articles.size {
    every member in articles[result.verdict.owner] { not is_divided(page, member, block) }
  }

  var allowed = List<Claim>(), barred = List<Claim>()
  for each in claims {
    invariant every kept in allowed {
      kept.article < articles.size
        and every member in articles[kept.article] { not is_divided(page, member, block) }
    }

    if may_join(page, articles[each.article], block) {
      allowed.push(each)
    } else {
      barred.push(each)
    }
  }

  Placement { verdict: Verdict(allowed, new_article: articles.size), barred: articles_of(barred) }
}

// All the headlines, then the body blocks, and then the pictures and captions. Each block is added
// to the end of its article, so this is also the order within every article.
fn placing_order(page: Page, columns: Columns) -> List<Size> {
  require columns.text_over.size == page.blocks.size
  claim has_each_once(result, page.blocks.size)
  claim has_headlines_first(page, result)

  // The sort is stable, so the text keeps the graph's order.
  turns = figures.turns(page)
  Graph(columns).order().sorted_by(block => {
    kind = page.blocks[block].kind
    (kind.stage, if kind.is_text { 0 } else { turns[block] })
  })
}

fn may_join(page: Page, article: [Size], at: Size) -> Bool {
  claim result == every member in article { not is_divided(page, member, at) }

  block = page.blocks[at]
  not page.dividers.any(divider => {
    divider.is_boundary
      and divider.runs_alongside(block)
      and article.any(member => divider.separates(page.blocks[member], block))
  })
}

spec fn appearances(articles: [Article], block: Int) -> Int {
  articles.sum(article => article.count(each => each == block))
}

spec fn is_in(articles: [Article], owner: Size, block: Size) -> Bool {
  owner < articles.size and articles[owner].has(block)
}

spec fn is_from_page(page: Page, article: [Size]) -> Bool {
  article.size > 0 and every block in article { block < page.blocks.size }
}

spec fn is_headline(page: Page, at: Size) -> Bool {
  at < page.blocks.size and page.blocks[at].kind is :headline
}

spec fn has_headlines_first(page: Page, blocks: [Size]) -> Bool {
  every later in 0..blocks.size {
    every earlier in 0..later {
      if is_headline(page, blocks[later]) { is_headline(page, blocks[earlier]) }
    }
  }
}

spec fn is_divided(page: Page, a: Size, b: Size) -> Bool {
  opaque

  a < page.blocks.size and b < page.blocks.size and any divider in page.dividers {
    divider.is_boundary and divider.separates(page.blocks[a], page.blocks[b])
  }
}

spec fn crosses_no_boundary(page: Page, article: [Size]) -> Bool {
  every a in article {
    every b in article { not is_divided(page, a, b) }
  }
}
