// Gathers a page's blocks into articles. Other modules propose an order and owners from the look
// of the page. The rules that are claimed here hold whatever owners they propose.
import ./columns { Columns }
import ./links { Link, links_to }
import ./page { Page }
import ./precedence { Graph, has_each_once }

// An article is its blocks, in reading order.
pub type Article = List<Size>

pub data Reading { articles: List<Article> }

pub fn assemble(page: Page) -> Reading {
  // Every block appears exactly once, and nothing else appears.
  claim every block in 0..page.blocks.size { appearances(result.articles, block) == 1 }
  claim every article in result.articles { is_from_page(page, article) }

  claim every article in result.articles { has_headlines_first(page, article) }
  claim every article in result.articles { crosses_no_boundary(page, article) }

  columns = Columns.find(page)
  order = placing_order(page, columns)
  var articles = List<Article>(), owners = Map<Size, Size>()
  for done, block in order {
    invariant every other in 0..page.blocks.size {
      appearances(articles, other) == order[..done].count(each => each == other)
    }

    invariant every article in articles { is_from_page(page, article) }
    invariant every article in articles {
      every member in article { order[..done].has(member) }
    }

    invariant every article in articles { has_headlines_first(page, article) }
    invariant every article in articles { crosses_no_boundary(page, article) }

    links = links_to(page, columns, block)
    if choose_owner(links, owners, owner => may_join(page, articles[owner], block)) is some(owner) {
      owners[block] = owner
      articles[owner].push(block)
    } else {
      owners[block] = articles.size
      articles.push([block])
    }
  }

  Reading { articles }
}

fn choose_owner(links: [Link], owners: Map<Size, Size>, is_open: fn(Size) -> Bool) -> Size? {
  for link in reverse links.sorted_by(link => link.strength) {
    if owners.get(link.from) is some(owner) and is_open(owner) { return owner }
  }

  none
}

// All the headlines, then the body blocks, and then the pictures and captions. Each block is added
// to the end of its article, so this is also the order within every article.
fn placing_order(page: Page, columns: Columns) -> List<Size> {
  require columns.text_over.size == page.blocks.size
  claim has_each_once(result, page.blocks.size)
  claim has_headlines_first(page, result)

  Graph(columns).order().sorted_by(block => Int(page.blocks[block].kind))
}

fn may_join(page: Page, article: [Size], at: Size) -> Bool {
  claim result == every member in article { not is_divided(page, member, at) }

  block = page.blocks[at]
  not page.dividers.any(divider => {
    divider.is_boundary
      and divider.runs_alongside(block)
      and article.any(member => divider.separates(page.blocks[member], block))
  })
}

spec fn appearances(articles: [Article], block: Int) -> Int {
  articles.sum(article => article.count(each => each == block))
}

spec fn is_from_page(page: Page, article: [Size]) -> Bool {
  article.size > 0 and every block in article { block < page.blocks.size }
}

spec fn is_headline(page: Page, at: Size) -> Bool {
  at < page.blocks.size and page.blocks[at].kind is :headline
}

spec fn has_headlines_first(page: Page, blocks: [Size]) -> Bool {
  every later in 0..blocks.size {
    every earlier in 0..later {
      if is_headline(page, blocks[later]) { is_headline(page, blocks[earlier]) }
    }
  }
}

spec fn is_divided(page: Page, a: Size, b: Size) -> Bool {
  a < page.blocks.size and b < page.blocks.size and any divider in page.dividers {
    divider.is_boundary and divider.separates(page.blocks[a], page.blocks[b])
  }
}

spec fn crosses_no_boundary(page: Page, article: [Size]) -> Bool {
  every a in article {
    every b in article { not is_divided(page, a, b) }
  }
}
