// A page has two orders. Its blocks are given to articles in *placing order*, and once they all
// have one, each article is put in *reading order*.
import ./articles { Article, Reading }
import ./columns { Columns }
import ./figures
import ./frames { frames_on, has_each_frame }
import ./layout { comes_before, is_lone_line, is_opening_line }
import ./opening_lines { opening_lines_of }
import ./page { Page }
import ./precedence { column_order, has_each_once, is_column_order }
import ./rules {
  appearances, follows_the_columns, has_a_decision, has_headlines_first, has_text_in_order,
  is_from_page, is_in, is_rightly_gathered, jumps_columns, owner_of,
}
import ./sequence { Sequence }

part proofs/ordering

// All the headlines, then the body blocks, and then the pictures and captions. A caption is placed
// after its picture, whose claims it inherits.
pub fn placing_order(page: Page, by_column: [Size]) -> List<Size> {
  proved require has_each_once(by_column, page.blocks.size), is_column_order(page, [], by_column)
  claim has_each_once(result, page.blocks.size)
  claim has_headlines_first(page, result)
  claim follows_the_columns(page, result)

  // The sort is stable, so the text keeps its order.
  figure_order = Sequence(figures.subjects_first(page, by_column))
  by_column.sorted_by(block => {
    kind = page.blocks[block].kind
    (kind.stage, if kind.is_text { 0 } else { figure_order.position_of(block) })
  })
}

// Each article has its headlines, its opening lines, its other text and then its figures.
pub fn in_reading_order(
  page: Page,
  columns: Columns,
  by_column: [Size],
  gathered: Reading,
) -> List<Article> {
  proved require columns.describes(page), is_rightly_gathered(page, gathered)
  proved require has_each_once(by_column, page.blocks.size), is_column_order(page, [], by_column)
  proved require every article in gathered.articles { follows_the_columns(page, article) }
  claim result.size == gathered.articles.size
  claim every at, article in result { is_reordering(page, article, gathered.articles[at]) }
  claim every article in result { has_text_in_order(page, article) }

  text_order = text_order_of(page, columns, by_column, gathered)
  gathered.articles.map(article => {
    with_opening_lines_first(page, with_text_and_figures_sorted(page, article, text_order))
  })
}

// The order of the columns, once they run on past frames. They don't in `by_column`, so that a
// frame still parts the stories over and under it.
fn text_order_of(page: Page, columns: Columns, by_column: [Size], gathered: Reading) -> Sequence {
  proved require columns.describes(page), is_rightly_gathered(page, gathered)
  proved require has_each_once(by_column, page.blocks.size), is_column_order(page, [], by_column)
  claim every article in gathered.articles { sorts_by_column(page, result, article) }

  frames = frames_on(page)
  owners: List<Size> = List.filled_by(page.blocks.size, at => gathered.article_of(at))
  order = if frames.is_empty() {
    copy by_column
  } else {
    column_order(page, columns.within_articles(page, frames, owners))
  }

  prove is_column_order(page, owners, order) by {
    if frames.is_empty() { needs_no_second_order(page, owners, by_column) }
  }

  text_order = Sequence(order)
  prove every article in gathered.articles { sorts_by_column(page, text_order, article) } by {
    has_one_owner(page, gathered, article)
    sequence_keeps_the_order(page, owners, order, text_order, article)
  }

  text_order
}

// The headlines keep their order, and the block that started the article stays first, unless a
// decision put it there.
fn with_text_and_figures_sorted(page: Page, article: [Size], text_order: Sequence) -> Article {
  proved require is_from_page(page, article), sorts_by_column(page, text_order, article)
  proved require has_headlines_first(page, article), follows_the_columns(page, article)
  claim is_reordering(page, result, article)
  claim never_jumps(page, result)

  // Which pictures make a row depends on which are in the article.
  figure_order = Sequence(figures.as_read(page, article))
  ordered = article.sorted_by(block => {
    kind = page.blocks[block].kind
    if kind is :headline or (block == article[0] and not page.is_decided(block)) { return (0, 0) }
    if kind is :body { return (kind.stage, text_order.position_of(block)) }

    (kind.stage, figure_order.position_of(block))
  })

  prove every later in 0..ordered.size {
    every earlier in 0..later {
      not jumps_columns(page, article, ordered[earlier], ordered[later])
    }
  }

  proof starts_as_before(page, ordered, article)
  ordered
}

// An article's opening lines are only known once it has all its blocks, so moving them up can't
// change an owner or a flag.
fn with_opening_lines_first(page: Page, article: [Size]) -> Article {
  proved require is_from_page(page, article), has_headlines_first(page, article)
  proved require never_jumps(page, article)
  claim is_reordering(page, result, article) and result.first() == article.first()
  claim has_text_in_order(page, result)

  opening = opening_lines_of(page, article)
  ordered = article.sorted_by(block => {
    if page.blocks[block].kind is :headline { return -1 }
    if opening.has(block) { block } else { page.blocks.size }
  })

  prove ordered.first() == article.first()
  proof keeps_the_opening_lines(page, ordered, article)
  ordered
}
