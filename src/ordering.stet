// A page has two orders. Its blocks are given to articles in *placing order*, and once they all
// have one, each article is put in *reading order*.
import ./articles { Article, Reading }
import ./columns { Columns }
import ./figures
import ./frames { order_past_frames, reads_text_by_column }
import ./layout { is_lone_line, is_opening_line, must_read_before }
import ./opening_lines { opening_lines_of }
import ./page { Page }
import ./precedence { has_each_once, places_text_by_column }
import ./rules {
  appearances, has_a_decision, has_headlines_first, has_text_in_order, is_from_page, is_in,
  is_read_too_soon, is_rightly_gathered, owner_of, places_body_by_column,
}
import ./sequence { Sequence }

part proofs/ordering

// All the headlines, then the body blocks, and then the pictures and captions. A caption is placed
// after its picture, whose claims it inherits.
pub fn placing_order(page: Page, by_column: [Size]) -> List<Size> {
  proved require has_each_once(by_column, page.blocks.size), places_text_by_column(page, by_column)
  claim has_each_once(result, page.blocks.size)
  claim has_headlines_first(page, result)
  claim places_body_by_column(page, result)

  // The sort is stable, so the text keeps its order.
  figure_order = Sequence(figures.subjects_first(page, by_column))
  by_column.sorted_by(block => {
    kind = page.blocks[block].kind
    (kind.stage, if kind.is_text { 0 } else { figure_order.position_of(block) })
  })
}

// Each article has its headlines, its opening lines, its other text and then its figures.
pub fn in_reading_order(
  page: Page,
  columns: Columns,
  by_column: [Size],
  gathered: Reading,
) -> List<Article> {
  proved require columns.describes(page), is_rightly_gathered(page, gathered)
  proved require has_each_once(by_column, page.blocks.size), places_text_by_column(page, by_column)
  proved require every article in gathered.articles { places_body_by_column(page, article) }
  claim result.size == gathered.articles.size
  claim every at, article in result { is_reordering(page, article, gathered.articles[at]) }
  claim every article in result { has_text_in_order(page, article) }

  text_order = text_order_of(page, columns, by_column, gathered)
  gathered.articles.map(article => {
    with_opening_lines_first(page, with_text_and_figures_sorted(page, article, text_order))
  })
}

// One order for the whole page, by which any article's text can be sorted.
fn text_order_of(page: Page, columns: Columns, by_column: [Size], gathered: Reading) -> Sequence {
  proved require columns.describes(page), is_rightly_gathered(page, gathered)
  proved require has_each_once(by_column, page.blocks.size), places_text_by_column(page, by_column)
  claim every article in gathered.articles { sorts_by_column(page, result, article) }

  owners: List<Size> = List.filled_by(page.blocks.size, at => gathered.article_of(at))
  order = order_past_frames(page, columns, by_column, owners)
  text_order = Sequence(order)
  prove every article in gathered.articles { sorts_by_column(page, text_order, article) } by {
    has_one_owner(page, gathered, article)
    sequence_keeps_the_order(page, owners, order, text_order, article)
  }

  text_order
}

// The headlines keep their order, and the block that started the article stays first, unless a
// decision put it there.
fn with_text_and_figures_sorted(page: Page, article: [Size], text_order: Sequence) -> Article {
  proved require is_from_page(page, article), sorts_by_column(page, text_order, article)
  proved require has_headlines_first(page, article), places_body_by_column(page, article)
  claim is_reordering(page, result, article)
  claim reads_body_by_column(page, result)

  // Which pictures make a row depends on which are in the article.
  figure_order = Sequence(figures.as_read(page, article))
  ordered = article.sorted_by(block => {
    kind = page.blocks[block].kind
    if kind is :headline or (block == article[0] and not page.is_decided(block)) { return (0, 0) }
    if kind is :body { return (kind.stage, text_order.position_of(block)) }

    (kind.stage, figure_order.position_of(block))
  })

  prove every later in 0..ordered.size {
    every earlier in 0..later {
      not is_read_too_soon(page, article, ordered[earlier], ordered[later])
    }
  }

  proof starts_as_before(page, ordered, article)
  ordered
}

// An article's opening lines are only known once it has all its blocks, so moving them up can't
// change an owner or a flag.
fn with_opening_lines_first(page: Page, article: [Size]) -> Article {
  proved require is_from_page(page, article), has_headlines_first(page, article)
  proved require reads_body_by_column(page, article)
  claim is_reordering(page, result, article) and result.first() == article.first()
  claim has_text_in_order(page, result)

  opening = opening_lines_of(page, article)
  ordered = article.sorted_by(block => {
    if page.blocks[block].kind is :headline { return -1 }
    if opening.has(block) { block } else { page.blocks.size }
  })

  prove ordered.first() == article.first()
  proof keeps_the_opening_lines(page, ordered, article)
  ordered
}
