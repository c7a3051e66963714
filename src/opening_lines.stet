// Finds the lines that open an article, such as a byline or a dateline. They stand over all of its
// columns, and aren't part of any one.
import ./geometry { Span }
import ./layout { is_lone_line, is_opening_line, is_width_of }
import ./page { Page }
import ./rules { is_from_page }

pub fn opening_lines_of(page: Page, article: [Size]) -> Set<Size> {
  proved require is_from_page(page, article)
  claim every at: Size { result.has(at) == is_opening_line(page, article, at) }

  headlines = article.filter(at => page.blocks[at].kind is :headline)
  tallest = headlines.map(at => page.blocks[at].y.length()).max() else return Set()
  width = width_of(page, article)
  within_width = page.find_all(block => block.x.meets(width))

  from_the_top = article.filter(at => page.blocks[at].kind is :body).sorted()
  var lines = Set<Size>()
  for done, at in from_the_top {
    invariant every line: Size { lines.has(line) == from_the_top[..done].has(line) }
    invariant every line in from_the_top[..done] { is_lone_line(page, article, line) }

    row = page.blocks[at].y
    is_lone = not page.exceeds(row.length(), tallest)
      and within_width.all(other => other == at or not page.blocks[other].y.meets(row))
    prove is_lone == is_lone_line(page, article, at)
    if not is_lone { break }

    lines.add(at)
  }

  lines
}

fn width_of(page: Page, article: [Size]) -> Span {
  proved require is_from_page(page, article)
  claim is_width_of(page, article, result)

  var width = page.blocks[article[0]].x
  for at in article { width = width.joined(page.blocks[at].x) }
  width
}
