// Writes out the articles.
import ./articles { Reading }
import ./page { Page }

pub fn text(page: Page, reading: Reading) -> Text {
  var output = ""
  for index, article in reading.articles {
    output.add("Article {index + 1}\n")
    for at in article {
      output.add("  {page.blocks[at].kind.name.pad_end(8)}  {page.blocks[at].id}\n")
    }
  }

  output
}
