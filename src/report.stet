// What the command prints, as text or as JSON.
import json { Json }
import ./articles { Reading }
import ./page { Kind, Page }
import ./review { Reason, flags_for }

data BlockEntry { id: Text, kind: Kind }

// Articles are numbered from 1.
data ArticleEntry { number: Int, headline: Text?, blocks: List<BlockEntry> }

data ReviewEntry { block: Text, article: Int, reason: Reason, candidates: List<Int> }

pub type Report { articles: List<ArticleEntry>, review: List<ReviewEntry> }

ArticleEntry is Json { writes_null = true }
Report is Json

pub fn Report.new(page: Page, reading: Reading) -> Report {
  var report = Report { articles: [], review: [] }
  for index, article in reading.articles {
    number = index + 1
    blocks = article.map(at => BlockEntry { id: page.blocks[at].id, kind: page.blocks[at].kind })
    headline = blocks.first_where(block => block.kind is :headline)?.id
    report.articles.push(ArticleEntry { number, headline, blocks })

    for at in article {
      block = page.blocks[at]
      placement = reading.placements.get(at) else panic("every block has been placed")
      for flag in flags_for(page, block, placement) {
        candidates = flag.articles.map(candidate => candidate + 1)
        report.review.push(ReviewEntry {
          block: block.id,
          article: number,
          reason: flag.reason,
          candidates,
        })
      }
    }
  }

  report
}

pub fn Report.as_json(self) -> Text { "{json.pretty(json.encode(self))}\n" }

pub fn Report.as_text(self) -> Text {
  var sections = @articles.map(article => {
    lines = article.blocks.map(block => "  {block.kind.name.pad_end(8)}  {block.id}\n")
    note = if article.headline is none { " (no headline)" } else { "" }
    "Article {article.number}{note}\n{lines.join("")}"
  })

  if not @review.is_empty() {
    lines = @review.map(entry => "  {entry.block}, in article {entry.article}: {@explain(entry)}\n")
    sections.push("To review\n{lines.join("")}")
  }

  sections.join("\n")
}

fn Report.explain(self, entry: ReviewEntry) -> Text {
  others = entry.candidates
    .filter(number => number != entry.article)
    .map(number => @name_of(number))
    .join(" or ")
  match entry.reason {
    :tie => "equally good claims; it may belong to {others}"
    :rival => "a weaker claim too; it may belong to {others}"
    :cut_off => "a story boundary keeps it out of {others}"
    :no_headline => "no headline claims it"
    :on_boundary => "a story boundary runs through it"
  }
}

fn Report.name_of(self, number: Int) -> Text {
  headline = @articles[number - 1].headline else return "article {number}"
  "article {number} ({headline})"
}
