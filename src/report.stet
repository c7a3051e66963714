// What the command prints, as text or as JSON.
import json { Json }
import ./articles { Placement, Reading }
import ./page { Block, Kind, Page }
import ./review { Flag, Reason, flags_for }

data BlockEntry { id: Text, kind: Kind }

// Articles are numbered from 1.
data ArticleEntry { number: Int, headline: Text?, blocks: List<BlockEntry> }

data ReviewEntry { block: Text, article: Int, reason: Reason, candidates: List<Int> }

pub type Report { articles: List<ArticleEntry>, review: List<ReviewEntry> }

ArticleEntry is Json { writes_null = true }
Report is Json

pub fn Report.new(page: Page, reading: Reading) -> Report {
  claim result.has_articles_of(page, reading)
  claim result.has_flags_of(page, reading)

  var articles = List<ArticleEntry>(), review = List<ReviewEntry>()
  for index, article in reading.articles {
    invariant articles.size == index
      and every at, entry in articles { entry.shows(page, reading.articles[at], at + 1) }
    invariant every entry: ReviewEntry {
      review.has(entry)
        == any at in 0..index { entry.is_due_in(page, reading, reading.articles[at], at + 1) }
    }

    articles.push(ArticleEntry(page, article, index + 1))
    review += review_of(page, reading, article, index + 1)
  }

  Report { articles, review }
}

fn ArticleEntry.new(page: Page, article: [Size], number: Int) -> ArticleEntry {
  claim result.shows(page, article, number)

  blocks = article.map(at => BlockEntry { id: page.blocks[at].id, kind: page.blocks[at].kind })
  headline = blocks.first_where(block => block.kind is :headline)?.id
  ArticleEntry { number, headline, blocks }
}

fn review_of(page: Page, reading: Reading, article: [Size], number: Int) -> List<ReviewEntry> {
  claim every entry: ReviewEntry {
    result.has(entry) == entry.is_due_in(page, reading, article, number)
  }

  var review = List<ReviewEntry>()
  for done, at in article {
    invariant every entry: ReviewEntry {
      review.has(entry) == entry.is_due_in(page, reading, article[..done], number)
    }

    placement = reading.placements.get(at) else panic("every block has been placed")
    review += entries_for(page, page.blocks[at], placement, number)
  }

  review
}

fn entries_for(page: Page, block: Block, placement: Placement, article: Int) -> List<ReviewEntry> {
  claim every entry: ReviewEntry {
    result.has(entry) == (entry.article == article and entry.is_due(page, block, placement))
  }

  flags_for(page, block, placement).map(flag => {
    candidates = flag.articles.map(candidate => candidate + 1)
    ReviewEntry { block: block.id, article, reason: flag.reason, candidates }
  })
}

pub fn Report.as_json(self) -> Text { "{json.pretty(json.encode(self))}\n" }

pub fn Report.as_text(self) -> Text {
  var sections = @articles.map(article => {
    lines = article.blocks.map(block => "  {block.kind.name.pad_end(8)}  {block.id}\n")
    note = if article.headline is none { " (no headline)" } else { "" }
    "Article {article.number}{note}\n{lines.join("")}"
  })

  if not @review.is_empty() {
    lines = @review.map(entry => "  {entry.block}, in article {entry.article}: {@explain(entry)}\n")
    sections.push("To review\n{lines.join("")}")
  }

  sections.join("\n")
}

fn Report.explain(self, entry: ReviewEntry) -> Text {
  others = entry.candidates
    .filter(number => number != entry.article)
    .map(number => @name_of(number))
    .join(" or ")
  match entry.reason {
    :tie => "equally good claims; it may belong to {others}"
    :rival => "a weaker claim too; it may belong to {others}"
    :cut_off => "a story boundary keeps it out of {others}"
    :no_headline => "no headline claims it"
    :on_boundary => "a story boundary runs through it"
  }
}

fn Report.name_of(self, number: Int) -> Text {
  headline = @articles[number - 1].headline else return "article {number}"
  "article {number} ({headline})"
}

// The same articles in the same order, and each has the same blocks in the same order.
spec fn Report.has_articles_of(self, page: Page, reading: Reading) -> Bool {
  @articles.size == reading.articles.size
    and every at, entry in @articles { entry.shows(page, reading.articles[at], at + 1) }
}

spec fn ArticleEntry.shows(self, page: Page, article: [Size], number: Int) -> Bool {
  opaque

  @number == number
    and @blocks.size == article.size
    and (every turn, at in article {
      page.blocks.get(at) is some(block)
        and @blocks[turn].id == block.id
        and @blocks[turn].kind == block.kind
    })
    and @headline == @blocks.first_where(block => block.kind is :headline)?.id
}

// Every flag that's due is listed, and no other.
spec fn Report.has_flags_of(self, page: Page, reading: Reading) -> Bool {
  every entry: ReviewEntry {
    @review.has(entry)
      == any at, article in reading.articles { entry.is_due_in(page, reading, article, at + 1) }
  }
}

spec fn ReviewEntry.is_due_in(
  self,
  page: Page,
  reading: Reading,
  article: [Size],
  number: Int,
) -> Bool {
  opaque

  @article == number and any at in article {
    at < page.blocks.size
      and reading.placements.get(at) is some(placement)
      and @is_due(page, page.blocks[at], placement)
  }
}

spec fn ReviewEntry.is_due(self, page: Page, block: Block, placement: Placement) -> Bool {
  opaque

  @block == block.id and any flag: Flag {
    flag.is_due(page, block, placement)
      and @reason == flag.reason
      and @candidates == flag.articles.map(article => article + 1)
  }
}
