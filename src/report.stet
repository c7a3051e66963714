// What the command prints, as text or as JSON.
import json { Json }
import ./articles { Placement, Reading, assemble }
import ./layout {
  has_unique_ids, has_valid_decisions, heads_best, is_divided, is_overlapping, is_undecided,
  leads_into,
}
import ./loose { with_loose_joined }
import ./page { Kind, Page }
import ./review { Flag, Reason, flags_for }
import ./rules {
  appearances, has_right_guesses, is_equally_claimed, is_in, is_loose, keeps_the_rules, may_follow,
  owner_of,
}

part report_rules, proofs/report

data BlockEntry { id: Text, kind: Kind }

// Articles are numbered from 1.
data ArticleEntry { number: Int, headline: Text?, blocks: List<BlockEntry> }

data ReviewEntry { block: Text, article: Int, reason: Reason, candidates: List<Int> }

pub type Report { articles: List<ArticleEntry>, review: List<ReviewEntry> }

ArticleEntry is Json { writes_null = true }
Report is Json

pub fn Report.on(page: Page, joins_loose: Bool) -> Report {
  proved require has_unique_ids(page), has_valid_decisions(page)
  claim if is_undecided(page) { succeeds }
  claim if succeeds { result.is_right_for(page) }
  claim if succeeds { result.joins_as_asked(page, joins_loose) }

  var reading = assemble(page)
  spec unjoined = reading
  if joins_loose { reading = with_loose_joined(page, reading) }

  report = Report(page, reading)
  proof shows_the_rules(page, reading, report)
  prove report.joins(page, unjoined, joins_loose) by {
    shows_the_loose_flags(page, unjoined, reading, report)
  }

  report
}

pub fn Report.new(page: Page, reading: Reading) -> Report {
  claim result.has_articles_of(page, reading)
  claim result.has_flags_of(page, reading)

  var articles = List<ArticleEntry>(), review = List<ReviewEntry>()
  for index, article in reading.articles {
    articles.push(ArticleEntry(page, article, index + 1))
    review += review_of(page, reading, article, index + 1)
  }

  Report { articles, review }
}

fn ArticleEntry.new(page: Page, article: [Size], number: Int) -> ArticleEntry {
  claim result.shows(page, article, number)

  blocks = article.map(at => BlockEntry { id: page.blocks[at].id, kind: page.blocks[at].kind })
  headline = blocks.first_where(block => block.kind is :headline)?.id
  ArticleEntry { number, headline, blocks }
}

fn review_of(page: Page, reading: Reading, article: [Size], number: Int) -> List<ReviewEntry> {
  claim every entry: ReviewEntry {
    result.has(entry) == entry.is_due_in(page, reading, article, number)
  }

  var review = List<ReviewEntry>()
  for at in article {
    placement = reading.placements.get(at) else panic("every block has been placed")
    review += entries_for(page, at, placement, number)
  }

  review
}

fn entries_for(page: Page, at: Size, placement: Placement, article: Int) -> List<ReviewEntry> {
  claim every entry: ReviewEntry {
    result.has(entry) == (entry.article == article and entry.is_due(page, at, placement))
  }

  flags_for(page, at, placement).map(flag => {
    candidates = flag.articles.map(candidate => candidate + 1)
    ReviewEntry { block: page.blocks[at].id, article, reason: flag.reason, candidates }
  })
}

pub fn Report.as_json(self) -> Text {
  claim json.means(result, self)

  "{json.pretty(json.encode(self))}\n"
}

pub fn Report.as_text(self) -> Text {
  claim result == @listing()

  var sections = @articles.map(article => article.as_text())
  if not @review.is_empty() {
    lines = @review.map(entry => "  {entry.block}, in article {entry.article}: {@explain(entry)}\n")
    sections.push("To review\n{lines.join("")}")
  }

  sections.join("\n")
}

fn ArticleEntry.as_text(self) -> Text {
  claim result == @listing()

  lines = @blocks.map(block => block.as_text())
  note = if @headline is none { " (no headline)" } else { "" }
  "Article {@number}{note}\n{lines.join("")}"
}

fn BlockEntry.as_text(self) -> Text {
  claim result == @line() by { cases @kind }

  "  {@kind.name.pad_end(8)}  {@id}\n"
}

fn Report.explain(self, entry: ReviewEntry) -> Text {
  claim result == @explanation(entry)

  others = entry.candidates
    .filter(number => number != entry.article)
    .map(number => @name_of(number))
    .join(" or ")
  match entry.reason {
    :tie => "equally good claims; it may belong to {others}"
    :rival => "a weaker claim too; it may belong to {others}"
    :cut_off => "a story boundary keeps it out of {others}"
    :no_headline => "no headline claims it"
    :on_boundary => "a story boundary runs through it"
    :overlap => "it overlaps other text"
  }
}

fn Report.name_of(self, number: Int) -> Text {
  claim result == @title(number)

  headline = @articles[number - 1].headline else return "article {number}"
  "article {number} ({headline})"
}
