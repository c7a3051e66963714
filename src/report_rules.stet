// What a report has to say, and how it has to be printed, for the claims in report.stet.
part of report

// The same articles in the same order, and each has the same blocks in the same order.
spec fn Report.has_articles_of(self, page: Page, reading: Reading) -> Bool {
  @articles.size == reading.articles.size
    and every at, entry in @articles { entry.shows(page, reading.articles[at], at + 1) }
}

spec fn ArticleEntry.shows(self, page: Page, article: [Size], number: Int) -> Bool {
  opaque

  @number == number
    and @blocks.size == article.size
    and (every turn, at in article {
      page.blocks.get(at) is some(block)
        and @blocks[turn].id == block.id
        and @blocks[turn].kind == block.kind
    })
    and @headline == @blocks.first_where(block => block.kind is :headline)?.id
}

// Every flag that's due is listed, and no other.
spec fn Report.has_flags_of(self, page: Page, reading: Reading) -> Bool {
  every entry: ReviewEntry {
    @review.has(entry)
      == any at, article in reading.articles { entry.is_due_in(page, reading, article, at + 1) }
  }
}

spec fn ReviewEntry.is_due_in(
  self,
  page: Page,
  reading: Reading,
  article: [Size],
  number: Int,
) -> Bool {
  opaque

  @article == number and any at in article {
    at < page.blocks.size
      and reading.placements.get(at) is some(placement)
      and @is_due(page, page.blocks[at], placement)
  }
}

spec fn ReviewEntry.is_due(self, page: Page, block: Block, placement: Placement) -> Bool {
  opaque

  @block == block.id and any flag: Flag {
    flag.is_due(page, block, placement)
      and @reason == flag.reason
      and @candidates == flag.articles.map(article => article + 1)
  }
}

// A line for each block of each article, and then one for each flag.
pub spec fn Report.listing(self) -> [u8] {
  opaque

  articles = @articles.map(article => article.listing())
  flags = @review.map(entry => @flag_line(entry)).join("")
  (if @review.is_empty() { articles } else { articles + ["To review\n".bytes + flags] }).join("\n")
}

spec fn ArticleEntry.listing(self) -> [u8] {
  heading = if @headline is none {
    "Article {@number} (no headline)\n"
  } else {
    "Article {@number}\n"
  }

  heading.bytes + @blocks.map(block => block.line()).join("")
}

spec fn BlockEntry.line(self) -> [u8] {
  match @kind {
    :headline => "  headline  {@id}\n"
    :body => "  body      {@id}\n"
    :picture => "  picture   {@id}\n"
    :caption => "  caption   {@id}\n"
  }
}

spec fn Report.flag_line(self, entry: ReviewEntry) -> [u8] {
  "  {entry.block}, in article {entry.article}: ".bytes + @explanation(entry) + "\n"
}

spec fn Report.explanation(self, entry: ReviewEntry) -> [u8] {
  others = entry.candidates
    .filter(number => number != entry.article)
    .map(number => @title(number))
    .join(" or ")
  match entry.reason {
    :tie => "equally good claims; it may belong to ".bytes + others
    :rival => "a weaker claim too; it may belong to ".bytes + others
    :cut_off => "a story boundary keeps it out of ".bytes + others
    :no_headline => "no headline claims it"
    :on_boundary => "a story boundary runs through it"
  }
}

spec fn Report.title(self, number: Int) -> [u8] {
  if @articles.get(number - 1)?.headline is some(headline) {
    "article {number} ({headline})"
  } else {
    "article {number}"
  }
}
