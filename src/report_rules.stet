// What a report has to say, and how it has to be printed, for the claims in report.stet.
part of report

// The report shows a reading that keeps all the rules. The other parts say what follows from that
// for someone who sees only the report's ids.
pub spec fn Report.is_right_for(self, page: Page) -> Bool {
  opaque

  (any reading: Reading { @shows(page, reading) })
    and @has_each_block_once(page)
    and @keeps_the_boundaries(page)
    and @flags_each_doubt(page)
    and @flags_each_tie(page)
    and @flags_just_the_overlaps(page)
    and @puts_each_with_the_named(page)
    and @doubts_no_decision(page)
}

spec fn Report.shows(self, page: Page, reading: Reading) -> Bool {
  keeps_the_rules(page, reading)
    and @has_articles_of(page, reading)
    and @has_flags_of(page, reading)
}

// Which blocks are loose depends on the very reading that's given without the option.
pub spec fn Report.joins_as_asked(self, page: Page, joins_loose: Bool) -> Bool {
  opaque

  has_valid_decisions(page)
    and assemble(page) returns unjoined
    and has_right_guesses(page, none, unjoined)
    and @joins(page, unjoined, joins_loose)
}

// With no loose block, the option changes nothing. Any that there are stay flagged.
spec fn Report.joins(self, page: Page, unjoined: Reading, joins_loose: Bool) -> Bool {
  opaque

  if joins_loose and any at in 0..page.blocks.size { is_loose(page, unjoined.articles, at) } {
    @flags_each_loose_block(page, unjoined) and any reading: Reading {
      @shows(page, reading) and has_right_guesses(page, unjoined.articles[..], reading)
    }
  } else {
    @shows(page, unjoined)
  }
}

spec fn Report.flags_each_loose_block(self, page: Page, unjoined: Reading) -> Bool {
  opaque

  every at, block in page.blocks {
    if is_loose(page, unjoined.articles, at) { @doubts_the_owner_of(block.id) }
  }
}

spec fn Report.doubts_the_owner_of(self, id: Text) -> Bool {
  any entry in @review {
    entry.block == id
      and @has(entry.article - 1, id)
      and entry.reason is not :on_boundary | :overlap
  }
}

spec fn Report.has(self, article: Int, id: Text) -> Bool {
  opaque

  @articles.get(article) is some(entry) and any block in entry.blocks { block.id == id }
}

pub spec fn Report.has_each_block_once(self, page: Page) -> Bool {
  opaque

  every id: Text {
    @times_read(id) == Int(page.blocks.any(block => block.id == id))
  }
}

spec fn Report.times_read(self, id: Text) -> Int {
  @articles.sum(article => article.blocks.count(block => block.id == id))
}

spec fn Report.keeps_the_boundaries(self, page: Page) -> Bool {
  opaque

  every article in 0..@articles.size {
    every at, block in page.blocks {
      if @has(article, block.id) { @is_open_to(page, article, at) }
    }
  }
}

// No story boundary divides the block from anything in the article.
spec fn Report.is_open_to(self, page: Page, article: Int, block: Size) -> Bool {
  opaque

  every at, member in page.blocks {
    if @has(article, member.id) { not is_divided(page, at, block) }
  }
}

// `upper` is in the article, and the block could be too.
spec fn Report.could_follow(self, page: Page, article: Int, upper: Size, block: Size) -> Bool {
  opaque

  upper < page.blocks.size
    and @has(article, page.blocks[upper].id)
    and @is_open_to(page, article, block)
}

// Undecided text stays with the story over it, or else it's flagged with that story as a candidate.
spec fn Report.flags_each_doubt(self, page: Page) -> Bool {
  opaque

  every at, block in page.blocks {
    every upper in 0..at {
      every article in 0..@articles.size {
        if not page.decisions.has(at)
            and leads_into(page, upper, at)
            and @could_follow(page, article, upper, at) {
          @has(article, block.id) or any entry in @review {
            entry.block == block.id
              and entry.reason is :tie | :rival
              and entry.candidates.has(article + 1)
          }
        }
      }
    }
  }
}

spec fn Report.has_best_headline(self, page: Page, article: Int, block: Size) -> Bool {
  opaque

  any headline in 0..block {
    heads_best(page, headline, block) and @could_follow(page, article, headline, block)
  }
}

spec fn Report.flags_each_tie(self, page: Page) -> Bool {
  opaque

  every at, block in page.blocks {
    every later in 0..@articles.size {
      every earlier in 0..later {
        if not page.decisions.has(at)
            and @has_best_headline(page, earlier, at)
            and @has_best_headline(page, later, at) {
          any entry in @review { entry.block == block.id and entry.reason is :tie }
        }
      }
    }
  }
}

spec fn Report.puts_each_with_the_named(self, page: Page) -> Bool {
  opaque

  every at, block in page.blocks {
    every named, other in page.blocks {
      every article in 0..@articles.size {
        if page.decisions.get(at) is some(:goes_with(target)) and target == named {
          @has(article, block.id) == @has(article, other.id)
        }
      }
    }
  }
}

spec fn Report.doubts_no_decision(self, page: Page) -> Bool {
  opaque

  every at, block in page.blocks {
    every entry in @review {
      if page.decisions.has(at) and entry.block == block.id {
        entry.reason is :on_boundary | :overlap
      }
    }
  }
}

spec fn Report.flags_just_the_overlaps(self, page: Page) -> Bool {
  opaque

  every block in page.blocks { @flags_an_overlap(block.id) == is_overlapping(page, block) }
}

spec fn Report.flags_an_overlap(self, id: Text) -> Bool {
  any entry in @review { entry.block == id and entry.reason is :overlap }
}

// The same articles in the same order, and each has the same blocks in the same order.
spec fn Report.has_articles_of(self, page: Page, reading: Reading) -> Bool {
  @articles.size == reading.articles.size
    and every at, entry in @articles { entry.shows(page, reading.articles[at], at + 1) }
}

spec fn ArticleEntry.shows(self, page: Page, article: [Size], number: Int) -> Bool {
  opaque

  @number == number
    and @blocks.size == article.size
    and (every position, at in article {
      page.blocks.get(at) is some(block)
        and @blocks[position].id == block.id
        and @blocks[position].kind == block.kind
    })
    and @headline == @blocks.first_where(block => block.kind is :headline)?.id
}

// Every flag that's due is listed, and no other.
spec fn Report.has_flags_of(self, page: Page, reading: Reading) -> Bool {
  opaque

  every entry: ReviewEntry {
    @review.has(entry)
      == any at, article in reading.articles { entry.is_due_in(page, reading, article, at + 1) }
  }
}

spec fn ReviewEntry.is_due_in(
  self,
  page: Page,
  reading: Reading,
  article: [Size],
  number: Int,
) -> Bool {
  opaque

  @article == number and any at in article {
    reading.placements.get(at) is some(placement) and @is_due(page, at, placement)
  }
}

spec fn ReviewEntry.is_due(self, page: Page, at: Size, placement: Placement) -> Bool {
  opaque

  at < page.blocks.size and @block == page.blocks[at].id and any flag: Flag {
    flag.is_due(page, at, placement)
      and @reason == flag.reason
      and @candidates == flag.articles.map(article => article + 1)
  }
}

pub spec fn Report.is_printed_as(self, output: [u8], is_json: Bool) -> Bool {
  if is_json { json.means(output, self) } else { output == @listing() }
}

// A line for each block of each article, and then one for each flag.
spec fn Report.listing(self) -> [u8] {
  opaque

  articles = @articles.map(article => article.listing())
  flags = @review.map(entry => @flag_line(entry)).join("")
  (if @review.is_empty() { articles } else { articles + ["To review\n".bytes + flags] }).join("\n")
}

spec fn ArticleEntry.listing(self) -> [u8] {
  heading = if @headline is none {
    "Article {@number} (no headline)\n"
  } else {
    "Article {@number}\n"
  }

  heading.bytes + @blocks.map(block => block.line()).join("")
}

spec fn BlockEntry.line(self) -> [u8] {
  match @kind {
    :headline => "  headline  {@id}\n"
    :body => "  body      {@id}\n"
    :picture => "  picture   {@id}\n"
    :caption => "  caption   {@id}\n"
  }
}

spec fn Report.flag_line(self, entry: ReviewEntry) -> [u8] {
  "  {entry.block}, in article {entry.article}: ".bytes + @explanation(entry) + "\n"
}

spec fn Report.explanation(self, entry: ReviewEntry) -> [u8] {
  others = entry.candidates
    .filter(number => number != entry.article)
    .map(number => @title(number))
    .join(" or ")
  match entry.reason {
    :tie => "equally good claims; it may belong to ".bytes + others
    :rival => "a weaker claim too; it may belong to ".bytes + others
    :cut_off => "a story boundary keeps it out of ".bytes + others
    :no_headline => "no headline claims it"
    :on_boundary => "a story boundary runs through it"
    :overlap => "it overlaps other text"
  }
}

spec fn Report.title(self, number: Int) -> [u8] {
  if @articles.get(number - 1)?.headline is some(headline) {
    "article {number} ({headline})"
  } else {
    "article {number}"
  }
}
