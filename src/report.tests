import random
import ./divider { Divider, Point }
import ./geometry { Span }
import ./page { Block, Decision }
import ./sketches { index_of, sketch }
import ./groups { DividedGroup }

fn report_on(drawing: Str) -> Report {
  page = sketch(drawing)
  Report(page, assemble(page))
}

test "the text lists the articles, and then explains each flag" {
  drawing = """
    AAA BBB
     aaaaa
    CCC DDD
      bbbbb
    EEEEEEE
    ccc#ddd
    =======
    eee
    ===
    eee
    """
  expect report_on(drawing).as_text() == """
    Article 1
      headline  A
      body      a

    Article 2
      headline  B

    Article 3
      headline  C

    Article 4
      headline  D
      body      b

    Article 5
      headline  E
      body      c

    Article 6 (no headline)
      body      d

    Article 7 (no headline)
      body      e

    To review
      a, in article 1: equally good claims; it may belong to article 2 (B)
      b, in article 4: a weaker claim too; it may belong to article 3 (C)
      d, in article 6: a story boundary keeps it out of article 5 (E)
      e, in article 7: no headline claims it
      e, in article 7: a story boundary runs through it

    """
}

test "the JSON has the articles and the flags" {
  expect json.encode(report_on("AA BB\naaaaa\n=====\nbbbbb"))
    == [
      `{"articles":[{"number":1,"headline":"A","blocks":[{"id":"A","kind":"headline"},`,
      `{"id":"a","kind":"body"}]},`,
      `{"number":2,"headline":"B","blocks":[{"id":"B","kind":"headline"}]},`,
      `{"number":3,"headline":null,"blocks":[{"id":"b","kind":"body"}]}],`,
      `"review":[{"block":"a","article":1,"reason":"tie","candidates":[1,2]},`,
      `{"block":"b","article":3,"reason":"no_headline","candidates":[]}]}`,
    ].join("")
}

// Blocks and dividers thrown on a small grid, so that they often overlap, touch and tie.
fn jumble(edit rng: random.Rng) -> Page {
  blocks = List.filled_by(rng.below(25), index => Block {
    id: "{index}",
    kind: Kind.all[rng.below(4)],
    x: any_span(edit rng),
    y: any_span(edit rng),
  })

  dividers = List.filled_by(rng.below(5), _ => {
    Divider.between(any_point(edit rng), any_point(edit rng), rng.chance(0.7))
  })

  Page(blocks, dividers.filter_map(divider => divider))
}

fn any_span(edit rng: random.Rng) -> Span {
  start = rng.below(20)
  Span { start, end: start + 1 + rng.below(8) }
}

fn any_point(edit rng: random.Rng) -> Point { Point { x: rng.below(28), y: rng.below(28) } }

test "the report on any jumble has each block once, and every doubt" (seed: u64) {
  var rng = random.new(seed)
  page = jumble(edit rng)
  reading = assemble(page)
  report = Report(page, reading)

  printed = report.articles.flat_map(article => article.blocks.map(block => block.id))
  expect printed.sorted() == page.blocks.map(block => block.id).sorted()
  for at, placement in reading.placements {
    expect reading.articles[placement.verdict.owner].has(at)
    expect (placement.verdict.doubt is not none) == report.review.any(entry => {
      entry.block == page.blocks[at].id and entry.reason is :tie | :rival
    })
  }
}

test "the order of the input makes no difference" (seed: u64) {
  var rng = random.new(seed)
  page = jumble(edit rng)
  var blocks = copy page.blocks
  rng.shuffle(edit blocks)
  shuffled = Page(blocks, page.dividers.reversed())
  expect Report(shuffled, assemble(shuffled)) == Report(page, assemble(page))
}

// Decisions that the rules for entries allow, though a boundary may not.
fn with_any_decisions(page: Page, edit rng: random.Rng) -> Page {
  var decisions = Map<Size, Decision>(), nameable = List<Size>(), movers = List<Size>()
  for at, block in page.blocks {
    if rng.chance(0.15) {
      movers.push(at)
      continue
    }

    if rng.chance(0.15) { decisions[at] = :starts }
    if decisions.has(at) or block.kind is :headline { nameable.push(at) }
  }

  for at in movers {
    allowed = nameable.filter(named => {
      page.blocks[named].kind is :headline or page.blocks[at].kind is not :headline
    })

    decisions[at] = :goes_with(rng.choice(allowed) else continue)
  }

  page.with_decisions(decisions)
}

test "any decisions on a jumble are obeyed, unless a boundary is in the way" {
  var rng = random.new(each(0..2000))
  page = with_any_decisions(jumble(edit rng), edit rng)
  reading = assemble(page) catch pair {
    (decided, other) = (index_of(page, pair.decided), index_of(page, pair.other))
    expect page.has_boundary_between(page.blocks[decided], page.blocks[other])
    expect page.is_decided(decided)
    expect page.is_decided(other) or page.blocks[other].kind is :headline
    return
  }

  review = Report(page, reading).review
  for at, decision in page.decisions {
    [article] = reading.articles.filter(each => each.has(at)) else panic("it's in one article")
    block = page.blocks[at]
    expect page.may_join(article, at)
    expect review.all(entry => entry.block != block.id or entry.reason is :on_boundary | :overlap)
    match decision {
      :goes_with(named) => expect article.has(named)
      :starts => {
        expect article.count(other => page.decisions.get(other) == :starts) == 1
        expect (page.blocks[article[0]].kind is :headline) == (block.kind is :headline)
        expect page.is_decided(article[0])
      }
    }
  }
}

// The undecided body blocks that begin the articles of a reading in which nothing is joined.
fn loose_in(page: Page, unjoined: Reading) -> List<Size> {
  unjoined.articles
    .map(article => article[0])
    .filter(at => page.blocks[at].kind is :body and not page.decisions.has(at))
}

test "joining changes only a jumble that has loose blocks, and they stay flagged" {
  var rng = random.new(each(0..2000))
  undecided = jumble(edit rng)
  page = each(undecided, with_any_decisions(undecided, edit rng))
  unjoined = assemble(page) catch _ {
    expect Report.on(page, joins_loose: true) fails DividedGroup { .. }
    return
  }

  report = Report.on(page, joins_loose: true)
  loose = loose_in(page, unjoined)
  if loose.is_empty() { expect report == Report(page, unjoined) }
  for at in loose {
    id = page.blocks[at].id
    expect report.review.any(entry => {
      entry.block == id
        and entry.reason is :no_headline | :cut_off
        and report.articles[entry.article - 1].blocks.any(block => block.id == id)
    })
  }
}

// The README's rule, with none of the program's geometry.
fn is_before(headline: Block, block: Block) -> Bool {
  (a, b) = (headline.x, block.x)
  shared = min(a.end, b.end) - max(a.start, b.start)
  share_a_column = 10 * shared >= min(a.end - a.start, b.end - b.start)
  if share_a_column { headline.y.start < block.y.start } else { a.end < b.end }
}

test "with no boundaries, joining reads a jumble as a decision about each loose block would" {
  var rng = random.new(each(0..2000))
  original = jumble(edit rng)
  undivided = original.with_dividers(original.dividers.filter(divider => not divider.is_boundary))
  page = each(undivided, with_any_decisions(undivided, edit rng))
  unjoined = assemble(page)
  headlines = unjoined.articles.join([]).filter(at => page.blocks[at].kind is :headline)

  var decisions = copy page.decisions
  for at in loose_in(page, unjoined) {
    last = headlines.last_where(headline => is_before(page.blocks[headline], page.blocks[at]))
      else continue
    named = if page.decisions.get(last) is some(:goes_with(other)) { other } else { last }
    decisions[at] = :goes_with(named)
  }

  expect with_loose_joined(page, unjoined).articles
    == assemble(page.with_decisions(decisions)).articles
}
