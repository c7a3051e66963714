// Lays out random stories on a straight page, as a newspaper would. The right reading is known from
// how the page was made, without using any of the program's rules. scanner.tests makes it crooked.
import random
import ./divider { Divider, Point }
import ./geometry { Span }
import ./page { Block, Kind, Page }

const column_pitch = 330
const gutter = 30
const margin = 200

// Some columns of the page, between two heights.
data Area { columns: Span, y: Span }

type Typesetter {
  rng: random.Rng,
  max_error: Int,  // in pixels
  blocks: List<Block> = [],
  dividers: List<Divider> = [],
  stories: List<List<Text>> = [],
}

// Returns the page, and the ids of each of its stories in reading order. Each block's edges are up
// to `max_error` pixels out.
pub fn typeset(seed: Int, max_error: Int = 0) -> (Page, List<List<Text>>) {
  var rng = random.new(seed)

  // skew.tests names two pages that once failed by their seeds, which rely on this being skipped.
  _ = rng.next()
  columns = Span { start: 0, end: 1 + rng.below(8) }
  var setter = Typesetter { rng, max_error }
  setter.fill(Area { columns, y: Span { start: 0, end: 4000 } })
  (Page(setter.blocks, setter.dividers), setter.stories)
}

// The same page, with a plain divider over each picture, under its caption, both or neither.
pub fn with_framed_pictures(page: Page, seed: Int) -> Page {
  var rng = random.new(seed), dividers = copy page.dividers
  for block in page.blocks {
    if block.kind.is_text or rng.chance(0.3) { continue }

    y = if block.kind is :picture { block.y.start - 10 } else { block.y.end + 10 }
    divider = Divider.between(Point { x: block.x.start, y }, Point { x: block.x.end, y }, false)
    dividers.push(divider else panic("a divider has a length"))
  }

  page.with_dividers(dividers)
}

// Two stories, one over the other. The lower one's headline is over only its first columns, and the
// rest start beside it.
pub fn typeset_beside_a_headline(seed: Int) -> (Page, List<List<Text>>) {
  var setter = Typesetter { rng: random.new(seed), max_error: 0 }
  columns = Span { start: 0, end: 2 + setter.rng.below(4) }
  var upper: List<Text> = [setter.add(:headline, pixels_of(columns), Span { start: 0, end: 60 })]
  for column in 0..columns.end {
    // A column may end in a picture, or be all picture.
    top = if column == 0 { 1500 } else { [80, 1200, 1500][setter.rng.below(3)] }
    upper += setter.set_paragraphs(column, 80, if top < 1500 { top - 20 } else { top })
    if top < 1500 {
      x = pixels_of(Span { start: column, end: column + 1 })
      upper.push(setter.add(:picture, x, Span { start: top, end: 1500 }))
    }
  }

  headed = 1 + setter.rng.below(columns.end - 1)
  words = Span { start: 0, end: 100 + setter.rng.below(headed * column_pitch - gutter - 99) }
  var lower: List<Text> = [setter.add(:headline, words, Span { start: 1540, end: 1600 })]
  for column in 0..columns.end {
    top = if column < headed { 1620 } else { 1525 + setter.rng.below(40) }
    lower += setter.set_paragraphs(column, top, 3000)
  }

  (Page(setter.blocks, []), [upper, lower])
}

// Two stories, one over the other. The upper one runs over to a last column that's beside both, and
// may start at any height beside it.
pub fn typeset_running_over(seed: Int) -> (Page, List<List<Text>>) {
  var setter = Typesetter { rng: random.new(seed), max_error: 0 }
  columns = Span { start: 0, end: 2 + setter.rng.below(3) }
  last = pixels_of(Span { start: columns.end - 1, end: columns.end })

  // A picture may be on top of the headline, beside it or under it, and have text under it or none.
  (headline_top, picture_top) = [(0, -1), (320, 0), (0, 0), (0, 80)][setter.rng.below(4)]
  room = if picture_top == headline_top { last.start - gutter } else { last.end }
  words = Span { start: 0, end: 100 + setter.rng.below(room - 99) }
  var upper: List<Text> = [
    setter.add(:headline, words, Span { start: headline_top, end: headline_top + 60 }),
  ]
  var text_top = headline_top + 80
  if picture_top >= 0 {
    is_on_top = picture_top < headline_top
    foot = if is_on_top or setter.rng.chance(0.5) { 300 } else { 1500 }
    x = if is_on_top { pixels_of(columns) } else { last }
    upper.push(setter.add(:picture, x, Span { start: picture_top, end: foot }))
    text_top = max(text_top, foot + 20)
  }

  for column in 0..columns.end {
    top = if column == columns.end - 1 { text_top } else { headline_top + 80 }
    upper += setter.set_paragraphs(column, top, 1500)
  }

  top = if setter.rng.chance(0.5) { 0 } else { setter.rng.below(1450) }
  first_paragraph = Span { start: top, end: top + 6 + setter.rng.below(100) }
  x = pixels_of(Span { start: columns.end, end: columns.end + 1 })
  upper.push(setter.add(:body, x, first_paragraph))
  upper += setter.set_paragraphs(columns.end, first_paragraph.end + 8, 3000)

  setter.set_story(Area { columns, y: Span { start: 1560, end: 3000 } })
  (Page(setter.blocks, []), [upper] + setter.stories)
}

// A story whose picture has a long caption. That may open with a credit, and is set in stretches of
// one to four columns, with a line across them between one stretch and the next.
pub fn typeset_long_caption(seed: Int) -> (Page, List<Text>) {
  var setter = Typesetter { rng: random.new(seed), max_error: 2 }
  columns = Span { start: 0, end: 1 + setter.rng.below(4) }
  full = pixels_of(columns)
  var story: List<Text> = [setter.add(:headline, full, Span { start: 0, end: 60 })]
  for column in 0..columns.end { story += setter.set_paragraphs(column, 80, 1500) }
  story.push(setter.add(:picture, full, Span { start: 1520, end: 1900 }))
  if setter.rng.chance(0.5) {
    start = setter.rng.below(full.end - 120)
    story.push(
      setter.add(:caption, Span { start, end: start + 120 }, Span { start: 1905, end: 1920 })
    )
  }

  for stretch in 0..1 + setter.rng.below(3) {
    top = 1930 + 200 * stretch
    if stretch > 0 {
      across = Span { start: setter.rng.below(200), end: full.end - setter.rng.below(90) }
      story.push(setter.add(:caption, across, Span { start: top - 40, end: top - 10 }))
    }

    for column in 0..columns.end {
      x = pixels_of(Span { start: column, end: column + 1 })
      for line in 0..1 + setter.rng.below(3) {
        words = if line == 0 { x } else { Span { ..x, end: x.end - setter.rng.below(200) } }
        y = Span { start: top + 50 * line, end: top + 50 * line + 42 }
        story.push(setter.add(:caption, words, y))
      }
    }
  }

  (Page(setter.blocks, []), story)
}

fn Typesetter.fill(edit self, area: Area) {
  Area { columns, y } = area
  if columns.length() > 1 and @rng.chance(0.4) {
    cut = columns.start + 1 + @rng.below(columns.length() - 1)
    x = cut * column_pitch - gutter / 2
    @maybe_divide(on_page(x, y.start), on_page(x, y.end))
    @fill(Area { columns: Span { ..columns, end: cut }, y })
    @fill(Area { columns: Span { ..columns, start: cut }, y })
  } else if y.length() > 1400 and @rng.chance(0.8) {
    cut = y.start + 700 + @rng.below(y.length() - 1400)
    x = pixels_of(columns)
    @maybe_divide(on_page(x.start, cut), on_page(x.end, cut))
    @fill(Area { columns, y: Span { ..y, end: cut - 20 } })
    @fill(Area { columns, y: Span { ..y, start: cut + 20 } })
  } else {
    @set_story(area)
  }
}

fn Typesetter.set_story(edit self, area: Area) {
  Area { columns, y } = area
  full = pixels_of(columns)
  ragged = Span { ..full, end: full.end - @rng.below(200) }
  var story: List<Text> = [@add(:headline, ragged, Span { start: y.start, end: y.start + 60 })]

  first = columns.start + @rng.below(columns.length())
  top = y.start + 80 + 100 * @rng.below(3)
  picture = Area {
    columns: Span { start: first, end: first + 1 + @rng.below(columns.end - first) },
    y: Span { start: top, end: top + 200 },
  }

  has_picture = @rng.chance(0.6)

  for column in columns.start..columns.end {
    if has_picture and picture.columns.start <= column < picture.columns.end {
      story += @set_paragraphs(column, y.start + 80, top - 20)
      story += @set_paragraphs(column, top + 260, y.end)
    } else {
      story += @set_paragraphs(column, y.start + 80, y.end)
    }
  }

  if has_picture {
    x = pixels_of(picture.columns)
    story.push(@add(:picture, x, picture.y))
    story.push(@add(:caption, x, Span { start: top + 210, end: top + 240 }))
  }

  @stories.push(story)
}

fn Typesetter.set_paragraphs(edit self, column: Int, top: Int, bottom: Int) -> List<Text> {
  x = pixels_of(Span { start: column, end: column + 1 })
  var ids = List<Text>(), start = top
  while start < bottom {
    wanted = start + 40 + @rng.below(400)
    end = if wanted + 50 > bottom { bottom } else { wanted }
    ids.push(@add(:body, x, Span { start, end }))
    start = end + 8
  }

  ids
}

fn pixels_of(columns: Span) -> Span {
  Span { start: columns.start * column_pitch, end: columns.end * column_pitch - gutter }
}

fn on_page(x: Int, y: Int) -> Point { Point { x: margin + x, y: margin + y } }

// The span's place on the page, with each end a few pixels out.
fn Typesetter.roughly(edit self, span: Span) -> Span {
  Span { start: margin + span.start + @error(), end: margin + span.end + @error() }
}

fn Typesetter.error(edit self) -> Int { @rng.below(2 * @max_error + 1) - @max_error }

fn Typesetter.add(edit self, kind: Kind, x: Span, y: Span) -> Text {
  id = "{kind.name}{@blocks.size}"
  block = Block { id, kind, x: @roughly(x), y: @roughly(y) }
  @blocks.push(block)
  id
}

fn Typesetter.maybe_divide(edit self, a: Point, b: Point) {
  if @rng.chance(0.4) { return }

  divider = Divider.between(a, b, @rng.chance(0.7)) else panic("a divider has a length")
  @dividers.push(divider)
}
