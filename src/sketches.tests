// Makes pages for tests out of drawings, in which each character is a square of 20 pixels.
//
//   A to Z   a headline        1 to 9   a picture      - |   a plain divider
//   a to z   a body block      * + ~    a caption      = #   a story boundary
//
// A block is the smallest rectangle around every use of its character, which is also its id.
import ./articles { Reading, assemble }
import ./divider { Divider, Point }
import ./geometry { Span }
import ./loose { with_loose_joined }
import ./page { Block, Decision, Kind, Page }
import ./pieces { joined }
import ./review { flags_for }

const cell = 20

table kind_of(mark: u8) -> Kind? {
  'a'..='z'         => :body
  'A'..='Z'         => :headline
  '1'..='9'         => :picture
  '*' or '+' or '~' => :caption
  else              => none
}

fn span_of(cells: [Int]) -> Span {
  sorted = cells.sorted()
  Span { start: sorted[0] * cell + 2, end: (sorted[sorted.size - 1] + 1) * cell - 2 }
}

// The divider whose first character is at this place, if there's one.
fn divider_from(marks: Map<(Int, Int), u8>, x: Int, y: Int) -> Divider? {
  mark = try marks.get((x, y))
  (right, down) = match mark {
    '-' | '=' => (1, 0)
    '|' | '#' => (0, 1)
    else => return none
  }

  if marks.get((x - right, y - down)) == mark { return none }

  var length = 1
  while marks.get((x + right * length, y + down * length)) == mark { length += 1 }

  start = Point { x: x * cell + down * cell / 2, y: y * cell + right * cell / 2 }
  end = Point { x: start.x + right * length * cell, y: start.y + down * length * cell }
  Divider.between(start, end, mark is '=' | '#')
}

pub fn sketch(drawing: Str) -> Page {
  var marks = Map<(Int, Int), u8>(), places = Map<u8, List<(Int, Int)>>()
  for y, line in drawing.lines() {
    for x, mark in line.bytes {
      marks[(x, y)] = mark
      places.get_or_insert(mark, []).push((x, y))
    }
  }

  blocks = places.filter_map((mark, cells) => Block {
    id: "{Char(mark)}",
    kind: try kind_of(mark),
    x: span_of(cells.map(place => place.0)),
    y: span_of(cells.map(place => place.1)),
  })

  Page(blocks, marks.keys().filter_map(((x, y)) => divider_from(marks, x, y)))
}

pub fn index_of(page: Page, id: Str) -> Size {
  page.blocks.find_where(block => block.id == id) else panic("the sketch has no such block")
}

pub fn ids(page: Page, blocks: [Size]) -> Text { blocks.map(at => page.blocks[at].id).join("") }

// A drawing's page, with decisions such as "B! c>B": B starts, and c goes with B.
fn decided(drawing: Str, decisions: Str) -> Page {
  page = joined(sketch(drawing))
  page.with_decisions(Map.of(decisions.words().list(), word => {
    decision: Decision = if word[1] == '!' {
      :starts
    } else {
      :goes_with(index_of(page, word[2..]))
    }

    (index_of(page, word[..1]), decision)
  }))
}

fn reading_of(page: Page, joins_loose: Bool) -> Reading {
  if joins_loose { with_loose_joined(page, assemble(page)) } else { assemble(page) }
}

// The ids of a drawing's blocks in reading order, with a space between articles.
pub fn read_aloud(drawing: Str, decisions: Str = "", joins_loose: Bool = false) -> Text {
  page = decided(drawing, decisions)
  reading_of(page, joins_loose).articles.map(article => ids(page, article)).join(" ")
}

// A drawing's flags, such as "c:tie(AB)". An article is named by its first block.
pub fn flags(drawing: Str, decisions: Str = "", joins_loose: Bool = false) -> Text {
  page = decided(drawing, decisions)
  reading = reading_of(page, joins_loose)
  var found = List<Text>()
  for at, placement in reading.placements {
    for flag in flags_for(page, at, placement) {
      openers = flag.articles.map(article => reading.articles[article][0])
      found.push("{page.blocks[at].id}:{flag.reason.name}({ids(page, openers)})")
    }
  }

  found.join(" ")
}
