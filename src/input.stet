// Reads a page from JSON, and refuses one that makes no sense.
import json { Json }
import ./divider { Divider, Point }
import ./geometry { Length, Pixel, Span }
import ./layout { has_unique_ids }
import ./page { Block, Kind, Page }

type Id = Text
  where not it.is_blank(), "can't be blank",
    not it.chars.any(char => char.is_unsafe_to_print()), "can't have control characters"

data BlockInput { id: Id, kind: Kind, x: Pixel, y: Pixel, width: Length, height: Length }

data DividerInput { x1: Pixel, y1: Pixel, x2: Pixel, y2: Pixel, story_boundary: Bool = false }

data PageInput is Json { blocks: List<BlockInput>, dividers: List<DividerInput> = [] }

pub data InvalidPage { message: Text }

fn BlockInput.block(self) -> Block {
  Block {
    id: @id,
    kind: @kind,
    x: Span { start: @x, end: @x + @width },
    y: Span { start: @y, end: @y + @height },
  }
}

fn DividerInput.divider(self) -> Divider? {
  Divider.between(Point { x: @x1, y: @y1 }, Point { x: @x2, y: @y2 }, @story_boundary)
}

pub fn parse(source: [u8]) -> Page {
  claim if succeeds { is_page_in(source, result) and has_unique_ids(result) }

  // No valid page is refused.
  claim every given: PageInput {
    if given.is_in(source) { succeeds == given.is_valid() }
  }

  // Strict decoding keeps a misspelled field from silently dropping a story boundary.
  given = json.decode_strict<PageInput>(source) catch e { fail InvalidPage { message: "{e}" } }

  var ids = Set<Text>()
  for done, block in given.blocks {
    invariant every id: Text {
      given.blocks[..done].count(other => other.id == id) == Int(ids.has(id))
    }

    if ids.has(block.id) {
      fail InvalidPage { message: "two blocks have the id {json.quote(block.id)}" }
    }

    ids.add(block.id)
  }

  var dividers = List<Divider>()
  for at, line in given.dividers {
    invariant dividers.size == at
      and every done, divider in dividers { given.dividers[done].is_read_as(divider) }

    dividers.push(line.divider()
      else fail InvalidPage { message: "\"dividers[{at}]\": both ends are the same point" })
  }

  Page(given.blocks.map(block => block.block()), dividers)
}

// The page has just the blocks and dividers that the JSON gives, where it gives them.
pub spec fn is_page_in(source: [u8], page: Page) -> Bool {
  opaque

  any given: PageInput { given.is_in(source) and given.is_read_as(page) }
}

spec fn PageInput.is_in(self, source: [u8]) -> Bool {
  is_utf8(json.unmarked(source)) and json.means_strictly(json.unmarked(source), self)
}

spec fn PageInput.is_valid(self) -> Bool {
  (every id: Text { @blocks.count(block => block.id == id) <= 1 })
    and every line in @dividers { line.x1 != line.x2 or line.y1 != line.y2 }
}

spec fn PageInput.is_read_as(self, page: Page) -> Bool {
  page.slack == 0
    and page.blocks.size == @blocks.size
    and (every given in @blocks {
      any block in page.blocks { given.is_read_as(block) }
    })
    and (every block in page.blocks {
      any given in @blocks { given.is_read_as(block) }
    })
    and page.dividers.size == @dividers.size
    and every at, given in @dividers { given.is_read_as(page.dividers[at]) }
}

spec fn BlockInput.is_read_as(self, block: Block) -> Bool {
  block.id == @id
    and block.kind == @kind
    and block.x.start == @x
    and block.x.end - block.x.start == @width
    and block.y.start == @y
    and block.y.end - block.y.start == @height
}

spec fn DividerInput.is_read_as(self, divider: Divider) -> Bool {
  divider.is_boundary == @story_boundary
    and divider.joins(Point { x: @x1, y: @y1 }, Point { x: @x2, y: @y2 })
}
