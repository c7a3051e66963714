// Reads a page from JSON, and refuses one that makes no sense.
import json { Json }
import ./divider { Divider, Point }
import ./geometry { Length, Pixel, Span }
import ./page { Block, Kind, Page }

type Id = Text
  where not it.is_blank(), "can't be blank",
    not it.chars.any(char => char.is_unsafe_to_print()), "can't have control characters"

data BlockInput { id: Id, kind: Kind, x: Pixel, y: Pixel, width: Length, height: Length }

data DividerInput { x1: Pixel, y1: Pixel, x2: Pixel, y2: Pixel, story_boundary: Bool = false }

data PageInput is Json { blocks: List<BlockInput>, dividers: List<DividerInput> = [] }

pub data InvalidPage { message: Text }

fn BlockInput.block(self) -> Block {
  Block {
    id: @id,
    kind: @kind,
    x: Span { start: @x, end: @x + @width },
    y: Span { start: @y, end: @y + @height },
  }
}

fn DividerInput.divider(self) -> Divider? {
  Divider.between(Point { x: @x1, y: @y1 }, Point { x: @x2, y: @y2 }, @story_boundary)
}

pub fn parse(source: [u8]) -> Page {
  // Strict decoding keeps a misspelled field from silently dropping a story boundary.
  given = json.decode_strict<PageInput>(source) catch e { fail InvalidPage { message: "{e}" } }

  var ids = Set<Text>()
  for block in given.blocks {
    if ids.has(block.id) {
      fail InvalidPage { message: "two blocks have the id {json.quote(block.id)}" }
    }

    ids.add(block.id)
  }

  var dividers = List<Divider>()
  for at, line in given.dividers {
    dividers.push(line.divider()
      else fail InvalidPage { message: "\"dividers[{at}]\": both ends are the same point" })
  }

  Page(given.blocks.map(block => block.block()), dividers)
}
