// Reads a page from JSON, and refuses one that makes no sense.
import json { Json }
import ./geometry { Length, Pixel, Span }
import ./page { Block, Kind, Page }

type Id = Text
  where not it.is_blank(), "can't be blank",
    not it.chars.any(char => char.is_unsafe_to_print()), "can't have control characters"

data BlockInput { id: Id, kind: Kind, x: Pixel, y: Pixel, width: Length, height: Length }

data PageInput is Json { blocks: List<BlockInput> }

pub data InvalidPage { message: Text }

fn BlockInput.block(self) -> Block {
  Block {
    id: @id,
    kind: @kind,
    x: Span { start: @x, end: @x + @width },
    y: Span { start: @y, end: @y + @height },
  }
}

pub fn parse(source: [u8]) -> Page {
  // Strict decoding keeps a misspelled field from silently dropping a story boundary.
  given = json.decode_strict<PageInput>(source) catch e { fail InvalidPage { message: "{e}" } }

  var ids = Set<Text>()
  for block in given.blocks {
    if ids.has(block.id) {
      fail InvalidPage { message: "two blocks have the id {json.quote(block.id)}" }
    }

    ids.add(block.id)
  }

  Page(given.blocks.map(block => block.block()))
}
