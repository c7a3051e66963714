// Reads a reviewer's decisions from JSON, and refuses any that make no sense for the page.
import json { Json }
import ./page { Block, Kind, Page }

data Entry { block: Text, kind: Kind }

data DecisionsInput is Json { decisions: List<Entry> }

// The entries are in the order of their ids, so that the file's order can't even change a refusal.
pub type Decisions { by_id: Map<Text, Entry> }

pub data InvalidDecisions { message: Text }

fn refusal(id: Str, problem: Str) -> InvalidDecisions {
  InvalidDecisions { message: "{json.quote(id)} {problem}" }
}

// With no source, there are no decisions.
pub fn Decisions.parse(source: [u8]?) -> Decisions {
  text = source else return Decisions { by_id: Map() }
  given = json.decode_strict<DecisionsInput>(text) catch e {
    // This names an unknown field, which "{e}" leaves out.
    fail InvalidDecisions { message: e.public_message() }
  }

  var by_id = Map<Text, Entry>()
  for entry in given.decisions.sorted_by(entry => entry.block[..]) {
    if by_id.has(entry.block) { fail refusal(entry.block, "has more than one entry") }

    by_id[entry.block] = entry
  }

  Decisions { by_id }
}

// The page as it would be if the scanner had given the right kinds. This comes before all else,
// since even the search for a turn goes by which blocks are text.
pub fn Decisions.relabeled(self, scan: Page) -> Page {
  ids = Set.of(scan.blocks.map(block => block.id))
  for id, _ in @by_id {
    if not ids.has(id) { fail refusal(id, "isn't on the page") }
  }

  blocks = scan.blocks.map(block => Block { ..block, kind: @kind_of(block) })
  Page(blocks, scan.dividers, scan.slack)
}

fn Decisions.kind_of(self, block: Block) -> Kind { @by_id.get(block.id)?.kind else block.kind }
