// Reads a reviewer's decisions from JSON, and refuses any that make no sense for the page.
import json { Json }
import ./layout { has_valid_decisions, is_undecided }
import ./page { Block, Decision, Kind, Page }

part decisions_rules

data Entry { block: Text, kind: Kind?, starts: Bool?, goes_with: Text? }

Entry is Json {
  goes_with as "with"
  null_is_none = false
}

data DecisionsInput is Json { decisions: List<Entry> }

// The entries are in the order of their ids, so that the file's order can't even change a refusal.
pub type Decisions { by_id: Map<Text, Entry> }

pub data InvalidDecisions { message: Text }

fn refusal(id: Str, problem: Str) -> InvalidDecisions {
  InvalidDecisions { message: "{json.quote(id)} {problem}" }
}

// With no source, there are no decisions.
pub fn Decisions.parse(source: [u8]?) -> Decisions {
  claim if succeeds { result.are_in(source) }
  claim if source is none { succeeds and result.is_empty() }

  text = source else return Decisions { by_id: Map() }
  given = json.decode_strict<DecisionsInput>(text) catch e {
    // This names an unknown field, which "{e}" leaves out.
    fail InvalidDecisions { message: e.public_message() }
  }

  var by_id = Map<Text, Entry>()
  entries = given.decisions.sorted_by(entry => entry.block[..])
  for done, entry in entries {
    invariant every earlier in entries[..done] { by_id.get(earlier.block) == earlier }
    invariant every id, kept in by_id { kept.block == id and entries.has(kept) }

    if by_id.has(entry.block) { fail refusal(entry.block, "has more than one entry") }

    by_id[entry.block] = entry
  }

  for id, entry in by_id {
    if entry.fault() is some(problem) { fail refusal(id, problem) }
  }

  Decisions { by_id }
}

fn Entry.fault(self) -> Str? {
  if @starts == false { return `has "starts": false, which can only be true` }
  if @starts is not none and @goes_with is not none { return `has both "with" and "starts"` }
  if @starts is none and @goes_with is none and @kind is none {
    return `needs "with", "starts" or "kind"`
  }

  none
}

// The page as it would be if the scanner had given the right kinds. This comes before all else,
// since even the search for a turn goes by which blocks are text.
pub fn Decisions.relabeled(self, scan: Page) -> Page {
  claim if succeeds { @relabel(scan, result) }
  claim if succeeds {
    every id: Text {
      result.blocks.count(block => block.id == id) == scan.blocks.count(block => block.id == id)
    }
  }

  claim if @is_empty() { succeeds }

  ids = Set.of(scan.blocks.map(block => block.id))
  for id, _ in @by_id {
    if not ids.has(id) { fail refusal(id, "isn't on the page") }
  }

  blocks = scan.blocks.map(block => Block { ..block, kind: @kind_of(block) })
  Page(blocks, scan.dividers, scan.slack)
}

fn Decisions.kind_of(self, block: Block) -> Kind { @by_id.get(block.id)?.kind else block.kind }

// The page with its decided blocks marked. This comes last, since straightening moves the blocks'
// indexes.
pub fn Decisions.marked_on(self, page: Page) -> Page {
  claim if succeeds { @mark(result) and has_valid_decisions(result) }
  claim if succeeds {
    result.blocks == page.blocks and result.dividers == page.dividers and result.slack == page.slack
  }

  claim if @is_empty() { succeeds and is_undecided(result) }

  var index_of = Map<Text, Size>()
  for at, block in page.blocks {
    invariant every id, found in index_of { page.blocks.get(found)?.id == id }

    index_of[block.id] = at
  }

  var marks = Map<Size, Decision>()
  for at, block in page.blocks {
    invariant every marked, _ in marks { marked < at }
    invariant every done in 0..at { @give(page, page.blocks[done], marks.get(done)) }

    entry = @by_id.get(block.id) else continue
    if entry.starts == true { marks[at] = :starts }
    if entry.goes_with is some(id) {
      named = index_of.get(id) else fail bad_pair(block.id, id, "isn't on the page")
      if @fault_in_naming(block, page.blocks[named]) is some(problem) {
        fail bad_pair(block.id, id, problem)
      }

      marks[at] = :goes_with(named)
    }
  }

  page.with_decisions(marks)
}

fn Decisions.fault_in_naming(self, block: Block, named: Block) -> Text? {
  entry = @by_id.get(named.id)
  if entry?.goes_with is not none { return `has a "with" of its own` }
  if named.kind is :headline { return none }
  if block.kind is :headline { return "isn't a headline too" }
  if entry?.starts != true { return `isn't a headline and doesn't have "starts"` }

  none
}

fn bad_pair(id: Str, named: Str, problem: Str) -> InvalidDecisions {
  refusal(id, "can't go with {json.quote(named)}, which {problem}")
}
