// What the file of decisions means for a page, for the claims in decisions.stet.
part of decisions

pub spec fn Decisions.is_empty(self) -> Bool {
  every id: Text { not @by_id.has(id) }
}

// These are just the entries that the JSON gives, and each has a form that's allowed.
pub spec fn Decisions.are_in(self, source: [u8]?) -> Bool {
  opaque

  text = source else return @is_empty()
  any given: DecisionsInput {
    json.means_strictly(json.unmarked(text), given)
      and (every entry in given.decisions { @by_id.get(entry.block) == entry })
      and every id, entry in @by_id {
        entry.block == id and given.decisions.has(entry) and entry.is_well_formed()
      }
  }
}

spec fn Entry.is_well_formed(self) -> Bool {
  match @starts {
    some(starts) => starts and @goes_with is none
    none => @goes_with is not none or @kind is not none
  }
}

// Every entry names a block of the scan, and the page is the scan with just their kinds changed.
pub spec fn Decisions.relabel(self, scan: Page, page: Page) -> Bool {
  opaque

  (every id, _ in @by_id {
    any block in scan.blocks { block.id == id }
  })
    and page.dividers == scan.dividers
    and page.slack == scan.slack
    and page.blocks.size == scan.blocks.size
    and every block in page.blocks {
      any given in scan.blocks { @relabel_block(given, block) }
    }
}

spec fn Decisions.relabel_block(self, given: Block, block: Block) -> Bool {
  block.id == given.id
    and block.x == given.x
    and block.y == given.y
    and block.kind == if @by_id.get(given.id)?.kind is some(kind) { kind } else { given.kind }
}

// The page's decided blocks are just those that the entries decide, in the same way.
pub spec fn Decisions.mark(self, page: Page) -> Bool {
  opaque

  every at, block in page.blocks { @give(page, block, page.decisions.get(at)) }
}

spec fn Decisions.give(self, page: Page, block: Block, decision: Decision?) -> Bool {
  entry = @by_id.get(block.id) else return decision is none
  if entry.goes_with is some(id) {
    decision is some(:goes_with(at))
      and page.blocks.get(at) is some(named)
      and named.id == id
      and @allow(block, named)
  } else if entry.starts == true {
    decision == :starts
  } else {
    decision is none
  }
}

spec fn Decisions.allow(self, block: Block, named: Block) -> Bool {
  (named.kind is :headline or @by_id.get(named.id)?.starts == true)
    and @by_id.get(named.id)?.goes_with is none
    and if block.kind is :headline { named.kind is :headline }
}
