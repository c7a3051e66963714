// The reasons to have a person look at a block.
import json { Json }
import ./articles { Placement }
import ./layout { is_overlapping }
import ./page { Block, Page }

pub type Reason = tie | rival | cut_off | no_headline | on_boundary | overlap

pub Reason is Json

// `articles` are the ones that the block may belong to.
pub data Flag { reason: Reason, articles: List<Size> = [] }

pub fn flags_for(page: Page, at: Size, placement: Placement) -> List<Flag> {
  spec is_open = not page.decisions.has(at)
  claim (is_open and placement.verdict.doubt == :tie) == any flag in result { flag.reason == :tie }
  claim if is_open and placement.verdict.doubt is not none {
    any flag in result { flag.articles == placement.verdict.claimants }
  }

  claim every flag: Flag { result.has(flag) == flag.is_due(page, at, placement) }

  // An overlap is flagged just once, after any other flags.
  claim every position, flag in result {
    if flag.reason is :overlap { position == result.size - 1 }
  }

  block = page.blocks[at]
  var flags = List<Flag>()
  if not page.is_decided(at) and ownership_flag(block, placement) is some(flag) { flags.push(flag) }
  if page.dividers.any(divider => divider.is_boundary and divider.runs_through(block)) {
    flags.push(Flag { reason: :on_boundary })
  }

  if overlaps_other_text(page, block) { flags.push(Flag { reason: :overlap }) }

  flags
}

fn overlaps_other_text(page: Page, block: Block) -> Bool {
  claim result == is_overlapping(page, block)

  if block.kind is not :body { return false }

  for other in page.blocks {
    if other.y.start >= block.y.end { break }
    if other.y.end <= block.y.start or other.kind is not :body or other.id == block.id { continue }

    shorter = min(other.y.length(), block.y.length())
    if other.x.meets(block.x) and other.y.overlap(block.y) * 3 >= shorter { return true }
  }

  false
}

// A block that was cut off from loose text may be free to follow it once that has joined a story.
// It's only there by a guess, so it's still flagged.
fn ownership_flag(block: Block, placement: Placement) -> Flag? {
  Placement { verdict, barred, links: _, was_loose } = placement
  match verdict.doubt {
    some(:tie) => Flag { reason: :tie, articles: verdict.claimants }
    some(:rival) => Flag { reason: :rival, articles: verdict.claimants }
    none if block.kind is :headline or not (verdict.claims.is_empty() or was_loose) => none
    none if barred.is_empty() => Flag { reason: :no_headline }
    none => Flag { reason: :cut_off, articles: barred }
  }
}

// The README's table of reasons.
pub spec fn Flag.is_due(self, page: Page, at: Size, placement: Placement) -> Bool {
  opaque

  Placement { verdict, barred, links: _, was_loose } = placement
  block = page.blocks.get(at) else return false
  is_open = not page.decisions.has(at)
  is_unclaimed = is_open
    and block.kind is not :headline
    and (verdict.claims.is_empty() or (was_loose and verdict.doubt is none))
  match @reason {
    :tie => is_open and verdict.doubt == :tie and @articles == verdict.claimants
    :rival => is_open and verdict.doubt == :rival and @articles == verdict.claimants
    :cut_off => is_unclaimed and not barred.is_empty() and @articles == barred
    :no_headline => is_unclaimed and barred.is_empty() and @articles.is_empty()
    :on_boundary => @articles.is_empty()
      and any divider in page.dividers { divider.is_boundary and divider.line().cuts(block) }
    :overlap => @articles.is_empty() and is_overlapping(page, block)
  }
}
