// Finds the blocks that share an article before any claim is weighed: a headline, its subheadings,
// and the blocks that are decided to go with them. Any other block is in a group by itself.
import ./headlines { main_headline_of }
import ./layout { has_valid_decisions, is_divided, is_headline, is_over, is_undecided }
import ./page { Page }
import ./precedence { has_each_once }

part proofs/groups

// The blocks of a group all have the same leader.
pub data Groups { leader_of: List<Size> }

// A story boundary divides a decided block from another of its group. These are their ids.
pub data DividedGroup { decided: Text, other: Text }

pub fn goes_by_group(page: Page, at: Size) -> Bool {
  page.blocks[at].kind is :headline or page.is_decided(at)
}

pub fn Groups.find(page: Page, order: [Size]) -> Groups {
  proved require has_valid_decisions(page), has_each_once(order, page.blocks.size)
  claim if succeeds {
    result.follow_the_decisions(page) and result.are_undivided(page)
  }

  claim if is_undecided(page) { succeeds }

  var groups = Groups.as_decided(page)
  var top_of: List<Size> = List.filled_by(page.blocks.size, at => at)
  for done, at in order {
    invariant groups.follow_the_decisions(page) and groups.divide_only_decided(page)
    invariant top_of.size == page.blocks.size
      and every headline, top in top_of { groups.join(headline, top) }

    invariant every block, leader in groups.leader_of {
      leader == block or page.decisions.has(block) or order[..done].has(block)
    }

    if page.blocks[at].kind is not :headline or page.is_decided(at) { continue }

    main = main_headline_of(page, at) else continue
    if groups.may_merge(page, at, top_of[main]) {
      spec before = groups
      groups.merge(at, main)
      proof merging_keeps_the_rules(page, before, groups, at, main, top_of[main])
      top_of[at] = top_of[main]
    }
  }

  groups.check_boundaries(page)
  groups
}

fn Groups.as_decided(page: Page) -> Groups {
  proved require has_valid_decisions(page)
  claim result.follow_the_decisions(page) and result.divide_only_decided(page)

  leader_of: List<Size> = List.filled_by(page.blocks.size, at => {
    if page.decisions.get(at) is some(:goes_with(named)) { named } else { at }
  })

  Groups { leader_of }
}

// A boundary keeps a subheading out if it divides it from the top of its own stack, or from an
// undecided headline. If a decision is to blame, that's refused instead: the subheading would take
// its story with it, and nothing would be flagged.
fn Groups.may_merge(self, page: Page, subheading: Size, top: Size) -> Bool {
  claim if result { @could_merge(page, subheading, top) }

  headlines = @around(top).filter(at => at == top or not page.is_decided(at))
  @around(subheading).all(at => page.is_decided(at) or page.may_join(headlines, at))
}

fn Groups.check_boundaries(self, page: Page) {
  proved require @leader_of.size == page.blocks.size, @divide_only_decided(page)
  claim if succeeds { @are_undivided(page) }
  claim if is_undecided(page) { succeeds }

  proof divides_both_ways(page)
  for at, block in page.blocks {
    if not page.is_decided(at) { continue }

    group = @around(at)
    if not page.may_join(group, at) {
      other = group.first_where(member => page.has_boundary_between(page.blocks[member], block))
        else panic("a boundary divides it from a member")
      fail DividedGroup { decided: block.id, other: page.blocks[other].id }
    }
  }
}

// The group that this block is in.
pub fn Groups.around(self, at: Size) -> List<Size> {
  claim every other: Size { result.has(other) == @join(at, other) }

  var group = List<Size>()
  for other, leader in @leader_of {
    if leader == @leader_of[at] { group.push(other) }
  }

  group
}

// Moves the group that a subheading leads into that of its main headline.
fn Groups.merge(edit self, subheading: Size, main: Size) {
  kept = @leader_of[main]
  @leader_of = @leader_of.map(leader => if leader == subheading { kept } else { leader })
}
