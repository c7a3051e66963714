// Finds the blocks that share an article before any claim is weighed: a headline, its subheadings,
// and the blocks that are decided to go with them. Any other block is in a group by itself.
import ./headlines { main_headline_of }
import ./page { Page }

// The blocks of a group all have the same leader.
pub data Groups { leader_of: List<Size> }

// A story boundary divides a decided block from another of its group. These are their ids.
pub data DividedGroup { decided: Text, other: Text }

pub fn goes_by_group(page: Page, at: Size) -> Bool {
  page.blocks[at].kind is :headline or page.is_decided(at)
}

pub fn Groups.find(page: Page, order: [Size]) -> Groups {
  var groups = Groups.as_decided(page)
  var top_of: List<Size> = List.filled_by(page.blocks.size, at => at)
  for at in order {
    if page.blocks[at].kind is not :headline or page.is_decided(at) { continue }

    main = main_headline_of(page, at) else continue
    if groups.may_merge(page, at, top_of[main]) {
      groups.merge(at, main)
      top_of[at] = top_of[main]
    }
  }

  groups.check_boundaries(page)
  groups
}

fn Groups.as_decided(page: Page) -> Groups {
  leader_of: List<Size> = List.filled_by(page.blocks.size, at => {
    if page.decisions.get(at) is some(:goes_with(named)) { named } else { at }
  })

  Groups { leader_of }
}

// A boundary keeps a subheading out if it divides it from the top of its own stack, or from an
// undecided headline. If a decision is to blame, that's refused instead: the subheading would take
// its story with it, and nothing would be flagged.
fn Groups.may_merge(self, page: Page, subheading: Size, top: Size) -> Bool {
  headlines = @around(top).filter(at => at == top or not page.is_decided(at))
  @around(subheading).all(at => page.is_decided(at) or page.may_join(headlines, at))
}

fn Groups.check_boundaries(self, page: Page) {
  for at, block in page.blocks {
    if not page.is_decided(at) { continue }

    group = @around(at)
    if not page.may_join(group, at) {
      other = group.first_where(member => page.has_boundary_between(page.blocks[member], block))
        else panic("a boundary divides it from a member")
      fail DividedGroup { decided: block.id, other: page.blocks[other].id }
    }
  }
}

// The group that this block is in.
pub fn Groups.around(self, at: Size) -> List<Size> {
  var group = List<Size>()
  for other, leader in @leader_of {
    if leader == @leader_of[at] { group.push(other) }
  }

  group
}

// Moves the group that a subheading leads into that of its main headline.
fn Groups.merge(edit self, subheading: Size, main: Size) {
  kept = @leader_of[main]
  @leader_of = @leader_of.map(leader => if leader == subheading { kept } else { leader })
}
