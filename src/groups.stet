// Finds the blocks that share an article before any claim is weighed: each headline and its
// subheadings. Any other block is in a group by itself.
import ./headlines { main_headline_of }
import ./page { Page }

// The blocks of a group all have the same leader.
pub data Groups { leader_of: List<Size> }

pub fn goes_by_group(page: Page, at: Size) -> Bool {
  page.blocks[at].kind is :headline or page.is_decided(at)
}

pub fn Groups.find(page: Page, order: [Size]) -> Groups {
  var groups = Groups { leader_of: List.filled_by(page.blocks.size, at => at) }
  for at in order {
    if page.blocks[at].kind is not :headline { continue }

    main = main_headline_of(page, at) else continue
    if page.may_join(groups.around(main), at) { groups.merge(at, main) }
  }

  groups
}

// The group that this block is in.
pub fn Groups.around(self, at: Size) -> List<Size> {
  var group = List<Size>()
  for other, leader in @leader_of {
    if leader == @leader_of[at] { group.push(other) }
  }

  group
}

// Moves the group that a subheading leads into that of its main headline.
fn Groups.merge(edit self, subheading: Size, main: Size) {
  kept = @leader_of[main]
  @leader_of = @leader_of.map(leader => if leader == subheading { kept } else { leader })
}
