import ./articles { assemble }
import ./divider { Divider, Point }
import ./geometry { Span }
import ./scanner { Rounding, scanned }
import ./typesetter { typeset }

fn block_at(x: Int, y: Int, width: Int, height: Int) -> Block {
  Block {
    id: "{x},{y}",
    kind: :body,
    x: Span { start: x, end: x + width },
    y: Span { start: y, end: y + height },
  }
}

fn exact_page(seed: Int) -> Page { typeset(seed).0 }

test "finds a page's turn to within two pixels over its length" {
  degrees = each(-2.0, -0.7, 0.2, 1.3, 2.0)
  page = scanned(exact_page(each(0..20)), degrees, each(Rounding.all))
  turn = find_turn(page) else panic("the turn wasn't found")
  expect (turn.angle - degrees.to_radians()).abs() * 4000.0 < 2.0
}

test "a straight page is left as it is, even if its edges are a few pixels out" {
  (page, _) = typeset(each(0..100), max_error: each(0, 4))
  expect straightened(page) == page
}

test "a sloping divider doesn't turn a page" {
  divider = Divider.between(Point { x: 0, y: 400 }, Point { x: 900, y: 425 }, true)
    else panic("the ends differ")
  page = Page([block_at(0, 0, 900, 380), block_at(40, 450, 700, 300)], [divider])
  expect straightened(page) == page
}

test "no blocks, one block or one pair can't show a turn" {
  blocks = [block_at(0, 0, 300, 40), block_at(320, 10, 300, 40), block_at(160, 70, 300, 90)]
  expect find_turn(Page(blocks[..each(0..=3)], [])) is none
}

test "a short headline and two columns can" {
  blocks = [block_at(0, 0, 450, 60), block_at(0, 80, 300, 4000), block_at(320, 80, 300, 3100)]
  expect find_turn(scanned(Page(blocks, []), each(-2.0, 1.0))) is not none
}

test "so can one pair of columns, if the turn has made them overlap" {
  headline = block_at(each(110, 200), 0, each(220, 400), 60)
  blocks = [headline, block_at(0, 80, 300, 4000), block_at(320, 80, 300, each(3100, 4000))]
  page = straightened(scanned(Page(blocks, []), each(-2.0, -1.2, 1.2, 2.0)))
  order = assemble(page).articles.join([]).map(at => page.blocks[at].id)
  expect order == blocks.map(block => block.id)
}

test "columns that step sideways aren't turned if their rows are level" {
  step = each(-6, 4, 9)
  blocks = List.filled_by(24, at => {
    block_at(100 + at % 2 * 320 + at / 2 * step, at / 2 * 310, 300, 300)
  })

  expect find_turn(Page(blocks, [])) is none
}

test "finds a steep turn too" {
  degrees = each(-40.0, -10.0, 5.0, 25.0)
  turn = find_turn(scanned(exact_page(each(0..10)), degrees)) else panic("the turn wasn't found")
  expect (turn.angle.to_degrees() - degrees).abs() < 0.1
}

test "text that overlaps on a straight page isn't a turn" {
  blocks = [block_at(0, 0, 340, 400), block_at(300, 0, 340, 450), block_at(0, 350, 340, 500)]
  expect find_turn(Page(blocks, [])) is none
}

test "the largest page can be straightened from a steep turn" {
  far = 2_147_483_647
  blocks = [0, far].flat_map(x => [0, far].map(y => block_at(x, y, far, far)))
  expect Turn(each(-steep_angle, steep_angle)).undo(Page(blocks, [])).blocks.size == 4
}

test "the search stays within the angles that a Turn allows, even at 45 degrees" {
  blocks = List.filled_by(16, at => block_at(at % 4 * 320, at / 4 * 320, 300, 300))
  page = scanned(Page(blocks, []), each(-45.0, -43.5, 43.0, 43.5, 44.0, 45.0))
  expect straightened(page).blocks.size == 16
}

// The boundaries are judged as they were printed, on the straight page.
fn expect_boundaries_kept(straight: Page, degrees: F64) {
  page = straightened(scanned(straight, degrees))
  articles = assemble(page).articles.map(article => article.map(at => page.blocks[at].id))
  expect articles.join([]).sorted() == straight.blocks.map(block => block.id).sorted()
  for article in articles {
    members = straight.blocks.filter(block => article.has(block.id))
    expect not members.any(a => members.any(b => straight.has_boundary_between(a, b)))
  }
}

type Tenths = Int where -400 <= it <= 400

test "on a very crooked page, each block is read once, and no article crosses a boundary" (
  seed: u32,
  tenths: Tenths,
) {
  expect_boundaries_kept(exact_page(seed), F64(tenths) / 10.0)
}

test "a block that has drifted past the end of a boundary doesn't get around it" {
  expect_boundaries_kept(exact_page(3545772782), 9.9)
}

test "a slight turn that fits by chance doesn't hide a steep one" {
  expect_boundaries_kept(exact_page(3401900323), 39.4)
}

test "rows that were level by chance don't outweigh a full page of columns" {
  rows = Evidence { gain: -14.0, near_misses: 20 }
  expect rows.denies(Evidence { gain: 30.0, near_misses: 25 })
  expect not rows.denies(Evidence { gain: 250.0, near_misses: 25 })
}
