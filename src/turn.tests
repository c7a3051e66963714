import ./scanner { Rounding, scanned, stretched }
import ./sketches { ids, index_of, sketch }
import ./typesetter { typeset }

fn there_and_back(page: Page, degrees: F64, rounding: Rounding) -> Page {
  Turn(degrees.to_radians()).undo(scanned(page, degrees, rounding))
}

fn block_named(page: Page, id: Str) -> Block { page.blocks[index_of(page, id)] }

test "undoing a turn gives each block its size and its place again" {
  (page, _) = typeset(each(0..10))
  back = there_and_back(page, each(-2.0, 0.3, 2.0), :nearest)
  first = page.blocks[0]
  right = block_named(back, first.id).x.start - first.x.start
  down = block_named(back, first.id).y.start - first.y.start

  expect back.blocks.size == page.blocks.size
  for block in page.blocks {
    found = block_named(back, block.id)
    expect (found.x.start - right - block.x.start).abs() <= 2
    expect (found.x.end - right - block.x.end).abs() <= 2
    expect (found.y.start - down - block.y.start).abs() <= 2
    expect (found.y.end - down - block.y.end).abs() <= 2
  }
}

test "edges that were in line are in line again, and dividers are between the same blocks" {
  page = stretched(sketch("aa bb#cc\n=====#cc\ndd ee#ff"), 7, 30)
  back = there_and_back(page, F64(each(-20..=20)) / 10.0, each(Rounding.all))
  expect ids(back, [0, 1, 2, 3, 4, 5]) == "abcdef"
  for i, a in page.blocks {
    for j, b in page.blocks {
      expect (back.blocks[i].x == back.blocks[j].x) == (a.x == b.x)
      expect (back.blocks[i].y == back.blocks[j].y) == (a.y == b.y)
      expect back.has_boundary_between(back.blocks[i], back.blocks[j])
        == page.has_boundary_between(a, b)
    }
  }
}

test "a run of edges that are a pixel apart doesn't become one line" {
  edges = lined_up(List.filled_by(9, at => F64(at)))
  expect edges.map(edge => edge - edges[0]) == [0, 0, 0, 3, 3, 3, 6, 6, 6]
}

test "the longest, thinnest and farthest blocks and dividers survive" {
  ends = [(0, 1), (0, max_pixel), (max_pixel, max_pixel + 1), (max_pixel, 2 * max_pixel)]
  spans = ends.map(((start, end)) => Span { start, end })
  blocks = spans.flat_map(x => spans.map(y => Block { id: "", kind: :body, x, y }))
  places = [0, 1, 15, max_pixel - 1, max_pixel]
  points = places.flat_map(x => places.map(y => Point { x, y }))
  dividers = points.flat_map(a => points.filter_map(b => Divider.between(a, b, true)))

  back = Turn(each(-0.045, 0.045)).undo(Page(blocks, dividers))
  expect back.blocks.size == blocks.size
  expect back.dividers.size == dividers.size
  for divider in back.dividers {
    expect divider.is_boundary
    for block in back.blocks {
      expect not divider.separates(block, block) and divider.level_at(block) > 0
    }
  }
}
