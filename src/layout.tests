// The claims say only as much as these terms do, so they're tried on pages whose answers are plain.
import ./sketches { sketch }

// Two of the page's blocks, in every combination, and whether `pairs` lists them.
fn each_pair(page: Page, pairs: Str) -> (Size, Size, Bool) {
  (a, b) = (each(0..page.blocks.size), each(0..page.blocks.size))
  (a, b, pairs.contains(page.blocks[a].id + page.blocks[b].id))
}

// A test can't try a gutter at every Coordinate, as `must_read_before` does.
spec fn must_read_before_in_sketch(page: Page, a: Size, b: Size) -> Bool {
  is_over(page, a, b) or any x in 0..160 { is_left_for_reading(page, a, b, x) }
}

test "all of a column comes before all of the next, even past a picture" {
  page = sketch("aa cc ee\n11111 ee\nbb dd")
  (a, b, is_listed) = each_pair(page, "ab ac ad ae bc bd be cd ce de")
  claim must_read_before_in_sketch(page, a, b) == is_listed
}

test "a gutter ends at a divider that crosses it" {
  page = sketch("aa bb\n-----\ncc dd")
  (a, b, is_listed) = each_pair(page, "ab ac bd cd")
  claim must_read_before_in_sketch(page, a, b) == is_listed
}

test "it runs on past a plain one that's next to a picture across it" {
  (drawing, pairs) = each(
    ("aa bb\n-----\n11111\n*****\n-----\ncc dd", "ab ac ad bd cb cd"),
    ("aa bb\n=====\n11111\ncc dd", "ab ac bd cd"),
    ("aa bb\n-----\n11\ncc dd", "ab ac bd cd"),
    ("11111\naa bb\n-----\ncc dd", "ab ac bd cd"),
  )

  page = sketch(drawing)
  (a, b, is_listed) = each_pair(page, pairs)
  claim must_read_before_in_sketch(page, a, b) == is_listed
}

test "a headline heads the text that's directly under it, unless a boundary is between them" {
  page = sketch("AAAAAAAA\naa 11 ==\nbb cc dd")
  (a, b, is_listed) = each_pair(page, "Aa Ac")
  claim heads(page, a, b) == is_listed
}

test "text leads into a block only if no headline does" {
  page = sketch("AA BB\naa bb\nccccc\nCC\nddddd")
  (a, b, is_listed) = each_pair(page, "Aa Bb ac bc Cd")
  claim leads_into(page, a, b) == is_listed
}

test "the best headlines are the widest, and then the nearest" {
  (drawing, pairs) =
    each(("AA BB C\naaaaaaa", "Aa Ba"), ("AAA\n    BB\naaaaaa", "Aa"), ("AA\n   BB\naaaaa", "Ba"))

  page = sketch(drawing)
  (a, b, is_listed) = each_pair(page, pairs)
  claim heads_best(page, a, b) == is_listed
}

test "only a story boundary divides, and only as far as it runs" {
  page = sketch("a#b|c\nd e")
  (a, b, is_listed) = each_pair(page, "ab ba ac ca")
  claim is_divided(page, a, b) == is_listed
}
