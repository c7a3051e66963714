// The flags for ties, for rivals and for text that overlaps.
import json
import server/scenarios
import ../input
import ../main { output_for }
import ../scanner { Rounding, stretched }
import ./helpers {
  Why, expect_output, expect_same_when_turned, goes_with, page_json, plain_divider, printed,
  some_angles,
}

test "a tie between three stories names both of the others" with scenarios {
  rows = """
    headline vote     0  0 300  60
    headline fair   320  0 300  60
    headline mill   640  0 300  60
    body     notice   0 70 940 200
    """
  review = [("notice", Why.tie("article 2 (fair) or article 3 (mill)"))]
  expected = printed(rows, ["vote notice", "fair", "mill"], review)
  expect_output(page_json(rows), expected)
}

const beside_a_headline = """
  headline flood     0   0 620  60
  body     flood-1   0  70 300 300
  body     flood-2 320  70 300 300
  headline mill      0 400 300  60
  body     mill-1    0 470 300 400
  body     mill-2  320 400 300 470
  """

test "text that starts beside a headline, under a divider, is flagged" with scenarios {
  review = [("mill-2", Why.rival("article 2 (mill)"))]
  expected = printed(beside_a_headline, ["flood flood-1 flood-2 mill-2", "mill mill-1"], review)
  expect_output(page_json(beside_a_headline, [plain_divider(0, 620, 385)]), expected)
}

test "so is the text under it, and the next column that starts there" with scenarios {
  rows = """
    headline flood    0   0 940  60
    body     a        0  70 300 300
    body     b      320  70 300 300
    body     c      640  70 300 300
    headline mill     0 406 300  60
    body     mill-1   0 476 300 400
    body     mill-2 320 410 300 200
    body     mill-3 320 618 300 258
    body     mill-4 640 410 300 466
    """
  review = [("mill-2 mill-3 mill-4", Why.rival("article 2 (mill)"))]
  expected = printed(rows, ["flood a b mill-2 mill-3 c mill-4", "mill mill-1"], review)
  expect_output(page_json(rows), expected)
}

test "a paragraph that only happens to start level with a headline isn't" with scenarios {
  rows = """
    headline flood     0   0 620  60
    body     flood-1   0  70 300 294
    body     flood-2 320  70 300 322
    headline mill      0 400 300  60
    body     mill-1    0 470 300 400
    body     flood-3 320 400 300 470
    """
  expect_output(page_json(rows), printed(rows, ["flood flood-1 flood-2 flood-3", "mill mill-1"]))
}

test "text that's right under its own headline doesn't start beside the one next door"
    with scenarios {
  rows = """
    headline flood     0   0 300  60
    body     flood-1   0  70 300 310
    headline mill      0 400 300  60
    body     mill-1    0 470 300 400
    headline vote    320   0 300  60
    body     vote-1  320  70 300 230
    headline fair    320 320 300  60
    body     fair-1  320 400 300 470
    """
  expected = printed(rows, ["flood flood-1", "mill mill-1", "vote vote-1", "fair fair-1"])
  expect_output(page_json(rows), expected)
}

test "each measure of starting beside a headline holds to the pixel" {
  // The headline's top is at 400. These are the foot over it, the foot over the text, and its top.
  (over_headline, over_text, top, is_flagged) = each(
    (370, 370, 430, true),
    (370, 370, 431, false),
    (370, 340, 370, true),
    (370, 340, 369, false),
    (370, 400, 420, true),
    (370, 401, 420, false),
    (370, 385, 400, true),
    (370, 386, 400, false),
    (369, 385, 400, false),
  )

  rows = beside_a_headline
    .replace("  0  70 300 300", "  0  70 300 {over_headline - 70}")
    .replace("320  70 300 300", "320  70 300 {over_text - 70}")
    .replace("320 400 300 470", "320 {top} 300 {870 - top}")
  expect output_for(page_json(rows), false).contains("To review") == is_flagged
}

test "a column that runs over keeps its flag if its first paragraph is short" with scenarios {
  rows = """
    headline flood     0   0 300  60
    body     flood-1   0  70 300 300
    body     flood-2 320  70 300 300
    headline vote      0 420 620  60
    body     vote-1    0 490 300 300
    body     vote-2  320 490 300 300
    body     more-1  640   0 300  60
    body     more-2  640  70 300 720
    """
  review = [("more-1 more-2", Why.rival("article 1 (flood)"))]
  expected = printed(rows, ["flood flood-1 flood-2", "vote vote-1 vote-2 more-1 more-2"], review)
  expect_output(page_json(rows), expected)
}

test "and if it's beside the other story's picture, even one that's decided" with scenarios {
  rows = """
    headline flood     0   0 300  60
    body     flood-1   0  70 300 300
    picture  river   320   0 300 370
    headline vote      0 420 620  60
    body     vote-1    0 490 300 300
    body     vote-2  320 490 300 300
    body     more    640   0 300 790
    """
  review = [("more", Why.rival("article 1 (flood)"))]
  expected = printed(rows, ["flood flood-1 river", "vote vote-1 vote-2 more"], review)
  expect_output(page_json(rows), expected)
  expect_output(page_json(rows), expected, decisions: [goes_with("river", "flood")])
}

const overlapping_columns = """
  headline flood   0   0 620  50
  body     a1      0  60 300 200
  body     a2      0 270 360 200
  body     a3      0 480 300 200
  body     b1    320  60 300 200
  body     b2    320 270 300 200
  body     b3    320 480 300 200
  """

test "a block that spills into the next column is flagged, with the one that it covers"
    with scenarios {
  expected = printed(overlapping_columns, ["flood a1 b1 a2 a3 b2 b3"], [("a2 b2", :overlap)])
  expect_output(page_json(overlapping_columns), expected)
}

test "a block that spills over less than a tenth of the next column isn't" with scenarios {
  rows = overlapping_columns.replace("360", "349")
  expect_output(page_json(rows), printed(rows, ["flood a1 a2 a3 b1 b2 b3"]))
}

test "blocks that share a third of their height are each flagged once" {
  rows = """
    headline flood 0   0 300 50
    body     a     0  60 300 90
    body     b     0 121 300 90
    body     c     0 181 300 90
    body     d     0 241 300 90
    """
  expected = [
    `{"articles":[{"number":1,"headline":"flood","blocks":[{"id":"flood","kind":"headline"},`,
    `{"id":"a","kind":"body"},{"id":"b","kind":"body"},`,
    `{"id":"c","kind":"body"},{"id":"d","kind":"body"}]}],`,
    `"review":[{"block":"b","article":1,"reason":"overlap","candidates":[]},`,
    `{"block":"c","article":1,"reason":"overlap","candidates":[]},`,
    `{"block":"d","article":1,"reason":"overlap","candidates":[]}]}`,
  ].join("")
  expect output_for(page_json(rows), is_json: true) == "{json.pretty(expected)}\n"
}

test "just the blocks that really overlap are flagged when the page is turned" with scenarios {
  page = stretched(input.parse(page_json(overlapping_columns)), 1, each(1, 8))
  expect_same_when_turned(page, some_angles, each(Rounding.all))
}
