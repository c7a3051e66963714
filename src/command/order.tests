// The order within an article: its opening lines, its columns, and its pictures and captions.
import server/scenarios
import ../input
import ../scanner { Rounding }
import ./helpers {
  expect_output, expect_same_when_turned, page_json, plain_divider, printed, some_angles,
}

test "a byline that's centered over three columns is read before them" with scenarios {
  rows = """
    headline flood    0   0 940  60
    body     byline 380  70 180  20
    body     a        0 100 300 400
    body     b      320 100 300 400
    body     c      640 100 300 400
    """
  expect_output(page_json(rows), printed(rows, ["flood byline a b c"]))
}

const two_opening_lines = """
  headline flood    0   0 940  60
  picture  river    0  70 940 200
  body     date   760 280 180  20
  body     byline 380 310 180  60
  body     a        0 380 300 400
  body     b      320 380 300 400
  body     c      640 380 300 400
  headline vote   960   0 300  60
  body     v      960  70 300 710
  """

test "opening lines are read from the top down, under a picture and beside another story"
    with scenarios {
  expected = printed(two_opening_lines, ["flood date byline a b c river", "vote v"])
  expect_output(page_json(two_opening_lines), expected)
}

test "a byline that's a pixel taller than its headline is read in its column" with scenarios {
  rows = two_opening_lines.replace("180  60", "180  61")
  expect_output(page_json(rows), printed(rows, ["flood date a byline b c river", "vote v"]))
}

test "a byline that's as tall as its headline is still read first when the page is turned"
    with scenarios {
  page = input.parse(page_json(two_opening_lines))
  expect_same_when_turned(page, some_angles, each(Rounding.all))
}

test "a story that strays a few pixels into an article doesn't share its opening lines' rows"
    with scenarios {
  rows = two_opening_lines.replace("960  70 300", "935  70 325")
  expect_output(page_json(rows), printed(rows, ["flood date byline a b c river", "vote v"]))
}

test "a short paragraph that's beside a picture stays in its column" with scenarios {
  rows = """
    headline flood   0   0 620  60
    picture  river   0  70 300 200
    body     a       0 280 300 220
    body     b1    320  70 300  40
    body     b2    320 120 300 380
    """
  expect_output(page_json(rows), printed(rows, ["flood a b1 b2 river"]))
}

test "each column is read to its foot, past a picture that's between plain dividers"
    with scenarios {
  rows = """
    headline flood   0   0 620  60
    body     a1      0  70 300 200
    body     b1    320  70 300 200
    picture  river   0 290 620 160
    caption  note    0 456 620  34
    body     a2      0 510 300 200
    body     b2    320 510 300 200
    """
  input = page_json(rows, [plain_divider(0, 620, 280), plain_divider(0, 620, 500)])
  expect_output(input, printed(rows, ["flood a1 a2 b1 b2 river note"]))
}

test "a plain divider that's wider than its picture ends the gutter that the picture doesn't span"
    with scenarios {
  rows = """
    headline flood   0   0 940  60
    body     a1      0  70 300 200
    body     b1    320  70 300 200
    body     c1    640  70 300 200
    picture  river   0 290 620 200
    body     a2      0 510 300 200
    body     b2    320 510 300 200
    body     c2    640 290 300 420
    """
  expected = printed(rows, ["flood a1 a2 b1 c1 b2 c2 river"])
  expect_output(page_json(rows, [plain_divider(0, 940, 280)]), expected)
}

test "a plain divider under a picture still parts the stories over it from those under it"
    with scenarios {
  rows = """
    headline flood     0   0 300  60
    body     flood-1   0  70 300 200
    body     flood-2 320   0 300 270
    picture  river     0 280 620 200
    headline vote      0 540 300  60
    body     vote-1    0 610 300 200
    headline fair    320 540 300  60
    body     fair-1  320 610 300 200
    """
  expected = printed(rows, ["flood flood-1 flood-2 river", "vote vote-1", "fair fair-1"])
  expect_output(page_json(rows, [plain_divider(0, 620, 500)]), expected)
}

test "pictures are read by rows, each with its caption" with scenarios {
  rows = """
    headline flood         0   0 620  60
    picture  river         0  76 300 200
    caption  river-note    0 282 300  30
    picture  bridge      320  70 300 206
    caption  bridge-note 320 282 300  30
    body     a             0 330 300 300
    body     b           320 330 300 550
    picture  boat          0 644 300 200
    caption  boat-note     0 850 300  30
    """
  expected = printed(rows, ["flood a b river river-note bridge bridge-note boat boat-note"])
  expect_output(page_json(rows), expected)
}

test "a caption in two columns is read down each, after the credit over it" with scenarios {
  rows = """
    headline flood     0   0 620  60
    picture  river     0  70 620 300
    caption  credit  500 373 120  10
    caption  left-1    0 391 300  40
    caption  left-2    0 435 300  40
    caption  right-1 320 390 300  40
    caption  right-2 320 435 300  40
    body     a         0 500 300 300
    body     b       320 500 300 300
    """
  expected = printed(rows, ["flood a b river credit left-1 left-2 right-1 right-2"])
  expect_output(page_json(rows), expected)
}
