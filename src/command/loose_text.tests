// Text that no article claims, with --join-loose.
import json
import random
import server/scenarios
import ../main { output_for }
import ../page { Page }
import ../scanner { as_json, json_of, scanned }
import ../typesetter { typeset }
import ./helpers {
  Hundredths, Why, expect_output, page_json, pieces_at_a_gutter, printed, starts,
  without_near_misses,
}

test "text past a column that's all picture joins the story, but only with the option"
    with scenarios {
  rows = """
    headline flood     0   0 300  60
    body     flood-1   0  75 300 725
    picture  river   320   0 300 800
    body     more-1  640   0 300 400
    body     more-2  640 410 300 390
    """
  joined = printed(rows, ["flood flood-1 more-1 more-2 river"], [("more-1", :no_headline)])
  expect_output(page_json(rows), joined, "--join-loose")

  apart = printed(rows, ["flood flood-1 river", "more-1 more-2"], [("more-1", :no_headline)])
  expect_output(page_json(rows), apart)
}

const past_an_empty_column = """
  headline flood     0   0 300  60
  body     flood-1   0  75 300 300
  headline vote      0 410 300  60
  body     vote-1    0 485 300 315
  body     more-1  640   0 300 400
  body     more-2  640 410 300 390
  headline fair    960   0 300  60
  body     fair-1  960  75 300 725
  """

test "text past an empty column joins the last story before it, in JSON" with scenarios {
  report = [
    `{"articles":[{"number":1,"headline":"flood","blocks":[{"id":"flood","kind":"headline"},`,
    `{"id":"flood-1","kind":"body"}]},`,
    `{"number":2,"headline":"vote","blocks":[{"id":"vote","kind":"headline"},`,
    `{"id":"vote-1","kind":"body"},{"id":"more-1","kind":"body"},{"id":"more-2","kind":"body"}]},`,
    `{"number":3,"headline":"fair","blocks":[{"id":"fair","kind":"headline"},`,
    `{"id":"fair-1","kind":"body"}]}],`,
    `"review":[{"block":"more-1","article":2,"reason":"no_headline","candidates":[]}]}`,
  ].join("")
  expect_output(page_json(past_an_empty_column), "{json.pretty(report)}\n", "--join-loose --json")
}

test "a decision corrects a wrong guess" with scenarios {
  rows = past_an_empty_column
  expected = printed(rows, ["flood flood-1 more-1 more-2", "vote vote-1", "fair fair-1"])
  entries = [`{"block": "more-1", "with": "flood"}`]
  expect_output(page_json(rows), expected, "--join-loose", entries)
}

const two_loose_blocks = """
  headline flood      0   0 300  60
  body     flood-1    0  75 300 725
  body     left     640   0 300 300
  headline vote     640 340 300  60
  body     vote-1   640 415 300 385
  body     right   1280   0 300 800
  """

test "each loose block joins the story before it" with scenarios {
  review = [("left right", Why.no_headline)]
  expected = printed(two_loose_blocks, ["flood flood-1 left", "vote vote-1 right"], review)
  expect_output(page_json(two_loose_blocks), expected, "--join-loose")
}

test "a block that's decided to start an article isn't loose" with scenarios {
  rows = two_loose_blocks
  review = [("right", Why.no_headline)]
  expected = printed(rows, ["flood flood-1", "vote vote-1 right", "left"], review)
  entries = [`{"block": "left", "starts": true}`]
  expect_output(page_json(rows), expected, "--join-loose", entries)
}

test "text with no story before it stays, as does a picture, and the numbers have no gaps"
    with scenarios {
  rows = """
    body     carried       0    0 300 300
    headline vote          0  340 300  60
    body     vote-1        0  415 300 385
    body     more        640    0 300 800
    picture  mayor      1600 1000 300 200
    caption  mayor-note 1600 1210 300  30
    """
  review = [("more carried mayor", Why.no_headline)]
  expected = printed(rows, ["vote vote-1 more", "carried", "mayor mayor-note"], review)
  expect_output(page_json(rows), expected, "--join-loose")
}

test "a story and the loose text that has joined it aren't rivals" with scenarios {
  rows = """
    headline flood     0   0 300  60
    body     flood-1   0  75 300 425
    body     more    640   0 300 500
    body     foot      0 520 940 200
    """
  expected = printed(rows, ["flood flood-1 more foot"], [("more", :no_headline)])
  expect_output(page_json(rows), expected, "--join-loose")
}

test "loose text doesn't cross a boundary that's broken at a gutter" with scenarios {
  rows = """
    headline vote   0   0 100  50
    body     v1     0  60 100 200
    body     more 520 300 100 260
    """
  expected = printed(rows, ["vote v1 more"], [("more", :no_headline)])
  expect_output(page_json(rows), expected, "--join-loose")

  divided = page_json(rows, [pieces_at_a_gutter])
  expect output_for(divided, false, joins_loose: true) == output_for(divided, false)
}

test "loose text joins the same stories in any order, and when the page is turned" (
  seed: u32,
  angle: Hundredths,
) {
  (original, _) = typeset(seed)
  var rng = random.new(seed), blocks = copy original.blocks
  for edit block in blocks {
    if block.kind is :headline and rng.chance(0.5) { block.kind = :picture }
    if block.kind is :body and 500 < block.x.start < 600 { block.kind = :picture }
  }

  page = Page(blocks, without_near_misses(original).dividers)
  turned = scanned(page, F64(angle) / 100.0)
  blocks = copy turned.blocks
  rng.shuffle(edit blocks)
  joined = output_for(as_json(turned), true, joins_loose: true)
  expect output_for(json_of(blocks, turned.dividers), true, joins_loose: true) == joined

  // On a few of these pages, rounding takes a picture past a threshold, even without the option.
  if output_for(as_json(turned), true) == output_for(as_json(page), true) {
    expect joined == output_for(as_json(page), true, joins_loose: true)
  }
}
