// Story boundaries, whole and in pieces.
import json
import random
import server/scenarios { CommandResult, run_command, write_file }
import ../input
import ../main { output_for, with_tool }
import ../scanner { as_json, broken, scanned, stretched }
import ../sketches { sketch }
import ./helpers {
  Why, expect_output, page_json, pieces_at_a_gutter, printed, some_angles,
  two_stories_that_run_over,
}

test "a block that a boundary runs through is flagged" with scenarios {
  rows = """
    headline flood  0  0 300  60
    body     merged 0 70 300 600
    """
  dividers = [`{"x1": 0, "y1": 500, "x2": 300, "y2": 500, "story_boundary": true}`]
  expected = printed(rows, ["flood merged"], [("merged", :on_boundary)])
  expect_output(page_json(rows, dividers), expected)
}

test "the far leg of a U-shaped story is cut off, in JSON from a file" with scenarios {
  rows = """
    headline flood   0   0 940  60
    body     a       0  70 300 800
    body     b     320  70 300 300
    body     c     640  70 300 800
    headline mill  320 400 300  50
    body     m     320 460 300 410
    """
  dividers = [
    `{"x1": 310, "y1": 385, "x2": 630, "y2": 385, "story_boundary": true}`,
    `{"x1": 310, "y1": 385, "x2": 310, "y2": 870, "story_boundary": true}`,
    `{"x1": 630, "y1": 385, "x2": 630, "y2": 870, "story_boundary": true}`,
  ]
  report = [
    `{"articles":[{"number":1,"headline":"flood","blocks":[{"id":"flood","kind":"headline"},`,
    `{"id":"a","kind":"body"},{"id":"b","kind":"body"}]},`,
    `{"number":2,"headline":"mill","blocks":[{"id":"mill","kind":"headline"},`,
    `{"id":"m","kind":"body"}]},`,
    `{"number":3,"headline":null,"blocks":[{"id":"c","kind":"body"}]}],`,
    `"review":[{"block":"c","article":3,"reason":"cut_off","candidates":[1]}]}`,
  ].join("")
  with_tool(() => {
    write_file("page.json", page_json(rows, dividers))
    expect run_command("--json page.json") == CommandResult { stdout: "{json.pretty(report)}\n" }
  })
}

test "no story crosses a boundary that's broken at a gutter" with scenarios {
  rows = two_stories_that_run_over
  expect_output(page_json(rows, [pieces_at_a_gutter]), printed(rows, ["vote v1 v2", "fair f1 f2"]))
}

test "boundaries on the two sides of a column divider each close their own column" with scenarios {
  rows = """
    headline vote   0   0 300  50
    body     v1     0  60 300 200
    body     f2   320   0 300 260
    headline fair   0 300 300  50
    body     f1     0 360 300 200
    headline mill 320 300 300  50
    body     m1   320 360 300 200
    """
  column_divider = `{"x1": 310, "y1": 0, "x2": 310, "y2": 560, "story_boundary": false}`
  review = [("f2", Why.rival("article 1 (vote)"))]
  expected = printed(rows, ["vote v1", "fair f1 f2", "mill m1"], review)
  expect_output(page_json(rows, [pieces_at_a_gutter, column_divider]), expected)
}

test "boundaries above and below a story don't run through it" with scenarios {
  rows = """
    headline vote    0   0 300  50
    body     v       0  60 300 540
    headline fair  320   0 300  50
    body     f     320  60 300 540
    headline flood   0 610 620  50
    body     a       0 670 620  60
    headline mill    0 740 300  50
    body     m       0 800 300 540
    headline court 320 740 300  50
    body     c     320 800 300 540
    """
  dividers = [
    `{"x1": 310, "y1": 0, "x2": 310, "y2": 600, "story_boundary": true}`,
    `{"x1": 310, "y1": 740, "x2": 310, "y2": 1340, "story_boundary": true}`,
  ]
  expected = printed(rows, ["vote v", "fair f", "flood a", "mill m", "court c"])
  expect_output(page_json(rows, dividers), expected)
}

test "pieces at the very edge of their rule are still joined when the page is turned"
    with scenarios {
  dividers = [
    `{"x1": 0, "y1": 280, "x2": 280, "y2": 280, "story_boundary": true}`,
    `{"x1": 348, "y1": 283, "x2": 620, "y2": 283, "story_boundary": true}`,
  ]
  rows = two_stories_that_run_over
  page = input.parse(page_json(rows, dividers))
  expected = printed(rows, ["vote v1 v2", "fair f1 f2"])
  expect_output(as_json(each(page, scanned(page, each(some_angles)))), expected)
}

test "a page reads the same however its boundaries are broken, straight or crooked" (seed: u32) {
  drawing = each(
    "AA bb cc\naa bb cc\n========\nBB ee ff\ndd ee ff",  // stories that run over
    "AA BB\naa bb\n=====\nCC DD\ncc dd",                 // stories in rows
    "AAAAAAAA\naa cc dd\naa =====\nbb#BBBBB\nbb#ee ff",  // an L-shaped story
    "AAAAA\naa#\n  #\n  #bb",                            // text at the two ends of a line
    "AA BB\naa bb\naa bb\n=====\naa cc",                 // a boundary through a block
  )

  var rng = random.new(seed)
  whole = stretched(sketch(drawing), 7, 12)
  crooked = scanned(broken(whole, edit rng, max_error: 1), some_angles[rng.below(some_angles.size)])
  expected = output_for(as_json(whole), is_json: false)
  expect output_for(as_json(broken(whole, edit rng, max_error: 3)), is_json: false) == expected
  expect output_for(as_json(crooked), is_json: false) == expected
}
