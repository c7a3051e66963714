// A crooked page reads as the straight one does.
import random
import server/scenarios { run_command }
import ../input
import ../main { with_tool }
import ../page { Page }
import ../scanner { Rounding, as_json, json_of, scanned, stretched }
import ../sketches { sketch }
import ../typesetter { typeset }
import ./helpers {
  Hundredths, Why, clear_of_headline_limits, expect_output, expect_same_when_turned, page_json,
  printed, some_angles, without_near_misses,
}

test "two columns, a degree crooked, are each read to the foot" with scenarios {
  rows = """
    headline flood 200  189 621   71
    body     b1    521  269 306  315
    body     a1    201  275 306  315
    body     b2    527  589 326 1495
    body     a2    207  595 326 1495
    body     b3    553 2089 324 1395
    body     a3    233 2094 324 1395
    body     b4    578 3489 305  345
    body     a4    258 3494 305  345
    body     b5    584 3839 306  355
    body     a5    264 3844 306  355
    """
  expected = printed(rows, ["flood a1 a2 a3 a4 a5 b1 b2 b3 b4 b5"])
  expect_output(page_json(rows), expected)
}

test "two columns, two degrees crooked the other way, are each read to the foot" with scenarios {
  rows = """
    headline flood 198  200 622   82
    body     a1    186  280 311  320
    body     b1    506  291 311  320
    body     a2    134  600 352 1499
    body     b2    454  611 352 1499
    body     a3     85 2099 349 1399
    body     b3    405 2110 348 1400
    body     a4     73 3498 312  350
    body     b4    393 3509 311  350
    body     a5     60 3848 312  360
    body     b5    380 3859 312  360
    """
  expected = printed(rows, ["flood a1 a2 a3 a4 a5 b1 b2 b3 b4 b5"])
  expect_output(page_json(rows), expected)
}

test "crooked columns stay with their own stories" with scenarios {
  rows = """
    headline vote 198  200 302   68
    headline fair 518  208 302   68
    body     v1   190  280 308  318
    body     f1   507  288 311  418
    body     v2   151  600 338 1497
    body     f2   468  708 339 1498
    body     v3   114 2099 336 1398
    body     f3   436 2208 331 1197
    body     f4   426 3407 310  398
    body     v4   105 3499 309  348
    body     f5   415 3807 311  408
    body     v5    95 3849 309  357
    """
  expected = printed(rows, ["vote v1 v2 v3 v4 v5", "fair f1 f2 f3 f4 f5"])
  expect_output(page_json(rows), expected)
}

test "a crooked page with a picture and a story boundary" with scenarios {
  rows = """
    headline harbour   200  167 942  103
    body     c1        843  257 314  410
    body     b1        523  268 314  411
    body     a1        203  279 314  411
    picture  ship      538  677 634  441
    body     a2        217  689 338 1100
    caption  ship-note 553 1107 621   61
    body     c2        875 1167 327  800
    body     b2        555 1178 324  700
    body     a3        256 1789 334  999
    body     b3        579 1877 331  900
    body     c3        902 1966 331  900
    body     b4        611 2777 313  400
    body     a4        291 2788 313  400
    body     c4        934 2866 310  300
    headline school    307 3225 941   93
    body     f1        949 3305 319  560
    body     e1        629 3316 312  361
    body     d1        310 3328 315  460
    body     e2        642 3676 317  510
    body     d2        326 3787 313  411
    body     f2        969 3865 310  310
    """
  dividers = [`{"x1": 306, "y1": 3223, "x2": 1245, "y2": 3190, "story_boundary": true}`]
  expected = printed(rows, [
    "harbour a1 a2 a3 a4 b1 b2 b3 b4 c1 c2 c3 c4 ship ship-note",
    "school d1 d2 e1 e2 f1 f2",
  ])
  expect_output(page_json(rows, dividers), expected)
}

test "a crooked page with plain dividers in its gutters" with scenarios {
  rows = """
    headline market 840  175 301   68
    headline court  520  184 301   68
    headline mill   200  192 301   68
    body     k1     842  255 313  518
    body     c1     522  264 308  317
    body     m1     202  272 311  418
    body     c2     530  584 339 1497
    body     m2     213  692 339 1497
    body     k2     855  775 339 1498
    body     c3     570 2083 339 1497
    body     m3     252 2191 334 1298
    body     k3     895 2275 336 1397
    body     m4     286 3491 319  708
    body     c4     609 3583 315  607
    body     k4     931 3674 313  508
    """
  dividers = [
    `{"x1": 510, "y1": 192, "x2": 615, "y2": 4191, "story_boundary": false}`,
    `{"x1": 830, "y1": 184, "x2": 934, "y2": 4182, "story_boundary": false}`,
  ]
  expected = printed(rows, ["mill m1 m2 m3 m4", "court c1 c2 c3 c4", "market k1 k2 k3 k4"])
  expect_output(page_json(rows, dividers), expected)
}

test "a real doubt on a crooked page stays flagged" with scenarios {
  rows = """
    headline vote   198  200 302   68
    headline fair   518  208 302   68
    body     v1     187  280 311  418
    body     f1     510  288 308  318
    body     f2     470  608 339 1498
    body     v2     148  700 339 1497
    body     f3     434 2108 336 1397
    body     v3     116 2199 332 1198
    body     v4     103 3399 313  498
    body     f4     423 3507 310  398
    body     notice 319 3924 303  158
    """
  review = [("notice", Why.rival("article 1 (vote)"))]
  expected = printed(rows, ["vote v1 v2 v3 v4", "fair f1 f2 f3 f4 notice"], review)
  expect_output(page_json(rows), expected)
}

test "indented text doesn't make a straight page crooked" with scenarios {
  rows = """
    headline vote   200  200 300   50
    headline fair   520  200 300   50
    body     v1     200  260 300  200
    body     f1     520  260 300  200
    body     v2     210  470 290  200
    body     f2     520  470 300  200
    body     v3     220  680 280  200
    body     f3     520  680 300  200
    body     notice 360  900 300   80
    """
  review = [("notice", Why.tie("article 2 (fair)"))]
  expected = printed(rows, ["vote v1 v2 v3 notice", "fair f1 f2 f3"], review)
  expect_output(page_json(rows), expected)
}

test "a typeset page reads the same when it's turned by up to two degrees" (
  seed: u32,
  angle: Hundredths,
  rounding: Rounding,
  has_dividers: Bool,
) with scenarios {
  (original, _) = typeset(seed)
  page = if has_dividers { without_near_misses(original) } else { Page(original.blocks, []) }
  expect_same_when_turned(clear_of_headline_limits(page), [F64(angle) / 100.0, -2.0, 2.0], rounding)
}

test "a drawn layout reads the same when it's turned" with scenarios {
  drawing = each(
    "AAAAAAAA\naa cc dd\naa =====\nbb#BBBBB\nbb#ee ff",  // an L-shaped story
    "AAAAAAAA\naa cc dd\naa == dd\nbb#BB#ee\nbb#ff#ee",  // a U-shaped one
    "AA|bb|cc\naa|bb|==\naa|bb|BB\naa|bb|dd",            // a story that runs over
    "AA cc\naa cc\nBB CC\nbb dd",                        // and one with a rival
    "AAAAA\naa bb\n\nBB\ncc dd",                         // a short headline
    "AAAAA\n BBB\n BBB\n-----\nCCCCC\naa bb",            // subheadings
    "AAAAAAAA\n11 22 aa\n11 33 bb",                      // pictures in a row
    "AA BB\naa bb\naa bb\n== bb\naa cc",                 // a boundary through a block
  )

  page = stretched(sketch(drawing), 7, each(3, 40))
  expect_same_when_turned(page, some_angles, each(Rounding.all))
}

test "a subheading and a picture at the very edge of their rules stay on the same side"
    with scenarios {
  rows = each(
    "headline A 0 0 620 40\nheadline B 0 80 620 30\nbody a 0 120 300 900\nbody b 320 120 300 900",
    "headline A 0 0 300 40\nbody a 0 50 300 300\nheadline B 0 400 300 40\nbody b 0 450 300 900\n"
      + "headline C 320 0 300 40\nbody c 320 50 300 300\npicture 1 320 440 300 910",
  )

  expect_same_when_turned(input.parse(page_json(rows)), some_angles, each(Rounding.all))
}

test "equal widths and spaces still count as equal when the page is turned" with scenarios {
  drawing = each(
    "AA BB\naa bb\nccccc",                // a tie
    "AA BB\naa bb\n   bb\nccccc",         // the nearer of two equally wide claims
    "AA CC\naa cc\n11 cc\nBB dd\nbb dd",  // a picture halfway between two stories
    "AA BB\n11 aa\n** aa\n22 bb",         // a caption halfway between two pictures
    "AA BB\n11 aa\n++ aa\n   aa\n22 bb",  // and one that's nearer the upper
  )

  page = stretched(sketch(drawing), 7, each(3, 40))
  expect_same_when_turned(page, some_angles, each(Rounding.all))
}

test "the order of the input makes no difference on a crooked page" (seed: u32, angle: Hundredths)
    with scenarios {
  page = scanned(typeset(seed, max_error: 4).0, F64(angle) / 100.0)
  var rng = random.new(seed), blocks = copy page.blocks, dividers = copy page.dividers
  rng.shuffle(edit blocks)
  rng.shuffle(edit dividers)
  with_tool(() => {
    in_order = run_command("--json", input: as_json(page))
    expect in_order.exit_code == 0
    expect run_command("--json", input: json_of(blocks, dividers)) == in_order
  })
}
