// A reviewer's decisions, given by --decisions.
import json
import random
import server/scenarios { CommandResult, run_command, write_file }
import ../main { front_page, output_for, with_tool }
import ../page { Kind, Page }
import ../scanner { any_angle, as_json, json_of, scanned }
import ../skew
import ../typesetter { typeset }
import ./helpers {
  Hundredths, Why, clear_of_headline_limits, decisions_json, expect_output, goes_with, page_json,
  pieces_at_a_gutter, printed, result_for, starts, two_stories_that_run_over,
}

fn refused(problem: Str) -> CommandResult {
  CommandResult { exit_code: 1, stderr: "reading-order: the decisions are invalid: {problem}\n" }
}

test "invalid decisions exit with 1, and a file that can't be read with 2" with scenarios {
  with_tool(() => {
    write_file("decisions.json", decisions_json([`{"block": "fete", "kind": "body"}`]))
    expect run_command("page.json --decisions decisions.json")
      == refused(`"fete" isn't on the page`)
    expect run_command("page.json --decisions x")
      == CommandResult { exit_code: 2, stderr: "reading-order: \"x\": no such file or folder\n" }
  })
}

test "a second file of decisions is refused, and doesn't replace the first" with scenarios {
  with_tool(() => {
    for name in ["a.json", "b.json"] { write_file(name, decisions_json([])) }
    expect run_command("page.json --decisions a.json --decisions b.json").exit_code == 2
    expect run_command("page.json --json --json").exit_code == 0
  })
}

test "a decision can't cross a boundary in pieces, or name a block that isn't there"
    with scenarios {
  (entry, problem) = each(
    (`{"block": "f2", "with": "vote"}`, `a story boundary divides "f2" from "vote"`),
    (`{"block": "f2", "with": "fete"}`, `"f2" can't go with "fete", which isn't on the page`),
  )

  input = page_json(two_stories_that_run_over, [pieces_at_a_gutter])
  expect result_for(input, each("", "--json"), [entry]) == refused(problem)
}

test "an empty list of decisions changes nothing" with scenarios {
  expected = output_for(front_page, is_json: false)
  expect_output(front_page.utf8_lossy(), expected, decisions: [])
}

test "a corrected kind is as if the page had given it" (seed: u32, angle: Hundredths) {
  page = scanned(typeset(seed, max_error: 4).0, F64(angle) / 100.0)
  var rng = random.new(seed), blocks = copy page.blocks, entries = List<Text>()
  for edit block in blocks {
    if rng.chance(0.5) { continue }

    entries.push(json.object().put("block", block.id).put("kind", block.kind.name).finish())
    block.kind = Kind.all[rng.below(4)]
  }

  decisions = decisions_json(entries.map(entry => entry[..]))
  expect output_for(json_of(blocks, page.dividers), true, decisions.bytes)
    == output_for(as_json(page), is_json: true)
}

test "decisions part a lead from the masthead, and make a crosshead body text" with scenarios {
  rows = """
    headline masthead    0   0 620 120
    headline lead        0 160 620  70
    body     a           0 240 300 200
    headline crosshead  60 450 180  20
    body     b           0 480 300 200
    body     c         320 240 300 440
    """
  entries = [`{"block": "lead", "starts": true}`, `{"block": "crosshead", "kind": "body"}`]
  corrected = rows.replace("headline crosshead", "body crosshead")
  expected = printed(corrected, ["masthead", "lead a crosshead b c"])
  expect_output(page_json(rows), expected, decisions: entries)
}

test "one decision moves a run of text, and leaves another doubt flagged" with scenarios {
  rows = """
    headline vote       0   0 300  40
    headline fair     320   0 300  40
    headline mill     640   0 300  40
    headline school   960   0 300  40
    body     v1         0  50 300 150
    body     f1       320  50 300 150
    body     m1       640  50 300 150
    body     s1       960  50 300 150
    body     notice   160 220 300  60
    body     notice-2 160 290 300  60
    body     letter   800 220 300 130
    """
  review = [("letter", Why.tie("article 4 (school)"))]
  expected =
    printed(rows, ["vote v1", "fair f1 notice notice-2", "mill m1 letter", "school s1"], review)
  expect_output(page_json(rows), expected, decisions: [`{"block": "notice", "with": "fair"}`])
}

test "text, a picture and its caption follow a decided block, in JSON" with scenarios {
  rows = """
    headline flood        0   0 620  50
    body     a1           0  60 300 200
    body     a2         320  60 300 200
    headline mill         0 290 300  50
    body     m1           0 350 300 500
    body     m2         320 290 300 150
    picture  wheel      320 450 300 150
    caption  wheel-note 320 606 300  24
    body     m3         320 650 300 200
    """
  report = [
    `{"articles":[{"number":1,"headline":"flood","blocks":[{"id":"flood","kind":"headline"},`,
    `{"id":"a1","kind":"body"},{"id":"a2","kind":"body"}]},`,
    `{"number":2,"headline":"mill","blocks":[{"id":"mill","kind":"headline"},`,
    `{"id":"m1","kind":"body"},{"id":"m2","kind":"body"},{"id":"m3","kind":"body"},`,
    `{"id":"wheel","kind":"picture"},{"id":"wheel-note","kind":"caption"}]}],"review":[]}`,
  ].join("")
  entries = [`{"block": "m2", "with": "mill"}`]
  expect_output(page_json(rows), "{json.pretty(report)}\n", "--json", entries)
}

test "a decision joins the two halves of a headline" with scenarios {
  rows = """
    headline left    0  0 300  50
    headline right 320  0 300  50
    body     a       0 60 200 300
    body     b     210 60 200 300
    body     c     420 60 200 300
    """
  expected = printed(rows, ["left right a b c"])
  expect_output(page_json(rows), expected, decisions: [`{"block": "left", "with": "right"}`])
}

test "text that starts makes an article with no headline, and is still flagged as overlapping"
    with scenarios {
  rows = """
    headline flood   0   0 300  50
    body     a       0  60 300 200
    body     ad-1    0 280 300 100
    body     ad-2    0 340 300 100
    body     ad-3  960 280 300 160
    """
  entries = [`{"block": "ad-3", "with": "ad-1"}`, `{"block": "ad-1", "starts": true}`]
  expected = printed(rows, ["flood a", "ad-1 ad-2 ad-3"], [("ad-1 ad-2", :overlap)])
  expect_output(page_json(rows), expected, decisions: entries)
}

test "a decision chooses which side of a boundary a headline's story is on" with scenarios {
  rows = """
    headline flood   0  0 620  50
    body     index   0 60 300 400
    body     story 320 60 300 400
    """
  input = page_json(rows, [`{"x1": 310, "y1": 60, "x2": 310, "y2": 460, "story_boundary": true}`])
  expected = printed(rows, ["flood story", "index"], [("index", :cut_off("article 1 (flood)"))])
  expect_output(input, expected, decisions: [`{"block": "story", "with": "flood"}`])
}

test "decisions that confirm a typeset page's stories change nothing, but to settle its flags" (
  seed: u32,
) {
  (straight, stories) = typeset(seed, max_error: 4)
  page = scanned(straight, any_angle(seed, max_degrees: 0.3))
  undecided = output_for(as_json(page), false)
  (articles, review) = undecided.cut_text("\nTo review\n")
  var rng = random.new(seed), entries = List<Text>()
  for ids in stories {
    for id in ids {
      if rng.chance(0.3) or (review else "").contains("  {id}, in") {
        entries.push(if id == ids[0] { starts(id) } else { goes_with(id, ids[0]) })
      }
    }
  }

  decisions = decisions_json(entries.map(entry => entry[..]))
  expect output_for(as_json(page), false, decisions.bytes) == articles
}

test "decisions have the same effect in any order, and when the page is turned" (
  seed: u32,
  angle: Hundredths,
) {
  (original, stories) = typeset(seed)
  page = clear_of_headline_limits(Page(original.blocks, []))
  var rng = random.new(seed), entries = List<Text>()
  for ids in stories {
    for id in ids[1..] {
      match rng.below(20) {
        0 => entries.push(starts(id))
        1 => entries.push(goes_with(id, stories[rng.below(stories.size)][0]))
        else => {}
      }
    }
  }

  listed = decisions_json(entries.map(entry => entry[..]))
  rng.shuffle(edit entries)
  shuffled = decisions_json(entries.map(entry => entry[..]))
  turned = scanned(page, F64(angle) / 100.0)

  // A turn that's too slight to show isn't undone, and its rounding may break a tie.
  is_read_as_given = angle.abs() <= 5 and skew.straightened(turned).slack == 0
  expect output_for(as_json(turned), true, shuffled.bytes)
    == output_for(as_json(if is_read_as_given { turned } else { page }), true, listed.bytes)
}
