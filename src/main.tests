// These tests run the real main on a simulated machine. Those of what it makes of a page are in
// command/, by subject.
import server/scenarios { CommandResult, run_command }
import ./divider { Divider, Point }
import ./geometry { Length, Pixel, Span }
import ./page { Block, Kind }
import ./scanner { json_of }

const story = """
  \{"blocks": [
    \{"id": "text", "kind": "body", "x": 0, "y": 50, "width": 200, "height": 300},
    \{"id": "flood", "kind": "headline", "x": 0, "y": 0, "width": 200, "height": 40}
  ]}
  """

pub const front_page: [u8] = embed "../examples/front-page.json"

const front_page_decisions: [u8] = embed "../examples/front-page-decisions.json"

pub fn with_tool(scene: fn()) {
  scenarios.run(main, autostart: false, files: [("page.json", story)], scene)
}

test "reads a file or standard input" with scenarios {
  expected = CommandResult { stdout: "Article 1\n  headline  flood\n  body      text\n" }
  with_tool(() => {
    expect run_command("page.json") == expected
    expect run_command("", input: story) == expected
    expect run_command("-", input: story) == expected
  })
}

test "an invalid page exits with 1, and a wrong command line with 2" with scenarios {
  with_tool(() => {
    expect run_command("", input: story.replace("text", "flood"))
      == CommandResult { exit_code: 1, stderr: "reading-order: two blocks have the id \"flood\"\n" }
    expect run_command("x")
      == CommandResult { exit_code: 2, stderr: "reading-order: \"x\": no such file or folder\n" }
    expect run_command("--wrong").exit_code == 2
  })
}

test "an empty page has no articles, in either format" with scenarios {
  with_tool(() => {
    expect run_command("", input: `{"blocks":[]}`) == CommandResult {}
    expect run_command("--json", input: `{"blocks":[]}`)
      == CommandResult { stdout: "\{\n  \"articles\": [],\n  \"review\": []\n}\n" }
  })
}

test "the README's example" with scenarios {
  expected = """
    Article 1
      headline  flood
      body      flood-1
      body      flood-2
      body      flood-3
      body      flood-4
      picture   river
      caption   river-note

    Article 2
      headline  vote
      body      vote-1
      body      notice

    Article 3
      headline  fair
      body      fair-1

    To review
      notice, in article 2: equally good claims; it may belong to article 3 (fair)

    """
  with_tool(() => {
    expect run_command("", input: front_page.utf8_lossy()) == CommandResult { stdout: expected }
  })
}

test "the README's review" {
  ending = """
    Article 2
      headline  vote
      body      vote-1

    Article 3
      headline  fair
      body      fair-1
      body      notice

    """
  expect output_for(front_page, false, front_page_decisions).ends_with(ending)
}

data Rectangle { kind: Kind, x: Pixel, y: Pixel, width: Length, height: Length }

// The claims cover only the runs that don't crash.
test "any valid page is read, up to the largest" (
  rectangles: List<Rectangle>,
  lines: List<(Pixel, Pixel, Pixel, Pixel, Bool)>,
) {
  blocks = List.filled_by(rectangles.size, at => {
    Rectangle { kind, x, y, width, height } = rectangles[at]
    Block {
      id: "{at}",
      kind,
      x: Span { start: x, end: x + width },
      y: Span { start: y, end: y + height },
    }
  })

  dividers = lines.filter_map(((x1, y1, x2, y2, is_boundary)) => {
    Divider.between(Point { x: x1, y: y1 }, Point { x: x2, y: y2 }, is_boundary)
  })

  output = output_for(json_of(blocks, dividers), is_json: false)
  for block in blocks {
    expect output.count("  {block.kind.name.pad_end(8)}  {block.id}\n") == 1
  }
}
