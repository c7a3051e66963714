// These tests run the real main on a simulated machine.
import server/scenarios { CommandResult, run_command }

const story = """
  \{"blocks": [
    \{"id": "text", "kind": "body", "x": 0, "y": 50, "width": 200, "height": 300},
    \{"id": "flood", "kind": "headline", "x": 0, "y": 0, "width": 200, "height": 40}
  ]}
  """

const front_page: [u8] = embed "../examples/front-page.json"

fn with_tool(scene: fn()) {
  scenarios.run(main, autostart: false, files: [("page.json", story)], scene)
}

test "reads a file or standard input" with scenarios {
  expected = CommandResult { stdout: "Article 1\n  headline  flood\n  body      text\n" }
  with_tool(() => {
    expect run_command("page.json") == expected
    expect run_command("", input: story) == expected
    expect run_command("-", input: story) == expected
  })
}

test "an invalid page exits with 1, and a wrong command line with 2" with scenarios {
  with_tool(() => {
    expect run_command("", input: story.replace("text", "flood"))
      == CommandResult { exit_code: 1, stderr: "reading-order: two blocks have the id \"flood\"\n" }
    expect run_command("x")
      == CommandResult { exit_code: 2, stderr: "reading-order: \"x\": no such file or folder\n" }
    expect run_command("--wrong").exit_code == 2
  })
}

test "an empty page has no articles, in either format" with scenarios {
  with_tool(() => {
    expect run_command("", input: `{"blocks":[]}`) == CommandResult {}
    expect run_command("--json", input: `{"blocks":[]}`)
      == CommandResult { stdout: "\{\n  \"articles\": [],\n  \"review\": []\n}\n" }
  })
}

test "the README's example" with scenarios {
  expected = """
    Article 1
      headline  flood
      body      flood-1
      body      flood-2
      body      flood-3
      body      flood-4
      picture   river
      caption   river-note

    Article 2
      headline  vote
      body      vote-1
      body      notice

    Article 3
      headline  fair
      body      fair-1

    To review
      notice, in article 2: equally good claims; it may belong to article 3 (fair)

    """
  with_tool(() => {
    expect run_command("", input: front_page.utf8_lossy()) == CommandResult { stdout: expected }
  })
}
