// What the tests in this folder share: running the command, writing its input and its answers, and
// turning a page.
import json
import server/scenarios { CommandResult, run_command, write_file }
import ../divider { Divider }
import ../main { with_tool }
import ../page { Page }
import ../scanner { Rounding, as_json, scanned }

// Runs the command on a page. Any decisions have to give the same result when they're reversed.
pub fn result_for(input: Str, options: Str = "", decisions: [Str]? = none) -> CommandResult {
  var outcome = CommandResult {}
  with_tool(() => {
    if decisions is some(entries) {
      write_file("listed.json", decisions_json(entries))
      write_file("reversed.json", decisions_json(entries.reversed()))
      outcome = run_command("{options} --decisions listed.json", input: input)
      expect run_command("{options} --decisions reversed.json", input: input) == outcome
    } else {
      outcome = run_command(options, input: input)
    }
  })

  outcome
}

pub fn expect_output(input: Str, stdout: Str, options: Str = "", decisions: [Str]? = none) {
  expect result_for(input, options, decisions) == CommandResult { stdout }
}

// A page's JSON, from a row such as "body a1 201 275 306 315" for each block: its kind, id, x, y,
// width and height.
pub fn page_json(rows: Str, dividers: [Str] = []) -> Text {
  blocks = rows.lines().map(row => {
    [kind, id, x, y, width, height] = row.words().list() else panic("a row has six words")
    place = "\"x\":{x},\"y\":{y},\"width\":{width},\"height\":{height}"
    "\{\"id\":\"{id}\",\"kind\":\"{kind}\",{place}}"
  })

  "\{\"blocks\":[{blocks.join(",")}],\"dividers\":[{dividers.join(",")}]}"
}

pub fn plain_divider(x1: Int, x2: Int, y: Int) -> Text {
  "\{\"x1\": {x1}, \"y1\": {y}, \"x2\": {x2}, \"y2\": {y}, \"story_boundary\": false}"
}

pub fn decisions_json(entries: [Str]) -> Text { "\{\"decisions\": [{entries.join(", ")}]}" }

pub fn goes_with(block: Str, named: Str) -> Text {
  json.object().put("block", block).put("with", named).finish()
}

pub fn starts(block: Str) -> Text {
  json.object().put("block", block).put("starts", true).finish()
}

// Why a block is listed for review, and the other articles that its line names.
pub type Why = tie(Text) | rival(Text) | cut_off(Text) | no_headline | on_boundary | overlap

fn Why.words(self) -> Text {
  match self {
    :tie(others) => "equally good claims; it may belong to {others}"
    :rival(others) => "a weaker claim too; it may belong to {others}"
    :cut_off(others) => "a story boundary keeps it out of {others}"
    :no_headline => "no headline claims it"
    :on_boundary => "a story boundary runs through it"
    :overlap => "it overlaps other text"
  }
}

// What the command prints for these articles and flags. Each has a list of ids, such as "vote v1".
pub fn printed(rows: Str, articles: [Str], review: [(Str, Why)] = []) -> Text {
  var sections = List<Text>(), flags = List<Text>()
  for index, ids in articles { sections.push(printed_article(rows, ids, index + 1)) }
  for (ids, why) in review {
    for id in ids.words() {
      index = articles.find_where(article => article.words().has(id)) else panic("no such block")
      flags.push("  {id}, in article {index + 1}: {why.words()}\n")
    }
  }

  if not flags.is_empty() { sections.push("To review\n{flags.join("")}") }
  sections.join("\n")
}

fn printed_article(rows: Str, ids: Str, number: Int) -> Text {
  lines = ids.words().map(id => "  {kind_in(rows, id).pad_end(8)}  {id}\n")
  note = if ids.words().any(id => kind_in(rows, id) == "headline") { "" } else { " (no headline)" }
  "Article {number}{note}\n{lines.join("")}"
}

fn kind_in(rows: Str, id: Str) -> Text {
  row = rows.lines().first_where(line => line.words().get(1) == id) else panic("no such block")
  row.cut(' ').0
}

pub type Hundredths = Int where -200 <= it <= 200

pub const some_angles = [-2.0, -1.7, -1.3, -0.9, -0.6, -0.4, 0.5, 0.7, 1.0, 1.4, 1.8, 2.0]

// The articles, their order and the flags all have to be the same.
pub fn expect_same_when_turned(page: Page, angles: [F64], rounding: Rounding) {
  with_tool(() => {
    straight = run_command("", input: as_json(page))
    expect straight.exit_code == 0
    for degrees in angles {
      expect run_command("", input: as_json(scanned(page, degrees, rounding))) == straight
    }
  })
}

// Rounding can put two boundaries that are about three pixels out of line on either side of that
// limit, so this makes them plain. Few typeset pages have such a pair.
pub fn without_near_misses(page: Page) -> Page {
  page.with_dividers(page.dividers.filter_map(divider => {
    is_near_miss = page.dividers.any(other => {
      other.is_boundary
        and other.direction == divider.direction
        and other.extent.gap(divider.extent) <= divider.extent.length() / 4
        and 3 <= other.start_level - divider.start_level <= 6
    })

    Divider.between(divider.ends().0, divider.ends().1, divider.is_boundary and not is_near_miss)
  }))
}

// Text under a caption may start beside the next story's headline, and rounding can take a measure
// across one of that rule's limits. This moves their edges a few pixels clear.
pub fn clear_of_headline_limits(page: Page) -> Page {
  tops = page.blocks.filter(block => block.kind is :headline).map(block => block.y.start)
  captions = page.blocks.filter(block => block.kind is :caption)
  var blocks = copy page.blocks
  for edit block in blocks {
    if block.kind is :caption {
      block.y.end -= 4
      while tops.any(top => 0 <= block.y.end - top <= 4) { block.y.end -= 1 }
    } else if captions.any(over => over.x.meets(block.x) and over.y.end + 20 == block.y.start) {
      while tops.any(top => 30 <= (block.y.start - top).abs() <= 34) { block.y.start += 1 }
    }
  }

  Page(blocks, page.dividers)
}

pub const pieces_at_a_gutter = """
  \{"x1": 0, "y1": 280, "x2": 300, "y2": 280, "story_boundary": true},
  \{"x1": 320, "y1": 280, "x2": 620, "y2": 280, "story_boundary": true}
  """

pub const two_stories_that_run_over = """
  headline vote   0   0 300  50
  body     v1     0  60 300 200
  body     v2   320   0 300 260
  headline fair   0 300 300  50
  body     f1     0 360 300 200
  body     f2   320 300 300 260
  """
