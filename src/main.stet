// The command: reads a page from a file or standard input, and prints its reading order.
import cli
import io
import json
import system
import ./decisions { Decisions, InvalidDecisions }
import ./groups { DividedGroup }
import ./input { InvalidPage }
import ./page { Page }
import ./pieces { is_joined }
import ./report { Report }
import ./skew
import ./turn { has_same_contents, is_straightened, keeps_the_ids }

// Puts the blocks of a scanned newspaper page in reading order, article by article.
data Options {
  file: cli.FileOrDash?,  // the page, as JSON (default: standard input)
  json: Bool,             // print JSON instead of text
  decisions: cli.File?,   // a reviewer's decisions about the page, as JSON
  join_loose: Bool,       // read text that has no headline with the story before it
}

Options is cli.Cli { file as "FILE", decisions as "--decisions FILE" }

fn report_error(exit_code: u8, message: Str) -> u8 {
  io.report(exit_code, "reading-order: {system.unquoted_line(message)}")
}

fn refuse_decisions(problem: Str) -> u8 { report_error(1, "the decisions are invalid: {problem}") }

pub fn output_for(
  source: [u8],
  is_json: Bool,
  decisions_source: [u8]? = none,
  joins_loose: Bool = false,
) -> Text {
  claim if succeeds {
    is_output_for(source, decisions_source, is_json, joins_loose, result)
  }

  claim if decisions_source is none and input.parse(source) returns _ { succeeds }

  scan = input.parse(source)
  decisions = Decisions.parse(decisions_source)
  labeled = decisions.relabeled(scan)
  spec given = labeled
  straight = skew.straightened(labeled)
  page = decisions.marked_on(pieces.joined(straight))
  report = Report.on(page, joins_loose)
  proof keeps_the_ids(straight, given)
  prove every id: Text {
    page.blocks.any(block => block.id == id) == scan.blocks.any(block => block.id == id)
  }

  prove report.has_each_block_once(scan)
  prove is_joined(page, straight)

  // This is the report that the claim says exists.
  prove is_report_on(source, decisions_source, joins_loose, report)
  if is_json { report.as_json() } else { report.as_text() }
}

fn main() -> u8 {
  // Unless it's asked for help, it only exits with 0 if it has printed the report on the page and
  // any decisions that it read, and nothing else.
  claim result != 0
    or cli.read<Options> failed _
    or any cli.read<Options>(_, _, _, _, _) returned options {
      any io.Reader.read_all(_, _) returned source {
        io.printed() is some(printed)
          and if options.decisions is none {
            is_output_for(source, none, options.json, options.join_loose, printed)
          } else {
            any io.read(_, _) returned contents {
              is_output_for(source, contents[..], options.json, options.join_loose, printed)
            }
          }
      }
    }

  claim result == 0 or not (output_for returned _) or io.with_stdout failed _
  claim never uses files except [files.read]

  options = cli.read<Options>("reading-order") catch e { return cli.report(e) }
  source = io.reader_or_stdin(options.file?.path()).read_all() catch e {
    return report_error(2, "{e}")
  }

  var decisions: List<u8>? = none
  if options.decisions is some(file) {
    // A second file mustn't silently replace the first. Without one, options may be repeated.
    _ = cli.read<Options>("reading-order", reject_repeats: true) catch e { return cli.report(e) }
    decisions = io.read(file.path()) catch e { return report_error(2, "{e}") }
  }

  output = output_for(source, options.json, decisions, options.join_loose) catch e {
    return match e {
      InvalidPage(fault) => report_error(1, fault.message)
      InvalidDecisions(fault) => refuse_decisions(fault.message)
      DividedGroup(pair) => refuse_decisions(
        "a story boundary divides {json.quote(pair.decided)} from {json.quote(pair.other)}"
      )
    }
  }

  io.with_stdout(add => add(output)) catch e {
    return report_error(3, "the output is incomplete: {e}")
  }

  0
}

spec fn is_output_for(
  source: [u8],
  decisions: [u8]?,
  is_json: Bool,
  joins_loose: Bool,
  output: [u8],
) -> Bool {
  opaque

  any report: Report {
    is_report_on(source, decisions, joins_loose, report) and report.is_printed_as(output, is_json)
  }
}

spec fn is_report_on(
  source: [u8],
  decisions_source: [u8]?,
  joins_loose: Bool,
  report: Report,
) -> Bool {
  opaque

  any scan: Page {
    input.is_page_in(source, scan)
      and report.has_each_block_once(scan)
      and any decisions: Decisions {
        decisions.are_in(decisions_source) and any labeled: Page {
          decisions.relabel(scan, labeled)
            and is_report_on_scan(labeled, decisions, joins_loose, report)
        }
      }
  }
}

spec fn is_report_on_scan(
  scan: Page,
  decisions: Decisions,
  joins_loose: Bool,
  report: Report,
) -> Bool {
  opaque

  any straight: Page {
    has_same_contents(straight, scan) and is_straightened(straight, scan) and any page: Page {
      is_joined(page, straight)
        and decisions.mark(page)
        and report.is_right_for(page)
        and report.joins_as_asked(page, joins_loose)
    }
  }
}
