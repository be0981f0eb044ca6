must be proved

import cli
import io
import ./findings
import ./phrases { Phrase }
import ./report
import ./sharing
import ./statements

// Reads the layers of a treaty slip, and reports gaps, overlaps and missing terms.
// Exits with 0 if there are no findings, 1 if there are some, and 2 if the slip couldn't be
// checked.
data Options {
  slip: cli.FileOrDash?,  // the slip, as UTF-8 text, or - for standard input
  phrases: cli.File?,     // use this list of phrases in place of the built-in one
  short: Bool,            // show amounts as USD 7.5m or GBP 250k, where that's exact
  show_phrases: Bool,     // print the built-in list, to start your own from
} where (slip is none) == show_phrases, "give either a SLIP or --show-phrases"

Options is cli.Cli { slip as "SLIP", phrases as "--phrases FILE" }

const has_findings: u8 = 1
const not_checked: u8 = 2

data NotChecked { why: LogLine }

fn read_text(path: Path?, name: LogLine) -> Text {
  bytes = io.reader_or_stdin(path).read_all() catch e {
    fail NotChecked { why: "{name}: {e.reason}" }
  }

  text = bytes.utf8() else fail NotChecked { why: "{name}: it isn't UTF-8 text" }
  with_line_feeds(text.trim_prefix("\u{feff}"))
}

// The rest of the program only takes LF for the end of a line.
fn with_line_feeds(text: Str) -> Text {
  var plain = text.split('\n').map(line => line.trim_end()).join("\n")
  for ending in ["\r", "\u{b}", "\u{85}", "\u{2028}", "\u{2029}"] {
    plain = plain.replace(ending, "\n")
  }

  plain
}

fn print(text: Str) {
  io.write_stdout(text) catch e { fail NotChecked { why: "the output was lost: {e}" } }
}

fn read_phrases(file: cli.File?) -> List<Phrase> {
  own = file else return phrases.parse(phrases.built_in_list) catch _ {
    panic("the built-in list is tested")
  }

  list = read_text(own.path(), "{own}")
  phrases.parse(list) catch bad {
    fail NotChecked { why: "{own}: line {bad.line}: {bad.problem.message}" }
  }
}

fn run(options: Options) -> u8 {
  // A slip's exit code is 0 exactly when all that was read from it has no findings.
  claim if succeeds and options.slip is not none {
    any statements.read_slip(_, _) returned read {
      (result == 0) == findings.find_all(sharing.layers_of(read)).is_empty()
    }
  }

  source = options.slip else {
    print(phrases.built_in_list)
    return 0
  }

  list = read_phrases(options.phrases)
  text = read_text(source.path(), "{source}")
  slip = statements.read_slip(text, list) catch _ {
    fail NotChecked { why: "the phrase list is too large" }
  }

  assembly = sharing.layers_of(slip)
  found = findings.find_all(assembly)
  print(report.write(assembly.layers, slip.currency, found, is_short: options.short))
  if found.is_empty() { 0 } else { has_findings }
}

fn main() -> u8 {
  options = cli.read<Options>("slipcheck") catch e { return cli.report(e) }
  run(options) catch e { io.report(not_checked, "slipcheck: {e.why}") }
}
