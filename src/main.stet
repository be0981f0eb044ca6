must be proved

import cli
import io
import ./findings
import ./layers
import ./phrases
import ./report
import ./statements

// Reads the layers of a treaty slip, and reports gaps, overlaps and missing terms.
// Exits with 0 if there are no findings, 1 if there are some, and 2 if the slip couldn't be
// checked.
data Options {
  slip: cli.FileOrDash,  // the slip, as UTF-8 text, or - for standard input
}

Options is cli.Cli { slip as "SLIP" }

const has_findings: u8 = 1
const not_checked: u8 = 2

data NotChecked { why: LogLine }

fn read_text(path: Path?, name: LogLine) -> Text {
  bytes = io.reader_or_stdin(path).read_all() catch e {
    fail NotChecked { why: "{name}: {e.reason}" }
  }

  text = bytes.utf8() else fail NotChecked { why: "{name}: it isn't UTF-8 text" }
  text.trim_prefix("\u{feff}")
}

fn print(text: Str) {
  io.write_stdout(text) catch e { fail NotChecked { why: "the output was lost: {e}" } }
}

fn run(options: Options) -> u8 {
  list = phrases.parse(phrases.built_in_list) catch _ { panic("the built-in list is tested") }
  text = read_text(options.slip.path(), "{options.slip}")
  slip = statements.read_slip(text, list) catch _ {
    fail NotChecked { why: "the phrase list is too large" }
  }

  assembly = layers.assemble(slip.items)
  found = findings.find_all(assembly)
  print(report.write(assembly.layers, slip.currency, found))
  if found.is_empty() { 0 } else { has_findings }
}

fn main() -> u8 {
  options = cli.read<Options>("slipcheck") catch e { return cli.report(e) }
  run(options) catch e { io.report(not_checked, "slipcheck: {e.why}") }
}
