// The command itself: its report, its exit codes, its input and its list of phrases. Whole slips
// that show one rule are with that rule's tests.
import server/scenarios { CommandResult, run_command, write_file }
import ./helpers { check, example, with_tool }

const example_report: Str = embed "../examples/slip.report.txt"

test "the example has a missing term and a gap" with scenarios {
  with_tool(() => {
    expect run_command("slip.txt") == CommandResult { exit_code: 1, stdout: example_report }
  })
}

test "a clean tower exits with 0, even with a byte-order mark and CR LF" with scenarios {
  with_tool(() => {
    expect check("\u{feff}Layer\r\nLimit £5m xs nil\r\nAggregate unlimited, reinstatements 2\r\n")
      == CommandResult {
        stdout: """
          Layer         Attachment          Limit  Aggregate  Reinstatements
          Layer at 1:1       GBP 0  GBP 5,000,000  unlimited               2

          The tower stacks cleanly, and no term is missing.

          """,
      }
  })
}

const faulty_slip = """
  Retention 4k
  Layer 1 limit unlimited xs $1 aggregate 5k aggregate 6k reinstatements 1.5
  Layer 2 limit $2 xs $5 aggregate €4
  Layer 3 limit $2 xs $6 aggregate $1.005 reinstatements 1
  Layer 4 limit $2 xs $9 aggregate $99,999 trillion reinstatements 1
  Layer 5 limit $2 aggregate $2 reinstatements 1
  """

const faulty_report = """
  Layer    Attachment      Limit  Aggregate  Reinstatements
  Layer 1       USD 1  unlimited          ?               ?
  Layer 2       USD 5      USD 2          ?               ?
  Layer 3       USD 6      USD 2          ?               1
  Layer 4       USD 9      USD 2          ?               1
  Layer 5           ?      USD 2      USD 2               1

  A term comes before the first layer's heading
    line 1, column 1: "Retention" gives attachment USD 4,000

  Layer 1 gives two values for its aggregate
    line 2, column 31: "aggregate" gives aggregate USD 5,000
    line 2, column 44: "aggregate" gives aggregate USD 6,000

  Layer 1's reinstatements can't be used
    line 2, column 57: "reinstatements" is followed by "1.5", which isn't one clear amount

  Layer 2's aggregate can't be used
    line 3, column 24: "aggregate" is followed by "€4", which isn't in the slip's main currency

  Layer 2 is missing its reinstatements
    line 3, column 1: "Layer 2" begins the layer

  Layer 3's aggregate can't be used
    line 4, column 24: "aggregate" is followed by "$1.005", which has more decimal places than the currency

  Layer 4's aggregate can't be used
    line 5, column 24: "aggregate" is followed by "$99,999 trillion", which is too large to hold exactly

  Layer 5 is missing its attachment
    line 6, column 1: "Layer 5" begins the layer

  Unlimited overlap between Layer 1 and Layer 2
    line 2, column 25: "xs" gives attachment USD 1 for Layer 1
    line 2, column 9: "limit" gives limit unlimited for Layer 1
    line 3, column 18: "xs" gives attachment USD 5 for Layer 2

  Overlap of USD 1 between Layer 2 and Layer 3
    line 3, column 18: "xs" gives attachment USD 5 for Layer 2
    line 3, column 9: "limit" gives limit USD 2 for Layer 2
    line 4, column 18: "xs" gives attachment USD 6 for Layer 3

  Gap of USD 1 between Layer 3 and Layer 4
    line 4, column 18: "xs" gives attachment USD 6 for Layer 3
    line 4, column 9: "limit" gives limit USD 2 for Layer 3
    line 5, column 18: "xs" gives attachment USD 9 for Layer 4
    A layer whose attachment isn't known may belong here.

  11 findings.

  """

test "each kind of finding gives its phrase and its position" with scenarios {
  with_tool(() => {
    expect check(faulty_slip) == CommandResult { exit_code: 1, stdout: faulty_report }
  })
}

test "a tower from the top down may have a stray term and a layer above an unlimited one"
    with scenarios {
  slip = """
    Retention: USD 1m

    Layer 3: USD 20m xs USD 30m, USD 20m in the aggregate, no reinstatement
    Layer 2: Unlimited xs USD 10m, unlimited aggregate
    Layer 1: USD 5m xs USD 5m, USD 15m in the aggregate, 2 reinstatements

    LAYER 2
    Reinstatements: unlimited

    """
  stdout = """
    Layer        Attachment           Limit       Aggregate  Reinstatements
    Layer 3  USD 30,000,000  USD 20,000,000  USD 20,000,000               0
    Layer 2  USD 10,000,000       unlimited       unlimited       unlimited
    Layer 1   USD 5,000,000   USD 5,000,000  USD 15,000,000               2

    A term comes before the first layer's heading
      line 1, column 1: "Retention" gives attachment USD 1,000,000

    Unlimited overlap between Layer 2 and Layer 3
      line 4, column 20: "xs" gives attachment USD 10,000,000 for Layer 2
      line 4, column 20: "xs" gives limit unlimited for Layer 2
      line 3, column 18: "xs" gives attachment USD 30,000,000 for Layer 3

    2 findings.

    """
  with_tool(() => { expect check(slip) == CommandResult { exit_code: 1, stdout } })
}

test "a slip with no layers isn't called clean" with scenarios {
  with_tool(() => {
    expect check("")
      == CommandResult { exit_code: 1, stdout: "No layers were found\n\n1 finding.\n" }
  })
}

test "a letter that only mentions the terms has no layers" with scenarios {
  slip = """
    Dear Sirs,

    The limit and the retention will follow under separate cover.

    """
  stdout = """
    No layers were found

    1 finding.

    """
  with_tool(() => { expect check(slip) == CommandResult { exit_code: 1, stdout } })
}

test "a slip can't send control codes to the terminal" with scenarios {
  with_tool(() => {
    expect check("limit $5x\u{1b}[2J").stdout.contains("\"$5x\u{fffd}[2J\"")
  })
}

test "a slip that can't be read exits with 2" with scenarios {
  with_tool(() => {
    expect run_command("none")
      == CommandResult { exit_code: 2, stderr: "slipcheck: none: no such file or folder\n" }
    expect run_command("latin1.txt")
      == CommandResult { exit_code: 2, stderr: "slipcheck: latin1.txt: it isn't UTF-8 text\n" }
    expect run_command("").exit_code == 2
  })
}

test "a slip whose lines end with CR alone has the same report" with scenarios {
  with_tool(() => {
    write_file("mac.txt", example.replace("\n", "\r"))
    expect run_command("mac.txt").stdout == example_report
  })
}

test "how the lines of a slip or a list end changes nothing" with scenarios {
  ending = each("\r\n", "\r", "\r\r\n", "\u{b}", "\u{85}", "\u{2028}", "\u{2029}")
  with_tool(() => {
    write_file("list", phrases.built_in_list.replace("\n", ending))
    expect run_command("--phrases list -", input: faulty_slip.replace("\n", ending)).stdout
      == faulty_report
  })
}

test "a list of your own replaces the built-in one" with scenarios {
  with_tool(() => {
    write_file(
      "fr",
      "layer: tranche\nlimit: portée\naggregate: portée annuelle\nattachment: priorité\nreinstatements: reconstitutions\n",
    )
    slip = "Tranche 1\nPORTÉE ANNUELLE €9\nPortée €3\nPriorité €2\nReconstitutions 2\nlimit €7"
    expect run_command("--phrases fr -", input: slip) == CommandResult {
      stdout: """
        Layer      Attachment  Limit  Aggregate  Reinstatements
        Tranche 1       EUR 2  EUR 3      EUR 9               2

        The tower stacks cleanly, and no term is missing.

        """,
    }
  })
}

test "the built-in list can be printed and given back" with scenarios {
  with_tool(() => {
    write_file("mine", run_command("--show-phrases").stdout)
    expect run_command("slip.txt --phrases mine").stdout == example_report
    expect run_command("slip.txt --show-phrases").exit_code == 2
  })
}

test "a mistake in the list is reported with its line" with scenarios {
  with_tool(() => {
    write_file("bad", "# mine\nlimit\n")
    expect run_command("slip.txt --phrases bad")
      == CommandResult { exit_code: 2, stderr: "slipcheck: bad: line 2: expected KIND: PHRASE\n" }
  })
}

test "a list that gives a phrase two kinds is refused" with scenarios {
  with_tool(() => {
    write_file("mine", "# Mine\nlimit: cover\naggregate: COVER\n")
    stderr = "slipcheck: mine: line 3: this phrase is already listed under another kind\n"
    expect run_command("--phrases mine -", input: "Cover: USD 5m\n")
      == CommandResult { exit_code: 2, stderr }
  })
}
