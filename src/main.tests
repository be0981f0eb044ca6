// These tests run the real main on a simulated machine.
import server/scenarios { CommandResult, run_command, write_file }

const example: [u8] = embed "../examples/slip.txt"
const example_report: Str = embed "../examples/slip.report.txt"

fn with_tool(scene: fn()) {
  files: [(Str, [u8])] = [("slip.txt", example), ("latin1.txt", [0xa3, '5'])]
  scenarios.run(main, autostart: false, files: files, scene)
}

fn check(slip: Str) -> CommandResult { run_command("-", input: slip) }

test "the example has a missing term and a gap" with scenarios {
  with_tool(() => {
    expect run_command("slip.txt") == CommandResult { exit_code: 1, stdout: example_report }
  })
}

test "a clean tower exits with 0, even with a byte-order mark and CR LF" with scenarios {
  with_tool(() => {
    expect check("\u{feff}Layer\r\nLimit £5m xs nil\r\nAggregate unlimited, reinstatements 2\r\n")
      == CommandResult {
        stdout: """
          Layer         Attachment          Limit  Aggregate  Reinstatements
          Layer at 1:1       GBP 0  GBP 5,000,000  unlimited               2

          The tower stacks cleanly, and no term is missing.

          """,
      }
  })
}

const faulty_slip = """
  Retention 4k
  Layer 1 limit unlimited xs $1 aggregate 5k aggregate 6k reinstatements 1.5
  Layer 2 limit $2 xs $5 aggregate €4
  Layer 3 limit $2 xs $6 aggregate $1.005 reinstatements 1
  Layer 4 limit $2 xs $9 aggregate $99,999 trillion reinstatements 1
  Layer 5 limit $2 aggregate $2 reinstatements 1
  """

const faulty_report = """
  Layer    Attachment      Limit  Aggregate  Reinstatements
  Layer 1       USD 1  unlimited          ?               ?
  Layer 2       USD 5      USD 2          ?               ?
  Layer 3       USD 6      USD 2          ?               1
  Layer 4       USD 9      USD 2          ?               1
  Layer 5           ?      USD 2      USD 2               1

  A term comes before the first layer's heading
    line 1, column 1: "Retention" gives attachment USD 4,000

  Layer 1 gives two values for its aggregate
    line 2, column 31: "aggregate" gives aggregate USD 5,000
    line 2, column 44: "aggregate" gives aggregate USD 6,000

  Layer 1's reinstatements can't be used
    line 2, column 57: "reinstatements" is followed by "1.5", which isn't one clear amount

  Layer 2's aggregate can't be used
    line 3, column 24: "aggregate" is followed by "€4", which isn't in the slip's main currency

  Layer 2 is missing its reinstatements
    line 3, column 1: "Layer 2" begins the layer

  Layer 3's aggregate can't be used
    line 4, column 24: "aggregate" is followed by "$1.005", which has more decimal places than the currency

  Layer 4's aggregate can't be used
    line 5, column 24: "aggregate" is followed by "$99,999 trillion", which is too large to hold exactly

  Layer 5 is missing its attachment
    line 6, column 1: "Layer 5" begins the layer

  Unlimited overlap between Layer 1 and Layer 2
    line 2, column 25: "xs" gives attachment USD 1 for Layer 1
    line 2, column 9: "limit" gives limit unlimited for Layer 1
    line 3, column 18: "xs" gives attachment USD 5 for Layer 2

  Overlap of USD 1 between Layer 2 and Layer 3
    line 3, column 18: "xs" gives attachment USD 5 for Layer 2
    line 3, column 9: "limit" gives limit USD 2 for Layer 2
    line 4, column 18: "xs" gives attachment USD 6 for Layer 3

  Gap of USD 1 between Layer 3 and Layer 4
    line 4, column 18: "xs" gives attachment USD 6 for Layer 3
    line 4, column 9: "limit" gives limit USD 2 for Layer 3
    line 5, column 18: "xs" gives attachment USD 9 for Layer 4
    A layer whose attachment isn't known may belong here.

  11 findings.

  """

test "each kind of finding gives its phrase and its position" with scenarios {
  with_tool(() => {
    expect check(faulty_slip) == CommandResult { exit_code: 1, stdout: faulty_report }
  })
}

test "a slip with no layers isn't called clean" with scenarios {
  with_tool(() => {
    expect check("")
      == CommandResult { exit_code: 1, stdout: "No layers were found\n\n1 finding.\n" }
  })
}

test "a slip can't send control codes to the terminal" with scenarios {
  with_tool(() => {
    expect check("limit $5x\u{1b}[2J").stdout.contains("\"$5x\u{fffd}[2J\"")
  })
}

test "a slip that can't be read exits with 2" with scenarios {
  with_tool(() => {
    expect run_command("none")
      == CommandResult { exit_code: 2, stderr: "slipcheck: none: no such file or folder\n" }
    expect run_command("latin1.txt")
      == CommandResult { exit_code: 2, stderr: "slipcheck: latin1.txt: it isn't UTF-8 text\n" }
    expect run_command("").exit_code == 2
  })
}

test "a list of your own replaces the built-in one" with scenarios {
  with_tool(() => {
    write_file(
      "fr",
      "layer: tranche\nlimit: portée\naggregate: portée annuelle\nattachment: priorité\nreinstatements: reconstitutions\n",
    )
    slip = "Tranche 1\nPORTÉE ANNUELLE €9\nPortée €3\nPriorité €2\nReconstitutions 2\nlimit €7"
    expect run_command("--phrases fr -", input: slip) == CommandResult {
      stdout: """
        Layer      Attachment  Limit  Aggregate  Reinstatements
        Tranche 1       EUR 2  EUR 3      EUR 9               2

        The tower stacks cleanly, and no term is missing.

        """,
    }
  })
}

test "the built-in list can be printed and given back" with scenarios {
  with_tool(() => {
    write_file("mine", run_command("--show-phrases").stdout)
    expect run_command("slip.txt --phrases mine").stdout == example_report
    expect run_command("slip.txt --show-phrases").exit_code == 2
  })
}

test "a mistake in the list is reported with its line" with scenarios {
  with_tool(() => {
    write_file("bad", "# mine\nlimit\n")
    expect run_command("slip.txt --phrases bad")
      == CommandResult { exit_code: 2, stderr: "slipcheck: bad: line 2: expected KIND: PHRASE\n" }
  })
}

test "a year before a value is passed over" with scenarios {
  slip = """
    Layer 1
    Limit (2027): EUR 5m
    Priority 2027: EUR 3m
    Aggregate for the year 2027 EUR 15m
    Reinstatements (2027): 2

    """
  stdout = """
    Layer       Attachment          Limit       Aggregate  Reinstatements
    Layer 1  EUR 3,000,000  EUR 5,000,000  EUR 15,000,000               2

    The tower stacks cleanly, and no term is missing.

    """
  with_tool(() => { expect check(slip) == CommandResult { stdout } })
}

test "a year with no value after it isn't an amount" with scenarios {
  slip = """
    Layer 1
    Limit: USD 5m
    Retention: USD 5m
    Aggregate for 2027: to be agreed
    Reinstatements: 1

    """
  stdout = """
    Layer       Attachment          Limit  Aggregate  Reinstatements
    Layer 1  USD 5,000,000  USD 5,000,000          ?               1

    Layer 1 is missing its aggregate
      line 4, column 1: "Aggregate" has no amount after it

    1 finding.

    """
  with_tool(() => { expect check(slip) == CommandResult { exit_code: 1, stdout } })
}

test "an amount may look like a year or a layer's number" with scenarios {
  slip = """
    Layer 1
    Limit for this layer 5 million
    Retention: 2000
    Aggregate for 2000 million
    Reinstatements: 1

    """
  stdout = """
    Layer    Attachment      Limit      Aggregate  Reinstatements
    Layer 1       2,000  5,000,000  2,000,000,000               1

    The tower stacks cleanly, and no term is missing.

    """
  with_tool(() => { expect check(slip) == CommandResult { stdout } })
}

test "a gap is found although the terms name their layers" with scenarios {
  slip = """
    Layer 1
    Limit for Layer 1 is USD 5m
    Retention for Layer 1 is USD 5m
    Aggregate for 2027: USD 15m
    Reinstatements: 2

    Layer 2
    Limit for Layer 2 is USD 5m
    Retention for Layer 2 is USD 12m
    Aggregate for 2027: USD 10m
    Reinstatements: 1

    """
  stdout = """
    Layer        Attachment          Limit       Aggregate  Reinstatements
    Layer 1   USD 5,000,000  USD 5,000,000  USD 15,000,000               2
    Layer 2  USD 12,000,000  USD 5,000,000  USD 10,000,000               1

    Gap of USD 2,000,000 between Layer 1 and Layer 2
      line 3, column 1: "Retention" gives attachment USD 5,000,000 for Layer 1
      line 2, column 1: "Limit" gives limit USD 5,000,000 for Layer 1
      line 9, column 1: "Retention" gives attachment USD 12,000,000 for Layer 2

    1 finding.

    """
  with_tool(() => { expect check(slip) == CommandResult { exit_code: 1, stdout } })
}

test "a layer's own name is passed over, with brackets or a colon" with scenarios {
  slip = """
    LAYER 1
    Limit (Layer 1): USD 5m
    Retention for layer 1 USD 2,500,000
    Annual aggregate limit for Layer 1: USD 15m
    Reinstatements for Layer 1: 2

    LAYER 2
    Limit Layer 2: USD 10m
    Retention (Layer 2) USD 7.5m
    Aggregate for Layer 2 for 2027: USD 20m
    Reinstatements (Layer 2): one

    """
  stdout = """
    Layer       Attachment           Limit       Aggregate  Reinstatements
    LAYER 1  USD 2,500,000   USD 5,000,000  USD 15,000,000               2
    LAYER 2  USD 7,500,000  USD 10,000,000  USD 20,000,000               1

    The tower stacks cleanly, and no term is missing.

    """
  with_tool(() => { expect check(slip) == CommandResult { stdout } })
}

test "a layer's own name may have an ordinal" with scenarios {
  slip = """
    FIRST LAYER
    Limit for the First Layer: GBP 2m
    Deductible for the first layer is GBP 1m
    Aggregate: GBP 4m
    Reinstatements for the First Layer: 1

    """
  stdout = """
    Layer           Attachment          Limit      Aggregate  Reinstatements
    FIRST LAYER  GBP 1,000,000  GBP 2,000,000  GBP 4,000,000               1

    The tower stacks cleanly, and no term is missing.

    """
  with_tool(() => { expect check(slip) == CommandResult { stdout } })
}

test "another layer's name ends the search" with scenarios {
  slip = """
    Layer 2
    Limit: USD 5m
    Retention: USD 10m
    Aggregate (Layer 1): USD 15m
    Reinstatements: 1

    """
  stdout = """
    Layer        Attachment          Limit  Aggregate  Reinstatements
    Layer 2  USD 10,000,000  USD 5,000,000          ?               1

    Layer 2 is missing its aggregate
      line 4, column 1: "Aggregate" has no amount after it

    1 finding.

    """
  with_tool(() => { expect check(slip) == CommandResult { exit_code: 1, stdout } })
}

test "layers that are side by side aren't called clean" with scenarios {
  slip = """
                    Layer 1   Layer 2
    Limit:          USD 5m    USD 10m
    Retention:      USD 5m    USD 12m
    Aggregate:      USD 10m   USD 20m
    Reinstatements: 1         1
    """
  with_tool(() => {
    ran = check(slip)
    expect ran.exit_code == 1
    expect ran.stdout.contains("\"Limit\" is followed by \"USD 5m USD 10m\", which isn't one")
  })
}

test "a slip whose lines end with CR alone has the same report" with scenarios {
  with_tool(() => {
    write_file("mac.txt", example.replace("\n", "\r"))
    expect run_command("mac.txt").stdout == example_report
  })
}

test "how the lines of a slip or a list end changes nothing" with scenarios {
  ending = each("\r\n", "\r", "\r\r\n", "\u{b}", "\u{85}", "\u{2028}", "\u{2029}")
  with_tool(() => {
    write_file("list", phrases.built_in_list.replace("\n", ending))
    expect run_command("--phrases list -", input: faulty_slip.replace("\n", ending)).stdout
      == faulty_report
  })
}

test "a share doesn't hide an overlap" with scenarios {
  slip = """
    Layer 1
    Limit: USD 5m part of USD 10m
    Retention: USD 5m
    Aggregate: USD 15m (being part of USD 30m)
    Reinstatements: 2

    Layer 2
    Limit: USD 2,500,000 each and every loss, p/o 10m
    Retention: USD 10m
    Aggregate: USD 20m
    Reinstatements: 1

    """
  stdout = """
    Layer        Attachment           Limit       Aggregate  Reinstatements
    Layer 1   USD 5,000,000  USD 10,000,000  USD 30,000,000               2
    Layer 2  USD 10,000,000  USD 10,000,000  USD 20,000,000               1

    Overlap of USD 5,000,000 between Layer 1 and Layer 2
      line 3, column 1: "Retention" gives attachment USD 5,000,000 for Layer 1
      line 2, column 1: "Limit" gives limit USD 10,000,000 for Layer 1
      line 9, column 1: "Retention" gives attachment USD 10,000,000 for Layer 2

    1 finding.

    """
  with_tool(() => { expect check(slip) == CommandResult { exit_code: 1, stdout } })
}

test "a currency line at the top isn't overlooked" with scenarios {
  slip = """
    Currency: EUR

    Layer 1
    Limit: 5m
    Retention: 5m
    Aggregate: 15m
    Reinstatements: 2

    Layer 2
    Limit: USD 10m
    Retention: USD 10m
    Aggregate: unlimited
    Reinstatements: 1

    """
  stdout = """
    Layer       Attachment          Limit       Aggregate  Reinstatements
    Layer 1  EUR 5,000,000  EUR 5,000,000  EUR 15,000,000               2
    Layer 2              ?              ?       unlimited               1

    Layer 2's attachment can't be used
      line 11, column 1: "Retention" is followed by "USD 10m", which isn't in the slip's main currency

    Layer 2's limit can't be used
      line 10, column 1: "Limit" is followed by "USD 10m", which isn't in the slip's main currency

    2 findings.

    """
  with_tool(() => { expect check(slip) == CommandResult { exit_code: 1, stdout } })
}

test "a layer's currency line counts wherever it stands" with scenarios {
  slip = """
    Currency: GBP

    Layer 1
    Limit: 2m
    Retention: 1m
    Aggregate: 4m
    Reinstatements: 1

    Layer 2
    Limit: 5m
    Retention: 3m
    Aggregate: unlimited
    Reinstatements: unlimited
    Currency: Euros

    """
  stdout = """
    Layer       Attachment          Limit      Aggregate  Reinstatements
    Layer 1  GBP 1,000,000  GBP 2,000,000  GBP 4,000,000               1
    Layer 2              ?              ?      unlimited       unlimited

    Layer 2's attachment can't be used
      line 11, column 1: "Retention" is followed by "3m", which isn't in the slip's main currency

    Layer 2's limit can't be used
      line 10, column 1: "Limit" is followed by "5m", which isn't in the slip's main currency

    2 findings.

    """
  with_tool(() => { expect check(slip) == CommandResult { exit_code: 1, stdout } })
}

test "a layer with no terms yet is noticed after \"The\"" with scenarios {
  slip = """
    The First Layer
    Limit: USD 5m
    Retention: USD 5m
    Aggregate: USD 15m
    Reinstatements: 2

    The Second Layer
    Terms to be agreed

    """
  stdout = """
    Layer            Attachment          Limit       Aggregate  Reinstatements
    First Layer   USD 5,000,000  USD 5,000,000  USD 15,000,000               2
    Second Layer              ?              ?               ?               ?

    Second Layer is missing its attachment
      line 7, column 5: "Second Layer" begins the layer

    Second Layer is missing its limit
      line 7, column 5: "Second Layer" begins the layer

    Second Layer is missing its aggregate
      line 7, column 5: "Second Layer" begins the layer

    Second Layer is missing its reinstatements
      line 7, column 5: "Second Layer" begins the layer

    4 findings.

    """
  with_tool(() => { expect check(slip) == CommandResult { exit_code: 1, stdout } })
}

test "reinstatements at different rates are added up" with scenarios {
  slip = """
    Cat Layer 1
    Limit: USD 5m
    Retention: USD 5m
    Aggregate: USD 15m
    Reinstatements: 1 at 100%, 1 at 50%

    Property Cat Layer 2
    Limit: USD 10m
    Retention: USD 10m
    Aggregate: USD 50m
    Reinstatements: one free, two at 50% additional premium and
    one @ 100% additional premium

    Cat Layer 3
    Limit: USD 20m
    Retention: USD 21m
    Aggregate: USD 60m
    Reinstatements: two, one free and one at 100%

    """
  stdout = """
    Layer        Attachment           Limit       Aggregate  Reinstatements
    Layer 1   USD 5,000,000   USD 5,000,000  USD 15,000,000               2
    Layer 2  USD 10,000,000  USD 10,000,000  USD 50,000,000               4
    Layer 3  USD 21,000,000  USD 20,000,000  USD 60,000,000               2

    Gap of USD 1,000,000 between Layer 2 and Layer 3
      line 9, column 1: "Retention" gives attachment USD 10,000,000 for Layer 2
      line 8, column 1: "Limit" gives limit USD 10,000,000 for Layer 2
      line 16, column 1: "Retention" gives attachment USD 21,000,000 for Layer 3

    1 finding.

    """
  with_tool(() => { expect check(slip) == CommandResult { exit_code: 1, stdout } })
}

test "a notice clause doesn't give an attachment" with scenarios {
  slip = """
    Claims in excess of USD 100,000 shall be advised at once.

    Layer 1
    Limit: USD 5m
    To pay losses in excess of USD 5m
    Aggregate: USD 15m
    Reinstatements: 2
    Losses in excess of USD 250,000 are to be notified.

    Layer 2
    Limit: USD 10m
    Retention: USD 9m
    Aggregate: USD 20m
    Reinstatements: 1
    Any loss in excess of USD 4.5m must
    be reported within 30 days.

    """
  stdout = """
    Layer       Attachment           Limit       Aggregate  Reinstatements
    Layer 1  USD 5,000,000   USD 5,000,000  USD 15,000,000               2
    Layer 2  USD 9,000,000  USD 10,000,000  USD 20,000,000               1

    Overlap of USD 1,000,000 between Layer 1 and Layer 2
      line 5, column 15: "in excess of" gives attachment USD 5,000,000 for Layer 1
      line 4, column 1: "Limit" gives limit USD 5,000,000 for Layer 1
      line 12, column 1: "Retention" gives attachment USD 9,000,000 for Layer 2

    1 finding.

    """
  with_tool(() => { expect check(slip) == CommandResult { exit_code: 1, stdout } })
}

test "a time zone doesn't hide a limit, and an aggregate loss limit isn't one" with scenarios {
  slip = """
    Layer 1
    Period: 12 months from 1 January 2027, Local Standard Time
    Limit: USD 5m
    Retention: USD 5m
    Aggregate loss limit: USD 15m
    Reinstatements: 2

    Layer 2
    Period: from midnight, Greenwich Mean Time
    Limit: USD 10m
    Retention: USD 10,000,000.01
    Annual aggregate loss limits: USD 20m
    Reinstatements: 1
    Suits are subject to a time
    limit of 1,095 days.

    """
  stdout = """
    Layer           Attachment           Limit       Aggregate  Reinstatements
    Layer 1      USD 5,000,000   USD 5,000,000  USD 15,000,000               2
    Layer 2  USD 10,000,000.01  USD 10,000,000  USD 20,000,000               1

    Gap of USD 0.01 between Layer 1 and Layer 2
      line 4, column 1: "Retention" gives attachment USD 5,000,000 for Layer 1
      line 3, column 1: "Limit" gives limit USD 5,000,000 for Layer 1
      line 11, column 1: "Retention" gives attachment USD 10,000,000.01 for Layer 2

    1 finding.

    """
  with_tool(() => { expect check(slip) == CommandResult { exit_code: 1, stdout } })
}
