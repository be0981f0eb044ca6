// These tests run the real main on a simulated machine.
import server/scenarios { CommandResult, run_command, write_file }

const example: [u8] = embed "../examples/slip.txt"
const example_report: Str = embed "../examples/slip.report.txt"

fn with_tool(scene: fn()) {
  files: [(Str, [u8])] = [("slip.txt", example), ("latin1.txt", [0xa3, '5'])]
  scenarios.run(main, autostart: false, files: files, scene)
}

fn check(slip: Str) -> CommandResult { run_command("-", input: slip) }

test "the example has a missing term and a gap" with scenarios {
  with_tool(() => {
    expect run_command("slip.txt") == CommandResult { exit_code: 1, stdout: example_report }
  })
}

test "a clean tower exits with 0, even with a byte-order mark and CR LF" with scenarios {
  with_tool(() => {
    expect check("\u{feff}Layer\r\nLimit £5m xs nil\r\nAggregate unlimited, reinstatements 2\r\n")
      == CommandResult {
        stdout: """
          Layer         Attachment          Limit  Aggregate  Reinstatements
          Layer at 1:1       GBP 0  GBP 5,000,000  unlimited               2

          The tower stacks cleanly, and no term is missing.

          """,
      }
  })
}

const faulty_slip = """
  Retention 4k
  Layer 1 limit unlimited xs $1 aggregate 5k aggregate 6k reinstatements 1.5
  Layer 2 limit $2 xs $5 aggregate €4
  Layer 3 limit $2 xs $6 aggregate $1.005 reinstatements 1
  Layer 4 limit $2 xs $9 aggregate $99,999 trillion reinstatements 1
  Layer 5 limit $2 aggregate $2 reinstatements 1
  """

const faulty_report = """
  Layer    Attachment      Limit  Aggregate  Reinstatements
  Layer 1       USD 1  unlimited          ?               ?
  Layer 2       USD 5      USD 2          ?               ?
  Layer 3       USD 6      USD 2          ?               1
  Layer 4       USD 9      USD 2          ?               1
  Layer 5           ?      USD 2      USD 2               1

  A term comes before the first layer's heading
    line 1, column 1: "Retention" gives attachment USD 4,000

  Layer 1 gives two values for its aggregate
    line 2, column 31: "aggregate" gives aggregate USD 5,000
    line 2, column 44: "aggregate" gives aggregate USD 6,000

  Layer 1's reinstatements can't be used
    line 2, column 57: "reinstatements" is followed by "1.5", which isn't one clear amount

  Layer 2's aggregate can't be used
    line 3, column 24: "aggregate" is followed by "€4", which isn't in the slip's main currency

  Layer 2 is missing its reinstatements
    line 3, column 1: "Layer 2" begins the layer

  Layer 3's aggregate can't be used
    line 4, column 24: "aggregate" is followed by "$1.005", which has more decimal places than the currency

  Layer 4's aggregate can't be used
    line 5, column 24: "aggregate" is followed by "$99,999 trillion", which is too large to hold exactly

  Layer 5 is missing its attachment
    line 6, column 1: "Layer 5" begins the layer

  Unlimited overlap between Layer 1 and Layer 2
    line 2, column 25: "xs" gives attachment USD 1 for Layer 1
    line 2, column 9: "limit" gives limit unlimited for Layer 1
    line 3, column 18: "xs" gives attachment USD 5 for Layer 2

  Overlap of USD 1 between Layer 2 and Layer 3
    line 3, column 18: "xs" gives attachment USD 5 for Layer 2
    line 3, column 9: "limit" gives limit USD 2 for Layer 2
    line 4, column 18: "xs" gives attachment USD 6 for Layer 3

  Gap of USD 1 between Layer 3 and Layer 4
    line 4, column 18: "xs" gives attachment USD 6 for Layer 3
    line 4, column 9: "limit" gives limit USD 2 for Layer 3
    line 5, column 18: "xs" gives attachment USD 9 for Layer 4
    A layer whose attachment isn't known may belong here.

  11 findings.

  """

test "each kind of finding gives its phrase and its position" with scenarios {
  with_tool(() => {
    expect check(faulty_slip) == CommandResult { exit_code: 1, stdout: faulty_report }
  })
}

test "a slip with no layers isn't called clean" with scenarios {
  with_tool(() => {
    expect check("")
      == CommandResult { exit_code: 1, stdout: "No layers were found\n\n1 finding.\n" }
  })
}

test "a slip can't send control codes to the terminal" with scenarios {
  with_tool(() => {
    expect check("limit $5x\u{1b}[2J").stdout.contains("\"$5x\u{fffd}[2J\"")
  })
}

test "a slip that can't be read exits with 2" with scenarios {
  with_tool(() => {
    expect run_command("none")
      == CommandResult { exit_code: 2, stderr: "slipcheck: none: no such file or folder\n" }
    expect run_command("latin1.txt")
      == CommandResult { exit_code: 2, stderr: "slipcheck: latin1.txt: it isn't UTF-8 text\n" }
    expect run_command("").exit_code == 2
  })
}

test "a list of your own replaces the built-in one" with scenarios {
  with_tool(() => {
    write_file(
      "fr",
      "layer: tranche\nlimit: portée\naggregate: portée annuelle\nattachment: priorité\nreinstatements: reconstitutions\n",
    )
    slip = "Tranche 1\nPORTÉE ANNUELLE €9\nPortée €3\nPriorité €2\nReconstitutions 2\nlimit €7"
    expect run_command("--phrases fr -", input: slip) == CommandResult {
      stdout: """
        Layer      Attachment  Limit  Aggregate  Reinstatements
        Tranche 1       EUR 2  EUR 3      EUR 9               2

        The tower stacks cleanly, and no term is missing.

        """,
    }
  })
}

test "the built-in list can be printed and given back" with scenarios {
  with_tool(() => {
    write_file("mine", run_command("--show-phrases").stdout)
    expect run_command("slip.txt --phrases mine").stdout == example_report
    expect run_command("slip.txt --show-phrases").exit_code == 2
  })
}

test "a mistake in the list is reported with its line" with scenarios {
  with_tool(() => {
    write_file("bad", "# mine\nlimit\n")
    expect run_command("slip.txt --phrases bad")
      == CommandResult { exit_code: 2, stderr: "slipcheck: bad: line 2: expected KIND: PHRASE\n" }
  })
}

test "a year before a value is passed over" with scenarios {
  slip = """
    Layer 1
    Limit (2027): EUR 5m
    Priority 2027: EUR 3m
    Aggregate for the year 2027 EUR 15m
    Reinstatements (2027): 2

    """
  stdout = """
    Layer       Attachment          Limit       Aggregate  Reinstatements
    Layer 1  EUR 3,000,000  EUR 5,000,000  EUR 15,000,000               2

    The tower stacks cleanly, and no term is missing.

    """
  with_tool(() => { expect check(slip) == CommandResult { stdout } })
}

test "a year with no value after it isn't an amount" with scenarios {
  slip = """
    Layer 1
    Limit: USD 5m
    Retention: USD 5m
    Aggregate for 2027: to be agreed
    Reinstatements: 1

    """
  stdout = """
    Layer       Attachment          Limit  Aggregate  Reinstatements
    Layer 1  USD 5,000,000  USD 5,000,000          ?               1

    Layer 1 is missing its aggregate
      line 4, column 1: "Aggregate" has no amount after it

    1 finding.

    """
  with_tool(() => { expect check(slip) == CommandResult { exit_code: 1, stdout } })
}

test "an amount may look like a year or a layer's number" with scenarios {
  slip = """
    Layer 1
    Limit for this layer 5 million
    Retention: 2000
    Aggregate for 2000 million
    Reinstatements: 1

    """
  stdout = """
    Layer    Attachment      Limit      Aggregate  Reinstatements
    Layer 1       2,000  5,000,000  2,000,000,000               1

    The tower stacks cleanly, and no term is missing.

    """
  with_tool(() => { expect check(slip) == CommandResult { stdout } })
}

test "a gap is found although the terms name their layers" with scenarios {
  slip = """
    Layer 1
    Limit for Layer 1 is USD 5m
    Retention for Layer 1 is USD 5m
    Aggregate for 2027: USD 15m
    Reinstatements: 2

    Layer 2
    Limit for Layer 2 is USD 5m
    Retention for Layer 2 is USD 12m
    Aggregate for 2027: USD 10m
    Reinstatements: 1

    """
  stdout = """
    Layer        Attachment          Limit       Aggregate  Reinstatements
    Layer 1   USD 5,000,000  USD 5,000,000  USD 15,000,000               2
    Layer 2  USD 12,000,000  USD 5,000,000  USD 10,000,000               1

    Gap of USD 2,000,000 between Layer 1 and Layer 2
      line 3, column 1: "Retention" gives attachment USD 5,000,000 for Layer 1
      line 2, column 1: "Limit" gives limit USD 5,000,000 for Layer 1
      line 9, column 1: "Retention" gives attachment USD 12,000,000 for Layer 2

    1 finding.

    """
  with_tool(() => { expect check(slip) == CommandResult { exit_code: 1, stdout } })
}

test "a layer's own name is passed over, with brackets or a colon" with scenarios {
  slip = """
    LAYER 1
    Limit (Layer 1): USD 5m
    Retention for layer 1 USD 2,500,000
    Annual aggregate limit for Layer 1: USD 15m
    Reinstatements for Layer 1: 2

    LAYER 2
    Limit Layer 2: USD 10m
    Retention (Layer 2) USD 7.5m
    Aggregate for Layer 2 for 2027: USD 20m
    Reinstatements (Layer 2): one

    """
  stdout = """
    Layer       Attachment           Limit       Aggregate  Reinstatements
    LAYER 1  USD 2,500,000   USD 5,000,000  USD 15,000,000               2
    LAYER 2  USD 7,500,000  USD 10,000,000  USD 20,000,000               1

    The tower stacks cleanly, and no term is missing.

    """
  with_tool(() => { expect check(slip) == CommandResult { stdout } })
}

test "a layer's own name may have an ordinal" with scenarios {
  slip = """
    FIRST LAYER
    Limit for the First Layer: GBP 2m
    Deductible for the first layer is GBP 1m
    Aggregate: GBP 4m
    Reinstatements for the First Layer: 1

    """
  stdout = """
    Layer           Attachment          Limit      Aggregate  Reinstatements
    FIRST LAYER  GBP 1,000,000  GBP 2,000,000  GBP 4,000,000               1

    The tower stacks cleanly, and no term is missing.

    """
  with_tool(() => { expect check(slip) == CommandResult { stdout } })
}

test "another layer's name ends the search" with scenarios {
  slip = """
    Layer 2
    Limit: USD 5m
    Retention: USD 10m
    Aggregate (Layer 1): USD 15m
    Reinstatements: 1

    """
  stdout = """
    Layer        Attachment          Limit  Aggregate  Reinstatements
    Layer 2  USD 10,000,000  USD 5,000,000          ?               1

    Layer 2 is missing its aggregate
      line 4, column 1: "Aggregate" has no amount after it

    1 finding.

    """
  with_tool(() => { expect check(slip) == CommandResult { exit_code: 1, stdout } })
}

test "layers that are side by side aren't called clean" with scenarios {
  slip = """
                    Layer 1   Layer 2
    Limit:          USD 5m    USD 10m
    Retention:      USD 5m    USD 12m
    Aggregate:      USD 10m   USD 20m
    Reinstatements: 1         1
    """
  with_tool(() => {
    ran = check(slip)
    expect ran.exit_code == 1
    expect ran.stdout.contains("\"Limit\" is followed by \"USD 5m USD 10m\", which isn't one")
  })
}

test "a slip whose lines end with CR alone has the same report" with scenarios {
  with_tool(() => {
    write_file("mac.txt", example.replace("\n", "\r"))
    expect run_command("mac.txt").stdout == example_report
  })
}

test "how the lines of a slip or a list end changes nothing" with scenarios {
  ending = each("\r\n", "\r", "\r\r\n", "\u{b}", "\u{85}", "\u{2028}", "\u{2029}")
  with_tool(() => {
    write_file("list", phrases.built_in_list.replace("\n", ending))
    expect run_command("--phrases list -", input: faulty_slip.replace("\n", ending)).stdout
      == faulty_report
  })
}

test "a share doesn't hide an overlap" with scenarios {
  slip = """
    Layer 1
    Limit: USD 5m part of USD 10m
    Retention: USD 5m
    Aggregate: USD 15m (being part of USD 30m)
    Reinstatements: 2

    Layer 2
    Limit: USD 2,500,000 each and every loss, p/o 10m
    Retention: USD 10m
    Aggregate: USD 20m
    Reinstatements: 1

    """
  stdout = """
    Layer        Attachment           Limit       Aggregate  Reinstatements
    Layer 1   USD 5,000,000  USD 10,000,000  USD 30,000,000               2
    Layer 2  USD 10,000,000  USD 10,000,000  USD 20,000,000               1

    Overlap of USD 5,000,000 between Layer 1 and Layer 2
      line 3, column 1: "Retention" gives attachment USD 5,000,000 for Layer 1
      line 2, column 1: "Limit" gives limit USD 10,000,000 for Layer 1
      line 9, column 1: "Retention" gives attachment USD 10,000,000 for Layer 2

    1 finding.

    """
  with_tool(() => { expect check(slip) == CommandResult { exit_code: 1, stdout } })
}

test "a currency line at the top isn't overlooked" with scenarios {
  slip = """
    Currency: EUR

    Layer 1
    Limit: 5m
    Retention: 5m
    Aggregate: 15m
    Reinstatements: 2

    Layer 2
    Limit: USD 10m
    Retention: USD 10m
    Aggregate: unlimited
    Reinstatements: 1

    """
  stdout = """
    Layer       Attachment          Limit       Aggregate  Reinstatements
    Layer 1  EUR 5,000,000  EUR 5,000,000  EUR 15,000,000               2
    Layer 2              ?              ?       unlimited               1

    Layer 2's attachment can't be used
      line 11, column 1: "Retention" is followed by "USD 10m", which isn't in the slip's main currency

    Layer 2's limit can't be used
      line 10, column 1: "Limit" is followed by "USD 10m", which isn't in the slip's main currency

    2 findings.

    """
  with_tool(() => { expect check(slip) == CommandResult { exit_code: 1, stdout } })
}

test "a layer's currency line counts wherever it stands" with scenarios {
  slip = """
    Currency: GBP

    Layer 1
    Limit: 2m
    Retention: 1m
    Aggregate: 4m
    Reinstatements: 1

    Layer 2
    Limit: 5m
    Retention: 3m
    Aggregate: unlimited
    Reinstatements: unlimited
    Currency: Euros

    """
  stdout = """
    Layer       Attachment          Limit      Aggregate  Reinstatements
    Layer 1  GBP 1,000,000  GBP 2,000,000  GBP 4,000,000               1
    Layer 2              ?              ?      unlimited       unlimited

    Layer 2's attachment can't be used
      line 11, column 1: "Retention" is followed by "3m", which isn't in the slip's main currency

    Layer 2's limit can't be used
      line 10, column 1: "Limit" is followed by "5m", which isn't in the slip's main currency

    2 findings.

    """
  with_tool(() => { expect check(slip) == CommandResult { exit_code: 1, stdout } })
}

test "a layer with no terms yet is noticed after \"The\"" with scenarios {
  slip = """
    The First Layer
    Limit: USD 5m
    Retention: USD 5m
    Aggregate: USD 15m
    Reinstatements: 2

    The Second Layer
    Terms to be agreed

    """
  stdout = """
    Layer            Attachment          Limit       Aggregate  Reinstatements
    First Layer   USD 5,000,000  USD 5,000,000  USD 15,000,000               2
    Second Layer              ?              ?               ?               ?

    Second Layer is missing its attachment
      line 7, column 5: "Second Layer" begins the layer

    Second Layer is missing its limit
      line 7, column 5: "Second Layer" begins the layer

    Second Layer is missing its aggregate
      line 7, column 5: "Second Layer" begins the layer

    Second Layer is missing its reinstatements
      line 7, column 5: "Second Layer" begins the layer

    4 findings.

    """
  with_tool(() => { expect check(slip) == CommandResult { exit_code: 1, stdout } })
}

test "reinstatements at different rates are added up" with scenarios {
  slip = """
    Cat Layer 1
    Limit: USD 5m
    Retention: USD 5m
    Aggregate: USD 15m
    Reinstatements: 1 at 100%, 1 at 50%

    Property Cat Layer 2
    Limit: USD 10m
    Retention: USD 10m
    Aggregate: USD 50m
    Reinstatements: one free, two at 50% additional premium and
    one @ 100% additional premium

    Cat Layer 3
    Limit: USD 20m
    Retention: USD 21m
    Aggregate: USD 60m
    Reinstatements: two, one free and one at 100%

    """
  stdout = """
    Layer        Attachment           Limit       Aggregate  Reinstatements
    Layer 1   USD 5,000,000   USD 5,000,000  USD 15,000,000               2
    Layer 2  USD 10,000,000  USD 10,000,000  USD 50,000,000               4
    Layer 3  USD 21,000,000  USD 20,000,000  USD 60,000,000               2

    Gap of USD 1,000,000 between Layer 2 and Layer 3
      line 9, column 1: "Retention" gives attachment USD 10,000,000 for Layer 2
      line 8, column 1: "Limit" gives limit USD 10,000,000 for Layer 2
      line 16, column 1: "Retention" gives attachment USD 21,000,000 for Layer 3

    1 finding.

    """
  with_tool(() => { expect check(slip) == CommandResult { exit_code: 1, stdout } })
}

test "a notice clause doesn't give an attachment" with scenarios {
  slip = """
    Claims in excess of USD 100,000 shall be advised at once.

    Layer 1
    Limit: USD 5m
    To pay losses in excess of USD 5m
    Aggregate: USD 15m
    Reinstatements: 2
    Losses in excess of USD 250,000 are to be notified.

    Layer 2
    Limit: USD 10m
    Retention: USD 9m
    Aggregate: USD 20m
    Reinstatements: 1
    Any loss in excess of USD 4.5m must
    be reported within 30 days.

    """
  stdout = """
    Layer       Attachment           Limit       Aggregate  Reinstatements
    Layer 1  USD 5,000,000   USD 5,000,000  USD 15,000,000               2
    Layer 2  USD 9,000,000  USD 10,000,000  USD 20,000,000               1

    Overlap of USD 1,000,000 between Layer 1 and Layer 2
      line 5, column 15: "in excess of" gives attachment USD 5,000,000 for Layer 1
      line 4, column 1: "Limit" gives limit USD 5,000,000 for Layer 1
      line 12, column 1: "Retention" gives attachment USD 9,000,000 for Layer 2

    1 finding.

    """
  with_tool(() => { expect check(slip) == CommandResult { exit_code: 1, stdout } })
}

test "a time zone doesn't hide a limit, and an aggregate loss limit isn't one" with scenarios {
  slip = """
    Layer 1
    Period: 12 months from 1 January 2027, Local Standard Time
    Limit: USD 5m
    Retention: USD 5m
    Aggregate loss limit: USD 15m
    Reinstatements: 2

    Layer 2
    Period: from midnight, Greenwich Mean Time
    Limit: USD 10m
    Retention: USD 10,000,000.01
    Annual aggregate loss limits: USD 20m
    Reinstatements: 1
    Suits are subject to a time
    limit of 1,095 days.

    """
  stdout = """
    Layer           Attachment           Limit       Aggregate  Reinstatements
    Layer 1      USD 5,000,000   USD 5,000,000  USD 15,000,000               2
    Layer 2  USD 10,000,000.01  USD 10,000,000  USD 20,000,000               1

    Gap of USD 0.01 between Layer 1 and Layer 2
      line 4, column 1: "Retention" gives attachment USD 5,000,000 for Layer 1
      line 3, column 1: "Limit" gives limit USD 5,000,000 for Layer 1
      line 11, column 1: "Retention" gives attachment USD 10,000,000.01 for Layer 2

    1 finding.

    """
  with_tool(() => { expect check(slip) == CommandResult { exit_code: 1, stdout } })
}

test "amounts come first, over several lines or on one" with scenarios {
  slip = """
    FIRST LAYER
    USD 5,000,000 each and every loss,
    in excess of
    USD 5,000,000 each and every loss
    USD 15,000,000 in the annual aggregate
    Two full reinstatements at 100% additional premium
    Premium: USD 750,000

    SECOND LAYER
    USD 15m xs USD 10m
    USD 30m in the aggregate
    1 reinstatement at 100%

    THIRD LAYER
    USD 2.5m part of 25m xs 25.5m, USD 75m in the aggregate
    one reinstatement at 100% and one at 50%

    """
  stdout = """
    Layer             Attachment           Limit       Aggregate  Reinstatements
    FIRST LAYER    USD 5,000,000   USD 5,000,000  USD 15,000,000               2
    SECOND LAYER  USD 10,000,000  USD 15,000,000  USD 30,000,000               1
    THIRD LAYER   USD 25,500,000  USD 25,000,000  USD 75,000,000               2

    Gap of USD 500,000 between SECOND LAYER and THIRD LAYER
      line 10, column 9: "xs" gives attachment USD 10,000,000 for SECOND LAYER
      line 10, column 9: "xs" gives limit USD 15,000,000 for SECOND LAYER
      line 15, column 22: "xs" gives attachment USD 25,500,000 for THIRD LAYER

    1 finding.

    """
  with_tool(() => { expect check(slip) == CommandResult { exit_code: 1, stdout } })
}

test "a layer takes the shared terms that it has no value or label for" with scenarios {
  slip = """
    Layer 1: GBP 2m xs GBP 1m, 3 reinstatements
    Layer 2: GBP 7m xs GBP 3m, GBP 14m in the aggregate
    Layer 3: GBP 10m xs GBP 9m
    Aggregate: to be agreed

    All layers:
    Aggregate: unlimited
    One reinstatement at 100% additional premium

    """
  stdout = """
    Layer       Attachment           Limit       Aggregate  Reinstatements
    Layer 1  GBP 1,000,000   GBP 2,000,000       unlimited               3
    Layer 2  GBP 3,000,000   GBP 7,000,000  GBP 14,000,000               1
    Layer 3  GBP 9,000,000  GBP 10,000,000               ?               1

    Layer 3 is missing its aggregate
      line 4, column 1: "Aggregate" has no amount after it

    Overlap of GBP 1,000,000 between Layer 2 and Layer 3
      line 2, column 17: "xs" gives attachment GBP 3,000,000 for Layer 2
      line 2, column 17: "xs" gives limit GBP 7,000,000 for Layer 2
      line 3, column 18: "xs" gives attachment GBP 9,000,000 for Layer 3

    2 findings.

    """
  with_tool(() => { expect check(slip) == CommandResult { exit_code: 1, stdout } })
}

test "\"in the aggregate\" takes a limit's amount, or shares it after \"and\"" with scenarios {
  slip = """
    Layer 1
    Limit: USD 5m each and every loss, USD 15m in the aggregate
    Retention: USD 5m
    Reinstatements: 2

    Layer 2
    USD 10m each and every claim and in the aggregate xs USD 10m
    No reinstatement

    Layer 3
    Limit USD 15m in the aggregate
    Retention: USD 20m
    Sub-limit: USD 1m in the aggregate
    Reinstatements: 1

    """
  stdout = """
    Layer        Attachment           Limit       Aggregate  Reinstatements
    Layer 1   USD 5,000,000   USD 5,000,000  USD 15,000,000               2
    Layer 2  USD 10,000,000  USD 10,000,000  USD 10,000,000               0
    Layer 3  USD 20,000,000               ?  USD 15,000,000               1

    Layer 3 is missing its limit
      line 11, column 1: "Limit" has no amount after it

    1 finding.

    """
  with_tool(() => { expect check(slip) == CommandResult { exit_code: 1, stdout } })
}

test "pairs look back, unless their amounts are something else's" with scenarios {
  slip = """
    Layer 1: $5m limit $10m retention, subject to 2 reinstatements
    $15m annual aggregate

    Layer 2
    Premium USD 500,000
    Excess of USD 15m
    Aggregate: USD 20m
    Clause 7 Reinstatements
    One at 100%

    Layer 3: USD 10m attaching at USD 25m
    Limit: USD 10m; unlimited aggregate; unlimited free reinstatements

    """
  stdout = """
    Layer        Attachment           Limit       Aggregate  Reinstatements
    Layer 1  USD 10,000,000   USD 5,000,000  USD 15,000,000               2
    Layer 2  USD 15,000,000               ?  USD 20,000,000               1
    Layer 3  USD 25,000,000  USD 10,000,000       unlimited       unlimited

    Layer 2 is missing its limit
      line 4, column 1: "Layer 2" begins the layer

    1 finding.

    """
  with_tool(() => { expect check(slip) == CommandResult { exit_code: 1, stdout } })
}

test "an amount before its phrase is refused as it would be after it" with scenarios {
  slip = """
    Reinstatements for all layers: 1

    Layer 1: USD 5 to 10m xs USD 5m, USD 20m in the aggregate
    Layer 2: EUR 10m xs USD 15m, USD 20.000.000 in the aggregate
    Layer 3: USD 25m xs USD 25m

    Each layer: USD 50m in the aggregate

    """
  stdout = """
    Layer        Attachment           Limit       Aggregate  Reinstatements
    Layer 1   USD 5,000,000               ?  USD 20,000,000               1
    Layer 2  USD 15,000,000               ?               ?               1
    Layer 3  USD 25,000,000  USD 25,000,000  USD 50,000,000               1

    Layer 1's limit can't be used
      line 3, column 23: "xs" follows "USD 5 to 10m", which isn't one clear amount

    Layer 2's limit can't be used
      line 4, column 18: "xs" follows "EUR 10m", which isn't in the slip's main currency

    Layer 2's aggregate can't be used
      line 4, column 52: "aggregate" follows "USD 20.000.000", which isn't one clear amount

    3 findings.

    """
  with_tool(() => { expect check(slip) == CommandResult { exit_code: 1, stdout } })
}

test "a slip with no headings may share terms, and a currency line among them" with scenarios {
  slip = """
    5m xs 5m
    10m xs 10m
    20m xs 25m

    ALL LAYERS
    Currency: EUR
    40m in the aggregate
    one free reinstatement, one reinstatement at 50%

    """
  stdout = """
    Layer             Attachment           Limit       Aggregate  Reinstatements
    Layer at 1:4   EUR 5,000,000   EUR 5,000,000  EUR 40,000,000               2
    Layer at 2:5  EUR 10,000,000  EUR 10,000,000  EUR 40,000,000               2
    Layer at 3:5  EUR 25,000,000  EUR 20,000,000  EUR 40,000,000               2

    Gap of EUR 5,000,000 between Layer at 2:5 and Layer at 3:5
      line 2, column 5: "xs" gives attachment EUR 10,000,000 for Layer at 2:5
      line 2, column 5: "xs" gives limit EUR 10,000,000 for Layer at 2:5
      line 3, column 5: "xs" gives attachment EUR 25,000,000 for Layer at 3:5

    1 finding.

    """
  with_tool(() => { expect check(slip) == CommandResult { exit_code: 1, stdout } })
}

test "two shared values for one term conflict in a layer that takes them" with scenarios {
  slip = """
    All layers: 2 reinstatements

    Layer 1: USD 5m xs USD 5m, USD 15m in the aggregate
    Reinstatements (all layers): 1

    Layer 2 reinstatements: 3
    Limit: USD 10m xs USD 10m
    Aggregate: USD 40m

    """
  stdout = """
    Layer        Attachment           Limit       Aggregate  Reinstatements
    Layer 1   USD 5,000,000   USD 5,000,000  USD 15,000,000               ?
    Layer 2  USD 10,000,000  USD 10,000,000  USD 40,000,000               3

    Layer 1 gives two values for its reinstatements
      line 1, column 15: "reinstatements" gives reinstatements 2
      line 4, column 1: "Reinstatements" gives reinstatements 1

    1 finding.

    """
  with_tool(() => { expect check(slip) == CommandResult { exit_code: 1, stdout } })
}

test "a tower whose layers take shared terms is clean" with scenarios {
  slip = """
    First Layer: $4m excess $1m
    Second Layer: $5m excess $5m, with 1 reinstatement
    Third Layer: $15m excess $10m, no reinstatements

    All layers: 2 reinstatements; $30m in the aggregate

    """
  stdout = """
    Layer             Attachment           Limit       Aggregate  Reinstatements
    First Layer    USD 1,000,000   USD 4,000,000  USD 30,000,000               2
    Second Layer   USD 5,000,000   USD 5,000,000  USD 30,000,000               1
    Third Layer   USD 10,000,000  USD 15,000,000  USD 30,000,000               0

    The tower stacks cleanly, and no term is missing.

    """
  with_tool(() => { expect check(slip) == CommandResult { stdout } })
}

test "a layer's own terms are read after bullets and letters" with scenarios {
  slip = """
    Layer 1
    - EUR 1,500,000 xs EUR 500,000
    - EUR 6,000,000 in the aggregate
    - 3 reinstatements

    Layer 2
    • EUR 3,000,000 xs EUR 2,000,000
    • EUR 6,000,000 aggregate

    Layer 3
    (a) EUR 5m limit
    (b) EUR 5.5m retention
    (c) EUR 5m annual aggregate
    (d) No reinstatement

    All layers: 1 reinstatement

    """
  stdout = """
    Layer       Attachment          Limit      Aggregate  Reinstatements
    Layer 1    EUR 500,000  EUR 1,500,000  EUR 6,000,000               3
    Layer 2  EUR 2,000,000  EUR 3,000,000  EUR 6,000,000               1
    Layer 3  EUR 5,500,000  EUR 5,000,000  EUR 5,000,000               0

    Gap of EUR 500,000 between Layer 2 and Layer 3
      line 7, column 17: "xs" gives attachment EUR 2,000,000 for Layer 2
      line 7, column 17: "xs" gives limit EUR 3,000,000 for Layer 2
      line 12, column 14: "retention" gives attachment EUR 5,500,000 for Layer 3

    1 finding.

    """
  with_tool(() => { expect check(slip) == CommandResult { exit_code: 1, stdout } })
}

test "a list's numbers are passed over, and are never counts" with scenarios {
  slip = """
    Layer 1
    1. USD 5m limit
    2. USD 5m retention
    3. USD 15m aggregate
    4. 2 reinstatements

    Layer 2
    (1) USD 10m xs USD 10m
    (2) USD 20m in the aggregate
    (3) Reinstatements are as for the other layers.

    All layers: 1 reinstatement

    """
  stdout = """
    Layer        Attachment           Limit       Aggregate  Reinstatements
    Layer 1   USD 5,000,000   USD 5,000,000  USD 15,000,000               2
    Layer 2  USD 10,000,000  USD 10,000,000  USD 20,000,000               1

    The tower stacks cleanly, and no term is missing.

    """
  with_tool(() => { expect check(slip) == CommandResult { stdout } })
}

test "a count is read after another term and a full stop or a dash" with scenarios {
  slip = """
    Layer 1: USD 5m xs USD 5m each and every loss. Two reinstatements.
    Layer 2: USD 10m xs USD 10m - 3 reinstatements
    Layer 3: USD 20m xs USD 20m (USD 20m aggregate), no reinstatements
    Layer 4: USD 20m xs USD 40m

    All layers: one reinstatement, USD 40m in the aggregate

    """
  stdout = """
    Layer        Attachment           Limit       Aggregate  Reinstatements
    Layer 1   USD 5,000,000   USD 5,000,000  USD 40,000,000               2
    Layer 2  USD 10,000,000  USD 10,000,000  USD 40,000,000               3
    Layer 3  USD 20,000,000  USD 20,000,000  USD 20,000,000               0
    Layer 4  USD 40,000,000  USD 20,000,000  USD 40,000,000               1

    The tower stacks cleanly, and no term is missing.

    """
  with_tool(() => { expect check(slip) == CommandResult { stdout } })
}

test "a count that isn't read keeps the shared one out" with scenarios {
  slip = """
    All layers: 1 reinstatement, USD 40m in the aggregate

    Layer 1: USD 5m xs USD 5m
    Two (2) full reinstatements

    Layer 2: USD 10m xs USD 10m
    Up to 3 reinstatements

    Layer 3: USD 20m xs USD 20m
    Sub-limit: USD 1m in the aggregate
    Brokerage is not paid on reinstatements.

    """
  stdout = """
    Layer        Attachment           Limit       Aggregate  Reinstatements
    Layer 1   USD 5,000,000   USD 5,000,000  USD 40,000,000               2
    Layer 2  USD 10,000,000  USD 10,000,000  USD 40,000,000               ?
    Layer 3  USD 20,000,000  USD 20,000,000  USD 40,000,000               1

    Layer 2 is missing its reinstatements
      line 7, column 9: "reinstatements" has no amount after it

    1 finding.

    """
  with_tool(() => { expect check(slip) == CommandResult { exit_code: 1, stdout } })
}

test "a phrase that ends its line doesn't join the label below" with scenarios {
  slip = """
    Layer 1
    Retention: USD 5m
    USD 15m aggregate
    Limit: USD 5m
    2 reinstatements

    Layer 2
    Limit: USD 10m
    USD 20m annual aggregate
    Retention: USD 9m
    1 reinstatement

    Layer 3
    USD 20m xs USD 19m
    USD 2m annual aggregate
    deductible applies
    1 reinstatement

    """
  stdout = """
    Layer        Attachment           Limit       Aggregate  Reinstatements
    Layer 1   USD 5,000,000   USD 5,000,000  USD 15,000,000               2
    Layer 2   USD 9,000,000  USD 10,000,000  USD 20,000,000               1
    Layer 3  USD 19,000,000  USD 20,000,000               ?               1

    Layer 3 is missing its aggregate
      line 13, column 1: "Layer 3" begins the layer

    Overlap of USD 1,000,000 between Layer 1 and Layer 2
      line 2, column 1: "Retention" gives attachment USD 5,000,000 for Layer 1
      line 4, column 1: "Limit" gives limit USD 5,000,000 for Layer 1
      line 10, column 1: "Retention" gives attachment USD 9,000,000 for Layer 2

    2 findings.

    """
  with_tool(() => { expect check(slip) == CommandResult { exit_code: 1, stdout } })
}

test "priced counts on lines of their own are added up" with scenarios {
  slip = """
    Layer 1: USD 5m xs USD 5m, USD 15m in the aggregate
    One reinstatement at 100%
    One reinstatement at 50%

    Layer 2: USD 10m xs USD 10m, USD 40m in the aggregate
    Reinstatements:
    - 1 free
    - 1 at 100% additional premium
    - 1 at 50%

    Layer 3: USD 20m xs USD 20m, USD 80m in the aggregate
    a) Two (2) reinstatements at 100%
    b) One (1) reinstatement at 50%

    Layer 4: USD 20m xs USD 40m, USD 40m in the aggregate
    Reinstatements: 1 at 100%
    Reinstatements: 1 at 100%

    """
  stdout = """
    Layer        Attachment           Limit       Aggregate  Reinstatements
    Layer 1   USD 5,000,000   USD 5,000,000  USD 15,000,000               2
    Layer 2  USD 10,000,000  USD 10,000,000  USD 40,000,000               3
    Layer 3  USD 20,000,000  USD 20,000,000  USD 80,000,000               3
    Layer 4  USD 40,000,000  USD 20,000,000  USD 40,000,000               1

    The tower stacks cleanly, and no term is missing.

    """
  with_tool(() => { expect check(slip) == CommandResult { stdout } })
}

test "two amounts that each have a phrase aren't taken for one" with scenarios {
  slip = """
    Currency: GBP

    Layer 1
    250,000 xs 250,000
    750,000 in the aggregate
    2 reinstatements

    Layer 2
    300,000 xs 500,000, 600k in the aggregate
    1 reinstatement

    Layer 3
    Retention: 800,
    000
    Limit: 1m
    Aggregate: 2m
    1 reinstatement

    """
  stdout = """
    Layer     Attachment          Limit      Aggregate  Reinstatements
    Layer 1  GBP 250,000    GBP 250,000    GBP 750,000               2
    Layer 2  GBP 500,000    GBP 300,000    GBP 600,000               1
    Layer 3            ?  GBP 1,000,000  GBP 2,000,000               1

    Layer 3's attachment can't be used
      line 13, column 1: "Retention" is followed by "800, 000", which isn't one clear amount

    1 finding.

    """
  with_tool(() => { expect check(slip) == CommandResult { exit_code: 1, stdout } })
}

test "priced counts on lines that end with a stop are added up" with scenarios {
  slip = """
    Layer 1: USD 5m xs USD 5m, USD 20m in the aggregate
    Reinstatements:
    (a) 1 at 100%;
    (b) 1 at 75%; and
    (c) 1 at 50%.

    Layer 2: USD 10m xs USD 10m, USD 30m in the aggregate
    One reinstatement at 100%.
    One reinstatement at 50%.

    """
  stdout = """
    Layer        Attachment           Limit       Aggregate  Reinstatements
    Layer 1   USD 5,000,000   USD 5,000,000  USD 20,000,000               3
    Layer 2  USD 10,000,000  USD 10,000,000  USD 30,000,000               2

    The tower stacks cleanly, and no term is missing.

    """
  with_tool(() => { expect check(slip) == CommandResult { stdout } })
}

test "a title that ends with \"Excess\" hides no gap or overlap" with scenarios {
  slip = """
    Limit for all layers: USD 5m

    Layer 1 - Property Excess
    USD 10m xs USD 10m, USD 30m in the aggregate, 2 reinstatements

    Layer 2: xs USD 15m, USD 10m in the aggregate, 1 reinstatement

    Layer 3 - Catastrophe Excess
    USD 20m xs USD 22m, USD 40m in the aggregate, 1 reinstatement

    """
  stdout = """
    Layer        Attachment           Limit       Aggregate  Reinstatements
    Layer 1  USD 10,000,000  USD 10,000,000  USD 30,000,000               2
    Layer 2  USD 15,000,000   USD 5,000,000  USD 10,000,000               1
    Layer 3  USD 22,000,000  USD 20,000,000  USD 40,000,000               1

    Overlap of USD 5,000,000 between Layer 1 and Layer 2
      line 4, column 9: "xs" gives attachment USD 10,000,000 for Layer 1
      line 4, column 9: "xs" gives limit USD 10,000,000 for Layer 1
      line 6, column 10: "xs" gives attachment USD 15,000,000 for Layer 2

    Gap of USD 2,000,000 between Layer 2 and Layer 3
      line 6, column 10: "xs" gives attachment USD 15,000,000 for Layer 2
      line 1, column 1: "Limit" gives limit USD 5,000,000 for Layer 2
      line 9, column 9: "xs" gives attachment USD 22,000,000 for Layer 3

    2 findings.

    """
  with_tool(() => { expect check(slip) == CommandResult { exit_code: 1, stdout } })
}

test "with no headings, \"First Excess\" makes no layer of its own" with scenarios {
  slip = """
    First Excess
    USD 5m xs USD 5m, USD 15m in the aggregate, 2 reinstatements

    Second Excess
    USD 10m xs USD 12m, USD 20m in the aggregate, 1 reinstatement

    """
  stdout = """
    Layer             Attachment           Limit       Aggregate  Reinstatements
    Layer at 2:8   USD 5,000,000   USD 5,000,000  USD 15,000,000               2
    Layer at 5:9  USD 12,000,000  USD 10,000,000  USD 20,000,000               1

    Gap of USD 2,000,000 between Layer at 2:8 and Layer at 5:9
      line 2, column 8: "xs" gives attachment USD 5,000,000 for Layer at 2:8
      line 2, column 8: "xs" gives limit USD 5,000,000 for Layer at 2:8
      line 5, column 9: "xs" gives attachment USD 12,000,000 for Layer at 5:9

    1 finding.

    """
  with_tool(() => { expect check(slip) == CommandResult { exit_code: 1, stdout } })
}

test "a shared term doesn't replace a layer's own that has more words" with scenarios {
  slip = """
    Limit for all layers: USD 5m
    Reinstatements for all layers: 1

    Layer 1: xs USD 5m, USD 10m in the aggregate
    Reinstatement at 100% additional premium

    Layer 2: xs USD 10m, USD 40m in the aggregate
    Limit (USD): 10m
    Reinstatement(s): 3

    Layer 3: xs USD 20m, USD 20m in the aggregate
    The limit will be USD 10m

    """
  stdout = """
    Layer        Attachment          Limit       Aggregate  Reinstatements
    Layer 1   USD 5,000,000  USD 5,000,000  USD 10,000,000               1
    Layer 2  USD 10,000,000              ?  USD 40,000,000               ?
    Layer 3  USD 20,000,000              ?  USD 20,000,000               1

    Layer 2 is missing its limit
      line 8, column 1: "Limit" has no amount after it

    Layer 2 is missing its reinstatements
      line 9, column 1: "Reinstatement" has no amount after it

    Layer 3 is missing its limit
      line 12, column 5: "limit" has no amount after it

    3 findings.

    """
  with_tool(() => { expect check(slip) == CommandResult { exit_code: 1, stdout } })
}

test "a currency's name after a heading isn't stacked as US dollars" with scenarios {
  slip = """
    Layer 1: USD 5m xs USD 5m, USD 15m in the aggregate, 2 reinstatements

    Layer 2 (Canadian Dollars)
    $10m xs $10m, $20m in the aggregate, 1 reinstatement

    Layer 3 (Swiss Francs)
    20m xs 20m, unlimited aggregate, unlimited reinstatements

    """
  stdout = """
    Layer       Attachment          Limit       Aggregate  Reinstatements
    Layer 1  USD 5,000,000  USD 5,000,000  USD 15,000,000               2
    Layer 2              ?              ?               ?               1
    Layer 3              ?              ?       unlimited       unlimited

    Layer 2's attachment can't be used
      line 4, column 6: "xs" is followed by "$10m", which isn't in the slip's main currency

    Layer 2's limit can't be used
      line 4, column 6: "xs" follows "$10m", which isn't in the slip's main currency

    Layer 2's aggregate can't be used
      line 4, column 27: "aggregate" follows "$20m", which isn't in the slip's main currency

    Layer 3's attachment can't be used
      line 7, column 5: "xs" is followed by "20m", which isn't in the slip's main currency

    Layer 3's limit can't be used
      line 7, column 5: "xs" follows "20m", which isn't in the slip's main currency

    5 findings.

    """
  with_tool(() => { expect check(slip) == CommandResult { exit_code: 1, stdout } })
}

test "a currency line with a name that isn't known isn't ignored" with scenarios {
  slip = """
    Layer 1: USD 5m xs USD 5m, USD 15m in the aggregate, 2 reinstatements

    Layer 2
    - Currency: Brazilian Real (BRL)
    - Limit: 10m
    - Retention: 10m
    - Aggregate: unlimited
    - Reinstatements: 1

    Layer 3
    Currency: Malaysian Ringgit
    Limit: 20m
    Retention: USD 20m
    Aggregate: 40m
    Reinstatements: 1

    """
  stdout = """
    Layer        Attachment          Limit       Aggregate  Reinstatements
    Layer 1   USD 5,000,000  USD 5,000,000  USD 15,000,000               2
    Layer 2               ?              ?       unlimited               1
    Layer 3  USD 20,000,000              ?               ?               1

    Layer 2's attachment can't be used
      line 6, column 3: "Retention" is followed by "10m", which isn't in the slip's main currency

    Layer 2's limit can't be used
      line 5, column 3: "Limit" is followed by "10m", which isn't in the slip's main currency

    Layer 3's limit can't be used
      line 12, column 1: "Limit" is followed by "20m", which isn't one clear amount

    Layer 3's aggregate can't be used
      line 14, column 1: "Aggregate" is followed by "40m", which isn't one clear amount

    Gap of USD 10,000,000 between Layer 1 and Layer 3
      line 1, column 17: "xs" gives attachment USD 5,000,000 for Layer 1
      line 1, column 17: "xs" gives limit USD 5,000,000 for Layer 1
      line 13, column 1: "Retention" gives attachment USD 20,000,000 for Layer 3
      A layer whose attachment isn't known may belong here.

    5 findings.

    """
  with_tool(() => { expect check(slip) == CommandResult { exit_code: 1, stdout } })
}

test "a multiple, a year or a period isn't read as a few dollars" with scenarios {
  slip = """
    Layer 1: USD 5m xs 0, 2 reinstatements
    Annual aggregate: 3 limits
    No event may last in excess of 72 hours.

    Layer 2: xs USD 5m, USD 10m in the aggregate, 1 reinstatement
    Limit 2027
    USD 5m

    Layer 3: Limit USD 10m, USD 20m in the aggregate, 1 reinstatement
    Retention: to be agreed
    No event may last in excess of 72
    hours.

    """
  stdout = """
    Layer       Attachment           Limit       Aggregate  Reinstatements
    Layer 1          USD 0   USD 5,000,000               ?               2
    Layer 2  USD 5,000,000               ?  USD 10,000,000               1
    Layer 3              ?  USD 10,000,000  USD 20,000,000               1

    Layer 1's aggregate can't be used
      line 2, column 1: "Annual aggregate" is followed by "3", which isn't one clear amount

    Layer 2's limit can't be used
      line 6, column 1: "Limit" is followed by "2027", which isn't one clear amount

    Layer 3's attachment can't be used
      line 11, column 19: "in excess of" is followed by "72", which isn't one clear amount

    3 findings.

    """
  with_tool(() => { expect check(slip) == CommandResult { exit_code: 1, stdout } })
}

test "priced counts that come to more than the total are a second value" with scenarios {
  slip = """
    Layer 1: USD 5m xs USD 5m, USD 10m in the aggregate
    No reinstatement.
    1 reinstatement at 100%.

    Layer 2: USD 10m xs USD 10m, USD 30m in the aggregate
    Two reinstatements
    Two reinstatements at 100%
    One reinstatement at 50%

    Layer 3: USD 20m xs USD 20m, USD 60m in the aggregate
    Two reinstatements.
    One reinstatement at 100%.
    One reinstatement at 50%.

    """
  stdout = """
    Layer        Attachment           Limit       Aggregate  Reinstatements
    Layer 1   USD 5,000,000   USD 5,000,000  USD 10,000,000               ?
    Layer 2  USD 10,000,000  USD 10,000,000  USD 30,000,000               ?
    Layer 3  USD 20,000,000  USD 20,000,000  USD 60,000,000               2

    Layer 1 gives two values for its reinstatements
      line 2, column 4: "reinstatement" gives reinstatements 0
      line 3, column 3: "reinstatement" gives reinstatements 1

    Layer 2 gives two values for its reinstatements
      line 6, column 5: "reinstatements" gives reinstatements 2
      line 7, column 5: "reinstatements" gives reinstatements 3

    2 findings.

    """
  with_tool(() => { expect check(slip) == CommandResult { exit_code: 1, stdout } })
}

test "with no headings, a count under a shared one is the layer's own" with scenarios {
  slip = """
    Reinstatements for all layers: 1 free
    2 reinstatements at 50%
    USD 5m xs USD 5m, USD 15m in the aggregate

    USD 10m xs USD 10m, USD 20m in the aggregate

    """
  stdout = """
    Layer             Attachment           Limit       Aggregate  Reinstatements
    Layer at 2:3   USD 5,000,000   USD 5,000,000  USD 15,000,000               2
    Layer at 5:9  USD 10,000,000  USD 10,000,000  USD 20,000,000               1

    The tower stacks cleanly, and no term is missing.

    """
  with_tool(() => { expect check(slip) == CommandResult { stdout } })
}

test "a tower from the top down may have a stray term and a layer above an unlimited one"
    with scenarios {
  slip = """
    Retention: USD 1m

    Layer 3: USD 20m xs USD 30m, USD 20m in the aggregate, no reinstatement
    Layer 2: Unlimited xs USD 10m, unlimited aggregate
    Layer 1: USD 5m xs USD 5m, USD 15m in the aggregate, 2 reinstatements

    LAYER 2
    Reinstatements: unlimited

    """
  stdout = """
    Layer        Attachment           Limit       Aggregate  Reinstatements
    Layer 3  USD 30,000,000  USD 20,000,000  USD 20,000,000               0
    Layer 2  USD 10,000,000       unlimited       unlimited       unlimited
    Layer 1   USD 5,000,000   USD 5,000,000  USD 15,000,000               2

    A term comes before the first layer's heading
      line 1, column 1: "Retention" gives attachment USD 1,000,000

    Unlimited overlap between Layer 2 and Layer 3
      line 4, column 20: "xs" gives attachment USD 10,000,000 for Layer 2
      line 4, column 20: "xs" gives limit unlimited for Layer 2
      line 3, column 18: "xs" gives attachment USD 30,000,000 for Layer 3

    2 findings.

    """
  with_tool(() => { expect check(slip) == CommandResult { exit_code: 1, stdout } })
}

test "dinars are held to three places, and a finer or a larger amount is refused" with scenarios {
  slip = """
    Layer 1
    Limit: KWD 1,000,000.125
    Retention: KWD 500,000
    Aggregate: KWD 2,000,000.1255
    Reinstatements: 1

    Layer 2
    Limit: KWD 2m
    Retention: KWD 1.5m
    Aggregate: KWD 9,999 trillion
    Reinstatements: 1

    """
  stdout = """
    Layer       Attachment              Limit  Aggregate  Reinstatements
    Layer 1    KWD 500,000  KWD 1,000,000.125          ?               1
    Layer 2  KWD 1,500,000      KWD 2,000,000          ?               1

    Layer 1's aggregate can't be used
      line 4, column 1: "Aggregate" is followed by "KWD 2,000,000.1255", which has more decimal places than the currency

    Layer 2's aggregate can't be used
      line 10, column 1: "Aggregate" is followed by "KWD 9,999 trillion", which is too large to hold exactly

    Overlap of KWD 0.125 between Layer 1 and Layer 2
      line 3, column 1: "Retention" gives attachment KWD 500,000 for Layer 1
      line 2, column 1: "Limit" gives limit KWD 1,000,000.125 for Layer 1
      line 9, column 1: "Retention" gives attachment KWD 1,500,000 for Layer 2

    3 findings.

    """
  with_tool(() => {
    expect check(slip.replace("\n", "\r\n")) == CommandResult { exit_code: 1, stdout }
  })
}

test "a limit, a label or a count that isn't read keeps its shared term out" with scenarios {
  slip = """
    All layers: USD 5m limit, USD 20m in the aggregate, 1 reinstatement

    Layer 1: xs USD 5m
    The limit applies to 2027 losses

    Layer 2: 5000000 xs USD 10m

    Layer 3: xs USD 15m
    Aggregate for Layer 3 each loss: to be agreed
    Up to thirteen reinstatements

    """
  stdout = """
    Layer        Attachment          Limit       Aggregate  Reinstatements
    Layer 1   USD 5,000,000  USD 5,000,000  USD 20,000,000               1
    Layer 2  USD 10,000,000              ?  USD 20,000,000               1
    Layer 3  USD 15,000,000  USD 5,000,000               ?               ?

    Layer 2 is missing its limit
      line 6, column 1: "Layer 2" begins the layer

    Layer 3 is missing its aggregate
      line 9, column 1: "Aggregate" has no amount after it

    Layer 3 is missing its reinstatements
      line 10, column 16: "reinstatements" has no amount after it

    3 findings.

    """
  with_tool(() => { expect check(slip) == CommandResult { exit_code: 1, stdout } })
}

test "\"Excess\" at a line's end may lead to an attachment, or end a title" with scenarios {
  slip = """
    Layer 1
    USD 5m excess
    USD 5m
    USD 15m in the aggregate, 2 reinstatements

    Layer 2 - Per Risk Excess
    USD 10m
    Limit: USD 10m, USD 20m in the aggregate, 1 reinstatement

    Layer 3 - Catastrophe Excess
    USD 40m in the aggregate
    USD 20m xs USD 21m, 1 reinstatement

    """
  stdout = """
    Layer        Attachment           Limit       Aggregate  Reinstatements
    Layer 1   USD 5,000,000   USD 5,000,000  USD 15,000,000               2
    Layer 2  USD 10,000,000  USD 10,000,000  USD 20,000,000               1
    Layer 3  USD 21,000,000  USD 20,000,000  USD 40,000,000               1

    Gap of USD 1,000,000 between Layer 2 and Layer 3
      line 6, column 20: "Excess" gives attachment USD 10,000,000 for Layer 2
      line 8, column 1: "Limit" gives limit USD 10,000,000 for Layer 2
      line 12, column 9: "xs" gives attachment USD 21,000,000 for Layer 3

    1 finding.

    """
  with_tool(() => { expect check(slip) == CommandResult { exit_code: 1, stdout } })
}

test "a list of counts leaves instalments out, and may be unlimited or unclear" with scenarios {
  slip = """
    Layer 1: USD 5m xs USD 5m, USD 10m in the aggregate
    Instalments: 4 at 25%
    1 reinstatement at 100%

    Layer 2: USD 10m xs USD 10m, USD 30m in the aggregate
    2 reinstatements, 1 free, 3 reinstatements at 50%

    Layer 3: USD 20m xs USD 20m, unlimited aggregate
    Reinstatements: 1 free and unlimited at 100%

    Layer 4: USD 20m xs USD 40m, USD 50m in the aggregate
    Reinstatements: 1 free and 1.5 at 50%

    """
  stdout = """
    Layer        Attachment           Limit       Aggregate  Reinstatements
    Layer 1   USD 5,000,000   USD 5,000,000  USD 10,000,000               1
    Layer 2  USD 10,000,000  USD 10,000,000  USD 30,000,000               2
    Layer 3  USD 20,000,000  USD 20,000,000       unlimited       unlimited
    Layer 4  USD 40,000,000  USD 20,000,000  USD 50,000,000               ?

    Layer 4's reinstatements can't be used
      line 12, column 1: "Reinstatements" is followed by "1 free and 1.5", which isn't one clear amount

    1 finding.

    """
  with_tool(() => { expect check(slip) == CommandResult { exit_code: 1, stdout } })
}

test "\"ALL\" and \"Top\" are English, except as the code of an amount" with scenarios {
  slip = """
    Currency: ALL AMOUNTS IN EUR

    Layer 1 (All)
    Limit: 5m all risks
    Retention: 5m
    Aggregate: 15m in all
    Reinstatements: 2

    Layer 2 (Top)
    Limit: 10m
    Retention: 10m
    Aggregate: ALL 2,000m
    Reinstatements: 1

    """
  stdout = """
    Layer        Attachment           Limit       Aggregate  Reinstatements
    Layer 1   EUR 5,000,000   EUR 5,000,000  EUR 15,000,000               2
    Layer 2  EUR 10,000,000  EUR 10,000,000               ?               1

    Layer 2's aggregate can't be used
      line 12, column 1: "Aggregate" is followed by "ALL 2,000m", which isn't in the slip's main currency

    1 finding.

    """
  with_tool(() => { expect check(slip) == CommandResult { exit_code: 1, stdout } })
}

test "a letter that only mentions the terms has no layers" with scenarios {
  slip = """
    Dear Sirs,

    The limit and the retention will follow under separate cover.

    """
  stdout = """
    No layers were found

    1 finding.

    """
  with_tool(() => { expect check(slip) == CommandResult { exit_code: 1, stdout } })
}

test "a list that gives a phrase two kinds is refused" with scenarios {
  with_tool(() => {
    write_file("mine", "# Mine\nlimit: cover\naggregate: COVER\n")
    stderr = "slipcheck: mine: line 3: this phrase is already listed under another kind\n"
    expect run_command("--phrases mine -", input: "Cover: USD 5m\n")
      == CommandResult { exit_code: 2, stderr }
  })
}

fn check_short(slip: Str) -> CommandResult { run_command("--short -", input: slip) }

test "--short shows the table in millions" with scenarios {
  slip = """
    Layer 1
    Limit: USD 5,250,000
    Retention: USD 2,250,000
    Aggregate: USD 15,750,000
    Reinstatements: 2

    Layer 2
    Limit: USD 12,500,000
    Retention: USD 7,500,000
    Aggregate: USD 25,000,000
    Reinstatements: 1

    Layer 3
    Limit: USD 100,000,000
    Retention: USD 20,000,000
    Aggregate: USD 100,000,000
    Reinstatements: nil

    """
  stdout = """
    Layer    Attachment      Limit   Aggregate  Reinstatements
    Layer 1   USD 2.25m  USD 5.25m  USD 15.75m               2
    Layer 2    USD 7.5m  USD 12.5m     USD 25m               1
    Layer 3     USD 20m   USD 100m    USD 100m               0

    The tower stacks cleanly, and no term is missing.

    """
  with_tool(() => { expect check_short(slip) == CommandResult { stdout } })
}

test "--short shows a gap, an overlap and what they cite" with scenarios {
  slip = """
    First Layer: £750,000 xs £250,000, £2,250,000 in the aggregate, 2 reinstatements
    Second Layer: £1,000,000 xs £1,050,000, £2,000,000 in the aggregate, 1 reinstatement
    Third Layer: £3,000,000 xs £1,800,000, £6,000,000 in the aggregate, 1 reinstatement

    """
  stdout = """
    Layer         Attachment     Limit  Aggregate  Reinstatements
    First Layer     GBP 250k  GBP 750k  GBP 2.25m               2
    Second Layer   GBP 1.05m    GBP 1m     GBP 2m               1
    Third Layer     GBP 1.8m    GBP 3m     GBP 6m               1

    Gap of GBP 50k between First Layer and Second Layer
      line 1, column 23: "xs" gives attachment GBP 250k for First Layer
      line 1, column 23: "xs" gives limit GBP 750k for First Layer
      line 2, column 26: "xs" gives attachment GBP 1.05m for Second Layer

    Overlap of GBP 250k between Second Layer and Third Layer
      line 2, column 26: "xs" gives attachment GBP 1.05m for Second Layer
      line 2, column 26: "xs" gives limit GBP 1m for Second Layer
      line 3, column 25: "xs" gives attachment GBP 1.8m for Third Layer

    2 findings.

    """
  with_tool(() => {
    expect check_short(slip) == CommandResult { exit_code: 1, stdout }
  })
}

test "--short has commas and no billions, and leaves \"unlimited\" alone" with scenarios {
  slip = """
    Layer 1
    Limit: JPY 12.5bn
    Retention: JPY 1bn
    Aggregate: JPY 25bn
    Reinstatements: 1

    Layer 2
    Limit: unlimited
    Retention: JPY 13,500,000,000
    Aggregate: unlimited
    Reinstatements: unlimited

    """
  stdout = """
    Layer     Attachment        Limit    Aggregate  Reinstatements
    Layer 1   JPY 1,000m  JPY 12,500m  JPY 25,000m               1
    Layer 2  JPY 13,500m    unlimited    unlimited       unlimited

    The tower stacks cleanly, and no term is missing.

    """
  with_tool(() => { expect check_short(slip) == CommandResult { stdout } })
}

test "--short leaves amounts under a thousand alone" with scenarios {
  slip = """
    Layer 1
    Limit: 750
    Retention: nil
    Aggregate: 1,500
    Reinstatements: 1

    Layer 2
    Limit: 12,500
    Retention: 1,000
    Aggregate: 999,000
    Reinstatements: 3

    """
  stdout = """
    Layer    Attachment  Limit  Aggregate  Reinstatements
    Layer 1           0    750       1.5k               1
    Layer 2          1k  12.5k       999k               3

    Gap of 250 between Layer 1 and Layer 2
      line 3, column 1: "Retention" gives attachment 0 for Layer 1
      line 2, column 1: "Limit" gives limit 750 for Layer 1
      line 9, column 1: "Retention" gives attachment 1k for Layer 2

    1 finding.

    """
  with_tool(() => {
    expect check_short(slip) == CommandResult { exit_code: 1, stdout }
  })
}

test "--short leaves what's quoted from the slip alone" with scenarios {
  slip = """
    Layer 1
    Limit: USD 5,000,000
    Retention: USD 5,000,000
    Aggregate: EUR 10,000,000
    Reinstatements: 1

    Layer 2
    Limit: USD 10,000,000
    Retention: USD 10,000,000
    Aggregate: USD 20,000,000
    Reinstatements: 1
    Annual aggregate: USD 22,500,000

    """
  stdout = """
    Layer    Attachment    Limit  Aggregate  Reinstatements
    Layer 1      USD 5m   USD 5m          ?               1
    Layer 2     USD 10m  USD 10m          ?               1

    Layer 1's aggregate can't be used
      line 4, column 1: "Aggregate" is followed by "EUR 10,000,000", which isn't in the slip's main currency

    Layer 2 gives two values for its aggregate
      line 10, column 1: "Aggregate" gives aggregate USD 20m
      line 12, column 1: "Annual aggregate" gives aggregate USD 22.5m

    2 findings.

    """
  with_tool(() => {
    expect check_short(slip) == CommandResult { exit_code: 1, stdout }
  })
}

test "--short works with a file and a list of your own" with scenarios {
  slip = """
    Tranche 1
    Cover: EUR 4,000,000
    Underlying: EUR 1,000,000
    Cap: EUR 8,000,000
    Refills: 1

    """
  stdout = """
    Layer      Attachment   Limit  Aggregate  Reinstatements
    Tranche 1      EUR 1m  EUR 4m     EUR 8m               1

    The tower stacks cleanly, and no term is missing.

    """
  with_tool(() => {
    write_file("tranche", slip)
    write_file(
      "mine",
      "layer: tranche\nlimit: cover\nattachment: underlying\naggregate: cap\nreinstatements: refills\n",
    )
    expect run_command("--phrases mine --short tranche") == CommandResult { stdout }
  })
}

test "--short rounds nothing, so a small gap still shows" with scenarios {
  slip = """
    Layer 1: USD 2.125m xs USD 1m, USD 4.25m in the aggregate, 1 reinstatement
    Layer 2: USD 5m xs USD 3,126,005, USD 10m in the aggregate, 1 reinstatement
    """
  stdout = """
    Layer       Attachment          Limit  Aggregate  Reinstatements
    Layer 1         USD 1m  USD 2,125,000  USD 4.25m               1
    Layer 2  USD 3,126,005         USD 5m    USD 10m               1

    Gap of USD 1,005 between Layer 1 and Layer 2
      line 1, column 21: "xs" gives attachment USD 1m for Layer 1
      line 1, column 21: "xs" gives limit USD 2,125,000 for Layer 1
      line 2, column 17: "xs" gives attachment USD 3,126,005 for Layer 2

    1 finding.

    """
  with_tool(() => {
    expect check_short(slip) == CommandResult { exit_code: 1, stdout }
  })
}

test "--short is in the help, and changes nothing in --show-phrases" with scenarios {
  with_tool(() => {
    expect run_command("--help").stdout.contains("--short")
    expect run_command("--short --show-phrases") == run_command("--show-phrases")
  })
}

// A term's value is some digits and zeros. Most phrases come in turn, so that layers have a place.
type Zeros = Int where 0 <= it <= 9
data DrawnTerm { phrase: u8, digits: u8, zeros: Zeros }
type DrawnTerms = List<DrawnTerm> where it.size <= 24

// The words of each line, with every short form written out in full.
fn in_full(report: Str) -> List<List<Text>> {
  report.lines().map(line => line.words().map(word => {
    (whole, after_point) = word[..word.size - 1].replace(",", "").cut('.')
    fraction = after_point else ""
    zeros = if word.ends_with("k") { 3 } else if word.ends_with("m") { 6 } else { return "{word}" }
    number = (whole + fraction.pad_end(zeros, '0')).to_int()
    if whole.is_empty() or fraction.size > 2 {
      "{word}"
    } else {
      number?.with_commas() else "{word}"
    }
  }))
}

test "--short changes only how amounts are shown" (terms: DrawnTerms) with scenarios {
  labels: List<Text> = ["Limit", "Retention", "Aggregate", "Reinstatements", "Limit EUR"]
  var slip = "Currency: USD\n"
  for i, term in terms {
    if i % 4 == 1 { slip.add("Layer {i}\n") }
    label = labels[if term.phrase < 200 { i % 4 } else { term.phrase % labels.size }]
    slip.add("{label} {term.digits}{"0".repeat(term.zeros)}\n")
  }

  with_tool(() => {
    (full, short) = (check(slip), check_short(slip))
    expect in_full(short.stdout)
      == full.stdout.lines().map(line => line.words().map(word => "{word}"))
    expect (short.exit_code, short.stderr) == (full.exit_code, "")
  })
}
