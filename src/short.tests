// `--short`, through main (rule 15). money.tests has the short forms themselves.
import server/scenarios { CommandResult, run_command, write_file }
import ./helpers { check, with_tool }

fn check_short(slip: Str) -> CommandResult { run_command("--short -", input: slip) }

test "--short shows the table in millions" with scenarios {
  slip = """
    Layer 1
    Limit: USD 5,250,000
    Retention: USD 2,250,000
    Aggregate: USD 15,750,000
    Reinstatements: 2

    Layer 2
    Limit: USD 12,500,000
    Retention: USD 7,500,000
    Aggregate: USD 25,000,000
    Reinstatements: 1

    Layer 3
    Limit: USD 100,000,000
    Retention: USD 20,000,000
    Aggregate: USD 100,000,000
    Reinstatements: nil

    """
  stdout = """
    Layer    Attachment      Limit   Aggregate  Reinstatements
    Layer 1   USD 2.25m  USD 5.25m  USD 15.75m               2
    Layer 2    USD 7.5m  USD 12.5m     USD 25m               1
    Layer 3     USD 20m   USD 100m    USD 100m               0

    The tower stacks cleanly, and no term is missing.

    """
  with_tool(() => { expect check_short(slip) == CommandResult { stdout } })
}

test "--short shows a gap, an overlap and what they cite" with scenarios {
  slip = """
    First Layer: £750,000 xs £250,000, £2,250,000 in the aggregate, 2 reinstatements
    Second Layer: £1,000,000 xs £1,050,000, £2,000,000 in the aggregate, 1 reinstatement
    Third Layer: £3,000,000 xs £1,800,000, £6,000,000 in the aggregate, 1 reinstatement

    """
  stdout = """
    Layer         Attachment     Limit  Aggregate  Reinstatements
    First Layer     GBP 250k  GBP 750k  GBP 2.25m               2
    Second Layer   GBP 1.05m    GBP 1m     GBP 2m               1
    Third Layer     GBP 1.8m    GBP 3m     GBP 6m               1

    Gap of GBP 50k between First Layer and Second Layer
      line 1, column 23: "xs" gives attachment GBP 250k for First Layer
      line 1, column 23: "xs" gives limit GBP 750k for First Layer
      line 2, column 26: "xs" gives attachment GBP 1.05m for Second Layer

    Overlap of GBP 250k between Second Layer and Third Layer
      line 2, column 26: "xs" gives attachment GBP 1.05m for Second Layer
      line 2, column 26: "xs" gives limit GBP 1m for Second Layer
      line 3, column 25: "xs" gives attachment GBP 1.8m for Third Layer

    2 findings.

    """
  with_tool(() => {
    expect check_short(slip) == CommandResult { exit_code: 1, stdout }
  })
}

test "--short has commas and no billions, and leaves \"unlimited\" alone" with scenarios {
  slip = """
    Layer 1
    Limit: JPY 12.5bn
    Retention: JPY 1bn
    Aggregate: JPY 25bn
    Reinstatements: 1

    Layer 2
    Limit: unlimited
    Retention: JPY 13,500,000,000
    Aggregate: unlimited
    Reinstatements: unlimited

    """
  stdout = """
    Layer     Attachment        Limit    Aggregate  Reinstatements
    Layer 1   JPY 1,000m  JPY 12,500m  JPY 25,000m               1
    Layer 2  JPY 13,500m    unlimited    unlimited       unlimited

    The tower stacks cleanly, and no term is missing.

    """
  with_tool(() => { expect check_short(slip) == CommandResult { stdout } })
}

test "--short leaves amounts under a thousand alone" with scenarios {
  slip = """
    Layer 1
    Limit: 750
    Retention: nil
    Aggregate: 1,500
    Reinstatements: 1

    Layer 2
    Limit: 12,500
    Retention: 1,000
    Aggregate: 999,000
    Reinstatements: 3

    """
  stdout = """
    Layer    Attachment  Limit  Aggregate  Reinstatements
    Layer 1           0    750       1.5k               1
    Layer 2          1k  12.5k       999k               3

    Gap of 250 between Layer 1 and Layer 2
      line 3, column 1: "Retention" gives attachment 0 for Layer 1
      line 2, column 1: "Limit" gives limit 750 for Layer 1
      line 9, column 1: "Retention" gives attachment 1k for Layer 2

    1 finding.

    """
  with_tool(() => {
    expect check_short(slip) == CommandResult { exit_code: 1, stdout }
  })
}

test "--short leaves what's quoted from the slip alone" with scenarios {
  slip = """
    Layer 1
    Limit: USD 5,000,000
    Retention: USD 5,000,000
    Aggregate: EUR 10,000,000
    Reinstatements: 1

    Layer 2
    Limit: USD 10,000,000
    Retention: USD 10,000,000
    Aggregate: USD 20,000,000
    Reinstatements: 1
    Annual aggregate: USD 22,500,000

    """
  stdout = """
    Layer    Attachment    Limit  Aggregate  Reinstatements
    Layer 1      USD 5m   USD 5m          ?               1
    Layer 2     USD 10m  USD 10m          ?               1

    Layer 1's aggregate can't be used
      line 4, column 1: "Aggregate" is followed by "EUR 10,000,000", which isn't in the slip's main currency

    Layer 2 gives two values for its aggregate
      line 10, column 1: "Aggregate" gives aggregate USD 20m
      line 12, column 1: "Annual aggregate" gives aggregate USD 22.5m

    2 findings.

    """
  with_tool(() => {
    expect check_short(slip) == CommandResult { exit_code: 1, stdout }
  })
}

test "--short works with a file and a list of your own" with scenarios {
  slip = """
    Tranche 1
    Cover: EUR 4,000,000
    Underlying: EUR 1,000,000
    Cap: EUR 8,000,000
    Refills: 1

    """
  stdout = """
    Layer      Attachment   Limit  Aggregate  Reinstatements
    Tranche 1      EUR 1m  EUR 4m     EUR 8m               1

    The tower stacks cleanly, and no term is missing.

    """
  with_tool(() => {
    write_file("tranche", slip)
    write_file(
      "mine",
      "layer: tranche\nlimit: cover\nattachment: underlying\naggregate: cap\nreinstatements: refills\n",
    )
    expect run_command("--phrases mine --short tranche") == CommandResult { stdout }
  })
}

test "--short rounds nothing, so a small gap still shows" with scenarios {
  slip = """
    Layer 1: USD 2.125m xs USD 1m, USD 4.25m in the aggregate, 1 reinstatement
    Layer 2: USD 5m xs USD 3,126,005, USD 10m in the aggregate, 1 reinstatement
    """
  stdout = """
    Layer       Attachment          Limit  Aggregate  Reinstatements
    Layer 1         USD 1m  USD 2,125,000  USD 4.25m               1
    Layer 2  USD 3,126,005         USD 5m    USD 10m               1

    Gap of USD 1,005 between Layer 1 and Layer 2
      line 1, column 21: "xs" gives attachment USD 1m for Layer 1
      line 1, column 21: "xs" gives limit USD 2,125,000 for Layer 1
      line 2, column 17: "xs" gives attachment USD 3,126,005 for Layer 2

    1 finding.

    """
  with_tool(() => {
    expect check_short(slip) == CommandResult { exit_code: 1, stdout }
  })
}

test "--short is in the help, and changes nothing in --show-phrases" with scenarios {
  with_tool(() => {
    expect run_command("--help").stdout.contains("--short")
    expect run_command("--short --show-phrases") == run_command("--show-phrases")
  })
}

// A term's value is some digits and zeros. Most phrases come in turn, so that layers have a place.
type Zeros = Int where 0 <= it <= 9
data DrawnTerm { phrase: u8, digits: u8, zeros: Zeros }
type DrawnTerms = List<DrawnTerm> where it.size <= 24

// The words of each line, with every short form written out in full.
fn in_full(report: Str) -> List<List<Text>> {
  report.lines().map(line => line.words().map(word => {
    (whole, after_point) = word[..word.size - 1].replace(",", "").cut('.')
    fraction = after_point else ""
    zeros = if word.ends_with("k") { 3 } else if word.ends_with("m") { 6 } else { return "{word}" }
    number = (whole + fraction.pad_end(zeros, '0')).to_int()
    if whole.is_empty() or fraction.size > 2 {
      "{word}"
    } else {
      number?.with_commas() else "{word}"
    }
  }))
}

test "--short changes only how amounts are shown" (terms: DrawnTerms) with scenarios {
  labels: List<Text> = ["Limit", "Retention", "Aggregate", "Reinstatements", "Limit EUR"]
  var slip = "Currency: USD\n"
  for i, term in terms {
    if i % 4 == 1 { slip.add("Layer {i}\n") }
    label = labels[if term.phrase < 200 { i % 4 } else { term.phrase % labels.size }]
    slip.add("{label} {term.digits}{"0".repeat(term.zeros)}\n")
  }

  with_tool(() => {
    (full, short) = (check(slip), check_short(slip))
    expect in_full(short.stdout)
      == full.stdout.lines().map(line => line.words().map(word => "{word}"))
    expect (short.exit_code, short.stderr) == (full.exit_code, "")
  })
}
