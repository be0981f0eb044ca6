// A layer's own term that isn't read keeps the shared one out (rule 13).
import server/scenarios { CommandResult }
import ./helpers { check, counts_in, pick, report_on, slip_of, table_on, with_tool }
import ./sharing { layers_of }
import ./statements

test "only a label keeps a layer from taking a term that it has no value for" {
  shared = "All layers: 5k xs 7k\nLayer 1\n"
  for own in [
    "Limit 9k in the aggregate",
    "Losses xs: 1k to be notified",
    "Limit for Layer 2 is 1k",
  ] {
    expect report_on(shared + own).contains("Layer 1       7,000  5,000")
  }

  for own in ["Limit: 9k in the aggregate", "Limit (Layer 1): TBA", "Limit :\nTBA"] {
    expect report_on(shared + own).contains("Layer 1 is missing its limit")
  }
}

// Values before their phrases. Some are read where a term may begin, and some never are.
fn own_wordings(term: Term) -> List<Text> {
  match term {
    :attachment => ["USD 3k (EUR 2k) retention", "nil retention", "3k excess", "500 deductible"]
    :limit => [
      "USD 3k limit",
      "3000 limit",
      "SFr 3k limit",
      "MX$3k limit",
      "3k for Layer 1 limit",
      "3k limit 4k in the aggregate",
      "3000 xs 4k",
      "3k\nin excess of 4k",
    ]
    :aggregate => [
      "three million dollars aggregate",
      "unlimited aggregate",
      "3k aggregate\n4k xs 4k",
      "30000 in the aggregate",
      "3k each loss,\nin the aggregate",
    ]
    :reinstatements => [
      "3 reinstatements",
      "two (2) full reinstatements",
      "no reinstatement",
      "1 to 3 reinstatements",
      "3 free reinstatements",
      "3 (2027) reinstatements",
      "3\nreinstatements",
      "2 (two) reinstatements",
      "thirteen (13) reinstatements",
      "3 reinstatements USD 3k sub-limit USD 4k",
    ]
  }
}

const leads: List<Text> = [
  "",
  "- ",
  "Up to ",
  "There shall be ",
  "Maximum: ",
  "Terms. ",
  "+ ",
  "1.2.3. ",
  "Premium 1k, ",
  "Sub-limit 1k. ",
  "Cover for this layer: ",
  "As for Layer 2 but ",
  "Terms (",
]

fn values_in(text: Str) -> List<statements.Value?> {
  layer = layers_of(slip_of(text)).layers[0]
  Term.all.map(term => layer.value_of(term))
}

test "a layer never takes a shared term if its own value is before the phrase" {
  term = each(Term.all)
  for own in own_wordings(term) {
    for lead in leads {
      slip = "Layer 1\n{lead}{own}\n"
      shared = values_in("{slip}All layers: 9k xs 9k, 9k aggregate, 9 reinstatements")
      expect (slip, shared[Int(term)]) == (slip, values_in(slip)[Int(term)])
    }
  }
}

test "a number that isn't the layer's own value keeps no shared term out" {
  line = each(
    "Sub-limit: 1k in the aggregate",
    "Sub-limit 1k retention",
    "Sub-limit 1k xs",
    "The 2027 reinstatements and the 2027-28 aggregate are as below",
    "(3) Reinstatements\n4. Limit\n(i) Retention",
    "7.1 Reinstatements\nClause 7 Aggregate",
    "As for Layer 2 reinstatements and the Layer 2b aggregate",
    "As for Layer Two reinstatements, or layer No. 3 reinstatements",
    "As for Layers 1, 2 and 3 reinstatements, or Layers 1-3 reinstatements",
    "Up to 3 reinstatements for Layer 2",
    "Up to 3 for all layers reinstatements",
    "Sums of 1k excess of 2k are to be notified",
    "Sums over the 1k retention are to be notified",
    "Premium 1k\nAggregate as below",
    "Premium 1k\n\naggregate as below",
    "At 100% reinstatement is automatic, and only one retention applies",
  )
  shared = "All layers: 9k xs 9k, 9k aggregate, 9 reinstatements\nLayer 1\n"
  expect values_in(shared + line) == values_in(shared)
}

test "a term whose value isn't read is missing, and leaves the next line alone" {
  expect table_on("Layer 1\nUp to 9k aggregate\n5k xs 7k") == table_on("Layer 1\n5k xs 7k")
  expect report_on("Layer 1\n5000 xs 7k\nAll layers: 9k limit") == report_on("Layer 1\nxs 7k")
}

const all_terms = "All layers: 9k xs 9k, 9k aggregate, 9 reinstatements\n"

// Words that give no value, and don't end a sentence.
const fillers: List<Text> = [
  " will be",
  " (USD)",
  "(s)",
  " of cover",
  " each loss",
  ",",
  " at 100%",
  " of 12.5 per cent",
  " at 33 1/3%",
  " in the year",
  " during 2027",
  " for 2027/28",
  " under Layer 1",
  " as in Layer No. 2b,",
  " as in the 2nd Layer,",
  " as for Layers 2, 3 and 4 but",
  " as ......",
]

type Fillers = List<u8> where it.size <= 3

const term_phrases: List<Text> = ["Retention", "The limit", "Annual\naggregate", "Reinstatement"]

// A term's phrase in Layer 1, and some words after it that its search for a value can't pass.
fn worded(term: Term, drawn: Fillers) -> Text {
  // "Layer 1(s)" would be another layer's name.
  words = drawn.map(each => pick(fillers, each)).join("").replace("Layer 1(s)", "Layer 1 term(s)")
  "Layer 1\n{term_phrases[Int(term)]} hereunder{words}"
}

test "a colon or digits after a layer's own phrase keep the shared term out" (drawn: Fillers) {
  term = each(Term.all)
  for end in [
    ": to be agreed",
    " for Layer 1: TBA",
    " is 3",
    " is USD 3k",
    " is SFr 2000",
    " is 2000 euros",
    " is 2000k",
    " is $.5m",
    " is 3 100%",
    " is 3k. Premium",
    " is 3k attaching at 4k",
    " is 3k, 4k sub-limit",
  ] {
    slip = worded(term, drawn) + end
    expect (slip, values_in(all_terms + slip)[Int(term)]) == (slip, values_in(slip)[Int(term)])
  }
}

expect counts_in("{all_terms}Layer 1\nReinstatements hereunder under Layer 1(s): 3") == "9 9"

test "nothing else after a layer's phrase keeps the shared term out" (drawn: Fillers) {
  term = each(Term.all)
  shared = values_in(all_terms + "Layer 1")[Int(term)]
  for end in [
    "",
    " applies. Premium: 3k",
    " applies\nPremium: 3k",
    " applies, sub-limit: 3k",
    " applies, 3k sub-limit",
    " has a USD 3k (EUR 2k) sub-limit",
    " applies, Layer 2: TBA",
    " applies, and losses xs 3k are to be notified",
    " applies, and losses over USD 3k are to be notified",
    " must be reported within 30 days",
  ] {
    slip = worded(term, drawn) + end
    expect (slip, values_in(all_terms + slip)[Int(term)]) == (slip, shared)
  }
}

test "another term's value keeps no shared term out, even if it isn't read" {
  other =
    each("3k in the aggregate", "2 reinstatements", "up to 3 reinstatements", "a 3k retention")
  expect values_in("{all_terms}Layer 1\nLimit as below, {other}")[Int(Term.limit)] is not none
  limit = each("3k", "3000")
  expect values_in("{all_terms}Layer 1\nAggregate as below, {limit} xs 4k")[Int(Term.aggregate)]
    is not none
}

test "an amount that may be the limit too keeps a shared limit out" {
  aggregate = each(" and in the aggregate", "\nin the aggregate")
  expect values_in("{all_terms}Layer 1\nThe limit will be 3k{aggregate}")[Int(Term.limit)] is none
}

test "a layer's number keeps nothing out, whatever the list calls a layer" {
  own = phrases.parse("layer: tranche\nall: all\nlimit: limit")
  slip = statements.read_slip("All: 9k limit\nTranche 1\nLimit as in tranche 2", own)
  expect layers_of(slip).layers[0].value_of(:limit) is not none
}

// Whole slips, through main.

test "a count that isn't read keeps the shared one out" with scenarios {
  slip = """
    All layers: 1 reinstatement, USD 40m in the aggregate

    Layer 1: USD 5m xs USD 5m
    Two (2) full reinstatements

    Layer 2: USD 10m xs USD 10m
    Up to 3 reinstatements

    Layer 3: USD 20m xs USD 20m
    Sub-limit: USD 1m in the aggregate
    Brokerage is not paid on reinstatements.

    """
  stdout = """
    Layer        Attachment           Limit       Aggregate  Reinstatements
    Layer 1   USD 5,000,000   USD 5,000,000  USD 40,000,000               2
    Layer 2  USD 10,000,000  USD 10,000,000  USD 40,000,000               ?
    Layer 3  USD 20,000,000  USD 20,000,000  USD 40,000,000               1

    Layer 2 is missing its reinstatements
      line 7, column 9: "reinstatements" has no amount after it

    1 finding.

    """
  with_tool(() => { expect check(slip) == CommandResult { exit_code: 1, stdout } })
}

test "a shared term doesn't replace a layer's own that has more words" with scenarios {
  slip = """
    Limit for all layers: USD 5m
    Reinstatements for all layers: 1

    Layer 1: xs USD 5m, USD 10m in the aggregate
    Reinstatement at 100% additional premium

    Layer 2: xs USD 10m, USD 40m in the aggregate
    Limit (USD): 10m
    Reinstatement(s): 3

    Layer 3: xs USD 20m, USD 20m in the aggregate
    The limit will be USD 10m

    """
  stdout = """
    Layer        Attachment          Limit       Aggregate  Reinstatements
    Layer 1   USD 5,000,000  USD 5,000,000  USD 10,000,000               1
    Layer 2  USD 10,000,000              ?  USD 40,000,000               ?
    Layer 3  USD 20,000,000              ?  USD 20,000,000               1

    Layer 2 is missing its limit
      line 8, column 1: "Limit" has no amount after it

    Layer 2 is missing its reinstatements
      line 9, column 1: "Reinstatement" has no amount after it

    Layer 3 is missing its limit
      line 12, column 5: "limit" has no amount after it

    3 findings.

    """
  with_tool(() => { expect check(slip) == CommandResult { exit_code: 1, stdout } })
}

test "a limit, a label or a count that isn't read keeps its shared term out" with scenarios {
  slip = """
    All layers: USD 5m limit, USD 20m in the aggregate, 1 reinstatement

    Layer 1: xs USD 5m
    The limit applies to 2027 losses

    Layer 2: 5000000 xs USD 10m

    Layer 3: xs USD 15m
    Aggregate for Layer 3 each loss: to be agreed
    Up to thirteen reinstatements

    """
  stdout = """
    Layer        Attachment          Limit       Aggregate  Reinstatements
    Layer 1   USD 5,000,000  USD 5,000,000  USD 20,000,000               1
    Layer 2  USD 10,000,000              ?  USD 20,000,000               1
    Layer 3  USD 15,000,000  USD 5,000,000               ?               ?

    Layer 2 is missing its limit
      line 6, column 1: "Layer 2" begins the layer

    Layer 3 is missing its aggregate
      line 9, column 1: "Aggregate" has no amount after it

    Layer 3 is missing its reinstatements
      line 10, column 16: "reinstatements" has no amount after it

    3 findings.

    """
  with_tool(() => { expect check(slip) == CommandResult { exit_code: 1, stdout } })
}
