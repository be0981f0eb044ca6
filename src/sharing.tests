import server/scenarios { CommandResult }
import ./helpers { check, counts_in, pick, report_on, slip_of, table_on, with_tool }

// The report, less the line that each phrase is cited on.
fn unplaced_report(text: Str) -> List<Text> {
  report_on(text).lines().map(line => "{line.cut_text(", column").1 else line}")
}

// What a layer says of its aggregate, and whether that keeps it from taking a shared one.
table Own | text: Str                             | blocks: Bool {
  silent  | ""                                    | false
  prose   | "The aggregate applies.\n"            | false
  ignored | "Aggregate deductible: 1k\n"          | false
  after   | "Aggregate: 7k\n"                     | true
  before  | "7k in the aggregate\n"               | true
  refused | "7 to 9k aggregate\n"                 | true
  foreign | "Aggregate JPY 7k\n"                  | true
  label   | "Aggregate: to be agreed\n"           | true
  dated   | "Aggregate for 2027 each loss: TBA\n" | true
}

const currencies: List<Text> = ["", "", " (EUR)", " (CAD)", "\nCurrency: GBP", "\nCurrency: francs"]

const shared_terms: List<Text> = [
  "Aggregate: 9k",
  "9,000 in the aggregate",
  "EUR 9k aggregate",
  "$9k aggregate",
  "Aggregate 8k",
  "Aggregate unlimited",
  "9.000.000 USD aggregate",
  "Aggregate 9.005",
  "Aggregate: to be agreed",
]

data Drawn { own: Own, currency: u8 }
type Tower = List<Drawn> where 1 <= it.size <= 4
type Terms = List<u8> where it.size <= 3

test "a layer that takes a shared term reads as if the term stood in it" (
  tower: Tower,
  terms: Terms,
  at: u8,
) {
  block = terms.map(term => "{pick(shared_terms, term)};\n").join("")
  var shared = List<Text>(), copied = ""
  for i, layer in tower {
    text = "Layer {i}{pick(currencies, layer.currency)}\n1k xs {i + 1}k;\n{layer.own.text}"
    shared.push(text)
    copied.add(if layer.own.blocks { text } else { text + block })
  }

  shared.insert(at % (tower.size + 1), each("All layers:\n", "  EACH LAYER\n\n") + block)

  // The stray terms settle the slip's currency, since in a tie it matters where a term stands.
  top = "xs {each("USD", "EUR")} 1k;\n".repeat(21)
  expect unplaced_report(top + shared.join("")) == unplaced_report(top + copied)
}

test "a shared amount counts towards the slip's currency once for each layer that takes it" {
  tower = "Layer 1\nUSD 1k xs USD 1k\nLayer 2\nLayer 3\n"
  expect slip_of(tower + "All layers: EUR 9k aggregate").currency?.code == "EUR"
  expect slip_of(tower + "All layers: EUR 9k limit").currency?.code == "USD"
}

test "shared terms never change what a layer has of its own" (tower: Tower, terms: Terms) {
  own = tower
    .map(layer => "Layer:\nUSD 1k xs USD 1k; limit USD 1k; xs USD 1k;\n{layer.own.text}")
    .join("")
  block = terms.map(term => "{pick(shared_terms, term)};\n").join("")
  alone = layers_of(slip_of(own)).layers
  for i, layer in layers_of(slip_of("{own}All layers: 2k xs 2k;\n{block}")).layers {
    if tower[i].own.blocks { expect layer == alone[i] }
  }
}

test "a shared term is cited where it stands" {
  expect report_on("Layer 1\n\nAll layers: 1.5 reinstatements").contains(
    "Layer 1's reinstatements can't be used\n  line 3, column 17: \"reinstatements\" follows"
  )
}

test "terms are shared up to the next layer's heading" {
  expect counts_in("All layers: 1 reinstatement\nLayer 1\nLayer 2\n2 reinstatements") == "1 2"
  expect counts_in("Layer 1\nLayer 2\nAll layers\n\nTerms.\n\n1 reinstatement") == "1 1"
  expect counts_in("Layer 1\nAll layers:\nLayer 2\n1 reinstatement") == "? 1"
  expect counts_in("Layer 1\nLayer 2\nAll layers:\nReinstatements for Layer 2 are 1") == "? ?"
}

test "with no headings, terms are shared up to a blank line" {
  expect counts_in("1k xs 1k\nAll layers: 1 reinstatement\n\n2k xs 2k, 2 reinstatements\n4k xs 4k")
    == "1 2 1"
  expect counts_in("1k xs 1k\n2k xs 2k\nAll layers:\n\n1 reinstatement") == "? 1"
  expect counts_in("All layers: 1k xs 1k") == ""
}

test "the phrase is a heading only at a line's start, with a colon or nothing after it" {
  line = each("For all layers:", "All layers are alike", "All layers.", "Terms. Each layer:")
  expect counts_in("Layer 1\nLayer 2\n{line}\n1 reinstatement") == "? 1"
}

expect counts_in("Layer 1\n1 reinstatement at 100% each\nLayer 2\n2 reinstatements") == "1 2"

test "a currency line among shared terms counts as one at the top" {
  tower = "Layer 1\n1k xs 1k\nLayer 2 (GBP)\n2k xs 2k\nLayer 3\n4k xs 4k\n"
  expect unplaced_report(tower + "All layers\nCurrency: EUR\n9k aggregate")
    == unplaced_report("Currency: EUR\n{tower}All layers\n9k aggregate")
}

test "a shared term that no layer takes is passed over" {
  layer = "Layer 1: USD 1k xs 1k, 2k aggregate, 1 reinstatement\n"
  expect unplaced_report("All layers: EUR 5k xs EUR 5k, 1.5 reinstatements\n{layer}")
    == unplaced_report(layer)
}

// @ stands for the name, in each place where a term may give its layer's own.
const named_terms: List<Text> = [
  "Aggregate for @: 9k",
  "Aggregate (@) 9k",
  "Aggregate for @ for 2027: to be agreed",
  "Aggregate 2k for @ part of 9k",
  "Aggregate 2k p/o @ 9k",
  "9k for @ in the aggregate",
  "9k in the aggregate for @",
  "9k (@) aggregate",
  "Limit for @: 9k in the aggregate",
  "Limit for @: 9k and in the aggregate",
  "Reinstatements in @: 1.5",
  "2 reinstatements for @",
  "one reinstatement (@) at 100% and one at 50%",
]

test "where a term could give its layer's name, the phrase shares it" {
  (term, all) = (each(named_terms), each("all layers", "EACH  LAYER"))
  row = "{term.replace("@", all)};\n"
  (one, two) = (term.replace("@", "Layer 1"), term.replace("@", "Layer 2"))
  expected = table_on("Layer 1\n{one};\nxs 1k\nLayer 2\n{two};\nxs 2k")
  expect table_on("{row}Layer 1\nxs 1k\nLayer 2\nxs 2k") == expected
  expect table_on("Layer 1\n{row}xs 1k\nLayer 2\nxs 2k") == expected
  expect table_on("Layer 1\nxs 1k\nLayer 2\n{row}xs 2k") == expected
}

test "the phrase shares one term alone" {
  expected = table_on("Layer 1\n5k xs 7k, 1 reinstatement\nLayer 2\nlimit 5k")
  limit = each("Limit for all layers 5k", "5k for each layer")
  expect table_on("Layer 1\n{limit} xs 7k, 1 reinstatement\nLayer 2") == expected
}

test "anywhere else, the phrase shares nothing" {
  term = each(
    "Reinstatements: 1 for all layers",
    "1 reinstatement\nfor each layer",
    "For all layers, 1 reinstatement",
  )
  expect counts_in("Layer 1\nLayer 2\n{term}") == "? 1"
}

test "an ignored phrase keeps its amount, whatever name it gives" {
  name = each("all layers", "Layer 1")
  expect table_on("Layer 1\nSub-limit for {name}: 1k in the aggregate") == table_on("Layer 1")
}

expect counts_in("1k xs 1k\nReinstatements for all layers: 1\n2k xs 2k, 2 reinstatements") == "1 2"

expect counts_in("All layers: 1 reinstatement\nLayer 1\nTwo (2) reinstatements") == "2"

test "a line's end never joins a layer's own count to a shared one" {
  own = each("2 reinstatements", "2 reinstatements at 50%", "Reinstatements: 2 free")
  for shared in ["1 free reinstatement for all layers", "Reinstatements for all layers: 1"] {
    expect counts_in("Layer 1\n{own}\n{shared}\nLayer 2") == "2 1"
    expect counts_in("Layer 1\n{shared}\n{own}\nLayer 2") == "2 1"
  }
}

test "shared counts on separate lines are added up" {
  shared = each(
    "All layers:\n1 free reinstatement\n1 free reinstatement",
    "Reinstatements for all layers: 1 free\n1 at 50%",
    "Reinstatements for all layers:\n- 1 free reinstatement\n- 1 reinstatement at 50%",
    "1 free reinstatement for all layers\n1 reinstatement for all layers at 50%",
  )
  expect counts_in("Layer 1\nLayer 2\n{shared}") == "2 2"
}

test "with headings or without, no line's end or stop joins an own count to a shared one" {
  (first, second) = each(("Layer 1", "Layer 2"), ("5k xs 5k", "\n10k xs 10k"))
  stop = each("\n", "\n- ", ".\n", ";\n", "; and\n", ";\nand ")
  own = "2 reinstatements at 50%"
  for shared in [
    "1 free reinstatement for all layers",
    "Reinstatements for all layers: 1 free",
    "Reinstatements for all layers: 1",
  ] {
    expect counts_in("{first}\n{own}{stop}{shared}\n{second}") == "2 1"
    expect counts_in("{first}\n{shared}{stop}{own}\n{second}") == "2 1"
  }
}

test "shared counts on lines that end with a stop are added up" {
  shared = each(
    "All layers:\n1 free reinstatement.\n1 free reinstatement.",
    "Reinstatements for all layers: 1 free; and\n1 at 50%.",
    "Reinstatements for all layers:\n(a) 1 free reinstatement;\n(b) 1 reinstatement at 50%.",
  )
  expect counts_in("{shared}\n" + each("Layer 1\nLayer 2", "\n5k xs 5k\n10k xs 10k")) == "2 2"
}

expect counts_in("Reinstatements for all layers: 1 free.\n1 reinstatement at 50%.\nLayer 1") == "2"

test "no layer takes a shared total that its priced counts exceed" {
  shared = each(
    "All layers:\nNo reinstatement.\n1 reinstatement at 100%.",
    "Reinstatements for all layers: 1, 2 reinstatements at 50%",
    "Reinstatements for all layers:\n1\n2 reinstatements at 50%",
  )
  expect counts_in("{shared}\nLayer 1\nLayer 2: 3 reinstatements") == "? 3"
  expect counts_in("Layer 1\nLayer 2: 3 reinstatements\n\n{shared}") == "? 3"
  expect counts_in("{shared}\n\n5k xs 5k\n10k xs 10k, 3 reinstatements") == "? 3"
}

// Whole slips, through main.

test "a layer takes the shared terms that it has no value or label for" with scenarios {
  slip = """
    Layer 1: GBP 2m xs GBP 1m, 3 reinstatements
    Layer 2: GBP 7m xs GBP 3m, GBP 14m in the aggregate
    Layer 3: GBP 10m xs GBP 9m
    Aggregate: to be agreed

    All layers:
    Aggregate: unlimited
    One reinstatement at 100% additional premium

    """
  stdout = """
    Layer       Attachment           Limit       Aggregate  Reinstatements
    Layer 1  GBP 1,000,000   GBP 2,000,000       unlimited               3
    Layer 2  GBP 3,000,000   GBP 7,000,000  GBP 14,000,000               1
    Layer 3  GBP 9,000,000  GBP 10,000,000               ?               1

    Layer 3 is missing its aggregate
      line 4, column 1: "Aggregate" has no amount after it

    Overlap of GBP 1,000,000 between Layer 2 and Layer 3
      line 2, column 17: "xs" gives attachment GBP 3,000,000 for Layer 2
      line 2, column 17: "xs" gives limit GBP 7,000,000 for Layer 2
      line 3, column 18: "xs" gives attachment GBP 9,000,000 for Layer 3

    2 findings.

    """
  with_tool(() => { expect check(slip) == CommandResult { exit_code: 1, stdout } })
}

test "a slip with no headings may share terms, and a currency line among them" with scenarios {
  slip = """
    5m xs 5m
    10m xs 10m
    20m xs 25m

    ALL LAYERS
    Currency: EUR
    40m in the aggregate
    one free reinstatement, one reinstatement at 50%

    """
  stdout = """
    Layer             Attachment           Limit       Aggregate  Reinstatements
    Layer at 1:4   EUR 5,000,000   EUR 5,000,000  EUR 40,000,000               2
    Layer at 2:5  EUR 10,000,000  EUR 10,000,000  EUR 40,000,000               2
    Layer at 3:5  EUR 25,000,000  EUR 20,000,000  EUR 40,000,000               2

    Gap of EUR 5,000,000 between Layer at 2:5 and Layer at 3:5
      line 2, column 5: "xs" gives attachment EUR 10,000,000 for Layer at 2:5
      line 2, column 5: "xs" gives limit EUR 10,000,000 for Layer at 2:5
      line 3, column 5: "xs" gives attachment EUR 25,000,000 for Layer at 3:5

    1 finding.

    """
  with_tool(() => { expect check(slip) == CommandResult { exit_code: 1, stdout } })
}

test "two shared values for one term conflict in a layer that takes them" with scenarios {
  slip = """
    All layers: 2 reinstatements

    Layer 1: USD 5m xs USD 5m, USD 15m in the aggregate
    Reinstatements (all layers): 1

    Layer 2 reinstatements: 3
    Limit: USD 10m xs USD 10m
    Aggregate: USD 40m

    """
  stdout = """
    Layer        Attachment           Limit       Aggregate  Reinstatements
    Layer 1   USD 5,000,000   USD 5,000,000  USD 15,000,000               ?
    Layer 2  USD 10,000,000  USD 10,000,000  USD 40,000,000               3

    Layer 1 gives two values for its reinstatements
      line 1, column 15: "reinstatements" gives reinstatements 2
      line 4, column 1: "Reinstatements" gives reinstatements 1

    1 finding.

    """
  with_tool(() => { expect check(slip) == CommandResult { exit_code: 1, stdout } })
}

test "a tower whose layers take shared terms is clean" with scenarios {
  slip = """
    First Layer: $4m excess $1m
    Second Layer: $5m excess $5m, with 1 reinstatement
    Third Layer: $15m excess $10m, no reinstatements

    All layers: 2 reinstatements; $30m in the aggregate

    """
  stdout = """
    Layer             Attachment           Limit       Aggregate  Reinstatements
    First Layer    USD 1,000,000   USD 4,000,000  USD 30,000,000               2
    Second Layer   USD 5,000,000   USD 5,000,000  USD 30,000,000               1
    Third Layer   USD 10,000,000  USD 15,000,000  USD 30,000,000               0

    The tower stacks cleanly, and no term is missing.

    """
  with_tool(() => { expect check(slip) == CommandResult { stdout } })
}

test "with no headings, a count under a shared one is the layer's own" with scenarios {
  slip = """
    Reinstatements for all layers: 1 free
    2 reinstatements at 50%
    USD 5m xs USD 5m, USD 15m in the aggregate

    USD 10m xs USD 10m, USD 20m in the aggregate

    """
  stdout = """
    Layer             Attachment           Limit       Aggregate  Reinstatements
    Layer at 2:3   USD 5,000,000   USD 5,000,000  USD 15,000,000               2
    Layer at 5:9  USD 10,000,000  USD 10,000,000  USD 20,000,000               1

    The tower stacks cleanly, and no term is missing.

    """
  with_tool(() => { expect check(slip) == CommandResult { stdout } })
}
