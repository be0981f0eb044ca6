import ./helpers { pick, report_on, slip_of }
import ./phrases

// The report, less the line that each phrase is cited on.
fn unplaced_report(text: Str) -> List<Text> {
  report_on(text).lines().map(line => "{line.cut_text(", column").1 else line}")
}

// Each layer's reinstatements.
fn counts_in(text: Str) -> Text {
  layers_of(slip_of(text)).layers
    .map(layer => if layer.value_of(:reinstatements) is some(:count(count)) {
      "{count}"
    } else {
      "?"
    })
    .join(" ")
}

// What a layer says of its aggregate, and whether that keeps it from taking a shared one.
table Own | text: Str                             | blocks: Bool {
  silent  | ""                                    | false
  prose   | "The aggregate applies.\n"            | false
  ignored | "Aggregate deductible: 1k\n"          | false
  after   | "Aggregate: 7k\n"                     | true
  before  | "7k in the aggregate\n"               | true
  refused | "7 to 9k aggregate\n"                 | true
  foreign | "Aggregate JPY 7k\n"                  | true
  label   | "Aggregate: to be agreed\n"           | true
  dated   | "Aggregate for 2027 each loss: TBA\n" | true
}

const currencies: List<Text> = ["", "", " (EUR)", " (CAD)", "\nCurrency: GBP", "\nCurrency: francs"]

const shared_terms: List<Text> = [
  "Aggregate: 9k",
  "9,000 in the aggregate",
  "EUR 9k aggregate",
  "$9k aggregate",
  "Aggregate 8k",
  "Aggregate unlimited",
  "9.000.000 USD aggregate",
  "Aggregate 9.005",
  "Aggregate: to be agreed",
]

data Drawn { own: Own, currency: u8 }
type Tower = List<Drawn> where 1 <= it.size <= 4
type Terms = List<u8> where it.size <= 3

test "a layer that takes a shared term reads as if the term stood in it" (
  tower: Tower,
  terms: Terms,
  at: u8,
) {
  block = terms.map(term => "{pick(shared_terms, term)};\n").join("")
  var shared = List<Text>(), copied = ""
  for i, layer in tower {
    text = "Layer {i}{pick(currencies, layer.currency)}\n1k xs {i + 1}k;\n{layer.own.text}"
    shared.push(text)
    copied.add(if layer.own.blocks { text } else { text + block })
  }

  shared.insert(at % (tower.size + 1), each("All layers:\n", "  EACH LAYER\n\n") + block)

  // The stray terms settle the slip's currency, since in a tie it matters where a term stands.
  top = "xs {each("USD", "EUR")} 1k;\n".repeat(21)
  expect unplaced_report(top + shared.join("")) == unplaced_report(top + copied)
}

test "a shared amount counts towards the slip's currency once for each layer that takes it" {
  tower = "Layer 1\nUSD 1k xs USD 1k\nLayer 2\nLayer 3\n"
  expect slip_of(tower + "All layers: EUR 9k aggregate").currency?.code == "EUR"
  expect slip_of(tower + "All layers: EUR 9k limit").currency?.code == "USD"
}

test "shared terms never change what a layer has of its own" (tower: Tower, terms: Terms) {
  own = tower
    .map(layer => "Layer:\nUSD 1k xs USD 1k; limit USD 1k; xs USD 1k;\n{layer.own.text}")
    .join("")
  block = terms.map(term => "{pick(shared_terms, term)};\n").join("")
  alone = layers_of(slip_of(own)).layers
  for i, layer in layers_of(slip_of("{own}All layers: 2k xs 2k;\n{block}")).layers {
    if tower[i].own.blocks { expect layer == alone[i] }
  }
}

test "a shared term is cited where it stands" {
  expect report_on("Layer 1\n\nAll layers: 1.5 reinstatements").contains(
    "Layer 1's reinstatements can't be used\n  line 3, column 17: \"reinstatements\" follows"
  )
}

test "terms are shared up to the next layer's heading" {
  expect counts_in("All layers: 1 reinstatement\nLayer 1\nLayer 2\n2 reinstatements") == "1 2"
  expect counts_in("Layer 1\nLayer 2\nAll layers\n\nTerms.\n\n1 reinstatement") == "1 1"
  expect counts_in("Layer 1\nAll layers:\nLayer 2\n1 reinstatement") == "? 1"
  expect counts_in("Layer 1\nLayer 2\nAll layers:\nReinstatements for Layer 2 are 1") == "? ?"
}

test "with no headings, terms are shared up to a blank line" {
  expect counts_in("1k xs 1k\nAll layers: 1 reinstatement\n\n2k xs 2k, 2 reinstatements\n4k xs 4k")
    == "1 2 1"
  expect counts_in("1k xs 1k\n2k xs 2k\nAll layers:\n\n1 reinstatement") == "? 1"
  expect counts_in("All layers: 1k xs 1k") == ""
}

test "the phrase is a heading only at a line's start, with a colon or nothing after it" {
  line = each("For all layers:", "All layers are alike", "All layers.", "Terms. Each layer:")
  expect counts_in("Layer 1\nLayer 2\n{line}\n1 reinstatement") == "? 1"
}

expect counts_in("Layer 1\n1 reinstatement at 100% each\nLayer 2\n2 reinstatements") == "1 2"

test "a currency line among shared terms counts as one at the top" {
  tower = "Layer 1\n1k xs 1k\nLayer 2 (GBP)\n2k xs 2k\nLayer 3\n4k xs 4k\n"
  expect unplaced_report(tower + "All layers\nCurrency: EUR\n9k aggregate")
    == unplaced_report("Currency: EUR\n{tower}All layers\n9k aggregate")
}

test "a shared term that no layer takes is passed over" {
  layer = "Layer 1: USD 1k xs 1k, 2k aggregate, 1 reinstatement\n"
  expect unplaced_report("All layers: EUR 5k xs EUR 5k, 1.5 reinstatements\n{layer}")
    == unplaced_report(layer)
}

test "only a label keeps a layer from taking a term that it has no value for" {
  shared = "All layers: 5k xs 7k\nLayer 1\n"
  for own in [
    "Limit 9k in the aggregate",
    "Losses xs: 1k to be notified",
    "Limit for Layer 2 is 1k",
  ] {
    expect report_on(shared + own).contains("Layer 1       7,000  5,000")
  }

  for own in ["Limit: 9k in the aggregate", "Limit (Layer 1): TBA", "Limit :\nTBA"] {
    expect report_on(shared + own).contains("Layer 1 is missing its limit")
  }
}

// @ stands for the name, in each place where a term may give its layer's own.
const named_terms: List<Text> = [
  "Aggregate for @: 9k",
  "Aggregate (@) 9k",
  "Aggregate for @ for 2027: to be agreed",
  "Aggregate 2k for @ part of 9k",
  "Aggregate 2k p/o @ 9k",
  "9k for @ in the aggregate",
  "9k in the aggregate for @",
  "9k (@) aggregate",
  "Limit for @: 9k in the aggregate",
  "Limit for @: 9k and in the aggregate",
  "Reinstatements in @: 1.5",
  "2 reinstatements for @",
  "one reinstatement (@) at 100% and one at 50%",
]

test "where a term could give its layer's name, the phrase shares it" {
  (term, all) = (each(named_terms), each("all layers", "EACH  LAYER"))
  row = "{term.replace("@", all)};\n"
  (one, two) = (term.replace("@", "Layer 1"), term.replace("@", "Layer 2"))
  expected = table_on("Layer 1\n{one};\nxs 1k\nLayer 2\n{two};\nxs 2k")
  expect table_on("{row}Layer 1\nxs 1k\nLayer 2\nxs 2k") == expected
  expect table_on("Layer 1\n{row}xs 1k\nLayer 2\nxs 2k") == expected
  expect table_on("Layer 1\nxs 1k\nLayer 2\n{row}xs 2k") == expected
}

// The table of layers, and the first line of each finding.
fn table_on(text: Str) -> List<Text> {
  report_on(text).lines().filter(line => not line.starts_with("  ")).map(line => "{line}")
}

test "the phrase shares one term alone" {
  expected = table_on("Layer 1\n5k xs 7k, 1 reinstatement\nLayer 2\nlimit 5k")
  limit = each("Limit for all layers 5k", "5k for each layer")
  expect table_on("Layer 1\n{limit} xs 7k, 1 reinstatement\nLayer 2") == expected
}

test "anywhere else, the phrase shares nothing" {
  term = each(
    "Reinstatements: 1 for all layers",
    "1 reinstatement\nfor each layer",
    "For all layers, 1 reinstatement",
  )
  expect counts_in("Layer 1\nLayer 2\n{term}") == "? 1"
}

test "an ignored phrase keeps its amount, whatever name it gives" {
  name = each("all layers", "Layer 1")
  expect table_on("Layer 1\nSub-limit for {name}: 1k in the aggregate") == table_on("Layer 1")
}

expect counts_in("1k xs 1k\nReinstatements for all layers: 1\n2k xs 2k, 2 reinstatements") == "1 2"

expect counts_in("All layers: 1 reinstatement\nLayer 1\nTwo (2) reinstatements") == "2"

// Values before their phrases. Some are read where a term may begin, and some never are.
fn own_wordings(term: Term) -> List<Text> {
  match term {
    :attachment => ["USD 3k (EUR 2k) retention", "nil retention", "3k excess", "500 deductible"]
    :limit => [
      "USD 3k limit",
      "3000 limit",
      "SFr 3k limit",
      "MX$3k limit",
      "3k for Layer 1 limit",
      "3k limit 4k in the aggregate",
      "3000 xs 4k",
      "3k\nin excess of 4k",
    ]
    :aggregate => [
      "three million dollars aggregate",
      "unlimited aggregate",
      "3k aggregate\n4k xs 4k",
      "30000 in the aggregate",
      "3k each loss,\nin the aggregate",
    ]
    :reinstatements => [
      "3 reinstatements",
      "two (2) full reinstatements",
      "no reinstatement",
      "1 to 3 reinstatements",
      "3 free reinstatements",
      "3 (2027) reinstatements",
      "3\nreinstatements",
      "2 (two) reinstatements",
      "thirteen (13) reinstatements",
      "3 reinstatements USD 3k sub-limit USD 4k",
    ]
  }
}

const leads: List<Text> = [
  "",
  "- ",
  "Up to ",
  "There shall be ",
  "Maximum: ",
  "Terms. ",
  "+ ",
  "1.2.3. ",
  "Premium 1k, ",
  "Sub-limit 1k. ",
  "Cover for this layer: ",
  "As for Layer 2 but ",
  "Terms (",
]

fn values_in(text: Str) -> List<statements.Value?> {
  layer = layers_of(slip_of(text)).layers[0]
  Term.all.map(term => layer.value_of(term))
}

test "a layer never takes a shared term if its own value is before the phrase" {
  term = each(Term.all)
  for own in own_wordings(term) {
    for lead in leads {
      slip = "Layer 1\n{lead}{own}\n"
      shared = values_in("{slip}All layers: 9k xs 9k, 9k aggregate, 9 reinstatements")
      expect (slip, shared[Int(term)]) == (slip, values_in(slip)[Int(term)])
    }
  }
}

test "a number that isn't the layer's own value keeps no shared term out" {
  line = each(
    "Sub-limit: 1k in the aggregate",
    "Sub-limit 1k retention",
    "Sub-limit 1k xs",
    "The 2027 reinstatements and the 2027-28 aggregate are as below",
    "(3) Reinstatements\n4. Limit\n(i) Retention",
    "7.1 Reinstatements\nClause 7 Aggregate",
    "As for Layer 2 reinstatements and the Layer 2b aggregate",
    "As for Layer Two reinstatements, or layer No. 3 reinstatements",
    "As for Layers 1, 2 and 3 reinstatements, or Layers 1-3 reinstatements",
    "Up to 3 reinstatements for Layer 2",
    "Up to 3 for all layers reinstatements",
    "Sums of 1k excess of 2k are to be notified",
    "Sums over the 1k retention are to be notified",
    "Premium 1k\nAggregate as below",
    "Premium 1k\n\naggregate as below",
    "At 100% reinstatement is automatic, and only one retention applies",
  )
  shared = "All layers: 9k xs 9k, 9k aggregate, 9 reinstatements\nLayer 1\n"
  expect values_in(shared + line) == values_in(shared)
}

test "a term whose value isn't read is missing, and leaves the next line alone" {
  expect table_on("Layer 1\nUp to 9k aggregate\n5k xs 7k") == table_on("Layer 1\n5k xs 7k")
  expect report_on("Layer 1\n5000 xs 7k\nAll layers: 9k limit") == report_on("Layer 1\nxs 7k")
}

test "a line's end never joins a layer's own count to a shared one" {
  own = each("2 reinstatements", "2 reinstatements at 50%", "Reinstatements: 2 free")
  for shared in ["1 free reinstatement for all layers", "Reinstatements for all layers: 1"] {
    expect counts_in("Layer 1\n{own}\n{shared}\nLayer 2") == "2 1"
    expect counts_in("Layer 1\n{shared}\n{own}\nLayer 2") == "2 1"
  }
}

test "shared counts on separate lines are added up" {
  shared = each(
    "All layers:\n1 free reinstatement\n1 free reinstatement",
    "Reinstatements for all layers: 1 free\n1 at 50%",
    "Reinstatements for all layers:\n- 1 free reinstatement\n- 1 reinstatement at 50%",
    "1 free reinstatement for all layers\n1 reinstatement for all layers at 50%",
  )
  expect counts_in("Layer 1\nLayer 2\n{shared}") == "2 2"
}

test "with headings or without, no line's end or stop joins an own count to a shared one" {
  (first, second) = each(("Layer 1", "Layer 2"), ("5k xs 5k", "\n10k xs 10k"))
  stop = each("\n", "\n- ", ".\n", ";\n", "; and\n", ";\nand ")
  own = "2 reinstatements at 50%"
  for shared in [
    "1 free reinstatement for all layers",
    "Reinstatements for all layers: 1 free",
    "Reinstatements for all layers: 1",
  ] {
    expect counts_in("{first}\n{own}{stop}{shared}\n{second}") == "2 1"
    expect counts_in("{first}\n{shared}{stop}{own}\n{second}") == "2 1"
  }
}

test "shared counts on lines that end with a stop are added up" {
  shared = each(
    "All layers:\n1 free reinstatement.\n1 free reinstatement.",
    "Reinstatements for all layers: 1 free; and\n1 at 50%.",
    "Reinstatements for all layers:\n(a) 1 free reinstatement;\n(b) 1 reinstatement at 50%.",
  )
  expect counts_in("{shared}\n" + each("Layer 1\nLayer 2", "\n5k xs 5k\n10k xs 10k")) == "2 2"
}

expect counts_in("Reinstatements for all layers: 1 free.\n1 reinstatement at 50%.\nLayer 1") == "2"

const all_terms = "All layers: 9k xs 9k, 9k aggregate, 9 reinstatements\n"

// Words that give no value, and don't end a sentence.
const fillers: List<Text> = [
  " will be",
  " (USD)",
  "(s)",
  " of cover",
  " each loss",
  ",",
  " at 100%",
  " of 12.5 per cent",
  " at 33 1/3%",
  " in the year",
  " during 2027",
  " for 2027/28",
  " under Layer 1",
  " as in Layer No. 2b,",
  " as in the 2nd Layer,",
  " as for Layers 2, 3 and 4 but",
  " as ......",
]

type Fillers = List<u8> where it.size <= 3

const term_phrases: List<Text> = ["Retention", "The limit", "Annual\naggregate", "Reinstatement"]

// A term's phrase in Layer 1, and some words after it that its search for a value can't pass.
fn worded(term: Term, drawn: Fillers) -> Text {
  // "Layer 1(s)" would be another layer's name.
  words = drawn.map(each => pick(fillers, each)).join("").replace("Layer 1(s)", "Layer 1 term(s)")
  "Layer 1\n{term_phrases[Int(term)]} hereunder{words}"
}

test "a colon or digits after a layer's own phrase keep the shared term out" (drawn: Fillers) {
  term = each(Term.all)
  for end in [
    ": to be agreed",
    " for Layer 1: TBA",
    " is 3",
    " is USD 3k",
    " is SFr 2000",
    " is 2000 euros",
    " is 2000k",
    " is $.5m",
    " is 3 100%",
    " is 3k. Premium",
    " is 3k attaching at 4k",
    " is 3k, 4k sub-limit",
  ] {
    slip = worded(term, drawn) + end
    expect (slip, values_in(all_terms + slip)[Int(term)]) == (slip, values_in(slip)[Int(term)])
  }
}

expect counts_in("{all_terms}Layer 1\nReinstatements hereunder under Layer 1(s): 3") == "9 9"

test "nothing else after a layer's phrase keeps the shared term out" (drawn: Fillers) {
  term = each(Term.all)
  shared = values_in(all_terms + "Layer 1")[Int(term)]
  for end in [
    "",
    " applies. Premium: 3k",
    " applies\nPremium: 3k",
    " applies, sub-limit: 3k",
    " applies, 3k sub-limit",
    " has a USD 3k (EUR 2k) sub-limit",
    " applies, Layer 2: TBA",
    " applies, and losses xs 3k are to be notified",
    " applies, and losses over USD 3k are to be notified",
    " must be reported within 30 days",
  ] {
    slip = worded(term, drawn) + end
    expect (slip, values_in(all_terms + slip)[Int(term)]) == (slip, shared)
  }
}

test "another term's value keeps no shared term out, even if it isn't read" {
  other =
    each("3k in the aggregate", "2 reinstatements", "up to 3 reinstatements", "a 3k retention")
  expect values_in("{all_terms}Layer 1\nLimit as below, {other}")[Int(Term.limit)] is not none
  limit = each("3k", "3000")
  expect values_in("{all_terms}Layer 1\nAggregate as below, {limit} xs 4k")[Int(Term.aggregate)]
    is not none
}

test "an amount that may be the limit too keeps a shared limit out" {
  aggregate = each(" and in the aggregate", "\nin the aggregate")
  expect values_in("{all_terms}Layer 1\nThe limit will be 3k{aggregate}")[Int(Term.limit)] is none
}

test "a layer's number keeps nothing out, whatever the list calls a layer" {
  own = phrases.parse("layer: tranche\nall: all\nlimit: limit")
  slip = statements.read_slip("All: 9k limit\nTranche 1\nLimit as in tranche 2", own)
  expect layers_of(slip).layers[0].value_of(:limit) is not none
}

test "no layer takes a shared total that its priced counts exceed" {
  shared = each(
    "All layers:\nNo reinstatement.\n1 reinstatement at 100%.",
    "Reinstatements for all layers: 1, 2 reinstatements at 50%",
    "Reinstatements for all layers:\n1\n2 reinstatements at 50%",
  )
  expect counts_in("{shared}\nLayer 1\nLayer 2: 3 reinstatements") == "? 3"
  expect counts_in("Layer 1\nLayer 2: 3 reinstatements\n\n{shared}") == "? 3"
  expect counts_in("{shared}\n\n5k xs 5k\n10k xs 10k, 3 reinstatements") == "? 3"
}
