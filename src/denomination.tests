// The currency that a layer has from its headings and its currency lines (rules 5 and 17).
import server/scenarios { CommandResult }
import ./helpers { check, contents, list_markers, pick, slip_of, values, with_tool }

table Code | spellings: List<Text> {
  usd      | ["USD", "US$", "$", "US Dollars", "U.S. Dollars", "United States Dollars (USD)"]
  cad      | ["CAD", "C$", "cad", "Canadian dollars", "CAD ($)"]
  eur      | ["EUR", "€", "Euros", "euro", "Euro (EUR)", "EUR."]
  gbp      | ["GBP", "£", "Sterling", "Pounds Sterling"]
  chf      | ["CHF", "Swiss francs"]
  jpy      | ["JPY", "¥", "Yen", "Japanese yen"]
}

fn Code.text(self) -> Text { @name.upper_ascii() }

data Line { code: Code, spelling: u8, form: u8 }

fn Line.text(self) -> Text {
  form = pick(["Currency: #\n", "CURRENCY:#\n", "  currency :\t# \r\n", "\nCurrency: #\n\n"], @form)
  form.replace("#", pick(@code.spellings, @spelling))
}

type Entry = line(Line) | bare | dollar_sign | named(Code)
type Entries = List<Entry> where it.size <= 4
type LayerNumber = Int where 0 <= it <= 3

// Layer 0 has a heading with no name, so it's a new layer each time.
data DrawnSection { layer: LayerNumber, heading: Code?, entries: Entries }

fn codes_of_lines(entries: [Entry]) -> List<Code> {
  entries.filter_map(entry => if entry is :line(line) { line.code } else { none })
}

// The currencies that count in `sections[at]`, by the rules in NOTES.md.
fn codes_given(top: [Entry], sections: [DrawnSection], at: Int) -> List<Code> {
  var by_lines = List<Code>(), by_headings = List<Code>(), latest: Code? = none
  for i, other in sections {
    if i != at and (other.layer == 0 or other.layer != sections[at].layer) { continue }

    by_lines += codes_of_lines(other.entries)
    if other.heading is some(code) {
      by_headings.push(code)
      if i <= at { latest = code }
    }
  }

  if not by_lines.is_empty() { return by_lines + by_headings }
  if latest is some(code) { [code] } else { codes_of_lines(top) }
}

fn with_lines(entries: [Entry]) -> Text {
  entries
    .map(entry => match entry {
      :line(line) => line.text()
      :bare => "limit 5k\n"
      :dollar_sign => "limit $5k\n"
      :named(code) => "limit {code.text()} 5k\n"
    })
    .join("")
}

// Each amount has its currency beside it, and is written unclearly if it could have two.
fn spelled_out(entries: [Entry], given: [Code]) -> Text {
  entries
    .map(entry => {
      codes: List<Code> = match entry {
        :line(_) => return ""
        :bare => copy given
        :dollar_sign if given.is_empty() => [:usd]
        :dollar_sign => given.map(code => if code is :cad { Code.cad } else { Code.usd })
        :named(code) => [code]
      }

      if codes.any(code => code != codes[0]) { return "limit 5.000.000\n" }
      "limit {codes.first()?.text() else ""} 5k\n"
    })
    .join("")
}

test "a currency line is as good as a currency beside each amount" (
  top: Entries,
  sections: List<DrawnSection>,
) {
  var lined = with_lines(top), plain = spelled_out(top, codes_of_lines(top))
  for at, section in sections {
    name = if section.layer == 0 { "Layer:" } else { "Layer {section.layer}" }
    currency = section.heading.map(code => " ({code.text()})") else ""
    lined.add("{name}{currency}\n{with_lines(section.entries)}")
    plain.add("{name}\n{spelled_out(section.entries, codes_given(top, sections, at))}")
  }

  expect values(lined) == values(plain)
}

test "an amount under a currency line is never used beside one in another currency" (
  line: Line,
  other: Code,
) {
  if other == line.code { return }

  for form in [
    "#Layer 1\nxs 5k\nLayer 2\nxs @ 7k",
    "Layer 1\nxs 5k\n#Layer 2\nxs @ 7k",
    "Layer 1\nxs 5k\nLayer 2 (@)\nxs 7k\nLayer 1\n#",
    "Layer 1 (@)\nxs @ 7k\nlimit 5k\n#",
    "xs @ 7k\n\nxs 5k\n#",
  ] {
    slip = form.replace("@", other.text()).replace("#", line.text())
    expect contents(slip).count(content => content is :value(_)) == 1
  }
}

test "a line that doesn't settle on one currency settles nothing" {
  name = each("Norwegian Kroner", "francs", "Jamaican dollars", "DEM", "EUR (USD)")
  expect values("Currency: {name}\nlimit 5k xs $5k aggregate EUR 5k").1
    == [:refused("", :malformed), :refused("", :malformed), :value(:money(500_000))]
}

const full_names: List<Text> = [
  "Canadian Dollars",
  "swiss francs",
  "Pounds Sterling",
  "U.S. Dollars",
  "Hong Kong dollar",
  "Thai Baht",
  "Dollars (CAD)",
  "Norwegian Kroner (NOK)",
  "Norwegian Kroner",
  "francs",
]

const other_names: List<Text> = [
  "Canadian",
  "SFr",
  "DEM",
  "₩",
  "MX$",
  "Brazilian Real (BRL)",
  "NGN (Naira)",
  "EUR - Euro",
  "Koruna, CZK",
]

// A layer in USD, and then one with amounts of each kind.
fn under(heading: Str) -> Text {
  "Layer 1: USD 5k xs USD 5k\n{heading}\n$10k xs 10k, aggregate 20k, limit US$10k"
}

test "a currency's name after a heading is the currency that it is on a currency line" {
  name = each(Code.all.flat_map(code => code.spellings) + full_names + other_names)
  expected = values(under("Layer 2\nCurrency: {name}"))
  expect expected != values(under("Layer 2")) or name.starts_with("U") or name == "$"
  for form in [" (#)", " ( # ):", " [#]", " (in #)", " - (#)", " (#) Property Excess"] {
    expect (form, values(under("Layer 2" + form.replace("#", name)))) == (form, expected)
  }
}

test "so is a full name that isn't in brackets" {
  name = each(full_names)
  expect values(under("Layer 2" + each(" - #", " in #:", ": #", " #").replace("#", name)))
    == values(under("Layer 2\nCurrency: {name}"))
}

test "other words after a heading give no currency" {
  words = each(
    "(Top)",
    "(ALL)",
    "(ALL RISKS)",
    "(Property)",
    "(Canadian business)",
    "(EUR equivalent)",
    "(Non-EUR)",
    "(EUR, GBP)",
    "(premium, EUR 5k)",
    "(Canadian\nDollars)",
    "- Canadian",
    "- Swiss francs excluded",
  )

  // The full stop keeps a last word such as "Canadian" from passing for the next amount's currency.
  expect values(under("Layer 2 {words}\n.")) == values(under("Layer 2"))
}

test "a marker before a currency line changes nothing" (line: Line) {
  plain = "Currency: {pick(line.code.spellings, line.spelling)}"
  expect values(under("Layer 2\n{each(list_markers + [""])}{plain}"))
    == values(under("Layer 2\n{plain}"))
}

// None is a currency's code in capitals.
const line_words: List<Text> = [
  "Ringgit", "Real", "as agreed", "for premiums", "(net)", "-", "ALL AMOUNTS", "EURO zone",
  "try it",
]

type LineWords = List<u8> where 1 <= it.size <= 3

fn in_words(drawn: LineWords) -> Text { drawn.map(each => pick(line_words, each)).join(" ") }

test "a currency line with just one code is in that currency" (drawn: LineWords, code: Code) {
  marker = each(list_markers + [""])
  for form in ["# @", "@ #", "# (@)", "@, # @"] {
    line = "{marker}Currency: " + form.replace("#", in_words(drawn)).replace("@", code.text())
    expect (line, values(under("Layer 2\n{line}")))
      == (line, values(under("Layer 2\nCurrency: {code.text()}")))
  }
}

test "under any other currency line, just the amounts with no currency or sign are refused" (
  drawn: LineWords,
  marker: u8,
) {
  line = "{pick(list_markers + [""], marker)}Currency: {in_words(drawn)}{each("", " EUR or GBP")}\n"
  for layout in [
    "#Layer 1\n@",
    "Layer 1\n#@",
    "Layer 1\n@#",
    "#@",
    "Layer 1 (CAD)\n#@",
    "Currency: CAD\nLayer 1\n#@",
    "Layer 1\nCurrency: CAD\n#@",
    "Layer 1\n@All layers:\n#",
  ] {
    amounts = "~ xs $5k, limit 5k dollars, aggregate EUR 5k, aggregate ~\n"
    slip = layout.replace("#", line).replace("@", amounts.replace("~", "5k"))
    unclear = layout.replace("#", "").replace("@", amounts.replace("~", "5 to 9k"))
    expect (slip, values(slip)) == (slip, values(unclear))
  }
}

expect values("Currency: " + each("to be agreed", "EUR or USD", "all") + "\nlimit 5k").1
  == [:refused("", :malformed)]

expect slip_of(
  "Layer 1\nlimit 5k.\nCurrency: " + each("EUR for premiums", "EUR 5m", "EUR Layer 2:")
).currency?.code == "EUR"

expect values(each("Layer 1 (EUR)", "Layer 1\nCurrency: EUR") + "\nlimit 5k")
  == values("Currency: Ringgit\nLayer 1 (EUR)\nlimit 5k")

expect values("Currency: EUR, 5k xs 7k") == values("EUR 5k xs EUR 7k")

test "no other line is a currency line" {
  line = each(
    "Currency:",
    "- Currency: ",
    "Currency EUR",
    "Premium currency: EUR",
    "Currency clause: EUR",
  )
  expect contents("Layer 1\nlimit 5k.\n{line}") == [:value(:money(500_000))]
  expect slip_of("Layer 1\nlimit 5k.\n{line}").currency is none
}

test "a layer in euros isn't stacked on one in dollars" {
  expect contents("Layer 1\nlimit USD 5 xs USD 5\nLayer 2 (EUR)\nxs 10k")
    == [:value(:money(500)), :value(:money(500)), :refused("10k", :other_currency)]
}

type Few = Int where 1 <= it <= 3

// `heading` and `own` are the currencies that the layer's heading and its amount name.
data Headed { layer: Few, heading: Code?, own: Code? }

test "a heading's currency is as good as one beside each amount" (sections: List<Headed>) {
  form = each(" (#)", " [#]", " - #", ": #", " in #", " #")
  var by_heading = "", by_amount = "", named = Map<Int, Code>()
  for section in sections {
    by_heading.add("Layer {section.layer}")
    if section.heading is some(code) {
      by_heading.add(form.replace("#", code.text()))
      named[section.layer] = code
    }

    by_heading.add("\nlimit {section.own?.text() else ""} 5k\n")
    currency = section.own else named.get(section.layer)
    by_amount.add("Layer {section.layer}\nlimit {currency?.text() else ""} 5k\n")
  }

  expect slip_of(by_heading).currency == slip_of(by_amount).currency
  expect contents(by_heading).map(content => content is :value(_))
    == contents(by_amount).map(content => content is :value(_))
}

test "a heading says which dollar a bare sign is" {
  expect slip_of("Layer 1 (CAD)\nlimit " + each("$5m", "5m dollars")).currency?.code == "CAD"
  expect slip_of(each("Layer 1 (CAD)\nlimit US$5m", "Layer 1 (EUR)\nlimit $5m")).currency?.code
    == "USD"
}

expect slip_of(
  each("Layer 1 Sterling Mutual", "Layer (EUR)\nLayer:", "Layer: EUR\nLayer:") + "\nlimit 5"
).currency is none

test "Canadian dollars in thousands aren't stacked on US dollars" {
  expect contents("Layer 1\nlimit USD 5\nLayer 2 (CAD)\nxs $1 thousand")
    == [:value(:money(500)), :refused("$1 thousand", :other_currency)]
}

// Whole slips, through main.

test "a currency line at the top isn't overlooked" with scenarios {
  slip = """
    Currency: EUR

    Layer 1
    Limit: 5m
    Retention: 5m
    Aggregate: 15m
    Reinstatements: 2

    Layer 2
    Limit: USD 10m
    Retention: USD 10m
    Aggregate: unlimited
    Reinstatements: 1

    """
  stdout = """
    Layer       Attachment          Limit       Aggregate  Reinstatements
    Layer 1  EUR 5,000,000  EUR 5,000,000  EUR 15,000,000               2
    Layer 2              ?              ?       unlimited               1

    Layer 2's attachment can't be used
      line 11, column 1: "Retention" is followed by "USD 10m", which isn't in the slip's main currency

    Layer 2's limit can't be used
      line 10, column 1: "Limit" is followed by "USD 10m", which isn't in the slip's main currency

    2 findings.

    """
  with_tool(() => { expect check(slip) == CommandResult { exit_code: 1, stdout } })
}

test "a layer's currency line counts wherever it stands" with scenarios {
  slip = """
    Currency: GBP

    Layer 1
    Limit: 2m
    Retention: 1m
    Aggregate: 4m
    Reinstatements: 1

    Layer 2
    Limit: 5m
    Retention: 3m
    Aggregate: unlimited
    Reinstatements: unlimited
    Currency: Euros

    """
  stdout = """
    Layer       Attachment          Limit      Aggregate  Reinstatements
    Layer 1  GBP 1,000,000  GBP 2,000,000  GBP 4,000,000               1
    Layer 2              ?              ?      unlimited       unlimited

    Layer 2's attachment can't be used
      line 11, column 1: "Retention" is followed by "3m", which isn't in the slip's main currency

    Layer 2's limit can't be used
      line 10, column 1: "Limit" is followed by "5m", which isn't in the slip's main currency

    2 findings.

    """
  with_tool(() => { expect check(slip) == CommandResult { exit_code: 1, stdout } })
}

test "a currency's name after a heading isn't stacked as US dollars" with scenarios {
  slip = """
    Layer 1: USD 5m xs USD 5m, USD 15m in the aggregate, 2 reinstatements

    Layer 2 (Canadian Dollars)
    $10m xs $10m, $20m in the aggregate, 1 reinstatement

    Layer 3 (Swiss Francs)
    20m xs 20m, unlimited aggregate, unlimited reinstatements

    """
  stdout = """
    Layer       Attachment          Limit       Aggregate  Reinstatements
    Layer 1  USD 5,000,000  USD 5,000,000  USD 15,000,000               2
    Layer 2              ?              ?               ?               1
    Layer 3              ?              ?       unlimited       unlimited

    Layer 2's attachment can't be used
      line 4, column 6: "xs" is followed by "$10m", which isn't in the slip's main currency

    Layer 2's limit can't be used
      line 4, column 6: "xs" follows "$10m", which isn't in the slip's main currency

    Layer 2's aggregate can't be used
      line 4, column 27: "aggregate" follows "$20m", which isn't in the slip's main currency

    Layer 3's attachment can't be used
      line 7, column 5: "xs" is followed by "20m", which isn't in the slip's main currency

    Layer 3's limit can't be used
      line 7, column 5: "xs" follows "20m", which isn't in the slip's main currency

    5 findings.

    """
  with_tool(() => { expect check(slip) == CommandResult { exit_code: 1, stdout } })
}

test "a currency line with a name that isn't known isn't ignored" with scenarios {
  slip = """
    Layer 1: USD 5m xs USD 5m, USD 15m in the aggregate, 2 reinstatements

    Layer 2
    - Currency: Brazilian Real (BRL)
    - Limit: 10m
    - Retention: 10m
    - Aggregate: unlimited
    - Reinstatements: 1

    Layer 3
    Currency: Malaysian Ringgit
    Limit: 20m
    Retention: USD 20m
    Aggregate: 40m
    Reinstatements: 1

    """
  stdout = """
    Layer        Attachment          Limit       Aggregate  Reinstatements
    Layer 1   USD 5,000,000  USD 5,000,000  USD 15,000,000               2
    Layer 2               ?              ?       unlimited               1
    Layer 3  USD 20,000,000              ?               ?               1

    Layer 2's attachment can't be used
      line 6, column 3: "Retention" is followed by "10m", which isn't in the slip's main currency

    Layer 2's limit can't be used
      line 5, column 3: "Limit" is followed by "10m", which isn't in the slip's main currency

    Layer 3's limit can't be used
      line 12, column 1: "Limit" is followed by "20m", which isn't one clear amount

    Layer 3's aggregate can't be used
      line 14, column 1: "Aggregate" is followed by "40m", which isn't one clear amount

    Gap of USD 10,000,000 between Layer 1 and Layer 3
      line 1, column 17: "xs" gives attachment USD 5,000,000 for Layer 1
      line 1, column 17: "xs" gives limit USD 5,000,000 for Layer 1
      line 13, column 1: "Retention" gives attachment USD 20,000,000 for Layer 3
      A layer whose attachment isn't known may belong here.

    5 findings.

    """
  with_tool(() => { expect check(slip) == CommandResult { exit_code: 1, stdout } })
}

test "\"ALL\" and \"Top\" are English, except as the code of an amount" with scenarios {
  slip = """
    Currency: ALL AMOUNTS IN EUR

    Layer 1 (All)
    Limit: 5m all risks
    Retention: 5m
    Aggregate: 15m in all
    Reinstatements: 2

    Layer 2 (Top)
    Limit: 10m
    Retention: 10m
    Aggregate: ALL 2,000m
    Reinstatements: 1

    """
  stdout = """
    Layer        Attachment           Limit       Aggregate  Reinstatements
    Layer 1   EUR 5,000,000   EUR 5,000,000  EUR 15,000,000               2
    Layer 2  EUR 10,000,000  EUR 10,000,000               ?               1

    Layer 2's aggregate can't be used
      line 12, column 1: "Aggregate" is followed by "ALL 2,000m", which isn't in the slip's main currency

    1 finding.

    """
  with_tool(() => { expect check(slip) == CommandResult { exit_code: 1, stdout } })
}
