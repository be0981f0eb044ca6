import ./helpers { contents, pick, slip_of }

test "a heading and a statement cite the slip's own words" {
  heading = Citation { phrase: "2nd Layer", position: Position { line: 1, column: 3 } }
  citation = Citation { phrase: "Annual limit", position: Position { line: 2, column: 1 } }
  expect slip_of("  2nd  Layer\nAnnual\n limit for this layer: £5").items == [
    :heading(heading, true),
    :statement(Statement {
      term: :aggregate,
      content: :value(:money(500)),
      citation,
      paragraph: 0,
    }),
  ]
}

test "an amount belongs to the nearest phrase before it" {
  expect contents("retention limit 5 xs 7") == [:nothing, :value(:money(500)), :value(:money(700))]
  expect contents("limit: sub-limit USD 1m") == [:nothing]
}

test "an amount with no currency is in the slip's" {
  expect contents("limit 5k xs JPY 7") == [:value(:money(5000)), :value(:money(7))]
  expect slip_of("limit 5k").currency is none
}

test "the rarer currency is refused, and in a tie, the later" {
  expect contents("limit EUR 1 xs USD 2 aggregate $3")
    == [:refused("EUR 1", :other_currency), :value(:money(200)), :value(:money(300))]
  expect contents("limit EUR 1 xs USD 2")
    == [:value(:money(100)), :refused("USD 2", :other_currency)]
}

test "an amount that can't be held exactly is refused" {
  expect contents("limit $1.005 xs $99,999 trillion aggregate $2,5m") == [
    :refused("$1.005", :too_precise),
    :refused("$99,999 trillion", :too_large),
    :refused("$2,5m", :malformed),
  ]
}

test "blank lines divide paragraphs" {
  items = slip_of("limit\nxs\r\n \r\ntime limit aggregate").items
  expect items.filter_map(item => if item is :statement(found) { found.paragraph } else { none })
    == [0, 0, 1]
}

test "a word that's part of a phrase isn't also a heading's ordinal" {
  list = phrases.parse("limit: top\nlimit: nd\nlayer: layer")
  expect read_slip(each("Top layer: 5", "12nd layer"), list).items is [:statement(_)]
}

// # stands for a number.
const name_forms: List<Text> = [
  "Layer #",
  "Layer#",
  "Layer No. #",
  "Layer #a",
  "Layer #b",
  "Layer #.1",
  "#th Layer",
  "Excess Layer #",
  "First Layer",
  "Top excess of loss layer",
  "Layer B",
  "Layer IV",
  "Layer Two",
  "Étage #",
]

// @ stands for a name.
const naming_forms: List<Text> = [
  " @",
  " @:",
  " (@)",
  " (@):",
  ": @",
  " for @",
  " for @:",
  " for the @ is",
  " in @ -",
  " (for @)",
  " for @ for 2027:",
  " (2027) @",
  " for the year 2027 in the @ (@)",
]

const term_phrases: List<Text> = ["Retention", "Limit", "Annual\naggregate", "Reinstatements"]

// Some look like a year, or like more of a name.
const values: List<Text> = [
  "USD 5m", "$5m", "A$5m", "5 million", "500,000", "500", "5m EUR", "2000", "1", "two", "nil",
  "unlimited", "1.5", "5.000.000", "\n  USD 5m", "\n  7", "to be agreed", "",
]

const with_french: List<Phrase> = phrases.parse(phrases.built_in_list + "\nlayer: étage")

data DrawnName { form: u8, number: u16 }

fn DrawnName.text(self) -> Text { pick(name_forms, @form).replace("#", "{@number}") }

// What each term gives, and the heading that it's under.
fn terms_by_heading(text: Str) -> List<(Text, Content)> {
  var heading = "", terms = List<(Text, Content)>()
  for item in read_slip(text, with_french).items {
    match item {
      :heading(citation, _) => heading = citation.phrase
      :statement(statement) => terms.push((heading, statement.content))
    }
  }

  terms
}

test "a layer's own name changes nothing that's read" (own: DrawnName, phrase: u8, value: u8) {
  name = own.text()
  naming = each(naming_forms).replace("@", each(name, unicode.upper(name), unicode.lower(name)))
  (before, after) = ("{name}\n{pick(term_phrases, phrase)}", " {pick(values, value)}\nxs 9k")
  expect terms_by_heading(before + naming + after) == terms_by_heading(before + after)
}

test "a term that names another layer has no value" (other: DrawnName, phrase: u8, value: u8) {
  heading = each("", "Layer\n", "Layer 1c\n", "Second Layer\n")
  naming = each(naming_forms).replace("@", other.text())
  slip = "{heading}{pick(term_phrases, phrase)}{naming} {pick(values, value)}"
  expect terms_by_heading(slip).map(((_, content)) => content) == [:nothing]
}

test "a name that runs onto a later line isn't a value" (number: u16, phrase: u8, value: u8) {
  naming = each("\nLayer #", " for\nLayer #", "\n(Layer #)", " for Layer\n# USD 5m")
    .replace("#", "{number}")
  slip = "Layer {number}\n{pick(term_phrases, phrase)}{naming} {pick(values, value)}"
  expect terms_by_heading(slip).map(((_, content)) => content) == [:nothing]
}

// What a limit gives, under the heading.
fn limit_under(heading: Str, wording: Str) -> Content { contents("{heading}\nLimit {wording}")[0] }

test "a figure after the word isn't a layer's label" {
  heading = each("Layer 1", "Layer 5", "Layer A", "Layer")
  figure = each(
    "5 million",
    "5m",
    "5b",
    "1.5 bn",
    "5,000",
    "5 000",
    "5'000",
    "5-10m",
    "A$5m",
    "100% USD 5m",
    "\n5 USD",
    "\n5 USD\n2. Premium",
  )
  expect limit_under(heading, "for this layer {figure}") == limit_under(heading, figure)
  expect limit_under(heading, figure) != :nothing
}

test "a name is all of its heading's words" {
  expect limit_under(
    "Layer 1",
    "for " + each("First Layer", "Layer 10", "Layer 1a", "Layer 1.1", "Excess Layer 1") + " is 5k",
  ) == :nothing
  expect limit_under("Layer 2b", "for this  layer\u{a0}2B is 5k") == :value(:money(500_000))
  expect limit_under("Excess Layer", "for the excess layer: 5k") == :value(:money(500_000))
}

test "a label that follows an ordinal in the heading isn't a value" {
  expect limit_under("Working Layer 1", each("for Working Layer 1 is 5k", "for Working Layer: 5k"))
    == :value(:money(500_000))
  expect limit_under("Working Layer 1", "for Working Layer 2 is 5k") == :nothing
  expect limit_under("Working Layer", "for Working Layer 2") == :value(:money(200))
}

test "a name after the value changes nothing" {
  expect limit_under("Layer 1", each("5 for Layer 2", "5 Layer 1: 7", "5 for Layer 1 is 7"))
    == :value(:money(500))
  expect limit_under("Layer 1", each("applies to Layer 1: 5k", "\n\nfor Layer 1: 5k")) == :nothing
}

test "another layer's name that's a heading stays one" {
  expect terms_by_heading("Layer 1\nLimit for Layer 2: 5k xs 1\nAggregate for Layer 2: 2") == [
    ("Layer 1", :nothing),
    ("Layer 2", :value(:money(500_000))),
    ("Layer 2", :value(:money(100))),
    ("Layer 2", :value(:money(200))),
  ]
  expect slip_of("Layer: limit: Layer: 5k").items is [_, _, :heading(_, false)]
}

test "a layer in euros isn't stacked on one in dollars" {
  expect contents("Layer 1\nlimit USD 5 xs USD 5\nLayer 2 (EUR)\nxs 10k")
    == [:value(:money(500)), :value(:money(500)), :refused("10k", :other_currency)]
}

type Code = usd | cad | eur | jpy
type Few = Int where 1 <= it <= 3

// `heading` and `own` are the currencies that the layer's heading and its amount name.
data Priced { layer: Few, heading: Code?, own: Code? }

fn Code.text(self) -> Text { @name.upper_ascii() }

test "a heading's currency is as good as one beside each amount" (sections: List<Priced>) {
  form = each(" (#)", " [#]", " - #", ": #", " in #", " #")
  var by_heading = "", by_amount = "", named = Map<Int, Code>()
  for section in sections {
    by_heading.add("Layer {section.layer}")
    if section.heading is some(code) {
      by_heading.add(form.replace("#", code.text()))
      named[section.layer] = code
    }

    by_heading.add("\nlimit {section.own?.text() else ""} 5k\n")
    currency = section.own else named.get(section.layer)
    by_amount.add("Layer {section.layer}\nlimit {currency?.text() else ""} 5k\n")
  }

  expect slip_of(by_heading).currency == slip_of(by_amount).currency
  expect contents(by_heading).map(content => content is :value(_))
    == contents(by_amount).map(content => content is :value(_))
}

test "a heading says which dollar a bare sign is" {
  expect slip_of("Layer 1 (CAD)\nlimit " + each("$5m", "5m dollars")).currency?.code == "CAD"
  expect slip_of(each("Layer 1 (CAD)\nlimit US$5m", "Layer 1 (EUR)\nlimit $5m")).currency?.code
    == "USD"
}

expect slip_of(
  each("Layer 1 Sterling Mutual", "Layer (EUR)\nLayer:", "Layer: EUR\nLayer:") + "\nlimit 5"
).currency is none

test "Canadian dollars in thousands aren't stacked on US dollars" {
  expect contents("Layer 1\nlimit USD 5\nLayer 2 (CAD)\nxs $1 thousand")
    == [:value(:money(500)), :refused("$1 thousand", :other_currency)]
}
