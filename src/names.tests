// Layers' names inside terms (rule 8). reading.tests has years alone.
import unicode
import server/scenarios { CommandResult }
import ./helpers { check, contents, pick, slip_of, with_tool }
import ./phrases { Phrase }
import ./statements { Content }

// # stands for a number.
const name_forms: List<Text> = [
  "Layer #",
  "Layer#",
  "Layer No. #",
  "Layer #a",
  "Layer #b",
  "Layer #.1",
  "#th Layer",
  "Excess Layer #",
  "First Layer",
  "Top excess of loss layer",
  "Layer B",
  "Layer IV",
  "Layer Two",
  "Étage #",
]

// @ stands for a name.
const naming_forms: List<Text> = [
  " @",
  " @:",
  " (@)",
  " (@):",
  ": @",
  " for @",
  " for @:",
  " for the @ is",
  " in @ -",
  " (for @)",
  " for @ for 2027:",
  " (2027) @",
  " for the year 2027 in the @ (@)",
]

const term_phrases: List<Text> = ["Retention", "Limit", "Annual\naggregate", "Reinstatements"]

// Some look like a year, or like more of a name.
const drawn_values: List<Text> = [
  "USD 5m", "$5m", "A$5m", "5 million", "500,000", "500", "5m EUR", "2000", "1", "two", "nil",
  "unlimited", "1.5", "5.000.000", "\n  USD 5m", "\n  7", "to be agreed", "",
]

const with_french: List<Phrase> = phrases.parse(phrases.built_in_list + "\nlayer: étage")

data DrawnName { form: u8, number: u16 }

fn DrawnName.text(self) -> Text { pick(name_forms, @form).replace("#", "{@number}") }

// What each term gives, and the heading that it's under.
fn terms_by_heading(text: Str) -> List<(Text, Content)> {
  var heading = "", terms = List<(Text, Content)>()
  for item in statements.read_slip(text, with_french).items {
    match item {
      :heading(citation, _) => heading = citation.phrase
      :statement(statement) => terms.push((heading, statement.content))
    }
  }

  terms
}

test "a layer's own name changes nothing that's read" (own: DrawnName, phrase: u8, value: u8) {
  name = own.text()
  naming = each(naming_forms).replace("@", each(name, unicode.upper(name), unicode.lower(name)))
  (before, after) = ("{name}\n{pick(term_phrases, phrase)}", " {pick(drawn_values, value)}\nxs 9k")
  expect terms_by_heading(before + naming + after) == terms_by_heading(before + after)
}

test "a term that names another layer has no value" (other: DrawnName, phrase: u8, value: u8) {
  heading = each("", "Layer\n", "Layer 1c\n", "Second Layer\n")
  naming = each(naming_forms).replace("@", other.text())
  slip = "{heading}{pick(term_phrases, phrase)}{naming} {pick(drawn_values, value)}"
  expect terms_by_heading(slip).map(((_, content)) => content) == [:nothing]
}

test "a name that runs onto a later line isn't a value" (number: u16, phrase: u8, value: u8) {
  naming = each("\nLayer #", " for\nLayer #", "\n(Layer #)", " for Layer\n# USD 5m")
    .replace("#", "{number}")
  slip = "Layer {number}\n{pick(term_phrases, phrase)}{naming} {pick(drawn_values, value)}"
  expect terms_by_heading(slip).map(((_, content)) => content) == [:nothing]
}

// What a limit gives, under the heading.
fn limit_under(heading: Str, wording: Str) -> Content { contents("{heading}\nLimit {wording}")[0] }

test "a figure after the word isn't a layer's label" {
  heading = each("Layer 1", "Layer 5", "Layer A", "Layer")
  figure = each(
    "5 million",
    "5m",
    "5b",
    "1.5 bn",
    "5,000",
    "5 000",
    "5'000",
    "5-10m",
    "A$5m",
    "100% USD 5m",
    "\n5 USD",
    "\n5 USD\n2. Premium",
  )
  expect limit_under(heading, "for this layer {figure}") == limit_under(heading, figure)
  expect limit_under(heading, figure) != :nothing
}

test "a name is all of its heading's words" {
  expect limit_under(
    "Layer 1",
    "for " + each("First Layer", "Layer 10", "Layer 1a", "Layer 1.1", "Excess Layer 1") + " is 5k",
  ) == :nothing
  expect limit_under("Layer 2b", "for this  layer\u{a0}2B is 5k") == :value(:money(500_000))
  expect limit_under("Excess Layer", "for the excess layer: 5k") == :value(:money(500_000))
}

test "a label that follows an ordinal in the heading isn't a value" {
  expect limit_under("Working Layer 1", each("for Working Layer 1 is 5k", "for Working Layer: 5k"))
    == :value(:money(500_000))
  expect limit_under("Working Layer 1", "for Working Layer 2 is 5k") == :nothing
  expect limit_under("Working Layer", "for Working Layer 2") == :value(:money(200))
}

test "a name after the value changes nothing" {
  expect limit_under("Layer 1", each("5 for Layer 2", "5 Layer 1: 7", "5 for Layer 1 is 7"))
    == :value(:money(500))
  expect limit_under("Layer 1", each("applies to Layer 1: 5k", "\n\nfor Layer 1: 5k")) == :nothing
}

test "another layer's name that's a heading stays one" {
  expect terms_by_heading("Layer 1\nLimit for Layer 2: 5k xs 1\nAggregate for Layer 2: 2") == [
    ("Layer 1", :nothing),
    ("Layer 2", :value(:money(500_000))),
    ("Layer 2", :value(:money(100))),
    ("Layer 2", :value(:money(200))),
  ]
  expect slip_of("Layer: limit: Layer: 5k").items is [_, _, :heading(_, false)]
}

// Whole slips, through main.

test "a year before a value is passed over" with scenarios {
  slip = """
    Layer 1
    Limit (2027): EUR 5m
    Priority 2027: EUR 3m
    Aggregate for the year 2027 EUR 15m
    Reinstatements (2027): 2

    """
  stdout = """
    Layer       Attachment          Limit       Aggregate  Reinstatements
    Layer 1  EUR 3,000,000  EUR 5,000,000  EUR 15,000,000               2

    The tower stacks cleanly, and no term is missing.

    """
  with_tool(() => { expect check(slip) == CommandResult { stdout } })
}

test "a year with no value after it isn't an amount" with scenarios {
  slip = """
    Layer 1
    Limit: USD 5m
    Retention: USD 5m
    Aggregate for 2027: to be agreed
    Reinstatements: 1

    """
  stdout = """
    Layer       Attachment          Limit  Aggregate  Reinstatements
    Layer 1  USD 5,000,000  USD 5,000,000          ?               1

    Layer 1 is missing its aggregate
      line 4, column 1: "Aggregate" has no amount after it

    1 finding.

    """
  with_tool(() => { expect check(slip) == CommandResult { exit_code: 1, stdout } })
}

test "an amount may look like a year or a layer's number" with scenarios {
  slip = """
    Layer 1
    Limit for this layer 5 million
    Retention: 2000
    Aggregate for 2000 million
    Reinstatements: 1

    """
  stdout = """
    Layer    Attachment      Limit      Aggregate  Reinstatements
    Layer 1       2,000  5,000,000  2,000,000,000               1

    The tower stacks cleanly, and no term is missing.

    """
  with_tool(() => { expect check(slip) == CommandResult { stdout } })
}

test "a gap is found although the terms name their layers" with scenarios {
  slip = """
    Layer 1
    Limit for Layer 1 is USD 5m
    Retention for Layer 1 is USD 5m
    Aggregate for 2027: USD 15m
    Reinstatements: 2

    Layer 2
    Limit for Layer 2 is USD 5m
    Retention for Layer 2 is USD 12m
    Aggregate for 2027: USD 10m
    Reinstatements: 1

    """
  stdout = """
    Layer        Attachment          Limit       Aggregate  Reinstatements
    Layer 1   USD 5,000,000  USD 5,000,000  USD 15,000,000               2
    Layer 2  USD 12,000,000  USD 5,000,000  USD 10,000,000               1

    Gap of USD 2,000,000 between Layer 1 and Layer 2
      line 3, column 1: "Retention" gives attachment USD 5,000,000 for Layer 1
      line 2, column 1: "Limit" gives limit USD 5,000,000 for Layer 1
      line 9, column 1: "Retention" gives attachment USD 12,000,000 for Layer 2

    1 finding.

    """
  with_tool(() => { expect check(slip) == CommandResult { exit_code: 1, stdout } })
}

test "a layer's own name is passed over, with brackets or a colon" with scenarios {
  slip = """
    LAYER 1
    Limit (Layer 1): USD 5m
    Retention for layer 1 USD 2,500,000
    Annual aggregate limit for Layer 1: USD 15m
    Reinstatements for Layer 1: 2

    LAYER 2
    Limit Layer 2: USD 10m
    Retention (Layer 2) USD 7.5m
    Aggregate for Layer 2 for 2027: USD 20m
    Reinstatements (Layer 2): one

    """
  stdout = """
    Layer       Attachment           Limit       Aggregate  Reinstatements
    LAYER 1  USD 2,500,000   USD 5,000,000  USD 15,000,000               2
    LAYER 2  USD 7,500,000  USD 10,000,000  USD 20,000,000               1

    The tower stacks cleanly, and no term is missing.

    """
  with_tool(() => { expect check(slip) == CommandResult { stdout } })
}

test "a layer's own name may have an ordinal" with scenarios {
  slip = """
    FIRST LAYER
    Limit for the First Layer: GBP 2m
    Deductible for the first layer is GBP 1m
    Aggregate: GBP 4m
    Reinstatements for the First Layer: 1

    """
  stdout = """
    Layer           Attachment          Limit      Aggregate  Reinstatements
    FIRST LAYER  GBP 1,000,000  GBP 2,000,000  GBP 4,000,000               1

    The tower stacks cleanly, and no term is missing.

    """
  with_tool(() => { expect check(slip) == CommandResult { stdout } })
}

test "another layer's name ends the search" with scenarios {
  slip = """
    Layer 2
    Limit: USD 5m
    Retention: USD 10m
    Aggregate (Layer 1): USD 15m
    Reinstatements: 1

    """
  stdout = """
    Layer        Attachment          Limit  Aggregate  Reinstatements
    Layer 2  USD 10,000,000  USD 5,000,000          ?               1

    Layer 2 is missing its aggregate
      line 4, column 1: "Aggregate" has no amount after it

    1 finding.

    """
  with_tool(() => { expect check(slip) == CommandResult { exit_code: 1, stdout } })
}
