import server/scenarios { CommandResult }
import ./helpers { check, contents, pick, slip_of, with_tool }

fn heading(slip: Str) -> Text? {
  start = slip.lower_ascii().find_bytes("layer") else panic("each case has the word")
  found = try around(slip, start, start + "layer".size)
  slip[found.start..found.end]
}

test "a heading takes in its ordinal or its label" {
  name = each(
    "Layer 1",
    "LAYER 12",
    "Layer2",
    "Layer No. 3",
    "Layer #3",
    "Layer 2a",
    "Layer 2.1",
    "Layer B",
    "Layer IV",
    "Layer Two",
    "First Layer",
    "2nd layer",
    "TOP LAYER",
  )
  expect heading(name + each("", ": limit", ". Limit", " has a limit", " 5m xs 5m")) == name
}

test "a heading starts a line or a sentence, or has a colon" {
  expect heading(
    each("Title\n", "Title\r\n  3. ", "## ", "(a) ", "xs 5m. ", "xs 5m; ", "to\n\n") + "Layer 2"
  ) == "Layer 2"
  expect heading("Property Cat Layer 2: limit") == "Layer 2"
}

test "a heading with no name stands alone" {
  expect heading(each("Layer", "Layer: limit", "x\nLayer\r\nLimit")) == "Layer"
}

test "the word in a sentence isn't a heading" {
  expect heading(
    each(
      "as for Layer 1",
      "inures to\nLayer 1.",
      "The first layer pays",
      "applies to this\nlayer\n",
      "each\nlayer only",
      "Limit for this layer: 5m",
      "Layer 5m xs 5m",
      "Layer 5,000,000 xs",
      "Layer a limit",
    )
  ) is none
}

const layer_names: List<Text> = [
  "Layer 2",
  "LAYER No. 3",
  "Layer 2(a)",
  "Layer 2 (a)",
  "Layer B",
  "Layer IV",
  "Layer Two",
  "Second Layer",
  "2nd layer",
  "Upper Middle Layer",
  "Working Layer 2",
  "Excess Layer 2",
  "Second Excess of Loss Layer",
]

const capitalized: List<Text> = ["The", "Cat", "PROPERTY", "Non-Marine", "P&C", "U.S.", "Énergie"]

data Title { first: u8?, second: u8, name: u8 }

fn Title.text(self) -> Text {
  first = @first.map(word => "{pick(capitalized, word)}  ") else ""
  "{first}{pick(capitalized, @second)} {pick(layer_names, @name)}"
}

test "a title on a line of its own is the heading that it would be with a colon" (title: Title) {
  before = each("", "\n", "  ", "Layer 1\nlimit 5k\n\n", "Layer 1\nlimit for\n \t\r\n  ")
  for after in ["", "\n", " \r\nto be agreed", "\nLimit 7k", "\n\n5. Limit 7k"] {
    slip = slip_of(before + title.text() + after)
    expect slip == slip_of(before + title.text() + ":" + after)
    expect slip.items
        .filter_map(item => if item is :heading(at, _) { at.phrase } else { none })
        .last()
      == pick(layer_names, title.name)
  }
}

test "any other line with words before a layer's name isn't a heading" (number: u8) {
  form = each(
    "Terms\nThe @",
    "the @",
    "Terms for @",
    "as For @",
    "Main Property Cat @",
    "The @ pays first",
    "The @.",
    "Sub-@",
    "The Layer",
    "The Second Cat Layer",
  )
  slip = slip_of("Layer 1\n\n" + form.replace("@", pick(layer_names, number)))
  expect slip.items.count(item => item is :heading(_, _)) == 1
}

expect contents("Layer 1\n\nLimit Layer 1\nUSD 5m") == [:value(:money(500_000_000))]

// Whole slips, through main.

test "a layer with no terms yet is noticed after \"The\"" with scenarios {
  slip = """
    The First Layer
    Limit: USD 5m
    Retention: USD 5m
    Aggregate: USD 15m
    Reinstatements: 2

    The Second Layer
    Terms to be agreed

    """
  stdout = """
    Layer            Attachment          Limit       Aggregate  Reinstatements
    First Layer   USD 5,000,000  USD 5,000,000  USD 15,000,000               2
    Second Layer              ?              ?               ?               ?

    Second Layer is missing its attachment
      line 7, column 5: "Second Layer" begins the layer

    Second Layer is missing its limit
      line 7, column 5: "Second Layer" begins the layer

    Second Layer is missing its aggregate
      line 7, column 5: "Second Layer" begins the layer

    Second Layer is missing its reinstatements
      line 7, column 5: "Second Layer" begins the layer

    4 findings.

    """
  with_tool(() => { expect check(slip) == CommandResult { exit_code: 1, stdout } })
}
