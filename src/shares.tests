// Shares such as "USD 2m part of USD 10m" (rule 9).
import server/scenarios { CommandResult }
import ./helpers { check, contents, pick, values, with_tool }

const money_phrases: List<Text> = ["Limit:", "Retention", "xs", "Annual aggregate of"]

const shares: List<Text> = [
  "USD 2m", "US$2,500,000", "$2 million", "2m", "2,000,000", "2000000", "USD 250", "250",
  "2m, USD", "USD 1.005", "2m (USD)", "USD 2m dollars", "nil",
]

const share_links: List<Text> = [
  " part of ",
  " p/o ",
  " P/O ",
  " Part  Of ",
  ", part of ",
  " (part of ",
  " [p/o ",
  " being part of ",
  ", (being p/o ",
  " each and every loss, part of ",
  " any one risk p/o ",
  "\npart of ",
  " part\nof ",
  ",\nPART OF ",
]

// Some of these are refused.
const wholes: List<Text> = [
  "USD 10m", "$10m", "$10 thousand", "10m", "10,000,000.01", "5000", "EUR 10m", "Euros 10m",
  "10m CAD", "USD 10.000.000", "USD 10.005", "USD 10m - 20m", "USD 10m  USD 20m", "nil",
]

data Share { amount: u8, link: u8 }

fn Share.text(self) -> Text { pick(shares, @amount) + pick(share_links, @link) }

test "shares before an amount change no value" (drawn: List<Share>, phrase: u8) {
  start = "Layer 1\nxs USD 1m\n{pick(money_phrases, phrase)} "
  shared = drawn.first_items(3).map(share => share.text()).join("")
  for whole in wholes {
    end = "{whole}\nReinstatements: 2"
    expect values(start + shared + end) == values(start + end)
  }
}

test "a whole that names no currency has its share's" (link: u8) {
  heading = each("Layer 1", "Layer 1 (CAD)", "Layer 1 (EUR)")
  for form in ["EUR #", "£#", "$#", "US$#", "# JPY", "#, CHF", "# pounds sterling", "#"] {
    start = "{heading}\nxs USD 1m\nLimit: "
    shared = form.replace("#", "2m") + pick(share_links, link) + "10m"
    expect values(start + shared) == values(start + form.replace("#", "10m"))
  }
}

test "a share's currency counts for nothing if the whole names one" (link: u8) {
  start = each("Layer 1", "Layer 1 (CAD)") + "\nLimit: "
  for whole in ["$10m", "GBP 10m"] {
    shared = each("USD 2m", "EUR 2m") + pick(share_links, link) + whole
    expect values(start + shared) == values(start + whole)
  }
}

test "a share with no whole is refused" (amount: u8, phrase: u8) {
  link = each(" part of", ", p/o", " (being part of", "\npart of")
  start = "Layer 1\n{pick(money_phrases, phrase)} {pick(shares, amount)}{link}"
  for end in ["", " TBA", " 100%", " 72 hours", " 2027 year", " Layer 1", " the USD 9m", "\n\n9m"] {
    expect contents(start + end) is [:refused(_, :malformed)]
  }
}

test "a layer's own name or a year on either side of \"part of\" changes no value" {
  name = each("Layer 1", "First Layer", "Working Layer 2")
  for form in [" for @", " (@)", " for the @ in 2027", " (2027)", " for the 2027 year"] {
    naming = form.replace("@", name)
    for wording in [
      "EUR 2m{naming} part of 10m",
      "EUR 2m{naming} p/o 10m",
      "EUR 2m p/o{naming} 10m",
    ] {
      expect values("{name}\nLimit: {wording}") == values("{name}\nLimit: EUR 10m")
    }
  }
}

test "another layer's number isn't the whole" {
  heading = each("Layer", "Layer 1", "Working Layer 1")
  name = each("Layer 2", "Layer 12", "Working Layer 2")
  expect contents("{heading}\nLimit: USD 2m part of {name}") is [:refused(_, :malformed)]
}

test "\"part of\" in another clause isn't a share" {
  after = each(
    ". Part of USD 10m",
    " and part of USD 10m",
    "\n\npart of USD 10m",
    "\nPart of the premium is deferred",
    " partly USD 10m",
    " part often",
  )
  expect values("Limit: USD 5m{after}") == values("Limit: USD 5m")
}

test "a share doesn't clear up an amount that's unclear" {
  share = each("USD 2½m", "USD 5m  USD 2m", "2m Swiss francs")
  expect contents("Limit: {share} part of 10m") is [:refused(_, :malformed)]
}

test "the whole may be on the next line, unless it may be a clause's number" {
  expect values("Limit: USD 2m part of\n  10m") == values("Limit: USD 10m")
  expect contents("Limit: USD 2m part of\n2. Premium") is [:refused(_, :malformed)]
}

expect values("Limit: USD 2m part of unlimited").1 == [:value(:unlimited)]

// Whole slips, through main.

test "a share doesn't hide an overlap" with scenarios {
  slip = """
    Layer 1
    Limit: USD 5m part of USD 10m
    Retention: USD 5m
    Aggregate: USD 15m (being part of USD 30m)
    Reinstatements: 2

    Layer 2
    Limit: USD 2,500,000 each and every loss, p/o 10m
    Retention: USD 10m
    Aggregate: USD 20m
    Reinstatements: 1

    """
  stdout = """
    Layer        Attachment           Limit       Aggregate  Reinstatements
    Layer 1   USD 5,000,000  USD 10,000,000  USD 30,000,000               2
    Layer 2  USD 10,000,000  USD 10,000,000  USD 20,000,000               1

    Overlap of USD 5,000,000 between Layer 1 and Layer 2
      line 3, column 1: "Retention" gives attachment USD 5,000,000 for Layer 1
      line 2, column 1: "Limit" gives limit USD 10,000,000 for Layer 1
      line 9, column 1: "Retention" gives attachment USD 10,000,000 for Layer 2

    1 finding.

    """
  with_tool(() => { expect check(slip) == CommandResult { exit_code: 1, stdout } })
}
