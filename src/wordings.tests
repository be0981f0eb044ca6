// Everyday wordings, drawn in many forms and read from whole slips. Each is compared with a plainer
// wording that means the same, or with an answer that's worked out here.
import ./helpers { built_in, contents, list_markers, pick, slip_of }
import ./layers
import ./phrases { Term }
import ./statements { Content, Value }

// The slip's currency, and what each term gives. A refusal's quotation is left out.
fn values(text: Str) -> (Text?, List<Content>) {
  unquoted = contents(text).map(content => {
    if content is :refused(_, why) { Content.refused("", why) } else { content }
  })

  (slip_of(text).currency?.code, unquoted)
}

const money_phrases: List<Text> = ["Limit:", "Retention", "xs", "Annual aggregate of"]

const shares: List<Text> = [
  "USD 2m", "US$2,500,000", "$2 million", "2m", "2,000,000", "2000000", "USD 250", "250",
  "2m, USD", "USD 1.005", "2m (USD)", "USD 2m dollars", "nil",
]

const share_links: List<Text> = [
  " part of ",
  " p/o ",
  " P/O ",
  " Part  Of ",
  ", part of ",
  " (part of ",
  " [p/o ",
  " being part of ",
  ", (being p/o ",
  " each and every loss, part of ",
  " any one risk p/o ",
  "\npart of ",
  " part\nof ",
  ",\nPART OF ",
]

// Some of these are refused.
const wholes: List<Text> = [
  "USD 10m", "$10m", "$10 thousand", "10m", "10,000,000.01", "5000", "EUR 10m", "Euros 10m",
  "10m CAD", "USD 10.000.000", "USD 10.005", "USD 10m - 20m", "USD 10m  USD 20m", "nil",
]

data Share { amount: u8, link: u8 }

fn Share.text(self) -> Text { pick(shares, @amount) + pick(share_links, @link) }

test "shares before an amount change no value" (drawn: List<Share>, phrase: u8) {
  start = "Layer 1\nxs USD 1m\n{pick(money_phrases, phrase)} "
  shared = drawn.first_items(3).map(share => share.text()).join("")
  for whole in wholes {
    end = "{whole}\nReinstatements: 2"
    expect values(start + shared + end) == values(start + end)
  }
}

test "a whole that names no currency has its share's" (link: u8) {
  heading = each("Layer 1", "Layer 1 (CAD)", "Layer 1 (EUR)")
  for form in ["EUR #", "£#", "$#", "US$#", "# JPY", "#, CHF", "# pounds sterling", "#"] {
    start = "{heading}\nxs USD 1m\nLimit: "
    shared = form.replace("#", "2m") + pick(share_links, link) + "10m"
    expect values(start + shared) == values(start + form.replace("#", "10m"))
  }
}

test "a share's currency counts for nothing if the whole names one" (link: u8) {
  start = each("Layer 1", "Layer 1 (CAD)") + "\nLimit: "
  for whole in ["$10m", "GBP 10m"] {
    shared = each("USD 2m", "EUR 2m") + pick(share_links, link) + whole
    expect values(start + shared) == values(start + whole)
  }
}

test "a share with no whole is refused" (amount: u8, phrase: u8) {
  link = each(" part of", ", p/o", " (being part of", "\npart of")
  start = "Layer 1\n{pick(money_phrases, phrase)} {pick(shares, amount)}{link}"
  for end in ["", " TBA", " 100%", " 72 hours", " 2027 year", " Layer 1", " the USD 9m", "\n\n9m"] {
    expect contents(start + end) is [:refused(_, :malformed)]
  }
}

test "a layer's own name or a year on either side of \"part of\" changes no value" {
  name = each("Layer 1", "First Layer", "Working Layer 2")
  for form in [" for @", " (@)", " for the @ in 2027", " (2027)", " for the 2027 year"] {
    naming = form.replace("@", name)
    for wording in [
      "EUR 2m{naming} part of 10m",
      "EUR 2m{naming} p/o 10m",
      "EUR 2m p/o{naming} 10m",
    ] {
      expect values("{name}\nLimit: {wording}") == values("{name}\nLimit: EUR 10m")
    }
  }
}

test "another layer's number isn't the whole" {
  heading = each("Layer", "Layer 1", "Working Layer 1")
  name = each("Layer 2", "Layer 12", "Working Layer 2")
  expect contents("{heading}\nLimit: USD 2m part of {name}") is [:refused(_, :malformed)]
}

test "\"part of\" in another clause isn't a share" {
  after = each(
    ". Part of USD 10m",
    " and part of USD 10m",
    "\n\npart of USD 10m",
    "\nPart of the premium is deferred",
    " partly USD 10m",
    " part often",
  )
  expect values("Limit: USD 5m{after}") == values("Limit: USD 5m")
}

test "a share doesn't clear up an amount that's unclear" {
  share = each("USD 2½m", "USD 5m  USD 2m", "2m Swiss francs")
  expect contents("Limit: {share} part of 10m") is [:refused(_, :malformed)]
}

test "the whole may be on the next line, unless it may be a clause's number" {
  expect values("Limit: USD 2m part of\n  10m") == values("Limit: USD 10m")
  expect contents("Limit: USD 2m part of\n2. Premium") is [:refused(_, :malformed)]
}

expect values("Limit: USD 2m part of unlimited").1 == [:value(:unlimited)]

table Code | spellings: List<Text> {
  usd      | ["USD", "US$", "$", "US Dollars", "U.S. Dollars", "United States Dollars (USD)"]
  cad      | ["CAD", "C$", "cad", "Canadian dollars", "CAD ($)"]
  eur      | ["EUR", "€", "Euros", "euro", "Euro (EUR)", "EUR."]
  gbp      | ["GBP", "£", "Sterling", "Pounds Sterling"]
  chf      | ["CHF", "Swiss francs"]
}

fn Code.text(self) -> Text { @name.upper_ascii() }

data Line { code: Code, spelling: u8, form: u8 }

fn Line.text(self) -> Text {
  form = pick(["Currency: #\n", "CURRENCY:#\n", "  currency :\t# \r\n", "\nCurrency: #\n\n"], @form)
  form.replace("#", pick(@code.spellings, @spelling))
}

type Entry = line(Line) | bare | dollar_sign | named(Code)
type Entries = List<Entry> where it.size <= 4
type LayerNumber = Int where 0 <= it <= 3

// Layer 0 has a heading with no name, so it's a new layer each time.
data Section { layer: LayerNumber, heading: Code?, entries: Entries }

fn codes_of_lines(entries: [Entry]) -> List<Code> {
  entries.filter_map(entry => if entry is :line(line) { line.code } else { none })
}

// The currencies that count in `sections[at]`, by the rules in NOTES.md.
fn codes_given(top: [Entry], sections: [Section], at: Int) -> List<Code> {
  var by_lines = List<Code>(), by_headings = List<Code>(), latest: Code? = none
  for i, other in sections {
    if i != at and (other.layer == 0 or other.layer != sections[at].layer) { continue }

    by_lines += codes_of_lines(other.entries)
    if other.heading is some(code) {
      by_headings.push(code)
      if i <= at { latest = code }
    }
  }

  if not by_lines.is_empty() { return by_lines + by_headings }
  if latest is some(code) { [code] } else { codes_of_lines(top) }
}

fn with_lines(entries: [Entry]) -> Text {
  entries
    .map(entry => match entry {
      :line(line) => line.text()
      :bare => "limit 5k\n"
      :dollar_sign => "limit $5k\n"
      :named(code) => "limit {code.text()} 5k\n"
    })
    .join("")
}

// Each amount has its currency beside it, and is written unclearly if it could have two.
fn spelled_out(entries: [Entry], given: [Code]) -> Text {
  entries
    .map(entry => {
      codes: List<Code> = match entry {
        :line(_) => return ""
        :bare => copy given
        :dollar_sign if given.is_empty() => [:usd]
        :dollar_sign => given.map(code => if code is :cad { Code.cad } else { Code.usd })
        :named(code) => [code]
      }

      if codes.any(code => code != codes[0]) { return "limit 5.000.000\n" }
      "limit {codes.first()?.text() else ""} 5k\n"
    })
    .join("")
}

test "a currency line is as good as a currency beside each amount" (
  top: Entries,
  sections: List<Section>,
) {
  var lined = with_lines(top), plain = spelled_out(top, codes_of_lines(top))
  for at, section in sections {
    name = if section.layer == 0 { "Layer:" } else { "Layer {section.layer}" }
    currency = section.heading.map(code => " ({code.text()})") else ""
    lined.add("{name}{currency}\n{with_lines(section.entries)}")
    plain.add("{name}\n{spelled_out(section.entries, codes_given(top, sections, at))}")
  }

  expect values(lined) == values(plain)
}

test "an amount under a currency line is never used beside one in another currency" (
  line: Line,
  other: Code,
) {
  if other == line.code { return }

  for form in [
    "#Layer 1\nxs 5k\nLayer 2\nxs @ 7k",
    "Layer 1\nxs 5k\n#Layer 2\nxs @ 7k",
    "Layer 1\nxs 5k\nLayer 2 (@)\nxs 7k\nLayer 1\n#",
    "Layer 1 (@)\nxs @ 7k\nlimit 5k\n#",
    "xs @ 7k\n\nxs 5k\n#",
  ] {
    slip = form.replace("@", other.text()).replace("#", line.text())
    expect contents(slip).count(content => content is :value(_)) == 1
  }
}

test "a line that doesn't settle on one currency settles nothing" {
  name = each("Norwegian Kroner", "francs", "Jamaican dollars", "DEM", "EUR (USD)")
  expect values("Currency: {name}\nlimit 5k xs $5k aggregate EUR 5k").1
    == [:refused("", :malformed), :refused("", :malformed), :value(:money(500_000))]
}

const full_names: List<Text> = [
  "Canadian Dollars",
  "swiss francs",
  "Pounds Sterling",
  "U.S. Dollars",
  "Hong Kong dollar",
  "Thai Baht",
  "Dollars (CAD)",
  "Norwegian Kroner (NOK)",
  "Norwegian Kroner",
  "francs",
]

const other_names: List<Text> = [
  "Canadian",
  "SFr",
  "DEM",
  "₩",
  "MX$",
  "Brazilian Real (BRL)",
  "NGN (Naira)",
  "EUR - Euro",
  "Koruna, CZK",
]

// A layer in USD, and then one with amounts of each kind.
fn under(heading: Str) -> Text {
  "Layer 1: USD 5k xs USD 5k\n{heading}\n$10k xs 10k, aggregate 20k, limit US$10k"
}

test "a currency's name after a heading is the currency that it is on a currency line" {
  name = each(Code.all.flat_map(code => code.spellings) + full_names + other_names)
  expected = values(under("Layer 2\nCurrency: {name}"))
  expect expected != values(under("Layer 2")) or name.starts_with("U") or name == "$"
  for form in [" (#)", " ( # ):", " [#]", " (in #)", " - (#)", " (#) Property Excess"] {
    expect (form, values(under("Layer 2" + form.replace("#", name)))) == (form, expected)
  }
}

test "so is a full name that isn't in brackets" {
  name = each(full_names)
  expect values(under("Layer 2" + each(" - #", " in #:", ": #", " #").replace("#", name)))
    == values(under("Layer 2\nCurrency: {name}"))
}

test "other words after a heading give no currency" {
  words = each(
    "(Top)",
    "(ALL)",
    "(ALL RISKS)",
    "(Property)",
    "(Canadian business)",
    "(EUR equivalent)",
    "(Non-EUR)",
    "(EUR, GBP)",
    "(premium, EUR 5k)",
    "(Canadian\nDollars)",
    "- Canadian",
    "- Swiss francs excluded",
  )

  // The full stop keeps a last word such as "Canadian" from passing for the next amount's currency.
  expect values(under("Layer 2 {words}\n.")) == values(under("Layer 2"))
}

test "a marker before a currency line changes nothing" (line: Line) {
  plain = "Currency: {pick(line.code.spellings, line.spelling)}"
  expect values(under("Layer 2\n{each(list_markers + [""])}{plain}"))
    == values(under("Layer 2\n{plain}"))
}

// None is a currency's code in capitals.
const line_words: List<Text> = [
  "Ringgit", "Real", "as agreed", "for premiums", "(net)", "-", "ALL AMOUNTS", "EURO zone",
  "try it",
]

type LineWords = List<u8> where 1 <= it.size <= 3

fn in_words(drawn: LineWords) -> Text { drawn.map(each => pick(line_words, each)).join(" ") }

test "a currency line with just one code is in that currency" (drawn: LineWords, code: Code) {
  marker = each(list_markers + [""])
  for form in ["# @", "@ #", "# (@)", "@, # @"] {
    line = "{marker}Currency: " + form.replace("#", in_words(drawn)).replace("@", code.text())
    expect (line, values(under("Layer 2\n{line}")))
      == (line, values(under("Layer 2\nCurrency: {code.text()}")))
  }
}

test "under any other currency line, just the amounts with no currency or sign are refused" (
  drawn: LineWords,
  marker: u8,
) {
  line = "{pick(list_markers + [""], marker)}Currency: {in_words(drawn)}{each("", " EUR or GBP")}\n"
  for layout in [
    "#Layer 1\n@",
    "Layer 1\n#@",
    "Layer 1\n@#",
    "#@",
    "Layer 1 (CAD)\n#@",
    "Currency: CAD\nLayer 1\n#@",
    "Layer 1\nCurrency: CAD\n#@",
    "Layer 1\n@All layers:\n#",
  ] {
    amounts = "~ xs $5k, limit 5k dollars, aggregate EUR 5k, aggregate ~\n"
    slip = layout.replace("#", line).replace("@", amounts.replace("~", "5k"))
    unclear = layout.replace("#", "").replace("@", amounts.replace("~", "5 to 9k"))
    expect (slip, values(slip)) == (slip, values(unclear))
  }
}

expect values("Currency: " + each("to be agreed", "EUR or USD", "all") + "\nlimit 5k").1
  == [:refused("", :malformed)]

expect slip_of(
  "Layer 1\nlimit 5k.\nCurrency: " + each("EUR for premiums", "EUR 5m", "EUR Layer 2:")
).currency?.code == "EUR"

expect values(each("Layer 1 (EUR)", "Layer 1\nCurrency: EUR") + "\nlimit 5k")
  == values("Currency: Ringgit\nLayer 1 (EUR)\nlimit 5k")

expect values("Currency: EUR, 5k xs 7k") == values("EUR 5k xs EUR 7k")

test "no other line is a currency line" {
  line = each(
    "Currency:",
    "- Currency: ",
    "Currency EUR",
    "Premium currency: EUR",
    "Currency clause: EUR",
  )
  expect contents("Layer 1\nlimit 5k.\n{line}") == [:value(:money(500_000))]
  expect slip_of("Layer 1\nlimit 5k.\n{line}").currency is none
}

const layer_names: List<Text> = [
  "Layer 2",
  "LAYER No. 3",
  "Layer 2(a)",
  "Layer 2 (a)",
  "Layer B",
  "Layer IV",
  "Layer Two",
  "Second Layer",
  "2nd layer",
  "Upper Middle Layer",
  "Working Layer 2",
  "Excess Layer 2",
  "Second Excess of Loss Layer",
]

const capitalized: List<Text> = ["The", "Cat", "PROPERTY", "Non-Marine", "P&C", "U.S.", "Énergie"]

data Title { first: u8?, second: u8, name: u8 }

fn Title.text(self) -> Text {
  first = @first.map(word => "{pick(capitalized, word)}  ") else ""
  "{first}{pick(capitalized, @second)} {pick(layer_names, @name)}"
}

test "a title on a line of its own is the heading that it would be with a colon" (title: Title) {
  before = each("", "\n", "  ", "Layer 1\nlimit 5k\n\n", "Layer 1\nlimit for\n \t\r\n  ")
  for after in ["", "\n", " \r\nto be agreed", "\nLimit 7k", "\n\n5. Limit 7k"] {
    slip = slip_of(before + title.text() + after)
    expect slip == slip_of(before + title.text() + ":" + after)
    expect slip.items
        .filter_map(item => if item is :heading(at, _) { at.phrase } else { none })
        .last()
      == pick(layer_names, title.name)
  }
}

test "any other line with words before a layer's name isn't a heading" (number: u8) {
  form = each(
    "Terms\nThe @",
    "the @",
    "Terms for @",
    "as For @",
    "Main Property Cat @",
    "The @ pays first",
    "The @.",
    "Sub-@",
    "The Layer",
    "The Second Cat Layer",
  )
  slip = slip_of("Layer 1\n\n" + form.replace("@", pick(layer_names, number)))
  expect slip.items.count(item => item is :heading(_, _)) == 1
}

expect contents("Layer 1\n\nLimit Layer 1\nUSD 5m") == [:value(:money(500_000_000))]

const notice_leads: List<Text> = [
  "Losses in excess of",
  "Any claim xs",
  "ALL LOSSES EXCESS OF",
  "Losses in excess of USD 1k p/o",
]

// Some would be refused as an attachment, and some would change the slip's currency.
const thresholds: List<Text> = [
  "USD 250,000",
  "EUR 4.5m",
  "£250",
  "250k",
  "250000",
  "250",
  "nil",
  "EUR 250.000,00",
  "EUR 5 Mrd",
  "USD 1.005",
  "250,000 pounds sterling",
  "$250,000 Canadian",
  "CHF 1m (Swiss francs)",
]

const notice_links: List<Text> = [
  " ", " is to ", " are to ", " to ", " shall ", " MUST ", " will ", " must\n", "\nare to ",
]

const notice_verbs: List<Text> = ["be notified", "be advised", "BE  REPORTED", "be\nnotified"]
const notice_ends: List<Text> = ["", ".", " at once.", " within 30 days"]

data Notice { lead: u8, threshold: u8, link: u8, verb: u8, end: u8 }

fn Notice.text(self) -> Text {
  "{pick(notice_leads, @lead)} {pick(thresholds, @threshold)}{pick(notice_links, @link)}"
    + pick(notice_verbs, @verb)
    + pick(notice_ends, @end)
}

// The slip's currency, and each layer's values.
fn table_of(text: Str) -> (Text?, List<List<Value?>>) {
  slip = slip_of(text)
  rows = layers.assemble(slip.items).layers.map(layer => Term.all.map(term => layer.value_of(term)))
  (slip.currency?.code, rows)
}

test "a notice clause on any line changes no value" (notice: Notice) {
  slip: Text = each(
    "Layer 1\nLimit: 5m\nRetention: USD 5m\nReinstatements: 2\nLayer 2\nAggregate: to be agreed",
    "Limit 5m\nxs 5m\nLimit 10m\nTo pay losses in excess of 10m",
  )
  lines = slip.lines()
  for at in 0..=lines.size {
    with_notice = "{lines[..at].join("\n")}\n{notice.text()}\n{lines[at..].join("\n")}"
    expect table_of(with_notice) == table_of(slip)
  }

  expect contents(notice.text()) == [:nothing]
}

test "an amount that's followed by anything else is still an attachment" {
  after = each(
    "",
    " are to be paid",
    " are notified",
    ". To be advised",
    ", to be advised",
    " and to be reported",
    " may be notified",
    "\n\nTo be advised",
  )
  expect values("To pay losses in excess of USD 5m{after}") == values("xs USD 5m")
}

expect values("Limit: USD 5m to be advised") == values("Limit: USD 5m")

const time_zones: List<Text> = [
  "Standard Time",
  "Local Standard Time",
  "EASTERN STANDARD TIME",
  "local time",
  "Greenwich Mean Time",
]

test "a time zone at the end of a line changes nothing on the next" {
  zone = each(time_zones)
  ending = each("\n", " \r\n\t")
  for phrase in built_in {
    for wording in [": USD 5m", " 5,000,000 per year", " of 5m", ":\n$5m", " for Layer 1: 2", ":"] {
      for spelling in [phrase.text[..], phrase.text.upper_ascii()] {
        slip = "Layer 1\nPeriod: from noon #{ending}{spelling}{wording}"
        expect slip_of(slip.replace("#", zone)) == slip_of(slip.replace("#", "GMT"))
      }
    }
  }
}

test "a real time limit is ignored, whatever is before it and wherever it wraps" {
  lead = each("a", "the standard", "any local", "THE STANDARD")
  period =
    each("of 1,095 days", "of 1,095 calendar days", "of 1,095\ndays", "is 1 year", ": 36 months")
  for (one, other) in [(" ", " "), (" ", "-"), ("\n", " "), (" ", "\n"), (" ", "-\n")] {
    for limit in ["limit", "LIMIT"] {
      expect contents("Suits are subject to {lead}{one}time{other}{limit} {period}").is_empty()
    }
  }
}
