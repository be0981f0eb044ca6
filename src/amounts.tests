// Rules 4, 5 and 11, on drawn amounts of which most have to be refused. Each is read from a whole
// slip, and the right answer is worked out here by arithmetic.
import server/scenarios { CommandResult }
import ./helpers { check, pick, slip_of, with_tool }
import ./statements { Content }

// What the last term gives, in a slip whose currency is `code`.
fn read_in(code: Str, wording: Str) -> Content {
  slip = slip_of("Layer 1 xs {code} 1 aggregate {code} 2\nLimit: {wording}")
  some(:statement(last)) = slip.items.last() else panic("the slip ends with a term")
  last.content
}

const phrases_after: List<Text> = [" xs", " each loss, in the aggregate", " limit"]

// What an amount gives after its phrase. Before one, it has to give the same, and nothing else.
fn read_both_ways(code: Str, amount: Str) -> Content {
  after = read_in(code, amount)
  for phrase in phrases_after {
    text = "Layer 1 xs {code} 1 aggregate {code} 2;\n{amount}{phrase}"
    given = slip_of(text).items[3..].filter_map(item => {
      if item is :statement(found) and found.content is not :nothing { found.content } else { none }
    })

    expect (amount, given) == (amount, [after])
  }

  after
}

table Unit | code: Str | sign: Str | places: Int {
  dollar   | "USD"     | "$"       | 2
  euro     | "EUR"     | "€"       | 2
  pound    | "GBP"     | "£"       | 2
  canadian | "CAD"     | "C$"      | 2
  yen      | "JPY"     | "¥"       | 0
  dinar    | "KWD"     | "KWD"     | 3
}

table Scale | word: Str   | power: Int {
  ones      | ""          | 0
  hundreds  | " hundred"  | 2
  k         | "k"         | 3
  thousands | " thousand" | 3
  lakhs     | " lakhs"    | 5
  m         | "m"         | 6
  mio       | " Mio"      | 6
  millions  | " million"  | 6
  crores    | " crore"    | 7
  bn        | "bn"        | 9
  trillions | " trillion" | 12
}

type Whole = Int where it >= 0
type Digit = Int where 0 <= it <= 9
type Fraction = List<Digit> where it.size <= 12
data Number { whole: Whole, has_commas: Bool, fraction: Fraction, scale: Scale }

fn Number.text(self) -> Text {
  whole = if @has_commas { @whole.with_commas() } else { "{@whole}" }
  point = if @fraction.is_empty() { "" } else { "." }
  "{whole}{point}{@fraction.map(digit => "{digit}").join("")}{@scale.word}"
}

// What has to come of a number that's in the slip's currency.
fn Number.content(self, unit: Unit, written: Str) -> Content {
  var minor_units = i128(@whole) * Int(10).pow(unit.places + @scale.power)
  for at, digit in @fraction {
    power = unit.places + @scale.power - (at + 1)
    if power >= 0 {
      minor_units += digit * Int(10).pow(power)
    } else if digit != 0 or @scale is :ones {
      return :refused(written, :too_precise)
    }
  }

  if minor_units > Int.max_value() { return :refused(written, :too_large) }
  :value(:money(Int(minor_units)))
}

// The same for one with no currency beside it.
fn Number.content_alone(self, unit: Unit, written: Str) -> Content {
  is_small = @whole < 10_000 and (@whole > 0 or @fraction.any(digit => digit > 0))
  is_bare = @scale is :ones and not written.has(',')
  if is_small and is_bare { :refused(written, :malformed) } else { @content(unit, written) }
}

// # stands for the number, @ for the currency's code and ~ for its sign.
const currency_forms: List<Text> = [
  "@ #",
  "@#",
  "@\n#",
  "~#",
  "~ #",
  "# @",
  "#\u{a0}@",
  "#\n@",
  "# ~",
  "# (@)",
  "# ( ~ )",
  "# [@]",
  "# in @",
  "# (in @)",
  "#/- @",
  "#, @",
  "# - @",
  "# – ~",
  "# | @",
  "#: @",
  "#, in @",
]

fn spelled(form: Str, number: Str, unit: Unit) -> Text {
  form.replace("#", number).replace("@", unit.code).replace("~", unit.sign)
}

test "an amount is held exactly, or else refused" (number: Number, unit: Unit) {
  expect read_in(unit.code, number.text()) == number.content_alone(unit, number.text())
  for form in currency_forms {
    written = spelled(form, number.text(), unit)
    expect read_both_ways(unit.code, written) == number.content(unit, written)
  }
}

test "an amount in another currency is refused" (number: Number, own: Unit) {
  for other in Unit.all.filter(unit => unit != own) {
    for form in currency_forms {
      written = spelled(form, number.text(), other)
      expect read_both_ways(own.code, written) == :refused(written, :other_currency)
    }
  }
}

test "an amount with two currencies is refused in either" (number: Number, one: Unit, other: Unit) {
  written = spelled(each("@ #", "# @"), number.text(), one)
  for form in [" @", " ~", " (@)", " in @"] {
    both = written + spelled(form, "", other)
    agree = one == other or (one is :canadian and spelled(form, "", other) == " $")
    if agree {
      expect read_both_ways(one.code, both) == number.content(one, written)
    } else {
      for own in [one, other] {
        expect read_both_ways(own.code, both) == :refused(both, :malformed)
      }
    }
  }
}

// Currencies that no Unit has.
const other_names: List<Text> = [
  "Swiss francs", "Swiss Franc", "Hong Kong dollars", "Australian dollar", "Egyptian pounds",
  "NORWEGIAN KRONER", "yuan", "Korean won", "baht", "₩", "MX$", "Australian", "Aus", "HK", "Swiss",
  "DEM", "FRF", "SFr", "kr", "Rs", "NIS",
]

test "another currency's name is never overlooked" (number: Number, own: Unit) {
  written = spelled(each("#", "@ #", "~#"), number.text(), own)
  for name in other_names {
    for form in [" #", " (#)", " in #", ", #", " - #.", " # each and every loss"] {
      expect read_in(own.code, written + form.replace("#", name)) is :refused(_, :malformed)
    }
  }
}

test "a currency's own name may follow its code" {
  (code, name) = each([
    ("CHF", "Swiss francs"),
    ("CAD", "dollars"),
    ("CAD", "(Canadian Dollars)"),
    ("USD", "United States dollars"),
    ("CAD", "Canadian"),
    ("GBP", "Stg"),
    ("USD", "$"),
    ("GBP", "pounds sterling"),
    ("EGP", "pounds"),
    ("JPY", "Japanese yen"),
  ])
  expect read_both_ways(code, "{code} 5m {name}") == read_both_ways(code, "5m")
}

// These were once read as five million US dollars.
expect read_in("USD", each("5m Japanese yen", "5m in EUR", "5 Mio. EUR", "5,000,000.- EUR"))
  is :refused(_, :other_currency)

expect read_in("USD", each("5m dollars (CAD)", "$5m (Canadian dollars)", "5m (Swiss francs)"))
  is :refused(_, :malformed)

expect read_in("USD", each("$5m Canadian", "5m DEM", "5m, EUR", "5m | EUR |")) is :refused(_, _)

// A currency on the next line counts only for an amount that has no code of its own.
expect read_in("USD", "USD 5m\nEuro losses are converted") == :value(:money(500_000_000))
expect read_in("USD", each("5m\nEuro", "$5m\nEuro")) is :refused(_, _)

// These were once read as five million euros.
expect read_in("EUR", each("$5m euros", "EUR $5m", "EUR 5m $")) is :refused(_, :malformed)

type Group = Int where 0 <= it <= 999
data Millions { first: Group, second: Group, third: Group }

// As in "1,002,003", but with these separators.
fn Millions.text(self, one: Str, other: Str) -> Text {
  "{max(@first, 1)}{one}{@second.zero_pad(3)}{other}{@third.zero_pad(3)}"
}

const separators: List<Text> = [
  " ",
  "\u{a0}",
  "\u{202f}",
  "\n",
  ", ",
  ",\n",
  "'",
  "’",
  "_",
  "/",
  ":",
  "‘",
  "`",
  "´",
  "·",
  "，",
  "\u{200b}",
  "\u{ad}",
]

test "digits that aren't grouped by commas are refused" (number: Millions, unit: Unit, form: u8) {
  for odd in separators {
    for (one, other) in [
      (odd[..], odd[..]),
      (",", odd),
      (odd, ","),
      (".", odd),
      (".", "."),
      (".", ","),
    ] {
      written = spelled(pick(currency_forms, form), number.text(one, other), unit)
      expect read_both_ways(unit.code, written) is :refused(_, :malformed)
    }
  }
}

test "a comma is refused unless it marks thousands" (whole: Whole, unit: Unit, form: u8) {
  digits = "{whole}"
  for at in 1..digits.size {
    number = "{digits[..at]},{digits[at..]}"
    written = spelled(pick(currency_forms, form), number, unit)
    is_refused = read_both_ways(unit.code, written) == :refused(written, :malformed)
    expect is_refused == (number != whole.with_commas())
  }
}

test "a negative amount is refused" (number: Number, unit: Unit) {
  // With no currency, it may have nothing to mark it as an amount before a phrase.
  expect read_in(unit.code, "-{number.text()}") == :refused("-{number.text()}", :malformed)
  for form in ["-@ #", "@ -#", "~-#", "−~#", "−# @"] {
    written = spelled(form, number.text(), unit)
    expect read_both_ways(unit.code, written) == :refused(written, :malformed)
  }
}

type Scaled = Number where it.scale is not :ones

test "a range is refused" (low: Number, high: Number, unit: Unit) {
  for dash in ["-", "–", "/"] {
    for top in ["#", "~#", "@ #"] {
      written = "{unit.code} {low.text()}{dash}{spelled(top, high.text(), unit)}"
      expect read_both_ways(unit.code, written) is :refused(_, :malformed)
    }
  }
}

test "a range is refused however it's spaced" (low: Number, high: Scaled, unit: Unit) {
  for dash in [" to ", " TO\n", " - ", " -", "- ", " – ", "—", " — ", "‐", "−"] {
    for top in ["#", "~#", "@ #", "# @"] {
      written = "{unit.code} {low.text()}{dash}{spelled(top, high.text(), unit)}"
      expect read_both_ways(unit.code, written) is :refused(_, :malformed)
    }
  }
}

test "one of several amounts is never taken for the only one" (
  first: Number,
  second: Scaled,
  unit: Unit,
) {
  for between in [" ", "     ", "\t", " | ", "|", " / ", " + ", " or ", " plus "] {
    for (one, other) in [("@ #", "@ #"), ("~#", "~#"), ("# @", "# @"), ("@ #", "#")] {
      row = spelled(one, first.text(), unit) + between + spelled(other, second.text(), unit)
      expect read_both_ways(unit.code, row) is :refused(_, :malformed)
    }
  }
}

test "the first part of a number is never taken for all of it" (whole: Whole, unit: Unit) {
  rest = each(
    "½m",
    " ½ million",
    " 1/2m",
    " 3/4 million",
    " and a half million",
    " million and a quarter",
    "·5m",
    "^6",
    "⁶",
    "×10",
    "٠٠٠",
    "０",
    "-million",
    ".m",
    "\u{200b}m",
    " (million)",
    " million 500 thousand",
    "bn 250m",
    " to 10,000,000",
    " to 10000000",
  )
  for form in ["@ #", "~#"] {
    written = spelled(form, "{whole}{rest}", unit)
    expect read_both_ways(unit.code, written) == :refused(written, :malformed)
  }
}

// These were once read as their first number.
expect read_in("USD", each("USD 2½m", "USD 2 1/2m", "USD 2·5m", "USD 5 to 10m", "5m - 10m"))
  is :refused(_, :malformed)

type Letter = u8 where 'a' <= it <= 'z'

// No treaty has a term of a few dollars, so what follows one may well be the rest of it.
test "a small amount is never used if it may go on" (small: Group, more: u16, end: List<Letter>) {
  word =
    each("mi", "Mr", "bi", "la", "Ts", "万") + end.map(letter => "{Char(letter)}").join("") + "zz"
  for form in ["@ #", "~#"] {
    amount = spelled(form, "{small}", :dollar)
    expect read_in("USD", "{amount} {word}") is :refused(_, :malformed)
    expect read_in("USD", "{amount}\nm") is :refused(_, :malformed)
    for between in [" ", "   ", "\u{a0}", " ,", ", ", " .", ". "] {
      expect read_in("USD", "{amount}{between}{more}") is :refused(_, :malformed)
    }
  }
}

expect read_in("CAD", "CAD 5 C$") == :value(:money(500))

test "more zeros, or a scale in an aside, are never overlooked" (whole: Whole, form: u8) {
  rest = each(" 00", " 0000", " ,500", " (000s)", " ('000)", " (in thousands)", " in millions")
  written = spelled(pick(["@ #", "~#", "# @"], form), whole.with_commas(), :dollar)
  expect read_both_ways("USD", written + rest) is :refused(_, :malformed)
}

// These were once read as a few dollars, or a few thousand.
expect read_in("USD", each("USD 50 00 000", "USD 5 ,000,000", "USD 5 Mrd", "USD 5,000 ('000)"))
  is :refused(_, :malformed)

type InFull = Int where it >= 10_000

test "prose never multiplies an amount that's written in full" (whole: InFull, unit: Unit) {
  written = spelled(each("@ #", "~#", "#"), whole.with_commas(), unit)
  var prose: List<Text> = [" M & D", " M and D", " B. Premium", " b/f", " K-factor", "  B  Section"]
  for start in ["MN", "TN", "Mill", "CR", "MM", "Million Air", "Thousand Oaks", "Bn", "B", "M&D"] {
    prose.push("\n{start} risks")
  }

  for after in prose {
    found = read_in(unit.code, written + after)
    expect found is :refused(_, :malformed) or found == read_in(unit.code, written)
  }
}

// A scale may still stand apart.
expect read_in("USD", each("USD 1,500 M", "USD 1,500\nmillion", "USD 1.5\nBillion"))
  == :value(:money(150_000_000_000))

// These were once read as five trillion dollars.
expect read_in("USD", each("USD 5,000,000 M & D premium", "USD 5,000,000\nMN and WI excluded"))
  is :refused(_, :malformed)

// Prose that mentions a number or a currency, and is no part of the amount before it.
const asides: List<Text> = [
  ".",
  ", and",
  " each and every loss",
  " all risks",
  " ALL RISKS",
  " in all",
  " in all.",
  " - 2 ",
  " - 100% placed",
  " to 31 December",
  " to 31.12.2027",
  " 01/01/2027",
  ";2",
  "|2",
  "(1)",
  " (b) ",
  " (five million dollars)",
  " (CHF 4.6m)",
  " or CHF 4.6m",
  " Canadian business",
  ", Euro losses being converted",
  " - Swiss risks only",
  " | CHF 4.6m",
  " (Five Million Dollars)",
  " or Euro equivalent",
  " OR STERLING EQUIVALENT",
  " (CHF equivalent)",
  ". Euro losses are converted",
  "\n- USD 7m",
  "\nCHF 7m",
]

test "what follows an amount changes nothing" (number: Number, unit: Unit) {
  for form in ["@ #", "~#", "# @"] {
    written = spelled(form, number.text(), unit)
    for aside in asides {
      expect read_in(unit.code, written + aside) == number.content(unit, written)
    }
  }
}

test "only the commonest currency is used, and in a tie, the first" (units: List<Unit>) {
  slip = slip_of(units.map(unit => "limit {unit.sign}1").join("\n"))
  most = Unit.all.map(unit => units.count(each => each == unit)).max()
  main = units.first_where(unit => units.count(each => each == unit) == most)
  expect slip.currency?.code == main.map(unit => "{unit.code}")
  expect slip.items.map(item => item is :statement(found) and found.content is :value(_))
    == units.map(unit => unit == main)
}

test "a heading's dollar is any amount's, unless that says US" (number: Number) {
  for (form, code) in [
    ("$#", "CAD"),
    ("# $", "CAD"),
    ("# dollars", "CAD"),
    ("US$#", "USD"),
    ("usd #", "USD"),
    ("$# USD", "USD"),
    ("# US dollars", "USD"),
  ] {
    slip = slip_of("Layer 1 (CAD)\nLimit: " + form.replace("#", number.text()))
    expect slip.currency?.code == code
  }
}

type Small = Int where 0 <= it <= 20_000
type Cents = Int where 0 <= it <= 99

test "a bare number under 10,000 is refused where there's a currency, unless it's zero" (
  drawn: Small,
  cents: Cents,
  unit: Unit,
) {
  after = each("", " limits", "\nhours", " each loss")
  for whole in [drawn, 0, 1, 9999, 10_000] {
    for fraction in [List<Digit>(), [0, 0], [cents / 10, cents % 10], [0, 0, 0, 5]] {
      number = Number { whole, has_commas: false, fraction, scale: :ones }
      for written in [number.text(), "00000{number.text()}"] {
        expected = number.content_alone(unit, written)
        slip = slip_of("xs {unit.code} 1\nLimit: {written}{after}")
        expect slip.items[1] is :statement(limit) and limit.content == expected
      }
    }
  }
}

test "a currency, a scale or a comma of its own makes a small number an amount" (whole: Small) {
  plain = Number { whole, has_commas: false, fraction: [], scale: :ones }
  for form in ["@ #", "~#", "# @"] {
    written = spelled(form, plain.text(), :dollar)
    expect read_in("USD", written) == plain.content(:dollar, written)
  }

  for number in [
    Number { ..plain, scale: :hundreds },
    Number { ..plain, whole: 1000 + whole, has_commas: true },
  ] {
    expect read_in("USD", number.text()) == number.content(:dollar, number.text())
  }
}

fn last_content(text: Str) -> Content? {
  :statement(last) = try slip_of(text).items.last() else return none
  last.content
}

test "a currency from anywhere else doesn't" {
  lead = each(
    "Currency: EUR\nLimit ",
    "Layer 1 (EUR)\nLimit ",
    "Limit USD 2k part of ",
    "USD 5k xs USD 5k\nLayer 2 (EUR)\nLimit ",
  )
  expect last_content("{lead}5000") is some(:refused(_, :malformed))
}

expect last_content("Limit 5k xs 72") == :value(:money(7200))
expect read_in("USD", "72 hours") == :nothing
expect read_in("USD", "nil") == :value(:money(0))

// Whole slips, through main.

test "layers that are side by side aren't called clean" with scenarios {
  slip = """
                    Layer 1   Layer 2
    Limit:          USD 5m    USD 10m
    Retention:      USD 5m    USD 12m
    Aggregate:      USD 10m   USD 20m
    Reinstatements: 1         1
    """
  with_tool(() => {
    ran = check(slip)
    expect ran.exit_code == 1
    expect ran.stdout.contains("\"Limit\" is followed by \"USD 5m USD 10m\", which isn't one")
  })
}

test "a multiple, a year or a period isn't read as a few dollars" with scenarios {
  slip = """
    Layer 1: USD 5m xs 0, 2 reinstatements
    Annual aggregate: 3 limits
    No event may last in excess of 72 hours.

    Layer 2: xs USD 5m, USD 10m in the aggregate, 1 reinstatement
    Limit 2027
    USD 5m

    Layer 3: Limit USD 10m, USD 20m in the aggregate, 1 reinstatement
    Retention: to be agreed
    No event may last in excess of 72
    hours.

    """
  stdout = """
    Layer       Attachment           Limit       Aggregate  Reinstatements
    Layer 1          USD 0   USD 5,000,000               ?               2
    Layer 2  USD 5,000,000               ?  USD 10,000,000               1
    Layer 3              ?  USD 10,000,000  USD 20,000,000               1

    Layer 1's aggregate can't be used
      line 2, column 1: "Annual aggregate" is followed by "3", which isn't one clear amount

    Layer 2's limit can't be used
      line 6, column 1: "Limit" is followed by "2027", which isn't one clear amount

    Layer 3's attachment can't be used
      line 11, column 19: "in excess of" is followed by "72", which isn't one clear amount

    3 findings.

    """
  with_tool(() => { expect check(slip) == CommandResult { exit_code: 1, stdout } })
}

test "dinars are held to three places, and a finer or a larger amount is refused" with scenarios {
  slip = """
    Layer 1
    Limit: KWD 1,000,000.125
    Retention: KWD 500,000
    Aggregate: KWD 2,000,000.1255
    Reinstatements: 1

    Layer 2
    Limit: KWD 2m
    Retention: KWD 1.5m
    Aggregate: KWD 9,999 trillion
    Reinstatements: 1

    """
  stdout = """
    Layer       Attachment              Limit  Aggregate  Reinstatements
    Layer 1    KWD 500,000  KWD 1,000,000.125          ?               1
    Layer 2  KWD 1,500,000      KWD 2,000,000          ?               1

    Layer 1's aggregate can't be used
      line 4, column 1: "Aggregate" is followed by "KWD 2,000,000.1255", which has more decimal places than the currency

    Layer 2's aggregate can't be used
      line 10, column 1: "Aggregate" is followed by "KWD 9,999 trillion", which is too large to hold exactly

    Overlap of KWD 0.125 between Layer 1 and Layer 2
      line 3, column 1: "Retention" gives attachment KWD 500,000 for Layer 1
      line 2, column 1: "Limit" gives limit KWD 1,000,000.125 for Layer 1
      line 9, column 1: "Retention" gives attachment KWD 1,500,000 for Layer 2

    3 findings.

    """
  with_tool(() => {
    expect check(slip.replace("\n", "\r\n")) == CommandResult { exit_code: 1, stdout }
  })
}
