import ./helpers { built_in, five_xs_seven, list_markers, pick, slip_of, terms }
import ./layers
import ./phrases { Phrase }
import ./sharing
import ./statements

test "an amount before \"xs\" is the limit" {
  phrase = each("xs", "XS", "excess of", "In Excess\nOf", "excess")
  for amount in ["USD 5000", "5k", "5,000", "5000 USD", "$5 thousand"] {
    for join in [" ", ", ", " each and every loss, ", " for 100% any one risk "] {
      expect terms("To pay {amount}{join}{phrase} 7k") == five_xs_seven
    }
  }
}

test "a number with nothing to mark it as an amount isn't a limit" {
  number = each("5000", "5", "5.000.000", "5 000", "2nd", "2k part of 5000", "Layer 2b", "MX$5k")
  expect terms("As for {number} xs 7k") == "attachment 7k"
}

expect terms("Unlimited xs 7k") == "limit unlimited, attachment 7k"
expect terms("5k xs the underlying") == "limit 5k"

test "nothing else may come between a limit and \"xs\"" {
  between = each(". ", "; ", " and ", " premium ", ": ", " - ", ") ", " (net) ", "\n\n", ",\n \n")
  expect terms("5k{between}xs 7k") == "attachment 7k"
}

test "a line may end before \"xs\" only if the amount starts its line or follows a heading" {
  join = each("\n", " each and\nevery loss ", " each loss,\n  ")
  for lead in ["", "Terms\n  ", "Layer 1 ", "Layer 1: ", "Layer 1 (USD) - ", "Currency: USD\n"] {
    expect terms("{lead}5k{join}xs\n7k") == five_xs_seven
  }

  for lead in ["Premium ", "Layer 1 premium ", "Premium, "] {
    expect terms("{lead}5k{join}xs\n7k") == "attachment 7k"
  }
}

test "a label doesn't look back, and nor does a phrase for another layer" {
  expect terms("Layer 1\n5k xs" + each(":", " :", " (2027):", " for Layer 1:") + " 7k")
    == "attachment 7k"
  expect terms("Layer 1\n5k xs for Layer 2 is 7k") == ""
  expect terms("Layer 1\nLimit for Layer 2 is\n5k xs 7k") == "attachment 7k"
  expect terms("Layer 1\n2 reinstatements for Layer 2\n5k xs 7k") == five_xs_seven
}

test "an amount that's an earlier phrase's stays so" {
  amount = each("5k", "\n5k", "2k part of 5k", "USD 5k or EUR 4k", "USD 5k (EUR 4k)")
  expect terms("Limit {amount} xs 7k") == five_xs_seven
  expect terms("Aggregate {amount} xs 7k") == "aggregate 5k, attachment 7k"
  expect terms("Flood sub-limit {amount} xs 7k") == "attachment 7k"
}

expect terms(each("Local Standard Time", "Property Excess of Loss") + "\n5k xs 7k") == five_xs_seven

test "in a list of your own, an ignored phrase's last word says if it has the next line's amount" {
  own = phrases.parse("ignore: zulu time\nignore: stop loss\nignore: brokerage\nattachment: xs")
  expect statements.read_slip(each("Zulu Time", "STOP LOSS") + "\n5k xs 7k", own).items.size == 2
  expect statements.read_slip(each("Brokerage\n", "Stop loss ") + "5k xs 7k", own).items.size == 1
}

expect terms("Reinstatements: 2\n500,000 xs 7k") == "reinstatements 2, limit 500k, attachment 7k"
expect terms(each("5k in excess of", "5k excess", "5k\nxs") + " 7k to be notified") == ""

// This once never ended.
expect terms("Sums over USD 250,000 are to be notified, 7k retention") == "attachment 7k"

test "a clause's number isn't part of the amount after it" {
  for lead in ["1. ", "2.1. ", "(1) ", "Section 1: ", "1 January 2027\n"] {
    expect terms(lead + each("500k", "USD 500k") + " xs 7k") == "limit 500k, attachment 7k"
  }

  expect terms(each("Section 1 ", "1\t", "2.1 ") + "USD 5k xs 7k") == five_xs_seven
  expect terms(each("2 × ", "1 - ") + "USD 5k xs 7k") == "limit malformed, attachment 7k"
}

test "an amount isn't parted from a currency that can't be read" {
  amount = each("SFr 5k", "Rs. 5k", "₩5k", "Swiss francs 5k", "Canadian $5k", "DEM 2k p/o 5k")
  expect terms("Limit {amount}") == ""
  expect terms("{amount} xs 7k") == "attachment 7k"
}

test "an amount \"in the aggregate\" is the aggregate" {
  words =
    each("in the aggregate", "IN THE ANNUAL AGGREGATE", "in the\naggregate", "and in the aggregate")
  for lead in ["", "Not more than ", "Layer 1: "] {
    for join in [" ", ", ", " each and every loss "] {
      expect terms("{lead}5k{join}{words}") == "aggregate 5k"
    }
  }

  expect terms("5k\n{words}") == "aggregate 5k"
  expect terms(each("Premium 5k\n", "5k\n\n", "5k. ", "5000 ", "5k net ") + words) == ""
}

expect terms("5k " + each("in aggregate", "in the\n\naggregate", "in the aggregate:", "in the AAL"))
  == ""

test "the aggregate is taken from a limit's phrase, and from no other" {
  amount = each("5k", "\n5k\n", "USD 2k (part of USD 5k)", "USD 5k (EUR 4k)")
  expect terms("Limit: {amount} in the aggregate") == "aggregate 5k"
  expect terms("Limit {amount} each loss and in the aggregate") == "limit 5k, aggregate 5k"
  for words in [" in the aggregate", " and in the aggregate"] {
    expect terms("1k xs {amount}{words}") == "limit 1k, attachment 5k"
    expect terms("Aggregate limit {amount}{words}") == "aggregate 5k"
    expect terms("Sub-limit: {amount}{words}") == ""
  }
}

expect terms("Limit: 5k each loss, 9k in the aggregate") == "limit 5k, aggregate 9k"
expect terms("Limit 5000 in the aggregate") == "limit 5k"
expect terms("Limit 5k\nin the aggregate") == "limit 5k"

test "only \"and in the aggregate\" leaves its amount to a later \"xs\"" {
  expect terms("5k and in the aggregate" + each(" ", ", ", "\n") + "xs 7k")
    == "aggregate 5k, {five_xs_seven}"
  expect terms("Limit 5k and in the aggregate xs 7k") == "limit 5k, aggregate 5k, attachment 7k"
  for slip in [
    "5k in the aggregate ",
    "Pay 5k and in the aggregate\n",
    "5k and in the aggregate. ",
  ] {
    expect terms("{slip}xs 7k") == "aggregate 5k, attachment 7k"
  }
}

test "\"in the aggregate\" takes a value after it only on its line" {
  expect terms("Limit 5k, in the aggregate 9k") == "limit 5k, aggregate 9k"
  expect terms("9k in the aggregate\n5k xs 7k") == "aggregate 9k, {five_xs_seven}"
  expect terms("Sub-limit 1k in the aggregate\n5k xs 7k") == five_xs_seven
  expect terms("Retention 1k, in the aggregate\n9k") == "attachment 1k, aggregate 9k"
}

test "\"in the aggregate\" after an amount changes nothing on the next line" {
  line = each(
    "9k in the aggregate",
    "Limit: 9k and IN THE ANNUAL AGGREGATE ",
    "Sub-limit 9k for Layer 1, in the annual\naggregate",
    "Limit 9k\nin the aggregate",
  )
  for phrase in built_in {
    next = "{phrase.text}: 5k"
    expect terms("Layer 1\n{line}\n  {next}") == terms("Layer 1\n{line}.\n  {next}")
  }
}

test "any other line that ends with \"aggregate\" still runs on" {
  line = each("9k is in the aggregate.\nSubject to the", "Included in the", "Clause 9 in the")
  expect terms("{line} aggregate\nlimit: 5k").ends_with("aggregate 5k")
  expect not terms("{line} aggregate\nretention: 5k").contains("attachment")
}

expect terms("9k in the aggregate" + each(" ", "-\n") + "limit 5k") == "aggregate 5k"

test "any other phrase takes the amount straight before it, if that begins a term" {
  (phrase, term) = each([
    ("limit", "limit"),
    ("RETENTION", "attachment"),
    ("excess", "attachment"),
    ("annual aggregate limit", "aggregate"),
  ])
  for lead in [
    "", "Terms\n ", "Layer 1 ", "Layer 1. ", "Layer 1 (USD): ", "a, ", "a;", "a and ", "WITH ",
    "subject\nto ",
  ] {
    expect terms("{lead}5k {phrase}") == "{term} 5k"
  }

  for before in [
    "Premium 5k ", "up to 5k ", "Net. 5k ", "Net - 5k ", "5000 ", "5k\n", "5k, ", "5k each loss ",
    "band 5k ",
  ] {
    expect terms(before + phrase) == ""
  }

  expect terms("5k {phrase}" + each(": to be agreed", " for Layer 2")) == ""
}

expect terms("unlimited aggregate, nil retention, unlimited retention")
  == "aggregate unlimited, attachment 0k"

test "a phrase that looks back takes nothing from the next line" {
  expect terms("9k aggregate\n5k limit\n7k excess\n1k sub-limit\n2k premium")
    == "aggregate 9k, {five_xs_seven}"
  expect terms("1k aggregate deductible\n5k xs 7k") == five_xs_seven
  expect terms("5k excess\n7k") == five_xs_seven
}

const money_phrases: List<(Text, Text)> = [
  ("limit", "limit"),
  ("retention", "attachment"),
  ("aggregate", "aggregate"),
  ("in the aggregate", "aggregate"),
  ("sub-limit", ""),
]

type Run = List<u8> where 1 <= it.size <= 6

test "a run of pairs looks back, unless a value ends it" (run: Run) {
  between = each(" ", " - ", " (2027) ")
  var slip = "", back = List<Text>(), forward = List<Text>()
  for i, number in run {
    (phrase, term) = money_phrases[number % money_phrases.size]
    slip.add("{i + 1}k {phrase}{between}")
    if term != "" {
      back.push("{term} {i + 1}k")
      forward.push("{term} {i + 2}k")
    }
  }

  expect terms(slip) == back.join(", ")
  expect terms("{slip}{run.size + 1}k") == forward.join(", ")
}

expect terms("5k limit, 9k attaching at 7k") == five_xs_seven
expect terms("1k limit 5k retention: 7k") == five_xs_seven
expect terms("1k limit 5k xs 7k") == five_xs_seven

// Some are refused, for one reason or another.
const amounts: List<Text> = [
  "USD 5k", "5k", "5,000", "$5k", "EUR 5k", "5k CAD", "USD 5.005", "USD 5.000.000", "USD 5 to 10k",
  "5k - 10k - 20k", "5k  10k  20k", "USD 5k (EUR 4k)", "USD 5k / EUR 4k", "2½ million", "EUR 5 Mrd",
  "5k Swiss francs", "$99,999 trillion", "5 to 10k EUR", "5000: EUR", "2000\nEUR", "1‘000‘000\nEUR",
  "USD 5k-USD 900", "5 USD 00", "-5k", "unlimited",
]

// # stands for the whole.
const shares: List<Text> = [
  "#",
  "2k part of #",
  "EUR 2k p/o #",
  "USD 2k (being part of #)",
  "250 each loss, [p/o #]",
  "USD 2k\npart of #",
  "USD 1k to 2k part of #",
  "1k p/o 2k for Layer 1 p/o (2027) #",
]

// Each phrase as it's written after an amount, and before one.
const wordings: List<(Text, Text)> = [
  (" xs", "Limit "),
  (" in the annual aggregate", "Aggregate "),
  (" deductible", "Deductible "),
]

test "an amount is read the same before its phrase as after it" {
  share = each(shares)
  for heading in ["Layer 1", "Layer 1 (CAD)", "Currency: EUR\nLayer 1"] {
    for whole in amounts {
      (start, amount) = ("{heading}\nxs USD 1k;\n", share.replace("#", whole))
      for (after, before) in wordings {
        expect (amount, terms(start + amount + after)) == (amount, terms(start + before + amount))
      }
    }
  }
}

test "a layer's own name or a year before the phrase changes nothing" {
  name = each("Layer 1", "First Layer", "Layer 2b")
  for naming in [" for @", " (@)", " for the @ in 2027", " (2027)", " (for @)", " @"] {
    for amount in ["USD 5k", "$5,000"] {
      for (form, _) in wordings {
        expect terms("{name}\n{amount}{naming.replace("@", name)}{form}")
          == terms("{name}\n{amount}{form}")
      }
    }
  }
}

// How many statements with a value each layer has.
fn layer_sizes(text: Str) -> List<Int> {
  layers.assemble(slip_of(text).items).layers
    .map(layer => layer.statements.count(each => each.content is not :nothing))
}

test "with no headings, the terms of one phrase or one amount stay in one layer" {
  expect layer_sizes(each("Retention 1k", "Limit 1k") + "\n5k xs 7k") == [1, 2]
  expect layer_sizes("1k xs 1k\n5k and in the aggregate xs 7k") == [2, 3]
  expect layer_sizes("Aggregate 1k\nLimit 5k and in the aggregate") == [1, 2]
}

// # stands for an amount, and @ for a year. No two are the same.
const scraps: List<Text> = [
  "#", "#", "#", "USD #", "# part of", "# to", "xs", "excess", "limit", "retention", "aggregate",
  "in the aggregate", "sub-limit", "reinstatements", "one", "free", "and", ",", ":", "\n", "\n",
  "(", ")", "each loss", "for Layer 1", "Layer 2", "all layers", "@", "to be notified",
]

fn jumble(picks: [u8]) -> Text {
  var text = "Layer 1\n"
  for i, number in picks {
    text.add(pick(scraps, number).replace("#", "{i + 10}k").replace("@", "{2000 + i}") + " ")
  }

  text
}

test "in any jumble, no amount gives two terms but by \"and in the aggregate\"" (picks: List<u8>) {
  text = jumble(picks)
  var term_by_amount = Map<Int, Term>()
  has_and = folding.fold(text).text.contains("and in the aggregate")
  for layer in sharing.layers_of(slip_of(text)).layers {
    for each in layer.statements {
      :value(:money(amount)) = each.content else continue
      if has_and and each.term is :aggregate and each.is_value_first { continue }
      expect term_by_amount.get_or_insert(amount, each.term) == each.term
    }
  }
}

const value_first_lines: List<Text> = [
  "3 reinstatements",
  "No reinstatement",
  "One free reinstatement",
  "1-2 reinstatements",
  "unlimited aggregate",
  "Nil retention",
  "USD 5k limit",
  "5,000 excess",
  "$5k xs 7k",
  "5k each loss,\nin excess of 7k",
  "EUR 2k p/o 5k\nin the aggregate",
  "5 to 9k deductible",
  "Euros 5k limit",
  "USD\n5k limit",
  "5k sub-limit",
]

// Each of these may run on into the line below.
const line_ends: List<Text> = [
  "", "\n", "Aggregate:", "Reinstatements:", "Limit 5", "Limit USD 5", "Limit 9k", "Limit 9k to",
  "Limit 9k or", "Limit 2k part of", "Limit USD", "9k excess", "Standard Time", "Layer",
  "one free,", "Layers 1 and", "Limit\n(a) EUR", "Limit\n1. -", "Limit for", "Currency: EUR",
]

test "a marker before a value and its phrase changes nothing" (picks: List<u8>, marker: u8) {
  above = jumble(picks.first_items(8)) + each(line_ends)
  for line in value_first_lines {
    expect (line, terms("{above}\n{pick(list_markers, marker)}{line}\n9k aggregate"))
      == (line, terms("{above}\n{line}\n9k aggregate"))
  }
}

test "a value after a marker starts its line" {
  marker = each(list_markers)
  expect terms("Terms\n{marker}5k limit\n{marker}2 reinstatements") == "limit 5k, reinstatements 2"
  expect terms("Limit:\n{marker}5k\nReinstatements:\n{marker}2") == "limit 5k, reinstatements 2"
  expect terms("Premium 50,000\n{marker}750,000 aggregate") == "aggregate 750k"
}

test "a marker is no value, and doesn't join the lines around it" {
  marker = each(list_markers)
  expect terms(marker + each("Reinstatements", "limit", "xs", "in the aggregate")) == ""
  expect terms("Aggregate\n{marker}limit 5k") == "limit 5k"
  expect terms("5k\n{marker}xs 7k") == "attachment 7k"
  expect layer_sizes("Layer 1\nLimit 5k as agreed with\n{marker}2nd Layer\nLimit 5k") == [1, 1]
}

test "nothing else is a marker" {
  lead = each("•", "a)", "+ ", "ab) ", "(a. ", "a ", "iiii. ", "Iv. ", "123. ", "1.2. ", "- a) ")
  expect terms("{lead}5k limit") == ""
}

// Whole terms, and what each gives.
const first_terms: List<(Text, Text)> = [
  ("USD 5k xs USD 7k", five_xs_seven),
  ("5k xs 7k", five_xs_seven),
  ("Limit:\nUSD 5k (EUR 4k)", "limit 5k"),
  ("Limit 2k (part of 5k)", "limit 5k"),
  ("Limit 5 Mio.", "limit 5000k"),
  ("5k limit", "limit 5k"),
  ("5k xs 7k (1k aggregate)", "{five_xs_seven}, aggregate 1k"),
  ("1k in the aggregate", "aggregate 1k"),
  ("Reinstatements: one", "reinstatements 1"),
  ("1 reinstatement at 100%", "reinstatements 1"),
]

const second_terms: List<(Text, Text)> = [
  ("2 reinstatements", "reinstatements 2"),
  ("No reinstatement", "reinstatements 0"),
  ("USD 9k aggregate", "aggregate 9k"),
  ("unlimited aggregate", "aggregate unlimited"),
  ("USD 9k xs 8k", "limit 9k, attachment 8k"),
  ("USD 9k retention 8k aggregate", "attachment 9k, aggregate 8k"),
]

test "a stop, a dash or a bracket between two terms loses neither" {
  (first, given) = each(first_terms)
  for links in ["", " each and every loss", " in 2027 for Layer 1"] {
    for stop in [". ", " - ", " – ", " — ", " (", " [", ". ("] {
      for (second, more) in second_terms {
        slip = "Layer 1\n{first}{links}{stop}{second}"
        if not is_range(first + links, stop, second) {
          expect (slip, terms(slip)) == (slip, "{given}, {more}")
        }
      }
    }
  }
}

fn is_range(before: Str, stop: Str, after: Str) -> Bool {
  (before.ends_with("k") or before.ends_with("Mio."))
    and stop is " - " | " – " | " — "
    and after.starts_with("USD")
}

expect terms("5k xs 7k - 9k aggregate") == "limit 5k, attachment malformed"

test "after anything but a term and a stop, a value isn't read" {
  before = each(
    "Premium 1k. ",
    "Sub-limit 1k. ",
    "Limit to be agreed. ",
    "Losses xs 1k to be notified. ",
    "xs 7k net. ",
    "xs 7k each loss ",
    "xs 7k. Up to ",
    "xs 7k\neach loss. ",
    "xs 7k\nLayer 2 each loss. ",
  )
  expect not terms("{before}2 reinstatements").contains("reinstatements")
}

expect terms("5k xs 7k" + each(". ", " (") + "2027 reinstatements are as agreed") == five_xs_seven
expect terms("5k limit. 9k attaching at 7k") == five_xs_seven

// Each term's phrase, with the words that would make a longer phrase of it, other than a heading.
fn wrapped_phrases() -> List<(Phrase, Text)> {
  built_in.flat_map(whole => {
    built_in.filter_map(first => {
      if first.meaning is not :term(_) or whole.meaning is :layer { return none }
      (copy first, "{try whole.text.strip_prefix("{first.text} ")}")
    })
  })
}

test "a value and its phrase that end a line change nothing of a label on the next" {
  (first, label) = each(wrapped_phrases())

  // It takes the label's amount too, as shown below.
  if first.text.starts_with("excess") { return }

  value = if first.meaning == :term(:reinstatements) { "2" } else { "USD 9k" }
  for lead in ["", "- ", "xs 1k, ", "xs 1k. ", "1k limit "] {
    for end in [": 5k", " (2027) : 5k", " for Layer 1: 5k", " each loss:\n5k", ": to be agreed"] {
      slip = "Layer 1\n{lead}{value} {first.text}#\n  {label}{end}"
      expect (slip, terms(slip.replace("#", " "))) == (slip, terms(slip.replace("#", ".")))
    }
  }
}

expect terms("5k excess" + each("\nof", "\nof loss", " of\nloss") + ": 7k") == five_xs_seven
expect terms("9k annual aggregate\nLimit of liability: 5k") == "aggregate 9k, limit 5k"
expect terms("Layer 1: 7k excess\nLayer 2: 5k limit") == "attachment 7k, limit 5k"

test "a phrase still runs on if no colon follows, or it wouldn't take a value" {
  expect terms("2k annual aggregate\ndeductible applies") == ""
  expect terms("9k aggregate\nlimit 5k") == "aggregate 5k"
  lead = each("Up to 9k ", "9000 ", "Sub-limit 9k ", "9k\n", "Clause 9, ")
  expect terms("{lead}aggregate\nlimit: 5k\n2 reinstatements\nPremium: 1k")
    == "aggregate 5k, reinstatements 2"
}

type Thousands = Int where 1 <= it <= 999_999
type Hundreds = Int where 100 <= it <= 999

// # stands for the amount.
const amount_last: List<Text> = [
  "1k xs #",
  "Retention: USD #",
  "Limit\n#",
  "Sub-limit #",
  "1k excess\n#",
  "1k attaching at #",
  "Limit for Layer 1 in 2027: 2,000 p/o #",
]

const amount_first: List<Text> = [
  "# in the aggregate",
  "# xs 2k",
  "# deductible",
  "# sub-limit",
  "# limit 3k retention",
  "# p/o 2,000k limit",
  "# aggregate\nLimit: 2k",
]

test "a line's end or a comma divides two amounts that each have a phrase" (
  first: Thousands,
  second: Hundreds,
) {
  set_time_limit(120s)
  divider = each("\n", " \n  ", ", ")
  for above in amount_last {
    for below in amount_first {
      for end in [",000", ",000,000.00", "k", ".5 million"] {
        one = above.replace("#", (first * 1000).with_commas())
        other = below.replace("#", "{second}{end}")
        slip = "Layer 1\n{one}{divider}{other}"
        expect (slip, terms(slip)) == (slip, terms("Layer 1\n{one};\n{other}"))
      }
    }
  }
}

test "the parts of one amount are never taken for two" (first: Thousands, second: Hundreds) {
  (one, other) = ((first * 1000).with_commas(), "{second},000")
  divider = each("\n", ", ")
  for slip in [
    "Retention {one},\n{other} in the aggregate",
    "Retention {one} {other} in the aggregate",
    "Retention {second}{divider}{other} in the aggregate",
    "Retention {one}{divider}{second} in the aggregate",
    "Retention {one}{divider}{second} USD in the aggregate",
    "Retention {one}{divider}00{second % 10},000 in the aggregate",
    "Retention {one}{divider}{other}{divider}{other} in the aggregate",
    "Retention {one}{divider}{other} premium",
    "Retention {one}{divider}{other} aggregate: to be agreed",
    "Retention {one}{divider}{other} xs 2k to be notified",
  ] {
    expect (slip, terms(slip)) == (slip, "attachment malformed")
  }

  expect terms("Retention {one}{divider}{other} limit 2k aggregate 3k")
    == "attachment malformed, limit 2k, aggregate 3k"
  expect terms(each("Premium ", "") + "{one}{divider}{other} in the aggregate")
    == "aggregate malformed"
  expect terms("2k limit\n{one}{divider}{other} in the aggregate")
    == "limit 2k, aggregate malformed"
}

// # stands for the last word, which may be left out.
const titles: List<Text> = [
  "Layer 2 - Property#",
  "Layer 2#",
  "Layer 2:#",
  "Second Layer (USD)#",
  "Layer 2 - Section 100#",
  "Layer 2 - 2027 Per Risk#",
  "Layer 2\nCatastrophe#",
  "Layer 2 (Property#)",
  "Layer 2 - Property#\n----------",
  "First#",
  "2nd#:",
]

const xs_leads: List<Text> = ["", "  ", "- ", "(a) ", "Up to ", "Limit ", "USD 2k part of "]

// Not every one is read as a limit.
const xs_limits: List<Text> = [
  "USD 5k",
  "5,000",
  "$5 thousand",
  "EUR 5k",
  "USD 5 to 9k",
  "Unlimited",
  "nil",
  "50000",
  "SFr 5k",
  "USD 5k each loss,",
  "USD 5k (EUR 4k)",
  "USD 5k and in the aggregate",
  "USD 5k limit",
  "USD 5k net",
  "USD 4k per risk, USD 5k per event",
]

test "ending a title with \"Excess\" never changes the \"xs\" line under it" (lead: u8, limit: u8) {
  (title, above) = (each(titles), each("", "USD 1k xs USD 1k, 1 reinstatement\n"))
  for xs in [" xs ", " excess ", " in excess of\n"] {
    slip = "{above}{title}\n{pick(xs_leads, lead)}{pick(xs_limits, limit)}{xs}USD 7k, 9k aggregate"
    for word in [" Excess", " EXCESS"] {
      expect (slip, terms(slip.replace("#", word))) == (slip, terms(slip.replace("#", "")))
    }
  }
}

test "\"excess\" at a line's end leaves the next line's amount to a phrase that looks back" {
  line = each("5k xs 7k", "5k each loss,\nxs 7k", "5k in the aggregate", "5k limit 7k retention")
  for title in ["Layer 1 - property excess", "Layer 1\nExcess"] {
    expect terms("{title}\n{line}") == terms("Layer 1\n{line}")
  }
}

test "any other \"excess\" at a line's end keeps the amount below it" {
  expect terms(each("USD 5k excess", "Limit 5k excess", "5k limit, Excess") + "\nUSD 7k")
    == five_xs_seven
  expect terms(each("Limit 5k excess", "Limit 5k\nExcess:") + "\n7k in the aggregate")
    == five_xs_seven
  expect terms("Per Risk Excess\n7k" + each("", "\n", ". Losses xs 1k to be notified"))
    == "attachment 7k"
  expect terms("Per Risk Excess\n7k" + each("\n", ". Layer 2: ") + "5k xs 9k")
    == "attachment 7k, limit 5k, attachment 9k"
  expect terms("To pay losses excess\n7k, but for flood xs 9k") == "attachment 7k, attachment 9k"
}
