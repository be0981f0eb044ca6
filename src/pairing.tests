import server/scenarios { CommandResult }
import ./helpers { check, five_xs_seven, jumble, layer_sizes, slip_of, terms, with_tool }
import ./sharing

test "an amount before \"xs\" is the limit" {
  phrase = each("xs", "XS", "excess of", "In Excess\nOf", "excess")
  for amount in ["USD 5000", "5k", "5,000", "5000 USD", "$5 thousand"] {
    for join in [" ", ", ", " each and every loss, ", " for 100% any one risk "] {
      expect terms("To pay {amount}{join}{phrase} 7k") == five_xs_seven
    }
  }
}

test "a number with nothing to mark it as an amount isn't a limit" {
  number = each("5000", "5", "5.000.000", "5 000", "2nd", "2k part of 5000", "Layer 2b", "MX$5k")
  expect terms("As for {number} xs 7k") == "attachment 7k"
}

expect terms("Unlimited xs 7k") == "limit unlimited, attachment 7k"
expect terms("5k xs the underlying") == "limit 5k"

test "nothing else may come between a limit and \"xs\"" {
  between = each(". ", "; ", " and ", " premium ", ": ", " - ", ") ", " (net) ", "\n\n", ",\n \n")
  expect terms("5k{between}xs 7k") == "attachment 7k"
}

test "a line may end before \"xs\" only if the amount starts its line or follows a heading" {
  join = each("\n", " each and\nevery loss ", " each loss,\n  ")
  for lead in ["", "Terms\n  ", "Layer 1 ", "Layer 1: ", "Layer 1 (USD) - ", "Currency: USD\n"] {
    expect terms("{lead}5k{join}xs\n7k") == five_xs_seven
  }

  for lead in ["Premium ", "Layer 1 premium ", "Premium, "] {
    expect terms("{lead}5k{join}xs\n7k") == "attachment 7k"
  }
}

test "a label doesn't look back, and nor does a phrase for another layer" {
  expect terms("Layer 1\n5k xs" + each(":", " :", " (2027):", " for Layer 1:") + " 7k")
    == "attachment 7k"
  expect terms("Layer 1\n5k xs for Layer 2 is 7k") == ""
  expect terms("Layer 1\nLimit for Layer 2 is\n5k xs 7k") == "attachment 7k"
  expect terms("Layer 1\n2 reinstatements for Layer 2\n5k xs 7k") == five_xs_seven
}

test "an amount that's an earlier phrase's stays so" {
  amount = each("5k", "\n5k", "2k part of 5k", "USD 5k or EUR 4k", "USD 5k (EUR 4k)")
  expect terms("Limit {amount} xs 7k") == five_xs_seven
  expect terms("Aggregate {amount} xs 7k") == "aggregate 5k, attachment 7k"
  expect terms("Flood sub-limit {amount} xs 7k") == "attachment 7k"
}

expect terms(each("Local Standard Time", "Property Excess of Loss") + "\n5k xs 7k") == five_xs_seven

expect terms("Reinstatements: 2\n500,000 xs 7k") == "reinstatements 2, limit 500k, attachment 7k"
expect terms(each("5k in excess of", "5k excess", "5k\nxs") + " 7k to be notified") == ""

// This once never ended.
expect terms("Sums over USD 250,000 are to be notified, 7k retention") == "attachment 7k"

test "a clause's number isn't part of the amount after it" {
  for lead in ["1. ", "2.1. ", "(1) ", "Section 1: ", "1 January 2027\n"] {
    expect terms(lead + each("500k", "USD 500k") + " xs 7k") == "limit 500k, attachment 7k"
  }

  expect terms(each("Section 1 ", "1\t", "2.1 ") + "USD 5k xs 7k") == five_xs_seven
  expect terms(each("2 × ", "1 - ") + "USD 5k xs 7k") == "limit malformed, attachment 7k"
}

test "an amount isn't parted from a currency that can't be read" {
  amount = each("SFr 5k", "Rs. 5k", "₩5k", "Swiss francs 5k", "Canadian $5k", "DEM 2k p/o 5k")
  expect terms("Limit {amount}") == ""
  expect terms("{amount} xs 7k") == "attachment 7k"
}

test "an amount \"in the aggregate\" is the aggregate" {
  words =
    each("in the aggregate", "IN THE ANNUAL AGGREGATE", "in the\naggregate", "and in the aggregate")
  for lead in ["", "Not more than ", "Layer 1: "] {
    for join in [" ", ", ", " each and every loss "] {
      expect terms("{lead}5k{join}{words}") == "aggregate 5k"
    }
  }

  expect terms("5k\n{words}") == "aggregate 5k"
  expect terms(each("Premium 5k\n", "5k\n\n", "5k. ", "5000 ", "5k net ") + words) == ""
}

expect terms("5k " + each("in aggregate", "in the\n\naggregate", "in the aggregate:", "in the AAL"))
  == ""

test "the aggregate is taken from a limit's phrase, and from no other" {
  amount = each("5k", "\n5k\n", "USD 2k (part of USD 5k)", "USD 5k (EUR 4k)")
  expect terms("Limit: {amount} in the aggregate") == "aggregate 5k"
  expect terms("Limit {amount} each loss and in the aggregate") == "limit 5k, aggregate 5k"
  for words in [" in the aggregate", " and in the aggregate"] {
    expect terms("1k xs {amount}{words}") == "limit 1k, attachment 5k"
    expect terms("Aggregate limit {amount}{words}") == "aggregate 5k"
    expect terms("Sub-limit: {amount}{words}") == ""
  }
}

expect terms("Limit: 5k each loss, 9k in the aggregate") == "limit 5k, aggregate 9k"
expect terms("Limit 5000 in the aggregate") == "limit 5k"
expect terms("Limit 5k\nin the aggregate") == "limit 5k"

test "only \"and in the aggregate\" leaves its amount to a later \"xs\"" {
  expect terms("5k and in the aggregate" + each(" ", ", ", "\n") + "xs 7k")
    == "aggregate 5k, {five_xs_seven}"
  expect terms("Limit 5k and in the aggregate xs 7k") == "limit 5k, aggregate 5k, attachment 7k"
  for slip in [
    "5k in the aggregate ",
    "Pay 5k and in the aggregate\n",
    "5k and in the aggregate. ",
  ] {
    expect terms("{slip}xs 7k") == "aggregate 5k, attachment 7k"
  }
}

test "\"in the aggregate\" takes a value after it only on its line" {
  expect terms("Limit 5k, in the aggregate 9k") == "limit 5k, aggregate 9k"
  expect terms("9k in the aggregate\n5k xs 7k") == "aggregate 9k, {five_xs_seven}"
  expect terms("Sub-limit 1k in the aggregate\n5k xs 7k") == five_xs_seven
  expect terms("Retention 1k, in the aggregate\n9k") == "attachment 1k, aggregate 9k"
}

test "any other phrase takes the amount straight before it, if that begins a term" {
  (phrase, term) = each([
    ("limit", "limit"),
    ("RETENTION", "attachment"),
    ("excess", "attachment"),
    ("annual aggregate limit", "aggregate"),
  ])
  for lead in [
    "", "Terms\n ", "Layer 1 ", "Layer 1. ", "Layer 1 (USD): ", "a, ", "a;", "a and ", "WITH ",
    "subject\nto ",
  ] {
    expect terms("{lead}5k {phrase}") == "{term} 5k"
  }

  for before in [
    "Premium 5k ", "up to 5k ", "Net. 5k ", "Net - 5k ", "5000 ", "5k\n", "5k, ", "5k each loss ",
    "band 5k ",
  ] {
    expect terms(before + phrase) == ""
  }

  expect terms("5k {phrase}" + each(": to be agreed", " for Layer 2")) == ""
}

expect terms("unlimited aggregate, nil retention, unlimited retention")
  == "aggregate unlimited, attachment 0k"

test "a phrase that looks back takes nothing from the next line" {
  expect terms("9k aggregate\n5k limit\n7k excess\n1k sub-limit\n2k premium")
    == "aggregate 9k, {five_xs_seven}"
  expect terms("1k aggregate deductible\n5k xs 7k") == five_xs_seven
  expect terms("5k excess\n7k") == five_xs_seven
}

const money_phrases: List<(Text, Text)> = [
  ("limit", "limit"),
  ("retention", "attachment"),
  ("aggregate", "aggregate"),
  ("in the aggregate", "aggregate"),
  ("sub-limit", ""),
]

type Run = List<u8> where 1 <= it.size <= 6

test "a run of pairs looks back, unless a value ends it" (run: Run) {
  between = each(" ", " - ", " (2027) ")
  var slip = "", back = List<Text>(), forward = List<Text>()
  for i, number in run {
    (phrase, term) = money_phrases[number % money_phrases.size]
    slip.add("{i + 1}k {phrase}{between}")
    if term != "" {
      back.push("{term} {i + 1}k")
      forward.push("{term} {i + 2}k")
    }
  }

  expect terms(slip) == back.join(", ")
  expect terms("{slip}{run.size + 1}k") == forward.join(", ")
}

expect terms("5k limit, 9k attaching at 7k") == five_xs_seven
expect terms("1k limit 5k retention: 7k") == five_xs_seven
expect terms("1k limit 5k xs 7k") == five_xs_seven

// Some are refused, for one reason or another.
const amounts: List<Text> = [
  "USD 5k", "5k", "5,000", "$5k", "EUR 5k", "5k CAD", "USD 5.005", "USD 5.000.000", "USD 5 to 10k",
  "5k - 10k - 20k", "5k  10k  20k", "USD 5k (EUR 4k)", "USD 5k / EUR 4k", "2½ million", "EUR 5 Mrd",
  "5k Swiss francs", "$99,999 trillion", "5 to 10k EUR", "5000: EUR", "2000\nEUR", "1‘000‘000\nEUR",
  "USD 5k-USD 900", "5 USD 00", "-5k", "unlimited",
]

// # stands for the whole.
const shares: List<Text> = [
  "#",
  "2k part of #",
  "EUR 2k p/o #",
  "USD 2k (being part of #)",
  "250 each loss, [p/o #]",
  "USD 2k\npart of #",
  "USD 1k to 2k part of #",
  "1k p/o 2k for Layer 1 p/o (2027) #",
]

// Each phrase as it's written after an amount, and before one.
const wordings: List<(Text, Text)> = [
  (" xs", "Limit "),
  (" in the annual aggregate", "Aggregate "),
  (" deductible", "Deductible "),
]

test "an amount is read the same before its phrase as after it" {
  share = each(shares)
  for heading in ["Layer 1", "Layer 1 (CAD)", "Currency: EUR\nLayer 1"] {
    for whole in amounts {
      (start, amount) = ("{heading}\nxs USD 1k;\n", share.replace("#", whole))
      for (after, before) in wordings {
        expect (amount, terms(start + amount + after)) == (amount, terms(start + before + amount))
      }
    }
  }
}

test "a layer's own name or a year before the phrase changes nothing" {
  name = each("Layer 1", "First Layer", "Layer 2b")
  for naming in [" for @", " (@)", " for the @ in 2027", " (2027)", " (for @)", " @"] {
    for amount in ["USD 5k", "$5,000"] {
      for (form, _) in wordings {
        expect terms("{name}\n{amount}{naming.replace("@", name)}{form}")
          == terms("{name}\n{amount}{form}")
      }
    }
  }
}

test "with no headings, the terms of one phrase or one amount stay in one layer" {
  expect layer_sizes(each("Retention 1k", "Limit 1k") + "\n5k xs 7k") == [1, 2]
  expect layer_sizes("1k xs 1k\n5k and in the aggregate xs 7k") == [2, 3]
  expect layer_sizes("Aggregate 1k\nLimit 5k and in the aggregate") == [1, 2]
}

test "in any jumble, no amount gives two terms but by \"and in the aggregate\"" (picks: List<u8>) {
  text = jumble(picks)
  var term_by_amount = Map<Int, Term>()
  has_and = folding.fold(text).text.contains("and in the aggregate")
  for layer in sharing.layers_of(slip_of(text)).layers {
    for each in layer.statements {
      :value(:money(amount)) = each.content else continue
      if has_and and each.term is :aggregate and each.is_value_first { continue }
      expect term_by_amount.get_or_insert(amount, each.term) == each.term
    }
  }
}

// Whole terms, and what each gives.
const first_terms: List<(Text, Text)> = [
  ("USD 5k xs USD 7k", five_xs_seven),
  ("5k xs 7k", five_xs_seven),
  ("Limit:\nUSD 5k (EUR 4k)", "limit 5k"),
  ("Limit 2k (part of 5k)", "limit 5k"),
  ("Limit 5 Mio.", "limit 5000k"),
  ("5k limit", "limit 5k"),
  ("5k xs 7k (1k aggregate)", "{five_xs_seven}, aggregate 1k"),
  ("1k in the aggregate", "aggregate 1k"),
  ("Reinstatements: one", "reinstatements 1"),
  ("1 reinstatement at 100%", "reinstatements 1"),
]

const second_terms: List<(Text, Text)> = [
  ("2 reinstatements", "reinstatements 2"),
  ("No reinstatement", "reinstatements 0"),
  ("USD 9k aggregate", "aggregate 9k"),
  ("unlimited aggregate", "aggregate unlimited"),
  ("USD 9k xs 8k", "limit 9k, attachment 8k"),
  ("USD 9k retention 8k aggregate", "attachment 9k, aggregate 8k"),
]

test "a stop, a dash or a bracket between two terms loses neither" {
  (first, given) = each(first_terms)
  for links in ["", " each and every loss", " in 2027 for Layer 1"] {
    for stop in [". ", " - ", " – ", " — ", " (", " [", ". ("] {
      for (second, more) in second_terms {
        slip = "Layer 1\n{first}{links}{stop}{second}"
        if not is_range(first + links, stop, second) {
          expect (slip, terms(slip)) == (slip, "{given}, {more}")
        }
      }
    }
  }
}

fn is_range(before: Str, stop: Str, after: Str) -> Bool {
  (before.ends_with("k") or before.ends_with("Mio."))
    and stop is " - " | " – " | " — "
    and after.starts_with("USD")
}

expect terms("5k xs 7k - 9k aggregate") == "limit 5k, attachment malformed"

test "after anything but a term and a stop, a value isn't read" {
  before = each(
    "Premium 1k. ",
    "Sub-limit 1k. ",
    "Limit to be agreed. ",
    "Losses xs 1k to be notified. ",
    "xs 7k net. ",
    "xs 7k each loss ",
    "xs 7k. Up to ",
    "xs 7k\neach loss. ",
    "xs 7k\nLayer 2 each loss. ",
  )
  expect not terms("{before}2 reinstatements").contains("reinstatements")
}

expect terms("5k xs 7k" + each(". ", " (") + "2027 reinstatements are as agreed") == five_xs_seven
expect terms("5k limit. 9k attaching at 7k") == five_xs_seven

// Whole slips, through main.

test "amounts come first, over several lines or on one" with scenarios {
  slip = """
    FIRST LAYER
    USD 5,000,000 each and every loss,
    in excess of
    USD 5,000,000 each and every loss
    USD 15,000,000 in the annual aggregate
    Two full reinstatements at 100% additional premium
    Premium: USD 750,000

    SECOND LAYER
    USD 15m xs USD 10m
    USD 30m in the aggregate
    1 reinstatement at 100%

    THIRD LAYER
    USD 2.5m part of 25m xs 25.5m, USD 75m in the aggregate
    one reinstatement at 100% and one at 50%

    """
  stdout = """
    Layer             Attachment           Limit       Aggregate  Reinstatements
    FIRST LAYER    USD 5,000,000   USD 5,000,000  USD 15,000,000               2
    SECOND LAYER  USD 10,000,000  USD 15,000,000  USD 30,000,000               1
    THIRD LAYER   USD 25,500,000  USD 25,000,000  USD 75,000,000               2

    Gap of USD 500,000 between SECOND LAYER and THIRD LAYER
      line 10, column 9: "xs" gives attachment USD 10,000,000 for SECOND LAYER
      line 10, column 9: "xs" gives limit USD 15,000,000 for SECOND LAYER
      line 15, column 22: "xs" gives attachment USD 25,500,000 for THIRD LAYER

    1 finding.

    """
  with_tool(() => { expect check(slip) == CommandResult { exit_code: 1, stdout } })
}

test "\"in the aggregate\" takes a limit's amount, or shares it after \"and\"" with scenarios {
  slip = """
    Layer 1
    Limit: USD 5m each and every loss, USD 15m in the aggregate
    Retention: USD 5m
    Reinstatements: 2

    Layer 2
    USD 10m each and every claim and in the aggregate xs USD 10m
    No reinstatement

    Layer 3
    Limit USD 15m in the aggregate
    Retention: USD 20m
    Sub-limit: USD 1m in the aggregate
    Reinstatements: 1

    """
  stdout = """
    Layer        Attachment           Limit       Aggregate  Reinstatements
    Layer 1   USD 5,000,000   USD 5,000,000  USD 15,000,000               2
    Layer 2  USD 10,000,000  USD 10,000,000  USD 10,000,000               0
    Layer 3  USD 20,000,000               ?  USD 15,000,000               1

    Layer 3 is missing its limit
      line 11, column 1: "Limit" has no amount after it

    1 finding.

    """
  with_tool(() => { expect check(slip) == CommandResult { exit_code: 1, stdout } })
}

test "pairs look back, unless their amounts are something else's" with scenarios {
  slip = """
    Layer 1: $5m limit $10m retention, subject to 2 reinstatements
    $15m annual aggregate

    Layer 2
    Premium USD 500,000
    Excess of USD 15m
    Aggregate: USD 20m
    Clause 7 Reinstatements
    One at 100%

    Layer 3: USD 10m attaching at USD 25m
    Limit: USD 10m; unlimited aggregate; unlimited free reinstatements

    """
  stdout = """
    Layer        Attachment           Limit       Aggregate  Reinstatements
    Layer 1  USD 10,000,000   USD 5,000,000  USD 15,000,000               2
    Layer 2  USD 15,000,000               ?  USD 20,000,000               1
    Layer 3  USD 25,000,000  USD 10,000,000       unlimited       unlimited

    Layer 2 is missing its limit
      line 4, column 1: "Layer 2" begins the layer

    1 finding.

    """
  with_tool(() => { expect check(slip) == CommandResult { exit_code: 1, stdout } })
}

test "an amount before its phrase is refused as it would be after it" with scenarios {
  slip = """
    Reinstatements for all layers: 1

    Layer 1: USD 5 to 10m xs USD 5m, USD 20m in the aggregate
    Layer 2: EUR 10m xs USD 15m, USD 20.000.000 in the aggregate
    Layer 3: USD 25m xs USD 25m

    Each layer: USD 50m in the aggregate

    """
  stdout = """
    Layer        Attachment           Limit       Aggregate  Reinstatements
    Layer 1   USD 5,000,000               ?  USD 20,000,000               1
    Layer 2  USD 15,000,000               ?               ?               1
    Layer 3  USD 25,000,000  USD 25,000,000  USD 50,000,000               1

    Layer 1's limit can't be used
      line 3, column 23: "xs" follows "USD 5 to 10m", which isn't one clear amount

    Layer 2's limit can't be used
      line 4, column 18: "xs" follows "EUR 10m", which isn't in the slip's main currency

    Layer 2's aggregate can't be used
      line 4, column 52: "aggregate" follows "USD 20.000.000", which isn't one clear amount

    3 findings.

    """
  with_tool(() => { expect check(slip) == CommandResult { exit_code: 1, stdout } })
}

test "a count is read after another term and a full stop or a dash" with scenarios {
  slip = """
    Layer 1: USD 5m xs USD 5m each and every loss. Two reinstatements.
    Layer 2: USD 10m xs USD 10m - 3 reinstatements
    Layer 3: USD 20m xs USD 20m (USD 20m aggregate), no reinstatements
    Layer 4: USD 20m xs USD 40m

    All layers: one reinstatement, USD 40m in the aggregate

    """
  stdout = """
    Layer        Attachment           Limit       Aggregate  Reinstatements
    Layer 1   USD 5,000,000   USD 5,000,000  USD 40,000,000               2
    Layer 2  USD 10,000,000  USD 10,000,000  USD 40,000,000               3
    Layer 3  USD 20,000,000  USD 20,000,000  USD 20,000,000               0
    Layer 4  USD 40,000,000  USD 20,000,000  USD 40,000,000               1

    The tower stacks cleanly, and no term is missing.

    """
  with_tool(() => { expect check(slip) == CommandResult { stdout } })
}
