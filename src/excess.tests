// "Excess" at the end of a title or a line (rule 16).
import server/scenarios { CommandResult }
import ./helpers { check, five_xs_seven, pick, terms, with_tool }

// # stands for the last word, which may be left out.
const titles: List<Text> = [
  "Layer 2 - Property#",
  "Layer 2#",
  "Layer 2:#",
  "Second Layer (USD)#",
  "Layer 2 - Section 100#",
  "Layer 2 - 2027 Per Risk#",
  "Layer 2\nCatastrophe#",
  "Layer 2 (Property#)",
  "Layer 2 - Property#\n----------",
  "First#",
  "2nd#:",
]

const xs_leads: List<Text> = ["", "  ", "- ", "(a) ", "Up to ", "Limit ", "USD 2k part of "]

// Not every one is read as a limit.
const xs_limits: List<Text> = [
  "USD 5k",
  "5,000",
  "$5 thousand",
  "EUR 5k",
  "USD 5 to 9k",
  "Unlimited",
  "nil",
  "50000",
  "SFr 5k",
  "USD 5k each loss,",
  "USD 5k (EUR 4k)",
  "USD 5k and in the aggregate",
  "USD 5k limit",
  "USD 5k net",
  "USD 4k per risk, USD 5k per event",
]

test "ending a title with \"Excess\" never changes the \"xs\" line under it" (lead: u8, limit: u8) {
  (title, above) = (each(titles), each("", "USD 1k xs USD 1k, 1 reinstatement\n"))
  for xs in [" xs ", " excess ", " in excess of\n"] {
    slip = "{above}{title}\n{pick(xs_leads, lead)}{pick(xs_limits, limit)}{xs}USD 7k, 9k aggregate"
    for word in [" Excess", " EXCESS"] {
      expect (slip, terms(slip.replace("#", word))) == (slip, terms(slip.replace("#", "")))
    }
  }
}

test "\"excess\" at a line's end leaves the next line's amount to a phrase that looks back" {
  line = each("5k xs 7k", "5k each loss,\nxs 7k", "5k in the aggregate", "5k limit 7k retention")
  for title in ["Layer 1 - property excess", "Layer 1\nExcess"] {
    expect terms("{title}\n{line}") == terms("Layer 1\n{line}")
  }
}

test "any other \"excess\" at a line's end keeps the amount below it" {
  expect terms(each("USD 5k excess", "Limit 5k excess", "5k limit, Excess") + "\nUSD 7k")
    == five_xs_seven
  expect terms(each("Limit 5k excess", "Limit 5k\nExcess:") + "\n7k in the aggregate")
    == five_xs_seven
  expect terms("Per Risk Excess\n7k" + each("", "\n", ". Losses xs 1k to be notified"))
    == "attachment 7k"
  expect terms("Per Risk Excess\n7k" + each("\n", ". Layer 2: ") + "5k xs 9k")
    == "attachment 7k, limit 5k, attachment 9k"
  expect terms("To pay losses excess\n7k, but for flood xs 9k") == "attachment 7k, attachment 9k"
}

// Whole slips, through main.

test "a title that ends with \"Excess\" hides no gap or overlap" with scenarios {
  slip = """
    Limit for all layers: USD 5m

    Layer 1 - Property Excess
    USD 10m xs USD 10m, USD 30m in the aggregate, 2 reinstatements

    Layer 2: xs USD 15m, USD 10m in the aggregate, 1 reinstatement

    Layer 3 - Catastrophe Excess
    USD 20m xs USD 22m, USD 40m in the aggregate, 1 reinstatement

    """
  stdout = """
    Layer        Attachment           Limit       Aggregate  Reinstatements
    Layer 1  USD 10,000,000  USD 10,000,000  USD 30,000,000               2
    Layer 2  USD 15,000,000   USD 5,000,000  USD 10,000,000               1
    Layer 3  USD 22,000,000  USD 20,000,000  USD 40,000,000               1

    Overlap of USD 5,000,000 between Layer 1 and Layer 2
      line 4, column 9: "xs" gives attachment USD 10,000,000 for Layer 1
      line 4, column 9: "xs" gives limit USD 10,000,000 for Layer 1
      line 6, column 10: "xs" gives attachment USD 15,000,000 for Layer 2

    Gap of USD 2,000,000 between Layer 2 and Layer 3
      line 6, column 10: "xs" gives attachment USD 15,000,000 for Layer 2
      line 1, column 1: "Limit" gives limit USD 5,000,000 for Layer 2
      line 9, column 9: "xs" gives attachment USD 22,000,000 for Layer 3

    2 findings.

    """
  with_tool(() => { expect check(slip) == CommandResult { exit_code: 1, stdout } })
}

test "with no headings, \"First Excess\" makes no layer of its own" with scenarios {
  slip = """
    First Excess
    USD 5m xs USD 5m, USD 15m in the aggregate, 2 reinstatements

    Second Excess
    USD 10m xs USD 12m, USD 20m in the aggregate, 1 reinstatement

    """
  stdout = """
    Layer             Attachment           Limit       Aggregate  Reinstatements
    Layer at 2:8   USD 5,000,000   USD 5,000,000  USD 15,000,000               2
    Layer at 5:9  USD 12,000,000  USD 10,000,000  USD 20,000,000               1

    Gap of USD 2,000,000 between Layer at 2:8 and Layer at 5:9
      line 2, column 8: "xs" gives attachment USD 5,000,000 for Layer at 2:8
      line 2, column 8: "xs" gives limit USD 5,000,000 for Layer at 2:8
      line 5, column 9: "xs" gives attachment USD 12,000,000 for Layer at 5:9

    1 finding.

    """
  with_tool(() => { expect check(slip) == CommandResult { exit_code: 1, stdout } })
}

test "\"Excess\" at a line's end may lead to an attachment, or end a title" with scenarios {
  slip = """
    Layer 1
    USD 5m excess
    USD 5m
    USD 15m in the aggregate, 2 reinstatements

    Layer 2 - Per Risk Excess
    USD 10m
    Limit: USD 10m, USD 20m in the aggregate, 1 reinstatement

    Layer 3 - Catastrophe Excess
    USD 40m in the aggregate
    USD 20m xs USD 21m, 1 reinstatement

    """
  stdout = """
    Layer        Attachment           Limit       Aggregate  Reinstatements
    Layer 1   USD 5,000,000   USD 5,000,000  USD 15,000,000               2
    Layer 2  USD 10,000,000  USD 10,000,000  USD 20,000,000               1
    Layer 3  USD 21,000,000  USD 20,000,000  USD 40,000,000               1

    Gap of USD 1,000,000 between Layer 2 and Layer 3
      line 6, column 20: "Excess" gives attachment USD 10,000,000 for Layer 2
      line 8, column 1: "Limit" gives limit USD 10,000,000 for Layer 2
      line 12, column 9: "xs" gives attachment USD 21,000,000 for Layer 3

    1 finding.

    """
  with_tool(() => { expect check(slip) == CommandResult { exit_code: 1, stdout } })
}
