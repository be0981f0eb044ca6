// A phrase at a line's end, above words that would make a longer phrase of it.
import server/scenarios { CommandResult }
import ./helpers { built_in, check, five_xs_seven, terms, with_tool }

test "\"in the aggregate\" after an amount changes nothing on the next line" {
  line = each(
    "9k in the aggregate",
    "Limit: 9k and IN THE ANNUAL AGGREGATE ",
    "Sub-limit 9k for Layer 1, in the annual\naggregate",
    "Limit 9k\nin the aggregate",
  )
  for phrase in built_in {
    next = "{phrase.text}: 5k"
    expect terms("Layer 1\n{line}\n  {next}") == terms("Layer 1\n{line}.\n  {next}")
  }
}

test "any other line that ends with \"aggregate\" still runs on" {
  line = each("9k is in the aggregate.\nSubject to the", "Included in the", "Clause 9 in the")
  expect terms("{line} aggregate\nlimit: 5k").ends_with("aggregate 5k")
  expect not terms("{line} aggregate\nretention: 5k").contains("attachment")
}

expect terms("9k in the aggregate" + each(" ", "-\n") + "limit 5k") == "aggregate 5k"

// Each term's phrase, with the words that would make a longer phrase of it, other than a heading.
fn wrapped_phrases() -> List<(Phrase, Text)> {
  built_in.flat_map(whole => {
    built_in.filter_map(first => {
      if first.meaning is not :term(_) or whole.meaning is :layer { return none }
      (copy first, "{try whole.text.strip_prefix("{first.text} ")}")
    })
  })
}

test "a value and its phrase that end a line change nothing of a label on the next" {
  (first, label) = each(wrapped_phrases())

  // It takes the label's amount too, as shown below.
  if first.text.starts_with("excess") { return }

  value = if first.meaning == :term(:reinstatements) { "2" } else { "USD 9k" }
  for lead in ["", "- ", "xs 1k, ", "xs 1k. ", "1k limit "] {
    for end in [": 5k", " (2027) : 5k", " for Layer 1: 5k", " each loss:\n5k", ": to be agreed"] {
      slip = "Layer 1\n{lead}{value} {first.text}#\n  {label}{end}"
      expect (slip, terms(slip.replace("#", " "))) == (slip, terms(slip.replace("#", ".")))
    }
  }
}

expect terms("5k excess" + each("\nof", "\nof loss", " of\nloss") + ": 7k") == five_xs_seven
expect terms("9k annual aggregate\nLimit of liability: 5k") == "aggregate 9k, limit 5k"
expect terms("Layer 1: 7k excess\nLayer 2: 5k limit") == "attachment 7k, limit 5k"

test "a phrase still runs on if no colon follows, or it wouldn't take a value" {
  expect terms("2k annual aggregate\ndeductible applies") == ""
  expect terms("9k aggregate\nlimit 5k") == "aggregate 5k"
  lead = each("Up to 9k ", "9000 ", "Sub-limit 9k ", "9k\n", "Clause 9, ")
  expect terms("{lead}aggregate\nlimit: 5k\n2 reinstatements\nPremium: 1k")
    == "aggregate 5k, reinstatements 2"
}

// Whole slips, through main.

test "a phrase that ends its line doesn't join the label below" with scenarios {
  slip = """
    Layer 1
    Retention: USD 5m
    USD 15m aggregate
    Limit: USD 5m
    2 reinstatements

    Layer 2
    Limit: USD 10m
    USD 20m annual aggregate
    Retention: USD 9m
    1 reinstatement

    Layer 3
    USD 20m xs USD 19m
    USD 2m annual aggregate
    deductible applies
    1 reinstatement

    """
  stdout = """
    Layer        Attachment           Limit       Aggregate  Reinstatements
    Layer 1   USD 5,000,000   USD 5,000,000  USD 15,000,000               2
    Layer 2   USD 9,000,000  USD 10,000,000  USD 20,000,000               1
    Layer 3  USD 19,000,000  USD 20,000,000               ?               1

    Layer 3 is missing its aggregate
      line 13, column 1: "Layer 3" begins the layer

    Overlap of USD 1,000,000 between Layer 1 and Layer 2
      line 2, column 1: "Retention" gives attachment USD 5,000,000 for Layer 1
      line 4, column 1: "Limit" gives limit USD 5,000,000 for Layer 1
      line 10, column 1: "Retention" gives attachment USD 9,000,000 for Layer 2

    2 findings.

    """
  with_tool(() => { expect check(slip) == CommandResult { exit_code: 1, stdout } })
}
