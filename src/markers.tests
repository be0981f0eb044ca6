// Lists' markers before values (rule 14).
import server/scenarios { CommandResult }
import ./helpers { check, jumble, layer_sizes, list_markers, pick, terms, with_tool }

const value_first_lines: List<Text> = [
  "3 reinstatements",
  "No reinstatement",
  "One free reinstatement",
  "1-2 reinstatements",
  "unlimited aggregate",
  "Nil retention",
  "USD 5k limit",
  "5,000 excess",
  "$5k xs 7k",
  "5k each loss,\nin excess of 7k",
  "EUR 2k p/o 5k\nin the aggregate",
  "5 to 9k deductible",
  "Euros 5k limit",
  "USD\n5k limit",
  "5k sub-limit",
]

// Each of these may run on into the line below.
const line_ends: List<Text> = [
  "", "\n", "Aggregate:", "Reinstatements:", "Limit 5", "Limit USD 5", "Limit 9k", "Limit 9k to",
  "Limit 9k or", "Limit 2k part of", "Limit USD", "9k excess", "Standard Time", "Layer",
  "one free,", "Layers 1 and", "Limit\n(a) EUR", "Limit\n1. -", "Limit for", "Currency: EUR",
]

test "a marker before a value and its phrase changes nothing" (picks: List<u8>, marker: u8) {
  above = jumble(picks.first_items(8)) + each(line_ends)
  for line in value_first_lines {
    expect (line, terms("{above}\n{pick(list_markers, marker)}{line}\n9k aggregate"))
      == (line, terms("{above}\n{line}\n9k aggregate"))
  }
}

test "a value after a marker starts its line" {
  marker = each(list_markers)
  expect terms("Terms\n{marker}5k limit\n{marker}2 reinstatements") == "limit 5k, reinstatements 2"
  expect terms("Limit:\n{marker}5k\nReinstatements:\n{marker}2") == "limit 5k, reinstatements 2"
  expect terms("Premium 50,000\n{marker}750,000 aggregate") == "aggregate 750k"
}

test "a marker is no value, and doesn't join the lines around it" {
  marker = each(list_markers)
  expect terms(marker + each("Reinstatements", "limit", "xs", "in the aggregate")) == ""
  expect terms("Aggregate\n{marker}limit 5k") == "limit 5k"
  expect terms("5k\n{marker}xs 7k") == "attachment 7k"
  expect layer_sizes("Layer 1\nLimit 5k as agreed with\n{marker}2nd Layer\nLimit 5k") == [1, 1]
}

test "nothing else is a marker" {
  lead = each("•", "a)", "+ ", "ab) ", "(a. ", "a ", "iiii. ", "Iv. ", "123. ", "1.2. ", "- a) ")
  expect terms("{lead}5k limit") == ""
}

// Whole slips, through main.

test "a layer's own terms are read after bullets and letters" with scenarios {
  slip = """
    Layer 1
    - EUR 1,500,000 xs EUR 500,000
    - EUR 6,000,000 in the aggregate
    - 3 reinstatements

    Layer 2
    • EUR 3,000,000 xs EUR 2,000,000
    • EUR 6,000,000 aggregate

    Layer 3
    (a) EUR 5m limit
    (b) EUR 5.5m retention
    (c) EUR 5m annual aggregate
    (d) No reinstatement

    All layers: 1 reinstatement

    """
  stdout = """
    Layer       Attachment          Limit      Aggregate  Reinstatements
    Layer 1    EUR 500,000  EUR 1,500,000  EUR 6,000,000               3
    Layer 2  EUR 2,000,000  EUR 3,000,000  EUR 6,000,000               1
    Layer 3  EUR 5,500,000  EUR 5,000,000  EUR 5,000,000               0

    Gap of EUR 500,000 between Layer 2 and Layer 3
      line 7, column 17: "xs" gives attachment EUR 2,000,000 for Layer 2
      line 7, column 17: "xs" gives limit EUR 3,000,000 for Layer 2
      line 12, column 14: "retention" gives attachment EUR 5,500,000 for Layer 3

    1 finding.

    """
  with_tool(() => { expect check(slip) == CommandResult { exit_code: 1, stdout } })
}

test "a list's numbers are passed over, and are never counts" with scenarios {
  slip = """
    Layer 1
    1. USD 5m limit
    2. USD 5m retention
    3. USD 15m aggregate
    4. 2 reinstatements

    Layer 2
    (1) USD 10m xs USD 10m
    (2) USD 20m in the aggregate
    (3) Reinstatements are as for the other layers.

    All layers: 1 reinstatement

    """
  stdout = """
    Layer        Attachment           Limit       Aggregate  Reinstatements
    Layer 1   USD 5,000,000   USD 5,000,000  USD 15,000,000               2
    Layer 2  USD 10,000,000  USD 10,000,000  USD 20,000,000               1

    The tower stacks cleanly, and no term is missing.

    """
  with_tool(() => { expect check(slip) == CommandResult { stdout } })
}
