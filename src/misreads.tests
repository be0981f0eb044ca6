// Wordings that are known to be misread. README.md lists them, so change it when one is mended.
import ./helpers { counts_in, five_xs_seven, slip_of, terms }

test "a heading is missed under a line that ends with a small word" {
  above = "Layer 1\n1 reinstatement\nTerritory: IL, " + each("and", "IN", "OR", "ON", "to", "with")
  expect counts_in("{above}\nLayer 2") == "1"
  expect counts_in(above + each("\n\nLayer 2", "\nLayer 2:")) == "1 ?"
}

test "a mention of a layer may move the terms after it" {
  mention = each("Underlying: Layer 1", "Layer 1 recoveries inure to this layer.")
  expect counts_in("Layer 1\nLayer 2\n{mention}\nReinstatements: 3") == "3 ?"
}

expect counts_in("Layer 1\nReinstatements for Layer 2: 3\nLayer 2") == "? ?"

expect terms("Cash loss limit: USD 250,000") == "limit 250k"

expect terms(each("Layer 1 - Cat XS\n", "First Excess: ") + "5k xs 7k")
  == "attachment 5k, attachment 7k"

expect terms("2 x USD 5k xs 7k") == five_xs_seven
expect terms("3 x USD 5k in the aggregate") == "aggregate 5k"
expect slip_of("> Aggregate USD 15\n> million") == slip_of("> Aggregate USD 15")

test "a currency before a limit may be overlooked" {
  expect terms("NKr 5k xs EUR 7k") == five_xs_seven
  expect slip_of(
    each("C $5k xs 7k", "Currency: Canadian Dollars, payable in USD\n5k xs 7k")
  ).currency?.code == "USD"
}

expect terms("one reinstatement at 100% and two\nreinstatements at 50%") == "reinstatements 1"
