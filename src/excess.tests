// "Excess" at the end of a title or a line (rule 16).
import ./helpers { five_xs_seven, pick, terms }

// # stands for the last word, which may be left out.
const titles: List<Text> = [
  "Layer 2 - Property#",
  "Layer 2#",
  "Layer 2:#",
  "Second Layer (USD)#",
  "Layer 2 - Section 100#",
  "Layer 2 - 2027 Per Risk#",
  "Layer 2\nCatastrophe#",
  "Layer 2 (Property#)",
  "Layer 2 - Property#\n----------",
  "First#",
  "2nd#:",
]

const xs_leads: List<Text> = ["", "  ", "- ", "(a) ", "Up to ", "Limit ", "USD 2k part of "]

// Not every one is read as a limit.
const xs_limits: List<Text> = [
  "USD 5k",
  "5,000",
  "$5 thousand",
  "EUR 5k",
  "USD 5 to 9k",
  "Unlimited",
  "nil",
  "50000",
  "SFr 5k",
  "USD 5k each loss,",
  "USD 5k (EUR 4k)",
  "USD 5k and in the aggregate",
  "USD 5k limit",
  "USD 5k net",
  "USD 4k per risk, USD 5k per event",
]

test "ending a title with \"Excess\" never changes the \"xs\" line under it" (lead: u8, limit: u8) {
  (title, above) = (each(titles), each("", "USD 1k xs USD 1k, 1 reinstatement\n"))
  for xs in [" xs ", " excess ", " in excess of\n"] {
    slip = "{above}{title}\n{pick(xs_leads, lead)}{pick(xs_limits, limit)}{xs}USD 7k, 9k aggregate"
    for word in [" Excess", " EXCESS"] {
      expect (slip, terms(slip.replace("#", word))) == (slip, terms(slip.replace("#", "")))
    }
  }
}

test "\"excess\" at a line's end leaves the next line's amount to a phrase that looks back" {
  line = each("5k xs 7k", "5k each loss,\nxs 7k", "5k in the aggregate", "5k limit 7k retention")
  for title in ["Layer 1 - property excess", "Layer 1\nExcess"] {
    expect terms("{title}\n{line}") == terms("Layer 1\n{line}")
  }
}

test "any other \"excess\" at a line's end keeps the amount below it" {
  expect terms(each("USD 5k excess", "Limit 5k excess", "5k limit, Excess") + "\nUSD 7k")
    == five_xs_seven
  expect terms(each("Limit 5k excess", "Limit 5k\nExcess:") + "\n7k in the aggregate")
    == five_xs_seven
  expect terms("Per Risk Excess\n7k" + each("", "\n", ". Losses xs 1k to be notified"))
    == "attachment 7k"
  expect terms("Per Risk Excess\n7k" + each("\n", ". Layer 2: ") + "5k xs 9k")
    == "attachment 7k, limit 5k, attachment 9k"
  expect terms("To pay losses excess\n7k, but for flood xs 9k") == "attachment 7k, attachment 9k"
}
