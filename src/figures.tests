fn amount(text: Str) -> Text {
  written = read(text) else return "no number"
  figure = written.figure else return "malformed"
  money.show(figure.minor_units(written.currency), written.currency)
}

test "the ways to write five million dollars" {
  expect amount(
    each(
      "USD 5,000,000",
      "USD5000000.00",
      "usd 5m",
      "US$5MM",
      "$5 million",
      "$ 5,000k",
      "USD 0.005bn",
      "5,000,000 USD",
      "5m dollars",
      "5,000,000 $",
      "USD\u{a0}5 m",
      "USD\n  5\n  million",
      "5m\nUSD each",
    )
  ) == "USD 5,000,000"
}

test "other currencies" {
  expect amount("£2.5m") == "GBP 2,500,000"
  expect amount(each("€1,234.56", "1,234.56€", "1,234.56 euros")) == "EUR 1,234.56"
  expect amount(each("C$5m", "CAD $5m", "$5m CAD")) == "CAD 5,000,000"
  expect amount(each("ALL 500", "500 ALL")) == "ALL 500"
}

test "a currency after the amount isn't overlooked" {
  expect amount(each("5m (USD)", "5m US dollars")) == "USD 5,000,000"
  expect amount("5m (EUR 4.6m)") == "5,000,000"
  expect amount(each("5m Canadian dollars", "$5m Hong Kong\nDollars", "5 francs", "5m ₩"))
    == "malformed"
}

test "what follows an amount is left alone" {
  expect amount(
    each(
      "5,000.",
      "5,000, and",
      "5,000 ALL RISKS",
      "5,000 members",
      "5,000   100",
      "5,000\nb. Limit",
      "5,000\nEUR 7",
      "5,000 - see below",
    )
  ) == "5,000"
  expect amount("USD 500 100%") == "USD 500"
  expect read("USD 5m each loss")?.size == 6
}

test "a figure that could be misread is malformed" {
  expect amount(
    each(
      "EUR 5.000.000",
      "EUR 1.234,56",
      "2,5m",
      "0,500m",
      "5,00,000",
      "5000,000",
      "5 000 000",
      "5, 000",
      "5,000 000",
      "5,000,\n000",
      "5'000'000",
      "5\u{202f}000",
      "-5m",
      "USD -5m",
      "−$5",
      ".5m",
      "5m-10m",
      "$5m–$10m",
      "USD 5/10m",
      "5x",
      "5m2",
      "1e6",
      "5 hundred thousand",
      "5,000 M&D",
      "5,000 b) Aggregate",
    )
  ) == "malformed"
}

test "percentages, dates and words aren't amounts" {
  expect amount(
    each("", "USD", "FOR 2027", "100%", "12.5 per cent", "01/01/2027", "00:01", "five million")
  ) == "no number"
}

expect read(each("7", "2.1 The"))?.is_bare == true
expect read(each("$7", "7k", "7,000"))?.is_bare == false

test "any amount reads back exactly" (units: money.Amount) {
  shown = money.show(units, Currency.of(each("USD", "JPY", "KWD", "")))
  written = read(shown) else panic("it starts with a number")
  figure = written.figure else panic("it's well formed")
  expect figure.minor_units(written.currency) == units
}
