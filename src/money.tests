fn units(code: Str, whole: Str, fraction: Str = "", power: u8 = 0) -> Amount {
  Figure { whole, fraction, power }.minor_units(Currency.of(code))
}

test "each currency has its own minor unit" {
  expect units("USD", "5") == 500
  expect units("JPY", "5") == 5
  expect units("KWD", "5", "001") == 5001
  expect units("", "5", "5") == 550
}

// The claims take these places as given, and they come from a library.
test "every currency has the decimal places that ISO 4217 gives it" {
  no_places = "BIF CLP DJF GNF ISK JPY KMF KRW PYG RWF UGX VND VUV XAF XOF XPF"
  three_places = "BHD IQD JOD KWD LYD OMR TND"
  for code in codes.words() {
    expect decimal_places(Currency.of(code)) == match code {
      _ if no_places.contains(code) => 0
      _ if three_places.contains(code) => 3
      "CLF" => 4
      else => 2
    }
  }
}

test "a scale moves the point" {
  expect units("USD", "2", "5", 6) == 250_000_000
  expect units("USD", "1", "23456789", 6) == 123_456_789
  expect units("JPY", "1", "50000000000000000000000000", 3) == 1500
}

test "nothing is rounded" {
  expect units("USD", "1", "005") fails :too_precise
  expect units("JPY", "1", "5") fails :too_precise
  expect units("USD", "1", "234567891", 6) fails :too_precise
  expect units("EUR", "5", "000") fails :too_precise
}

test "the largest amount is exact, and the next is refused" {
  expect units("USD", "92233720368547758", "07") == Int.max_value()
  expect units("USD", "92233720368547758", "08") fails :too_large
  expect units("USD", "0000000000000000000000001") == 100
}

expect show(500_000_000, Currency.of("USD")) == "USD 5,000,000"
expect show(1, Currency.of("KWD")) == "KWD 0.001"
expect show(123_450, none) == "1,234.50"
expect Currency.of(each("FOR", "usd", "")) is none

test "an amount that's shown reads back the same" (amount: Amount) {
  code = each("USD", "JPY", "KWD")
  number = show(amount, Currency.of(code))[4..].replace(",", "")
  (whole, fraction) = number.cut('.')
  expect units(code, whole, fraction else "") == amount
}
