fn units(code: Str, whole: Str, fraction: Str = "", power: u8 = 0) -> Amount {
  Figure { whole, fraction, power }.minor_units(Currency.of(code))
}

test "each currency has its own minor unit" {
  expect units("USD", "5") == 500
  expect units("JPY", "5") == 5
  expect units("KWD", "5", "001") == 5001
  expect units("", "5", "5") == 550
}

// The claims take these places as given, and they come from a library.
test "every currency has the decimal places that ISO 4217 gives it" {
  no_places = "BIF CLP DJF GNF ISK JPY KMF KRW PYG RWF UGX VND VUV XAF XOF XPF"
  three_places = "BHD IQD JOD KWD LYD OMR TND"
  for code in codes.words() {
    expect decimal_places(Currency.of(code)) == match code {
      _ if no_places.contains(code) => 0
      _ if three_places.contains(code) => 3
      "CLF" => 4
      else => 2
    }
  }
}

test "a scale moves the point" {
  expect units("USD", "2", "5", 6) == 250_000_000
  expect units("USD", "1", "23456789", 6) == 123_456_789
  expect units("JPY", "1", "50000000000000000000000000", 3) == 1500
}

test "nothing is rounded" {
  expect units("USD", "1", "005") fails :too_precise
  expect units("JPY", "1", "5") fails :too_precise
  expect units("USD", "1", "234567891", 6) fails :too_precise
  expect units("EUR", "5", "000") fails :too_precise
}

test "the largest amount is exact, and the next is refused" {
  expect units("USD", "92233720368547758", "07") == Int.max_value()
  expect units("USD", "92233720368547758", "08") fails :too_large
  expect units("USD", "0000000000000000000000001") == 100
}

expect show(500_000_000, Currency.of("USD")) == "USD 5,000,000"
expect show(1, Currency.of("KWD")) == "KWD 0.001"
expect show(123_450, none) == "1,234.50"
expect Currency.of(each("FOR", "usd", "")) is none

test "an amount that's shown reads back the same" (amount: Amount) {
  code = each("USD", "JPY", "KWD")
  number = show(amount, Currency.of(code))[4..].replace(",", "")
  (whole, fraction) = number.cut('.')
  expect units(code, whole, fraction else "") == amount
}

fn short(code: Str, whole: Str, fraction: Str = "") -> Text {
  show_short(units(code, whole, fraction), Currency.of(code))
}

test "a short form is in thousands or millions, with no spare zeros" {
  expect short("", "1000") == "1k"
  expect short("GBP", "12500") == "GBP 12.5k"
  expect short("JPY", "999990") == "JPY 999.99k"
  expect short("KWD", "1000000") == "KWD 1m"
  expect short("USD", "1050000") == "USD 1.05m"
  expect short("USD", "100000000") == "USD 100m"
  expect short("JPY", "12500000000") == "JPY 12,500m"
  expect short("JPY", "9223372036854770000") == "JPY 9,223,372,036,854.77m"
}

test "an amount that's under a thousand, or would have to be rounded, is shown in full" {
  expect short("USD", "0") == "USD 0"
  expect short("USD", "990") == "USD 990"
  expect short("USD", "999", "9") == "USD 999.90"
  expect short("USD", "1005") == "USD 1,005"
  expect short("USD", "999999") == "USD 999,999"
  expect short("USD", "2125000") == "USD 2,125,000"
  expect short("USD", "5000000", "01") == "USD 5,000,000.01"
  expect short("KWD", "1000", "125") == "KWD 1,000.125"
  expect short("USD", "92233720368547758", "07") == "USD 92,233,720,368,547,758.07"
}

// The rules for short forms, worked on the digits of the full form.
fn plain_short(full: Str) -> Text {
  groups = full[4..].split(',').list()
  if groups.size == 1 or full.has('.') { return full }

  (point, letter) = if groups.size == 2 { (1, "k") } else { (groups.size - 2, "m") }
  var fraction = groups[point..].join("")
  while fraction.ends_with("0") { _ = fraction.pop() }
  if fraction.size > 2 { return full }

  dot = if fraction.is_empty() { "" } else { "." }
  "{full[..4]}{groups[..point].join(",")}{dot}{fraction}{letter}"
}

test "a short form has the full one's digits, with the point moved" (digits: u16) {
  code = each("USD", "JPY", "KWD", "CLF")
  for zeros in 0..=14 {
    amount = digits * Int(10).pow(zeros)
    expect show_short(amount, Currency.of(code)) == plain_short(show(amount, Currency.of(code)))
  }
}
