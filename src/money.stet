// Amounts of money, and their currencies.

part proofs/money

import messages

// A whole number of a currency's minor units, such as cents.
pub type Amount = Int where it >= 0

// A code of ISO 4217.
pub type Currency { pub readonly code: Text }

const codes = """
  AED AFN ALL AMD ANG AOA ARS AUD AWG AZN BAM BBD BDT BGN BHD BIF BMD BND BOB BRL BSD BTN BWP BYN
  BZD CAD CDF CHF CLF CLP CNY COP CRC CUP CVE CZK DJF DKK DOP DZD EGP ERN ETB EUR FJD FKP GBP GEL
  GHS GIP GMD GNF GTQ GYD HKD HNL HTG HUF IDR ILS INR IQD IRR ISK JMD JOD JPY KES KGS KHR KMF KPW
  KRW KWD KYD KZT LAK LBP LKR LRD LSL LYD MAD MDL MGA MKD MMK MNT MOP MRU MUR MVR MWK MXN MYR MZN
  NAD NGN NIO NOK NPR NZD OMR PAB PEN PGK PHP PKR PLN PYG QAR RON RSD RUB RWF SAR SBD SCR SDG SEK
  SGD SHP SLE SOS SRD SSP STN SVC SYP SZL THB TJS TMT TND TOP TRY TTD TWD TZS UAH UGX USD UYU UZS
  VES VND VUV WST XAF XCD XCG XOF XPF YER ZAR ZMW ZWG
  """

const known_codes: Set<Text> = Set.of(codes.words().map(code => "{code}"))

pub fn Currency.of(code: Str) -> Currency? {
  if known_codes.has(code) { Currency { code } } else { none }
}

// How many decimal places the minor unit is. A slip that names no currency is read in hundredths.
pub fn decimal_places(currency: Currency?) -> Size {
  known = currency else return 2
  (_, fraction) = messages.Money.minor(1, known.code).amount.cut('.')
  fraction?.size else 0
}

// A number as it's written: "2.5m" has the digits "2" and "5", and a `power` of ten of 6. It
// `is_bare` if it has no currency, scale or comma of its own.
pub data Figure { whole: Text, fraction: Text = "", power: u8 = 0, is_bare: Bool = false }
  where is_digits(whole) and is_digits(fraction) and whole.size > 0

pub fn Figure.of(whole: Str, fraction: Str, power: u8, is_bare: Bool = false) -> Figure? {
  if whole.is_empty() or not is_digits(whole) or not is_digits(fraction) { return none }
  Figure { whole, fraction, power, is_bare }
}

fn is_digits(text: Str) -> Bool { text.bytes.all(byte => byte.is_digit()) }

// It's bare, under 10,000 and not zero, so it may well be a multiple, a year or a period.
pub fn Figure.is_small_and_bare(self) -> Bool {
  claim result
    == (@is_bare and @power == 0 and @excess_over(0, 0) > 0 and @excess_over(10_000, 0) < 0)

  if not @is_bare or @power > 0 { return false }

  proof a_fraction_is_under_one(@whole.bytes, @fraction.bytes)
  whole = @whole.parse_digits(10) else return false
  whole < 10_000 and (whole > 0 or @fraction.bytes.any(digit => digit != '0'))
}

pub type Inexact = too_precise | too_large

// How a figure compares with a number of minor units, with no division: it's 0 if they're equal,
// and positive if the figure is more.
pub spec fn Figure.excess_over(self, units: Int, places: Int) -> Int {
  value_of_digits(@whole + @fraction, 10) * Int(10).power(places + @power)
    - units * Int(10).power(@fraction.size)
}

// It has a digit beyond the minor unit. A zero counts too, unless the figure has a scale.
pub spec fn Figure.is_too_precise(self, places: Int) -> Bool {
  any at in max(places + @power, 0)..@fraction.size { @power == 0 or @fraction[at] != '0' }
}

// Works on the digits, so that nothing can be rounded.
pub fn Figure.minor_units(self, currency: Currency?) -> Amount {
  spec minor = decimal_places(currency)

  // Nothing is rounded.
  claim if succeeds { @excess_over(result, minor) == 0 }

  // A figure is refused just when it's too precise, or else too large.
  claim (fails :too_precise) == @is_too_precise(minor)
  claim (fails :too_large)
    == (not @is_too_precise(minor) and @excess_over(Int.max_value(), minor) > 0)

  places = decimal_places(currency) + @power

  // Spare zeros only go from a scaled figure, since "EUR 5.000" may well mean five thousand.
  var fraction = @fraction[..]
  while @power > 0 and fraction.ends_with("0") {
    invariant fraction.size <= @fraction.size and fraction.bytes == @fraction.bytes[..fraction.size]
    invariant every at in fraction.size..@fraction.size { @fraction[at] == '0' }
    invariant @power > 0 or fraction.size == @fraction.size

    fraction = fraction[..fraction.size - 1]
  }

  if fraction.size > places { fail Inexact.too_precise }

  digits = @whole + fraction.pad_end(places, '0')
  proof each_digit_is_a_char(fraction)
  proof moving_the_point(@whole.bytes + fraction.bytes, fraction.size, @fraction.size, places)
  prove @excess_over(value_of_digits(digits, 10), minor) == 0
  digits.parse_digits(10) else fail Inexact.too_large
}

// As in "USD 5,000,000" or "USD 0.01".
pub fn show(amount: Amount, currency: Currency?) -> Text {
  places = decimal_places(currency)
  unit = Int(10).pow(places)
  var number = (amount / unit).with_commas()
  if amount % unit != 0 { number.add(".{(amount % unit).zero_pad(places)}") }
  with_code(number, currency)
}

// As in "USD 2.25m" or "GBP 250k". An amount that has no short form is shown in full.
pub fn show_short(amount: Amount, currency: Currency?) -> Text {
  Short { number, scale } = shorten(amount, currency) else return show(amount, currency)
  with_code(number.text().without_trailing_zeros().with_commas() + scale.letter, currency)
}

fn with_code(take number: Text, currency: Currency?) -> Text {
  if currency is some(known) { "{known.code} {number}" } else { number }
}

table Scale | letter: Str | size: Int {
  thousands | "k"         | 1000
  millions  | "m"         | 1_000_000
}

type TwoPlaces = Decimal(2)
data Short { number: TwoPlaces, scale: Scale }

// Returns none if the amount is under a thousand, or if two decimal places can't hold it exactly.
fn shorten(amount: Amount, currency: Currency?) -> Short? {
  spec one = Int(10).power(decimal_places(currency))
  spec size = if amount >= 1_000_000 * one { 1_000_000 } else { 1000 }

  // Nothing is rounded.
  claim if result is some(short) { short.number.units * short.scale.size * one == 100 * amount }

  // It's in millions from a million up, and there's a short form whenever one would be exact.
  claim if result is some(short) { short.scale.size == size }
  claim (result is not none) == (amount >= 1000 * one and (100 * amount) % (size * one) == 0)

  unit = Int(10).pow(decimal_places(currency))
  if amount / unit < Scale.thousands.size { return none }

  scale: Scale = if amount / unit < Scale.millions.size { :thousands } else { :millions }
  hundredth = unit * (scale.size / 100)
  if amount % hundredth != 0 { return none }
  Short { number: TwoPlaces.units(amount / hundredth), scale }
}
