// Reads the currency before or after an amount, from its code, its sign or its name.

import unicode
import ./money { Currency }
import ./words {
  after_phrase, after_spaces, after_wrap, first_word, starts_with_digit, take_letters,
}

// A bare "$" isn't here, since a code beside it says which dollar it is.
const symbols: List<(Text, Text)> = [
  ("US$", "USD"),
  ("A$", "AUD"),
  ("AU$", "AUD"),
  ("C$", "CAD"),
  ("CA$", "CAD"),
  ("HK$", "HKD"),
  ("NZ$", "NZD"),
  ("S$", "SGD"),
  ("R$", "BRL"),
  ("£", "GBP"),
  ("€", "EUR"),
  ("¥", "JPY"),
  ("₹", "INR"),
]

pub fn dollars_if(has_dollar_sign: Bool) -> Currency? {
  if has_dollar_sign { Currency.of("USD") } else { none }
}

pub fn take_currency(edit rest: Str) -> Currency? {
  if after_phrase(rest, "us dollars") is some(after) {
    rest = after
    return Currency.of("USD")
  }

  for (symbol, code) in symbols {
    rest = rest.strip_prefix(symbol) else continue
    return Currency.of(code)
  }

  var ahead: Str = rest
  word = take_letters(edit ahead).upper_ascii()

  // These two are codes, but in "all risks" or "top layer" they're English.
  if word is "ALL" | "TOP" and not first_word(after_spaces(ahead)).is_empty() { return none }

  currency = try Currency.of(match word {
    "DOLLARS" => "USD"
    "EURO" | "EUROS" => "EUR"
    "POUNDS" | "STERLING" => "GBP"
    "YEN" => "JPY"
    else => word[..]
  })

  rest = ahead
  currency
}

pub fn take_trailing_currency(edit rest: Str) -> Currency? {
  var ahead = after_wrap(rest)
  is_on_next_line = ahead.size < after_spaces(rest).size
  if ahead.strip_prefix("(") is some(inside) {
    ahead = inside
    bracketed = try take_currency(edit ahead)
    rest = try ahead.strip_prefix(")")  // Otherwise it's a conversion, as in "5m (EUR 4.6m)".
    return bracketed
  }

  has_dollar_sign = ahead.starts_with("$")
  ahead = ahead.trim_prefix("$")
  currency = try (take_currency(edit ahead) else dollars_if(has_dollar_sign))

  // The next line starts with an amount of its own.
  if is_on_next_line and starts_with_digit(after_spaces(ahead)) { return none }
  rest = ahead
  currency
}

const money_words: List<Text> = [
  "dinars", "dirhams", "dollars", "francs", "krona", "krone", "kroner", "kronor", "lira", "pesos",
  "pounds", "rand", "reais", "renminbi", "riyals", "rmb", "rupees", "shillings", "yuan", "zloty",
]

// Takes a currency that has no code here, as in "5m Hong Kong dollars" or "5m ₩", so that the
// amount doesn't pass for one in the slip's currency.
pub fn take_unknown_currency(edit rest: Str) -> Bool {
  var ahead = after_spaces(rest)
  if ahead.next_char() is some(sign) and unicode.category(sign).label == "Sc" {
    rest = ahead
    return true
  }

  ahead = rest
  for _ in 0..3 {
    ahead = after_wrap(ahead)
    if money_words.has(take_letters(edit ahead).lower_ascii()) {
      rest = ahead
      return true
    }
  }

  false
}
