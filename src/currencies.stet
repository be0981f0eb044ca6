// Reads the currency before or after an amount, from its code, its sign or its name.

part currency_names

import unicode
import ./money { Currency }
import ./words {
  after_any_phrase, after_phrase, after_spaces, after_wrap, first_word, has_word_outside,
  share_links, starts_with_digit, take_letters, trailing_links,
}

pub fn dollars_if(has_dollar_sign: Bool) -> Currency? {
  if has_dollar_sign { Currency.of("USD") } else { none }
}

pub fn take_currency(edit rest: Str) -> Currency? {
  for (name, code) in read_phrases {
    rest = after_phrase(rest, name) else continue
    return Currency.of(code)
  }

  for (symbol, code) in symbols {
    rest = rest.strip_prefix(symbol) else continue
    return Currency.of(code)
  }

  var ahead: Str = rest
  word = take_letters(edit ahead).upper_ascii()
  if word.is_empty() { return none }  // This is only for speed.
  if is_english(word, :before_word) and not first_word(after_spaces(ahead)).is_empty() {
    return none
  }

  currency = try Currency.of(read_words.first_where(((name, _)) => name == word)?.1 else word)
  rest = ahead
  currency
}

pub fn take_trailing_currency(edit rest: Str) -> Currency? {
  take_next_currency(edit rest) else take_currency_in_aside(edit rest)
}

fn take_next_currency(edit rest: Str) -> Currency? {
  var ahead = after_wrap(rest)
  is_on_next_line = ahead.size < after_spaces(rest).size
  if ahead.strip_prefix("(") is some(inside) {
    ahead = inside
    bracketed = try take_currency(edit ahead)
    rest = try ahead.strip_prefix(")")  // Otherwise it's a conversion, as in "5m (EUR 4.6m)".
    return bracketed
  }

  has_dollar_sign = ahead.starts_with("$")
  ahead = ahead.trim_prefix("$")
  currency = try (take_currency(edit ahead) else dollars_if(has_dollar_sign))

  // The next line starts with an amount of its own.
  if is_on_next_line and starts_with_digit(after_spaces(ahead)) { return none }
  rest = ahead
  currency
}

// Where a currency may be named on an amount's line, as in "5m in EUR", "5m [EUR]" or "5m, EUR".
pub data Aside { text: Str, is_bracketed: Bool, follows_punctuation: Bool }

pub fn Aside.after_amount(rest: Str) -> Aside {
  next = after_spaces(rest.strip_prefix(".-") else rest.strip_prefix("/-") else rest)
  var past = next
  follows_punctuation = past.next_char() is some(',' | ':' | '|' | '-' | '–' | '—')
  start = if follows_punctuation { after_spaces(past) } else { next }
  inside = start.strip_prefix("(") else start.strip_prefix("[")
  text = after_spaces(inside else start)
  Aside {
    text: if first_word(text).equals_no_case_ascii("in") {
      after_spaces(text["in".size..])
    } else {
      text
    },
    is_bracketed: inside is not none,
    follows_punctuation,
  }
}

// What's left once the aside is closed. It's none if the currency is about something else, as in
// "USD 5m (EUR equivalent)", "USD 5m, Euro losses" or "USD 5m EUR 4.6m".
fn Aside.close(self, after_currency: Str) -> Str? {
  from after_currency

  next = after_spaces(after_currency)
  if @is_bracketed { return next.strip_prefix(")") else next.strip_prefix("]") }
  if @follows_punctuation and has_word_outside(next, trailing_links) { return none }
  if starts_with_digit(next.trim_prefix("$")) { none } else { after_currency }
}

pub fn take_currency_in_aside(edit rest: Str) -> Currency? {
  aside = Aside.after_amount(rest)
  var ahead = aside.text.trim_prefix("$")
  currency = try (take_clear_currency(edit ahead) else dollars_if(aside.text.starts_with("$")))
  rest = try aside.close(ahead)
  currency
}

// Passes over a code that may be an English word, as in "in all" or "USD 5m try".
fn take_clear_currency(edit rest: Str) -> Currency? {
  word = first_word(rest)
  is_code = Currency.of(word.upper_ascii()) is not none
  if is_code and (word != word.upper_ascii() or is_english(word, :in_aside)) { return none }
  take_currency(edit rest)
}

// Whether the text starts with a code, a sign or any word of a currency's name.
pub fn starts_with_mention(text: Str) -> Bool {
  var rest = text
  word = first_word(text).lower_ascii()
  take_currency(edit rest) is not none or common_names.any(((name, _)) => name.words().has(word))
}

// Takes a currency that has no code here, as in "5m Hong Kong dollars" or "5m ₩", so that the
// amount doesn't pass for one in the slip's currency.
pub fn take_unknown_currency(edit rest: Str) -> Bool {
  var ahead = after_spaces(rest)
  if ahead.next_char() is some(sign) and unicode.category(sign).label == "Sc" {
    rest = ahead
    return true
  }

  ahead = rest
  for _ in 0..3 {
    ahead = after_wrap(ahead)
    if after_any_phrase(ahead, share_links) is not none { return false }

    word = take_letters(edit ahead)
    if word.is_empty() and not ahead.starts_with("\n") { return false }  // This is only for speed.
    if common_names.any(((name, _)) => name.equals_no_case_ascii(word)) {
      rest = ahead
      return true
    }
  }

  false
}

// Takes a currency after an amount that can't be the amount's `own`, as in "US$5m CAD" or
// "5m (Swiss francs)".
pub fn take_other_currency(edit rest: Str, own: Currency?) -> Bool {
  aside = Aside.after_amount(rest)
  var ahead = aside.text
  codes = take_possible_codes(edit ahead) else return false
  if own is some(currency) and codes.contains(currency.code) { return false }
  rest = aside.close(ahead) else return false
  true
}

// Passes over a currency that's named again after an amount, as in "GBP 5m pounds sterling".
pub fn after_repeated_name(text: Str) -> Str {
  if after_spaces(text).get(0) is none | some('\n') { return text }  // This is only for speed.

  aside = Aside.after_amount(text)
  var rest = aside.text
  if take_possible_codes(edit rest) is none {
    rest = aside.text
    if short_name(take_letters(edit rest).lower_ascii()) is none { return text }
  }

  aside.close(rest) else text
}

// Passes over any currency's name, code or sign, even one that no amount is read in.
pub fn after_name(text: Str) -> Str? {
  var rest = text
  if take_possible_codes(edit rest) is none { none } else { rest }
}

// The codes that a name, a code or a sign can stand for. An unknown sign has none.
pub fn take_possible_codes(edit rest: Str) -> Text? {
  if take_name(edit rest) is some(codes) { return codes }
  if take_clear_currency(edit rest) is some(currency) { return currency.code }

  initials = take_letters(edit rest)
  if short_name(initials.lower_ascii()) is some(codes) and not rest.starts_with("$") {
    return if has_word_outside(rest, trailing_links) { none } else { codes }
  }

  sign = try rest.next_char()
  if unicode.category(sign) is not :currency_symbol { return none }
  if sign == '$' and initials.is_empty() { "{dollar_codes} {peso_codes}" } else { "" }
}

// A name may be singular, and have up to two capitalized words before it, as in "Swiss franc".
pub fn take_name(edit rest: Str) -> Text? {
  var ahead: Str = rest
  for _ in 0..3 {
    if first_word(ahead).is_empty() { return none }

    for (name, codes) in common_names {
      if name[0] != ahead[0].lower_ascii() { continue }  // This is only for speed.

      rest = after_phrase(ahead, name) else after_phrase(ahead, name.trim_suffix("s")) else continue
      return codes
    }

    word = take_letters(edit ahead)
    if word[0] is not 'A'..='Z' or word.lower_ascii() is "or" | "and" | "million" { return none }
    ahead = after_spaces(ahead)
  }

  none
}
