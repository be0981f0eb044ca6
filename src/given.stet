// Reads the currency that a heading or a currency line gives.
part of denomination

// It's `unclear` if it could be one of several, as "francs" could, or has no code here.
pub type Given = known(Currency) | unclear

// As in "Layer 2 (Swiss Francs)" or "Layer 2 in euros", but not "Layer 2 Sterling Mutual".
pub fn take_heading_currency(edit rest: Str) -> Given? {
  aside = Aside.after_amount(rest)
  line = aside.text.cut('\n').0
  named = if aside.is_bracketed { name_in_brackets(line) } else { full_name_at_start(line) }
  if named is some((given, size)) {
    rest = aside.text[size..]
    return given
  }

  var ahead: Str = rest
  currency = try currencies.take_currency_in_aside(edit ahead)
  if not aside.is_bracketed and has_word_outside(ahead, money_links) { return none }

  rest = ahead
  :known(currency)
}

// `line` follows an opening bracket. Returns the currency, and the size up to and with the closing
// one.
fn name_in_brackets(line: Str) -> (Given, Size)? {
  var depth = 1
  for at, byte in line.bytes {
    if byte is '(' | '[' { depth += 1 }
    if byte is ')' | ']' { depth -= 1 }
    if depth > 0 { continue }

    name = unicode.trim(line[..at])
    if currencies.is_english(name, :after_heading) { return none }
    return (try (given_by_name(name) else given_by_code_apart(name)), at + 1)
  }

  none
}

// As in "Brazilian Real (BRL)" or "NGN - Naira", but not "EUR equivalent".
fn given_by_code_apart(name: Str) -> Given? {
  currency = try only_code_in(name)
  is_apart = name.replace(" - ", ",")
    .split_in(ascii_set("(),"))
    .any(part => unicode.trim(part) == currency.code)
  if is_apart and not name.bytes.any(byte => byte.is_digit()) { :known(currency) } else { none }
}

// With no brackets, a short form such as "Canadian" may as well be a territory.
fn full_name_at_start(line: Str) -> (Given, Size)? {
  name = line[..line.find_in(ascii_set(":,;")) else line.size]
  undotted = name.replace(".", "")
  var rest = undotted[..]
  if currencies.take_name(edit rest) is none { none } else { (try given_by_name(name), name.size) }
}

// What a line has after "Currency:", if it starts so, after any list's marker, and has more on it.
pub fn rest_of_currency_line(line: Str) -> Str? {
  after_word = try after_phrase(markers.after_marker(line) else line, "currency")
  rest = unicode.trim(try after_spaces(after_word).strip_prefix(":"))
  if rest.is_empty() { none } else { rest }
}

// Returns none if the line's words aren't known at all.
fn given_by_line(rest: Str) -> Given? { given_by_name(rest) else :known(try only_code_in(rest)) }

// The currency whose code is in the text, in capitals, if there's just one.
fn only_code_in(text: Str) -> Currency? {
  var found: Currency? = none, rest = text
  while not rest.is_empty() {
    var ahead: Str = rest
    word = take_letters(edit rest)
    if word.is_empty() { _ = rest.next_char() }
    if Currency.of(word) is none { continue }

    currency = currencies.take_currency(edit ahead) else continue
    if found is not none and found != currency { return none }
    found = currency
  }

  found
}

// A currency's code, sign or name, with nothing else.
fn given_by_name(written: Str) -> Given? {
  name = written.replace(".", "").replace("(", " ").replace(")", " ")
  var rest = unicode.trim(name)
  if currencies.is_english(rest, :as_name) { return none }

  var ahead: Str = rest
  if rest == "$" { return :known(try currencies.dollars_if(true)) }
  if currencies.take_currency(edit ahead) is some(currency) and ahead.is_empty() {
    return :known(currency)
  }

  // One name may narrow down another, as in "Norwegian Kroner (NOK)".
  var codes = (try currencies.take_possible_codes(edit rest)).words().map(code => "{code}")
  while not rest.is_empty() {
    rest = after_spaces(rest)
    others = try currencies.take_possible_codes(edit rest)
    codes.retain(code => others.contains(code))
  }

  if codes is [code] and Currency.of(code) is some(currency) { :known(currency) } else { :unclear }
}
