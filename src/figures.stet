// Reads an amount as a slip writes it, such as "USD 5,000,000", "£2.5m" or "10 million euros".
// Where a figure could be read in two ways, it's called malformed and isn't guessed at.

import unicode
import ./currencies
import ./markers
import ./money { Currency, Figure }
import ./words {
  after_any_phrase, after_phrase, after_spaces, after_wrap, first_word, last_word,
  starts_with_digit, take_digits, take_letters,
}

// It `is_bare` as a Figure is, but may be so even if it's malformed. With only digits and points,
// it may as well be a clause number or a day.
pub data Written {
  figure: Figure?,  // none if it's malformed
  currency: Currency?,
  is_bare: Bool,
  size: Size,  // how many bytes it takes up
}

// It's marked as money, or is too long for a count, a clause number or a year.
pub fn Written.is_surely_money(self) -> Bool {
  not @is_bare or (@figure is some(figure) and figure.whole.size > "2027".size)
}

// It has a currency, but is under a thousand. That's more likely the start of an amount than all of
// one.
pub fn Written.is_small(self) -> Bool {
  @currency is not none and @figure is some(figure) and figure.power == 0 and figure.whole.size <= 3
}

// Returns none if the text doesn't start with a number, or if that's a percentage, a date or a
// time.
pub fn read(text: Str) -> Written? {
  written = try read_start(text)
  figure = written.figure else return written

  // To use just the start of "2½m" or "5 to 10m" would be to round it.
  after = text[written.size..]
  rest = after_odd_digits(after)
    else after_fraction(after, figure)
    else after_stray_digits(after, written)
    else after_scale_in_aside(after, figure)
    else after_stray_scale(after, written)
    else after_smaller_part(after, figure)
    else after_top_of_range(after, written)
    else return written
  Written { ..written, figure: none, is_bare: false, size: text.size - rest.size }
}

fn read_start(text: Str) -> Written? {
  var rest = text
  var is_negative = take_minus(edit rest)
  prefix = currencies.take_currency(edit rest)
  rest = after_wrap(rest)
  has_dollar_sign = rest.starts_with("$")
  rest = after_wrap(rest.trim_prefix("$"))
  if take_minus(edit rest) { is_negative = true }

  numeral = take_numeral(edit rest)
  if numeral.is_empty() or is_percentage(rest) { return none }

  after_numeral: Str = rest
  power = take_scale(edit rest)
  is_doubtful = may_be_prose(after_numeral[..after_numeral.size - rest.size], numeral)
    or is_doubtful_scale(rest)
    or take_scale(edit rest) is not none

  // The full stop in "5 Mio. EUR" doesn't end a sentence.
  is_abbreviated = last_word(text[..text.size - rest.size]).equals_no_case_ascii("mio")
  if is_abbreviated and prefix is none and not has_dollar_sign { rest = rest.trim_prefix(".") }

  trailing = if prefix is none { currencies.take_trailing_currency(edit rest) } else { none }
  currency = prefix else trailing else currencies.dollars_if(has_dollar_sign)
  is_marked = currency is not none or power is not none
  if not is_marked and (numeral.has('/') or numeral.has(':')) { return none }

  tail = take_tail(edit rest)
  has_unclear_currency = (prefix is none
      and trailing is none
      and currencies.take_unknown_currency(edit rest))
    or currencies.take_other_currency(edit rest, currency)
    or (has_dollar_sign
      and currency is some(named)
      and not currencies.is_written_with_dollar_sign(named))
  is_malformed = is_negative or is_doubtful or has_unclear_currency or not tail.is_empty()
  is_bare = not is_marked
    and not has_unclear_currency
    and numeral.bytes.all(byte => byte.is_digit() or byte == '.')
  Written {
    figure: if is_malformed { none } else { figure_of(numeral, power else 0, is_bare) },
    currency,
    is_bare,
    size: text.size - rest.size,
  }
}

// Whether what follows some digits makes them part of a longer figure, as it does in "5 million",
// "5,000", "5 000", "5-10m" or "5%". A colon doesn't, and nor does the amount in "Layer 1 500,000".
pub fn goes_on(after_digits: Str) -> Bool {
  if after_digits.starts_with(":") { return false }

  var rest = after_digits
  after_joined_group(rest) is not none
    or (after_spaced_group(rest) is not none and after_spaces(rest).starts_with("0"))
    or is_percentage(rest)
    or take_scale(edit rest) is not none
    or not take_tail(edit rest).is_empty()
}

// Whether a figure that's malformed has a currency, a scale or a comma anywhere in it.
pub fn has_mark(written: Str) -> Bool {
  written.trim_suffix(",").has(',')
    or written.chars.any(char => unicode.category(char) is :currency_symbol)
    or unicode.split_where(written, char => not unicode.is_letter(char)).any(word => {
      power_of(word.lower_ascii()) is not none
        or currencies.starts_with_mention(word)
        or currencies.after_name(word) is not none
    })
}

fn take_minus(edit rest: Str) -> Bool {
  rest = rest.strip_prefix("-") else rest.strip_prefix("−") else return false
  true
}

// Takes digits and whatever joins them, so that "5'000'000" or "5 000 000" isn't read as 5.
pub fn take_numeral(edit rest: Str) -> Str {
  start: Str = rest
  if not starts_with_digit(rest.trim_prefix(".")) { return "" }

  _ = take_digits(edit rest)
  while (after_joined_group(rest) else after_spaced_group(rest)) is some(after) { rest = after }
  start[..start.size - rest.size]
}

fn after_joined_group(text: Str) -> Str? {
  var rest = text
  joiner = try rest.next_char()
  if joiner is not ',' | '.' | '\'' | '’' | '_' | '/' | ':' { return none }
  if take_digits(edit rest).is_empty() { none } else { rest }
}

// Three digits after a space may be the next three of the same number, unless they begin an item of
// a list.
fn after_spaced_group(text: Str) -> Str? {
  var rest = after_wrap(text.trim_prefix(","))
  is_in_next_column = text.starts_with("  ") or text.starts_with("\t")
  space = text[..text.size - rest.size]
  if take_digits(edit rest).size != 3 or is_in_next_column { return none }
  if space.has(markers.blank) or is_percentage(rest) { none } else { rest }
}

// The last place after `start` where a number's digits go on over a line's end, or a comma and a
// space, into what could be an amount of its own. Returns where the one ends and the other starts.
pub fn last_seam(text: Str, start: Size) -> (Size, Size)? {
  for end in reverse start + 1..text.size {
    if not text[end - 1].is_digit() or text[end].is_digit() or text[end].is_letter() { continue }

    next = text.size - (after_spaced_group(text[end..]) else continue).size - 3
    between = text[end..next]
    if between != "," and between.starts_with(",") != between.has('\n') {
      return if may_stand_alone(text[next..]) { (end, next) } else { none }
    }
  }

  none
}

// The number has a thousands comma or a scale, and doesn't start with "00".
fn may_stand_alone(text: Str) -> Bool {
  var rest = text
  numeral = take_numeral(edit rest)
  has_thousands = numeral.cut('.').0.split(',').get(1)?.size == 3
  (has_thousands or take_scale(edit rest) is not none)
    and not numeral.starts_with("00")
    and not numeral.chars.any(char => char.is_space())
}

// The point is a full stop, and any commas have to mark thousands.
fn figure_of(numeral: Str, power: u8, is_bare: Bool) -> Figure? {
  (whole, fraction) = numeral.cut('.')
  groups = whole.split(',').list()
  if groups.size > 1 and (groups[0].size > 3 or groups[0].starts_with("0")) { return none }
  if groups[1..].any(group => group.size != 3) { return none }
  Figure.of(groups.join(""), fraction else "", power, is_bare)
}

const rate_words: List<Text> = ["per cent", "percent", "pct", "per mille"]

fn is_percentage(after_number: Str) -> Bool { after_percent_sign(after_number) is not none }

fn after_percent_sign(text: Str) -> Str? {
  var rest = after_spaces(text)
  if rest.next_char() is some('%' | '％' | '‰') { rest } else { after_any_phrase(text, rate_words) }
}

// Returns what follows a percentage such as "100%" or "33 1/3 per cent".
pub fn after_percentage(text: Str) -> Str? {
  var rest = text
  if take_numeral(edit rest).is_empty() { return none }

  rest = after_spaces(rest)
  _ = take_numeral(edit rest)
  after_percent_sign(rest)
}

table power_of(word: Str) -> u8? {
  "hundred"                         => 2
  "k" or "thousand" or "thousands"  => 3
  "lakh" or "lakhs"                 => 5
  "m" or "mm" or "mn" or "mln" or "mio" or "mil" or "mill" or "million" or "millions" => 6
  "cr" or "crore" or "crores"       => 7
  "b" or "bn" or "bln" or "billion" or "billions" => 9
  "tn" or "trillion" or "trillions" => 12
  else                              => none
}

pub fn take_scale(edit rest: Str) -> u8? {
  if is_doubtful_scale(rest) { return none }

  // A single letter on the next line is the label of a list's item.
  var ahead = if first_word(after_wrap(rest)).size == 1 {
    after_spaces(rest)
  } else {
    after_wrap(rest)
  }

  power = try power_of(take_letters(edit ahead).lower_ascii())
  rest = ahead
  power
}

// A letter that stands apart, as in "5,000 b) Aggregate" or "5,000 M&D", may not be a scale.
fn is_doubtful_scale(rest: Str) -> Bool {
  var ahead = after_spaces(rest)
  is_apart = ahead.size < rest.size
  word = take_letters(edit ahead)
  is_apart
    and word.size == 1
    and power_of(word.lower_ascii()) is not none
    and (ahead.starts_with(")") or ahead.starts_with("&"))
}

// A number of five digits or more is likely complete, so a lone letter after it ("500,000 M & D")
// or a capital on the next line ("MN and WI") may be no scale. `scale` has the space before it.
fn may_be_prose(scale: Str, numeral: Str) -> Bool {
  word = last_word(scale)
  is_apart = word.size < scale.size
  begins_line = scale.has('\n') and word != word.lower_ascii()
  is_apart and (word.size == 1 or begins_line) and numeral.cut('.').0.replace(",", "").size >= 5
}

// Takes what's stuck to the end of an amount, as in "5x", "5m2" or the range "5m-10m".
fn take_tail(edit rest: Str) -> Str {
  var ahead: Str = rest
  first = ahead.next_char() else return ""
  is_range = first is '-' | '–' | '/'
    and (starts_with_digit(ahead)
      or currencies.take_currency(edit ahead) is not none
      or ahead.starts_with("$"))
  if not (is_range or first.is_digit() or unicode.is_letter(first)) { return "" }

  (tail, after) = unicode.split_prefix_where(rest, char => not char.is_space())
  rest = after
  tail
}

fn after_non_spaces(text: Str) -> Str {
  unicode.split_prefix_where(text, char => not char.is_space()).1
}

// A numeral that isn't ASCII, as in "5½", or more digits after an unusual sign, as in "5·5".
fn after_odd_digits(text: Str) -> Str? {
  var rest = text
  first = try rest.next_char()
  is_numeral = unicode.category(first) is :decimal_number | :other_number
  is_odd = first is '`' | '^' | '\u{80}'..='\u{10ffff}' and not first.is_space()
  joins_digits = is_odd and not take_numeral(edit rest).is_empty() and not is_percentage(rest)
  if is_numeral or joins_digits { after_non_spaces(text) } else { none }
}

const fractions_in_words: List<Text> = [
  "and a half", "and one half", "and a quarter", "and three quarters",
]

// As in "2 ½m", "2 1/2m" or "2 and a half million".
fn after_fraction(text: Str, figure: Figure) -> Str? {
  var rest =
    try (after_any_phrase(text, fractions_in_words) else after_fraction_in_digits(text, figure))
  _ = take_scale(edit rest)
  rest
}

fn after_fraction_in_digits(text: Str, figure: Figure) -> Str? {
  var rest = after_spaces(text)
  if rest.chars.next() is some('¼'..='¾' | '⅐'..='⅞') { return after_non_spaces(rest) }

  // After a scale, "1/4" is more likely a date.
  numeral = take_numeral(edit rest)
  if figure.power == 0 and numeral.count("/") == 1 and numeral.size <= "10/12".size {
    rest
  } else {
    none
  }
}

// Digits that are cut off from their number, as in "50 00", "5,250 ,500" or "USD 5. 5m".
fn after_stray_digits(text: Str, written: Written) -> Str? {
  if (try written.figure).power > 0 { return none }

  spaced = after_spaces(text)
  rest = after_spaces(if spaced.get(0) is some(',' | '.') { spaced[1..] } else { spaced })
  if not starts_with_digit(rest) { return none }

  more = try read_start(rest)
  gap = text[..text.size - rest.size]
  is_cut_off = written.is_small() or gap == " ," or (gap.is_blank() and rest.starts_with("00"))
  if is_cut_off { rest[more.size..] } else { none }
}

// As in "5 (million)", "5,000 ('000)" or "5 in millions".
fn after_scale_in_aside(text: Str, figure: Figure) -> Str? {
  if figure.power > 0 { return none }

  inside = after_spaces(text).strip_prefix("(")
    else return after_any_phrase(text, ["in thousands", "in millions", "in billions"])
  scale = after_spaces(after_phrase(inside, "in") else inside)
  word = first_word(scale)
  is_scale = word.size > 1  // "(b)" is a label.
    and power_of(word.lower_ascii()) is not none
    and scale[word.size..].starts_with(")")
  is_zeros = scale.trim_prefix("'").trim_prefix("’").starts_with("000")
  if is_scale or is_zeros { inside.cut(')').1 } else { none }
}

// A scale that's cut off from its number, as in "5-million", "5.m" or an "m" on the next line.
fn after_stray_scale(text: Str, written: Written) -> Str? {
  if (try written.figure).power > 0 { return none }

  var wrapped = after_wrap(text)
  if written.is_small() and power_of(take_letters(edit wrapped).lower_ascii()) is not none {
    return wrapped
  }

  var rest = text
  first = try rest.next_char()
  is_joiner = first is '-' | '.' | ',' or unicode.category(first) is :format
  if is_joiner and power_of(take_letters(edit rest).lower_ascii()) is not none {
    rest
  } else {
    none
  }
}

// As in "5 million 500 thousand".
fn after_smaller_part(text: Str, figure: Figure) -> Str? {
  var rest = try text.strip_prefix(" ")
  if take_numeral(edit rest).is_empty() { return none }
  if (try take_scale(edit rest)) < figure.power { rest } else { none }
}

// As in "5 to 10m" or "USD 5m - USD 10m".
fn after_top_of_range(text: Str, bottom: Written) -> Str? {
  rest = try after_range_link(text)
  top = try read_start(rest)

  // Neither "5m - 2 reinstatements" nor the count in "2 - USD 1m each" starts a range.
  is_price = bottom.is_bare and not starts_with_digit(rest)
  if top.is_surely_money() and not is_price { rest[top.size..] } else { none }
}

// A dash at either end of a line isn't a range's.
pub fn after_range_link(text: Str) -> Str? {
  after_phrase(text, "to").map(after => after_wrap(after))
    else after_spaces(try after_dash(after_spaces(text)))
}

fn after_dash(text: Str) -> Str? {
  var rest = text
  if is_dash(try rest.next_char()) { rest } else { none }
}

pub fn is_dash(char: Char) -> Bool { char == '−' or unicode.category(char) is :dash_punctuation }
