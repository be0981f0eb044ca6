// Finds the value that comes before a phrase. The text is read from left to right, by the reader
// that's used after a phrase, so that an amount means the same on either side.

part any_value

import unicode
import ./counts
import ./currencies
import ./denomination
import ./figures
import ./headings { Names }
import ./phrases { Term }
import ./reading { Found, Span }
import ./words {
  after_any_phrase, after_spaces, after_wrap, before_spaces, before_word, first_word, last_word,
  money_links, starts_with_digit, take_letters,
}

// The text before a phrase, which ends where the phrase begins. What's before `start` belongs to
// something else, which is a term with its value if the gap `follows_term`. `heading_end` is given
// if the mark before the phrase is a heading.
pub data Gap {
  text: Str,
  start: Size,
  heading_end: Size?,
  names: Names,
  follows_term: Bool = false,
}

// Starts the gap after the value that the phrase before it has.
pub fn Gap.pass_value(edit self, found: Found, is_of_term: Bool) {
  @follows_term = is_of_term and (found.end > @start or @heading_end != @start)
  if found.end <= @start { return }

  @start = @with_rest(found).end

  // In "xs 5m (USD 15m aggregate)", the bracket holds a term, and not a conversion.
  bracket = found.end + (@text[found.end..@start].find_last('(') else return)
  is_open = open_brackets(@text[bracket..@start]) > 0 and @joins(@start, false)
  if is_of_term and is_open { @start = bracket }
}

// The amount that's joined to the end of the gap, as in "USD 5m each loss, xs".
pub fn Gap.joined_amount(self) -> Found? {
  found = try @last_amount(:limit)
  if @joins(found.end, @begins_line(found.start)) { found } else { none }
}

// Whether only spaces, commas and linking words lead from `from` to the end of the gap.
pub fn Gap.joins(self, from: Size, may_wrap: Bool) -> Bool {
  between = @text[from..]
  after_join(between, @names).is_empty() and (may_wrap or not between.has('\n'))
}

// The amount that the gap ends with, apart from the layer's own name or a year.
pub fn Gap.straight_amount(self, term: Term) -> Found? {
  if before_word(@text, "the") is not none { return none }  // This is only for speed.

  found = try @last_amount(term)
  between = @text[found.end..]
  rest = after_spaces(reading.after_names_and_years(between, @names))
  if rest.is_empty() and not between.has('\n') { found } else { none }
}

// The count, or the list of priced counts, that runs into the phrase. It may go on after that.
pub fn Gap.straight_count(self, lists: counts.Lists) -> Found? {
  var at: Size = @start, line_end: Size = 0
  while @next_value_start(at) is some(next) {
    if line_end <= next { line_end = next + @text[next..].find_or_end('\n') }
    first = counts.read_leading(@text, next, @text[next..line_end]) else {
      at = @text.size - after_word_or_number(@text[next..]).size
      continue
    }

    is_other = @is_clause_title(lists.slip, first.span()) or ends_with_layer_numbers(@text[..next])
    var found = lists.add_up(first, @text.size)
    if found.end > line_end
        and not (@begins_term(first) or reading.is_only_punctuation(@text[@start..next])) {
      // "Instalments: 4 at 25%" doesn't run on into the next line's count.
      found = lists.add_up(first, @text.size, spans_lines: false)
    }

    if found.end > @text.size {
      return if is_other { none } else { found }
    }

    at = found.end
  }

  none
}

// As in "7.1 Reinstatements".
fn Gap.is_clause_title(self, slip: Str, number: Span) -> Bool {
  @text[number.start..number.end].has('.')
    and after_spaces(@text[number.end..]).is_empty()
    and slip[@text.size] is 'A'..='Z'
}

// As in "Layers 1, 2 and", so that the next number is a layer's too.
fn ends_with_layer_numbers(text: Str) -> Bool {
  lead = before_word(text, "and") else return false
  (prose, numbers) = unicode.split_suffix_where(lead, char => char is '0'..='9' | ',' | ' ')
  not numbers.is_blank() and last_word(prose).lower_ascii() is "layer" | "layers"
}

// Whether a value begins a term, and isn't in the middle of a sentence.
pub fn Gap.begins_term(self, value: Found) -> Bool {
  before = before_spaces(@text[..value.start])
  is_year = value.reading is :malformed(written) and reading.may_be_year(written)
  @begins_line(value.start)
    or before.bytes.last() is some(',' | ';')
    or (before_word(before, "and") else before_word(before, "with")) is not none
    or (before_word(before, "to") is some(lead) and before_word(lead, "subject") is not none)
    or (@follows_stop(value.start) and not is_year)
}

// Whether `at` comes after a term on its line and a stop, as in "xs 5m each loss. ". The term may
// close a bracket first.
pub fn Gap.follows_stop(self, at: Size) -> Bool {
  if not @follows_term or @text[@start..at].has('\n') { return false }

  rest = after_join(after_spaces(@text[@start..at]).trim_prefix(")"), @names)
  rest.trim_prefix(")").trim_prefix("]").chars.all(char => char.is_space() or is_stop(char))
    and before_spaces(@text[..at]).chars.next_back() is some(last)
    and is_stop(last)
}

fn is_stop(char: Char) -> Bool { char is '.' | '(' | '[' or figures.is_dash(char) }

// If the gap ends with "in the", returns the gap before that, and whether "and" was dropped too.
pub fn Gap.before_in_the(self) -> (Gap, Bool)? {
  text = try before_word(try before_word(@text, "the"), "in")
  before_and = before_word(text, "and")
  lead = before_and else text
  if lead.size < @start { none } else { (Gap { ..self, text: lead }, before_and is not none) }
}

// Whether `at` starts a line or follows a heading.
pub fn Gap.begins_line(self, at: Size) -> Bool {
  words.ends_line(@text[..at])
    or (@heading_end is some(end)
      and end <= at
      and reading.is_only_punctuation(@text[end..at].trim_prefix(".")))
}

fn after_join(text: Str, names: Names) -> Str {
  from text

  var rest = text
  loop {
    rest = after_wrap(rest)
    if rest.is_empty() or rest.starts_with("\n") { return rest }

    if rest.starts_with("(") {
      after = reading.after_names_and_years(rest, names)
      if after.size == rest.size { return rest }
      rest = after
    } else {
      rest = rest.strip_prefix(",")
        else reading.after_name_or_year(text, text.size - rest.size, names)
        else after_any_phrase(rest, money_links)
        else return rest
    }
  }
}

// The gap's last amount, unless that has nothing to mark it as one.
pub fn Gap.last_amount(self, term: Term) -> Found? {
  var last: Found? = none, at: Size = @start
  while @next_value_start(at) is some(next) {
    rest = @text[next..]
    if is_prose(rest) {
      at = @text.size - after_word_or_number(rest).size  // This is only for speed.
    } else if @amount_at(term, next) is some(found) {
      at = @text.size - after_join(@text[found.end..], @names).size
      last = found
    } else if currencies.after_name(rest) is some(after)
        and @amount_at(term, @text.size - after_spaces(after.trim_prefix(".")).size)
          is some(found) {
      // As in "SFr 5m", which would otherwise pass for an amount in the slip's currency.
      at = found.end
      last = none
    } else {
      at = @text.size - after_word_or_number(rest).size
    }
  }

  if is_marked(@text, try last) { last } else { none }
}

// The most words that a currency before an amount has, as in "Old Hong Kong dollars HKD".
const currency_words = 5

// Whether the text starts with a word that's too far from any digit or sign to begin an amount.
fn is_prose(text: Str) -> Bool {
  var at: Size = 0
  for count in 0..=currency_words {
    end = text.skip(at, ascii_letters)
    if end == at { return text.get(at) is none | some(',') }
    if count == 0
        and (text[..end].equals_no_case_ascii("nil")
          or text[..end].equals_no_case_ascii("unlimited")) {
      return false
    }

    at = text.skip(end, ascii_spaces)
  }

  true
}

const ascii_letters = ascii_set_where(byte => byte.is_letter())
const ascii_spaces = ascii_set(" \t\n")

fn Gap.amount_at(self, term: Term, at: Size) -> Found? {
  found = try reading.read_whole(term, @text, at, false, @names)
  if found.reading is :notice { none } else { @with_rest(found) }
}

// Extends an amount over what was passed over or left unread in reading it, so that none of that is
// taken for another amount.
fn Gap.with_rest(self, take found: Found) -> Found {
  if found.reading is :notice | :count(_) { return found }

  written = @text[found.start..found.end]
  if not written.bytes.any(byte => byte.is_digit()) { return found }  // As "nil" is.

  var rest = @text[found.end..], open = open_brackets(written)
  loop {
    var after: Str = rest
    if found.reading is :malformed(_) {
      _ = figures.take_scale(edit after)
      _ = currencies.take_trailing_currency(edit after)
    }

    after = currencies.after_repeated_name(after)
    if open > 0 and after_spaces(after).get(0) is some(')' | ']') {
      after = after_spaces(after)[1..]
    } else if @sequel_start(after, found) is some(next)
        and reading.read_whole(:limit, @text, @text.size - next.size, false, @names) is some(more) {
      after = @text[more.end..]
    }

    if after.size == rest.size { break }
    open += open_brackets(rest[..rest.size - after.size])
    rest = after
  }

  found.end = @text.size - rest.size
  found
}

fn open_brackets(text: Str) -> Int {
  text.bytes.count(byte => byte is '(' | '[') - text.bytes.count(byte => byte is ')' | ']')
}

// Where another amount starts that goes with `found`: its conversion or its whole, or more of a row
// or a range that was refused.
fn Gap.sequel_start(self, rest: Str, found: Found) -> Str? {
  from rest

  if reading.after_share_link(rest, @names) is some(link) {
    return after_wrap(reading.after_names_and_years(link, @names))
  }

  own_currency = if found.reading is :money(_, named, _) { named } else { none }
  if after_spaces(rest).strip_prefix("(") is some(inside) {
    other = try (try figures.read(inside)).currency
    return if own_currency == other { none } else { inside }
  }

  is_refused = found.reading is :malformed(_)
  in_range = if is_refused { figures.after_range_link(rest) } else { none }
  next = in_range else reading.after_row_link(rest)
  if next.starts_with("\n") { return none }
  if (try figures.read(next)).is_surely_money() or is_refused { next } else { none }
}

// It has a currency, a scale or a thousands comma, or is a word such as "unlimited".
pub fn is_marked(text: Str, found: Found) -> Bool {
  match found.reading {
    :money(figure, currency, written) => {
      (_, digits) = unicode.split_suffix_where(written, char => not char.is_space())
      currency is not none or figure.power > 0 or digits.has(',') or last_word(digits) != ""
    }
    :malformed(_) => figures.has_mark(text[found.start..found.end])
    :unlimited => true
    :absent | :notice | :count(_) => false
  }
}

// Passes over punctuation, currency lines, and the numbers of layers and clauses.
fn Gap.next_value_start(self, from: Size) -> Size? {
  var rest = @text[from..]
  loop {
    rest = unicode.split_prefix_where(rest, char => char.is_space()).1
    if rest.is_empty() { return none }

    at = @text.size - rest.size
    rest = @after_currency_line(at)
      else reading.after_punctuation(rest)
      else @after_layer_number(at)
      else after_clause_number(rest)
      else return at
  }
}

// The currency at the end of "Currency: EUR" isn't the start of an amount on the next line. But a
// currency line may have terms on it too, as "Currency: EUR, 5m xs 5m" has.
fn Gap.after_currency_line(self, at: Size) -> Str? {
  rest = @text[at..]
  may_start = words.ends_line(@text[..at])
    or (first_word(rest).equals_no_case_ascii("currency") and @begins_line(at))
  if not may_start { return none }

  (line, some(_)) = rest.cut('\n') else return none
  if line.cut(':').1?.bytes.any(byte => byte.is_digit()) != false { return none }
  if denomination.rest_of_currency_line(line) is none { none } else { rest[line.size..] }
}

// As in "as for Layer 2b".
fn Gap.after_layer_number(self, at: Size) -> Str? {
  if not starts_with_digit(@text[at..]) { return none }

  before = before_spaces(@text[..at])
  word = last_word(before)
  if not word.equals_no_case_ascii("layer") or not before.ends_with(word) { return none }
  name = try headings.name_around(@text, before.size - word.size, before.size, @names.own)
  if name.end > at { @text[name.end..] } else { none }
}

// As in "1. 5m", "Section 1 USD 5m" or a date that ends a line.
fn after_clause_number(text: Str) -> Str? {
  if not starts_with_digit(text) { return none }

  (number, rest) = unicode.split_prefix_where(text, char => char.is_digit() or char == '.')
  if number.split('.').any(part => part.size > reading.year_digits) { return none }

  next = after_spaces(rest)
  is_closed = if number.ends_with(".") {
    next.size < rest.size
  } else {
    rest.get(0) is some(')' | ':') and not starts_with_digit(rest[1..])
  }

  if is_closed or (number.size == reading.year_digits and next.starts_with("\n")) {
    return if figures.read(text)?.currency is none { rest } else { none }  // As in "5000: EUR".
  }

  // In "5 USD 10m USD" and "5 USD 000", the currency is the first number's.
  if next.size == rest.size or starts_with_digit(next) or next.get(0) is some('-' | '\n') {
    return none
  }

  amount = try figures.read(next)
  after = next[amount.size..]
  is_own = amount.currency is not none and currencies.after_repeated_name(after).size == after.size
  if is_own and amount.figure?.whole.starts_with("00") != true { rest } else { none }
}

// Passes over a word with any digits that are stuck to it, a number, or else one character.
fn after_word_or_number(text: Str) -> Str {
  var rest = text
  _ = take_letters(edit rest)
  _ = figures.take_numeral(edit rest)
  if rest.size == text.size { _ = rest.next_char() }
  rest
}
