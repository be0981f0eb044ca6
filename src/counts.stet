// Reads a count of reinstatements, and adds up those at different rates.

import ./figures
import ./reading { Found, Reading, year_digits }
import ./words {
  after_any_phrase, after_phrase, after_spaces, after_wrap, first_word, has_word_outside,
  starts_with_digit, take_digits, take_letters,
}

// A number before one of these is a period, a date or a rate.
const measures: List<Text> = [
  "hour", "hours", "day", "days", "week", "weeks", "month", "months", "year", "years", "january",
  "february", "march", "april", "june", "july", "august", "september", "october", "november",
  "december", "per cent", "percent", "hundred", "thousand", "million",
]

// On a later line than its phrase, a number before any other word begins a clause or a sentence.
const count_qualifiers: List<Text> = [
  "at", "free", "full", "paid", "prepaid", "automatic", "additional", "only", "per", "pro", "with",
  "x",
]

// Reads the count at `start`, without any that are added to it.
pub fn read_first(text: Str, start: Size, is_on_later_line: Bool) -> Found? {
  line = text[start..].cut('\n').0
  word = first_word(line).lower_ascii()
  if word == "unlimited" {
    return Found { reading: :unlimited, start, end: start + word.size }
  }

  in_words = count_of(word)
  var size = word.size
  if in_words is none {
    written = try figures.read(line)
    if written.currency is not none { return none }
    size = written.size
  }

  (number, rest) = (line[..size], line[size..])
  if starts_with_measure(text[start + size..]) { return none }
  if after_more_of_count(rest) is some(after) {
    written = line[..line.size - after.size]
    return Found { reading: :malformed(written), start, end: start + written.size }
  }

  is_clause_number =
    in_words is none and (number.has('.') or rest.starts_with(".") or rest.starts_with(")"))
  if is_on_later_line and (is_clause_number or has_word_outside(rest, count_qualifiers)) {
    return none
  }

  count = count_of_number(number).map(count => Reading.count(count))
  Found { reading: count else :malformed(number), start, end: start + size }
}

// As in "1 at 100%, 1 at 50%". The `first` count is the total if it has no price.
pub fn add_priced(text: Str, take first: Found) -> Found {
  var total = first.reading, rest = after_price(text[first.end..]) else return first
  while after_joiner(rest) is some(next) {
    var after = next
    _ = figures.take_numeral(edit after)
    if after.size == next.size { _ = take_letters(edit after) }

    word = first_word(next).lower_ascii()
    if not starts_with_digit(next) and count_of(word) is none and word != "unlimited" { break }

    after = after_more_of_count(after) else after
    rest = after_price(after) else break
    :count(so_far) = total else continue
    total = if word == "unlimited" {
      :unlimited
    } else if count_of_number(next[..next.size - after.size]) is some(count) {
      :count(so_far + count)
    } else {
      :malformed(text[first.start..text.size - after.size])
    }
  }

  Found { reading: total, start: first.start, end: text.size - rest.size }
}

fn after_price(text: Str) -> Str? {
  rest = try (after_phrase(text, "free") else after_rate(text))
  after_phrase(rest, "additional premium") else rest
}

fn after_rate(text: Str) -> Str? {
  rest = after_phrase(text, "at") else try after_wrap(text).strip_prefix("@")
  figures.after_percentage(after_wrap(rest))
}

// A comma, a joining word or both.
fn after_joiner(text: Str) -> Str? {
  after_comma = after_wrap(text).strip_prefix(",")
  rest = after_comma else text
  after_word = after_any_phrase(rest, ["and", "plus"]) else after_wrap(rest).strip_prefix("+")
  after_wrap(after_word else try after_comma)
}

// On the next line, a capital begins something new, as in "Hours clause".
pub fn starts_with_measure(text: Str) -> Bool {
  word = first_word(after_wrap(text))
  is_new = after_spaces(text).starts_with("\n") and word != word.lower_ascii()
  not is_new and after_any_phrase(text, measures) is not none
}

// As in "1 to 3", "one or two" or "one-half".
fn after_more_of_count(text: Str) -> Str? {
  if after_any_phrase(text, ["-half", "and a half"]) is some(rest) { return rest }

  var rest = after_spaces(after_any_phrase(text, ["to", "or"]) else try text.strip_prefix("-"))
  word = first_word(rest)
  if words.number_named(word) is not none { return rest[word.size..] }
  if take_digits(edit rest).is_empty() or figures.goes_on(rest) { none } else { rest }
}

// Four digits may be a year.
fn count_of_number(number: Str) -> Int? {
  if not starts_with_digit(number) { return count_of(number.lower_ascii()) }
  if number.size < year_digits { number.parse_digits(10) } else { none }
}

fn count_of(word: Str) -> Int? {
  if word is "nil" | "none" { return 0 }
  words.number_named(word)
}
