// Reads a count of reinstatements, and adds up those at different rates.

import unicode
import ./figures
import ./headings { Names }
import ./markers
import ./marking
import ./reading { Found, Reading, Rival, year_digits }
import ./words {
  after_any_phrase, after_phrase, after_spaces, after_wrap, first_word, has_word_outside,
  starts_with_digit, take_digits,
}

// A number before one of these is a period, a date or a rate.
const measures: List<Text> = [
  "hour", "hours", "day", "days", "week", "weeks", "month", "months", "year", "years", "january",
  "february", "march", "april", "june", "july", "august", "september", "october", "november",
  "december", "per cent", "percent", "hundred", "thousand", "million",
]

// On a later line than its phrase, a number before any other word begins a clause or a sentence.
const count_qualifiers: List<Text> = [
  "at", "free", "full", "paid", "prepaid", "automatic", "additional", "only", "per", "pro", "with",
  "x",
]

// Reads the count at `start`, without any that are added to it. `line` is the rest of its line.
pub fn read_first(text: Str, start: Size, line: Str, is_on_later_line: Bool) -> Found? {
  word = first_word(line).lower_ascii()
  if word == "unlimited" {
    return Found { reading: :unlimited, start, end: start + word.size }
  }

  in_words = count_of(word)
  var size = line.size - after_own_digits(line[word.size..]).size
  if in_words is none {
    written = try figures.read(line)
    if written.currency is not none { return none }
    size = written.size
  }

  (number, rest) = (line[..size], line[size..])
  if starts_with_measure(text[start + size..]) { return none }
  if after_more_of_count(rest) is some(after) {
    written = line[..line.size - after.size]
    return Found { reading: :malformed(written), start, end: start + written.size }
  }

  is_clause_number =
    in_words is none and (number.has('.') or rest.starts_with(".") or rest.starts_with(")"))
  has_own_digits = in_words is not none and size > word.size
  begins_sentence = not has_own_digits and has_word_outside(rest, count_qualifiers)
  if is_on_later_line and (is_clause_number or begins_sentence) { return none }

  found_at(start, number)
}

fn found_at(start: Size, number: Str) -> Found {
  count = count_of_number(number).map(count => Reading.count(count))
  Found { reading: count else :malformed(number), start, end: start + number.size }
}

// Reads a count that may be before its phrase, where "no" is one too.
pub fn read_leading(text: Str, start: Size, line: Str) -> Found? {
  word = first_word(line).lower_ascii()
  if word == "no" {
    return found_at(start, line[..line.size - after_own_digits(line[word.size..]).size])
  }

  if may_be_count(line) { read_first(text, start, line, false) } else { none }
}

fn may_be_count(text: Str) -> Bool {
  word = first_word(text).lower_ascii()
  starts_with_digit(text) or count_of(word) is not none or word == "unlimited"
}

pub fn is_count_word(word: Str) -> Bool { may_be_count(word) or word.equals_no_case_ascii("no") }

// A phrase for reinstatements that a count may come before. `end` takes in any names after it, and
// `next_mark` is where the mark after those starts.
pub data Phrase { start: Size, end: Size, next_mark: Size }

// What a list of counts is read from. `phrases` are in order, and so are the `all_starts` of the
// phrases for all layers.
pub data Lists {
  slip: Str,
  phrases: [Phrase],
  all_starts: [Size],
  names: Names,
  has_headings: Bool,
}

// `rest` runs up to the next mark, which starts at `end`.
type Cursor { rest: Str, end: Size, has_passed_phrase: Bool = false }

fn Cursor.at(self) -> Size { @end - @rest.size }

// As in "1 at 100%, 1 at 50%" or "one free reinstatement and one at 50%". The `first` count is the
// total if it has no price, though the rest may be its rival. It follows a phrase at
// `phrase_start`, or else has to have a price or a phrase after it to begin a list. Unless the list
// `spans_lines`, a line's end alone joins nothing.
pub fn Lists.add_up(
  self,
  take first: Found,
  next_mark: Size,
  phrase_start: Size? = none,
  spans_lines: Bool = true,
) -> Found {
  var cursor = Cursor { rest: @slip[first.end..next_mark], end: next_mark }
  is_priced = @pass_price(edit cursor)
  if not (is_priced or @pass_phrase(edit cursor) or phrase_start is not none) { return first }

  start = phrase_start else first.start
  head = Head { start, count_start: first.start, is_shared: @says_all(start, cursor.at()) }

  // A priced count begins the sum. A total stays out of it.
  var sum: Sum? = if is_priced { Sum { start: first.start, reading: first.reading } } else { none }
  while @next_count(cursor, spans_lines) is some(next)
      and not @is_own_term(head, cursor.at(), next) {
    if sum is none {
      sum = Sum { start: next.start, phrase_start: next.phrase_start }
    }

    if edit sum is some(so_far) { so_far.add(next, @slip) }
    cursor = next.after
  }

  var list = Found { ..first, end: cursor.at() }
  if take sum is some(all) {
    if is_priced { list.reading = all.reading } else { list.rival = all.rival_of(list.reading) }
  }

  list
}

// A priced count that's joined on to a list. Its number is at `start..end`, and `phrase_start` is
// given if it has its own phrase.
type Joined { start: Size, end: Size, phrase_start: Size?, is_by_line_end: Bool, after: Cursor }

fn Lists.next_count(self, cursor: Cursor, spans_lines: Bool) -> Joined? {
  from self, cursor

  by_joiner = after_joiner(cursor.rest)
  next = by_joiner else try after_line_end(cursor.rest)
  if not may_be_count(next) { return none }
  if not spans_lines and after_joiner(after_stop(cursor.rest) else cursor.rest) is none {
    return none
  }

  var after = Cursor { ..cursor, rest: after_number(next) }
  end = after.at()
  if not @pass_price(edit after) { return none }

  // A cursor only gets beyond the next mark by passing it as a phrase.
  has_own_phrase = after.end > cursor.end
  Joined {
    start: cursor.end - next.size,
    end,
    phrase_start: if has_own_phrase { cursor.end } else { none },
    is_by_line_end: by_joiner is none,
    after,
  }
}

// Passes over a count in digits or in words, clear or not.
fn after_number(text: Str) -> Str {
  var rest = text
  if figures.take_numeral(edit rest).is_empty() {
    rest = after_own_digits(text[first_word(text).size..])
  }

  after_more_of_count(rest) else rest
}

// Where a list's term starts, where its first count does, and whether it's for all layers.
type Head { start: Size, count_start: Size, is_shared: Bool }

// A line that repeats the phrase is a term of its own if just one of the two is for all layers. But
// a shared list goes on if it starts below its label, or stands where there's no layer.
// The list has come as far as `from`.
fn Lists.is_own_term(self, head: Head, from: Size, next: Joined) -> Bool {
  if not next.is_by_line_end or next.phrase_start is none { return false }

  is_shared = @says_all(from, next.after.at())
  if is_shared == head.is_shared { return false }

  is_under_label = @slip[head.start..head.count_start].has('\n')
  is_in_layer = @names.own is not none or not @has_headings
  is_shared or (is_in_layer and not is_under_label)
}

// What the priced counts from `start` on come to. `phrase_start` is that of the first of them.
type Sum { start: Size, phrase_start: Size? = none, reading: Reading = :count(0) }

fn Sum.add(edit self, next: Joined, slip: Str) {
  :count(so_far) = @reading else return
  number = slip[next.start..next.end]
  @reading = if first_word(number).equals_no_case_ascii("unlimited") {
    :unlimited
  } else if count_of_number(number) is some(count) {
    :count(so_far + count)
  } else {
    :malformed(slip[@start..next.end])
  }
}

// The sum contradicts a total that it may be more than, if its first count has its own phrase.
fn Sum.rival_of(self, total: Reading) -> Frozen<Rival>? {
  :count(most) = total else return none
  if @reading is :count(sum) and sum <= most { return none }
  Frozen.of(Rival { reading: @reading, phrase_start: try @phrase_start })
}

fn Lists.says_all(self, start: Size, end: Size) -> Bool {
  marking.has_between(@all_starts, start, end)
}

// The phrase may come before a count's price, or after it.
fn Lists.pass_price(self, edit cursor: Cursor) -> Bool {
  from self

  var ahead = copy cursor
  if not @pass_phrase(edit ahead) and ahead.has_passed_phrase {
    ahead.rest = after_full(ahead.rest)
  }

  rest = after_price(ahead.rest) else return false
  cursor = Cursor { ..ahead, rest }
  if not ahead.rest[..ahead.rest.size - rest.size].has('\n') { _ = @pass_phrase(edit cursor) }
  true
}

// Passes over a phrase that's next on the line, and any "full", name or year before it.
fn Lists.pass_phrase(self, edit cursor: Cursor) -> Bool {
  from self

  phrase = @phrases.get(@phrases.partition_point(each => each.start < cursor.end)) else return false
  if phrase.start != cursor.end { return false }

  rest = after_full(reading.after_names_and_years(cursor.rest, @names))
  if not after_spaces(reading.after_names_and_years(rest, @names)).is_empty()
      or cursor.rest.has('\n') {
    return false
  }

  rest_of_list = @slip[phrase.end..phrase.next_mark]
  cursor = Cursor { rest: rest_of_list, end: phrase.next_mark, has_passed_phrase: true }
  true
}

fn after_full(text: Str) -> Str { after_phrase(text, "full") else text }

fn after_price(text: Str) -> Str? {
  rest = try (after_phrase(text, "free") else after_rate_of_premium(text))
  after_phrase(rest, "additional premium") else rest
}

fn after_rate_of_premium(text: Str) -> Str? {
  rest = after_phrase(text, "at") else try after_wrap(text).strip_prefix("@")
  figures.after_percentage(after_wrap(rest))
}

// A comma, a joining word or both.
fn after_joiner(text: Str) -> Str? {
  after_comma = after_wrap(text).strip_prefix(",")
  rest = after_comma else text
  after_word = after_any_phrase(rest, ["and", "plus"]) else after_wrap(rest).strip_prefix("+")
  after_wrap(after_word else try after_comma)
}

// A line's end, with any stop before it, and any marker and joining word on the next line.
fn after_line_end(text: Str) -> Str? {
  line = after_spaces(try after_spaces(after_stop(text) else text).strip_prefix("\n"))
  after_marker = markers.after_marker(line)
  item = after_spaces(after_marker else line)
  if item.starts_with("\n") { return none }
  if after_marker is none { after_joiner(item) else item } else { after_joiner(item) }
}

// A full stop, a semicolon or "; and", on the same line.
fn after_stop(text: Str) -> Str? {
  stop = after_spaces(text)
  rest = after_spaces(stop.strip_prefix(";") else return stop.strip_prefix("."))
  word = first_word(rest)
  if word.equals_no_case_ascii("and") { rest[word.size..] } else { rest }
}

// On the next line, a capital begins something new, as in "Hours clause".
pub fn starts_with_measure(text: Str) -> Bool {
  word = first_word(after_wrap(text))
  is_new = after_spaces(text).starts_with("\n") and word != word.lower_ascii()
  not is_new and after_any_phrase(text, measures) is not none
}

// As in "1 to 3", "one or two" or "one-half".
fn after_more_of_count(text: Str) -> Str? {
  if after_any_phrase(text, ["-half", "and a half"]) is some(rest) { return after_own_digits(rest) }

  var rest = after_spaces(after_any_phrase(text, ["to", "or"]) else try text.strip_prefix("-"))
  word = first_word(rest)
  if words.number_named(word) is not none { return after_own_digits(rest[word.size..]) }
  if take_digits(edit rest).is_empty() or figures.goes_on(rest) { none } else { rest }
}

// Passes over any digits in brackets after a count in words, as in "Two (2)".
pub fn after_own_digits(text: Str) -> Str {
  opened = after_spaces(text)
  if opened.get(0) is not some('(' | '[') { return text }

  (digits, rest) =
    unicode.split_prefix_where(after_spaces(opened[1..]), char => char.is_digit() or char == '.')
  closing = after_spaces(rest)
  is_own = starts_with_digit(digits) and not reading.may_be_year(digits)
  if is_own and closing.get(0) is some(')' | ']') { closing[1..] } else { text }
}

// Four digits may be a year. A word's own digits have to agree with it.
fn count_of_number(number: Str) -> Int? {
  word = first_word(number)
  if word.is_empty() {
    return if number.size < year_digits { number.parse_digits(10) } else { none }
  }

  count = if word.equals_no_case_ascii("no") { 0 } else { try count_of(word.lower_ascii()) }
  digits = unicode.trim(after_spaces(number[word.size..]).trim_chars(brackets))
  if digits.is_empty() or digits.parse_digits(10) == count { count } else { none }
}

const brackets = ascii_set("()[]")

fn count_of(word: Str) -> Int? {
  if word is "nil" | "none" { return 0 }
  words.number_named(word)
}
