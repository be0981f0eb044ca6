// Small steps through a slip's text. A function that edits `rest` moves it past what it read.

import unicode

pub fn take_letters(edit rest: Str) -> Str {
  (letters, after) = unicode.split_prefix_where(rest, char => unicode.is_letter(char))
  rest = after
  letters
}

pub fn take_digits(edit rest: Str) -> Str {
  (digits, after) = unicode.split_prefix_where(rest, char => char.is_digit())
  rest = after
  digits
}

pub fn first_word(text: Str) -> Str {
  unicode.split_prefix_where(text, char => unicode.is_letter(char)).0
}

// The word that the text ends with, apart from any whitespace.
pub fn last_word(text: Str) -> Str {
  unicode.split_suffix_where(before_whitespace(text), char => unicode.is_letter(char)).1
}

// What follows the last line break, or else all of the text.
pub fn last_line(text: Str) -> Str { text.cut_last('\n').1 else text }

pub fn before_whitespace(text: Str) -> Str {
  unicode.split_suffix_where(text, char => char.is_space()).0
}

// Drops whitespace from the end, but stays on the line.
pub fn before_spaces(text: Str) -> Str {
  unicode.split_suffix_where(text, char => char.is_space() and char != '\n').0
}

// Whether what comes next starts a line.
pub fn ends_line(text: Str) -> Bool { before_spaces(text).bytes.last() is none | some('\n') }

pub fn starts_with_digit(text: Str) -> Bool { text.get(0) is some(byte) and byte.is_digit() }

// Skips whitespace, but stays on the line.
pub fn after_spaces(text: Str) -> Str {
  unicode.split_prefix_where(text, char => char.is_space() and char != '\n').1
}

// Skips whitespace with at most one line break, as there is where a sentence wraps.
pub fn after_wrap(text: Str) -> Str {
  rest = after_spaces(text)
  after_spaces(rest.trim_prefix("\n"))
}

// Returns what follows `phrase`, if the text starts with those whole words, in any case.
pub fn after_phrase(text: Str, phrase: Str) -> Str? {
  from text

  var rest = text
  for word in phrase.split(' ') {
    rest = after_wrap(rest)
    if not rest.first_bytes(word.size).equals_no_case_ascii(word) { return none }
    rest = rest[word.size..]
    if not first_word(rest).is_empty() { return none }
  }

  rest
}

// Returns what comes before `word`, if the text ends with it, apart from spaces and one line break.
pub fn before_word(text: Str, word: Str) -> Str? {
  from text

  trimmed = before_spaces(before_spaces(text).trim_suffix("\n"))
  (lead, last) = unicode.split_suffix_where(trimmed, char => unicode.is_letter(char))
  if last.equals_no_case_ascii(word) { lead } else { none }
}

// The choices have to be in lower case.
pub fn after_any_phrase(text: Str, choices: [Text]) -> Str? {
  from text

  rest = after_wrap(text)
  initial = (try rest.get(0)).lower_ascii()
  for phrase in choices {
    if phrase[0] == initial { return after_phrase(rest, phrase) else continue }
  }

  none
}

// Linking words, which may come between a phrase and its value, or after the value.
pub const count_links: List<Text> = ["of", "is", "are", "shall be", "limited to", "up to"]

pub const money_links: List<Text> = count_links + [
  "at", "for", "in", "the", "this", "layer", "100%", "amount", "each and every", "each", "any one",
  "per", "ultimate net", "loss", "occurrence", "event", "risk", "claim", "annum", "year",
]

// These lead from a share to the whole, as in "USD 5m part of USD 10m".
pub const share_links: List<Text> = ["part of", "p/o"]

// A word that's one of these doesn't make prose of the number or the currency before it.
pub const trailing_links: List<Text> = money_links + share_links + ["being part of", "being p/o"]

// Whether a word follows on the same line, and isn't one of those `allowed`.
pub fn has_word_outside(text: Str, allowed: [Text]) -> Bool {
  rest = after_spaces(text)
  not first_word(rest).is_empty() and after_any_phrase(rest, allowed) is none
}

const number_names: List<Text> = [
  "zero", "one", "two", "three", "four", "five", "six", "seven", "eight", "nine", "ten", "eleven",
  "twelve",
]

pub fn number_named(word: Str) -> Int? {
  number_names.find_where(name => name.equals_no_case_ascii(word))
}
