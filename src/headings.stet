// Tells a layer's heading, such as "2nd Layer", from the same word in a sentence.

import unicode
import ./words { after_phrase, after_spaces, starts_with_digit, take_digits, take_letters }

// Byte offsets, which take in the ordinal or the label. `is_named` says whether it has either.
pub data Heading { start: Size, end: Size, is_named: Bool }

// `start..end` is where a layer phrase was found.
pub fn around(slip: Str, start: Size, end: Size) -> Heading? {
  (before, after) = (slip[..start], slip[end..])
  if before_ordinal(before) is some(lead) { return named(slip, lead.size, end) }
  if after_label(after) is some(rest) { return named(slip, start, slip.size - rest.size) }

  rest = after_spaces(after)
  stands_alone = rest.is_empty() or rest[0] is ':' | '\n'
  if stands_alone and ends_clause(before) { Heading { start, end, is_named: false } } else { none }
}

fn named(slip: Str, start: Size, end: Size) -> Heading? {
  has_colon = after_spaces(slip[end..]).starts_with(":")
  if has_colon or ends_clause(slip[..start]) {
    Heading { start, end, is_named: true }
  } else {
    none
  }
}

const ordinals: List<Text> = [
  "first", "second", "third", "fourth", "fifth", "sixth", "seventh", "eighth", "ninth", "tenth",
  "eleventh", "twelfth", "primary", "working", "bottom", "lower", "middle", "upper", "top",
]

fn before_ordinal(text: Str) -> Str? {
  (trimmed, _) = unicode.split_suffix_where(text, char => char.is_space() and char != '\n')
  (lead, word) = unicode.split_suffix_where(trimmed, char => unicode.is_letter(char))
  (before_digits, digits) = unicode.split_suffix_where(lead, char => char.is_digit())
  lower = word.lower_ascii()
  if digits.is_empty() {
    return if ordinals.has(lower) { lead } else { none }
  }

  if lower is "st" | "nd" | "rd" | "th" { before_digits } else { none }
}

// A label is like "2", "No. 2", "2a", "2.1", "B", "IV" or "Two".
fn after_label(text: Str) -> Str? {
  var rest = after_spaces(text)
  rest = after_spaces(after_phrase(rest, "no")?.trim_prefix(".") else rest.trim_prefix("#"))
  if take_digits(edit rest).is_empty() {
    return if is_label_word(take_letters(edit rest)) { rest } else { none }
  }

  if rest.strip_prefix(".") is some(part) and starts_with_digit(part) {
    rest = part
    _ = take_digits(edit rest)
  }

  suffix = take_letters(edit rest).lower_ascii()
  is_amount = suffix.size > 1 or suffix is "k" | "m" or starts_with_digit(rest.trim_prefix(","))
  if is_amount { none } else { rest }
}

fn is_label_word(word: Str) -> Bool {
  is_capital = word.size == 1 and word[0] is 'A'..='Z'
  is_roman = not word.is_empty() and word.bytes.all(letter => letter is 'I' | 'V' | 'X')
  is_capital or is_roman or words.number_named(word) is not none
}

// A line that ends with one of these runs on into the next.
const run_on_words: List<Text> = [
  "and", "by", "for", "from", "in", "of", "on", "or", "per", "the", "this", "to", "under", "with",
]

// Whether what comes next starts a line or a sentence, apart from any bullet or clause number.
fn ends_clause(text: Str) -> Bool {
  (prose, marks) = unicode.split_suffix_where(text, char => not unicode.is_letter(char))
  if prose.is_empty() or marks.count("\n") > 1 { return true }
  if unicode.trim(marks).bytes.last() is some('.' | ';' | ':' | ')' | '|') { return true }

  (_, last_word) = unicode.split_suffix_where(prose, char => unicode.is_letter(char))
  marks.has('\n') and not (marks.is_blank() and run_on_words.has(last_word.lower_ascii()))
}
