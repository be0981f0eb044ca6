// Blanks out the markers of a list's items, such as "-" or "(a)", so that every reader sees the
// value after one as starting its line.

import unicode
import ./counts
import ./currencies
import ./figures
import ./words { after_spaces, last_word }

// What stands in place of a marker. It's whitespace, but of a kind that no slip has, since main
// takes it for the end of a line.
pub const blank = '\u{b}'

// No line or column changes. A marker that has no value after it stays, and divides its line from
// the one above.
pub fn blank_out(slip: Str) -> Text {
  var text = "", copied: Size = 0, line_start: Size = 0
  for line in slip.split('\n') {
    if after_marker(line) is some(rest) {
      (start, end) =
        (line_start + line.size - after_spaces(line).size, line_start + line.size - rest.size)
      if starts_with_value(after_spaces(rest)) {
        text.add(slip[copied..start])
        for _ in slip[start..end].chars { text.push(blank) }
        copied = end
      }
    }

    line_start += line.size + 1
  }

  text.add(slip[copied..])
  text
}

// Returns what follows the marker that a line starts with.
pub fn after_marker(line: Str) -> Str? {
  item = after_spaces(line)
  var rest = item
  if rest.next_char() is not some('-' | '–' | '•' | '*') { rest = try after_numbering(item) }
  if after_spaces(rest).size < rest.size { rest } else { none }
}

// As in "a)", "(iv)" or "12.".
fn after_numbering(item: Str) -> Str? {
  (label, after) = unicode.split_prefix_where(
    item.trim_prefix("("),
    char => char.is_digit() or unicode.is_letter(char),
  )
  rest = try if item.starts_with("(") {
    after.strip_prefix(")")
  } else {
    after.strip_prefix(")") else after.strip_prefix(".")
  }

  is_number = label.size <= 2 and label.bytes.all(byte => byte.is_digit())
  is_label = is_number or label.char_count() == 1 or is_roman(label)
  if is_label and not label.is_empty() { rest } else { none }
}

// There are no thousands, since "MM" at a line's start is a scale.
const roman_places: List<Text> = [
  "cm dccc dcc dc d cd ccc cc c",
  "xc lxxx lxx lx l xl xxx xx x",
  "ix viii vii vi v iv iii ii i",
]

fn is_roman(word: Str) -> Bool {
  lower = word.lower_ascii()
  var rest = lower[..]
  for place in roman_places {
    if place.words().first_where(digit => rest.starts_with(digit)) is some(digit) {
      rest = rest[digit.size..]
    }
  }

  rest.is_empty() and (word == lower or word == word.upper_ascii())
}

// The "2nd" of "2nd Layer" isn't one. A currency with nothing after it is one that wraps.
fn starts_with_value(item: Str) -> Bool {
  word = words.first_word(item)
  if counts.is_count_word(word) { return true }
  if item.get(word.size) == ':' { return false }  // This is only for speed.

  written = figures.read(item) else return currencies.after_name(item)?.is_blank() == true
  last_word(item[..written.size]).lower_ascii() is not "st" | "nd" | "rd" | "th"
}
