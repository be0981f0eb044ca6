// Tells a layer's heading, such as "2nd Layer", from the same word in a sentence, and finds a
// layer's name where a term gives one.

import unicode
import ./figures
import ./words {
  after_phrase, after_spaces, after_wrap, first_word, last_line, last_word, starts_with_digit,
  take_digits, take_letters,
}

// Byte offsets, which take in the ordinals and the label. `is_named` says whether it has either.
pub data Heading { start: Size, end: Size, is_named: Bool }

// `start..end` is where a layer phrase was found.
pub fn around(slip: Str, start: Size, end: Size) -> Heading? {
  whole = around_words(slip, start, end)

  // A title that ends with "Excess of Loss" makes one phrase with a "Layer" on the next line.
  if not slip[start..end].has('\n') { return whole }
  word = after_spaces(last_line(slip[start..end]))
  if word != first_word(word) { return whole }
  under_title = around_words(slip, end - word.size, end) else return whole
  if under_title.is_named or whole is none { under_title } else { whole }
}

fn around_words(slip: Str, start: Size, end: Size) -> Heading? {
  (before, after) = (slip[..start], slip[end..])
  if before_ordinals(before) is some(lead) {
    // "First Layer" is a whole name, so the "5" in "First Layer 5 million" needn't be a label.
    label = label_in_term(after)
    has_label = not label.has('\n') and after_label(after) is not none
    return named(slip, lead.size, if has_label { end + label.size } else { end })
  }

  if after_label(after) is some(rest) { return named(slip, start, slip.size - rest.size) }

  stands_alone = ends_heading(after) and ends_clause(before)
  if stands_alone { Heading { start, end, is_named: false } } else { none }
}

pub fn ends_heading(after: Str) -> Bool { after_spaces(after).get(0) is none | some(':' | '\n') }

fn named(slip: Str, start: Size, end: Size) -> Heading? {
  has_colon = after_spaces(slip[end..]).starts_with(":")
  if has_colon or ends_clause(slip[..start]) or is_title(slip, start, end) {
    Heading { start, end, is_named: true }
  } else {
    none
  }
}

// As in "Property Cat Layer 2", on a line of its own that begins a paragraph.
fn is_title(slip: Str, start: Size, end: Size) -> Bool {
  if not ends_heading(slip[end..]) or slip[start..end].has('\n') { return false }

  lead = last_line(slip[..start])
  earlier = slip[..start - lead.size].trim_suffix("\n")
  lead_words = unicode.words(lead)
  unicode.trim(last_line(earlier)).is_empty()
    and lead.chars.next_back() is some(gap)
    and gap.is_space()
    and lead_words.size <= 2
    and lead_words.all(word => word.chars.next() is some(initial) and unicode.is_upper(initial))
}

// A layer's name inside a term. `is_own` says whether it names the layer that the term is under.
pub data Name { start: Size, end: Size, is_own: Bool }

// The name of the layer that a term is under. Where a heading has both an ordinal and a label, as
// in "Working Layer 1", the label is kept apart, since a term may leave it out. Both fields are
// normalized.
pub type OwnName { heading: Text, label: Text }

// `start..end` is the heading, less any label that follows an ordinal.
pub fn own_name(slip: Str, start: Size, end: Size) -> OwnName {
  OwnName { heading: normalize(slip[start..end]), label: normalize(label_in_term(slip[end..])) }
}

// The names that a term may give: its layer's own, and the folded phrases for all layers.
pub data Names { own: read OwnName? = none, for_all: [Text] = [] }

// Returns what follows one of the names, if the text starts with it.
pub fn Names.after_any(self, text: Str) -> Str? {
  from text

  for phrase in @for_all {
    if after_words(text, phrase) is some(rest) and first_word(rest).is_empty() { return rest }
  }

  after_own_name(text, try @own)
}

fn after_words(text: Str, lower_case: Str) -> Str? {
  from text

  var rest = text
  for word in lower_case.words() {
    rest = after_spaces(rest)
    if unicode.lower(rest.first_bytes(word.size)) != word { return none }
    rest = rest[rest.first_bytes(word.size).size..]
  }

  rest
}

fn after_own_name(text: Str, own: OwnName) -> Str? {
  from text

  rest = try after_words(text, own.heading)
  label = label_in_term(rest)
  is_own = label.is_empty() or normalize(label) == own.label
  if is_own and not figures.goes_on(rest) { rest[label.size..] } else { none }
}

pub fn normalize(name: Str) -> Text { unicode.lower(unicode.words(name).join(" ")) }

// `start..end` is where a layer phrase was found.
pub fn name_around(slip: Str, start: Size, end: Size, own: OwnName?) -> Name? {
  label = label_in_term(slip[end..])
  if before_ordinals(slip[..start]) is some(lead) {
    has_label = not label.is_empty() and own is some(name) and not name.label.is_empty()
    is_own = own?.heading == normalize(slip[lead.size..end])
      and (not has_label or own?.label == normalize(label))
    return Name { start: lead.size, end: if has_label { end + label.size } else { end }, is_own }
  }

  name = Name {
    start,
    end: end + label.size,
    is_own: own?.heading == normalize(slip[start..end + label.size]),
  }

  // The phrase alone may be all of the heading's words. But as a heading it begins a new layer.
  if label.is_empty() {
    return if name.is_own and around(slip, start, end) is none { name } else { none }
  }

  // "Layer 2b" is a name, but in "this layer 2b" the letter is a scale.
  is_billions =
    label.lower_ascii().ends_with("b") and last_word(slip[..start]).equals_no_case_ascii("this")
  if is_billions and not name.is_own { none } else { name }
}

// `start..end` is where a layer phrase was found. Returns that with any ordinals and label.
pub fn widest_name(slip: Str, start: Size, end: Size) -> (Size, Size) {
  (before_ordinals(slip[..start])?.size else start, end + label_in_term(slip[end..]).size)
}

// Returns what follows a list of labels such as "Layers 1, 2 and 3", if the text starts with one.
pub fn after_plural_name(text: Str) -> Str? {
  var rest = try after_phrase(text, "layers")
  loop {
    next = words.after_any_phrase(rest, [",", "&", "-", "–", "and", "or", "to"]) else rest
    label = label_in_term(next)
    if label.is_empty() { return rest }
    rest = next[label.size..]
  }
}

// The label that the text starts with, and the space before it, or else "". Here a label may be in
// any case, but the start of a figure, such as "5 million" or "A$5m", isn't one.
fn label_in_term(text: Str) -> Str {
  label = after_wrap(text)
  rest = after_label(label, in_any_case: true) else return ""
  if figures.goes_on(rest) or starts_with_currency(label) { return "" }
  if words.after_any_phrase(label, words.share_links) is not none { return "" }  // "p/o" isn't one.

  // On the next line, a number is a label only if the amount follows it there.
  has_wrapped = after_spaces(text).starts_with("\n")
  if has_wrapped and not starts_with_currency(after_spaces(rest).cut('\n').0) { return "" }
  text[..text.size - rest.size]
}

fn starts_with_currency(text: Str) -> Bool {
  not starts_with_digit(text) and figures.read(text)?.currency is not none
}

const ordinals: List<Text> = [
  "first", "second", "third", "fourth", "fifth", "sixth", "seventh", "eighth", "ninth", "tenth",
  "eleventh", "twelfth", "primary", "working", "bottom", "lower", "middle", "upper", "top",
]

// There may be several, as in "Upper Middle Layer".
fn before_ordinals(text: Str) -> Str? {
  var lead = try before_ordinal(text)
  while before_ordinal(lead) is some(earlier) { lead = earlier }
  lead
}

fn before_ordinal(text: Str) -> Str? {
  (trimmed, _) = unicode.split_suffix_where(text, char => char.is_space() and char != '\n')
  (lead, word) = unicode.split_suffix_where(trimmed, char => unicode.is_letter(char))
  (before_digits, digits) = unicode.split_suffix_where(lead, char => char.is_digit())
  lower = word.lower_ascii()
  if digits.is_empty() {
    return if ordinals.has(lower) { lead } else { none }
  }

  if lower is "st" | "nd" | "rd" | "th" { before_digits } else { none }
}

fn after_label(text: Str, in_any_case: Bool = false) -> Str? {
  var rest = try after_first_part(text, in_any_case)
  while (after_joined_part(rest) else after_spaced_part(rest)) is some(after) { rest = after }
  rest
}

// The end of "A1", "2.1.3", "2-B" or "2(a)".
fn after_joined_part(text: Str) -> Str? {
  if text.strip_prefix("(") is some(inside) { return (try after_part(inside)).strip_prefix(")") }
  after_part(if text.get(0) is some('.' | '-' | '/') { text[1..] } else { text })
}

// The end of "2 B" or "2 (a)". Unless it ends the heading, it may begin a sentence or a list.
fn after_spaced_part(text: Str) -> Str? {
  part = try text.strip_prefix(" ")
  letters = first_word(part.trim_prefix("("))
  if letters.is_empty() or words.number_named(letters) is not none { return none }

  rest = try after_joined_part(part)
  if ends_heading(rest) { rest } else { none }
}

fn after_part(text: Str) -> Str? {
  var rest = text
  digits = take_digits(edit rest)
  letters = take_letters(edit rest)
  is_part = if digits.is_empty() {
    is_label_word(letters.upper_ascii()) and not rest.starts_with("$")
  } else {
    digits.size <= 2 and letters.is_empty() and not starts_with_digit(rest.trim_prefix(","))
  }

  if is_part { rest } else { none }
}

// A label begins like "2", "No. 2", "2a", "2.1", "B", "IV" or "Two".
fn after_first_part(text: Str, in_any_case: Bool) -> Str? {
  var rest = after_spaces(text)
  rest = after_spaces(after_phrase(rest, "no")?.trim_prefix(".") else rest.trim_prefix("#"))
  if take_digits(edit rest).is_empty() {
    word = take_letters(edit rest)
    is_label = is_label_word(word) or (in_any_case and is_label_word(word.upper_ascii()))
    return if is_label { rest } else { none }
  }

  if rest.strip_prefix(".") is some(part) and starts_with_digit(part) {
    rest = part
    _ = take_digits(edit rest)
  }

  suffix = take_letters(edit rest).lower_ascii()
  is_amount = suffix.size > 1 or suffix is "k" | "m" or starts_with_digit(rest.trim_prefix(","))
  if is_amount { none } else { rest }
}

fn is_label_word(word: Str) -> Bool {
  is_capital = word.size == 1 and word[0] is 'A'..='Z'
  is_roman = not word.is_empty() and word.bytes.all(letter => letter is 'I' | 'V' | 'X')
  is_capital or is_roman or words.number_named(word) is not none
}

// A line that ends with one of these runs on into the next.
const run_on_words: List<Text> = [
  "and", "by", "for", "from", "in", "of", "on", "or", "per", "the", "this", "to", "under", "with",
]

// Whether what comes next starts a line or a sentence, apart from any bullet or clause number.
fn ends_clause(text: Str) -> Bool {
  (prose, marks) = unicode.split_suffix_where(text, char => not unicode.is_letter(char))
  if prose.is_empty() or marks.count("\n") > 1 { return true }
  if unicode.trim(marks).bytes.last() is some('.' | ';' | ':' | ')' | '|') { return true }

  marks.has('\n') and not (marks.is_blank() and run_on_words.has(last_word(prose).lower_ascii()))
}
