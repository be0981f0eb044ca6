// Reads the value that follows a term's phrase.

import ./currencies
import ./figures { Written }
import ./headings { Names }
import ./money { Currency, Figure }
import ./phrases { Term }
import ./words {
  after_any_phrase, after_phrase, after_spaces, after_wrap, before_whitespace, count_links,
  first_word, has_word_outside, last_word, money_links, share_links, starts_with_digit, take_digits,
  take_letters, trailing_links,
}
import ./counts

// `written` is the slip's own text. A `notice` is the amount of a notice clause, which gives no
// term.
pub type Reading =
  | absent
  | notice
  | malformed(written: Text)
  | money(figure: Figure, currency: Currency?, written: Text)
  | count(Int)
  | unlimited

// A value, and the bytes of the slip that give it. Its reading is never `:absent`.
pub data Found { reading: Reading, start: Size, end: Size, rival: Frozen<Rival>? = none }

// Some bytes of the slip.
pub data Span { start: Size, end: Size }

pub fn Found.span(self) -> Span { Span { start: @start, end: @end } }

// The sum of the priced counts that contradict a total, and where the first one's phrase starts.
pub data Rival { reading: Reading, phrase_start: Size }

// The search begins at `start`, and `text` ends at the next phrase. Only punctuation, linking words
// and years may come before the value, so that a later figure, such as a premium, is never taken
// for it. Of several counts, this finds the first.
pub fn find(term: Term, text: Str, start: Size, names: Names) -> Found? {
  at = text.size - (try after_links_and_years(term, text, start)).size
  is_on_later_line = text[start..at].has('\n')
  if term is not :reinstatements { return read_whole(term, text, at, is_on_later_line, names) }
  counts.read_first(text, at, text[at..].cut('\n').0, is_on_later_line)
}

// Reads the amount that the text starts with.
fn read_one(term: Term, text: Str, is_on_later_line: Bool) -> Reading {
  word = first_word(text).lower_ascii()
  if word == "unlimited" and term is not :attachment { return :unlimited }
  if word == "nil" { return :money(Figure { whole: "0" }, none, first_word(text)) }
  read_money(text, is_on_later_line)
}

// Passes over any shares, as in "USD 5m part of USD 10m", and reads the whole that they lead to.
pub fn read_whole(
  term: Term,
  text: Str,
  start: Size,
  is_on_later_line: Bool,
  names: Names,
) -> Found? {
  var rest = text[start..]
  var found = read_one(term, rest, is_on_later_line)
  var currency: Currency? = none, named_at = start  // The latest amount to name one gives it.
  loop {
    at = text.size - rest.size
    if is_notice_threshold(term, rest, found) { return Found { reading: :notice, start, end: at } }

    :money(figure, named, written) = found else {
      if found is :absent { return none }
      size = if found is :malformed(quoted) { quoted.size } else { first_word(rest).size }
      return Found { reading: found, start, end: at + size }
    }

    if named is not none {
      currency = named
      named_at = at
    }

    end = at + written.size
    if after_share_link(currencies.after_repeated_name(text[end..]), names) is some(link) {
      rest = after_wrap(after_names_and_years(link, names))
      has_wrapped = link[..link.size - rest.size].has('\n')
      whole = if rest.starts_with("\n") {
        Reading.absent
      } else {
        read_one(term, rest, has_wrapped)
      }

      if whole is not :absent or is_notice_threshold(term, rest, whole) {
        found = whole
        continue
      }

      // As in "Part of the premium is deferred".
      link_end = text.size - link.size
      is_prose = begins_something_new(text[end..link_end])
      if not is_prose {
        // No attachment can be "unlimited", but the word still goes with the share.
        is_unlimited = first_word(rest).equals_no_case_ascii("unlimited")
        last = if is_unlimited { text.size - rest.size + first_word(rest).size } else { link_end }
        return Found { reading: :malformed(text[start..link_end]), start, end: last }
      }
    }

    return Found { reading: :money(figure, currency, text[named_at..end]), start, end }
  }
}

// As in "in excess of USD 250,000 are to be notified". `found` was read at the start of the text.
fn is_notice_threshold(term: Term, text: Str, found: Reading) -> Bool {
  if term is not :attachment { return false }
  if found is :money(_, _, written) { return starts_notice(text[written.size..]) }
  if found is :malformed(written) and starts_notice(text[written.size..]) { return true }

  // The clause's own words may be why the figure wasn't read, as in "USD 250 be notified".
  figures.read(text) is some(figure) and starts_notice(text[figure.size..])
}

const notice_links: List<Text> = ["is", "are", "to", "shall", "must", "will"]
const notice_verbs: List<Text> = ["be notified", "be advised", "be reported"]

pub fn starts_notice(after_amount: Str) -> Bool {
  var rest = currencies.after_repeated_name(after_amount)
  while after_any_phrase(rest, notice_links) is some(after) { rest = after }
  starts_notice_verb(rest)
}

pub fn starts_notice_verb(text: Str) -> Bool { after_any_phrase(text, notice_verbs) is not none }

// Returns what follows "part of", if that's next after an amount.
pub fn after_share_link(text: Str, names: Names) -> Str? {
  from text

  var rest = text
  loop {
    rest = after_wrap(rest)
    if rest.is_empty() or rest.starts_with("\n") { return none }
    if after_any_phrase(rest, share_links) is some(link) { return link }

    rest = if rest[0] is ',' | '(' | '[' {
      rest[1..]
    } else {
      after_name_or_year(text, text.size - rest.size, names)
        else after_any_phrase(rest, money_links)
        else try after_phrase(rest, "being")
    }
  }
}

pub fn after_names_and_years(text: Str, names: Names) -> Str {
  from text

  var rest = text
  loop {
    at = rest.size - after_links(rest, lead_words).size
    rest = after_name_or_year(rest, at, names) else return rest
  }
}

// Passes over one of the names or a year at `at`, and any bracket or colon that closes it.
pub fn after_name_or_year(text: Str, at: Size, names: Names) -> Str? {
  from text

  after_name = names.after_any(text[at..])
  after_spaces(after_name else try after_marked_year(text, 0, at)).trim_prefix(")").trim_prefix(":")
}

// Whether the text's second line starts with a capital.
pub fn begins_something_new(text: Str) -> Bool {
  (_, some(line)) = text.cut('\n') else return false
  after_spaces(line).get(0) is some('A'..='Z')
}

// Whether the search for a value goes on from `start` to a layer's name at the end of `text`.
pub fn reaches_name(term: Term, text: Str, start: Size) -> Bool {
  rest = after_links_and_years(term, text, start) else return false
  after_links(rest, lead_words).is_empty()
}

// Whether the search for a value passes a colon on this line.
pub fn reaches_colon(line: Str) -> Bool {
  after_links_and_years(:limit, line, 0) is some(rest) and line[..line.size - rest.size].has(':')
}

// Whether what follows a phrase is a period, such as "1,095 days" or "1,095 calendar days".
pub fn gives_period(text: Str) -> Bool {
  rest = after_links_and_years(:limit, text, 0) else return false
  written = figures.read(rest) else return false
  if written.currency is not none or written.figure?.power != 0 { return false }

  after = rest[written.size..]
  next = after_spaces(after)
  counts.starts_with_measure(after)
    or (has_word_outside(next, money_links)
      and counts.starts_with_measure(next[first_word(next).size..]))
}

// These are passed over before a year or a layer's name, even where they aren't linking words.
const lead_words: List<Text> = ["for", "in", "the", "year"]

// Returns none at a year on a later line than the phrase, which isn't a value but may begin
// something else.
fn after_links_and_years(term: Term, text: Str, start: Size) -> Str? {
  from text

  links = if term is :reinstatements { count_links[..] } else { money_links[..] }
  var left = text, from = start  // One year's words are dropped, so that they don't mark the next.
  loop {
    rest = after_links(left[from..], links)
    at = left.size - after_links(rest, lead_words).size
    after = after_marked_year(left, from, at) else return rest
    if left[from..at].has('\n') { return none }
    left = after
    from = 0
  }
}

pub const year_digits = 4

pub fn may_be_year(number: Str) -> Bool {
  number.size == year_digits and number.parse_digits(10) is some(1900..=2099)
}

// Four bare digits are an amount, as in "Retention: 2000", unless what's around them says not.
// The search for a value has come from `start` to the digits, which are at `at`.
fn after_marked_year(text: Str, start: Size, at: Size) -> Str? {
  from text

  var after = text[at..]
  if not may_be_year(take_digits(edit after)) or figures.goes_on(after) { return none }

  (before, next) = (before_whitespace(text[..at]), after_spaces(after))
  (lead, word) = (last_word(before).lower_ascii(), first_word(next))
  if word.equals_no_case_ascii("year") and lead != "year" { return next[word.size..] }

  // As in "Limit 2027 - USD 5m", but not the range in "Limit 2000 - 5,000".
  if before.size <= start and figures.read(text[at..])?.is_bare == true {
    if word.equals_no_case_ascii("is") { return next[word.size..] }
    if next.chars.next() is some('=' | '-' | '–' | '—') { return next.trim_prefix("=") }
  }

  is_year = lead is "for" | "in" | "year"
    or (before.ends_with("(") and next.starts_with(")"))
    or next.starts_with(":")
  if is_year { after } else { none }
}

fn after_links(text: Str, links: [Text]) -> Str {
  from text

  var rest = text
  loop {
    rest = after_wrap(rest)
    if rest.starts_with("\n") { return rest }  // A blank line ends the search.
    rest = after_punctuation(rest) else after_any_phrase(rest, links) else return rest
  }
}

// Whether the text is on one line, and has only what may divide a phrase from its value.
pub fn is_only_punctuation(text: Str) -> Bool {
  not text.has('\n') and after_links(text, []).is_empty()
}

// A full stop or a comma isn't skipped, since what follows belongs to another clause. Nor is a
// minus.
pub fn after_punctuation(text: Str) -> Str? {
  if text.starts_with("..") { return text[text.skip(0, ".")..] }
  if text.starts_with("--") or text.starts_with(":-") { return text[text.skip(1, "-")..] }

  var rest = text
  match try rest.next_char() {
    ':' | '=' | '(' | ')' | '|' | '*' | '_' | '…' | '—' => rest
    '-' | '–' if after_wrap(rest).size < rest.size => rest
    else => none
  }
}

fn read_money(text: Str, is_on_later_line: Bool) -> Reading {
  written = figures.read(text) else return :absent

  // A bare number may number the next clause, or count something else, as in "72 hours".
  after = text[written.size..]
  if written.is_bare and (is_on_later_line or has_word_outside(after, trailing_links)) {
    return :absent
  }

  figure = written.figure else return :malformed(text[..written.size])
  rest = after_later_value(text)
    else after_second_amount(after, written)
    else after_unknown_scale(after, written)
    else return :money(figure, written.currency, text[..written.size])
  :malformed(text[..text.size - rest.size])
}

const words_after_money: List<Text> = trailing_links + ["all", "and", "or", "to"]

// Any other word after a small amount may be its scale, as in "EUR 5 Mrd" or "USD 5 milion".
fn after_unknown_scale(text: Str, written: Written) -> Str? {
  if not written.is_small() or not has_word_outside(text, words_after_money) { return none }

  var rest = after_spaces(text)
  if currencies.starts_with_mention(rest) { return none }
  _ = take_letters(edit rest)
  rest
}

// A short number that leads on to a value may be a footnote, a year or a multiplier.
fn after_later_value(text: Str) -> Str? {
  var lead = text
  digits = take_digits(edit lead)
  if digits.is_empty() or digits.size > year_digits or figures.goes_on(lead) { return none }

  rest = after_links(after_spaces(lead.trim_prefix(".")).trim_prefix("×"), money_links)
  between = lead[..lead.size - rest.size]
  if between.has('\n') and not between.has(':') { return none }

  word = first_word(rest)
  if word.lower_ascii() is "unlimited" | "nil" { return rest[word.size..] }

  // In "500 USD 01/01/2027", the currency is the short number's own.
  later = try figures.read(rest)
  is_value = later.is_surely_money() and (later.figure is not none or not between.is_blank())
  if is_value { rest[later.size..] } else { none }
}

// The next amount of a table's row, a sum or a choice. One in another currency is a conversion.
fn after_second_amount(text: Str, first: Written) -> Str? {
  rest = after_row_link(text)
  if rest.starts_with("\n") { return none }
  second = try figures.read(rest)
  is_conversion = first.currency is some(one) and second.currency is some(other) and one != other
  if second.is_surely_money() and not is_conversion { rest[second.size..] } else { none }
}

// Passes over what may stand between the amounts of a row, a sum or a choice.
pub fn after_row_link(text: Str) -> Str {
  rest = after_spaces(text)
  word = first_word(rest)
  if word.lower_ascii() is "or" | "plus" { return after_wrap(rest[word.size..]) }
  if rest.get(0) is some('|' | '/' | '+') { after_spaces(rest[1..]) } else { rest }
}
