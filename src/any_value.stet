// Finds a value that stands straight before its phrase, in any wording. It isn't used, since the
// words around it may change what it means, but it shows that the layer has a term of its own.
part of preceding

// The value that the gap ends with, apart from the layer's own name or a year. If it `may_join`,
// commas and linking words may follow it too.
pub fn Gap.value_at_end(self, term: Term, may_join: Bool) -> Span? {
  var at: Size = @start
  while @next_value_start(at) is some(start) {
    found = @any_value_at(term, start)
    end = found?.end else @text.size - after_word_or_number(@text[start..]).size
    at = end
    if @is_no_value(term, found else continue) { continue }

    after = @text[end..].trim_prefix(if @text[..start].ends_with("(") { ")" } else { "" })
    rest = if may_join { after_join(after, @names) } else { @after_fillers(term, after) }
    if rest.is_empty() { return Span { start, end } }
    at = @text.size - rest.size
  }

  none
}

fn Gap.after_fillers(self, term: Term, text: Str) -> Str {
  from text

  var rest = reading.after_names_and_years(text, @names)
  while term is :reinstatements and after_any_phrase(rest, ["full", "free"]) is some(after) {
    rest = reading.after_names_and_years(after, @names)
  }

  after_wrap(rest)
}

// No value is read from these.
const large_numbers: List<Text> = [
  "thirteen", "fourteen", "fifteen", "sixteen", "seventeen", "eighteen", "nineteen", "twenty",
  "thirty", "forty", "fifty", "sixty", "seventy", "eighty", "ninety", "hundred", "thousand",
  "million", "billion",
]

fn Gap.any_value_at(self, term: Term, start: Size) -> Found? {
  rest = @text[start..]
  if after_any_phrase(rest, large_numbers) is some(after) {
    end = @text.size - currencies.after_repeated_name(counts.after_own_digits(after)).size
    return Found { reading: :malformed(@text[start..end]), start, end }
  }

  if term is :reinstatements { return counts.read_leading(@text, start, rest) }
  if is_prose(rest) { none } else { @amount_at(term, start) }
}

// A year, or before an amount's phrase, a clause's number.
fn Gap.is_no_value(self, term: Term, found: Found) -> Bool {
  written = @text[found.start..found.end]
  is_year = reading.may_be_year(unicode.split_prefix_where(written, char => char.is_digit()).0)
  (is_year or (term is not :reinstatements and may_number_clause(written)))
    and not is_marked(@text, found)
}

// As "7" or "7.1" may.
fn may_number_clause(number: Str) -> Bool {
  number != "0" and number.split('.').all(part => part.size <= 2)
}

// Whether a count is a clause's title or a layer's number, as in "Layer No. 2" or "Layers 1 or 2".
pub fn Gap.is_other_number(self, slip: Str, count: Span) -> Bool {
  if @is_clause_title(slip, count) { return true }

  lead = unicode.words(words.last_line(@text[@start..count.start]))
  for i, each in reverse lead {
    word = each.trim_suffix(",").lower_ascii()
    is_number = starts_with_digit(word) or words.number_named(word) is not none
    is_in_name =
      word is "no" | "no." | "#" | "&" | "and" | "or" | "to" or (is_number and i + 1 < lead.size)
    if not is_in_name { return each.lower_ascii() is "layer" | "layers" }
  }

  false
}
