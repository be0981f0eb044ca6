// Finds a colon or digits after a phrase that has no value, as in "The limit will be USD 10m". No
// value is read from them, but they show that the layer has a term of its own.
part of pairing

// What stands before the next phrase may be that phrase's value, unless it `is_next_hinted` itself,
// as in "Limit (USD) 10m Retention (USD) 5m".
fn Scene.is_hinted(self, at: Size, is_next_hinted: Bool) -> Bool {
  if @all_starts.is_empty() { return false }  // For speed, since nothing is shared.

  site = @sites[at]
  if @value_after(site)?.reading == :notice { return false }

  line_end = @end_of_own_line(site)
  other = if is_next_hinted { none } else { @start_of_other_value(at, line_end) }
  @has_hint(@marks[site.mark].end, min(line_end, other else line_end))
}

// Where the phrase's line ends, or else where another phrase starts on it. In "Limit of cover for
// Layer 1:", the layer's own name passes for a heading, but doesn't end the term.
fn Scene.end_of_own_line(self, site: Site) -> Size {
  next = @marks[site.next_mark..].first_where(
    mark => not (mark.role is :heading(true, name) and site.names.own == name)
  )
  start = @marks[site.mark].end
  start + @text[start..next?.start else @text.size].find_or_end('\n')
}

// Where the next phrase's value starts, if it's that phrase's alone. One that isn't read counts
// only if the phrase starts by `line_end`.
fn Scene.start_of_other_value(self, at: Size, line_end: Size) -> Size? {
  next = try @sites.get(at + 1)
  is_limit_too = @before_in_the_aggregate(next, @gap(next, none))?.1 == true
  if is_limit_too and @sites[at].term == :limit { return none }
  @start_of_wanted(at + 1, if @marks[next.mark].start > line_end { :read } else { :read_or_not })
}

// Whether `start..end` has a colon or digits before any full stop or notice clause.
fn Scene.has_hint(self, start: Size, end: Size) -> Bool {
  names = @names_between(start, end)
  var at = start, follows_currency = false
  while at < end {
    rest = after_spaces(@text[at..end])
    at = end - rest.size
    if rest.starts_with(":") { return true }
    if rest.is_empty() or is_full_stop(rest) or reading.starts_notice_verb(@text[at..]) {
      return false
    }

    if names.get(names.partition_point(name => name.1 <= at)) is some(name) and name.0 <= at {
      at = name.1
    } else if headings.after_plural_name(rest) is some(after_name) {
      at = end - after_name.size
    } else if words.starts_with_digit(rest) {
      after = after_lone_percentage(rest)
        else if follows_currency { none } else { after_possible_year(rest) }
      at = end - (after else return not is_in_notice(@text[at..])).size
    } else {
      at = end - after_word(rest).size
    }

    follows_currency = currencies.after_name(rest)?.size == end - at
  }

  false
}

// Neither a decimal point nor a row of dots is one.
fn is_full_stop(text: Str) -> Bool {
  text.strip_prefix(".") is some(rest)
    and not (rest.starts_with(".") or words.starts_with_digit(rest))
}

// Passes over a word, a row of dots, or else one character.
fn after_word(text: Str) -> Str {
  var rest = text[text.skip(0, ".")..]
  if rest.size == text.size and words.take_letters(edit rest).is_empty() { _ = rest.next_char() }
  rest
}

// In "3 100%", only the second number is a percentage.
fn after_lone_percentage(text: Str) -> Str? {
  var rest = text
  _ = figures.take_numeral(edit rest)
  rest = after_spaces(rest)
  second = figures.take_numeral(edit rest)
  if second.is_empty() or second.has('/') { figures.after_percentage(text) } else { none }
}

// As in "2027", "2027/28" or "2027-28".
fn after_possible_year(text: Str) -> Str? {
  var rest = text
  if not reading.may_be_year(words.take_digits(edit rest)) { return none }

  var ahead: Str = rest
  if ahead.next_char() is some('/' | '-' | '–') and not words.take_digits(edit ahead).is_empty() {
    rest = ahead
  }

  is_amount = figures.goes_on(rest) or currencies.after_name(after_spaces(rest)) is not none
  if is_amount { none } else { rest }
}

fn is_in_notice(amount: Str) -> Bool {
  figures.read(amount) is some(written) and reading.starts_notice(amount[written.size..])
}

// The start and end of each layer's name whose phrase starts in `start..end`.
fn Scene.names_between(self, start: Size, end: Size) -> List<(Size, Size)> {
  first = @layer_phrases.partition_point(each => each.0 < start)
  last = @layer_phrases.partition_point(each => each.0 < end)
  @layer_phrases[first..last].map(each => headings.widest_name(@text, each.0, each.1))
}
