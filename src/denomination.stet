// Decides which currency a layer's amount is in, by the layer's headings and by lines such as
// "Currency: EUR". An amount that's left with none is in the slip's currency.

part given

import unicode
import ./currencies { Aside }
import ./headings
import ./markers
import ./marking { Mark }
import ./money { Currency }
import ./reading { Reading }
import ./words { after_phrase, after_spaces, has_word_outside, money_links, take_letters }

// The currencies that count for some amounts, and whether a currency line whose words aren't known
// counts too.
pub type Denomination { given: List<Given> = [], has_unknown_line: Bool = false }

// The currency goes to money that names none, or doesn't say which dollar it's in. If there are
// several, money is refused where it matters which. A line that isn't known matters only to money
// that names none.
pub fn Denomination.apply(self, edit found: Reading) {
  if @given.is_empty() and not @has_unknown_line { return }  // This is only for speed.
  :money(figure, named, written) = found else return
  if named is some(own) and (own.code != "USD" or says_us(written)) { return }
  if named is none and @has_unknown_line {
    found = :malformed(written)
    return
  }

  currency = currency_under(@given.first() else return, named)
  is_clear = currency is not none and @given.all(each => currency_under(each, named) == currency)
  found = if is_clear { :money(figure, currency, written) } else { :malformed(written) }
}

// Whether an amount in dollars says that they're US dollars.
fn says_us(written: Str) -> Bool {
  unicode
    .split_where(written, char => not unicode.is_letter(char))
    .any(word => word.upper_ascii() is "US" | "USD")
}

// `dollars` is USD for an amount that only says it's in dollars. Returns none if it's unclear.
fn currency_under(given: Given, dollars: Currency?) -> Currency? {
  :known(currency) = given else return none
  if currencies.is_written_with_dollar_sign(currency) { currency } else { dollars else currency }
}

// What a layer, or the top of the slip, is given. `latest` is from the headings so far.
type Layer {
  by_lines: Denomination = Denomination {},
  by_headings: List<Given> = [],
  latest: Given? = none,
}

// The text from one heading to the next. `layer` is an index.
type Section { layer: Size, by_heading: Given? }

// Returns what counts before the first heading, and then what counts under each heading.
pub fn by_section(text: Str, marks: [Mark]) -> List<Denomination> {
  (found, lines) = (headings_among(text, marks), currency_lines(text))
  if lines.is_empty() and found.all(heading => heading.currency is none) {
    return List.filled(found.size + 1, Denomination {})  // This is only for speed.
  }

  var layers: List<Layer> = [Layer {}], index_by_name = Map<Text, Size>()
  var sections: List<Section> = [Section { layer: 0, by_heading: none }]
  for heading in found {
    var index = if heading.is_for_all { 0 } else { layers.size }
    if heading.name is some(name) { index = index_by_name.get_or_insert(name, index) }
    if index == layers.size { layers.push(Layer {}) }

    edit layer = layers[index]
    if heading.currency is some(currency) {
      layer.by_headings.push_unique(currency)
      layer.latest = currency
    }

    sections.push(Section { layer: index, by_heading: layer.latest })
  }

  for (start, line) in lines {
    section = sections[found.partition_point(heading => heading.start <= start)]
    edit by_lines = layers[section.layer].by_lines
    if line is some(given) {
      by_lines.given.push_unique(given)
    } else {
      by_lines.has_unknown_line = true
    }
  }

  sections.map(section => counted(layers[section.layer], section.by_heading, layers[0].by_lines))
}

// A line counts for all of its layer, but a heading alone counts only from there on. A line that
// isn't known displaces nothing, since it doesn't say which dollar a "$" is.
fn counted(layer: Layer, by_heading: Given?, top: Denomination) -> Denomination {
  Denomination { given, has_unknown_line } = layer.by_lines
  if not given.is_empty() {
    return Denomination { given: given + layer.by_headings, has_unknown_line }
  }

  if by_heading is some(currency) { return Denomination { given: [currency], has_unknown_line } }
  Denomination { given: top.given, has_unknown_line: has_unknown_line or top.has_unknown_line }
}

// `name` is normalized, and `start` is a byte offset. What's under a heading that `is_for_all`
// layers counts as being at the top of the slip.
type Heading { name: Text? = none, start: Size, currency: Given? = none, is_for_all: Bool = false }

fn headings_among(text: Str, marks: [Mark]) -> List<Heading> {
  var found = List<Heading>()
  for i, mark in marks {
    if mark.role is :all_heading { found.push(Heading { start: mark.start, is_for_all: true }) }

    :heading(is_named, _) = mark.role else continue
    var after = text[mark.end..marks.get(i + 1)?.start else text.size]
    found.push(Heading {
      name: if is_named { headings.normalize(text[mark.start..mark.end]) } else { none },
      start: mark.start,
      currency: take_heading_currency(edit after),
    })
  }

  found
}

// Where each currency line starts, and what it gives.
fn currency_lines(text: Str) -> List<(Int, Given?)> {
  var found = List<(Int, Given?)>(), start = 0
  for line in text.split('\n') {
    if rest_of_currency_line(line) is some(rest) { found.push((start, given_by_line(rest))) }
    start += line.size + 1
  }

  found
}
