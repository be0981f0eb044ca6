// Works out what currency a layer is given, by its headings and by lines such as "Currency: EUR".

import ./currencies { Given }

// `name` is normalized, and `start` is a byte offset. What's under a heading that `is_for_all`
// layers counts as being at the top of the slip.
pub data Heading {
  name: Text? = none,
  start: Size,
  currency: Given? = none,
  is_for_all: Bool = false,
}

// What a layer, or the top of the slip, is given. `latest` is from the headings so far. A line
// that's unread isn't among `by_lines`.
type Layer {
  by_lines: List<Given> = [],
  has_unread_line: Bool = false,
  by_headings: List<Given> = [],
  latest: Given? = none,
}

// The text from one heading to the next. `layer` is an index.
type Section { layer: Size, by_heading: Given? }

// Returns the currencies that count before the first heading, and then those that count under
// each heading.
pub fn by_section(text: Str, headings: [Heading]) -> List<List<Given>> {
  lines = currency_lines(text)
  if lines.is_empty() and headings.all(heading => heading.currency is none) {
    return List.filled(headings.size + 1, List<Given>())  // This is only for speed.
  }

  var layers: List<Layer> = [Layer {}], index_by_name = Map<Text, Size>()
  var sections: List<Section> = [Section { layer: 0, by_heading: none }]
  for heading in headings {
    var index = if heading.is_for_all { 0 } else { layers.size }
    if heading.name is some(name) { index = index_by_name.get_or_insert(name, index) }
    if index == layers.size { layers.push(Layer {}) }

    edit layer = layers[index]
    if heading.currency is some(currency) {
      layer.by_headings.push_unique(currency)
      layer.latest = currency
    }

    sections.push(Section { layer: index, by_heading: layer.latest })
  }

  for (start, given) in lines {
    section = sections[headings.partition_point(heading => heading.start <= start)]
    edit layer = layers[section.layer]
    if given is :unread { layer.has_unread_line = true } else { layer.by_lines.push_unique(given) }
  }

  sections.map(section => counted(layers[section.layer], section.by_heading, layers[0]))
}

// Where each currency line starts, and what it gives.
fn currency_lines(text: Str) -> List<(Int, Given)> {
  var found = List<(Int, Given)>(), start = 0
  for line in text.split('\n') {
    if currencies.given_by_line(line) is some(given) { found.push((start, given)) }
    start += line.size + 1
  }

  found
}

// A line counts for all of its layer, but a heading alone counts only from there on. A line that's
// unread displaces nothing, since it doesn't say which dollar a "$" is.
fn counted(layer: Layer, by_heading: Given?, top: Layer) -> List<Given> {
  var (given, has_unread_line) = if not layer.by_lines.is_empty() {
    (layer.by_lines + layer.by_headings, false)
  } else if by_heading is some(currency) {
    (List.filled(1, currency), false)
  } else {
    (copy top.by_lines, top.has_unread_line)
  }

  if has_unread_line or layer.has_unread_line { given.push(:unread) }
  given
}
