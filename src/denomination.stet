// Works out what currency a layer is given, by its headings and by lines such as "Currency: EUR".

import ./currencies { Given }
import ./money { Currency }

// `name` is normalized, and `start` is a byte offset. What's under a heading that `is_for_all`
// layers counts as being at the top of the slip.
pub data Heading {
  name: Text? = none,
  start: Size,
  currency: Currency? = none,
  is_for_all: Bool = false,
}

// What a layer, or the top of the slip, is given. `latest` is from the headings so far.
type Layer { by_lines: List<Given> = [], by_headings: List<Given> = [], latest: Currency? = none }

// The text from one heading to the next. `layer` is an index.
type Section { layer: Size, by_heading: Currency? }

// Returns the currencies that count before the first heading, and then those that count under
// each heading.
pub fn by_section(text: Str, headings: [Heading]) -> List<List<Given>> {
  lines = currency_lines(text)
  if lines.is_empty() and headings.all(heading => heading.currency is none) {
    return List.filled(headings.size + 1, List<Given>())  // This is only for speed.
  }

  var layers: List<Layer> = [Layer {}], index_by_name = Map<Text, Size>()
  var sections: List<Section> = [Section { layer: 0, by_heading: none }]
  for heading in headings {
    var index = if heading.is_for_all { 0 } else { layers.size }
    if heading.name is some(name) { index = index_by_name.get_or_insert(name, index) }
    if index == layers.size { layers.push(Layer {}) }

    edit layer = layers[index]
    if heading.currency is some(currency) {
      layer.by_headings.push_unique(:known(currency))
      layer.latest = currency
    }

    sections.push(Section { layer: index, by_heading: layer.latest })
  }

  for (start, given) in lines {
    section = sections[headings.partition_point(heading => heading.start <= start)]
    layers[section.layer].by_lines.push_unique(given)
  }

  sections.map(section => counted(layers[section.layer], section.by_heading, layers[0]))
}

// Where each currency line starts, and what it gives.
fn currency_lines(text: Str) -> List<(Int, Given)> {
  var found = List<(Int, Given)>(), start = 0
  for line in text.split('\n') {
    if currencies.given_by_line(line) is some(given) { found.push((start, given)) }
    start += line.size + 1
  }

  found
}

// A line counts for all of its layer, but a heading alone counts only from there on.
fn counted(layer: Layer, by_heading: Currency?, top: Layer) -> List<Given> {
  if not layer.by_lines.is_empty() { return layer.by_lines + layer.by_headings }
  if by_heading is some(currency) { [:known(currency)] } else { top.by_lines }
}
