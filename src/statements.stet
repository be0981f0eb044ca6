// Turns a slip into the headings and the statements of terms that it holds.

import unicode
import ./currencies { Given }
import ./denomination
import ./headings
import ./marking { Mark }
import ./money { Amount, Currency }
import ./pairing { Pair }
import ./phrases { Phrase, Term }
import ./reading { Reading }
import ./search { Position }

// A phrase as the slip spells it, and where it starts.
pub data Citation { phrase: Text, position: Position }

// Money is in the slip's currency.
pub type Value = money(Amount) | count(Int) | unlimited

pub type Refusal = malformed | too_precise | too_large | other_currency

// What a term's phrase gives. `written` is the slip's own text.
pub type Content = nothing | refused(written: Text, why: Refusal) | value(Value)

// Two statements have the same `paragraph` if there's no blank line between them.
pub data Statement {
  term: Term,
  content: Content,
  citation: Citation,
  paragraph: Int,
  is_value_first: Bool = false,
  is_tied: Bool = false,  // It has the phrase or the amount of the statement before it.
}

pub type Item = heading(citation: Citation, is_named: Bool) | statement(Statement)

pub data Slip { currency: Currency?, items: List<Item> }

pub fn read_slip(text: Str, list: [Phrase]) -> Slip {
  var marks = marking.find_marks(text, list)
  breaks = pairing.breaks_in_phrases(text, marks)
  if not breaks.is_empty() { marks = marking.find_marks(text, list, breaks) }

  places = places_of(text, marks)
  given = denomination.by_section(text, headings_among(text, marks))
  var pairs = pairing.pair_up(text, marks)
  for edit pair in pairs {
    give_currency(edit pair.reading, given[places[pair.mark].section])
  }

  source = Source { text, marks, places }
  currency = main_currency(pairs)
  Slip { currency, items: source.items(pairs, currency) }
}

// Where a mark stands. Each heading begins a `section`.
type Place { section: Size = 0, paragraph: Int = 0 }

fn places_of(text: Str, marks: [Mark]) -> List<Place> {
  var places = List<Place>(), place = Place {}
  for i, mark in marks {
    if i > 0 and has_blank_line(text[marks[i - 1].start..mark.start]) { place.paragraph += 1 }
    if mark.role is :heading(_, _) { place.section += 1 }
    places.push(place)
  }

  places
}

// A slip's text and its marks, with a place for each.
type Source { text: Str, marks: [Mark], places: [Place] }

fn Source.items(self, pairs: [Pair], currency: Currency?) -> List<Item> {
  var items = List<Item>(), next = 0
  for i, mark in @marks {
    if mark.role is :heading(is_named, _) { items.push(:heading(@cite(mark), is_named)) }
    while pairs.get(next) is some(pair) and pair.mark == i {
      items.push(:statement(@statement(pair, currency)))
      next += 1
    }
  }

  items
}

fn Source.statement(self, pair: Pair, currency: Currency?) -> Statement {
  Statement {
    term: pair.term,
    content: content_of(pair.reading, currency),
    citation: @cite(@marks[pair.mark]),
    paragraph: @places[pair.mark].paragraph,
    is_value_first: pair.is_value_first,
    is_tied: pair.is_tied,
  }
}

fn Source.cite(self, mark: Mark) -> Citation {
  Citation { phrase: unicode.words(@text[mark.start..mark.end]).join(" "), position: mark.position }
}

fn has_blank_line(text: Str) -> Bool {
  lines = text.split('\n').list()
  lines.size > 2 and lines[1..lines.size - 1].any(line => unicode.trim(line).is_empty())
}

fn headings_among(text: Str, marks: [Mark]) -> List<denomination.Heading> {
  var found = List<denomination.Heading>()
  for i, mark in marks {
    :heading(is_named, _) = mark.role else continue
    var after = text[mark.end..marks.get(i + 1)?.start else text.size]
    found.push(denomination.Heading {
      name: if is_named { headings.normalize(text[mark.start..mark.end]) } else { none },
      start: mark.start,
      currency: currencies.take_heading_currency(edit after),
    })
  }

  found
}

// The layer's currency goes to money that names none, or doesn't say which dollar it's in. If the
// layer is given several, money is refused where it matters which.
fn give_currency(edit found: Reading, given: [Given]) {
  first = given.first() else return
  :money(figure, named, written) = found else return
  if named is some(own) and (own.code != "USD" or currencies.says_us(written)) { return }

  currency = currency_under(first, named)
  is_clear = currency is not none and given.all(each => currency_under(each, named) == currency)
  found = if is_clear { :money(figure, currency, written) } else { :malformed(written) }
}

// `dollars` is USD for an amount that only says it's in dollars. Returns none if it's unclear.
fn currency_under(given: Given, dollars: Currency?) -> Currency? {
  :known(currency) = given else return none
  if currencies.is_written_with_dollar_sign(currency) { currency } else { dollars else currency }
}

// The currency that's named most often, and in a tie, first.
fn main_currency(pairs: [Pair]) -> Currency? {
  var counts = Map<Text, Int>()
  for pair in pairs {
    if pair.reading is :money(_, some(currency), _) { counts.increment(currency.code) }
  }

  entries = counts.entry_list()
  Currency.of((try entries.min_by(entry => -entry.value)).key)
}

fn content_of(found: Reading, slip_currency: Currency?) -> Content {
  // Only money that names the slip's currency, or names none, is ever used.
  claim if found is :money(_, some(named), _) and result is :value(_) { slip_currency == named }

  // Nothing else is refused for its currency.
  claim (result is :refused(_, :other_currency))
    == (found is :money(_, some(named), _) and slip_currency != named)

  // Money that's used is exactly the figure that was read, in the slip's minor units.
  spec places = money.decimal_places(slip_currency)
  claim if result is :value(:money(amount)) {
    found is :money(figure, _, _) and figure.excess_over(amount, places) == 0
  }

  // A figure in the slip's currency is used, unless it can't be held exactly.
  claim if found is :money(figure, named, _) and (named is none or named == slip_currency) {
    (result is :value(:money(_)))
      == (not figure.is_too_precise(places) and figure.excess_over(Int.max_value(), places) <= 0)
  }

  // Whatever was read and isn't used is refused, and never passes for prose.
  claim (result is :nothing) == (found is :absent)
  claim if found is :malformed(written) { result == :refused(written, :malformed) }

  match found {
    :absent => :nothing
    :malformed(written) => :refused(written, :malformed)
    :count(count) => :value(:count(count))
    :unlimited => :value(:unlimited)
    :money(_, some(named), written) if slip_currency != named => :refused(written, :other_currency)
    :money(figure, _, written) => {
      amount = figure.minor_units(slip_currency) catch inexact {
        return :refused(written, match inexact {
          :too_precise => :too_precise
          :too_large => :too_large
        })
      }

      :value(:money(amount))
    }
  }
}
