// Turns a slip into the headings and the statements of terms that it holds.

import unicode
import ./currencies { Given }
import ./denomination
import ./headings { OwnName }
import ./money { Amount, Currency }
import ./phrases { Phrase, Term }
import ./reading { Reading }
import ./search { Mention, Position }
import ./marking { Mark }

// A phrase as the slip spells it, and where it starts.
pub data Citation { phrase: Text, position: Position }

// Money is in the slip's currency.
pub type Value = money(Amount) | count(Int) | unlimited

pub type Refusal = malformed | too_precise | too_large | other_currency

// What follows a term's phrase. `written` is the slip's own text.
pub type Content = nothing | refused(written: Text, why: Refusal) | value(Value)

// Two statements have the same `paragraph` if there's no blank line between them.
pub data Statement { term: Term, content: Content, citation: Citation, paragraph: Int }

pub type Item = heading(citation: Citation, is_named: Bool) | statement(Statement)

pub data Slip { currency: Currency?, items: List<Item> }

pub fn read_slip(text: Str, list: [Phrase]) -> Slip {
  marks = marking.find_marks(text, list)
  readings = read_values(text, marks)
  currency = main_currency(readings)

  var items = List<Item>(), paragraph = 0
  for i, mark in marks {
    if i > 0 and has_blank_line(text[marks[i - 1].start..mark.start]) { paragraph += 1 }

    citation = Citation {
      phrase: unicode.words(text[mark.start..mark.end]).join(" "),
      position: mark.position,
    }

    match mark.role {
      :heading(is_named, _) => items.push(:heading(citation, is_named))
      :term(term) => {
        content = content_of(readings[i], currency)
        items.push(:statement(Statement { term, content, citation, paragraph }))
      }
      :own_name | :ignored => {}
    }
  }

  Slip { currency, items }
}

fn has_blank_line(text: Str) -> Bool {
  lines = text.split('\n').list()
  lines.size > 2 and lines[1..lines.size - 1].any(line => unicode.trim(line).is_empty())
}

// Returns a reading for each mark.
fn read_values(text: Str, marks: [Mark]) -> List<Reading> {
  given = denomination.by_section(text, headings_among(text, marks))
  var readings = List<Reading>(), section = 0, own: OwnName? = none
  for i, mark in marks {
    if mark.role is :heading(_, name) {
      section += 1
      own = name
    }

    readings.push(with_currency(reading_after(text, marks[i..], own), given[section]))
  }

  readings
}

fn headings_among(text: Str, marks: [Mark]) -> List<denomination.Heading> {
  var found = List<denomination.Heading>()
  for i, mark in marks {
    :heading(is_named, _) = mark.role else continue
    after = text[mark.end..marks.get(i + 1)?.start else text.size]
    found.push(denomination.Heading {
      name: if is_named { headings.normalize(text[mark.start..mark.end]) } else { none },
      start: mark.start,
      currency: currencies.named_after_heading(after),
    })
  }

  found
}

// The layer's currency goes to money that names none, or doesn't say which dollar it's in. If the
// layer is given several, money is refused where it matters which.
fn with_currency(take found: Reading, given: [Given]) -> Reading {
  first = given.first() else return found
  :money(figure, named, written) = found else return found
  if named is some(own) and (own.code != "USD" or currencies.says_us(written)) { return found }

  currency = currency_under(first, named)
  is_clear = currency is not none and given.all(each => currency_under(each, named) == currency)
  if is_clear { :money(figure, currency, written) } else { :malformed(written) }
}

// `dollars` is USD for an amount that only says it's in dollars. Returns none if it's unclear.
fn currency_under(given: Given, dollars: Currency?) -> Currency? {
  :known(currency) = given else return none
  if currencies.is_written_with_dollar_sign(currency) { currency } else { dollars else currency }
}

// Reads the value for the first of `marks`.
fn reading_after(text: Str, marks: [Mark], own: OwnName?) -> Reading {
  :term(term) = marks[0].role else return :absent

  var next = 1
  while marks.get(next)?.role == :own_name { next += 1 }
  reading.read(term, text[..marks.get(next)?.start else text.size], marks[next - 1].end, own)
}

// The currency that's named most often, and in a tie, first.
fn main_currency(readings: [Reading]) -> Currency? {
  var counts = Map<Text, Int>()
  for each in readings {
    if each is :money(_, some(currency), _) { counts.increment(currency.code) }
  }

  entries = counts.entry_list()
  Currency.of((try entries.min_by(entry => -entry.value)).key)
}

fn content_of(found: Reading, slip_currency: Currency?) -> Content {
  // Only money that names the slip's currency, or names none, is ever used.
  claim if found is :money(_, some(named), _) and result is :value(_) { slip_currency == named }

  // Nothing else is refused for its currency.
  claim (result is :refused(_, :other_currency))
    == (found is :money(_, some(named), _) and slip_currency != named)

  // Money that's used is exactly the figure that was read, in the slip's minor units.
  spec places = money.decimal_places(slip_currency)
  claim if result is :value(:money(amount)) {
    found is :money(figure, _, _) and figure.excess_over(amount, places) == 0
  }

  // A figure in the slip's currency is used, unless it can't be held exactly.
  claim if found is :money(figure, named, _) and (named is none or named == slip_currency) {
    (result is :value(:money(_)))
      == (not figure.is_too_precise(places) and figure.excess_over(Int.max_value(), places) <= 0)
  }

  // Whatever was read and isn't used is refused, and never passes for prose.
  claim (result is :nothing) == (found is :absent)
  claim if found is :malformed(written) { result == :refused(written, :malformed) }

  match found {
    :absent => :nothing
    :malformed(written) => :refused(written, :malformed)
    :count(count) => :value(:count(count))
    :unlimited => :value(:unlimited)
    :money(_, some(named), written) if slip_currency != named => :refused(written, :other_currency)
    :money(figure, _, written) => {
      amount = figure.minor_units(slip_currency) catch inexact {
        return :refused(written, match inexact {
          :too_precise => :too_precise
          :too_large => :too_large
        })
      }

      :value(:money(amount))
    }
  }
}
