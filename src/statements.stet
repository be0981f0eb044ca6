// Turns a slip into the headings and the statements of terms that it holds.

import unicode
import ./denomination { Denomination }
import ./layers
import ./markers
import ./marking { Mark }
import ./money { Amount, Currency }
import ./pairing { Pair, Unread }
import ./phrases { Phrase, Term }
import ./reading { Reading }
import ./search { Position }
import ./sharing

// A phrase as the slip spells it, and where it starts.
pub data Citation { phrase: Text, position: Position }

// Money is in the slip's currency.
pub type Value = money(Amount) | count(Int) | unlimited

pub type Refusal = malformed | too_precise | too_large | other_currency

// What a term's phrase gives. `written` is the slip's own text.
pub type Content = nothing | refused(written: Text, why: Refusal) | value(Value)

// Two statements have the same `paragraph` if there's no blank line between them.
pub data Statement {
  term: Term,
  content: Content,
  citation: Citation,
  paragraph: Int,
  is_value_first: Bool = false,
  is_tied: Bool = false,   // It has the phrase, amount or list of the statement before it.
  unread: Unread? = none,  // The layer has this term here, in words that aren't read.
}

pub type Item = heading(citation: Citation, is_named: Bool) | statement(Statement)

// `items` leaves out the terms that are shared.
pub data Slip { currency: Currency?, items: List<Item>, shared: Shared }

// What's shared of one term, as it reads in the layer that it's offered to.
pub data Offer { term: Term, statements: List<Statement> }
  where statements.all(each => each.term == term)

// A shared amount that names no currency has that of the layer that takes it. So there's a version
// of the offers for each currency that layers are given. A layer is known by where it's cited.
pub type Shared { versions: List<List<Offer>>, version_by_layer: Map<Position, Size> }

pub Shared is Equal

pub fn Shared.offers_to(self, layer: Citation) -> [Offer] {
  from self

  if @version_by_layer.get(layer.position) is some(version) { @versions[version] } else { [] }
}

pub fn read_slip(slip: Str, list: [Phrase]) -> Slip {
  text = markers.blank_out(slip)
  var (found, pairs) = pairing.mark_and_pair(text, list)
  marks = found.marks[..]
  places = places_of(text, marks)
  given = denomination.by_section(text, marks)
  source = Source { text, marks, places, given }
  for edit pair in pairs {
    if not source.is_shared(pair) { source.given_at(pair.mark).apply(edit pair.reading) }
  }

  groups = source.groups_of_layers(pairs)
  currency = source.main_currency(pairs, groups)
  Slip {
    currency,
    items: source.items(pairs, currency),
    shared: source.shared(pairs, groups, currency),
  }
}

// Where a mark stands. Each heading begins a `section`.
type Place { section: Size = 0, paragraph: Int = 0, is_shared: Bool = false }

fn places_of(text: Str, marks: [Mark]) -> List<Place> {
  has_headings = marks.any(mark => mark.role is :heading(_, _))
  var places = List<Place>(), place = Place {}
  for i, mark in marks {
    if i > 0 and has_blank_line(text[marks[i - 1].start..mark.start]) {
      place.paragraph += 1
      if not has_headings { place.is_shared = false }
    }

    if mark.role is :heading(_, _) | :all_heading {
      place.section += 1
      place.is_shared = mark.role is :all_heading
    }

    places.push(place)
  }

  places
}

// A slip's text and its marks, with a place for each, and the currencies that each section is
// given.
type Source { text: Str, marks: [Mark], places: [Place], given: [Denomination] }

fn Source.given_at(self, mark: Size) -> read Denomination { @given[@places[mark].section] }

fn Source.is_shared(self, pair: Pair) -> Bool { pair.is_for_all or @places[pair.mark].is_shared }

fn Source.items(self, pairs: [Pair], currency: Currency?) -> List<Item> {
  var items = List<Item>(), next = 0
  for i, mark in @marks {
    if mark.role is :heading(is_named, _) { items.push(:heading(@cite(mark), is_named)) }
    while pairs.get(next) is some(pair) and pair.mark == i {
      if not @is_shared(pair) {
        var statement = @statement(pair, currency)
        statement.is_tied = pair.is_tied and not @is_shared(pairs[next - 1])
        items.push(:statement(statement))
      }

      next += 1
    }
  }

  items
}

// Layers that are given the same currencies, and how many of them take each shared term.
type Group { given: Denomination, layers: List<Position> = [], takers: Map<Term, Int> = Map() }

// The slip's currency depends on which layers take a shared term. That doesn't depend on the
// currency, so here the layers are assembled without it.
fn Source.groups_of_layers(self, pairs: [Pair]) -> List<Group> {
  if not pairs.any(pair => @is_shared(pair)) { return [] }

  var groups = Map<Denomination, Group>()
  for layer in layers.assemble(@items(pairs, none)).layers {
    at = layer.citation.position
    mark = @marks.partition_point(
      mark => (mark.position.line, mark.position.column) < (at.line, at.column)
    )
    given = @given_at(mark)
    edit group = groups.get_or_insert(given, Group { given: copy given })
    group.layers.push(at)
    for term in Term.all {
      if sharing.takes(layer, term) { group.takers.increment(term) }
    }
  }

  groups.values()
}

fn Source.shared(self, pairs: [Pair], groups: [Group], currency: Currency?) -> Shared {
  var shared = Shared { versions: [], version_by_layer: Map() }
  shared_pairs = pairs.filter(pair => @is_shared(pair))
  for version, group in groups {
    for layer in group.layers { shared.version_by_layer[layer] = version }
    all = shared_pairs.map(pair => @statement(as_given(pair, group.given), currency))
    shared.versions.push(Term.all.map(term => offer_of(term, all)))
  }

  shared
}

fn as_given(take pair: Pair, given: Denomination) -> Pair {
  given.apply(edit pair.reading)
  pair
}

// Leaves out the repeats that no finding would cite, which a slip may have in every layer.
fn offer_of(term: Term, all: [Statement]) -> Offer {
  var statements = List<Statement>(), first_value: Value? = none
  for each in all {
    if each.term != term or each.unread == :before_xs { continue }
    if each.content is :nothing and not statements.is_empty() { continue }
    if each.content is :value(value) {
      if first_value == value { continue }
      first_value = first_value else value
    }

    statements.push(each)
  }

  Offer { term, statements }
}

fn Source.statement(self, pair: Pair, currency: Currency?) -> Statement {
  Statement {
    term: pair.term,
    content: content_of(pair.reading, currency),
    citation: @cite(@marks[pair.mark]),
    paragraph: @places[pair.mark].paragraph,
    is_value_first: pair.is_value_first,
    unread: pair.unread,
  }
}

fn Source.cite(self, mark: Mark) -> Citation {
  Citation { phrase: unicode.words(@text[mark.start..mark.end]).join(" "), position: mark.position }
}

fn has_blank_line(text: Str) -> Bool {
  lines = text.split('\n').list()
  lines.size > 2 and lines[1..lines.size - 1].any(line => unicode.trim(line).is_empty())
}

// The currency that's named most often, and in a tie, first. A shared amount counts once for each
// layer that takes it.
fn Source.main_currency(self, pairs: [Pair], groups: [Group]) -> Currency? {
  var counts = Map<Text, Int>()
  for pair in pairs {
    if @is_shared(pair) {
      for group in groups {
        times = group.takers.get(pair.term) else continue
        :money(_, some(currency), _) = as_given(pair, group.given).reading else continue
        counts.get_or_insert(currency.code, 0) += times
      }
    } else if pair.reading is :money(_, some(currency), _) {
      counts.increment(currency.code)
    }
  }

  entries = counts.entry_list()
  Currency.of((try entries.min_by(entry => -entry.value)).key)
}

fn content_of(found: Reading, slip_currency: Currency?) -> Content {
  // Only money that names the slip's currency, or names none, is ever used.
  claim if found is :money(_, some(named), _) and result is :value(_) { slip_currency == named }

  // A small bare number isn't money in a slip that has a currency.
  spec is_doubtful =
    slip_currency is not none and found is :money(figure, _, _) and figure.is_small_and_bare()
  claim if is_doubtful { result is :refused(_, :malformed) }

  // Any other money in another currency is refused for that, and nothing else is.
  claim (result is :refused(_, :other_currency))
    == (found is :money(_, some(named), _) and slip_currency != named and not is_doubtful)

  // Money that's used is exactly the figure that was read, in the slip's minor units.
  spec places = money.decimal_places(slip_currency)
  claim if result is :value(:money(amount)) {
    found is :money(figure, _, _) and figure.excess_over(amount, places) == 0
  }

  // Any other figure in the slip's currency is used, unless it can't be held exactly.
  claim if found is :money(figure, named, _)
      and (named is none or named == slip_currency)
      and not is_doubtful {
    (result is :value(:money(_)))
      == (not figure.is_too_precise(places) and figure.excess_over(Int.max_value(), places) <= 0)
  }

  // Whatever was read and isn't used is refused, and only a notice clause passes for prose.
  claim (result is :nothing) == (found is :absent | :notice)
  claim if found is :malformed(written) { result == :refused(written, :malformed) }

  match found {
    :absent | :notice => :nothing
    :malformed(written) => :refused(written, :malformed)
    :count(count) => :value(:count(count))
    :unlimited => :value(:unlimited)
    :money(figure, _, written) if slip_currency is not none and figure.is_small_and_bare() =>
      :refused(written, :malformed)
    :money(_, some(named), written) if slip_currency != named => :refused(written, :other_currency)
    :money(figure, _, written) => {
      amount = figure.minor_units(slip_currency) catch inexact {
        return :refused(written, match inexact {
          :too_precise => :too_precise
          :too_large => :too_large
        })
      }

      :value(:money(amount))
    }
  }
}
