// Assembles a slip's statements into layers.

import unicode
import ./phrases { Term }
import ./statements { Citation, Item, Statement, Value }

// `citation` is the layer's heading, or its first phrase if the slip has no headings.
pub data Layer { name: Text, citation: Citation, statements: List<Statement> = [] }

// `strays` are the statements that come before the first heading.
pub data Assembly { layers: List<Layer>, strays: List<Statement> = [] }

// The value that the layer gives for a term. If its statements of the term disagree, or one was
// refused, there's none, since choosing among them could hide a gap.
pub fn Layer.value_of(self, term: Term) -> Value? {
  claim every value: Value { (result == value) == @states(term, value) }

  :value(value) = (try @first_giving(term)).content else return none
  agree = @statements.all(each => not gives(each, term) or each.content == :value(value))
  if agree { value } else { none }
}

// Some statement of the term has this value, and every other has the same or no amount at all.
pub spec fn Layer.states(self, term: Term, value: Value) -> Bool {
  (any each in @statements { each.term == term and each.content == :value(value) })
    and every each in @statements {
      if each.term == term { each.content == :nothing or each.content == :value(value) }
    }
}

pub fn Layer.first_giving(self, term: Term) -> read Statement? {
  @statements.first_where(each => gives(each, term))
}

// A phrase with no amount after it is only prose, as in "the limit applies once".
fn gives(statement: Statement, term: Term) -> Bool {
  statement.term == term and statement.content is not :nothing
}

spec fn times_in(layers: [Layer], statement: Statement) -> Int {
  layers.sum(layer => layer.statements.count_of(statement))
}

// Each statement that has an amount is in one layer, or else is a stray.
spec fn keeps_amounts(assembly: Assembly, items: [Item]) -> Bool {
  every statement: Statement {
    statement.content is :nothing
      or times_in(assembly.layers, statement) + assembly.strays.count_of(statement)
        == items.count_of(:statement(statement))
  }
}

// Each heading has a layer, even if nothing is under it.
spec fn keeps_headings(layers: [Layer], items: [Item]) -> Bool {
  every item in items {
    if item is :heading(citation, is_named) {
      any layer in layers {
        unicode.lower(layer.name) == unicode.lower(name_of(citation, is_named))
      }
    }
  }
}

pub fn assemble(items: [Item]) -> Assembly {
  claim keeps_amounts(result, items)
  claim keeps_headings(result.layers, items)

  if items.any(item => item is :heading(_, _)) { return by_headings(items) }
  all = items.filter_map(item => if item is :statement(statement) { statement } else { none })
  Assembly { layers: by_repeated_terms(all) }
}

// A heading that has the name of an earlier one goes back to that layer.
fn by_headings(items: [Item]) -> Assembly {
  claim keeps_amounts(result, items)
  claim keeps_headings(result.layers, items)

  var layers = List<Layer>(), strays = List<Statement>()
  var index_by_name = Map<Text, Size>(), current: Size? = none
  for at, item in items {
    invariant every key, index in index_by_name {
      index < layers.size and unicode.lower(layers[index].name) == key
    }

    invariant every statement: Statement {
      times_in(layers, statement) + strays.count_of(statement)
        == items[..at].count_of(:statement(statement))
    }

    match item {
      :heading(citation, is_named) => {
        name = name_of(citation, is_named)
        index = index_by_name.get_or_insert(unicode.lower(name), layers.size)
        if index == layers.size { layers.push(Layer { name, citation }) }
        current = index
      }
      :statement(statement) => {
        if current is some(index) {
          layers[index].statements.push(statement)
        } else {
          strays.push(statement)
        }
      }
    }
  }

  Assembly { layers, strays }
}

// A layer begins where a term is given again. If that's in a new paragraph, the whole paragraph
// goes to the new layer, so that a layer which lacks a term doesn't take the next layer's.
fn by_repeated_terms(all: [Statement]) -> List<Layer> {
  claim every each: Statement {
    each.content is :nothing or times_in(result, each) == all.count_of(each)
  }

  var layers = List<Layer>(), open = List<Statement>(), given = List<Term>()
  paragraphs = all.chunks_by(statement => statement.paragraph)
  for at, paragraph in paragraphs {
    invariant every each: Statement {
      each.content is :nothing
        or times_in(layers, each) + open.count_of(each)
          == paragraphs[..at].flat_map(part => part).count_of(each)
    }

    repeats_a_term = given.any(term => paragraph.any(statement => gives(statement, term)))
    for i, statement in paragraph {
      invariant every each: Statement {
        each.content is :nothing
          or times_in(layers, each) + open.count_of(each)
            == paragraphs[..at].flat_map(part => part).count_of(each)
              + paragraph[..i].count_of(each)
      }

      if (i == 0 and repeats_a_term)
          or (not statement.is_tied and repeats_with_ties(paragraph[i..], given)) {
        close_layer(edit layers, replace(edit open, []))
        given.clear()
      }

      if statement.content is not :nothing { given.push(statement.term) }
      open.push(statement)
    }
  }

  close_layer(edit layers, open)
  layers
}

// Whether the first statement, or one that's tied to it, gives one of the terms again. "5m xs 10m"
// is never divided between two layers, and nor is a list of counts.
fn repeats_with_ties(ahead: [Statement], given: [Term]) -> Bool {
  for i, statement in ahead {
    if i > 0 and not statement.is_tied { break }
    if given.any(term => gives(statement, term)) { return true }
  }

  false
}

fn close_layer(edit layers: List<Layer>, take statements: List<Statement>) {
  claim every each: Statement {
    each.content is :nothing
      or times_in(layers, each) == times_in(old layers, each) + (old statements).count_of(each)
  }

  first = statements.first_where(statement => statement.content is not :nothing) else return
  layers.push(Layer { name: name_by_place(first.citation), citation: first.citation, statements })
}

fn name_of(heading: Citation, is_named: Bool) -> Text {
  if is_named { heading.phrase } else { name_by_place(heading) }
}

fn name_by_place(citation: Citation) -> Text {
  "Layer at {citation.position.line}:{citation.position.column}"
}
