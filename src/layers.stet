// Assembles a slip's statements into layers.

import ./phrases { Term }
import ./statements { Citation, Item, Statement, Value }

// `citation` is the layer's heading, or its first phrase if the slip has no headings.
pub data Layer { name: Text, citation: Citation, statements: List<Statement> = [] }

// `strays` are the statements that come before the first heading.
pub data Assembly { layers: List<Layer>, strays: List<Statement> = [] }

// The value that the layer gives for a term. If its statements of the term disagree, or one was
// refused, there's none, since choosing among them could hide a gap.
pub fn Layer.value_of(self, term: Term) -> Value? {
  claim every value: Value { (result == value) == @states(term, value) }

  :value(value) = (try @first_giving(term)).content else return none
  agree = @statements.all(each => not gives(each, term) or each.content == :value(value))
  if agree { value } else { none }
}

// Some statement of the term has this value, and every other has the same or no amount at all.
pub spec fn Layer.states(self, term: Term, value: Value) -> Bool {
  (any each in @statements { each.term == term and each.content == :value(value) })
    and every each in @statements {
      if each.term == term { each.content == :nothing or each.content == :value(value) }
    }
}

pub fn Layer.first_giving(self, term: Term) -> read Statement? {
  @statements.first_where(each => gives(each, term))
}

// A phrase with no amount after it is only prose, as in "the limit applies once".
fn gives(statement: Statement, term: Term) -> Bool {
  statement.term == term and statement.content is not :nothing
}

pub fn assemble(items: [Item]) -> Assembly {
  if items.any(item => item is :heading(_, _)) { return by_headings(items) }
  all = items.filter_map(item => if item is :statement(statement) { statement } else { none })
  Assembly { layers: by_repeated_terms(all) }
}

// A heading that has the name of an earlier one goes back to that layer.
fn by_headings(items: [Item]) -> Assembly {
  var layers = List<Layer>(), strays = List<Statement>()
  var index_by_name = Map<Text, Size>(), current: Size? = none
  for item in items {
    match item {
      :heading(citation, is_named) => {
        name = if is_named { citation.phrase } else { name_by_place(citation) }
        index = index_by_name.get_or_insert(name.lower_ascii(), layers.size)
        if index == layers.size { layers.push(Layer { name, citation }) }
        current = index
      }
      :statement(statement) => {
        if current is some(index) {
          layers[index].statements.push(statement)
        } else {
          strays.push(statement)
        }
      }
    }
  }

  Assembly { layers, strays }
}

// A layer begins where a term is given again. If that's in a new paragraph, the whole paragraph
// goes to the new layer, so that a layer which lacks a term doesn't take the next layer's.
fn by_repeated_terms(all: [Statement]) -> List<Layer> {
  var layers = List<Layer>(), open = List<Statement>(), given = List<Term>()
  for paragraph in all.chunks_by(statement => statement.paragraph) {
    repeats_a_term = given.any(term => paragraph.any(statement => gives(statement, term)))
    for i, statement in paragraph {
      if (i == 0 and repeats_a_term) or given.any(term => gives(statement, term)) {
        close_layer(edit layers, replace(edit open, []))
        given.clear()
      }

      if statement.content is not :nothing { given.push(statement.term) }
      open.push(statement)
    }
  }

  close_layer(edit layers, open)
  layers
}

fn close_layer(edit layers: List<Layer>, take statements: List<Statement>) {
  first = statements.first_where(statement => statement.content is not :nothing) else return
  layers.push(Layer { name: name_by_place(first.citation), citation: first.citation, statements })
}

fn name_by_place(citation: Citation) -> Text {
  "Layer at {citation.position.line}:{citation.position.column}"
}
