// Words the report: a table of the layers as they were read, and then each finding.

import printf
import unicode
import ./findings { Finding }
import ./layers { Layer }
import ./money { Amount, Currency }
import ./phrases { Term }
import ./statements { Citation, Refusal, Statement, Value }

type Report { layers: [Layer], currency: Currency?, is_short: Bool, has_unplaced_layer: Bool }

pub fn write(all: [Layer], currency: Currency?, found: [Finding], is_short: Bool = false) -> Text {
  has_unplaced_layer = all.any(layer => layer.value_of(:attachment) is none)
  report = Report { layers: all, currency, is_short, has_unplaced_layer }

  var text = if all.is_empty() { "" } else { report.layer_table() + "\n" }
  for finding in found {
    for line in report.lines_for(finding) { text.add(printf.replace_control_chars(line) + "\n") }
    text.add("\n")
  }

  if found.is_empty() {
    text + "The tower stacks cleanly, and no term is missing.\n"
  } else {
    text + "{found.size.with_noun("finding", "findings")}.\n"
  }
}

fn Report.layer_table(self) -> Text {
  var rows: List<List<Text>> = [["Layer", "Attachment", "Limit", "Aggregate", "Reinstatements"]]
  for layer in @layers {
    var row: List<Text> = [printf.replace_control_chars(layer.name)]
    for term in Term.all {
      row.push(layer.value_of(term).map(value => @show(value)) else "?")
    }

    rows.push(row)
  }

  unicode.format_table(rows, [:left, :right, :right, :right, :right])
}

fn Report.lines_for(self, finding: Finding) -> List<Text> {
  match finding {
    :no_layers => ["No layers were found"]
    :stray(statement) => ["A term comes before the first layer's heading", @cite(statement)]
    :missing(layer, term) => [
      "{@layers[layer].name} is missing its {term.name}",
      cite_missing(@layers[layer], term),
    ]
    :refused(layer, statement) => [
      "{@layers[layer].name}'s {statement.term.name} can't be used",
      @cite(statement),
    ]
    :conflict(layer, first, other) => [
      "{@layers[layer].name} gives two values for its {first.term.name}",
      @cite(first),
      @cite(other),
    ]
    :gap(lower, upper, size) => {
      var lines = @misfit("Gap of {@show_amount(size)}", lower, upper)
      if @has_unplaced_layer {
        lines.push("  A layer whose attachment isn't known may belong here.")
      }

      lines
    }
    :overlap(lower, upper, size) => @misfit("Overlap of {@show_amount(size)}", lower, upper)
    :above_unlimited(lower, upper) => @misfit("Unlimited overlap", lower, upper)
  }
}

fn Report.misfit(self, what: Str, lower: Size, upper: Size) -> List<Text> {
  (below, above) = (@layers[lower], @layers[upper])
  [
    "{what} between {below.name} and {above.name}",
    @cite_term(below, :attachment),
    @cite_term(below, :limit),
    @cite_term(above, :attachment),
  ]
}

fn Report.cite_term(self, layer: Layer, term: Term) -> Text {
  statement =
    layer.first_giving(term) else panic("a misfit is worked out from terms that were given")
  "{@cite(statement)} for {layer.name}"
}

// A limit before "xs" has no phrase of its own to cite.
fn cite_missing(layer: Layer, term: Term) -> Text {
  if layer.statements.first_where(each => each.term == term and each.unread != :before_xs)
      is some(mention) {
    "{place(mention.citation)} has no amount after it"
  } else {
    "{place(layer.citation)} begins the layer"
  }
}

fn Report.cite(self, statement: Statement) -> Text {
  match statement.content {
    :value(value) => "{place(statement.citation)} gives {statement.term.name} {@show(value)}"
    :refused(written, why) => {
      stands = if statement.is_value_first { "follows" } else { "is followed by" }
      quoted = unicode.words(written).join(" ")
      "{place(statement.citation)} {stands} \"{quoted}\", which {reason(why)}"
    }
    :nothing => panic("only a missing term cites a phrase that has no amount")
  }
}

table reason(why: Refusal) -> Str {
  :malformed      => "isn't one clear amount"
  :too_precise    => "has more decimal places than the currency"
  :too_large      => "is too large to hold exactly"
  :other_currency => "isn't in the slip's main currency"
}

fn place(citation: Citation) -> Text {
  "  line {citation.position.line}, column {citation.position.column}: \"{citation.phrase}\""
}

fn Report.show(self, value: Value) -> Text {
  match value {
    :money(amount) => @show_amount(amount)
    :count(count) => "{count}"
    :unlimited => "unlimited"
  }
}

fn Report.show_amount(self, amount: Amount) -> Text {
  if @is_short { money.show_short(amount, @currency) } else { money.show(amount, @currency) }
}
