// Writes slips from generated towers, and checks the report against SPEC.md's own words.
import ./helpers { pick, report_on }

// Amounts are a few millions and a few cents, so that layers often meet or just miss.
type Few = Int where 0 <= it <= 3
data Sum { millions: Few, cents: Few }
type Wording = form | prose | terse | named

data Drawn {
  attachment: Sum,
  limit: Sum,
  has_aggregate: Bool,
  has_reinstatements: Bool,
  wording: Wording,
}

fn Sum.total(self) -> Int { @millions * 100_000_000 + @cents }

fn dollars(cents: Int) -> Text {
  whole = "USD {(cents / 100).with_commas()}"
  if cents % 100 == 0 { whole } else { "{whole}.{(cents % 100).zero_pad(2)}" }
}

fn Drawn.text(self, name: Str) -> Text {
  (attachment, limit) = (dollars(@attachment.total()), dollars(@limit.total()))
  (cover, aggregate, reinstatements) = match @wording {
    :form => (
      "Attachment point: {attachment}\nLimit: {limit}\n",
      "Annual Aggregate Limit: USD 77m\n",
      "Reinstatements: 2\n",
    )
    :prose => (
      "has a limit of {limit} in excess\nof {attachment}. ",
      "The aggregate\nlimit is $77m. ",
      "Reinstatements are unlimited.",
    )
    :terse => (
      "LIMIT {@limit.millions}.0000000{@limit.cents}m XS {attachment} ",
      "AAL 77m ",
      "REINSTATEMENT nil",
    )
    :named => (
      "Limit for {name} is {limit}\nRetention ({name}) {attachment}\n",
      "Aggregate for {name} for 2027: USD 77m\n",
      "Reinstatements in {name}: 2\n",
    )
  }

  "{cover}{if @has_aggregate { aggregate } else { "" }}{if @has_reinstatements { reinstatements } else { "" }}"
}

fn expected_findings(tower: [Drawn]) -> List<Text> {
  var lines = List<Text>()
  for i, layer in tower {
    if not layer.has_aggregate { lines.push("Layer {i} is missing its aggregate") }
    if not layer.has_reinstatements { lines.push("Layer {i} is missing its reinstatements") }
  }

  order = List.filled_by(tower.size, i => (tower[i].attachment.total(), i)).sorted()
  for step in 1..order.size {
    ((bottom, lower), (next, upper)) = (order[step - 1], order[step])
    difference = next - (bottom + tower[lower].limit.total())
    kind = if difference > 0 { "Gap" } else { "Overlap" }
    if difference != 0 {
      lines.push("{kind} of {dollars(difference.abs())} between Layer {lower} and Layer {upper}")
    }
  }

  lines
}

type Slip = List<Drawn> where it.size > 0

test "the report has just the gaps, overlaps and missing terms of the tower" (tower: Slip) {
  var text = "Excess of loss treaty\n"
  for i, layer in tower { text.add("Layer {i}\n{layer.text("Layer {i}")}\n") }

  blocks = report_on(text).split_text("\n\n").list()
  expect blocks[1..blocks.size - 1].map(block => "{block.cut('\n').0}") == expected_findings(tower)
}

const scraps: List<Text> = [
  "Layer",
  "layer 1",
  "2nd ",
  "top ",
  "No.",
  "limit",
  "xs",
  "annual aggregate",
  "reinstatements",
  "sub-",
  "USD",
  "€",
  "$",
  "5",
  "000",
  "9999999999999999999",
  ",",
  ".",
  ":",
  "-",
  "–",
  "%",
  ")",
  "m",
  "é",
  "İ",
  " ",
  " ",
  "\u{a0}",
  "\n",
  "nil",
  "unlimited",
  "of",
  "for",
  "2027",
  "(",
]

test "in any jumble of a slip's words, a cited phrase is where it's said to be" (picks: List<u8>) {
  text = picks.map(number => pick(scraps, number)).join("")
  lines = text.split('\n').list()
  for cited in report_on(text).lines() {
    ["line", line, "column", column, phrase, ..] =
      cited.split_in(ascii_set(" ,:\"")).filter(part => not part.is_empty()) else continue
    row = lines[(line.to_int() else panic("a line is a number")) - 1].char_list()
    from = (column.to_int() else panic("a column is a number")) - 1
    expect row[from..].starts_with(phrase.char_list())
  }
}

test "no text makes it panic" (text: Text) { _ = report_on(text) }

// Rule 7 and the verdict, on towers in which any term may be missing, refused or given twice.
type Given = absent | no_amount | refused | value(Few) | twice(Few, Few)
data Faulty { attachment: Given, limit: Given, aggregate: Given, indent: Few }
type FaultySlip = List<Faulty> where 1 <= it.size <= 6

// Writes a slip a line at a time, along with the findings that it has to get.
type Page { text: Text = "", lines: Int = 0, indent: Few = 0, findings: List<Text> = [] }

// Returns how the phrase has to be cited.
fn Page.add(edit self, phrase: Str, rest: Str) -> Text {
  @text.add("{"• ".repeat(@indent)}{phrase} {rest}\n")
  @lines += 1
  "  line {@lines}, column {2 * @indent + 1}: \"{phrase}\""
}

data Heading { name: Text, place: Text }

// A term's value, and the line that cites it in a gap or an overlap.
data Cited { value: Few, line: Text }

fn Page.add_term(edit self, layer: Heading, term: Str, phrase: Str, given: Given) -> Cited? {
  missing = "{layer.name} is missing its {term}"
  match given {
    :absent => @findings.push("{missing}\n{layer.place} begins the layer")
    :no_amount => {
      place = @add(phrase, "to be agreed")
      @findings.push("{missing}\n{place} has no amount after it")
    }
    :refused => {
      place = @add(phrase, "1.005")
      why = "is followed by \"1.005\", which has more decimal places than the currency"
      @findings.push("{layer.name}'s {term} can't be used\n{place} {why}")
    }
    :value(value) => return Cited {
      value,
      line: "{@add_value(term, phrase, value)} for {layer.name}",
    }
    :twice(value, other) => {
      first = @add_value(term, phrase, value)
      second = @add_value(term, phrase, other)
      if value == other { return Cited { value, line: "{first} for {layer.name}" } }
      @findings.push("{layer.name} gives two values for its {term}\n{first}\n{second}")
    }
  }

  none
}

fn Page.add_value(edit self, term: Str, phrase: Str, value: Few) -> Text {
  place = @add(phrase, "{value}")
  "{place} gives {term} {value}"
}

data Placed { name: Text, attachment: Cited, limit: Cited? }

fn Page.of(tower: [Faulty]) -> Page {
  var page = Page {}, placed = List<Placed>()
  for i, layer in tower {
    page.indent = layer.indent
    name = if i % 2 == 0 { "Layer {i}" } else { "{i}th Excess Layer" }
    heading = Heading { name, place: page.add(name, "") }
    attachment = page.add_term(heading, "attachment", "In Excess Of", layer.attachment)
    limit = page.add_term(heading, "limit", "limit of liability", layer.limit)
    _ = page.add_term(heading, "aggregate", "Annual aggregate limit", layer.aggregate)
    _ = page.add("Reinstatements", "1")
    if attachment is some(known) { placed.push(Placed { name, attachment: known, limit }) }
  }

  placed.sort_by(layer => layer.attachment.value)
  for i in 1..placed.size {
    (lower, upper) = (placed[i - 1], placed[i])
    limit = lower.limit else continue
    difference = upper.attachment.value - (lower.attachment.value + limit.value)
    if difference == 0 { continue }

    kind = if difference > 0 { "Gap" } else { "Overlap" }
    var lines: List<Text> = [
      "{kind} of {difference.abs()} between {lower.name} and {upper.name}",
      lower.attachment.line,
      limit.line,
      upper.attachment.line,
    ]
    if difference > 0 and placed.size < tower.size {
      lines.push("  A layer whose attachment isn't known may belong here.")
    }

    page.findings.push(lines.join("\n"))
  }

  page
}

test "each finding cites just its own phrases, and the verdict counts them" (tower: FaultySlip) {
  page = Page.of(tower)
  verdict: Text = match page.findings.size {
    0 => "The tower stacks cleanly, and no term is missing.\n"
    1 => "1 finding.\n"
    else => "{page.findings.size} findings.\n"
  }

  blocks = report_on(page.text).split_text("\n\n").map(block => "{block}")
  expect blocks[1..] == page.findings + [verdict]
}
