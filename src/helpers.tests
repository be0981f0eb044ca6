// What the tests of several modules share.
import server/scenarios { CommandResult, run_command }
import ./findings
import ./layers
import ./main
import ./phrases { Phrase }
import ./report
import ./sharing
import ./statements { Content, Slip }

pub const built_in: List<Phrase> = phrases.parse(phrases.built_in_list)

pub fn pick(choices: [Text], number: u8) -> Str { choices[number % choices.size] }

pub fn slip_of(text: Str) -> Slip { statements.read_slip(text, built_in) }

// What each term gives, unless it's shared.
pub fn contents(text: Str) -> List<Content> {
  slip_of(text).items
    .filter_map(item => if item is :statement(found) { found.content } else { none })
}

// The report that main prints, with shared terms given to the layers.
pub fn report_on(text: Str) -> Text {
  slip = slip_of(text)
  assembly = sharing.layers_of(slip)
  report.write(assembly.layers, slip.currency, findings.find_all(assembly))
}

// Each term that has a value, with money in whole thousands, or else why it was refused.
pub fn terms(text: Str) -> Text {
  slip_of(text).items
    .filter_map(item => {
      :statement(found) = item else return none
      shown: Text = match found.content {
        :nothing => return none
        :refused(_, why) => why.name
        :value(:money(amount)) => "{amount / 100_000}k"
        :value(:count(count)) => "{count}"
        :value(:unlimited) => "unlimited"
      }

      "{found.term.name} {shown}"
    })
    .join(", ")
}

pub const five_xs_seven = "limit 5k, attachment 7k"

pub const list_markers: List<Text> = [
  "- ",
  "– ",
  "•\t",
  "  • ",
  "  * ",
  "a) ",
  "(a) ",
  "(b) ",
  "m. ",
  "K) ",
  "é) ",
  "iv. ",
  "(XII) ",
  "xlix) ",
  "1. ",
  "2)\u{a0}",
  "12) ",
  "(12)  ",
]

// The slip's currency, and what each term gives. A refusal's quotation is left out.
pub fn values(text: Str) -> (Text?, List<Content>) {
  unquoted = contents(text).map(content => {
    if content is :refused(_, why) { Content.refused("", why) } else { content }
  })

  (slip_of(text).currency?.code, unquoted)
}

// How many statements with a value each layer has.
pub fn layer_sizes(text: Str) -> List<Int> {
  layers.assemble(slip_of(text).items).layers
    .map(layer => layer.statements.count(each => each.content is not :nothing))
}

// Each layer's reinstatements.
pub fn counts_in(text: Str) -> Text {
  sharing.layers_of(slip_of(text)).layers
    .map(layer => if layer.value_of(:reinstatements) is some(:count(count)) {
      "{count}"
    } else {
      "?"
    })
    .join(" ")
}

// The table of layers, and the first line of each finding.
pub fn table_on(text: Str) -> List<Text> {
  report_on(text).lines().filter(line => not line.starts_with("  ")).map(line => "{line}")
}

// # stands for an amount, and @ for a year. No two are the same.
const scraps: List<Text> = [
  "#", "#", "#", "USD #", "# part of", "# to", "xs", "excess", "limit", "retention", "aggregate",
  "in the aggregate", "sub-limit", "reinstatements", "one", "free", "and", ",", ":", "\n", "\n",
  "(", ")", "each loss", "for Layer 1", "Layer 2", "all layers", "@", "to be notified",
]

pub fn jumble(picks: [u8]) -> Text {
  var text = "Layer 1\n"
  for i, number in picks {
    text.add(pick(scraps, number).replace("#", "{i + 10}k").replace("@", "{2000 + i}") + " ")
  }

  text
}

pub const example: [u8] = embed "../examples/slip.txt"

// Runs the real main on a simulated machine.
pub fn with_tool(scene: fn()) {
  files: [(Str, [u8])] = [("slip.txt", example), ("latin1.txt", [0xa3, '5'])]
  scenarios.run(main.main, autostart: false, files: files, scene)
}

pub fn check(slip: Str) -> CommandResult { run_command("-", input: slip) }
