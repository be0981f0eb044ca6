// What the tests of several modules share.
import ./findings
import ./phrases { Phrase }
import ./report
import ./sharing
import ./statements { Content, Slip }

pub const built_in: List<Phrase> = phrases.parse(phrases.built_in_list)

pub fn pick(choices: [Text], number: u8) -> Str { choices[number % choices.size] }

pub fn slip_of(text: Str) -> Slip { statements.read_slip(text, built_in) }

// What each term gives, unless it's shared.
pub fn contents(text: Str) -> List<Content> {
  slip_of(text).items
    .filter_map(item => if item is :statement(found) { found.content } else { none })
}

// The report that main prints, with shared terms given to the layers.
pub fn report_on(text: Str) -> Text {
  slip = slip_of(text)
  assembly = sharing.layers_of(slip)
  report.write(assembly.layers, slip.currency, findings.find_all(assembly))
}
