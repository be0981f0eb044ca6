// What the tests of several modules share.
import ./findings
import ./phrases { Phrase }
import ./report
import ./sharing
import ./statements { Content, Slip }

pub const built_in: List<Phrase> = phrases.parse(phrases.built_in_list)

pub fn pick(choices: [Text], number: u8) -> Str { choices[number % choices.size] }

pub fn slip_of(text: Str) -> Slip { statements.read_slip(text, built_in) }

// What each term gives, unless it's shared.
pub fn contents(text: Str) -> List<Content> {
  slip_of(text).items
    .filter_map(item => if item is :statement(found) { found.content } else { none })
}

// The report that main prints, with shared terms given to the layers.
pub fn report_on(text: Str) -> Text {
  slip = slip_of(text)
  assembly = sharing.layers_of(slip)
  report.write(assembly.layers, slip.currency, findings.find_all(assembly))
}

// Each term that has a value, with money in whole thousands, or else why it was refused.
pub fn terms(text: Str) -> Text {
  slip_of(text).items
    .filter_map(item => {
      :statement(found) = item else return none
      shown: Text = match found.content {
        :nothing => return none
        :refused(_, why) => why.name
        :value(:money(amount)) => "{amount / 100_000}k"
        :value(:count(count)) => "{count}"
        :value(:unlimited) => "unlimited"
      }

      "{found.term.name} {shown}"
    })
    .join(", ")
}

pub const five_xs_seven = "limit 5k, attachment 7k"

pub const list_markers: List<Text> = [
  "- ",
  "– ",
  "•\t",
  "  • ",
  "  * ",
  "a) ",
  "(a) ",
  "(b) ",
  "m. ",
  "K) ",
  "é) ",
  "iv. ",
  "(XII) ",
  "xlix) ",
  "1. ",
  "2)\u{a0}",
  "12) ",
  "(12)  ",
]
