// Notice clauses such as "losses in excess of USD 250,000 are to be notified" (rule 10).
import server/scenarios { CommandResult }
import ./helpers { check, contents, pick, slip_of, values, with_tool }
import ./layers
import ./phrases { Term }
import ./statements { Value }

const notice_leads: List<Text> = [
  "Losses in excess of",
  "Any claim xs",
  "ALL LOSSES EXCESS OF",
  "Losses in excess of USD 1k p/o",
]

// Some would be refused as an attachment, and some would change the slip's currency.
const thresholds: List<Text> = [
  "USD 250,000",
  "EUR 4.5m",
  "£250",
  "250k",
  "250000",
  "250",
  "nil",
  "EUR 250.000,00",
  "EUR 5 Mrd",
  "USD 1.005",
  "250,000 pounds sterling",
  "$250,000 Canadian",
  "CHF 1m (Swiss francs)",
]

const notice_links: List<Text> = [
  " ", " is to ", " are to ", " to ", " shall ", " MUST ", " will ", " must\n", "\nare to ",
]

const notice_verbs: List<Text> = ["be notified", "be advised", "BE  REPORTED", "be\nnotified"]
const notice_ends: List<Text> = ["", ".", " at once.", " within 30 days"]

data Notice { lead: u8, threshold: u8, link: u8, verb: u8, end: u8 }

fn Notice.text(self) -> Text {
  "{pick(notice_leads, @lead)} {pick(thresholds, @threshold)}{pick(notice_links, @link)}"
    + pick(notice_verbs, @verb)
    + pick(notice_ends, @end)
}

// The slip's currency, and each layer's values.
fn table_of(text: Str) -> (Text?, List<List<Value?>>) {
  slip = slip_of(text)
  rows = layers.assemble(slip.items).layers.map(layer => Term.all.map(term => layer.value_of(term)))
  (slip.currency?.code, rows)
}

test "a notice clause on any line changes no value" (notice: Notice) {
  slip: Text = each(
    "Layer 1\nLimit: 5m\nRetention: USD 5m\nReinstatements: 2\nLayer 2\nAggregate: to be agreed",
    "Limit 5m\nxs 5m\nLimit 10m\nTo pay losses in excess of 10m",
  )
  lines = slip.lines()
  for at in 0..=lines.size {
    with_notice = "{lines[..at].join("\n")}\n{notice.text()}\n{lines[at..].join("\n")}"
    expect table_of(with_notice) == table_of(slip)
  }

  expect contents(notice.text()) == [:nothing]
}

test "an amount that's followed by anything else is still an attachment" {
  after = each(
    "",
    " are to be paid",
    " are notified",
    ". To be advised",
    ", to be advised",
    " and to be reported",
    " may be notified",
    "\n\nTo be advised",
  )
  expect values("To pay losses in excess of USD 5m{after}") == values("xs USD 5m")
}

expect values("Limit: USD 5m to be advised") == values("Limit: USD 5m")

// Whole slips, through main.

test "a notice clause doesn't give an attachment" with scenarios {
  slip = """
    Claims in excess of USD 100,000 shall be advised at once.

    Layer 1
    Limit: USD 5m
    To pay losses in excess of USD 5m
    Aggregate: USD 15m
    Reinstatements: 2
    Losses in excess of USD 250,000 are to be notified.

    Layer 2
    Limit: USD 10m
    Retention: USD 9m
    Aggregate: USD 20m
    Reinstatements: 1
    Any loss in excess of USD 4.5m must
    be reported within 30 days.

    """
  stdout = """
    Layer       Attachment           Limit       Aggregate  Reinstatements
    Layer 1  USD 5,000,000   USD 5,000,000  USD 15,000,000               2
    Layer 2  USD 9,000,000  USD 10,000,000  USD 20,000,000               1

    Overlap of USD 1,000,000 between Layer 1 and Layer 2
      line 5, column 15: "in excess of" gives attachment USD 5,000,000 for Layer 1
      line 4, column 1: "Limit" gives limit USD 5,000,000 for Layer 1
      line 12, column 1: "Retention" gives attachment USD 9,000,000 for Layer 2

    1 finding.

    """
  with_tool(() => { expect check(slip) == CommandResult { exit_code: 1, stdout } })
}
