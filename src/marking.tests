// Time zones and other ignored phrases at a line's end.
import server/scenarios { CommandResult }
import ./helpers { built_in, check, contents, slip_of, with_tool }
import ./statements

const time_zones: List<Text> = [
  "Standard Time",
  "Local Standard Time",
  "EASTERN STANDARD TIME",
  "local time",
  "Greenwich Mean Time",
]

test "a time zone at the end of a line changes nothing on the next" {
  zone = each(time_zones)
  ending = each("\n", " \r\n\t")
  for phrase in built_in {
    for wording in [": USD 5m", " 5,000,000 per year", " of 5m", ":\n$5m", " for Layer 1: 2", ":"] {
      for spelling in [phrase.text[..], phrase.text.upper_ascii()] {
        slip = "Layer 1\nPeriod: from noon #{ending}{spelling}{wording}"
        expect slip_of(slip.replace("#", zone)) == slip_of(slip.replace("#", "GMT"))
      }
    }
  }
}

test "a real time limit is ignored, whatever is before it and wherever it wraps" {
  lead = each("a", "the standard", "any local", "THE STANDARD")
  period =
    each("of 1,095 days", "of 1,095 calendar days", "of 1,095\ndays", "is 1 year", ": 36 months")
  for (one, other) in [(" ", " "), (" ", "-"), ("\n", " "), (" ", "\n"), (" ", "-\n")] {
    for limit in ["limit", "LIMIT"] {
      expect contents("Suits are subject to {lead}{one}time{other}{limit} {period}").is_empty()
    }
  }
}

test "in a list of your own, an ignored phrase's last word says if it has the next line's amount" {
  own = phrases.parse("ignore: zulu time\nignore: stop loss\nignore: brokerage\nattachment: xs")
  expect statements.read_slip(each("Zulu Time", "STOP LOSS") + "\n5k xs 7k", own).items.size == 2
  expect statements.read_slip(each("Brokerage\n", "Stop loss ") + "5k xs 7k", own).items.size == 1
}

// Whole slips, through main.

test "a time zone doesn't hide a limit, and an aggregate loss limit isn't one" with scenarios {
  slip = """
    Layer 1
    Period: 12 months from 1 January 2027, Local Standard Time
    Limit: USD 5m
    Retention: USD 5m
    Aggregate loss limit: USD 15m
    Reinstatements: 2

    Layer 2
    Period: from midnight, Greenwich Mean Time
    Limit: USD 10m
    Retention: USD 10,000,000.01
    Annual aggregate loss limits: USD 20m
    Reinstatements: 1
    Suits are subject to a time
    limit of 1,095 days.

    """
  stdout = """
    Layer           Attachment           Limit       Aggregate  Reinstatements
    Layer 1      USD 5,000,000   USD 5,000,000  USD 15,000,000               2
    Layer 2  USD 10,000,000.01  USD 10,000,000  USD 20,000,000               1

    Gap of USD 0.01 between Layer 1 and Layer 2
      line 4, column 1: "Retention" gives attachment USD 5,000,000 for Layer 1
      line 3, column 1: "Limit" gives limit USD 5,000,000 for Layer 1
      line 11, column 1: "Retention" gives attachment USD 10,000,000.01 for Layer 2

    1 finding.

    """
  with_tool(() => { expect check(slip) == CommandResult { exit_code: 1, stdout } })
}
