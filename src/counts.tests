// Counts of reinstatements in whole slips: alone, in lists, and against a total (rule 18).
import server/scenarios { CommandResult }
import ./helpers { check, contents, five_xs_seven, list_markers, pick, slip_of, terms, with_tool }
import ./sharing
import ./statements

const count_words: List<Text> = ["nil", "One", "two", "THREE"]

const prices: List<Text> = [
  " free",
  " FREE",
  " at 100%",
  " at 50%",
  " AT 12.5 %",
  " @ 50%",
  " @50%",
  " at 33 1/3%",
  " at 75 per cent",
  " at\n100%",
  " at 100% additional premium",
  " @ 50% additional premium",
  " @ 50% Additional\nPremium",
]

const joiners: List<Text> = [
  ", ", ",", " and ", " AND ", ", and ", " plus ", " + ", "+", ",\n", ",\n  ", " and\n", "\nplus ",
  ",\n+ ", "\n", "\n- ", "\n(b) ", ".\n", ";\n(b) ", "; and\n", ";\nand ",
]

// # stands for a count, and ~ for its price.
const with_phrase: List<Text> = [
  "# free reinstatement",
  "# reinstatements~",
  "# full reinstatement~",
  "# reinstatement for 2027~",
  "# reinstatement~",
]

const without_phrase: List<Text> = ["#~"]
const with_or_without: List<Text> = with_phrase + without_phrase + ["# free"]

type Count = Int where 0 <= it <= 3
data Priced { count: Count, is_in_words: Bool, price: u8, form: u8, joiner: u8 }

fn Priced.text(self, forms: [Text]) -> Text {
  number: Text = if @is_in_words { count_words[@count] } else { "{@count}" }
  pick(forms, @form).replace("#", number).replace("~", pick(prices, @price))
}

// Each count, with what joins it to the one before.
fn joined(counts: [Priced], forms: [Text]) -> Text {
  counts.map(each => pick(joiners, each.joiner) + each.text(forms)).join("")
}

test "a count may come before its phrase" {
  (count, value) = each([
    ("2", "2"),
    ("Two", "2"),
    ("No", "0"),
    ("nil", "0"),
    ("unlimited", "unlimited"),
    ("1.5", "malformed"),
    ("1 to 3", "malformed"),
    ("one or two", "malformed"),
    ("one and a half", "malformed"),
  ])
  for lead in [
    "", "Layer 1: ", "Layer 1\n", "xs 7k, ", "xs 7k with ", "a; ", "a and ", "subject to ",
    "5k limit ",
  ] {
    for kind in [" ", " full ", " FREE ", " (2027) "] {
      for after in ["", " at 100%", "\n3 full"] {
        expect terms("{lead}{count}{kind}reinstatements{after}").split(',').last()?.trim()
          == "reinstatements {value}"
      }
    }
  }
}

test "a number that's something else's isn't a count" {
  lead = each(
    "Clause 7",
    "7.",
    "(7)",
    "7.1",
    "7\n",
    "7\nfree",
    "Layer 2",
    "As for Layer 2",
    "Layers 1, 2 and 3",
    "twenty-two",
    "USD 7",
    "12 months",
    "100%",
    "7 paid",
    "Premium for 7,",
  )
  expect terms("{lead} Reinstatements\nOne at 100%") == "reinstatements 1"
}

expect terms("Layer 1\n2 " + each("", "Layer 1 ") + "reinstatements 9k aggregate")
  == "reinstatements 2, aggregate 9k"

expect terms("2 reinstatements" + each(" 3", ": 3")) == "reinstatements 3"
expect terms("Reinstatements 2 reinstatements 3") == "reinstatements 2, reinstatements 3"
expect terms("Reinstatements 2 reinstatements\n3") == "reinstatements 2, reinstatements 3"
expect terms("Reinstatements: 2 reinstatements\n5k xs 7k") == "reinstatements 2, {five_xs_seven}"
expect terms("Clause 7, one free reinstatement") == "reinstatements 1"
expect terms(each("No reinstatement premium", "Reinstatements: no")) == ""

type Few = Int where 1 <= it <= 3

// # stands for a count, in each place where one may stand.
const count_places: List<Text> = [
  "# reinstatements",
  "a) # full reinstatements",
  "5k xs 7k. # reinstatements (2027)",
  "Reinstatements: #",
  "Reinstatements:\n# at 100%",
  "Reinstatements: # at 100% and one at 50%",
  "Reinstatements: one free, # at 50%",
  "one free and # reinstatements at 50%",
  "# free, one reinstatement at 50%",
]

test "a count's digits in brackets change nothing, unless they differ" (count: Few, digits: u8) {
  brackets = each(" (#)", "(#)", " ( # )", " [#]")
  for place in count_places {
    for (word, number) in [(count_words[0][..], 0), (count_words[count][..], count)] {
      plain = place.replace("#", word)
      expect terms(place.replace("#", word + brackets.replace("#", "{number}"))) == terms(plain)
      for other in ["{number + 1 + digits}", "{number}.5"] {
        given = terms(place.replace("#", word + brackets.replace("#", other)))
        expect (plain, given.split(',').last()?.trim()) == (plain, "reinstatements malformed")
      }
    }
  }
}

expect terms("Reinstatements:\nTwo (2) subject to premium") == "reinstatements 2"
expect terms("No (0) reinstatements") == "reinstatements 0"
expect terms("Reinstatements: two " + each("(2027)", "(100%)", "(1 free)")) == "reinstatements 2"
expect terms("Reinstatements: twelve (12) months") == ""

expect terms(each("One (1) or two (2)", "one and a half (1.5)") + " reinstatements")
  == "reinstatements malformed"

test "priced counts are added up, and nothing after them is" (first: Priced, more: List<Priced>) {
  total = first.count + more.sum(each => each.count)
  start = "Reinstatements:"
    + each(" ", "\n  ")
    + first.text(without_phrase)
    + joined(more, without_phrase)
  for end in [
    "", ". 1 free", "; 1 free", "\n\n1 free", ",\n\n1 free", " or 1 free", ", 2", ", 2, 1 free",
    " and 12 months", ", 1 at Lloyd's", ", 1 at USD 5m", ", 1 freely", ", 100% as to time",
  ] {
    expect contents(start + end) == [:value(:count(total))]
  }
}

test "a first count that isn't priced is the total" (count: Count, parts: List<Priced>) {
  number: Text = each("{count}", count_words[count])
  expect contents("Reinstatements: {number} in all{joined(parts, without_phrase)}")
    == [:value(:count(count))]
  expect contents("Reinstatements: {number}, one free{joined(parts, without_phrase)}")
    == [:value(:count(count))]
}

test "a priced count that's unclear is never left out of the total" (first: Priced) {
  start = "Reinstatements: {first.text(without_phrase)} and "
  for number in ["1.5", "1 to 3", "one or two", "one and a half", "2027"] {
    expect contents("{start}{number} at 50%") is [:refused(_, :malformed)]
  }

  expect contents("{start}unlimited at 50%") == [:value(:unlimited)]
}

test "priced counts add up, with or without the phrase" (first: Priced, more: List<Priced>) {
  total = first.count + more.sum(each => each.count)
  list_of_counts = first.text(with_phrase) + joined(more, with_or_without)
  expect terms("{list_of_counts}\n5k xs 7k") == "reinstatements {total}, {five_xs_seven}"
  expect terms("Reinstatements: {list_of_counts}") == "reinstatements {total}"
  expect terms("one free and {list_of_counts}") == "reinstatements {total + 1}"
  second = if total > 9 { ", reinstatements {total}" } else { "" }
  for start in ["9 reinstatements, ", "Reinstatements: 9, "] {
    expect terms(start + list_of_counts) == "reinstatements 9{second}"
  }

  expect terms("{list_of_counts} and unlimited reinstatements at 50%") == "reinstatements unlimited"
  expect terms("{list_of_counts} and 1.5 reinstatements at 50%") == "reinstatements malformed"
}

expect terms("one full reinstatement at 100% and one full at 50%") == "reinstatements 2"

test "a line's end joins priced counts as a comma does" (
  first: Priced,
  more: List<Priced>,
  marker: u8,
) {
  joiner = each("\n", " \n  ", "\n#", ",\n#", "\n#and ", ".\n", ";\n#", "; and\n#")
    .replace("#", pick(list_markers, marker))
  total = first.count + more.sum(each => each.count)
  rest = more.map(each => joiner + each.text(with_or_without)).join("")
  for start in [
    first.text(with_phrase),
    "1k limit. {first.text(with_phrase)}",
    "Reinstatements: {first.text(with_or_without)}",
    "Reinstatements:\n{pick(list_markers, marker)}{first.text(with_or_without)}",
  ] {
    expect terms("{start}{rest}\n5k xs 7k").trim_prefix("limit 1k, ")
      == "reinstatements {total}, {five_xs_seven}"
  }

  parts = total - first.count
  has_phrase = more.first()?.text(with_or_without).contains("reinstatement") == true
  second = if has_phrase and parts > 9 { ", reinstatements {parts}" } else { "" }
  expect terms(each("9 reinstatements", "Reinstatements: 9") + rest) == "reinstatements 9{second}"
}

test "a blank line or a repeated label ends a list of counts" {
  between = each("\n\n", "\n \n- ", "\nReinstatements: ", "\nReinstatements:\n- ")
  expect terms("1 reinstatement at 100%{between}1 reinstatement at 50%")
    == "reinstatements 1, reinstatements 1"
}

const stops: List<Text> = [".", ";", "; and", " .", " ;AND "]

// Each is a line of a list, or one that may stand beside a list. # stands for a priced count.
const list_lines: List<Text> = [
  "#",
  "#",
  "(b) #",
  "- #",
  "and #",
  "(c) and #",
  "+ #",
  "Reinstatements: #",
  "Reinstatements:\n#",
  "1k limit, #",
  "Up to #",
  "1.5 at 50%",
  "unlimited free",
  "2 reinstatements at 100 per cent",
]

data ListLine { line: u8, count: Priced, stop: u8 }

test "a stop at the end of a priced count's line changes nothing" (lines: List<ListLine>) {
  var bare = "Reinstatements: 1 free\n", stopped = "Reinstatements: 1 free{each(stops)}\n"
  for i, drawn in lines.first_items(6) {
    line = pick(list_lines, drawn.line).replace("#", drawn.count.text(with_or_without))
    stopped.add("{line}{pick(stops, drawn.stop)}\n")

    // Outside a list, a phrase that ends a bare line takes the next line's value, as shown below.
    has_left_list = lines.first_items(i + 2).any(other => pick(list_lines, other.line) == "Up to #")
    bare.add(
      if has_left_list and line.ends_with("reinstatement") { "{line}.\n" } else { "{line}\n" }
    )
  }

  expect (stopped, terms(stopped)) == (stopped, terms(bare))
}

test "a stop still keeps a phrase from the value on the next line" {
  slip = "Reinstatements: 1 free#\n1 free reinstatement#\nUp to 1 free reinstatement"
  expect terms(slip.replace("#", "")) == "reinstatements 2, reinstatements 1"
  expect terms(slip.replace("#", each(stops))) == "reinstatements 2"
}

expect terms("Up to 2 at 100%{each(stops + [""])}\nand 1 reinstatement at 50%") == ""

test "a stop joins priced counts only at a line's end, and not over a blank line" {
  stop = each(stops)
  expect terms("One reinstatement at 100%{stop}\nOne reinstatement at 50%.") == "reinstatements 2"
  between = each(" ", "\n\n", "\n \nand ", "\n(b) \n", ".\n", " see below\n", "\nReinstatements: ")
  expect terms("1 reinstatement at 100%{stop}{between}1 reinstatement at 50%")
    == "reinstatements 1, reinstatements 1"
}

test "a stop joins nothing that a bare line's end doesn't" {
  stop = each(stops)
  expect terms("Instalments: 4 at 25%{stop}\n1 reinstatement at 100%") == "reinstatements 1"
  expect terms("1 reinstatement at 100%{stop}\n" + each("2. Free cover", "(2) at 50%", "3 copies"))
    == "reinstatements 1"
  expect terms("Two reinstatements{stop}\nOne reinstatement at 100%") == "reinstatements 2"
}

expect terms("2 " + each("", "full ") + "reinstatements\n3 at 50%") == "reinstatements 2"
expect terms("Instalments: 4 at 25%\n1 reinstatement at 100%") == "reinstatements 1"
expect terms("one free\none reinstatement at 50%") == "reinstatements 2"

expect terms("1 reinstatement at 100%\n" + each("2) Free cover", "(2) at 50%"))
  == "reinstatements 1"

type Total = Int where 0 <= it <= 9

// # stands for a count that has no price.
const totals: List<Text> = [
  "# reinstatements",
  "5k xs 7k. # full reinstatements",
  "Reinstatements: #",
  "Reinstatements: # reinstatements",
  "Reinstatements for 2027:\n# reinstatements",
]

test "a total is used just when the priced counts joined to it come to no more" (
  total: Total,
  first: Priced,
  more: List<Priced>,
) {
  joiner = each("\n", ".\n", ";\n(b) ", "; and\n", "\n- ", ", ", " and ", " plus ", " + ")
  rest = more.first_items(3)
  parts = first.text(with_phrase) + rest.map(each => joiner + each.text(with_or_without)).join("")
  sum = first.count + rest.sum(each => each.count)
  second = if sum > total { ", reinstatements {sum}" } else { "" }
  for form in totals {
    for heading in ["", "Layer 1\n"] {
      slip = heading + form.replace("#", "{total}") + joiner + parts
      expect (slip, terms(slip).trim_prefix("{five_xs_seven}, "))
        == (slip, "reinstatements {total}{second}")

      assembly = sharing.layers_of(slip_of(slip))
      expect assembly.layers.map(layer => layer.value_of(:reinstatements))
        == [if sum > total { none } else { statements.Value.count(total) }]
    }
  }
}

expect terms("2 reinstatements\nunlimited reinstatements at 50%")
  == "reinstatements 2, reinstatements unlimited"

expect terms("2 reinstatements\n1 free reinstatement\n1 to 3 at 50%")
  == "reinstatements 2, reinstatements malformed"

expect terms("Unlimited reinstatements\n3 reinstatements at 50%") == "reinstatements unlimited"

// The first priced count has no phrase of its own.
expect terms("2 reinstatements, 1 free, 3 reinstatements at 50%") == "reinstatements 2"

// Whole slips, through main.

test "reinstatements at different rates are added up" with scenarios {
  slip = """
    Cat Layer 1
    Limit: USD 5m
    Retention: USD 5m
    Aggregate: USD 15m
    Reinstatements: 1 at 100%, 1 at 50%

    Property Cat Layer 2
    Limit: USD 10m
    Retention: USD 10m
    Aggregate: USD 50m
    Reinstatements: one free, two at 50% additional premium and
    one @ 100% additional premium

    Cat Layer 3
    Limit: USD 20m
    Retention: USD 21m
    Aggregate: USD 60m
    Reinstatements: two, one free and one at 100%

    """
  stdout = """
    Layer        Attachment           Limit       Aggregate  Reinstatements
    Layer 1   USD 5,000,000   USD 5,000,000  USD 15,000,000               2
    Layer 2  USD 10,000,000  USD 10,000,000  USD 50,000,000               4
    Layer 3  USD 21,000,000  USD 20,000,000  USD 60,000,000               2

    Gap of USD 1,000,000 between Layer 2 and Layer 3
      line 9, column 1: "Retention" gives attachment USD 10,000,000 for Layer 2
      line 8, column 1: "Limit" gives limit USD 10,000,000 for Layer 2
      line 16, column 1: "Retention" gives attachment USD 21,000,000 for Layer 3

    1 finding.

    """
  with_tool(() => { expect check(slip) == CommandResult { exit_code: 1, stdout } })
}

test "priced counts on lines of their own are added up" with scenarios {
  slip = """
    Layer 1: USD 5m xs USD 5m, USD 15m in the aggregate
    One reinstatement at 100%
    One reinstatement at 50%

    Layer 2: USD 10m xs USD 10m, USD 40m in the aggregate
    Reinstatements:
    - 1 free
    - 1 at 100% additional premium
    - 1 at 50%

    Layer 3: USD 20m xs USD 20m, USD 80m in the aggregate
    a) Two (2) reinstatements at 100%
    b) One (1) reinstatement at 50%

    Layer 4: USD 20m xs USD 40m, USD 40m in the aggregate
    Reinstatements: 1 at 100%
    Reinstatements: 1 at 100%

    """
  stdout = """
    Layer        Attachment           Limit       Aggregate  Reinstatements
    Layer 1   USD 5,000,000   USD 5,000,000  USD 15,000,000               2
    Layer 2  USD 10,000,000  USD 10,000,000  USD 40,000,000               3
    Layer 3  USD 20,000,000  USD 20,000,000  USD 80,000,000               3
    Layer 4  USD 40,000,000  USD 20,000,000  USD 40,000,000               1

    The tower stacks cleanly, and no term is missing.

    """
  with_tool(() => { expect check(slip) == CommandResult { stdout } })
}

test "priced counts on lines that end with a stop are added up" with scenarios {
  slip = """
    Layer 1: USD 5m xs USD 5m, USD 20m in the aggregate
    Reinstatements:
    (a) 1 at 100%;
    (b) 1 at 75%; and
    (c) 1 at 50%.

    Layer 2: USD 10m xs USD 10m, USD 30m in the aggregate
    One reinstatement at 100%.
    One reinstatement at 50%.

    """
  stdout = """
    Layer        Attachment           Limit       Aggregate  Reinstatements
    Layer 1   USD 5,000,000   USD 5,000,000  USD 20,000,000               3
    Layer 2  USD 10,000,000  USD 10,000,000  USD 30,000,000               2

    The tower stacks cleanly, and no term is missing.

    """
  with_tool(() => { expect check(slip) == CommandResult { stdout } })
}

test "priced counts that come to more than the total are a second value" with scenarios {
  slip = """
    Layer 1: USD 5m xs USD 5m, USD 10m in the aggregate
    No reinstatement.
    1 reinstatement at 100%.

    Layer 2: USD 10m xs USD 10m, USD 30m in the aggregate
    Two reinstatements
    Two reinstatements at 100%
    One reinstatement at 50%

    Layer 3: USD 20m xs USD 20m, USD 60m in the aggregate
    Two reinstatements.
    One reinstatement at 100%.
    One reinstatement at 50%.

    """
  stdout = """
    Layer        Attachment           Limit       Aggregate  Reinstatements
    Layer 1   USD 5,000,000   USD 5,000,000  USD 10,000,000               ?
    Layer 2  USD 10,000,000  USD 10,000,000  USD 30,000,000               ?
    Layer 3  USD 20,000,000  USD 20,000,000  USD 60,000,000               2

    Layer 1 gives two values for its reinstatements
      line 2, column 4: "reinstatement" gives reinstatements 0
      line 3, column 3: "reinstatement" gives reinstatements 1

    Layer 2 gives two values for its reinstatements
      line 6, column 5: "reinstatements" gives reinstatements 2
      line 7, column 5: "reinstatements" gives reinstatements 3

    2 findings.

    """
  with_tool(() => { expect check(slip) == CommandResult { exit_code: 1, stdout } })
}

test "a list of counts leaves instalments out, and may be unlimited or unclear" with scenarios {
  slip = """
    Layer 1: USD 5m xs USD 5m, USD 10m in the aggregate
    Instalments: 4 at 25%
    1 reinstatement at 100%

    Layer 2: USD 10m xs USD 10m, USD 30m in the aggregate
    2 reinstatements, 1 free, 3 reinstatements at 50%

    Layer 3: USD 20m xs USD 20m, unlimited aggregate
    Reinstatements: 1 free and unlimited at 100%

    Layer 4: USD 20m xs USD 40m, USD 50m in the aggregate
    Reinstatements: 1 free and 1.5 at 50%

    """
  stdout = """
    Layer        Attachment           Limit       Aggregate  Reinstatements
    Layer 1   USD 5,000,000   USD 5,000,000  USD 10,000,000               1
    Layer 2  USD 10,000,000  USD 10,000,000  USD 30,000,000               2
    Layer 3  USD 20,000,000  USD 20,000,000       unlimited       unlimited
    Layer 4  USD 40,000,000  USD 20,000,000  USD 50,000,000               ?

    Layer 4's reinstatements can't be used
      line 12, column 1: "Reinstatements" is followed by "1 free and 1.5", which isn't one clear amount

    1 finding.

    """
  with_tool(() => { expect check(slip) == CommandResult { exit_code: 1, stdout } })
}
