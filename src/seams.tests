// Two amounts that meet over a line's end or a comma.
import server/scenarios { CommandResult }
import ./helpers { check, terms, with_tool }

type Thousands = Int where 1 <= it <= 999_999
type Hundreds = Int where 100 <= it <= 999

// # stands for the amount.
const amount_last: List<Text> = [
  "1k xs #",
  "Retention: USD #",
  "Limit\n#",
  "Sub-limit #",
  "1k excess\n#",
  "1k attaching at #",
  "Limit for Layer 1 in 2027: 2,000 p/o #",
]

const amount_first: List<Text> = [
  "# in the aggregate",
  "# xs 2k",
  "# deductible",
  "# sub-limit",
  "# limit 3k retention",
  "# p/o 2,000k limit",
  "# aggregate\nLimit: 2k",
]

test "a line's end or a comma divides two amounts that each have a phrase" (
  first: Thousands,
  second: Hundreds,
) {
  set_time_limit(120s)
  divider = each("\n", " \n  ", ", ")
  for above in amount_last {
    for below in amount_first {
      for end in [",000", ",000,000.00", "k", ".5 million"] {
        one = above.replace("#", (first * 1000).with_commas())
        other = below.replace("#", "{second}{end}")
        slip = "Layer 1\n{one}{divider}{other}"
        expect (slip, terms(slip)) == (slip, terms("Layer 1\n{one};\n{other}"))
      }
    }
  }
}

test "the parts of one amount are never taken for two" (first: Thousands, second: Hundreds) {
  (one, other) = ((first * 1000).with_commas(), "{second},000")
  divider = each("\n", ", ")
  for slip in [
    "Retention {one},\n{other} in the aggregate",
    "Retention {one} {other} in the aggregate",
    "Retention {second}{divider}{other} in the aggregate",
    "Retention {one}{divider}{second} in the aggregate",
    "Retention {one}{divider}{second} USD in the aggregate",
    "Retention {one}{divider}00{second % 10},000 in the aggregate",
    "Retention {one}{divider}{other}{divider}{other} in the aggregate",
    "Retention {one}{divider}{other} premium",
    "Retention {one}{divider}{other} aggregate: to be agreed",
    "Retention {one}{divider}{other} xs 2k to be notified",
  ] {
    expect (slip, terms(slip)) == (slip, "attachment malformed")
  }

  expect terms("Retention {one}{divider}{other} limit 2k aggregate 3k")
    == "attachment malformed, limit 2k, aggregate 3k"
  expect terms(each("Premium ", "") + "{one}{divider}{other} in the aggregate")
    == "aggregate malformed"
  expect terms("2k limit\n{one}{divider}{other} in the aggregate")
    == "limit 2k, aggregate malformed"
}

// Whole slips, through main.

test "two amounts that each have a phrase aren't taken for one" with scenarios {
  slip = """
    Currency: GBP

    Layer 1
    250,000 xs 250,000
    750,000 in the aggregate
    2 reinstatements

    Layer 2
    300,000 xs 500,000, 600k in the aggregate
    1 reinstatement

    Layer 3
    Retention: 800,
    000
    Limit: 1m
    Aggregate: 2m
    1 reinstatement

    """
  stdout = """
    Layer     Attachment          Limit      Aggregate  Reinstatements
    Layer 1  GBP 250,000    GBP 250,000    GBP 750,000               2
    Layer 2  GBP 500,000    GBP 300,000    GBP 600,000               1
    Layer 3            ?  GBP 1,000,000  GBP 2,000,000               1

    Layer 3's attachment can't be used
      line 13, column 1: "Retention" is followed by "800, 000", which isn't one clear amount

    1 finding.

    """
  with_tool(() => { expect check(slip) == CommandResult { exit_code: 1, stdout } })
}
