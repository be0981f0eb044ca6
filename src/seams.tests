// Two amounts that meet over a line's end or a comma.
import ./helpers { terms }

type Thousands = Int where 1 <= it <= 999_999
type Hundreds = Int where 100 <= it <= 999

// # stands for the amount.
const amount_last: List<Text> = [
  "1k xs #",
  "Retention: USD #",
  "Limit\n#",
  "Sub-limit #",
  "1k excess\n#",
  "1k attaching at #",
  "Limit for Layer 1 in 2027: 2,000 p/o #",
]

const amount_first: List<Text> = [
  "# in the aggregate",
  "# xs 2k",
  "# deductible",
  "# sub-limit",
  "# limit 3k retention",
  "# p/o 2,000k limit",
  "# aggregate\nLimit: 2k",
]

test "a line's end or a comma divides two amounts that each have a phrase" (
  first: Thousands,
  second: Hundreds,
) {
  set_time_limit(120s)
  divider = each("\n", " \n  ", ", ")
  for above in amount_last {
    for below in amount_first {
      for end in [",000", ",000,000.00", "k", ".5 million"] {
        one = above.replace("#", (first * 1000).with_commas())
        other = below.replace("#", "{second}{end}")
        slip = "Layer 1\n{one}{divider}{other}"
        expect (slip, terms(slip)) == (slip, terms("Layer 1\n{one};\n{other}"))
      }
    }
  }
}

test "the parts of one amount are never taken for two" (first: Thousands, second: Hundreds) {
  (one, other) = ((first * 1000).with_commas(), "{second},000")
  divider = each("\n", ", ")
  for slip in [
    "Retention {one},\n{other} in the aggregate",
    "Retention {one} {other} in the aggregate",
    "Retention {second}{divider}{other} in the aggregate",
    "Retention {one}{divider}{second} in the aggregate",
    "Retention {one}{divider}{second} USD in the aggregate",
    "Retention {one}{divider}00{second % 10},000 in the aggregate",
    "Retention {one}{divider}{other}{divider}{other} in the aggregate",
    "Retention {one}{divider}{other} premium",
    "Retention {one}{divider}{other} aggregate: to be agreed",
    "Retention {one}{divider}{other} xs 2k to be notified",
  ] {
    expect (slip, terms(slip)) == (slip, "attachment malformed")
  }

  expect terms("Retention {one}{divider}{other} limit 2k aggregate 3k")
    == "attachment malformed, limit 2k, aggregate 3k"
  expect terms(each("Premium ", "") + "{one}{divider}{other} in the aggregate")
    == "aggregate malformed"
  expect terms("2k limit\n{one}{divider}{other} in the aggregate")
    == "limit 2k, aggregate malformed"
}
