import ./helpers { slip_of }

// Each line is a layer, which is given the terms that stacking doesn't need.
fn findings_of(lines: [Str]) -> List<Finding> {
  var text = ""
  for index, line in lines {
    text.add("Layer {index + 1} aggregate 9k reinstatements 1; {line}\n")
  }

  findings_in(text)
}

fn findings_in(text: Str) -> List<Finding> { find_all(layers.assemble(slip_of(text).items)) }

test "a tower that stacks has no findings, in either order" {
  expect findings_of(["limit 5 xs 5", "limit unlimited xs 10"]).is_empty()
  expect findings_of(["limit unlimited xs 10", "limit 5 xs 5"]).is_empty()
}

test "gaps and overlaps have their exact sizes" {
  expect findings_of(["limit 5 xs 5", "limit 5 xs 10.01", "limit unlimited xs 14", "limit 1 xs 99"])
    == [:gap(0, 1, 1), :overlap(1, 2, 101), :above_unlimited(2, 3)]
}

test "each missing term is flagged" {
  expect findings_in("Layer 1\nLimit: to be agreed") == [
    :missing(0, :attachment),
    :missing(0, :limit),
    :missing(0, :aggregate),
    :missing(0, :reinstatements),
  ]
}

test "a layer with no limit is checked against the one below, but not the one above" {
  expect findings_of(["limit 5 xs 5", "xs 11", "limit 5 xs 50"])
    == [:missing(1, :limit), :gap(0, 1, 100)]
}

test "a layer with no attachment leaves its neighbors adjacent" {
  expect findings_of(["limit 5 xs 5", "limit 5", "limit 5 xs 15"])
    == [:missing(1, :attachment), :gap(0, 2, 500)]
}

test "a refused or contradicted amount is reported and isn't stacked" {
  expect findings_of(["limit 5.001 xs 5", "limit 5 xs 99"]) is [:refused(0, _)]
  expect findings_of(["limit 5 xs 5 limit 6", "limit 5 xs 99"]) is [:conflict(0, _, _)]
  expect findings_of(["limit $5 xs $5", "limit $5 xs €99"]) is [:refused(1, _)]
}

test "an amount outside the layers is reported, and a mere mention isn't" {
  expect findings_in("Limits apply. Retention 3\nLayer 1 limit 1 xs 1 aggregate 1 reinstatements 0")
    is [:stray(_)]
}

expect findings_in("Dear Sirs") == [:no_layers]
