import ./helpers { contents, slip_of }

test "a heading and a statement cite the slip's own words" {
  heading = Citation { phrase: "2nd Layer", position: Position { line: 1, column: 3 } }
  citation = Citation { phrase: "Annual limit", position: Position { line: 2, column: 1 } }
  expect slip_of("  2nd  Layer\nAnnual\n limit for this layer: £5").items == [
    :heading(heading, true),
    :statement(Statement {
      term: :aggregate,
      content: :value(:money(500)),
      citation,
      paragraph: 0,
    }),
  ]
}

test "an amount belongs to the nearest phrase before it" {
  expect contents("retention limit 5 xs 7") == [:nothing, :value(:money(500)), :value(:money(700))]
  expect contents("limit: sub-limit USD 1m") == [:nothing]
}

test "an amount with no currency is in the slip's" {
  expect contents("limit 5k xs JPY 7") == [:value(:money(5000)), :value(:money(7))]
  expect slip_of("limit 5k").currency is none
}

test "the rarer currency is refused, and in a tie, the later" {
  expect contents("limit EUR 1 xs USD 2 aggregate $3")
    == [:refused("EUR 1", :other_currency), :value(:money(200)), :value(:money(300))]
  expect contents("limit EUR 1 xs USD 2")
    == [:value(:money(100)), :refused("USD 2", :other_currency)]
}

test "an amount that can't be held exactly is refused" {
  expect contents("limit $1.005 xs $99,999 trillion aggregate $2,5m") == [
    :refused("$1.005", :too_precise),
    :refused("$99,999 trillion", :too_large),
    :refused("$2,5m", :malformed),
  ]
}

test "blank lines divide paragraphs" {
  items = slip_of("limit\nxs\r\n \r\ntime limit aggregate").items
  expect items.filter_map(item => if item is :statement(found) { found.paragraph } else { none })
    == [0, 0, 1]
}

test "a word that's part of a phrase isn't also a heading's ordinal" {
  list = phrases.parse("limit: top\nlimit: nd\nlayer: layer")
  expect read_slip(each("Top layer: 5", "12nd layer"), list).items is [:statement(_)]
}
