fn heading(slip: Str) -> Text? {
  start = slip.lower_ascii().find_bytes("layer") else panic("each case has the word")
  found = try around(slip, start, start + "layer".size)
  slip[found.start..found.end]
}

test "a heading takes in its ordinal or its label" {
  name = each(
    "Layer 1",
    "LAYER 12",
    "Layer2",
    "Layer No. 3",
    "Layer #3",
    "Layer 2a",
    "Layer 2.1",
    "Layer B",
    "Layer IV",
    "Layer Two",
    "First Layer",
    "2nd layer",
    "TOP LAYER",
  )
  expect heading(name + each("", ": limit", ". Limit", " has a limit", " 5m xs 5m")) == name
}

test "a heading starts a line or a sentence, or has a colon" {
  expect heading(
    each("Title\n", "Title\r\n  3. ", "## ", "(a) ", "xs 5m. ", "xs 5m; ", "to\n\n") + "Layer 2"
  ) == "Layer 2"
  expect heading("Property Cat Layer 2: limit") == "Layer 2"
}

test "a heading with no name stands alone" {
  expect heading(each("Layer", "Layer: limit", "x\nLayer\r\nLimit")) == "Layer"
}

test "the word in a sentence isn't a heading" {
  expect heading(
    each(
      "as for Layer 1",
      "inures to\nLayer 1.",
      "The first layer pays",
      "applies to this\nlayer\n",
      "each\nlayer only",
      "Limit for this layer: 5m",
      "Layer 5m xs 5m",
      "Layer 5,000,000 xs",
      "Layer a limit",
    )
  ) is none
}
