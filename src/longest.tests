fn span(start: Size, end: Size) -> Match { Match { start, end, phrase: 0, length: end - start } }

test "a phrase inside a longer one is dropped" {
  expect settle([span(17, 22), span(7, 16), span(0, 22), span(30, 35)], 40)
    == [span(0, 22), span(30, 35)]
}

test "the longer phrase wins even if it starts later" {
  expect settle([span(0, 5), span(4, 10)], 10) == [span(4, 10)]
}

test "of two that are as long, the earlier wins" {
  expect settle([span(2, 7), span(0, 5)], 10) == [span(0, 5)]
}

test "a dropped match doesn't take another with it" {
  expect settle([span(0, 9), span(8, 14), span(13, 16)], 20) == [span(0, 9), span(13, 16)]
}

test "matches that only touch both stand, and a repeat stands once" {
  expect settle([span(3, 9), span(0, 3), span(3, 9)], 9) == [span(0, 3), span(3, 9)]
  expect settle([], 0).is_empty()
}
