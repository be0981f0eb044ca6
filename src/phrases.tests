import ./helpers { built_in }

test "a list has comments, blank lines and phrases in any case" {
  expect parse("# French\r\n\n Limit : Portée  Annuelle \nlayer: tranche\nignore: sous-limite") == [
    Phrase { text: "portée annuelle", meaning: :term(:limit) },
    Phrase { text: "tranche", meaning: :layer },
    Phrase { text: "sous limite", meaning: :ignore },
  ]
}

test "a phrase has one meaning" {
  expect parse("limit: cover\nlimit: COVER").size == 1
  expect parse("limit: cover\n\naggregate: Cover") fails BadLine { line: 3, problem: :two_meanings }
}

expect parse("limit") fails BadLine { line: 1, problem: :no_colon }
expect parse("premium: rate") fails BadLine { line: 1, problem: :unknown_kind }
expect parse(each("limit:", "limit: -", "limit: 12")) fails BadLine { line: 1, problem: :no_letter }

test "the built-in list has every term" {
  term = each(Term.all)
  expect built_in.any(phrase => phrase.meaning == :term(term))
}
