fn read(term: Term, text: Str, start: Size = 0) -> Reading {
  find(term, text, start, Names {})?.reading else :absent
}

test "punctuation and linking words may come before an amount" {
  lead = each(
    " ",
    ": ",
    ":\r\n    ",
    " - ",
    ":-",
    " ........ ",
    "----",
    " | ",
    " of ",
    " shall\nbe ",
    " (100%): ",
    " each and every loss occurrence: ",
    " ANY ONE RISK ",
    " for this layer is ",
  )
  expect read(:limit, "{lead}USD 5m.")
    is :money(Figure { whole: "5", power: 6, .. }, some(_), "USD 5m")
}

test "a figure that belongs to something else isn't read" {
  expect read(
    :limit,
    each(
      "",
      ": to be agreed. Premium USD 5m",
      ". USD 5m",
      ", USD 5m",
      " and USD 5m",
      ":\n\nUSD 5m",
      " as per clause 7",
      "\n2. ",
      "\n2.1 The reinsurer",
      " 72 hours",
      " at 1 January",
      ": 50% of USD 5m",
    ),
  ) == :absent
}

test "a plain number on the phrase's line is an amount" {
  expect read(:attachment, each(" 500", " 500 each loss", " 500. Then", " 500\nPremium"))
    is :money(_, none, "500")
}

expect read(:limit, ": -5m") == :malformed("-5m")
expect read(:limit, ": EUR 5.000.000 each") == :malformed("EUR 5.000.000")
expect read(:attachment, ": Nil") == :money(Figure { whole: "0" }, none, "Nil")
expect read(each(Term.limit, Term.aggregate, Term.reinstatements), ": Unlimited") == :unlimited
expect read(:attachment, ": unlimited") == :absent

test "reinstatements are counted" {
  expect read(
    :reinstatements,
    each(": 2 at 100%", ": Two (2)", " limited to two", ":\n  2 free", ": 2."),
  ) == :count(2)
  expect read(:reinstatements, each(": nil", ": None", ": 0")) == :count(0)
  expect read(:reinstatements, each(" at 100%", ": 100% premium", " of USD 5m", "\n5. Premium"))
    == :absent
  expect read(:reinstatements, ": 1.5") == :malformed("1.5")
}

test "a count's premium isn't more of the count" {
  expect read(
    :reinstatements,
    each(": 2@100%", ": 2×100%", ": 2 - 100%", ": 2 - 1st free", ": 2 - USD 500k each"),
  ) == :count(2)
}

test "a value's bytes take in its shares, and nothing around it" {
  value = each("USD 5m", "nil", "unlimited", "5 to 10m", "2m (p/o EUR 5m", "2m part of 5.000.000")
  found = try find(:limit, ": {value} each loss", 0, Names {})
  expect (found.start, found.end) == (2, 2 + value.size)
}

test "no text makes it panic" (term: Term, text: Text) { _ = read(term, text) }

// Values as a slip writes them. Some look like a year, or like more digits of one.
const values: List<Text> = [
  "USD 5m", "$5m", "A$5m", "5 million", "500,000", "500k", "5m EUR", "2000", "USD 2000", "7", "two",
  "nil", "unlimited", "1.5", "5.000.000", "to be agreed", "",
]

type Year = Int where 1900 <= it <= 2099

// # stands for the year.
const year_forms: List<Text> = [
  " for #",
  " IN #",
  " year #",
  " for the year #",
  " in the Year\u{a0}#",
  " (#)",
  "( # )",
  " #:",
  " # :",
  " for (#)",
  " for the #:",
  " (for #)",
  ": in #",
  " for the # year",
  " (# Year)",
  " # =",
  " # is",
]

test "a year before a value changes nothing that's read" (term: Term, year: Year, again: Bool) {
  dated = each(year_forms).replace("#", "{year}").repeat(if again { 2 } else { 1 })
  for lead in [" ", " = ", " is ", " - ", " shall be ", "\r\n  ", "\n\n", ". "] {
    for value in values {
      expect read(term, dated + lead + value) == read(term, lead + value)
    }
  }
}

test "a year on a later line isn't a value, and ends the search" (term: Term, year: Year) {
  dated = each(year_forms).replace("#", "{year}")
  for value in values {
    expect read(term, "\n{dated} {value}") == :absent
    expect read(term, " for\n{year} {value}") == :absent
  }
}

test "a number that isn't a year is read as any other is" {
  number = each(
    "1899",
    "2100",
    "200",
    "20000",
    "02027",
    "2,000",
    "2000m",
    "2000 million",
    "2000.50",
    "USD 2000",
    "2027/28",
    "2000 000",
  )
  expect read(:limit, each(" for {number}", " ({number})", " {number}:")) == read(:limit, number)
}

// A refusal quotes a range as far as the next space.
expect read(:limit, " for 2027-28") == :malformed("2027-28")
expect read(:limit, " (2027-28)") == :malformed("2027-28)")
expect read(:limit, " 2027-28:") == :malformed("2027-28:")
expect read(:limit, " for 2027-28 USD 5m") == :absent

test "four digits are an amount unless they're marked as a year" {
  expect read(:limit, each(": 2000", " of 2000", " per year: 2000", " (2000 each)", " (is 2000)"))
    is :money(_, none, "2000")
}

test "the words that lead to a year don't lead to a count" {
  expect read(:reinstatements, each(" for 2", " in the 2", " for the year: 2", " (2027) for 2"))
    == :absent
}

// The phrase's own last word may mark the year.
expect read(:limit, "Limit for 2027 USD 5m", "Limit for".size) is :money(_, _, "USD 5m")

test "a year or a footnote before the amount isn't the amount" {
  expect read(:aggregate, each(" for the 2027 year: USD 15m", " 2027 - USD 15m"))
    is :money(_, _, "USD 15m")
  expect read(:aggregate, " 2027 - to be agreed") == :absent
  expect read(:limit, " (1): USD 5m") == :malformed("1): USD 5m")
  expect read(:limit, " 2027 USD 5m") == :malformed("2027 USD 5m")
}

type Short = Int where 0 <= it <= 9999

test "a short number before an amount is never the value" (number: Short) {
  for form in [" #", " (#)", " #:", " #.", " #)", " # ×", " # *", " for # year", " Layer (#)"] {
    for lead in [" ", ": ", " - ", " = ", " | ", " is ", " each loss ", ":\n"] {
      for amount in ["USD 5m", "$5m", "5 million", "500,000", "5000000", "unlimited"] {
        found = read(:limit, form.replace("#", "{number}") + lead + amount)
        expect found is :absent | :malformed(_) or found == read(:limit, amount)
      }
    }
  }
}

test "a period, a premium or a clause's number isn't a count of reinstatements" {
  expect read(
    :reinstatements,
    each(": 12 months", ": one hundred percent additional premium", ":\n1 Each loss reduces"),
  ) == :absent
  expect read(:reinstatements, ": 1 to 3") == :malformed("1 to 3")
}

expect read(:reinstatements, ": 2\nEuro losses are converted") == :count(2)

const counts_in_words: List<Text> = ["zero", "one", "Two", "THREE"]

type Count = Int where 0 <= it <= 3

test "a number that measures something else is never a count" (count: Count) {
  number: Text = each("{count}", counts_in_words[count])
  for unit in ["hours", "Days", "month", "years", "January", "per cent", "hundred", "million"] {
    expect read(:reinstatements, ": {number} {unit}") is not :count(_)
    expect read(:reinstatements, ": {number}\n{unit.lower_ascii()}") is not :count(_)
  }

  for more in [" to 5", " or 5", " to five", " or five", "-5", "-half", " and a half"] {
    expect read(:reinstatements, ": {number}{more}") is :malformed(_)
  }

  for sentence in ["Each loss reduces", "Premium", "of the parties"] {
    expect read(:reinstatements, ":\n{number} {sentence}") == :absent
  }
}

test "a count on the next line may say how it's paid" {
  terms = each("at 100%", "free", "Full", "x 100%", "per year", "pro rata", "with no premium")
  expect read(:reinstatements, ":\n  2 {terms}") == :count(2)
}

test "a year is never a count" (year: Year) {
  expect read(:reinstatements, each(" {year}", ": {year}", " {year} 2")) is not :count(_)
}

test "nothing that begins on the next line changes a count" (count: Count, more: Text) {
  given = each(": ", ":\n  ") + each("{count}", counts_in_words[count]) + each("", " free")
  lines: List<Text> = ["Euro losses", "Currency US dollars", "100 Main Street", "Mill", "Hours"]
  for next in values + lines + ["Clause {more}"] {
    expect read(:reinstatements, "{given}\n{next}") == :count(count)
  }
}

expect read(:attachment, each(": 2‰ of the sum insured", ": 2 per mille")) == :absent

test "a rate is never a value" (term: Term, number: Short) {
  for rate in ["%", " %", "％", "‰", " ‰", " per cent", " Percent", " pct", " per mille"] {
    expect read(term, ": {number}{rate} of the sum insured") == :absent
  }
}
