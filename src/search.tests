import ./helpers { built_in, pick }

fn found(slip: Str, list: Str? = none) -> List<Text> {
  find_mentions(slip, if list is some(own) { phrases.parse(own) } else { built_in })
    .map(mention => {
      place = mention.position
      "{place.line}:{place.column} {slip[mention.start..mention.end]} = {kind(mention.meaning)}"
    })
}

fn kind(meaning: Meaning) -> Str {
  match meaning {
    :term(term) => term.name
    :layer => "layer"
    :all => "all"
    :ignore => "ignore"
  }
}

test "an annual aggregate limit isn't a limit" {
  expect found("Annual Aggregate Limit: 10m\nLimit: 5m")
    == ["1:1 Annual Aggregate Limit = aggregate", "2:1 Limit = limit"]
  expect found("annual\n  aggregate limit") == ["1:1 annual\n  aggregate limit = aggregate"]
  expect found("Sub-limit 1m") == ["1:1 Sub-limit = ignore"]
}

test "a phrase doesn't run over a blank line or into a bullet" {
  expect found("aggregate\n\nlimit") == ["1:1 aggregate = aggregate", "3:1 limit = limit"]
  expect found("- aggregate\n- limit") == ["1:3 aggregate = aggregate", "2:3 limit = limit"]
}

test "a phrase may wrap after a hyphen" {
  expect found("sub-\nlimit") == ["1:1 sub-\nlimit = ignore"]
  expect found("sub-\n\nlimit") == ["3:1 limit = limit"]
  expect found("aggregate -\nlimit") == ["1:1 aggregate = aggregate", "2:1 limit = limit"]
}

const word_breaks: List<Text> = [
  " ",
  "   ",
  "\t",
  "\u{a0}",
  "-",
  "\u{2011}",
  "\u{2012}",
  "–",
  "\n",
  " \r\n  ",
  "-\n",
  "- \r\n  ",
]

type Layout = List<(u8, Bool)> where it.size >= 4

test "no built-in phrase is taken for a shorter one, however it's laid out" (layout: Layout) {
  for phrase in built_in {
    var slip = ""
    for at, word in phrase.text.split(' ') {
      (spacing, is_upper) = layout[at % layout.size]
      if at > 0 { slip.add(pick(word_breaks, spacing)) }
      slip.add(if is_upper { word.upper_ascii() } else { "{word}" })
    }

    expect find_mentions(slip, built_in)
        .map(mention => (mention.meaning, mention.start, mention.end))
      == [(phrase.meaning, 0, slip.size)]
  }
}

test "only whole words match" {
  expect found("unlimited, delimit, limité, players").is_empty()
  expect found("5m xs5m") == ["1:4 xs = attachment"]
  expect found("excess offered") == ["1:1 excess = attachment"]
  expect found("part 12", "layer: part 1").is_empty()
}

test "the longest phrase wins, wherever it starts and however it's spaced" {
  list = "limit: net cover\naggregate: cover per year"
  expect found("net          cover per year", list) == ["1:14 cover per year = aggregate"]
}

test "lengths and columns count characters" {
  expect found("€€ ÉÉÉ a bcde", "limit: ééé a\naggregate: a bcde") == ["1:8 a bcde = aggregate"]
}

expect found("limit", "").is_empty()
expect found("").is_empty()

// With so few words, phrases often overlap.
type Word = a | bb | ccc
type Wording = List<Word> where 1 <= it.size <= 3

fn spelled(words: [Word]) -> Text { words.map(word => word.name).join(" ") }

// Takes the longest and then earliest match that overlaps none taken so far, until there's none.
fn model(slip: Str, wordings: [Text]) -> List<(Size, Size)> {
  padded = " {slip} "
  var taken = List<(Size, Size)>()
  for size in reverse 1..slip.size + 1 {
    for start in 0..=slip.size - size {
      end = start + size
      is_phrase = wordings.any(wording => padded[start..end + 2] == " {wording} ")
      if is_phrase and taken.all(((from, to)) => to <= start or end <= from) {
        taken.push((start, end))
      }
    }
  }

  taken.sorted()
}

type Prose = List<Word> where it.size <= 20

test "the search agrees with a plain one" (words: Prose, listed: List<Wording>) {
  slip = spelled(words)
  wordings = listed.map(wording => spelled(wording))
  list = phrases.parse(wordings.map(wording => "limit: {wording}").join("\n"))
  expect find_mentions(slip, list).map(mention => (mention.start, mention.end))
    == model(slip, wordings)
}

test "aggregate limits and a sub-limit of liability aren't the limit" {
  expect found("Annual aggregate limits") == ["1:1 Annual aggregate limits = aggregate"]
  expect found("Sub-limit of liability") == ["1:1 Sub-limit of liability = ignore"]
}

test "no wording of the limit is still the limit once it's qualified" {
  (qualifier, meaning) = each([
    ("aggregate ", "aggregate"),
    ("annual ", "aggregate"),
    ("annual aggregate ", "aggregate"),
    ("aggregate loss ", "aggregate"),
    ("annual aggregate loss ", "aggregate"),
    ("sub-", "ignore"),
  ])
  for phrase in built_in {
    if phrase.meaning != :term(:limit) or not phrase.text.starts_with("limit") { continue }

    last = find_mentions(qualifier + phrase.text, built_in).last() else panic("it holds a phrase")
    expect kind(last.meaning) == meaning
  }
}

test "a soft hyphen or an en dash doesn't turn a longer phrase into a limit" {
  expect found("Aggre\u{ad}gate limit") == ["1:1 Aggre\u{ad}gate limit = aggregate"]
  expect found("Sub–limit") == ["1:1 Sub–limit = ignore"]
}

test "a character that can't be seen changes nothing that's found" (at: u8) {
  unseen = each("\u{ad}", "\u{200b}", "\u{200e}", "\u{2060}", "\u{feff}")
  plain = built_in.map(phrase => phrase.text) + ["unlimited", "sub- \r\n limit", "annual  limit"]
  marked = plain.map(text => {
    cut = at % (text.size + 1)
    text[..cut] + unseen + text[cut..]
  })

  expect find_mentions(marked.join("\n\n"), built_in).map(mention => mention.meaning)
    == find_mentions(plain.join("\n\n"), built_in).map(mention => mention.meaning)
}
