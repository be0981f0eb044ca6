// The configurable list of phrases, and what each one means.

import unicode
import ./folding

pub const built_in_list: Str = embed "phrases.txt"

// The terms that every layer has to give.
pub type Term = attachment | limit | aggregate | reinstatements

pub type Meaning = term(Term) | layer | all | ignore

// `text` is folded.
pub data Phrase { text: Text, meaning: Meaning } where text.size > 0

// Most `ignore` phrases have an amount, as "sub-limit" has. A time zone ("Standard Time") or a
// class of business ("Excess of Loss") has none. A list has no kind for those, so the last word
// tells, in a user's own list too.
pub fn is_zone_or_class(last_word: Str) -> Bool { last_word.lower_ascii() is "time" | "loss" }

pub table Problem | message: LogLine {
  no_colon        | "expected KIND: PHRASE"
  unknown_kind    | "the kind must be layer, all, attachment, limit, aggregate, reinstatements or ignore"
  no_letter       | "a phrase needs at least one letter"
  two_meanings    | "this phrase is already listed under another kind"
}

pub data BadLine { line: Int, problem: Problem }

// Reads a list in the form of phrases.txt. A phrase that's repeated is kept once.
pub fn parse(list: Str) -> List<Phrase> {
  var meanings = Map<Text, Meaning>()
  for index, line in list.lines() {
    entry = unicode.trim(line)
    if entry.is_empty() or entry.starts_with("#") { continue }

    phrase = parse_entry(entry) catch problem { fail BadLine { line: index + 1, problem } }
    if meanings.get_or_insert(phrase.text, phrase.meaning) != phrase.meaning {
      fail BadLine { line: index + 1, problem: :two_meanings }
    }
  }

  meanings.map((text, meaning) => Phrase { text, meaning })
}

fn parse_entry(entry: Str) -> Phrase {
  (kind, some(wording)) = entry.cut(':') else fail Problem.no_colon
  meaning = meaning_of(unicode.trim(kind).lower_ascii()) else fail Problem.unknown_kind
  folded = folding.fold(wording)
  if not folded.text.chars.any(char => unicode.is_letter(char)) { fail Problem.no_letter }
  Phrase { text: folded.text.trim(), meaning }
}

fn meaning_of(kind: Str) -> Meaning? {
  match kind {
    "layer" => :layer
    "all" => :all
    "ignore" => :ignore
    else => :term(try Term.from_name(kind))
  }
}
