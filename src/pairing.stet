// Decides which value goes with which phrase.

import ./counts
import ./headings { OwnName }
import ./marking { Mark }
import ./phrases { Term }
import ./reading { Found, Reading }

// What a phrase gives for a term. `mark` is the phrase's index among the marks.
pub data Pair { mark: Size, term: Term, reading: Reading }

// Returns the pairs in the order of the slip.
pub fn pair_up(text: Str, marks: [Mark]) -> List<Pair> {
  var pairs = List<Pair>(), own: OwnName? = none
  for i, mark in marks {
    if mark.role is :heading(_, name) { own = name }
    :term(term) = mark.role else continue
    reading = value_after(term, text, marks[i..], own)?.reading else :absent
    pairs.push(Pair { mark: i, term, reading })
  }

  pairs
}

// Reads the value for the first of `marks`.
fn value_after(term: Term, text: Str, marks: [Mark], own: OwnName?) -> Found? {
  var next = 1
  while marks.get(next)?.role == :own_name { next += 1 }
  stretch = text[..marks.get(next)?.start else text.size]
  found = try reading.find(term, stretch, marks[next - 1].end, own)
  if term is :reinstatements { counts.add_priced(stretch, found) } else { found }
}
