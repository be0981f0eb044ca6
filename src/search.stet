// Finds a list's phrases in a slip.

import unicode
import extra/multi_search
import ./folding
import ./longest { Match }
import ./phrases { Meaning, Phrase }

// Both count from 1, and a column counts characters.
pub data Position { line: Int, column: Int }

// A phrase that stands in the slip once overlaps are settled. `start` and `end` are byte offsets.
pub data Mention { meaning: Meaning, start: Size, end: Size, position: Position }

pub data ListTooLarge {}

// Returns the mentions in the order of the slip. No phrase runs over any of the `breaks`, which are
// byte offsets in order.
pub fn find_mentions(slip: Str, list: [Phrase], breaks: [Size] = []) -> List<Mention> {
  var matches = find_matches(slip, list)
  matches.retain(each => {
    (breaks.get(breaks.partition_point(at => at <= each.start)) else each.end) >= each.end
  })

  var mentions = List<Mention>(), position = Position { line: 1, column: 1 }, counted_to = 0
  for kept in longest.settle(matches, slip.size) {
    position.advance(slip[counted_to..kept.start])
    counted_to = kept.start
    meaning = list[kept.phrase].meaning
    mentions.push(Mention { meaning, start: kept.start, end: kept.end, position })
  }

  mentions
}

// Returns every whole-word match, including those that overlap. The searcher's own `longest` kind
// won't do: it prefers the leftmost match, and would let a longer one that ends inside a word hide
// a shorter one.
fn find_matches(slip: Str, list: [Phrase]) -> List<Match> {
  needles = list.map(phrase => phrase.text.bytes)
  searcher = multi_search.compile(needles, :overlapping, ignore_case: false)
    else fail ListTooLarge {}
  lengths = list.map(phrase => phrase.text.char_count())
  folded = folding.fold(slip)

  var matches = List<Match>()
  searcher.each_end(folded.text, (folded_end, phrase) => {
    folded_start = folded_end - needles[phrase].size
    if not is_inside_word(folded.text, folded_start)
        and not is_inside_word(folded.text, folded_end) {
      (start, end) = (folded.offsets[folded_start], folded.offsets[folded_end])
      matches.push(Match { start, end, phrase, length: lengths[phrase] })
    }
  })

  matches
}

// A letter beside a digit counts as two words, so that "xs5m" and "Layer2" are found.
fn is_inside_word(text: Str, at: Size) -> Bool {
  before = text[..at].chars.next_back() else return false
  after = text[at..].chars.next() else return false
  (unicode.is_letter(before) and unicode.is_letter(after))
    or (before.is_digit() and after.is_digit())
}

pub fn Position.advance(edit self, text: Str) {
  for char in text.chars {
    if char == '\n' {
      @line += 1
      @column = 1
    } else {
      @column += 1
    }
  }
}
