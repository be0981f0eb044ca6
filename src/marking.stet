// Finds the stretches of a slip that have a meaning: its headings, its phrases and the names that
// its terms give.

import ./folding
import ./headings { OwnName }
import ./phrases { Phrase, Term }
import ./reading
import ./search { Mention, Position }
import ./words

// A stretch of the slip that has a meaning. The text after one mark is read only as far as the
// next, unless that's the layer's own name, or a phrase for all layers, between a term's phrase and
// its value. Both are an `own_name`.
pub data Mark { role: Role, start: Size, end: Size, position: Position }

pub type Role =
  | heading(is_named: Bool, own: OwnName)
  | all_heading
  | term(Term)
  | own_name
  | other_name
  | ignored

// Whether the mark ends its line, and has nothing to do with an amount on the next.
pub fn Mark.closes_line(self, text: Str) -> Bool {
  @role is :ignored | :other_name
    and words.after_spaces(text[@end..]).starts_with("\n")
    and (@role is :other_name or phrases.is_zone_or_class(words.last_word(text[..@end])))
}

// A phrase for all layers may stand anywhere in a term, so not every one is a mark. `all_starts` is
// where each starts, and `for_all` has their folded wordings. `wrapped` has the index of each mark
// whose phrase runs over a line's end. `layer_phrases` has the start and end of each, mark or not.
pub data Marking {
  marks: List<Mark>,
  wrapped: List<Size>,
  all_starts: List<Size>,
  for_all: List<Text>,
  layer_phrases: List<(Size, Size)>,
}

// Whether any of the offsets, which are in order, is in `start..end`.
pub fn has_between(offsets: [Size], start: Size, end: Size) -> Bool {
  offsets.get(offsets.partition_point(at => at < start)) is some(next) and next < end
}

// The marks don't overlap. If a heading would share a word with a phrase, the earlier one keeps it.
pub fn find_marks(text: Str, list: [Phrase], breaks: [Size] = []) -> Marking {
  var marks = List<Mark>(), wrapped = List<Size>(), own: OwnName? = none
  var searching: Term? = none  // The term whose value may still be ahead.
  mentions = search.find_mentions(text, list, breaks)
  for i, mention in mentions {
    from = marks.last()?.end else 0
    var found = mark_of(text, mention)
    if ends_ignored_phrase(text, mentions, i, list) {
      found = mark_of(text, Mention { ..mention, meaning: :ignore })
    }

    if mention.meaning is :all {
      found = heading_on_last_line(text, mention, list) else found
      if found is none and searching is some(term) {
        if reading.reaches_name(term, text[..mention.start], from)
            and not text[from..mention.end].has('\n') {
          found = layer_mark(text, mention, :own_name, mention.start, mention.end)
        } else {
          searching = none
        }
      }
    }

    if mention.meaning is :layer
        and searching is some(term)
        and headings.name_around(text, mention.start, mention.end, own) is some(name)
        and from <= name.start {
      if not reading.reaches_name(term, text[..name.start], from) {
        searching = none
      } else if name.is_own and not text[from..name.end].has('\n') {
        found = layer_mark(text, mention, :own_name, name.start, name.end)
      } else if found is none {
        found = layer_mark(text, mention, :other_name, name.start, name.end)
      }
    }

    mark = found else continue
    if mark.start < from { continue }

    if text[mention.start..mention.end].has('\n') { wrapped.push(marks.size) }
    marks.push(mark)
    match mark.role {
      :heading(_, name) => {
        own = name
        searching = none
      }
      :all_heading => {
        own = none
        searching = none
      }
      :term(term) => searching = term
      :own_name => {}
      :ignored => searching = :limit  // An ignored phrase has the amount that a limit's would.
      :other_name => searching = none
    }
  }

  all_starts = mentions.filter_map(each => if each.meaning is :all { each.start } else { none })
  for_all = list.filter(phrase => phrase.meaning is :all and not all_starts.is_empty())
  layer_phrases =
    mentions.filter_map(each => if each.meaning is :layer { (each.start, each.end) } else { none })
  Marking { marks, wrapped, all_starts, for_all: for_all.map(phrase => phrase.text), layer_phrases }
}

// In "the standard time limit", "standard time" is the longest phrase, but what it leaves is still
// the end of a time limit. On a new line, that's only so if a period follows.
fn ends_ignored_phrase(text: Str, mentions: [Mention], at: Size, list: [Phrase]) -> Bool {
  before = mentions.get(at - 1) else return false
  mention = mentions[at]
  if before.meaning is not :ignore or mention.meaning is not :term(_) { return false }

  start = before.end - words.last_word(text[before.start..before.end]).size
  joined = Phrase { text: folding.fold(text[start..mention.end]).text, meaning: :ignore }
  after = text[mention.end..mentions.get(at + 1)?.start else text.size]
  list.has(joined)
    and (not text[before.end..mention.start].has('\n') or reading.gives_period(after))
}

// A line that ends with "each" makes one phrase with the "Layer" of a heading on the next.
fn heading_on_last_line(text: Str, mention: Mention, list: [Phrase]) -> Mark? {
  (_, some(line)) = text[mention.start..mention.end].cut_last('\n') else return none
  if not list.has(Phrase { text: folding.fold(line).text.trim(), meaning: :layer }) { return none }

  var layer = Mention {
    ..mention,
    meaning: :layer,
    start: mention.end - words.after_spaces(line).size,
  }

  layer.position.advance(text[mention.start..layer.start])
  mark_of(text, layer)
}

fn mark_of(text: Str, mention: Mention) -> Mark? {
  Mention { start, end, position, .. } = mention
  match mention.meaning {
    :term(term) => Mark { role: :term(term), start, end, position }
    :ignore => Mark { role: :ignored, start, end, position }
    :all => {
      is_heading = words.ends_line(text[..start]) and headings.ends_heading(text[end..])
      if is_heading { Mark { role: :all_heading, start, end, position } } else { none }
    }
    :layer => {
      heading = try headings.around(text, start, end)
      has_ordinal = heading.start < start
      own = headings.own_name(text, heading.start, if has_ordinal { end } else { heading.end })
      layer_mark(text, mention, :heading(heading.is_named, own), heading.start, heading.end)
    }
  }
}

// The mark may start at an ordinal, before the phrase that was found, or on the phrase's last line.
fn layer_mark(text: Str, mention: Mention, role: Role, start: Size, end: Size) -> Mark {
  var position = mention.position
  if start < mention.start {
    position.column -= text[start..mention.start].char_count()
  } else {
    position.advance(text[mention.start..start])
  }

  Mark { role, start, end, position }
}
