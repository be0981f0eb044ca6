// Keeps a phrase at a line's end from running on into the next line, where it ends a term of its
// own. A break is the offset at which such a phrase ends.
part of pairing

// Returns the slip's marks, and its pairs in order.
pub fn mark_and_pair(text: Str, list: [Phrase]) -> (Marking, List<Pair>) {
  var found = marking.find_marks(text, list)
  if not found.wrapped.is_empty() {
    scene = Scene(text, found)
    sure = breaks_after_in_the_aggregate(scene)
    likely = breaks_before_labels(scene, found.wrapped).difference(Set.of(sure)).keys()
    if not (sure.is_empty() and likely.is_empty()) {
      return pair_with_breaks(text, list, sure, likely)
    }
  }

  pairs = pair_up(text, found)
  (found, pairs)
}

// A `likely` break stands only if the phrase that it leaves takes the value before it.
fn pair_with_breaks(
  text: Str,
  list: [Phrase],
  sure: [Size],
  likely: [Size],
) -> (Marking, List<Pair>) {
  found = marking.find_marks(text, list, (sure + likely).sorted())
  pairs = pair_up(text, found)
  if likely.is_empty() { return (found, pairs) }

  ends = Set.of(pairs.filter_map(pair => {
    if pair.is_value_first and pair.reading is not :absent {
      found.marks[pair.mark].end
    } else {
      none
    }
  }))

  if likely.all(at => ends.has(at)) { return (found, pairs) }
  pair_with_breaks(text, list, sure + likely.filter(at => ends.has(at)), [])
}

// Where a line ends with an amount and "in the aggregate", whatever is on the next.
fn breaks_after_in_the_aggregate(scene: Scene) -> List<Size> {
  (text, marks) = (scene.text, scene.marks)
  scene.sites.filter_map(site => {
    phrase = text[marks[site.mark].start..marks[site.mark].end]
    rest = after_spaces(try words.after_any_phrase(phrase, aggregate_wordings))
    if not rest.starts_with("\n") { return none }

    // "Aggregate limit of liability" is the longest phrase, and leaves "annual" out.
    var whole = scene.gap(site, none)
    whole.text = words.before_word(whole.text, "annual") else whole.text
    (gap, _) = try whole.before_in_the()
    found = try gap.last_amount(:aggregate)
    if gap.joins(found.end, true) { marks[site.mark].end - rest.size } else { none }
  })
}

// Where a phrase runs on into a label, such as "Limit:", "Premium:" or "Layer 2:".
fn breaks_before_labels(scene: Scene, wrapped: [Size]) -> Set<Size> {
  Set.of(wrapped.filter_map(index => {
    mark = scene.marks[index]
    site = scene.sites.get(scene.sites.partition_point(each => each.mark < index))
    is_label = if site is some(own) and own.mark == index {
      scene.has_colon(own)
    } else {
      after_spaces(scene.text[mark.end..]).starts_with(":")
    }

    above = words.before_spaces(scene.text[..mark.end].cut_last('\n').0)
    if is_label and may_hold_value(words.last_line(above)) { above.size } else { none }
  }))
}

// This is only for speed.
fn may_hold_value(line: Str) -> Bool {
  line.bytes.any(byte => byte.is_digit())
    or unicode
      .split_where(line, char => not unicode.is_letter(char))
      .any(word => counts.is_count_word(word))
}
