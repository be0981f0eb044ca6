// Decides which value goes with which phrase: the one after it, or else the one before it.

part hints, seams, titles, unread, wrapping

import unicode
import ./counts
import ./currencies
import ./figures
import ./folding
import ./headings { Names, OwnName }
import ./markers
import ./marking { Mark, Marking }
import ./phrases { Phrase, Term }
import ./preceding { Gap }
import ./reading { Found, Reading, Span }
import ./words { after_spaces, last_word }

// What a phrase gives for a term. `mark` is the phrase's index among the marks. A pair `is_tied` to
// the one before it if they have one phrase, one amount or one list, and `is_for_all` if it says
// that it's for all layers.
pub data Pair {
  mark: Size,
  term: Term,
  reading: Reading,
  is_value_first: Bool = false,
  is_tied: Bool = false,
  is_for_all: Bool = false,
  unread: Unread? = none,
}

// A phrase that can have a value. `term` is none if it's to be ignored.
type Site {
  mark: Size,
  term: Term?,
  names: Names,
  gap_start: Size,  // the end of the mark before it
  next_mark: Size,  // the next mark that isn't the layer's own name
  seam: Frozen<Seam>? = none,
  is_divided: Bool = false,  // Its value ends at the seam.
}

type Scene {
  text: Str,
  marks: [Mark],
  all_starts: [Size],
  layer_phrases: [(Size, Size)],
  has_headings: Bool,
  sites: List<Site>,
  count_phrases: List<counts.Phrase> = [],
}

fn Scene.new(text: Str, marking: Marking) -> Scene {
  marks = marking.marks[..]
  var scene = Scene {
    text,
    marks,
    all_starts: marking.all_starts,
    layer_phrases: marking.layer_phrases,
    has_headings: marks.any(mark => mark.role is :heading(_, _)),
    sites: sites_among(text, marking),
  }

  scene.count_phrases = scene.sites.filter_map(site => {
    if site.term != :reinstatements or not scene.may_look_back(site) { return none }
    (start, end) = (marks[site.mark].start, scene.names_end(site))
    counts.Phrase { start, end, next_mark: scene.stretch(site).size }
  })

  scene.divide_amounts()
  scene
}

fn Scene.lists(self, site: Site) -> counts.Lists {
  counts.Lists {
    slip: @text,
    phrases: @count_phrases,
    all_starts: @all_starts,
    names: site.names,
    has_headings: @has_headings,
  }
}

// A value and the term that it's for, or none if that's ignored. An amount before "and in the
// aggregate" may be `spare`, so that a later "xs" can have it too.
type Held { term: Term?, found: Found, spare: Spare? = none }
type Spare { phrase_end: Size, may_wrap: Bool }

// Returns the pairs in the order of the slip.
fn pair_up(text: Str, marking: Marking) -> List<Pair> {
  scene = Scene(text, marking)
  var pairing = Pairing {}
  var at: Size = 0
  while at < scene.sites.size { at += pairing.add_from(scene, at) }
  scene.note_signs_after(edit pairing.pairs)
  take pairing.pairs
}

// `held` is the latest phrase's value.
type Pairing { pairs: List<Pair> = [], held: Held? = none }

// Adds the pairs of one phrase, or of a run of them, and returns how many phrases that was.
fn Pairing.add_from(edit self, scene: Scene, at: Size) -> Size {
  site = scene.sites[at]
  if scene.is_passed(site, @held) { return 1 }

  var after = scene.value_after(site)
  if scene.is_inside(site, @held?.found) {
    if after is not none and not scene.is_wanted_next(at, after) { @add_after(scene, site, after) }
    return 1
  }

  if scene.is_title_excess(at, after, @held) {
    @held = none
    return 1
  }

  if scene.is_plainly_alone(site, @held) {
    @add_after(scene, site, after)  // This is only for speed.
    return 1
  }

  if scene.is_excess(at, after) {
    @add_excess(scene, site, after)
    return 1
  }

  if scene.value_before(site, @held) is some(first) and first.begins_term {
    if not first.is_held or @held?.term == :limit {
      run = scene.run_from(at, first)
      @add_run(scene, at, run)
      return run.size
    }

    if scene.is_wanted_next(at, after) { after = none }
  }

  // For speed, an unread value is looked for only where it can matter.
  may_matter =
    not scene.all_starts.is_empty() or (after is not none and not scene.is_on_line(site, after))
  unread = if may_matter { scene.unread_before(site, @held) } else { none }
  if unread is not none and scene.is_wanted_next(at, after) { after = none }
  @add_after(scene, site, after, unread: unread)
  1
}

fn Pairing.add_run(edit self, scene: Scene, at: Size, run: [Before?]) {
  sites = scene.sites[at..at + run.size]
  if not scene.looks_back(at, run) {
    for each in sites {
      if scene.is_passed(each, @held) { continue }
      @add_after(scene, each, scene.value_after(each), unread: scene.unread_before(each, @held))
    }
  } else {
    for i, each in run {
      if each is some(before) { @add_before(scene, sites[i], before) }
    }
  }
}

fn Pairing.add_after(
  edit self,
  scene: Scene,
  site: Site,
  take after: Found?,
  is_tied: Bool = false,
  unread: Span? = none,
) {
  if site.term is some(term) {
    @pairs.push(Pair {
      mark: site.mark,
      term,
      reading: after?.reading else :absent,
      is_tied,
      is_for_all: scene.says_all(site, after?.span() else unread),
      unread: if unread is none { none } else { :at_phrase },
    })

    if after is some(found) { @add_rival(scene, found) }
  }

  @held = if take after is some(found) { Held { term: site.term, found } } else { none }
}

// As in "USD 5m xs USD 10m". `after` is the attachment.
fn Pairing.add_excess(edit self, scene: Scene, site: Site, take after: Found?) {
  var pair = Pair { mark: site.mark, term: :limit, reading: :absent, is_value_first: true }
  start = if take scene.limit_before(site, after, @held) is some((limit, is_aggregate_too)) {
    pair.reading = limit.reading
    pair.is_tied = is_aggregate_too
    limit.start
  } else {
    pair.unread = :before_xs
    scene.unread_limit(site, after, @held)?.start else return @add_after(scene, site, after)
  }

  pair.is_for_all = scene.has_all_between(start, scene.marks[site.mark].start)
  @pairs.push(pair)
  @add_after(scene, site, after, is_tied: true)
}

fn Pairing.add_before(edit self, scene: Scene, site: Site, take before: Before) {
  is_held_for_all = before.is_held and @pairs[@pairs.size - 1].is_for_all
  if before.is_held and not before.has_and { @pairs[@pairs.size - 1].reading = :absent }

  if site.term is some(term) {
    @pairs.push(Pair {
      mark: site.mark,
      term,
      reading: before.found.reading,
      is_value_first: true,
      is_tied: before.is_held,
      is_for_all: scene.says_all(site, before.found.span()) or is_held_for_all,
    })

    @add_rival(scene, before.found)
  }

  spare = Spare { phrase_end: scene.marks[site.mark].end, may_wrap: before.begins_line }
  is_spare = before.has_and and not before.is_held
  @held = Held { term: site.term, found: before.found, spare: if is_spare { spare } else { none } }
}

// The latest pair has the value `found`. Its rival is a second value for the same layers.
fn Pairing.add_rival(edit self, scene: Scene, found: Found) {
  rival = found.rival else return
  @pairs.push(Pair {
    mark: scene.marks.partition_point(mark => mark.start < rival.phrase_start),
    term: :reinstatements,
    reading: rival.reading,
    is_value_first: true,
    is_tied: true,
    is_for_all: @pairs[@pairs.size - 1].is_for_all,
  })
}

fn sites_among(text: Str, marking: Marking) -> List<Site> {
  marks = marking.marks[..]
  var sites = List<Site>(), own: read OwnName? = none, gap_start: Size = 0
  for i, mark in marks {
    if mark.role is :heading(is_named, name) {
      // In "$5,000 (Layer 1) xs", the name passes for a heading, but the amount is still joined.
      is_inside_term = is_named and own == name and not words.ends_line(text[..mark.start])
      own = name
      if is_inside_term { continue }
    }

    if mark.role is :all_heading { own = none }
    if mark.role is :term(_) | :ignored | :other_name {
      var next_mark = i + 1
      while marks.get(next_mark)?.role == :own_name { next_mark += 1 }
      term = if mark.role is :term(term) { term } else { none }
      sites.push(Site {
        mark: i,
        term,
        names: Names { own, for_all: marking.for_all },
        gap_start,
        next_mark,
      })
    }

    gap_start = mark.end
  }

  sites
}

// The slip as far as the mark that follows the phrase and its names.
fn Scene.stretch(self, site: Site) -> Str {
  from self

  @text[..@marks.get(site.next_mark)?.start else @text.size]
}

// An ignored phrase has the amount that a limit's would.
fn Scene.value_after(self, site: Site) -> Found? {
  (stretch, start) = (@stretch(site), @marks[site.next_mark - 1].end)
  if site.term is none and @ends_title(site) { return none }
  if site.is_divided { return site.seam?.first.found }

  found = try reading.find(site.term else :limit, stretch, start, site.names)
  if site.term == :reinstatements {
    @lists(site).add_up(found, stretch.size, phrase_start: @marks[site.mark].start)
  } else {
    found
  }
}

// "Local Standard Time", "Excess of Loss" and another layer's name end lines that have nothing to
// do with the next.
fn Scene.ends_title(self, site: Site) -> Bool {
  mark = @marks[site.mark]
  after_spaces(@text[mark.end..]).starts_with("\n")
    and (mark.role is :other_name or last_word(@text[..mark.end]).lower_ascii() is "time" | "loss")
}

fn Scene.is_on_line(self, site: Site, after: Found?) -> Bool {
  after is some(found) and not @text[@marks[site.mark].end..found.start].has('\n')
}

const excess_wordings: List<Text> = ["xs", "excess of", "in excess of"]
const aggregate_wordings: List<Text> = ["aggregate", "annual aggregate"]

// Whether the phrase has a limit before it and an attachment after it, if it has either.
fn Scene.is_excess(self, at: Size, after: Found?) -> Bool {
  site = @sites[at]
  if site.term != :attachment { return false }

  wording = @wording(site)
  excess_wordings.has(wording)
    or (wording == "excess" and after is not none and not @is_wanted_next(at, after))
}

// Returns the limit, and whether it's the aggregate too.
fn Scene.limit_before(self, site: Site, after: Found?, held: Held?) -> (Found, Bool)? {
  if after?.reading == :notice or not @may_look_back(site) { return none }

  gap = @gap(site, held)
  if held is some(earlier)
      and earlier.spare is some(spare)
      and gap.joins(spare.phrase_end, spare.may_wrap) {
    return (earlier.found, true)
  }

  (try gap.joined_amount(), false)
}

// A value before its phrase. It `is_held` if an earlier phrase has it already. Unless it
// `begins_term`, it counts only straight after another pair.
type Before {
  found: Found,
  begins_term: Bool = true,
  begins_line: Bool = false,
  has_and: Bool = false,
  is_held: Bool = false,
}

// The values of a run such as "$5m limit $10m retention", whose `first` is for the site at `at`.
// There's one for each phrase, or none for a phrase that's repeated in a list of counts.
fn Scene.run_from(self, at: Size, first: Before) -> List<Before?> {
  var run: List<Before?> = [first], found = first.found
  while @sites.get(at + run.size) is some(site) {
    if @is_inside(site, found) {
      run.push(none)
      continue
    }

    previous = @sites[at + run.size - 1]
    if previous.seam is not none { break }  // The next value starts with this phrase's.

    end = max(@names_end(previous), found.end)
    before = @value_before(site, Held { term: previous.term, found }) else break
    is_next = end <= before.found.start
      and (reading.is_only_punctuation(@text[end..before.found.start])
        or (before.begins_term and @would_take(previous, before.found)))
    if not is_next or @is_excess(at + run.size, @value_after(site)) { break }
    found = before.found
    run.push(before)
  }

  run
}

// If the last phrase of a run has a value after it on its line, none of them looks back. But in
// "$15m aggregate - $5m xs $5m", that value is the next term's.
fn Scene.looks_back(self, at: Size, run: [Before?]) -> Bool {
  next_at = at + run.size
  last = @sites[next_at - 1]
  after = @value_after(last) else return true
  if not @is_on_line(last, after) { return true }

  next = @sites.get(next_at) else return false
  held = Held { term: last.term, found: (run[run.size - 1] else return false).found }
  next_after = @value_after(next)
  @is_excess(next_at, next_after)
    and @limit_before(next, next_after, held)?.0.start == after.start
    and @gap(next, held).follows_stop(after.start)
}

// Whether the search for a value after the phrase comes to this one on its line, as it does in "$5m
// limit each loss - $10m retention".
fn Scene.would_take(self, site: Site, found: Found) -> Bool {
  @is_on_line(site, found) and @value_after(site)?.start == found.start
}

// Whether an earlier phrase's list of counts runs over this phrase.
fn Scene.is_inside(self, site: Site, earlier: Found?) -> Bool {
  earlier is some(found) and @marks[site.mark].start < found.end
}

// Whether such a list goes on after the phrase too, so that what follows is part of it.
fn Scene.is_passed(self, site: Site, held: Held?) -> Bool {
  held is some(earlier) and @is_inside(site, earlier.found) and @names_end(site) < earlier.found.end
}

fn Scene.value_before(self, site: Site, held: Held?) -> Before? {
  if not @may_look_back(site) { return none }

  gap = @gap(site, held)
  if @before_in_the_aggregate(site, gap) is some((lead, has_and)) {
    return @aggregate_before(site, lead, has_and, held)
  }

  found = try if site.term == :reinstatements {
    gap.straight_count(@lists(site))
  } else {
    gap.straight_amount(site.term else :limit)
  }

  Before { found, begins_term: gap.begins_term(found) }
}

fn Scene.before_in_the_aggregate(self, site: Site, gap: Gap) -> (Gap, Bool)? {
  from gap

  if site.term != :aggregate { return none }
  lead = try gap.before_in_the()
  if aggregate_wordings.has(@wording(site)) { lead } else { none }
}

// `gap` ends before "in the aggregate", and before any "and".
fn Scene.aggregate_before(self, site: Site, gap: Gap, has_and: Bool, held: Held?) -> Before? {
  if gap.joined_amount() is some(found) {
    return Before { found, begins_line: gap.begins_line(found.start), has_and }
  }

  // The gap starts at the end of the amount that's held.
  found = (try held).found
  begins_line = gap.begins_line(found.start)
  is_joined = found.start >= site.gap_start and gap.joins(gap.start, begins_line)
  if not is_joined or not preceding.is_marked(@text, found) { return none }
  Before { found, begins_line, has_and, is_held: true }
}

// Whether the value after a phrase is on a later line, and the next phrase looks back to it.
fn Scene.is_wanted_next(self, at: Size, after: Found?) -> Bool {
  found = after else return false
  next = @sites.get(at + 1) else return false
  if @sites[at].is_divided or @is_on_line(@sites[at], after) { return false }

  next_after = @value_after(next)
  wanted = if next.term == :attachment and excess_wordings.has(@wording(next)) {
    @limit_before(next, next_after, none)?.0
  } else if @is_on_line(next, next_after) {
    none
  } else {
    before = @value_before(next, none)
    if before?.begins_term == true { before?.found } else { none }
  }

  wanted?.start == found.start
}

// Whether a phrase for all layers is among the phrase's names, or between it and its value's end.
fn Scene.says_all(self, site: Site, value: Span?) -> Bool {
  (start, end) = (@marks[site.mark].start, @marks[site.next_mark - 1].end)
  @has_all_between(min(start, value?.start else start), max(end, value?.end else end))
}

fn Scene.has_all_between(self, start: Size, end: Size) -> Bool {
  marking.has_between(@all_starts, start, end)
}

fn Scene.wording(self, site: Site) -> Text {
  mark = @marks[site.mark]
  folding.fold(@text[mark.start..mark.end]).text
}

// The text before the phrase, less the value that's `held` by the phrase before it.
fn Scene.gap(self, site: Site, held: Held?) -> Gap {
  text = @text[..@marks[site.mark].start]
  var gap = Gap { text, start: site.gap_start, heading_end: none, names: site.names }
  if @marks.get(site.mark - 1) is some(before) and before.role is :heading(_, _) {
    var rest = text[before.end..]
    _ = currencies.take_heading_currency(edit rest)
    gap.heading_end = text.size - rest.size
    if gap.start == before.end { gap.start = text.size - rest.size }
  }

  if @marks.get(site.mark - 1)?.role == :all_heading { gap.heading_end = gap.start }
  if held is some(earlier) { gap.pass_value(earlier.found, earlier.term is not none) }
  gap
}

// The phrase is a label, or has no word or number between it and the value or the mark before it.
fn Scene.is_plainly_alone(self, site: Site, held: Held?) -> Bool {
  mark = @marks[site.mark]
  if @text.get(mark.end) == ':' { return true }
  if held?.spare is not none { return false }

  start = max(site.gap_start, held?.found.end else 0)
  @text[start..mark.start].bytes.all(byte => not (byte.is_letter() or byte.is_digit()))
}

// A label doesn't, and nor does a phrase that's said to be for another layer.
fn Scene.may_look_back(self, site: Site) -> Bool {
  if @text.get(@marks[site.mark].end) == ':' { return false }  // This is only for speed.

  stretch = @stretch(site)
  line = stretch[@marks[site.mark].end..]
  if @marks.get(site.next_mark)?.role == :other_name and not line.has('\n') { return false }

  names_end = @names_end(site)
  not stretch[@marks[site.mark].end..names_end].has(':')
    and not after_spaces(stretch[names_end..]).starts_with(":")
}

// As in "Limit: to be agreed" or "Limit for Layer 1 each loss: to be agreed".
fn Scene.has_colon(self, site: Site) -> Bool {
  names_end = @names_end(site)
  @text[@marks[site.mark].end..names_end].has(':')
    or reading.reaches_colon(@stretch(site)[names_end..].cut('\n').0)
}

// Where the phrase ends, with any of the layer's names and years that follow it on its line.
fn Scene.names_end(self, site: Site) -> Size {
  last = @marks[site.next_mark - 1]
  line = @stretch(site)[last.end..].cut('\n').0
  rest = if last.role is :own_name { after_spaces(line).trim_prefix(")") } else { line }
  last.end + line.size - reading.after_names_and_years(rest, site.names).size
}
