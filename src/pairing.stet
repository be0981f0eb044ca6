// Decides which value goes with which phrase: the one after it, or else the one before it.

part excess, hints, looking_back, scene, seams, unread, wrapping

import unicode
import ./counts
import ./currencies
import ./figures
import ./folding
import ./headings { Names, OwnName }
import ./markers
import ./marking { Mark, Marking }
import ./phrases { Phrase, Term }
import ./preceding { Gap }
import ./reading { Found, Reading, Span }
import ./words { after_spaces, last_word }

// What a phrase gives for a term. `mark` is the phrase's index among the marks. A pair `is_tied` to
// the one before it if they have one phrase, one amount or one list, and `is_for_all` if it says
// that it's for all layers.
pub data Pair {
  mark: Size,
  term: Term,
  reading: Reading,
  is_value_first: Bool = false,
  is_tied: Bool = false,
  is_for_all: Bool = false,
  unread: Unread? = none,
}

// A value and the term that it's for, or none if that's ignored. An amount before "and in the
// aggregate" may be `spare`, so that a later "xs" can have it too.
type Held { term: Term?, found: Found, spare: Spare? = none }
type Spare { phrase_end: Size, may_wrap: Bool }

// Returns the pairs in the order of the slip.
fn pair_up(text: Str, marking: Marking) -> List<Pair> {
  scene = Scene(text, marking)
  var pairing = Pairing {}
  var at: Size = 0
  while at < scene.sites.size { at += pairing.add_from(scene, at) }
  scene.note_signs_after(edit pairing.pairs)
  take pairing.pairs
}

// `held` is the latest phrase's value.
type Pairing { pairs: List<Pair> = [], held: Held? = none }

// Adds the pairs of one phrase, or of a run of them, and returns how many phrases that was.
fn Pairing.add_from(edit self, scene: Scene, at: Size) -> Size {
  site = scene.sites[at]
  if scene.is_passed(site, @held) { return 1 }

  var after = scene.value_after(site)
  if scene.is_inside(site, @held?.found) {
    if after is not none and not scene.is_wanted_next(at, after) { @add_after(scene, site, after) }
    return 1
  }

  if scene.is_title_excess(at, after, @held) {
    @held = none
    return 1
  }

  if scene.is_plainly_alone(site, @held) {
    @add_after(scene, site, after)  // This is only for speed.
    return 1
  }

  if scene.is_excess(at, after) {
    @add_excess(scene, site, after)
    return 1
  }

  if scene.value_before(site, @held) is some(first) and first.begins_term {
    if not first.is_held or @held?.term == :limit {
      run = scene.run_from(at, first)
      @add_run(scene, at, run)
      return run.size
    }

    if scene.is_wanted_next(at, after) { after = none }
  }

  // For speed, an unread value is looked for only where it can matter.
  may_matter =
    not scene.all_starts.is_empty() or (after is not none and not scene.is_on_line(site, after))
  unread = if may_matter { scene.unread_before(site, @held) } else { none }
  if unread is not none and scene.is_wanted_next(at, after) { after = none }
  @add_after(scene, site, after, unread: unread)
  1
}

fn Pairing.add_run(edit self, scene: Scene, at: Size, run: [Before?]) {
  sites = scene.sites[at..at + run.size]
  if not scene.looks_back(at, run) {
    for each in sites {
      if scene.is_passed(each, @held) { continue }
      @add_after(scene, each, scene.value_after(each), unread: scene.unread_before(each, @held))
    }
  } else {
    for i, each in run {
      if each is some(before) { @add_before(scene, sites[i], before) }
    }
  }
}

fn Pairing.add_after(
  edit self,
  scene: Scene,
  site: Site,
  take after: Found?,
  is_tied: Bool = false,
  unread: Span? = none,
) {
  if site.term is some(term) {
    @pairs.push(Pair {
      mark: site.mark,
      term,
      reading: after?.reading else :absent,
      is_tied,
      is_for_all: scene.says_all(site, after?.span() else unread),
      unread: if unread is none { none } else { :at_phrase },
    })

    if after is some(found) { @add_rival(scene, found) }
  }

  @held = if take after is some(found) { Held { term: site.term, found } } else { none }
}

// As in "USD 5m xs USD 10m". `after` is the attachment.
fn Pairing.add_excess(edit self, scene: Scene, site: Site, take after: Found?) {
  var pair = Pair { mark: site.mark, term: :limit, reading: :absent, is_value_first: true }
  start = if take scene.limit_before(site, after, @held) is some((limit, is_aggregate_too)) {
    pair.reading = limit.reading
    pair.is_tied = is_aggregate_too
    limit.start
  } else {
    pair.unread = :before_xs
    scene.unread_limit(site, after, @held)?.start else return @add_after(scene, site, after)
  }

  pair.is_for_all = scene.has_all_between(start, scene.marks[site.mark].start)
  @pairs.push(pair)
  @add_after(scene, site, after, is_tied: true)
}

fn Pairing.add_before(edit self, scene: Scene, site: Site, take before: Before) {
  is_held_for_all = before.is_held and @pairs[@pairs.size - 1].is_for_all
  if before.is_held and not before.has_and { @pairs[@pairs.size - 1].reading = :absent }

  if site.term is some(term) {
    @pairs.push(Pair {
      mark: site.mark,
      term,
      reading: before.found.reading,
      is_value_first: true,
      is_tied: before.is_held,
      is_for_all: scene.says_all(site, before.found.span()) or is_held_for_all,
    })

    @add_rival(scene, before.found)
  }

  spare = Spare { phrase_end: scene.marks[site.mark].end, may_wrap: before.begins_line }
  is_spare = before.has_and and not before.is_held
  @held = Held { term: site.term, found: before.found, spare: if is_spare { spare } else { none } }
}

// The latest pair has the value `found`. Its rival is a second value for the same layers.
fn Pairing.add_rival(edit self, scene: Scene, found: Found) {
  rival = found.rival else return
  @pairs.push(Pair {
    mark: scene.marks.partition_point(mark => mark.start < rival.phrase_start),
    term: :reinstatements,
    reading: rival.reading,
    is_value_first: true,
    is_tied: true,
    is_for_all: @pairs[@pairs.size - 1].is_for_all,
  })
}

// The phrase is a label, or has no word or number between it and the value or the mark before it.
fn Scene.is_plainly_alone(self, site: Site, held: Held?) -> Bool {
  mark = @marks[site.mark]
  if @text.get(mark.end) == ':' { return true }
  if held?.spare is not none { return false }

  start = max(site.gap_start, held?.found.end else 0)
  @text[start..mark.start].bytes.all(byte => not (byte.is_letter() or byte.is_digit()))
}

// Whether an earlier phrase's list of counts runs over this phrase.
fn Scene.is_inside(self, site: Site, earlier: Found?) -> Bool {
  earlier is some(found) and @marks[site.mark].start < found.end
}

// Whether such a list goes on after the phrase too, so that what follows is part of it.
fn Scene.is_passed(self, site: Site, held: Held?) -> Bool {
  held is some(earlier) and @is_inside(site, earlier.found) and @names_end(site) < earlier.found.end
}
