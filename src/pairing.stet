// Decides which value goes with which phrase: the one after it, or else the one before it.

part excess, hints, looking_back, moves, scene, seams, unread, wrapping

import unicode
import ./counts
import ./currencies
import ./denomination
import ./figures
import ./folding
import ./headings { Names, OwnName }
import ./markers
import ./marking { Mark, Marking }
import ./phrases { Phrase, Term }
import ./preceding { Gap }
import ./reading { Found, Reading, Span }
import ./words { after_spaces }

// What a phrase gives for a term. `mark` is the phrase's index among the marks. A pair `is_tied` to
// the one before it if they have one phrase, one amount or one list, and `is_for_all` if it says
// that it's for all layers.
pub data Pair {
  mark: Size,
  term: Term,
  reading: Reading,
  is_value_first: Bool = false,
  is_tied: Bool = false,
  is_for_all: Bool = false,
  unread: Unread? = none,
  lost_amount: Size? = none,  // where a limit's amount starts, if "in the aggregate" took it
}

// A value and the term that it's for, or none if that's ignored. An amount before "and in the
// aggregate" may be `spare`, so that a later "xs" can have it too.
type Held { term: Term?, found: Found, spare: Spare? = none }
type Spare { phrase_end: Size, may_wrap: Bool }

// Returns the pairs in the order of the slip.
fn pair_up(text: Str, marking: Marking) -> List<Pair> {
  scene = Scene(text, marking)
  var pairing = Pairing {}
  var at: Size = 0
  while at < scene.sites.size { at += pairing.add_from(scene, at) }
  scene.note_signs_after(edit pairing.pairs)
  take pairing.pairs
}

// `held` is the latest phrase's value.
type Pairing { pairs: List<Pair> = [], held: Held? = none }

// Adds the pairs of one phrase, or of a run of them, and returns how many phrases that was.
fn Pairing.add_from(edit self, scene: Scene, at: Size) -> Size {
  site = scene.sites[at]
  match take scene.move_at(at, @held) {
    :stay_in_list => {}
    :end_title => @held = none
    :look_both_ways(after) => @add_both(scene, site, after)
    :look_ahead(after, unread) => @add_after(scene, site, after, unread: unread)
    :look_back(first) => {
      run = scene.run_from(at, first)
      @add_run(scene, at, run)
      return run.size
    }
  }

  1
}

fn Pairing.add_run(edit self, scene: Scene, at: Size, run: [Before?]) {
  sites = scene.sites[at..at + run.size]
  if not scene.looks_back(at, run) {
    for each in sites {
      if scene.is_passed(each, @held) { continue }
      @add_after(scene, each, scene.value_after(each), unread: scene.unread_before(each, @held))
    }
  } else {
    for i, each in run {
      if each is some(before) { @add_before(scene, sites[i], before) }
    }
  }
}

fn Pairing.add_after(
  edit self,
  scene: Scene,
  site: Site,
  take after: Found?,
  is_tied: Bool = false,
  unread: Span? = none,
) {
  if site.term is some(term) {
    @pairs.push(Pair {
      mark: site.mark,
      term,
      reading: after?.reading else :absent,
      is_tied,
      is_for_all: scene.says_all(site, after?.span() else unread),
      unread: if unread is none { none } else { :at_phrase },
    })

    if after is some(found) { @add_rival(scene, found) }
  }

  @held = if take after is some(found) { Held { term: site.term, found } } else { none }
}

// As in "USD 5m xs USD 10m". `after` is the attachment.
fn Pairing.add_both(edit self, scene: Scene, site: Site, take after: Found?) {
  var pair = Pair { mark: site.mark, term: :limit, reading: :absent, is_value_first: true }
  start = if take scene.limit_before(site, after, @held) is some((limit, is_aggregate_too)) {
    pair.reading = limit.reading
    pair.is_tied = is_aggregate_too
    limit.start
  } else {
    pair.unread = :before_xs
    scene.unread_limit(site, after, @held)?.start else return @add_after(scene, site, after)
  }

  pair.is_for_all = scene.has_all_between(start, scene.marks[site.mark].start)
  @pairs.push(pair)
  @add_after(scene, site, after, is_tied: true)
}

fn Pairing.add_before(edit self, scene: Scene, site: Site, take before: Before) {
  is_held_for_all = before.is_held and @pairs[@pairs.size - 1].is_for_all
  if before.is_held and not before.has_and {
    edit limit = @pairs[@pairs.size - 1]
    limit.reading = :absent
    limit.lost_amount = before.found.start
  }

  if site.term is some(term) {
    @pairs.push(Pair {
      mark: site.mark,
      term,
      reading: before.found.reading,
      is_value_first: true,
      is_tied: before.is_held,
      is_for_all: scene.says_all(site, before.found.span()) or is_held_for_all,
    })

    @add_rival(scene, before.found)
  }

  spare = Spare { phrase_end: scene.marks[site.mark].end, may_wrap: before.begins_line }
  is_spare = before.has_and and not before.is_held
  @held = Held { term: site.term, found: before.found, spare: if is_spare { spare } else { none } }
}

// The latest pair has the value `found`. Its rival is a second value for the same layers.
fn Pairing.add_rival(edit self, scene: Scene, found: Found) {
  rival = found.rival else return
  @pairs.push(Pair {
    mark: scene.marks.partition_point(mark => mark.start < rival.phrase_start),
    term: :reinstatements,
    reading: rival.reading,
    is_value_first: true,
    is_tied: true,
    is_for_all: @pairs[@pairs.size - 1].is_for_all,
  })
}
