// Decides which value goes with which phrase: the one after it, or else the one before it.

import ./counts
import ./currencies
import ./folding
import ./headings { OwnName }
import ./marking { Mark }
import ./phrases { Term }
import ./preceding { Gap }
import ./reading { Found, Reading }
import ./words { after_spaces, last_word }

// What a phrase gives for a term. `mark` is the phrase's index among the marks. A pair `is_tied` to
// the one before it if the two have one phrase or one amount.
pub data Pair {
  mark: Size,
  term: Term,
  reading: Reading,
  is_value_first: Bool = false,
  is_tied: Bool = false,
}

// A phrase that can have a value. `term` is none if it's to be ignored.
type Site {
  mark: Size,
  term: Term?,
  own: read OwnName?,
  gap_start: Size,  // the end of the mark before it
  next_mark: Size,  // the next mark that isn't the layer's own name
}

type Scene { text: Str, marks: [Mark], sites: List<Site> }

// Returns the pairs in the order of the slip.
pub fn pair_up(text: Str, marks: [Mark]) -> List<Pair> {
  scene = Scene { text, marks, sites: sites_among(text, marks) }
  var pairs = List<Pair>()
  var held: Found? = none  // The value after the latest phrase, if that phrase keeps it.
  for site in scene.sites {
    after = scene.value_after(site)
    limit = scene.limit_before(site, after, held)
    if limit is some(found) {
      pairs.push(Pair {
        mark: site.mark,
        term: :limit,
        reading: found.reading,
        is_value_first: true,
      })
    }

    if site.term is some(term) {
      reading = after?.reading else :absent
      pairs.push(Pair { mark: site.mark, term, reading, is_tied: limit is not none })
    }

    held = after
  }

  pairs
}

fn sites_among(text: Str, marks: [Mark]) -> List<Site> {
  var sites = List<Site>(), own: read OwnName? = none, gap_start: Size = 0
  for i, mark in marks {
    if mark.role is :heading(is_named, name) {
      // In "$5,000 (Layer 1) xs", the name passes for a heading, but the amount is still joined.
      is_inside_term = is_named and own == name and not words.ends_line(text[..mark.start])
      own = name
      if is_inside_term { continue }
    }

    if mark.role is :term(_) | :ignored | :other_name {
      var next_mark = i + 1
      while marks.get(next_mark)?.role == :own_name { next_mark += 1 }
      term = if mark.role is :term(term) { term } else { none }
      sites.push(Site { mark: i, term, own, gap_start, next_mark })
    }

    gap_start = mark.end
  }

  sites
}

// The slip as far as the mark that follows the phrase and its names.
fn Scene.stretch(self, site: Site) -> Str {
  from self

  @text[..@marks.get(site.next_mark)?.start else @text.size]
}

// An ignored phrase has the amount that a limit's would.
fn Scene.value_after(self, site: Site) -> Found? {
  (stretch, start) = (@stretch(site), @marks[site.next_mark - 1].end)
  if site.term is none and ends_title(stretch, start) { return none }

  found = try reading.find(site.term else :limit, stretch, start, site.own)
  if site.term == :reinstatements { counts.add_priced(stretch, found) } else { found }
}

// "Local Standard Time" and "Excess of Loss" end lines that have nothing to do with the next.
fn ends_title(text: Str, end: Size) -> Bool {
  after_spaces(text[end..]).starts_with("\n")
    and last_word(text[..end]).lower_ascii() is "time" | "loss"
}

// The limit in "USD 5m xs USD 10m". `after` is the attachment.
fn Scene.limit_before(self, site: Site, after: Found?, held: Found?) -> Found? {
  if site.term != :attachment or after?.reading == :absent { return none }

  found = try @gap(site, held).joined_amount()
  wording = @wording(site)
  is_excess =
    wording is "xs" | "excess of" | "in excess of" or (wording == "excess" and after is not none)
  if is_excess and @may_look_back(site) { found } else { none }
}

fn Scene.wording(self, site: Site) -> Text {
  mark = @marks[site.mark]
  folding.fold(@text[mark.start..mark.end]).text
}

// The text before the phrase, less the value that's `held` by the phrase before it.
fn Scene.gap(self, site: Site, held: Found?) -> Gap {
  text = @text[..@marks[site.mark].start]
  var gap = Gap { text, start: site.gap_start, heading_end: none, own: site.own }
  if @marks.get(site.mark - 1) is some(before) and before.role is :heading(_, _) {
    var rest = text[before.end..]
    _ = currencies.take_heading_currency(edit rest)
    gap.heading_end = text.size - rest.size
    if gap.start == before.end { gap.start = text.size - rest.size }
  }

  if held is some(found) and found.end > gap.start { gap.start = gap.with_rest(found).end }
  gap
}

// A label doesn't, and nor does a phrase that's said to be for another layer.
fn Scene.may_look_back(self, site: Site) -> Bool {
  stretch = @stretch(site)
  line = stretch[@marks[site.mark].end..]
  if @marks.get(site.next_mark)?.role == :other_name and not line.has('\n') { return false }

  names_end = @names_end(site)
  not stretch[@marks[site.mark].end..names_end].has(':')
    and not after_spaces(stretch[names_end..]).starts_with(":")
}

// Where the phrase ends, with any of the layer's names and years that follow it on its line.
fn Scene.names_end(self, site: Site) -> Size {
  last = @marks[site.next_mark - 1]
  line = @stretch(site)[last.end..].cut('\n').0
  rest = if last.role is :own_name { after_spaces(line).trim_prefix(")") } else { line }
  last.end + line.size - reading.after_names_and_years(rest, site.own).size
}
