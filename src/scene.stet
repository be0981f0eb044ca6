// A slip's phrases that can have a value, and what stands around each.
part of pairing

// A phrase that can have a value. `term` is none if it's to be ignored.
type Site {
  mark: Size,
  term: Term?,
  names: Names,
  gap_start: Size,  // the end of the mark before it
  next_mark: Size,  // the next mark that isn't the layer's own name
  seam: Frozen<Seam>? = none,
  is_divided: Bool = false,  // Its value ends at the seam.
}

type Scene {
  text: Str,
  marks: [Mark],
  all_starts: [Size],
  layer_phrases: [(Size, Size)],
  has_headings: Bool,
  sites: List<Site>,
  count_phrases: List<counts.Phrase> = [],
}

fn Scene.new(text: Str, marking: Marking) -> Scene {
  marks = marking.marks[..]
  var scene = Scene {
    text,
    marks,
    all_starts: marking.all_starts,
    layer_phrases: marking.layer_phrases,
    has_headings: marks.any(mark => mark.role is :heading(_, _)),
    sites: sites_among(text, marking),
  }

  scene.count_phrases = scene.sites.filter_map(site => {
    if site.term != :reinstatements or not scene.may_look_back(site) { return none }
    (start, end) = (marks[site.mark].start, scene.names_end(site))
    counts.Phrase { start, end, next_mark: scene.stretch(site).size }
  })

  scene.divide_amounts()
  scene
}

fn Scene.lists(self, site: Site) -> counts.Lists {
  counts.Lists {
    slip: @text,
    phrases: @count_phrases,
    all_starts: @all_starts,
    names: site.names,
    has_headings: @has_headings,
  }
}

fn sites_among(text: Str, marking: Marking) -> List<Site> {
  marks = marking.marks[..]
  var sites = List<Site>(), own: read OwnName? = none, gap_start: Size = 0
  for i, mark in marks {
    if mark.role is :heading(is_named, name) {
      // In "$5,000 (Layer 1) xs", the name passes for a heading, but the amount is still joined.
      is_inside_term = is_named and own == name and not words.ends_line(text[..mark.start])
      own = name
      if is_inside_term { continue }
    }

    if mark.role is :all_heading { own = none }
    if mark.role is :term(_) | :ignored | :other_name {
      var next_mark = i + 1
      while marks.get(next_mark)?.role == :own_name { next_mark += 1 }
      term = if mark.role is :term(term) { term } else { none }
      sites.push(Site {
        mark: i,
        term,
        names: Names { own, for_all: marking.for_all },
        gap_start,
        next_mark,
      })
    }

    gap_start = mark.end
  }

  sites
}

// The slip as far as the mark that follows the phrase and its names.
fn Scene.stretch(self, site: Site) -> Str {
  from self

  @text[..@marks.get(site.next_mark)?.start else @text.size]
}

// An ignored phrase has the amount that a limit's would.
fn Scene.value_after(self, site: Site) -> Found? {
  (stretch, start) = (@stretch(site), @marks[site.next_mark - 1].end)
  if @marks[site.mark].closes_line(@text) { return none }
  if site.is_divided { return site.seam?.first.found }

  found = try reading.find(site.term else :limit, stretch, start, site.names)
  if site.term == :reinstatements {
    @lists(site).add_up(found, stretch.size, phrase_start: @marks[site.mark].start)
  } else {
    found
  }
}

fn Scene.is_on_line(self, site: Site, after: Found?) -> Bool {
  after is some(found) and not @text[@marks[site.mark].end..found.start].has('\n')
}

// Whether a phrase for all layers is among the phrase's names, or between it and its value's end.
fn Scene.says_all(self, site: Site, value: Span?) -> Bool {
  (start, end) = (@marks[site.mark].start, @marks[site.next_mark - 1].end)
  @has_all_between(min(start, value?.start else start), max(end, value?.end else end))
}

fn Scene.has_all_between(self, start: Size, end: Size) -> Bool {
  marking.has_between(@all_starts, start, end)
}

fn Scene.wording(self, site: Site) -> Text {
  mark = @marks[site.mark]
  folding.fold(@text[mark.start..mark.end]).text
}

// The text before the phrase, less the value that's `held` by the phrase before it.
fn Scene.gap(self, site: Site, held: Held?) -> Gap {
  text = @text[..@marks[site.mark].start]
  var gap = Gap { text, start: site.gap_start, heading_end: none, names: site.names }
  if @marks.get(site.mark - 1) is some(before) and before.role is :heading(_, _) {
    var rest = text[before.end..]
    _ = denomination.take_heading_currency(edit rest)
    gap.heading_end = text.size - rest.size
    if gap.start == before.end { gap.start = text.size - rest.size }
  }

  if @marks.get(site.mark - 1)?.role == :all_heading { gap.heading_end = gap.start }
  if held is some(earlier) { gap.pass_value(earlier.found, earlier.term is not none) }
  gap
}

// As in "Limit: to be agreed" or "Limit for Layer 1 each loss: to be agreed".
fn Scene.has_colon(self, site: Site) -> Bool {
  names_end = @names_end(site)
  @text[@marks[site.mark].end..names_end].has(':')
    or reading.reaches_colon(@stretch(site)[names_end..].cut('\n').0)
}

// Where the phrase ends, with any of the layer's names and years that follow it on its line.
fn Scene.names_end(self, site: Site) -> Size {
  last = @marks[site.next_mark - 1]
  line = @stretch(site)[last.end..].cut('\n').0
  rest = if last.role is :own_name { after_spaces(line).trim_prefix(")") } else { line }
  last.end + line.size - reading.after_names_and_years(rest, site.names).size
}
