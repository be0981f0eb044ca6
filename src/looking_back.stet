// Finds the value that a phrase would take from before it.
part of pairing

const aggregate_wordings: List<Text> = ["aggregate", "annual aggregate"]

// A label doesn't, and nor does a phrase that's said to be for another layer.
fn Scene.may_look_back(self, site: Site) -> Bool {
  if @text.get(@marks[site.mark].end) == ':' { return false }  // This is only for speed.

  stretch = @stretch(site)
  line = stretch[@marks[site.mark].end..]
  if @marks.get(site.next_mark)?.role == :other_name and not line.has('\n') { return false }

  names_end = @names_end(site)
  not stretch[@marks[site.mark].end..names_end].has(':')
    and not after_spaces(stretch[names_end..]).starts_with(":")
}

// Returns the limit, and whether it's the aggregate too.
fn Scene.limit_before(self, site: Site, after: Found?, held: Held?) -> (Found, Bool)? {
  if after?.reading == :notice or not @may_look_back(site) { return none }

  gap = @gap(site, held)
  if held is some(earlier)
      and earlier.spare is some(spare)
      and gap.joins(spare.phrase_end, spare.may_wrap) {
    return (earlier.found, true)
  }

  (try gap.joined_amount(), false)
}

// A value before its phrase. It `is_held` if an earlier phrase has it already. Unless it
// `begins_term`, it counts only straight after another pair.
type Before {
  found: Found,
  begins_term: Bool = true,
  begins_line: Bool = false,
  has_and: Bool = false,
  is_held: Bool = false,
}

// The values of a run such as "$5m limit $10m retention", whose `first` is for the site at `at`.
// There's one for each phrase, or none for a phrase that's repeated in a list of counts.
fn Scene.run_from(self, at: Size, first: Before) -> List<Before?> {
  var run: List<Before?> = [first], found = first.found
  while @sites.get(at + run.size) is some(site) {
    if @is_inside(site, found) {
      run.push(none)
      continue
    }

    previous = @sites[at + run.size - 1]
    if previous.seam is not none { break }  // The next value starts with this phrase's.

    end = max(@names_end(previous), found.end)
    before = @value_before(site, Held { term: previous.term, found }) else break
    is_next = end <= before.found.start
      and (reading.is_only_punctuation(@text[end..before.found.start])
        or (before.begins_term and @would_take(previous, before.found)))
    if not is_next or @is_like_xs(at + run.size, @value_after(site)) { break }
    found = before.found
    run.push(before)
  }

  run
}

// If the last phrase of a run has a value after it on its line, none of them looks back. But in
// "$15m aggregate - $5m xs $5m", that value is the next term's.
fn Scene.looks_back(self, at: Size, run: [Before?]) -> Bool {
  next_at = at + run.size
  last = @sites[next_at - 1]
  after = @value_after(last) else return true
  if not @is_on_line(last, after) { return true }

  next = @sites.get(next_at) else return false
  held = Held { term: last.term, found: (run[run.size - 1] else return false).found }
  next_after = @value_after(next)
  @is_like_xs(next_at, next_after)
    and @limit_before(next, next_after, held)?.0.start == after.start
    and @gap(next, held).follows_stop(after.start)
}

// Whether the search for a value after the phrase comes to this one on its line, as it does in "$5m
// limit each loss - $10m retention".
fn Scene.would_take(self, site: Site, found: Found) -> Bool {
  @is_on_line(site, found) and @value_after(site)?.start == found.start
}

fn Scene.value_before(self, site: Site, held: Held?) -> Before? {
  if not @may_look_back(site) { return none }

  gap = @gap(site, held)
  if @before_in_the_aggregate(site, gap) is some((lead, has_and)) {
    return @aggregate_before(site, lead, has_and, held)
  }

  found = try if site.term == :reinstatements {
    gap.straight_count(@lists(site))
  } else {
    gap.straight_amount(site.term else :limit)
  }

  Before { found, begins_term: gap.begins_term(found) }
}

fn Scene.before_in_the_aggregate(self, site: Site, gap: Gap) -> (Gap, Bool)? {
  from gap

  if site.term != :aggregate { return none }
  lead = try gap.before_in_the()
  if aggregate_wordings.has(@wording(site)) { lead } else { none }
}

// `gap` ends before "in the aggregate", and before any "and".
fn Scene.aggregate_before(self, site: Site, gap: Gap, has_and: Bool, held: Held?) -> Before? {
  if gap.joined_amount() is some(found) {
    return Before { found, begins_line: gap.begins_line(found.start), has_and }
  }

  // The gap starts at the end of the amount that's held.
  found = (try held).found
  begins_line = gap.begins_line(found.start)
  is_joined = found.start >= site.gap_start and gap.joins(gap.start, begins_line)
  if not is_joined or not preceding.is_marked(@text, found) { return none }
  Before { found, begins_line, has_and, is_held: true }
}

// Which of the values before a phrase count as wanted by it.
type Wanted =
  | outright     // one that the phrase takes by itself, whatever the phrases after it do
  | read         // one that it takes with its run, even in the middle of a sentence
  | read_or_not  // that, or else one that stands straight before it and isn't read

// Where the value starts that the phrase at `at` would take from before it. The phrase before it
// asks this, to know whether the value is free.
fn Scene.start_of_wanted(self, at: Size, wanted: Wanted, held: Held? = none) -> Size? {
  site = try @sites.get(at)
  after = @value_after(site)

  // Whether "excess" is like "xs" depends on the phrase after it.
  is_xs = if wanted is :outright { @is_worded_as_xs(site) } else { @is_like_xs(at, after) }
  if is_xs {
    if @limit_before(site, after, held) is some((limit, _)) { return limit.start }
    return if wanted is :read_or_not { @unread_limit(site, after, held)?.start } else { none }
  }

  if wanted is :outright {
    if @is_on_line(site, after) { return none }
    before = try @value_before(site, held)
    return if before.begins_term { before.found.start } else { none }
  }

  if @value_before(site, held) is some(first) and @looks_back(at, @run_from(at, first)) {
    return first.found.start
  }

  if wanted is :read or @is_on_line(site, after) { return none }
  @unread_before(Site { ..site, term: site.term else :limit }, held)?.start
}

// Whether the value after a phrase is on a later line, and the next phrase looks back to it.
fn Scene.is_wanted_next(self, at: Size, after: Found?) -> Bool {
  found = after else return false
  if @sites[at].is_divided or @is_on_line(@sites[at], after) { return false }
  @start_of_wanted(at + 1, :outright) == found.start
}
