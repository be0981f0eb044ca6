// Decides where a layer has a term of its own that wasn't read, which keeps a shared term out. The
// signs are a value straight before the phrase, or a label's colon or a hint after it. None matters
// in a slip that shares nothing, so there only labels are sure to be noted.
part of pairing

// Where the layer's own term stands.
pub type Unread =
  | at_phrase  // by its own phrase, as in "Up to 3 reinstatements" or "Limit: to be agreed"
  | before_xs  // as the limit in "5000000 xs 5m", where the only phrase is the attachment's

// The value that's straight before a phrase which doesn't look back to it.
fn Scene.unread_before(self, site: Site, held: Held?) -> Span? {
  term = try site.term
  if @is_inside(site, held?.found) or not @may_look_back(site) { return none }
  if term is :attachment and reading.starts_notice(@text[@names_end(site)..]) { return none }

  gap = @gap(site, held)
  lead = @before_in_the_aggregate(site, gap)?.0
  found = try (lead else gap).value_at_end(term, may_join: lead is not none)
  is_other = term is :reinstatements and gap.is_other_number(@text, found)
  if is_other or @begins_anew(site, found) { none } else { found }
}

// The same for the limit before a phrase such as "xs".
fn Scene.unread_limit(self, site: Site, after: Found?, held: Held?) -> Span? {
  if @all_starts.is_empty() { return none }  // For speed, since nothing is shared.
  if after?.reading == :notice or not @may_look_back(site) { return none }

  found = try @gap(site, held).value_at_end(:limit, may_join: true)
  if @begins_anew(site, found) { none } else { found }
}

// Whether a line that starts with a capital comes between a value and the phrase after it.
fn Scene.begins_anew(self, site: Site, value: Span) -> Bool {
  reading.begins_something_new(@text[value.end..@marks[site.mark].end])
}

// Notes the signs after each phrase that was left with no value. It goes from the last to the
// first, since a hint depends on whether the next phrase has one.
fn Scene.note_signs_after(self, edit pairs: List<Pair>) {
  var hinted: Size? = none
  for edit pair in reverse pairs {
    if pair.reading is not :absent or pair.is_value_first { continue }

    at = @sites.partition_point(site => site.mark < pair.mark)
    if not @is_label(@sites[at], pair.lost_amount) {
      if not @is_hinted(at, hinted == at + 1) { continue }
      hinted = at
    }

    pair.unread = :at_phrase
  }
}

// In "Limit: USD 15m in the aggregate", the colon may be anywhere before the amount.
fn Scene.is_label(self, site: Site, lost_amount: Size?) -> Bool {
  end = lost_amount else return @has_colon(site)
  @text[@marks[site.mark].end..end].has(':')
}
