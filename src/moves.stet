// Chooses what each phrase does about the values on either side of it.
part of pairing

type Move =
  | stay_in_list                              // It's part of an earlier phrase's list of counts.
  | end_title                                 // It takes nothing, as in "Property Excess".
  | look_both_ways(after: Found?)             // as in "5m xs 10m"
  | look_back(first: Before)                  // as in "5m limit", which may begin a run
  | look_ahead(after: Found?, unread: Span?)  // as in "Limit: 5m"

// The first case that fits decides, and each says why it comes before the rest.
fn Scene.move_at(self, at: Size, held: Held?) -> Move {
  site = @sites[at]

  // The rest read the gap between the value that's held and the phrase, and here there's none.
  if @is_inside(site, held?.found) { return @move_in_list(at, held) }

  // Any of the rest would give a title the amount on the line below.
  after = @value_after(site)
  if @is_title_excess(at, after, held) { return :end_title }

  // This is only for speed, since the rest would find nothing before the phrase.
  if @is_plainly_alone(site, held) { return :look_ahead(after, none) }

  // The amount before "xs" is the limit. By looking back, the phrase would make it the attachment.
  if @is_like_xs(at, after) { return :look_both_ways(after) }

  // A value that begins a term comes before one after the phrase, which may be the next line's.
  if @value_before(site, held) is some(first) and first.begins_term {
    if not first.is_held or held?.term == :limit { return :look_back(first) }

    // As in "xs 5m in the aggregate", where the amount stays the attachment.
    return @move_ahead(at, if @is_wanted_next(at, after) { none } else { after }, held)
  }

  @move_ahead(at, after, held)
}

// The phrase that ends a list may still have a count after it.
fn Scene.move_in_list(self, at: Size, held: Held?) -> Move {
  if @is_passed(@sites[at], held) { return :stay_in_list }

  after = @value_after(@sites[at]) else return :stay_in_list
  if @is_wanted_next(at, after) { :stay_in_list } else { :look_ahead(after, none) }
}

// A phrase with an unread value before it leaves the next line's value to one that wants it.
fn Scene.move_ahead(self, at: Size, take after: Found?, held: Held?) -> Move {
  site = @sites[at]

  // For speed, an unread value is looked for only where it can matter.
  may_matter = not @all_starts.is_empty() or (after is not none and not @is_on_line(site, after))
  unread = if may_matter { @unread_before(site, held) } else { none }
  if unread is not none and @is_wanted_next(at, after) { return :look_ahead(none, unread) }
  :look_ahead(after, unread)
}

// The phrase is a label, or has no word or number between it and the value or the mark before it.
fn Scene.is_plainly_alone(self, site: Site, held: Held?) -> Bool {
  mark = @marks[site.mark]
  if @text.get(mark.end) == ':' { return true }
  if held?.spare is not none { return false }

  start = max(site.gap_start, held?.found.end else 0)
  @text[start..mark.start].bytes.all(byte => not (byte.is_letter() or byte.is_digit()))
}

// Whether an earlier phrase's list of counts runs over this phrase.
fn Scene.is_inside(self, site: Site, earlier: Found?) -> Bool {
  earlier is some(found) and @marks[site.mark].start < found.end
}

// Whether such a list goes on after the phrase too, so that what follows is part of it.
fn Scene.is_passed(self, site: Site, held: Held?) -> Bool {
  held is some(earlier) and @is_inside(site, earlier.found) and @names_end(site) < earlier.found.end
}
