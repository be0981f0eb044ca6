// Tells what "xs" and "Excess" mean where they stand. At a line's end above an amount, "Excess" is
// the first of these that fits:
// - a title's last word, which takes nothing, as "Property Excess" is above "10m xs 10m"
// - like "xs", if no later phrase wants the amount, as "10m excess" is above "5m"
// - like "retention", as "7m excess" is above "5m limit"
part of pairing

const excess_wordings: List<Text> = ["xs", "excess of", "in excess of"]

fn Scene.is_worded_as_xs(self, site: Site) -> Bool {
  site.term == :attachment and excess_wordings.has(@wording(site))
}

// Whether the phrase has a limit before it and an attachment after it, if it has either.
fn Scene.is_like_xs(self, at: Size, after: Found?) -> Bool {
  site = @sites[at]
  if site.term != :attachment { return false }

  wording = @wording(site)
  excess_wordings.has(wording)
    or (wording == "excess" and after is not none and not @is_wanted_next(at, after))
}

// Whether the phrase is a title's last word, so that the amount `after` it isn't its own.
fn Scene.is_title_excess(self, at: Size, after: Found?, held: Held?) -> Bool {
  site = @sites[at]
  found = after else return false
  if site.term != :attachment or @is_on_line(site, after) or at + 1 == @sites.size { return false }
  if @wording(site) != "excess" or @follows_amount(site, held) { return false }

  (@has_title_words(site) and @has_xs_on_line(at, found))
    or (not @has_colon(site) and @start_of_wanted(at + 1, :read) == found.start)
}

// As in "USD 10m excess" or "Limit USD 10m excess".
fn Scene.follows_amount(self, site: Site, held: Held?) -> Bool {
  gap = @gap(site, held)
  (gap.follows_term and gap.joins(gap.start, false)) or gap.joined_amount() is not none
}

// The phrase has a capital, and isn't the first thing on its line.
fn Scene.has_title_words(self, site: Site) -> Bool {
  start = @marks[site.mark].start
  lead = words.last_line(@text[..start])
  @text[start] is 'A'..='Z' and not after_spaces(markers.after_marker(lead) else lead).is_empty()
}

// Whether a phrase such as "xs" follows the value on its line, in the same layer and outside a
// notice clause.
fn Scene.has_xs_on_line(self, at: Size, value: Found) -> Bool {
  line_end = value.end + @text[value.end..].find_or_end('\n')
  for next in at + 1..@sites.size {
    site = @sites[next]
    if site.mark != @sites[next - 1].next_mark or @marks[site.mark].start > line_end { break }

    after = @value_after(site)
    if @is_like_xs(next, after) and after?.reading != :notice { return true }
  }

  false
}
