// Divides two amounts that would pass for one, as in "xs 250,000, 750,000 in the aggregate".
part of pairing

// Gives each site its seam, and then settles which of those divide two amounts.
fn Scene.divide_amounts(edit self) {
  for at in 1..@sites.size { @sites[at - 1].seam = @seam_after(@sites[at - 1]) }
  for at in reverse 1..@sites.size {
    seam = @sites[at - 1].seam else continue
    @sites[at - 1].is_divided = @start_of_wanted(at, :read, seam.first) == seam.next
  }
}

// The `first` amount is a phrase's if the slip is cut after it, and another starts at `next`.
type Seam { first: Held, next: Size }

fn Scene.seam_after(self, site: Site) -> Frozen<Seam>? {
  (stretch, start) = (@stretch(site), @marks[site.next_mark - 1].end)
  (end, next) = try figures.last_seam(stretch, start)
  found = try reading.find(site.term else :limit, stretch[..end], start, site.names)
  :money(figure, _, _) = found.reading else return none
  if found.end != end or figure.whole.size <= 3 or figure.whole.starts_with("0") { return none }
  Frozen.of(Seam { first: Held { term: site.term, found }, next })
}
