// Each pair is a layer's attachment and its limit.
fn tower_of(layers: [(Amount, Limit)]) -> Tower {
  var covers = List<Cover>()
  for layer, (attachment, limit) in layers { covers.push(Cover { layer, attachment, limit }) }
  stack(covers)
}

test "one minor unit is enough for a gap or an overlap" {
  expect tower_of([(500, :up_to(500)), (1000, :up_to(1))]).fits == [:clean]
  expect tower_of([(500, :up_to(500)), (1001, :up_to(1))]).fits == [:gap(1)]
  expect tower_of([(500, :up_to(500)), (999, :up_to(1))]).fits == [:overlap(1)]
}

test "fewer than two layers have nothing to check" {
  expect tower_of([]).fits.is_empty()
  expect tower_of([(5, :unknown)]).fits.is_empty()
}

test "layers go in order of attachment, and a tie keeps the slip's order" {
  tower = tower_of([(20, :up_to(5)), (10, :up_to(7)), (10, :up_to(3))])
  expect tower.covers.map(cover => cover.layer) == [1, 2, 0]
  expect tower.fits == [:overlap(7), :gap(7)]
}

test "only the lower layer's limit matters" {
  expect tower_of([(0, :up_to(5)), (5, :unknown), (9, :unlimited), (20, :unlimited)]).fits
    == [:clean, :unchecked, :above_unlimited]
}

test "the largest amounts don't overflow" {
  largest = Int.max_value()
  expect tower_of([(largest, :up_to(largest)), (largest, :up_to(1))]).fits == [:overlap(largest)]
  expect tower_of([(0, :up_to(0)), (largest, :up_to(1))]).fits == [:gap(largest)]
}
