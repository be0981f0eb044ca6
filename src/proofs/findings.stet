// Joins what's proved of a tower to the layers that it was made from.

part of findings

// Each cover has its layer's amounts, and each layer that has an attachment has a cover.
spec fn are_covers_of(placed: [Cover], all: [Layer]) -> Bool {
  (every cover in placed { is_cover_of(cover, all) }) and every layer in 0..all.size {
    if value(all, layer, :attachment) is not none {
      any cover in placed { cover.layer == layer }
    }
  }
}

spec fn is_cover_of(cover: Cover, all: [Layer]) -> Bool {
  amount(all, cover.layer, :attachment) == cover.attachment and match cover.limit {
    :up_to(limit) => amount(all, cover.layer, :limit) == limit
    :unlimited => value(all, cover.layer, :limit) == :unlimited
    :unknown => value(all, cover.layer, :limit) is none
  }
}

proof fn neighbors_are_adjacent(all: [Layer], tower: Tower, i: Int, j: Int) {
  require are_covers_of(tower.covers, all)
  require 0 <= i < tower.covers.size and 0 <= j < tower.covers.size
  claim are_adjacent(all, tower.covers[i].layer, tower.covers[j].layer) == (j == i + 1)
}

proof fn reported_misfit_is_real(all: [Layer], tower: Tower, finding: Finding, i: Int) {
  require are_covers_of(tower.covers, all)
  require misfit_at(tower, i) == finding
  claim has_misfit(all, finding)

  neighbors_are_adjacent(all, tower, i, i + 1)
}

proof fn real_misfit_is_reported(all: [Layer], tower: Tower, finding: Finding) {
  require are_covers_of(tower.covers, all)
  require has_misfit(all, finding)
  claim any i in 0..tower.fits.size { misfit_at(tower, i) == finding }

  if finding is :gap(lower, upper, _) | :overlap(lower, upper, _) | :above_unlimited(lower, upper) {
    if tower.covers.find_where(cover => cover.layer == lower) is some(i)
        and tower.covers.find_where(cover => cover.layer == upper) is some(j) {
      neighbors_are_adjacent(all, tower, i, j)
      prove is_cover_of(tower.covers[i], all) and is_cover_of(tower.covers[i + 1], all)
    }
  }
}

proof fn no_misfit_repeats(all: [Layer], tower: Tower, finding: Finding, fits: Int) {
  require are_covers_of(tower.covers, all)
  require 0 <= fits <= tower.fits.size
  claim range_list(0, fits).filter_map(i => misfit_at(tower, i)).count_of(finding)
    == if (any i in 0..fits { misfit_at(tower, i) == finding }) { 1 } else { 0 }

  if fits > 0 {
    no_misfit_repeats(all, tower, finding, fits - 1)
    prove every i in 0..fits - 1 { tower.covers[i].layer != tower.covers[fits - 1].layer }
  }
}

proof fn reported_once(all: [Layer], tower: Tower, finding: Finding) {
  require are_covers_of(tower.covers, all)
  claim range_list(0, tower.fits.size).filter_map(i => misfit_at(tower, i)).count_of(finding)
    == if has_misfit(all, finding) { 1 } else { 0 }

  no_misfit_repeats(all, tower, finding, tower.fits.size)
  if has_misfit(all, finding) { real_misfit_is_reported(all, tower, finding) }
  prove every i in 0..tower.fits.size {
    if misfit_at(tower, i) == finding { has_misfit(all, finding) }
  } by {
    reported_misfit_is_real(all, tower, finding, i)
  }
}

// Whether the finding is a fault in a term of one of the first `count` layers.
spec fn is_fault_in(all: [Layer], count: Int, finding: Finding) -> Bool {
  finding is :missing(layer, _) | :refused(layer, _) | :conflict(layer, _, _)
    and layer < min(count, all.size)
    and has_term_fault(all[layer], finding)
}

// One finding that's due to a term which has no value.
spec fn fault_of(layer: Layer, index: Size, term: Term) -> Finding {
  if layer.statements.first_where(each => each.term == term and each.content is :refused(_, _))
      is some(refused) {
    return :refused(index, refused)
  }

  first = layer.statements.first_where(each => each.term == term and each.content is :value(_))
    else return :missing(index, term)
  other = layer.statements.first_where(
    each => each.term == term and each.content is :value(_) and each.content != first.content
  )
  :conflict(index, first, other else first)
}

proof fn no_value_is_a_fault(layer: Layer, index: Size) {
  claim every term: Term {
    if layer.value_of(term) is none {
      is_about(fault_of(layer, index, term), index, term)
        and has_term_fault(layer, fault_of(layer, index, term))
    }
  }
}

spec fn gives_every_limit(all: [Layer]) -> Bool {
  every layer in 0..all.size { value(all, layer, :limit) is not none }
}

proof fn clean_tower_has_a_payer(all: [Layer], tower: Tower, level: Int) {
  require are_covers_of(tower.covers, all)
  require every fit in tower.fits { fit is :clean }
  require is_in_tower(all, level)
  claim any cover in tower.covers { stacking.pays(cover, level) }

  prove any cover in tower.covers { attaches_by(all, cover.layer, level) }

  if tower.covers.find_where(cover => reaches_past(all, cover.layer, level)) is some(upper) {
    if level < tower.covers[upper].attachment {
      stacking.nothing_is_left_unpaid(tower, level, upper)
    }
  }
}

proof fn clean_tower_pays_once(all: [Layer], tower: Tower, level: Int) {
  require are_covers_of(tower.covers, all)
  require every fit in tower.fits { fit is :clean }
  require is_in_tower(all, level)
  claim is_paid_once(all, level)

  clean_tower_has_a_payer(all, tower, level)
  prove every cover in tower.covers {
    stacking.pays(cover, level)
      == (attaches_by(all, cover.layer, level) and reaches_past(all, cover.layer, level))
  }

  if tower.covers.find_where(cover => stacking.pays(cover, level)) is some(first) {
    prove every upper in first + 1..tower.covers.size {
      not stacking.pays(tower.covers[upper], level)
    } by {
      stacking.nothing_is_paid_twice(tower, level, first, upper)
    }

    payer = tower.covers[first].layer
    prove 0 <= payer < all.size
  }
}
