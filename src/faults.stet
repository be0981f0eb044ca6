// Says what's a fault in a slip's layers, for the claims on `find_all`. None of this is ever run,
// and it's kept apart from the code that it checks.

part of findings

spec fn has_fault(assembly: Assembly, finding: Finding) -> Bool {
  if assembly.layers.is_empty() { return finding is :no_layers }

  match finding {
    :no_layers => false
    :stray(statement) => assembly.strays.has(statement) and statement.content is not :nothing
    :missing(layer, _) | :refused(layer, _) | :conflict(layer, _, _) =>
      layer < assembly.layers.size and has_term_fault(assembly.layers[layer], finding)
    :gap(_, _, _) | :overlap(_, _, _) | :above_unlimited(_, _) =>
      has_misfit(assembly.layers, finding)
  }
}

spec fn has_term_fault(layer: Layer, finding: Finding) -> Bool {
  match finding {
    :missing(_, term) => every each in layer.statements {
      each.term != term or each.content is :nothing
    }
    :refused(_, statement) =>
      layer.statements.has(statement) and statement.content is :refused(_, _)
    :conflict(_, first, other) => layer.statements.has(other)
      and other.content is :value(_)
      and other.content != first.content
      and layer.statements.first_where(
        each => each.term == other.term and each.content is :value(_)
      ) == first
    else => false
  }
}

spec fn is_about(finding: Finding, index: Int, term: Term) -> Bool {
  match finding {
    :missing(layer, missing) => layer == index and missing == term
    :refused(layer, statement) | :conflict(layer, _, statement) =>
      layer == index and statement.term == term
    else => false
  }
}

spec fn is_misfit(finding: Finding) -> Bool {
  finding is :gap(_, _, _) | :overlap(_, _, _) | :above_unlimited(_, _)
}

// SPEC.md's rule, in terms of what the layers give.
spec fn has_misfit(all: [Layer], finding: Finding) -> Bool {
  match finding {
    :gap(lower, upper, size) =>
      are_adjacent(all, lower, upper) and size > 0 and difference(all, lower, upper) == size
    :overlap(lower, upper, size) =>
      are_adjacent(all, lower, upper) and size > 0 and difference(all, lower, upper) == -size
    :above_unlimited(lower, upper) =>
      are_adjacent(all, lower, upper) and value(all, lower, :limit) == :unlimited
    else => false
  }
}

// The upper layer's attachment, less the lower layer's attachment plus its limit.
spec fn difference(all: [Layer], lower: Int, upper: Int) -> Int? {
  (try amount(all, upper, :attachment))
    - ((try amount(all, lower, :attachment)) + (try amount(all, lower, :limit)))
}

spec fn are_adjacent(all: [Layer], lower: Int, upper: Int) -> Bool {
  lies_below(all, lower, upper) and every other in 0..all.size {
    not (lies_below(all, lower, other) and lies_below(all, other, upper))
  }
}

// Layers go in order of attachment, and then in the slip's order.
spec fn lies_below(all: [Layer], lower: Int, upper: Int) -> Bool {
  amount(all, lower, :attachment) is some(low)
    and amount(all, upper, :attachment) is some(high)
    and (low < high or (low == high and lower < upper))
}

spec fn amount(all: [Layer], layer: Int, term: Term) -> Int? {
  if value(all, layer, term) is some(:money(units)) { units } else { none }
}

spec fn value(all: [Layer], layer: Int, term: Term) -> Value? {
  if 0 <= layer < all.size { all[layer].value_of(term) } else { none }
}

// A `level` stands for the minor unit of a loss that lies just above that amount.
spec fn pays_each_part_once(all: [Layer]) -> Bool {
  every level: Int {
    if is_in_tower(all, level) { is_paid_once(all, level) }
  }
}

spec fn is_in_tower(all: [Layer], level: Int) -> Bool {
  (any layer in 0..all.size { attaches_by(all, layer, level) })
    and any layer in 0..all.size { reaches_past(all, layer, level) }
}

spec fn is_paid_once(all: [Layer], level: Int) -> Bool {
  any payer in 0..all.size {
    every layer in 0..all.size {
      (attaches_by(all, layer, level) and reaches_past(all, layer, level)) == (layer == payer)
    }
  }
}

spec fn attaches_by(all: [Layer], layer: Int, level: Int) -> Bool {
  amount(all, layer, :attachment) is some(attachment) and attachment <= level
}

spec fn reaches_past(all: [Layer], layer: Int, level: Int) -> Bool {
  attachment = amount(all, layer, :attachment) else return false
  value(all, layer, :limit) == :unlimited
    or (amount(all, layer, :limit) is some(limit) and level < attachment + limit)
}

// A term that's left out of the stacking check is never left out silently.
pub proof fn a_term_with_no_value_is_flagged(assembly: Assembly, index: Size, term: Term) {
  require index < assembly.layers.size
  require assembly.layers[index].value_of(term) is none
  claim if find_all(assembly) returns found {
    any finding in found { is_about(finding, index, term) }
  }

  no_value_is_a_fault(assembly.layers[index], index)
}
