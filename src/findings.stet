// Works out what's wrong with a slip's layers.

part faults, proofs/findings

import ./layers { Assembly, Layer }
import ./money { Amount }
import ./phrases { Term }
import ./stacking { Cover, Limit, Tower }
import ./statements { Statement, Value }

// `layer`, `lower` and `upper` are indexes among the slip's layers.
pub type Finding =
  | no_layers
  | stray(Statement)
  | missing(layer: Size, term: Term)
  | refused(layer: Size, statement: Statement)
  | conflict(layer: Size, first: Statement, other: Statement)
  | gap(lower: Size, upper: Size, size: Amount)
  | overlap(lower: Size, upper: Size, size: Amount)
  | above_unlimited(lower: Size, upper: Size)

// Returns the findings about terms, in the order of the layers, and then those about the tower,
// from the bottom up.
pub fn find_all(assembly: Assembly) -> List<Finding> {
  // Every fault is reported, and nothing else is.
  claim every finding: Finding { result.has(finding) == has_fault(assembly, finding) }

  // No gap or overlap is reported twice.
  claim every finding: Finding {
    if is_misfit(finding) { result.count_of(finding) <= 1 }
  }

  // If there are no findings, every part of a loss within the tower falls in exactly one layer.
  claim if result.is_empty() { pays_each_part_once(assembly.layers) }

  if assembly.layers.is_empty() { return [:no_layers] }

  in_layers = layer_findings(assembly.layers)
  prove if in_layers.is_empty() { gives_every_limit(assembly.layers) } by {
    prove every index, layer in assembly.layers { layer.value_of(:limit) is not none } by {
      no_value_is_a_fault(layer, index)
    }
  }

  stray_findings(assembly.strays) + in_layers + tower_findings(assembly.layers)
}

fn stray_findings(strays: [Statement]) -> List<Finding> {
  claim every finding: Finding {
    result.has(finding)
      == (finding is :stray(stray) and strays.has(stray) and stray.content is not :nothing)
  }

  var found = List<Finding>()
  for stray in strays {
    if stray.content is not :nothing { found.push(:stray(stray)) }
  }

  found
}

fn layer_findings(all: [Layer]) -> List<Finding> {
  claim every finding: Finding { result.has(finding) == is_fault_in(all, all.size, finding) }

  var found = List<Finding>()
  for index, layer in all {
    for done, term in Term.all {
      invariant every finding: Finding {
        found.has(finding)
          == (is_fault_in(all, index, finding)
            or (has_term_fault(layer, finding)
              and any each in Term.all[..done] { is_about(finding, index, each) }))
      }

      found.append(term_findings(layer, index, term))
    }
  }

  found
}

fn term_findings(layer: Layer, index: Size, term: Term) -> List<Finding> {
  claim every finding: Finding {
    result.has(finding) == (is_about(finding, index, term) and has_term_fault(layer, finding))
  }

  given = layer.statements.filter(each => each.term == term and each.content is not :nothing)
  if given.is_empty() { return [:missing(index, term)] }

  first_usable = given.first_where(each => each.content is :value(_))
  var found = List<Finding>()
  for at, statement in given {
    invariant every finding: Finding {
      found.has(finding)
        == (is_about(finding, index, term)
          and has_term_fault(layer, finding)
          and finding is :refused(_, cited) | :conflict(_, _, cited)
          and given[..at].has(cited))
    }

    if statement.content is :refused(_, _) {
      found.push(:refused(index, statement))
    } else if first_usable is some(first) and first.content != statement.content {
      found.push(:conflict(index, first, statement))
    }
  }

  found
}

fn tower_findings(all: [Layer]) -> List<Finding> {
  claim every finding: Finding {
    result.count_of(finding) == if has_misfit(all, finding) { 1 } else { 0 }
  }

  claim if result.is_empty() and gives_every_limit(all) { pays_each_part_once(all) }

  tower = stacking.stack(covers(all))
  found = misfits(tower)
  prove every finding: Finding {
    found.count_of(finding) == if has_misfit(all, finding) { 1 } else { 0 }
  } by {
    reported_once(all, tower, finding)
  }

  prove if found.is_empty() and gives_every_limit(all) { pays_each_part_once(all) } by {
    prove every i in 0..tower.fits.size { misfit_at(tower, i) is none }
    prove every i in 0..tower.fits.size { tower.fits[i] is :clean } by {
      prove is_cover_of(tower.covers[i], all)
    }

    prove every level: Int {
      if is_in_tower(all, level) { is_paid_once(all, level) }
    } by {
      clean_tower_pays_once(all, tower, level)
    }
  }

  found
}

// A layer with no usable attachment has no place in the tower.
fn covers(all: [Layer]) -> List<Cover> {
  claim stacking.is_in_slip_order(result)
  claim are_covers_of(result, all)

  var placed = List<Cover>()
  for index, layer in all {
    given = layer.value_of(:attachment) else continue
    :money(attachment) = given else panic("an attachment is only ever read as money")
    placed.push(Cover { layer: index, attachment, limit: limit_of(layer.value_of(:limit)) })
  }

  placed
}

fn limit_of(given: Value?) -> Limit {
  known = given else return :unknown
  match known {
    :money(amount) => :up_to(amount)
    :unlimited => :unlimited
    :count(_) => panic("only reinstatements are read as a count")
  }
}

// What's to be said of how `tower.covers[i + 1]` sits on `tower.covers[i]`.
spec fn misfit_at(tower: Tower, i: Int) -> Finding? {
  if not (0 <= i < tower.fits.size and i + 1 < tower.covers.size) { return none }

  (lower, upper) = (tower.covers[i].layer, tower.covers[i + 1].layer)
  match tower.fits[i] {
    :gap(size) => :gap(lower, upper, size)
    :overlap(size) => :overlap(lower, upper, size)
    :above_unlimited => :above_unlimited(lower, upper)
    :clean | :unchecked => none
  }
}

fn misfits(tower: Tower) -> List<Finding> {
  // Each misfit is reported once, from the bottom up, and nothing else is.
  claim result == range_list(0, tower.fits.size).filter_map(i => misfit_at(tower, i))

  var found = List<Finding>()
  for i, fit in tower.fits {
    (lower, upper) = (tower.covers[i].layer, tower.covers[i + 1].layer)
    match fit {
      :gap(size) => found.push(:gap(lower, upper, size))
      :overlap(size) => found.push(:overlap(lower, upper, size))
      :above_unlimited => found.push(:above_unlimited(lower, upper))
      :clean => {}
      :unchecked => {}  // The lower layer's limit has a finding of its own.
    }
  }

  found
}
