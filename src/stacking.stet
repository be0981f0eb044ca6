// The stacking check: puts layers in order, and says how each sits on the one below it.

import ./money { Amount }

pub type Limit = up_to(Amount) | unlimited | unknown

// The part of a loss that a layer pays. `layer` is its index among the slip's layers.
pub data Cover { layer: Size, attachment: Amount, limit: Limit }

// How a layer sits on the one below it.
pub type Fit =
  | clean
  | gap(Amount)
  | overlap(Amount)
  | above_unlimited  // The lower layer has no top, so the overlap has no size.
  | unchecked        // The lower layer's limit isn't known.

// The covers from the bottom up. `fits[i]` is how `covers[i + 1]` sits on `covers[i]`.
pub type Tower { pub readonly covers: List<Cover>, pub readonly fits: List<Fit> }
  claim @fits.size == max(@covers.size - 1, 0)
  claim every j in 0..@covers.size {
    every i in 0..j { is_below(@covers[i], @covers[j]) }
  }
  claim every i in 0..@fits.size { is_exact(@fits[i], @covers[i], @covers[i + 1]) }

// Layers that attach at the same amount keep the slip's order.
pub spec fn is_below(lower: Cover, upper: Cover) -> Bool {
  lower.attachment < upper.attachment
    or (lower.attachment == upper.attachment and lower.layer < upper.layer)
}

pub spec fn is_in_slip_order(covers: [Cover]) -> Bool {
  every j in 0..covers.size {
    every i in 0..j { covers[i].layer < covers[j].layer }
  }
}

// SPEC.md's rule. A claim's arithmetic is exact, so the sum can't overflow here.
spec fn is_exact(fit: Fit, lower: Cover, upper: Cover) -> Bool {
  match lower.limit {
    :unknown => fit is :unchecked
    :unlimited => fit is :above_unlimited
    :up_to(limit) => match fit {
      :clean => upper.attachment == lower.attachment + limit
      :gap(size) => size > 0 and upper.attachment == lower.attachment + limit + size
      :overlap(size) => size > 0 and upper.attachment == lower.attachment + limit - size
      :above_unlimited | :unchecked => false
    }
  }
}

fn fit(lower: Cover, upper: Cover) -> Fit {
  proved require lower.attachment <= upper.attachment
  claim is_exact(result, lower, upper)

  match lower.limit {
    :unknown => :unchecked
    :unlimited => :above_unlimited
    :up_to(limit) => {
      // The lower layer's top may be too large for an Int, but the room between the two never is.
      room = upper.attachment - lower.attachment
      if room > limit {
        :gap(room - limit)
      } else if room < limit {
        :overlap(limit - room)
      } else {
        :clean
      }
    }
  }
}

pub fn stack(covers: [Cover]) -> Tower {
  proved require is_in_slip_order(covers)
  claim is_permutation(result.covers, covers)

  ordered = covers.sorted_by(cover => cover.attachment)
  var fits = List<Fit>()
  for i in 1..ordered.size { fits.push(fit(ordered[i - 1], ordered[i])) }
  Tower { covers: ordered, fits }
}

// Whether the layer pays the minor unit of a loss that lies just above `level`.
pub spec fn pays(cover: Cover, level: Int) -> Bool {
  cover.attachment <= level and match cover.limit {
    :up_to(limit) => level < cover.attachment + limit
    :unlimited => true
    :unknown => false
  }
}

// In a clean tower, no part of a loss is paid twice.
pub proof fn nothing_is_paid_twice(tower: Tower, level: Int, lower: Int, upper: Int) {
  require every fit in tower.fits { fit is :clean }
  require 0 <= lower < upper < tower.covers.size
  claim not (pays(tower.covers[lower], level) and pays(tower.covers[upper], level))
}

// In a clean tower, no part of a loss is left unpaid between the lowest attachment and any other.
pub proof fn nothing_is_left_unpaid(tower: Tower, level: Int, upper: Int) {
  require every fit in tower.fits { fit is :clean }
  require 0 <= upper < tower.covers.size
  require tower.covers[0].attachment <= level < tower.covers[upper].attachment
  claim any cover in tower.covers { pays(cover, level) }

  if level < tower.covers[upper - 1].attachment { nothing_is_left_unpaid(tower, level, upper - 1) }
}
