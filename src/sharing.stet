// Gives the terms for all layers to each layer that doesn't have its own.

import ./layers { Assembly, Layer }
import ./phrases { Term }
import ./statements { Offer, Slip }

// A slip's layers, each with its own statements and then the shared ones that it takes.
pub fn layers_of(slip: Slip) -> Assembly {
  var assembly = layers.assemble(slip.items)
  for edit layer in assembly.layers {
    add_shared(edit layer, slip.shared.offers_to(layer.citation))
  }

  assembly
}

fn add_shared(edit layer: Layer, offers: [Offer]) {
  for offer in offers {
    if takes(layer, offer.term) { layer.statements.extend(offer.statements) }
  }
}

// A layer takes a shared term unless it has its own value for it, used or refused, or a label.
pub fn takes(layer: Layer, term: Term) -> Bool {
  layer.statements.all(own => own.term != term or (own.content is :nothing and not own.is_label))
}
