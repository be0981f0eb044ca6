// Gives the terms for all layers to each layer that doesn't have its own.

import ./layers { Assembly, Layer }
import ./phrases { Term }
import ./statements { Offer, Slip, Statement }

// A slip's layers, each with its own statements and then the shared ones that it takes.
pub fn layers_of(slip: Slip) -> Assembly {
  spec own = layers.assemble(slip.items)
  claim result.strays == own.strays and result.layers.size == own.layers.size
  claim every i in 0..own.layers.size { keeps_own(own.layers[i], result.layers[i]) }

  Assembly { layers: unshared, strays } = layers.assemble(slip.items)
  var all = List<Layer>()
  for layer in take unshared {
    offers = slip.shared.offers_to(layer.citation)
    all.push(with_shared(layer, offers))
  }

  Assembly { layers: all, strays }
}

// Sharing loses none of a layer's own statements, so it hides no refusal. If any of them has an
// amount for a term, even one that isn't read, or is a label, the term has the value that it had,
// or still has none.
spec fn keeps_own(own: Layer, layer: Layer) -> Bool {
  layer.name == own.name and every each in own.statements {
    layer.statements.has(each)
      and ((each.content is :nothing and each.unread is none)
        or layer.value_of(each.term) == own.value_of(each.term))
  }
}

fn with_shared(take layer: Layer, offers: [Offer]) -> Layer {
  claim keeps_own(old layer, result)

  taken = taken_by(layer, offers)
  layer.statements.append(taken)
  layer
}

fn taken_by(layer: Layer, offers: [Offer]) -> List<Statement> {
  claim every each: Statement {
    result.has(each)
      == (takes(layer, each.term) and any offer in offers { offer.statements.has(each) })
  }

  var taken = List<Statement>()
  for offer in offers {
    if takes(layer, offer.term) { taken.extend(offer.statements) }
  }

  taken
}

// A layer takes a shared term unless it has its own value for it, used or refused, or its own
// term that wasn't read.
pub fn takes(layer: Layer, term: Term) -> Bool {
  layer.statements.all(own => own.term != term or (own.content is :nothing and own.unread is none))
}
