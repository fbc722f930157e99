// The rocks and the rarer choices that the stages offer, which are those that would affect a hole.
import ../rules/lab { Limit, Reported }
import ../rules/pipeline { Element }
import ../rules/settings { Settings }
import ./hole { Hole }

// `limits` has each element with a result such as BDL, and the limits that it takes in those holes.
pub data Offer {
  codes: Set<Text> = Set(),
  has_negatives: Bool = false,
  has_zeros: Bool = false,
  limits: Map<Text, Set<Limit?>> = Map(),
}

fn reports(element: Element, is_wanted: fn(Reported) -> Bool) -> Bool {
  element.assays.any(assay => is_wanted(assay.reported))
}

pub fn for_hole(drilled: Hole, settings: Settings) -> Offer {
  var offer = Offer { codes: Set.of(drilled.units.map(unit => unit.code)) }
  for element in drilled.elements {
    if reports(element, reported => reported is :negative(_)) { offer.has_negatives = true }
    if reports(element, reported => reported == :number(0)) { offer.has_zeros = true }
    if reports(element, reported => reported == :below(none)) {
      offer.limits[element.name] = Set.of([pipeline.usual_limit(element, settings)])
    }
  }

  offer
}

pub fn joined(offers: [Offer]) -> Offer {
  var all = Offer {}
  for offer in offers {
    all.codes.add_all(offer.codes)
    if offer.has_negatives { all.has_negatives = true }
    if offer.has_zeros { all.has_zeros = true }
    for name, limits in offer.limits { all.limits.get_or_insert(name, Set()).add_all(limits) }
  }

  all
}
