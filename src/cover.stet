// Picks some of a chain's terms that together are exactly a metric's. One written term can offer
// several, as an alias for a sum does, so a first guess may have to be taken back.
import ./bag { Bag }

// `position` is the term's place in its chain.
pub data Offer { position: Size, terms: Bag }

// Returns the sorted positions of two or more offers that add up to `wanted`. It prefers small
// offers, and then early ones.
pub fn find(wanted: Bag, offers: [Offer]) -> List<Size>? {
  var usable = offers.filter(offer => wanted.has_all(offer.terms) and offer.terms != wanted)
  if not wanted.entries.all(entry => usable.any(offer => offer.terms.has(entry.formula))) {
    return none
  }

  // A name that an earlier run put in then ranks after the terms that it replaced, so it can't
  // change which terms are picked.
  usable.sort_by(offer => offer.terms.entries.sum(entry => entry.count))

  var attempt = Attempt { offers: usable }
  if attempt.complete(wanted) { attempt.chosen.map(offer => offer.position).sorted() } else { none }
}

type Attempt { offers: [Offer], chosen: List<Offer> = [], dead_ends: Set<Situation> = Set() }

// All that the rest of an attempt depends on. `spent` has the chosen offers that would still fit.
data Situation { missing: Bag, spent: List<Bag> }

// Some offer has to supply the first missing term, so only those that do are tried.
fn Attempt.complete(edit self, missing: Bag) -> Bool {
  needed = missing.entries.first() else return true
  spent = @chosen.map(offer => offer.terms).filter(terms => missing.has_all(terms))
  situation = Situation { missing, spent }
  if @dead_ends.has(situation) { return false }

  offers = @offers
  for offer in offers {
    fits = offer.terms.has(needed.formula) and missing.has_all(offer.terms)
    if not fits or @chosen.has(offer) { continue }

    @chosen.push(offer)
    if @complete(missing.without(offer.terms)) { return true }
    _ = @chosen.pop()
  }

  @dead_ends.add(situation)
  false
}
