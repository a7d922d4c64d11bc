// Picks some of a chain's terms that together are exactly a metric's. One written term can offer
// several, as an alias for a sum does, so a first guess may have to be taken back.
import ./algebra
import ./bag { Bag }
import ./pool { Formula, Pool }
import ./syntax { Chain }

// Some terms of a chain. A product's minus sign is kept apart, since two of them cancel.
pub data Part { terms: Bag, is_negative: Bool }

pub fn Part.of(formulas: Pool, signed: Bag) -> Part {
  terms = signed.recounted(entry => if formulas.node(entry.formula) is :minus_sign {
    0
  } else {
    entry.count
  })

  Part { terms, is_negative: terms != signed }
}

pub fn Part.factors_of(formulas: Pool, formula: Formula) -> Part {
  Part.of(formulas, algebra.own_terms(formulas, :product, formula))
}

pub fn Part.single(term: Formula) -> Part { Part { terms: Bag.single(term), is_negative: false } }

pub fn Part.union(self, other: Part) -> Part {
  terms = Bag.union([@terms, other.terms]) catch pool.TooLarge {} {
    panic("the pool has already counted these terms")
  }

  Part { terms, is_negative: @is_negative != other.is_negative }
}

pub fn Part.without(self, other: Part) -> Part {
  Part { terms: @terms.without(other.terms), is_negative: @is_negative != other.is_negative }
}

// `position` is the term's place in its chain. The first factor of a subtracted product has the
// sum's `-` for a sign, which a near miss may do without.
pub data Offer { position: Size, part: Part, may_drop_sign: Bool = false }

pub fn Offer.is_part_of(self, wanted: Part) -> Bool {
  wanted.terms.has_all(@part.terms) and @part.terms != wanted.terms
}

pub fn terms_in(offers: [Offer]) -> Set<Formula> {
  Set.of(offers.flat_map(offer => offer.part.terms.formulas()))
}

// Returns the sorted positions of two or more offers that add up to `wanted`, and include those at
// the `required` positions. It prefers small offers, unless it `keeps_order`, and then early ones.
pub fn find(
  chain: Chain,
  wanted: Part,
  offers: [Offer],
  keeps_order: Bool = false,
  required: [Size] = [],
) -> List<Size>? {
  has_every_term = wanted.terms.entries.all(
    entry => offers.any(offer => offer.part.terms.has(entry.formula) and offer.is_part_of(wanted))
  )
  if not has_every_term { return none }

  var usable = offers.filter(offer => offer.is_part_of(wanted))
  if wanted.is_negative and not usable.any(offer => offer.part.is_negative) { return none }

  // A name that an earlier run put in then ranks after the terms that it replaced, so it can't
  // change which terms are picked.
  if not keeps_order { usable.sort_by(offer => offer.part.terms.size()) }

  var attempt = Attempt { offers: usable, may_overlap: chain.is_filter() }
  var missing = wanted
  for offer in usable {
    if not required.has(offer.position) { continue }

    rest = missing.without(offer.part)
    fits = if chain.is_filter() { rest != missing } else { missing.terms.has_all(offer.part.terms) }
    if not fits { return none }

    attempt.chosen.push(offer)
    missing = rest
  }

  if attempt.chosen.size < required.size { return none }
  if attempt.complete(missing) {
    attempt.chosen.map(offer => offer.position).sorted()
  } else {
    none
  }
}

// Conditions may overlap, so a group can make one that was picked before it needless. Returns the
// positions of the others.
pub fn without_redundant(offers: [Offer], positions: [Size]) -> List<Size> {
  chosen = offers.filter(offer => positions.has(offer.position))
  var supply = Map<Formula, Int>(), needed = List<Size>()
  for condition in chosen.flat_map(offer => offer.part.terms.formulas()) {
    supply.increment(condition)
  }

  for offer in chosen {
    conditions = offer.part.terms.formulas()
    if conditions.any(condition => supply[condition] == 1) {
      needed.push(offer.position)
    } else {
      for condition in conditions { supply[condition] -= 1 }
    }
  }

  needed
}

// Takes `wanted` from the offers in `rest` as often as it's found, and returns those that remain.
pub fn left_over(chain: Chain, wanted: Part, take rest: List<Offer>) -> List<Offer> {
  while find(chain, wanted, rest) is some(positions) {
    // All that are written alike go at once, so that a long chain isn't searched again for each.
    var supply = Map<Part, Int>(), needed = Map<Part, Int>(), seen = Map<Part, Int>()
    for offer in rest {
      supply.increment(offer.part)
      if positions.has(offer.position) { needed.increment(offer.part) }
    }

    times = needed.map((part, count) => supply[part] / count).min() else panic("offers were found")
    rest.retain(offer => {
      seen.increment(offer.part)
      seen[offer.part] > times * (needed.get(offer.part) else 0)
    })
  }

  rest
}

// Offers may overlap in a filter, where a repeated condition counts once.
type Attempt {
  offers: [Offer],
  may_overlap: Bool,
  chosen: List<Offer> = [],
  dead_ends: Set<Situation> = Set(),
}

// All that the rest of an attempt depends on. `spent` has the chosen offers that would still fit.
data Situation { missing: Part, spent: List<Part> }

// Some offer has to supply the first missing term, so only those that do are tried.
fn Attempt.complete(edit self, missing: Part) -> Bool {
  needed = missing.terms.entries.first() else return not missing.is_negative
  spent = @chosen.map(offer => offer.part).filter(part => missing.terms.has_all(part.terms))
  situation = Situation { missing, spent }
  if @dead_ends.has(situation) { return false }

  offers = @offers
  for offer in offers {
    terms = offer.part.terms
    fits = terms.has(needed.formula) and (@may_overlap or missing.terms.has_all(terms))
    if not fits or @chosen.has(offer) { continue }

    @chosen.push(offer)
    if @complete(missing.without(offer.part)) { return true }
    _ = @chosen.pop()
  }

  @dead_ends.add(situation)
  false
}
