// Some terms of a longer chain aren't a formula that can be compared with a metric. So this guesses
// how they might differ from it, and each guess is then looked for as a copy would be.
import ./alternatives
import ./bag { Bag }
import ./catalog { Pattern }
import ./compare { Comparer }
import ./constants
import ./cover { Offer, Part }
import ./difference { Difference }
import ./divisions
import ./pool { Formula, Pool }

// `part` has the terms to look for. A swap puts one term for another, so it's the metric's own
// terms that are looked for, once the offers are corrected. Any other variant changes how many
// there are, as `a / b` is two where `div(a, b)` is one, and its terms have the difference in them.
pub data Variant { part: Part, difference: Difference, is_swap: Bool = false }

// Returns each variant that the offers might have, with the largest difference first. The order
// mustn't follow the text's, which changes as names are put in, or a second run could differ.
pub fn likely(
  edit comparer: Comparer,
  formulas: Pool,
  pattern: Pattern,
  offers: [Offer],
) -> List<Variant> {
  swaps = likely_swaps(edit comparer, pattern.part.terms, offers)
    .map(difference => Variant { part: pattern.part, difference, is_swap: true })
  all = swaps + reshaped(formulas, pattern, offers)
  if all.size < 2 { return all }

  var ranked = all
    .group_by(each => each.difference)
    .map((difference, alike) => (-difference.growth(formulas), difference.explain(formulas), alike))
  ranked.sort_by(each => (each.0, each.1[..]))
  ranked.flat_map(each => each.2)
}

// Returns each difference that may be all that keeps the offers from matching, term for term.
fn likely_swaps(edit comparer: Comparer, wanted: Bag, offers: [Offer]) -> Set<Difference> {
  var supply = Map<Formula, i128>()
  length = wanted.size()
  for offer in offers {
    if offer.part.terms.size() >= length { continue }
    for entry in offer.part.terms.entries { supply.get_or_insert(entry.formula, 0) += entry.count }
  }

  spare = supply.keys().filter(term => supply[term] > wanted.count(term))
  lacking = wanted.formulas().filter(term => (supply.get(term) else 0) < wanted.count(term))

  // If every term is there, but in groups that don't fit together, any of them may be the one.
  if lacking.is_empty() {
    Set.of(wanted.formulas().flat_map(term => comparer.shared_differences(spare, [term])))
  } else {
    Set.of(comparer.shared_differences(spare, lacking))
  }
}

// The variants that aren't swaps.
fn reshaped(formulas: Pool, pattern: Pattern, offers: [Offer]) -> List<Variant> {
  // By itself, one with its signs flipped isn't a near miss, as `-a / b` isn't of `div(a, b)`. So
  // it isn't among more terms either.
  if pattern.is_negated { return [] }

  constants.variants(formulas, pattern.chain, pattern.part, offers) + match pattern.chain {
    :product => divisions.variants(formulas, pattern.part, offers)
    :all_of => alternatives.variants(formulas, pattern.part, offers)
    :sum | :any_of => []
  }
}

// Gives `look_among` the offers that may make up this variant, and returns the positions it finds.
pub fn Variant.find(
  self,
  pattern: Pattern,
  offers: [Offer],
  look_among: fn([Offer]) -> List<Size>?,
) -> List<Size>? {
  if @is_swap { return look_among(offers) }

  // In `100 * [m]`, the name is there already.
  var usable = offers.filter(offer => not offer.part.terms.has_all(pattern.part.terms))
  if look_among(usable) is some(positions) { return positions }

  // In `x - a / b * 100`, the minus sign needn't be the quotient's.
  edit first = usable.first() else return none
  if not first.may_drop_sign { return none }
  first.part.is_negative = not first.part.is_negative
  look_among(usable)
}

// Returns the offers as they're to be matched with `part`. Only a swap changes them.
pub fn Variant.corrected(self, edit comparer: Comparer, offers: [Offer]) -> List<Offer> {
  if not @is_swap { return copy offers }

  // In `a / 60 / 60` for `a / 60 / 24`, the first 60 is needed and the second is corrected.
  wanted = @part.terms
  var needed = wanted
  offers.map(offer => {
    terms = comparer.corrected(offer.part.terms, needed, wanted, @difference)
    if terms != wanted and needed.has_all(terms) { needed = needed.without(terms) }
    Offer { position: offer.position, part: Part { terms, is_negative: offer.part.is_negative } }
  })
}
