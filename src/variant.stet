// Some terms of a longer chain aren't a formula that can be compared with a metric. So this guesses
// how they might differ from it, and each guess is then looked for as a copy would be.
import ./alternatives
import ./bag { Bag }
import ./catalog { Pattern }
import ./compare { Comparer }
import ./constants
import ./cover { Offer, Part }
import ./difference { Difference }
import ./divisions
import ./pool { Formula, Pool }

// Most variants swap one term for another, and have no terms of their own. Some change how many
// terms there are, as `a / b` is two where `div(a, b)` is one, and then `reshaped` has them all.
pub data Variant { difference: Difference, reshaped: Part? = none }

// Returns each variant that the offers might have, in the order to try them.
pub fn likely(
  edit comparer: Comparer,
  formulas: Pool,
  pattern: Pattern,
  offers: [Offer],
) -> List<Variant> {
  var all = likely_swaps(edit comparer, pattern.part.terms, offers)
    .map(difference => Variant { difference })
  all.append(likely_reshapings(formulas, pattern, offers))
  if all.size < 2 { all } else { ranked(formulas, all) }
}

// The largest difference goes first. The order mustn't follow the text's, which changes as names
// are put in, or a second run could differ.
fn ranked(formulas: Pool, take variants: List<Variant>) -> List<Variant> {
  // Two long differences can be worded alike. `firsts` then keeps each one's variants together.
  var firsts = Map<Difference, Size>(), keyed = List<(Int, Text, Size, Variant)>()
  for each in take variants {
    first = firsts.get_or_insert(each.difference, keyed.size)
    keyed.push((-each.difference.growth(formulas), each.difference.explain(formulas), first, each))
  }

  keyed.sort_by(each => (each.0, each.1[..], each.2))
  var sorted = List<Variant>()
  for (_, _, _, each) in take keyed { sorted.push(each) }
  sorted
}

// Returns each difference that may be all that keeps the offers from matching, term for term.
fn likely_swaps(edit comparer: Comparer, wanted: Bag, offers: [Offer]) -> List<Difference> {
  var supply = Map<Formula, i128>()
  length = wanted.size()
  for offer in offers {
    if offer.part.terms.size() >= length { continue }
    for entry in offer.part.terms.entries { supply.get_or_insert(entry.formula, 0) += entry.count }
  }

  spare = supply.keys().filter(term => supply[term] > wanted.count(term))
  lacking = wanted.formulas().filter(term => (supply.get(term) else 0) < wanted.count(term))

  // If every term is there, but in groups that don't fit together, any of them may be the one.
  if lacking.is_empty() {
    Set.of(wanted.formulas().flat_map(term => comparer.shared_differences(spare, [term]))).keys()
  } else {
    comparer.shared_differences(spare, lacking)
  }
}

// The variants that aren't swaps.
fn likely_reshapings(formulas: Pool, pattern: Pattern, offers: [Offer]) -> List<Variant> {
  // By itself, one with its signs flipped isn't a near miss, as `-a / b` isn't of `div(a, b)`. So
  // it isn't among more terms either.
  if pattern.is_negated { return [] }

  constants.variants(formulas, pattern.chain, pattern.part, offers) + match pattern.chain {
    :product => divisions.variants(formulas, pattern.part, offers)
    :all_of => alternatives.variants(formulas, pattern.part, offers)
    :sum | :any_of => []
  }
}

// Gives `look_among` the offers that may make up this variant, and returns the positions it finds.
pub fn Variant.find(
  self,
  pattern: Pattern,
  offers: [Offer],
  look_among: fn([Offer]) -> List<Size>?,
) -> List<Size>? {
  // The two exceptions below don't apply to a swap. They're rare, and copying the offers is slow.
  own = pattern.part.terms
  if @reshaped is none
      or not offers.any(offer => offer.part.terms.has_all(own) or offer.may_drop_sign) {
    return look_among(offers)
  }

  // In `100 * [m]`, the name is there already.
  var usable = offers.filter(offer => not offer.part.terms.has_all(own))
  if look_among(usable) is some(positions) { return positions }

  // In `x - a / b * 100`, the minus sign needn't be the quotient's.
  edit first = usable.first() else return none
  if not first.may_drop_sign { return none }
  first.part.is_negative = not first.part.is_negative
  look_among(usable)
}

// The terms to look for. A swap's are the metric's own, since it's the offers that get corrected.
pub fn Variant.sought(self, pattern: Pattern) -> read Part { @reshaped else pattern.part }

// Returns the offers as they're to be matched with `sought`. Only a swap changes them.
pub fn Variant.corrected(
  self,
  edit comparer: Comparer,
  pattern: Pattern,
  offers: [Offer],
) -> List<Offer> {
  if @reshaped is not none { return copy offers }

  // In `a / 60 / 60` for `a / 60 / 24`, the first 60 is needed and the second is corrected.
  wanted = pattern.part.terms
  var needed = wanted
  offers.map(offer => {
    terms = comparer.corrected(offer.part.terms, needed, wanted, @difference)
    if terms != wanted and needed.has_all(terms) { needed = needed.without(terms) }
    Offer { position: offer.position, part: Part { terms, is_negative: offer.part.is_negative } }
  })
}
