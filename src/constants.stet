// Near misses that have a changed, an extra or a missing constant. An extra one may be hidden in a
// group of terms, as in `(100 * a) / b`, or on one, as in `x - 2 * (a + b)`.
import ./algebra
import ./bag { Bag }
import ./cover { Offer, Part }
import ./difference { Difference }
import ./pool { Formula, Pool }
import ./syntax { Chain }
import ./variant { Variant }

// A bare minus sign doesn't count, or `100 * a` would be one constant away from `-a`.
fn is_written_constant(formulas: Pool, formula: Formula) -> Bool {
  formulas.is_constant(formula) and formulas.node(formula) is not :minus_sign
}

// Any two constants are one change apart, even `0.7` and `1 - 0.3`.
pub fn between(formulas: Pool, found: Formula, official: Formula) -> Difference? {
  are_both = is_written_constant(formulas, found) and is_written_constant(formulas, official)
  if are_both { :constant(found, official) } else { none }
}

// Returns none unless one list is the other with a constant put in, as in `round(a, 2)`.
pub fn in_list(formulas: Pool, found: [Formula], official: [Formula]) -> Difference? {
  if found.size > official.size {
    return :extra_constant(try added_item(formulas, found, official))
  }

  :missing_constant(try added_item(formulas, official, found))
}

fn added_item(formulas: Pool, longer: [Formula], shorter: [Formula]) -> Formula? {
  if longer.size != shorter.size + 1 { return none }

  var at = 0
  while at < shorter.size and longer[at] == shorter[at] { at += 1 }
  is_added = longer[at + 1..] == shorter[at..] and is_written_constant(formulas, longer[at])
  if is_added { longer[at] } else { none }
}

// Returns none unless one has just the other's terms and a constant.
pub fn among_terms(formulas: Pool, found: Bag, official: Bag) -> Difference? {
  match found.size() - official.size() {
    1 => :extra_constant(try added_term(formulas, found, official))
    -1 => :missing_constant(try added_term(formulas, official, found))
    else => none
  }
}

fn added_term(formulas: Pool, longer: Bag, shorter: Bag) -> Formula? {
  term = try longer.without(shorter).only()
  if is_written_constant(formulas, term) { term } else { none }
}

// In a longer chain, such a constant only makes a near miss if it's in a group with some of the
// metric's terms. Otherwise the name fits beside it.
fn variants_in_group(formulas: Pool, official: Part, offers: [Offer]) -> List<Variant> {
  var constants = Set<Formula>()
  for offer in offers {
    terms = offer.part.terms
    if terms.size() < 2 { continue }

    // If the metric has the constant too, any of the group's may be the extra one.
    extra = terms.without(official.terms)
    if extra.size() < 2 {
      candidates = if extra.is_empty() { terms.formulas() } else { extra.formulas() }
      constants.extend(candidates.filter(term => is_written_constant(formulas, term)))
    }
  }

  constants.map(constant => Variant {
    reshaped: official.union(Part.single(constant)),
    difference: :extra_constant(constant),
  })
}

// Returns none unless one has a constant on a group of terms that are loose in the other.
pub fn on_group(formulas: Pool, chain: Chain, found: Bag, official: Bag) -> Difference? {
  match (found.size() - official.size()).sign() {
    -1 => :extra_constant(try added_to_group(formulas, chain, found, official))
    1 => :missing_constant(try added_to_group(formulas, chain, official, found))
    else => none
  }
}

// Returns the 2 that makes `x - 2 * (a + b)` out of `x - a - b`.
fn added_to_group(formulas: Pool, chain: Chain, grouped: Bag, loose: Bag) -> Formula? {
  group = try group_under_constant(formulas, chain, try grouped.without(loose).only())
  inside = signed(formulas, group.terms, group.is_negated)
  if inside == signed(formulas, loose.without(grouped)) { group.constant } else { none }
}

// In each, some of the metric's terms have become an offered term that groups them under a
// constant.
fn variants_on_group(
  formulas: Pool,
  chain: Chain,
  official: Part,
  offers: [Offer],
) -> List<Variant> {
  if chain.is_filter() { return [] }

  cover.terms_in(offers).filter_map(term => {
    group = try group_under_constant(formulas, chain, term)
    own = Part.of(formulas, group.terms)
    if group.terms.size() < 2 or (own.is_negative and not official.is_negative) { return none }

    counts = signed(formulas, own.terms, group.is_negated)
    loose =
      official.terms.recounted(entry => counts.get(Part.factors_of(formulas, entry.formula)) else 0)
    if loose.size() < own.terms.size() or not official.terms.has_all(loose) { return none }

    reshaped = official.without(Part { ..own, terms: loose }).union(Part.single(term))
    Variant { reshaped, difference: :extra_constant(group.constant) }
  })
}

// For `-2 * (a + b)` in a sum, the terms are `a` and `b`, and they're negated.
data Group { constant: Formula, terms: Bag, is_negated: Bool }

fn group_under_constant(formulas: Pool, chain: Chain, term: Formula) -> Group? {
  :chain(:sum | :product, parts) = formulas.node(term) else return none
  constant = try parts.formulas().first_where(part => is_written_constant(formulas, part))
  rest = Part.of(formulas, parts.without(Bag.single(constant)))
  terms = algebra.own_terms(formulas, chain, try rest.terms.only())
  Group { constant, terms, is_negated: rest.is_negative }
}

// Counts the terms with their signs kept apart, so that they can be negated outside the pool.
fn signed(formulas: Pool, terms: Bag, is_negated: Bool = false) -> Map<Part, Int> {
  Map.of(terms.entries, entry => {
    part = Part.factors_of(formulas, entry.formula)
    (Part { ..part, is_negative: part.is_negative != is_negated }, entry.count)
  })
}

// In each, the metric's terms have a hidden constant.
pub fn variants(formulas: Pool, chain: Chain, official: Part, offers: [Offer]) -> List<Variant> {
  variants_in_group(formulas, official, offers)
    + variants_on_group(formulas, chain, official, offers)
}
