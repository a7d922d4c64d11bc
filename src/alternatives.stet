// Near misses where a group of conditions has gained or lost alternatives, as `a and b or c` has
// for `a and b`. However many conditions that touches, it's one changed filter.
import ./algebra
import ./bag { Bag }
import ./cover { Offer, Part }
import ./difference { Difference }
import ./pool { Formula, Pool }
import ./variant { Variant }

// Returns none unless one filter is an `or`, and the other is one of its groups.
pub fn between(formulas: Pool, found: Formula, official: Formula) -> Difference? {
  is_group = groups_in(formulas, found).has(official) or groups_in(formulas, official).has(found)
  if is_group { :filter(found, official) } else { none }
}

// For the conditions of two `and`s, pairs each `or` on one side with the alternative that the other
// side has in its place. The report's is first. Returns none if anything else sets the two apart.
pub fn pairs(formulas: Pool, found: Bag, official: Bag) -> List<(Formula, Formula)>? {
  widened(formulas, found, official)
    else widened(formulas, official, found)?.map(((either, group)) => (group, either))
}

// The same, where it's `wider` that has each `or`.
fn widened(formulas: Pool, wider: Bag, narrower: Bag) -> List<(Formula, Formula)>? {
  var lacking = narrower.without(wider), paired = List<(Formula, Formula)>()
  for either in wider.without(narrower).formulas() {
    group = try alternatives_in(formulas, either)
      .filter(each => narrower.has_all(conditions_in(formulas, each)))
      .min_by(each => lacking.without(conditions_in(formulas, each)).size())
    conditions = conditions_in(formulas, group)
    if wider.has_all(conditions) { return none }

    lacking = lacking.without(conditions)
    paired.push((either, group))
  }

  if lacking.is_empty() { paired } else { none }
}

// In each, one group of the metric's conditions has lost its alternatives, or has gained some.
pub fn variants(formulas: Pool, official: Part, offers: [Offer]) -> List<Variant> {
  var ways = List<Variant>()
  for either in official.terms.formulas() {
    for group in groups_in(formulas, either) {
      reshaped = replaced(official, Bag.single(either), conditions_in(formulas, group))
      ways.push(Variant { reshaped, difference: :filter(group, either) })
    }
  }

  for either in cover.terms_in(offers) {
    for group in groups_in(formulas, either) {
      conditions = conditions_in(formulas, group)
      if official.terms.has(either) or not official.terms.has_all(conditions) { continue }

      reshaped = replaced(official, conditions, Bag.single(either))
      ways.push(Variant { reshaped, difference: :filter(either, group) })
    }
  }

  ways
}

fn replaced(filter: Part, removed: Bag, take added: Bag) -> Part {
  kept = Part { terms: filter.terms.without(removed).without(added), is_negative: false }
  kept.union(Part { terms: added, is_negative: false })
}

// The alternatives that have several conditions.
fn groups_in(formulas: Pool, condition: Formula) -> List<Formula> {
  alternatives_in(formulas, condition).filter(each => formulas.node(each) is :chain(:all_of, _))
}

// It's empty unless the condition is an `or`.
fn alternatives_in(formulas: Pool, condition: Formula) -> List<Formula> {
  if formulas.node(condition) is :chain(:any_of, all) { all.formulas() } else { [] }
}

fn conditions_in(formulas: Pool, filter: Formula) -> Bag {
  algebra.own_terms(formulas, :all_of, filter)
}
