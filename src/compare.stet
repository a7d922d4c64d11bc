// Finds the one thing that sets a formula apart from a metric, if there's just one.
import ./algebra
import ./bag { Bag }
import ./cover { Offer, Part }
import ./difference { Difference }
import ./divisions
import ./pool { Call, Formula, Node, Pool }
import ./syntax { Chain }

// One difference can have several readings, the broadest first. `n > 7` for `n > 5` is a changed
// filter, and also a changed constant.
type Distance = same | one(readings: List<Difference>) | far

fn Distance.of(take readings: List<Difference>) -> Distance {
  if readings.is_empty() { :far } else { :one(readings) }
}

fn Distance.by(take difference: Difference?) -> Distance {
  if take difference is some(only) { :one([only]) } else { :far }
}

// A difference that's repeated, as on both sides of a ratio, is still one difference.
fn Distance.plus(self, other: Distance) -> Distance {
  match (self, other) {
    (:same, _) => other
    (_, :same) => self
    (:one(here), :one(there)) => Distance.of(here.filter(reading => there.has(reading)))
    else => :far
  }
}

// `known` keeps a formula whose aliases share their parts from being walked in full. It grows
// with each pair that's compared, so a Comparer shouldn't be kept for a whole report.
pub type Comparer { formulas: read Pool, known: Map<(Formula, Formula), Distance> }

pub fn Comparer.new(formulas: Pool) -> Comparer { Comparer { formulas, known: Map() } }

// Returns none if the two are the same, or differ in any other way or in more than one.
pub fn Comparer.only_difference(edit self, found: Formula, official: Formula) -> Difference? {
  @readings(found, official).first()
}

fn Comparer.readings(edit self, found: Formula, official: Formula) -> List<Difference> {
  if @distance(found, official) is :one(readings) { readings } else { [] }
}

fn Comparer.distance(edit self, found: Formula, official: Formula) -> Distance {
  if found == official { return :same }
  if @known.get((found, official)) is some(known) { return known }

  formulas = @formulas
  var distance = @between_nodes(formulas.node(found), formulas.node(official))
  if distance is :far and @is_written_constant(found) and @is_written_constant(official) {
    distance = :one([:constant(found, official)])
  }

  if distance is :far { distance = @as_chains(found, official) }
  if distance is :far { distance = @as_comparisons(found, official) }
  if distance is :far and (@groups_in(found).has(official) or @groups_in(official).has(found)) {
    distance = :one([:filter(found, official)])
  }

  @known[(found, official)] = distance
  distance
}

// A bare minus sign doesn't count, or `100 * a` would be one constant away from `-a`.
fn Comparer.is_written_constant(self, formula: Formula) -> Bool {
  @formulas.is_constant(formula) and @formulas.node(formula) is not :minus_sign
}

fn Comparer.between_nodes(edit self, found: Node, official: Node) -> Distance {
  match (found, official) {
    (:chain(:product, ours), :chain(:product, theirs)) => @between_products(ours, theirs)
    (:chain(a, ours), :chain(b, theirs)) if a == b => @between_bags(ours, theirs)
    (:unordered(a, ours), :unordered(b, theirs)) if a == b => @between_bags(ours, theirs)
    (:ordered(a, ours), :ordered(b, theirs)) if a == b => @between_lists(ours, theirs)
    (:call(ours), :call(theirs)) if ours.function == theirs.function => @between_calls(ours, theirs)
    else => Distance.by(divisions.between(@formulas, found, official))
  }
}

fn Comparer.between_lists(edit self, found: [Formula], official: [Formula]) -> Distance {
  if @added_constant(found, official) is some(extra) { return :one([:extra_constant(extra)]) }
  if @added_constant(official, found) is some(missing) { return :one([:missing_constant(missing)]) }
  if found.size != official.size { return :far }

  var distance = Distance.same
  for i in 0..found.size { distance = distance.plus(@distance(found[i], official[i])) }
  distance
}

// Returns the constant that makes `longer` out of `shorter`, if there's one.
fn Comparer.added_constant(self, longer: [Formula], shorter: [Formula]) -> Formula? {
  if longer.size != shorter.size + 1 { return none }

  var at = 0
  while at < shorter.size and longer[at] == shorter[at] { at += 1 }
  if longer[at + 1..] == shorter[at..] and @is_written_constant(longer[at]) {
    longer[at]
  } else {
    none
  }
}

fn Comparer.between_calls(edit self, found: Call, official: Call) -> Distance {
  arguments = @between_lists(found.arguments, official.arguments)
  if arguments is :far { return :far }

  window: Distance = if found.window == official.window {
    :same
  } else {
    :one([:window(found.window, official.window)])
  }

  arguments.plus(window).plus(@between_conditions(:all_of, found.filter, official.filter))
}

// A lone term is a chain of one. The two need a term in common, or any two filters outside a
// `where` would be one change apart.
fn Comparer.as_chains(edit self, found: Formula, official: Formula) -> Distance {
  for formula in [found, official] {
    :chain(chain, _) = @formulas.node(formula) else continue
    ours = algebra.own_terms(@formulas, chain, found)
    theirs = algebra.own_terms(@formulas, chain, official)
    if not ours.entries.any(entry => theirs.has(entry.formula)) { continue }

    if chain.is_filter() { return @between_conditions(chain, ours, theirs) }
    if @constant_on_group(chain, ours, theirs) is some(extra) {
      return :one([:extra_constant(extra)])
    }

    if @constant_on_group(chain, theirs, ours) is some(missing) {
      return :one([:missing_constant(missing)])
    }

    return @by_one_constant(ours, theirs)
  }

  :far
}

// The two are far apart unless one has just the other's terms and a constant.
fn Comparer.by_one_constant(self, found: Bag, official: Bag) -> Distance {
  surplus = found.size() - official.size()
  if surplus == 1
      and found.without(official).only() is some(extra)
      and @is_written_constant(extra) {
    return :one([:extra_constant(extra)])
  }

  if surplus == -1
      and official.without(found).only() is some(missing)
      and @is_written_constant(missing) {
    return :one([:missing_constant(missing)])
  }

  :far
}

// Returns the 2 that makes `x - 2 * (a + b)` out of `x - a - b`, where the group has dissolved.
fn Comparer.constant_on_group(self, chain: Chain, grouped: Bag, loose: Bag) -> Formula? {
  if loose.size() <= grouped.size() { return none }

  group = try @group_under_constant(chain, try grouped.without(loose).only())
  is_same = @signed(group.terms, group.is_negated) == @signed(loose.without(grouped), false)
  if is_same { group.constant } else { none }
}

// For `-2 * (a + b)` in a sum, the terms are `a` and `b`, and they're negated.
data Group { constant: Formula, terms: Bag, is_negated: Bool }

fn Comparer.group_under_constant(self, chain: Chain, term: Formula) -> Group? {
  :chain(:sum | :product, parts) = @formulas.node(term) else return none
  constant = try parts.formulas().first_where(part => @is_written_constant(part))
  rest = Part.of(@formulas, parts.without(Bag.single(constant)))
  terms = algebra.own_terms(@formulas, chain, try rest.terms.only())
  Group { constant, terms, is_negated: rest.is_negative }
}

// Counts the terms with their signs kept apart, so that they can be negated outside the pool.
fn Comparer.signed(self, terms: Bag, is_negated: Bool) -> Map<Part, Int> {
  Map.of(terms.entries, entry => {
    part = Part.factors_of(@formulas, entry.formula)
    (Part { ..part, is_negative: part.is_negative != is_negated }, entry.count)
  })
}

fn Comparer.as_comparisons(self, found: Formula, official: Formula) -> Distance {
  compared = sides(@formulas.node(found)) else return :far
  if sides(@formulas.node(official)) == compared { :one([:filter(found, official)]) } else { :far }
}

// What a comparison compares, whichever way it faces.
fn sides(comparison: Node) -> List<Formula>? {
  match comparison {
    :ordered(:less | :at_most, both) => both.sorted()
    :unordered(:equal | :unequal, both) => both.entries.map(entry => entry.formula)
    else => none
  }
}

fn Comparer.between_conditions(edit self, chain: Chain, found: Bag, official: Bag) -> Distance {
  match (found.without(official).entries, official.without(found).entries) {
    ([], []) => :same
    ([extra], []) if chain is :any_of => :one([:extra_alternative(extra.formula)])
    ([], [missing]) if chain is :any_of => :one([:missing_alternative(missing.formula)])
    ([extra], []) => :one([:extra_filter(extra.formula)])
    ([], [missing]) => :one([:missing_filter(missing.formula)])
    ([extra], [missing]) => @changed_filter(extra.formula, missing.formula)
    else => {
      distance = @between_bags(found, official)
      if distance is :far and chain is :all_of {
        @by_alternatives(found, official)
      } else {
        distance
      }
    }
  }
}

fn Comparer.changed_filter(edit self, found: Formula, official: Formula) -> Distance {
  :one([Difference.filter(found, official)] + @readings(found, official))
}

// One side may have `a and b or c` where the other has the two conditions `a` and `b`.
fn Comparer.by_alternatives(edit self, found: Bag, official: Bag) -> Distance {
  pairs = @widened(found, official)
    else @widened(official, found)?.map(((either, group)) => (group, either))
    else return :far

  var distance = Distance.same
  for (ours, theirs) in pairs { distance = distance.plus(@changed_filter(ours, theirs)) }
  distance
}

// Pairs each condition that only `wider` has with the alternative in it that `narrower` has in its
// place. Returns none if that isn't all that sets the two apart.
fn Comparer.widened(self, wider: Bag, narrower: Bag) -> List<(Formula, Formula)>? {
  var lacking = narrower.without(wider), pairs = List<(Formula, Formula)>()
  for either in wider.without(narrower).formulas() {
    group = try @alternatives(either)
      .filter(each => narrower.has_all(@conditions(each)))
      .min_by(each => lacking.without(@conditions(each)).size())
    if wider.has_all(@conditions(group)) { return none }

    lacking = lacking.without(@conditions(group))
    pairs.push((either, group))
  }

  if lacking.is_empty() { pairs } else { none }
}

// It's empty unless the condition is an `or`.
fn Comparer.alternatives(self, condition: Formula) -> List<Formula> {
  if @formulas.node(condition) is :chain(:any_of, all) { all.formulas() } else { [] }
}

fn Comparer.conditions(self, filter: Formula) -> Bag {
  algebra.own_terms(@formulas, :all_of, filter)
}

// Unless a constant is extra or missing, the terms that the two don't share have to pair off, with
// the same difference in each pair.
fn Comparer.between_bags(edit self, found: Bag, official: Bag) -> Distance {
  if found == official { return :same }
  if found.size() != official.size() { return @by_one_constant(found, official) }

  ours = found.without(official)
  theirs = official.without(found)
  candidates = @shared_differences(ours.formulas(), theirs.formulas())
  Distance.of(
    candidates.filter(difference => @corrected(ours, Bag.empty(), theirs, difference) == theirs)
  )
}

// Returns each difference by which every official term is missed by one of those that were found.
// Unrelated terms run out of these at once, so that two long lists aren't compared pair by pair.
pub fn Comparer.shared_differences(
  edit self,
  found: [Formula],
  official: [Formula],
) -> List<Difference> {
  var common = List<Difference>()
  for i, wanted in official {
    differences = Set.of(found.flat_map(term => @readings(term, wanted)))
    common = if i == 0 { differences.keys() } else { common.filter(each => differences.has(each)) }
    if common.is_empty() { break }
  }

  common
}

// Keeps the terms that are `needed`. Swaps each other one for an official term that it differs
// from by just `difference`, if there's one.
pub fn Comparer.corrected(
  edit self,
  found: Bag,
  needed: Bag,
  official: Bag,
  difference: Difference,
) -> Bag {
  spare = found.without(needed)
  swapped = spare.entries.map(entry => {
    partner =
      official.entries.first_where(other => @readings(entry.formula, other.formula).has(difference))
    bag.Entry { ..entry, formula: partner?.formula else entry.formula }
  })

  Bag.of_entries(swapped + found.without(spare).entries) catch pool.TooLarge {} {
    panic("the pool has already counted these terms")
  }
}

fn Comparer.between_products(edit self, found: Bag, official: Bag) -> Distance {
  distance = @between_bags(found, official)
  if distance is not :far { return distance }
  Distance.by(divisions.between_products(@formulas, found, official))
}

// A metric's terms as they'd be with a difference that changes how many there are.
pub data Variant { part: Part, difference: Difference }

// Returns each variant that the offers might have. `corrected` can't find these, since it swaps one
// term for another, and `a / b` is two where `div(a, b)` is one.
pub fn Comparer.variants(self, chain: Chain, official: Part, offers: [Offer]) -> List<Variant> {
  @with_constant_in_group(official, offers) + match chain {
    :sum => @with_constant_on_group(chain, official, offers)
    :product => @with_constant_on_group(chain, official, offers)
      + divisions.variants(@formulas, official, offers)
    :all_of => @with_other_alternatives(official, offers)
    :any_of => []
  }
}

// A group has some of the terms and an extra constant, as in `(100 * a) / b`.
fn Comparer.with_constant_in_group(self, official: Part, offers: [Offer]) -> List<Variant> {
  var constants = Set<Formula>()
  for offer in offers {
    terms = offer.part.terms
    if terms.size() < 2 { continue }

    // If the metric has the constant too, any of the group's may be the extra one.
    extra = terms.without(official.terms)
    if extra.size() < 2 {
      candidates = if extra.is_empty() { terms.formulas() } else { extra.formulas() }
      constants.extend(candidates.filter(term => @is_written_constant(term)))
    }
  }

  constants.map(constant => Variant {
    part: official.union(Part.single(constant)),
    difference: :extra_constant(constant),
  })
}

// Several of the terms are grouped under an extra constant, as in `x - 2 * (a + b)`.
fn Comparer.with_constant_on_group(
  self,
  chain: Chain,
  official: Part,
  offers: [Offer],
) -> List<Variant> {
  terms_in(offers).filter_map(term => {
    group = try @group_under_constant(chain, term)
    own = Part.of(@formulas, group.terms)
    if group.terms.size() < 2 or (own.is_negative and not official.is_negative) { return none }

    counts = @signed(own.terms, group.is_negated)
    loose = official.terms.recounted(
      entry => counts.get(Part.factors_of(@formulas, entry.formula)) else 0
    )
    if loose.size() < own.terms.size() or not official.terms.has_all(loose) { return none }

    part = official.without(Part { ..own, terms: loose }).union(Part.single(term))
    Variant { part, difference: :extra_constant(group.constant) }
  })
}

fn terms_in(offers: [Offer]) -> Set<Formula> {
  Set.of(offers.flat_map(offer => offer.part.terms.formulas()))
}

// Several of the conditions have gained alternatives, or have lost them.
fn Comparer.with_other_alternatives(self, official: Part, offers: [Offer]) -> List<Variant> {
  var ways = List<Variant>()
  for either in official.terms.formulas() {
    for group in @groups_in(either) {
      part = swapped(official, Bag.single(either), @conditions(group))
      ways.push(Variant { part, difference: :filter(group, either) })
    }
  }

  for either in terms_in(offers) {
    for group in @groups_in(either) {
      if official.terms.has(either) or not official.terms.has_all(@conditions(group)) { continue }

      part = swapped(official, @conditions(group), Bag.single(either))
      ways.push(Variant { part, difference: :filter(either, group) })
    }
  }

  ways
}

// The alternatives that have several conditions.
fn Comparer.groups_in(self, condition: Formula) -> List<Formula> {
  @alternatives(condition).filter(each => @formulas.node(each) is :chain(:all_of, _))
}

fn swapped(filter: Part, removed: Bag, take added: Bag) -> Part {
  conditions = Part { terms: filter.terms.without(removed).without(added), is_negative: false }
  conditions.union(Part { terms: added, is_negative: false })
}
