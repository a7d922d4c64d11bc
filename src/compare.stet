// Finds the one thing that sets a formula apart from a metric, if there's just one.
import ./algebra
import ./alternatives
import ./bag { Bag }
import ./constants
import ./difference { Difference }
import ./divisions
import ./pool { Call, Formula, Node, Pool }
import ./syntax { Chain }

// One difference can have several readings, the broadest first. `n > 7` for `n > 5` is a changed
// filter, and also a changed constant.
type Distance = same | one(readings: List<Difference>) | far

fn Distance.of(take readings: List<Difference>) -> Distance {
  if readings.is_empty() { :far } else { :one(readings) }
}

fn Distance.by(take difference: Difference?) -> Distance {
  if take difference is some(only) { :one([only]) } else { :far }
}

// A difference that's repeated, as on both sides of a ratio, is still one difference.
fn Distance.plus(self, other: Distance) -> Distance {
  match (self, other) {
    (:same, _) => other
    (_, :same) => self
    (:one(here), :one(there)) => Distance.of(here.filter(reading => there.has(reading)))
    else => :far
  }
}

// `known` keeps a formula whose aliases share their parts from being walked in full. It grows
// with each pair that's compared, so a Comparer shouldn't be kept for a whole report.
pub type Comparer { formulas: read Pool, known: Map<(Formula, Formula), Distance> }

pub fn Comparer.new(formulas: Pool) -> Comparer { Comparer { formulas, known: Map() } }

// Returns none if the two are the same, or differ in any other way or in more than one.
pub fn Comparer.only_difference(edit self, found: Formula, official: Formula) -> Difference? {
  @readings(found, official).first()
}

fn Comparer.readings(edit self, found: Formula, official: Formula) -> List<Difference> {
  if @distance(found, official) is :one(readings) { readings } else { [] }
}

// Tries five ways to line the two up, and keeps the first that leaves one difference. Where several
// would, the order decides what the note says.
fn Comparer.distance(edit self, found: Formula, official: Formula) -> Distance {
  if found == official { return :same }
  if @known.get((found, official)) is some(known) { return known }

  // Part by part comes first, since it finds the smallest change: the 4 in `2 * 4` for `2 * 3`.
  formulas = @formulas
  var distance = @between_nodes(formulas.node(found), formulas.node(official))

  // Constants come before chains, so that `2 * 3` for `2` is a changed constant, not an extra one.
  if distance is :far {
    distance = Distance.by(constants.between(formulas, found, official))
  }

  if distance is :far { distance = @as_chains(found, official) }

  // These two can only say that all of a filter has changed, so they come last.
  if distance is :far { distance = @as_comparisons(found, official) }
  if distance is :far {
    distance = Distance.by(alternatives.between(formulas, found, official))
  }

  @known[(found, official)] = distance
  distance
}

fn Comparer.between_nodes(edit self, found: Node, official: Node) -> Distance {
  match (found, official) {
    (:chain(:product, ours), :chain(:product, theirs)) => @between_products(ours, theirs)
    (:chain(a, ours), :chain(b, theirs)) if a == b => @between_bags(ours, theirs)
    (:unordered(a, ours), :unordered(b, theirs)) if a == b => @between_bags(ours, theirs)
    (:ordered(a, ours), :ordered(b, theirs)) if a == b => @between_lists(ours, theirs)
    (:call(ours), :call(theirs)) if ours.function == theirs.function => @between_calls(ours, theirs)
    else => Distance.by(divisions.between(@formulas, found, official))
  }
}

fn Comparer.between_lists(edit self, found: [Formula], official: [Formula]) -> Distance {
  if found.size != official.size {
    return Distance.by(constants.in_list(@formulas, found, official))
  }

  var distance = Distance.same
  for i in 0..found.size { distance = distance.plus(@distance(found[i], official[i])) }
  distance
}

fn Comparer.between_calls(edit self, found: Call, official: Call) -> Distance {
  arguments = @between_lists(found.arguments, official.arguments)
  if arguments is :far { return :far }

  window: Distance = if found.window == official.window {
    :same
  } else {
    :one([:window(found.window, official.window)])
  }

  arguments.plus(window).plus(@between_conditions(:all_of, found.filter, official.filter))
}

// A lone term is a chain of one. The two need a term in common, or any two filters outside a
// `where` would be one change apart.
fn Comparer.as_chains(edit self, found: Formula, official: Formula) -> Distance {
  for formula in [found, official] {
    :chain(chain, _) = @formulas.node(formula) else continue
    ours = algebra.own_terms(@formulas, chain, found)
    theirs = algebra.own_terms(@formulas, chain, official)
    if not ours.entries.any(entry => theirs.has(entry.formula)) { continue }

    if chain.is_filter() { return @between_conditions(chain, ours, theirs) }
    return Distance.by(
      constants.on_group(@formulas, chain, ours, theirs)
        else constants.among_terms(@formulas, ours, theirs)
    )
  }

  :far
}

// Two comparisons of the same things, such as `a >= b` and `a > b`, are one changed filter.
fn Comparer.as_comparisons(self, found: Formula, official: Formula) -> Distance {
  compared = sides(@formulas.node(found)) else return :far
  if sides(@formulas.node(official)) == compared { :one([:filter(found, official)]) } else { :far }
}

// What a comparison compares, whichever way it faces.
fn sides(comparison: Node) -> List<Formula>? {
  match comparison {
    :ordered(:less | :at_most, both) => both.sorted()
    :unordered(:equal | :unequal, both) => both.entries.map(entry => entry.formula)
    else => none
  }
}

fn Comparer.between_conditions(edit self, chain: Chain, found: Bag, official: Bag) -> Distance {
  match (found.without(official).entries, official.without(found).entries) {
    ([], []) => :same
    ([extra], []) if chain is :any_of => :one([:extra_alternative(extra.formula)])
    ([], [missing]) if chain is :any_of => :one([:missing_alternative(missing.formula)])
    ([extra], []) => :one([:extra_filter(extra.formula)])
    ([], [missing]) => :one([:missing_filter(missing.formula)])
    ([extra], [missing]) => @changed_filter(extra.formula, missing.formula)
    else => {
      distance = @between_bags(found, official)
      if distance is :far and chain is :all_of {
        @by_alternatives(found, official)
      } else {
        distance
      }
    }
  }
}

fn Comparer.changed_filter(edit self, found: Formula, official: Formula) -> Distance {
  :one([Difference.filter(found, official)] + @readings(found, official))
}

// One side may have `a and b or c` where the other has the two conditions `a` and `b`.
fn Comparer.by_alternatives(edit self, found: Bag, official: Bag) -> Distance {
  pairs = alternatives.pairs(@formulas, found, official) else return :far
  var distance = Distance.same
  for (ours, theirs) in pairs { distance = distance.plus(@changed_filter(ours, theirs)) }
  distance
}

// Unless a constant is extra or missing, the terms that the two don't share have to pair off, with
// the same difference in each pair.
fn Comparer.between_bags(edit self, found: Bag, official: Bag) -> Distance {
  if found == official { return :same }
  if found.size() != official.size() {
    return Distance.by(constants.among_terms(@formulas, found, official))
  }

  ours = found.without(official)
  theirs = official.without(found)
  candidates = @shared_differences(ours.formulas(), theirs.formulas())
  Distance.of(
    candidates.filter(difference => @corrected(ours, Bag.empty(), theirs, difference) == theirs)
  )
}

// Returns each difference by which every official term is missed by one of those that were found.
// Unrelated terms run out of these at once, so that two long lists aren't compared pair by pair.
pub fn Comparer.shared_differences(
  edit self,
  found: [Formula],
  official: [Formula],
) -> List<Difference> {
  var common = List<Difference>()
  for i, wanted in official {
    differences = Set.of(found.flat_map(term => @readings(term, wanted)))
    common = if i == 0 { differences.keys() } else { common.filter(each => differences.has(each)) }
    if common.is_empty() { break }
  }

  common
}

// Keeps the terms that are `needed`. Swaps each other one for an official term that it differs
// from by just `difference`, if there's one.
pub fn Comparer.corrected(
  edit self,
  found: Bag,
  needed: Bag,
  official: Bag,
  difference: Difference,
) -> Bag {
  spare = found.without(needed)
  swapped = spare.entries.map(entry => {
    partner =
      official.entries.first_where(other => @readings(entry.formula, other.formula).has(difference))
    bag.Entry { ..entry, formula: partner?.formula else entry.formula }
  })

  Bag.of_entries(swapped + found.without(spare).entries) catch pool.TooLarge {} {
    panic("the pool has already counted these terms")
  }
}

fn Comparer.between_products(edit self, found: Bag, official: Bag) -> Distance {
  distance = @between_bags(found, official)
  if distance is not :far { return distance }
  Distance.by(divisions.between_products(@formulas, found, official))
}
