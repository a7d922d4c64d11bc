// Near misses that have another kind of division, as `a / b` has for `div(a, b)`.
import ./algebra
import ./bag { Bag }
import ./cover { Offer, Part }
import ./difference { Difference, Division }
import ./pool { Call, Formula, Node, Pool }
import ./variant { Variant }

// Whether the formula is a call that divides.
pub fn is_call(formulas: Pool, formula: Formula) -> Bool {
  formulas.node(formula) is :call(call) and kind_of(call) is not none
}

fn kind_of(call: Call) -> Division? {
  if call.arguments.size != 2 or call.window is not none or not call.filter.is_empty() {
    return none
  }

  Division.all.first_where(each => each.spelling == call.function)
}

// Returns none unless the two are the same quotient but for its kind.
pub fn between(formulas: Pool, found: Node, official: Node) -> Difference? {
  // Without a call on one side, both would be exact.
  if found is not :call(_) and official is not :call(_) { return none }

  for ours in quotients(formulas, found) {
    for theirs in quotients(formulas, official) {
      if Quotient { ..ours, kind: theirs.kind } == theirs {
        return :division(ours.kind, theirs.kind)
      }
    }
  }

  none
}

data Quotient { kind: Division, dividend_factors: Bag, divisor: Formula }

// Each way to read the node as a quotient. `a / b / c` has two.
fn quotients(formulas: Pool, node: Node) -> List<Quotient> {
  match node {
    :call(call) => {
      kind = kind_of(call) else return []
      dividend_factors = algebra.own_terms(formulas, :product, call.arguments[0])
      [Quotient { kind, dividend_factors, divisor: call.arguments[1] }]
    }
    :chain(:product, factors) => factors.entries.filter_map(factor => {
      :ordered(:reciprocal, [divisor]) = formulas.node(factor.formula) else return none
      dividend_factors = factors.without(Bag.single(factor.formula))
      Quotient { kind: :exact, dividend_factors, divisor }
    })
    else => []
  }
}

// The factors that two products don't share may be one quotient, as in `100 * a / b`.
pub fn between_products(formulas: Pool, found: Bag, official: Bag) -> Difference? {
  if not has_call(formulas, found) and not has_call(formulas, official) { return none }

  ours = product(formulas, found.without(official))
  theirs = product(formulas, official.without(found))
  between(formulas, ours, theirs)
}

fn has_call(formulas: Pool, factors: Bag) -> Bool {
  factors.entries.any(factor => is_call(formulas, factor.formula))
}

fn product(formulas: Pool, take factors: Bag) -> Node {
  if factors.only() is some(factor) { formulas.node(factor) } else { :chain(:product, factors) }
}

// In each, one of the metric's quotients is written as `/` in place of a call, or the reverse.
pub fn variants(formulas: Pool, official: Part, offers: [Offer]) -> List<Variant> {
  var ways = List<Variant>()
  for entry in official.terms.entries {
    (kind, factors) = with_slash(formulas, entry.formula) else continue
    reshaped = official.without(Part.single(entry.formula)).union(factors)
    ways.push(Variant { reshaped, difference: :division(:exact, kind) })
  }

  for offer in offers {
    for entry in offer.part.terms.entries {
      (kind, factors) = with_slash(formulas, entry.formula) else continue
      if not official.terms.has_all(factors.terms) { continue }

      reshaped = official.without(factors).union(Part.single(entry.formula))
      ways.push_unique(Variant { reshaped, difference: :division(kind, :exact) })
    }
  }

  ways
}

// For a call that divides, returns its kind and the factors that it would have with `/`. If nothing
// is divided by its divisor in that way, no product has those, and it returns none.
fn with_slash(formulas: Pool, factor: Formula) -> (Division, Part)? {
  :call(call) = formulas.node(factor) else return none
  kind = try kind_of(call)
  reciprocal = try formulas.look_up(:ordered(:reciprocal, [call.arguments[1]]))
  (kind, Part.factors_of(formulas, call.arguments[0]).union(Part.single(reciprocal)))
}
