// The rules that put a chain of terms in normal form. They only reorder, regroup and move signs.
// Nothing is cancelled or multiplied out, since `a / a` isn't 1 where `a` is zero or null.
import ./bag { Bag, Entry }
import ./pool { Formula, Pool }
import ./syntax { Chain }

// Returns what the formula contributes to a chain of this kind. `b + c` gives a sum two terms, and
// so does `-(b + c)`, but it gives a product just one.
pub fn terms_of(edit formulas: Pool, chain: Chain, formula: Formula) -> Bag {
  claim if succeeds and chain is :all_of { are_conditions_of(result, formulas, formula) }

  if chain is :sum and is_negated(edit formulas, formula) {
    positive = negate(edit formulas, formula)
    return negate_each(edit formulas, own_terms(formulas, chain, positive))
  }

  own_terms(formulas, chain, formula)
}

// The conditions are all those of an `and`, or else just the filter itself.
pub spec fn are_conditions_of(conditions: Bag, formulas: Pool, filter: Formula) -> Bool {
  node = formulas.find(filter) else return false
  match node {
    :chain(:all_of, all) => conditions == all
    else => conditions.entries == [Entry { formula: filter, count: 1 }]
  }
}

// Joins terms that came from `terms_of`.
pub fn combine(edit formulas: Pool, chain: Chain, terms: Bag) -> Formula {
  reduced = match chain {
    :sum => terms
    :product => {
      sign = formulas.add(:minus_sign)
      terms.recounted(term => if term.formula == sign { term.count % 2 } else { term.count })
    }
    :all_of | :any_of => terms.distinct()
  }

  reduced.only() else formulas.add(:chain(chain, reduced))
}

pub fn negate(edit formulas: Pool, formula: Formula) -> Formula {
  sign = formulas.add(:minus_sign)
  factors = Bag.union([Bag.single(sign), own_terms(formulas, :product, formula)])
  combine(edit formulas, :product, factors)
}

fn negate_each(edit formulas: Pool, terms: Bag) -> Bag {
  Bag.of_entries(terms.entries.map(term => Entry {
    ..term,
    formula: negate(edit formulas, term.formula),
  }))
}

fn is_negated(edit formulas: Pool, formula: Formula) -> Bool {
  sign = formulas.add(:minus_sign)
  formulas.node(formula) is :chain(:product, factors) and factors.has(sign)
}

// Like `terms_of`, but a negated sum stays one term.
pub fn own_terms(formulas: Pool, chain: Chain, formula: Formula) -> Bag {
  match formulas.node(formula) {
    :chain(kind, terms) if kind == chain => terms
    else => Bag.single(formula)
  }
}
