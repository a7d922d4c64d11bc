fn join(edit formulas: Pool, chain: Chain, operands: [Formula]) -> Formula {
  terms = Bag.union(operands.map(operand => terms_of(edit formulas, chain, operand)))
  combine(edit formulas, chain, terms)
}

test "a chain forgets order and grouping" {
  var formulas = Pool.new()
  chain = each(Chain.all)
  [a, b, c] = ["a", "b", "c"].map(name => formulas.add(:column(name))) else panic("three columns")
  ab = join(edit formulas, chain, [a, b])
  ca = join(edit formulas, chain, [c, a])
  expect ab != ca
  expect join(edit formulas, chain, [ab, c]) == join(edit formulas, chain, [b, ca])
}

test "a repeat counts in arithmetic, but not in a condition" {
  var formulas = Pool.new()
  chain = each(Chain.all)
  a = formulas.add(:column("a"))
  expect (join(edit formulas, chain, [a, a]) == a) == (chain is :all_of | :any_of)
}

test "two minus signs cancel, and a sign adds nothing to a formula's size" {
  var formulas = Pool.new()
  a = formulas.add(:column("a"))
  negated = negate(edit formulas, a)
  expect negated != a and formulas.size(negated) == 1
  expect negate(edit formulas, negated) == a
}
