// Keeps one copy of each normalized formula, so that comparing two is comparing their numbers.
import ./bag { Bag, Entry }
import ./syntax { Chain }

pub type Formula = index of Pool.stored

pub type Node =
  | literal(Text)
  | column(Text)
  | minus_sign  // A negated formula is a product that has this as a factor.
  | chain(Chain, Bag)
  | unordered(Grouping, Bag)
  | ordered(Operator, List<Formula>)
  | call(Call)

pub type Grouping = equal | unequal | choices
pub type Operator = reciprocal | logical_not | less | at_most | is_null | is_in

// `filter` has the conditions that must all hold.
pub data Call { function: Text, arguments: List<Formula>, filter: Bag, window: Text? }

// Written out in full, the formula would have more parts than an Int can count.
pub data TooLarge {}

data Stored { node: Node, size: Int, is_constant: Bool }

pub type Pool { stored: List<Stored>, numbers: Map<Node, Formula> }
  claim every node, formula in @numbers { @holds(formula, node) }

pub spec fn Pool.holds(self, formula: Formula, node: Node) -> Bool {
  Int(formula) < @stored.size and @stored[formula].node == node
}

pub spec fn Pool.find(self, formula: Formula) -> Node? {
  if Int(formula) < @stored.size { @stored[formula].node } else { none }
}

pub fn Pool.new() -> Pool { Pool { stored: [], numbers: Map() } }

pub fn Pool.add(edit self, node: Node) -> Formula {
  // A number stands for exactly one node, for good. So two nodes that differ never share one.
  claim if succeeds { @holds(result, node) }
  claim (old @stored).is_prefix_of(@stored)

  if @numbers.get(node) is some(known) { return known }

  size = @size_of(node)
  is_constant = (node is not :column(_) | :call(_))
    and node.children().all(child => @is_constant(child.formula))
  @stored.push(Stored { node, size, is_constant })
  formula = Formula.at(@stored, @stored.size - 1)
  @numbers[node] = formula
  formula
}

pub fn Pool.node(self, formula: Formula) -> read Node { @stored[formula].node }

// Returns none if no formula so far has this node in it.
pub fn Pool.look_up(self, node: Node) -> Formula? { @numbers.get(node) }

// The number of columns, constants and calls in the formula when it's written out in full.
pub fn Pool.size(self, formula: Formula) -> Int { @stored[formula].size }

// Whether the formula has no column and no call in it.
pub fn Pool.is_constant(self, formula: Formula) -> Bool { @stored[formula].is_constant }

// The formula's own terms, operands, arguments or conditions.
pub fn Pool.parts(self, formula: Formula) -> Bag {
  Bag.of_entries(@node(formula).children()) catch TooLarge {} {
    panic("the pool has already counted these parts")
  }
}

fn Pool.size_of(self, node: Node) -> Int {
  var size = if node is :literal(_) | :column(_) | :call(_) { 1 } else { 0 }
  for child in node.children() {
    repeated = @size(child.formula).checked_mul(child.count) else fail TooLarge {}
    size = size.checked_add(repeated) else fail TooLarge {}
  }

  size
}

fn Node.children(self) -> List<Entry> {
  match self {
    :literal(_) | :column(_) | :minus_sign => []
    :chain(_, terms) | :unordered(_, terms) => terms.entries
    :ordered(_, operands) => Bag.of(operands).entries
    :call(call) => Bag.of(call.arguments).entries + call.filter.entries
  }
}
