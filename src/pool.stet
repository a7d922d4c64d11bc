// Keeps one copy of each normalized formula, so that comparing two is comparing their numbers.
import ./bag { Bag, Entry }
import ./syntax { Chain }

pub type Formula = index of Pool.stored

pub type Node =
  | literal(Text)
  | column(Text)
  | minus_sign  // A negated formula is a product that has this as a factor.
  | chain(Chain, Bag)
  | unordered(Grouping, Bag)
  | ordered(Operator, List<Formula>)
  | call(Call)

pub type Grouping = equal | unequal | choices
pub type Operator = reciprocal | logical_not | less | at_most | is_null | is_in

// `filter` has the conditions that must all hold.
pub data Call { function: Text, arguments: List<Formula>, filter: Bag, window: Text? }

// Written out in full, the formula would have more parts than an Int can count.
pub data TooLarge {}

// A rough set of columns, as bits. Several columns may share one.
type Columns = u64

// `core` leaves out the columns that are only in a `where`, an `and` or an `or`.
data Stored { node: Node, size: Int, is_constant: Bool, columns: Columns, core: Columns }

pub type Pool { stored: List<Stored>, numbers: Map<Node, Formula> }
  claim every node, formula in @numbers { @holds(formula, node) }

pub spec fn Pool.holds(self, formula: Formula, node: Node) -> Bool {
  Int(formula) < @stored.size and @stored[formula].node == node
}

pub spec fn Pool.find(self, formula: Formula) -> Node? {
  if Int(formula) < @stored.size { @stored[formula].node } else { none }
}

pub fn Pool.new() -> Pool { Pool { stored: [], numbers: Map() } }

pub fn Pool.add(edit self, node: Node) -> Formula {
  // A number stands for exactly one node, for good. So two nodes that differ never share one.
  claim if succeeds { @holds(result, node) }
  claim (old @stored).is_prefix_of(@stored)

  if @numbers.get(node) is some(known) { return known }

  size = @size_of(node)
  is_constant = (node is not :column(_) | :call(_))
    and node.children().all(child => @is_constant(child.formula))
  (columns, core) = @columns_of(node)
  @stored.push(Stored { node, size, is_constant, columns, core })
  formula = Formula.at(@stored, @stored.size - 1)
  @numbers[node] = formula
  formula
}

pub fn Pool.node(self, formula: Formula) -> read Node { @stored[formula].node }

// Returns none if no formula so far has this node in it.
pub fn Pool.look_up(self, node: Node) -> Formula? { @numbers.get(node) }

// The number of columns, constants and calls in the formula when it's written out in full.
pub fn Pool.size(self, formula: Formula) -> Int { @stored[formula].size }

// Whether the formula has no column and no call in it.
pub fn Pool.is_constant(self, formula: Formula) -> Bool { @stored[formula].is_constant }

// A quick test that saves comparing most pairs of formulas. Only a changed filter can take a column
// away. So if this is false, neither `found` nor any of its terms make a copy or a near miss of
// `official`.
pub fn Pool.has_columns_for(self, found: Formula, official: Formula) -> Bool {
  (@stored[official].core & ~@stored[found].columns) == 0
}

// Returns `columns` and `core` for the node that's about to be stored.
fn Pool.columns_of(self, node: Node) -> (Columns, Columns) {
  // A column is stored just once, so the number that it's about to get can pick its bit for good.
  // If two columns get the same bit, that only costs a comparison that could have been skipped.
  var all: Columns = if node is :column(_) { u64(1) << (@stored.size % 64) } else { 0 }
  var core = all
  for child in node.children() {
    all |= @stored[child.formula].columns
    is_condition = (node is :chain(chain, _) and chain.is_filter())
      or (node is :call(call) and call.filter.has(child.formula))
    if not is_condition { core |= @stored[child.formula].core }
  }

  (all, core)
}

// The formula's own terms, operands, arguments or conditions.
pub fn Pool.parts(self, formula: Formula) -> Bag {
  Bag.of_entries(@node(formula).children()) catch TooLarge {} {
    panic("the pool has already counted these parts")
  }
}

fn Pool.size_of(self, node: Node) -> Int {
  var size = if node is :literal(_) | :column(_) | :call(_) { 1 } else { 0 }
  for child in node.children() {
    repeated = @size(child.formula).checked_mul(child.count) else fail TooLarge {}
    size = size.checked_add(repeated) else fail TooLarge {}
  }

  size
}

fn Node.children(self) -> List<Entry> {
  match self {
    :literal(_) | :column(_) | :minus_sign => []
    :chain(_, terms) | :unordered(_, terms) => terms.entries
    :ordered(_, operands) => Bag.of(operands).entries
    :call(call) => Bag.of(call.arguments).entries + call.filter.entries
  }
}
