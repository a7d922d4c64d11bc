// Writes a normalized formula for a person to read in a note.
import ./bag { Bag }
import ./pool { Formula, Node, Pool }

// An expanded alias can be far longer than its report, so a note only quotes the start of one.
const max_bytes = 200

// What sets two formulas apart gets more room, since it's what the note is for.
const max_contrast_bytes = 2000

pub fn text(formulas: Pool, formula: Formula) -> Text {
  written(Writer { formulas, limit: max_bytes }, formula)
}

// Writes two formulas that differ. If either is long, `…` stands for the parts that they share.
pub fn contrast(formulas: Pool, first: Formula, second: Formula) -> (Text, Text) {
  plain = (text(formulas, first), text(formulas, second))
  if plain.0.size < max_bytes and plain.1.size < max_bytes { return plain }

  writer = Writer {
    formulas,
    limit: max_contrast_bytes,
    omitted: shared_parts(formulas, first, second),
  }

  (written(writer, first), written(writer, second))
}

// Follows the two inward for as long as they differ in just one part.
fn shared_parts(formulas: Pool, first: Formula, second: Formula) -> Set<Formula> {
  var common = Set<Formula>(), left = first, right = second
  loop {
    ours = formulas.parts(left)
    theirs = formulas.parts(right)
    only_ours = ours.without(theirs)
    only_theirs = theirs.without(ours)

    // A sign stays, and so does a short operand, such as the `c` of `c in (…)`.
    smallest = if ours.size() > 2 { 1 } else { 2 }
    common.extend(ours.formulas().filter(part => formulas.size(part) >= smallest))
    for part in only_ours.formulas() + only_theirs.formulas() { _ = common.swap_remove(part) }

    left = only_ours.only() else return common
    right = only_theirs.only() else return common
  }
}

fn written(take writer: Writer, formula: Formula) -> Text {
  writer.write(formula, :anything)
  if writer.is_full() { "{writer.output.first_bytes(writer.limit)}…" } else { writer.output }
}

// From the loosest to the tightest.
type Binding = anything | either | both | negation | comparison | sum | product | atom

fn binding(node: Node) -> Binding {
  match node {
    :chain(:any_of, _) => :either
    :chain(:all_of, _) => :both
    :ordered(:logical_not, _) => :negation
    :unordered(:equal | :unequal, _) | :ordered(:less | :at_most | :is_null | :is_in, _) =>
      :comparison
    :chain(:sum, _) => :sum
    :chain(:product, _) | :ordered(:reciprocal, _) => :product
    :literal(_) | :column(_) | :minus_sign | :unordered(:choices, _) | :call(_) => :atom
  }
}

type Writer { formulas: read Pool, limit: Size, omitted: Set<Formula> = Set(), output: Text = "" }

fn Writer.is_full(self) -> Bool { @output.size > @limit }

// Adds parentheses unless the formula binds more tightly than what it's inside.
fn Writer.write(edit self, formula: Formula, inside: Binding) {
  if @is_full() { return }
  if @omitted.has(formula) { return @output.add("…") }

  formulas = @formulas
  node = formulas.node(formula)
  needs_parentheses = Int(binding(node)) <= Int(inside)
  if needs_parentheses { @output.add("(") }
  @write_node(node)
  if needs_parentheses { @output.add(")") }
}

fn Writer.write_node(edit self, node: Node) {
  match node {
    :literal(name) | :column(name) => @output.add(name)
    :minus_sign => @output.add("-1")
    :chain(:product, factors) => @write_product(factors)
    :chain(chain, terms) => @write_terms(terms, " {chain.operator} ", binding(node))
    :unordered(:equal, sides) => @write_terms(sides, " = ", :comparison)
    :unordered(:unequal, sides) => @write_terms(sides, " != ", :comparison)
    :unordered(:choices, choices) => {
      @output.add("(")
      @write_terms(choices, ", ", :anything)
      @output.add(")")
    }
    :ordered(:reciprocal, operands) => @write_after("1 / ", operands[0], :product)
    :ordered(:logical_not, operands) => @write_after("not ", operands[0], :comparison)
    :ordered(:less, sides) => @write_inequality(sides, " < ", " > ")
    :ordered(:at_most, sides) => @write_inequality(sides, " <= ", " >= ")
    :ordered(:is_in, operands) => @write_list(operands, " in ", :comparison)
    :ordered(:is_null, operands) => {
      @write(operands[0], :comparison)
      @output.add(" is null")
    }
    :call(call) => @write_call(call)
  }
}

fn Writer.write_after(edit self, prefix: Str, formula: Formula, inside: Binding) {
  @output.add(prefix)
  @write(formula, inside)
}

fn Writer.write_list(edit self, items: [Formula], separator: Str, inside: Binding) {
  for i, item in items {
    @write_after(if i == 0 { "" } else { separator }, item, inside)
  }
}

fn Writer.write_terms(edit self, terms: Bag, separator: Str, inside: Binding) {
  @write_list(@listed(terms), separator, inside)
}

// Lists the terms with the constants last, and leaves out repeats that couldn't fit. One omitted
// term at the end stands for them all.
fn Writer.listed(self, terms: Bag) -> List<Formula> {
  var shown = terms.entries
    .filter(entry => not @omitted.has(entry.formula))
    .flat_map(entry => List.filled(min(entry.count, @limit), entry.formula))
    .sorted_by(formula => @formulas.is_constant(formula))
  if terms.entries.first_where(entry => @omitted.has(entry.formula)) is some(rest) {
    shown.push(rest.formula)
  }

  shown
}

fn Writer.write_product(edit self, factors: Bag) {
  var above = List<Formula>(), below = List<Formula>(), sign = ""
  for factor in @listed(factors) {
    match @formulas.node(factor) {
      :minus_sign => sign = "-"
      :ordered(:reciprocal, [divisor]) if not @omitted.has(factor) => below.push(divisor)
      else => above.push(factor)
    }
  }

  @output.add(sign)
  if above.is_empty() { @output.add("1") }
  @write_list(above, " * ", :product)
  for divisor in below { @write_after(" / ", divisor, :product) }
}

fn Writer.write_inequality(edit self, sides: [Formula], forward: Str, backward: Str) {
  if @formulas.is_constant(sides[0]) {
    @write_list(sides.reversed(), backward, :comparison)
  } else {
    @write_list(sides, forward, :comparison)
  }
}

fn Writer.write_call(edit self, call: pool.Call) {
  @output.add("{call.function}(")
  @write_list(call.arguments, ", ", :anything)
  if not call.filter.is_empty() {
    @write_keyword("where")
    @write_terms(call.filter, " and ", :both)
  }

  if call.window is some(window) {
    @write_keyword("over")
    @output.add(window)
  }

  @output.add(")")
}

fn Writer.write_keyword(edit self, keyword: Str) {
  @output.add(if @output.ends_with("(") { "{keyword} " } else { " {keyword} " })
}
