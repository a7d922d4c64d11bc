// Expands aliases and metric names, and finds the normalized formula of each piece of the text.
import ./algebra
import ./bag { Bag }
import ./lexer { Mistake, Span }
import ./pool { Formula, Pool, TooLarge }
import ./syntax { Chain, Definition, Expr, Operation }
import ./truth

// A stretch of text, and the formula that it stands for. A subtracted term is read as it would be
// at the front of its sum, so the last piece of `x - a * b` stands for `-a * b`, with the factors
// `-a` and `b`. That term and its first factor each have a `minus`.
pub type Piece {
  pub readonly span: Span,
  pub readonly formula: Formula,
  pub readonly form: Form,
  pub readonly minus: Minus? = none,
}
  claim if @form is :chain(_, terms) { is_in_order(terms) }
  claim if @minus is not none and @form is :other([unsigned]) { unsigned.span == @span }

pub type Form =
  | reference(is_alias: Bool)  // or else a metric's name
  | parentheses(Piece)
  | whole(Piece)  // all that follows a call's `where`, or all of a `show`
  | chain(Chain, List<Term>)
  | other(List<Piece>)

// A sum's `-`, which is part of a piece's formula though it's outside the piece's span. `unsigned`
// is the formula without it.
pub data Minus { operator: Span, unsigned: Formula }

// `adds` is what the term contributes to its chain, after any subtraction or division. A first term
// has an operator only if it has a `minus`.
pub data Term { operator: Span?, is_inverted: Bool, piece: Piece, adds: Bag }

// The formula that the term's own chain adds, subtracts, multiplies or divides by.
pub fn Term.operand(self) -> Formula {
  if @is_inverted and @piece.minus is some(minus) { minus.unsigned } else { @piece.formula }
}

// Returns a subtracted product as it reads without the sum's `-`, and none for any other piece.
pub fn Piece.unsigned_product(self, formulas: Pool) -> Piece? {
  minus = try @minus
  :chain(:product, signed) = @form else return none
  Piece { minus: some(_), form: :other([first]), .. } =
    signed[0].piece else panic("the first factor has the minus sign")

  var factors: List<Term> = [factor(formulas, none, first)]
  factors.extend(signed[1..])
  Piece { span: @span, formula: minus.unsigned, form: :chain(:product, factors) }
}

fn factor(formulas: Pool, operator: Span?, take piece: Piece) -> Term {
  adds = algebra.own_terms(formulas, :product, piece.formula)
  Term { operator, is_inverted: false, piece, adds }
}

// Each term comes after all the earlier ones, and its operator is in between.
pub spec fn is_in_order(terms: [Term]) -> Bool {
  every j in 0..terms.size {
    every i in 0..j { terms[i].piece.span.end <= start_of(terms[j]) }
      and (if terms[j].operator is some(operator) { operator.end <= terms[j].piece.span.start })
  }
}

pub spec fn start_of(term: Term) -> Int { term.operator?.start else term.piece.span.start }

// The names that have been defined so far. A formula sees only those above it, so none is circular.
pub type Scope {
  pub formulas: Pool,
  metrics: Map<Text, Formula> = Map(),
  aliases: Map<Text, Formula> = Map(),
  columns: Set<Text> = Set(),
}

pub fn Scope.new() -> Scope { Scope { formulas: Pool.new() } }

// Returns a scope with these metrics but not these aliases. `formulas` has to include this scope's.
pub fn Scope.for_another_file(self, take formulas: Pool) -> Scope {
  Scope { formulas, metrics: @metrics }
}

pub fn Scope.has_metric(self, name: Str) -> Bool { @metrics.has(name) }

pub fn Scope.define_alias(edit self, definition: Definition) -> Piece {
  name = definition.name
  if @aliases.has(name.text) {
    fail Mistake { at: name.span.start, message: "`{name.text}` is defined twice" }
  }

  // The earlier use was read as a column. If it meant this alias, it could match the wrong metric.
  if @columns.has(name.text) {
    fail Mistake { at: name.span.start, message: "`{name.text}` is used above its definition" }
  }

  piece = @normalize(definition.value)
  @aliases[name.text] = piece.formula
  piece
}

pub fn Scope.define_metric(edit self, definition: Definition) -> Formula {
  name = definition.name
  if @metrics.has(name.text) {
    fail Mistake { at: name.span.start, message: "[{name.text}] is defined twice" }
  }

  formula = @normalize(definition.value).formula
  @metrics[name.text] = formula
  formula
}

// A lone column isn't a formula that anybody copied, so it isn't marked as a whole one.
pub fn Scope.show(edit self, definition: Definition) -> Piece {
  piece = @normalize(definition.value)
  if @formulas.node(piece.formula) is :column(_) { return piece }
  Piece { span: piece.span, formula: piece.formula, form: :whole(piece) }
}

pub fn Scope.normalize(edit self, expr: Expr) -> Piece {
  @piece(expr) catch TooLarge {} {
    fail Mistake { at: expr.span.start, message: "this formula is too large to expand" }
  }
}

fn Scope.piece(edit self, expr: Expr) -> Piece {
  claim if succeeds { result.span == expr.span }

  span = expr.span
  match expr.shape {
    :literal(text) => Piece { span, formula: @formulas.add(:literal(text)), form: :other([]) }
    :name(name) => {
      if @aliases.get(name) is some(formula) {
        return Piece { span, formula, form: :reference(true) }
      }

      @columns.add(name)
      Piece { span, formula: @formulas.add(:column(name)), form: :other([]) }
    }
    :metric(name) => {
      formula = @metrics.get(name)
        else fail Mistake { at: span.start, message: "[{name}] hasn't been defined in the catalog" }
      Piece { span, formula, form: :reference(false) }
    }
    :chain(chain, written) => {
      terms = @terms(chain, written)
      formula = algebra.combine(edit @formulas, chain, Bag.union(terms.map(term => term.adds)))
      Piece { span, formula, form: :chain(chain, terms) }
    }
    :operation(:parentheses, [written]) => {
      inner = @piece(written)
      Piece { span, formula: inner.formula, form: :parentheses(inner) }
    }
    :operation(operation, written) => {
      operands = written.map(operand => @piece(operand))
      formula = apply(edit @formulas, operation, operands.map(operand => operand.formula))
      Piece { span, formula, form: :other(operands) }
    }
    :call(call) => @call(span, call)
  }
}

fn Scope.terms(edit self, chain: Chain, written: [syntax.Term]) -> List<Term> {
  proved require syntax.is_in_order(written)
  claim if succeeds { is_in_order(result) }
  claim if succeeds {
    result.size == written.size and every n, term in result { is_placed_as(term, written[n]) }
  }

  var terms = List<Term>()
  for done, term in written {
    invariant terms.size == done and every n in 0..done { is_placed_as(terms[n], written[n]) }

    terms.push(@term(chain, term))
  }

  terms
}

spec fn is_placed_as(term: Term, written: syntax.Term) -> Bool {
  term.piece.span == written.value.span and term.operator == written.operator
}

fn Scope.term(edit self, chain: Chain, term: syntax.Term) -> Term {
  claim if succeeds { is_placed_as(result, term) }

  var piece = @piece(term.value)
  if term.is_inverted and chain is :sum {
    piece = @subtracted(term.operator else panic("a first term isn't subtracted"), piece)
  }

  formula = if term.is_inverted and chain is :product {
    @formulas.add(:ordered(:reciprocal, [piece.formula]))
  } else {
    piece.formula
  }

  adds = algebra.terms_of(edit @formulas, chain, formula)
  Term { operator: term.operator, is_inverted: term.is_inverted, piece, adds }
}

// Makes a sum's `-` the minus sign of the piece that follows it.
fn Scope.subtracted(edit self, operator: Span, take piece: Piece) -> Piece {
  require operator.end <= piece.span.start
  claim if succeeds { result.span == old piece.span }

  span = piece.span
  minus = Minus { operator, unsigned: piece.formula }
  formula = algebra.negate(edit @formulas, piece.formula)
  var form: Form = if piece.form is :chain(:product, _) { take piece.form } else { :other([piece]) }
  if edit form is :chain(_, factors) {
    first = @subtracted(operator, factors.remove(0).piece)
    factors.insert(0, factor(@formulas, operator, first))
  }

  Piece { span, formula, form, minus }
}

fn Scope.call(edit self, span: Span, call: syntax.Call) -> Piece {
  claim if succeeds { result.span == span }

  // Calls with different functions or windows, such as `div` and `safe_divide`, stay different.
  claim if succeeds {
    @formulas.find(result.formula) is some(:call(stored))
      and stored.function == call.function
      and stored.window == call.window
  }

  // A call keeps each condition of its `where`, and gains none.
  claim if succeeds and @formulas.find(result.formula) is some(:call(stored)) {
    if call.filter is some(written) {
      result.form is :other(pieces)
        and pieces.last() is some(last)
        and last.span == written.span
        and algebra.are_conditions_of(stored.filter, @formulas, last.formula)
    } else {
      stored.filter.entries.size == 0
    }
  }

  var parts = call.arguments.map(argument => @piece(argument))
  arguments = parts.map(part => part.formula)
  var filter = Bag.empty()
  if call.filter is some(written) {
    condition = @piece(written)
    filter = algebra.terms_of(edit @formulas, :all_of, condition.formula)
    parts.push(Piece { span: condition.span, formula: condition.formula, form: :whole(condition) })
  }

  normalized = pool.Call { function: call.function, arguments, filter, window: call.window }
  Piece { span, formula: @formulas.add(:call(normalized)), form: :other(parts) }
}

fn apply(edit formulas: Pool, operation: Operation, take operands: List<Formula>) -> Formula {
  // A condition holds for just the same rows once it's normalized, nulls included.
  claim every row: truth.Row {
    if succeeds and truth.as_written(operation, old operands, row) is some(meant) {
      truth.as_stored(formulas, result, row) == meant
    }
  }

  node: pool.Node = match operation {
    :parentheses => return operands[0]
    :minus => return algebra.negate(edit formulas, operands[0])
    :logical_not => :ordered(:logical_not, operands)
    :equal => :unordered(:equal, sides(operands))
    :unequal => :unordered(:unequal, sides(operands))
    :less => :ordered(:less, operands)
    :at_most => :ordered(:at_most, operands)
    :greater => :ordered(:less, operands.reversed())
    :at_least => :ordered(:at_most, operands.reversed())
    :is_null => :ordered(:is_null, operands)
    :is_not_null => :ordered(:logical_not, [formulas.add(:ordered(:is_null, operands))])
    :is_in => list_test(edit formulas, operands)
    :is_not_in => {
      is_in = list_test(edit formulas, operands)
      :ordered(:logical_not, [formulas.add(is_in)])
    }
  }

  formulas.add(node)
}

fn sides(operands: [Formula]) -> Bag {
  claim if succeeds and operands.size == 2 {
    bag.lists(result.entries, operands[0])
      and bag.lists(result.entries, operands[1])
      and every side in result.entries {
        side.formula == operands[0] or side.formula == operands[1]
      }
  }

  Bag.of(operands)
}

fn list_test(edit formulas: Pool, operands: [Formula]) -> pool.Node {
  claim if succeeds {
    result is :ordered(:is_in, [subject, list])
      and subject == operands[0]
      and formulas.find(list) is some(:unordered(:choices, choices))
      and (every entry in choices.entries { operands[1..].has(entry.formula) })
      and (every choice in operands[1..] { bag.lists(choices.entries, choice) })
  }

  choices = formulas.add(:unordered(:choices, Bag.of(operands[1..]).distinct()))
  :ordered(:is_in, [operands[0], choices])
}
