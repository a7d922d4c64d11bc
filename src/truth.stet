// What a condition means in SQL, as it's written and as it's stored. Only claims use this.
import ./pool { Formula, Node, Pool }
import ./syntax { Operation }
import ./bag { Bag }

// The values of some formulas in one row of data. One that's absent is null.
pub type Row = Map<Formula, Int>

// A test of a null is unknown, and so is its opposite. A filter keeps a row only for `yes`.
pub type Truth = yes | no | unknown

spec fn known(is_true: Bool) -> Truth {
  if is_true { :yes } else { :no }
}

spec fn opposite(truth: Truth) -> Truth {
  match truth {
    :yes => :no
    :no => :yes
    :unknown => :unknown
  }
}

// Returns none unless this is a comparison, or a test for null or of a list.
pub spec fn as_written(operation: Operation, operands: [Formula], row: Row) -> Truth? {
  subject = try operands.first()
  match operation {
    :parentheses | :minus | :logical_not => none
    :is_null => known(not row.has(subject))
    :is_not_null => known(row.has(subject))
    :is_in => is_among(subject, operands[1..], row)
    :is_not_in => opposite(is_among(subject, operands[1..], row))
    else => if operands.size == 2 { compared(operation, subject, operands[1], row) } else { none }
  }
}

spec fn compared(operation: Operation, left: Formula, right: Formula, row: Row) -> Truth {
  a = row.get(left) else return :unknown
  b = row.get(right) else return :unknown
  match operation {
    :equal => known(a == b)
    :unequal => known(a != b)
    :less => known(a < b)
    :at_most => known(a <= b)
    :greater => known(a > b)
    :at_least => known(a >= b)
    else => :unknown
  }
}

spec fn is_among(subject: Formula, choices: [Formula], row: Row) -> Truth {
  if not row.has(subject) { return :unknown }
  if any choice in choices { row.get(choice) == row.get(subject) } { return :yes }
  if every choice in choices { row.has(choice) } { :no } else { :unknown }
}

// Returns none unless the formula is such a test, or the opposite of one.
pub spec fn as_stored(formulas: Pool, formula: Formula, row: Row) -> Truth? {
  node = try formulas.find(formula)
  :ordered(:logical_not, [inner]) = node else return of_test(formulas, node, row)
  opposite(try of_test(formulas, try formulas.find(inner), row))
}

spec fn of_test(formulas: Pool, node: Node, row: Row) -> Truth? {
  match node {
    :ordered(:less, [left, right]) => compared(:less, left, right, row)
    :ordered(:at_most, [left, right]) => compared(:at_most, left, right, row)
    :ordered(:is_null, [subject, ..]) => known(not row.has(subject))
    :ordered(:is_in, [subject, list]) => {
      :unordered(:choices, choices) = try formulas.find(list) else return none
      is_in_bag(subject, choices, row)
    }
    :unordered(:equal, sides) => are_alike(sides, row)
    :unordered(:unequal, sides) => opposite(are_alike(sides, row))
    else => none
  }
}

spec fn is_in_bag(subject: Formula, choices: Bag, row: Row) -> Truth {
  if not row.has(subject) { return :unknown }
  if any choice in choices.entries { row.get(choice.formula) == row.get(subject) } { return :yes }
  if every choice in choices.entries { row.has(choice.formula) } { :no } else { :unknown }
}

spec fn are_alike(sides: Bag, row: Row) -> Truth {
  if any side in sides.entries { not row.has(side.formula) } { return :unknown }
  known(every a in sides.entries {
    every b in sides.entries { row.get(a.formula) == row.get(b.formula) }
  })
}
