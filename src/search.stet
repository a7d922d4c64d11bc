// Finds the copies of metrics in a report. It works from the outside in, and doesn't look inside
// what it has found, so where matches nest the largest wins.
import ./catalog { Catalog, Pattern }
import ./cover { Offer }
import ./edits { Edit }
import ./lexer { Span }
import ./normalize { Piece, Term }
import ./pool { Pool }
import ./syntax { Chain }

// `at` is the byte where the formula starts.
pub data Finding { at: Size, metric: Text, verdict: Verdict }

pub type Verdict = exact(List<Edit>)

// Returns the findings in the order of the text.
pub fn find(official: Catalog, take formulas: Pool, pieces: [Piece]) -> List<Finding> {
  var search = Search { official, formulas }
  for piece in pieces { search.visit(piece) }
  search.findings.sorted_by(finding => finding.at)
}

type Search { official: read Catalog, formulas: Pool, findings: List<Finding> = [] }

fn Search.visit(edit self, piece: Piece) {
  // An alias is dealt with where it's defined.
  if piece.form is :reference { return }

  // Parentheses belong to the surrounding text.
  if piece.form is :parentheses(inner) { return @visit(inner) }

  if @official.sought.get(piece.formula) is some(metric) {
    change = Edit { span: piece.span, text: "[{metric}]" }
    @findings.push(Finding { at: piece.span.start, metric, verdict: :exact([change]) })
    return
  }

  match piece.form {
    :reference | :parentheses(_) => {}
    :chain(chain, terms) => @visit_chain(chain, terms)
    :other(parts) => for part in parts { @visit(part) }
  }
}

// Some of a chain's terms that match a pattern.
data Selection { pattern: Pattern, positions: List<Size>, size: Int }

// Takes the largest selection until there's none, and then looks inside the terms that are left.
fn Search.visit_chain(edit self, chain: Chain, terms: [Term]) {
  var free = List.filled_by(terms.size, position => Offer { position, terms: terms[position].adds })
  var selections = List<Selection>()
  official = @official
  for pattern in official.patterns {
    if pattern.chain == chain and @select(pattern, free, terms.size) is some(selection) {
      selections.push(selection)
    }
  }

  while selections.min_by(selection => selection.precedence()) is some(best) {
    at = terms[best.positions[0]].piece.span.start
    @findings.push(Finding { at, metric: best.pattern.metric, verdict: :exact(best.edits(terms)) })

    taken = Set.of(best.positions)
    free.retain(offer => not taken.has(offer.position))
    selections = selections.filter_map(earlier => @select(earlier.pattern, free, terms.size))
  }

  for offer in free { @visit(terms[offer.position].piece) }
}

fn Search.select(self, pattern: Pattern, free: [Offer], chain_size: Size) -> Selection? {
  positions = try cover.find(pattern.terms, free)

  // `x - a + b` is `x - [m]`, but `b - a` by itself is a formula of its own, and not `-[m]`.
  if pattern.is_negated and pattern.chain is :sum and positions.size == chain_size { return none }

  Selection { pattern, positions, size: @formulas.size(pattern.formula) }
}

// The lowest goes first. Of those that tie, it's the first in the catalog.
fn Selection.precedence(self) -> (Int, Bool) { (-@size, @pattern.is_negated) }

// The name takes the place of the first selected term. The others go, each with its operator.
fn Selection.edits(self, terms: [Term]) -> List<Edit> {
  var changes = @positions[1..].map(position => Edit {
    span: Span { start: terms[position - 1].piece.span.end, end: terms[position].piece.span.end },
    text: "",
  })

  first = terms[@positions[0]]
  is_subtracted = @pattern.is_negated and @pattern.chain is :sum and first.operator is not none
  if first.operator is some(operator) and first.is_inverted != is_subtracted {
    changes.push(Edit {
      span: operator,
      text: if is_subtracted { "-" } else { @pattern.chain.operator },
    })
  }

  sign = if @pattern.is_negated and not is_subtracted { "-" } else { "" }
  changes.push(Edit { span: first.piece.span, text: "{sign}[{@pattern.metric}]" })
  changes
}
