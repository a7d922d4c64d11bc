// Works out the edits that put a metric's name in the place of a copy.
import ./edits { Edit }
import ./lexer { Span }
import ./normalize { Piece, Term }
import ./syntax { Chain }

// If the copy has all of the metric's signs flipped, its name is negated.
pub data Name { metric: Str, is_negated: Bool = false }

// The edit writes this metric's name, or no name at all.
pub spec fn names_no_other(change: Edit, metric: Str) -> Bool {
  change.text == "[{metric}]" or change.text == "-[{metric}]" or not change.text.has('[')
}

pub fn Name.in_place_of_piece(self, piece: Piece) -> List<Edit> {
  claim every change in result { names_no_other(change, @metric) }

  @after(if piece.minus is some(minus) { :minus(minus.operator) } else { :other }, piece.span)
}

// The name takes the place of the term at the first of the positions. The others go, each with its
// operator.
pub fn Name.in_place_of_terms(self, chain: Chain, terms: [Term], positions: [Size]) -> List<Edit> {
  proved require normalize.is_in_order(terms)

  claim every change in result { names_no_other(change, @metric) }

  // No edit reaches outside the chain, or into a term that isn't selected, or its operator.
  claim every change in result {
    normalize.start_of(terms[0]) <= change.span.start
      and change.span.end <= terms[terms.size - 1].piece.span.end
      and every n, term in terms {
        positions.has(n)
          or change.span.end <= normalize.start_of(term)
          or term.piece.span.end <= change.span.start
      }
  }

  removals = positions[1..].map(position => Edit {
    span: Span { start: terms[position - 1].piece.span.end, end: terms[position].piece.span.end },
    text: "",
  })

  first = terms[positions[0]]
  removals + @after(operator_of(chain, first), first.piece.span)
}

// What's written just before a copy. Only these three operators ever have to change.
type Operator = plus(Span) | minus(Span) | slash(Span) | other

fn operator_of(chain: Chain, term: Term) -> Operator {
  span = term.operator else return :other
  if term.piece.minus is not none { return :minus(span) }
  if term.is_inverted { return :slash(span) }
  if chain is :sum { :plus(span) } else { :other }
}

// Writes the name over the span. The copy took in any `-` or `/` before it, so the name needs that
// changed to `+` or `*`. A negated name is subtracted where it can be, and otherwise gets a sign.
fn Name.after(self, operator: Operator, span: Span) -> List<Edit> {
  plain = Edit { span, text: "[{@metric}]" }
  signed = Edit { span, text: "-[{@metric}]" }
  match (operator, @is_negated) {
    (:plus(_) | :other, false) | (:minus(_), true) => [plain]
    (:plus(at), true) => [Edit { span: at, text: "-" }, plain]
    (:minus(at), false) => [Edit { span: at, text: "+" }, plain]
    (:slash(at), false) => [Edit { span: at, text: "*" }, plain]
    (:slash(at), true) => [Edit { span: at, text: "*" }, signed]
    (:other, true) => [signed]
  }
}
