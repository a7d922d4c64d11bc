// Finds the copies of metrics in a report. It works from the outside in, and doesn't look inside
// what it has found, so where matches nest the largest wins.
import ./catalog { Metric }
import ./edits { Edit }
import ./normalize { Piece }
import ./pool { Formula }

// `at` is the byte where the formula starts.
pub data Finding { at: Size, metric: Text, verdict: Verdict }

pub type Verdict = exact(List<Edit>)

// Returns the findings in the order of the text.
pub fn find(metrics: [Metric], pieces: [Piece]) -> List<Finding> {
  var search = Search { names: Map.of(metrics, metric => (metric.formula, metric.name)) }
  for piece in pieces { search.visit(piece) }
  search.findings.sorted_by(finding => finding.at)
}

type Search { names: Map<Formula, Text>, findings: List<Finding> = [] }

fn Search.visit(edit self, piece: Piece) {
  // An alias is dealt with where it's defined.
  if piece.form is :reference { return }

  // Parentheses belong to the surrounding text.
  if piece.form is :parentheses(inner) { return @visit(inner) }

  if @names.get(piece.formula) is some(metric) {
    change = Edit { span: piece.span, text: "[{metric}]" }
    @findings.push(Finding { at: piece.span.start, metric, verdict: :exact([change]) })
    return
  }

  match piece.form {
    :reference | :parentheses(_) => {}
    :chain(_, terms) => for term in terms { @visit(term.piece) }
    :other(parts) => for part in parts { @visit(part) }
  }
}
