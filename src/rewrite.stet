// Substitutes metric names into one report, and checks that its meaning hasn't changed.
import ./catalog { Catalog }
import ./edits { Edit }
import ./search { Applied, Finding }

// The positions are in the original text.
pub data Rewritten { text: Text, findings: List<Finding>, applied: List<Applied> }

// If `only` names any metrics, the other metrics' copies are left, and their findings dropped.
pub fn rewrite(official: Catalog, source: Str, only: [Text] = []) -> Rewritten {
  claim if succeeds and result.text != source { means_the_same(official, source, result.text) }
  claim if succeeds and result.findings.size == 0 { result.text == source }
  claim if succeeds {
    last edits.apply(original, _, _) returned edited
      and original == source
      and result.text == edited
  }

  report = official.read_report(source)

  // Every metric competes, chosen or not, so that a chosen one can't take what belongs to another.
  (found, applied) = search.find(official, report)
  findings = found.filter(finding => only.is_empty() or only.has(finding.metric))
  var changes = List<Edit>()
  for done, finding in findings {
    invariant done > 0 or changes.size == 0

    if finding.verdict is :exact(needed) { changes.extend(needed) }
  }

  text = edits.apply(source, report.commented_gaps, changes)
  if text != source and not means_the_same(official, source, text) {
    panic("a substitution would have changed what the report computes")
  }

  Rewritten { text, findings, applied }
}

// Reads both texts afresh, and compares the normalized formula of each `let` and `show`.
fn means_the_same(official: Catalog, before: Str, after: Str) -> Bool {
  first = official.read_report(before) catch _ { return false }
  second = official.read_report_into(first.formulas, after) catch _ { return false }
  first.pieces.map(piece => piece.formula) == second.pieces.map(piece => piece.formula)
}
