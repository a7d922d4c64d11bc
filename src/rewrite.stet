// Substitutes metric names into one report, and checks that its meaning hasn't changed.
import ./catalog { Catalog }
import ./edits { Edit }
import ./lexer { Span }
import ./search { Applied, Finding }

// Each `at` is a position in the original text.
pub data Rewritten { text: Text, findings: List<Finding>, applied: List<Applied> }

// If `only` names any metrics, the other metrics' copies are left, and their findings dropped.
pub fn rewrite(official: Catalog, source: Str, only: [Text] = []) -> Rewritten {
  claim if succeeds and result.text != source { means_the_same(official, source, result.text) }
  claim if succeeds and result.findings.size == 0 { result.text == source }

  // The text is made by editing the source. With `only`, what that gave may be edited in turn.
  claim if succeeds {
    last edits.apply(original, _, _) returned edited
      and (original == source or only.size > 0)
      and result.text == edited
  }

  claim before edits.apply(original, _, _) {
    original == source or (last edits.apply(_, _, _) returned edited and original == edited)
  }

  // With `only`, no other metric's name is put in.
  claim before edits.apply(_, _, changes) {
    every change in changes { names_no_unchosen(change, only) }
  }

  var pass = make_pass(official, source, only)
  var findings = pass.findings, origins = List<List<Size>>()
  applied = pass.applied

  // With just some of a chain's names in, its other terms may be shared out differently, and give a
  // chosen metric another copy. That's named now, so that a second run changes nothing.
  while pass.was_partial {
    origins.push(edits.origins(pass.source, pass.commented_gaps, pass.changes))
    pass = make_pass(official, pass.text, only) catch _ { panic("a substitution broke the report") }
    add_replacements(edit findings, pass, origins)
  }

  if pass.text != source and not means_the_same(official, source, pass.text) {
    panic("a substitution would have changed what the report computes")
  }

  Rewritten { text: pass.text, findings, applied }
}

spec fn names_no_unchosen(change: Edit, only: [Text]) -> Bool {
  only.size == 0 or any metric in only { search.names_no_other(change, metric) }
}

// One search of `source`, and the `text` that its changes make of it.
data Pass {
  source: Text,
  commented_gaps: List<Span>,
  findings: List<Finding>,
  applied: List<Applied>,
  changes: List<Edit>,
  text: Text,
  was_partial: Bool,  // some copies got their names, and some didn't
}

fn make_pass(official: Catalog, source: Str, only: [Text]) -> Pass {
  claim if succeeds and result.changes.size > 0 { has_copy(result.findings) }
  claim if succeeds and result.changes.size == 0 {
    result.text == source and not result.was_partial
  }

  report = official.read_report(source)

  // Every metric competes, chosen or not, so that a chosen one can't take what belongs to another.
  (found, applied) = search.find(official, report)
  findings = found.filter(finding => is_chosen(finding.metric, only))
  var changes = List<Edit>()
  for finding in findings {
    if finding.verdict is :exact(needed) { changes.extend(needed) }
  }

  text = edits.apply(source, report.commented_gaps, changes)
  was_partial = not changes.is_empty()
    and found.any(finding => finding.verdict is :exact(_) and not is_chosen(finding.metric, only))
  Pass {
    source,
    commented_gaps: report.commented_gaps,
    findings,
    applied,
    changes,
    text,
    was_partial,
  }
}

spec fn has_copy(findings: [Finding]) -> Bool {
  any finding in findings { finding.verdict is :exact(_) }
}

fn is_chosen(metric: Text, only: [Text]) -> Bool { only.is_empty() or only.has(metric) }

// Adds a later pass's replacements, in place of any earlier ones whose names they took in.
// `origins` leads back through each earlier pass.
fn add_replacements(edit findings: List<Finding>, later: Pass, origins: [List<Size>]) {
  claim if old findings.size > 0 and (later.changes.size == 0 or has_copy(later.findings)) {
    findings.size > 0
  }

  for change in later.changes {
    first = traced(origins, change.span.start)
    last = traced(origins, change.span.end - 1)
    findings.retain(finding => finding.verdict is :near(_) or not first <= finding.at <= last)
  }

  for finding in later.findings {
    if finding.verdict is :exact(_) {
      findings.push(Finding { ..finding, at: traced(origins, finding.at) })
    }
  }

  findings.sort_by(finding => finding.at)
}

fn traced(origins: [List<Size>], at: Size) -> Size {
  var origin = at
  for earlier in reverse origins { origin = earlier[origin] }
  origin
}

// Reads both texts afresh, and compares the normalized formula of each `let` and `show`.
fn means_the_same(official: Catalog, before: Str, after: Str) -> Bool {
  first = official.read_report(before) catch _ { return false }
  second = official.read_report_into(first.formulas, after) catch _ { return false }
  first.pieces.map(piece => piece.formula) == second.pieces.map(piece => piece.formula)
}
