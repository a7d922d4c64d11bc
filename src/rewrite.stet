// Substitutes metric names into one report, and checks that its meaning hasn't changed.
import ./catalog { Catalog }
import ./edits { Edit }
import ./lexer { Span }
import ./naming
import ./search { Applied, Finding }

// Each position is one in the original text.
pub data Rewritten { text: Text, findings: List<Finding>, applied: List<Applied> }

// If `only` names any metrics, the other metrics' copies are left, and their findings dropped.
pub fn rewrite(official: Catalog, source: Str, only: [Text] = []) -> Rewritten {
  claim if succeeds and result.text != source { means_the_same(official, source, result.text) }
  claim if succeeds and result.findings.size == 0 { result.text == source }

  // If a full run gives no note, there's nothing to find in its text, and so a check of it passes.
  claim if succeeds and only.size == 0 and (every each in result.findings { not each.is_note() }) {
    survey(official, result.text).findings.size == 0
  }

  claim if succeeds and survey(official, source).findings.size == 0 { result.findings.size == 0 }

  // The text is made by editing the source itself, and each edit is a reported replacement's. With
  // `only`, none puts in another metric's name.
  claim if succeeds {
    last edits.apply(original, _, changes) returned edited
      and original == source
      and result.text == edited
      and every change in changes {
        is_part_of_any(change, result.findings) and names_no_unchosen(change, only)
      }
  }

  first = survey(official, source)

  // The notes are always a full run's, and any metric's name can bring one about. So with `only`,
  // every name is put in just to find the notes, and the chosen ones are put in to make the text.
  full = substitute(official, source, first, [])
  named = if only.is_empty() { full } else { substitute(official, source, first, only) }
  if named.text != source and not means_the_same(official, source, named.text) {
    panic("a substitution would have changed what the report computes")
  }

  notes = notes_of(first.findings, full.left).filter(note => is_chosen(note.metric, only))
  findings = (named.copies + notes).sorted_by(finding => finding.at)
  Rewritten { text: named.text, findings, applied: first.applied }
}

spec fn is_part_of_any(change: Edit, findings: [Finding]) -> Bool {
  any finding in findings { finding.verdict is :exact(changes) and changes.has(change) }
}

spec fn names_no_unchosen(change: Edit, only: [Text]) -> Bool {
  only.size == 0 or any metric in only { naming.names_no_other(change, metric) }
}

spec fn keeps_to(finding: Finding, only: [Text]) -> Bool {
  if finding.verdict is :exact(changes) {
    every change in changes { names_no_unchosen(change, only) }
  } else {
    true
  }
}

fn is_chosen(metric: Text, only: [Text]) -> Bool { only.is_empty() or only.has(metric) }

// What one search of a text found. Every metric competes, chosen or not, so that a chosen one can't
// take what belongs to another.
type Survey { findings: List<Finding>, applied: List<Applied>, commented_gaps: List<Span> }
  claim every finding in @findings { finding.names_only_its_metric() }

fn survey(official: Catalog, text: Str) -> Survey {
  report = official.read_report(text)
  (findings, applied) = search.find(official, report)
  Survey { findings, applied, commented_gaps: report.commented_gaps }
}

fn chosen_copies(findings: [Finding], only: [Text]) -> List<Finding> {
  proved require every finding in findings { finding.names_only_its_metric() }
  claim every each in result { keeps_to(each, only) }

  findings.filter(finding => not finding.is_note() and is_chosen(finding.metric, only))
}

// A name can make a near miss with the terms beside it, so a run also gives the notes that are
// `left` in its new text.
fn notes_of(first: [Finding], left: [Finding]) -> List<Finding> {
  claim if result.size == 0 {
    every each in left { not each.is_note() }
  }

  claim every each in result { each.is_note() }
  claim if first.size == 0 and left.size == 0 { result.size == 0 }

  notes = first.filter(each => each.is_note())
  given = Set.of(notes.map(note => (note.at, note.metric)))
  notes + left.filter(each => each.is_note() and not given.has((each.at, each.metric)))
}

// `left` has what a search of the text still finds, at its place in the source.
data Substituted { text: Text, copies: List<Finding>, left: List<Finding> }

// With some of a chain's names in, its other terms may be shared out differently, and give a chosen
// metric another copy. So the new text is searched in turn, and a second run changes nothing. Such
// a copy is traced back to the source, which is the only text that's ever edited.
fn substitute(official: Catalog, source: Str, first: Survey, only: [Text]) -> Substituted {
  claim last edits.apply(original, _, changes) returned edited
    and original == source
    and result.text == edited
    and every change in changes {
      is_part_of_any(change, result.copies) and names_no_unchosen(change, only)
    }

  claim if result.copies.size == 0 { result.text == source }
  claim if first.findings.size == 0 { result.copies.size == 0 and result.left.size == 0 }
  claim if only.size == 0 and survey(official, source) returns again and again == first {
    (every each in result.left { each.is_note() })
      and survey(official, result.text).findings.size == result.left.size
  }

  gaps = first.commented_gaps
  var copies = chosen_copies(first.findings, only)
  loop {
    invariant every each in copies { keeps_to(each, only) }
    invariant (copies.size == 0) == (chosen_copies(first.findings, only).size == 0)

    changes = changes_of(copies)
    text = edits.apply(source, gaps, changes)
    if copies.is_empty() { return Substituted { text, copies, left: first.findings } }

    later = survey(official, text) catch _ { panic("a substitution broke the report") }
    origins = edits.origins(source, gaps, changes)
    more = chosen_copies(later.findings, only)
    if more.is_empty() {
      return Substituted { text, copies, left: later.findings.map(each => traced(each, origins)) }
    }

    for each in more { add_copy(edit copies, traced(each, origins)) }
  }
}

fn changes_of(copies: [Finding]) -> List<Edit> {
  claim every change in result { is_part_of_any(change, copies) }

  copies.flat_map(each => each.changes())
}

fn traced(finding: Finding, origins: [Size]) -> Finding {
  claim every only: [Text] {
    if keeps_to(finding, only) { keeps_to(result, only) }
  }

  at = origins[finding.at]
  :exact(changes) = finding.verdict else return Finding { ..finding, at }
  moved = changes.map(change => Edit {
    span: Span { start: origins[change.span.start], end: origins[change.span.end] },
    text: change.text,
  })

  Finding { at, metric: finding.metric, verdict: :exact(moved) }
}

// The later copy's edits take the place of any that they cover. If it takes in an earlier name, it
// stands for all of that copy.
fn add_copy(edit copies: List<Finding>, later: Finding) {
  claim every only: [Text] {
    if keeps_to(later, only) and (every each in old copies { keeps_to(each, only) }) {
      every each in copies { keeps_to(each, only) }
    }
  }

  var changes = later.changes(), others = List<Finding>()
  for earlier in copies {
    rest = earlier.changes().filter(change => not later.covers(change.span.start))
    if later.covers(earlier.at) {
      changes.append(rest)
    } else {
      others.push(Finding { ..earlier, verdict: :exact(rest) })
    }
  }

  copies = others + [Finding { ..later, verdict: :exact(changes) }]
}

// Reads both texts afresh, and compares the normalized formula of each `let` and `show`.
fn means_the_same(official: Catalog, before: Str, after: Str) -> Bool {
  first = official.read_report(before) catch _ { return false }
  second = official.read_report_into(first.formulas, after) catch _ { return false }
  first.pieces.map(piece => piece.formula) == second.pieces.map(piece => piece.formula)
}
