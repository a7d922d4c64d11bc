// Tests the rules on generated catalogs and reports, against an evaluator that shares no code
// with the program.
import random { Rng }
import ./catalog
import ./rewrite { Rewritten }
import ./testing/drawn { Sample, acceptances, crowded_row, rewritten, sample }
import ./testing/reference { comments }
import ./testing/samples { chain_kinds, invent, pick, typed }

// Where the findings are, and for which metrics. A note's wording follows the catalog's terms.
fn Rewritten.outline(self) -> List<Text> {
  @findings.map(finding => "{finding.at} {finding.metric} {finding.is_note()}")
}

test "with acceptances, values stay, a second run changes nothing, and `in` holds" (seed: u64) {
  var rng = random.new(seed)
  for kind in chain_kinds {
    var metrics = "", report = "title 'A'\n", formulas = List<Text>()
    for n in 0..4 {
      metrics.add("metric m{n} = {crowded_row(edit rng, kind, 2 + n % 2, [])}\n")
      formulas.push(crowded_row(edit rng, kind, 2 + n / 2, ["[m0]"]))
    }

    for size in 3..9 {
      extra = crowded_row(edit rng, kind, size - 1, ["[m0]"])
      report.add("show 'y' = {pick(edit rng, formulas)} {samples.operator(kind, false)} {extra}\n")
    }

    accepting = metrics + acceptances(metrics, formulas, "in 'A'")
    after = rewritten(accepting, report).text
    expect reference.values(metrics + after.replace("title 'A'", ""))
      == reference.values(metrics + report.replace("title 'A'", ""))
    expect rewritten(accepting, after).text == after

    other = report.replace("title 'A'", "title 'a'")
    expect rewritten(accepting, other).outline() == rewritten(metrics, other).outline()
    expect rewritten(accepting, other).applied.is_empty()
  }
}

test "accepting all of a formula leaves no note, however it's retyped" (seed: u64) {
  var rng = random.new(seed)
  Sample { metrics, ideas, .. } = sample(edit rng)
  for _ in 0..5 {
    idea = invent(edit rng, 2, ideas)
    accepting = metrics + acceptances(metrics, [typed(edit rng, idea)])
    report = "show 'x' = {typed(edit rng, idea)}"
    after = rewritten(accepting, report)
    expect not after.findings.any(finding => finding.is_note())
    expect reference.values(metrics + after.text) == reference.values(metrics + report)
    expect rewritten(accepting, after.text).findings.is_empty()
  }
}

test "damaged input is rewritten or refused, and never crashes" (
  seed: u64,
  position: u16,
  byte: u8?,
) {
  var rng = random.new(seed)
  Sample { metrics, report, .. } = sample(edit rng)
  var bytes = copy report.bytes
  at = Int(position) % bytes.size
  if byte is some(new) { bytes[at] = new } else { bytes.truncate(at) }
  _ = rewritten(metrics, bytes.utf8_lossy()) catch _ { return }
}

// Some of m0, m1 and so on, in any order, and perhaps one of them twice.
fn draw_chosen(edit rng: Rng, count: Size) -> List<Text> {
  List.filled_by(rng.between(1, 3), _ => "m{rng.below(count)}")
}

// What --only has to keep to, whichever of the `count` metrics are chosen.
fn expect_rollout(edit rng: Rng, metrics: Str, count: Size, accepts: Str, report: Str) {
  official = catalog.parse(metrics + accepts)
  chosen = draw_chosen(edit rng, count)
  full = rewrite.rewrite(official, report)
  after = rewrite.rewrite(official, report, chosen)
  expect reference.values(metrics + after.text) == reference.values(metrics + report)
  expect comments(after.text) == comments(report)
  expect rewrite.rewrite(official, after.text, chosen).text == after.text
  expect after.applied == full.applied
  expect after.findings.filter(finding => finding.is_note())
    == full.findings.filter(finding => finding.is_note() and chosen.has(finding.metric))

  all = List.filled_by(count, n => "m{n}")
  for name in all.filter(each => not chosen.has(each)) {
    expect after.text.count("[{name}]") <= report.count("[{name}]")
    expect not after.findings.any(finding => finding.metric == name)
  }

  expect rewrite.rewrite(official, report, all) == full
}

test "with --only, values and comments stay, and no other name is put in" (seed: u64) {
  var rng = random.new(seed)
  for _ in 0..5 {
    Sample { metrics, report, .. } = sample(edit rng)
    expect_rollout(edit rng, metrics, 5, "", report)
  }
}

test "the same holds where copies, near misses and acceptances compete for terms" (seed: u64) {
  var rng = random.new(seed)
  for kind in chain_kinds {
    rows = List.filled_by(4, n => crowded_row(edit rng, kind, 2 + n % 2, []))
    var metrics = "", report = ""
    for n, row in rows {
      metrics.add("metric m{n} = {row}\n")
      terms = [row, pick(edit rng, rows), crowded_row(edit rng, kind, 2 + n, ["[m0]"])]
      report.add("show 'y' = {terms.join(" {samples.operator(kind, false)} ")}\n")
    }

    accepted = List.filled_by(rng.below(3), _ => crowded_row(edit rng, kind, 2, ["[m0]"]))
    expect_rollout(edit rng, metrics, 4, acceptances(metrics, accepted), report)
  }
}
