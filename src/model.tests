// Tests the rules on generated catalogs and reports, against an evaluator that shares no code
// with the program.
import random { Rng }
import ./catalog
import ./rewrite
import ./testing/drawn { Sample, acceptances, crowded_row, rewritten, sample }
import ./testing/reference { comments }
import ./testing/samples { chain_kinds, pick }

test "damaged input is rewritten or refused, and never crashes" (
  seed: u64,
  position: u16,
  byte: u8?,
) {
  var rng = random.new(seed)
  Sample { metrics, report, .. } = sample(edit rng)
  var bytes = copy report.bytes
  at = Int(position) % bytes.size
  if byte is some(new) { bytes[at] = new } else { bytes.truncate(at) }
  _ = rewritten(metrics, bytes.utf8_lossy()) catch _ { return }
}

// Some of m0, m1 and so on, in any order, and perhaps one of them twice.
fn draw_chosen(edit rng: Rng, count: Size) -> List<Text> {
  List.filled_by(rng.between(1, 3), _ => "m{rng.below(count)}")
}

// What --only has to keep to, whichever of the `count` metrics are chosen.
fn expect_rollout(edit rng: Rng, metrics: Str, count: Size, accepts: Str, report: Str) {
  official = catalog.parse(metrics + accepts)
  chosen = draw_chosen(edit rng, count)
  full = rewrite.rewrite(official, report)
  after = rewrite.rewrite(official, report, chosen)
  expect reference.values(metrics + after.text) == reference.values(metrics + report)
  expect comments(after.text) == comments(report)
  expect rewrite.rewrite(official, after.text, chosen).text == after.text
  expect after.applied == full.applied
  expect after.findings.filter(finding => finding.is_note())
    == full.findings.filter(finding => finding.is_note() and chosen.has(finding.metric))

  all = List.filled_by(count, n => "m{n}")
  for name in all.filter(each => not chosen.has(each)) {
    expect after.text.count("[{name}]") <= report.count("[{name}]")
    expect not after.findings.any(finding => finding.metric == name)
  }

  expect rewrite.rewrite(official, report, all) == full
}

test "with --only, values and comments stay, and no other name is put in" (seed: u64) {
  var rng = random.new(seed)
  for _ in 0..5 {
    Sample { metrics, report, .. } = sample(edit rng)
    expect_rollout(edit rng, metrics, 5, "", report)
  }
}

test "the same holds where copies, near misses and acceptances compete for terms" (seed: u64) {
  var rng = random.new(seed)
  for kind in chain_kinds {
    rows = List.filled_by(4, n => crowded_row(edit rng, kind, 2 + n % 2, []))
    var metrics = "", report = ""
    for n, row in rows {
      metrics.add("metric m{n} = {row}\n")
      terms = [row, pick(edit rng, rows), crowded_row(edit rng, kind, 2 + n, ["[m0]"])]
      report.add("show 'y' = {terms.join(" {samples.operator(kind, false)} ")}\n")
    }

    accepted = List.filled_by(rng.below(3), _ => crowded_row(edit rng, kind, 2, ["[m0]"]))
    expect_rollout(edit rng, metrics, 4, acceptances(metrics, accepted), report)
  }
}
