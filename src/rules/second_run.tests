// Rule 7: a second run changes nothing. These are the hard cases, and `Metrics.run` checks the rule
// in every other test that calls it.
import random
import /src/testing/drawn { crowded_row, rewritten }
import /src/testing/reference
import /src/testing/runs { usual }
import /src/testing/samples { chain_kinds }

test "a near miss keeps the same terms on a second run" {
  more = "metric padded = [costs] + 5"
  once =
    usual.run(each("taxes + taxes + fees + fees + 7", "fees + fees + taxes + taxes + 7"), more).text
  expect once.count("[costs]") == 1 and usual.run(once, more).text == once
}

test "of two ways to miss a metric, a second run picks the same one" {
  more = "metric double = b * 2  metric both = a * g(5)  metric near = g(4) * f(3) * 3"
  once = usual.run("b * 3 * g(5) * f(3) * a * 2 * (g(4) * 2)", more).text
  expect once.has('[') and usual.run(once, more).text == once
}

test "a copy that a near miss lets go of is replaced in the same run" {
  more = """
    metric near = f(1) * g(1) * h
    metric big = f(2 + 3 + 4) * g(2 + 3 + 4)
    metric rival = h * u * 7
    metric small = u * v
    """
  once = usual.run("f(1) * f(2 + 3 + 4) * g(2 + 3 + 4) * h * u * v * 8", more).text
  expect once == "f(1) * [big] * h * [small] * 8" and usual.run(once, more).text == once
}

test "where copies and near misses compete for terms, a second run changes nothing" (seed: u64) {
  var rng = random.new(seed)
  for kind in chain_kinds {
    var metrics = ""
    for n in 0..4 {
      size = rng.between(2, 4)
      metrics.add("metric m{n} = {crowded_row(edit rng, kind, size, [])}\n")
      if rng.chance(0.2) { metrics.add("metric minus{n} = -[m{n}]\n") }
    }

    var report = "let x = {crowded_row(edit rng, kind, 2, [])}\n"
    for size in 3..9 {
      report.add("show 'y' = {crowded_row(edit rng, kind, size, ["x", "[m0]"])}\n")
    }

    after = rewritten(metrics, report).text
    expect reference.values(metrics + after) == reference.values(metrics + report)
    expect rewritten(metrics, after).text == after
  }
}
