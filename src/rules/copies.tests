// Rule 3, by example: which copies are found, and that the largest wins.
import random
import /src/catalog
import /src/testing/drawn { Sample, rewritten, sample }
import /src/testing/reference
import /src/testing/runs { players, revenue, usual }
import /src/testing/samples { typed }

test "a copy is replaced wherever it is" {
  expect usual.run(revenue).text == "[revenue]"
  expect usual.run("round( (taxes+fees) * 2, -refunds + gross )").text
    == "round( ([costs]) * 2, [net] )"
  expect usual.run("count(where not is_test and status = 'paid')").text == "count(where [is_real])"
}

test "where matches nest, the largest wins" {
  expect usual.run("{revenue} / {players}").text == "[revenue_per_player]"
  expect usual.run("[revenue] / [players]").text == "[revenue_per_player]"
  expect usual.run("{players} / {revenue}").text == "[players] / [revenue]"
}

test "aliases are seen through, and one that has a metric's name doesn't capture it" {
  source = """
    let paid = status = "paid"  # no refunds
    let revenue = sum(amount where paid and not is_test over last 30 days)
    show "Revenue" = revenue
    show "ARPU"    = revenue / {players}
    """
  expect usual.run_report(source).text == """
    let paid = status = "paid"  # no refunds
    let revenue = [revenue]
    show "Revenue" = revenue
    show "ARPU"    = [revenue_per_player]
    """
}

test "a copy is found among the other terms of a chain" {
  expect usual.run("100 * {revenue} / {players}").text == "100 * [revenue_per_player]"
  expect usual.run("gross  +  tips - refunds + x").text == "[net]  +  tips + x"
  expect usual.run("not is_test AND x AND status = 'paid'").text == "[is_real] AND x"
  expect usual.run("fees + gross + taxes - refunds").text == "[costs] + [net]"
}

test "each term is used once, by the largest match" {
  expect usual.run("fees + taxes + fees + taxes + fees").text == "[costs] + [costs] + fees"
  expect usual.run("x + fees + rent + taxes", "metric all = [costs] + rent").text == "x + [all]"
  expect usual.run("fees + taxes + a + b", "metric other = taxes + a + b").text == "fees + [other]"
  expect usual.run("fees + fees + taxes + a", "metric other = fees + a").text == "[costs] + [other]"
  expect usual.run("x + refunds - gross", "metric loss = refunds - gross").text == "x + [loss]"
}

test "a group of terms is used whole or not at all" {
  four = "metric four = a + b + c + d"
  expect usual.run("(a + b) + (a + c) + (b + d)", four).text == "(a + b) + [four]"
  expect usual.run("(fees + x) + taxes").text == "(fees + x) + taxes"
}

test "two minus signs cancel in a copy, and its conditions may overlap" {
  expect usual.run("-a * x * -b", "metric area = a * b").text == "[area] * x"
  expect usual.run("-a * x * -b * -c", "metric volume = a * b * c").text == "-[volume] * x"
  expect usual.run("(a and b) and x and (b and c)", "metric all = a and b and c").text
    == "[all] and x"
}

test "a condition that a copy repeats doesn't make it larger" {
  more = "metric three = a and b and c  metric four = a and b and d and e"
  expect usual.run("(a and b) and (b and c) and d and e and x", more).text
    == "[four] and (b and c) and x"
}

test "a group that one attempt used up is still there for the next" {
  expect usual.run("a + (b + c) + (a + b + c)", "metric five = a + b + b + c + c").text
    == "a + [five]"
}

test "a retyped metric becomes one name, whatever is inside it" (seed: u64) {
  var rng = random.new(seed)
  Sample { metrics, ideas, .. } = sample(edit rng)
  sought = catalog.parse(metrics).sought.values()
  for n, idea in ideas {
    if not sought.has("m{n}") { continue }
    after = rewritten(metrics, "show 'x' = g({typed(edit rng, idea)})").text
    left = reference.pieces(after).filter(piece => not piece.starts_with("#"))
    expect left.join(" ") == "show 'x' = g ( [m{n}] )"
  }
}
