// Rules 1 and 2: a report computes what it did, and a formula that differs is never replaced.
// Values come from the reference evaluator, which shares no code with the program.
import random { Rng }
import server/scenarios { CommandResult }
import /src/catalog
import /src/display
import /src/main { checked, run_on, with_tool }
import /src/testing/drawn { Sample, rewritten, sample, samples_per_seed }
import /src/testing/reference { comments }
import /src/testing/runs { no_metrics, usual }
import /src/testing/samples { invent, pick, typed }

test "an alias that hides a column isn't that column" {
  source = "let fees = fees * 2  show 'x' = fees + taxes"
  expect usual.run_report(source).text == source
}

test "strings and comments aren't formulas" {
  formula = "f('fees + taxes')  # fees + taxes"
  expect usual.run(formula).text == formula
}

test "terms that only look like a copy are left" {
  formula = each(
    "x - fees + taxes",
    "x * fees + taxes",
    "x - gross - refunds",
    "refunds - gross",
    "x / [revenue] / [players]",
  )
  expect usual.run(formula).text == formula
}

// Makes each formula the only metric in turn, and expects just that one to get its name.
fn expect_all_to_differ(formulas: [Text]) {
  source = formulas.map(formula => "show 'x' = {formula}\n").join("")
  for i, formula in formulas {
    after = no_metrics.run_report(source, "metric m = {formula}").text
    for j, line in after.lines() {
      expect line.trim_prefix("show 'x' = ") == if i == j { "[m]" } else { formulas[j] }
    }
  }
}

test "no filter is taken for another" {
  var filters: List<Text> = ["a", "not a", "a and b", "a or b", "not a and b", "not (a and b)"]
  for operator in ["=", "!=", "<", "<=", ">", ">="] {
    for other in ["b", "1", "-1", "10", "0.1", "'1'", "'b'", "'B'", "true", "false", "null"] {
      filters.push("a {operator} {other}")
    }
  }

  for rest in [
    "is null", "is not null", "in (1, 2)", "not in (1, 2)", "in (1, 3)", "in (1, 2, 3)",
  ] {
    filters.extend(["a {rest}", "b {rest}"])
  }

  filters.extend(["1 in (a, 2)", "a and b or c", "a and (b or c)"])
  expect_all_to_differ(["sum(x)"] + filters.map(filter => "sum(x where {filter})"))
}

test "no time window is taken for another" {
  var formulas: List<Text> = ["sum(x)"]
  for unit in ["minute", "hour", "day", "week", "month", "quarter", "year"] {
    formulas.push("sum(x over this {unit})")
    for count in ["1", "1.5", "3", "7", "12", "24", "30", "60"] {
      formulas.push("sum(x over last {count} {unit}s)")
    }
  }

  expect_all_to_differ(formulas)
}

test "no kind of division is taken for another" {
  kinds: List<Text> = ["A / B", "div(A, B)", "safe_divide(A, B)"]
  expect_all_to_differ(kinds.flat_map(kind => [
    kind.replace("A", "a").replace("B", "b"),
    kind.replace("A", "b").replace("B", "a"),
  ]))
}

test "spelling and order don't matter, but a window's unit and a divisor's grouping do"
    with scenarios {
  with_tool(() => {
    metrics = """
      metric weekly = sum(amount where region in ('EU', 'US') and level >= 5 over last 7 days)
      metric share = a / b / c
      """
    report = """
      show "Same" = SUM(amount WHERE 5.0 <= level AND region in ("US", "EU") OVER LAST 7 DAYS)
      show "Week" = sum(amount where region in ('EU', 'US') and level >= 5 over last 1 week)
      show "Turned" = a / c / b
      show "Grouped" = a / (b * c)
      """
    stdout = """
      a:1:15: replaced with [weekly]
      a:2:15: note: this is almost [weekly], but it covers `last 1 week` instead of `last 7 days`
      a:3:17: replaced with [share]
      2 replacements and 1 note in 1 report{checked}
      """
    expect run_on(metrics, report, "--check") == CommandResult { exit_code: 3, stdout }
  })
}

// This needs no two formulas to coincide, so it finds a slip in any one operator or window at once.
test "a formula has the same value once it's normalized" (seed: u64) {
  var rng = random.new(seed)
  for _ in 0..samples_per_seed {
    idea = invent(edit rng, rng.below(4), [])
    formula = typed(edit rng, idea)
    report = catalog.parse("").read_report("let it = {formula}")
    normalized = display.text(report.formulas, report.pieces[0].formula)
    is_cut_short = normalized.ends_with("…")
    if not is_cut_short {
      expect reference.value(normalized) == reference.value(formula)
    }
  }
}

test "a report keeps its values and its comments, and a second run changes nothing" (seed: u64) {
  var rng = random.new(seed)
  for _ in 0..samples_per_seed {
    Sample { metrics, report, .. } = sample(edit rng)
    after = rewritten(metrics, report).text
    expect reference.values(metrics + after) == reference.values(metrics + report)
    expect comments(after) == comments(report)
    expect rewritten(metrics, after).text == after
  }
}

// A product whose factors often make a quotient of some kind.
fn crowded_product(edit rng: Rng, size: Size) -> Text {
  factors: List<Text> = [
    "a",
    "b",
    "-a",
    "2",
    "3",
    "(a * 2)",
    "(a / b)",
    "div(a, b)",
    "div(b, 2)",
    "div(-a, b)",
    "safe_divide(a, b)",
    "safe_divide(a * 2, b)",
  ]
  var text = pick(edit rng, factors)
  for _ in 1..size {
    text.add(
      if rng.chance(0.4) {
        " / {pick(edit rng, ["b", "2"])}"
      } else {
        " * {pick(edit rng, factors)}"
      }
    )
  }

  text
}

test "where kinds of division compete, values stay and a second run changes nothing" (seed: u64) {
  var rng = random.new(seed), metrics = "", report = ""
  for n in 0..6 {
    metrics.add("metric m{n} = {crowded_product(edit rng, 1 + n % 3)}\n")
  }

  for size in 2..10 { report.add("show 'y' = {crowded_product(edit rng, size)}\n") }

  after = rewritten(metrics, report).text
  expect reference.values(metrics + after) == reference.values(metrics + report)
  expect rewritten(metrics, after).text == after
}
