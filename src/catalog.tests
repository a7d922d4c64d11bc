fn are_same(first: Str, second: Str) -> Bool {
  catalog = parse("let hidden = a * b  metric area = hidden")
  report = catalog.read_report("let ab = a + b  show '1' = {first}  show '2' = {second}")
  report.pieces[1].formula == report.pieces[2].formula
}

test "order, grouping and spelling don't matter" {
  expect are_same("a + b - c", "-c + (b + a)")
  expect are_same("a - (b + c)", "a - c - b")
  expect are_same("a - (b - c)", "c + a - b")
  expect are_same("x - (a + b) * c", "-(b + a) * c + x")
  expect are_same("100 * a / b", "a / b * 100.0")
  expect are_same("a * -b", "-(b * a)")
  expect are_same("a > 1 and (b = 'x' or c <> 2)", `(2 != c OR "x" = b) AND 1 < a`)
  expect are_same("a not in (1, 2)", "not a in (2, 1, 2)")
  expect are_same("sum(a where p and q over last 1 day)", "SUM(a where q and p over last 1 days)")
}

test "aliases and metrics are expanded, but the catalog's aliases are its own" {
  expect are_same("c + ab", "b + c + a")
  expect are_same("ab * 2", "2 * (a + b)") and not are_same("ab * 2", "a + b * 2")
  expect are_same("[area] * c", "c * b * a")
  expect not are_same("hidden", "[area]")
}

test "a different filter, time window or kind of division is a different formula" {
  formulas = [
    "sum(a)",
    "sum(a where p)",
    "sum(a where q)",
    "sum(a where p and q)",
    "sum(a where p or q)",
    "sum(a where not p)",
    "sum(a, p)",
    "sum(a over last 7 days)",
    "sum(a over last 1 week)",
    "sum(a over this week)",
    "a / b",
    "b / a",
    "div(a, b)",
    "div(b, a)",
    "safe_divide(a, b)",
  ]
  for i, first in formulas {
    for second in formulas[..i] { expect not are_same(first, second) }
  }
}

test "nothing is reordered or cancelled where that could change the answer" {
  expect not are_same("a - b", "b - a")
  expect not are_same("a / (b / c)", "a / b / c")
  expect not are_same("a / (b / c)", "a * c / b")
  expect not are_same("a * b / b", "a")
  expect not are_same("a + b - b", "a")
  expect not are_same("div(a, b) * c", "div(a * c, b)")
  expect not are_same("a < b", "a <= b")
  expect not are_same("a = 'eu'", "a = 'EU'")
  expect not are_same("a = '1'", "a = 1")
}

test "a name is defined once, and above its uses" {
  catalog = parse("")
  expect catalog.read_report("let a = 1 let a = 2") fails Mistake {
    at: 14,
    message: "`a` is defined twice",
  }

  expect catalog.read_report("let a = b let b = a") fails Mistake {
    at: 14,
    message: "`b` is used above its definition",
  }

  expect parse("metric a = f() metric a = g()") fails Mistake {
    at: 22,
    message: "[a] is defined twice",
  }

  expect parse("metric a = [a]") fails Mistake {
    at: 11,
    message: "[a] hasn't been defined in the catalog",
  }
}

test "a catalog and a report can't be mistaken for each other" {
  expect parse("show 'a' = 1") fails Mistake { message: "`show` belongs in a report", .. }
  expect parse("").read_report("metric a = 1") fails Mistake {
    message: "`metric` belongs in the catalog",
    ..,
  }
}

test "constants, lone columns and second names aren't looked for" {
  catalog = parse("metric fee = 1 - 0.7 metric spend = amount metric n = count() metric rows = [n]")
  expect catalog.sought.values() == ["n"]
}

test "aliases that keep doubling are cheap, until they can't be counted" {
  doubling = each("a + a", "a * a", "f(a, a)", "a + f(a)")
  var source = "let a0 = x"
  for n in 1..=70 {
    if n == 60 { expect parse("").read_report(source).pieces.size == 60 }
    source.add(" let a{n} = {doubling.replace("a", "a{n - 1}")}")
  }

  expect parse("").read_report(source) fails Mistake {
    message: "this formula is too large to expand",
    ..,
  }
}

test "an accepted formula sees the names above it, and belongs in the catalog" {
  catalog = parse("let a = f(1) metric m = g(1) accept 'r' = a + [m]")
  expect catalog.acceptances[0].formula
    == catalog.read_report("let b = g(1) + f(1)").pieces[0].formula
  expect parse("accept 'r' = 2 * [m] metric m = f()") fails Mistake { at: 17, .. }
  expect parse("accept 'r' = 2 * a let a = f()") fails Mistake { at: 23, .. }
  expect catalog.read_report("let a = 1 accept 'r' = a") fails Mistake {
    at: 10,
    message: "`accept` belongs in the catalog",
  }
}

test "a copy of a metric can't be accepted, wherever the metric is defined" {
  metric = "metric costs = fees + taxes\n"
  statement = "accept 'r' {each("", "in 'QA'")} =\n{each("taxes + fees", "(fees + taxes)")}\n"
  message = "this is a copy of [costs], so it can't be accepted"
  expect parse(statement + metric) fails Mistake { at: 0, message }
  expect parse(metric + each(statement, "accept 'r' = [costs]")) fails Mistake {
    at: metric.size,
    message,
  }
}

test "a metric that has no copies may be accepted, and so may a negation" {
  metrics = "metric flag = is_test metric rate = 0.3 metric area = a * b"
  expect parse("{metrics} accept 'r' = {each("is_test", "0.3", "-[area]")}").acceptances.size == 1
}
