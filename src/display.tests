import ./catalog

// Displays the last formula of a report.
fn displayed(source: Str) -> Text {
  report = catalog.parse("").read_report(source)
  text(report.formulas, report.pieces[report.pieces.size - 1].formula)
}

test "a formula reads as an analyst would write it" {
  formula = each(
    "level >= 5",
    "(a + b) * 2 / (c * d) < e",
    "-a / b",
    "1 / a / b",
    "(a or b) and not (c is null)",
    "region in ('EU', 'US')",
    "count(where a != 1 and b over last 7 days) = div(c, 2)",
  )
  expect displayed("let x = {formula}") == formula
}

test "the constant goes on the right" {
  expect displayed("let x = 'paid' = status or 5 < level") == "status = 'paid' or level > 5"
}

test "an enormous expansion is cut short" {
  doubling = each("a + a", "f(a, a)")
  var source = "let a0 = x"
  for n in 1..60 {
    source.add(" let a{n} = {doubling.replace("a", "a{n - 1}")}")
  }

  expect displayed(source).char_count() == max_bytes + 1
}
