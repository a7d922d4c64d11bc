const metrics = """
  metric is_real = status = 'paid' and not is_test
  metric revenue = sum(amount where [is_real] over last 30 days)
  metric players = count_distinct(player over last 30 days)
  metric revenue_per_player = [revenue] / [players]
  metric net = gross - refunds
  metric costs = fees + taxes
  """

// Rewrites a report of one formula, and returns that formula.
fn substituted(formula: Str, more_metrics: Str = "") -> Text {
  official = catalog.parse("{metrics} {more_metrics}")
  rewrite(official, "show 'x' = {formula}").text.trim_prefix("show 'x' = ")
}

const revenue = "sum(amount where not is_test and 'paid' = status over last 30 days)"
const players = "COUNT_DISTINCT(player over last 30 days)"

test "a copy is replaced wherever it is" {
  expect substituted(revenue) == "[revenue]"
  expect substituted("round( (taxes+fees) * 2, -refunds + gross )")
    == "round( ([costs]) * 2, [net] )"
  expect substituted("count(where not is_test and status = 'paid')") == "count(where [is_real])"
}

test "where matches nest, the largest wins" {
  expect substituted("{revenue} / {players}") == "[revenue_per_player]"
  expect substituted("[revenue] / [players]") == "[revenue_per_player]"
  expect substituted("{players} / {revenue}") == "[players] / [revenue]"
}

test "aliases are seen through, and one that has a metric's name doesn't capture it" {
  source = """
    let paid = status = "paid"  # no refunds
    let revenue = sum(amount where paid and not is_test over last 30 days)
    show "Revenue" = revenue
    show "ARPU"    = revenue / {players}
    """
  expect rewrite(catalog.parse(metrics), source).text == """
    let paid = status = "paid"  # no refunds
    let revenue = [revenue]
    show "Revenue" = revenue
    show "ARPU"    = [revenue_per_player]
    """
}

test "an alias that hides a column isn't that column" {
  source = "let fees = fees * 2  show 'x' = fees + taxes"
  expect rewrite(catalog.parse(metrics), source).text == source
}

test "strings and comments aren't formulas" {
  formula = "f('fees + taxes')  # fees + taxes"
  expect substituted(formula) == formula
}

test "the final check rejects a wrong name, a lost formula and broken text" {
  official = catalog.parse(metrics)
  before = "show 'x' = fees + taxes"
  expect means_the_same(official, before, "show 'x' = [costs]")
  expect not means_the_same(official, before, each("show 'x' = [net]", "", "show 'x' = [costs] +"))
}
