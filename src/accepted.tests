import ./rewrite

const metrics = """
  metric is_real = status = 'paid' and not is_test
  metric revenue = sum(amount where [is_real])
  metric players = count(player)
  metric arpu = [revenue] / [players]
  metric store_fee = 0.3 * [revenue]
  metric costs = fees + taxes
  metric padded = [costs] + 500
  """

const revenue = "sum(amount where not is_test and status = 'paid')"
const eu_revenue = "sum(amount where [is_real] and region = 'EU')"
const eu_players = "count(player where region = 'EU')"

// Returns the new report, and then the metric of each note, as in "let a = 2 * [revenue]
// ~store_fee".
fn outcome_of(statements: Str, report: Str) -> Text {
  official = catalog.parse("{metrics} {statements}")
  once = rewrite.rewrite(official, report)
  expect rewrite.rewrite(official, once.text).text == once.text
  notes = once.findings.filter(finding => finding.verdict is :near(_))
  once.text + notes.map(note => " ~{note.metric}").join("")
}

// The same for a report that shows one formula.
fn outcome(statements: Str, formula: Str) -> Text {
  outcome_of(statements, "show 'x' = {formula}").trim_prefix("show 'x' = ")
}

const steam = "accept 'Steam' = 0.25 * [revenue]"

test "an accepted near miss gets no note, and the copies inside it get their names" {
  use = each("_", "(_)", "1 + f(_)")
  expect outcome("", use.replace("_", "{revenue} * .25"))
    == use.replace("_", "{revenue} * .25") + " ~store_fee"
  expect outcome(steam, use.replace("_", "{revenue} * .25")) == use.replace("_", "[revenue] * .25")
  expect outcome("accept 'r' = [costs] + 600", "taxes + 600 + fees") == "[costs] + 600"
}

test "the largest copy inside an accepted formula wins" {
  expect outcome("accept 'r' = 7 * [arpu]", "{revenue} * 7 / count(player)") == "[arpu] * 7"
}

test "a near miss that lies within an accepted formula gets no note" {
  expect outcome("accept 'r' = f(2 * [revenue])", "f(2 * {revenue})") == "f(2 * [revenue])"
  expect outcome("accept 'r' = 2 * x * [revenue]", "2 * x * {revenue}") == "2 * x * [revenue]"
  expect outcome("accept 'r' = f(2 * [revenue])", "g(2 * [revenue])")
    == "g(2 * [revenue]) ~store_fee"
}

test "an accepted formula has no near misses of its own" {
  expect outcome(steam, "0.26 * {revenue}") == "0.26 * {revenue} ~store_fee"
  expect outcome("accept 'r' = f(1)", "f(2)") == "f(2)"
}

test "a near miss that contains an accepted formula is still noted" {
  formula = "{each("", "100 * ")}{eu_revenue} / count(player)"
  expect outcome("accept 'EU' = {eu_revenue}", formula) == "{formula} ~arpu"
}

test "a `let` is judged by its own formula" {
  report = "let eu = {eu_revenue} show 'x' = eu / {eu_players}"
  expect outcome_of("accept 'r' = {eu_revenue} / {eu_players}", report) == "{report} ~revenue"
  expect outcome_of("accept 'r' = {eu_revenue}", report) == "{report} ~arpu"
}

test "a note on a lone column or an alias can be accepted" {
  whale = "metric whale = is_vip and level > 9"
  report = each("show 'x' = f(where is_vip)", "let vip = is_vip show 'x' = f(where vip)")
  expect outcome_of(whale, report) == "{report} ~whale"
  expect outcome_of("{whale} accept 'r' = {each("is_vip", "f(where is_vip)")}", report) == report
}

test "`in` covers just the reports that have one of its titles" {
  statement = `accept 'r' in "QA", 'Bob''s' = 2 * [revenue]`
  covered = each("title 'QA'", `title "Bob's"`, "title 'A' title 'QA' title 'B'")
  other = each("", "title 'qa'", "title 'QA '", "title ''", "show 'QA' = 1", "title 'r'")
  report = each("_ let a = 2 * [revenue]", "let a = 2 * [revenue] _")
  expect outcome_of(statement, report.replace("_", covered)) == report.replace("_", covered)
  expect outcome_of(statement, report.replace("_", other))
    == report.replace("_", other) + " ~store_fee"
}

const padding = "accept 'Padding' = [costs] + 600"

test "an accepted formula is recognized among other terms, and through groups of them" {
  expect outcome(steam, "0.25 * x * {revenue}") == "0.25 * x * [revenue]"
  expect outcome(padding, "600 + fees + x + taxes") == "600 + [costs] + x"
  expect outcome(padding, "x + (fees + taxes) + 600") == "x + ([costs]) + 600"
  expect outcome(
    "accept 'r' = status = 'sent' and not is_test",
    "x and not is_test and status = 'sent'",
  ) == "x and not is_test and status = 'sent'"
  expect outcome("metric rate = div(a, b) accept 'r' = a / b", "100 * a / b") == "100 * a / b"
}

test "an accepted formula's signs may be flipped just where a copy's may" {
  refund = each("", "metric refund = -0.3 * [revenue]")
  expect outcome("{steam} {refund}", "-0.25 * {revenue}") == "-0.25 * [revenue]"
  expect outcome(steam, "-0.25 * x * {revenue}") == "-0.25 * x * [revenue]"
  expect outcome(padding, "x - fees - taxes - 600") == "x - [costs] - 600"
  expect outcome("accept 'r' = a + f(2) metric m = f(1)", "-a - f(2)") == "-a - f(2) ~m"
  expect outcome("accept 'r' = f(2) metric m = -f(1)", "-f(2)") == "-f(2) ~m"
}

test "only the accepted formula's own terms lose the notes inside them" {
  statement = "accept 'r' = a + {eu_revenue}"
  formula = "a + x + {eu_revenue}"
  expect outcome(statement, formula) == formula
  expect outcome(statement, "{formula} + {eu_players}") == "{formula} + {eu_players} ~players"
}

test "a near miss that overlaps an accepted formula is still noted, and left whole" {
  expect outcome(steam, "0.25 * {revenue} * 100") == "0.25 * {revenue} * 100 ~store_fee"
  expect outcome(padding, "fees + taxes + 600 + 700") == "fees + taxes + 600 + 700 ~padded"
}

test "a near miss isn't hidden by an accepted one that has the same difference" {
  statement = "accept 'r' = {eu_revenue} / {eu_players}"
  formula = "{eu_revenue} / {eu_players} {each("/ [players]", "* [revenue]")}"
  expect outcome(statement, formula) == "{formula} ~arpu"
  expect outcome(
    "metric m = f(1) * f(1) * a accept 'r' = f(1) * f(2) * a",
    "f(1) * f(2) * a * f(2)",
  ) == "f(1) * f(2) * a * f(2) ~m"
}

test "a condition that a near miss doesn't need doesn't take it outside" {
  statements = """
    metric pair = f(1 + 1 + 1) and h(3 + 3 + 3)
    metric three = f(1) and g(2) and h(3 + 3 + 3)
    accept 'r' = g(2) and [pair]
    """
  pair = each("[pair]", "f(1 + 1 + 1) and h(3 + 3 + 3)")
  expect outcome(statements, "f(1) and {pair} and g(2) and x and y")
    == "f(1) and [pair] and g(2) and x and y"
}

test "accepted formulas may share terms" {
  statements = "{steam} accept 'Daily' = [revenue] / 30"
  expect outcome(statements, "0.25 * {revenue} / 30") == "0.25 * [revenue] / 30"
}

test "a copy that needs some of an accepted formula's terms wins, and it no longer applies" {
  expect outcome(steam, "0.25 * {revenue} / count(player)") == "0.25 * [arpu]"
  statements = "metric both = a + b accept 'r' = [costs] + 600 + a"
  formula = "fees + taxes + 600 + a + b"
  expect outcome(statements, formula) == "fees + taxes + 600 + [both] ~padded"
  expect outcome("{statements} {padding}", formula) == "[costs] + 600 + [both]"
  expect outcome("metric both = a + b accept 'r' = a + {eu_players}", "a + b + {eu_players}")
    == "[both] + {eu_players} ~players"
}

test "a copy that loses to another, or can do with a spare term, leaves the acceptance" {
  expect outcome("{padding} metric other = taxes + a", "fees + taxes + 600 + a")
    == "[costs] + 600 + a"
  expect outcome(steam, "0.25 * {revenue} * {revenue} / count(player)")
    == "0.25 * [arpu] * [revenue]"
}

test "where terms repeat, each whole repeat is judged by itself" {
  longer = "accept 'r' = [costs] + 600 + a"
  twice = "fees + taxes + 600 + a + fees + taxes + 600"
  expect outcome(padding, twice) == "[costs] + 600 + a + [costs] + 600"
  expect outcome(longer, twice) == "[costs] + 600 + a + fees + taxes + 600 ~padded"
  expect outcome(longer, "fees + taxes + 600 + a + 600") == "[costs] + 600 + a + 600"
  expect outcome("metric days = m / 60 / 24 accept 'r' = m / 60", "x * m / 60 / 60")
    == "x * m / 60 / 60 ~days"
}

// Returns the report, with each reason put in where its line points.
fn listed_in(statements: Str, report: Str) -> Text {
  official = catalog.parse("{metrics} {statements}")
  var text = "{report}"
  for each in reverse rewrite.rewrite(official, report).applied {
    text.insert(each.at, "<{official.acceptances[each.statement].reason}>")
  }

  text
}

fn listed(statements: Str, formula: Str) -> Text {
  listed_in(statements, "show 'x' = {formula}").trim_prefix("show 'x' = ")
}

test "each place is listed once, at its first term" {
  expect listed(steam, "f((({revenue} * 0.25)))") == "f(((<Steam>{revenue} * 0.25)))"
  expect listed(steam, "x * {revenue} * y * 0.25") == "x * <Steam>{revenue} * y * 0.25"
  expect listed(steam, "-0.25 * [revenue]") == "<Steam>-0.25 * [revenue]"
  expect listed(padding, "fees + 600 + taxes + 600 + [costs]")
    == "<Padding>fees + 600 + taxes + <Padding>600 + [costs]"
}

test "a place within a copy, a noted near miss or a larger accepted formula isn't listed" {
  (statements, formula) = each(
    ("accept 'r' = amount", revenue),
    ("accept 'r' = a * b metric m = a * b * c", "x * a * b * c"),
    ("accept 'r' = a * b metric m = a * b * f(1)", "x * a * b * f(2)"),
    ("accept 'r' = {eu_revenue}", "100 * {eu_revenue} / [players]"),
    ("accept 'r' = -[store_fee]", "0.3 * [revenue] + f(-0.3 * [revenue], [store_fee])"),
    (steam, "0.25 * [revenue] / [players]"),
  )
  expect listed(statements, formula) == formula

  larger = "{steam} accept 'Column' = a accept 'Larger' = a * 0.25 * [revenue]"
  rest = each("", " * x", " * [revenue]")
  expect listed(larger, "0.25 * a * [revenue]{rest}") == "<Larger>0.25 * a * [revenue]{rest}"
}

test "a place that only overlaps a noted near miss or another place is listed" {
  daily = "accept 'Daily' = [revenue] / 30"
  expect listed(daily, "7 * [revenue] / 30") == "7 * <Daily>[revenue] / 30"
  expect listed("{daily} {steam}", "[revenue] * 0.25 / 30") == "<Daily><Steam>[revenue] * 0.25 / 30"
  expect listed("{daily} {steam}", "[revenue] / 30 * [revenue] * 0.25")
    == "<Daily>[revenue] / 30 * <Steam>[revenue] * 0.25"
}

test "a place isn't within a noted near miss by a condition that it doesn't need" {
  statements = "metric m = f(1) and g(2) and h accept 'r' = g(2) and h"
  expect listed(statements, "(f(1) and g(3)) and g(2) and h and x and y")
    == "(f(1) and g(3)) and <r>g(2) and h and x and y"
  expect listed(
    "metric m = f(1) and g(2) and h accept 'r' = g(2)",
    "(f(1) and g(3)) and g(2) and h and x and y",
  ) == "(f(1) and g(3)) and <r>g(2) and h and x and y"
}

test "an alias is listed where it's defined, and not where it's used" {
  uses = "let b = a show 'x' = (a) show 'y' = x * a"
  expect listed_in(steam, "let a = [revenue] / 4 {uses}") == "let a = [revenue] / 4 {uses}"
  expect listed_in(steam, "let a = [revenue] * .25 {uses}")
    == "let a = <Steam>[revenue] * .25 {uses}"
  expect listed_in(steam, "let a = [revenue] let b = a * .25")
    == "let a = [revenue] let b = <Steam>a * .25"
  expect listed("metric vip = is_vip accept 'r' = is_vip", "f(where [vip])") == "f(where <r>[vip])"
}

test "the first statement that covers the report gives the reason" {
  statements = "accept 'QA' in 'QA' = [revenue] * .25 {steam} accept 'Again' = .25 * [revenue]"
  formula = "0.25 * [revenue]{each("", " * x")}"
  expect listed(statements, formula) == "<Steam>{formula}"
  expect listed_in(statements, "title 'QA' let a = {formula}") == "title 'QA' let a = <QA>{formula}"
}
