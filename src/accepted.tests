import ./testing/runs { Metrics }

const with_fees = Metrics {
  source: """
    metric is_real = status = 'paid' and not is_test
    metric revenue = sum(amount where [is_real])
    metric players = count(player)
    metric arpu = [revenue] / [players]
    metric store_fee = 0.3 * [revenue]
    metric costs = fees + taxes
    metric padded = [costs] + 500
    """,
}

const revenue = "sum(amount where not is_test and status = 'paid')"
const eu_revenue = "sum(amount where [is_real] and region = 'EU')"
const eu_players = "count(player where region = 'EU')"

const steam = "accept 'Steam' = 0.25 * [revenue]"

test "an accepted near miss gets no note, and the copies inside it get their names" {
  use = each("_", "(_)", "1 + f(_)")
  expect with_fees.run(use.replace("_", "{revenue} * .25")).outcome()
    == use.replace("_", "{revenue} * .25") + " ~store_fee"
  expect with_fees.run(use.replace("_", "{revenue} * .25"), steam).outcome()
    == use.replace("_", "[revenue] * .25")
  expect with_fees.run("taxes + 600 + fees", "accept 'r' = [costs] + 600").outcome()
    == "[costs] + 600"
}

test "the largest copy inside an accepted formula wins" {
  expect with_fees.run("{revenue} * 7 / count(player)", "accept 'r' = 7 * [arpu]").outcome()
    == "[arpu] * 7"
}

test "a near miss that lies within an accepted formula gets no note" {
  expect with_fees.run("f(2 * {revenue})", "accept 'r' = f(2 * [revenue])").outcome()
    == "f(2 * [revenue])"
  expect with_fees.run("2 * x * {revenue}", "accept 'r' = 2 * x * [revenue]").outcome()
    == "2 * x * [revenue]"
  expect with_fees.run("g(2 * [revenue])", "accept 'r' = f(2 * [revenue])").outcome()
    == "g(2 * [revenue]) ~store_fee"
}

test "an accepted formula has no near misses of its own" {
  expect with_fees.run("0.26 * {revenue}", steam).outcome() == "0.26 * {revenue} ~store_fee"
  expect with_fees.run("f(2)", "accept 'r' = f(1)").outcome() == "f(2)"
}

test "a near miss that contains an accepted formula is still noted" {
  formula = "{each("", "100 * ")}{eu_revenue} / count(player)"
  expect with_fees.run(formula, "accept 'EU' = {eu_revenue}").outcome() == "{formula} ~arpu"
}

test "a `let` is judged by its own formula" {
  report = "let eu = {eu_revenue} show 'x' = eu / {eu_players}"
  expect with_fees.run_report(report, "accept 'r' = {eu_revenue} / {eu_players}").outcome()
    == "{report} ~revenue"
  expect with_fees.run_report(report, "accept 'r' = {eu_revenue}").outcome() == "{report} ~arpu"
}

test "a note on a lone column or an alias can be accepted" {
  whale = "metric whale = is_vip and level > 9"
  report = each("show 'x' = f(where is_vip)", "let vip = is_vip show 'x' = f(where vip)")
  expect with_fees.run_report(report, whale).outcome() == "{report} ~whale"
  expect with_fees.run_report(report, "{whale} accept 'r' = {each("is_vip", "f(where is_vip)")}")
      .outcome()
    == report
}

test "`in` covers just the reports that have one of its titles" {
  statement = `accept 'r' in "QA", 'Bob''s' = 2 * [revenue]`
  covered = each("title 'QA'", `title "Bob's"`, "title 'A' title 'QA' title 'B'")
  other = each("", "title 'qa'", "title 'QA '", "title ''", "show 'QA' = 1", "title 'r'")
  report = each("_ let a = 2 * [revenue]", "let a = 2 * [revenue] _")
  expect with_fees.run_report(report.replace("_", covered), statement).outcome()
    == report.replace("_", covered)
  expect with_fees.run_report(report.replace("_", other), statement).outcome()
    == report.replace("_", other) + " ~store_fee"
}

const padding = "accept 'Padding' = [costs] + 600"

test "an accepted formula is recognized among other terms, and through groups of them" {
  expect with_fees.run("0.25 * x * {revenue}", steam).outcome() == "0.25 * x * [revenue]"
  expect with_fees.run("600 + fees + x + taxes", padding).outcome() == "600 + [costs] + x"
  expect with_fees.run("x + (fees + taxes) + 600", padding).outcome() == "x + ([costs]) + 600"
  expect with_fees.run(
    "x and not is_test and status = 'sent'",
    "accept 'r' = status = 'sent' and not is_test",
  ).outcome() == "x and not is_test and status = 'sent'"
  expect with_fees.run("100 * a / b", "metric rate = div(a, b) accept 'r' = a / b").outcome()
    == "100 * a / b"
}

test "an accepted formula's signs may be flipped just where a copy's may" {
  refund = each("", "metric refund = -0.3 * [revenue]")
  expect with_fees.run("-0.25 * {revenue}", "{steam} {refund}").outcome() == "-0.25 * [revenue]"
  expect with_fees.run("-0.25 * x * {revenue}", steam).outcome() == "-0.25 * x * [revenue]"
  expect with_fees.run("x - fees - taxes - 600", padding).outcome() == "x - [costs] - 600"
  expect with_fees.run("-a - f(2)", "accept 'r' = a + f(2) metric m = f(1)").outcome()
    == "-a - f(2) ~m"
  expect with_fees.run("-f(2)", "accept 'r' = f(2) metric m = -f(1)").outcome() == "-f(2) ~m"
}

test "only the accepted formula's own terms lose the notes inside them" {
  statement = "accept 'r' = a + {eu_revenue}"
  formula = "a + x + {eu_revenue}"
  expect with_fees.run(formula, statement).outcome() == formula
  expect with_fees.run("{formula} + {eu_players}", statement).outcome()
    == "{formula} + {eu_players} ~players"
}

test "a near miss that overlaps an accepted formula is still noted, and left whole" {
  expect with_fees.run("0.25 * {revenue} * 100", steam).outcome()
    == "0.25 * {revenue} * 100 ~store_fee"
  expect with_fees.run("fees + taxes + 600 + 700", padding).outcome()
    == "fees + taxes + 600 + 700 ~padded"
}

test "a near miss isn't hidden by an accepted one that has the same difference" {
  statement = "accept 'r' = {eu_revenue} / {eu_players}"
  formula = "{eu_revenue} / {eu_players} {each("/ [players]", "* [revenue]")}"
  expect with_fees.run(formula, statement).outcome() == "{formula} ~arpu"
  expect with_fees.run(
    "f(1) * f(2) * a * f(2)",
    "metric m = f(1) * f(1) * a accept 'r' = f(1) * f(2) * a",
  ).outcome() == "f(1) * f(2) * a * f(2) ~m"
}

test "a condition that a near miss doesn't need doesn't take it outside" {
  statements = """
    metric pair = f(1 + 1 + 1) and h(3 + 3 + 3)
    metric three = f(1) and g(2) and h(3 + 3 + 3)
    accept 'r' = g(2) and [pair]
    """
  pair = each("[pair]", "f(1 + 1 + 1) and h(3 + 3 + 3)")
  expect with_fees.run("f(1) and {pair} and g(2) and x and y", statements).outcome()
    == "f(1) and [pair] and g(2) and x and y"
}

test "accepted formulas may share terms" {
  statements = "{steam} accept 'Daily' = [revenue] / 30"
  expect with_fees.run("0.25 * {revenue} / 30", statements).outcome() == "0.25 * [revenue] / 30"
}

test "a copy that needs some of an accepted formula's terms wins, and it no longer applies" {
  expect with_fees.run("0.25 * {revenue} / count(player)", steam).outcome() == "0.25 * [arpu]"
  statements = "metric both = a + b accept 'r' = [costs] + 600 + a"
  formula = "fees + taxes + 600 + a + b"
  expect with_fees.run(formula, statements).outcome() == "fees + taxes + 600 + [both] ~padded"
  expect with_fees.run(formula, "{statements} {padding}").outcome() == "[costs] + 600 + [both]"
  expect with_fees.run("a + b + {eu_players}", "metric both = a + b accept 'r' = a + {eu_players}")
      .outcome()
    == "[both] + {eu_players} ~players"
}

test "a copy that loses to another, or can do with a spare term, leaves the acceptance" {
  expect with_fees.run("fees + taxes + 600 + a", "{padding} metric other = taxes + a").outcome()
    == "[costs] + 600 + a"
  expect with_fees.run("0.25 * {revenue} * {revenue} / count(player)", steam).outcome()
    == "0.25 * [arpu] * [revenue]"
}

test "where terms repeat, each whole repeat is judged by itself" {
  longer = "accept 'r' = [costs] + 600 + a"
  twice = "fees + taxes + 600 + a + fees + taxes + 600"
  expect with_fees.run(twice, padding).outcome() == "[costs] + 600 + a + [costs] + 600"
  expect with_fees.run(twice, longer).outcome() == "[costs] + 600 + a + fees + taxes + 600 ~padded"
  expect with_fees.run("fees + taxes + 600 + a + 600", longer).outcome()
    == "[costs] + 600 + a + 600"
  expect with_fees.run("x * m / 60 / 60", "metric days = m / 60 / 24 accept 'r' = m / 60").outcome()
    == "x * m / 60 / 60 ~days"
}

test "each place is listed once, at its first term" {
  expect with_fees.run("f((({revenue} * 0.25)))", steam).listed == "f(((<Steam>{revenue} * 0.25)))"
  expect with_fees.run("x * {revenue} * y * 0.25", steam).listed
    == "x * <Steam>{revenue} * y * 0.25"
  expect with_fees.run("-0.25 * [revenue]", steam).listed == "<Steam>-0.25 * [revenue]"
  expect with_fees.run("fees + 600 + taxes + 600 + [costs]", padding).listed
    == "<Padding>fees + 600 + taxes + <Padding>600 + [costs]"
}

test "a place within a copy, a noted near miss or a larger accepted formula isn't listed" {
  (statements, formula) = each(
    ("accept 'r' = amount", revenue),
    ("accept 'r' = a * b metric m = a * b * c", "x * a * b * c"),
    ("accept 'r' = a * b metric m = a * b * f(1)", "x * a * b * f(2)"),
    ("accept 'r' = {eu_revenue}", "100 * {eu_revenue} / [players]"),
    ("accept 'r' = -[store_fee]", "0.3 * [revenue] + f(-0.3 * [revenue], [store_fee])"),
    (steam, "0.25 * [revenue] / [players]"),
  )
  expect with_fees.run(formula, statements).listed == formula

  larger = "{steam} accept 'Column' = a accept 'Larger' = a * 0.25 * [revenue]"
  rest = each("", " * x", " * [revenue]")
  expect with_fees.run("0.25 * a * [revenue]{rest}", larger).listed
    == "<Larger>0.25 * a * [revenue]{rest}"
}

test "a place that only overlaps a noted near miss or another place is listed" {
  daily = "accept 'Daily' = [revenue] / 30"
  expect with_fees.run("7 * [revenue] / 30", daily).listed == "7 * <Daily>[revenue] / 30"
  expect with_fees.run("[revenue] * 0.25 / 30", "{daily} {steam}").listed
    == "<Daily><Steam>[revenue] * 0.25 / 30"
  expect with_fees.run("[revenue] / 30 * [revenue] * 0.25", "{daily} {steam}").listed
    == "<Daily>[revenue] / 30 * <Steam>[revenue] * 0.25"
}

test "a place isn't within a noted near miss by a condition that it doesn't need" {
  statements = "metric m = f(1) and g(2) and h accept 'r' = g(2) and h"
  expect with_fees.run("(f(1) and g(3)) and g(2) and h and x and y", statements).listed
    == "(f(1) and g(3)) and <r>g(2) and h and x and y"
  expect with_fees.run(
    "(f(1) and g(3)) and g(2) and h and x and y",
    "metric m = f(1) and g(2) and h accept 'r' = g(2)",
  ).listed == "(f(1) and g(3)) and <r>g(2) and h and x and y"
}

test "an alias is listed where it's defined, and not where it's used" {
  uses = "let b = a show 'x' = (a) show 'y' = x * a"
  expect with_fees.run_report("let a = [revenue] / 4 {uses}", steam).listed
    == "let a = [revenue] / 4 {uses}"
  expect with_fees.run_report("let a = [revenue] * .25 {uses}", steam).listed
    == "let a = <Steam>[revenue] * .25 {uses}"
  expect with_fees.run_report("let a = [revenue] let b = a * .25", steam).listed
    == "let a = [revenue] let b = <Steam>a * .25"
  expect with_fees.run("f(where [vip])", "metric vip = is_vip accept 'r' = is_vip").listed
    == "f(where <r>[vip])"
}

test "the first statement that covers the report gives the reason" {
  statements = "accept 'QA' in 'QA' = [revenue] * .25 {steam} accept 'Again' = .25 * [revenue]"
  formula = "0.25 * [revenue]{each("", " * x")}"
  expect with_fees.run(formula, statements).listed == "<Steam>{formula}"
  expect with_fees.run_report("title 'QA' let a = {formula}", statements).listed
    == "title 'QA' let a = <QA>{formula}"
}
