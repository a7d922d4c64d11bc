import random
import ./reference
import ./samples { Idea, invent, typed }

const metrics = """
  metric is_real = status = 'paid' and not is_test
  metric revenue = sum(amount where [is_real] over last 30 days)
  metric players = count_distinct(player over last 30 days)
  metric revenue_per_player = [revenue] / [players]
  metric net = gross - refunds
  metric costs = fees + taxes
  """

// Rewrites a report of one formula, and returns that formula.
fn substituted(formula: Str, more_metrics: Str = "") -> Text {
  official = catalog.parse("{metrics} {more_metrics}")
  rewrite(official, "show 'x' = {formula}").text.trim_prefix("show 'x' = ")
}

const revenue = "sum(amount where not is_test and 'paid' = status over last 30 days)"
const players = "COUNT_DISTINCT(player over last 30 days)"

test "a copy is replaced wherever it is" {
  expect substituted(revenue) == "[revenue]"
  expect substituted("round( (taxes+fees) * 2, -refunds + gross )")
    == "round( ([costs]) * 2, [net] )"
  expect substituted("count(where not is_test and status = 'paid')") == "count(where [is_real])"
}

test "where matches nest, the largest wins" {
  expect substituted("{revenue} / {players}") == "[revenue_per_player]"
  expect substituted("[revenue] / [players]") == "[revenue_per_player]"
  expect substituted("{players} / {revenue}") == "[players] / [revenue]"
}

test "aliases are seen through, and one that has a metric's name doesn't capture it" {
  source = """
    let paid = status = "paid"  # no refunds
    let revenue = sum(amount where paid and not is_test over last 30 days)
    show "Revenue" = revenue
    show "ARPU"    = revenue / {players}
    """
  expect rewrite(catalog.parse(metrics), source).text == """
    let paid = status = "paid"  # no refunds
    let revenue = [revenue]
    show "Revenue" = revenue
    show "ARPU"    = [revenue_per_player]
    """
}

test "an alias that hides a column isn't that column" {
  source = "let fees = fees * 2  show 'x' = fees + taxes"
  expect rewrite(catalog.parse(metrics), source).text == source
}

test "strings and comments aren't formulas" {
  formula = "f('fees + taxes')  # fees + taxes"
  expect substituted(formula) == formula
}

test "the final check rejects a wrong name, a lost formula and broken text" {
  official = catalog.parse(metrics)
  before = "show 'x' = fees + taxes"
  expect means_the_same(official, before, "show 'x' = [costs]")
  expect not means_the_same(official, before, each("show 'x' = [net]", "", "show 'x' = [costs] +"))
}

test "the final check looks at every `let` and `show`" {
  before = "let a = f(1) show 'b' = f(2) let c = f(3) show 'd' = f(4)"
  expect not means_the_same(catalog.parse(metrics), before, before.replace("{each(1..=4)}", "5"))
}

test "a copy is found among the other terms of a chain" {
  expect substituted("100 * {revenue} / {players}") == "100 * [revenue_per_player]"
  expect substituted("gross  +  tips - refunds + x") == "[net]  +  tips + x"
  expect substituted("not is_test AND x AND status = 'paid'") == "[is_real] AND x"
  expect substituted("fees + gross + taxes - refunds") == "[costs] + [net]"
}

test "the name gets the operator that its terms need" {
  expect substituted("x - refunds + gross") == "x + [net]"
  expect substituted("x - fees - taxes") == "x - [costs]"
  expect substituted("x + refunds - gross") == "x - [net]"
  expect substituted("refunds + x - gross") == "-[net] + x"
  expect substituted("2 / [players] * [revenue]") == "2 * [revenue_per_player]"
  expect substituted("-[revenue] / [players]") == "-[revenue_per_player]"
}

test "a metric that's a negated sum is found among a sum's terms" {
  loss = "metric loss = -(fees + taxes)"
  expect substituted("-fees + x - taxes", loss) == "[loss] + x"
  expect substituted("x + a + b", "metric debt = -(a + b)") == "x - [debt]"
  expect substituted("-fees - taxes", loss) == "-fees - taxes"
}

test "a subtracted term's sign goes into a name that has one" {
  more = "metric back = -f(a) metric fee = -0.3 * g metric loss = -[costs]"
  (formula, expected) = each(
    ("x-f(a)-(f(a))", "x+[back]+[back]"),
    ("x - f(a) / 100", "x + [back] / 100"),
    ("x - g * 0.3", "x + [fee]"),
    ("x - g * y * 0.3", "x + [fee] * y"),
    ("x - (taxes + fees) - [costs]", "x + [loss] + [loss]"),
    ("x - -f(a)", "x - [back]"),
    ("x + f(a) - y * f(a)", "x + f(a) - y * f(a)"),
    ("gross - f(a) - refunds", "[net] + [back]"),
    ("x - [revenue] * y / [players]", "x - [revenue_per_player] * y"),
    ("1 let r = f(a) let y = x - r", "1 let r = f(a) let y = x + [back]"),
  )
  expect substituted(formula, more) == expected
}

test "terms that only look like a copy are left" {
  formula = each(
    "x - fees + taxes",
    "x * fees + taxes",
    "x - gross - refunds",
    "refunds - gross",
    "x / [revenue] / [players]",
  )
  expect substituted(formula) == formula
}

test "each term is used once, by the largest match" {
  expect substituted("fees + taxes + fees + taxes + fees") == "[costs] + [costs] + fees"
  expect substituted("x + fees + rent + taxes", "metric all = [costs] + rent") == "x + [all]"
  expect substituted("fees + taxes + a + b", "metric other = taxes + a + b") == "fees + [other]"
  expect substituted("fees + fees + taxes + a", "metric other = fees + a") == "[costs] + [other]"
  expect substituted("x + refunds - gross", "metric loss = refunds - gross") == "x + [loss]"
}

test "a group of terms is used whole or not at all" {
  four = "metric four = a + b + c + d"
  expect substituted("(a + b) + (a + c) + (b + d)", four) == "(a + b) + [four]"
  expect substituted("(fees + x) + taxes") == "(fees + x) + taxes"
}

test "two minus signs cancel in a copy, and its conditions may overlap" {
  expect substituted("-a * x * -b", "metric area = a * b") == "[area] * x"
  expect substituted("-a * x * -b * -c", "metric volume = a * b * c") == "-[volume] * x"
  expect substituted("(a and b) and x and (b and c)", "metric all = a and b and c") == "[all] and x"
}

test "a condition that a copy repeats doesn't make it larger" {
  more = "metric three = a and b and c  metric four = a and b and d and e"
  expect substituted("(a and b) and (b and c) and d and e and x", more)
    == "[four] and (b and c) and x"
}

test "a group that one attempt used up is still there for the next" {
  expect substituted("a + (b + c) + (a + b + c)", "metric five = a + b + b + c + c") == "a + [five]"
}

test "comments between the terms stay" {
  expect substituted("gross  # in\n  + tips  # extra\n  - refunds  # out\n")
    == "[net]  # in\n  + tips  # extra\n    # out\n"
}

// Expects the formula to be left as it is, and returns its notes.
fn notes(formula: Str, more_metrics: Str = "") -> List<Text> {
  source = "show 'x' = {formula}"
  rewritten = rewrite(catalog.parse("{metrics} {more_metrics}"), source)
  expect rewritten.text == source
  rewritten.findings.filter_map(finding => if finding.verdict is :near(why) {
    "{finding.metric}: {why}"
  } else {
    none
  })
}

const eu_revenue = "sum(amount where [is_real] and region = 'EU' over last 30 days)"

test "a near miss is left whole, with a note for the largest metric that it resembles" {
  expect notes("{each("", "100 * ", "1 + ")}{eu_revenue} / {players}")
    == ["revenue_per_player: it has the extra filter `region = 'EU'`"]
}

test "another time window or kind of division is never a match" {
  expect notes("{revenue} / {players}".replace("30", "7"))
    == ["revenue_per_player: it covers `last 7 days` instead of `last 30 days`"]
  division = each("div", "safe_divide")
  expect notes("{division}({revenue}, {players})")
    == ["revenue_per_player: it divides with `{division}` instead of `/`"]
}

const rate = "metric rate = safe_divide(a, b)"

test "factors that get no note by themselves get none in a longer product" {
  formula = each(
    "100 * b / a",
    "100 * a * b",
    "100 / a / b",
    "100 * a / (b * c)",
    "100 * a / -b",
    "100 * -a / b",
    "(100 * a) / b",
  )
  expect notes(formula, rate) == []
}

test "a subtracted product keeps the notes that it has without its sign" {
  (formula, more, note) = each(
    ("f(a) / b", "safe_divide(f(a), b)", "it divides with `/` instead of `safe_divide`"),
    ("f(a) / b * 100", "div(f(a), b)", "it divides with `/` instead of `div`"),
    ("f(a) / b", "100 * f(a) / b", "it lacks the constant `100`"),
    ("(100 * f(a)) / b * y", "f(a) / b", "it has the extra constant `100`"),
  )
  expect notes("x - {formula}", "metric back = -f(a) metric m = {more}") == ["m: {note}"]
}

test "each quotient in a product is noted, for each metric that it misses" {
  more = "{rate} metric whole = div(a, b) metric other = div(c, d)"
  expect notes("100 * a * c / d / b", more) == [
    "rate: it divides with `/` instead of `safe_divide`",
    "whole: it divides with `/` instead of `div`",
    "other: it divides with `/` instead of `div`",
  ]
}

test "a quotient in a product competes for its factors like any near miss" {
  expect substituted("100 * a / b", "{rate} metric scaled = 100 * a") == "[scaled] / b"
  expect notes("100 * a * c / b", "metric each = div(a * c, b) metric area = a * c")
    == ["each: it divides with `/` instead of `div`"]
  expect notes("x * 100 * a / b", "{rate} metric percent = 100 * [rate]")
    == ["percent: it divides with `/` instead of `safe_divide`"]
}

test "a near miss of several metrics gets a note for each" {
  expect notes(
    "0.2 * gross{each("", " * x")}",
    "metric store = 0.3 * gross metric engine = gross * 0.05",
  )
    == [
      "store: it has the constant `0.2` instead of `0.3`",
      "engine: it has the constant `0.2` instead of `0.05`",
    ]
}

test "one changed constant is noted, even if several filters use it" {
  formula = "sum(amount where paid_on >= DATE) / count(where seen_on >= DATE)"
  expect notes(
    formula.replace("DATE", "'2025'"),
    "metric recent = {formula.replace("DATE", "'2026'")}",
  ) == ["recent: it has the constant `'2025'` instead of `'2026'`"]
}

test "a constant that was left out is noted" {
  expect notes("sum(cents)", "metric usd = sum(cents / 100)")
    == ["usd: it lacks the constant `1 / 100`"]
  expect notes("round(a)", "metric shown = round(a, 2)") == ["shown: it lacks the constant `2`"]
}

test "a lone term lacks a constant only where it's all of a `show`" {
  cut = "metric cut = 0.3 * sum(amount)"
  lacking: List<Text> = ["cut: it lacks the constant `0.3`"]
  expect notes(each("sum(amount)", "(sum(amount))", "1 let a = sum(amount) show 'y' = a"), cut)
    == lacking
  expect notes(each("sum(amount) / x", "1 let a = sum(amount)"), cut) == []
  expect notes("[total]", "{cut} metric total = sum(amount)") == []
  expect notes("amount", "metric fee = 0.3 * amount") == []
}

test "an extra constant is noted only if the metric's name can't go beside it" {
  extra = "it has the extra constant `0.7`"
  expect notes(revenue.replace("amount", "0.7 * amount")) == ["revenue: {extra}"]
  expect notes(each("gross - 0.7 * refunds", "(gross + 0.7) - refunds")) == ["net: {extra}"]
  expect substituted("gross + 0.7 - refunds") == "[net] + 0.7"
  expect substituted("0.7 * (gross - refunds)") == "0.7 * ([net])"
  expect substituted("-0.7 * -a * b", "metric area = a * b") == "-0.7 * -[area]"
}

test "a hidden constant competes like any near miss" {
  formula = "(fees + 5) + taxes + rent"
  expect notes(formula) == ["costs: it has the extra constant `5`"]
  expect substituted(formula, "metric fixed = taxes + rent") == "(fees + 5) + [fixed]"
  expect substituted("{formula} + fees") == "(fees + 5) + [costs] + rent"
  expect notes("x * (2 * f(a)) * b", "metric inner = f(a) metric m = f(a) * b")
    == ["m: it has the extra constant `2`"]
  expect notes("{formula} + x", "accept 'r' = fees + taxes + 5") == []
}

test "a hidden constant is noted, even if the metric has that constant too" {
  expect notes("(100 * a) * (100 * b){each("", " * x")}", "metric m = 100 * a * b")
    == ["m: it has the extra constant `100`"]
}

test "terms that get no note for a constant by themselves get none among others" {
  formula = each(
    "(fees + 5 + y) + taxes + x",
    "(fees + 5) + (taxes + 5) + x",
    "x - (fees + 5) - taxes",
    "5 + [costs] + (fees + 5)",
    "fees + 2 * (taxes + y) + x",
    "x * a * (1 - b)",
    "x * -(a * 2) * b",
  )
  expect notes(formula, "metric area = a * b") == []
}

test "an extra constant doesn't make a near miss larger than a copy" {
  expect substituted("fees + taxes + 2 * rent", "metric fixed = fees + rent")
    == "[costs] + 2 * rent"
}

test "a changed constant among more terms is noted, even if the metric has that constant too" {
  expect notes("x * minutes / 60 / 60", "metric days = minutes / 60 / 24")
    == ["days: it has the constant `60` instead of `24`"]
}

test "a changed constant among more terms is noted, even if it's in a group" {
  expect notes("x * (minutes / 30) / 24", "metric days = minutes / 60 / 24")
    == ["days: it has the constant `30` instead of `60`"]
}

const whale = "metric whale = spend > 1000 and level >= 10 and not is_test"

test "a metric that is itself a filter has near misses too" {
  use = each("count(where _)", "if(_, 1, 0)", "_")
  expect notes(use.replace("_", "spend > 1000 and level >= 10"), whale)
    == ["whale: it lacks the filter `not is_test`"]
  expect notes(use.replace("_", "spend >= 1000 and level >= 10 and not is_test"), whale)
    == ["whale: it filters on `spend >= 1000` instead of `spend > 1000`"]
  expect notes(use.replace("_", "level >= 10 and is_test and spend > 1000"), whale)
    == ["whale: it filters on `is_test` instead of `not is_test`"]
  expect notes(use.replace("_", "spend > 500 and level >= 10 and not is_test"), whale)
    == ["whale: it has the constant `500` instead of `1000`"]
  expect notes(use.replace("_", "spend > 500 and level >= 10"), whale) == []
}

test "a changed comparison is noted by itself, and among more conditions" {
  expect notes("x and spend >= 1000 and level >= 10 and y and not is_test", whale)
    == ["whale: it filters on `spend >= 1000` instead of `spend > 1000`"]
  expect notes("count(where 1000 = spend)", "metric big = spend > 1000")
    == ["big: it filters on `spend = 1000` instead of `spend > 1000`"]
  expect notes("region in (1, 2, 3)", "metric eu = region in (1, 2)")
    == ["eu: it has the extra constant `3`"]
  expect notes("count(where level > 10)", "metric big = spend > 1000") == []
}

test "an `or` may lack an alternative, or have another" {
  expect notes("b or a", "metric any = a or b or c") == ["any: it lacks the alternative `c`"]
  expect notes("(a or x) and b", "metric both = a and b")
    == ["both: it has the extra alternative `x`"]
}

test "the same alternative to two groups of conditions is one difference" {
  metric = "metric m = f(where a and b and c and d)"
  expect notes("f(where (a and b or x) and (c and d or x))", metric)
    == ["m: it has the extra alternative `x`"]
  expect notes(
    each("f(where (a and b or x) and (c and d or y))", "f(where a and b and c or x)"),
    metric,
  ) == []
}

test "several alternatives to all of a filter's conditions are one change, outside a `where` too" {
  expect notes("count(where b and a)", "metric m = a and b or x or y")
    == ["m: it filters on `a and b` instead of `a and b or x or y`"]
  expect notes("if(a and b or x or y, 1, 0)", "metric m = if(a and b, 1, 0)")
    == ["m: it filters on `a and b or x or y` instead of `a and b`"]
}

test "alternatives to all of a filter metric go beside its name" {
  use = each("_ or x", "_ or x or y", "(_ or x) and y", "(_ or x) and level >= 10")
  expect substituted(use.replace("_", "spend > 1000 and not is_test and level >= 10"), whale)
    == use.replace("_", "[whale]")
}

test "a copy that's an alternative in a subtracted term gets its name" {
  expect substituted("x - (x - c or c)", "metric m = x - c") == "x - ([m] or c)"
}

test "a lone condition lacks a filter only where it's all of a `where` or a `show`" {
  lacking: List<Text> = ["is_real: it lacks the filter `not is_test`"]
  expect notes(each("count(where status = 'paid')", "count(where (status = 'paid'))")) == lacking
  expect notes("1 let paid = status = 'paid' show 'y' = count(where paid)") == lacking
  expect notes("status = 'paid'") == lacking
  expect notes(each("1 let paid = status = 'paid'", "count(where status = 'paid' and x and y)"))
    == []
  expect substituted("count(where status = 'paid')", "metric paid = status = 'paid'")
    == "count(where [paid])"
  expect notes("count(where [paid])", "metric paid = status = 'paid'") == []
}

test "an extra filter is noted only if the metric's name can't go beside it" {
  expect substituted("spend > 1000 and x and level >= 10 and not is_test", whale) == "[whale] and x"
  expect substituted("not spend > 1000 or x", "metric big = spend > 1000") == "not [big] or x"
  expect notes(each("[whale] and x", "count(where [whale] or x)"), whale) == []
  expect notes("(spend > 1000 and x) and level >= 10 and not is_test", whale)
    == ["whale: it has the extra filter `x`"]
}

test "an exact copy of one metric isn't a near miss of another" {
  more = "metric eu_per_player = {eu_revenue} / [players]"
  factor = each("", "2 * ")
  expect substituted("{factor}{revenue} / {players}", more) == "{factor}[revenue_per_player]"
  expect substituted("{factor}{eu_revenue} / {players}", more) == "{factor}[eu_per_player]"
}

test "a copy with a minus sign isn't a near miss of another metric" {
  more = "metric sales = sum(amount where paid)  metric returns = -sum(amount where refunded)"
  expect substituted("-sum(amount where paid)", more) == "-[sales]"
  expect notes("-[sales]", more) == []
}

test "a copy beside a near miss, or inside a far one, is still replaced" {
  expect substituted("{eu_revenue} / {revenue}") == "{eu_revenue} / [revenue]"
  expect substituted("sum(amount) / {players}") == "sum(amount) / [players]"
}

test "a name that makes a near miss of the terms beside it is put in, and noted" {
  (more, formula, expected) = each(
    ("metric a = x + 5 metric b = x + y", "x + y + 5", "<a><b>x + y + 5"),
    ("metric a = x * 5 metric b = x / y", "x / y * 5", "<a><b>x / y * 5"),
    ("metric a = x * 5 metric b = x / y", "z / y * 5 * x", "z / <b>y * <a>5 * x"),
    ("metric a = x or y metric b = x or z", "z # é\n or y or x", "<b>z # é\n or <a>y or x"),
    ("metric a = x + 5 metric b = x + y accept 'r' = x + y + 5", "x + y + 5", "<a>x + y + 5"),
  )
  source = "let first = fees + taxes let it = {formula}"
  findings = rewrite(catalog.parse("{metrics} {more}"), source).findings
  expect marked(source, findings) == "let first = <costs>fees + taxes let it = {expected}"
  expect findings.all(finding => finding.is_note() == (finding.metric == "b"))
}

test "a near miss keeps the same terms on a second run" {
  more = "metric padded = [costs] + 5"
  once =
    substituted(each("taxes + taxes + fees + fees + 7", "fees + fees + taxes + taxes + 7"), more)
  expect once.count("[costs]") == 1 and substituted(once, more) == once
}

test "of two ways to miss a metric, a second run picks the same one" {
  more = "metric double = b * 2  metric both = a * g(5)  metric near = g(4) * f(3) * 3"
  once = substituted("b * 3 * g(5) * f(3) * a * 2 * (g(4) * 2)", more)
  expect once.has('[') and substituted(once, more) == once
}

test "of two ways to miss a metric, the larger is the one that competes with a copy" {
  more = "metric near = f(1) * a * b  metric smaller = f(2 + 3 + 4) * a"
  expect notes("f(0) * a * b * f(2 + 3 + 4)", more)
    == ["near: it has the constant `2 + 3 + 4` instead of `1`"]
}

test "a copy that a near miss lets go of is replaced in the same run" {
  more = """
    metric near = f(1) * g(1) * h
    metric big = f(2 + 3 + 4) * g(2 + 3 + 4)
    metric rival = h * u * 7
    metric small = u * v
    """
  once = substituted("f(1) * f(2 + 3 + 4) * g(2 + 3 + 4) * h * u * v * 8", more)
  expect once == "f(1) * [big] * h * [small] * 8" and substituted(once, more) == once
}

const padded = "metric padded = [costs] + 5"
const seven: List<Text> = ["padded: it has the constant `7` instead of `5`"]

test "a spare term doesn't take a copy out of a near miss that holds all of it" {
  expect notes(each("fees + taxes + fees + 7", "taxes + 7 + taxes + fees"), padded) == seven
}

test "a near miss that holds one copy can't have part of a second" {
  expect substituted("fees + fees + taxes + taxes + 7", "metric near = [costs] + fees + 5")
    == "[costs] + [costs] + 7"
}

test "a near miss can't have part of a copy that's written with a group" {
  more = "metric three = a + b + c  metric near = a + b + 5"
  expect substituted("a + b + c + (a + b) + c + 7 * 7", more) == "[three] + [three] + 7 * 7"
}

test "a near miss can have a repeated term only if the copies don't need it" {
  more = "metric fixed = fees + rent  metric near = fees + a + 5"
  expect substituted("fees + taxes + fees + a + 7", more) == "fees + [costs] + a + 7"
  expect substituted("fees + taxes + fees + rent + a + 7", more) == "[costs] + [fixed] + a + 7"
}

test "a near miss that can do without a copy's term still holds its own copy" {
  expect substituted("fees + taxes + 6 + rent + 7", "{padded} metric fixed = rent + 6")
    == "fees + taxes + [fixed] + 7"
}

test "a copy that loses to another copy isn't in a near miss's way" {
  more = "{padded} metric other = a + b  metric loser = a + 7"
  expect substituted("fees + taxes + 7 + a + b", more) == "fees + taxes + 7 + [other]"
}

test "a near miss can't hold a copy by a condition that it doesn't need" {
  more = "metric small = a or f(2) metric big = f(2 + 2 + 2) or b metric near = a or f(2) or b"
  expect substituted("a or b or f(2) or f(2 + 2 + 2) or x or y", more)
    == "[small] or [big] or x or y"
}

test "a near miss still holds a copy whose condition it also has in a group" {
  expect notes(
    "a or (a or f(3)) or b or x or y",
    "metric small = a or b metric near = a or f(2) or b",
  ) == ["near: it has the constant `3` instead of `2`"]
}

test "two near misses can't share out a copy" {
  more = "{padded} metric other = a + b  metric between = a + taxes  metric near = a + b + f(1)"
  expect substituted("fees + taxes + 7 + a + b + f(2)", more) == "[costs] + 7 + a + b + f(2)"
}

test "removing a term doesn't join the words on either side of it" {
  expect substituted("not is_test and x and status='paid'or y") == "[is_real] and x or y"
}

test "a formula at the nesting limit can still gain a minus sign" {
  opening = "(".repeat(149)
  closing = ")".repeat(149)
  expect substituted("{opening}refunds + x - gross{closing}") == "{opening}-[net] + x{closing}"
  expect substituted("({opening}x{closing})") fails lexer.Mistake { .. }
}

// Makes each formula the only metric in turn, and expects just that one to get its name.
fn expect_all_to_differ(formulas: [Text]) {
  source = formulas.map(formula => "show 'x' = {formula}\n").join("")
  for i, formula in formulas {
    after = rewrite(catalog.parse("metric m = {formula}"), source).text
    for j, line in after.lines() {
      expect line.trim_prefix("show 'x' = ") == if i == j { "[m]" } else { formulas[j] }
    }
  }
}

test "no filter is taken for another" {
  var filters: List<Text> = ["a", "not a", "a and b", "a or b", "not a and b", "not (a and b)"]
  for operator in ["=", "!=", "<", "<=", ">", ">="] {
    for other in ["b", "1", "-1", "10", "0.1", "'1'", "'b'", "'B'", "true", "false", "null"] {
      filters.push("a {operator} {other}")
    }
  }

  for rest in [
    "is null", "is not null", "in (1, 2)", "not in (1, 2)", "in (1, 3)", "in (1, 2, 3)",
  ] {
    filters.extend(["a {rest}", "b {rest}"])
  }

  filters.extend(["1 in (a, 2)", "a and b or c", "a and (b or c)"])
  expect_all_to_differ(["sum(x)"] + filters.map(filter => "sum(x where {filter})"))
}

test "no time window is taken for another" {
  var formulas: List<Text> = ["sum(x)"]
  for unit in ["minute", "hour", "day", "week", "month", "quarter", "year"] {
    formulas.push("sum(x over this {unit})")
    for count in ["1", "1.5", "3", "7", "12", "24", "30", "60"] {
      formulas.push("sum(x over last {count} {unit}s)")
    }
  }

  expect_all_to_differ(formulas)
}

test "no kind of division is taken for another" {
  kinds: List<Text> = ["A / B", "div(A, B)", "safe_divide(A, B)"]
  expect_all_to_differ(kinds.flat_map(kind => [
    kind.replace("A", "a").replace("B", "b"),
    kind.replace("A", "b").replace("B", "a"),
  ]))
}

// Rewrites a report of one formula for just one metric. Returns that formula, and then the metric
// of each note, as in "2 * gross ~cut".
fn rolled_out(chosen: Text, formula: Str, more_metrics: Str = "") -> Text {
  official = catalog.parse("{metrics} {more_metrics}")
  once = rewrite(official, "show 'x' = {formula}", [chosen])
  expect rewrite(official, once.text, [chosen]).text == once.text
  noted = once.findings.filter(finding => finding.verdict is :near(_))
  once.text.trim_prefix("show 'x' = ") + noted.map(note => " ~{note.metric}").join("")
}

test "of two copies in one chain, just the chosen one gets its name" {
  formula = "fees + gross + taxes  # due\n - refunds"
  expect rolled_out("costs", formula) == "[costs] + gross  # due\n - refunds"
  expect rolled_out("net", formula) == "fees + [net] + taxes  # due"
}

test "a chosen metric takes nothing from another's larger copy" {
  formula = "{each("", "100 * ")}{revenue} / {players}"
  expect rolled_out(each("revenue", "players", "is_real"), formula) == formula
  expect rolled_out("costs", "fees + taxes + a + b", "metric other = taxes + a + b")
    == "fees + taxes + a + b"
}

test "a chosen metric takes nothing from another's near miss" {
  formula = "{eu_revenue} / {players}"
  expect rolled_out(each("revenue", "players"), formula) == formula
  expect rolled_out("revenue_per_player", formula) == "{formula} ~revenue_per_player"
}

test "another metric's copy isn't a near miss of the chosen one" {
  more = "metric store = 0.3 * gross metric engine = gross * 0.05"
  expect rolled_out("store", "0.05 * gross", more) == "0.05 * gross"
  expect rolled_out("store", "0.2 * gross", more) == "0.2 * gross ~store"
  expect rolled_out("engine", "0.2 * gross", more) == "0.2 * gross ~engine"
}

test "a chosen metric gets the note that another's name would bring about" {
  more = "metric payer = paid and not is_test metric eu_player = eu and not is_test"
  formula = "paid and eu and not is_test"
  expect rolled_out("payer", formula, more) == "[payer] and eu"
  expect rolled_out("eu_player", formula, more) == "{formula} ~eu_player"
}

// Returns the report, with each finding's metric put in where it points.
fn marked(source: Str, findings: [Finding]) -> Text {
  var text = "{source}"
  for finding in reverse findings { text.insert(finding.at, "<{finding.metric}>") }
  text
}

fn after_one_survey(official: Catalog, source: Str, only: [Text]) -> Text {
  first = survey(official, source)
  edits.apply(source, first.commented_gaps, changes_of(chosen_copies(first.findings, only)))
}

test "a copy that only turns up once the chosen names are in is named in the same run" {
  official = catalog.parse(
    "metric left = (c * g(1)) * g(1) * c  metric other = g(1) * h(1) * g(1) * h(1)"
      + " metric late = g(2) * c  metric costs = fees + taxes"
  )
  source = """
    let a = fees # é
      + taxes
    let b = g(1) * c * h(1) * g(1) * h(1) * g(2) * g(1) * (c * g(1)) * c * [late]
    let d = taxes + fees
    """
  only: List<Text> = ["left", "late", "costs"]
  once = rewrite(official, source, only)
  expect once.text == """
    let a = [costs] # é
    let b = g(1) * [left] * h(1) * g(1) * h(1) * [late] * [late]
    let d = [costs]
    """
  expect marked(source, once.findings.filter(finding => finding.verdict is :exact(_))) == """
    let a = <costs>fees # é
      + taxes
    let b = g(1) * <left>c * h(1) * g(1) * h(1) * <late>g(2) * g(1) * (c * g(1)) * c * [late]
    let d = <costs>taxes + fees
    """
  expect after_one_survey(official, source, only) != once.text
  expect rewrite(official, once.text, only).text == once.text
}

test "with --only, a second run changes nothing where terms repeat" {
  (more, formula, expected) = each(
    (
      """
        metric m0 = 2 - 3 + (a > b)
        metric m1 = a + (3 + (a > b)) + (2 - 2) + g(1)
        metric pair = (a > b) + 3
        metric m3 = g(1) + 2 + 2 + (a > b)
        metric m4 = (a > b) + (a > b)
        metric m5 = 3 + a
        metric m6 = a + (a > b) + 3 - 2
        accept 'r' = g(1) + a + 3
        """,
      "g(1) - a + a - 2 + (a > b) + (a > b) + 3 + 3 - a + 3",
      "g(1) - a + a - 2 + [pair] + [pair] + 3 - a",
    ),
    (
      """
        metric m0 = h(1 + 1 + 1) and c and (a >= b)
        metric m1 = g(1) and (a > b) and h(1 + 1 + 1)
        metric m2 = (a > b) and 2 and g(1)
        metric m3 = h(1 + 1 + 1) and g(1) and (a >= b) and 2
        metric m4 = h(1) and g(1)
        metric m5 = h(1 + 1 + 1) and 2 and h(1) and (a >= b)
        metric pair = h(1 + 1 + 1) and (a > b)
        accept 'r' = h(1) and d
        """,
      "(a > b) and h(1) and h(1 + 1 + 1) and 2 and g(1) and h(1 + 1 + 1) and d and (a > b)",
      "[pair] and h(1) and 2 and g(1) and [pair] and d",
    ),
  )
  official = catalog.parse(more)
  source = "show 'x' = {formula}"
  once = rewrite(official, source, ["pair"])
  expect once.text == "show 'x' = {expected}"
  expect after_one_survey(official, source, ["pair"]) != once.text
  expect rewrite(official, once.text, ["pair"]).text == once.text
}

// No drawn report has needed this, so the second survey is given a metric that the first didn't
// have.
test "a name that a later survey takes in isn't reported" {
  source = "let a = x-fees-taxes-rent let b = {each("fees + taxes", "fees # due\n + taxes")}"
  first = survey(catalog.parse(metrics), source)
  named = substitute(catalog.parse("{metrics} metric all = x - [costs]"), source, first, [])
  expect marked(source, named.copies.sorted_by(each => each.at))
    == source.replace("x-", "<all>x-").replace("b = ", "b = <costs>")
  expect named.text.starts_with("let a = [all]-rent let b = [costs]")
}

// The first survey again has just some of the metrics, so that the later ones have work to do.
test "later surveys' edits make of the source what they'd make of the new text" (seed: u64) {
  var rng = random.new(seed), ideas = List<Idea>(), lines = List<Text>(), source = ""
  for n in 0..6 {
    ideas.push(invent(edit rng, 1 + n / 3, ideas))
    lines.push("metric m{n} = {typed(edit rng, ideas[n])}\n")
  }

  for idea in ideas + List.filled_by(6, _ => invent(edit rng, 2, ideas)) {
    source.add("show 'x' = {typed(edit rng, idea)}\n")
  }

  official = catalog.parse(lines.join(""))
  fewer = catalog.parse(lines[..rng.between(2, 5)].join(""))
  halfway = after_one_survey(fewer, source, [])
  if halfway == source { return }

  named = substitute(official, source, survey(fewer, source), [])
  in_turn = rewrite(official, halfway).text
  expect tokens_of(named.text) == tokens_of(in_turn)
  expect reference.comments(named.text) == reference.comments(source)
  expect named.copies.map(each => "[{each.metric}]").sorted()
    == tokens_of(in_turn).filter(token => token.starts_with("[")).sorted()
}

fn tokens_of(text: Str) -> List<Text> {
  reference.pieces(text).filter(piece => not piece.starts_with("#"))
}

test "each turn of a rollout goes by the report as it then is" {
  more = """
    metric pair = f(1 + 1 + 1) + g(2 + 2 + 2)
    metric first = f(1) + h(4 + 4 + 4) + k(5)
    metric rival = f(1) + g(2 + 2 + 2) + h(4)
    """
  formula = "f(1) + h(4 + 4 + 4) + k(5) + f(1 + 1 + 1) + g(2 + 2 + 2) + h(4)"
  expect substituted(formula, more) == "[first] + [pair] + h(4)"

  // [rival] has now lost its copy, and has a near miss that holds all of [pair]'s.
  after = rolled_out("first", formula, more)
  expect after == "[first] + f(1 + 1 + 1) + g(2 + 2 + 2) + h(4)"
  expect rolled_out("pair", after, more) == after
  expect rolled_out("rival", after, more) == "{after} ~rival"
}
