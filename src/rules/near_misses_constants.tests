// Rule 5, for a changed, a missing or an extra constant. A hidden one is in an alias or
// parentheses.
import server/scenarios { CommandResult }
import /src/main { checked, run_on, with_tool }
import /src/testing/runs { revenue, usual }

test "one changed constant is noted, even if several filters use it" {
  formula = "sum(amount where paid_on >= DATE) / count(where seen_on >= DATE)"
  expect usual.run(
    formula.replace("DATE", "'2025'"),
    "metric recent = {formula.replace("DATE", "'2026'")}",
  ).notes() == ["recent: it has the constant `'2025'` instead of `'2026'`"]
}

test "a changed constant among more terms is noted, even if the metric has that constant too" {
  expect usual.run("x * minutes / 60 / 60", "metric days = minutes / 60 / 24").notes()
    == ["days: it has the constant `60` instead of `24`"]
}

test "a changed constant among more terms is noted, even if it's in a group" {
  expect usual.run("x * (minutes / 30) / 24", "metric days = minutes / 60 / 24").notes()
    == ["days: it has the constant `30` instead of `60`"]
}

test "a constant that was left out is noted" {
  expect usual.run("sum(cents)", "metric usd = sum(cents / 100)").notes()
    == ["usd: it lacks the constant `1 / 100`"]
  expect usual.run("round(a)", "metric shown = round(a, 2)").notes()
    == ["shown: it lacks the constant `2`"]
}

test "a lone term lacks a constant only where it's all of a `show`" {
  cut = "metric cut = 0.3 * sum(amount)"
  lacking: List<Text> = ["cut: it lacks the constant `0.3`"]
  expect usual.run(each("sum(amount)", "(sum(amount))", "1 let a = sum(amount) show 'y' = a"), cut)
      .notes()
    == lacking
  expect usual.run(each("sum(amount) / x", "1 let a = sum(amount)"), cut).notes() == []
  expect usual.run("[total]", "{cut} metric total = sum(amount)").notes() == []
  expect usual.run("amount", "metric fee = 0.3 * amount").notes() == []
}

test "an extra constant is noted only if the metric's name can't go beside it" {
  extra = "it has the extra constant `0.7`"
  expect usual.run(revenue.replace("amount", "0.7 * amount")).notes() == ["revenue: {extra}"]
  expect usual.run(each("gross - 0.7 * refunds", "(gross + 0.7) - refunds")).notes()
    == ["net: {extra}"]
  expect usual.run("gross + 0.7 - refunds").text == "[net] + 0.7"
  expect usual.run("0.7 * (gross - refunds)").text == "0.7 * ([net])"
  expect usual.run("-0.7 * -a * b", "metric area = a * b").text == "-0.7 * -[area]"
}

test "an extra constant doesn't make a near miss larger than a copy" {
  expect usual.run("fees + taxes + 2 * rent", "metric fixed = fees + rent").text
    == "[costs] + 2 * rent"
}

test "a hidden constant competes like any near miss" {
  formula = "(fees + 5) + taxes + rent"
  expect usual.run(formula).notes() == ["costs: it has the extra constant `5`"]
  expect usual.run(formula, "metric fixed = taxes + rent").text == "(fees + 5) + [fixed]"
  expect usual.run("{formula} + fees").text == "(fees + 5) + [costs] + rent"
  expect usual.run("x * (2 * f(a)) * b", "metric inner = f(a) metric m = f(a) * b").notes()
    == ["m: it has the extra constant `2`"]
  expect usual.run("{formula} + x", "accept 'r' = fees + taxes + 5").notes() == []
}

test "a hidden constant is noted, even if the metric has that constant too" {
  expect usual.run("(100 * a) * (100 * b){each("", " * x")}", "metric m = 100 * a * b").notes()
    == ["m: it has the extra constant `100`"]
}

test "terms that get no note for a constant by themselves get none among others" {
  formula = each(
    "(fees + 5 + y) + taxes + x",
    "(fees + 5) + (taxes + 5) + x",
    "x - (fees + 5) - taxes",
    "5 + [costs] + (fees + 5)",
    "fees + 2 * (taxes + y) + x",
    "x * a * (1 - b)",
    "x * -(a * 2) * b",
  )
  expect usual.run(formula, "metric area = a * b").notes() == []
}

test "a constant in an alias or parentheses is still noted when a term is added" with scenarios {
  with_tool(() => {
    metrics = "metric arpu = revenue / players\nmetric net = gross - fees - taxes\n"
    report = """
      let dollars = revenue / 100
      show "Local" = fx * dollars / players
      show "Daily" = (100 * revenue) / players / days
      show "Net" = gross - 2 * (fees + taxes) + ads
      show "Grouped" = (100 * revenue * fx) / players
      show "Cents" = 100 * revenue / players / days
      """
    stdout = """
      a:2:21: note: this is almost [arpu], but it has the extra constant `1 / 100`
      a:3:16: note: this is almost [arpu], but it has the extra constant `100`
      a:4:14: note: this is almost [net], but it has the extra constant `2`
      a:6:22: replaced with [arpu]
      1 replacement and 3 notes in 1 report{checked}
      """
    expect run_on(metrics, report, "--check") == CommandResult { exit_code: 3, stdout }
  })
}
