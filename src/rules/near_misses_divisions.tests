// Rule 5, for another kind of division among the factors of a longer product.
import server/scenarios { CommandResult, read_file }
import /src/main { run_on, with_tool }
import /src/testing/runs { usual }

const rate = "metric rate = safe_divide(a, b)"

test "factors that get no note by themselves get none in a longer product" {
  formula = each(
    "100 * b / a",
    "100 * a * b",
    "100 / a / b",
    "100 * a / (b * c)",
    "100 * a / -b",
    "100 * -a / b",
    "(100 * a) / b",
  )
  expect usual.run(formula, rate).notes() == []
}

test "each quotient in a product is noted, for each metric that it misses" {
  more = "{rate} metric whole = div(a, b) metric other = div(c, d)"
  expect usual.run("100 * a * c / d / b", more).notes() == [
    "rate: it divides with `/` instead of `safe_divide`",
    "whole: it divides with `/` instead of `div`",
    "other: it divides with `/` instead of `div`",
  ]
}

test "a quotient in a product competes for its factors like any near miss" {
  expect usual.run("100 * a / b", "{rate} metric scaled = 100 * a").text == "[scaled] / b"
  expect usual.run("100 * a * c / b", "metric each = div(a * c, b) metric area = a * c").notes()
    == ["each: it divides with `/` instead of `div`"]
  expect usual.run("x * 100 * a / b", "{rate} metric percent = 100 * [rate]").notes()
    == ["percent: it divides with `/` instead of `safe_divide`"]
}

const ratios = """
  metric players = count_distinct(player_id)
  metric payers = count_distinct(payer_id)
  metric conversion = safe_divide([payers], [players])
  metric hours = div(sum(minutes), 60)
  """

test "a percentage doesn't hide the wrong kind of division" with scenarios {
  with_tool(() => {
    report = """
      show "Conversion %" = 100 * count_distinct(payer_id) / count_distinct(player_id)
      show "Again" = [payers] * 100 / [players]
      show "Upside down" = 100 * count_distinct(player_id) / count_distinct(payer_id)
      show "Weighted hours" = weight * sum(minutes) / 60
      """
    stdout = """
      a:1:29: note: this is almost [conversion], but it divides with `/` instead of `safe_divide`
      a:2:16: note: this is almost [conversion], but it divides with `/` instead of `safe_divide`
      a:3:28: replaced with [players]
      a:3:56: replaced with [payers]
      a:4:34: note: this is almost [hours], but it divides with `/` instead of `div`
      2 replacements and 3 notes in 1 report

      """
    expect run_on(ratios, report) == CommandResult { stdout }
    expect read_file("a") == report.replace(
      "count_distinct(player_id) / count_distinct(payer_id)",
      "[players] / [payers]",
    )
  })
}

test "a copy in a percentage isn't a near miss of another kind of division" with scenarios {
  with_tool(() => {
    report = `show "Share %" = 100 * count_distinct(payer_id) / count_distinct(player_id)`
    stdout = "a:1:24: replaced with [payer_share]\n1 replacement and 0 notes in 1 report\n"
    expect run_on("{ratios} metric payer_share = [payers] / [players]", report)
      == CommandResult { stdout }
    expect read_file("a") == `show "Share %" = 100 * [payer_share]`
  })
}
