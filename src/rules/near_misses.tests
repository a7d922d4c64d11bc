// Rule 5, by example: a near miss is left whole, with a note. Constants, filters and kinds of
// division each have more examples in a file of their own.
import server/scenarios { CommandResult, read_file, run_command, write_file }
import /src/main { checked, run_on, with_tool }
import /src/testing/runs { eu_revenue, players, revenue, usual }

test "a near miss is left whole, with a note for the largest metric that it resembles" {
  expect usual.run("{each("", "100 * ", "1 + ")}{eu_revenue} / {players}").notes()
    == ["revenue_per_player: it has the extra filter `region = 'EU'`"]
}

test "another time window or kind of division is never a match" {
  expect usual.run("{revenue} / {players}".replace("30", "7")).notes()
    == ["revenue_per_player: it covers `last 7 days` instead of `last 30 days`"]
  division = each("div", "safe_divide")
  expect usual.run("{division}({revenue}, {players})").notes()
    == ["revenue_per_player: it divides with `{division}` instead of `/`"]
}

test "a near miss of several metrics gets a note for each" {
  expect usual.run(
    "0.2 * gross{each("", " * x")}",
    "metric store = 0.3 * gross metric engine = gross * 0.05",
  ).notes()
    == [
      "store: it has the constant `0.2` instead of `0.3`",
      "engine: it has the constant `0.2` instead of `0.05`",
    ]
}

test "an exact copy of one metric isn't a near miss of another" {
  more = "metric eu_per_player = {eu_revenue} / [players]"
  factor = each("", "2 * ")
  expect usual.run("{factor}{revenue} / {players}", more).text == "{factor}[revenue_per_player]"
  expect usual.run("{factor}{eu_revenue} / {players}", more).text == "{factor}[eu_per_player]"
}

test "a copy beside a near miss, or inside a far one, is still replaced" {
  expect usual.run("{eu_revenue} / {revenue}").text == "{eu_revenue} / [revenue]"
  expect usual.run("sum(amount) / {players}").text == "sum(amount) / [players]"
}

test "a near miss gets a note, and its report isn't touched" with scenarios {
  with_tool(() => {
    write_file("a", "show 'Fée' = gross * .25")
    stdout = """
      a:1:14: note: this is almost [cut], but it has the constant `0.25` instead of `0.3`
      0 replacements and 1 note in 1 report

      """
    expect run_command("-c metrics a") == CommandResult { stdout }
    expect read_file("a") == "show 'Fée' = gross * .25"
  })
}

test "each metric that's missed gets a line, which leaves out a long shared list" with scenarios {
  with_tool(() => {
    countries = List.filled_by(40, n => "'C{n}'").join(", ")
    metrics = """
      metric store = 0.3 * gross
      metric engine = 0.05 * gross
      metric launch = sum(amount where country in ({countries}, 'NZ'))
      """
    report = """
      show "Cut" = gross * .20
      show "Launch" = sum(amount where country in ({countries}))
      """
    stdout = """
      a:1:14: note: this is almost [store], but it has the constant `0.2` instead of `0.3`
      a:1:14: note: this is almost [engine], but it has the constant `0.2` instead of `0.05`
      a:2:17: note: this is almost [launch], but it filters on `country in (…)` instead of `country in ('NZ', …)`
      0 replacements and 3 notes in 1 report{checked}
      """
    expect run_on(metrics, report, "--check") == CommandResult { exit_code: 3, stdout }
  })
}
