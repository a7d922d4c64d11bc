// Rule 10: an acceptance hides just what was accepted, and `--list-accepted` says where it applies.
import random
import server/scenarios { CommandResult, read_file, run_command, write_file }
import /src/catalog
import /src/main { checked, run_on, set_mode, store, typed_players, with_tool }
import /src/rewrite { Rewritten }
import /src/syntax { Chain }
import /src/testing/drawn { Sample, acceptances, crowded_row, rewritten, sample }
import /src/testing/matches { invent_accepted, invent_metrics, invent_terms, statements }
import /src/testing/reference
import /src/testing/runs { Metrics }
import /src/testing/samples { chain_kinds, invent, pick, typed }

const with_fees = Metrics {
  source: """
    metric is_real = status = 'paid' and not is_test
    metric revenue = sum(amount where [is_real])
    metric players = count(player)
    metric arpu = [revenue] / [players]
    metric store_fee = 0.3 * [revenue]
    metric costs = fees + taxes
    metric padded = [costs] + 500
    """,
}

const revenue = "sum(amount where not is_test and status = 'paid')"
const eu_revenue = "sum(amount where [is_real] and region = 'EU')"
const eu_players = "count(player where region = 'EU')"

const steam = "accept 'Steam' = 0.25 * [revenue]"

test "an accepted near miss gets no note, and the copies inside it get their names" {
  use = each("_", "(_)", "1 + f(_)")
  expect with_fees.run(use.replace("_", "{revenue} * .25")).outcome()
    == use.replace("_", "{revenue} * .25") + " ~store_fee"
  expect with_fees.run(use.replace("_", "{revenue} * .25"), steam).outcome()
    == use.replace("_", "[revenue] * .25")
  expect with_fees.run("taxes + 600 + fees", "accept 'r' = [costs] + 600").outcome()
    == "[costs] + 600"
}

test "the largest copy inside an accepted formula wins" {
  expect with_fees.run("{revenue} * 7 / count(player)", "accept 'r' = 7 * [arpu]").outcome()
    == "[arpu] * 7"
}

test "a near miss that lies within an accepted formula gets no note" {
  expect with_fees.run("f(2 * {revenue})", "accept 'r' = f(2 * [revenue])").outcome()
    == "f(2 * [revenue])"
  expect with_fees.run("2 * x * {revenue}", "accept 'r' = 2 * x * [revenue]").outcome()
    == "2 * x * [revenue]"
  expect with_fees.run("g(2 * [revenue])", "accept 'r' = f(2 * [revenue])").outcome()
    == "g(2 * [revenue]) ~store_fee"
}

test "an accepted formula has no near misses of its own" {
  expect with_fees.run("0.26 * {revenue}", steam).outcome() == "0.26 * {revenue} ~store_fee"
  expect with_fees.run("f(2)", "accept 'r' = f(1)").outcome() == "f(2)"
}

test "a near miss that contains an accepted formula is still noted" {
  formula = "{each("", "100 * ")}{eu_revenue} / count(player)"
  expect with_fees.run(formula, "accept 'EU' = {eu_revenue}").outcome() == "{formula} ~arpu"
}

test "a `let` is judged by its own formula" {
  report = "let eu = {eu_revenue} show 'x' = eu / {eu_players}"
  expect with_fees.run_report(report, "accept 'r' = {eu_revenue} / {eu_players}").outcome()
    == "{report} ~revenue"
  expect with_fees.run_report(report, "accept 'r' = {eu_revenue}").outcome() == "{report} ~arpu"
}

test "a note on a lone column or an alias can be accepted" {
  whale = "metric whale = is_vip and level > 9"
  report = each("show 'x' = f(where is_vip)", "let vip = is_vip show 'x' = f(where vip)")
  expect with_fees.run_report(report, whale).outcome() == "{report} ~whale"
  expect with_fees.run_report(report, "{whale} accept 'r' = {each("is_vip", "f(where is_vip)")}")
      .outcome()
    == report
}

test "`in` covers just the reports that have one of its titles" {
  statement = `accept 'r' in "QA", 'Bob''s' = 2 * [revenue]`
  covered = each("title 'QA'", `title "Bob's"`, "title 'A' title 'QA' title 'B'")
  other = each("", "title 'qa'", "title 'QA '", "title ''", "show 'QA' = 1", "title 'r'")
  report = each("_ let a = 2 * [revenue]", "let a = 2 * [revenue] _")
  expect with_fees.run_report(report.replace("_", covered), statement).outcome()
    == report.replace("_", covered)
  expect with_fees.run_report(report.replace("_", other), statement).outcome()
    == report.replace("_", other) + " ~store_fee"
}

const padding = "accept 'Padding' = [costs] + 600"

test "an accepted formula is recognized among other terms, and through groups of them" {
  expect with_fees.run("0.25 * x * {revenue}", steam).outcome() == "0.25 * x * [revenue]"
  expect with_fees.run("600 + fees + x + taxes", padding).outcome() == "600 + [costs] + x"
  expect with_fees.run("x + (fees + taxes) + 600", padding).outcome() == "x + ([costs]) + 600"
  expect with_fees.run(
    "x and not is_test and status = 'sent'",
    "accept 'r' = status = 'sent' and not is_test",
  ).outcome() == "x and not is_test and status = 'sent'"
  expect with_fees.run("100 * a / b", "metric rate = div(a, b) accept 'r' = a / b").outcome()
    == "100 * a / b"
}

test "an accepted formula's signs may be flipped just where a copy's may" {
  refund = each("", "metric refund = -0.3 * [revenue]")
  expect with_fees.run("-0.25 * {revenue}", "{steam} {refund}").outcome() == "-0.25 * [revenue]"
  expect with_fees.run("-0.25 * x * {revenue}", steam).outcome() == "-0.25 * x * [revenue]"
  expect with_fees.run("x - fees - taxes - 600", padding).outcome() == "x - [costs] - 600"
  expect with_fees.run("-a - f(2)", "accept 'r' = a + f(2) metric m = f(1)").outcome()
    == "-a - f(2) ~m"
  expect with_fees.run("-f(2)", "accept 'r' = f(2) metric m = -f(1)").outcome() == "-f(2) ~m"
}

test "only the accepted formula's own terms lose the notes inside them" {
  statement = "accept 'r' = a + {eu_revenue}"
  formula = "a + x + {eu_revenue}"
  expect with_fees.run(formula, statement).outcome() == formula
  expect with_fees.run("{formula} + {eu_players}", statement).outcome()
    == "{formula} + {eu_players} ~players"
}

test "a near miss that overlaps an accepted formula is still noted, and left whole" {
  expect with_fees.run("0.25 * {revenue} * 100", steam).outcome()
    == "0.25 * {revenue} * 100 ~store_fee"
  expect with_fees.run("fees + taxes + 600 + 700", padding).outcome()
    == "fees + taxes + 600 + 700 ~padded"
}

test "a near miss isn't hidden by an accepted one that has the same difference" {
  statement = "accept 'r' = {eu_revenue} / {eu_players}"
  formula = "{eu_revenue} / {eu_players} {each("/ [players]", "* [revenue]")}"
  expect with_fees.run(formula, statement).outcome() == "{formula} ~arpu"
  expect with_fees.run(
    "f(1) * f(2) * a * f(2)",
    "metric m = f(1) * f(1) * a accept 'r' = f(1) * f(2) * a",
  ).outcome() == "f(1) * f(2) * a * f(2) ~m"
}

test "a condition that a near miss doesn't need doesn't take it outside" {
  statements = """
    metric pair = f(1 + 1 + 1) and h(3 + 3 + 3)
    metric three = f(1) and g(2) and h(3 + 3 + 3)
    accept 'r' = g(2) and [pair]
    """
  pair = each("[pair]", "f(1 + 1 + 1) and h(3 + 3 + 3)")
  expect with_fees.run("f(1) and {pair} and g(2) and x and y", statements).outcome()
    == "f(1) and [pair] and g(2) and x and y"
}

test "accepted formulas may share terms" {
  statements = "{steam} accept 'Daily' = [revenue] / 30"
  expect with_fees.run("0.25 * {revenue} / 30", statements).outcome() == "0.25 * [revenue] / 30"
}

test "a copy that needs some of an accepted formula's terms wins, and it no longer applies" {
  expect with_fees.run("0.25 * {revenue} / count(player)", steam).outcome() == "0.25 * [arpu]"
  statements = "metric both = a + b accept 'r' = [costs] + 600 + a"
  formula = "fees + taxes + 600 + a + b"
  expect with_fees.run(formula, statements).outcome() == "fees + taxes + 600 + [both] ~padded"
  expect with_fees.run(formula, "{statements} {padding}").outcome() == "[costs] + 600 + [both]"
  expect with_fees.run("a + b + {eu_players}", "metric both = a + b accept 'r' = a + {eu_players}")
      .outcome()
    == "[both] + {eu_players} ~players"
}

test "a copy that loses to another, or can do with a spare term, leaves the acceptance" {
  expect with_fees.run("fees + taxes + 600 + a", "{padding} metric other = taxes + a").outcome()
    == "[costs] + 600 + a"
  expect with_fees.run("0.25 * {revenue} * {revenue} / count(player)", steam).outcome()
    == "0.25 * [arpu] * [revenue]"
}

test "where terms repeat, each whole repeat is judged by itself" {
  longer = "accept 'r' = [costs] + 600 + a"
  twice = "fees + taxes + 600 + a + fees + taxes + 600"
  expect with_fees.run(twice, padding).outcome() == "[costs] + 600 + a + [costs] + 600"
  expect with_fees.run(twice, longer).outcome() == "[costs] + 600 + a + fees + taxes + 600 ~padded"
  expect with_fees.run("fees + taxes + 600 + a + 600", longer).outcome()
    == "[costs] + 600 + a + 600"
  expect with_fees.run("x * m / 60 / 60", "metric days = m / 60 / 24 accept 'r' = m / 60").outcome()
    == "x * m / 60 / 60 ~days"
}

test "each place is listed once, at its first term" {
  expect with_fees.run("f((({revenue} * 0.25)))", steam).listed == "f(((<Steam>{revenue} * 0.25)))"
  expect with_fees.run("x * {revenue} * y * 0.25", steam).listed
    == "x * <Steam>{revenue} * y * 0.25"
  expect with_fees.run("-0.25 * [revenue]", steam).listed == "<Steam>-0.25 * [revenue]"
  expect with_fees.run("fees + 600 + taxes + 600 + [costs]", padding).listed
    == "<Padding>fees + 600 + taxes + <Padding>600 + [costs]"
}

test "a place within a copy, a noted near miss or a larger accepted formula isn't listed" {
  (statements, formula) = each(
    ("accept 'r' = amount", revenue),
    ("accept 'r' = a * b metric m = a * b * c", "x * a * b * c"),
    ("accept 'r' = a * b metric m = a * b * f(1)", "x * a * b * f(2)"),
    ("accept 'r' = {eu_revenue}", "100 * {eu_revenue} / [players]"),
    ("accept 'r' = -[store_fee]", "0.3 * [revenue] + f(-0.3 * [revenue], [store_fee])"),
    (steam, "0.25 * [revenue] / [players]"),
  )
  expect with_fees.run(formula, statements).listed == formula

  larger = "{steam} accept 'Column' = a accept 'Larger' = a * 0.25 * [revenue]"
  rest = each("", " * x", " * [revenue]")
  expect with_fees.run("0.25 * a * [revenue]{rest}", larger).listed
    == "<Larger>0.25 * a * [revenue]{rest}"
}

test "a place that only overlaps a noted near miss or another place is listed" {
  daily = "accept 'Daily' = [revenue] / 30"
  expect with_fees.run("7 * [revenue] / 30", daily).listed == "7 * <Daily>[revenue] / 30"
  expect with_fees.run("[revenue] * 0.25 / 30", "{daily} {steam}").listed
    == "<Daily><Steam>[revenue] * 0.25 / 30"
  expect with_fees.run("[revenue] / 30 * [revenue] * 0.25", "{daily} {steam}").listed
    == "<Daily>[revenue] / 30 * <Steam>[revenue] * 0.25"
}

test "a place isn't within a noted near miss by a condition that it doesn't need" {
  statements = "metric m = f(1) and g(2) and h accept 'r' = g(2) and h"
  expect with_fees.run("(f(1) and g(3)) and g(2) and h and x and y", statements).listed
    == "(f(1) and g(3)) and <r>g(2) and h and x and y"
  expect with_fees.run(
    "(f(1) and g(3)) and g(2) and h and x and y",
    "metric m = f(1) and g(2) and h accept 'r' = g(2)",
  ).listed == "(f(1) and g(3)) and <r>g(2) and h and x and y"
}

test "an alias is listed where it's defined, and not where it's used" {
  uses = "let b = a show 'x' = (a) show 'y' = x * a"
  expect with_fees.run_report("let a = [revenue] / 4 {uses}", steam).listed
    == "let a = [revenue] / 4 {uses}"
  expect with_fees.run_report("let a = [revenue] * .25 {uses}", steam).listed
    == "let a = <Steam>[revenue] * .25 {uses}"
  expect with_fees.run_report("let a = [revenue] let b = a * .25", steam).listed
    == "let a = [revenue] let b = <Steam>a * .25"
  expect with_fees.run("f(where [vip])", "metric vip = is_vip accept 'r' = is_vip").listed
    == "f(where <r>[vip])"
}

test "the first statement that covers the report gives the reason" {
  statements = "accept 'QA' in 'QA' = [revenue] * .25 {steam} accept 'Again' = .25 * [revenue]"
  formula = "0.25 * [revenue]{each("", " * x")}"
  expect with_fees.run(formula, statements).listed == "<Steam>{formula}"
  expect with_fees.run_report("title 'QA' let a = {formula}", statements).listed
    == "title 'QA' let a = <QA>{formula}"
}

const steam_cut = "accept \"Steam takes 25%\" = 0.25 * [revenue]\n"
const typed_revenue = "sum(amount where not is_test and status = 'paid' over last 30 days)"

test "accepting a copy of a metric makes a bad catalog" with scenarios {
  with_tool(() => {
    report = "show \"Sales\" = {typed_revenue}\n"
    expect run_on("{store}{steam_cut}metric steam_fee = [revenue] * .25\n", report)
      == CommandResult {
        exit_code: 2,
        stderr: "submetric: metrics:6:1: this is a copy of [steam_fee], so it can't be accepted\n",
      }

    expect read_file("a") == report
  })
}

const qa_buys = `accept "QA counts test buys" in "QA", "Load test" = sum(amount where status = 'paid' over last 30 days)`

test "an acceptance with titles leaves the other reports their notes" with scenarios {
  with_tool(() => {
    sales = "show \"Sales\" = sum(amount where status = 'paid' over last 30 days)\n"
    write_file("metrics", store + qa_buys)
    write_file("a", "title 'Load test'\n{sales}")
    write_file("b", "title \"qa\"\n{sales}")
    write_file("c", sales)
    write_file("d", "{sales}title \"QA\"\n")
    note = "note: this is almost [revenue], but it lacks the filter `not is_test`"
    expect run_command("-c metrics --check a b c d") == CommandResult {
      exit_code: 3,
      stdout: "b:2:16: {note}\nc:1:16: {note}\n0 replacements and 2 notes in 4 reports{checked}",
    }

    expect run_command("-c metrics --check a d")
      == CommandResult { stdout: "0 replacements and 0 notes in 2 reports{checked}" }
  })
}

const steam_report = """
  show "Steam" = {typed_revenue} * .25
  show "Typo" = {typed_revenue} * 0.26
  show "Weighted" = weight * 0.25 * {typed_revenue}
  show "Each" = 0.25 * {typed_revenue} / {typed_players}

  """

const typo =
  "a:2:15: note: this is almost [store_fee], but it has the constant `0.26` instead of `0.3`"

test "Steam's cut is accepted, alone or among other factors, and a typo isn't" with scenarios {
  with_tool(() => {
    stdout = """
      a:1:16: replaced with [revenue]
      {typo}
      a:3:35: replaced with [revenue]
      a:4:22: replaced with [arpu]
      3 replacements and 1 note in 1 report

      """
    expect run_on(store + steam_cut + qa_buys, steam_report) == CommandResult { stdout }
    expect read_file("a") == """
      show "Steam" = [revenue] * .25
      show "Typo" = {typed_revenue} * 0.26
      show "Weighted" = weight * 0.25 * [revenue]
      show "Each" = 0.25 * [arpu]

      """
  })
}

test "accepting a day's share doesn't excuse another constant beside it" with scenarios {
  with_tool(() => {
    report = "show \"Weekly\" = 7 * {typed_revenue} / 30\nshow \"Daily\" = {typed_revenue} / 30\n"
    write_file("metrics", "{store}accept \"A day's share\" = [revenue] / 30\n")
    write_file("a", report)
    stdout = """
      a:1:17: note: this is almost [store_fee], but it has the constant `7` instead of `0.3`
      a:2:16: replaced with [revenue]
      1 replacement and 1 note in 1 report{checked}
      """
    expect run_command("-c metrics --check a") == CommandResult { exit_code: 3, stdout }
    expect read_file("a") == report
  })
}

test "a list shows where each acceptance applies, and then the unused ones" with scenarios {
  with_tool(() => {
    expect run_on(store + steam_cut + qa_buys, steam_report).exit_code == 0
    stdout = """
      a:1:16: accepted: Steam takes 25%
      {typo}
      a:3:28: accepted: Steam takes 25%
      metrics:7:1: unused: QA counts test buys
      0 replacements and 1 note in 1 report{checked}
      """
    expect run_command("-c metrics --check --list-accepted a")
      == CommandResult { exit_code: 3, stdout }
  })
}

test "accepting EU revenue doesn't excuse dividing it by all players" with scenarios {
  with_tool(() => {
    eu = "sum(amount where region = 'EU' and not is_test and status = 'paid' over last 30 days)"
    eu_count = "count_distinct(player_id where region = 'EU' over last 30 days)"
    statements = """
      accept "EU only" = sum(amount where real and region = 'EU' over last 30 days)
      accept "EU per player" = sum(amount where real and region = 'EU' over last 30 days) / {eu_count}
      """
    report = """
      let eu = {eu}
      show "EU" = eu
      show "Mixed up" = {eu} / {typed_players}
      show "EU ARPU" = {eu} / {eu_count}
      show "EU players" = {eu_count}
      show "US" = {eu.replace("EU", "US")}
      show "Steam" = {typed_revenue} * 0.25
      """
    stdout = """
      a:1:10: accepted: EU only
      a:3:19: note: this is almost [arpu], but it has the extra filter `region = 'EU'`
      a:4:18: accepted: EU per player
      a:5:21: note: this is almost [players], but it has the extra filter `region = 'EU'`
      a:6:13: note: this is almost [revenue], but it has the extra filter `region = 'US'`
      a:7:16: accepted: Steam takes 25%
      a:7:16: replaced with [revenue]
      1 replacement and 3 notes in 1 report

      """
    write_file("metrics", store + steam_cut + statements)
    write_file("a", report)
    expect run_command("-c metrics --list-accepted a") == CommandResult { stdout }
    expect read_file("a") == report.replace(typed_revenue, "[revenue]")
  })
}

test "a statement is unused unless some report gave it a line, and a check still passes"
    with scenarios {
  with_tool(() => {
    write_file(
      "metrics",
      "accept 'It''s \u{1b}' = f(1)\n  accept \"\u{7}\" = f(1)\naccept 'B' = f(2)",
    )
    write_file("a", "let a = f(1)")
    write_file("b", "let b = f(2)")
    stdout = """
      a:1:9: accepted: It's \u{fffd}
      b:1:9: accepted: B
      metrics:2:3: unused: \u{fffd}
      0 replacements and 0 notes in 2 reports{checked}
      """
    expect run_command("-c metrics --check --list-accepted a b") == CommandResult { stdout }
  })
}

test "a report that couldn't be saved gives no statement a line" with scenarios {
  with_tool(() => {
    write_file("metrics", store + steam_cut)
    write_file("a", steam_report)
    set_mode("a", 0o444)
    expect run_command("-c metrics --list-accepted a").stdout
      == "metrics:6:1: unused: Steam takes 25%\n0 replacements and 0 notes in 0 reports\n"
  })
}

// Where the findings are, and for which metrics. A note's wording follows the catalog's terms.
fn Rewritten.outline(self) -> List<Text> {
  @findings.map(finding => "{finding.at} {finding.metric} {finding.is_note()}")
}

test "with acceptances, values stay, a second run changes nothing, and `in` holds" (seed: u64) {
  var rng = random.new(seed)
  for kind in chain_kinds {
    var metrics = "", report = "title 'A'\n", formulas = List<Text>()
    for n in 0..4 {
      metrics.add("metric m{n} = {crowded_row(edit rng, kind, 2 + n % 2, [])}\n")
      formulas.push(crowded_row(edit rng, kind, 2 + n / 2, ["[m0]"]))
    }

    for size in 3..9 {
      extra = crowded_row(edit rng, kind, size - 1, ["[m0]"])
      report.add("show 'y' = {pick(edit rng, formulas)} {samples.operator(kind, false)} {extra}\n")
    }

    accepting = metrics + acceptances(metrics, formulas, "in 'A'")
    after = rewritten(accepting, report).text
    expect reference.values(metrics + after.replace("title 'A'", ""))
      == reference.values(metrics + report.replace("title 'A'", ""))
    expect rewritten(accepting, after).text == after

    other = report.replace("title 'A'", "title 'a'")
    expect rewritten(accepting, other).outline() == rewritten(metrics, other).outline()
    expect rewritten(accepting, other).applied.is_empty()
  }
}

test "accepting all of a formula leaves no note, however it's retyped" (seed: u64) {
  var rng = random.new(seed)
  Sample { metrics, ideas, .. } = sample(edit rng)
  for _ in 0..5 {
    idea = invent(edit rng, 2, ideas)
    accepting = metrics + acceptances(metrics, [typed(edit rng, idea)])
    report = "show 'x' = {typed(edit rng, idea)}"
    after = rewritten(accepting, report)
    expect not after.findings.any(finding => finding.is_note())
    expect reference.values(metrics + after.text) == reference.values(metrics + report)
    expect rewritten(accepting, after.text).findings.is_empty()
  }
}

test "an acceptance hides just the near misses within it, unless a copy splits it" (seed: u64) {
  var rng = random.new(seed)
  for chain in Chain.all {
    operator = " {chain.operator} "
    metrics = invent_metrics(edit rng)
    for _ in 0..5 {
      terms = invent_terms(edit rng, rng.between(3, 8))
      source = "show 'it' = {(terms.map(term => term.text()) + ["x", "y"]).join(operator)}"
      copies = metrics.filter(each => each.is_in(source))
      near_misses = metrics.flat_map(each => each.near_misses()).filter(each => each.is_in(source))
      accepted = invent_accepted(edit rng, terms, metrics, near_misses)
      official = catalog.parse(
        statements("metric _", metrics, operator) + statements("accept '_'", accepted, operator)
      )
      after = rewrite.rewrite(official, source)
      expect rewrite.rewrite(official, after.text).text == after.text

      named = copies.filter(each => after.text.contains("[{each.metric}]"))
      noted = near_misses.filter(each => after.findings.any(finding => each.is_noted_by(finding)))
      applying = accepted.filter(each => not named.any(exact => each.splits(exact)))
      for exact in copies {
        expect named.any(other => other.beats(exact)) or noted.any(near => near.holds(exact))
      }

      for near in near_misses {
        if applying.any(each => each.holds(near)) {
          expect not noted.has(near)
        } else if not copies.any(exact => near.splits(exact)) {
          expect (named + noted).any(other => other.beats(near))
          if noted.has(near) { expect near.is_in(after.text) }
        }
      }

      // Of two that are the same, it's the first that's listed.
      listed = applying.filter(
        each => not noted.any(near => near.holds(each))
          and not applying.any(
            other => other.holds(each)
              and (other.terms.size > each.terms.size or other.metric < each.metric)
          )
      )
      expect after.applied.map(each => accepted[each.statement].metric).sorted()
        == listed.map(each => each.metric)
    }
  }
}
