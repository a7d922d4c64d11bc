// Rule 12: `--only` puts in and notes just the chosen metrics, and the others keep what's theirs.
import random { Rng }
import server/scenarios { CommandResult, read_file, run_command, write_file }
import /src/catalog
import /src/main { checked, run_on, set_mode, typed_players, with_tool }
import /src/rewrite
import /src/syntax { Chain }
import /src/testing/drawn { Sample, acceptances, crowded_row, sample }
import /src/testing/matches { invent_accepted, invent_metrics, invent_terms, statements }
import /src/testing/reference { comments }
import /src/testing/runs { eu_revenue, players, revenue, usual }
import /src/testing/samples { chain_kinds, pick }

test "of two copies in one chain, just the chosen one gets its name" {
  formula = "fees + gross + taxes  # due\n - refunds"
  expect usual.run(formula, only: ["costs"]).outcome() == "[costs] + gross  # due\n - refunds"
  expect usual.run(formula, only: ["net"]).outcome() == "fees + [net] + taxes  # due"
}

test "a chosen metric takes nothing from another's larger copy" {
  formula = "{each("", "100 * ")}{revenue} / {players}"
  expect usual.run(formula, only: [each("revenue", "players", "is_real")]).outcome() == formula
  expect usual.run("fees + taxes + a + b", "metric other = taxes + a + b", only: ["costs"])
      .outcome()
    == "fees + taxes + a + b"
}

test "a chosen metric takes nothing from another's near miss" {
  formula = "{eu_revenue} / {players}"
  expect usual.run(formula, only: [each("revenue", "players")]).outcome() == formula
  expect usual.run(formula, only: ["revenue_per_player"]).outcome()
    == "{formula} ~revenue_per_player"
}

test "another metric's copy isn't a near miss of the chosen one" {
  more = "metric store = 0.3 * gross metric engine = gross * 0.05"
  expect usual.run("0.05 * gross", more, only: ["store"]).outcome() == "0.05 * gross"
  expect usual.run("0.2 * gross", more, only: ["store"]).outcome() == "0.2 * gross ~store"
  expect usual.run("0.2 * gross", more, only: ["engine"]).outcome() == "0.2 * gross ~engine"
}

test "a chosen metric gets the note that another's name would bring about" {
  more = "metric payer = paid and not is_test metric eu_player = eu and not is_test"
  formula = "paid and eu and not is_test"
  expect usual.run(formula, more, only: ["payer"]).outcome() == "[payer] and eu"
  expect usual.run(formula, more, only: ["eu_player"]).outcome() == "{formula} ~eu_player"
}

test "each turn of a rollout goes by the report as it then is" {
  more = """
    metric pair = f(1 + 1 + 1) + g(2 + 2 + 2)
    metric first = f(1) + h(4 + 4 + 4) + k(5)
    metric rival = f(1) + g(2 + 2 + 2) + h(4)
    """
  formula = "f(1) + h(4 + 4 + 4) + k(5) + f(1 + 1 + 1) + g(2 + 2 + 2) + h(4)"
  expect usual.run(formula, more).text == "[first] + [pair] + h(4)"

  // [rival] has now lost its copy, and has a near miss that holds all of [pair]'s.
  after = usual.run(formula, more, only: ["first"]).outcome()
  expect after == "[first] + f(1 + 1 + 1) + g(2 + 2 + 2) + h(4)"
  expect usual.run(after, more, only: ["pair"]).outcome() == after
  expect usual.run(after, more, only: ["rival"]).outcome() == "{after} ~rival"
}

const real_sales = "sum(amount where not is_test and status = 'paid')"

const store_report = """
  title "Store"
  show "Sales" = {real_sales}
  show "Players" = {typed_players}
  show "Old sales" = sum(amount where status = 'paid')
  show "Weekly" = count_distinct(player_id over last 7 days)

  """

const spent_report = "show \"Spent\" = taxes + rent + fees\n"

const revenue_lines = """
  a:2:16: replaced with [revenue]
  a:4:20: note: this is almost [revenue], but it lacks the filter `not is_test`
  """

const rollout = """
  let real = status = 'paid' and not is_test
  metric revenue = sum(amount where real)
  metric players = count_distinct(player_id over last 30 days)
  metric costs = fees + taxes

  """

const rollout_files: List<(Text, Text)> = [
  ("metrics", rollout),
  ("a", store_report),
  ("b", spent_report),
]

test "a dry run shows just the chosen metric's changes and notes" with scenarios {
  with_tool(rollout_files, () => {
    stdout = """
      {revenue_lines}
      --- a
      +++ a
      @@ -1,3 +1,3 @@
       title "Store"
      -show "Sales" = {real_sales}
      +show "Sales" = [revenue]
       show "Players" = {typed_players}

      1 replacement and 1 note in 2 reports (dry run: nothing was written)

      """
    expect run_command("-c metrics --only revenue -n a b") == CommandResult { stdout }
    expect read_file("a") == store_report and read_file("b") == spent_report
  })
}

test "several metrics may be chosen, and a check then judges just the chosen ones" with scenarios {
  with_tool(rollout_files, () => {
    only = each("--only costs --only revenue --only costs", "--only revenue --only costs")
    expect run_command("-c metrics {only} a b") == CommandResult {
      stdout: "{revenue_lines}\nb:1:16: replaced with [costs]\n2 replacements and 1 note in 2 reports\n",
    }

    expect run_command("-c metrics --check --only costs a b")
      == CommandResult { stdout: "0 replacements and 0 notes in 2 reports{checked}" }

    stdout = """
      a:3:18: replaced with [players]
      a:5:17: note: this is almost [players], but it covers `last 7 days` instead of `last 30 days`
      1 replacement and 1 note in 2 reports{checked}
      """
    expect run_command("-c metrics --check --only players a b")
      == CommandResult { exit_code: 3, stdout }
    expect read_file("a") == store_report.replace(real_sales, "[revenue]")
    expect read_file("b") == "show \"Spent\" = [costs] + rent\n"
  })
}

test "a check of one metric fails on a note that another's name would bring about" with scenarios {
  with_tool(() => {
    metrics = """
      metric payer = paid and not is_test
      metric eu_player = eu and not is_test
      """
    report = """
      show "EU payers" = count(where paid and eu and not is_test)
      """
    stdout = """
      a:1:32: note: this is almost [eu_player], but it has the extra filter `paid`
      0 replacements and 1 note in 1 report{checked}
      """
    expect run_on(metrics, report, "--check --only eu_player")
      == CommandResult { exit_code: 3, stdout }
  })
}

test "a report and the catalog may use a metric that isn't chosen" with scenarios {
  with_tool(rollout_files, () => {
    write_file("metrics", "{rollout}metric per_player = [revenue] / [players]\n")
    write_file("a", "show \"ARPU\" = [revenue] / {typed_players}\nshow \"Spent\" = fees + taxes\n")
    stdout = """
      a:1:15: replaced with [per_player]
      --- a
      +++ a
      @@ -1,2 +1,2 @@
      -show "ARPU" = [revenue] / {typed_players}
      +show "ARPU" = [per_player]
       show "Spent" = fees + taxes

      1 replacement and 0 notes in 1 report (dry run: nothing was written)

      """
    expect run_command("-c metrics --only per_player -n a") == CommandResult { stdout }
  })
}

test "acceptances are listed whichever metrics are chosen" with scenarios {
  with_tool(rollout_files, () => {
    statements = """
      accept "Weekly actives" = count_distinct(player_id over last 7 days)
      accept "QA counts test buys" in "QA" = sum(amount where status = 'paid')
      """
    write_file("metrics", rollout + statements)
    stdout = """
      {revenue_lines}
      a:5:17: accepted: Weekly actives
      metrics:6:1: unused: QA counts test buys
      1 replacement and 1 note in 1 report{checked}
      """
    expect run_command("-c metrics --only revenue --list-accepted --check a")
      == CommandResult { exit_code: 3, stdout }
  })
}

test "choosing what isn't a metric is a bad command line" with scenarios {
  with_tool(rollout_files, () => {
    (only, names) = each(
      ("--only revenue --only real", "`real`"),
      ("--only Revenue", "`Revenue`"),
      ("--only [revenue]", "`[revenue]`"),
      ("--only revenue,costs", "`revenue,costs`"),
      ("--only=", "``"),
      ("--only fees --only costs --only rev --only fees", "`fees` or `rev`"),
    )
    expect run_command("-c metrics {only} a b") == CommandResult {
      exit_code: 2,
      stderr: "submetric: --only: metrics has no metric named {names}\n",
    }

    expect read_file("a") == store_report and read_file("b") == spent_report
  })
}

test "a metric that's never substituted may be chosen, and finds nothing" with scenarios {
  with_tool(rollout_files, () => {
    write_file("metrics", "{rollout}metric rate = 0.3 metric rent = rent metric again = [costs]")
    expect run_command("-c metrics --only {each("rate", "rent", "again")} a b")
      == CommandResult { stdout: "0 replacements and 0 notes in 2 reports\n" }
    expect read_file("a") == store_report and read_file("b") == spent_report
  })
}

test "a read-only report that only other metrics would change isn't a failure" with scenarios {
  with_tool(rollout_files, () => {
    set_mode("b", 0o444)
    expect run_command("-c metrics --only revenue a b")
      == CommandResult { stdout: "{revenue_lines}\n1 replacement and 1 note in 2 reports\n" }
  })
}

// Some of m0, m1 and so on, in any order, and perhaps one of them twice.
fn draw_chosen(edit rng: Rng, count: Size) -> List<Text> {
  List.filled_by(rng.between(1, 3), _ => "m{rng.below(count)}")
}

// What --only has to keep to, whichever of the `count` metrics are chosen.
fn expect_rollout(edit rng: Rng, metrics: Str, count: Size, accepts: Str, report: Str) {
  official = catalog.parse(metrics + accepts)
  chosen = draw_chosen(edit rng, count)
  full = rewrite.rewrite(official, report)
  after = rewrite.rewrite(official, report, chosen)
  expect reference.values(metrics + after.text) == reference.values(metrics + report)
  expect comments(after.text) == comments(report)
  expect rewrite.rewrite(official, after.text, chosen).text == after.text
  expect after.applied == full.applied
  expect after.findings.filter(finding => finding.is_note())
    == full.findings.filter(finding => finding.is_note() and chosen.has(finding.metric))

  all = List.filled_by(count, n => "m{n}")
  for name in all.filter(each => not chosen.has(each)) {
    expect after.text.count("[{name}]") <= report.count("[{name}]")
    expect not after.findings.any(finding => finding.metric == name)
  }

  expect rewrite.rewrite(official, report, all) == full
}

test "with --only, values and comments stay, and no other name is put in" (seed: u64) {
  var rng = random.new(seed)
  for _ in 0..5 {
    Sample { metrics, report, .. } = sample(edit rng)
    expect_rollout(edit rng, metrics, 5, "", report)
  }
}

test "the same holds where copies, near misses and acceptances compete for terms" (seed: u64) {
  var rng = random.new(seed)
  for kind in chain_kinds {
    rows = List.filled_by(4, n => crowded_row(edit rng, kind, 2 + n % 2, []))
    var metrics = "", report = ""
    for n, row in rows {
      metrics.add("metric m{n} = {row}\n")
      terms = [row, pick(edit rng, rows), crowded_row(edit rng, kind, 2 + n, ["[m0]"])]
      report.add("show 'y' = {terms.join(" {samples.operator(kind, false)} ")}\n")
    }

    accepted = List.filled_by(rng.below(3), _ => crowded_row(edit rng, kind, 2, ["[m0]"]))
    expect_rollout(edit rng, metrics, 4, acceptances(metrics, accepted), report)
  }
}

test "a chosen metric gets just what a full run gives it" (seed: u64) {
  var rng = random.new(seed)
  for chain in Chain.all {
    operator = " {chain.operator} "
    metrics = invent_metrics(edit rng)
    terms = invent_terms(edit rng, rng.between(5, 10))
    source = "show 'it' = {(terms.map(term => term.text()) + ["x", "y"]).join(operator)}"
    near_misses = metrics.flat_map(each => each.near_misses()).filter(each => each.is_in(source))
    accepted = invent_accepted(edit rng, terms, metrics, near_misses).first_items(rng.below(3))
    official = catalog.parse(
      statements("metric _", metrics, operator) + statements("accept '_'", accepted, operator)
    )
    full = rewrite.rewrite(official, source)
    for chosen in metrics {
      after = rewrite.rewrite(official, source, [chosen.metric])
      expect after.findings == full.findings.filter(finding => finding.metric == chosen.metric)
      expect after.applied == full.applied
      expect rewrite.rewrite(official, after.text, [chosen.metric]).text == after.text
    }
  }
}
