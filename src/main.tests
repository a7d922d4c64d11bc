// The command line and what's printed, tested by running the real main on a simulated machine. The
// tests in rules/ share the helpers at the top, which are here because `main` is private.
import file_details
import server/scenarios { CommandResult, read_file, run_command, write_file }

pub const copied = "title 'Costs'\nshow 'Costs' = taxes + fees\n"
pub const named = "title 'Costs'\nshow 'Costs' = [costs]\n"

const usual_files: List<(Text, Text)> = [
  ("metrics", "metric costs = fees + taxes\nmetric cut = 0.3 * gross\n"),
  ("a", copied),
  ("all/b.report", copied),
  ("all/eu/c.report", copied),
  ("all/notes.txt", copied),
  ("all/.old/d.report", copied),
]

// Plays the scene on a machine that has the program and just these files.
pub fn with_tool(files: [(Text, Text)] = usual_files, scene: fn()) {
  scenarios.run(main, autostart: false, files: files.map(file => (file.0[..], file.1.bytes)), scene)
}

// Runs the command on this catalog and this report, whose name is `a`. It expects a check or a dry
// run to leave the report as it is.
pub fn run_on(metrics: Str, report: Str, options: Str = "") -> CommandResult {
  write_file("metrics", metrics)
  write_file("a", report)
  result = run_command("-c metrics {options} a")
  if options.words().any(option => option is "--check" | "-n") { expect read_file("a") == report }
  result
}

pub fn set_mode(path: Path, mode: Int) {
  scenarios.main_host().edit_disk(disk => {
    with Fs, Disk, FileInfo, FileControl = edit disk {
      file_details.chmod(path, mode) catch e { panic("{e}") }
    }
  })
}

// How a check's summary ends.
pub const checked = " (check: nothing was written)\n"

// A catalog whose metrics build on each other, and a copy of one of them.
pub const store = """
  let real = status = 'paid' and not is_test
  metric revenue = sum(amount where real over last 30 days)
  metric players = count_distinct(player_id over last 30 days)
  metric arpu = [revenue] / [players]
  metric store_fee = 0.3 * [revenue]

  """

pub const typed_players = "count_distinct(player_id over last 30 days)"

test "a report can't clear the screen through its diff" with scenarios {
  with_tool(() => {
    write_file("a", "show 'x' =\ttaxes + fees # \u{1b}[2J\r\n")
    expect run_command("-c metrics -n a").stdout.contains("+show 'x' =\t[costs] # \u{fffd}[2J\r\n")
  })
}

test "no control character in a report or its name is printed, or lost" with scenarios {
  with_tool(() => {
    odd = each("\u{7}", "\u{8}", "\u{1b}", "\u{7f}", "\u{9b}", "\u{202e}")
    report = "title '{odd}' # {odd}\rshow '{odd}' = fees + taxes\nshow 'y' = '{odd}' * gross\n"
    write_file("all/{odd}.report", report)
    write_file("all/broken{odd}.report", odd)
    for arguments in ["-c metrics -n all", "-c metrics all"] {
      result = run_command(arguments)
      printed = result.stdout + result.stderr
      expect printed.contains("almost [cut]") and printed.contains("unexpected character")
      expect not printed.contains(odd) and not printed.has('\r')
    }

    expect read_file("all/{odd}.report") == report.replace("fees + taxes", "[costs]")
  })
}

test "nothing is done without a good catalog and a report" with scenarios {
  with_tool(() => {
    expect run_command("-c all/b.report a") == CommandResult {
      exit_code: 2,
      stderr: "submetric: all/b.report:2:6: `show` belongs in a report\n",
    }

    for arguments in ["a", "-c metrics", "-c gone a"] {
      expect run_command(arguments).exit_code == 2
    }

    expect read_file("a") == copied
  })
}

test "a column may be named `title`" with scenarios {
  with_tool(() => {
    metrics = """
      metric moonfall_sales = sum(amount where title = 'Moonfall')
      metric games = count_distinct(title)
      """
    report = """
      let game = title
      title "Games"
      show "Moonfall" = sum(amount where 'Moonfall' = title)
      show "Starfall" = sum(amount where title = 'Starfall')
      show "Count" = count_distinct(game)
      """
    stdout = """
      a:3:19: replaced with [moonfall_sales]
      a:4:19: note: this is almost [moonfall_sales], but it filters on `title = 'Starfall'` instead of `title = 'Moonfall'`
      a:5:16: replaced with [games]
      2 replacements and 1 note in 1 report

      """
    expect run_on(metrics, report) == CommandResult { stdout }
    expect read_file("a")
      == report
        .replace("sum(amount where 'Moonfall' = title)", "[moonfall_sales]")
        .replace("count_distinct(game)", "[games]")
  })
}

test "a title doesn't finish the formula above it" with scenarios {
  with_tool(() => {
    report = "show 'Unfinished' = count_distinct(player_id) +\ntitle 'Games'\n"
    expect run_on("metric players = count_distinct(player_id)", report) == CommandResult {
      exit_code: 1,
      stdout: "0 replacements and 0 notes in 0 reports\n",
      stderr: "submetric: a:2:1: expected a formula\n",
    }

    expect read_file("a") == report
  })
}

test "`accept` is a mistake in a report, and may be a column" with scenarios {
  with_tool(() => {
    write_file("metrics", "metric accepted_offers = sum(accept)\n")
    write_file("a", "accept \"Mine\" = sum(accept where vip)\n")
    write_file("b", "show \"Offers\" = sum(accept)\n")
    expect run_command("-c metrics --check a b") == CommandResult {
      exit_code: 1,
      stdout: "b:1:17: replaced with [accepted_offers]\n1 replacement and 0 notes in 1 report{checked}",
      stderr: "submetric: a:1:1: `accept` belongs in the catalog\n",
    }
  })
}

const rollout = """
  let real = status = 'paid' and not is_test
  metric revenue = sum(amount where real)
  metric players = count_distinct(player_id over last 30 days)
  metric costs = fees + taxes

  """

const real_sales = "sum(amount where not is_test and status = 'paid')"

const store_report = """
  title "Store"
  show "Sales" = {real_sales}
  show "Players" = {typed_players}
  show "Old sales" = sum(amount where status = 'paid')
  show "Weekly" = count_distinct(player_id over last 7 days)

  """

const spent_report = "show \"Spent\" = taxes + rent + fees\n"

const revenue_lines = """
  a:2:16: replaced with [revenue]
  a:4:20: note: this is almost [revenue], but it lacks the filter `not is_test`
  """

const rollout_files: List<(Text, Text)> = [
  ("metrics", rollout),
  ("a", store_report),
  ("b", spent_report),
]

test "a dry run shows just the chosen metric's changes and notes" with scenarios {
  with_tool(rollout_files, () => {
    stdout = """
      {revenue_lines}
      --- a
      +++ a
      @@ -1,3 +1,3 @@
       title "Store"
      -show "Sales" = {real_sales}
      +show "Sales" = [revenue]
       show "Players" = {typed_players}

      1 replacement and 1 note in 2 reports (dry run: nothing was written)

      """
    expect run_command("-c metrics --only revenue -n a b") == CommandResult { stdout }
    expect read_file("a") == store_report and read_file("b") == spent_report
  })
}

test "several metrics may be chosen, and a check then judges just the chosen ones" with scenarios {
  with_tool(rollout_files, () => {
    only = each("--only costs --only revenue --only costs", "--only revenue --only costs")
    expect run_command("-c metrics {only} a b") == CommandResult {
      stdout: "{revenue_lines}\nb:1:16: replaced with [costs]\n2 replacements and 1 note in 2 reports\n",
    }

    expect run_command("-c metrics --check --only costs a b")
      == CommandResult { stdout: "0 replacements and 0 notes in 2 reports{checked}" }

    stdout = """
      a:3:18: replaced with [players]
      a:5:17: note: this is almost [players], but it covers `last 7 days` instead of `last 30 days`
      1 replacement and 1 note in 2 reports{checked}
      """
    expect run_command("-c metrics --check --only players a b")
      == CommandResult { exit_code: 3, stdout }
    expect read_file("a") == store_report.replace(real_sales, "[revenue]")
    expect read_file("b") == "show \"Spent\" = [costs] + rent\n"
  })
}

test "a report and the catalog may use a metric that isn't chosen" with scenarios {
  with_tool(rollout_files, () => {
    write_file("metrics", "{rollout}metric per_player = [revenue] / [players]\n")
    write_file("a", "show \"ARPU\" = [revenue] / {typed_players}\nshow \"Spent\" = fees + taxes\n")
    stdout = """
      a:1:15: replaced with [per_player]
      --- a
      +++ a
      @@ -1,2 +1,2 @@
      -show "ARPU" = [revenue] / {typed_players}
      +show "ARPU" = [per_player]
       show "Spent" = fees + taxes

      1 replacement and 0 notes in 1 report (dry run: nothing was written)

      """
    expect run_command("-c metrics --only per_player -n a") == CommandResult { stdout }
  })
}

test "acceptances are listed whichever metrics are chosen" with scenarios {
  with_tool(rollout_files, () => {
    statements = """
      accept "Weekly actives" = count_distinct(player_id over last 7 days)
      accept "QA counts test buys" in "QA" = sum(amount where status = 'paid')
      """
    write_file("metrics", rollout + statements)
    stdout = """
      {revenue_lines}
      a:5:17: accepted: Weekly actives
      metrics:6:1: unused: QA counts test buys
      1 replacement and 1 note in 1 report{checked}
      """
    expect run_command("-c metrics --only revenue --list-accepted --check a")
      == CommandResult { exit_code: 3, stdout }
  })
}

test "choosing what isn't a metric is a bad command line" with scenarios {
  with_tool(rollout_files, () => {
    (only, names) = each(
      ("--only revenue --only real", "`real`"),
      ("--only Revenue", "`Revenue`"),
      ("--only [revenue]", "`[revenue]`"),
      ("--only revenue,costs", "`revenue,costs`"),
      ("--only=", "``"),
      ("--only fees --only costs --only rev --only fees", "`fees` or `rev`"),
    )
    expect run_command("-c metrics {only} a b") == CommandResult {
      exit_code: 2,
      stderr: "submetric: --only: metrics has no metric named {names}\n",
    }

    expect read_file("a") == store_report and read_file("b") == spent_report
  })
}

test "a metric that's never substituted may be chosen, and finds nothing" with scenarios {
  with_tool(rollout_files, () => {
    write_file("metrics", "{rollout}metric rate = 0.3 metric rent = rent metric again = [costs]")
    expect run_command("-c metrics --only {each("rate", "rent", "again")} a b")
      == CommandResult { stdout: "0 replacements and 0 notes in 2 reports\n" }
    expect read_file("a") == store_report and read_file("b") == spent_report
  })
}

test "a read-only report that only other metrics would change isn't a failure" with scenarios {
  with_tool(rollout_files, () => {
    set_mode("b", 0o444)
    expect run_command("-c metrics --only revenue a b")
      == CommandResult { stdout: "{revenue_lines}\n1 replacement and 1 note in 2 reports\n" }
  })
}

test "the help describes --only" with scenarios {
  with_tool(() => { expect run_command("--help").stdout.contains("--only NAME") })
}

test "a second catalog is a bad command line" with scenarios {
  with_tool(() => {
    report = "show \"Spent\" = taxes + fees\nshow \"Players\" = count_distinct(player_id)\n"
    write_file("finance", "metric costs = fees + taxes\n")
    write_file("games", "metric players = count_distinct(player_id)\n")
    write_file("a", report)
    result = run_command("-c finance --catalog games a")
    expect result.exit_code == 2 and result.stdout == "" and result.stderr.contains("--catalog")
    expect run_command("-c games --check a") == CommandResult {
      exit_code: 3,
      stdout: "a:2:18: replaced with [players]\n1 replacement and 0 notes in 1 report{checked}",
    }
  })
}

test "no catalog is ever dropped, however it's spelled and wherever it stands" with scenarios {
  with_tool(() => {
    write_file("other", "")
    spellings = ["-c _", "-c_", "--catalog _", "--catalog=_", "-nc _"]
    first = each(spellings).replace("_", "metrics")
    second = each(spellings).replace("_", each("other", "metrics"))
    result = run_command(each("{first} {second} a", "{first} --check a {second} {second}"))
    expect result.exit_code == 2 and result.stdout == "" and result.stderr.contains("--catalog")
    expect read_file("a") == copied
  })
}

test "a flag may be given twice" with scenarios {
  with_tool(() => {
    flag = each("-n", "--check", "--list-accepted -n")
    expect run_command("-c metrics {flag} {flag} a") == run_command("-c metrics {flag} a")
  })
}

test "a check of one metric fails on a note that another's name would bring about" with scenarios {
  with_tool(() => {
    metrics = """
      metric payer = paid and not is_test
      metric eu_player = eu and not is_test
      """
    report = """
      show "EU payers" = count(where paid and eu and not is_test)
      """
    stdout = """
      a:1:32: note: this is almost [eu_player], but it has the extra filter `paid`
      0 replacements and 1 note in 1 report{checked}
      """
    expect run_on(metrics, report, "--check --only eu_player")
      == CommandResult { exit_code: 3, stdout }
  })
}
