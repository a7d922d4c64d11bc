// The command line and what's printed, tested by running the real main on a simulated machine. The
// tests in rules/ share the helpers at the top, which are here because `main` is private.
import file_details
import server/scenarios { CommandResult, read_file, run_command, write_file }

pub const copied = "title 'Costs'\nshow 'Costs' = taxes + fees\n"
pub const named = "title 'Costs'\nshow 'Costs' = [costs]\n"

const usual_files: List<(Text, Text)> = [
  ("metrics", "metric costs = fees + taxes\nmetric cut = 0.3 * gross\n"),
  ("a", copied),
  ("all/b.report", copied),
  ("all/eu/c.report", copied),
  ("all/notes.txt", copied),
  ("all/.old/d.report", copied),
]

// Plays the scene on a machine that has the program and just these files.
pub fn with_tool(files: [(Text, Text)] = usual_files, scene: fn()) {
  scenarios.run(main, autostart: false, files: files.map(file => (file.0[..], file.1.bytes)), scene)
}

// Runs the command on this catalog and this report, whose name is `a`. It expects a check or a dry
// run to leave the report as it is.
pub fn run_on(metrics: Str, report: Str, options: Str = "") -> CommandResult {
  write_file("metrics", metrics)
  write_file("a", report)
  result = run_command("-c metrics {options} a")
  if options.words().any(option => option is "--check" | "-n") { expect read_file("a") == report }
  result
}

pub fn set_mode(path: Path, mode: Int) {
  scenarios.main_host().edit_disk(disk => {
    with Fs, Disk, FileInfo, FileControl = edit disk {
      file_details.chmod(path, mode) catch e { panic("{e}") }
    }
  })
}

// How a check's summary ends.
pub const checked = " (check: nothing was written)\n"

// A catalog whose metrics build on each other, and a copy of one of them.
pub const store = """
  let real = status = 'paid' and not is_test
  metric revenue = sum(amount where real over last 30 days)
  metric players = count_distinct(player_id over last 30 days)
  metric arpu = [revenue] / [players]
  metric store_fee = 0.3 * [revenue]

  """

pub const typed_players = "count_distinct(player_id over last 30 days)"

test "a report can't clear the screen through its diff" with scenarios {
  with_tool(() => {
    write_file("a", "show 'x' =\ttaxes + fees # \u{1b}[2J\r\n")
    expect run_command("-c metrics -n a").stdout.contains("+show 'x' =\t[costs] # \u{fffd}[2J\r\n")
  })
}

test "no control character in a report or its name is printed, or lost" with scenarios {
  with_tool(() => {
    odd = each("\u{7}", "\u{8}", "\u{1b}", "\u{7f}", "\u{9b}", "\u{202e}")
    report = "title '{odd}' # {odd}\rshow '{odd}' = fees + taxes\nshow 'y' = '{odd}' * gross\n"
    write_file("all/{odd}.report", report)
    write_file("all/broken{odd}.report", odd)
    for arguments in ["-c metrics -n all", "-c metrics all"] {
      result = run_command(arguments)
      printed = result.stdout + result.stderr
      expect printed.contains("almost [cut]") and printed.contains("unexpected character")
      expect not printed.contains(odd) and not printed.has('\r')
    }

    expect read_file("all/{odd}.report") == report.replace("fees + taxes", "[costs]")
  })
}

test "nothing is done without a good catalog and a report" with scenarios {
  with_tool(() => {
    expect run_command("-c all/b.report a") == CommandResult {
      exit_code: 2,
      stderr: "submetric: all/b.report:2:6: `show` belongs in a report\n",
    }

    for arguments in ["a", "-c metrics", "-c gone a"] {
      expect run_command(arguments).exit_code == 2
    }

    expect read_file("a") == copied
  })
}

test "a column may be named `title`" with scenarios {
  with_tool(() => {
    metrics = """
      metric moonfall_sales = sum(amount where title = 'Moonfall')
      metric games = count_distinct(title)
      """
    report = """
      let game = title
      title "Games"
      show "Moonfall" = sum(amount where 'Moonfall' = title)
      show "Starfall" = sum(amount where title = 'Starfall')
      show "Count" = count_distinct(game)
      """
    stdout = """
      a:3:19: replaced with [moonfall_sales]
      a:4:19: note: this is almost [moonfall_sales], but it filters on `title = 'Starfall'` instead of `title = 'Moonfall'`
      a:5:16: replaced with [games]
      2 replacements and 1 note in 1 report

      """
    expect run_on(metrics, report) == CommandResult { stdout }
    expect read_file("a")
      == report
        .replace("sum(amount where 'Moonfall' = title)", "[moonfall_sales]")
        .replace("count_distinct(game)", "[games]")
  })
}

test "a title doesn't finish the formula above it" with scenarios {
  with_tool(() => {
    report = "show 'Unfinished' = count_distinct(player_id) +\ntitle 'Games'\n"
    expect run_on("metric players = count_distinct(player_id)", report) == CommandResult {
      exit_code: 1,
      stdout: "0 replacements and 0 notes in 0 reports\n",
      stderr: "submetric: a:2:1: expected a formula\n",
    }

    expect read_file("a") == report
  })
}

test "`accept` is a mistake in a report, and may be a column" with scenarios {
  with_tool(() => {
    write_file("metrics", "metric accepted_offers = sum(accept)\n")
    write_file("a", "accept \"Mine\" = sum(accept where vip)\n")
    write_file("b", "show \"Offers\" = sum(accept)\n")
    expect run_command("-c metrics --check a b") == CommandResult {
      exit_code: 1,
      stdout: "b:1:17: replaced with [accepted_offers]\n1 replacement and 0 notes in 1 report{checked}",
      stderr: "submetric: a:1:1: `accept` belongs in the catalog\n",
    }
  })
}

test "the help describes --only" with scenarios {
  with_tool(() => { expect run_command("--help").stdout.contains("--only NAME") })
}

test "a second catalog is a bad command line" with scenarios {
  with_tool(() => {
    report = "show \"Spent\" = taxes + fees\nshow \"Players\" = count_distinct(player_id)\n"
    write_file("finance", "metric costs = fees + taxes\n")
    write_file("games", "metric players = count_distinct(player_id)\n")
    write_file("a", report)
    result = run_command("-c finance --catalog games a")
    expect result.exit_code == 2 and result.stdout == "" and result.stderr.contains("--catalog")
    expect run_command("-c games --check a") == CommandResult {
      exit_code: 3,
      stdout: "a:2:18: replaced with [players]\n1 replacement and 0 notes in 1 report{checked}",
    }
  })
}

test "no catalog is ever dropped, however it's spelled and wherever it stands" with scenarios {
  with_tool(() => {
    write_file("other", "")
    spellings = ["-c _", "-c_", "--catalog _", "--catalog=_", "-nc _"]
    first = each(spellings).replace("_", "metrics")
    second = each(spellings).replace("_", each("other", "metrics"))
    result = run_command(each("{first} {second} a", "{first} --check a {second} {second}"))
    expect result.exit_code == 2 and result.stdout == "" and result.stderr.contains("--catalog")
    expect read_file("a") == copied
  })
}

test "a flag may be given twice" with scenarios {
  with_tool(() => {
    flag = each("-n", "--check", "--list-accepted -n")
    expect run_command("-c metrics {flag} {flag} a") == run_command("-c metrics {flag} a")
  })
}
