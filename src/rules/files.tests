// Rules 6 and 8: which files are saved, and that none is half written or changed while read-only.
import sim
import server/scenarios { CommandResult, check_all_or_nothing, read_file, run_command, write_file }
import /src/main { copied, named, set_mode, with_tool }

test "a report is changed in place, and a second run has nothing to do" with scenarios {
  with_tool(() => {
    expect run_command("-c metrics a") == CommandResult {
      stdout: "a:2:16: replaced with [costs]\n1 replacement and 0 notes in 1 report\n",
    }

    expect read_file("a") == named
    expect run_command("-c metrics a")
      == CommandResult { stdout: "0 replacements and 0 notes in 1 report\n" }
  })
}

test "a dry run prints a diff, and writes nothing" with scenarios {
  with_tool(() => {
    stdout = """
      a:2:16: replaced with [costs]
      --- a
      +++ a
      @@ -1,2 +1,2 @@
       title 'Costs'
      -show 'Costs' = taxes + fees
      +show 'Costs' = [costs]

      1 replacement and 0 notes in 1 report (dry run: nothing was written)

      """
    expect run_command("-c metrics --dry-run a") == CommandResult { stdout }
    expect read_file("a") == copied
  })
}

test "a folder is searched for reports that aren't hidden" with scenarios {
  with_tool(() => {
    stdout = """
      all/b.report:2:16: replaced with [costs]
      all/eu/c.report:2:16: replaced with [costs]
      2 replacements and 0 notes in 2 reports

      """
    expect run_command("-c metrics {each("all", "all/")}") == CommandResult { stdout }
    expect read_file("all/eu/c.report") == named
    expect read_file("all/notes.txt") == copied and read_file("all/.old/d.report") == copied
  })
}

test "each report gets its own new text, even if it's named twice" with scenarios {
  with_tool(() => {
    write_file("b", "let b = gross * 0.3\n")
    write_file("c", "let c = 1\n")
    expect run_command("-c metrics {each("a b c", "c b a", "b a c a b")}").exit_code == 0
    expect read_file("a") == named
    expect read_file("b") == "let b = [cut]\n" and read_file("c") == "let c = 1\n"
  })
}

test "a bad report is left alone, and the others are still done" with scenarios {
  with_tool(() => {
    write_file("broken", "{copied}show 'x' = (1\n")
    write_file("binary", [u8(0xff)])
    stderr = """
      submetric: broken:4:1: expected `)`
      submetric: gone: no such file or folder
      submetric: binary: it isn't UTF-8 text
      submetric: metrics:1:8: `metric` belongs in the catalog

      """
    result = run_command("-c metrics broken gone binary metrics a")
    expect result.exit_code == 1 and result.stderr == stderr
    expect read_file("broken") == "{copied}show 'x' = (1\n" and read_file("a") == named
  })
}

test "a broken report in a folder doesn't stop the others" with scenarios {
  spent = "show \"Spent\" = taxes + fees\n"
  untouched: List<(Text, Text)> = [
    ("metrics", "metric costs = fees + taxes\n"),
    ("all/broken.report", "show \"Spent\" = (fees + taxes\n"),
    ("all/notes.txt", spent),
    ("all/.old/c.report", spent),
  ]
  good: List<(Text, Text)> = [
    ("all/a.report", spent),
    ("all/eu/b.report", "show \"Spent\" = fees + rent + taxes\n"),
  ]
  with_tool(untouched + good, () => {
    stdout = """
      all/a.report:1:16: replaced with [costs]
      all/eu/b.report:1:16: replaced with [costs]
      2 replacements and 0 notes in 2 reports

      """
    stderr = "submetric: all/broken.report:2:1: expected `)`\n"
    expect run_command("-c metrics all") == CommandResult { exit_code: 1, stdout, stderr }
    expect read_file("all/a.report") == "show \"Spent\" = [costs]\n"
    expect read_file("all/eu/b.report") == "show \"Spent\" = [costs] + rent\n"
    for (path, text) in untouched { expect read_file(path) == text }
  })
}

// The system lets root write a file whatever its mode.
fn set_root(is_root: Bool) {
  scenarios.main_host().edit_disk(disk => { disk.ignores_modes = is_root })
}

test "a read-only report is left alone, and the others are still done" with scenarios {
  with_tool(() => {
    set_root(true)
    set_mode("a", 0o444)
    expect run_command("-c metrics a all/b.report") == CommandResult {
      exit_code: 1,
      stdout: "all/b.report:2:16: replaced with [costs]\n1 replacement and 0 notes in 1 report\n",
      stderr: "submetric: a: it's read-only, so it wasn't changed\n",
    }

    expect read_file("a") == copied and read_file("all/b.report") == named
  })
}

test "a report is changed just if its mode lets someone write it" with scenarios {
  with_tool(() => {
    writers = each(0, 0o200) | each(0, 0o020) | each(0, 0o002)
    set_root(writers != 0 or each(true, false))
    set_mode("all/eu/c.report", each(0o400, 0o444, 0o555) | writers)
    result = run_command("-c metrics {each("all", "all/eu/c.report")}")
    if writers == 0 {
      expect result.stderr == "submetric: all/eu/c.report: it's read-only, so it wasn't changed\n"
      expect result.exit_code == 1 and read_file("all/eu/c.report") == copied
    } else {
      expect result.exit_code == 0 and read_file("all/eu/c.report") == named
    }
  })
}

test "being read-only makes no difference where nothing would be saved" with scenarios {
  with_tool(() => {
    (report, arguments) = each((copied, "-n a"), (named, "a"), ("show 'x' = gross * 2", "a"))
    write_file("a", report)
    as_writable = run_command("-c metrics {arguments}")
    set_mode("a", 0o444)
    expect run_command("-c metrics {arguments}") == as_writable
    expect as_writable.exit_code == 0 and read_file("a") == report
  })
}

test "whatever fails, a report is the old one or the new one" with scenarios {
  // A run that has nothing to change syncs nothing. So if the first run's sync failed, a power cut
  // can still bring back the old report, which computes the same.
  with_tool(() => check_all_or_nothing("-c metrics a", second_run_lasts: false))
}

type EditOutcome = kept | kept_and_reported | lost

test "an analyst's edit during a run is noticed, up to the last look before the rename"
    with scenarios {
  with_tool(() => {
    var outcomes = List<EditOutcome>()
    for operation in 1..=60 {
      write_file("a", copied)
      (result, saved) = sim.pause_at_file_operation(
        operation,
        1m,
        () => run_command("-c metrics a"),
        _ => write_file("a", "title 'New'"),
      )
      if saved is none { break }

      is_kept = read_file("a") == "title 'New'"
      outcomes.push(
        if not is_kept { :lost } else if result.exit_code == 1 { :kept_and_reported } else { :kept }
      )
    }

    // The stages are: before the read, before the last look, before the rename, and after it.
    expect outcomes.count(outcome => outcome is :lost) <= 5
    outcomes.dedup()
    expect outcomes == [:kept, :kept_and_reported, :lost, :kept]
  })
}

test "two runs at once leave the report as one would" with scenarios {
  with_tool(() => {
    operation = each(1..=60)
    (_, second) = sim.pause_at_file_operation(
      operation,
      1m,
      () => run_command("-c metrics a"),
      _ => run_command("-c metrics a"),
    )
    if operation == 60 { expect second is none }
    expect read_file("a") == named
  })
}
