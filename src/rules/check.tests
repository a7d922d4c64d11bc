// Rules 11 and 13: a check writes nothing, and passes just if a run would find nothing.
import random
import server/scenarios { CommandResult, read_file, run_command, write_file }
import /src/catalog
import /src/main { checked, copied, named, run_on, set_mode, with_tool }
import /src/rewrite { Rewritten }
import /src/testing/drawn { acceptances, crowded_row }
import /src/testing/runs { marked, usual }
import /src/testing/samples { chain_kinds }

test "a check writes nothing, and exits with 3 just if a real run finds something" with scenarios {
  with_tool(() => {
    (report, exit_code) = each((named, u8(0)), (copied, u8(3)), ("show 'x' = gross * 2", u8(3)))
    write_file("a", report)
    write_file("b", named)
    reports = each("a b", "b a")
    set_mode("a", each(0o644, 0o444))
    result = run_command("-c metrics --check {reports}")
    expect read_file("a") == report

    set_mode("a", 0o644)
    real = run_command("-c metrics {reports}")
    expect result == CommandResult { exit_code, stdout: real.stdout.trim_end() + checked }
  })
}

test "a dry run only adds its diff to a check" with scenarios {
  with_tool(() => {
    stdout = run_command("-c metrics --dry-run a").stdout.replace("dry run:", "check:")
    expect run_command("-c metrics --check --dry-run a") == CommandResult { exit_code: 3, stdout }
    expect read_file("a") == copied
  })
}

test "a bad report or catalog outranks what a check finds" with scenarios {
  with_tool(() => {
    expect run_command("-c metrics --check {each("a gone", "gone a", "gone")}").exit_code == 1
    expect run_command("-c a --check a").exit_code == 2
  })
}

test "a run prints the note that its own replacement brings about" with scenarios {
  with_tool(() => {
    metrics = "metric payer = paid and not is_test\nmetric eu_player = eu and not is_test\n"
    report = """
      show "EU payers" = count(where paid and eu and not is_test)
      show "Again" = count(where eu and not is_test and paid)
      """
    note = "note: this is almost [eu_player], but it has the extra filter `paid`"
    stdout = """
      a:1:32: replaced with [payer]
      a:1:32: {note}
      a:2:28: {note}
      a:2:35: replaced with [payer]
      2 replacements and 2 notes in 1 report

      """
    expect run_on(metrics, report) == CommandResult { stdout }
    expect read_file("a") == """
      show "EU payers" = count(where [payer] and eu)
      show "Again" = count(where eu and [payer])
      """
    expect run_command("-c metrics --check a") == CommandResult {
      exit_code: 3,
      stdout: "a:1:32: {note}\na:2:28: {note}\n0 replacements and 2 notes in 1 report{checked}",
    }
  })
}

test "a name that makes a near miss of the terms beside it is put in, and noted" {
  (more, formula, expected) = each(
    ("metric a = x + 5 metric b = x + y", "x + y + 5", "<a><b>x + y + 5"),
    ("metric a = x * 5 metric b = x / y", "x / y * 5", "<a><b>x / y * 5"),
    ("metric a = x * 5 metric b = x / y", "z / y * 5 * x", "z / <b>y * <a>5 * x"),
    ("metric a = x or y metric b = x or z", "z # é\n or y or x", "<b>z # é\n or <a>y or x"),
    ("metric a = x + 5 metric b = x + y accept 'r' = x + y + 5", "x + y + 5", "<a>x + y + 5"),
  )
  source = "let first = fees + taxes let it = {formula}"
  findings = usual.run_report(source, more).findings
  expect marked(source, findings.map(each => (each.at, each.metric)))
    == "let first = <costs>fees + taxes let it = {expected}"
  expect findings.all(finding => finding.is_note() == (finding.metric == "b"))
}

fn noted_metrics(run: Rewritten) -> List<Text> {
  run.findings.filter(finding => finding.is_note()).map(note => note.metric)
}

test "a run prints every note that a check of its text will" (seed: u64) {
  var rng = random.new(seed)
  for kind in chain_kinds {
    rows = List.filled_by(5, n => crowded_row(edit rng, kind, 2 + n / 3, []))
    var metrics = ""
    for n, row in rows { metrics.add("metric m{n} = {row}\n") }
    accepted = List.filled_by(rng.below(2), _ => crowded_row(edit rng, kind, 3, ["[m0]"]))
    official = catalog.parse(metrics + acceptances(metrics, accepted))

    for row in rows {
      more = crowded_row(edit rng, kind, rng.between(1, 3), ["[m0]"])
      run = rewrite.rewrite(official, "show 'y' = {row} {samples.operator(kind, false)} {more}")
      check = rewrite.rewrite(official, run.text)
      expect check.text == run.text
      expect Set.of(noted_metrics(run)).has_all(Set.of(noted_metrics(check)))
    }
  }
}
