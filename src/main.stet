// submetric --catalog FILE [--only NAME]... [--dry-run] [--check] [--list-accepted] REPORT...
import cli
import diff
import file_changes
import file_details
import io
import printf
import scan
import system
import ./catalog { Catalog }
import ./lexer { Mistake }
import ./rewrite { Rewritten }
import ./search { Applied, Finding }

// Replaces hand-copied formulas in reports with the names of official metrics.
data Options {
  catalog: cli.File,    // the file of official metrics
  only: List<Text>,     // put in and note just this metric
  dry_run: Bool,        // print the changes as a diff, and write nothing
  check: Bool,          // write nothing, and exit with 3 if there's any replacement or note
  list_accepted: Bool,  // print where each `accept` applies, and those that are unused
  reports: Reports,     // a report, or a folder to search for *.report files
}

type Reports = List<cli.File> where it.size > 0

Options is cli.Cli {
  catalog as "-c --catalog FILE",
  only as "--only NAME",
  dry_run as "-n --dry-run",
  check as "--check",
  list_accepted as "--list-accepted",
  reports as "REPORT"
}

const some_report_failed: u8 = 1
const cannot_start: u8 = 2
const check_found_something: u8 = 3

const write_bits = 0o222  // for the owner, the group and others

// Why a file couldn't be dealt with. The message names the file.
data Trouble { message: Text }

// `name` is what the user sees.
data NamedFile { name: Text, path: Path }

// `used` has the numbers of the `accept` statements that have applied to some report.
data Tally {
  reports: Int = 0,
  replacements: Int = 0,
  notes: Int = 0,
  used: Set<Size> = Set(),
  has_failed: Bool = false,
}

// A file is only ever replaced whole, by what `rewrite` made of the bytes that were read from it.
claim never uses files except [files.read, file_changes.Snapshot.replace_if_unchanged]

claim before file_changes.Snapshot.replace_if_unchanged(seen, path, text, _) {
  last file_changes.snapshot(read_from, _) returned snapshot
    and identical(read_from, path)
    and identical(snapshot, seen)
    and last rewrite.rewrite(_, source, _) returned checked
    and seen.bytes is some(bytes)
    and bytes == source.bytes
    and text == checked.text.bytes
}

// A file isn't replaced if its mode, just before, let nobody write it. For a link, that's the mode
// of the file that it leads to.
claim before file_changes.Snapshot.replace_if_unchanged(_, path, _, _) inside save {
  last file_details.metadata(looked_at, follows_links) returned found
    and identical(looked_at, path)
    and follows_links
    and (if found is some(details) { (details.mode & 0o222) != 0 })
}

// No rewrite so far has changed a report, or found anything in it.
spec fn all_were_clean() -> Bool {
  every rewrite.rewrite(_, source, _) returned rewritten {
    rewritten.text == source and rewritten.findings.size == 0
  }
}

spec fn Tally.found(self) -> Int { @replacements + @notes }

// It shows a failure if there was one, and otherwise a finding if there was one.
spec fn Tally.misses_nothing(self) -> Bool {
  @found() >= 0
    and (@has_failed
      or (not process failed _ and not reports_in failed _ and (@found() > 0 or all_were_clean())))
}

fn main() -> u8 {
  options = cli.read<Options>("submetric", reject_repeats: true) catch e { return cli.report(e) }
  run(options)
}

fn run(options: Options) -> u8 {
  claim never uses files except [files.read, save]
  claim if options.dry_run or options.check { save never called }

  // No report is touched unless each chosen name is a metric's, and each is done with those
  // choices.
  claim before process(used, _, given, _) {
    given.only == options.only and every name in options.only { used.has_metric(name) }
  }

  // A check only passes if no report had a mistake, a change or a note.
  claim if options.check and result == 0 {
    all_were_clean() and not process failed _ and not reports_in failed _
  }

  (official, catalog_source) = read_catalog(options.catalog) catch trouble {
    return complain(cannot_start, trouble)
  }

  check_chosen(official, options) catch trouble { return complain(cannot_start, trouble) }

  var tally = Tally {}
  for operand in options.reports {
    invariant tally.misses_nothing()

    files = reports_in(operand) catch trouble {
      tally.add_trouble(trouble)
      continue
    }

    for file in files {
      process(official, file, options, edit tally) catch trouble { tally.add_trouble(trouble) }
    }
  }

  if options.list_accepted {
    print_lines(options.catalog.text(), catalog_source, unused_lines(official, tally))
  }

  Console.print(tally.summary() + summary_ending(options.check, options.dry_run))
  if tally.has_failed { return some_report_failed }
  if options.check and (tally.replacements > 0 or tally.notes > 0) {
    check_found_something
  } else {
    0
  }
}

table summary_ending(is_check: Bool, is_dry_run: Bool) -> Str {
  true  | _     => " (check: nothing was written)"
  false | true  => " (dry run: nothing was written)"
  false | false => ""
}

fn read_catalog(file: cli.File) -> (Catalog, Text) {
  source = io.read_text(file.path()) catch e { fail file_trouble(file.text(), e) }
  official = catalog.parse(source) catch mistake { fail located(file.text(), source, mistake) }
  (official, source)
}

// Fails unless each name after `--only` is a metric's.
fn check_chosen(official: Catalog, options: Options) {
  unknown = Set.of(options.only).keys().filter(name => not official.has_metric(name))
  if not unknown.is_empty() {
    names = unknown.map(name => "`{name}`").join(" or ")
    fail Trouble { message: "--only: {options.catalog.text()} has no metric named {names}" }
  }
}

fn reports_in(operand: cli.File) -> List<NamedFile> {
  name = operand.text()
  stat = io.stat(operand.path()) catch e { fail file_trouble(name, e) }
  if stat?.kind != :folder { return [NamedFile { name, path: operand.path() }] }

  entries = io.walk(operand.path(), below => not is_hidden(below)) catch e {
    fail Trouble { message: "{e.unquoted()}" }
  }

  entries
    .filter(
      entry => entry.stat.kind is :file
        and entry.name.ends_with(".report")
        and not is_hidden(entry.name)
    )
    .map(entry => NamedFile { name: "{name.trim_suffix("/")}/{entry.name}", path: entry.path })
}

fn is_hidden(path: Str) -> Bool { path.split('/').any(name => name.starts_with(".")) }

fn process(official: Catalog, file: NamedFile, options: Options, edit tally: Tally) {
  // It's this report that's saved, and it was rewritten with this catalog and these choices.
  claim before save(saved, _, _) { identical(saved, file) }
  claim before rewrite.rewrite(used, _, only) { identical(used, official) and only == options.only }

  // Whatever it finds is counted.
  claim tally.has_failed == old tally.has_failed and tally.found() >= (old tally).found()
  claim if succeeds and tally.found() == (old tally).found() { all_were_clean() }

  snapshot = file_changes.snapshot(file.path) catch e { fail file_trouble(file.name, e) }
  bytes = snapshot.bytes else fail file_trouble(file.name, io.error(file.path, :missing))
  source = bytes.utf8() else fail file_trouble(file.name, io.error(file.path, :not_utf8))
  rewritten = rewrite.rewrite(official, source, options.only) catch mistake {
    fail located(file.name, source, mistake)
  }

  has_changed = rewritten.text != source
  if has_changed and not options.dry_run and not options.check {
    save(file, snapshot, rewritten.text)
  }

  tally.add_report(rewritten)
  var lines = List<(Size, Text)>()
  if options.list_accepted { lines = acceptance_lines(official, rewritten.applied) }
  print_lines(file.name, source, lines + finding_lines(rewritten.findings))
  if has_changed and options.dry_run { print_diff(file.name, source, rewritten.text) }
}

// Fails if the report is read-only, or if someone has edited it since it was read.
fn save(file: NamedFile, snapshot: file_changes.Snapshot, text: Str) {
  // This can't be left to the system, which lets root write any file.
  found = file_details.metadata(file.path, follow: true) catch e { fail file_trouble(file.name, e) }
  if found is some(details) and (details.mode & write_bits) == 0 {
    fail Trouble { message: "{file.name}: it's read-only, so it wasn't changed" }
  }

  snapshot.replace_if_unchanged(file.path, text) catch e { fail file_trouble(file.name, e) }
}

// Returns where the line for each acceptance points, and what it says.
fn acceptance_lines(official: Catalog, applied: [Applied]) -> List<(Size, Text)> {
  applied.map(each => (each.at, "accepted: {official.acceptances[each.statement].reason}"))
}

// The same for each replacement and note.
fn finding_lines(findings: [Finding]) -> List<(Size, Text)> {
  findings.map(finding => match finding.verdict {
    :exact(_) => (finding.at, "replaced with [{finding.metric}]")
    :near(why) => (finding.at, "note: this is almost [{finding.metric}], but {why}")
  })
}

// The same for each `accept` statement that got no line.
fn unused_lines(official: Catalog, tally: Tally) -> List<(Size, Text)> {
  var lines = List<(Size, Text)>()
  for number, acceptance in official.acceptances {
    if not tally.used.has(number) { lines.push((acceptance.at, "unused: {acceptance.reason}")) }
  }

  lines
}

// Prints the lines in the order of the file. Those for one place keep their order.
fn print_lines(name: Str, source: Str, lines: [(Size, Text)]) {
  index = scan.LineIndex.new(source)
  for (at, message) in lines.sorted_by(line => line.0) {
    Console.print(printf.replace_control_chars(at_place(name, index.position(at), message)))
  }
}

fn print_diff(name: Str, before: Str, after: Str) {
  shown = printf.replace_control_chars(name)
  hunks = safe_to_show(diff.unified(before, after, 1).utf8_lossy())
  Console.print("--- {shown}\n+++ {shown}\n{hunks}")
}

// Replaces the control characters, apart from tabs and the ends of lines.
fn safe_to_show(text: Str) -> Text {
  lines = text.split('\n').map(line => {
    columns = line.trim_suffix("\r").split('\t').map(column => printf.replace_control_chars(column))
    columns.join("\t") + if line.ends_with("\r") { "\r" } else { "" }
  })

  lines.join("\n")
}

fn at_place(name: Str, position: scan.Position, message: Str) -> Text {
  "{name}:{position.line}:{position.column}: {message}"
}

fn located(name: Str, source: Str, mistake: Mistake) -> Trouble {
  Trouble { message: at_place(name, scan.position(source, mistake.at), mistake.message) }
}

fn file_trouble(name: Str, error: io.Error) -> Trouble {
  Trouble { message: "{name}: {error.reason}" }
}

fn complain(exit_code: u8, trouble: Trouble) -> u8 {
  io.report(exit_code, "submetric: {system.unquoted_line(trouble.message)}")
}

fn Tally.add_report(edit self, rewritten: Rewritten) {
  claim @found() == (old self).found() + rewritten.findings.size
  claim @has_failed == old @has_failed

  notes = rewritten.findings.count(finding => finding.is_note())
  @reports += 1
  @replacements += rewritten.findings.size - notes
  @notes += notes
  @used.extend(rewritten.applied.map(each => each.statement))
}

fn Tally.add_trouble(edit self, trouble: Trouble) {
  _ = complain(some_report_failed, trouble)
  @has_failed = true
}

fn Tally.summary(self) -> Text {
  replacements = @replacements.with_noun("replacement", "replacements")
  "{replacements} and {@notes.with_noun("note", "notes")} in {@reports.with_noun("report", "reports")}"
}
