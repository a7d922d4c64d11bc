// Tests the rules on generated catalogs and reports, against an evaluator that shares no code
// with the program.
import random { Rng }
import ./catalog
import ./display
import ./testing/reference { comments }
import ./rewrite { Rewritten }
import ./testing/samples { Binding, Idea, chain_kinds, invent, pick, typed }

data Sample { metrics: Text, ideas: List<Idea>, report: Text }

fn sample(edit rng: Rng) -> Sample {
  var ideas = List<Idea>(), metrics = "", report = ""
  for n in 0..5 {
    ideas.push(invent(edit rng, 1 + n / 3, ideas))
    metrics.add("metric m{n} = {typed(edit rng, ideas[n])}\n")
  }

  var usable = ideas + [:atom("[m0]")]
  for n in 0..4 {
    report.add("let x{n} = {typed(edit rng, invent(edit rng, 1 + n / 2, usable))}\n")
    usable.push(:atom("x{n}"))
  }

  Sample { metrics, ideas, report }
}

fn rewritten(metrics: Str, report: Str) -> Rewritten {
  rewrite.rewrite(catalog.parse(metrics), report)
}

const samples_per_seed = 20

// This needs no two formulas to coincide, so it finds a slip in any one operator or window at once.
test "a formula has the same value once it's normalized" (seed: u64) {
  var rng = random.new(seed)
  for _ in 0..samples_per_seed {
    idea = invent(edit rng, rng.below(4), [])
    formula = typed(edit rng, idea)
    report = catalog.parse("").read_report("let it = {formula}")
    normalized = display.text(report.formulas, report.pieces[0].formula)
    is_cut_short = normalized.ends_with("…")
    if not is_cut_short {
      expect reference.value(normalized) == reference.value(formula)
    }
  }
}

test "a report keeps its values and its comments, and a second run changes nothing" (seed: u64) {
  var rng = random.new(seed)
  for _ in 0..samples_per_seed {
    Sample { metrics, report, .. } = sample(edit rng)
    after = rewritten(metrics, report).text
    expect reference.values(metrics + after) == reference.values(metrics + report)
    expect comments(after) == comments(report)
    expect rewritten(metrics, after).text == after
  }
}

// A row of terms that are often one constant or filter apart.
fn crowded_row(edit rng: Rng, kind: Binding, size: Size, names: [Text]) -> Text {
  alike: List<Text> = [
    "a", "b", "2", "3", "f ( 2 )", "f ( 3 )", "( a > b )", "( a >= b )", "f ( 2 + 3 )",
  ]
  terms = List.filled_by(
    size,
    n => (
      "{samples.operator(kind, n > 0 and rng.chance(0.15))}",
      Idea.atom(pick(edit rng, if names.size > 0 and rng.chance(0.2) { names } else { alike })),
    ),
  )
  typed(edit rng, :row(kind, terms))
}

test "where copies and near misses compete for terms, a second run changes nothing" (seed: u64) {
  var rng = random.new(seed)
  for kind in chain_kinds {
    var metrics = ""
    for n in 0..4 {
      size = rng.between(2, 4)
      metrics.add("metric m{n} = {crowded_row(edit rng, kind, size, [])}\n")
      if rng.chance(0.2) { metrics.add("metric minus{n} = -[m{n}]\n") }
    }

    var report = "let x = {crowded_row(edit rng, kind, 2, [])}\n"
    for size in 3..9 {
      report.add("show 'y' = {crowded_row(edit rng, kind, size, ["x", "[m0]"])}\n")
    }

    after = rewritten(metrics, report).text
    expect reference.values(metrics + after) == reference.values(metrics + report)
    expect rewritten(metrics, after).text == after
  }
}

// Accepts those of the formulas that aren't copies. `scope` is empty, or an `in` with its titles.
fn acceptances(metrics: Str, formulas: [Text], scope: Str = "") -> Text {
  statements = formulas.map(formula => "accept 'r' {scope} = {formula}\n")
  statements.filter(statement => is_catalog(metrics + statement)).join("")
}

fn is_catalog(source: Str) -> Bool {
  _ = catalog.parse(source) catch _ { return false }
  true
}

// Where the findings are, and for which metrics. A note's wording follows the catalog's terms.
fn Rewritten.outline(self) -> List<Text> {
  @findings.map(finding => "{finding.at} {finding.metric} {finding.is_note()}")
}

test "with acceptances, values stay, a second run changes nothing, and `in` holds" (seed: u64) {
  var rng = random.new(seed)
  for kind in chain_kinds {
    var metrics = "", report = "title 'A'\n", formulas = List<Text>()
    for n in 0..4 {
      metrics.add("metric m{n} = {crowded_row(edit rng, kind, 2 + n % 2, [])}\n")
      formulas.push(crowded_row(edit rng, kind, 2 + n / 2, ["[m0]"]))
    }

    for size in 3..9 {
      extra = crowded_row(edit rng, kind, size - 1, ["[m0]"])
      report.add("show 'y' = {pick(edit rng, formulas)} {samples.operator(kind, false)} {extra}\n")
    }

    accepting = metrics + acceptances(metrics, formulas, "in 'A'")
    after = rewritten(accepting, report).text
    expect reference.values(metrics + after.replace("title 'A'", ""))
      == reference.values(metrics + report.replace("title 'A'", ""))
    expect rewritten(accepting, after).text == after

    other = report.replace("title 'A'", "title 'a'")
    expect rewritten(accepting, other).outline() == rewritten(metrics, other).outline()
    expect rewritten(accepting, other).applied.is_empty()
  }
}

test "accepting all of a formula leaves no note, however it's retyped" (seed: u64) {
  var rng = random.new(seed)
  Sample { metrics, ideas, .. } = sample(edit rng)
  for _ in 0..5 {
    idea = invent(edit rng, 2, ideas)
    accepting = metrics + acceptances(metrics, [typed(edit rng, idea)])
    report = "show 'x' = {typed(edit rng, idea)}"
    after = rewritten(accepting, report)
    expect not after.findings.any(finding => finding.is_note())
    expect reference.values(metrics + after.text) == reference.values(metrics + report)
    expect rewritten(accepting, after.text).findings.is_empty()
  }
}

// A product whose factors often make a quotient of some kind.
fn crowded_product(edit rng: Rng, size: Size) -> Text {
  factors: List<Text> = [
    "a",
    "b",
    "-a",
    "2",
    "3",
    "(a * 2)",
    "(a / b)",
    "div(a, b)",
    "div(b, 2)",
    "div(-a, b)",
    "safe_divide(a, b)",
    "safe_divide(a * 2, b)",
  ]
  var text = pick(edit rng, factors)
  for _ in 1..size {
    text.add(
      if rng.chance(0.4) {
        " / {pick(edit rng, ["b", "2"])}"
      } else {
        " * {pick(edit rng, factors)}"
      }
    )
  }

  text
}

test "where kinds of division compete, values stay and a second run changes nothing" (seed: u64) {
  var rng = random.new(seed), metrics = "", report = ""
  for n in 0..6 {
    metrics.add("metric m{n} = {crowded_product(edit rng, 1 + n % 3)}\n")
  }

  for size in 2..10 { report.add("show 'y' = {crowded_product(edit rng, size)}\n") }

  after = rewritten(metrics, report).text
  expect reference.values(metrics + after) == reference.values(metrics + report)
  expect rewritten(metrics, after).text == after
}

test "a retyped metric becomes one name, whatever is inside it" (seed: u64) {
  var rng = random.new(seed)
  Sample { metrics, ideas, .. } = sample(edit rng)
  sought = catalog.parse(metrics).sought.values()
  for n, idea in ideas {
    if not sought.has("m{n}") { continue }
    after = rewritten(metrics, "show 'x' = g({typed(edit rng, idea)})").text
    left = reference.pieces(after).filter(piece => not piece.starts_with("#"))
    expect left.join(" ") == "show 'x' = g ( [m{n}] )"
  }
}

test "damaged input is rewritten or refused, and never crashes" (
  seed: u64,
  position: u16,
  byte: u8?,
) {
  var rng = random.new(seed)
  Sample { metrics, report, .. } = sample(edit rng)
  var bytes = copy report.bytes
  at = Int(position) % bytes.size
  if byte is some(new) { bytes[at] = new } else { bytes.truncate(at) }
  _ = rewritten(metrics, bytes.utf8_lossy()) catch _ { return }
}

fn noted_metrics(run: Rewritten) -> List<Text> {
  run.findings.filter(finding => finding.is_note()).map(note => note.metric)
}

test "a run prints every note that a check of its text will" (seed: u64) {
  var rng = random.new(seed)
  for kind in chain_kinds {
    rows = List.filled_by(5, n => crowded_row(edit rng, kind, 2 + n / 3, []))
    var metrics = ""
    for n, row in rows { metrics.add("metric m{n} = {row}\n") }
    accepted = List.filled_by(rng.below(2), _ => crowded_row(edit rng, kind, 3, ["[m0]"]))
    official = catalog.parse(metrics + acceptances(metrics, accepted))

    for row in rows {
      more = crowded_row(edit rng, kind, rng.between(1, 3), ["[m0]"])
      run = rewrite.rewrite(official, "show 'y' = {row} {samples.operator(kind, false)} {more}")
      check = rewrite.rewrite(official, run.text)
      expect check.text == run.text
      expect Set.of(noted_metrics(run)).has_all(Set.of(noted_metrics(check)))
    }
  }
}

// Each finding and each `accepted` line, with how far into the term it points.
fn Rewritten.within(self, start: Size) -> List<Text> {
  @findings.map(each => {
    verdict: Text = if each.verdict is :near(why) { why } else { "replaced" }
    "{max(each.at - start, 0)} {each.metric} {verdict}"
  }) + @applied.map(each => "{max(each.at - start, 0)} accepted {each.statement}")
}

fn invent_term(edit rng: Rng) -> Text {
  factors: List<Text> = [
    "a", "b", "-a", "f(a)", "f(a where p)", "f(2)", "f(3)", "(f(a))", "(a + f(2))", "(a * f(3))",
  ]
  List.filled_by(rng.between(1, 3), _ => pick(edit rng, factors)).join(" * ")
}

// These terms have no division and no constant factor, so none loses a note by going to the front.
test "a subtracted term gets what it would get at the front with its minus sign" (seed: u64) {
  var rng = random.new(seed), metrics = ""
  for n in 0..5 {
    metrics.add("metric m{n} = {pick(edit rng, ["", "-", "-"])}{invent_term(edit rng)}\n")
  }

  accepted = List.filled_by(rng.below(2), _ => "-{invent_term(edit rng)}")
  official = catalog.parse(metrics + acceptances(metrics, accepted))
  for _ in 0..samples_per_seed {
    term = invent_term(edit rng)
    before = "show 'y' = x{pick(edit rng, ["-", " - ", " # 1\n- # 2\n"])}"
    source = "{before}{term} + z"
    subtracted = rewrite.rewrite(official, source)
    at_front = rewrite.rewrite(official, "show 'y' = -{term} + x + z")
    expect subtracted.within(before.size) == at_front.within("show 'y' = -".size)
    expect subtracted.findings.all(finding => finding.at >= before.size)
    expect subtracted.applied.all(place => place.at >= before.size)

    // Just the operator and the term change, and no sign is written twice.
    named = at_front.text.trim_prefix("show 'y' = ").trim_suffix(" + x + z")
    expect subtracted.text
      == if named.strip_prefix("-") is some(rest) {
        "{before}{rest} + z"
      } else {
        "{before.replace("-", "+")}{named} + z"
      }

    expect reference.values(metrics + subtracted.text) == reference.values(metrics + source)
  }
}

// Some of m0, m1 and so on, in any order, and perhaps one of them twice.
fn draw_chosen(edit rng: Rng, count: Size) -> List<Text> {
  List.filled_by(rng.between(1, 3), _ => "m{rng.below(count)}")
}

// What --only has to keep to, whichever of the `count` metrics are chosen.
fn expect_rollout(edit rng: Rng, metrics: Str, count: Size, accepts: Str, report: Str) {
  official = catalog.parse(metrics + accepts)
  chosen = draw_chosen(edit rng, count)
  full = rewrite.rewrite(official, report)
  after = rewrite.rewrite(official, report, chosen)
  expect reference.values(metrics + after.text) == reference.values(metrics + report)
  expect comments(after.text) == comments(report)
  expect rewrite.rewrite(official, after.text, chosen).text == after.text
  expect after.applied == full.applied
  expect after.findings.filter(finding => finding.is_note())
    == full.findings.filter(finding => finding.is_note() and chosen.has(finding.metric))

  all = List.filled_by(count, n => "m{n}")
  for name in all.filter(each => not chosen.has(each)) {
    expect after.text.count("[{name}]") <= report.count("[{name}]")
    expect not after.findings.any(finding => finding.metric == name)
  }

  expect rewrite.rewrite(official, report, all) == full
}

test "with --only, values and comments stay, and no other name is put in" (seed: u64) {
  var rng = random.new(seed)
  for _ in 0..5 {
    Sample { metrics, report, .. } = sample(edit rng)
    expect_rollout(edit rng, metrics, 5, "", report)
  }
}

test "the same holds where copies, near misses and acceptances compete for terms" (seed: u64) {
  var rng = random.new(seed)
  for kind in chain_kinds {
    rows = List.filled_by(4, n => crowded_row(edit rng, kind, 2 + n % 2, []))
    var metrics = "", report = ""
    for n, row in rows {
      metrics.add("metric m{n} = {row}\n")
      terms = [row, pick(edit rng, rows), crowded_row(edit rng, kind, 2 + n, ["[m0]"])]
      report.add("show 'y' = {terms.join(" {samples.operator(kind, false)} ")}\n")
    }

    accepted = List.filled_by(rng.below(3), _ => crowded_row(edit rng, kind, 2, ["[m0]"]))
    expect_rollout(edit rng, metrics, 4, acceptances(metrics, accepted), report)
  }
}
