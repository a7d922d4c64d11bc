import random
import ./testing/reference
import ./testing/runs { eu_revenue, marked, players, revenue, usual }
import ./testing/samples { Idea, invent, typed }

test "the final check rejects a wrong name, a lost formula and broken text" {
  official = catalog.parse(usual.source)
  before = "show 'x' = fees + taxes"
  expect means_the_same(official, before, "show 'x' = [costs]")
  expect not means_the_same(official, before, each("show 'x' = [net]", "", "show 'x' = [costs] +"))
}

test "the final check looks at every `let` and `show`" {
  before = "let a = f(1) show 'b' = f(2) let c = f(3) show 'd' = f(4)"
  expect not means_the_same(
    catalog.parse(usual.source),
    before,
    before.replace("{each(1..=4)}", "5"),
  )
}

test "a name that makes a near miss of the terms beside it is put in, and noted" {
  (more, formula, expected) = each(
    ("metric a = x + 5 metric b = x + y", "x + y + 5", "<a><b>x + y + 5"),
    ("metric a = x * 5 metric b = x / y", "x / y * 5", "<a><b>x / y * 5"),
    ("metric a = x * 5 metric b = x / y", "z / y * 5 * x", "z / <b>y * <a>5 * x"),
    ("metric a = x or y metric b = x or z", "z # é\n or y or x", "<b>z # é\n or <a>y or x"),
    ("metric a = x + 5 metric b = x + y accept 'r' = x + y + 5", "x + y + 5", "<a>x + y + 5"),
  )
  source = "let first = fees + taxes let it = {formula}"
  findings = usual.run_report(source, more).findings
  expect marked(source, findings.map(each => (each.at, each.metric)))
    == "let first = <costs>fees + taxes let it = {expected}"
  expect findings.all(finding => finding.is_note() == (finding.metric == "b"))
}

test "of two ways to miss a metric, the larger is the one that competes with a copy" {
  more = "metric near = f(1) * a * b  metric smaller = f(2 + 3 + 4) * a"
  expect usual.run("f(0) * a * b * f(2 + 3 + 4)", more).notes()
    == ["near: it has the constant `2 + 3 + 4` instead of `1`"]
}

const padded = "metric padded = [costs] + 5"
const seven: List<Text> = ["padded: it has the constant `7` instead of `5`"]

test "a spare term doesn't take a copy out of a near miss that holds all of it" {
  expect usual.run(each("fees + taxes + fees + 7", "taxes + 7 + taxes + fees"), padded).notes()
    == seven
}

test "a near miss that holds one copy can't have part of a second" {
  expect usual.run("fees + fees + taxes + taxes + 7", "metric near = [costs] + fees + 5").text
    == "[costs] + [costs] + 7"
}

test "a near miss can't have part of a copy that's written with a group" {
  more = "metric three = a + b + c  metric near = a + b + 5"
  expect usual.run("a + b + c + (a + b) + c + 7 * 7", more).text == "[three] + [three] + 7 * 7"
}

test "a near miss can have a repeated term only if the copies don't need it" {
  more = "metric fixed = fees + rent  metric near = fees + a + 5"
  expect usual.run("fees + taxes + fees + a + 7", more).text == "fees + [costs] + a + 7"
  expect usual.run("fees + taxes + fees + rent + a + 7", more).text == "[costs] + [fixed] + a + 7"
}

test "a near miss that can do without a copy's term still holds its own copy" {
  expect usual.run("fees + taxes + 6 + rent + 7", "{padded} metric fixed = rent + 6").text
    == "fees + taxes + [fixed] + 7"
}

test "a copy that loses to another copy isn't in a near miss's way" {
  more = "{padded} metric other = a + b  metric loser = a + 7"
  expect usual.run("fees + taxes + 7 + a + b", more).text == "fees + taxes + 7 + [other]"
}

test "a near miss can't hold a copy by a condition that it doesn't need" {
  more = "metric small = a or f(2) metric big = f(2 + 2 + 2) or b metric near = a or f(2) or b"
  expect usual.run("a or b or f(2) or f(2 + 2 + 2) or x or y", more).text
    == "[small] or [big] or x or y"
}

test "a near miss still holds a copy whose condition it also has in a group" {
  expect usual.run(
    "a or (a or f(3)) or b or x or y",
    "metric small = a or b metric near = a or f(2) or b",
  ).notes() == ["near: it has the constant `3` instead of `2`"]
}

test "two near misses can't share out a copy" {
  more = "{padded} metric other = a + b  metric between = a + taxes  metric near = a + b + f(1)"
  expect usual.run("fees + taxes + 7 + a + b + f(2)", more).text == "[costs] + 7 + a + b + f(2)"
}

test "of two copies in one chain, just the chosen one gets its name" {
  formula = "fees + gross + taxes  # due\n - refunds"
  expect usual.run(formula, only: ["costs"]).outcome() == "[costs] + gross  # due\n - refunds"
  expect usual.run(formula, only: ["net"]).outcome() == "fees + [net] + taxes  # due"
}

test "a chosen metric takes nothing from another's larger copy" {
  formula = "{each("", "100 * ")}{revenue} / {players}"
  expect usual.run(formula, only: [each("revenue", "players", "is_real")]).outcome() == formula
  expect usual.run("fees + taxes + a + b", "metric other = taxes + a + b", only: ["costs"])
      .outcome()
    == "fees + taxes + a + b"
}

test "a chosen metric takes nothing from another's near miss" {
  formula = "{eu_revenue} / {players}"
  expect usual.run(formula, only: [each("revenue", "players")]).outcome() == formula
  expect usual.run(formula, only: ["revenue_per_player"]).outcome()
    == "{formula} ~revenue_per_player"
}

test "another metric's copy isn't a near miss of the chosen one" {
  more = "metric store = 0.3 * gross metric engine = gross * 0.05"
  expect usual.run("0.05 * gross", more, only: ["store"]).outcome() == "0.05 * gross"
  expect usual.run("0.2 * gross", more, only: ["store"]).outcome() == "0.2 * gross ~store"
  expect usual.run("0.2 * gross", more, only: ["engine"]).outcome() == "0.2 * gross ~engine"
}

test "a chosen metric gets the note that another's name would bring about" {
  more = "metric payer = paid and not is_test metric eu_player = eu and not is_test"
  formula = "paid and eu and not is_test"
  expect usual.run(formula, more, only: ["payer"]).outcome() == "[payer] and eu"
  expect usual.run(formula, more, only: ["eu_player"]).outcome() == "{formula} ~eu_player"
}

fn after_one_survey(official: Catalog, source: Str, only: [Text]) -> Text {
  first = survey(official, source)
  edits.apply(source, first.commented_gaps, changes_of(chosen_copies(first.findings, only)))
}

test "a copy that only turns up once the chosen names are in is named in the same run" {
  official = catalog.parse(
    "metric left = (c * g(1)) * g(1) * c  metric other = g(1) * h(1) * g(1) * h(1)"
      + " metric late = g(2) * c  metric costs = fees + taxes"
  )
  source = """
    let a = fees # é
      + taxes
    let b = g(1) * c * h(1) * g(1) * h(1) * g(2) * g(1) * (c * g(1)) * c * [late]
    let d = taxes + fees
    """
  only: List<Text> = ["left", "late", "costs"]
  once = rewrite(official, source, only)
  expect once.text == """
    let a = [costs] # é
    let b = g(1) * [left] * h(1) * g(1) * h(1) * [late] * [late]
    let d = [costs]
    """
  copies = once.findings.filter(finding => not finding.is_note())
  expect marked(source, copies.map(each => (each.at, each.metric))) == """
    let a = <costs>fees # é
      + taxes
    let b = g(1) * <left>c * h(1) * g(1) * h(1) * <late>g(2) * g(1) * (c * g(1)) * c * [late]
    let d = <costs>taxes + fees
    """
  expect after_one_survey(official, source, only) != once.text
  expect rewrite(official, once.text, only).text == once.text
}

test "with --only, a second run changes nothing where terms repeat" {
  (more, formula, expected) = each(
    (
      """
        metric m0 = 2 - 3 + (a > b)
        metric m1 = a + (3 + (a > b)) + (2 - 2) + g(1)
        metric pair = (a > b) + 3
        metric m3 = g(1) + 2 + 2 + (a > b)
        metric m4 = (a > b) + (a > b)
        metric m5 = 3 + a
        metric m6 = a + (a > b) + 3 - 2
        accept 'r' = g(1) + a + 3
        """,
      "g(1) - a + a - 2 + (a > b) + (a > b) + 3 + 3 - a + 3",
      "g(1) - a + a - 2 + [pair] + [pair] + 3 - a",
    ),
    (
      """
        metric m0 = h(1 + 1 + 1) and c and (a >= b)
        metric m1 = g(1) and (a > b) and h(1 + 1 + 1)
        metric m2 = (a > b) and 2 and g(1)
        metric m3 = h(1 + 1 + 1) and g(1) and (a >= b) and 2
        metric m4 = h(1) and g(1)
        metric m5 = h(1 + 1 + 1) and 2 and h(1) and (a >= b)
        metric pair = h(1 + 1 + 1) and (a > b)
        accept 'r' = h(1) and d
        """,
      "(a > b) and h(1) and h(1 + 1 + 1) and 2 and g(1) and h(1 + 1 + 1) and d and (a > b)",
      "[pair] and h(1) and 2 and g(1) and [pair] and d",
    ),
  )
  official = catalog.parse(more)
  source = "show 'x' = {formula}"
  once = rewrite(official, source, ["pair"])
  expect once.text == "show 'x' = {expected}"
  expect after_one_survey(official, source, ["pair"]) != once.text
  expect rewrite(official, once.text, ["pair"]).text == once.text
}

// No drawn report has needed this, so the second survey is given a metric that the first didn't
// have.
test "a name that a later survey takes in isn't reported" {
  source = "let a = x-fees-taxes-rent let b = {each("fees + taxes", "fees # due\n + taxes")}"
  first = survey(catalog.parse(usual.source), source)
  named = substitute(catalog.parse("{usual.source} metric all = x - [costs]"), source, first, [])
  expect marked(source, named.copies.map(each => (each.at, each.metric)).sorted())
    == source.replace("x-", "<all>x-").replace("b = ", "b = <costs>")
  expect named.text.starts_with("let a = [all]-rent let b = [costs]")
}

// The first survey again has just some of the metrics, so that the later ones have work to do.
test "later surveys' edits make of the source what they'd make of the new text" (seed: u64) {
  var rng = random.new(seed), ideas = List<Idea>(), lines = List<Text>(), source = ""
  for n in 0..6 {
    ideas.push(invent(edit rng, 1 + n / 3, ideas))
    lines.push("metric m{n} = {typed(edit rng, ideas[n])}\n")
  }

  for idea in ideas + List.filled_by(6, _ => invent(edit rng, 2, ideas)) {
    source.add("show 'x' = {typed(edit rng, idea)}\n")
  }

  official = catalog.parse(lines.join(""))
  fewer = catalog.parse(lines[..rng.between(2, 5)].join(""))
  halfway = after_one_survey(fewer, source, [])
  if halfway == source { return }

  named = substitute(official, source, survey(fewer, source), [])
  in_turn = rewrite(official, halfway).text
  expect tokens_of(named.text) == tokens_of(in_turn)
  expect reference.comments(named.text) == reference.comments(source)
  expect named.copies.map(each => "[{each.metric}]").sorted()
    == tokens_of(in_turn).filter(token => token.starts_with("[")).sorted()
}

fn tokens_of(text: Str) -> List<Text> {
  reference.pieces(text).filter(piece => not piece.starts_with("#"))
}

test "each turn of a rollout goes by the report as it then is" {
  more = """
    metric pair = f(1 + 1 + 1) + g(2 + 2 + 2)
    metric first = f(1) + h(4 + 4 + 4) + k(5)
    metric rival = f(1) + g(2 + 2 + 2) + h(4)
    """
  formula = "f(1) + h(4 + 4 + 4) + k(5) + f(1 + 1 + 1) + g(2 + 2 + 2) + h(4)"
  expect usual.run(formula, more).text == "[first] + [pair] + h(4)"

  // [rival] has now lost its copy, and has a near miss that holds all of [pair]'s.
  after = usual.run(formula, more, only: ["first"]).outcome()
  expect after == "[first] + f(1 + 1 + 1) + g(2 + 2 + 2) + h(4)"
  expect usual.run(after, more, only: ["pair"]).outcome() == after
  expect usual.run(after, more, only: ["rival"]).outcome() == "{after} ~rival"
}
