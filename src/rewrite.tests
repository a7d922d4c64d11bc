// The steps of a rewrite: its final check, tracing a later survey's copies back to the source, and
// refusing a damaged report.
import random
import ./testing/drawn { Sample, rewritten, sample }
import ./testing/reference
import ./testing/runs { marked, usual }
import ./testing/samples { Idea, invent, typed }

test "the final check rejects a wrong name, a lost formula and broken text" {
  official = catalog.parse(usual.source)
  before = "show 'x' = fees + taxes"
  expect means_the_same(official, before, "show 'x' = [costs]")
  expect not means_the_same(official, before, each("show 'x' = [net]", "", "show 'x' = [costs] +"))
}

test "the final check looks at every `let` and `show`" {
  before = "let a = f(1) show 'b' = f(2) let c = f(3) show 'd' = f(4)"
  expect not means_the_same(
    catalog.parse(usual.source),
    before,
    before.replace("{each(1..=4)}", "5"),
  )
}

fn after_one_survey(official: Catalog, source: Str, only: [Text]) -> Text {
  first = survey(official, source)
  edits.apply(source, first.commented_gaps, changes_of(chosen_copies(first.findings, only)))
}

test "a copy that only turns up once the chosen names are in is named in the same run" {
  official = catalog.parse(
    "metric left = (c * g(1)) * g(1) * c  metric other = g(1) * h(1) * g(1) * h(1)"
      + " metric late = g(2) * c  metric costs = fees + taxes"
  )
  source = """
    let a = fees # é
      + taxes
    let b = g(1) * c * h(1) * g(1) * h(1) * g(2) * g(1) * (c * g(1)) * c * [late]
    let d = taxes + fees
    """
  only: List<Text> = ["left", "late", "costs"]
  once = rewrite(official, source, only)
  expect once.text == """
    let a = [costs] # é
    let b = g(1) * [left] * h(1) * g(1) * h(1) * [late] * [late]
    let d = [costs]
    """
  copies = once.findings.filter(finding => not finding.is_note())
  expect marked(source, copies.map(each => (each.at, each.metric))) == """
    let a = <costs>fees # é
      + taxes
    let b = g(1) * <left>c * h(1) * g(1) * h(1) * <late>g(2) * g(1) * (c * g(1)) * c * [late]
    let d = <costs>taxes + fees
    """
  expect after_one_survey(official, source, only) != once.text
  expect rewrite(official, once.text, only).text == once.text
}

test "with --only, a second run changes nothing where terms repeat" {
  (more, formula, expected) = each(
    (
      """
        metric m0 = 2 - 3 + (a > b)
        metric m1 = a + (3 + (a > b)) + (2 - 2) + g(1)
        metric pair = (a > b) + 3
        metric m3 = g(1) + 2 + 2 + (a > b)
        metric m4 = (a > b) + (a > b)
        metric m5 = 3 + a
        metric m6 = a + (a > b) + 3 - 2
        accept 'r' = g(1) + a + 3
        """,
      "g(1) - a + a - 2 + (a > b) + (a > b) + 3 + 3 - a + 3",
      "g(1) - a + a - 2 + [pair] + [pair] + 3 - a",
    ),
    (
      """
        metric m0 = h(1 + 1 + 1) and c and (a >= b)
        metric m1 = g(1) and (a > b) and h(1 + 1 + 1)
        metric m2 = (a > b) and 2 and g(1)
        metric m3 = h(1 + 1 + 1) and g(1) and (a >= b) and 2
        metric m4 = h(1) and g(1)
        metric m5 = h(1 + 1 + 1) and 2 and h(1) and (a >= b)
        metric pair = h(1 + 1 + 1) and (a > b)
        accept 'r' = h(1) and d
        """,
      "(a > b) and h(1) and h(1 + 1 + 1) and 2 and g(1) and h(1 + 1 + 1) and d and (a > b)",
      "[pair] and h(1) and 2 and g(1) and [pair] and d",
    ),
  )
  official = catalog.parse(more)
  source = "show 'x' = {formula}"
  once = rewrite(official, source, ["pair"])
  expect once.text == "show 'x' = {expected}"
  expect after_one_survey(official, source, ["pair"]) != once.text
  expect rewrite(official, once.text, ["pair"]).text == once.text
}

// No drawn report has needed this, so the second survey is given a metric that the first didn't
// have.
test "a name that a later survey takes in isn't reported" {
  source = "let a = x-fees-taxes-rent let b = {each("fees + taxes", "fees # due\n + taxes")}"
  first = survey(catalog.parse(usual.source), source)
  named = substitute(catalog.parse("{usual.source} metric all = x - [costs]"), source, first, [])
  expect marked(source, named.copies.map(each => (each.at, each.metric)).sorted())
    == source.replace("x-", "<all>x-").replace("b = ", "b = <costs>")
  expect named.text.starts_with("let a = [all]-rent let b = [costs]")
}

// The first survey again has just some of the metrics, so that the later ones have work to do.
test "later surveys' edits make of the source what they'd make of the new text" (seed: u64) {
  var rng = random.new(seed), ideas = List<Idea>(), lines = List<Text>(), source = ""
  for n in 0..6 {
    ideas.push(invent(edit rng, 1 + n / 3, ideas))
    lines.push("metric m{n} = {typed(edit rng, ideas[n])}\n")
  }

  for idea in ideas + List.filled_by(6, _ => invent(edit rng, 2, ideas)) {
    source.add("show 'x' = {typed(edit rng, idea)}\n")
  }

  official = catalog.parse(lines.join(""))
  fewer = catalog.parse(lines[..rng.between(2, 5)].join(""))
  halfway = after_one_survey(fewer, source, [])
  if halfway == source { return }

  named = substitute(official, source, survey(fewer, source), [])
  in_turn = rewrite(official, halfway).text
  expect tokens_of(named.text) == tokens_of(in_turn)
  expect reference.comments(named.text) == reference.comments(source)
  expect named.copies.map(each => "[{each.metric}]").sorted()
    == tokens_of(in_turn).filter(token => token.starts_with("[")).sorted()
}

fn tokens_of(text: Str) -> List<Text> {
  reference.pieces(text).filter(piece => not piece.starts_with("#"))
}

test "damaged input is rewritten or refused, and never crashes" (
  seed: u64,
  position: u16,
  byte: u8?,
) {
  var rng = random.new(seed)
  Sample { metrics, report, .. } = sample(edit rng)
  var bytes = copy report.bytes
  at = Int(position) % bytes.size
  if byte is some(new) { bytes[at] = new } else { bytes.truncate(at) }
  _ = rewritten(metrics, bytes.utf8_lossy()) catch _ { return }
}
