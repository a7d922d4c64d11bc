// Rules 9 and 10: draws chains whose copies, near misses and accepted formulas overlap, and checks
// which of them got the terms.
import random { Rng }
import ./catalog
import ./rewrite
import ./search { Finding }
import ./syntax { Chain }

// Two terms of one family are a constant apart. A higher variant is larger.
data Term { family: Int, variant: Size }

fn Term.constant(self) -> Text { "{@family + 1}{" + {@family + 1}".repeat(@variant * 2)}" }

fn Term.text(self) -> Text { "f{@family}({@constant()})" }

fn size_of(terms: [Term]) -> Int { terms.sum(term => 2 + term.variant * 2) }

// No term is repeated, so it's plain which of them a match has.
fn invent_terms(edit rng: Rng, count: Size) -> List<Term> {
  var terms = List.filled_by(10, n => Term { family: n / 2, variant: n % 2 })
  rng.shuffle(edit terms)
  terms.first_items(count)
}

// In a near miss, `changed` is the term that differs from the metric's.
data Match { metric: Text, terms: List<Term>, changed: Term? = none }

fn Match.is_in(self, source: Str) -> Bool { @terms.all(term => source.contains(term.text())) }

fn Match.is_noted_by(self, finding: Finding) -> Bool {
  finding.metric == @metric
    and finding.verdict is :near(why)
    and @changed is some(term)
    and why.starts_with("it has the constant `{term.constant()}`")
}

fn Match.overlaps(self, other: Match) -> Bool { other.terms.any(term => @terms.has(term)) }

fn Match.holds(self, other: Match) -> Bool { other.terms.all(term => @terms.has(term)) }

fn Match.splits(self, other: Match) -> Bool { @overlaps(other) and not @holds(other) }

fn Match.beats(self, other: Match) -> Bool {
  @overlaps(other) and size_of(@terms) >= size_of(other.terms)
}

fn Match.near_misses(self) -> List<Match> {
  @terms.map(official => {
    changed = Term { ..official, variant: 1 - official.variant }
    Match { metric: @metric, terms: @terms.filter(term => term != official) + [changed], changed }
  })
}

fn invent_metrics(edit rng: Rng) -> List<Match> {
  List.filled_by(rng.between(2, 5), n => {
    var terms = invent_terms(edit rng, rng.between(3, 4)).sorted_by(term => term.family)
    terms.dedup_by(term => term.family)
    Match { metric: "m{n}", terms: terms.first_items(rng.between(2, 4)) }
  })
}

// The `_` in `start` is for each one's name.
fn statements(start: Str, matches: [Match], operator: Str) -> Text {
  lines = matches.map(
    each => "{start.replace("_", each.metric)} = {each.terms.map(term => term.text()).join(operator)}\n"
  )
  lines.join("")
}

test "a copy loses only to a copy that's as large, or a near miss that holds it all" (seed: u64) {
  var rng = random.new(seed)
  for chain in Chain.all {
    operator = " {chain.operator} "
    metrics = invent_metrics(edit rng)
    official = catalog.parse(statements("metric _", metrics, operator))

    for _ in 0..10 {
      // The two columns keep the whole chain from being a match.
      terms = invent_terms(edit rng, rng.between(3, 8))
      source = "show 'it' = {(terms.map(term => term.text()) + ["x", "y"]).join(operator)}"
      after = rewrite.rewrite(official, source)
      expect rewrite.rewrite(official, after.text).text == after.text

      copies = metrics.filter(each => each.is_in(source))
      near_misses = metrics.flat_map(each => each.near_misses()).filter(each => each.is_in(source))
      named = copies.filter(each => after.text.contains("[{each.metric}]"))
      noted = near_misses.filter(each => after.findings.any(finding => each.is_noted_by(finding)))
      for exact in copies {
        expect named.any(other => other.beats(exact)) or noted.any(near => near.holds(exact))
      }

      // A near miss that's in no copy's way still goes by its size, and is left whole.
      for near in near_misses.filter(each => not copies.any(exact => each.splits(exact))) {
        expect (named + noted).any(other => other.beats(near))
        if noted.has(near) { expect near.is_in(after.text) }
      }
    }
  }
}

// Most are a near miss in the chain, with up to two more of its terms. None is a metric.
fn invent_accepted(
  edit rng: Rng,
  terms: [Term],
  metrics: [Match],
  near_misses: [Match],
) -> List<Match> {
  drawn = List.filled_by(rng.between(1, 3), n => {
    var chosen: List<Term> = rng.choice(near_misses)?.terms else terms.first_items(2)
    for _ in 0..rng.below(3) { chosen.push_unique(terms[rng.below(terms.size)]) }
    if rng.chance(0.2) { _ = chosen.remove(0) }
    Match { metric: "a{n}", terms: chosen }
  })

  drawn.filter(each => not metrics.any(metric => metric.holds(each) and each.holds(metric)))
}

test "an acceptance hides just the near misses within it, unless a copy splits it" (seed: u64) {
  var rng = random.new(seed)
  for chain in Chain.all {
    operator = " {chain.operator} "
    metrics = invent_metrics(edit rng)
    for _ in 0..5 {
      terms = invent_terms(edit rng, rng.between(3, 8))
      source = "show 'it' = {(terms.map(term => term.text()) + ["x", "y"]).join(operator)}"
      copies = metrics.filter(each => each.is_in(source))
      near_misses = metrics.flat_map(each => each.near_misses()).filter(each => each.is_in(source))
      accepted = invent_accepted(edit rng, terms, metrics, near_misses)
      official = catalog.parse(
        statements("metric _", metrics, operator) + statements("accept '_'", accepted, operator)
      )
      after = rewrite.rewrite(official, source)
      expect rewrite.rewrite(official, after.text).text == after.text

      named = copies.filter(each => after.text.contains("[{each.metric}]"))
      noted = near_misses.filter(each => after.findings.any(finding => each.is_noted_by(finding)))
      applying = accepted.filter(each => not named.any(exact => each.splits(exact)))
      for exact in copies {
        expect named.any(other => other.beats(exact)) or noted.any(near => near.holds(exact))
      }

      for near in near_misses {
        if applying.any(each => each.holds(near)) {
          expect not noted.has(near)
        } else if not copies.any(exact => near.splits(exact)) {
          expect (named + noted).any(other => other.beats(near))
          if noted.has(near) { expect near.is_in(after.text) }
        }
      }

      // Of two that are the same, it's the first that's listed.
      listed = applying.filter(
        each => not noted.any(near => near.holds(each))
          and not applying.any(
            other => other.holds(each)
              and (other.terms.size > each.terms.size or other.metric < each.metric)
          )
      )
      expect after.applied.map(each => accepted[each.statement].metric).sorted()
        == listed.map(each => each.metric)
    }
  }
}

test "a chosen metric gets just what a full run gives it" (seed: u64) {
  var rng = random.new(seed)
  for chain in Chain.all {
    operator = " {chain.operator} "
    metrics = invent_metrics(edit rng)
    terms = invent_terms(edit rng, rng.between(5, 10))
    source = "show 'it' = {(terms.map(term => term.text()) + ["x", "y"]).join(operator)}"
    near_misses = metrics.flat_map(each => each.near_misses()).filter(each => each.is_in(source))
    accepted = invent_accepted(edit rng, terms, metrics, near_misses).first_items(rng.below(3))
    official = catalog.parse(
      statements("metric _", metrics, operator) + statements("accept '_'", accepted, operator)
    )
    full = rewrite.rewrite(official, source)
    for chosen in metrics {
      after = rewrite.rewrite(official, source, [chosen.metric])
      expect after.findings == full.findings.filter(finding => finding.metric == chosen.metric)
      expect after.applied == full.applied
      expect rewrite.rewrite(official, after.text, [chosen.metric]).text == after.text
    }
  }
}
