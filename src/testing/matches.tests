// Draws chains whose copies, near misses and accepted formulas overlap, and works out which of them
// hold, split or beat each other. It shares no code with the search.
import random { Rng }
import /src/search { Finding }

// Two terms of one family are a constant apart. A higher variant is larger.
pub data Term { family: Int, variant: Size }

fn Term.constant(self) -> Text { "{@family + 1}{" + {@family + 1}".repeat(@variant * 2)}" }

pub fn Term.text(self) -> Text { "f{@family}({@constant()})" }

fn size_of(terms: [Term]) -> Int { terms.sum(term => 2 + term.variant * 2) }

// No term is repeated, so it's plain which of them a match has.
pub fn invent_terms(edit rng: Rng, count: Size) -> List<Term> {
  var terms = List.filled_by(10, n => Term { family: n / 2, variant: n % 2 })
  rng.shuffle(edit terms)
  terms.first_items(count)
}

// In a near miss, `changed` is the term that differs from the metric's.
pub data Match { metric: Text, terms: List<Term>, changed: Term? = none }

pub fn Match.is_in(self, source: Str) -> Bool { @terms.all(term => source.contains(term.text())) }

pub fn Match.is_noted_by(self, finding: Finding) -> Bool {
  finding.metric == @metric
    and finding.verdict is :near(why)
    and @changed is some(term)
    and why.starts_with("it has the constant `{term.constant()}`")
}

fn Match.overlaps(self, other: Match) -> Bool { other.terms.any(term => @terms.has(term)) }

pub fn Match.holds(self, other: Match) -> Bool { other.terms.all(term => @terms.has(term)) }

pub fn Match.splits(self, other: Match) -> Bool { @overlaps(other) and not @holds(other) }

pub fn Match.beats(self, other: Match) -> Bool {
  @overlaps(other) and size_of(@terms) >= size_of(other.terms)
}

pub fn Match.near_misses(self) -> List<Match> {
  @terms.map(official => {
    changed = Term { ..official, variant: 1 - official.variant }
    Match { metric: @metric, terms: @terms.filter(term => term != official) + [changed], changed }
  })
}

pub fn invent_metrics(edit rng: Rng) -> List<Match> {
  List.filled_by(rng.between(2, 5), n => {
    var terms = invent_terms(edit rng, rng.between(3, 4)).sorted_by(term => term.family)
    terms.dedup_by(term => term.family)
    Match { metric: "m{n}", terms: terms.first_items(rng.between(2, 4)) }
  })
}

// The `_` in `start` is for each one's name.
pub fn statements(start: Str, matches: [Match], operator: Str) -> Text {
  lines = matches.map(
    each => "{start.replace("_", each.metric)} = {each.terms.map(term => term.text()).join(operator)}\n"
  )
  lines.join("")
}

// Most are a near miss in the chain, with up to two more of its terms. None is a metric.
pub fn invent_accepted(
  edit rng: Rng,
  terms: [Term],
  metrics: [Match],
  near_misses: [Match],
) -> List<Match> {
  drawn = List.filled_by(rng.between(1, 3), n => {
    var chosen: List<Term> = rng.choice(near_misses)?.terms else terms.first_items(2)
    for _ in 0..rng.below(3) { chosen.push_unique(terms[rng.below(terms.size)]) }
    if rng.chance(0.2) { _ = chosen.remove(0) }
    Match { metric: "a{n}", terms: chosen }
  })

  drawn.filter(each => not metrics.any(metric => metric.holds(each) and each.holds(metric)))
}
