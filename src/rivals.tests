// Rules 9 and 10: draws chains whose copies, near misses and accepted formulas overlap, and checks
// which of them got the terms.
import random
import ./catalog
import ./rewrite
import ./syntax { Chain }
import ./testing/matches { invent_accepted, invent_metrics, invent_terms, statements }

test "an acceptance hides just the near misses within it, unless a copy splits it" (seed: u64) {
  var rng = random.new(seed)
  for chain in Chain.all {
    operator = " {chain.operator} "
    metrics = invent_metrics(edit rng)
    for _ in 0..5 {
      terms = invent_terms(edit rng, rng.between(3, 8))
      source = "show 'it' = {(terms.map(term => term.text()) + ["x", "y"]).join(operator)}"
      copies = metrics.filter(each => each.is_in(source))
      near_misses = metrics.flat_map(each => each.near_misses()).filter(each => each.is_in(source))
      accepted = invent_accepted(edit rng, terms, metrics, near_misses)
      official = catalog.parse(
        statements("metric _", metrics, operator) + statements("accept '_'", accepted, operator)
      )
      after = rewrite.rewrite(official, source)
      expect rewrite.rewrite(official, after.text).text == after.text

      named = copies.filter(each => after.text.contains("[{each.metric}]"))
      noted = near_misses.filter(each => after.findings.any(finding => each.is_noted_by(finding)))
      applying = accepted.filter(each => not named.any(exact => each.splits(exact)))
      for exact in copies {
        expect named.any(other => other.beats(exact)) or noted.any(near => near.holds(exact))
      }

      for near in near_misses {
        if applying.any(each => each.holds(near)) {
          expect not noted.has(near)
        } else if not copies.any(exact => near.splits(exact)) {
          expect (named + noted).any(other => other.beats(near))
          if noted.has(near) { expect near.is_in(after.text) }
        }
      }

      // Of two that are the same, it's the first that's listed.
      listed = applying.filter(
        each => not noted.any(near => near.holds(each))
          and not applying.any(
            other => other.holds(each)
              and (other.terms.size > each.terms.size or other.metric < each.metric)
          )
      )
      expect after.applied.map(each => accepted[each.statement].metric).sorted()
        == listed.map(each => each.metric)
    }
  }
}

test "a chosen metric gets just what a full run gives it" (seed: u64) {
  var rng = random.new(seed)
  for chain in Chain.all {
    operator = " {chain.operator} "
    metrics = invent_metrics(edit rng)
    terms = invent_terms(edit rng, rng.between(5, 10))
    source = "show 'it' = {(terms.map(term => term.text()) + ["x", "y"]).join(operator)}"
    near_misses = metrics.flat_map(each => each.near_misses()).filter(each => each.is_in(source))
    accepted = invent_accepted(edit rng, terms, metrics, near_misses).first_items(rng.below(3))
    official = catalog.parse(
      statements("metric _", metrics, operator) + statements("accept '_'", accepted, operator)
    )
    full = rewrite.rewrite(official, source)
    for chosen in metrics {
      after = rewrite.rewrite(official, source, [chosen.metric])
      expect after.findings == full.findings.filter(finding => finding.metric == chosen.metric)
      expect after.applied == full.applied
      expect rewrite.rewrite(official, after.text, [chosen.metric]).text == after.text
    }
  }
}
