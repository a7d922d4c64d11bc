// Rules 9 and 10: draws chains whose copies, near misses and accepted formulas overlap, and checks
// which of them got the terms.
import random
import ./catalog
import ./rewrite
import ./syntax { Chain }
import ./testing/matches { invent_accepted, invent_metrics, invent_terms, statements }

test "a chosen metric gets just what a full run gives it" (seed: u64) {
  var rng = random.new(seed)
  for chain in Chain.all {
    operator = " {chain.operator} "
    metrics = invent_metrics(edit rng)
    terms = invent_terms(edit rng, rng.between(5, 10))
    source = "show 'it' = {(terms.map(term => term.text()) + ["x", "y"]).join(operator)}"
    near_misses = metrics.flat_map(each => each.near_misses()).filter(each => each.is_in(source))
    accepted = invent_accepted(edit rng, terms, metrics, near_misses).first_items(rng.below(3))
    official = catalog.parse(
      statements("metric _", metrics, operator) + statements("accept '_'", accepted, operator)
    )
    full = rewrite.rewrite(official, source)
    for chosen in metrics {
      after = rewrite.rewrite(official, source, [chosen.metric])
      expect after.findings == full.findings.filter(finding => finding.metric == chosen.metric)
      expect after.applied == full.applied
      expect rewrite.rewrite(official, after.text, [chosen.metric]).text == after.text
    }
  }
}
