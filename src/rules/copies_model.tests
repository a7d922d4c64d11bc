// Rules 3 and 4 for the terms of one chain, against a slow model that tries every set of terms.
import random { Rng }
import /src/catalog
import /src/rewrite
import /src/syntax { Chain }
import /src/testing/samples { pick }

// What some terms come to: their sorted atoms, as in "a", "-a" or "/a", and a product's sign.
data Total { atoms: List<Text>, is_negative: Bool = false }

// `before` and `after` are the blanks around the operator. `total` is `own` after the operator.
data Written {
  before: Text = "",
  operator: Text = "",
  after: Text = "",
  text: Text = "",
  own: Total,
  total: Total,
}

const atoms: List<Text> = ["a", "b", "c", "f(d)", "f(d,e)"]

fn size_of(total: Total) -> Int {
  total.atoms.sum(atom => atom.bytes.count(b => b.is_letter()))
}

fn is_logical(chain: Chain) -> Bool { chain is :all_of | :any_of }

fn total_of(chain: Chain, terms: [Written]) -> Total {
  var all = terms.flat_map(term => term.total.atoms).sorted()
  if is_logical(chain) { all.dedup() }
  Total { atoms: all, is_negative: terms.count(term => term.total.is_negative) % 2 == 1 }
}

fn negation(chain: Chain, total: Total) -> Total {
  if chain is :product { return Total { ..total, is_negative: not total.is_negative } }
  flipped = total.atoms.map(atom => if atom[0] == '-' { "{atom[1..]}" } else { "-{atom}" })
  Total { atoms: flipped.sorted() }
}

fn text_of(terms: [Written]) -> Text {
  terms.map(term => "{term.before}{term.operator}{term.after}{term.text}").join("")
}

data Named { name: Text, total: Total }

fn invent_terms(edit rng: Rng, chain: Chain, count: Size, aliases: [Named]) -> List<Written> {
  List.filled_by(count, position => {
    var text = pick(edit rng, atoms), total = Total { atoms: [text] }
    if rng.chance(0.3) and rng.choice(aliases) is some(alias) {
      (text, total) = (alias.name, alias.total)
    }

    if not is_logical(chain) and rng.chance(0.25) {
      (text, total) = ("-{text}", negation(chain, total))
    }

    own = total
    if position == 0 { return Written { text, own, total } }

    var operator = "{chain.operator}"
    if chain.inverse is some(inverse) and rng.chance(0.25) {
      operator = inverse
      total = if chain is :sum { negation(chain, total) } else { Total { atoms: ["/{text}"] } }
    }

    blanks: List<Text> = [" ", "  ", "\t", "\r\n", if is_logical(chain) { " " } else { "" }]
    before = pick(edit rng, blanks)
    Written { before, operator, after: pick(edit rng, blanks), text, own, total }
  })
}

// Defines some names, each for two or more different terms.
fn invent_names(edit rng: Rng, chain: Chain, prefix: Str, count: Size) -> (Text, List<Named>) {
  var source = "", named = List<Named>()
  while named.size < count {
    terms = invent_terms(edit rng, chain, rng.between(2, if prefix == "let x" { 3 } else { 4 }), [])
    total = total_of(chain, terms)
    if total.atoms.size < 2 { continue }

    source.add("{prefix}{named.size} = {text_of(terms)}\n")
    named.push(Named { name: "{prefix.cut(' ').1 else ""}{named.size}", total })
  }

  (source, named)
}

// The lowest rank goes first.
data Match { rank: (Int, Bool, Int), name: Text, is_negated: Bool, positions: List<Int> }

fn matches(chain: Chain, metrics: [Named], terms: [Written], free: [Int]) -> List<Match> {
  var found = List<Match>()
  for subset in 0..1 << free.size {
    positions = free.filter(position => ((subset >> free.count(p => p < position)) & 1) == 1)
    chosen = positions.map(position => terms[position])
    total = total_of(chain, chosen)
    if chosen.size < 2 or chosen.any(term => term.total == total) { continue }

    may_negate = chain is :product or (chain is :sum and chosen.size < terms.size)
    for n, metric in metrics {
      is_negated = total != metric.total
      if not is_negated or (may_negate and total == negation(chain, metric.total)) {
        rank = (-size_of(total), is_negated, n)
        found.push(Match { rank, name: metric.name, is_negated, positions })
      }
    }
  }

  found
}

// Every text that the rules allow. They don't say which of several equal terms a copy takes.
fn outcomes(chain: Chain, metrics: [Named], terms: [Written], free: [Int]) -> List<Text> {
  found = matches(chain, metrics, terms, free)
  best =
    found.map(one => one.rank).min() else return [text_of(finished(chain, metrics, terms, free))]
  found
    .filter(one => one.rank == best)
    .flat_map(
      one => outcomes(
        chain,
        metrics,
        replaced(chain, terms, one),
        free.filter(position => not one.positions.has(position)),
      )
    )
}

// A factor that's left over, such as `-x0`, may be a copy by itself. So may the term in `a - -x0`,
// which would be `--x0` at the front.
fn finished(
  chain: Chain,
  metrics: [Named],
  take terms: List<Written>,
  free: [Int],
) -> List<Written> {
  for position in free {
    edit term = terms[position]
    is_subtracted = term.operator == "-"
    if not term.text.starts_with("-") or not (chain is :product or is_subtracted) { continue }

    total = if is_subtracted { term.total } else { term.own }
    metric = metrics.first_where(each => each.total == total) else continue
    term.text = "[{metric.name}]"
    if is_subtracted { term.operator = "+" }
  }

  terms
}

fn replaced(chain: Chain, take terms: List<Written>, found: Match) -> List<Written> {
  for position in found.positions[1..] {
    terms[position] = Written { own: terms[position].own, total: terms[position].total }
  }

  at = found.positions[0]
  is_subtracted = found.is_negated and chain is :sum and at > 0
  terms[at].text = "{if found.is_negated and not is_subtracted { "-" } else { "" }}[{found.name}]"
  if at > 0 {
    terms[at].operator = if is_subtracted { "-" } else { chain.operator }
  }

  terms
}

// Without constants or windows, only a filter can be a near miss.
fn is_near(chain: Chain, metric: Named, terms: [Written]) -> Bool {
  ours = total_of(chain, terms).atoms
  theirs = metric.total.atoms
  extra = ours.count(atom => not theirs.has(atom))
  missing = theirs.count(atom => not ours.has(atom))
  has_copy = terms.any(term => theirs.all(atom => term.total.atoms.has(atom)))
    or not matches(chain, [metric], terms, List.filled_by(terms.size, n => n)).is_empty()
  is_logical(chain) and ours.size > 1 and extra <= 1 and missing <= 1 and not has_copy
}

fn allowed(chain: Chain, metrics: [Named], terms: [Written]) -> List<Text> {
  whole = total_of(chain, terms)
  if metrics.first_where(metric => metric.total == whole) is some(metric) {
    return ["[{metric.name}]"]
  }

  if metrics.any(metric => is_near(chain, metric, terms)) { return [text_of(terms)] }
  outcomes(chain, metrics, terms, List.filled_by(terms.size, n => n))
}

test "among a chain's terms the largest copy wins, none is missed, and the rest stays" (seed: u64) {
  var rng = random.new(seed)
  for chain in Chain.all {
    (definitions, metrics) = invent_names(edit rng, chain, "metric m", rng.between(1, 5))
    official = catalog.parse(definitions)
    (lets, aliases) = invent_names(edit rng, chain, "let x", 2)
    for _ in 0..5 {
      terms = invent_terms(edit rng, chain, rng.between(2, 7), aliases)
      after = rewrite.rewrite(official, "{lets}show 'it' = {text_of(terms)}").text
      formula = after.cut_text("show 'it' = ").1 else panic("the label is kept")
      expect allowed(chain, metrics, terms).has(formula)
      expect rewrite.rewrite(official, after).text == after
    }
  }
}
