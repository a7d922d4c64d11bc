// Rule 5: makes one known change somewhere inside a generated metric, and expects to be told of it.
import random { Rng }
import /src/catalog
import /src/rewrite
import /src/search { Finding }
import /src/testing/reference
import /src/testing/runs { Run, no_metrics }
import /src/testing/samples { Binding, Idea, Layer, buried, chain_kinds, invent_layers, typed }

data Change { official: Idea, found: Idea, note: Text }

fn row(binding: Binding, terms: [Text]) -> Idea {
  :row(binding, terms.map(term => ("{samples.operator(binding, false)}", Idea.atom(term))))
}

fn all_of(conditions: [Text]) -> Idea { row(:both, conditions) }

fn filtered(conditions: [Text]) -> Idea {
  :around(samples.call("SUM ( p WHERE _ )"), all_of(conditions))
}

fn over(window: Str) -> Idea { :atom("SUM ( p {window} )") }

const big = "q > 5|5 < q"
const real = "NOT r"
const known = "s IS NULL"

fn changes() -> List<Change> {
  ratio = Idea.row(:product, [("*", :atom("p")), ("/", :atom("q"))])
  whole = Idea.atom("DIV ( p , q )")
  safe = Idea.atom("SAFE_DIVIDE ( p , q )")
  month = over("OVER LAST 30 DAYS")
  rows: List<(Idea, Idea, Text)> = [
    (filtered([big]), filtered([big, real]), "has the extra filter `not r`"),
    (filtered([big, real]), filtered([real]), "lacks the filter `q > 5`"),
    (filtered([big]), over(""), "lacks the filter `q > 5`"),
    (filtered([big, real]), filtered([big, known]), "filters on `s is null` instead of `not r`"),
    (all_of([big, real, known]), all_of([big, known]), "lacks the filter `not r`"),
    (all_of([big, real]), all_of([big, known]), "filters on `s is null` instead of `not r`"),
    (all_of([big, real]), all_of(["q >= 5", real]), "filters on `q >= 5` instead of `q > 5`"),
    (all_of([big, real]), all_of(["q != 5", real]), "filters on `q != 5` instead of `q > 5`"),
    (all_of([big, real]), all_of(["q > 7", real]), "has the constant `7` instead of `5`"),
    (
      row(:either, [big, real, known]),
      row(:either, [real, known]),
      "lacks the alternative `q > 5`",
    ),
    (row(:product, ["p", "5"]), row(:product, ["p", "7"]), "has the constant `7` instead of `5`"),
    (row(:sum, ["p", "5"]), row(:sum, ["p", "7"]), "has the constant `7` instead of `5`"),
    (row(:product, ["p", "q", "5"]), row(:product, ["p", "q"]), "lacks the constant `5`"),
    (month, over("OVER LAST 30 MONTHS"), "covers `last 30 months` instead of `last 30 days`"),
    (month, over("OVER THIS MONTH"), "covers `this month` instead of `last 30 days`"),
    (month, over(""), "covers all time instead of `last 30 days`"),
    (ratio, whole, "divides with `div` instead of `/`"),
    (safe, ratio, "divides with `/` instead of `safe_divide`"),
    (whole, safe, "divides with `safe_divide` instead of `div`"),
  ]
  rows.map(((official, found, what)) => Change { official, found, note: "m: it {what}" })
}

// A change in one place inside a `where` is called a changed filter, so changes bring their own.
fn layers_for_a_metric(edit rng: Rng) -> List<Layer> {
  invent_layers(edit rng, rng.below(4), "inner")
    .filter(layer => not (layer is :wrapped(wrapper) and wrapper.spellings.contains("WHERE")))
}

// Runs on the formula somewhere deep in a report, with the other as the metric `m`.
fn run_buried(edit rng: Rng, official: Idea, found: Idea) -> Run {
  metric = "metric m = {typed(edit rng, official)}"
  argument = Idea.around(samples.call("g ( _ )"), found)
  formula = buried(argument, invent_layers(edit rng, rng.below(3), "outer"))
  no_metrics.run(typed(edit rng, formula), metric)
}

test "a formula with one change is left, with one note that says what it is" (seed: u64) {
  var rng = random.new(seed)
  for change in changes() {
    layers = layers_for_a_metric(edit rng)
    expect run_buried(edit rng, buried(change.official, layers), buried(change.found, layers))
        .notes()
      == [change.note]
  }
}

test "a near miss is also noted when it's scattered through a longer chain" (seed: u64) {
  var rng = random.new(seed)
  columns: List<Text> = ["k1", "k2", "x", "y"]
  for change in changes() {
    kind = chain_kinds[rng.below(chain_kinds.size)]
    official = beside(kind, change.official, columns[..2])
    found = beside(kind, change.found, columns.first_items(rng.between(3, 4)))
    expect run_buried(edit rng, official, found).notes() == [change.note]
  }
}

test "one changed term is noted, however the terms repeat, are grouped or have company" (
  seed: u64,
) {
  var rng = random.new(seed)
  for operator in [" + ", " * "] {
    numbers = List.filled_by(rng.between(2, 5), _ => rng.below(3))
    changed = (numbers[0] + rng.between(1, 2)) % 3
    official = numbers.map(n => "f ( {n} )").join(operator)

    var terms = ([changed] + numbers[1..]).map(n => "f ( {n} )")
    while terms.size > 2 and rng.chance(0.5) {
      rng.shuffle(edit terms)
      group = terms.split_off(terms.size - 2).join(operator)
      terms.push("( {group} )")
    }

    for n in 0..rng.below(3) { terms.push("x{n}") }
    rng.shuffle(edit terms)
    expect run_buried(edit rng, :atom(official), :atom(terms.join(operator))).notes()
      == ["m: it has the constant `{changed}` instead of `{numbers[0]}`"]
  }
}

test "a constant is noted wherever it's added or left out" (seed: u64) {
  var rng = random.new(seed)
  parts: List<Text> = ["p", "p * q", "p / q", "( p + q )", "SUM ( p )", "- p"]
  ways: List<(Text, Text, Text)> = [
    ("h ( _ )", "h ( _ * 5 )|h ( 5 * _ )", "5"),
    ("h ( _ )", "h ( _ / 5 )", "1 / 5"),
    ("h ( _ )", "h ( _ + 5 )|h ( 5 + _ )", "5"),
    ("h ( _ )", "h ( _ - 5 )", "-5"),
    ("h ( _ )", "h ( _ , 5 )|h ( 5 , _ )", "5"),
    ("h ( r + _ )", "h ( r + 5 * _ )", "5"),
    ("h ( r - _ )", "h ( r - 5 * _ )", "5"),
    ("h ( r * _ )", "h ( r * ( _ + 5 ) )", "5"),
    ("h ( r / ( _ ) )", "h ( r / ( _ + 5 ) )", "5"),
    ("h ( r IN ( _ ) )", "h ( r IN ( 5 , _ ) )", "5"),
  ]

  for (without, with_constant, constant) in ways {
    part = samples.pick(edit rng, parts)
    layers = layers_for_a_metric(edit rng)
    shorter = buried(:atom(without.replace("_", part)), layers)
    longer = buried(:atom(with_constant.replace("_", part)), layers)
    expect run_buried(edit rng, longer, shorter).notes()
      == ["m: it lacks the constant `{constant}`"]
    expect run_buried(edit rng, shorter, longer).notes()
      == ["m: it has the extra constant `{constant}`"]
  }
}

fn beside(kind: Binding, idea: Idea, columns: [Text]) -> Idea {
  terms = [Idea.around(samples.call("f ( _ )"), idea)] + columns.map(column => Idea.atom(column))
  :row(kind, terms.map(term => ("{samples.operator(kind, false)}", term)))
}

test "a copy gets its name and no note, whatever its sign and a similar metric's" (seed: u64) {
  var rng = random.new(seed)
  for change in changes() {
    factor = samples.pick(edit rng, ["", " * k", " / k"])
    copied = "f({typed(edit rng, change.found)}){factor}"
    similar = "f({typed(edit rng, change.official)}){factor}"
    metrics = catalog.parse(
      "metric similar = {samples.pick(edit rng, ["", "-"])}{similar} metric m = {copied}"
    )

    use = samples.pick(edit rng, ["_", "-_", "-(_)", "g(-_)", "-_ + y", "y - _"])
    rewritten = rewrite.rewrite(metrics, "show 'x' = {use.replace("_", copied)}")
    expect reference.pieces(rewritten.text).has("[m]") and rewritten.findings.size == 1
    expect rewrite.rewrite(metrics, rewritten.text).findings.is_empty()
  }
}

test "two changes are a near miss only if they're the same change" (seed: u64) {
  var rng = random.new(seed)
  all = changes()
  for first in all {
    second = all[rng.below(all.size)]

    // In an `and` or an `or`, the pair would be one changed filter.
    layers =
      layers_for_a_metric(edit rng).filter(layer => layer is not :among(:both | :either, _, _))
    official = pair(first.official, second.official)
    found = pair(first.found, second.found)
    expected: List<Text> = if first.note == second.note { [first.note] } else { [] }

    expect run_buried(edit rng, buried(official, layers), buried(found, layers)).notes() == expected
  }
}

test "the same change in two places is one, inside a `where` or out of it" (seed: u64) {
  var rng = random.new(seed)
  for change in changes() {
    first = invent_layers(edit rng, rng.below(3), "first")
    second = invent_layers(edit rng, rng.below(3), "second")
    shape = samples.pick(edit rng, [
      "f1(A) / f2(B)",
      "f1(A) / sum(u where f2(B))",
      "sum(u where f1(A)) / count(where f2(B))",
      "sum(f1(A) where f2(B))",
      "sum(u where f1(A) and f2(B))",
      "sum(u where (f1(A) or v) and (f2(B) or v))",
    ])

    [official, found] = [change.official, change.found].map(idea => {
      here = Idea.around(samples.call("h1 ( _ )"), idea)
      there = Idea.around(samples.call("h2 ( _ )"), idea)
      Idea.atom(
        shape
          .replace("(A)", "( {samples.tokens(edit rng, buried(here, first)).join(" ")} )")
          .replace("(B)", "( {samples.tokens(edit rng, buried(there, second)).join(" ")} )")
      )
    }) else panic("two formulas")

    expect run_buried(edit rng, official, found).notes() == [change.note]
  }
}

fn pair(first: Idea, second: Idea) -> Idea {
  :row(:sum, [
    ("+", :around(samples.call("f1 ( _ )"), first)),
    ("+", :around(samples.call("f2 ( _ )"), second)),
  ])
}

// A term of a chain with its operator, and whether it's part of the near miss.
data Operand { operator: Text, text: Text, is_near: Bool }

fn factors(spelled: Str, is_near: Bool) -> List<Operand> {
  spelled.words().map(word => Operand { operator: word[..1], text: word[1..], is_near })
}

// Returns the terms with their operators, in a row that can stand by itself.
fn joined(terms: [Operand]) -> Text {
  rest = terms[1..].map(term => " {term.operator} {term.text}").join("")
  "{if terms[0].operator == "-" { "-" } else { "" }}{terms[0].text}{rest}"
}

// Joins the terms in any order, and says where the first of the near miss's starts.
fn shuffled(edit rng: Rng, take terms: List<Operand>) -> (Text, Size) {
  rng.shuffle(edit terms)
  while terms[0].operator == "/" { rng.shuffle(edit terms) }
  first = terms.find_where(term => term.is_near) else panic("the near miss has terms")
  start = if first == 0 { 0 } else { joined(terms[..=first]).size - terms[first].text.size }
  (joined(terms), start)
}

test "factors that divide differently get the same note alone and among others" (seed: u64) {
  var rng = random.new(seed)
  kinds: List<Text> = ["/", "div", "safe_divide"]
  for ours in kinds {
    for theirs in kinds.filter(kind => kind != ours) {
      dividend = samples.pick(edit rng, [
        "p", "-p", "1 /r", "p *r", "p *p", "p /r", "p /q", "(p*r)", "(p+r)", "-p *-r",
      ])
      divisor = samples.pick(edit rng, ["q", "-q", "60", "(q*s)", "sum(q)"])
      shared_factors = samples.pick(edit rng, ["", "", "*100", "*p", "/q", "*k /24", "*div(k,m)"])
      [found, official] = [ours, theirs].map(kind => {
        quotient = if kind == "/" {
          "*{dividend} /{divisor}"
        } else {
          "*{kind}({dividend.replace(" ", "")},{divisor})"
        }

        factors("{quotient} {shared_factors}", is_near: true)
      }) else panic("two formulas")

      metrics = catalog.parse("metric m = {shuffled(edit rng, official).0}")
      for others in ["", "*7", "/7", "*x", "*-x", "*7 /y *(x+y)", "*div(x,y) /x"] {
        (formula, start) = shuffled(edit rng, factors(others, is_near: false) + found)
        source = "show 'x' = {formula}"
        rewritten = rewrite.rewrite(metrics, source)
        expect rewritten.text == source
        expect rewritten.findings == [
          Finding {
            at: source.size - formula.size + start,
            metric: "m",
            verdict: :near("it divides with `{ours}` instead of `{theirs}`"),
          },
        ]
      }
    }
  }
}

// The formulas that a note on a changed filter quotes, each as its value.
fn quoted_filters(note: Str) -> List<Int> {
  ["m: it filters on ", found, " instead of ", official, ""] = note.split('`').list() else return []
  [reference.value(found), reference.value(official)]
}

test "alternatives to any of a filter's conditions are one changed filter, either way round" (
  seed: u64,
) {
  var rng = random.new(seed), conditions: List<Text> = ["q > 5", real, known, "( t OR u )", "v"]
  strangers: List<Text> = ["x", "y"]
  for count in 2..=conditions.size {
    rng.shuffle(edit conditions)
    group_size = rng.between(2, count)
    group = conditions[..group_size].join(" AND ")
    either = "{group} OR {samples.pick(edit rng, ["p1", "p1 OR p2", "p1 AND p2"])}"

    // Now and then, one of the group is also required by itself.
    var rest = copy conditions[group_size..count]
    if group_size > 2 and not rest.is_empty() and rng.chance(0.5) { rest.push(conditions[0]) }

    var uses: List<Text> = ["SUM ( p WHERE _ )", "SUM ( p WHERE _ ) / COUNT ( WHERE _ )"]
    if not rest.is_empty() { uses.append(["_", "IF ( _ , 1 , 0 )"]) }
    for use in uses {
      for (ours, theirs) in [(either, group), (group, either)] {
        company = strangers.first_items(if use == "_" { rng.below(3) } else { 0 })
        [found, official] = [(ours, rest + company), (theirs, rest)].map(((changed, others)) => {
          var terms = others + [if changed == either { "( {either} )" } else { group }]
          rng.shuffle(edit terms)
          Idea.atom(use.replace("_", terms.join(" AND ")))
        }) else panic("two formulas")

        expect run_buried(edit rng, official, found).notes().map(note => quoted_filters(note))
          == [[reference.value(ours), reference.value(theirs)]]
      }
    }
  }
}

// Puts the first few terms in parentheses or an alias, with a constant in the group or on it.
// Returns the alias's statement, if there's one.
fn hide_a_constant(edit rng: Rng, kind: Binding, edit terms: List<Operand>) -> Text {
  plain = "{samples.operator(kind, false)}"
  var rest = terms.split_off(rng.between(1, terms.size - 1))
  ways: List<Text> = match kind {
    :sum => ["_ + 5", "_ - 5", "_ + 2 * 3", "5 * (_)", "(_) / 5"]
    :product => ["_ * 5", "_ / 5", "_ * (2 + 3)", "_ + 5", "_ - 5"]
    else => ["_ {plain} true"]
  }

  hidden = samples.pick(edit rng, ways).replace("_", joined(terms))
  is_alias = rng.chance(0.5)
  rest.push(Operand {
    operator: plain,
    text: if is_alias { "v" } else { "({hidden})" },
    is_near: true,
  })

  terms = rest
  if is_alias { "let v = {hidden}\n" } else { "" }
}

test "terms that are noted for a hidden constant get the same note among any others" (seed: u64) {
  var rng = random.new(seed)
  for kind in chain_kinds + [Binding.sum, :product] {
    var terms = List.filled_by(rng.between(2, 4), n => Operand {
      operator: "{samples.operator(kind, n > 0 and rng.chance(0.4))}",
      text: "f{n}(p)",
      is_near: true,
    })

    metrics = catalog.parse("metric m = {joined(terms)}")
    start = "{hide_a_constant(edit rng, kind, edit terms)}show 'x' = "
    var verdicts = Set<Text>()
    for count in 0..3 {
      if count > 0 {
        operator = "{samples.operator(kind, rng.chance(0.3))}"
        terms.push(Operand { operator, text: "x{count}", is_near: false })
      }

      (formula, skipped) = shuffled(edit rng, terms)
      source = start + formula
      rewritten = rewrite.rewrite(metrics, source)
      expect rewritten.text == source

      // The alias `a and true` is itself a changed filter away from `a and b`.
      is_filter = kind is :both | :either
      shown = rewritten.findings.filter(finding => finding.at >= start.size or not is_filter)
      expect shown is [Finding { at, verdict: :near(why), .. }]
        and at == start.size + skipped
        and why.starts_with("it has the extra constant")
      verdicts.add("{shown[0].verdict}")
    }

    expect verdicts.size == 1
  }
}
