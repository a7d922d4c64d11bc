// Tests the rules on generated catalogs and reports, against an evaluator that shares no code
// with the program.
import random { Rng }
import ./catalog
import ./lexer
import ./reference { comments }
import ./rewrite { Rewritten }

// A formula before anyone has typed it. Each term of a row has its operator.
type Idea = atom(Text) | around(Text, Idea, Text) | row(List<(Text, Idea)>)

fn pick(edit rng: Rng, choices: [Text]) -> Text { choices[rng.below(choices.size)] }

// There are few atoms, and earlier ideas are reused, so that formulas often overlap.
fn invent(edit rng: Rng, depth: Int, earlier: [Idea]) -> Idea {
  if rng.chance(0.25) and rng.choice(earlier) is some(idea) { return idea }
  if depth == 0 {
    return :atom(pick(edit rng, [
      "a",
      "b",
      "c",
      "2",
      "3",
      "sum(a)",
      "sum(a where b)",
      "sum(a over this day)",
    ]))
  }

  if rng.chance(0.3) {
    wrapper =
      pick(edit rng, ["-(_)", "sum(a where _)", "div(_, b)", "((_) > c)", "(c < (_))", "(b = (_))"])
    (before, after) = wrapper.cut('_')
    return :around(before, invent(edit rng, depth - 1, earlier), after else "")
  }

  operators =
    pick(edit rng, ["+ -", "+ -", "* /", "* /", "and", "or"]).words().map(word => "{word}")
  var terms = List<(Text, Idea)>()
  for i in 0..2 + rng.below(3) {
    term = invent(edit rng, rng.below(depth), earlier)
    if term is :row(inner) and inner[0].0 == operators[0] {
      terms.extend(inner)
    } else {
      terms.push((if i == 0 { operators[0] } else { pick(edit rng, operators) }, term))
    }
  }

  :row(terms)
}

// Types the idea with its terms in any order, and with any spacing and comments.
fn typed(edit rng: Rng, idea: Idea) -> Text {
  match idea {
    :atom(text) => text
    :around(before, inner, after) => "{before}{typed(edit rng, inner)}{after}"
    :row(terms) => {
      var shuffled = copy terms, text = ""
      rng.shuffle(edit shuffled)
      while shuffled[0].0 == "/" { rng.shuffle(edit shuffled) }
      for i, (operator, term) in shuffled {
        gap = pick(edit rng, [" ", " ", "\t", "\r\n ", " # é{rng.below(1000)}\n"])
        if i > 0 { text.add("{gap}{operator} ") } else if operator == "-" { text.add("-") }
        inner = typed(edit rng, term)
        text.add(if term is :row(_) { "({inner})" } else { inner })
      }

      text
    }
  }
}

data Sample { metrics: Text, ideas: List<Idea>, report: Text }

fn sample(edit rng: Rng) -> Sample {
  var ideas = List<Idea>(), metrics = "", report = ""
  for n in 0..5 {
    ideas.push(invent(edit rng, 1 + n / 3, ideas))
    metrics.add("metric m{n} = {typed(edit rng, ideas[n])}\n")
  }

  var usable = ideas + [:atom("[m0]")]
  for n in 0..4 {
    report.add("let x{n} = {typed(edit rng, invent(edit rng, 1 + n / 2, usable))}\n")
    usable.push(:atom("x{n}"))
  }

  Sample { metrics, ideas, report }
}

fn rewritten(metrics: Str, report: Str) -> Rewritten {
  rewrite.rewrite(catalog.parse(metrics), report)
}

const samples_per_seed = 20

test "a report keeps its values and its comments, and a second run changes nothing" (seed: u64) {
  var rng = random.new(seed)
  for _ in 0..samples_per_seed {
    Sample { metrics, report, .. } = sample(edit rng)
    after = rewritten(metrics, report).text
    expect reference.values(metrics + after) == reference.values(metrics + report)
    expect comments(after) == comments(report)
    expect rewritten(metrics, after).text == after
  }
}

test "a retyped metric becomes one name, whatever is inside it" (seed: u64) {
  var rng = random.new(seed)
  Sample { metrics, ideas, .. } = sample(edit rng)
  sought = catalog.parse(metrics).sought.values()
  for n, idea in ideas {
    if not sought.has("m{n}") { continue }
    after = rewritten(metrics, "show 'x' = g({typed(edit rng, idea)})").text
    has_parentheses = idea is :around(before, _, _) and before.starts_with("(")
    name = if has_parentheses { "( m{n} )" } else { "m{n}" }
    expect lexer.tokenize(after).map(token => token.text).join(" ") == "show 'x' = g ( {name} ) "
  }
}

test "damaged input is rewritten or refused, and never crashes" (
  seed: u64,
  position: u16,
  byte: u8?,
) {
  var rng = random.new(seed)
  Sample { metrics, report, .. } = sample(edit rng)
  var bytes = copy report.bytes
  at = Int(position) % bytes.size
  if byte is some(new) { bytes[at] = new } else { bytes.truncate(at) }
  _ = rewritten(metrics, bytes.utf8_lossy()) catch _ { return }
}
