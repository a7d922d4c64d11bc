// Tests the rules on generated catalogs and reports, against an evaluator that shares only the
// parser with the program.
import random { Rng }
import ./catalog
import ./lexer
import ./rewrite { Rewritten }
import ./syntax { Expr }

// Arithmetic is exact modulo this prime. Every other operation scrambles all of its inputs, so a
// changed filter, window or function changes the value.
const prime = 2_147_483_647

fn scramble(text: Str) -> Int {
  var value = 1
  for byte in text.bytes { value = (value * value + 48_271 * Int(byte)) % prime }
  value
}

fn inverse(value: Int) -> Int {
  var result = 1
  for bit in reverse 0..31 {
    result = result * result % prime
    if (((prime - 2) >> bit) & 1) == 1 { result = result * value % prime }
  }

  result
}

fn evaluate(expr: Expr, names: Map<Text, Int>) -> Int {
  match expr.shape {
    :literal(text) => scramble(text)
    :name(name) => names.get(name) else scramble(name)
    :metric(name) => names["[{name}]"]
    :chain(chain, terms) => {
      var total = evaluate(terms[0].value, names)
      for term in terms[1..] {
        value = evaluate(term.value, names)
        total = match chain {
          :sum => (total + if term.is_inverted { prime - value } else { value }) % prime
          :product => total * (if term.is_inverted { inverse(value) } else { value }) % prime
          :all_of => min(total, value)
          :any_of => max(total, value)
        }
      }

      total
    }
    :operation(operation, operands) => {
      values = operands.map(operand => evaluate(operand, names))
      match operation {
        :parentheses => values[0]
        :minus => (prime - values[0]) % prime
        :greater => scramble("less {values.reversed()}")
        :equal => scramble("equal {values.sorted()}")
        else => scramble("{operation.name} {values}")
      }
    }
    :call(call) => {
      arguments = call.arguments.map(argument => evaluate(argument, names))
      filter = call.filter.map(condition => evaluate(condition, names))
      scramble("{(call.function, arguments, filter, call.window)}")
    }
  }
}

// The value of each statement, in order.
fn values(metrics: Str, report: Str) -> List<Int> {
  var names = Map<Text, Int>()
  for statement in syntax.parse(lexer.tokenize("{metrics}\n{report}")) {
    match statement {
      :metric(metric) => names["[{metric.name.text}]"] = evaluate(metric.value, names)
      :alias(other) | :show(other) => names[other.name.text] = evaluate(other.value, names)
    }
  }

  names.values()
}

// A formula before anyone has typed it. Each term of a row has its operator.
type Idea = atom(Text) | around(Text, Idea, Text) | row(List<(Text, Idea)>)

fn pick(edit rng: Rng, choices: [Text]) -> Text { choices[rng.below(choices.size)] }

// There are few atoms, and earlier ideas are reused, so that formulas often overlap.
fn invent(edit rng: Rng, depth: Int, earlier: [Idea]) -> Idea {
  if rng.chance(0.25) and rng.choice(earlier) is some(idea) { return idea }
  if depth == 0 {
    return :atom(pick(edit rng, [
      "a",
      "b",
      "c",
      "2",
      "3",
      "sum(a)",
      "sum(a where b)",
      "sum(a over this day)",
    ]))
  }

  if rng.chance(0.3) {
    wrapper =
      pick(edit rng, ["-(_)", "sum(a where _)", "div(_, b)", "((_) > c)", "(c < (_))", "(b = (_))"])
    (before, after) = wrapper.cut('_')
    return :around(before, invent(edit rng, depth - 1, earlier), after else "")
  }

  operators =
    pick(edit rng, ["+ -", "+ -", "* /", "* /", "and", "or"]).words().map(word => "{word}")
  var terms = List<(Text, Idea)>()
  for i in 0..2 + rng.below(3) {
    term = invent(edit rng, rng.below(depth), earlier)
    if term is :row(inner) and inner[0].0 == operators[0] {
      terms.extend(inner)
    } else {
      terms.push((if i == 0 { operators[0] } else { pick(edit rng, operators) }, term))
    }
  }

  :row(terms)
}

// Types the idea with its terms in any order, and with any spacing and comments.
fn typed(edit rng: Rng, idea: Idea) -> Text {
  match idea {
    :atom(text) => text
    :around(before, inner, after) => "{before}{typed(edit rng, inner)}{after}"
    :row(terms) => {
      var shuffled = copy terms, text = ""
      rng.shuffle(edit shuffled)
      while shuffled[0].0 == "/" { rng.shuffle(edit shuffled) }
      for i, (operator, term) in shuffled {
        gap = pick(edit rng, [" ", " ", "\t", "\r\n ", " # é{rng.below(1000)}\n"])
        if i > 0 { text.add("{gap}{operator} ") } else if operator == "-" { text.add("-") }
        inner = typed(edit rng, term)
        text.add(if term is :row(_) { "({inner})" } else { inner })
      }

      text
    }
  }
}

data Sample { metrics: Text, ideas: List<Idea>, report: Text }

fn sample(edit rng: Rng) -> Sample {
  var ideas = List<Idea>(), metrics = "", report = ""
  for n in 0..5 {
    ideas.push(invent(edit rng, 1 + n / 3, ideas))
    metrics.add("metric m{n} = {typed(edit rng, ideas[n])}\n")
  }

  var usable = ideas + [:atom("[m0]")]
  for n in 0..4 {
    report.add("let x{n} = {typed(edit rng, invent(edit rng, 1 + n / 2, usable))}\n")
    usable.push(:atom("x{n}"))
  }

  Sample { metrics, ideas, report }
}

fn rewritten(metrics: Str, report: Str) -> Rewritten {
  rewrite.rewrite(catalog.parse(metrics), report)
}

fn comments(text: Str) -> List<Text> {
  text.lines().filter_map(line => line.cut('#').1.map(rest => "{rest}"))
}

const samples_per_seed = 20

test "a report keeps its values and its comments, and a second run changes nothing" (seed: u64) {
  var rng = random.new(seed)
  for _ in 0..samples_per_seed {
    Sample { metrics, report, .. } = sample(edit rng)
    after = rewritten(metrics, report).text
    expect values(metrics, after) == values(metrics, report)
    expect comments(after) == comments(report)
    expect rewritten(metrics, after).text == after
  }
}

test "a retyped metric becomes one name, whatever is inside it" (seed: u64) {
  var rng = random.new(seed)
  Sample { metrics, ideas, .. } = sample(edit rng)
  sought = catalog.parse(metrics).sought.values()
  for n, idea in ideas {
    if not sought.has("m{n}") { continue }
    after = rewritten(metrics, "show 'x' = g({typed(edit rng, idea)})").text
    has_parentheses = idea is :around(before, _, _) and before.starts_with("(")
    name = if has_parentheses { "( m{n} )" } else { "m{n}" }
    expect lexer.tokenize(after).map(token => token.text).join(" ") == "show 'x' = g ( {name} ) "
  }
}

test "damaged input is rewritten or refused, and never crashes" (
  seed: u64,
  position: u16,
  byte: u8?,
) {
  var rng = random.new(seed)
  Sample { metrics, report, .. } = sample(edit rng)
  var bytes = copy report.bytes
  at = Int(position) % bytes.size
  if byte is some(new) { bytes[at] = new } else { bytes.truncate(at) }
  _ = rewritten(metrics, bytes.utf8_lossy()) catch _ { return }
}
