// Invents formulas that use all of the language, and types them out in the many ways that
// README.md says make no difference.
import random { Rng }
import ./reference

// From the loosest to the tightest.
pub type Binding = either | both | negation | comparison | sum | product | atom

pub const chain_kinds: List<Binding> = [:sum, :product, :both, :either]

// A formula before anyone has typed it. Each term of a row has its operator.
pub type Idea = atom(Text) | around(Wrapper, Idea) | row(Binding, List<(Text, Idea)>)

// `spellings` has a `|` between its alternatives, and a space between their tokens. The `_` is for
// a formula that binds at least as tightly as `inside`. A word in capitals may be in either case.
pub data Wrapper { binding: Binding, inside: Binding, spellings: Text }

pub fn call(spellings: Str) -> Wrapper { Wrapper { binding: :atom, inside: :either, spellings } }

pub fn comparison(spellings: Str) -> Wrapper {
  Wrapper { binding: :comparison, inside: :sum, spellings }
}

pub const minus = Wrapper { binding: :atom, inside: :atom, spellings: "- _" }

pub const wrappers: List<Wrapper> = [
  minus,
  Wrapper { binding: :negation, inside: :negation, spellings: "NOT _" },
  comparison("_ < c|c > _"),
  comparison("_ > c|c < _"),
  comparison("_ <= c|c >= _"),
  comparison("_ >= c|c <= _"),
  comparison("_ = c|c = _"),
  comparison("_ != c|c != _|_ <> c"),
  comparison("_ IS NULL"),
  Wrapper { binding: :negation, inside: :sum, spellings: "_ IS NOT NULL|NOT _ IS NULL" },
  comparison("_ IN ( 2 , c )|_ IN ( c , 2 , c )"),
  comparison("c IN ( _ , 2 )|c IN ( 2 , _ )"),
  Wrapper { binding: :negation, inside: :sum, spellings: "_ NOT IN ( 2 , c )|NOT _ IN ( c , 2 )" },
  call("SUM ( a WHERE _ )"),
  call("SUM ( _ OVER LAST 30 DAYS )"),
  call("DIV ( _ , c )"),
  call("DIV ( c , _ )"),
  call("SAFE_DIVIDE ( _ , c )"),
]

const time_units: List<Text> = ["MINUTE", "HOUR", "DAY", "WEEK", "MONTH", "QUARTER", "YEAR"]

pub fn pick(edit rng: Rng, choices: [Text]) -> Text { choices[rng.below(choices.size)] }

// Most atoms are one of a few, so that formulas often overlap.
fn invent_atom(edit rng: Rng) -> Text {
  unit = pick(edit rng, time_units)
  count = pick(edit rng, ["1", "3", "30"])
  if rng.chance(0.7) {
    return pick(edit rng, ["a", "b", "c", "2|2.0|02", "3", "SUM ( a )", "SUM ( a WHERE b )"])
  }

  pick(edit rng, [
    "SUM ( a OVER THIS {unit} )",
    "SUM ( a OVER LAST {count} {unit} )|SUM ( a OVER LAST 0{count} {unit}S )",
    "COUNT ( WHERE b OVER LAST {count} {unit}S )",
    pick(edit rng, ["A", "0.3|.30", "0.03", "30|30.", "0|0.0", "TRUE", "FALSE", "NULL"]),
    pick(edit rng, [`'a'|"a"`, "'A'", "'3'", `'#é'`, `'it''s'|"it's"`, `'"'|""""`, "''"]),
  ])
}

// Earlier ideas are often reused.
pub fn invent(edit rng: Rng, depth: Int, earlier: [Idea]) -> Idea {
  if rng.chance(0.25) and rng.choice(earlier) is some(idea) { return idea }
  if depth == 0 { return :atom(invent_atom(edit rng)) }
  if rng.chance(0.35) {
    return :around(wrappers[rng.below(wrappers.size)], invent(edit rng, depth - 1, earlier))
  }

  rows: List<Binding> = [:sum, :sum, :product, :product, :both, :either]
  binding = rows[rng.below(rows.size)]
  var terms = List<(Text, Idea)>()
  for i in 0..2 + rng.below(3) {
    term = invent(edit rng, rng.below(depth), earlier)
    if term is :row(kind, inner) and kind == binding and rng.chance(0.7) {
      terms.extend(inner)
    } else {
      terms.push((operator(binding, i > 0 and rng.chance(0.5)), term))
    }
  }

  :row(binding, terms)
}

pub table operator(row: Binding, is_inverted: Bool) -> Str {
  :sum     | false => "+"
  :sum     | true  => "-"
  :product | false => "*"
  :product | true  => "/"
  :both    | _     => "AND"
  _        | _     => "OR"
}

// Spells the idea with its terms in any order, and with only the parentheses that it needs.
pub fn tokens(edit rng: Rng, idea: Idea, inside: Binding = :either) -> List<Text> {
  (binding, spelled) = match idea {
    :atom(spellings) => (Binding.atom, spelling(edit rng, spellings))
    :around(wrapper, inner) => {
      filling = tokens(edit rng, inner, wrapper.inside)
      around = spelling(edit rng, wrapper.spellings)
      (wrapper.binding, around.flat_map(token => if token == "_" { filling } else { [token] }))
    }
    :row(kind, terms) => (kind, row_tokens(edit rng, kind, terms))
  }

  if Int(binding) < Int(inside) { ["("] + spelled + [")"] } else { spelled }
}

fn row_tokens(edit rng: Rng, row: Binding, terms: [(Text, Idea)]) -> List<Text> {
  var shuffled = copy terms, spelled = List<Text>()
  rng.shuffle(edit shuffled)
  while shuffled[0].0 == "/" { rng.shuffle(edit shuffled) }
  for i, (sign, term) in shuffled {
    if i > 0 or sign == "-" { spelled.append(spelling(edit rng, sign)) }
    spelled.append(tokens(edit rng, term, Binding.all[Int(row) + 1]))
  }

  spelled
}

pub fn spelling(edit rng: Rng, spellings: Str) -> List<Text> {
  chosen = pick(edit rng, spellings.split('|').map(one => "{one}"))
  chosen.words().map(token => {
    has_any_case = token.size > 1 and token[0] is 'A'..='Z'
    if has_any_case and rng.chance(0.7) { token.lower_ascii() } else { "{token}" }
  })
}

// What may come between two tokens.
pub fn gap(edit rng: Rng, before: Str, after: Str) -> Text {
  if rng.chance(0.1) {
    return pick(edit rng, ["\t", "  ", "\n", "\r\n ", " # é{rng.below(1000)}\n", "#'+ a\r\n  #\n "])
  }

  would_join = reference.is_in_word(before[before.size - 1]) and reference.is_in_word(after[0])
  if would_join or rng.chance(0.7) { " " } else { "" }
}

// Types the idea with any spelling, spacing and comments.
pub fn typed(edit rng: Rng, idea: Idea) -> Text {
  spelled = tokens(edit rng, idea)
  var text = ""
  for i, token in spelled {
    if i > 0 { text.add(gap(edit rng, spelled[i - 1], token)) }
    text.add(token)
  }

  text
}

// One step outward from a formula: a wrapper, or a row that also has a column of its own.
pub type Layer = wrapped(Wrapper) | among(Binding, is_inverted: Bool, column: Text)

// The layers' columns start with `prefix`.
pub fn invent_layers(edit rng: Rng, count: Size, prefix: Str) -> List<Layer> {
  List.filled_by(count, n => if rng.chance(0.5) {
    Layer.wrapped(wrappers[rng.below(wrappers.size)])
  } else {
    :among(chain_kinds[rng.below(chain_kinds.size)], rng.chance(0.3), "{prefix}{n}")
  })
}

pub fn buried(take idea: Idea, layers: [Layer]) -> Idea {
  for layer in layers {
    idea = match layer {
      :wrapped(wrapper) => :around(wrapper, idea)
      :among(row, is_inverted, column) =>
        :row(row, [(operator(row, false), :atom(column)), (operator(row, is_inverted), idea)])
    }
  }

  idea
}

test "however an idea is typed, the reference gives it one value" (seed: u64) {
  var rng = random.new(seed)
  idea = invent(edit rng, 3, [])
  expect reference.value(typed(edit rng, idea)) == reference.value(typed(edit rng, idea))
}
