// Rule 4: everything around a replacement stays exact. The generated test plants copies in text,
// and knows every byte that the report should end up with.
import random { Rng }
import /src/catalog
import /src/rewrite
import /src/testing/reference
import /src/testing/runs { usual }
import /src/testing/samples { Binding, buried, chain_kinds, invent_layers, spelling, tokens }

test "comments between the terms stay" {
  expect usual.run("gross  # in\n  + tips  # extra\n  - refunds  # out\n").text
    == "[net]  # in\n  + tips  # extra\n    # out\n"
}

test "removing a term doesn't join the words on either side of it" {
  expect usual.run("not is_test and x and status='paid'or y").text == "[is_real] and x or y"
}

// A copy's first term is `named`, and its others are `removed`, along with their operators.
type Fate = kept | named | removed

data Planted { token: Text, fate: Fate }

fn all(spelled: [Text], fate: Fate) -> List<Planted> {
  spelled.map(token => Planted { token, fate })
}

// Nothing else in a report has these columns, so there's no other copy and no near miss.
const parts: List<Text> = ["p", "F ( q , 'é#' )", "( r + s * t > 0 )", "COUNT ( WHERE u IS NULL )"]

// The metric's terms in any order, with up to three others among them.
fn scattered(edit rng: Rng, kind: Binding) -> List<Planted> {
  others: List<Text> = ["x", "'y'", "( z )"]
  var terms = parts + others.first_items(rng.below(4)), planted = List<Planted>()
  rng.shuffle(edit terms)
  for i, term in terms {
    is_named = planted.any(earlier => earlier.fate is :named)
    fate: Fate = if not parts.has(term) { :kept } else if is_named { :removed } else { :named }
    if i > 0 {
      operator = spelling(edit rng, samples.operator(kind, false))
      planted.append(all(operator, if fate is :removed { :removed } else { :kept }))
    }

    planted.append(all(spelling(edit rng, term), fate))
  }

  planted
}

fn statement(edit rng: Rng, kind: Binding, number: Int) -> List<Planted> {
  layers = invent_layers(edit rng, rng.below(3), "outer")
  hole = if layers.is_empty() { "?" } else { "( ? )" }
  around =
    spelling(edit rng, "LET v{number} =|SHOW 'é' =") + tokens(edit rng, buried(:atom(hole), layers))

  // Two minus signs would be part of a larger copy.
  if around.join(" ").contains("- - ( ?") { return statement(edit rng, kind, number) }

  inside = scattered(edit rng, kind)
  around.flat_map(token => if token == "?" { inside } else { all([token], :kept) })
}

// `comments` has those from the stretch that's being replaced, which go after it.
type Typist { before: Text = "", after: Text = "", comments: Text = "", previous: Fate = :kept }

fn Typist.add(edit self, gap: Str, planted: Planted) {
  @before.add("{gap}{planted.token}")
  is_inside = planted.fate is :removed or (planted.fate is :named and @previous is :named)
  if is_inside {
    if gap.has('#') { @comments.add(gap) }
  } else {
    @resume("{gap}{if planted.fate is :named { "[m]" } else { planted.token }}")
  }

  @previous = planted.fate
}

// No blank line is added, and two words are never joined.
fn Typist.resume(edit self, text: Str) {
  first = text.get(0) else '\n'
  @after.add(if first is '\r' | '\n' { @comments.trim_end() } else { @comments })
  @comments = ""
  is_after_word = @after.bytes.last() is some(last) and reference.is_in_word(last)
  if is_after_word and reference.is_in_word(first) { @after.add(" ") }
  @after.add(text)
}

test "every byte around a copy stays, and the comments inside it follow the name" (seed: u64) {
  var rng = random.new(seed)
  for kind in chain_kinds {
    official = catalog.parse("metric m = {parts.join(" {samples.operator(kind, false)} ")}")
    var typist = Typist {}, previous = samples.pick(edit rng, ["", "\u{feff}", "# é\r\n"])
    typist.add("", Planted { token: "{previous}title'p + q'", fate: :kept })
    previous = "'"
    for number in 0..3 {
      for planted in statement(edit rng, kind, number) {
        typist.add(samples.gap(edit rng, previous, planted.token), planted)
        previous = planted.token
      }
    }

    ending = samples.pick(edit rng, ["", "\n", "\r\n", " \t", "# end", "\n\n# end\n"])
    typist.resume(ending)
    expect rewrite.rewrite(official, typist.before + ending).text == typist.after
  }
}
