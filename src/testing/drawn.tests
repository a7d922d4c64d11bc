// Draws whole catalogs and reports, in which copies and near misses are common.
import random { Rng }
import /src/catalog
import /src/rewrite { Rewritten }
import ./samples { Binding, Idea, invent, pick, typed }

pub data Sample { metrics: Text, ideas: List<Idea>, report: Text }

pub fn sample(edit rng: Rng) -> Sample {
  var ideas = List<Idea>(), metrics = "", report = ""
  for n in 0..5 {
    ideas.push(invent(edit rng, 1 + n / 3, ideas))
    metrics.add("metric m{n} = {typed(edit rng, ideas[n])}\n")
  }

  var usable = ideas + [:atom("[m0]")]
  for n in 0..4 {
    report.add("let x{n} = {typed(edit rng, invent(edit rng, 1 + n / 2, usable))}\n")
    usable.push(:atom("x{n}"))
  }

  Sample { metrics, ideas, report }
}

pub fn rewritten(metrics: Str, report: Str) -> Rewritten {
  rewrite.rewrite(catalog.parse(metrics), report)
}

pub const samples_per_seed = 20

// A row of terms that are often one constant or filter apart.
pub fn crowded_row(edit rng: Rng, kind: Binding, size: Size, names: [Text]) -> Text {
  alike: List<Text> = [
    "a", "b", "2", "3", "f ( 2 )", "f ( 3 )", "( a > b )", "( a >= b )", "f ( 2 + 3 )",
  ]
  terms = List.filled_by(
    size,
    n => (
      "{samples.operator(kind, n > 0 and rng.chance(0.15))}",
      Idea.atom(pick(edit rng, if names.size > 0 and rng.chance(0.2) { names } else { alike })),
    ),
  )
  typed(edit rng, :row(kind, terms))
}

fn is_catalog(source: Str) -> Bool {
  _ = catalog.parse(source) catch _ { return false }
  true
}

// Accepts those of the formulas that aren't copies. `scope` is empty, or an `in` with its titles.
pub fn acceptances(metrics: Str, formulas: [Text], scope: Str = "") -> Text {
  statements = formulas.map(formula => "accept 'r' {scope} = {formula}\n")
  statements.filter(statement => is_catalog(metrics + statement)).join("")
}
