import random
import ./catalog
import ./testing/samples

fn explained(found: Str, official: Str) -> Text? {
  report = catalog.parse("").read_report("show 'found' = {found} show 'official' = {official}")
  var comparer = Comparer.new(report.formulas)
  difference = try comparer.only_difference(report.pieces[0].formula, report.pieces[1].formula)
  difference.explain(report.formulas)
}

test "one filter" {
  expect explained("sum(a where q and p)", "sum(a where p)") == "it has the extra filter `q`"
  expect explained("sum(a)", "sum(a where not p)") == "it lacks the filter `not p`"
  expect explained("sum(a where p and n > 5)", "sum(a where n >= 5 and p)")
    == "it filters on `n > 5` instead of `n >= 5`"
}

test "one constant" {
  expect explained("0.25 * a + b", "b + a * 0.30") == "it has the constant `0.25` instead of `0.3`"
  expect explained("a / b", "100 * a / b") == "it lacks the constant `100`"
  expect explained("a / 100", "a / 1000") == "it has the constant `100` instead of `1000`"
  expect explained("a - 5", "a + 5") == "it has the constant `-5` instead of `5`"
  expect explained("a * 0.7", "a * (1 - 0.3)") == "it has the constant `0.7` instead of `1 + -0.3`"
  expect explained("if(r = 'EU', a, 0)", "if('US' = r, a, 0)")
    == "it has the constant `'EU'` instead of `'US'`"
}

test "one time window or kind of division" {
  expect explained("f(over last 7 days)", "f()") == "it covers `last 7 days` instead of all time"
  expect explained("div(a * 2, b)", "2 * a / b") == "it divides with `div` instead of `/`"
  expect explained("safe_divide(a, b)", "div(a, b)")
    == "it divides with `safe_divide` instead of `div`"
}

test "another kind of division among more factors" {
  expect explained("100 * div(a, b)", "100 * a / b") == "it divides with `div` instead of `/`"
  expect explained("a / b / c", each("div(a / b, c)", "div(a / c, b)", "div(a, b) / c"))
    == "it divides with `/` instead of `div`"
  expect explained("100 * div(a, b)", each("10 * a / b", "100 * b / a", "100 * a")) is none
}

test "the same difference in several places is one difference" {
  expect explained("sum(a where p) / count(where p)", "sum(a) / count()")
    == "it has the extra filter `p`"
}

test "anything more, or anything else, isn't near" {
  expect explained("sum(a where p and q)", "sum(a)") is none
  expect explained("sum(a where p) / count(where q)", "sum(a) / count()") is none
  expect explained("sum(a where p over this day)", "sum(a)") is none
  expect explained("2 * sum(a where p)", "3 * sum(a)") is none
  expect explained("sum(a)", each("sum(b)", "avg(a)", "sum(1)", "sum(a)")) is none
  expect explained("100 * a", "-a") is none
  expect explained("div(b, a)", "a / b") is none
}

test "a formula that's one difference from another has the columns that it needs" (seed: u64) {
  var rng = random.new(seed), ideas = List<samples.Idea>(), source = ""
  for _ in 0..60 {
    ideas.push(samples.invent(edit rng, rng.below(3), ideas))
    source.add("show 'x' = {samples.typed(edit rng, ideas[ideas.size - 1])}\n")
  }

  report = catalog.parse("").read_report(source)
  var comparer = Comparer.new(report.formulas)
  for found in report.pieces {
    for official in report.pieces {
      if comparer.only_difference(found.formula, official.formula) is none { continue }
      expect report.formulas.has_columns_for(found.formula, official.formula)
    }
  }
}

test "a note on a long filter leaves out what the two share" {
  countries = List.filled_by(40, n => "'C{n}'").join(", ")
  expect explained("sum(a where c in ({countries}))", "sum(a where c in ({countries}, 'NZ'))")
    == "it filters on `c in (…)` instead of `c in ('NZ', …)`"
}

test "a note shows what differs, wherever that is in a long formula" {
  (shape, separator) = each(
    ("c in (_)", ", "),
    ("_", " or "),
    ("_ > 0", " + "),
    ("_ > 0", " * "),
    ("_ > 0", " / "),
    ("g(_) is null", ", "),
  )
  use = each("_", "count(where _)").replace("_", shape)
  items = List.filled_by(100, n => "f({n})")
  at = each(0, 50, 99)
  [found, official] = ["777", "888"].map(number => {
    var changed = copy items
    changed[at] = "f({number})"
    use.replace("_", changed.join(separator))
  }) else panic("two formulas")

  expect explained(found, official) is some(note) and note.contains("777") and note.contains("888")
}

test "a note shows what differs, even if it comes after a long part" {
  long = each(List.filled_by(100, n => "c{n}").join(" + "), "'{"x".repeat(300)}'")
  (found, official) = each(
    ("< z", "<= z"),
    ("= z", "!= z"),
    ("is null", "in (z)"),
    ("over this day", "over this week"),
  )
  note = explained("count(where g(f({long}) {found}))", "count(where g(f({long}) {official}))")
  [ours, theirs] =
    [found, official].map(ending => ending.trim_suffix(" z")) else panic("two endings")
  expect note is some(text) and text.contains(ours) and text.contains(theirs)
}
