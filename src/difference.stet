// The ways that a formula can just miss a metric, and how a note words each of them.
import ./display
import ./pool { Formula, Pool }

// In each pair, the first is the report's and the second is the metric's.
pub type Difference =
  | extra_filter(Formula)
  | missing_filter(Formula)
  | extra_alternative(Formula)  // of an `or`
  | missing_alternative(Formula)
  | filter(Formula, Formula)
  | extra_constant(Formula)
  | missing_constant(Formula)
  | constant(Formula, Formula)
  | window(Text?, Text?)
  | division(Division, Division)

pub table Division | spelling: Str {
  exact            | "/"
  whole            | "div"
  safe             | "safe_divide"
}

pub fn Difference.explain(self, formulas: Pool) -> Text {
  match self {
    :extra_filter(found) => "it has the extra filter {quoted(formulas, found)}"
    :missing_filter(official) => "it lacks the filter {quoted(formulas, official)}"
    :extra_alternative(found) => "it has the extra alternative {quoted(formulas, found)}"
    :missing_alternative(official) => "it lacks the alternative {quoted(formulas, official)}"
    :filter(found, official) => "it filters on {instead(formulas, found, official)}"
    :extra_constant(found) => "it has the extra constant {quoted(formulas, found)}"
    :missing_constant(official) => "it lacks the constant {quoted(formulas, official)}"
    :constant(found, official) => "it has the constant {instead(formulas, found, official)}"
    :window(found, official) => "it covers {period(found)} instead of {period(official)}"
    :division(found, official) =>
      "it divides with `{found.spelling}` instead of `{official.spelling}`"
  }
}

// How much larger the difference makes the report's formula than the metric's.
pub fn Difference.growth(self, formulas: Pool) -> Int {
  match self {
    :extra_filter(found) | :extra_alternative(found) | :extra_constant(found) =>
      formulas.size(found)
    :missing_filter(official) | :missing_alternative(official) | :missing_constant(official) =>
      -formulas.size(official)
    :filter(found, official) | :constant(found, official) =>
      formulas.size(found) - formulas.size(official)
    :window(_, _) => 0
    :division(found, official) => Int(official is :exact) - Int(found is :exact)
  }
}

fn quoted(formulas: Pool, formula: Formula) -> Text { "`{display.text(formulas, formula)}`" }

fn instead(formulas: Pool, found: Formula, official: Formula) -> Text {
  (ours, theirs) = display.contrast(formulas, found, official)
  "`{ours}` instead of `{theirs}`"
}

fn period(window: Text?) -> Text { window.map(text => "`{text}`") else "all time" }
