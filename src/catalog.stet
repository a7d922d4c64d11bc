// The official metrics, and reports as they read in the light of them.
import ./lexer { Mistake, Span }
import ./normalize { Piece, Scope }
import ./pool { Formula, Pool }
import ./syntax

pub data Metric { name: Text, formula: Formula }

// `sought` has the metrics whose copies are looked for, in the catalog's order.
pub type Catalog { scope: Scope, pub readonly sought: List<Metric> }

// `pieces` has the whole formula of each `let` and `show`. `formulas` has the catalog's as well.
pub data Report { formulas: Pool, pieces: List<Piece>, commented_gaps: List<Span> }

pub fn parse(source: Str) -> Catalog {
  var scope = Scope.new(), sought = List<Metric>(), seen = Set<Formula>()
  for statement in syntax.parse(lexer.tokenize(source)) {
    match statement {
      :alias(definition) => _ = scope.define_alias(definition)
      :metric(definition) => {
        formula = scope.define_metric(definition)
        if is_distinctive(scope.formulas, formula) and not seen.has(formula) {
          seen.add(formula)
          sought.push(Metric { name: definition.name.text, formula })
        }
      }
      :show(definition) => fail Mistake {
        at: definition.name.span.start,
        message: "`show` belongs in a report",
      }
    }
  }

  Catalog { scope, sought }
}

// Not every 0.3 is the store's fee, and a lone column isn't a formula that anybody copied.
fn is_distinctive(formulas: Pool, formula: Formula) -> Bool {
  not formulas.is_constant(formula) and formulas.node(formula) is not :column(_)
}

pub fn Catalog.read_report(self, source: Str) -> Report {
  @read_report_into(@scope.formulas, source)
}

// Reads a report into the pool of an earlier one, so that their formulas can be compared.
pub fn Catalog.read_report_into(self, take formulas: Pool, source: Str) -> Report {
  var scope = @scope.for_another_file(formulas)
  tokens = lexer.tokenize(source)
  pieces = syntax.parse(tokens).map(statement => match statement {
    :alias(definition) => scope.define_alias(definition)
    :show(definition) => scope.normalize(definition.value)
    :metric(definition) => fail Mistake {
      at: definition.name.span.start,
      message: "`metric` belongs in the catalog",
    }
  })

  Report { formulas: scope.formulas, pieces, commented_gaps: lexer.commented_gaps(source, tokens) }
}
