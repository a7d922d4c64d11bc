// The official metrics, and reports as they read in the light of them.
import ./algebra
import ./cover { Part }
import ./divisions
import ./lexer { Mistake, Span }
import ./normalize { Piece, Scope }
import ./pool { Formula, Pool }
import ./syntax { Chain }

// The terms of a metric's or an acceptance's formula, or of its negation, as they would appear
// among others in a longer chain.
pub data Pattern { formula: Formula, is_negated: Bool, chain: Chain, part: Part }

// An `accept` statement, which starts at the byte `at`. With no titles, it covers every report.
pub data Acceptance {
  at: Size,
  reason: Text,
  titles: List<Text>,
  formula: Formula,
  negation: Formula,
  patterns: List<Pattern>,
}

// `sought` names the formulas whose copies are looked for, in the catalog's order. `negations` has
// the products that are one of those with the other sign, and so can be written `-[name]`.
pub type Catalog {
  scope: Scope,
  pub readonly sought: Map<Formula, Text>,
  pub readonly negations: Set<Formula>,
  pub readonly patterns: List<Pattern>,
  pub readonly acceptances: List<Acceptance>,
}

// `pieces` has the whole formula of each `let` and `show`. `formulas` has the catalog's as well.
pub data Report {
  formulas: Pool,
  titles: List<Text>,
  pieces: List<Piece>,
  commented_gaps: List<Span>,
}

pub fn parse(source: Str) -> Catalog {
  var scope = Scope.new(), sought = Map<Formula, Text>(), accepts = List<(syntax.Accept, Formula)>()
  for statement in syntax.parse(lexer.tokenize(source)) {
    match statement {
      :title(_) => {}
      :alias(definition) => _ = scope.define_alias(definition)
      :metric(definition) => {
        formula = scope.define_metric(definition)
        if is_distinctive(scope.formulas, formula) and not sought.has(formula) {
          sought[formula] = definition.name.text
        }
      }
      :accept(written) => accepts.push((written, scope.normalize(written.value).formula))
      :show(definition) => fail Mistake {
        at: definition.name.span.start,
        message: "`show` belongs in a report",
      }
    }
  }

  var negations = Set<Formula>(), patterns = List<Pattern>()
  for formula, _ in sought {
    {
      patterns.append(patterns_of(edit scope.formulas, formula))
      negation = algebra.negate(edit scope.formulas, formula)
      if scope.formulas.node(negation) is :chain(:product, _) { negations.add(negation) }
    } catch pool.TooLarge {} {
      panic("a negation is no larger than its formula")
    }
  }

  acceptances = accepts.map(((written, formula)) => {
    if sought.get(formula) is some(metric) {
      fail Mistake {
        at: written.at,
        message: "this is a copy of [{metric}], so it can't be accepted",
      }
    }

    acceptance(edit scope.formulas, written, formula) catch pool.TooLarge {} {
      panic("a negation is no larger than its formula")
    }
  })

  Catalog { scope, sought, negations, patterns, acceptances }
}

fn acceptance(edit formulas: Pool, written: syntax.Accept, formula: Formula) -> Acceptance {
  negation = algebra.negate(edit formulas, formula)
  patterns = patterns_of(edit formulas, formula)
  Acceptance {
    at: written.at,
    reason: written.reason,
    titles: written.titles,
    formula,
    negation,
    patterns,
  }
}

fn patterns_of(edit formulas: Pool, formula: Formula) -> List<Pattern> {
  // `div(a, b)` is just one factor, but its near miss `a / b` is several.
  if divisions.is_call(formulas, formula) {
    return [Pattern { formula, is_negated: false, chain: :product, part: Part.single(formula) }]
  }

  :chain(own, _) = formulas.node(formula) else return []
  var patterns = patterns_in(edit formulas, own, formula)

  // `-(a + b)` is a product, but among the terms of a sum it's `- a - b`.
  if own is :product and algebra.terms_of(edit formulas, :sum, formula).only() is none {
    patterns.append(patterns_in(edit formulas, :sum, formula))
  }

  patterns
}

fn patterns_in(edit formulas: Pool, chain: Chain, formula: Formula) -> List<Pattern> {
  terms = algebra.terms_of(edit formulas, chain, formula)
  plain = Pattern { formula, is_negated: false, chain, part: Part.of(formulas, terms) }
  if chain.is_filter() { return [plain] }

  negation = algebra.negate(edit formulas, formula)
  negated_terms = algebra.terms_of(edit formulas, chain, negation)
  [plain, Pattern { ..plain, is_negated: true, part: Part.of(formulas, negated_terms) }]
}

// Not every 0.3 is the store's fee, and a lone column isn't a formula that anybody copied.
fn is_distinctive(formulas: Pool, formula: Formula) -> Bool {
  not formulas.is_constant(formula) and formulas.node(formula) is not :column(_)
}

// This includes the metrics that aren't sought.
pub fn Catalog.has_metric(self, name: Str) -> Bool { @scope.has_metric(name) }

pub fn Catalog.read_report(self, source: Str) -> Report {
  @read_report_into(@scope.formulas, source)
}

// Reads a report into the pool of an earlier one, so that their formulas can be compared.
pub fn Catalog.read_report_into(self, take formulas: Pool, source: Str) -> Report {
  var scope = @scope.for_another_file(formulas)
  tokens = lexer.tokenize(source)
  var titles = List<Text>(), pieces = List<Piece>()
  for statement in syntax.parse(tokens) {
    match statement {
      :title(title) => titles.push(title)
      :alias(definition) => pieces.push(scope.define_alias(definition))
      :show(definition) => pieces.push(scope.show(definition))
      :metric(definition) => fail Mistake {
        at: definition.name.span.start,
        message: "`metric` belongs in the catalog",
      }
      :accept(written) => fail Mistake {
        at: written.at,
        message: "`accept` belongs in the catalog",
      }
    }
  }

  Report {
    formulas: scope.formulas,
    titles,
    pieces,
    commented_gaps: lexer.commented_gaps(source, tokens),
  }
}
