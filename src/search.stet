// Finds the copies and near misses of metrics in a report. It works from the outside in, and
// doesn't look inside what it has found, so where matches nest the largest wins. It does look
// inside an accepted formula, but only for copies. Which matches get a chain's terms is left to
// contest.stet, and the edits are left to naming.stet.
import ./accepted { Accepted }
import ./algebra
import ./catalog { Catalog, Report }
import ./compare { Comparer }
import ./contest { Contest }
import ./cover { Part }
import ./difference { Difference }
import ./edits { Edit }
import ./naming { Name }
import ./normalize { Piece, Term }
import ./pool { Formula, Pool }
import ./syntax { Chain }

// `at` is the byte where the formula starts.
pub data Finding { at: Size, metric: Text, verdict: Verdict }

pub type Verdict = exact(List<Edit>) | near(explanation: Text)

pub fn Finding.is_note(self) -> Bool { @verdict is :near(_) }

pub fn Finding.changes(self) -> List<Edit> {
  if @verdict is :exact(changes) { changes } else { [] }
}

// Whether one of its edits replaces this byte.
pub fn Finding.covers(self, at: Size) -> Bool {
  @verdict is :exact(changes) and changes.any(change => change.span.start <= at < change.span.end)
}

// The catalog's `accept` statement with this number applies to the formula that starts at `at`.
pub data Applied { at: Size, statement: Size }

pub spec fn Finding.names_only_its_metric(self) -> Bool {
  if @verdict is :exact(changes) {
    every change in changes { naming.names_no_other(change, @metric) }
  } else {
    true
  }
}

// Returns both lists in the order of the text.
pub fn find(official: Catalog, report: Report) -> (List<Finding>, List<Applied>) {
  claim every finding in result.0 { finding.names_only_its_metric() }

  acceptances = Accepted.new(official.acceptances, report)
  var search = Search { official, acceptances, formulas: report.formulas }
  for piece in report.pieces { search.visit(piece, :ordinary) }
  (
    search.findings.sorted_by(finding => finding.at),
    search.applied.sorted_by(each => (each.at, each.statement)),
  )
}

type Search {
  official: read Catalog,
  acceptances: Accepted,
  formulas: read Pool,
  findings: List<Finding> = [],
  applied: List<Applied> = [],
}
  claim every finding in @findings { finding.names_only_its_metric() }

// Where a piece stands, which decides the near misses that it can be noted as.
type Setting =
  | alone     // all of a `where` or a `show`, where even one of a metric's terms is a near miss
  | accepted  // all or part of an accepted formula, where nothing is
  | ordinary

// An acceptance reaches everything inside it.
fn Setting.inside(self, inner: Setting) -> Setting {
  if self is :accepted { :accepted } else { inner }
}

fn Search.visit(edit self, piece: Piece, given: Setting) {
  setting: Setting = if given is :accepted or @apply_acceptance(piece) { :accepted } else { given }
  match piece.form {
    // An alias is dealt with where it's defined, but it's only here that it's known to stand alone.
    :reference(_) => if setting is :alone and not @official.sought.has(piece.formula) {
      _ = @note_near_misses(piece, setting)
    }
    // These two belong to the surrounding text, so it's what's inside that's matched or accepted.
    :parentheses(inner) => @visit(inner, given)
    :whole(inner) => @visit(inner, given.inside(:alone))
    :chain(chain, terms) => if not @match_whole(piece, setting)
        and not @match_unsigned(piece, setting) {
      @visit_chain(piece.formula, chain, terms, setting)
    }
    :other(parts) => if not @match_whole(piece, setting) {
      for part in parts { @visit(part, setting.inside(:ordinary)) }
    }
  }
}

// A subtracted product keeps the name or the notes that it gets without its sign, as `a / b` does
// in `x - a / b` for the metric `div(a, b)`.
fn Search.match_unsigned(edit self, piece: Piece, setting: Setting) -> Bool {
  unsigned = piece.unsigned_product(@formulas) else return false
  @match_whole(unsigned, setting)
}

// Returns whether all of the piece is accepted, and if so records where.
fn Search.apply_acceptance(edit self, piece: Piece) -> Bool {
  statement = @acceptances.statement_for(piece) else return false
  if @is_listed(piece) { @applied.push(Applied { at: piece.span.start, statement }) }
  true
}

// Whether an accepted piece gets a line. A product may be accepted with one sign, and be a copy
// with the other.
fn Search.is_listed(self, piece: Piece) -> Bool {
  if @official.sought.has(piece.formula) { return false }
  match piece.form {
    :reference(is_alias) => not is_alias
    :parentheses(_) | :whole(_) => false  // What's inside gets it.
    :chain(_, _) => not @official.negations.has(piece.formula)
    :other(_) => true
  }
}

// Returns whether the piece is a copy of a metric, or else gets a note.
fn Search.match_whole(edit self, piece: Piece, setting: Setting) -> Bool {
  official = @official
  metric = official.sought.get(piece.formula)
    else return setting is not :accepted and @note_near_misses(piece, setting)
  changes = Name { metric }.in_place_of_piece(piece)
  @findings.push(Finding { at: piece.span.start, metric, verdict: :exact(changes) })
  true
}

// Returns whether there was any.
fn Search.note_near_misses(edit self, piece: Piece, setting: Setting) -> Bool {
  official = @official
  if official.negations.has(piece.formula) { return false }  // It's a copy, with a minus sign.

  var comparer = Comparer.new(@formulas), is_near = false
  for formula, metric in official.sought {
    if not @formulas.has_columns_for(piece.formula, formula) { continue }

    difference = comparer.only_difference(piece.formula, formula) else continue
    if not @is_near_miss(piece, formula, setting) { continue }

    @note(piece.span.start, metric, difference)
    is_near = true
  }

  is_near
}

// Whether a piece that has one difference from a metric is to be left with a note.
fn Search.is_near_miss(self, piece: Piece, metric: Formula, setting: Setting) -> Bool {
  // One term lacks nothing where it may just be a building block.
  if @formulas.node(metric) is :chain(_, terms) and terms.has(piece.formula) {
    return setting is :alone
  }

  piece.form is not :reference(_) and not @builds_on(piece, metric)
}

// Whether the piece can be written with the metric's name, as `[metric] and x` or `2 * [metric]`.
fn Search.builds_on(self, piece: Piece, metric: Formula) -> Bool {
  :chain(chain, terms) = piece.form else return false
  wanted = Part.of(@formulas, algebra.own_terms(@formulas, chain, metric))
  terms.any(term => term.adds.has_all(wanted.terms) or @is_alternative(metric, term))
    or [false, true].any(
      is_negative => cover.find(
        chain,
        Part { ..wanted, is_negative },
        contest.offers_of(@formulas, terms),
      ) is not none
    )
}

fn Search.is_alternative(self, metric: Formula, term: Term) -> Bool {
  @formulas.node(term.operand()) is :chain(:any_of, alternatives) and alternatives.has(metric)
}

fn Search.note(edit self, at: Size, metric: Str, difference: Difference) {
  @findings.push(Finding { at, metric, verdict: :near(difference.explain(@formulas)) })
}

// Replaces the copies among a chain's terms, notes its near misses, and looks inside the rest.
fn Search.visit_chain(edit self, whole: Formula, chain: Chain, terms: [Term], setting: Setting) {
  proved require normalize.is_in_order(terms)

  patterns = @official.patterns.filter(
    pattern => pattern.chain == chain and @formulas.has_columns_for(whole, pattern.formula)
  )
  outcome = Contest {
    formulas: @formulas,
    acceptances: @acceptances,
    patterns,
    chain,
    terms,
    is_accepted: setting is :accepted,
  }.settle()

  for found in outcome.copies {
    metric = @official.sought[found.pattern.formula]
    name = Name { metric, is_negated: found.pattern.is_negated }
    changes = name.in_place_of_terms(chain, terms, found.positions)
    @findings.push(Finding {
      at: start_of(terms, found.positions),
      metric,
      verdict: :exact(changes),
    })
  }

  for near in outcome.near_misses {
    difference = near.difference else panic("a near miss has a difference")
    @note(start_of(terms, near.positions), @official.sought[near.pattern.formula], difference)
  }

  for place in outcome.places {
    @applied.push(Applied { at: start_of(terms, place.positions), statement: place.statement })
  }

  in_places = Set.of(outcome.places.flat_map(place => place.positions))
  for position in outcome.unmatched {
    own: Setting = if in_places.has(position) { :accepted } else { :ordinary }
    @visit(terms[position].piece, setting.inside(own))
  }
}

// A line about some of a chain's terms points at the first of them.
fn start_of(terms: [Term], positions: [Size]) -> Size { terms[positions[0]].piece.span.start }
