// Finds the copies and near misses of metrics in a report. It works from the outside in, and
// doesn't look inside what it has found, so where matches nest the largest wins. It does look
// inside an accepted formula, but only for copies.
import ./accepted { Accepted, Place }
import ./algebra
import ./catalog { Catalog, Pattern, Report }
import ./compare { Comparer }
import ./cover { Offer, Part }
import ./difference { Difference }
import ./edits { Edit }
import ./naming { Name }
import ./normalize { Piece, Term }
import ./pool { Formula, Pool }
import ./syntax { Chain }
import ./variant { Variant }

// `at` is the byte where the formula starts.
pub data Finding { at: Size, metric: Text, verdict: Verdict }

pub type Verdict = exact(List<Edit>) | near(explanation: Text)

pub fn Finding.is_note(self) -> Bool { @verdict is :near(_) }

pub fn Finding.changes(self) -> List<Edit> {
  if @verdict is :exact(changes) { changes } else { [] }
}

// Whether one of its edits replaces this byte.
pub fn Finding.covers(self, at: Size) -> Bool {
  @verdict is :exact(changes) and changes.any(change => change.span.start <= at < change.span.end)
}

// The catalog's `accept` statement with this number applies to the formula that starts at `at`.
pub data Applied { at: Size, statement: Size }

pub spec fn Finding.names_only_its_metric(self) -> Bool {
  if @verdict is :exact(changes) {
    every change in changes { naming.names_no_other(change, @metric) }
  } else {
    true
  }
}

// Returns both lists in the order of the text.
pub fn find(official: Catalog, report: Report) -> (List<Finding>, List<Applied>) {
  claim every finding in result.0 { finding.names_only_its_metric() }

  acceptances = Accepted.new(official.acceptances, report)
  var search = Search { official, acceptances, formulas: report.formulas }
  for piece in report.pieces { search.visit(piece, is_in_accepted: false) }
  (
    search.findings.sorted_by(finding => finding.at),
    search.applied.sorted_by(each => (each.at, each.statement)),
  )
}

type Search {
  official: read Catalog,
  acceptances: Accepted,
  formulas: read Pool,
  findings: List<Finding> = [],
  applied: List<Applied> = [],
}
  claim every finding in @findings { finding.names_only_its_metric() }

fn Search.visit(edit self, piece: Piece, is_in_accepted: Bool, stands_alone: Bool = false) {
  is_accepted = is_in_accepted or @apply_acceptance(piece)
  match piece.form {
    // An alias is dealt with where it's defined, but it's only here that it's known to stand alone.
    :reference(_) => if stands_alone
        and not is_accepted
        and not @official.sought.has(piece.formula) {
      _ = @note_near_misses(piece, stands_alone)
    }
    // They belong to the surrounding text.
    :parentheses(inner) => @visit(inner, is_in_accepted, stands_alone)
    :whole(inner) => @visit(inner, is_in_accepted, stands_alone: true)
    :chain(chain, terms) => if not @match_whole(piece, is_accepted, stands_alone)
        and not @match_unsigned(piece, is_accepted) {
      @visit_chain(piece.formula, chain, terms, is_accepted)
    }
    :other(parts) => if not @match_whole(piece, is_accepted, stands_alone) {
      for part in parts { @visit(part, is_accepted) }
    }
  }
}

// A subtracted product keeps the name or the notes that it gets without its sign, as `a / b` does
// in `x - a / b` for the metric `div(a, b)`.
fn Search.match_unsigned(edit self, piece: Piece, is_accepted: Bool) -> Bool {
  unsigned = piece.unsigned_product(@formulas) else return false
  @match_whole(unsigned, is_accepted, stands_alone: false)
}

// Returns whether all of the piece is accepted.
fn Search.apply_acceptance(edit self, piece: Piece) -> Bool {
  statement = @acceptances.statement_for(piece) else return false
  if @is_listed(piece) { @applied.push(Applied { at: piece.span.start, statement }) }
  true
}

// Whether an accepted piece gets a line. A product may be accepted with one sign, and be a copy
// with the other.
fn Search.is_listed(self, piece: Piece) -> Bool {
  if @official.sought.has(piece.formula) { return false }
  match piece.form {
    :reference(is_alias) => not is_alias
    :parentheses(_) | :whole(_) => false  // What's inside gets it.
    :chain(_, _) => not @official.negations.has(piece.formula)
    :other(_) => true
  }
}

// Returns whether the piece is a copy of a metric, or else gets a note.
fn Search.match_whole(edit self, piece: Piece, is_accepted: Bool, stands_alone: Bool) -> Bool {
  official = @official
  metric = official.sought.get(piece.formula)
    else return not is_accepted and @note_near_misses(piece, stands_alone)
  changes = Name { metric }.in_place_of_piece(piece)
  @findings.push(Finding { at: piece.span.start, metric, verdict: :exact(changes) })
  true
}

// Returns whether there was any.
fn Search.note_near_misses(edit self, piece: Piece, stands_alone: Bool) -> Bool {
  official = @official
  if official.negations.has(piece.formula) { return false }  // It's a copy, with a minus sign.

  var comparer = Comparer.new(@formulas), is_near = false
  for formula, metric in official.sought {
    if not @formulas.has_columns_for(piece.formula, formula) { continue }

    difference = comparer.only_difference(piece.formula, formula) else continue
    if not @is_near_miss(piece, formula, stands_alone) { continue }

    @note(piece.span.start, metric, difference)
    is_near = true
  }

  is_near
}

// Whether a piece that has one difference from a metric is to be left with a note.
fn Search.is_near_miss(self, piece: Piece, metric: Formula, stands_alone: Bool) -> Bool {
  // One term lacks nothing where it may just be a building block.
  if @formulas.node(metric) is :chain(_, terms) and terms.has(piece.formula) { return stands_alone }

  piece.form is not :reference(_) and not @builds_on(piece, metric)
}

// Whether the piece can be written with the metric's name, as `[metric] and x` or `2 * [metric]`.
fn Search.builds_on(self, piece: Piece, metric: Formula) -> Bool {
  :chain(chain, terms) = piece.form else return false
  wanted = Part.of(@formulas, algebra.own_terms(@formulas, chain, metric))
  terms.any(term => term.adds.has_all(wanted.terms) or @is_alternative(metric, term))
    or [false, true].any(
      is_negative => cover.find(chain, Part { ..wanted, is_negative }, @offers(terms)) is not none
    )
}

fn Search.is_alternative(self, metric: Formula, term: Term) -> Bool {
  @formulas.node(term.operand()) is :chain(:any_of, alternatives) and alternatives.has(metric)
}

fn Search.offers(self, terms: [Term]) -> List<Offer> {
  List.filled_by(terms.size, position => Offer {
    position,
    part: Part.of(@formulas, terms[position].adds),
    may_drop_sign: follows_minus(terms, position),
  })
}

// Whether this is the first factor of a subtracted product.
fn follows_minus(terms: [Term], position: Size) -> Bool {
  position == 0 and terms[0].piece.minus is not none
}

fn Search.note(edit self, at: Size, metric: Str, difference: Difference) {
  @findings.push(Finding { at, metric, verdict: :near(difference.explain(@formulas)) })
}

// Some of a chain's terms that match a pattern, or would but for one difference.
data Selection { pattern: Pattern, positions: List<Size>, size: i128, difference: Difference? }

// Replaces the copies among a chain's terms, notes its near misses, and looks inside the rest.
fn Search.visit_chain(edit self, whole: Formula, chain: Chain, terms: [Term], is_accepted: Bool) {
  proved require normalize.is_in_order(terms)

  patterns = @likely_patterns(chain, whole)
  var offers = @offers(terms), copies = List<Selection>()
  var round = @choose(chain, patterns, offers, is_accepted)

  // Once the names are in, a near miss may take other terms and let go of a copy, and so may an
  // accepted formula. So the choice is made again until it has no more copies, and a second run
  // finds none.
  while not round.copies.is_empty() {
    for found in round.copies { put_in(found, terms, edit offers, edit copies) }
    if not round.had_near_miss and not round.had_place { break }
    round = @choose(chain, patterns, offers, is_accepted)
  }

  for found in copies {
    at = terms[found.positions[0]].piece.span.start
    metric = @official.sought[found.pattern.formula]
    name = Name { metric, is_negated: found.pattern.is_negated }
    changes = name.in_place_of_terms(chain, terms, found.positions)
    @findings.push(Finding { at, metric, verdict: :exact(changes) })
  }

  for near in round.near_misses {
    if near.difference is some(difference) {
      metric = @official.sought[near.pattern.formula]
      @note(terms[near.positions[0]].piece.span.start, metric, difference)
    }
  }

  for place in round.places {
    if round.near_misses.any(near => place.lies_within(near.positions)) { continue }
    @applied.push(Applied {
      at: terms[place.positions[0]].piece.span.start,
      statement: place.statement,
    })
  }

  named = Set.of(copies.map(found => found.positions[0]))
  in_places = Set.of(round.places.flat_map(place => place.positions))
  for offer in round.free {
    if named.has(offer.position) { continue }
    @visit(terms[offer.position].piece, is_accepted or in_places.has(offer.position))
  }
}

// Makes one offer of a copy's terms, as its name would be. It takes over any earlier copy in it.
fn put_in(found: Selection, terms: [Term], edit offers: List<Offer>, edit copies: List<Selection>) {
  offers.retain(offer => not found.positions[1..].has(offer.position))
  edit first = offers.first_where(offer => offer.position == found.positions[0])
    else panic("a selection is made of offers")
  first.part = found.pattern.part
  first.may_drop_sign = found.pattern.is_negated and follows_minus(terms, first.position)

  inner = copies.filter(earlier => found.positions.has(earlier.positions[0]))
  copies.retain(earlier => not found.positions.has(earlier.positions[0]))
  positions = found.positions + inner.flat_map(earlier => copy earlier.positions[1..])
  copies.push(Selection { ..found, positions: positions.sorted() })
}

data Round {
  term_count: Size,
  is_accepted: Bool,      // all of the chain
  places: List<Place>,    // or some of its terms
  copied: List<Pattern>,  // those that had a copy at the start, in order of precedence
  free: List<Offer>,
  held: List<List<Offer>> = [],  // the terms that each near miss has taken
  copies: List<Selection> = [],
  near_misses: List<Selection> = [],
  had_near_miss: Bool = false,  // even one that lost its terms to a copy
  had_place: Bool = false,      // likewise
}

// An acceptance doesn't apply where a copy splits it. Its near misses then hold their terms after
// all, so the choice is made again without it.
fn Search.choose(
  self,
  chain: Chain,
  patterns: [Pattern],
  offers: [Offer],
  is_accepted: Bool,
) -> Round {
  var places: List<Place> = if is_accepted { [] } else { @acceptances.places(chain, offers) }
  had_place = not places.is_empty()
  loop {
    round = @choose_around(accepted.outermost(places), patterns, offers, is_accepted)
    intact =
      places.filter(place => not round.copies.any(found => place.is_split_by(found.positions)))
    if intact.size == places.size { return Round { ..round, had_place } }
    places = intact
  }
}

// Takes the largest selection until there's none, apart from the near misses within the places.
fn Search.choose_around(
  self,
  take places: List<Place>,
  patterns: [Pattern],
  offers: [Offer],
  is_accepted: Bool,
) -> Round {
  copied = patterns
    .filter_map(pattern => @select_copy(pattern, offers.size, offers))
    .sorted_by(exact => exact.precedence())
    .map(exact => exact.pattern)

  var round = Round { term_count: offers.size, is_accepted, places, copied, free: copy offers }

  var selections = patterns.filter_map(pattern => @select(pattern, edit round))
  while selections.min_by(selection => selection.precedence()) is some(best) {
    if best.difference is none {
      round.copies.push(best)
    } else {
      round.held.push(round.free.filter(offer => best.positions.has(offer.position)))
      round.near_misses.append(
        selections.filter(
          rival => rival.difference is not none and rival.positions == best.positions
        )
      )
    }

    round.free.retain(offer => not best.positions.has(offer.position))
    selections = selections.filter_map(earlier => @select(earlier.pattern, edit round))
  }

  round
}

// Leaves out the patterns that are for another kind of chain, or need a column that it lacks.
fn Search.likely_patterns(self, chain: Chain, whole: Formula) -> List<Pattern> {
  @official.patterns.filter(
    pattern => pattern.chain == chain and @formulas.has_columns_for(whole, pattern.formula)
  )
}

// Whether a copy needs both some of the terms at a near miss's positions and some others. Where
// terms repeat, that leaves out the copies that can do with just one or the other.
fn Round.would_split_a_copy(self, near: [Size]) -> Bool {
  held = @held + [@free.filter(offer => near.has(offer.position))]
  var others = @free.filter(offer => not near.has(offer.position))
  for pattern in @copied {
    // A copy among the others gets its name, so later patterns can't have its terms. One that's
    // held doesn't.
    others = cover.left_over(pattern.chain, pattern.part, others)
    var loose = held.flat_map(offers => cover.left_over(pattern.chain, pattern.part, offers))
    loose.extend(others)
    if cover.find(pattern.chain, pattern.part, loose) is not none { return true }
  }

  false
}

// Looks for an exact copy among the free terms, and then for one with each likely difference.
fn Search.select(self, pattern: Pattern, edit round: Round) -> Selection? {
  free = round.free
  if @select_copy(pattern, round.term_count, free) is some(exact) { return exact }
  if round.is_accepted { return none }

  var comparer = Comparer.new(@formulas)
  for each in variant.likely(edit comparer, @formulas, pattern, free) {
    positions = each.find(
      pattern,
      free,
      offers => @find_near_miss(edit comparer, pattern.chain, each, offers, round),
    ) else continue
    near = @selection(pattern, round.term_count, free, positions, each.difference) else continue
    round.had_near_miss = true
    if not round.would_split_a_copy(near.positions) { return near }
  }

  none
}

// Returns the positions of some offers that make up the variant, and aren't accepted.
fn Search.find_near_miss(
  self,
  edit comparer: Comparer,
  chain: Chain,
  wanted: Variant,
  offers: [Offer],
  round: Round,
) -> List<Size>? {
  positions = try accepted.find_unaccepted(
    round.places,
    chain,
    wanted.part,
    offers,
    written => wanted.corrected(edit comparer, written),
  )
  if not chain.is_filter() { return positions }

  @trimmed(round, wanted.corrected(edit comparer, offers), positions)
}

// A near miss lets go of the conditions that it can do without, where keeping them could hide an
// accepted formula or hold a copy.
fn Search.trimmed(self, round: Round, offers: [Offer], positions: [Size]) -> List<Size> {
  needed = cover.without_redundant(offers, positions)
  if needed.size == positions.size or not @acceptances.is_empty() { return needed }

  // If the condition is just written twice, the near miss does have all of a copy that uses it.
  has_repeat = cover.without_redundant(round.free, positions).size < positions.size
  if not has_repeat and round.would_split_a_copy(needed) { needed } else { copy positions }
}

fn Search.select_copy(self, pattern: Pattern, term_count: Size, free: [Offer]) -> Selection? {
  positions = try cover.find(pattern.chain, pattern.part, free)
  @selection(pattern, term_count, free, positions, none)
}

// Measures the terms at these positions, as they're written.
fn Search.selection(
  self,
  pattern: Pattern,
  term_count: Size,
  free: [Offer],
  take positions: List<Size>,
  difference: Difference?,
) -> Selection? {
  // `x - a + b` is `x - [m]`, but `b - a` by itself is a formula of its own, and not `-[m]`. A
  // whole sum that does match has been dealt with already.
  if pattern.chain is :sum and positions.size == term_count { return none }

  var selected =
    free.filter(offer => positions.has(offer.position)).flat_map(offer => offer.part.terms.entries)
  if pattern.chain.is_filter() { selected = Set.of(selected).keys() }

  // An extra constant doesn't help a near miss to take a term from a copy.
  if difference is some(:extra_constant(_)) { selected = pattern.part.terms.entries }

  size = selected.sum(entry => i128(@formulas.size(entry.formula)) * entry.count)
  Selection { pattern, positions, size, difference }
}

// The lowest goes first. Of those that tie, it's the first in the catalog.
fn Selection.precedence(self) -> (i128, Bool, Bool) {
  (-@size, @difference is not none, @pattern.is_negated)
}
