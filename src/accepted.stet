// The catalog's `accept` statements, as they apply to one report.
import ./bag { Bag }
import ./catalog { Acceptance, Pattern, Report }
import ./cover { Offer, Part }
import ./normalize { Piece }
import ./pool { Formula }
import ./syntax { Chain }

// Each number is that of the first statement that accepts the formula in this report. The patterns
// are in order of precedence.
pub type Accepted {
  statements: Map<Formula, Size> = Map(),
  negations: Map<Formula, Size> = Map(),
  patterns: List<(Size, Pattern)> = [],
}

pub fn Accepted.new(acceptances: [Acceptance], report: Report) -> Accepted {
  // Nothing is taken from a statement that's for other reports.
  claim every formula, number in result.statements {
    is_for(acceptances, number, report) and acceptances[number].formula == formula
  }

  claim every formula, number in result.negations {
    is_for(acceptances, number, report) and acceptances[number].negation == formula
  }

  claim every each in result.patterns {
    is_for(acceptances, each.0, report) and acceptances[each.0].patterns.has(each.1)
  }

  var accepted = Accepted {}
  for number, acceptance in acceptances {
    if not covers(acceptance, report.titles) or accepted.statements.has(acceptance.formula) {
      continue
    }

    accepted.statements[acceptance.formula] = number
    accepted.negations[acceptance.negation] = number
    for pattern in acceptance.patterns { accepted.patterns.push((number, pattern)) }
  }

  accepted.patterns.sort_by(
    ((number, pattern)) => (-report.formulas.size(acceptances[number].formula), pattern.is_negated)
  )
  accepted
}

spec fn is_for(acceptances: [Acceptance], number: Int, report: Report) -> Bool {
  acceptance = acceptances.get(number) else return false
  acceptance.titles.size == 0 or any title in acceptance.titles { report.titles.has(title) }
}

fn covers(acceptance: Acceptance, titles: [Text]) -> Bool {
  acceptance.titles.is_empty() or titles.any(title => acceptance.titles.has(title))
}

pub fn Accepted.is_empty(self) -> Bool { @statements.is_empty() }

// Returns the number of the statement that accepts all of the piece, if there's one. As with a
// copy, a product's factors count with either sign.
pub fn Accepted.statement_for(self, piece: Piece) -> Size? {
  if @statements.get(piece.formula) is some(number) { return number }
  if piece.form is :chain(:product, _) { @negations.get(piece.formula) } else { none }
}

// Some of a chain's terms that make up an accepted formula.
pub data Place { statement: Size, positions: List<Size>, terms: Bag }

// Returns the places among the offers, the largest first. Those of different formulas may share
// terms, but only where no others will do.
pub fn Accepted.places(self, chain: Chain, offers: [Offer]) -> List<Place> {
  var places = List<Place>(), taken = Set<Size>()
  for (statement, pattern) in @patterns {
    if pattern.chain != chain or cover.find(chain, pattern.part, offers) is none { continue }

    // Groups go first, so that a place doesn't move to other terms once its copies have names.
    var rest = offers.sorted_by(offer => (taken.has(offer.position), -offer.part.terms.size()))
    while cover.find(chain, pattern.part, rest, keeps_order: true) is some(positions) {
      // A whole sum isn't a copy of its negation, so it isn't accepted as one.
      if chain is :sum and positions.size == offers.size { break }

      rest.retain(offer => not positions.has(offer.position))
      taken.extend(positions)
      places.push(Place { statement, positions, terms: pattern.part.terms })
    }
  }

  places
}

// Leaves out each place that lies within an earlier one.
pub fn outermost(places: [Place]) -> List<Place> {
  var kept = List<Place>()
  for place in places {
    if not kept.any(outer => outer.holds(place.positions, place.terms)) { kept.push(place) }
  }

  kept
}

// Whether the terms at these positions lie within the place. Where terms repeat, some of them may
// be spare ones that are equal to its own.
fn Place.holds(self, positions: [Size], terms: Bag) -> Bool {
  @terms.has_all(terms) and @overlaps(positions)
}

fn Place.overlaps(self, positions: [Size]) -> Bool {
  positions.any(position => @positions.has(position))
}

pub fn Place.lies_within(self, positions: [Size]) -> Bool {
  @positions.all(position => positions.has(position))
}

// Whether a copy at these positions has some of the place's terms and others too.
pub fn Place.is_split_by(self, positions: [Size]) -> Bool {
  @overlaps(positions) and not positions.all(position => @positions.has(position))
}

// Finds a near miss that no place holds: offers that add up to `wanted` once they're `corrected`.
pub fn find_unaccepted(
  places: [Place],
  chain: Chain,
  wanted: Part,
  offers: [Offer],
  corrected: fn([Offer]) -> List<Offer>,
) -> List<Size>? {
  // No correction changes a sign, and making one is slow in a long chain.
  if wanted.is_negative and not offers.any(offer => offer.part.is_negative) { return none }

  supplied = corrected(offers)
  var pending: List<List<Size>> = [[]]  // the positions that each try has to include
  while pending.pop() is some(required) {
    positions = cover.find(chain, wanted, supplied, required: required) else continue
    needed = if chain.is_filter() {
      cover.without_redundant(supplied, positions)
    } else {
      positions
    }

    terms = terms_at(chain, offers, needed)
    place = places.first_where(each => each.holds(needed, terms)) else return positions

    // The required terms reach outside, but turned out not to be needed.
    if not place.terms.has_all(terms_at(chain, offers, required)) { continue }

    // Any other has the same terms somewhere else, or has a term that this place doesn't.
    inside =
      Set.of(places.filter(each => each.terms.has_all(terms)).flat_map(each => each.positions))
    elsewhere = offers.filter(offer => not inside.has(offer.position))
    if find_unaccepted(places, chain, wanted, elsewhere, corrected) is some(other) { return other }

    var seen = Set<Part>()
    for n, offer in offers {
      if place.positions.has(offer.position) or not supplied[n].is_part_of(wanted) { continue }
      if seen.has(offer.part) { continue }
      seen.add(offer.part)

      // A spare term only reaches outside together with the place's own.
      alike = offers.filter(own => own.part == offer.part and place.positions.has(own.position))
      var more = alike.map(own => own.position) + [offer.position]
      for position in required { more.push_unique(position) }
      if not place.terms.has_all(terms_at(chain, offers, more)) { pending.push(more) }
    }
  }

  none
}

fn terms_at(chain: Chain, offers: [Offer], positions: [Size]) -> Bag {
  chosen = offers.filter(offer => positions.has(offer.position))
  terms = Bag.union(chosen.map(offer => offer.part.terms)) catch pool.TooLarge {} {
    panic("the pool has already counted these terms")
  }

  if chain.is_filter() { terms.distinct() } else { terms }
}
