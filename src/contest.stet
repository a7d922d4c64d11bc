// Settles which copies, near misses and accepted formulas get the terms of one chain.
import ./accepted { Accepted, Place }
import ./bag
import ./catalog { Pattern }
import ./compare { Comparer }
import ./cover { Offer, Part }
import ./difference { Difference }
import ./normalize { Term }
import ./pool { Pool }
import ./syntax { Chain }
import ./variant { Variant }

pub data Contest {
  formulas: read Pool,
  acceptances: read Accepted,
  patterns: [Pattern],  // the metrics' patterns that compete, in the catalog's order
  chain: Chain,
  terms: [Term],
  is_accepted: Bool,  // If all of the chain is accepted, only copies compete.
}

// Some of a chain's terms that match a pattern, or would but for one difference.
pub data Selection { pattern: Pattern, positions: List<Size>, size: i128, difference: Difference? }

// The lowest goes first. Of those that tie, it's the first in the catalog.
fn Selection.precedence(self) -> (i128, Bool, Bool) {
  (-@size, @difference is not none, @pattern.is_negated)
}

pub data Outcome {
  copies: List<Selection>,
  near_misses: List<Selection>,
  places: List<Place>,    // where an acceptance applies, unless that's within a near miss
  unmatched: List<Size>,  // the positions of the terms that no copy or near miss has
}

// Once the names are in, a near miss may take other terms and let go of a copy, and so may an
// accepted formula. So there are more rounds until one has no copies, and a second run finds none.
pub fn Contest.settle(self) -> Outcome {
  var offers = offers_of(@formulas, @terms), copies = List<Selection>()
  loop {
    places: List<Place> = if @is_accepted { [] } else { @acceptances.places(@chain, offers) }
    had_place = not places.is_empty()
    (choice, applying) = @choose(offers, places)
    for found in choice.copies { @put_in(found, edit offers, edit copies) }
    if not choice.copies.is_empty() and (choice.had_near_miss or had_place) { continue }

    named = Set.of(copies.map(found => found.positions[0]))
    return Outcome {
      copies,
      places: applying.filter(
        place => not choice.near_misses.any(near => place.lies_within(near.positions))
      ),
      unmatched: choice.free
        .map(offer => offer.position)
        .filter(position => not named.has(position)),
      near_misses: choice.near_misses,
    }
  }
}

pub fn offers_of(formulas: Pool, terms: [Term]) -> List<Offer> {
  List.filled_by(terms.size, position => Offer {
    position,
    part: Part.of(formulas, terms[position].adds),
    may_drop_sign: follows_minus(terms, position),
  })
}

// Whether this is the first factor of a subtracted product.
fn follows_minus(terms: [Term], position: Size) -> Bool {
  position == 0 and terms[0].piece.minus is not none
}

// Makes one offer of a copy's terms, as its name would be. It takes over any earlier copy in it.
fn Contest.put_in(self, found: Selection, edit offers: List<Offer>, edit copies: List<Selection>) {
  offers.retain(offer => not found.positions[1..].has(offer.position))
  edit first = offers.first_where(offer => offer.position == found.positions[0])
    else panic("a selection is made of offers")
  first.part = found.pattern.part

  // Only a negated name leaves the sum's `-` in place.
  first.may_drop_sign = found.pattern.is_negated and follows_minus(@terms, first.position)

  inner = copies.filter(earlier => found.positions.has(earlier.positions[0]))
  copies.retain(earlier => not found.positions.has(earlier.positions[0]))
  positions = found.positions + inner.flat_map(earlier => copy earlier.positions[1..])
  copies.push(Selection { ..found, positions: positions.sorted() })
}

// Plays a round, and also returns the places that apply. One doesn't if a copy splits it. Its near
// misses then hold their terms after all, so the round is played again without it.
fn Contest.choose(self, offers: [Offer], take places: List<Place>) -> (Choice, List<Place>) {
  copied = @patterns
    .filter_map(pattern => @select_copy(pattern, offers.size, offers))
    .sorted_by(exact => exact.precedence())
    .map(exact => exact.pattern)

  loop {
    outermost = accepted.outermost(places)
    choice = Round { contest: self, offers, places: outermost, copied }.play()
    intact =
      places.filter(place => not choice.copies.any(found => place.is_split_by(found.positions)))
    if intact.size == places.size { return (choice, outermost) }
    places = intact
  }
}

fn Contest.select_copy(self, pattern: Pattern, offer_count: Size, free: [Offer]) -> Selection? {
  positions = try cover.find(@chain, pattern.part, free)
  @selection(pattern, offer_count, free, positions, difference: none)
}

// Measures the terms at these positions, as they're written.
fn Contest.selection(
  self,
  pattern: Pattern,
  offer_count: Size,
  free: [Offer],
  take positions: List<Size>,
  difference: Difference?,
) -> Selection? {
  // `x - a + b` is `x - [m]`, but `b - a` by itself is a formula of its own, and not `-[m]`. A
  // whole sum that does match has been dealt with already.
  if @chain is :sum and positions.size == offer_count { return none }

  var selected = List<bag.Entry>()
  for position in positions {
    // The offers are in the chain's order.
    at = free.partition_point(offer => offer.position < position)
    selected.extend(free[at].part.terms.entries)
  }

  if @chain.is_filter() { selected = Set.of(selected).keys() }

  // An extra constant doesn't help a near miss to take a term from a copy.
  if difference is some(:extra_constant(_)) { selected = pattern.part.terms.entries }

  size = selected.sum(entry => i128(@formulas.size(entry.formula)) * entry.count)
  Selection { pattern, positions, size, difference }
}

// What one round is given.
data Round {
  contest: read Contest,
  offers: [Offer],    // the terms, with one offer for each copy from an earlier round
  places: [Place],    // A near miss within one of these doesn't compete.
  copied: [Pattern],  // those that have a copy among the offers, in order of precedence
}

// What a round has decided so far.
data Choice {
  free: List<Offer>,
  held: List<List<Offer>> = [],  // the terms that each near miss has taken
  copies: List<Selection> = [],
  near_misses: List<Selection> = [],
  had_near_miss: Bool = false,  // even one that lost its terms to a copy
}

// Takes the largest selection until there's none.
fn Round.play(self) -> Choice {
  var choice = Choice { free: copy @offers }
  var selections = @contest.patterns.filter_map(pattern => @select(pattern, edit choice))
  while selections.min_by(selection => selection.precedence()) is some(best) {
    if best.difference is none {
      choice.copies.push(best)
    } else {
      choice.held.push(choice.free.filter(offer => best.positions.has(offer.position)))
      choice.near_misses.append(
        selections.filter(
          rival => rival.difference is not none and rival.positions == best.positions
        )
      )
    }

    choice.free.retain(offer => not best.positions.has(offer.position))
    selections = selections.filter_map(earlier => @select(earlier.pattern, edit choice))
  }

  choice
}

// Looks for an exact copy among the free terms, and then for each likely variant. It changes
// nothing in the choice but `had_near_miss`.
fn Round.select(self, pattern: Pattern, edit choice: Choice) -> Selection? {
  free = choice.free
  if @contest.select_copy(pattern, @offers.size, free) is some(exact) { return exact }
  if @contest.is_accepted { return none }

  var comparer = Comparer.new(@contest.formulas)
  for wanted in variant.likely(edit comparer, @contest.formulas, pattern, free) {
    positions = wanted.find(
      pattern,
      free,
      usable => @find_near_miss(edit comparer, pattern, wanted, usable, choice),
    ) else continue
    near =
      @contest.selection(pattern, @offers.size, free, positions, wanted.difference) else continue
    choice.had_near_miss = true
    if not @would_split_a_copy(choice, near.positions) { return near }
  }

  none
}

// Returns the positions of some usable offers that make up the variant, and aren't accepted.
fn Round.find_near_miss(
  self,
  edit comparer: Comparer,
  pattern: Pattern,
  wanted: Variant,
  usable: [Offer],
  choice: Choice,
) -> List<Size>? {
  positions = try accepted.find_unaccepted(
    @places,
    @contest.chain,
    wanted.sought(pattern),
    usable,
    written => wanted.corrected(edit comparer, pattern, written),
  )
  if not @contest.chain.is_filter() { return positions }

  @trimmed(choice, wanted.corrected(edit comparer, pattern, usable), positions)
}

// A near miss lets go of the conditions that it can do without, where keeping them could hide an
// accepted formula or hold a copy.
fn Round.trimmed(self, choice: Choice, corrected: [Offer], positions: [Size]) -> List<Size> {
  needed = cover.without_redundant(corrected, positions)
  if needed.size == positions.size or not @contest.acceptances.is_empty() { return needed }

  // If the condition is just written twice, the near miss does have all of a copy that uses it.
  has_repeat = cover.without_redundant(choice.free, positions).size < positions.size
  if not has_repeat and @would_split_a_copy(choice, needed) { needed } else { copy positions }
}

// Whether a copy needs both some of the terms at a near miss's positions and some others. Where
// terms repeat, that leaves out the copies that can do with just one or the other.
fn Round.would_split_a_copy(self, choice: Choice, near: [Size]) -> Bool {
  held = choice.held + [choice.free.filter(offer => near.has(offer.position))]
  var others = choice.free.filter(offer => not near.has(offer.position))
  for pattern in @copied {
    // A copy among the others gets its name, so later patterns can't have its terms. One that's
    // held doesn't.
    others = cover.left_over(pattern.chain, pattern.part, others)
    var loose = held.flat_map(offers => cover.left_over(pattern.chain, pattern.part, offers))
    loose.extend(others)
    if cover.find(pattern.chain, pattern.part, loose) is not none { return true }
  }

  false
}
