// The catalog's `accept` statements, as they apply to one report.
import ./catalog { Acceptance }
import ./normalize { Piece }
import ./pool { Formula }

// `statements` has the number of the first one that accepts each formula in this report.
pub type Accepted { statements: Map<Formula, Size> }

pub fn Accepted.new(acceptances: [Acceptance], titles: [Text]) -> Accepted {
  var statements = Map<Formula, Size>()
  for number, acceptance in acceptances {
    if covers(acceptance, titles) and not statements.has(acceptance.formula) {
      statements[acceptance.formula] = number
    }
  }

  Accepted { statements }
}

fn covers(acceptance: Acceptance, titles: [Text]) -> Bool {
  acceptance.titles.is_empty() or titles.any(title => acceptance.titles.has(title))
}

// Returns the number of the statement that accepts all of the piece, if there's one.
pub fn Accepted.statement_for(self, piece: Piece) -> Size? { @statements.get(piece.formula) }
