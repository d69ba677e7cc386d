// Adds up what each place took in each turn.
import ./cycles { Walk }
import ./ledger { Ledger }

// `turns[t][i]` is what `places[i]` took in the walk's turn t, or none if it has no row. A place
// that never has one isn't listed.
pub data Takings { places: List<Size>, turns: List<List<F64?>> }

pub fn Takings.of(ledger: Ledger, walked: Walk) -> Takings {
  places = Set.of(ledger.rows.map(row => walked.cycle.place_of(row.at))).keys().sorted()

  // A file of outgoings has shares too.
  sign = if ledger.rows.sum(row => i128(row.amount)) < 0 { -1.0 } else { 1.0 }
  turns = walked.turns.map(turn => {
    var amounts: List<F64?> = List.filled(places.size, none)
    for row in ledger.rows[turn.start..turn.end] {
      column = places.find(walked.cycle.place_of(row.at)) else panic("it has a row")
      amounts[column] = (amounts[column] else 0.0) + sign * F64(row.amount)
    }

    amounts
  })

  Takings { places, turns }
}
