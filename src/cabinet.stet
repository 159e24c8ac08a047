// Reads what's on record, in the form that the logic works on. No conclusion is ever stored, so
// none can outlast what supported it.
import sql { Row }
import server/db { Tx }
import ./access
import ./logic/theory { Theorem, Theory }

data TheoremRow is Row { number: Int, premises: List<Int>, conclusion_id: Int }

// Returns the theorems that haven't been withdrawn.
pub fn standing_theory(edit tx: Tx) -> Theory {
  rows = tx.all<TheoremRow>("""
    select number, conclusion_id, array_agg(property_id order by property_id) as premises
    from {access.theorems()} join {access.premises()} on theorem_number = number
    where withdrawn_by is null group by number, conclusion_id order by number
    """)

  Theory(rows.map(row => Theorem {
    number: row.number,
    premises: row.premises,
    conclusion: row.conclusion_id,
  }))
}
