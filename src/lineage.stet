// What it takes for every follow-up to trace back to its original defect. Each one saves that
// defect's number, so that a whole chain can be found at once. This shows that the number is right.
import ./state { Cause, State }

// `State.invariants` keeps this true.
pub spec fn is_traceable(db: State) -> Bool {
  every number: Int {
    if db.repairs.row(number) is some(repair) { is_in_line(db, number, repair.cause) }
  }
}

pub proof fn new_site_is_traceable() { claim is_traceable(State {}) }

// A cause comes before its follow-up, so no chain can run in a circle.
fn is_in_line(db: State, number: Int, cause: Cause?) -> Bool {
  if not (1 <= number <= db.repairs.size()) { return false }
  Cause { repair, origin, .. } = cause else return true
  (some(culprit), some(defect)) = (db.repairs.get(repair), db.repairs.get(origin)) else return false
  repair < number and origin == (culprit.cause?.origin else repair) and defect.cause is none
}

// Tests the rows that a change has touched, which is enough to keep `is_traceable` true.
pub fn is_kept(before: State, after: State) -> Bool {
  before.repairs.size() <= after.repairs.size()
    and after.repairs.all_changes(
      before.repairs,
      (number, old_row, new_row) => match (old_row, new_row) {
        (_, none) => false
        (some(was), some(now)) => now.cause == was.cause
        (none, some(added)) => is_in_line(after, number, added.cause)
      },
    )
}

// Follows the causes back, one at a time, as far as they go.
pub spec fn end_of_trail(db: State, number: Int) -> Int {
  decreases max(number, 0)

  if db.repairs.row(number)?.cause is some(cause) and 0 < cause.repair < number {
    end_of_trail(db, cause.repair)
  } else {
    number
  }
}

// However long a chain is, it ends at the origin that's saved, and that's an original defect.
pub proof fn trail_ends_at_origin(db: State, number: Int, cause: Cause) {
  require is_traceable(db) and db.repairs.row(number)?.cause == cause
  decreases max(number, 0)
  claim end_of_trail(db, number) == cause.origin
  claim db.repairs.row(cause.origin) is some(defect) and defect.cause is none

  if db.repairs.row(cause.repair)?.cause is some(earlier) {
    trail_ends_at_origin(db, cause.repair, earlier)
  }
}

// What a reply has to say of a repair's descent: nothing for an original defect, and otherwise the
// repair that caused it and the defect where its trail ends.
pub spec fn is_descent_of(db: State, number: Int, cause: Int?, origin: Int?) -> Bool {
  db.repairs.row(number) is some(repair)
    and cause == repair.cause?.repair
    and origin == (if repair.cause is none { none } else { some(end_of_trail(db, number)) })
}

// So a query can send the origin that's saved, and needn't follow the trail.
pub proof fn saved_origins_are_right(db: State) {
  claim if is_traceable(db) {
    every number: Int {
      if db.repairs.row(number) is some(repair) {
        end_of_trail(db, number) == (repair.cause?.origin else number)
      }
    }
  }

  if is_traceable(db) {
    prove every number: Int {
      if db.repairs.row(number) is some(repair) {
        end_of_trail(db, number) == (repair.cause?.origin else number)
      }
    } by {
      if db.repairs.row(number)?.cause is some(cause) { trail_ends_at_origin(db, number, cause) }
    }
  }
}
