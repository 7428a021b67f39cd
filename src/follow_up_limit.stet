// No repair is ever deleted, so without a limit one contractor could make the lists too long to
// load, for good.
import ./state { State }

// This allows five in each room of a 400-room hotel.
pub const max_unsettled_follow_ups = 2_000

// Every follow-up that's counted against this person counts, until it's accepted or withdrawn.
pub fn is_exceeded(db: State, contractor_id: Str) -> Bool {
  db.repairs.count_by(it => it.unsettled, contractor_id) > max_unsettled_follow_ups
}
