// No event or note is ever removed, so without a limit one contractor could make a repair's page
// too long to load, for good.
import ./state { State }

pub const max_events = 500

// Every kind of event that this person has made on the repair counts.
pub fn is_reached(db: State, number: Int, by: Str) -> Bool {
  db.history.all().under(number).to_list().count(row => row.1.by == by) >= max_events
}
