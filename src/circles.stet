// What it takes for no repair to wait for itself, directly or through others of any status.
import graph
import ./state { State }

pub spec fn waits(db: State, number: Int, other: Int) -> Bool {
  db.repairs.row(number) is some(repair) and repair.waits_for.has(other)
}

// None of these could go first, since each waits for one of them. Any circle is a knot.
spec fn is_knot(db: State, members: [Int]) -> Bool {
  members.size > 0 and every member in members {
    any other in members { waits(db, member, other) }
  }
}

// `State.invariants` keeps this true.
pub spec fn is_untangled(db: State) -> Bool {
  every members: List<Int> { not is_knot(db, members) }
}

pub proof fn new_site_is_untangled() { claim is_untangled(State {}) }

// Only a new wait can close a circle, so other changes needn't read the whole list.
pub fn is_kept(before: State, after: State) -> Bool {
  adds_no_wait = after.repairs.all_changes(before.repairs, (_, old_row, new_row) => {
    now = new_row else return true
    now.waits_for.all(other => old_row is some(was) and was.waits_for.has(other))
  })

  adds_no_wait or can_be_put_in_order(after)
}

// The library proposes an order for the work, and this checks that every wait agrees with it.
fn can_be_put_in_order(db: State) -> Bool {
  claim if result { is_untangled(db) }

  rows = db.repairs.all().to_list()
  edges = rows.flat_map(((number, repair)) => repair.waits_for.map(other => (number, other)))
  :sorted(order) = graph.dependency_order(rows.map(row => row.0), edges) else return false
  var places = Map<Int, Int>()
  for place, number in order { places[number] = place }
  rows.all(((number, repair)) => repair.waits_for.all(other => is_before(places, other, number)))
}

fn is_before(places: Map<Int, Int>, first: Int, second: Int) -> Bool {
  places.get(first) is some(early) and places.get(second) is some(late) and early < late
}

// A trail in which each repair waits for the next never comes back to where it began.
pub proof fn nothing_waits_for_itself(db: State, trail: List<Int>) {
  require is_untangled(db) and trail.size > 0
  require every i in 1..trail.size { waits(db, trail[i - 1], trail[i]) }
  claim not waits(db, trail[trail.size - 1], trail[0])
}
