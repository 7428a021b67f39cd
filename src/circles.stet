// What it takes for no repair to wait for itself, directly or through others of any status.
import graph
import ./state { State }

pub spec fn waits(db: State, number: Int, other: Int) -> Bool {
  db.repairs.row(number) is some(repair) and repair.waits_for.has(other)
}

// None of these could go first, since each waits for one of them. Any circle is a knot.
pub spec fn is_knot(db: State, members: [Int]) -> Bool {
  members.size > 0 and every member in members {
    any other in members { waits(db, member, other) }
  }
}

// Nothing in the group waits for anything outside it.
pub spec fn is_closed(db: State, group: [Int]) -> Bool {
  every member in group {
    every other: Int {
      if waits(db, member, other) { group.has(other) }
    }
  }
}

// `from` is `to`, or waits for it, directly or through others of any status.
pub spec fn leads_to(db: State, from: Int, to: Int) -> Bool {
  every group: List<Int> {
    if group.has(from) and is_closed(db, group) { group.has(to) }
  }
}

// Every change keeps this true, and `State.invariants` checks it.
pub spec fn is_untangled(db: State) -> Bool {
  waits_only_for_listed(db) and every members: List<Int> { not is_knot(db, members) }
}

spec fn waits_only_for_listed(db: State) -> Bool {
  every number: Int {
    every other: Int {
      if waits(db, number, other) { db.repairs.row(other) is not none }
    }
  }
}

pub proof fn new_site_is_untangled() { claim is_untangled(State {}) }

// A trail in which each repair waits for the next never comes back to where it began.
pub proof fn nothing_waits_for_itself(db: State, trail: List<Int>) {
  require is_untangled(db) and trail.size > 0
  require every i in 1..trail.size { waits(db, trail[i - 1], trail[i]) }
  claim not waits(db, trail[trail.size - 1], trail[0])

  prove not is_knot(db, trail)
}

// ## Why a change keeps it true

// Only `number` has new waits, and none of them is for a repair that's `behind` it.
pub spec fn looks_only_ahead(before: State, after: State, number: Int, behind: [Int]) -> Bool {
  behind.has(number)
    and (every other: Int {
      if before.repairs.row(other) is not none { after.repairs.row(other) is not none }
    })
    and every waiter: Int {
      every other: Int {
        if waits(before, waiter, other) {
          not behind.has(other) or behind.has(waiter)
        } else if waits(after, waiter, other) {
          waiter == number and not behind.has(other) and after.repairs.row(other) is not none
        }
      }
    }
}

// A knot would have been one already: either its part that isn't behind, or else all of it.
pub proof fn looking_ahead_is_safe(before: State, after: State, number: Int, behind: [Int]) {
  spec is_safe = is_untangled(before) and looks_only_ahead(before, after, number, behind)
  claim if is_safe { is_untangled(after) }

  if is_safe {
    prove every members: List<Int> { not is_knot(after, members) } by {
      ahead = members.filter(member => not behind.has(member))
      prove not is_knot(before, ahead) and not is_knot(before, members)
    }
  }
}

pub proof fn only_new_waits_tie_knots(before: State, after: State) {
  spec adds_no_wait = every number: Int {
    every other: Int {
      if waits(after, number, other) { waits(before, number, other) }
    }
  }

  claim if adds_no_wait and is_untangled(before) {
    every members: List<Int> { not is_knot(after, members) }
  }

  prove if adds_no_wait {
    every members: List<Int> {
      if is_knot(after, members) { is_knot(before, members) }
    }
  }
}

// ## Checking the saved rows

// Only a new wait can close a circle, so other changes needn't read the whole list.
pub fn is_kept(before: State, after: State) -> Bool {
  adds_no_wait = after.repairs.all_changes(before.repairs, (_, old_row, new_row) => {
    now = new_row else return false
    now.waits_for.all(other => old_row is some(was) and was.waits_for.has(other))
  })

  proof only_new_waits_tie_knots(before, after)
  adds_no_wait or can_be_put_in_order(after)
}

// The library proposes an order for the work, and this checks that every wait agrees with it.
fn can_be_put_in_order(db: State) -> Bool {
  claim if result { is_untangled(db) }

  rows = db.repairs.all().to_list()
  edges = rows.flat_map(((number, repair)) => repair.waits_for.map(other => (number, other)))
  :sorted(order) = graph.dependency_order(rows.map(row => row.0), edges) else return false
  var places = Map<Int, Int>()
  for place, number in order {
    invariant every placed, _ in places { db.repairs.row(placed) is not none }

    if not db.repairs.has(number) { return false }
    places[number] = place
  }

  proof order_rules_out_knots(db, places)
  rows.all(((number, repair)) => repair.waits_for.all(other => is_before(places, other, number)))
}

fn is_before(places: Map<Int, Int>, first: Int, second: Int) -> Bool {
  places.get(first) is some(early) and places.get(second) is some(late) and early < late
}

// Whichever member of a knot came first would have to wait for an earlier one.
proof fn order_rules_out_knots(db: State, places: Map<Int, Int>) {
  spec agrees = every number: Int {
    every other: Int {
      if waits(db, number, other) { is_before(places, other, number) }
    }
  }

  claim if agrees {
    every members: List<Int> { not is_knot(db, members) }
  }

  if agrees {
    prove every members: List<Int> { not is_knot(db, members) } by {
      if members.min_by(member => places.get(member) else 0) is some(first) {
        prove every other in members { not waits(db, first, other) }
      }
    }
  }
}
