// What it takes for no repair to wait for itself, directly or through others of any status.
import graph
import ./state { State }

// Whatever says which repairs wait for which. That's the saved list, or a plan for changing it.
pub trait WaitGraph {
  spec waits(self, number: Int, other: Int) -> Bool
}

State is WaitGraph {
  spec fn waits(self, number: Int, other: Int) -> Bool {
    @repairs.row(number) is some(repair) and repair.waits_for.has(other)
  }
}

// None of these could go first, since each waits for one of them. Any circle is a knot.
pub spec fn is_knot(list: any WaitGraph, members: [Int]) -> Bool {
  members.size > 0 and every member in members {
    any other in members { list.waits(member, other) }
  }
}

pub spec fn has_no_knot(list: any WaitGraph) -> Bool {
  every members: List<Int> { not is_knot(list, members) }
}

// Nothing in the group waits for anything outside it.
pub spec fn is_closed(list: any WaitGraph, group: [Int]) -> Bool {
  every member in group {
    every other: Int {
      if list.waits(member, other) { group.has(other) }
    }
  }
}

// `from` is `to`, or waits for it, directly or through others of any status.
pub spec fn leads_to(list: any WaitGraph, from: Int, to: Int) -> Bool {
  every group: List<Int> {
    if group.has(from) and is_closed(list, group) { group.has(to) }
  }
}

// Every change keeps this true, and `State.invariants` checks it.
pub spec fn is_untangled(db: State) -> Bool { waits_only_for_listed(db) and has_no_knot(db) }

spec fn waits_only_for_listed(db: State) -> Bool {
  every number: Int {
    every other: Int {
      if db.waits(number, other) { db.repairs.row(other) is not none }
    }
  }
}

pub proof fn new_site_is_untangled() { claim is_untangled(State {}) }

// A trail in which each repair waits for the next never comes back to where it began.
pub proof fn nothing_waits_for_itself(db: State, trail: List<Int>) {
  require is_untangled(db) and trail.size > 0
  require every i in 1..trail.size { db.waits(trail[i - 1], trail[i]) }
  claim not db.waits(trail[trail.size - 1], trail[0])

  // If it did, it would be a knot.
  prove not is_knot(db, trail)
}

// ## Following waits

// `waits_of` returns just the repairs that `waits` is true of.
pub trait Walkable: WaitGraph { waits_of(self, number: Int) -> List<Int> }

// Returns this repair and all that it waits for, directly or through others of any status. It isn't
// `graph.reachable`, whose claims are no use to a proof if finding the next repairs might panic.
pub fn all_ahead(list: any Walkable, number: Int) -> Set<Int> {
  claim result.has(number) and every waiter: Int {
    every other: Int {
      if result.has(waiter) and list.waits(waiter, other) { result.has(other) }
    }
  }

  claim every other in result { leads_to(list, number, other) }

  var found = Set.of([number]), at = 0
  while at < found.size {
    invariant 0 <= at <= found.size and found.has(number)
    invariant every waiter in found.keys()[..at] {
      every other: Int {
        if list.waits(waiter, other) { found.has(other) }
      }
    }

    invariant every other in found { leads_to(list, number, other) }

    others = list.waits_of(found.key_at(at))
    spec earlier = found.keys()
    for done, other in others {
      invariant earlier.is_prefix_of(found.keys())
      invariant every i in 0..done { found.has(others[i]) }
      invariant every it in found { leads_to(list, number, it) }

      found.add(other)
    }

    at += 1
  }

  found
}

// ## Why a change keeps it true

// The repairs fall into two sides, such that no old wait is for one behind from one ahead, and
// every new wait is for one ahead from one behind.
spec fn looks_only_ahead<G: WaitGraph>(before: G, after: G, is_ahead: fn(Int) -> Bool) -> Bool {
  every number: Int {
    every other: Int {
      if before.waits(number, other) {
        is_ahead(other) or not is_ahead(number)
      } else if after.waits(number, other) {
        is_ahead(other) and not is_ahead(number)
      }
    }
  }
}

// A knot would have been one already: either its part that's ahead, or else all of it.
pub proof fn looking_ahead_is_safe<G: WaitGraph>(before: G, after: G, is_ahead: fn(Int) -> Bool) {
  spec is_safe = has_no_knot(before) and looks_only_ahead(before, after, is_ahead)
  claim if is_safe { has_no_knot(after) }

  if is_safe {
    prove every members: List<Int> { not is_knot(after, members) } by {
      ahead = members.filter(member => is_ahead(member))
      prove not is_knot(before, ahead) and not is_knot(before, members)
    }
  }
}

pub proof fn only_new_waits_tie_knots(before: any WaitGraph, after: any WaitGraph) {
  spec adds_no_wait = every number: Int {
    every other: Int {
      if after.waits(number, other) { before.waits(number, other) }
    }
  }

  claim if adds_no_wait and has_no_knot(before) { has_no_knot(after) }
}

// What one repair leads to, it still leads to once there are more waits.
pub proof fn more_waits_lead_as_far(before: any WaitGraph, after: any WaitGraph) {
  require every number: Int {
    every other: Int {
      if before.waits(number, other) { after.waits(number, other) }
    }
  }

  claim every from: Int {
    every to: Int {
      if leads_to(before, from, to) { leads_to(after, from, to) }
    }
  }
}

// ## Checking the saved rows

// Only a new wait can close a circle, so other changes needn't read the whole list.
pub fn is_kept(before: State, after: State) -> Bool {
  adds_no_wait = after.repairs.all_changes(before.repairs, (_, old_row, new_row) => {
    now = new_row else return false
    now.waits_for.all(other => old_row is some(was) and was.waits_for.has(other))
  })

  proof only_new_waits_tie_knots(before, after)
  adds_no_wait or can_be_put_in_order(after)
}

// The library proposes an order for the work, and this checks that every wait agrees with it.
fn can_be_put_in_order(db: State) -> Bool {
  claim if result { is_untangled(db) }

  rows = db.repairs.all().to_list()
  edges = rows.flat_map(((number, repair)) => repair.waits_for.map(other => (number, other)))
  :sorted(order) = graph.dependency_order(rows.map(row => row.0), edges) else return false
  var places = Map<Int, Int>()
  for place, number in order {
    invariant every placed, _ in places { db.repairs.row(placed) is not none }

    if not db.repairs.has(number) { return false }
    places[number] = place
  }

  proof order_rules_out_knots(db, places)
  rows.all(((number, repair)) => repair.waits_for.all(other => is_before(places, other, number)))
}

fn is_before(places: Map<Int, Int>, first: Int, second: Int) -> Bool {
  places.get(first) is some(early) and places.get(second) is some(late) and early < late
}

// Whichever member of a knot came first would have to wait for an earlier one.
proof fn order_rules_out_knots(db: State, places: Map<Int, Int>) {
  spec agrees = every number: Int {
    every other: Int {
      if db.waits(number, other) { is_before(places, other, number) }
    }
  }

  claim if agrees { has_no_knot(db) }

  if agrees {
    prove every members: List<Int> { not is_knot(db, members) } by {
      if members.min_by(member => places.get(member) else 0) is some(first) {
        prove every other in members { not db.waits(first, other) }
      }
    }
  }
}
