// Keeping a repair waiting for the damage that's left in its room by one that it waits for.
import server/backend { Tx }
import ../share/wait_lists { max_waits }
import ./access
import ./state { Repair, State }
import ./waits

// What each repair is to wait for, by number. It's worked out in full before any of it is saved,
// so that a repair has one event however many waits it gains.
type Plan = Map<Int, List<Int>>

// The repairs after `last_listed` are the follow-ups of `caused_by` that have just been recorded.
pub fn add(edit db: State, tx: Tx, caused_by: Int, last_listed: Int) {
  if db.repairs.size() == last_listed { return }
  caller = access.actor(tx)
  waiters = access.open_waiters(db, caller, caused_by).filter(row => row.0 <= last_listed)
  if waiters.is_empty() { return }

  var plan = Map.of(access.all_repairs(db, caller), ((number, it)) => (number, it.waits_for))
  for follow_up in last_listed + 1..=db.repairs.size() {
    room_id = access.repair(db, caller, follow_up).work.room_id
    add_to_plan(edit plan, follow_up, room_id, waiters)
  }

  for (number, repair) in waiters {
    waits_for = waits.checked(db, plan[number], repair.waits_for)
    if waits_for != repair.waits_for { waits.save(edit db, tx, number, repair, waits_for) }
  }
}

fn add_to_plan(edit plan: Plan, follow_up: Int, room_id: Str, waiters: [(Int, Repair)]) {
  takers = waiters.filter_map(((number, it)) => {
    if it.work.room_id == room_id and plan[number].size < max_waits { number } else { none }
  })

  if takers.is_empty() { return }
  ahead = all_ahead(plan, follow_up)
  for number in takers {
    // If the follow-up waits for this repair, a wait for it would close a circle.
    if not ahead.has(number) { plan[number].push(follow_up) }
  }
}

// Returns this repair and all that it waits for, directly or through others of any status.
fn all_ahead(plan: Plan, number: Int) -> Set<Int> {
  var found = Set.of([number]), at = 0
  while at < found.size {
    for other in plan[found.key_at(at)] { found.add(other) }
    at += 1
  }

  found
}
