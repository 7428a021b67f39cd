// Keeping a repair waiting for the damage that's left in its room by one that it waits for.
import server/backend { Tx }
import ./access { Caller }
import ./circles { WaitGraph }
import ./damage { Batch }
import ./follow_up_promises
import ./rules
import ./state { Repair, State }
import ./wait_plan { Plan }
import ./waits

pub fn add(edit db: State, tx: Tx, batch: Batch) {
  claim if succeeds {
    changes_only_waits(old db, db, tx) and only_adds_waits(old db, db, batch)
  }

  claim identical(db.notes, (old db).notes)
  claim if succeeds and circles.is_untangled(old db) { circles.is_untangled(db) }
  claim if succeeds { follow_up_promises.leaves_nobody_out(old db, db, batch) }

  caller = access.actor(tx)
  waiters = waiters_on(db, caller, batch)
  if waiters.is_empty() { return }

  plan = plan_for(db, caller, batch, waiters)
  save(edit db, tx, plan, waiters)
  proof saving_plan_is_right(old db, db, tx, batch, plan, waiters)
}

fn waiters_on(db: State, caller: Caller, batch: Batch) -> List<(Int, Repair)> {
  claim are_waiters(db, batch, result)
  claim every i in 0..result.size {
    every j in 0..i { result[j].0 < result[i].0 }
  }

  access.open_waiters(db, caller, batch.caused_by).filter(row => row.0 <= batch.last_listed)
}

fn plan_for(db: State, caller: Caller, batch: Batch, waiters: [(Int, Repair)]) -> Plan {
  proved require are_waiters(db, batch, waiters)
  claim if succeeds { is_planned(db, result, batch, db.repairs.size() + 1) }
  claim if succeeds and circles.is_untangled(db) { circles.has_no_knot(result) }

  var plan = saved_waits(db, caller)
  for follow_up in batch.last_listed + 1..db.repairs.size() + 1 {
    invariant is_planned(db, plan, batch, follow_up)

    // Each follow-up sees the waits that earlier ones added, so no two close a circle between them.
    invariant if circles.is_untangled(db) { circles.has_no_knot(plan) }

    room_id = access.repair(db, caller, follow_up).work.room_id
    in_room =
      waiters.filter_map(((number, it)) => if it.work.room_id == room_id { number } else { none })

    spec earlier = plan
    wait_plan.add_waits(edit plan, follow_up, in_room)
    proof adding_waits_extends_plan(db, earlier, plan, batch, follow_up, in_room)
  }

  plan
}

fn saved_waits(db: State, caller: Caller) -> Plan {
  claim every number: Int { follows(db, result, number) }

  var plan = Plan {}
  rows = access.all_repairs(db, caller)
  for done, (number, repair) in rows {
    invariant every other, _ in plan.waits_for { follows(db, plan, other) }
    invariant every i in 0..done { plan.waits_for.has(rows[i].0) }

    plan.waits_for[number] = Set.of(repair.waits_for)
  }

  plan
}

fn save(edit db: State, tx: Tx, plan: Plan, rows: [(Int, Repair)]) {
  proved require every row in rows { db.repairs.row(row.0) == row.1 }
  proved require every i in 0..rows.size {
    every j in 0..i { rows[j].0 < rows[i].0 }
  }

  claim if succeeds {
    changes_only_waits(old db, db, tx) and has_saved(old db, db, plan, rows)
  }

  claim identical(db.notes, (old db).notes)

  for done, (number, repair) in rows {
    invariant changes_only_waits(old db, db, tx)
    invariant has_saved(old db, db, plan, rows[..done])
    invariant identical(db.notes, (old db).notes)

    prove db.repairs.row(number) == repair and (old db).repairs.row(number) == repair
    waits_for = waits.checked(db, plan.waits_for[number].keys(), repair.waits_for)
    if waits_for != repair.waits_for { waits.save(edit db, tx, number, repair, waits_for) }
  }
}

// ## What its claims mean

spec fn is_in_way(db: State, batch: Batch, number: Int, follow_up: Int) -> Bool {
  batch.last_listed < follow_up
    and follow_up_promises.is_waiter(db, batch, number)
    and follow_up_promises.share_room(db, number, follow_up)
}

spec fn are_waiters(db: State, batch: Batch, rows: [(Int, Repair)]) -> Bool {
  (every row in rows { db.repairs.row(row.0) == row.1 }) and every number: Int {
    (any row in rows { row.0 == number }) == follow_up_promises.is_waiter(db, batch, number)
  }
}

// The plan has all that's saved, and has dealt with just the follow-ups before `next`.
spec fn is_planned(db: State, plan: Plan, batch: Batch, next: Int) -> Bool {
  every number: Int {
    every other: Int {
      is_in_plan = plan.waits(number, other)
      if db.waits(number, other) {
        is_in_plan
      } else if other < next and is_in_way(db, batch, number, other) {
        is_in_plan or circles.leads_to(plan, other, number) or was_full(db, plan, number, other)
      } else {
        not is_in_plan
      }
    }
  }
}

spec fn was_full(db: State, plan: Plan, number: Int, follow_up: Int) -> Bool {
  wait_plan.is_full(plan, number) and every other: Int {
    if plan.waits(number, other) { db.waits(number, other) or other < follow_up }
  }
}

spec fn follows(db: State, plan: Plan, number: Int) -> Bool {
  every other: Int { db.waits(number, other) == plan.waits(number, other) }
}

spec fn has_saved(before: State, after: State, plan: Plan, rows: [(Int, Repair)]) -> Bool {
  (every row in rows { follows(after, plan, row.0) }) and every number: Int {
    identical(after.repairs.row(number), before.repairs.row(number))
      or any row in rows { row.0 == number }
  }
}

spec fn only_adds_waits(before: State, after: State, batch: Batch) -> Bool {
  every number: Int {
    identical(after.repairs.row(number), before.repairs.row(number))
      or has_gained_follow_ups(before, after, batch, number)
  }
}

spec fn has_gained_follow_ups(before: State, after: State, batch: Batch, number: Int) -> Bool {
  follow_up_promises.is_waiter(before, batch, number) and every other: Int {
    if before.waits(number, other) {
      after.waits(number, other)
    } else if after.waits(number, other) {
      batch.last_listed < other <= after.repairs.size()
        and follow_up_promises.share_room(after, number, other)
    }
  }
}

spec fn changes_only_waits(before: State, after: State, tx: Tx) -> Bool {
  after.repairs.size() == before.repairs.size()
    and (every number: Int {
      identical(after.repairs.row(number), before.repairs.row(number))
        or has_only_new_waits(before, after, number)
    })
    and every key: (Int, Int) {
      identical(after.history.row(key), before.history.row(key))
        or is_new_wait_event(before, after, tx, key)
    }
}

pub spec fn has_only_new_waits(before: State, after: State, number: Int) -> Bool {
  before.repairs.row(number) is some(was)
    and after.repairs.row(number) is some(now)
    and identical(now, Repair { ..was, revision: now.revision, waits_for: now.waits_for })
    and now.revision == was.revision + 1
    and now.waits_for != was.waits_for
    and rules.are_few_and_in_order(now.waits_for)
    and before.history.row((number, now.revision)) is none
    and after.history.row((number, now.revision)) is not none
}

pub spec fn is_new_wait_event(before: State, after: State, tx: Tx, key: (Int, Int)) -> Bool {
  before.history.row(key) is none
    and before.repairs.row(key.0) is some(was)
    and after.repairs.row(key.0) is some(now)
    and now.revision == key.1
    and now.revision != was.revision
    and after.history.row(key) is some(event)
    and event.at == tx.now
    and event.by == tx.user_id
    and not event.is_also_edited
    and event.deed is :waits_changed(added, removed)
    and added == now.waits_for.filter(other => not was.waits_for.has(other))
    and removed == was.waits_for.filter(other => not now.waits_for.has(other))
}

// ## Why they hold

proof fn adding_waits_extends_plan(
  db: State,
  before: Plan,
  after: Plan,
  batch: Batch,
  follow_up: Int,
  in_room: [Int],
) {
  require is_planned(db, before, batch, follow_up)
  require every number: Int {
    in_room.has(number) == is_in_way(db, batch, number, follow_up)
  }

  require wait_plan.adds_all_it_can(before, after, follow_up, in_room)
  claim is_planned(db, after, batch, follow_up + 1)

  circles.more_waits_lead_as_far(before, after)

  prove every number: Int {
    every other: Int {
      if was_full(db, before, number, other) { was_full(db, after, number, other) }
    }
  }
}

proof fn saving_plan_is_right(
  before: State,
  after: State,
  tx: Tx,
  batch: Batch,
  plan: Plan,
  waiters: [(Int, Repair)],
) {
  require are_waiters(before, batch, waiters)
    and is_planned(before, plan, batch, before.repairs.size() + 1)
  require changes_only_waits(before, after, tx) and has_saved(before, after, plan, waiters)
  claim only_adds_waits(before, after, batch)
  claim follow_up_promises.leaves_nobody_out(before, after, batch)
  claim if circles.is_untangled(before) and circles.has_no_knot(plan) {
    circles.is_untangled(after)
  }

  circles.only_new_waits_tie_knots(plan, after)
  circles.more_waits_lead_as_far(plan, after)

  prove every number: Int {
    every other: Int {
      if was_full(before, plan, number, other) {
        follow_up_promises.are_ten_earlier(before, after, number, other, plan.waits_for[number])
          and follow_up_promises.has_ten_earlier(before, after, number, other)
      }
    }
  }
}
