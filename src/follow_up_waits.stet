// Keeping a repair waiting for the damage that's left in its room by one that it waits for. A line
// that names `proofs` is only there for the prover, and can be skipped.
import server/backend { Tx }
import ./access { Caller }
import ./circles
import ./damage { Batch }
import ./follow_up_promises { leaves_nobody_out }
import ./follow_up_proofs as proofs
import ./state { Repair, State }
import ./wait_plan { Plan }
import ./waits

pub fn add(edit db: State, tx: Tx, batch: Batch) {
  claim if succeeds { leaves_nobody_out(old db, db, batch) }
  claim if succeeds { proofs.has_added_waits(old db, db, tx, batch) }
  claim identical(db.notes, (old db).notes)

  caller = access.actor(tx)
  waiters = waiters_on(db, caller, batch)
  if waiters.is_empty() { return }

  plan = plan_for(db, caller, batch, waiters)
  save(edit db, tx, plan, waiters)
  proof proofs.saving_plan_is_right(old db, db, tx, batch, plan, waiters)
}

fn waiters_on(db: State, caller: Caller, batch: Batch) -> List<(Int, Repair)> {
  claim proofs.are_waiters(db, batch, result)
  claim proofs.are_in_order(result)

  access.open_waiters(db, caller, batch.caused_by).filter(row => row.0 <= batch.last_listed)
}

// Works out the waits a follow-up at a time, in the form's order.
fn plan_for(db: State, caller: Caller, batch: Batch, waiters: [(Int, Repair)]) -> Plan {
  proved require proofs.are_waiters(db, batch, waiters)
  claim if succeeds { proofs.is_planned(db, result, batch, db.repairs.size() + 1) }
  claim if succeeds and circles.is_untangled(db) { circles.has_no_knot(result) }

  var plan = saved_waits(db, caller)
  for follow_up in batch.last_listed + 1..db.repairs.size() + 1 {
    invariant proofs.is_planned(db, plan, batch, follow_up)

    // Each follow-up sees the waits that earlier ones added, so no two close a circle between them.
    invariant if circles.is_untangled(db) { circles.has_no_knot(plan) }

    room_id = access.repair(db, caller, follow_up).work.room_id
    in_room =
      waiters.filter_map(((number, it)) => if it.work.room_id == room_id { number } else { none })

    spec earlier = plan
    wait_plan.add_waits(edit plan, follow_up, in_room)
    proof proofs.adding_waits_extends_plan(db, earlier, plan, batch, follow_up, in_room)
  }

  plan
}

fn saved_waits(db: State, caller: Caller) -> Plan {
  claim every number: Int { proofs.follows(db, result, number) }

  var plan = Plan {}
  rows = access.all_repairs(db, caller)
  for done, (number, repair) in rows {
    invariant every other, _ in plan.waits_for { proofs.follows(db, plan, other) }
    invariant every i in 0..done { plan.waits_for.has(rows[i].0) }

    plan.waits_for[number] = Set.of(repair.waits_for)
  }

  plan
}

// Each repair whose waits differ from the plan gets one event.
fn save(edit db: State, tx: Tx, plan: Plan, rows: [(Int, Repair)]) {
  proved require every row in rows { db.repairs.row(row.0) == row.1 }
  proved require proofs.are_in_order(rows)
  claim if succeeds { proofs.has_saved(old db, db, tx, plan, rows) }
  claim identical(db.notes, (old db).notes)

  for done, (number, repair) in rows {
    invariant proofs.has_saved(old db, db, tx, plan, rows[..done])
    invariant identical(db.notes, (old db).notes)

    prove db.repairs.row(number) == repair and (old db).repairs.row(number) == repair
    waits_for = waits.checked(db, plan.waits_for[number].keys(), repair.waits_for)
    if waits_for != repair.waits_for { waits.save(edit db, tx, number, repair, waits_for) }
  }
}
