// Why recording follow-ups keeps its promises and the rules. Only claims and proofs use this file,
// so it's needed only to mend one of those, or to add a rule about repairs.
import server/backend { Tx }
import ../share/wording { has_words }
import ./circles { WaitGraph }
import ./damage { Batch, Damage }
import ./follow_up_limit
import ./follow_up_promises {
  adds_each, are_ten_earlier, has_ten_earlier, is_waiter, leaves_nobody_out, share_room,
}
import ./lineage
import ./listing { WorkOrder }
import ./roles { Role }
import ./rules
import ./state { Event, Repair, State }
import ./wait_plan { Plan }
import ./waits

// ## What the rules need to know
// The proofs of `State.rules` and `State.invariants` don't look inside `follow_ups.add_all`. They
// go by its promises, and by this.

pub spec fn satisfies_rules(
  before: State,
  after: State,
  tx: Tx,
  caused_by: Int,
  blamed_id: Str,
  reported: [Damage],
) -> Bool {
  (if circles.is_untangled(before) { circles.is_untangled(after) })
    and (if lineage.is_traceable(before) { lineage.is_traceable(after) })
    and (if not reported.is_empty() {
      tx.role >= Role.manager.rank() or not follow_up_limit.is_exceeded(after, tx.user_id)
    })
    and identical(after.notes, before.notes)
    and (every number: Int {
      identical(after.repairs.row(number), before.repairs.row(number))
        or is_new_follow_up(before, after, tx, number, caused_by, blamed_id)
        or (is_revised_waiter(before, after, number)
          and before.repairs.row(number)?.status == :open)
    })
    and every key: (Int, Int) {
      identical(after.history.row(key), before.history.row(key))
        or is_new_listing(before, after, tx, key)
        or is_new_wait_event(before, after, tx, key)
    }
}

spec fn is_new_follow_up(
  before: State,
  after: State,
  tx: Tx,
  number: Int,
  caused_by: Int,
  blamed_id: Str,
) -> Bool {
  before.repairs.row(number) is none
    and before.repairs.size() < number <= after.repairs.size()
    and after.repairs.row(number)
      is some(Repair { work, cause: some(cause), status: :open, revision: 1, waits_for })
    and has_words(work.title)
    and after.rooms.row(work.room_id) is not none
    and after.profiles.row(work.contractor_id) is not none
    and tx.members.get(work.contractor_id) is not none
    and cause.repair == caused_by
    and cause.contractor_id == blamed_id
    and cause.origin == (before.repairs.row(caused_by)?.cause?.origin else caused_by)
    and rules.are_few_and_in_order(waits_for)
    and (every other in waits_for {
      after.repairs.row(other)?.status is some(:open | :done | :accepted)
    })
    and before.history.row((number, 1)) is none
    and after.history.row((number, 1)) is not none
}

spec fn is_new_listing(before: State, after: State, tx: Tx, key: (Int, Int)) -> Bool {
  before.history.row(key) is none
    and after.history.row(key) == Event { at: tx.now, by: tx.user_id, deed: :listed }
    and key.1 == 1
    and before.repairs.row(key.0) is none
    and after.repairs.row(key.0)?.revision == 1
}

// It has one more revision, which differs only in its waits.
spec fn is_revised_waiter(before: State, after: State, number: Int) -> Bool {
  before.repairs.row(number) is some(was)
    and after.repairs.row(number) is some(now)
    and identical(now, Repair { ..was, revision: now.revision, waits_for: now.waits_for })
    and now.revision == was.revision + 1
    and now.waits_for != was.waits_for
    and rules.are_few_and_in_order(now.waits_for)
    and before.history.row((number, now.revision)) is none
    and after.history.row((number, now.revision)) is not none
}

spec fn is_new_wait_event(before: State, after: State, tx: Tx, key: (Int, Int)) -> Bool {
  before.history.row(key) is none
    and before.repairs.row(key.0) is some(was)
    and after.repairs.row(key.0) is some(now)
    and now.revision == key.1
    and now.revision != was.revision
    and after.history.row(key) is some(event)
    and event.at == tx.now
    and event.by == tx.user_id
    and not event.is_also_edited
    and event.deed is :waits_changed(added, removed)
    and added == now.waits_for.filter(other => not was.waits_for.has(other))
    and removed == was.waits_for.filter(other => not now.waits_for.has(other))
}

// ## Listing the follow-ups

// These rows of the form are listed, and nothing else has changed.
pub spec fn has_listed(
  before: State,
  after: State,
  tx: Tx,
  caused_by: Int,
  blamed_id: Str,
  rows: [Damage],
) -> Bool {
  identical(after.notes, before.notes)
    and only_lists_follow_ups(before, after, tx, caused_by, blamed_id)
    and (if circles.is_untangled(before) { circles.is_untangled(after) })
    and adds_each(before, after, caused_by, blamed_id, rows)
}

spec fn only_lists_follow_ups(
  before: State,
  after: State,
  tx: Tx,
  caused_by: Int,
  blamed_id: Str,
) -> Bool {
  (every number: Int {
    identical(after.repairs.row(number), before.repairs.row(number))
      or is_new_follow_up(before, after, tx, number, caused_by, blamed_id)
  })
    and every key: (Int, Int) {
      identical(after.history.row(key), before.history.row(key))
        or is_new_listing(before, after, tx, key)
    }
}

// `number` is the only new repair, and is the follow-up that was asked for.
pub spec fn lists_one(
  before: State,
  after: State,
  tx: Tx,
  number: Int,
  caused_by: Int,
  blamed_id: Str,
  order: WorkOrder,
  waits_for: [Int],
) -> Bool {
  number == before.repairs.size() + 1
    and after.repairs.size() == number
    and after.repairs.differs_only_at(before.repairs, number)
    and after.history.differs_only_at(before.history, (number, 1))
    and identical(after.notes, before.notes)
    and is_new_follow_up(before, after, tx, number, caused_by, blamed_id)
    and is_new_listing(before, after, tx, (number, 1))
    and after.repairs.row(number)?.work.room_id == order.room_id
    and after.repairs.row(number)?.work.contractor_id == order.contractor_id
    and waits.are_saved(after, number, waits_for)
    and if circles.is_untangled(before) { circles.is_untangled(after) }
}

// ## Planning the waits for them

// These are just the repairs that wait for the cause.
pub spec fn are_waiters(db: State, batch: Batch, rows: [(Int, Repair)]) -> Bool {
  (every row in rows { db.repairs.row(row.0) == row.1 }) and every number: Int {
    (any row in rows { row.0 == number }) == is_waiter(db, batch, number)
  }
}

pub spec fn are_in_order(rows: [(Int, Repair)]) -> Bool {
  every i in 0..rows.size {
    every j in 0..i { rows[j].0 < rows[i].0 }
  }
}

spec fn is_in_way(db: State, batch: Batch, number: Int, follow_up: Int) -> Bool {
  batch.last_listed < follow_up
    and is_waiter(db, batch, number)
    and share_room(db, number, follow_up)
}

// The plan has all that's saved, and has dealt with just the follow-ups before `next`.
pub spec fn is_planned(db: State, plan: Plan, batch: Batch, next: Int) -> Bool {
  every number: Int {
    every other: Int {
      is_in_plan = plan.waits(number, other)
      if db.waits(number, other) {
        is_in_plan
      } else if other < next and is_in_way(db, batch, number, other) {
        is_in_plan or circles.leads_to(plan, other, number) or was_full(db, plan, number, other)
      } else {
        not is_in_plan
      }
    }
  }
}

spec fn was_full(db: State, plan: Plan, number: Int, follow_up: Int) -> Bool {
  wait_plan.is_full(plan, number) and every other: Int {
    if plan.waits(number, other) { db.waits(number, other) or other < follow_up }
  }
}

// The plan has just the waits that are saved for this repair.
pub spec fn follows(db: State, plan: Plan, number: Int) -> Bool {
  every other: Int { db.waits(number, other) == plan.waits(number, other) }
}

pub proof fn adding_waits_extends_plan(
  db: State,
  before: Plan,
  after: Plan,
  batch: Batch,
  follow_up: Int,
  in_room: [Int],
) {
  require is_planned(db, before, batch, follow_up)
  require every number: Int {
    in_room.has(number) == is_in_way(db, batch, number, follow_up)
  }

  require wait_plan.adds_all_it_can(before, after, follow_up, in_room)
  claim is_planned(db, after, batch, follow_up + 1)

  circles.more_waits_lead_as_far(before, after)

  prove every number: Int {
    every other: Int {
      if was_full(db, before, number, other) { was_full(db, after, number, other) }
    }
  }
}

// ## Saving the plan

// What `follow_up_waits.add` does, beyond its promise.
pub spec fn has_added_waits(before: State, after: State, tx: Tx, batch: Batch) -> Bool {
  only_revises_waiters(before, after, tx)
    and gains_are_from_batch(before, after, batch)
    and if circles.is_untangled(before) { circles.is_untangled(after) }
}

// Which rows are written: a revision of some repairs, each with its event, and no others.
spec fn only_revises_waiters(before: State, after: State, tx: Tx) -> Bool {
  after.repairs.size() == before.repairs.size()
    and (every number: Int {
      identical(after.repairs.row(number), before.repairs.row(number))
        or is_revised_waiter(before, after, number)
    })
    and every key: (Int, Int) {
      identical(after.history.row(key), before.history.row(key))
        or is_new_wait_event(before, after, tx, key)
    }
}

// What the waits become: none is lost, and each new one is for a follow-up that's in the way.
spec fn gains_are_from_batch(before: State, after: State, batch: Batch) -> Bool {
  every number: Int {
    identical(after.repairs.row(number), before.repairs.row(number))
      or has_gained_follow_ups(before, after, batch, number)
  }
}

spec fn has_gained_follow_ups(before: State, after: State, batch: Batch, number: Int) -> Bool {
  is_waiter(before, batch, number) and every other: Int {
    if before.waits(number, other) {
      after.waits(number, other)
    } else if after.waits(number, other) {
      batch.last_listed < other <= after.repairs.size() and share_room(after, number, other)
    }
  }
}

// These rows now have the waits that were planned, and no other repair has changed.
pub spec fn has_saved(
  before: State,
  after: State,
  tx: Tx,
  plan: Plan,
  rows: [(Int, Repair)],
) -> Bool {
  only_revises_waiters(before, after, tx)
    and (every row in rows { follows(after, plan, row.0) })
    and every number: Int {
      identical(after.repairs.row(number), before.repairs.row(number))
        or any row in rows { row.0 == number }
    }
}

pub proof fn saving_plan_is_right(
  before: State,
  after: State,
  tx: Tx,
  batch: Batch,
  plan: Plan,
  waiters: [(Int, Repair)],
) {
  require are_waiters(before, batch, waiters)
    and is_planned(before, plan, batch, before.repairs.size() + 1)
  require has_saved(before, after, tx, plan, waiters)
  claim gains_are_from_batch(before, after, batch)
  claim leaves_nobody_out(before, after, batch)
  claim if circles.is_untangled(before) and circles.has_no_knot(plan) {
    circles.is_untangled(after)
  }

  circles.only_new_waits_tie_knots(plan, after)
  circles.more_waits_lead_as_far(plan, after)

  prove every number: Int {
    every other: Int {
      if was_full(before, plan, number, other) {
        are_ten_earlier(before, after, number, other, plan.waits_for[number])
          and has_ten_earlier(before, after, number, other)
      }
    }
  }
}
