// The damage that one repair leaves for another trade.
import calls
import server/backend { Tx, User }
import ../share/wording { has_words }
import ./access
import ./circles
import ./damage { Batch, Damage }
import ./follow_up_limit
import ./follow_up_promises
import ./follow_up_waits
import ./handovers
import ./lineage
import ./listing { ContractorChoice, WorkOrder }
import ./people { NameTag }
import ./roles { Role }
import ./rules
import ./state { Cause, Event, Repair, State }
import ./waits

// This is for damage that's found before or after its repair is marked done. Returns the
// follow-up's number.
export mutation record(
  edit db: State,
  edit tx: Tx,
  caused_by: Int,
  order: WorkOrder,
  blamed_id: Text? = none,
  waits_for: List<Int> = [],
) -> Int {
  claim if succeeds {
    (old db).repairs.row(result) is none
      and db.repairs.row(result) is some(added)
      and added.cause?.repair == caused_by
      and added.work.room_id == order.room_id
      and added.work.contractor_id == order.contractor_id
  }

  claim if succeeds { waits.are_saved(db, result, waits_for) }
  claim if succeeds { follow_up_promises.delays_nobody_else(old db, db) }
  claim if succeeds {
    follow_up_promises.leaves_nobody_out(old db, db, Batch {
      caused_by,
      last_listed: (old db).repairs.size(),
    })
  }

  // Nobody pays for damage unless they owned up, were named, or are all who have had the repair.
  claim if succeeds {
    blamed = db.repairs.row(result)?.cause?.contractor_id
    if (old tx).role < Role.manager.rank() {
      blamed == (old tx).user_id
    } else if blamed_id is none {
      not handovers.has_changed_hands(old db, caused_by)
        and blamed == (old db).repairs.row(caused_by)?.work.contractor_id
    } else {
      blamed == blamed_id
    }
  }

  culprit_id = access.whom_to_blame(db, tx, caused_by, blamed_id)
  add_all(edit db, tx, caused_by, culprit_id, [Damage { id: 0, order, waits_for }])
  db.repairs.size()
}

// Lists the follow-ups of one form, and then has those that they're in the way of wait for them.
pub fn add_all(edit db: State, tx: Tx, caused_by: Int, blamed_id: Str, reported: [Damage]) {
  proved require db.repairs.row(caused_by) is not none
  spec batch = Batch { caused_by, last_listed: (old db).repairs.size() }
  claim if reported.is_empty() { succeeds and identical(db, old db) }
  claim if succeeds {
    follow_up_promises.adds_each(old db, db, caused_by, blamed_id, reported)
  }

  claim if succeeds { follow_up_promises.leaves_nobody_out(old db, db, batch) }

  // The rest are for the proofs of `State.rules` and `State.invariants`, which don't look inside.
  claim if succeeds and circles.is_untangled(old db) { circles.is_untangled(db) }
  claim if succeeds and not reported.is_empty() {
    tx.role >= Role.manager.rank() or not follow_up_limit.is_exceeded(db, tx.user_id)
  }

  claim if succeeds and lineage.is_traceable(old db) { lineage.is_traceable(db) }
  claim if succeeds { follow_up_promises.delays_nobody_else(old db, db) }
  claim if succeeds { identical(db.notes, (old db).notes) }
  claim if succeeds {
    every number: Int {
      identical(db.repairs.row(number), (old db).repairs.row(number))
        or is_new_follow_up(old db, db, tx, number, caused_by, blamed_id)
        or (follow_up_waits.has_only_new_waits(old db, db, number)
          and (old db).repairs.row(number)?.status == :open)
    }
  }

  claim if succeeds {
    every key: (Int, Int) {
      identical(db.history.row(key), (old db).history.row(key))
        or is_new_listing(old db, db, tx, key)
        or follow_up_waits.is_new_wait_event(old db, db, tx, key)
    }
  }

  if reported.is_empty() { return }
  last_listed = db.repairs.size()
  var numbers_by_id = Map<Int, Int>()
  for added, row in reported {
    invariant identical(db.notes, (old db).notes)
    invariant only_lists_follow_ups(old db, db, tx, caused_by, blamed_id)
    invariant if circles.is_untangled(old db) { circles.is_untangled(db) }
    invariant follow_up_promises.adds_each(old db, db, caused_by, blamed_id, reported[..added])

    waits_for = row.waits_for + rows_waited_for(row, numbers_by_id)
    numbers_by_id[row.id] = add(edit db, tx, caused_by, row.order, blamed_id, waits_for)
    access.check_follow_up_limit(db, tx)
  }

  follow_up_waits.add(edit db, tx, Batch { caused_by, last_listed })

  // Waits don't change the count, but a proof can't follow it through a loop.
  access.check_follow_up_limit(db, tx)
}

fn rows_waited_for(row: Damage, numbers_by_id: Map<Int, Int>) -> List<Int> {
  row.waits_for_rows.map(
    id => numbers_by_id.get(id)
      else fail calls.invalid("“{row.order.title}” can only wait for follow-ups that are above it.")
  )
}

fn add(
  edit db: State,
  tx: Tx,
  caused_by: Int,
  order: WorkOrder,
  blamed_id: Str,
  waits_for: [Int],
) -> Int {
  claim if succeeds {
    result == (old db).repairs.size() + 1
      and db.repairs.size() == result
      and db.repairs.differs_only_at((old db).repairs, result)
      and db.history.differs_only_at((old db).history, (result, 1))
      and identical(db.notes, (old db).notes)
      and is_new_follow_up(old db, db, tx, result, caused_by, blamed_id)
      and is_new_listing(old db, db, tx, (result, 1))
      and db.repairs.row(result)?.work.room_id == order.room_id
      and db.repairs.row(result)?.work.contractor_id == order.contractor_id
      and waits.are_saved(db, result, waits_for)
  }

  claim if succeeds and circles.is_untangled(old db) { circles.is_untangled(db) }

  culprit = access.repair_for(db, tx, caused_by, :record_follow_up)
  cause = Cause {
    repair: caused_by,
    contractor_id: blamed_id,
    origin: culprit.cause?.origin else caused_by,
  }

  listing.add_repair(edit db, tx, order, cause, waits_for)
}

// The next three say what the rules need to know of the rows that are added.
spec fn only_lists_follow_ups(
  before: State,
  after: State,
  tx: Tx,
  caused_by: Int,
  blamed_id: Str,
) -> Bool {
  (every number: Int {
    identical(after.repairs.row(number), before.repairs.row(number))
      or is_new_follow_up(before, after, tx, number, caused_by, blamed_id)
  })
    and every key: (Int, Int) {
      identical(after.history.row(key), before.history.row(key))
        or is_new_listing(before, after, tx, key)
    }
}

spec fn is_new_follow_up(
  before: State,
  after: State,
  tx: Tx,
  number: Int,
  caused_by: Int,
  blamed_id: Str,
) -> Bool {
  before.repairs.row(number) is none
    and before.repairs.size() < number <= after.repairs.size()
    and after.repairs.row(number)
      is some(Repair { work, cause: some(cause), status: :open, revision: 1, waits_for })
    and has_words(work.title)
    and after.rooms.row(work.room_id) is not none
    and after.profiles.row(work.contractor_id) is not none
    and tx.members.get(work.contractor_id) is not none
    and cause.repair == caused_by
    and cause.contractor_id == blamed_id
    and cause.origin == (before.repairs.row(caused_by)?.cause?.origin else caused_by)
    and rules.are_few_and_in_order(waits_for)
    and (every other in waits_for {
      after.repairs.row(other)?.status is some(:open | :done | :accepted)
    })
    and before.history.row((number, 1)) is none
    and after.history.row((number, 1)) is not none
}

spec fn is_new_listing(before: State, after: State, tx: Tx, key: (Int, Int)) -> Bool {
  before.history.row(key) is none
    and after.history.row(key) == Event { at: tx.now, by: tx.user_id, deed: :listed }
    and key.1 == 1
    and before.repairs.row(key.0) is none
    and after.repairs.row(key.0)?.revision == 1
}

pub data Suspects { choices: List<ContractorChoice>, may_lack_first: Bool }

// Returns none if the caller isn't asked who caused the damage.
export query suspects(user: User, db: State, caused_by: Int) -> Suspects? {
  if not access.must_say_who_caused(db, access.viewer(user), caused_by) { return none }
  ids = handovers.contractors(db, caused_by)
  Suspects {
    choices: ids.map(id => ContractorChoice { id, tag: people.name_tag(db, id) }),
    may_lack_first: handovers.has_gap(db, caused_by),
  }
}

// Returns none for an original defect.
export query counted_against(user: User, db: State, number: Int) -> NameTag? {
  cause = try access.repair(db, access.viewer(user), number).cause
  people.name_tag(db, cause.contractor_id)
}
