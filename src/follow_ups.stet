// Recording the damage that one repair leaves for another trade. follow_up_promises.stet defines
// what that promises. A line that names `proofs` is only there for the prover, and can be skipped.
import calls
import server/backend { Tx, User }
import ./access
import ./damage { Batch, Damage }
import ./follow_up_promises { adds_each, delays_nobody_else, leaves_nobody_out }
import ./follow_up_proofs as proofs
import ./follow_up_waits
import ./handovers
import ./listing { ContractorChoice, WorkOrder }
import ./people { NameTag }
import ./roles { Role }
import ./state { Cause, State }
import ./waits

// This is for damage that's found before or after its repair is marked done. Returns the
// follow-up's number.
export mutation record(
  edit db: State,
  edit tx: Tx,
  caused_by: Int,
  order: WorkOrder,
  blamed_id: Text? = none,
  waits_for: List<Int> = [],
) -> Int {
  claim if succeeds {
    (old db).repairs.row(result) is none
      and db.repairs.row(result) is some(added)
      and added.cause?.repair == caused_by
      and added.work.room_id == order.room_id
      and added.work.contractor_id == order.contractor_id
  }

  claim if succeeds { waits.are_saved(db, result, waits_for) }
  claim if succeeds { delays_nobody_else(old db, db) }
  claim if succeeds {
    leaves_nobody_out(old db, db, Batch { caused_by, last_listed: (old db).repairs.size() })
  }

  // Nobody pays for damage unless they owned up, were named, or are all who have had the repair.
  claim if succeeds {
    blamed = db.repairs.row(result)?.cause?.contractor_id
    if (old tx).role < Role.manager.rank() {
      blamed == (old tx).user_id
    } else if blamed_id is none {
      not handovers.has_changed_hands(old db, caused_by)
        and blamed == (old db).repairs.row(caused_by)?.work.contractor_id
    } else {
      blamed == blamed_id
    }
  }

  culprit_id = access.whom_to_blame(db, tx, caused_by, blamed_id)
  add_all(edit db, tx, caused_by, culprit_id, [Damage { id: 0, order, waits_for }])
  db.repairs.size()
}

// Lists the follow-ups of one form, and then has those that they're in the way of wait for them.
pub fn add_all(edit db: State, tx: Tx, caused_by: Int, blamed_id: Str, reported: [Damage]) {
  proved require db.repairs.row(caused_by) is not none
  spec batch = Batch { caused_by, last_listed: (old db).repairs.size() }
  claim if reported.is_empty() { succeeds and identical(db, old db) }
  claim if succeeds { adds_each(old db, db, caused_by, blamed_id, reported) }
  claim if succeeds {
    leaves_nobody_out(old db, db, batch) and delays_nobody_else(old db, db)
  }

  claim if succeeds {
    proofs.satisfies_rules(old db, db, tx, caused_by, blamed_id, reported)
  }

  if reported.is_empty() { return }
  last_listed = db.repairs.size()
  var numbers_by_id = Map<Int, Int>()
  for added, row in reported {
    invariant proofs.has_listed(old db, db, tx, caused_by, blamed_id, reported[..added])

    waits_for = row.waits_for + rows_waited_for(row, numbers_by_id)
    numbers_by_id[row.id] = add(edit db, tx, caused_by, row.order, blamed_id, waits_for)
    access.check_follow_up_limit(db, tx)
  }

  follow_up_waits.add(edit db, tx, Batch { caused_by, last_listed })

  // Waits don't change the count, but a proof can't follow it through a loop.
  access.check_follow_up_limit(db, tx)
}

fn rows_waited_for(row: Damage, numbers_by_id: Map<Int, Int>) -> List<Int> {
  row.waits_for_rows.map(
    id => numbers_by_id.get(id)
      else fail calls.invalid("“{row.order.title}” can only wait for follow-ups that are above it.")
  )
}

fn add(
  edit db: State,
  tx: Tx,
  caused_by: Int,
  order: WorkOrder,
  blamed_id: Str,
  waits_for: [Int],
) -> Int {
  claim if succeeds {
    proofs.lists_one(old db, db, tx, result, caused_by, blamed_id, order, waits_for)
  }

  culprit = access.repair_for(db, tx, caused_by, :record_follow_up)
  cause = Cause {
    repair: caused_by,
    contractor_id: blamed_id,
    origin: culprit.cause?.origin else caused_by,
  }

  listing.add_repair(edit db, tx, order, cause, waits_for)
}

pub data Suspects { choices: List<ContractorChoice>, may_lack_first: Bool }

// Returns none if the caller isn't asked who caused the damage.
export query suspects(user: User, db: State, caused_by: Int) -> Suspects? {
  if not access.must_say_who_caused(db, access.viewer(user), caused_by) { return none }
  ids = handovers.contractors(db, caused_by)
  Suspects {
    choices: ids.map(id => ContractorChoice { id, tag: people.name_tag(db, id) }),
    may_lack_first: handovers.has_gap(db, caused_by),
  }
}

// Returns none for an original defect.
export query counted_against(user: User, db: State, number: Int) -> NameTag? {
  cause = try access.repair(db, access.viewer(user), number).cause
  people.name_tag(db, cause.contractor_id)
}
