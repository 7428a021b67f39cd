// The damage that one repair leaves for another trade.
import calls
import server/backend { Tx, User }
import ./access
import ./follow_up_waits
import ./handovers
import ./listing { ContractorChoice, WorkOrder }
import ./people { NameTag }
import ./roles { Role }
import ./state { Cause, State }
import ./waits

// This is for damage that's found before or after its repair is marked done. Returns the
// follow-up's number.
export mutation record(
  edit db: State,
  edit tx: Tx,
  caused_by: Int,
  order: WorkOrder,
  blamed_id: Text? = none,
  waits_for: List<Int> = [],
) -> Int {
  claim if succeeds {
    (old db).repairs.row(result) is none
      and db.repairs.row(result) is some(added)
      and added.cause?.repair == caused_by
      and added.work.room_id == order.room_id
      and added.work.contractor_id == order.contractor_id
  }

  claim if succeeds { waits.are_saved(db, result, waits_for) }

  // Nobody pays for damage unless they owned up, were named, or are all who have had the repair.
  claim if succeeds {
    blamed = db.repairs.row(result)?.cause?.contractor_id
    if (old tx).role < Role.manager.rank() {
      blamed == (old tx).user_id
    } else if blamed_id is none {
      not handovers.has_changed_hands(old db, caused_by)
        and blamed == (old db).repairs.row(caused_by)?.work.contractor_id
    } else {
      blamed == blamed_id
    }
  }

  culprit_id = access.whom_to_blame(db, tx, caused_by, blamed_id)
  number = add(edit db, tx, caused_by, order, culprit_id, waits_for)
  follow_up_waits.add(edit db, tx, caused_by, last_listed: number - 1)
  number
}

// Call `follow_up_waits.add` after the last of these in a change.
pub fn add(
  edit db: State,
  tx: Tx,
  caused_by: Int,
  order: WorkOrder,
  blamed_id: Str,
  waits_for: [Int],
) -> Int {
  culprit = access.repair_for(db, tx, caused_by, :record_follow_up)
  cause = Cause {
    repair: caused_by,
    contractor_id: blamed_id,
    origin: culprit.cause?.origin else caused_by,
  }

  number = listing.add_repair(edit db, tx, order, cause, waits_for)
  if access.has_too_many_follow_ups(db, access.actor(tx)) {
    fail calls.invalid("You've left too many follow-ups waiting. Ask the manager to record more.")
  }

  number
}

pub data Suspects { choices: List<ContractorChoice>, may_lack_first: Bool }

// Returns none if the caller isn't asked who caused the damage.
export query suspects(user: User, db: State, caused_by: Int) -> Suspects? {
  if not access.must_say_who_caused(db, access.viewer(user), caused_by) { return none }
  ids = handovers.contractors(db, caused_by)
  Suspects {
    choices: ids.map(id => ContractorChoice { id, tag: people.name_tag(db, id) }),
    may_lack_first: handovers.has_gap(db, caused_by),
  }
}

// Returns none for an original defect.
export query counted_against(user: User, db: State, number: Int) -> NameTag? {
  cause = try access.repair(db, access.viewer(user), number).cause
  people.name_tag(db, cause.contractor_id)
}
