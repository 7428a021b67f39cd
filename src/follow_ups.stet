// The damage that one repair leaves for another trade.
import server/backend { Tx }
import ./access
import ./listing { WorkOrder }
import ./state { Cause, State }

// This is for damage that's found before or after its repair is marked done. Returns the
// follow-up's number.
export mutation record(edit db: State, edit tx: Tx, caused_by: Int, order: WorkOrder) -> Int {
  add(edit db, tx, caused_by, order)
}

pub fn add(edit db: State, tx: Tx, caused_by: Int, order: WorkOrder) -> Int {
  culprit = access.repair_for(db, tx, caused_by, :record_follow_up)
  cause = Cause {
    repair: caused_by,
    contractor_id: culprit.work.contractor_id,
    origin: culprit.cause?.origin else caused_by,
  }

  listing.add_repair(edit db, tx, order, cause)
}
