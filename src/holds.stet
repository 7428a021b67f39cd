// What it means for a repair to be held. That's never saved, but is read from the statuses of what
// it waits for. Only claims use this file.
import ./circles { WaitGraph }
import ./state { State }

pub spec fn is_open(db: State, number: Int) -> Bool { db.repairs.row(number)?.status == :open }

pub spec fn holds_up(db: State, holder: Int, number: Int) -> Bool {
  is_open(db, holder) and is_open(db, number) and db.waits(number, holder)
}

pub spec fn is_held(db: State, number: Int) -> Bool {
  any holder: Int { holds_up(db, holder, number) }
}

// The site never comes to a stop with everyone waiting for someone else.
pub proof fn something_can_be_done(db: State, all_open: List<Int>) {
  require circles.is_untangled(db) and all_open.size > 0
  require every number: Int { all_open.has(number) == is_open(db, number) }
  claim any number in all_open { not is_held(db, number) }

  // If all of them were held, they'd be a knot.
  prove not circles.is_knot(db, all_open)
}
