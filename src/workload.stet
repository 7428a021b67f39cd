// One contractor's share of the list, in the order that helps the site most.
import time
import server/backend { User }
import ../share/status { Status }
import ./access { Caller }
import ./deadlines
import ./holds
import ./lineage
import ./repairs { RepairSummary }
import ./state { State }

// The repairs that a contractor has to do in one room. `is_last_trade` says that nobody else has an
// open one there, held or not.
pub data Visit { key room_id: Text, room: Text, repairs: List<RepairSummary>, is_last_trade: Bool }

pub data Workload {
  visits: List<Visit>,
  held: List<RepairSummary>,
  awaiting: List<RepairSummary>,
  accepted: Int,
}

spec fn is_theirs(db: State, user: User, number: Int, status: Status) -> Bool {
  db.repairs.row(number) is some(repair)
    and repair.work.contractor_id == user.id
    and repair.status == status
}

spec fn is_to_do(db: State, user: User, number: Int) -> Bool {
  is_theirs(db, user, number, :open) and not holds.is_held(db, number)
}

spec fn lists(summaries: [RepairSummary], number: Int) -> Bool {
  any shown in summaries { shown.number == number }
}

export query mine(user: User, db: State) -> Workload {
  claim if lineage.is_traceable(db) {
    succeeds
      and (every shown in result.held { repairs.is_truthful(db, shown) })
      and (every shown in result.awaiting { repairs.is_truthful(db, shown) })
      and every visit in result.visits {
        every shown in visit.repairs { repairs.is_truthful(db, shown) }
      }
  }

  // No room waits on a repair that its contractor isn't shown, and nobody is sent to another's,
  // or to one that's held.
  claim if lineage.is_traceable(db) {
    succeeds and every number: Int {
      is_to_do(db, user, number) == (any visit in result.visits { lists(visit.repairs, number) })
        and (is_theirs(db, user, number, :open) and holds.is_held(db, number))
          == lists(result.held, number)
        and is_theirs(db, user, number, :done) == lists(result.awaiting, number)
    }
  }

  caller = access.viewer(user)
  own = repairs.summarize_all(db, caller, access.repairs_of(db, caller, caller.id))
  to_do = own.filter(it => it.status is :open and not it.is_held)
  prove if lineage.is_traceable(db) {
    every number: Int { is_to_do(db, user, number) == lists(to_do, number) }
  }

  visits = visits_for(db, caller, to_do)
  prove if lineage.is_traceable(db) {
    every shown in to_do {
      any visit in visits { visit.repairs.has(shown) }
    }
  }

  prove if lineage.is_traceable(db) {
    every shown in to_do {
      any visit in visits { lists(visit.repairs, shown.number) }
    }
  }

  prove every visit in visits {
    every shown in visit.repairs { lists(to_do, shown.number) }
  }

  Workload {
    visits,
    held: own.filter(it => it.is_held),
    awaiting: own.filter(it => it.status is :done),
    accepted: own.count(it => it.status is :accepted),
  }
}

fn visits_for(db: State, caller: Caller, to_do: [RepairSummary]) -> List<Visit> {
  claim every visit in result {
    every shown in visit.repairs { to_do.has(shown) }
  }

  claim every shown in to_do {
    if db.rooms.row(shown.room_id) is not none {
      any visit in result { visit.repairs.has(shown) }
    }
  }

  var visits = List<Visit>()
  rooms = access.rooms(db, caller)
  for at, (room_id, room) in rooms {
    invariant every shown in to_do {
      if any i in 0..at { rooms[i].0 == shown.room_id } {
        any visit in visits { visit.repairs.has(shown) }
      }
    }

    here = to_do.filter(it => it.room_id == room_id)
    if here.is_empty() { continue }
    all_open = access.repairs_in(db, caller, room_id).filter(row => row.1.status is :open)
    visits.push(Visit {
      room_id,
      room: room.name,
      is_last_trade: all_open.all(row => row.1.work.contractor_id == caller.id),
      repairs: here,
    })
  }

  due = deadlines.passed_up_to(db, caller, to_do.map(it => it.number))
  visits.sorted_by(visit => urgency(visit, due))
}

const no_deadline = time.Date.of(9999, 12, 31) else panic("that's a date")

// Deadlines come first, and then the rooms that are waiting for nobody else.
fn urgency(visit: Visit, due: Map<Int, time.Date>) -> (time.Date, Bool) {
  (
    visit.repairs.filter_map(it => due.get(it.number)).min() else no_deadline,
    not visit.is_last_trade,
  )
}
