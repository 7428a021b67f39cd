// One contractor's share of the list, in the order that helps the site most.
import time
import server/backend { User }
import ../share/status { Status }
import ./access { Caller }
import ./lineage
import ./repairs { RepairSummary }
import ./state { State }

// A contractor's open repairs in one room. `is_last_trade` says that nobody else has any there.
pub data Visit { key room_id: Text, room: Text, repairs: List<RepairSummary>, is_last_trade: Bool }

pub data Workload { visits: List<Visit>, awaiting: List<RepairSummary>, accepted: Int }

spec fn is_theirs(db: State, user: User, number: Int, status: Status) -> Bool {
  db.repairs.row(number) is some(repair)
    and repair.work.contractor_id == user.id
    and repair.status == status
}

spec fn lists(summaries: [RepairSummary], number: Int) -> Bool {
  any shown in summaries { shown.number == number }
}

export query mine(user: User, db: State) -> Workload {
  claim if lineage.is_traceable(db) {
    succeeds
      and (every shown in result.awaiting { repairs.is_truthful(db, shown) })
      and every visit in result.visits {
        every shown in visit.repairs { repairs.is_truthful(db, shown) }
      }
  }

  // No room waits on a repair that its contractor isn't shown, and nobody is sent to another's.
  claim if lineage.is_traceable(db) {
    succeeds and every number: Int {
      is_theirs(db, user, number, :open)
          == (any visit in result.visits { lists(visit.repairs, number) })
        and is_theirs(db, user, number, :done) == lists(result.awaiting, number)
    }
  }

  caller = access.viewer(user)
  own = repairs.summarize_all(db, caller, access.repairs_of(db, caller, caller.id))
  open = own.filter(it => it.status is :open)
  prove if lineage.is_traceable(db) {
    every number: Int { is_theirs(db, user, number, :open) == lists(open, number) }
  }

  visits = visits_for(db, caller, open)
  prove if lineage.is_traceable(db) {
    every shown in open {
      any visit in visits { visit.repairs.has(shown) }
    }
  }

  prove if lineage.is_traceable(db) {
    every shown in open {
      any visit in visits { lists(visit.repairs, shown.number) }
    }
  }

  prove every visit in visits {
    every shown in visit.repairs { lists(open, shown.number) }
  }

  Workload {
    visits,
    awaiting: own.filter(it => it.status is :done),
    accepted: own.count(it => it.status is :accepted),
  }
}

fn visits_for(db: State, caller: Caller, open: [RepairSummary]) -> List<Visit> {
  claim every visit in result {
    every shown in visit.repairs { open.has(shown) }
  }

  claim every shown in open {
    if db.rooms.row(shown.room_id) is not none {
      any visit in result { visit.repairs.has(shown) }
    }
  }

  var visits = List<Visit>()
  rooms = access.rooms(db, caller)
  for at, (room_id, room) in rooms {
    invariant every shown in open {
      if any i in 0..at { rooms[i].0 == shown.room_id } {
        any visit in visits { visit.repairs.has(shown) }
      }
    }

    here = open.filter(it => it.room_id == room_id)
    if here.is_empty() { continue }
    all_open = access.repairs_in(db, caller, room_id).count(row => row.1.status is :open)
    visits.push(Visit {
      room_id,
      room: room.name,
      is_last_trade: all_open == here.size,
      repairs: here,
    })
  }

  visits.sorted_by(urgency)
}

const no_deadline = time.Date.of(9999, 12, 31) else panic("that's a date")

// Deadlines come first, and then the rooms that are waiting for nobody else.
fn urgency(visit: Visit) -> (time.Date, Bool) {
  (visit.repairs.filter_map(it => it.due).min() else no_deadline, not visit.is_last_trade)
}
