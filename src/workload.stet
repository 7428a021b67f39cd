// One contractor's share of the list, in the order that helps the site most.
import time
import server/backend { User }
import ./access { Caller }
import ./lineage
import ./repairs { RepairSummary }
import ./state { State }

// A contractor's open repairs in one room. `is_last_trade` says that nobody else has any there.
pub data Visit { key room_id: Text, room: Text, repairs: List<RepairSummary>, is_last_trade: Bool }

pub data Workload { visits: List<Visit>, awaiting: List<RepairSummary>, accepted: Int }

export query mine(user: User, db: State) -> Workload {
  claim if lineage.is_traceable(db) {
    succeeds
      and (every shown in result.awaiting { repairs.is_truthful(db, shown) })
      and every visit in result.visits {
        every shown in visit.repairs { repairs.is_truthful(db, shown) }
      }
  }

  caller = access.viewer(user)
  own = repairs.summarize_all(db, caller, access.repairs_of(db, caller, caller.id))
  Workload {
    visits: visits_for(db, caller, own.filter(it => it.status is :open)).sorted_by(urgency),
    awaiting: own.filter(it => it.status is :done),
    accepted: own.count(it => it.status is :accepted),
  }
}

fn visits_for(db: State, caller: Caller, open: [RepairSummary]) -> List<Visit> {
  claim every visit in result {
    every shown in visit.repairs { open.has(shown) }
  }

  var visits = List<Visit>()
  for (room_id, room) in access.rooms(db, caller) {
    here = open.filter(it => it.room_id == room_id)
    if here.is_empty() { continue }
    all_open = access.repairs_in(db, caller, room_id).count(row => row.1.status is :open)
    visits.push(Visit {
      room_id,
      room: room.name,
      is_last_trade: all_open == here.size,
      repairs: here,
    })
  }

  visits
}

const no_deadline = time.Date.of(9999, 12, 31) else panic("that's a date")

// Deadlines come first, and then the rooms that are waiting for nobody else.
fn urgency(visit: Visit) -> (time.Date, Bool) {
  (visit.repairs.filter_map(it => it.due).min() else no_deadline, not visit.is_last_trade)
}
