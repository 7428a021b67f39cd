// Repairs, as the page shows them.
import time
import server/backend { User }
import ../share/status { Status }
import ./access { Caller }
import ./people { NameTag }
import ./state { Repair, State }

pub data RepairSummary {
  key number: Int,
  title: Text,
  status: Status,
  room_id: Text,
  room: Text,
  contractor: NameTag,
  due: time.Date?,
}

pub fn summarize(db: State, caller: Caller, number: Int, repair: Repair) -> RepairSummary {
  work = repair.work
  RepairSummary {
    number,
    title: work.title,
    status: repair.status,
    room_id: work.room_id,
    room: access.room(db, caller, work.room_id).name,
    contractor: people.name_tag(db, work.contractor_id),
    due: work.due,
  }
}

pub fn summarize_all(db: State, caller: Caller, rows: [(Int, Repair)]) -> List<RepairSummary> {
  rows.map(((number, repair)) => summarize(db, caller, number, repair))
}

export query in_room(user: User, db: State, room_id: Text) -> List<RepairSummary> {
  caller = access.viewer(user)
  summarize_all(db, caller, access.repairs_in(db, caller, room_id))
}
