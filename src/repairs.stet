// Repairs, as the page shows them.
import calls { Seen }
import time
import server/backend { Tx, User }
import ../share/status { Status }
import ./access { Action, Caller }
import ./history { Setback }
import ./people { NameTag }
import ./state { Repair, State }

// The page passes this back to say which state of a repair someone was deciding about.
pub data Version { number: Int, revision: Int }

// Returns a repair and its number, if the caller may do `action` to it and it's still as they saw
// it.
pub fn as_seen(db: State, tx: Tx, seen: Seen<Version>, action: Action) -> (Int, Repair) {
  number = seen.value.number
  repair = access.repair_for(db, tx, number, action)
  seen.check_unchanged(Version { number, revision: repair.revision })
  (number, repair)
}

pub data RepairSummary {
  key number: Int,
  version: Version,
  title: Text,
  status: Status,
  room_id: Text,
  room: Text,
  contractor: NameTag,
  due: time.Date?,
  setback: Setback?,
  allowed: List<Action>,
}

pub fn summarize(db: State, caller: Caller, number: Int, repair: Repair) -> RepairSummary {
  work = repair.work
  RepairSummary {
    number,
    version: Version { number, revision: repair.revision },
    title: work.title,
    status: repair.status,
    room_id: work.room_id,
    room: access.room(db, caller, work.room_id).name,
    contractor: people.name_tag(db, work.contractor_id),
    due: work.due,
    setback: if repair.status is :open { history.setback(db, caller, number) } else { none },
    allowed: access.allowed_actions(caller, repair),
  }
}

pub fn summarize_all(db: State, caller: Caller, rows: [(Int, Repair)]) -> List<RepairSummary> {
  rows.map(((number, repair)) => summarize(db, caller, number, repair))
}

export query in_room(user: User, db: State, room_id: Text) -> List<RepairSummary> {
  caller = access.viewer(user)
  summarize_all(db, caller, access.repairs_in(db, caller, room_id))
}

export query summary(user: User, db: State, number: Int) -> RepairSummary {
  caller = access.viewer(user)
  summarize(db, caller, number, access.repair(db, caller, number))
}
