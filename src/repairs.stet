// Repairs, as the page shows them.
import calls { Seen }
import time
import server/backend { Tx, User }
import ../share/status { Status }
import ./access { Action, Caller }
import ./history { Setback }
import ./people { NameTag }
import ./state { Cause, Repair, State }

// The page passes this back to say which state of a repair someone was deciding about.
pub data Version { number: Int, revision: Int }

// Returns a repair and its number, if the caller may do `action` to it and it's still as they saw
// it.
pub fn as_seen(db: State, tx: Tx, seen: Seen<Version>, action: Action) -> (Int, Repair) {
  number = seen.value.number
  repair = access.repair_for(db, tx, number, action)
  seen.check_unchanged(Version { number, revision: repair.revision })
  (number, repair)
}

// Enough of another repair to link to it.
pub data Mention { key number: Int, title: Text }

pub data Ancestry { cause: Mention, origin: Mention }

pub data RepairSummary {
  key number: Int,
  version: Version,
  title: Text,
  description: Text,
  status: Status,
  room_id: Text,
  room: Text,
  contractor: NameTag,
  due: time.Date?,
  photo_count: Int,
  last_word: Text?,
  setback: Setback?,
  ancestry: Ancestry?,  // none for an original defect
  caused: List<Mention>,
  allowed: List<Action>,
}

pub fn summarize(db: State, caller: Caller, number: Int, repair: Repair) -> RepairSummary {
  work = repair.work
  RepairSummary {
    number,
    version: Version { number, revision: repair.revision },
    title: work.title,
    description: work.description,
    status: repair.status,
    room_id: work.room_id,
    room: access.room_of(db, caller, repair).name,
    contractor: people.name_tag(db, work.contractor_id),
    due: work.due,
    photo_count: access.photos_of(db, caller, number).size,
    last_word: history.last_word(db, caller, number, repair.revision),
    setback: if repair.status is :open { history.setback(db, caller, number) } else { none },
    ancestry: repair.cause.map(cause => ancestry(db, caller, cause)),
    caused: caused_by(db, caller, number),
    allowed: access.allowed_actions(caller, repair),
  }
}

fn ancestry(db: State, caller: Caller, cause: Cause) -> Ancestry {
  Ancestry {
    cause: Mention(cause.repair, access.repair(db, caller, cause.repair)),
    origin: Mention(cause.origin, access.repair(db, caller, cause.origin)),
  }
}

fn caused_by(db: State, caller: Caller, number: Int) -> List<Mention> {
  standing = access.follow_ups_to(db, caller, number).filter(row => row.1.status is not :withdrawn)
  standing.map(row => Mention(row.0, row.1))
}

fn Mention.new(number: Int, repair: Repair) -> Mention {
  Mention { number, title: repair.work.title }
}

pub fn summarize_all(db: State, caller: Caller, rows: [(Int, Repair)]) -> List<RepairSummary> {
  rows.map(((number, repair)) => summarize(db, caller, number, repair))
}

export query in_room(user: User, db: State, room_id: Text) -> List<RepairSummary> {
  caller = access.viewer(user)
  summarize_all(db, caller, access.repairs_in(db, caller, room_id))
}

export query summary(user: User, db: State, number: Int) -> RepairSummary {
  caller = access.viewer(user)
  summarize(db, caller, number, access.repair(db, caller, number))
}
