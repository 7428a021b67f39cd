// Repairs, as the page shows them.
import calls { Seen }
import time
import server/backend { Tx, User }
import ../share/status { Status }
import ./access { Action, Caller }
import ./history { Setback }
import ./circles { WaitGraph }
import ./holds
import ./lineage
import ./people { NameTag }
import ./state { Cause, Repair, State }

// The page passes this back to say which state of a repair someone was deciding about.
pub data Version { number: Int, revision: Int }

// Returns a repair and its number, if the caller may do `action` to it and it's still as they saw
// it.
pub fn as_seen(db: State, tx: Tx, seen: Seen<Version>, action: Action) -> (Int, Repair) {
  number = seen.value.number
  repair = access.repair_for(db, tx, number, action)
  seen.check_unchanged(Version { number, revision: repair.revision })
  (number, repair)
}

// Enough of another repair to link to it.
pub data Mention { key number: Int, title: Text }

// Enough of another repair to tell where it stands, and whom to ask about it.
pub data Related { key number: Int, title: Text, status: Status, room: Text, contractor: Text }

// A follow-up, as its cause names it. `other_room` is none if they're in the same one.
pub data Caused { key number: Int, title: Text, status: Status, other_room: Text? }

pub data Ancestry { cause: Mention, origin: Mention }

pub data RepairSummary {
  key number: Int,
  version: Version,
  title: Text,
  description: Text,
  status: Status,
  room_id: Text,
  room: Text,
  contractor: NameTag,
  due: time.Date?,
  photo_count: Int,
  last_word: Text?,
  setback: Setback?,
  ancestry: Ancestry?,  // none for an original defect
  caused: List<Caused>,
  is_held: Bool,
  open_waits: List<Related>,  // what's holding it up, or if it's done, what would be
  holding_up: List<Mention>,
  allowed: List<Action>,
}

// A summary has its repair's real status, room, cause and original defect, and is right about
// what's held.
pub spec fn is_truthful(db: State, shown: RepairSummary) -> Bool {
  (number, named) = (shown.number, shown.ancestry)
  db.repairs.row(number)?.status == shown.status
    and db.repairs.row(number)?.work.room_id == shown.room_id
    and db.rooms.row(shown.room_id) is not none
    and shown.is_held == holds.is_held(db, number)
    and tells_of_waits(db, shown)
    and lineage.is_descent_of(db, number, named?.cause.number, named?.origin.number)
    and are_follow_ups_of(db, number, shown.caused)
    and if named is some(Ancestry { cause, origin }) {
      has_title(db, cause) and has_title(db, origin)
    }
}

// These are just the ones that the repair caused itself, apart from any that were withdrawn.
spec fn are_follow_ups_of(db: State, number: Int, mentions: [Caused]) -> Bool {
  every other: Int {
    (any mention in mentions { mention.number == other })
      == (db.repairs.row(other) is some(repair)
        and repair.cause?.repair == number
        and repair.status is not :withdrawn)
  }
}

spec fn has_title(db: State, mention: Mention) -> Bool {
  db.repairs.row(mention.number)?.work.title == mention.title
}

// Nobody is offered "done" for a held repair, or left to guess what's holding up what. And no
// repair is up for acceptance without a warning of each open one that it waited for.
spec fn tells_of_waits(db: State, shown: RepairSummary) -> Bool {
  not (shown.is_held and shown.allowed.has(:mark_done)) and every other: Int {
    is_awaited = holds.is_open(db, other) and db.waits(shown.number, other)
    (any it in shown.open_waits { it.number == other })
        == (is_awaited and shown.status is :open | :done)
      and (any it in shown.holding_up { it.number == other })
        == holds.holds_up(db, shown.number, other)
  }
}

pub fn summarize(db: State, caller: Caller, number: Int, repair: Repair) -> RepairSummary {
  proved require db.repairs.row(number) == repair
  claim if lineage.is_traceable(db) {
    succeeds and result.number == number and is_truthful(db, result)
  }

  proof lineage.saved_origins_are_right(db)
  work = repair.work
  RepairSummary {
    number,
    version: Version { number, revision: repair.revision },
    title: work.title,
    description: work.description,
    status: repair.status,
    room_id: work.room_id,
    room: access.room_of(db, caller, repair).name,
    contractor: people.name_tag(db, work.contractor_id),
    due: work.due,
    photo_count: access.photos_of(db, caller, number).size,
    last_word: history.last_word(db, caller, number, repair.revision),
    setback: if repair.status is :open { history.setback(db, caller, number) } else { none },
    ancestry: repair.cause.map(cause => ancestry(db, caller, cause)),
    caused: caused_by(db, caller, number, work.room_id),
    is_held: access.is_held(db, caller, repair),
    open_waits: open_waits(db, caller, repair),
    holding_up: held_up_by(db, caller, number, repair),
    allowed: access.allowed_actions(db, caller, number, repair),
  }
}

fn ancestry(db: State, caller: Caller, cause: Cause) -> Ancestry {
  Ancestry {
    cause: Mention(cause.repair, access.repair(db, caller, cause.repair)),
    origin: Mention(cause.origin, access.repair(db, caller, cause.origin)),
  }
}

fn caused_by(db: State, caller: Caller, number: Int, room_id: Str) -> List<Caused> {
  claim are_follow_ups_of(db, number, result)

  standing = access.follow_ups_to(db, caller, number).filter(row => row.1.status is not :withdrawn)
  standing.map(((other, repair)) => Caused {
    number: other,
    title: repair.work.title,
    status: repair.status,
    other_room: if repair.work.room_id == room_id {
      none
    } else {
      access.room_of(db, caller, repair).name
    },
  })
}

fn open_waits(db: State, caller: Caller, repair: Repair) -> List<Related> {
  claim every other: Int {
    (any it in result { it.number == other })
      == (repair.status is :open | :done
        and repair.waits_for.has(other)
        and holds.is_open(db, other))
  }

  if repair.status is :accepted | :withdrawn { return [] }
  related(db, caller, access.open_waits(db, caller, repair))
}

fn held_up_by(db: State, caller: Caller, number: Int, repair: Repair) -> List<Mention> {
  claim every other: Int {
    (any it in result { it.number == other })
      == (repair.status is :open and db.waits(other, number) and holds.is_open(db, other))
  }

  if repair.status is not :open { return [] }
  access.open_waiters(db, caller, number).map(row => Mention(row.0, row.1))
}

fn Mention.new(number: Int, repair: Repair) -> Mention {
  Mention { number, title: repair.work.title }
}

pub fn related(db: State, caller: Caller, rows: [(Int, Repair)]) -> List<Related> {
  rows.map(row => Related(db, caller, row.0, row.1))
}

pub fn Related.new(db: State, caller: Caller, number: Int, repair: Repair) -> Related {
  Related {
    number,
    title: repair.work.title,
    status: repair.status,
    room: access.room_of(db, caller, repair).name,
    contractor: people.name_tag(db, repair.work.contractor_id).name,
  }
}

pub fn summarize_all(db: State, caller: Caller, rows: [(Int, Repair)]) -> List<RepairSummary> {
  proved require every row in rows { db.repairs.row(row.0) == row.1 }
  claim if lineage.is_traceable(db) {
    succeeds
      and result.size == rows.size
      and every i in 0..rows.size { result[i].number == rows[i].0 and is_truthful(db, result[i]) }
  }

  rows.map(((number, repair)) => summarize(db, caller, number, repair))
}

export query in_room(user: User, db: State, room_id: Text) -> List<RepairSummary> {
  claim if lineage.is_traceable(db) {
    succeeds and every shown in result { is_truthful(db, shown) }
  }

  // An inspection misses no repair in the room, and has none from another.
  claim if lineage.is_traceable(db) {
    succeeds and every number: Int {
      (db.repairs.row(number)?.work.room_id == room_id)
        == (any shown in result { shown.number == number })
    }
  }

  caller = access.viewer(user)
  summarize_all(db, caller, access.repairs_in(db, caller, room_id))
}

export query summary(user: User, db: State, number: Int) -> RepairSummary {
  claim if lineage.is_traceable(db) and db.repairs.row(number) is not none {
    succeeds and result.number == number and is_truthful(db, result)
  }

  caller = access.viewer(user)
  summarize(db, caller, number, access.repair(db, caller, number))
}
