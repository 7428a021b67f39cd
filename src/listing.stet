// Putting work on the list, and correcting it.
import calls { Edit }
import time
import server/backend { Tx, User }
import server/members { Member }
import ../share/wording { Description, Title }
import ./access
import ./circles
import ./evidence
import ./history
import ./people { NameTag }
import ./roles
import ./saved_text
import ./state { Cause, database, Event, Repair, State, Work }
import ./waits

// Work as a form has it, before its room, its contractor and its date have been checked.
pub data WorkOrder {
  title: Title,
  description: Description = "",
  room_id: Text,
  contractor_id: Text,
  due: time.Date? = none,
}

// Returns the new repair's number.
export mutation add_defect(
  edit db: State,
  edit tx: Tx,
  order: WorkOrder,
  waits_for: List<Int> = [],
) -> Int {
  claim if succeeds { waits.are_saved(db, result, waits_for) }

  _ = access.manager(tx, "list a defect")
  add_repair(edit db, tx, order, cause: none, waits_for)
}

pub fn add_repair(
  edit db: State,
  tx: Tx,
  order: WorkOrder,
  cause: Cause?,
  waits_for: [Int],
) -> Int {
  claim if succeeds and circles.is_untangled(old db) { circles.is_untangled(db) }

  check_room(db, order.room_id)
  check_contractor(db, tx, order.contractor_id)
  check_due(order.due, tx.now)
  number = db.repairs.size() + 1
  if db.repairs.has(number) {
    panic("repairs are numbered from 1, and none is ever deleted")
  }

  repair = Repair { work: order.as_work(), cause, waits_for: waits.checked(db, waits_for) }
  history.record(edit db, tx, number, repair, Event(tx, :listed))
  proof circles.looking_ahead_is_safe(old db, db, other => other != number)
  number
}

export query order_of(user: User, db: State, number: Int) -> WorkOrder {
  WorkOrder(access.repair(db, access.viewer(user), number).work)
}

// Only what's changed is checked, so a typo can be mended in a repair that's overdue.
export mutation change(
  edit db: State,
  edit tx: Tx,
  number: Int,
  changes: Edit<WorkOrder>,
) -> WorkOrder {
  repair = access.repair_for(db, tx, number, :change)
  saved = WorkOrder(repair.work)
  order = changes.over(saved)
  if order == saved { return order }

  is_reassigned = order.contractor_id != saved.contractor_id
  check_room(db, order.room_id)
  if is_reassigned { check_contractor(db, tx, order.contractor_id) }
  if order.due != saved.due { check_due(order.due, tx.now) }
  work = order.as_work()
  history.record(edit db, tx, number, Repair { ..repair, work }, event_for(tx, repair.work, work))
  if is_reassigned { evidence.keep_photos_of(edit db, number) }
  order
}

// One save is one event, even if it both edits a repair and gives it to someone else.
fn event_for(tx: Tx, was: Work, now: Work) -> Event {
  (from, to) = (was.contractor_id, now.contractor_id)
  if to == from { return Event(tx, :edited) }
  is_also_edited = now != Work { ..was, contractor_id: to }
  Event { ..Event(tx, :handed_over(from, to)), is_also_edited }
}

fn WorkOrder.new(work: Work) -> WorkOrder {
  Work { title, description, room_id, contractor_id, due } = work
  shown: Title = Title.of(title) else saved_text.stand_in
  WorkOrder { title: shown, description, room_id, contractor_id, due }
}

fn WorkOrder.as_work(self) -> Work {
  WorkOrder { title, description, room_id, contractor_id, due } = self
  Work { title, description, room_id, contractor_id, due }
}

fn check_room(db: State, id: Str) {
  if not db.rooms.has(id) {
    fail calls.invalid("That room isn't on the site. Choose another.")
  }
}

fn check_contractor(db: State, tx: Tx, id: Str) {
  if db.profiles.has(id) and tx.members.get(id) is some(member) and takes_work(member) { return }
  fail calls.invalid("That contractor isn't working on this site. Choose another.")
}

fn takes_work(member: Member) -> Bool {
  roles.with_rank(member.role) is :contractor and not member.disabled
}

// The server doesn't know the site's time zone, so a day has only passed once it has everywhere.
fn check_due(due: time.Date?, now: Moment) {
  if due is some(day) and day < time.date(now - 12h) {
    fail calls.invalid("That date has already passed.", field: "due")
  }
}

// ## What a form can choose from

pub data RoomChoice { key id: Text, name: Text }
pub data ContractorChoice { key id: Text, tag: NameTag }
pub data Choices { rooms: List<RoomChoice>, contractors: List<ContractorChoice> }

export query choices(user: User) -> Choices {
  contractors = database.members().list().items.filter(takes_work)
  db = database.state()
  Choices {
    rooms: access.rooms(db, access.viewer(user))
      .map(((id, room)) => RoomChoice { id, name: room.name }),
    contractors: contractors.map(it => ContractorChoice {
      id: it.id,
      tag: people.name_tag(db, it.id),
    }),
  }
}
