// Who may see and do what. Queries and mutations get their rows from these functions, and don't
// test the caller themselves.
import calls
import server/backend { Tx, User }
import server/private_rows
import ../share/status { Status }
import ./event_limit { max_events }
import ./evidence
import ./follow_up_limit
import ./handovers
import ./people
import ./roles { Role }
import ./state { Deed, Event, Photo, Repair, Room, State }

// Someone who is signed in. Only this module can make one, so no code can ask as someone else.
pub check Caller { pub readonly id: Text, pub readonly is_manager: Bool }

pub fn viewer(user: User) -> Caller {
  Caller { id: user.id, is_manager: user.role >= Role.manager.rank() }
}

// A mutation goes by its Tx, since that's who the rules are about.
pub fn actor(tx: Tx) -> Caller {
  Caller { id: tx.user_id, is_manager: tx.role >= Role.manager.rank() }
}

// `deed` finishes the sentence that anyone else is refused with.
pub fn manager(tx: Tx, deed: Str) -> Caller {
  caller = actor(tx)
  if not caller.is_manager { fail calls.forbidden("Only the site manager can {deed}.") }
  caller
}

// ## Rooms

pub fn rooms(db: State, _: Caller) -> List<(Text, Room)> { db.rooms.all().to_list() }

pub fn room(db: State, _: Caller, id: Str) -> Room {
  db.rooms.get(id) else fail calls.not_found("There's no such room. It may have been removed.")
}

pub fn room_of(db: State, _: Caller, saved: Repair) -> Room {
  db.rooms.get(saved.work.room_id) else panic("every repair has a room")
}

// ## Seeing repairs
// Everyone sees all of them, since each trade has to know what the others are holding up.

pub fn all_repairs(db: State, _: Caller) -> List<(Int, Repair)> {
  claim every row in result { db.repairs.row(row.0) == row.1 }

  db.repairs.all().to_list()
}

pub fn repairs_in(db: State, _: Caller, room_id: Str) -> List<(Int, Repair)> {
  claim every row in result {
    db.repairs.row(row.0) == row.1 and row.1.work.room_id == room_id
  }

  claim every number: Int {
    if db.repairs.row(number)?.work.room_id == room_id {
      any row in result { row.0 == number }
    }
  }

  db.repairs.all_with_key(it => it.room, room_id).to_list()
}

pub fn repairs_of(db: State, _: Caller, contractor_id: Str) -> List<(Int, Repair)> {
  claim every row in result {
    db.repairs.row(row.0) == row.1 and row.1.work.contractor_id == contractor_id
  }

  claim every number: Int {
    if db.repairs.row(number)?.work.contractor_id == contractor_id {
      any row in result { row.0 == number }
    }
  }

  db.repairs.all_with_key(it => it.contractor, contractor_id).to_list()
}

// Returns those that this repair caused itself, and not what they caused in turn.
pub fn follow_ups_to(db: State, _: Caller, number: Int) -> List<(Int, Repair)> {
  claim every row in result {
    db.repairs.row(row.0) == row.1 and row.1.cause?.repair == number
  }

  claim every other: Int {
    if db.repairs.row(other)?.cause?.repair == number {
      any row in result { row.0 == other }
    }
  }

  db.repairs.all_with_key(it => it.cause, number).to_list()
}

// Returns every follow-up that traces back to this original defect.
pub fn descendants_of(db: State, _: Caller, origin: Int) -> List<(Int, Repair)> {
  claim every row in result {
    db.repairs.row(row.0) == row.1 and row.1.cause?.origin == origin
  }

  claim every i in 1..result.size { result[i - 1].0 < result[i].0 }
  claim every number: Int {
    if db.repairs.row(number)?.cause?.origin == origin {
      any row in result { row.0 == number }
    }
  }

  db.repairs.all_with_key(it => it.origin, origin).to_list()
}

pub fn repairs_numbered(db: State, _: Caller, numbers: [Int]) -> List<(Int, Repair)> {
  claim every row in result { db.repairs.row(row.0) == row.1 and numbers.has(row.0) }
  claim every number in numbers {
    if db.repairs.row(number) is not none {
      any row in result { row.0 == number }
    }
  }

  db.repairs.get_all(numbers)
}

// If this repair is open too, these are what's holding it up.
pub fn open_waits(db: State, caller: Caller, saved: Repair) -> List<(Int, Repair)> {
  repairs_numbered(db, caller, saved.waits_for).filter(row => row.1.status is :open)
}

pub fn is_held(db: State, _: Caller, saved: Repair) -> Bool {
  saved.status is :open and saved.waits_for.any(other => db.repairs.get(other)?.status == :open)
}

// Returns the repairs that directly wait for this one, by number.
pub fn waiting_for(db: State, _: Caller, number: Int) -> List<(Int, Repair)> {
  claim every row in result {
    db.repairs.row(row.0) == row.1 and row.1.waits_for.has(number)
  }

  claim every other: Int {
    if db.repairs.row(other) is some(waiter) and waiter.waits_for.has(number) {
      any row in result { row.0 == other }
    }
  }

  db.repairs.all_with_key(it => it.waits_for, number).to_list()
}

// If this repair is open too, it's holding these up.
pub fn open_waiters(db: State, caller: Caller, number: Int) -> List<(Int, Repair)> {
  waiting_for(db, caller, number).filter(row => row.1.status is :open)
}

pub fn repair(db: State, _: Caller, number: Int) -> Repair {
  db.repairs.get(number) else fail calls.not_found("There's no repair with that number.")
}

// Returns a repair's history, oldest first. Each event's key is also that of its note.
pub fn events(db: State, _: Caller, number: Int) -> List<((Int, Int), Event)> {
  db.history.all().under(number).to_list()
}

pub fn event(db: State, _: Caller, key: (Int, Int)) -> Event? { db.history.get(key) }

// What a manager thinks of someone's work is no business of the other trades. But whoever has a
// repair needs to know what was found wrong with it.
pub fn note(db: State, caller: Caller, key: (Int, Int)) -> Text? {
  spec has_repair = db.repairs.row(key.0)?.work.contractor_id == caller.id
  spec is_reason = db.history.row(key)?.deed is some(:sent_back | :reopened)
  claim (result is not none)
    == (db.notes.row(key) is some(row)
      and (caller.is_manager or row.owner == caller.id or (is_reason and has_repair)))

  stored = try db.notes.get(key)
  reads_for_owner = caller.is_manager or is_handed_on_to(db, caller, key)
  reader = private_rows.read_as(if reads_for_owner { stored.owner } else { caller.id })
  Text(try stored.read(reader))
}

fn is_handed_on_to(db: State, caller: Caller, key: (Int, Int)) -> Bool {
  db.history.get(key)?.deed is some(:sent_back | :reopened)
    and db.repairs.get(key.0)?.work.contractor_id == caller.id
}

// ## Changing repairs

// To `add_to` a repair is to give it a note or a photo.
pub type Action =
  | mark_done
  | take_back
  | accept
  | send_back
  | withdraw
  | reopen
  | record_follow_up
  | add_to
  | change

// A call is refused for the first of these that applies:
// 1. A `Refusal`, which also keeps the page from offering the action.
// 2. A screen that's out of date, which `repairs.as_seen` finds.
// 3. One of the two in `check_event`, for which the action is still offered.
type Refusal = said(Str) | held

// Returns the repair if the caller may do `action` to it. Otherwise the page shows why they may
// not.
pub fn repair_for(db: State, tx: Tx, number: Int, action: Action) -> Repair {
  caller = actor(tx)
  found = repair(db, caller, number)
  has_had = is_contractor_who_has_had(db, caller, number)
  why = refusal(db, caller, found, has_had, action) else return found
  fail calls.forbidden(match why {
    :said(reason) => Text(reason)
    :held => "#{number} can't be marked done yet. It's held up by {holders(db, caller, found)}."
  })
}

fn holders(db: State, caller: Caller, saved: Repair) -> Text {
  named = open_waits(db, caller, saved).map(((number, holder)) => {
    contractor = people.name_tag(db, holder.work.contractor_id).name
    "#{number} {holder.work.title} ({room_of(db, caller, holder).name}, {contractor})"
  })

  named.join(" and ")
}

// The page offers these, so it never has to test who is looking.
pub fn allowed_actions(db: State, caller: Caller, number: Int, saved: Repair) -> List<Action> {
  has_had = is_contractor_who_has_had(db, caller, number)
  Action.all.filter(action => refusal(db, caller, saved, has_had, action) is none)
}

fn is_contractor_who_has_had(db: State, caller: Caller, number: Int) -> Bool {
  not caller.is_manager and handovers.has_had(db, number, caller.id)
}

fn refusal(db: State, caller: Caller, saved: Repair, has_had: Bool, action: Action) -> Refusal? {
  // `State.rules` would hold if everything were refused, so these say exactly what's let through.
  spec is_own = saved.work.contractor_id == caller.id
  claim if action is :mark_done {
    (result is none) == (is_own and saved.status is :open and not is_held(db, caller, saved))
  }

  claim if action is :accept {
    (result is none) == (caller.is_manager and not is_own and saved.status is :done)
  }

  claim if action is :send_back {
    (result is none) == (caller.is_manager and saved.status is :done)
  }

  claim if action is :record_follow_up {
    (result is none)
      == ((caller.is_manager or is_own or has_had) and saved.status is not :withdrawn)
  }

  // Whatever actions are added, no contractor can touch another's repair, except to own up to
  // damage.
  claim if result is none and action is not :record_follow_up { caller.is_manager or is_own }

  is_theirs = saved.work.contractor_id == caller.id or (has_had and action is :record_follow_up)
  if wrong_person(action, caller.is_manager, is_theirs) is some(reason) { return :said(reason) }
  if wrong_moment(action, saved.status) is some(reason) { return :said(reason) }
  if action is :mark_done and is_held(db, caller, saved) { :held } else { none }
}

// In both tables, the first row that matches wins.
table wrong_person(action: Action, is_manager: Bool, is_theirs: Bool) -> Str? {
  :record_follow_up or :add_to | _     | true  => none
  :record_follow_up or :add_to | false | false => "That repair is another contractor's."
  :mark_done or :take_back     | _     | true  => none
  :mark_done or :take_back     | _     | false => "Only its own contractor can say if a repair is done."
  :accept                      | true  | true  => "You can't accept your own repair."
  _                            | true  | _     => none
  :accept                      | false | _     => "Only the site manager can accept a repair."
  _                            | false | _     => "Only the site manager can do that."
}

table wrong_moment(action: Action, status: Status) -> Str? {
  :add_to                             | _                           => none
  :record_follow_up                   | :open or :done or :accepted => none
  :mark_done or :withdraw or :change  | :open                       => none
  :take_back or :accept or :send_back | :done                       => none
  :reopen                             | :accepted or :withdrawn     => none
  _                                   | :open                       => "That repair is open at the moment."
  _                                   | :done                       => "That repair is already marked done."
  _                                   | :accepted                   => "That repair has been accepted."
  _                                   | :withdrawn                  => "That repair has been withdrawn."
}

// `history.record` asks this before it saves any event. These two are refused but still offered,
// so that whoever tries is told why, and what to do instead.
pub fn check_event(db: State, tx: Tx, number: Int, saved: Repair, deed: Deed, has_note: Bool) {
  caller = actor(tx)
  is_limited = (has_note or deed is :taken_back) and not caller.is_manager
  if is_limited and event_limit.is_reached(db, number, caller.id) {
    fail calls.invalid(
      "You've made {max_events} entries in #{number}'s history, so you can't add a note or take back “done”. You can still mark it done without a note."
    )
  }

  if deed is :reopened and tx.members.get(saved.work.contractor_id) is none {
    name = people.name_tag(db, saved.work.contractor_id).name
    fail calls.invalid(
      "{name}'s invitation was withdrawn. List this repair again for someone else."
    )
  }
}

// ## Damage

pub fn must_say_who_caused(db: State, caller: Caller, number: Int) -> Bool {
  caller.is_manager and handovers.has_changed_hands(db, number)
}

// Returns whom a follow-up that's recorded by itself is counted against.
pub fn whom_to_blame(db: State, tx: Tx, number: Int, named: Text?) -> Text {
  caller = actor(tx)
  culprit = repair_for(db, tx, number, :record_follow_up)
  id = named else {
    if must_say_who_caused(db, caller, number) {
      fail calls.invalid("This repair has had more than one contractor. Say who caused the damage.")
    }

    return if caller.is_manager { culprit.work.contractor_id } else { caller.id }
  }

  if not caller.is_manager and id != caller.id {
    fail calls.forbidden("Only the site manager can put damage down to someone else.")
  }

  if not handovers.has_had(db, number, id) {
    fail calls.invalid("There's no record that they ever had this repair.")
  }

  id
}

// This goes after a follow-up is listed, so that it's counted.
pub fn check_follow_up_limit(db: State, tx: Tx) {
  caller = actor(tx)
  if not caller.is_manager and follow_up_limit.is_exceeded(db, caller.id) {
    fail calls.invalid("You've left too many follow-ups waiting. Ask the manager to record more.")
  }
}

// ## Photos

pub fn photos_of(db: State, _: Caller, number: Int) -> List<(Text, Photo)> {
  db.photos.all_with_key(it => it.repair, number).to_list()
}

pub fn photo(db: State, _: Caller, id: Str) -> Photo {
  db.photos.get(id) else fail calls.not_found("That photo has been removed.")
}

// Returns why the caller may not remove the photo, or none if they may.
pub fn refusal_to_remove(db: State, caller: Caller, saved: Photo) -> Str? {
  if caller.is_manager { return none }
  if saved.by != caller.id {
    return "Only the site manager can remove someone else's photo."
  }

  if not evidence.includes(db, saved) { return none }
  "Only the site manager can remove it, since the repair has been accepted, sent back or reassigned."
}
