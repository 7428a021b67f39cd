// Moving a repair from open to accepted, and back again. Each mutation takes the version that its
// caller saw, so a screen that's out of date can't decide about work that has changed since.
import calls { Seen }
import server/backend { Tx }
import ../share/status { Status }
import ../share/wording { Description, Note }
import ./circles
import ./evidence
import ./follow_up_waits
import ./follow_ups
import ./history
import ./holds
import ./listing { WorkOrder }
import ./people
import ./repairs { Version }
import ./roles { Role }
import ./state { Event, Repair, State }
import ./waits

// The id only tells the rows of a form apart.
pub data Damage {
  key id: Int,
  order: WorkOrder,
  waits_for: List<Int> = [],       // the numbers of repairs that are already listed
  waits_for_rows: List<Int> = [],  // the ids of earlier rows of the same form
}

// What a contractor says as they finish.
pub data Report { note: Description = "", follow_ups: List<Damage> = [] }

// `State.rules` would hold if every call were refused, or did nothing. So the main ones claim that
// they work for the right person, on a screen that's up to date.
spec fn is_current(db: State, seen: Seen<Version>, status: Status) -> Bool {
  db.repairs.row(seen.value.number)?.revision == seen.value.revision
    and has_status(db, seen, status)
}

spec fn has_status(db: State, seen: Seen<Version>, status: Status) -> Bool {
  db.repairs.row(seen.value.number)?.status == status
}

spec fn is_own(db: State, tx: Tx, seen: Seen<Version>) -> Bool {
  db.repairs.row(seen.value.number)?.work.contractor_id == tx.user_id
}

spec fn is_manager(tx: Tx) -> Bool { tx.role >= Role.manager.rank() }

// The follow-ups are saved in the same change, or until they were, their room would look ready and
// those who have to wait for them would be free.
export mutation mark_done(edit db: State, edit tx: Tx, seen: Seen<Version>, report: Report) {
  claim if report.follow_ups.is_empty() {
    succeeds
      == (is_own(old db, old tx, seen)
        and is_current(old db, seen, :open)
        and not holds.is_held(old db, seen.value.number))
  }

  claim if succeeds {
    is_current(old db, seen, :open) and has_status(db, seen, :done)
  }

  claim if succeeds {
    adds_each(old db, db, old tx, seen.value.number, report.follow_ups)
  }

  (number, repair) = repairs.as_seen(db, tx, seen, :mark_done)
  done = Repair { ..repair, status: :done }
  history.record(edit db, tx, number, done, :marked_done, Note.of(report.note))

  proof circles.only_new_waits_tie_knots(old db, db)
  spec marked = db
  last_listed = db.repairs.size()
  var numbers_by_id = Map<Int, Int>()
  for added, damage in report.follow_ups {
    invariant identical(db.notes, marked.notes) and only_adds_follow_ups(marked, db, tx, number)
    invariant only_lists_new_repairs(marked, db, tx) and only_adds_fair_waits(marked, db)
    invariant if circles.is_untangled(old db) { circles.is_untangled(db) }
    invariant adds_each(marked, db, tx, number, report.follow_ups[..added])

    waits_for = damage.waits_for + rows_waited_for(damage, numbers_by_id)
    numbers_by_id[damage.id] =
      follow_ups.add(edit db, tx, number, damage.order, blamed_id: tx.user_id, waits_for)
  }

  follow_up_waits.add(edit db, tx, number, last_listed)
}

fn rows_waited_for(damage: Damage, numbers_by_id: Map<Int, Int>) -> List<Int> {
  damage.waits_for_rows.map(
    id => numbers_by_id.get(id) else fail calls.invalid(
      "“{damage.order.title}” can only wait for follow-ups that are above it."
    )
  )
}

// Each piece of damage is then open in the room that it's in, so that room can't look ready.
// It's counted against whoever reported it.
spec fn adds_each(before: State, after: State, tx: Tx, caused_by: Int, reported: [Damage]) -> Bool {
  after.repairs.size() == before.repairs.size() + reported.size and every number: Int {
    i = number - before.repairs.size() - 1
    if 0 <= i < reported.size {
      after.repairs.row(number) is some(added)
        and added.status is :open
        and added.cause?.repair == caused_by
        and added.cause?.contractor_id == tx.user_id
        and added.work.room_id == reported[i].order.room_id
        and added.work.contractor_id == reported[i].order.contractor_id
    }
  }
}

spec fn only_adds_follow_ups(before: State, after: State, tx: Tx, caused_by: Int) -> Bool {
  every number: Int {
    (was, now) = (before.repairs.row(number), after.repairs.row(number))
    now == was
      or (was is none
        and now?.cause?.repair == caused_by
        and now?.cause?.contractor_id == tx.user_id)
  }
}

spec fn only_adds_fair_waits(before: State, after: State) -> Bool {
  every number: Int {
    if before.repairs.row(number) is none and after.repairs.row(number) is some(added) {
      waits.are_few_and_in_order(added.waits_for)
    }
  }
}

spec fn only_lists_new_repairs(before: State, after: State, tx: Tx) -> Bool {
  every key: (Int, Int) {
    after.history.row(key) == before.history.row(key)
      or (after.history.row(key) == Event { at: tx.now, by: tx.user_id, deed: :listed }
        and key.1 == 1
        and before.repairs.row(key.0) is none
        and after.repairs.row(key.0)?.revision == 1)
  }
}

export mutation take_back(edit db: State, edit tx: Tx, seen: Seen<Version>) {
  (number, repair) = repairs.as_seen(db, tx, seen, :take_back)
  history.record(edit db, tx, number, Repair { ..repair, status: :open }, :taken_back)
}

export mutation accept(edit db: State, edit tx: Tx, seen: Seen<Version>) {
  claim succeeds
    == (is_manager(old tx) and not is_own(old db, old tx, seen) and is_current(old db, seen, :done))
  claim if succeeds { has_status(db, seen, :accepted) }

  (number, repair) = repairs.as_seen(db, tx, seen, :accept)
  history.record(edit db, tx, number, Repair { ..repair, status: :accepted }, :accepted)
  evidence.keep_photos_of(edit db, number)
}

export mutation send_back(edit db: State, edit tx: Tx, seen: Seen<Version>, reason: Note) {
  claim succeeds == (is_manager(old tx) and is_current(old db, seen, :done))
  claim if succeeds { has_status(db, seen, :open) }

  (number, repair) = repairs.as_seen(db, tx, seen, :send_back)
  history.record(edit db, tx, number, Repair { ..repair, status: :open }, :sent_back, reason)
  evidence.keep_photos_of(edit db, number)
}

export mutation withdraw(edit db: State, edit tx: Tx, seen: Seen<Version>, reason: Note) {
  (number, repair) = repairs.as_seen(db, tx, seen, :withdraw)
  history.record(edit db, tx, number, Repair { ..repair, status: :withdrawn }, :withdrawn, reason)
}

export mutation reopen(edit db: State, edit tx: Tx, seen: Seen<Version>, reason: Note) {
  (number, repair) = repairs.as_seen(db, tx, seen, :reopen)
  if tx.members.get(repair.work.contractor_id) is none {
    name = people.name_tag(db, repair.work.contractor_id).name
    fail calls.invalid(
      "{name}'s invitation was withdrawn. List this repair again for someone else."
    )
  }

  history.record(edit db, tx, number, Repair { ..repair, status: :open }, :reopened, reason)
}
