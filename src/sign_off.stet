// Moving a repair from open to accepted, and back again. Each mutation takes the version that its
// caller saw, so a screen that's out of date can't decide about work that has changed since.
import calls { Seen }
import server/backend { Tx }
import ../share/status { Status }
import ../share/wording { Description, has_words, Note }
import ./circles
import ./damage { Batch, Damage }
import ./event_limit
import ./evidence
import ./follow_up_promises { adds_each, delays_nobody_else, leaves_nobody_out }
import ./follow_ups
import ./history
import ./holds
import ./lineage
import ./repairs { Version }
import ./roles { Role }
import ./state { Event, Repair, State }

// What a contractor says as they finish.
pub data Report { note: Description = "", follow_ups: List<Damage> = [] }

// `State.rules` would hold if every call were refused, or did nothing. So the main ones claim that
// they work for the right person, on a screen that's up to date.
spec fn is_current(db: State, seen: Seen<Version>, status: Status) -> Bool {
  db.repairs.row(seen.value.number)?.revision == seen.value.revision
    and has_status(db, seen, status)
}

spec fn has_status(db: State, seen: Seen<Version>, status: Status) -> Bool {
  db.repairs.row(seen.value.number)?.status == status
}

spec fn is_own(db: State, tx: Tx, seen: Seen<Version>) -> Bool {
  db.repairs.row(seen.value.number)?.work.contractor_id == tx.user_id
}

spec fn is_manager(tx: Tx) -> Bool { tx.role >= Role.manager.rank() }

spec fn is_within_event_limit(db: State, tx: Tx, seen: Seen<Version>) -> Bool {
  is_manager(tx) or not event_limit.is_reached(db, seen.value.number, tx.user_id)
}

// The follow-ups are saved in the same change, or until they were, their room would look ready and
// those who have to wait for them would be free.
export mutation mark_done(edit db: State, edit tx: Tx, seen: Seen<Version>, report: Report) {
  claim if report.follow_ups.is_empty() {
    succeeds
      == (is_own(old db, old tx, seen)
        and is_current(old db, seen, :open)
        and not holds.is_held(old db, seen.value.number)
        and (not has_words(report.note) or is_within_event_limit(old db, old tx, seen)))
  }

  claim if succeeds {
    is_current(old db, seen, :open) and has_status(db, seen, :done)
  }

  claim if succeeds {
    adds_each(old db, db, seen.value.number, (old tx).user_id, report.follow_ups)
  }

  claim if succeeds and circles.is_untangled(old db) {
    batch = Batch { caused_by: seen.value.number, last_listed: (old db).repairs.size() }
    leaves_nobody_out(old db, db, batch)
  }

  claim if succeeds { delays_nobody_else(old db, db) }

  // These two are for the proofs of `State.invariants`.
  claim if succeeds and circles.is_untangled(old db) { circles.is_untangled(db) }
  claim if succeeds and lineage.is_traceable(old db) { lineage.is_traceable(db) }

  (number, repair) = repairs.as_seen(db, tx, seen, :mark_done)
  done = Repair { ..repair, status: :done }
  history.record(edit db, tx, number, done, Event(tx, :marked_done), Note.of(report.note))

  proof circles.only_new_waits_tie_knots(old db, db)
  follow_ups.add_all(edit db, tx, number, blamed_id: tx.user_id, report.follow_ups)
}

export mutation take_back(edit db: State, edit tx: Tx, seen: Seen<Version>) {
  claim succeeds
    == (is_own(old db, old tx, seen)
      and is_current(old db, seen, :done)
      and is_within_event_limit(old db, old tx, seen))
  claim if succeeds { has_status(db, seen, :open) }

  (number, repair) = repairs.as_seen(db, tx, seen, :take_back)
  open = Repair { ..repair, status: :open }
  history.record(edit db, tx, number, open, Event(tx, :taken_back))
}

export mutation accept(edit db: State, edit tx: Tx, seen: Seen<Version>) {
  claim succeeds
    == (is_manager(old tx) and not is_own(old db, old tx, seen) and is_current(old db, seen, :done))
  claim if succeeds { has_status(db, seen, :accepted) }

  (number, repair) = repairs.as_seen(db, tx, seen, :accept)
  accepted = Repair { ..repair, status: :accepted }
  history.record(edit db, tx, number, accepted, Event(tx, :accepted))
  evidence.keep_photos_of(edit db, number)
}

export mutation send_back(edit db: State, edit tx: Tx, seen: Seen<Version>, reason: Note) {
  claim succeeds == (is_manager(old tx) and is_current(old db, seen, :done))
  claim if succeeds { has_status(db, seen, :open) }

  (number, repair) = repairs.as_seen(db, tx, seen, :send_back)
  open = Repair { ..repair, status: :open }
  history.record(edit db, tx, number, open, Event(tx, :sent_back), reason)
  evidence.keep_photos_of(edit db, number)
}

export mutation withdraw(edit db: State, edit tx: Tx, seen: Seen<Version>, reason: Note) {
  (number, repair) = repairs.as_seen(db, tx, seen, :withdraw)
  withdrawn = Repair { ..repair, status: :withdrawn }
  history.record(edit db, tx, number, withdrawn, Event(tx, :withdrawn), reason)
}

export mutation reopen(edit db: State, edit tx: Tx, seen: Seen<Version>, reason: Note) {
  (number, repair) = repairs.as_seen(db, tx, seen, :reopen)
  open = Repair { ..repair, status: :open }
  history.record(edit db, tx, number, open, Event(tx, :reopened), reason)
}
