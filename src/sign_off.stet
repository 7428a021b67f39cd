// Moving a repair from open to accepted, and back again. Each mutation takes the version that its
// caller saw, so a screen that's out of date can't decide about work that has changed since.
import calls { Seen }
import server/backend { Tx }
import ../share/wording { Description, Note }
import ./history
import ./repairs { Version }
import ./state { Repair, State }

// What a contractor says as they finish.
pub data Report { note: Description = "" }

export mutation mark_done(edit db: State, edit tx: Tx, seen: Seen<Version>, report: Report) {
  (number, repair) = repairs.as_seen(db, tx, seen, :mark_done)
  done = Repair { ..repair, status: :done }
  history.record(edit db, tx, number, done, :marked_done, Note.of(report.note))
}

export mutation take_back(edit db: State, edit tx: Tx, seen: Seen<Version>) {
  (number, repair) = repairs.as_seen(db, tx, seen, :take_back)
  history.record(edit db, tx, number, Repair { ..repair, status: :open }, :taken_back)
}

export mutation accept(edit db: State, edit tx: Tx, seen: Seen<Version>) {
  (number, repair) = repairs.as_seen(db, tx, seen, :accept)
  history.record(edit db, tx, number, Repair { ..repair, status: :accepted }, :accepted)
}

export mutation send_back(edit db: State, edit tx: Tx, seen: Seen<Version>, reason: Note) {
  (number, repair) = repairs.as_seen(db, tx, seen, :send_back)
  history.record(edit db, tx, number, Repair { ..repair, status: :open }, :sent_back, reason)
}

export mutation withdraw(edit db: State, edit tx: Tx, seen: Seen<Version>, reason: Note) {
  (number, repair) = repairs.as_seen(db, tx, seen, :withdraw)
  history.record(edit db, tx, number, Repair { ..repair, status: :withdrawn }, :withdrawn, reason)
}

export mutation reopen(edit db: State, edit tx: Tx, seen: Seen<Version>, reason: Note) {
  (number, repair) = repairs.as_seen(db, tx, seen, :reopen)
  history.record(edit db, tx, number, Repair { ..repair, status: :open }, :reopened, reason)
}
