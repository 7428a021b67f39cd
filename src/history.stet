// A repair's history. Every change to a repair is saved by `record`, so none is left out of it.
import server/backend { Tx }
import server/private_rows { Private }
import ../share/wording { Note }
import ./access { Caller }
import ./state { Deed, Event, Repair, State }

pub fn record(edit db: State, tx: Tx, number: Int, repair: Repair, deed: Deed, note: Note? = none) {
  revision = repair.revision + 1
  db.repairs.put(number, Repair { ..repair, revision })
  db.history.insert((number, revision), Event { at: tx.now, by: tx.user_id, deed })
  if note is some(text) {
    db.notes.insert((number, revision), Private(repair.work.contractor_id, text))
  }
}

// The reason is none for a caller who may not read it.
pub data Setback { reason: Text? }

// Returns why an open repair has to be done again, if a manager has turned it down. A contractor
// who marks it done and takes that back still has the same thing to put right.
pub fn setback(db: State, caller: Caller, number: Int) -> Setback? {
  events = access.events(db, caller, number)
  verdicts =
    events.filter(((_, event)) => event.deed is :accepted | :sent_back | :withdrawn | :reopened)
  (key, latest) = try verdicts.last()
  was_accepted = verdicts.get(verdicts.size - 2) is some((_, earlier)) and earlier.deed is :accepted
  if latest.deed is :sent_back or (latest.deed is :reopened and was_accepted) {
    return Setback { reason: access.note(db, caller, key) }
  }

  none
}
