// A repair's history. Every change to a repair is saved by `record`, so none is left out of it.
import server/backend { Tx }
import server/private_rows { Private }
import ../share/wording { Note }
import ./state { Deed, Event, Repair, State }

pub fn record(edit db: State, tx: Tx, number: Int, repair: Repair, deed: Deed, note: Note? = none) {
  revision = repair.revision + 1
  db.repairs.put(number, Repair { ..repair, revision })
  db.history.insert((number, revision), Event { at: tx.now, by: tx.user_id, deed })
  if note is some(text) {
    db.notes.insert((number, revision), Private(repair.work.contractor_id, text))
  }
}
