// Proves that a repair's history and its summary are the same for a contractor, whatever is in a
// note that was saved for another, unless it says why a repair that's now theirs was sent back or
// reopened. A reason, and what's said with "done", are notes too. Nothing calls this code, and
// privacy.tests tries every other route.
import server/backend { User }
import server/private_rows { Private }
import ./history
import ./repairs
import ./roles { Role }
import ./saved_text { Note }
import ./state { State }

// Other words for the note that has this key.
pub data Rewording { key: (Int, Int), text: Note }

// This doesn't ask access.stet who may read the note, or a mistake there would change the claims
// too.
fn reword_if_hidden(edit db: State, user: User, rewording: Rewording) {
  note = db.notes.get(rewording.key) else return
  is_inherited = db.history.get(rewording.key)?.deed is some(:sent_back | :reopened)
    and db.repairs.get(rewording.key.0)?.work.contractor_id == user.id
  if user.role < Role.manager.rank() and user.id != note.owner and not is_inherited {
    db.notes.put(rewording.key, Private(note.owner, rewording.text))
  }
}

// A refusal could give a note away too.
type Outcome<T, E> = replied(T) | refused(E)

fn outcome<T, E>(ask: fn() -> T fails E) -> Outcome<T, E> {
  :replied(ask() catch refusal { return :refused(refusal) })
}

pub fn history_hides_notes(
  edit db: State,
  user: User,
  other: Rewording,
  number: Int,
) -> ProofOnly<Bool> fails nothing {
  claim result

  before = outcome(() => history.of_repair(user, db, number))
  reword_if_hidden(edit db, user, other)
  after = outcome(() => history.of_repair(user, db, number))
  proof_only(identical(before, after))
}

pub fn summary_hides_notes(
  edit db: State,
  user: User,
  other: Rewording,
  number: Int,
) -> ProofOnly<Bool> fails nothing {
  claim result

  before = outcome(() => repairs.summary(user, db, number))
  reword_if_hidden(edit db, user, other)
  after = outcome(() => repairs.summary(user, db, number))

  // The proof is much quicker one part at a time.
  prove (before is :replied(_)) == (after is :replied(_))
  prove if before is :replied(_) { identical(before, after) } by {
    if (before, after) is (:replied(a), :replied(b)) {
      prove a.last_word == b.last_word
      prove a.setback == b.setback
      prove a.ancestry == b.ancestry
      prove a.caused == b.caused
      prove a.is_held == b.is_held
      prove a.open_waits == b.open_waits
      prove a.holding_up == b.holding_up
      prove a.allowed == b.allowed
    }
  }

  proof_only(identical(before, after))
}
