// Who has had a repair. That's read from its history, which is true and is never rewritten.
import ./state { Deed, Event, State }

pub fn has_changed_hands(db: State, number: Int) -> Bool {
  claim result == any key: (Int, Int) {
    key.0 == number and db.history.row(key)?.deed is some(:handed_over(_, _) | :reassigned(_))
  }

  events(db, number).any(row => row.1.deed is :handed_over(_, _) | :reassigned(_))
}

// A profile outlasts its account, so this has those who have left too.
pub fn contractors(db: State, number: Int) -> List<Text> {
  db.profiles.all().keys().filter(id => has_had(db, number, id))
}

pub fn has_had(db: State, number: Int, id: Str) -> Bool {
  // The rules share this function with the code, so these claims say what it means.
  spec is_named = db.repairs.row(number)?.work.contractor_id == id or any key: (Int, Int) {
    key.0 == number and match db.history.row(key)?.deed {
      some(:handed_over(from, to)) => id == from or id == to
      some(:reassigned(to)) => id == to
      else => false
    }
  }

  claim if is_named { result }
  claim if result and not is_named { has_gap(db, number) and has_left_trace(db, number, id) }

  db.repairs.get(number)?.work.contractor_id == id
    or events(db, number).any(row => is_party(id, row.1.deed))
    or (has_gap(db, number) and has_left_trace(db, number, id))
}

fn is_party(id: Str, deed: Deed) -> Bool {
  (deed is :handed_over(from, _) and from == id)
    or (deed is :handed_over(_, to) | :reassigned(to) and to == id)
}

// Earlier releases didn't save whom a repair was taken from. If one of them reassigned it, its
// first contractor is known only by the traces that they left.
pub fn has_gap(db: State, number: Int) -> Bool {
  events(db, number).any(row => row.1.deed is :reassigned(_))
}

// A photo doesn't count, since whoever added it may have been a manager then.
fn has_left_trace(db: State, number: Int, id: Str) -> Bool {
  history = events(db, number)
  note_owners = history.map(row => db.notes.get(row.0)?.owner)
  follow_ups = db.repairs.all_with_key(it => it.cause, number).to_list()
  history.any(row => row.1.deed is :marked_done and row.1.by == id)
    or note_owners.any(owner => owner == id)
    or follow_ups.any(row => row.1.cause?.contractor_id == id)
}

fn events(db: State, number: Int) -> List<((Int, Int), Event)> {
  claim every row in result { row.0.0 == number and db.history.row(row.0) == row.1 }

  db.history.all().under(number).to_list()
}
