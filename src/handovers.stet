// Who has had a repair. That's read from its history, which is true and is never rewritten.
import ./state { Event, State }

// ## What the records show

pub spec fn has_changed_hands(db: State, number: Int) -> Bool {
  any id: Text { was_given_to(db, number, id) }
}

// Each of these shows that a repair has been someone's. A photo doesn't, since whoever added it may
// have been a manager then.
pub spec fn is_on_record(db: State, number: Int, id: Str) -> Bool {
  db.repairs.row(number)?.work.contractor_id == id
    or was_given_to(db, number, id)
    or was_taken_from(db, number, id)
    or was_marked_done_by(db, number, id)
    or has_note_for(db, number, id)
    or has_damage_by(db, number, id)
}

pub spec fn was_given_to(db: State, number: Int, id: Str) -> Bool {
  any key: (Int, Int) {
    key.0 == number
      and db.history.row(key)?.deed is some(:handed_over(_, to) | :reassigned(to))
      and to == id
  }
}

pub spec fn was_taken_from(db: State, number: Int, id: Str) -> Bool {
  any key: (Int, Int) {
    key.0 == number and db.history.row(key)?.deed is some(:handed_over(from, _)) and from == id
  }
}

spec fn was_marked_done_by(db: State, number: Int, id: Str) -> Bool {
  any key: (Int, Int) {
    key.0 == number and db.history.row(key) is some(it) and it.deed is :marked_done and it.by == id
  }
}

spec fn has_note_for(db: State, number: Int, id: Str) -> Bool {
  any key: (Int, Int) { key.0 == number and db.notes.row(key)?.owner == id }
}

spec fn has_damage_by(db: State, number: Int, id: Str) -> Bool {
  any other: Int {
    db.repairs.row(other)?.cause is some(it) and it.repair == number and it.contractor_id == id
  }
}

// ## Reading them

pub fn has_had(db: State, number: Int, id: Str) -> Bool {
  claim if result { is_on_record(db, number, id) }
  claim if was_given_to(db, number, id) or was_taken_from(db, number, id) { result }

  db.repairs.get(number)?.work.contractor_id == id or contractors(db, number).has(id)
}

// Returns all who have had a repair that has changed hands, and nobody for one that hasn't.
pub fn contractors(db: State, number: Int) -> Set<Text> {
  claim (result.size > 0) == has_changed_hands(db, number)
  claim every id in result { is_on_record(db, number, id) }
  claim every id: Text {
    if was_given_to(db, number, id) or was_taken_from(db, number, id) { result.has(id) }
  }

  later = given_to(db, number)
  if later.is_empty() { return Set() }
  prove was_given_to(db, number, later[0])
  earlier = taken_from(db, number)
  unsaved = if earlier.size < later.size { traces(db, number) } else { List<Text>() }
  Set.of(unsaved + earlier + later)
}

fn given_to(db: State, number: Int) -> List<Text> {
  claim every id: Text { result.has(id) == was_given_to(db, number, id) }

  events(db, number).filter_map(row => {
    if row.1.deed is :handed_over(_, to) | :reassigned(to) { some(to) } else { none }
  })
}

fn taken_from(db: State, number: Int) -> List<Text> {
  claim every id: Text { result.has(id) == was_taken_from(db, number, id) }

  events(db, number).filter_map(row => {
    if row.1.deed is :handed_over(from, _) { some(from) } else { none }
  })
}

// Earlier releases didn't save whom a repair was taken from, so its first contractor is known only
// by what was saved while they had it.
fn traces(db: State, number: Int) -> List<Text> {
  claim every id in result { is_on_record(db, number, id) }

  finishers = events(db, number).filter(row => row.1.deed is :marked_done).map(row => row.1.by)
  prove every id in finishers { was_marked_done_by(db, number, id) }
  owners = db.notes.all().under(number).to_list().map(row => row.1.owner)
  prove every id in owners { has_note_for(db, number, id) }
  follow_ups = db.repairs.all_with_key(it => it.cause, number).to_list()
  prove every row in follow_ups {
    db.repairs.row(row.0) == row.1 and row.1.cause?.repair == number
  }

  blamed = follow_ups.filter_map(row => row.1.cause?.contractor_id)
  prove every id in blamed { has_damage_by(db, number, id) }
  finishers + owners + blamed
}

fn events(db: State, number: Int) -> List<((Int, Int), Event)> {
  claim every row in result { row.0.0 == number and db.history.row(row.0) == row.1 }

  db.history.all().under(number).to_list()
}
