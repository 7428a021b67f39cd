// A repair's history. Every change to a repair is saved by `record`, so none is left out of it.
import calls { Seen }
import server/backend { Tx, User }
import server/private_rows { Private }
import ../share/wording { Note }
import ./access { Caller }
import ./people
import ./repairs { Version }
import ./state { Event, Repair, State }

pub fn record(
  edit db: State,
  tx: Tx,
  number: Int,
  repair: Repair,
  event: Event,
  note: Note? = none,
) {
  access.check_event(db, tx, number, repair, event.deed, has_note: note is not none)
  revision = repair.revision + 1
  db.repairs.put(number, Repair { ..repair, revision })
  db.history.insert((number, revision), event)
  if note is some(text) {
    db.notes.insert((number, revision), Private(repair.work.contractor_id, text))
  }
}

// This takes a Seen, so that a note isn't shown to someone who has just been given the repair.
export mutation add_note(edit db: State, edit tx: Tx, seen: Seen<Version>, note: Note) {
  (number, repair) = repairs.as_seen(db, tx, seen, :add_to)
  record(edit db, tx, number, repair, Event(tx, :noted), note)
}

pub data Entry { key revision: Int, at: Moment, who: Text, what: Text, note: Text? }

export query of_repair(user: User, db: State, number: Int) -> List<Entry> {
  // Nobody is left to do a repair without being told why it came back.
  claim succeeds
    and if db.repairs.row(number)?.work.contractor_id == user.id {
      every revision: Int {
        is_reason = db.history.row((number, revision))?.deed is some(:sent_back | :reopened)
        if is_reason and db.notes.row((number, revision)) is not none {
          any shown in result { shown.revision == revision and shown.note is not none }
        }
      }
    }

  caller = access.viewer(user)
  entries = access.events(db, caller, number).map(((key, event)) => entry(db, caller, key, event))
  entries.filter_map(it => it)
}

// Returns none for a mere note that the caller may not read.
fn entry(db: State, caller: Caller, key: (Int, Int), event: Event) -> Entry? {
  note = access.note(db, caller, key)
  if event.deed is :noted and note is none { return none }
  who = people.name_tag(db, event.by).name
  Entry { revision: key.1, at: event.at, who, what: describe(db, event), note }
}

// Returns a note that nothing has followed yet, which a list shows so that it isn't missed.
pub fn last_word(db: State, caller: Caller, number: Int, revision: Int) -> Text? {
  event = try access.event(db, caller, (number, revision))
  if event.deed is not :noted | :marked_done { return none }
  "{people.name_tag(db, event.by).name}: {try access.note(db, caller, (number, revision))}"
}

fn describe(db: State, event: Event) -> Text {
  match event.deed {
    :listed => "listed it"
    :edited => "edited it"
    :handed_over(_, to) if event.is_also_edited =>
      "edited it and gave it to {people.name_tag(db, to).name}"
    :handed_over(_, to) | :reassigned(to) => "gave it to {people.name_tag(db, to).name}"
    :waits_changed(added, removed) => describe_waits(added, removed)
    :noted => "left a note"
    :marked_done => "marked it done"
    :taken_back => "said it isn't done yet"
    :accepted => "accepted it"
    :sent_back => "sent it back"
    :withdrawn => "withdrew it"
    :reopened => "reopened it"
  }
}

fn describe_waits(added: [Int], removed: [Int]) -> Text {
  var parts = List<Text>()
  if not added.is_empty() { parts.push("made it wait for {in_words(added)}") }
  if not removed.is_empty() { parts.push("stopped it waiting for {in_words(removed)}") }
  parts.join(", and ")
}

fn in_words(numbers: [Int]) -> Text { numbers.map(number => "#{number}").join(", ") }

// The reason is none for a caller who may not read it.
pub data Setback { reason: Text? }

// Returns why an open repair has to be done again, if a manager has turned it down. A contractor
// who marks it done and takes that back still has the same thing to put right.
pub fn setback(db: State, caller: Caller, number: Int) -> Setback? {
  events = access.events(db, caller, number)
  verdicts =
    events.filter(((_, event)) => event.deed is :accepted | :sent_back | :withdrawn | :reopened)
  (key, latest) = try verdicts.last()
  was_accepted = verdicts.get(verdicts.size - 2) is some((_, earlier)) and earlier.deed is :accepted
  if latest.deed is :sent_back or (latest.deed is :reopened and was_accepted) {
    return Setback { reason: access.note(db, caller, key) }
  }

  none
}
