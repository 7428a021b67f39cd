// What the server saves. Rows are held in memory, and each change is synced to a log on disk before
// the reply is sent. rules.stet says how they may change, and access.stet who may see them.
import time
import server/backend_uploads { SavedFile }
import server/members
import server/private_rows { Private }
import server/saved_state
import server/store
import ../share/status { Status }
import ../share/wording { Description, Floor, Trade }
import ./circles
import ./lineage
import ./roles { Role }
import ./rules
import ./saved_text { Note, RoomName, Title, UserName }

pub data Profile { name: UserName, trade: Trade }
pub data Room { name: RoomName, floor: Floor }

// What has to be done, where, by whom and by when.
pub data Work {
  title: Title,
  description: Description,
  room_id: Text,
  contractor_id: Text,
  due: time.Date?,
}

pub data Cause {
  repair: Int,          // the number of the repair that did the damage
  contractor_id: Text,  // whom the damage is counted against
  origin: Int,          // the number of the defect that began the chain, which may be the same
}

// A repair is a follow-up if it has a cause, and otherwise an original defect. Its `revision` is
// the number of events in its history.
pub data Repair {
  work: Work,
  cause: Cause?,
  status: Status = :open,
  revision: Int = 0,
  waits_for: List<Int> = [],  // the numbers of other repairs, in rising order
}

pub data RepairIndexes {
  room: store.Index<Text>,
  contractor: store.Index<Text>,
  cause: store.Index<Int>,
  origin: store.Index<Int>,
  unsettled: store.Index<Text>,  // follow-ups that are open or done, by who caused them
  waits_for: store.Index<Int>,
}

pub RepairIndexes is store.Indexes<Int, Repair> {
  fn add_keys(edit self, _number: Int, repair: Repair) {
    @room.add(repair.work.room_id)
    @contractor.add(repair.work.contractor_id)
    if repair.cause is some(cause) {
      @cause.add(cause.repair)
      @origin.add(cause.origin)
      if repair.status is :open | :done { @unsettled.add(cause.contractor_id) }
    }

    add_each(edit @waits_for, repair.waits_for)
  }
}

// A proof can follow an index only if its loop has a claim, which is simpler here by itself.
fn add_each(edit index: store.Index<Int>, keys: [Int]) {
  claim every key: Int { index.has(key) == ((old index).has(key) or keys.has(key)) }

  for at, added in keys {
    // The proof doesn't need this, but pruning it changes the loop, and so the saved index's code.
    invariant every key: Int {
      index.has(key) == ((old index).has(key) or keys[..at].has(key))
    }

    index.add(added)
  }
}

pub type Deed =
  | listed
  | edited
  | handed_over(from: Text, to: Text)
  | reassigned(to: Text)  // Earlier releases saved this in place of `handed_over`.
  | waits_changed(added: List<Int>, removed: List<Int>)
  | noted
  | marked_done
  | taken_back
  | accepted
  | sent_back
  | withdrawn
  | reopened

// `is_also_edited` says that a handover was saved with an edit. Earlier releases didn't save that.
pub data Event { at: Moment, by: Text, deed: Deed, is_also_edited: Bool = false }

pub fn Event.new(tx: saved_state.Tx, deed: Deed) -> Event {
  Event { at: tx.now, by: tx.user_id, deed }
}

// Earlier releases didn't save `is_evidence`, so ask evidence.stet.
pub data Photo { repair: Int, file: SavedFile, by: Text, at: Moment, is_evidence: Bool? = none }
pub data PhotoIndexes { repair: store.Index<Int> }

pub PhotoIndexes is store.Indexes<Text, Photo> {
  fn add_keys(edit self, _id: Text, photo: Photo) { @repair.add(photo.repair) }
}

pub type State {
  pub profiles: store.Table<Text, Profile> = store.Table(),  // by account id
  pub rooms: store.Table<Text, Room> = store.Table(),  // by id, which is in the order of adding
  // by number
  pub repairs: store.Table<Int, Repair, store.InMemory, RepairIndexes> = store.Table(),
  pub photos: store.Table<Text, Photo, store.InMemory, PhotoIndexes> = store.Table(),  // by id

  // These are by a repair's number and the revision that the event made. A note's owner is the
  // contractor who had the repair then.
  pub history: store.Table<(Int, Int), Event> = store.Table(),
  pub notes: store.Table<(Int, Int), Private<Note>> = store.Table(),
}

pub State is store.Tables

pub const database = saved_state.Database<State>.new()

// Users sign in with an email address that they've shown is theirs. Their session is in a cookie.
pub const store_options: saved_state.Options = saved_state.Options {
  members: members.Options {
    token_transport: :cookie,
    names: :confirmed_emails,
    // So that a manager who leaves can be removed by another.
    top_role: Role.manager.rank(),
  },
}

pub State is saved_state.Stored {
  keeps_members = true
  keeps_jobs = true
  keeps_files = true
  staff_role = Role.manager.rank()  // The lowest rank for an export that takes `Staff`.

  // This runs after every change, whichever mutation made it. If a rule is broken, nothing is
  // saved. Each `proved require` also has `stet prove` show that no mutation can break its rule.
  fn rules(before: State, after: State, edit tx: saved_state.Tx) {
    // A new table won't compile until it's listed here, as a reminder to give it a rule.
    State { profiles: _, rooms: _, repairs: _, photos: _, history: _, notes: _ } = after

    set_up = tx.keeps_rule(
      "only a manager changes the rooms and the people",
      rules.manager_sets_up(before, after, tx),
    )
    proved require set_up

    wording = tx.keeps_rule(
      "a new name or title has something to read",
      rules.names_have_words(before, after),
    )
    proved require wording

    listing = tx.keeps_rule(
      "a contractor adds only follow-ups to repairs that they've had",
      rules.contractor_adds_only_follow_ups(before, after, tx),
    )
    proved require listing

    flooding = tx.keeps_rule(
      "a contractor can't flood the list",
      rules.contractor_stays_within_follow_up_limit(before, after, tx),
    )
    proved require flooding

    blame = tx.keeps_rule(
      "damage is counted against someone who has had its cause, which isn't withdrawn",
      rules.blame_follows_cause(before, after),
    )
    proved require blame

    owning_up = tx.keeps_rule(
      "no contractor puts damage down to another",
      rules.contractor_blames_only_self(before, after, tx),
    )
    proved require owning_up

    starting = tx.keeps_rule("a repair starts out open", rules.repairs_start_open(before, after))
    proved require starting

    editing = tx.keeps_rule(
      "only a manager changes the work, and only while it's open",
      rules.manager_edits_open_work(before, after, tx),
    )
    proved require editing

    assigning = tx.keeps_rule(
      "work is only given to someone who has an account",
      rules.work_goes_to_accounts(before, after, tx),
    )
    proved require assigning

    waiting = tx.keeps_rule(
      "only a manager or a follow-up changes a repair's waits, and only while it's open",
      rules.manager_or_follow_up_changes_waits(before, after, tx),
    )
    proved require waiting

    extending = tx.keeps_rule(
      "a follow-up adds only itself, to the waits of those in its room that wait for its cause",
      rules.follow_ups_add_only_themselves(before, after),
    )
    proved require extending

    wait_limit = tx.keeps_rule(
      "a repair waits for up to 10 others, which are saved in rising order",
      rules.waits_are_few_and_in_order(before, after),
    )
    proved require wait_limit

    new_waits = tx.keeps_rule(
      "a new wait names a repair that isn't withdrawn",
      rules.new_waits_are_for_standing_repairs(before, after),
    )
    proved require new_waits

    marking_done = tx.keeps_rule(
      "only its own contractor marks a repair done",
      rules.own_contractor_marks_done(before, after, tx),
    )
    proved require marking_done

    holding = tx.keeps_rule("no held repair is marked done", rules.held_repairs_wait(before, after))
    proved require holding

    accepting = tx.keeps_rule(
      "only a manager accepts, and only what someone else has done",
      rules.manager_accepts(before, after, tx),
    )
    proved require accepting

    overruling = tx.keeps_rule(
      "only a manager sends back, reopens or withdraws",
      rules.manager_overrules(before, after, tx),
    )
    proved require overruling

    reasons = tx.keeps_rule(
      "sending back, reopening or withdrawing takes a reason",
      rules.overruling_has_reason(before, after, tx),
    )
    proved require reasons

    recording = tx.keeps_rule(
      "a repair is never deleted, or changed off the record",
      rules.changes_are_recorded(before, after),
    )
    proved require recording

    history = tx.keeps_rule(
      "history is only added to, in one's own name",
      rules.history_only_grows(before, after, tx),
    )
    proved require history

    events = tx.keeps_rule(
      "an event says what really happened to its repair",
      rules.events_are_true(before, after, tx),
    )
    proved require events

    notes = tx.keeps_rule(
      "a note is between the managers and its repair's contractor",
      rules.notes_stay_with_their_repair(before, after, tx),
    )
    proved require notes

    piling_up = tx.keeps_rule(
      "a contractor can't flood a repair's history",
      rules.contractor_stays_within_event_limit(before, after, tx),
    )
    proved require piling_up

    photos = tx.keeps_rule(
      "a contractor adds and removes only their own photos",
      rules.photos_are_ones_own(before, after, tx),
    )
    proved require photos

    marking = tx.keeps_rule(
      "accepting, sending back or reassigning a repair makes its photos evidence",
      rules.photos_become_evidence(before, after),
    )
    proved require marking

    keeping = tx.keeps_rule(
      "only a manager removes evidence",
      rules.manager_removes_evidence(before, after, tx),
    )
    proved require keeping
  }

  // These also run on all of the rows when a new release starts.
  fn invariants(before: State, after: State, edit checks: saved_state.Checks) {
    rooms = checks.keeps_rule("every repair has a room", rules.repairs_have_rooms(before, after))
    proved require rooms

    contractors = checks.keeps_rule(
      "every repair has someone responsible",
      rules.repairs_have_contractors(before, after),
    )
    proved require contractors

    is_traced = lineage.is_kept(before, after)
    checks.guard_rule("every follow-up traces back to its original defect", is_traced)
    proved require if lineage.is_traceable(before) and checks.have_passed() {
      lineage.is_traceable(after)
    }

    checks.guard_rule("no repair waits for itself", circles.is_kept(before, after))
    proved require if circles.is_untangled(before) and checks.have_passed() {
      circles.is_untangled(after)
    }
  }
}
