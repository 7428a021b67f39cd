// What each of the rules in `State.rules` and `State.invariants` means. Each compares the State
// before a change with the one after it. It starts from the rows that differ, but may read others,
// such as all of a changed repair's history.
import server/saved_state { Tx }
import ../share/wait_lists { max_waits }
import ../share/wording { has_words }
import ./event_limit
import ./evidence
import ./follow_up_limit { max_unsettled_follow_ups }
import ./handovers
import ./roles { Role }
import ./state { Deed, Event, Photo, Repair, State, Work }

fn is_by_manager(tx: Tx) -> Bool { tx.role >= Role.manager.rank() }
fn is_by_contractor_of(repair: Repair, tx: Tx) -> Bool { repair.work.contractor_id == tx.user_id }

// ## The site and its list

pub fn manager_sets_up(before: State, after: State, tx: Tx) -> Bool {
  same_people = after.profiles.all_changes(before.profiles, (_, _, _) => false)
  same_rooms = after.rooms.all_changes(before.rooms, (_, _, _) => false)
  is_by_manager(tx) or (same_people and same_rooms)
}

// A rule can't look inside a note, so `history.record` asks the same of those by their type.
pub fn names_have_words(before: State, after: State) -> Bool {
  after.profiles.all_new_values(before.profiles, it => it.name, name => has_words(name))
    and after.rooms.all_new_values(before.rooms, it => it.name, name => has_words(name))
    and after.repairs.all_new_values(before.repairs, it => it.work.title, title => has_words(title))
}

pub fn contractor_adds_only_follow_ups(before: State, after: State, tx: Tx) -> Bool {
  is_by_manager(tx) or all_added(before, after, added => {
    added.cause is some(cause) and handovers.has_had(before, cause.repair, tx.user_id)
  })
}

pub fn contractor_blames_only_self(before: State, after: State, tx: Tx) -> Bool {
  is_by_manager(tx) or all_added(before, after, added => added.cause?.contractor_id == tx.user_id)
}

// Only a manager accepts or withdraws a follow-up, so no contractor can make room for more.
pub fn contractor_stays_within_follow_up_limit(before: State, after: State, tx: Tx) -> Bool {
  is_by_manager(tx)
    or after.repairs.size() <= before.repairs.size()
    or after.repairs.count_by(it => it.unsettled, tx.user_id) <= max_unsettled_follow_ups
}

// That the cause exists is left to lineage.stet.
pub fn blame_follows_cause(before: State, after: State) -> Bool {
  all_added(before, after, added => {
    cause = added.cause else return true
    culprit = after.repairs.get(cause.repair) else return true
    has_had_it = cause.contractor_id == culprit.work.contractor_id
      or handovers.has_had(before, cause.repair, cause.contractor_id)
    has_had_it and culprit.status is not :withdrawn
  })
}

pub fn repairs_start_open(before: State, after: State) -> Bool {
  all_added(before, after, added => added.status is :open)
}

pub fn manager_edits_open_work(before: State, after: State, tx: Tx) -> Bool {
  all_edited(before, after, (was, now) => {
    now.work == was.work or (is_by_manager(tx) and was.status is :open)
  })
}

// A profile outlasts a withdrawn invitation, so having one doesn't mean that someone can do the
// work.
pub fn work_goes_to_accounts(before: State, after: State, tx: Tx) -> Bool {
  after.repairs.all_changes(before.repairs, (_, old_row, new_row) => {
    now = new_row else return true
    was_theirs = old_row is some(was)
      and was.work.contractor_id == now.work.contractor_id
      and (was.status is :open | :done or was.status == now.status)
    was_theirs or tx.members.get(now.work.contractor_id) is not none
  })
}

// ## Waits

// The next rule says what a change that lists a repair may do.
pub fn manager_or_follow_up_changes_waits(before: State, after: State, tx: Tx) -> Bool {
  may_change = is_by_manager(tx) or lists_a_repair(before, after)
  all_edited(before, after, (was, now) => {
    now.waits_for == was.waits_for or (may_change and was.status is :open)
  })
}

pub fn follow_ups_add_only_themselves(before: State, after: State) -> Bool {
  not lists_a_repair(before, after) or all_edited(before, after, (was, now) => {
    was.waits_for.all(other => now.waits_for.has(other)) and now.waits_for.all(other => {
      was.waits_for.has(other)
        or (not before.repairs.has(other) and is_in_way_of(after, other, was))
    })
  })
}

fn lists_a_repair(before: State, after: State) -> Bool {
  after.repairs.size() > before.repairs.size()
}

fn is_in_way_of(db: State, number: Int, waiter: Repair) -> Bool {
  db.repairs.get(number) is some(follow_up)
    and follow_up.work.room_id == waiter.work.room_id
    and follow_up.cause is some(cause)
    and waiter.waits_for.has(cause.repair)
}

pub fn waits_are_few_and_in_order(before: State, after: State) -> Bool {
  after.repairs.all_new_values(
    before.repairs,
    it => it.waits_for,
    numbers => are_few_and_in_order(numbers),
  )
}

pub fn are_few_and_in_order(numbers: [Int]) -> Bool {
  numbers.size <= max_waits and every i in 1..numbers.size { numbers[i - 1] < numbers[i] }
}

pub fn new_waits_are_for_standing_repairs(before: State, after: State) -> Bool {
  after.repairs.all_changes(before.repairs, (_, old_row, new_row) => {
    now = new_row else return true
    now.waits_for.all(other => {
      (old_row is some(was) and was.waits_for.has(other))
        or after.repairs.get(other)?.status is some(:open | :done | :accepted)
    })
  })
}

// ## Signing off

pub fn own_contractor_marks_done(before: State, after: State, tx: Tx) -> Bool {
  all_moved(before, after, (was, now) => {
    now.status is not :done or (was.status is :open and is_by_contractor_of(was, tx))
  })
}

pub fn held_repairs_wait(before: State, after: State) -> Bool {
  all_moved(before, after, (was, now) => {
    now.status is not :done
      or was.waits_for.all(other => before.repairs.get(other)?.status != :open)
  })
}

pub fn manager_accepts(before: State, after: State, tx: Tx) -> Bool {
  all_moved(before, after, (was, now) => {
    now.status is not :accepted
      or (is_by_manager(tx) and was.status is :done and not is_by_contractor_of(was, tx))
  })
}

// All that a contractor can do is to say that it's done, and to take that back.
pub fn manager_overrules(before: State, after: State, tx: Tx) -> Bool {
  is_by_manager(tx) or all_moved(before, after, (was, now) => {
    is_by_contractor_of(was, tx) and (was.status, now.status) is (:open, :done) | (:done, :open)
  })
}

pub fn overruling_has_reason(before: State, after: State, tx: Tx) -> Bool {
  after.repairs.all_changes(before.repairs, (number, old_row, new_row) => {
    (some(was), some(now)) = (old_row, new_row) else return true
    is_overruled = now.status != was.status and now.status is :open | :withdrawn
    is_taken_back = (was.status, now.status) is (:done, :open) and is_by_contractor_of(was, tx)
    not is_overruled or is_taken_back or after.notes.has((number, now.revision))
  })
}

// ## History, notes and photos

pub fn changes_are_recorded(before: State, after: State) -> Bool {
  after.repairs.all_changes(before.repairs, (number, _, changed) => {
    now = changed else return false
    after.history.has((number, now.revision)) and not before.history.has((number, now.revision))
  })
}

pub fn history_only_grows(before: State, after: State, tx: Tx) -> Bool {
  after.history.all_changes(before.history, (_, was, now) => was is none and now?.by == tx.user_id)
    and after.notes.all_old_rows(before.notes, _ => false)
}

// Each new event is the next one of a repair that has just changed, and says how and when it did.
pub fn events_are_true(before: State, after: State, tx: Tx) -> Bool {
  after.history.all_changes(before.history, (key, _, added) => {
    (number, revision) = key
    (some(event), some(now)) = (added, after.repairs.get(number)) else return false
    was = before.repairs.get(number)
    revision == now.revision
      and (was?.revision else 0).checked_add(1) == revision
      and describes(event, was, now, tx, has_note: after.notes.has(key))
  })
}

fn describes(event: Event, old_row: Repair?, now: Repair, tx: Tx, has_note: Bool) -> Bool {
  Event { at, deed, is_also_edited, .. } = event
  if at != tx.now { return false }
  was = old_row else return deed is :listed and not is_also_edited

  (from, to) = (was.work.contractor_id, now.work.contractor_id)
  is_edited = Work { ..now.work, contractor_id: from } != was.work
  if is_also_edited != (is_edited and to != from) { return false }

  if now.waits_for != was.waits_for {
    added = now.waits_for.filter(other => not was.waits_for.has(other))
    removed = was.waits_for.filter(other => not now.waits_for.has(other))
    return deed == :waits_changed(added, removed)
      and now.work == was.work
      and now.status == was.status
  }

  if now.work != was.work {
    expected: Deed = if to != from { :handed_over(from, to) } else { :edited }
    return deed == expected and now.status == was.status
  }

  move = (was.status, now.status)
  match deed {
    :listed | :edited | :handed_over(_, _) | :reassigned(_) | :waits_changed(_, _) => false
    :noted => now.status == was.status and has_note
    :marked_done => move is (:open, :done)
    :taken_back => move is (:done, :open) and is_by_contractor_of(was, tx)
    :accepted => move is (:done, :accepted)
    :sent_back => move is (:done, :open) and is_by_manager(tx) and has_note
    :withdrawn => move is (:open, :withdrawn)
    :reopened => move is (:accepted | :withdrawn, :open)
  }
}

// A note's owner is who may read it, so a repair can't change hands in the change that adds one.
pub fn notes_stay_with_their_repair(before: State, after: State, tx: Tx) -> Bool {
  after.notes.all_changes(before.notes, (key, _, added) => {
    note = added else return false
    (some(was), some(now)) = (before.repairs.get(key.0), after.repairs.get(key.0)) else return false
    (is_by_manager(tx) or is_by_contractor_of(was, tx))
      and note.owner == was.work.contractor_id
      and note.owner == now.work.contractor_id
      and after.history.has(key)
      and not before.history.has(key)
  })
}

// The events that are let through can't pile up. A repair is listed once, has at most 10 waits, and
// past the limit is marked done again only if a manager has opened it.
pub fn contractor_stays_within_event_limit(before: State, after: State, tx: Tx) -> Bool {
  if is_by_manager(tx) { return true }
  after.notes.all_changes(before.notes, (key, _, _) => {
    not event_limit.is_reached(before, key.0, tx.user_id)
  })
    and after.history.all_changes(before.history, (key, _, added) => {
      added?.deed is some(:listed | :waits_changed(_, _) | :marked_done)
        or not event_limit.is_reached(before, key.0, tx.user_id)
    })
}

// The only edit to a photo is to make it evidence, so that's never undone.
pub fn photos_are_ones_own(before: State, after: State, tx: Tx) -> Bool {
  after.photos.all_changes(before.photos, (_, old_row, new_row) => match (old_row, new_row) {
    (none, some(added)) => added.by == tx.user_id
      and after.repairs.get(added.repair) is some(repair)
      and (is_by_manager(tx) or is_by_contractor_of(repair, tx))
    (some(removed), none) => is_by_manager(tx) or removed.by == tx.user_id
    (some(was), some(now)) => is_by_manager(tx) and now == Photo { ..was, is_evidence: true }
    (none, none) => false
  })
}

pub fn photos_become_evidence(before: State, after: State) -> Bool {
  after.history.all_changes(before.history, (key, _, added) => {
    if added?.deed is not some(:accepted | :sent_back | :handed_over(_, _)) { return true }
    after.photos
      .all_with_key(it => it.repair, key.0)
      .to_list()
      .all(row => row.1.is_evidence == true)
  })
}

pub fn manager_removes_evidence(before: State, after: State, tx: Tx) -> Bool {
  is_by_manager(tx)
    or after.photos.all_old_rows(before.photos, was => not evidence.includes(before, was))
}

// ## References

pub fn repairs_have_rooms(before: State, after: State) -> Bool {
  State { rooms, repairs, .. } = after
  repairs.all_new_values(before.repairs, it => it.work.room_id, id => rooms.has(id))
    and rooms.all_changes(before.rooms, (id, _, _) => {
      rooms.has(id) or repairs.count_by(it => it.room, id) == 0
    })
}

pub fn repairs_have_contractors(before: State, after: State) -> Bool {
  State { profiles, repairs, .. } = after
  repairs.all_new_values(before.repairs, it => it.work.contractor_id, id => profiles.has(id))
    and profiles.all_changes(before.profiles, (id, _, _) => profiles.has(id))
}

// ## The repairs that a change has touched

fn all_added(before: State, after: State, rule: fn(Repair) -> Bool) -> Bool {
  after.repairs.all_changes(before.repairs, (_, old_row, new_row) => {
    (none, some(added)) = (old_row, new_row) else return true
    rule(added)
  })
}

fn all_edited(before: State, after: State, rule: fn(Repair, Repair) -> Bool) -> Bool {
  after.repairs.all_changes(before.repairs, (_, old_row, new_row) => {
    (some(was), some(now)) = (old_row, new_row) else return true
    rule(was, now)
  })
}

// These are the ones whose status has changed.
fn all_moved(before: State, after: State, rule: fn(Repair, Repair) -> Bool) -> Bool {
  all_edited(before, after, (was, now) => was.status == now.status or rule(was, now))
}
