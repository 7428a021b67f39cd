// Saying which repairs have to be done before another.
import calls { Edit }
import text_search
import server/backend { Tx, User }
import ../share/wait_lists { max_waits }
import ./access { Caller }
import ./circles { WaitGraph, Walkable }
import ./history
import ./repairs { Related }
import ./rules
import ./state { Event, Repair, State }

export mutation change(
  edit db: State,
  edit tx: Tx,
  number: Int,
  changes: Edit<List<Int>>,
) -> List<Int> {
  claim if succeeds {
    (old db).repairs.row(number) is some(was) and are_saved(db, number, changes.over(was.waits_for))
  }

  claim if succeeds and circles.is_untangled(old db) { circles.is_untangled(db) }

  repair = access.repair_for(db, tx, number, :change)
  saved = repair.waits_for
  waits_for = checked(db, changes.over(saved), saved)
  if waits_for == saved { return waits_for }

  added = waits_for.filter(other => not saved.has(other))
  if added.has(number) { fail calls.invalid("#{number} can't wait for itself.") }
  behind = circles.all_ahead(Backward { db, caller: access.actor(tx) }, number)
  if added.first_where(other => behind.has(other)) is some(other) {
    fail calls.invalid(
      "#{number} can't wait for #{other}, which already waits for it, directly or through others."
    )
  }

  save(edit db, tx, number, repair, waits_for)
  proof circles.looking_ahead_is_safe(old db, db, other => not behind.has(other))
  waits_for
}

// The saved waits turned round, so that what's ahead of a repair is all that waits for it. Going
// this way takes one walk, however many waits that repair is to gain.
data Backward { db: read State, caller: Caller }

Backward is WaitGraph, Walkable {
  spec fn waits(self, number: Int, other: Int) -> Bool { @db.waits(other, number) }

  fn waits_of(self, number: Int) -> List<Int> {
    access.waiting_for(@db, @caller, number).map(row => row.0)
  }
}

pub fn save(edit db: State, tx: Tx, number: Int, repair: Repair, waits_for: List<Int>) {
  added = waits_for.filter(other => not repair.waits_for.has(other))
  removed = repair.waits_for.filter(other => not waits_for.has(other))
  changed = Repair { ..repair, waits_for }
  history.record(edit db, tx, number, changed, Event(tx, :waits_changed(added, removed)))
}

// Returns the numbers as they're to be saved, or refuses the first new one that can't be waited
// for.
pub fn checked(db: State, chosen: [Int], saved: [Int] = []) -> List<Int> {
  claim if succeeds {
    every number: Int { result.has(number) == chosen.has(number) }
  }

  claim if succeeds { rules.are_few_and_in_order(result) }

  claim if succeeds {
    every number in result {
      saved.has(number) or db.repairs.row(number)?.status is some(:open | :done | :accepted)
    }
  }

  numbers = Set.of(chosen).keys().sorted()
  if numbers.size > max_waits {
    fail calls.invalid("A repair can wait for up to {max_waits} others, and that's {numbers.size}.")
  }

  for number in numbers {
    if saved.has(number) { continue }
    other =
      db.repairs.get(number) else fail calls.invalid("There's no repair #{number} to wait for.")
    if other.status is :withdrawn {
      fail calls.invalid(
        "#{number} {other.work.title} has been withdrawn, so it can't be waited for."
      )
    }
  }

  numbers
}

pub spec fn are_saved(db: State, number: Int, chosen: [Int]) -> Bool {
  every other: Int { db.waits(number, other) == chosen.has(other) }
}

pub data Waits { waits_for: List<Related>, waited_for_by: List<Related> }

export query of_repair(user: User, db: State, number: Int) -> Waits {
  caller = access.viewer(user)
  repair = access.repair(db, caller, number)
  Waits {
    waits_for: repairs.related(db, caller, access.repairs_numbered(db, caller, repair.waits_for)),
    waited_for_by: repairs.related(db, caller, access.waiting_for(db, caller, number)),
  }
}

// ## What a form can choose from

// A phone shows only a few at once, and searching finds the rest.
const most_offered = 30

pub data Offer { chosen: List<Related>, others: List<Related> }

// `waiter` is the repair that's to wait, if it has been listed, and `room_id` is where it is.
export query offer(
  user: User,
  db: State,
  waiter: Int?,
  room_id: Text,
  chosen: List<Int>,
  search: Text,
) -> Offer {
  caller = access.viewer(user)
  (taken, words) = (Set.of(chosen), search.words().list())
  named = (search.trim().strip_prefix("#") else search.trim()).to_int()
  rows = access.all_repairs(db, caller)
  candidates = rows
    .filter(
      ((number, it)) => it.status is not :withdrawn and number != waiter and not taken.has(number)
    )
    .sorted_by(
      ((number, it)) => (number != named, it.status is not :open, it.work.room_id != room_id)
    )

  var others = List<Related>()
  for (number, repair) in candidates {
    other = Related(db, caller, number, repair)
    shown = "#{number} {other.title} {other.room} {other.contractor}"
    if words.all(word => text_search.contains(shown, word)) { others.push(other) }
    if others.size == most_offered { break }
  }

  Offer { chosen: repairs.related(db, caller, rows.filter(row => taken.has(row.0))), others }
}
