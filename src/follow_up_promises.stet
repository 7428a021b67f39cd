// What recording follow-ups promises, in the words of its claims. Only claims use this file.
import ../share/wait_lists { max_waits }
import ./circles { WaitGraph }
import ./damage { Batch, Damage }
import ./rules
import ./state { Repair, State }
import ./waits

// Each piece of damage is then open in the room that it's in, so that room can't look ready.
pub spec fn adds_each(
  before: State,
  after: State,
  caused_by: Int,
  blamed_id: Str,
  reported: [Damage],
) -> Bool {
  after.repairs.size() == before.repairs.size() + reported.size and every number: Int {
    i = number - before.repairs.size() - 1
    if 0 <= i < reported.size {
      before.repairs.row(number) is none
        and after.repairs.row(number) is some(added)
        and added.status is :open
        and added.cause?.repair == caused_by
        and added.cause?.contractor_id == blamed_id
        and added.work.room_id == reported[i].order.room_id
        and added.work.contractor_id == reported[i].order.contractor_id
        and if reported[i].waits_for_rows.is_empty() {
          waits.are_saved(after, number, reported[i].waits_for)
        }
    }
  }
}

// Nobody is freed to work round a hole. Each repair that a follow-up is in the way of now waits for
// it, unless that would be a circle, or it had ten waits by that follow-up's turn.
pub spec fn leaves_nobody_out(before: State, after: State, batch: Batch) -> Bool {
  opaque

  every follow_up in batch.last_listed + 1..=after.repairs.size() {
    every number: Int {
      if is_waiter(before, batch, number) and share_room(after, number, follow_up) {
        after.waits(number, follow_up)
          or circles.leads_to(after, follow_up, number)
          or has_ten_earlier(before, after, number, follow_up)
      }
    }
  }
}

// A repair that was listed loses no wait, and gains only new follow-ups that are in its way. A new
// one waits for none that's withdrawn. Either has at most ten waits, in order.
pub spec fn delays_nobody_else(before: State, after: State) -> Bool {
  every number: Int {
    match (before.repairs.row(number), after.repairs.row(number)) {
      (_, none) => true
      (none, some(added)) => rules.are_few_and_in_order(added.waits_for)
        and every other in added.waits_for {
          after.repairs.row(other)?.status is some(:open | :done | :accepted)
        }
      (some(was), some(now)) => identical(now.waits_for, was.waits_for)
        or (rules.are_few_and_in_order(now.waits_for)
          and (every other in was.waits_for { now.waits_for.has(other) })
          and every other in now.waits_for {
            was.waits_for.has(other)
              or (before.repairs.row(other) is none
                and after.repairs.row(other)
                  is some(Repair { work, cause: some(cause), status: :open, .. })
                and work.room_id == was.work.room_id
                and was.waits_for.has(cause.repair))
          })
    }
  }
}

// ## The terms of `leaves_nobody_out`

pub spec fn is_waiter(db: State, batch: Batch, number: Int) -> Bool {
  number <= batch.last_listed
    and db.repairs.row(number)?.status == :open
    and db.waits(number, batch.caused_by)
}

pub spec fn share_room(db: State, number: Int, other: Int) -> Bool {
  db.repairs.row(number) is some(repair)
    and db.repairs.row(other)?.work.room_id == repair.work.room_id
}

pub spec fn has_ten_earlier(before: State, after: State, number: Int, follow_up: Int) -> Bool {
  any ten: Set<Int> { are_ten_earlier(before, after, number, follow_up, ten) }
}

pub spec fn are_ten_earlier(
  before: State,
  after: State,
  number: Int,
  follow_up: Int,
  ten: Set<Int>,
) -> Bool {
  ten.size >= max_waits and every other in ten {
    after.waits(number, other) and (before.waits(number, other) or other < follow_up)
  }
}
