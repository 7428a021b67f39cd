// What each repair is to wait for, by number. A change works this out in full before it saves any
// of it, so that a repair has one event however many waits it gains.
import ../share/wait_lists { max_waits }

pub type Plan = Map<Int, Set<Int>>

// Has each of `waiters` wait for `follow_up`, unless it's full or that would close a circle.
pub fn offer(edit plan: Plan, follow_up: Int, waiters: [Int]) {
  claim if is_untangled(old plan) { is_untangled(plan) }
  claim was_offered(old plan, plan, follow_up, waiters)

  takers = waiters.filter(number => plan[number].size < max_waits)
  if takers.is_empty() { return }
  ahead = all_ahead(plan, follow_up)
  for done, number in takers {
    invariant grows_by(old plan, plan, follow_up, takers.filter(it => not ahead.has(it)))
    invariant every i in 0..done { waits(plan, takers[i], follow_up) or ahead.has(takers[i]) }

    if not ahead.has(number) { plan[number].add(follow_up) }
  }

  proof waiting_from_behind_is_safe(old plan, plan, follow_up, ahead.keys())
}

// Returns this repair and all that it waits for, directly or through others of any status.
fn all_ahead(plan: Plan, number: Int) -> Set<Int> {
  claim result.has(number) and is_closed(plan, result.keys())
  claim every other in result { leads_to(plan, number, other) }

  var found = Set.of([number]), at = 0
  while at < found.size {
    invariant 0 <= at <= found.size and found.has(number)
    invariant every waiter in found.keys()[..at] {
      every other: Int {
        if waits(plan, waiter, other) { found.has(other) }
      }
    }

    invariant every other in found { leads_to(plan, number, other) }

    others = plan[found.key_at(at)].keys()
    spec earlier = found.keys()
    for done, other in others {
      invariant earlier.is_prefix_of(found.keys())
      invariant every i in 0..done { found.has(others[i]) }
      invariant every it in found { leads_to(plan, number, it) }

      found.add(other)
    }

    at += 1
  }

  found
}

// ## What its claims mean

pub spec fn waits(plan: Plan, number: Int, other: Int) -> Bool {
  plan.get(number) is some(others) and others.has(other)
}

pub spec fn is_full(plan: Plan, number: Int) -> Bool {
  plan.get(number) is some(others) and others.size >= max_waits
}

pub spec fn was_offered(before: Plan, after: Plan, follow_up: Int, waiters: [Int]) -> Bool {
  grows_by(before, after, follow_up, waiters) and every number in waiters {
    waits(after, number, follow_up)
      or is_full(before, number)
      or leads_to(before, follow_up, number)
  }
}

spec fn grows_by(before: Plan, after: Plan, follow_up: Int, waiters: [Int]) -> Bool {
  every number: Int {
    after.has(number) == before.has(number)
      and (not is_full(before, number) or identical(after.get(number), before.get(number)))
      and every other: Int {
        if waits(before, number, other) {
          waits(after, number, other)
        } else if waits(after, number, other) {
          other == follow_up and waiters.has(number)
        }
      }
  }
}

// These four say of a plan what those in circles.stet say of the saved list.
pub spec fn is_closed(plan: Plan, group: [Int]) -> Bool {
  every member in group {
    every other: Int {
      if waits(plan, member, other) { group.has(other) }
    }
  }
}

pub spec fn leads_to(plan: Plan, from: Int, to: Int) -> Bool {
  every group: List<Int> {
    if group.has(from) and is_closed(plan, group) { group.has(to) }
  }
}

pub spec fn is_knot(plan: Plan, members: [Int]) -> Bool {
  members.size > 0 and every member in members {
    any other in members { waits(plan, member, other) }
  }
}

pub spec fn is_untangled(plan: Plan) -> Bool {
  every members: List<Int> { not is_knot(plan, members) }
}

// A knot would have been one already: either its part that's ahead, or else all of it.
proof fn waiting_from_behind_is_safe(before: Plan, after: Plan, follow_up: Int, ahead: [Int]) {
  spec is_safe = is_untangled(before)
    and ahead.has(follow_up)
    and is_closed(before, ahead)
    and every number: Int {
      every other: Int {
        if waits(after, number, other) {
          waits(before, number, other) or (other == follow_up and not ahead.has(number))
        }
      }
    }

  claim if is_safe { is_untangled(after) }

  if is_safe {
    prove every members: List<Int> { not is_knot(after, members) } by {
      part = members.filter(member => ahead.has(member))
      prove not is_knot(before, part) and not is_knot(before, members)
    }
  }
}
