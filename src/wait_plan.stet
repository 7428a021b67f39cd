// What each repair is to wait for. A change works this out in full before it saves any of it, so
// that a repair has one event however many waits it gains.
import ../share/wait_lists { max_waits }
import ./circles { WaitGraph, Walkable, has_no_knot, leads_to }

pub data Plan { waits_for: Map<Int, Set<Int>> = Map() }  // by number

pub Plan is WaitGraph, Walkable {
  spec fn waits(self, number: Int, other: Int) -> Bool {
    @waits_for.get(number) is some(others) and others.has(other)
  }

  fn waits_of(self, number: Int) -> List<Int> { @waits_for[number].keys() }
}

// Has each of `waiters` wait for `follow_up`, unless it's full or that would close a circle.
pub fn add_waits(edit plan: Plan, follow_up: Int, waiters: [Int]) {
  claim if has_no_knot(old plan) { has_no_knot(plan) }
  claim adds_all_it_can(old plan, plan, follow_up, waiters)

  takers = waiters.filter(number => plan.waits_for[number].size < max_waits)
  if takers.is_empty() { return }
  ahead = circles.all_ahead(plan, follow_up)
  for done, number in takers {
    invariant grows_by(old plan, plan, follow_up, takers.filter(it => not ahead.has(it)))
    invariant every i in 0..done { plan.waits(takers[i], follow_up) or ahead.has(takers[i]) }

    if not ahead.has(number) { plan.waits_for[number].add(follow_up) }
  }

  proof circles.looking_ahead_is_safe(old plan, plan, it => ahead.has(it))
}

// ## What its claims mean

pub spec fn is_full(plan: Plan, number: Int) -> Bool {
  plan.waits_for.get(number) is some(others) and others.size >= max_waits
}

pub spec fn adds_all_it_can(before: Plan, after: Plan, follow_up: Int, waiters: [Int]) -> Bool {
  grows_by(before, after, follow_up, waiters) and every number in waiters {
    after.waits(number, follow_up) or is_full(before, number) or leads_to(before, follow_up, number)
  }
}

spec fn grows_by(before: Plan, after: Plan, follow_up: Int, waiters: [Int]) -> Bool {
  every number: Int {
    (was, now) = (before.waits_for.get(number), after.waits_for.get(number))
    after.waits_for.has(number) == before.waits_for.has(number)
      and (not is_full(before, number) or identical(now, was))
      and every other: Int {
        if before.waits(number, other) {
          after.waits(number, other)
        } else if after.waits(number, other) {
          other == follow_up and waiters.has(number)
        }
      }
  }
}
