// Saying which repairs have to be done before another.
import calls
import server/backend { User }
import ../share/wait_lists { max_waits }
import ./access
import ./repairs { Related }
import ./state { State }

// Returns the numbers as they're saved, or refuses the first that can't be waited for.
pub fn checked(db: State, chosen: [Int]) -> List<Int> {
  numbers = Set.of(chosen).keys().sorted()
  if numbers.size > max_waits {
    fail calls.invalid("A repair can wait for up to {max_waits} others, and that's {numbers.size}.")
  }

  for number in numbers {
    other =
      db.repairs.get(number) else fail calls.invalid("There's no repair #{number} to wait for.")
    if other.status is :withdrawn {
      fail calls.invalid(
        "#{number} {other.work.title} has been withdrawn, so it can't be waited for."
      )
    }
  }

  numbers
}

pub data Waits { waits_for: List<Related>, waited_for_by: List<Related> }

export query of_repair(user: User, db: State, number: Int) -> Waits {
  caller = access.viewer(user)
  repair = access.repair(db, caller, number)
  Waits {
    waits_for: repairs.related(db, caller, access.waited_for(db, caller, repair)),
    waited_for_by: repairs.related(db, caller, access.waiting_for(db, caller, number)),
  }
}
