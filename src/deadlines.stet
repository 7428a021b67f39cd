// Deadlines pass up the line: a repair is as urgent as the most urgent one that it's holding up.
import graph
import time
import ./access { Caller }
import ./state { State }

// Returns the earliest date among each of these open repairs, those it's holding up, those they're
// holding up, and so on. One that has no such date is left out.
pub fn passed_up_to(db: State, caller: Caller, numbers: [Int]) -> Map<Int, time.Date> {
  in_line = graph.reachable(numbers, it => access.open_waiters(db, caller, it).map(row => row.0))
  rows = access.repairs_numbered(db, caller, in_line.keys())
  waits = Map.of(rows, ((number, repair)) => (number, repair.waits_for))
  dated = rows.filter_map(((number, repair)) => repair.work.due.map(due => (due, number)))

  // The earliest date goes first, so no repair has to be visited twice.
  var deadlines = Map<Int, time.Date>()
  for (due, number) in dated.sorted() {
    if deadlines.has(number) { continue }
    reached = graph.reachable([number], it => {
      waits[it].filter(other => waits.has(other) and not deadlines.has(other))
    })

    for other in reached { deadlines[other] = due }
  }

  deadlines
}
