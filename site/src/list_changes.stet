// A change to a list can put another repair's button where someone is about to press. The page
// can't know which they meant, so a button that asks nothing first is off for a second afterward.
import router
import time
import widgets/toasts
import ../../src/repairs { RepairSummary }
import ../../src/workload { Workload }
import ./today

const settling_time = 1s

// All of a screen's sections are one list, since a change to one moves those below it.
pub type RepairList = room(List<RepairSummary>) | work(Workload)

// The date is here because it can make a repair overdue.
data Drawn { address: Text, list: RepairList, date: time.Date? }

// This is kept outside the screen, which starts over if Back has shown it out of date.
var drawn: Drawn? = none

// Each screen that lists repairs with their buttons draws one of these.
pub view WatchList(list: RepairList) {
  task watch {
    restart on list, today.date

    now = Drawn { address: router.shown_url(), list, date: today.date }
    if @drawn is some(before) and before.address == now.address and before != now { settle() }
    @drawn = now
  }
}

task forget_last_screen {
  restart on router.shown_url()

  settle.stop()
  if @drawn?.address != router.shown_url() { @drawn = none }
}

action settle() {
  restart if running

  // A long list is slow to paint, and isn't on the screen until the second frame.
  for _ in 0..2 { _ = await Window.next_frame() }
  await sleep(settling_time)
}

// If it doesn't, this tells the person so.
pub fn allows_press() -> Bool {
  if not settle.running { return true }
  toasts.show(
    "The list had just changed, so nothing was done. Check it and press again.",
    kind: :warning,
  )
  false
}
