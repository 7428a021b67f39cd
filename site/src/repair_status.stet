// The small parts that say where a repair stands, on any screen.
import icons { Icon }
import time
import ../../share/status { Status }
import ../../src/history { Setback }
import ../../src/repairs { RepairSummary }
import ./names { RepairLink }
import ./today

pub view StatusBadge(status: Status) {
  <span class="badge toned {status.name}">{status.label}</span>
}

pub view Due(day: time.Date) {
  if today.has_passed(day) {
    <span class="overdue">"Overdue since {today.in_words(day)}"</span>
  } else {
    <span>"Due {today.in_words(day)}"</span>
  }
}

// Says what's holding an open repair up, or warns whoever is about to accept a done one.
pub view OpenWaits(repair: RepairSummary) {
  for other in repair.open_waits {
    <p class="open-wait toned" class.held={repair.is_held} class.open={not repair.is_held}>
      if repair.is_held {
        <Icon name={icons.hourglass}/>"Held up by "
      } else {
        <Icon name={icons.triangle_alert}/>"It waited for "
      }
      <RepairLink number={other.number} title={other.title}/>
      " ({other.room}, {other.contractor})"
      if not repair.is_held { ", which is open" }
    </p>
  }
}

pub view SetbackNotice(setback: Setback) {
  <p class="setback">
    <strong>"Sent back"</strong>
    if setback.reason is some(reason) { ": {reason}" }
  </p>
}
