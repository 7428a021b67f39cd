// The date where the reader is, which decides what's overdue.
import locale
import time

var date = locale.local_date(Clock.now())

pub fn has_passed(day: time.Date) -> Bool { @date is some(date) and day < date }

// A screen in the site office may stay open overnight.
pub fn keep_up() {
  loop {
    await sleep(1m)
    @date = locale.local_date(Clock.now())
  }
}
