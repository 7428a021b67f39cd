// The date where the reader is, which decides what's overdue and whether a date needs its year.
import locale
import time

pub var date = locale.local_date(Clock.now())

pub fn has_passed(day: time.Date) -> Bool { @date is some(date) and day < date }

pub fn in_words(day: time.Date) -> Text {
  locale.date(day, if @date?.year == day.year { :month_and_day } else { :medium })
}

// A screen in the site office may stay open overnight.
pub fn keep_up() {
  loop {
    await sleep(1m)
    @date = locale.local_date(Clock.now())
  }
}
