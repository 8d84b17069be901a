// "The last month" is today and the 30 days before it.
import time

pub const month_days = 30

pub fn first_day(today: time.Date) -> time.Date {
  today.plus_days(-month_days) else panic("today is long after the year 0")
}

// A day after today is recent too. A report can only have one if the river's time zone has been
// moved, and it's safer for that to go on counting.
pub fn is_recent(day: time.Date, today: time.Date) -> Bool {
  claim result == (today.day_number() - day.day_number() <= 30)

  time.days_between(day, today) <= month_days
}
