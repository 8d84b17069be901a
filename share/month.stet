// "The last month" is today and the 30 days before it.
import time

pub const month_days = 30

pub fn first_day(today: time.Date) -> time.Date {
  today.plus_days(-month_days) else panic("today is long after the year 0")
}
