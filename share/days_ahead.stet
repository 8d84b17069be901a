// Forecasts, and a voyage's day of leaving, go up to ten days ahead.
import time

pub const most_days_ahead = 10

pub fn day_after(today: time.Date, days: Int) -> time.Date {
  claim result.day_number() == today.day_number() + days

  today.plus_days(days) else panic("today is long before the year 9999")
}

// The days that can have a forecast, with tomorrow first.
pub fn forecast_days(today: time.Date) -> List<time.Date> {
  claim result.size == 10
  claim every i, day in result { day.day_number() == today.day_number() + 1 + i }

  day_after(today, 1).through(day_after(today, most_days_ahead))
}
