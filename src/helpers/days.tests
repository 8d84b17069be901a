// The days of a scene, which begins on 1 March 2027 at 09:00 UTC.
import time

// The count runs on into other months, so `march(0)` is 28 February.
pub fn march(day: Int) -> time.Date {
  time.Date.of(2027, 3, 1)?.plus_days(day - 1) else panic("that's a date")
}

// This follows the scene's clock, in UTC. Once a river is in another zone, name its days by
// `march`.
pub fn days_ago(count: Int) -> time.Date {
  time.date(Clock.now()).plus_days(-count) else panic("that's a date")
}
