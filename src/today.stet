// What the first screen shows.
import time
import server/backend { Now, User }
import ../share/measures { Level }
import ../share/profile { Fall, Profile }
import ./forecasts
import ./state { State }
import ./survey

// The fall and the forecasts come with the profile, so that no lost reply can leave a draft without
// its warning, or with another day's forecasts.
pub data Today {
  river: Text,
  day: time.Date,
  ends_at: Moment,
  profile: Profile,
  fall: Fall?,
  forecasts: List<Level?>,
}

export query estimate(_: User, db: State, now: Now) -> Today {
  claim succeeds
    and result.day == db.river.day_at(now)
    and result.ends_at == db.river.end_of(result.day)
  claim succeeds and result.profile == survey.of_river(db, result.day)
  claim succeeds and survey.is_surveyed(db, result.profile, result.day)
  claim succeeds and survey.is_fall(db, result.fall, result.day)
  claim succeeds and forecasts.are_current(db, result.forecasts, result.day)

  day = db.river.day_at(now)
  profile = survey.of_river(db, day)
  fall = survey.fall(db, day)
  Today {
    river: db.river.name,
    day,
    ends_at: db.river.end_of(day),
    profile,
    fall,
    forecasts: forecasts.current(db, day),
  }
}
