// What the first screen shows.
import time
import server/backend { Now, User }
import ../share/profile { Fall, Profile }
import ./state { State }
import ./survey

// The fall comes with the profile, so that no lost reply can leave a draft without its warning.
pub data Today { river: Text, day: time.Date, ends_at: Moment, profile: Profile, fall: Fall? }

export query estimate(_: User, db: State, now: Now) -> Today {
  claim succeeds
    and result.day == db.river.day_at(now)
    and result.ends_at == db.river.end_of(result.day)
  claim succeeds and result.profile == survey.of_river(db, result.day)
  claim succeeds and survey.is_surveyed(db, result.profile, result.day)
  claim succeeds and survey.is_fall(db, result.fall, result.day)

  day = db.river.day_at(now)
  profile = survey.of_river(db, day)
  fall = survey.fall(db, day)
  Today { river: db.river.name, day, ends_at: db.river.end_of(day), profile, fall }
}
