// What the first screen shows.
import time
import server/backend { Now, User }
import ../share/profile { Profile }
import ./state { State }
import ./survey

pub data Today { river: Text, day: time.Date, ends_at: Moment, profile: Profile }

export query estimate(_: User, db: State, now: Now) -> Today {
  claim succeeds
    and result.day == db.river.day_at(now)
    and result.ends_at == db.river.end_of(result.day)
  claim succeeds and result.profile == survey.of_river(db, result.day)
  claim succeeds and survey.is_surveyed(db, result.profile, result.day)

  day = db.river.day_at(now)
  profile = survey.of_river(db, day)
  Today { river: db.river.name, day, ends_at: db.river.end_of(day), profile }
}
