// What the first screen shows.
import time
import server/backend { Now, User }
import ../share/profile { Profile }
import ./state { State }
import ./survey

pub data Today { river: Text, day: time.Date, profile: Profile }

export query estimate(_: User, db: State, now: Now) -> Today {
  day = db.river.day_at(now)
  Today { river: db.river.name, day, profile: survey.of_river(db, day) }
}
