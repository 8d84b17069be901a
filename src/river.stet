// The river's name, its reference gauge, and the time zone that decides when its day begins.
import calls { Edit }
import tzdata
import server/backend { Staff, User }
import ./state { PlaceName, State, ZoneName }

pub data River { name: PlaceName, gauge: PlaceName, zone: Text }

fn shown(saved: state.River) -> River {
  River { name: saved.name, gauge: saved.gauge, zone: saved.zone }
}

export query details(_: User, db: State) -> River { shown(db.river) }

export query zone_names(_: Staff) -> List<Text> { tzdata.names() }

export mutation describe(_: Staff, edit db: State, change: Edit<River>) -> River {
  river = change.over(shown(db.river))
  zone = ZoneName.of(river.zone)
    else fail calls.invalid("Choose a time zone from the list, such as Europe/Berlin.")

  db.river = state.River { name: river.name, gauge: river.gauge, zone }
  river
}
