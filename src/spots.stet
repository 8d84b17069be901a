// The river's shallow spots.
import server/backend { User }
import ../share/measures { RiverKilometer }
import ./state { Note, SpotName, State }

pub data Details { name: SpotName, km: RiverKilometer, note: Note = "" }
pub data Spot { key id: Text, details: Details, is_listed: Bool }

fn shown(id: Str, saved: state.Spot) -> Spot {
  details = Details { name: saved.name, km: saved.km, note: saved.note }
  Spot { id, details, is_listed: saved.is_listed }
}

// Gives every spot in the river's order, including those that are off the list.
export query list(_: User, db: State) -> List<Spot> {
  db.spots.all().map(row => shown(row.key(), row.value())).sorted_by(spot => spot.details.km)
}
