// The river's shallow spots, which officers keep in order by their kilometers.
import calls { Edit, Seen }
import fields
import server/backend { Staff, Tx, User }
import ../share/measures { RiverKilometer }
import ./access
import ./state { Note, PlaceName, Report, State }

pub data Details { name: PlaceName, km: RiverKilometer, note: Note = "" }
pub data Spot { key id: Text, details: Details, is_listed: Bool }

pub Details is fields.Fields
pub Spot is fields.Fields

pub fn shown(id: Str, saved: state.Spot) -> Spot {
  details = Details { name: saved.name, km: saved.km, note: saved.note }
  Spot { id, details, is_listed: saved.is_listed }
}

fn in_order(db: State) -> List<Spot> {
  claim every spot in result { db.spots.row(spot.id)?.name == spot.details.name }
  claim every id, _ in db.spots.contents() {
    any spot in result { spot.id == id }
  }

  db.spots.all().to_list().map(((id, spot)) => shown(id, spot)).sorted_by(spot => spot.details.km)
}

// The spots that those reports are from, listed or not, in order.
pub fn of_reports(db: State, rows: [(Text, Report)]) -> List<Spot> {
  claim every spot in result {
    db.spots.row(spot.id)?.name == spot.details.name
      and any (_, report) in rows { report.spot_id == spot.id }
  }

  claim every (_, report) in rows {
    db.spots.row(report.spot_id) is none or any spot in result { spot.id == report.spot_id }
  }

  ids = Set.of(rows.map(((_, report)) => report.spot_id))
  in_order(db).filter(spot => ids.has(spot.id))
}

export query listed(_: User, db: State) -> List<Spot> {
  in_order(db).filter(spot => spot.is_listed)
}

// This has the spots that are off the list too.
export query to_manage(_: Staff, db: State) -> List<Spot> { in_order(db) }

export mutation add(_: Staff, edit db: State, edit tx: Tx, details: Details) -> Text {
  claim if succeeds { saves_only(db, old db, result, details, is_listed: true) }

  id = tx.new_id()
  save(edit db, id, details, is_listed: true)
  id
}

export mutation update(_: Staff, edit db: State, id: Text, change: Edit<Details>) -> Details {
  claim if succeeds {
    result == change.over(shown(id, access.spot(old db, id)).details)
  }

  // An edit neither puts a spot back on the list nor takes it off.
  claim if succeeds {
    (old db).spots.row(id) is some(was) and saves_only(db, old db, id, result, was.is_listed)
  }

  spot = shown(id, access.spot(db, id))
  details = change.over(spot.details)
  save(edit db, id, details, is_listed: spot.is_listed)
  details
}

export mutation set_listed(_: Staff, edit db: State, seen: Seen<Spot>, is_listed: Bool) {
  claim if succeeds {
    saves_only(db, old db, seen.value.id, seen.value.details, is_listed)
  }

  spot = shown(seen.value.id, access.spot(db, seen.value.id))
  seen.check_unchanged(spot)
  save(edit db, spot.id, spot.details, is_listed: is_listed)
}

fn save(edit db: State, id: Str, details: Details, is_listed: Bool) {
  claim if succeeds and is_listed {
    every other_id, other in db.spots.contents() {
      other_id == id or not other.is_listed or other.km != details.km
    }
  }

  Details { name, km, note } = details
  if is_listed
      and db.spots.find(it => it.listed_km, km.units) is some((other_id, other))
      and other_id != id {
    fail calls.invalid("{other.name} is already listed at km {km}.")
  }

  db.spots.put(id, state.Spot { name, km, note, is_listed })
}

// The spot now has those details, and is on the list or off it. No other spot has changed.
spec fn saves_only(db: State, before: State, id: Str, details: Details, is_listed: Bool) -> Bool {
  db.spots.differs_only_at(before.spots, id)
    and db.spots.row(id) is some(spot)
    and (spot.name, spot.km, spot.note) == (details.name, details.km, details.note)
    and spot.is_listed == is_listed
}
