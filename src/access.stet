// Who may do what. Everyone who is signed in may read the river's spots, levels and reports, and
// an export that takes `Staff` is only for officers. This file has the finer rules, and finds the
// row that an export acts on.
import calls
import ./state { Spot, State }

pub fn spot(db: State, id: Str) -> Spot {
  db.spots.get(id) else fail calls.not_found("There's no such spot on this river.")
}
