// What a scene's people do without a page, to set up a river or to change it under an open screen.
import calls { Edit, Seen }
import time
import server/scenarios { TestClient }
import ../../share/days_ahead { forecast_days }
import ../../share/measures { Depth, Level, RiverKilometer }
import ../discards
import ../forecasts { Line }
import ../levels
import ../logbook
import ../reports { NewReport }
import ../river { River }
import ../spots { Details, Spot }
import ../state { Note }
import ./days { days_ago, march }

// ## The river and its spots

pub fn describe_river(officer: TestClient, zone: Str) {
  river = River { name: "River Alder", gauge: "Stonebridge", zone }
  _ = officer.send(Server.river.describe(Edit.of(officer.send(Server.river.details()), river)))
}

// Lists a spot, and returns its id.
pub fn add_spot(officer: TestClient, name: Str, km: RiverKilometer) -> Text {
  officer.send(Server.spots.add(Details { name, km }))
}

pub fn spot_named(officer: TestClient, name: Str) -> Spot {
  all_spots = officer.send(Server.spots.to_manage())
  copy (all_spots.first_where(spot => spot.details.name == name) else panic("no such spot"))
}

pub fn set_listed(officer: TestClient, name: Str, is_listed: Bool) {
  officer.send(Server.spots.set_listed(Seen.of(spot_named(officer, name)), is_listed))
}

// ## Levels and forecasts

pub fn enter_level(officer: TestClient, day: time.Date, level: Level) {
  change_level(officer, day, was: none, now: level)
}

// A `now` that's none takes the day's level back.
pub fn change_level(officer: TestClient, day: time.Date, was: Level?, now: Level?) {
  _ = officer.send(Server.levels.enter(day, Edit.of(was, now)))
}

// What the form for forecasts would start with.
pub fn forecast_lines(user: TestClient) -> List<Line> {
  gauge = user.send(Server.levels.last_month())
  forecast_days(gauge.days[0].day).map(day => {
    Line { day, level: gauge.forecasts.first_where(it => it.day == day)?.level }
  })
}

// Enters, confirms or takes back the forecasts for those days of March.
pub fn forecast(officer: TestClient, levels: [(Int, Level?)]) {
  shown = forecast_lines(officer)
  var typed = copy shown
  for (day, level) in levels {
    at = shown.find_where(line => line.day == march(day)) else panic("that day is on the form")
    typed[at] = Line { day: march(day), level, is_confirmed: true }
  }

  _ = officer.send(Server.forecasts.enter(Edit.of(shown, typed)))
}

// two_worlds can't make up a form's ten days, so each outsider sends a real one.
pub fn send_empty_forms(outsiders: [TestClient]) {
  empty = forecast_days(march(1)).map(day => Line { day, level: none })
  for outsider in outsiders {
    _ = outsider.post_call(Server.forecasts.enter(Edit.of(empty, empty)))
  }
}

// ## Reports

// Reports a depth that was measured today or `on` that day, and returns its id.
pub fn add_report(
  skipper: TestClient,
  spot_id: Str,
  depth: Depth,
  gauge: Level,
  on: time.Date? = none,
) -> Text {
  report = NewReport { spot_id, measured_on: on else days_ago(0), depth, gauge }
  skipper.send(Server.reports.add(report))
}

pub fn entry_for(user: TestClient, id: Str) -> logbook.Entry {
  copy (user.send(Server.logbook.last_month()).entries.first_where(it => it.id == id)
    else panic("not logged"))
}

// One call withdraws the user's own reports and discards anyone else's. Use this where it may do
// either, and otherwise one of the two below.
pub fn take_out_as(user: TestClient, ids: List<Text>, reason: Note = "Dredged") {
  user.send(Server.discards.discard(ids, reason))
}

pub fn withdraw_as(author: TestClient, ids: List<Text>, reason: Note = "My slip") {
  take_out_as(author, ids, reason)
}

pub fn discard_as(officer: TestClient, ids: List<Text>, reason: Note = "Dredged") {
  take_out_as(officer, ids, reason)
}

pub fn restore_as(user: TestClient, id: Str) {
  _ = user.send(Server.discards.restore(id, Seen.of(entry_for(user, id).discard)))
}
