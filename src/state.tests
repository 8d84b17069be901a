// These tests break each rule in `State.rules` on purpose. The mutations never do, so nothing else
// would notice if a rule were weakened or removed.

const today = time.Date { year: 2027, month: 3, day: 1 }
const tomorrow = time.Date { year: 2027, month: 3, day: 2 }
const officer = Role.officer.rank()

const anns_report = Report {
  spot_id: "ford",
  measured_on: today,
  depth: 2.10,
  gauge: 1.40,
  author_id: "ann",
}

fn discarded_by(user_id: Str, reason: Note = "Dredged") -> Report {
  Report { ..anns_report, discard: TakeOut { by_id: user_id, day: today, reason } }
}

fn withdrawn_by(user_id: Str, report: Report = anns_report) -> Report {
  Report { ..report, withdrawal: TakeOut { by_id: user_id, day: today, reason: "" } }
}

// Returns whether the rules let `user_id` make this edit, starting from a State that has one spot,
// today's level and four reports by Ann. She has withdrawn one, an officer has discarded another,
// and the last has both.
fn is_allowed(user_id: Str, role: Int = 0, make_edit: fn(edit State)) -> Bool {
  var before = State {}
  before.spots.insert("ford", Spot { name: "Mill Ford", km: 20 })
  before.levels.insert(today, DailyLevel { level: 1.40, officer_id: "olga" })
  before.reports.insert("1", anns_report)
  before.reports.insert("withdrawn", withdrawn_by("ann"))
  before.reports.insert("discarded", discarded_by("olga"))
  before.reports.insert("both", withdrawn_by("ann", discarded_by("olga")))
  keeps_rules(before, user_id, role, make_edit)
}

fn keeps_rules(before: State, user_id: Str, role: Int, make_edit: fn(edit State)) -> Bool {
  var after = copy before, tx = saved_state.fake_tx(user_id, today.start_of_day(), role)
  make_edit(edit after)
  saved_state.run_rules(before, after, edit tx)
  tx.broken_rule is none  // It's an Error, whose text() is the rule's message, or else its name.
}

test "only an officer can set someone else's name" {
  expect is_allowed("ann", current => current.names.put("ann", "Ann"))
  expect not is_allowed("bo", current => current.names.put("ann", "Ann"))
  expect is_allowed("bo", officer, current => current.names.put("ann", "Ann"))
}

test "only an officer can change the spots" {
  bar = Spot { name: "Heron Bar", km: 12 }
  expect is_allowed("olga", officer, current => current.spots.put("bar", bar))
  expect not is_allowed("ann", current => current.spots.put(each("bar", "ford"), bar))
  expect not is_allowed("ann", current => current.spots.remove("ford"))
}

test "only an officer can describe the river" {
  expect is_allowed("olga", officer, current => { current.river.name = "Elbe" })
  expect not is_allowed("ann", current => { current.river.name = "Elbe" })
  expect not is_allowed("ann", current => { current.river.zone = "Asia/Tokyo" })
}

test "the day is the river's own, in summer and in winter" {
  elbe = River { name: "Elbe", gauge: "Dresden", zone: "Europe/Berlin" }
  (moment, day) = each(
    ("2027-03-01T22:59:59Z", "2027-03-01"),
    ("2027-03-01T23:00:00Z", "2027-03-02"),
    ("2027-07-01T22:00:00Z", "2027-07-02"),
  )
  expect "{elbe.day_at(time.parse(moment) else panic("that's a moment"))}" == day
}

// The clocks go forward in Berlin on 28 March. In Santiago they go back at midnight on 3 April,
// and skip the midnight that would end 4 September.
test "a day ends at the river's midnight, even when the clocks change" {
  (zone_name, day, midnight) = each(
    ("Europe/Berlin", "2027-03-27", "2027-03-27T23:00:00Z"),
    ("Europe/Berlin", "2027-03-28", "2027-03-28T22:00:00Z"),
    ("America/Santiago", "2027-04-03", "2027-04-04T04:00:00Z"),
    ("America/Santiago", "2027-09-04", "2027-09-05T04:00:00Z"),
  )
  river = River { ..State {}.river, zone: ZoneName.of(zone_name) else panic("that's a zone") }
  end = river.end_of(time.Date.parse(day) else panic("that's a date"))
  expect time.parse(midnight) == end
  expect "{river.day_at(end - 1s)}" == day and "{river.day_at(end)}" > day
}

test "only an officer can change a level, and not for a day to come" {
  entry = DailyLevel { level: 1.50, officer_id: "olga" }
  expect is_allowed("olga", officer, current => current.levels.put(today, entry))
  expect not is_allowed("olga", officer, current => current.levels.put(tomorrow, entry))
  expect not is_allowed("ann", current => current.levels.put(today, entry))
  expect not is_allowed("ann", current => current.levels.remove(today))
}

// It's midnight in UTC, so still yesterday in Chicago.
test "a new time zone can't keep a level for today or a day to come" {
  zone_name: ZoneName = each("Europe/Berlin", "America/Chicago")
  expect not is_allowed("olga", officer, current => { current.river.zone = zone_name })
  expect is_allowed("olga", officer, current => {
    current.river.zone = zone_name
    current.levels.remove(today)
  })
}

test "nobody enters a level in someone else's name" {
  olgas = DailyLevel { level: 1.50, officer_id: "olga" }
  expect not is_allowed("deputy", officer, current => current.levels.put(today, olgas))
  expect is_allowed("deputy", officer, current => current.levels.remove(today))
}

const olgas_forecast = Forecast { level: 1.10, officer_id: "olga", entered_on: today }

// As `is_allowed`, but starting from a State that has only Olga's forecast for tomorrow.
fn is_allowed_with_forecast(user_id: Str, role: Int, make_edit: fn(edit State)) -> Bool {
  var before = State {}
  before.forecasts.insert(tomorrow, olgas_forecast)
  keeps_rules(before, user_id, role, make_edit)
}

test "only an officer can enter a forecast or take one back" {
  (role, is_ok) = each((0, false), (officer, true))
  expect is_allowed("olga", role, it => it.forecasts.put(tomorrow, olgas_forecast)) == is_ok
  expect is_allowed_with_forecast("olga", role, it => it.forecasts.remove(tomorrow)) == is_ok
}

test "a forecast is entered for one of the next ten days" {
  (days, is_ok) = each((-1, false), (0, false), (1, true), (10, true), (11, false))
  day = days_ahead.day_after(today, days)
  expect is_allowed("olga", officer, it => it.forecasts.put(day, olgas_forecast)) == is_ok
}

test "nobody enters a forecast in someone else's name, or as of another day" {
  expect not is_allowed("deputy", officer, it => it.forecasts.put(tomorrow, olgas_forecast))
  misdated = Forecast { ..olgas_forecast, entered_on: days_ahead.day_after(today, each(-1, 1)) }
  expect not is_allowed("olga", officer, it => it.forecasts.put(tomorrow, misdated))
}

test "a new time zone can't keep a forecast" {
  expect not is_allowed_with_forecast("olga", officer, it => { it.river.zone = "Asia/Tokyo" })
  expect is_allowed_with_forecast("olga", officer, it => {
    it.river.zone = "Asia/Tokyo"
    it.forecasts.remove(tomorrow)
  })
}

test "nobody reports a depth in someone else's name, or for a day to come" {
  expect is_allowed("ann", current => current.reports.put("2", anns_report))
  expect not is_allowed("olga", officer, current => current.reports.put("2", anns_report))
  early = Report { ..anns_report, measured_on: tomorrow }
  expect not is_allowed("ann", current => current.reports.put("2", early))
}

// Ann already has four for today, of which three no longer count.
test "a skipper has at most 100 reports for a day, counting those that were discarded" {
  (added, role, is_ok) = each((96, 0, true), (97, 0, false), (97, officer, true))
  expect is_ok == is_allowed("ann", role, current => {
    for i in 0..added { current.reports.put("new {i}", anns_report) }
  })
}

test "a report is never altered or erased, even by its author or an officer" {
  (user_id, role) = each(("ann", 0), ("olga", officer))
  deeper = Report { ..anns_report, depth: 2.50 }
  expect not is_allowed(user_id, role, current => current.reports.put("1", deeper))
  expect not is_allowed(user_id, role, current => current.reports.remove("1"))
}

// Ann's report with a new depth, as a correction of the one that has that id.
fn correction_of(replaced_id: Str, report: Report = anns_report) -> Report {
  Report { ..report, depth: 2.50, correction: Correction { replaced_id, day: today } }
}

fn mark_replaced(edit current: State, id: Str, new_id: Str) {
  _ = current.reports.update(id, report => { report.replaced_by = Text(new_id) })
}

fn correct(edit current: State, id: Str, corrected: Report) {
  mark_replaced(edit current, id, "new")
  current.reports.put("new", corrected)
}

test "only its author corrects a report, and an officer is no exception" {
  (user_id, role) = each(("ann", 0), ("bo", 0), ("olga", officer))
  corrected = Report { ..correction_of("1"), author_id: user_id }
  expect is_allowed(user_id, role, it => correct(edit it, "1", corrected)) == (user_id == "ann")
}

test "neither half of a correction is saved without the other" {
  expect not is_allowed("ann", it => it.reports.put("new", correction_of(each("1", "nothing"))))
  expect not is_allowed("ann", it => mark_replaced(edit it, "1", each("new", "withdrawn", "1")))
  expect not is_allowed("ann", it => correct(edit it, "1", anns_report))
}

test "a correction takes the place of just one report, and is dated today" {
  expect not is_allowed("ann", it => {
    correct(edit it, "1", correction_of("1"))
    it.reports.put("twin", correction_of("1"))
  })

  expect not is_allowed("ann", it => {
    correct(edit it, "1", correction_of("1"))
    mark_replaced(edit it, "withdrawn", "new")
  })

  misdated = Report { ..anns_report, correction: Correction { replaced_id: "1", day: tomorrow } }
  expect not is_allowed("ann", it => correct(edit it, "1", misdated))
}

test "a replaced report is never brought back, withdrawn or corrected again" {
  var before = State {}
  before.spots.insert("ford", Spot { name: "Mill Ford", km: 20 })
  replaced = Report { ..anns_report, replaced_by: "2" }
  before.reports.insert("1", replaced)
  before.reports.insert("2", correction_of("1"))
  expect keeps_rules(before, "ann", 0, it => correct(edit it, "2", correction_of("2")))
  expect not keeps_rules(before, "ann", 0, it => correct(edit it, "1", correction_of("1")))
  changed = each(anns_report, withdrawn_by("ann", replaced))
  expect not keeps_rules(before, "ann", 0, it => it.reports.put("1", changed))
}

test "a correction leaves a withdrawal behind, but can't shed or invent an officer's discard" {
  (id, has_discard) = each(("1", false), ("withdrawn", false), ("discarded", true), ("both", true))
  (plain, discarded) = (correction_of(id), correction_of(id, discarded_by("olga")))
  expect is_allowed("ann", it => correct(edit it, id, plain)) != has_discard
  expect is_allowed("ann", it => correct(edit it, id, discarded)) == has_discard
}

test "a spot is never deleted, even if it has no reports" {
  var before = State {}
  before.spots.insert("bar", Spot { name: "Heron Bar", km: 12 })
  var tx = saved_state.fake_tx("olga", today.start_of_day(), officer)
  saved_state.run_rules(before, State {}, edit tx)
  expect tx.broken_rule is not none
}

test "every report belongs to a spot" {
  astray = Report { ..anns_report, spot_id: "nowhere" }
  expect not is_allowed("ann", current => current.reports.put("2", astray))
  expect not is_allowed("olga", officer, current => current.spots.remove("ford"))
}

test "only an officer can discard another person's report, and only in their own name" {
  expect not is_allowed(
    "ann",
    each(0, officer),
    current => current.reports.put("1", discarded_by("ann")),
  )
  expect is_allowed("olga", officer, current => current.reports.put("1", discarded_by("olga")))
  expect not is_allowed("bo", current => current.reports.put("1", discarded_by(each("bo", "olga"))))
  expect not is_allowed("olga", officer, current => current.reports.put("1", discarded_by("ann")))
}

test "discarding another person's report takes a reason, and withdrawing one doesn't" {
  expect not is_allowed(
    "olga",
    officer,
    current => current.reports.put("1", discarded_by("olga", " ")),
  )
  expect is_allowed("ann", current => current.reports.put("1", withdrawn_by("ann")))
}

test "only its author restores a withdrawn report, and only an officer a discarded one" {
  expect is_allowed("ann", current => current.reports.put("withdrawn", anns_report))
  expect not is_allowed("olga", officer, current => current.reports.put("withdrawn", anns_report))
  expect is_allowed("olga", officer, current => current.reports.put("discarded", anns_report))
  expect not is_allowed("bo", current => current.reports.put("withdrawn", anns_report))
  expect not is_allowed("ann", current => current.reports.put("discarded", anns_report))
  expect not is_allowed("ann", current => current.reports.put("discarded", withdrawn_by("ann")))
}

test "only its author withdraws a report, and only in their own name" {
  expect is_allowed("ann", current => current.reports.put("1", withdrawn_by("ann")))
  expect not is_allowed("ann", current => current.reports.put("1", withdrawn_by("bo")))
  forged = withdrawn_by(each("ann", "olga"))
  expect not is_allowed("olga", officer, current => current.reports.put("1", forged))
}

test "a withdrawal and a discard are added and undone apart, and neither replaces the other" {
  (withdrawn, discarded) = (withdrawn_by("ann"), discarded_by("olga"))
  both = withdrawn_by("ann", discarded)
  expect is_allowed("olga", officer, current => current.reports.put("withdrawn", both))
  expect is_allowed("ann", current => current.reports.put("discarded", both))
  expect is_allowed("olga", officer, current => current.reports.put("both", withdrawn))

  expect not is_allowed("ann", current => current.reports.put("both", each(withdrawn, anns_report)))
  expect not is_allowed("olga", officer, current => current.reports.put("both", anns_report))
  expect not is_allowed("olga", officer, current => current.reports.put("withdrawn", discarded))
}

test "a second officer's discard doesn't replace the first" {
  second = discarded_by("deputy")
  expect not is_allowed("deputy", officer, current => current.reports.put("discarded", second))
}

test "a report that was saved with one discard keeps it, as a withdrawal if it's the author's" {
  (discard, expected) = each<(TakeOut?, Report)>(
    (none, anns_report),
    (withdrawn_by("ann").withdrawal, withdrawn_by("ann")),
    (discarded_by("olga").discard, discarded_by("olga")),
  )
  saved = ReportV1 {
    spot_id: "ford",
    measured_on: today,
    depth: 2.10,
    gauge: 1.40,
    note: "By the buoy",
    author_id: "ann",
    discard,
  }

  expect Report.upgrade(saved) == Report { ..expected, note: "By the buoy" }
}

test "only its owner can change a saved trip" {
  anns_trip = Private("ann", SavedTrip { from_id: "ford", to_id: "ford", margin: 0.30 })
  expect is_allowed("ann", current => current.trips.put(("ann", "1"), anns_trip))
  expect not is_allowed(
    "olga",
    officer,
    current => current.trips.put((each("ann", "olga"), "1"), anns_trip),
  )
}
