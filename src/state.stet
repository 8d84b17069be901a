// What the server saves, and the rules that it follows. Rows are held in memory, and each change is
// synced to a log on disk before the reply is sent.
import time
import tzdata
import zone
import server/members
import server/private_rows { Private }
import server/saved_state
import server/store
import ../share/days_ahead { most_days_ahead }
import ../share/measures { Depth, Level, Margin, Meters, RiverKilometer }
import ../share/voyages { Timing }
import ./roles { Role }

// A form shows the message that follows each `where`.
pub type UserName = Text
  where not it.is_blank() and it.char_count() <= 100, "Enter a name of up to 100 characters."

pub type PlaceName = Text
  where not it.is_blank() and it.char_count() <= 40, "Enter a name of up to 40 characters."

pub type Note = Text where it.char_count() <= 300, "Keep the note to 300 characters."

pub type ZoneName = Text where tzdata.load(it) is not none

// Everyone goes by the river's day, wherever they are.
pub data River { name: PlaceName, gauge: PlaceName, zone: ZoneName }

// A shallow spot. Its kilometer gives it its place in the list. One that an officer has taken off
// the list is kept, so that its reports are too.
pub data Spot { name: PlaceName, km: RiverKilometer, note: Note = "", is_listed: Bool = true }

pub data SpotIndexes { listed_km: store.Index<Int> }

pub SpotIndexes is store.Indexes<Text, Spot> {
  fn add_keys(edit self, _id: Text, spot: Spot) {
    if spot.is_listed { @listed_km.add_unique(spot.km.units) }
  }
}

pub data DailyLevel { level: Level, officer_id: Text }

// `entered_on` is the day on which it was last entered or confirmed.
pub data Forecast { level: Level, officer_id: Text, entered_on: time.Date }

pub fn Forecast.is_current(self, today: time.Date) -> Bool {
  0 <= time.days_between(@entered_on, today) <= 2
}

pub data Discard { by_id: Text, day: time.Date, reason: Note }

// Which report a correction took the place of, and on which day.
pub data Correction { replaced_id: Text, day: time.Date }

// `gauge` is the level that the skipper gave for the time of their measurement. The withdrawal is
// its author's, and the discard is by an officer who isn't its author. It may have both.
// Its figures never change. A correction is a new row, which the old one names in `replaced_by`.
pub data Report {
  spot_id: Text,
  measured_on: time.Date,
  depth: Depth,
  gauge: Level,
  note: Note = "",
  author_id: Text,
  withdrawal: Discard? = none,
  discard: Discard? = none,
  correction: Correction? = none,
  replaced_by: Text? = none,
}

pub Report is store.Row {
  version = 2

  fn upgrade(take old: ReportV1) -> Report {
    is_withdrawn = old.discard?.by_id == old.author_id
    Report {
      spot_id: old.spot_id,
      measured_on: old.measured_on,
      depth: old.depth,
      gauge: old.gauge,
      note: old.note,
      author_id: old.author_id,
      withdrawal: if is_withdrawn { old.discard } else { none },
      discard: if is_withdrawn { none } else { old.discard },
    }
  }
}

// A report as it was first saved, when a withdrawal was a discard by its own author.
data ReportV1 {
  spot_id: Text,
  measured_on: time.Date,
  depth: Depth,
  gauge: Level,
  note: Note = "",
  author_id: Text,
  discard: Discard? = none,
}

pub ReportV1 is store.Row

pub fn Report.stands(self) -> Bool {
  @withdrawal is none and @discard is none and @replaced_by is none
}

pub fn Report.depth_at(self, level: Level) -> Meters { measures.adjusted(@depth, @gauge, level) }

// Every estimate reads a month's reports, and none is ever erased, so a skipper may send only this
// many for one day. That's more spots than a barge passes.
pub const most_daily_reports = 100

pub data ReportIndexes { day_number: store.Index<Int>, author_day: store.Index<(Text, time.Date)> }

pub ReportIndexes is store.Indexes<Text, Report> {
  fn add_keys(edit self, _id: Text, report: Report) {
    @day_number.add(report.measured_on.day_number())
    @author_day.add((report.author_id, report.measured_on))
  }
}

// One that has a timing is a voyage.
pub data SavedTrip { from_id: Text, to_id: Text, margin: Margin, timing: Timing? = none }

pub type State {
  pub river: River = River { name: "The river", gauge: "Reference gauge", zone: "UTC" },

  // By user id. Show these to others, and not email addresses.
  pub names: store.Table<Text, UserName> = store.Table(),
  pub spots: store.Table<Text, Spot, store.InMemory, SpotIndexes> = store.Table(),  // by id
  pub levels: store.Table<time.Date, DailyLevel> = store.Table(),
  pub forecasts: store.Table<time.Date, Forecast> = store.Table(),  // by the day that it's for
  pub reports: store.Table<Text, Report, store.InMemory, ReportIndexes> = store.Table(),  // by id

  // By their owner's id, and then their own.
  pub trips: store.Table<(Text, Text), Private<SavedTrip>> = store.Table(),
}

pub State is store.Tables

pub fn River.time_zone(self) -> zone.Zone {
  tzdata.load(@zone) else panic("a ZoneName is one that loads")
}

pub fn River.day_at(self, moment: Moment) -> time.Date { @time_zone().to_local(moment).date }

// The midnight after which that day's depths mustn't be shown.
pub fn River.end_of(self, day: time.Date) -> Moment {
  @time_zone().start_of_day(day.plus_days(1) else panic("today is long before the year 9999"))
}

pub fn State.level_on(self, day: time.Date) -> Level? { @levels.get(day)?.level }

pub fn State.level_days_from(self, first: time.Date) -> List<time.Date> {
  claim every day in result { day >= first and @levels.row(day) is not none }
  claim every day, _ in @levels.contents() { day < first or result.has(day) }

  @levels.all().keys().filter(day => day >= first)
}

// This counts those that have been discarded or replaced too.
pub fn State.reports_by(self, author_id: Str, measured_on: time.Date) -> Int {
  @reports.count_by(it => it.author_day, (author_id, measured_on))
}

// The discard that a changed report had in this State, from before the change. A new correction has
// that of the report which it replaces.
fn State.earlier_discard(self, old_report: Report?, report: Report) -> Discard? {
  if old_report is some(was) { return was.discard }
  @reports.get((try report.correction).replaced_id)?.discard
}

// The reports that were measured on that day or since, with their ids, newest first.
pub fn State.reports_since(self, day_number: Int) -> List<(Text, Report)> {
  claim every (id, report) in result {
    @reports.row(id) == report and report.measured_on.day_number() >= day_number
  }

  claim every id, report in @reports.contents() {
    if report.measured_on.day_number() >= day_number { result.has((id, report)) }
  }

  claim is_newest_first(result)

  @reports.all_by(it => it.day_number).from(day_number).reversed().to_list()
}

pub spec fn is_newest_first(rows: [(Text, Report)]) -> Bool {
  every i in 0..rows.size {
    every j in i + 1..rows.size {
      rows[i].1.measured_on.day_number() >= rows[j].1.measured_on.day_number()
    }
  }
}

pub const database = saved_state.Database<State>.new()

// Users sign in with an email address that they've shown is theirs. Their session is in a cookie.
pub const store_options: saved_state.Options = saved_state.Options {
  members: members.Options {
    token_transport: :cookie,
    names: :confirmed_emails,
    // So that an officer who leaves can be removed by another.
    top_role: Role.officer.rank(),
  },
}

pub State is saved_state.Stored {
  keeps_members = true
  keeps_jobs = true
  staff_role = Role.officer.rank()  // The lowest rank for an export that takes `Staff`.

  // This runs after every change, whichever mutation, job or sign-up made it. If a rule is broken,
  // nothing is saved. state.tests breaks each of them on purpose.
  fn rules(before: State, after: State, edit tx: saved_state.Tx) {
    // A new table won't compile until it's listed here. Give it a rule, or write `name: _`.
    State { river, names, spots, levels, forecasts, reports, trips } = after
    is_officer = roles.is_officer(tx.role)

    only_own_name = names.all_changes(before.names, (member_id, _, _) => member_id == tx.user_id)
    tx.guard_rule("only an officer can set someone else's name", only_own_name or is_officer)

    kept_river =
      tx.keeps_rule("only an officer can describe the river", is_officer or river == before.river)
    proved require kept_river

    spots_are_same = spots.all_changes(before.spots, (_, _, _) => false)
    kept_spots = tx.keeps_rule("only an officer can change the spots", is_officer or spots_are_same)
    proved require kept_spots

    levels_are_same = levels.all_changes(before.levels, (_, _, _) => false)
    kept_levels = tx.keeps_rule("only an officer can change a level", is_officer or levels_are_same)
    proved require kept_levels

    today = before.river.day_at(tx.now)
    no_future_levels =
      levels.all_changes(before.levels, (day, _, entry) => entry is none or day <= today)
    kept_level_days = tx.keeps_rule("nobody enters a level for a day to come", no_future_levels)
    proved require kept_level_days

    // In another zone's days, such a level may have been read yesterday.
    no_levels_carry_over =
      river.zone == before.river.zone or after.level_days_from(river.day_at(tx.now)).is_empty()
    kept_zone =
      tx.keeps_rule("a level from another time zone is never today's", no_levels_carry_over)
    proved require kept_zone

    levels_are_signed = levels.all_changes(
      before.levels,
      (_, _, entry) => entry is none or entry?.officer_id == tx.user_id,
    )
    kept_signatures =
      tx.keeps_rule("nobody enters a level in someone else's name", levels_are_signed)
    proved require kept_signatures

    forecasts_are_same = forecasts.all_changes(before.forecasts, (_, _, _) => false)
    kept_forecasts =
      tx.keeps_rule("only an officer can change a forecast", is_officer or forecasts_are_same)
    proved require kept_forecasts

    forecasts_are_ahead = forecasts.all_changes(before.forecasts, (day, _, forecast) => {
      forecast is none or 1 <= time.days_between(today, day) <= most_days_ahead
    })

    kept_forecast_days =
      tx.keeps_rule("a forecast is entered for one of the next ten days", forecasts_are_ahead)
    proved require kept_forecast_days

    forecasts_are_signed = forecasts.all_changes(before.forecasts, (_, _, forecast) => {
      entered = forecast else return true
      entered.officer_id == tx.user_id and entered.entered_on == today
    })

    kept_forecast_signatures =
      tx.keeps_rule("a forecast says who entered it and when", forecasts_are_signed)
    proved require kept_forecast_signatures

    no_forecasts_carry_over = river.zone == before.river.zone or forecasts.size() == 0
    kept_forecast_zone = tx.keeps_rule("a new time zone has no forecasts", no_forecasts_carry_over)
    proved require kept_forecast_zone

    no_future_reports =
      reports.all_new_values(before.reports, report => report.measured_on, day => day <= today)
    kept_report_days = tx.keeps_rule("nobody reports a depth for a day to come", no_future_reports)
    proved require kept_report_days

    is_author =
      reports.all_new_values(before.reports, report => report.author_id, id => id == tx.user_id)
    kept_authors = tx.keeps_rule("nobody reports a depth in someone else's name", is_author)
    proved require kept_authors

    are_few = reports.all_changes(before.reports, (_, old_report, new_report) => {
      (none, some(report)) = (old_report, new_report) else return true
      after.reports_by(report.author_id, report.measured_on) <= most_daily_reports
    })

    kept_few = tx.keeps_rule("a skipper's reports for a day are limited", is_officer or are_few)
    proved require kept_few

    reports_stay = reports.all_changes(before.reports, (_, old_report, new_report) => {
      was = old_report else return true
      report = new_report else return false
      was == Report {
        ..report,
        withdrawal: was.withdrawal,
        discard: was.discard,
        replaced_by: was.replaced_by,
      }
    })

    kept_reports = tx.keeps_rule("a report is never altered or erased", reports_stay)
    proved require kept_reports

    replaced_reports_stay = reports.all_old_rows(before.reports, was => was.replaced_by is none)
    kept_replaced = tx.keeps_rule("a replaced report stays as it was", replaced_reports_stay)
    proved require kept_replaced

    corrections_are_own = reports.all_changes(before.reports, (_, _, new_report) => {
      new_report?.replaced_by is none or new_report?.author_id == tx.user_id
    })

    kept_correctors = tx.keeps_rule("only its author can correct a report", corrections_are_own)
    proved require kept_correctors

    // Each half of a correction names the other, so no measurement is lost or counted twice.
    replacements_are_added = reports.all_changes(before.reports, (id, _, new_report) => {
      new_id = new_report?.replaced_by else return true
      not before.reports.has(new_id) and reports.get(new_id)?.correction?.replaced_id == id
    })

    corrections_replace = reports.all_changes(before.reports, (id, old_report, new_report) => {
      (none, some(correction)) = (old_report, new_report?.correction) else return true
      before.reports.has(correction.replaced_id)
        and reports.get(correction.replaced_id)?.replaced_by == id
        and correction.day == today
    })

    kept_corrections = tx.keeps_rule(
      "a correction is dated today, and takes the place of just one report",
      replacements_are_added and corrections_replace,
    )
    proved require kept_corrections

    withdrawals_are_own = reports.all_changes(before.reports, (_, old_report, new_report) => {
      report = new_report else return true
      is_own = report.author_id == tx.user_id
      match (old_report?.withdrawal, report.withdrawal) {
        (none, some(withdrawal)) => is_own and withdrawal.by_id == tx.user_id
        (some(_), none) => is_own
        (old_withdrawal, new_withdrawal) => old_withdrawal == new_withdrawal
      }
    })

    kept_withdrawals =
      tx.keeps_rule("only its author can withdraw a report, or undo that", withdrawals_are_own)
    proved require kept_withdrawals

    discards_are_allowed = reports.all_changes(before.reports, (_, old_report, new_report) => {
      report = new_report else return true
      is_own = report.author_id == tx.user_id
      match (before.earlier_discard(old_report, report), report.discard) {
        (none, some(discard)) => is_officer and not is_own and discard.by_id == tx.user_id
        (some(_), none) => is_officer
        (old_discard, new_discard) => old_discard == new_discard
      }
    })

    kept_discards = tx.keeps_rule(
      "only an officer can discard another person's report, or undo that",
      discards_are_allowed,
    )
    proved require kept_discards

    has_reasons = reports.all_changes(before.reports, (_, old_report, new_report) => {
      report = new_report else return true
      discard = report.discard else return true
      before.earlier_discard(old_report, report) == discard or not discard.reason.is_blank()
    })

    kept_reasons = tx.keeps_rule("discarding another person's report takes a reason", has_reasons)
    proved require kept_reasons

    only_own_trips = trips.all_changes(before.trips, (key, _, trip) => {
      key.0 == tx.user_id and (trip is none or trip?.owner == tx.user_id)
    })

    kept_trips = tx.keeps_rule("only its owner can change a saved trip", only_own_trips)
    proved require kept_trips
  }

  // These are true of all the rows, so a release also tests them on the data that it starts with.
  fn invariants(before: State, after: State, edit checks: saved_state.Checks) {
    State { spots, reports, .. } = after
    spots_exist = reports.all_new_values(
      before.reports,
      report => report.spot_id,
      id => spots.has(id),
    ) and spots.all_changes(before.spots, (_, _, spot) => spot is not none)
    kept_spots_exist = checks.keeps_rule("every report belongs to a spot", spots_exist)
    proved require kept_spots_exist
  }
}
