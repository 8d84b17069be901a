// What the server saves, and the rules that it follows. Rows are held in memory, and each change is
// synced to a log on disk before the reply is sent.
import time
import tzdata
import zone
import server/members
import server/private_rows { Private }
import server/saved_state
import server/store
import ../share/days_ahead { most_days_ahead }
import ../share/measures { Depth, Level, Margin, Meters, RiverKilometer }
import ../share/voyages { Timing }
import ./roles { Role }

part state_rules

// A form shows the message that follows each `where`.
pub type UserName = Text
  where not it.is_blank() and it.char_count() <= 100, "Enter a name of up to 100 characters."

pub type PlaceName = Text
  where not it.is_blank() and it.char_count() <= 40, "Enter a name of up to 40 characters."

pub type Note = Text where it.char_count() <= 300, "Keep the note to 300 characters."

pub type ZoneName = Text where tzdata.load(it) is not none

// Everyone goes by the river's day, wherever they are.
pub data River { name: PlaceName, gauge: PlaceName, zone: ZoneName }

// A shallow spot. Its kilometer gives it its place in the list. One that an officer has taken off
// the list is kept, so that its reports are too.
pub data Spot { name: PlaceName, km: RiverKilometer, note: Note = "", is_listed: Bool = true }

pub data SpotIndexes { listed_km: store.Index<Int> }

pub SpotIndexes is store.Indexes<Text, Spot> {
  fn add_keys(edit self, _id: Text, spot: Spot) {
    if spot.is_listed { @listed_km.add_unique(spot.km.units) }
  }
}

pub data DailyLevel { level: Level, officer_id: Text }

// `entered_on` is the day on which it was last entered or confirmed.
pub data Forecast { level: Level, officer_id: Text, entered_on: time.Date }

pub fn Forecast.is_current(self, today: time.Date) -> Bool {
  0 <= time.days_between(@entered_on, today) <= 2
}

// Who took a report out of the reckoning. That's a withdrawal if it was its author, and otherwise a
// discard.
pub data TakeOut { by_id: Text, day: time.Date, reason: Note }

// Which report a correction took the place of, and on which day.
pub data Correction { replaced_id: Text, day: time.Date }

// `gauge` is the level that the skipper gave for the time of their measurement. The withdrawal is
// its author's, and the discard is by an officer who isn't its author. It may have both.
// Its figures never change. A correction is a new row, which the old one names in `replaced_by`.
pub data Report {
  spot_id: Text,
  measured_on: time.Date,
  depth: Depth,
  gauge: Level,
  note: Note = "",
  author_id: Text,
  withdrawal: TakeOut? = none,
  discard: TakeOut? = none,
  correction: Correction? = none,
  replaced_by: Text? = none,
}

pub Report is store.Row {
  version = 2

  fn upgrade(take old: ReportV1) -> Report {
    is_withdrawn = old.discard?.by_id == old.author_id
    Report {
      spot_id: old.spot_id,
      measured_on: old.measured_on,
      depth: old.depth,
      gauge: old.gauge,
      note: old.note,
      author_id: old.author_id,
      withdrawal: if is_withdrawn { old.discard } else { none },
      discard: if is_withdrawn { none } else { old.discard },
    }
  }
}

// A report as it was first saved, when a withdrawal was a discard by its own author.
data ReportV1 {
  spot_id: Text,
  measured_on: time.Date,
  depth: Depth,
  gauge: Level,
  note: Note = "",
  author_id: Text,
  discard: TakeOut? = none,
}

pub ReportV1 is store.Row

pub fn Report.stands(self) -> Bool {
  @withdrawal is none and @discard is none and @replaced_by is none
}

pub fn Report.depth_at(self, level: Level) -> Meters { measures.adjusted(@depth, @gauge, level) }

// Every estimate reads a month's reports, and none is ever erased, so a skipper may send only this
// many for one day. That's more spots than a barge passes.
pub const most_daily_reports = 100

pub data ReportIndexes { day_number: store.Index<Int>, author_day: store.Index<(Text, time.Date)> }

pub ReportIndexes is store.Indexes<Text, Report> {
  fn add_keys(edit self, _id: Text, report: Report) {
    @day_number.add(report.measured_on.day_number())
    @author_day.add((report.author_id, report.measured_on))
  }
}

// One that has a timing is a voyage.
pub data SavedTrip { from_id: Text, to_id: Text, margin: Margin, timing: Timing? = none }

pub type State {
  pub river: River = River { name: "The river", gauge: "Reference gauge", zone: "UTC" },

  // By user id. Show these to others, and not email addresses.
  pub names: store.Table<Text, UserName> = store.Table(),
  pub spots: store.Table<Text, Spot, store.InMemory, SpotIndexes> = store.Table(),  // by id
  pub levels: store.Table<time.Date, DailyLevel> = store.Table(),
  pub forecasts: store.Table<time.Date, Forecast> = store.Table(),  // by the day that it's for
  pub reports: store.Table<Text, Report, store.InMemory, ReportIndexes> = store.Table(),  // by id

  // By their owner's id, and then their own.
  pub trips: store.Table<(Text, Text), Private<SavedTrip>> = store.Table(),
}

pub State is store.Tables

pub fn River.time_zone(self) -> zone.Zone {
  tzdata.load(@zone) else panic("a ZoneName is one that loads")
}

pub fn River.day_at(self, moment: Moment) -> time.Date { @time_zone().to_local(moment).date }

// The midnight after which that day's depths mustn't be shown.
pub fn River.end_of(self, day: time.Date) -> Moment {
  @time_zone().start_of_day(day.plus_days(1) else panic("today is long before the year 9999"))
}

pub fn State.level_on(self, day: time.Date) -> Level? { @levels.get(day)?.level }

pub fn State.level_days_from(self, first: time.Date) -> List<time.Date> {
  claim every day in result { day >= first and @levels.row(day) is not none }
  claim every day, _ in @levels.contents() { day < first or result.has(day) }

  @levels.all().keys().filter(day => day >= first)
}

// This counts those that have been discarded or replaced too.
pub fn State.reports_by(self, author_id: Str, measured_on: time.Date) -> Int {
  @reports.count_by(it => it.author_day, (author_id, measured_on))
}

// The reports that were measured on that day or since, with their ids, newest first.
pub fn State.reports_since(self, day_number: Int) -> List<(Text, Report)> {
  claim every (id, report) in result {
    @reports.row(id) == report and report.measured_on.day_number() >= day_number
  }

  claim every id, report in @reports.contents() {
    if report.measured_on.day_number() >= day_number { result.has((id, report)) }
  }

  claim is_newest_first(result)

  @reports.all_by(it => it.day_number).from(day_number).reversed().to_list()
}

pub spec fn is_newest_first(rows: [(Text, Report)]) -> Bool {
  every i in 0..rows.size {
    every j in i + 1..rows.size {
      rows[i].1.measured_on.day_number() >= rows[j].1.measured_on.day_number()
    }
  }
}

pub const database = saved_state.Database<State>.new()

// Users sign in with an email address that they've shown is theirs. Their session is in a cookie.
pub const store_options: saved_state.Options = saved_state.Options {
  members: members.Options {
    token_transport: :cookie,
    names: :confirmed_emails,
    // So that an officer who leaves can be removed by another.
    top_role: Role.officer.rank(),
  },
}

pub State is saved_state.Stored {
  keeps_members = true
  keeps_jobs = true
  staff_role = Role.officer.rank()  // The lowest rank for an export that takes `Staff`.

  // This runs after every change, whichever mutation or job made it. If a rule is broken, nothing
  // is saved.
  fn rules(before: State, after: State, edit tx: saved_state.Tx) {
    // A new table won't compile until it's listed here. Give it its rules in state_rules.stet.
    State { river, names: _, spots: _, levels: _, forecasts: _, reports: _, trips: _ } = after

    // Keep a `proved require` in this function. Without one of its own, it would have to prove
    // those in state_rules.stet of any change at all, and not just of the changes that the calls
    // make.
    may_describe = is_by_officer(tx) or river == before.river
    kept_river = tx.keeps_rule("only an officer can describe the river", may_describe)
    proved require kept_river

    today = before.river.day_at(tx.now)
    name_rules(before, after, edit tx)
    spot_rules(before, after, edit tx)
    level_rules(before, after, today, edit tx)
    forecast_rules(before, after, today, edit tx)
    report_rules(before, after, today, edit tx)
    correction_rules(before, after, today, edit tx)
    withdrawal_rules(before, after, edit tx)
    discard_rules(before, after, edit tx)
    trip_rules(before, after, edit tx)
  }

  // These are true of all the rows, so a release also tests them on the data that it starts with.
  fn invariants(before: State, after: State, edit checks: saved_state.Checks) {
    State { spots, reports, .. } = after
    spots_exist = reports.all_new_values(
      before.reports,
      report => report.spot_id,
      id => spots.has(id),
    ) and spots.all_changes(before.spots, (_, _, spot) => spot is not none)
    kept_spots_exist = checks.keeps_rule("every report belongs to a spot", spots_exist)
    proved require kept_spots_exist
  }
}
