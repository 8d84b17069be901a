// The trip that a skipper is planning: as it's typed and kept in the address, and as that's read.
import time
import ../../share/limits { Trip }
import ../../share/measures { Margin, read_margin }
import ../../share/profile { SpotDepth }
import ../../share/voyages { LeavingDay, Outlook, Pace, SpareDays, Timing }
import ../../src/trips { Route }
import ./answers
import ./answers { Answer }

// ## As it's typed

pub const usual_spare_days = "1"

// These are texts, since an address can hold anything. `from` and `to` are the ids of the ends, and
// one that's none is the river's.
pub data TypedTrip {
  from: Text?,
  to: Text?,
  margin: Text,
  pace: Text = "",
  leaving: Text = "",
  spare: Text = usual_spare_days,
}

// A saved voyage leaves today.
pub fn TypedTrip.of_route(route: Route, today: time.Date) -> TypedTrip {
  trip = TypedTrip { from: route.from, to: route.to, margin: "{route.margin}" }
  timing = route.timing else return trip
  TypedTrip { ..trip, pace: "{timing.pace}", leaving: "{today}", spare: "{timing.spare_days}" }
}

// Any pace makes a trip a voyage, even an invalid one.
fn TypedTrip.is_voyage(self) -> Bool { not @pace.is_blank() }

// Writes out the ends and the day that a voyage leaves unsaid. Otherwise it would turn into another
// voyage when the river's ends change, or tomorrow. `today` is none if the screen doesn't know it.
pub fn TypedTrip.pinned(self, spots: [SpotDepth], today: time.Date?) -> TypedTrip {
  if not @is_voyage() or spots.is_empty() { return self }
  TypedTrip {
    ..self,
    from: @from else spots[0].id,
    to: @to else spots[spots.size - 1].id,
    leaving: if @leaving.is_empty() and today is some(day) { "{day}" } else { @leaving },
  }
}

// ## As it's read

// An end is none if it isn't listed, and the margin if it's invalid. Just a voyage has a schedule.
pub data Choice { start: SpotDepth?, end: SpotDepth?, margin: Margin?, schedule: Schedule? }

// Each part is none if it's invalid.
pub data Schedule { pace: Pace?, leaving: LeavingDay?, spare_days: SpareDays? }

pub fn TypedTrip.choice(self, spots: [SpotDepth], today: time.Date) -> Choice {
  Choice {
    start: spot_or(spots, @from, spots.first()),
    end: spot_or(spots, @to, spots.last()),
    margin: read_margin(@margin),
    schedule: if @is_voyage() { @schedule(today) } else { none },
  }
}

// This is none if the spot that was asked for isn't listed, since another one would be a different
// trip from the one that the skipper means.
fn spot_or(spots: [SpotDepth], id: Text?, usual: SpotDepth?) -> SpotDepth? {
  if id is none { usual } else { spots.first_where(spot => spot.id == id) }
}

fn TypedTrip.schedule(self, today: time.Date) -> Schedule {
  Schedule {
    pace: read_pace(@pace),
    leaving: read_leaving(@leaving, today),
    spare_days: read_spare_days(@spare),
  }
}

fn read_pace(typed: Str) -> Pace? { Pace.of(try typed.trim().to_int()) }

// A blank is today.
fn read_leaving(typed: Str, today: time.Date) -> LeavingDay? {
  if typed.is_empty() { return 0 }
  LeavingDay.of(time.days_between(today, try time.Date.parse(typed)))
}

fn read_spare_days(typed: Str) -> SpareDays? { SpareDays.of(try typed.to_int()) }

// What the skipper has to put right before the voyage has a draft.
pub fn Schedule.faults(self) -> List<Text> {
  var found = List<Text>()
  if @pace is none {
    found.push("Enter a pace in whole kilometers a day, from 1 to 500.")
  }

  if @leaving is none {
    found.push("Choose a day of leaving, from today to ten days ahead.")
  }

  if @spare_days is none { found.push("Choose from 0 to 3 spare days.") }
  found
}

pub fn Choice.has_faults(self) -> Bool { @schedule?.faults().is_empty() == false }

pub fn Choice.trip(self) -> Trip? { Trip.between(@start, @end, @margin) }

pub fn Choice.timing(self) -> Timing? {
  Timing { pace: try @schedule?.pace, spare_days: try @schedule?.spare_days }
}

pub fn Choice.leaves_today(self) -> Bool { @schedule is none or @schedule?.leaving == 0 }

pub fn Choice.answer(self, outlook: Outlook) -> Answer? {
  answers.of_trip(outlook, try @trip(), @timing(), @schedule?.leaving)
}

// What saving it would keep. A voyage with an invalid pace isn't saved as a trip with none.
pub fn Choice.route(self) -> Route? {
  timing: Timing? = if @schedule is none { none } else { try @timing() }
  Route { from: try @start?.id, to: try @end?.id, margin: try @margin, timing }
}
