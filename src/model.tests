// The claims are about one call at a time. This plays generated weeks on the real server, and after
// each step compares its replies with a model that shares no code with it. Lengths are in
// centimeters, and days are counted from the scene's first.
import calls { Edit, Seen }
import time
import server/scenarios { TestClient, kill, move_clock, start }
import ../share/limits
import ../share/measures { Depth, Level, Meters, RiverKilometer }
import ../share/standing { Standing }
import ../share/voyages
import ../share/voyages { Outlook, Timing, Voyage }
import ./discards
import ./levels
import ./logbook { Entry }
import ./main { play }
import ./reports { NewReport }
import ./today
import ./helpers/accounts { invited, signed_in }
import ./helpers/actions { add_report, add_spot, forecast, set_listed, take_out_as }
import ./helpers/days { march }

// There are few of each, so that steps often meet and reports often tie.
type Person = officer | ann | bo

table Place | km: RiverKilometer {
  ford      | 10
  bar       | 20
}

table Reading | cm: Int {
  low         | -20
  usual       | 30
  high        | 80
}

table Sounding | cm: Int {
  shoal        | 50
  fair         | 100
  deep         | 150
}

table Span | days: Int {
  nil      | 0
  day      | 1
  month    | 30
  over     | 31
}

type Ahead = Int where 1 <= it <= 4

type Step =
  | report(Person, Place, Sounding, Reading, Span)
  | correct(Person, Size, Place, Sounding, Reading, Span)
  | take_out(Person, Size)
  | restore(Person, Size)
  | level(Reading?)
  | forecast(Ahead, Reading?)  // This confirms one that's unchanged.
  | list(Place, Bool)
  | pass(Span)
  | crash

type Steps = List<Step> where it.size <= 20

data Sounded {
  id: Text,
  author: Person,
  place: Place,
  day: Int,
  depth: Int,
  gauge: Int,
  is_withdrawn: Bool = false,
  is_discarded: Bool = false,
  is_replaced: Bool = false,
}

fn Sounded.is_out(self) -> Bool { @is_withdrawn or @is_discarded or @is_replaced }

data Expected { level: Int, entered_on: Int }

data Model {
  today: Int = 0,
  level: Int? = none,
  listed: List<Place> = [:ford, :bar],
  reports: List<Sounded> = [],
  forecasts: Map<Int, Expected> = Map(),  // by day
}

// The reports that count at a place, with the one that governs first.
fn Model.counting(self, place: Place) -> List<Sounded> {
  here = @reports.filter(it => it.place == place and not it.is_out() and @today - it.day <= 30)
  here.reversed().sorted_by(it => (it.depth - it.gauge, -it.day))
}

fn Model.depth_by(self, report: Sounded) -> Int? { report.depth + (try @level) - report.gauge }

fn Model.depth(self, place: Place) -> Int? { @depth_by(try @counting(place).first()) }

fn Model.standing(self, report: Sounded) -> Standing {
  if report.is_replaced { return :replaced }
  if report.is_discarded { return :discarded }
  if report.is_withdrawn { return :withdrawn }
  if @today - report.day > 30 { return :too_old }
  if @counting(report.place)[0] == report { :governs } else { :counts }
}

// What a log that goes back that far has, newest first.
fn Model.log(self, days: Int, places: [Place]) -> List<(Text, Standing, Int?)> {
  shown = @reports.filter(it => @today - it.day <= days and places.has(it.place))
  shown.sorted_by(it => it.day).reversed().map(it => {
    standing = @standing(it)
    (copy it.id, standing, if standing is :governs | :counts { @depth_by(it) } else { none })
  })
}

// For the whole river, with a margin of 30 cm.
fn Model.draft(self) -> Int? {
  depths = @listed.filter_map(place => @depth(place))
  draft = (try depths.min()) - 30
  if depths.size == @listed.size and draft > 0 { draft } else { none }
}

fn Model.level_on(self, day: Int) -> Int? {
  if day == @today { return @level }
  expected = try @forecasts.get(day)
  if @today <= expected.entered_on + 2 { expected.level } else { none }
}

// The days on which a voyage may pass a place. The two are 10 km apart.
fn Model.days_at(self, place: Place, voyage: Voyage) -> List<Int> {
  on_the_way = if place.km == voyage.trip.from { 0 } else { 10 / voyage.timing.pace }
  List.filled_by(voyage.timing.spare_days + 1, late => @today + voyage.leaving + on_the_way + late)
}

// A place's lowest day, counted from today, and the least water that any report gives it then.
fn Model.passage(self, place: Place, voyage: Voyage) -> (Int, Int)? {
  if @level is none { return none }
  var found = List<(Int, Int)>()
  for day in @days_at(place, voyage) {
    level = try @level_on(day)
    for it in @counting(place) { found.push((it.depth + level - it.gauge, day - @today)) }
  }

  (depth, day) = try found.min()
  (day, depth)
}

// Today's lowest reading and how far it's below the officer's, if that calls for a warning.
fn Model.fall(self) -> (Int, Int)? {
  todays = @listed.flat_map(place => @counting(place)).filter(it => it.day == @today)
  lowest = try todays.map(it => it.gauge).min()
  difference = (try @level) - lowest
  if difference >= 10 { (lowest, difference) } else { none }
}

// The reports that an officer is told of if she saves that level for that day.
fn Model.below(self, day: Int, level: Int) -> List<Sounded> {
  Place.all
    .flat_map(place => @counting(place))
    .filter(it => it.day == day and it.gauge <= level - 10)
}

// `people` and `spot_ids` are in the order of their types' cases.
data Scene { people: List<TestClient>, spot_ids: List<Text> }

fn date_of(day: Int) -> time.Date { march(1 + day) }

fn level_of(cm: Int) -> Level { Level.of(Meters.units(cm)) else panic("that's a level") }

fn take_step(scene: Scene, edit model: Model, step: Step) {
  officer = scene.people[0]
  match step {
    :report(author, place, sounding, reading, age) => {
      depth = Depth.of(Meters.units(sounding.cm)) else panic("that's a depth")
      (skipper, spot_id) = (scene.people[Int(author)], scene.spot_ids[Int(place)])
      day = model.today - age.days
      sent: Text? = some(
        add_report(skipper, spot_id, depth, level_of(reading.cm), on: date_of(day))
      ) catch _ {
        none
      }

      expect (sent is not none) == (model.listed.has(place) and age.days <= 30)
      id = sent else return
      model.reports.push(Sounded { id, author, place, day, depth: sounding.cm, gauge: reading.cm })
    }
    :correct(person, number, place, sounding, reading, age) => if not model.reports.is_empty() {
      at = number % model.reports.size
      (day, depth, gauge) = (model.today - age.days, sounding.cm, reading.cm)
      correct(scene, edit model, person, at, Sounded {
        ..model.reports[at],
        place,
        day,
        depth,
        gauge,
      })
    }
    :take_out(person, number) => if not model.reports.is_empty() {
      at = number % model.reports.size
      edit report = model.reports[at]
      may = (person is :officer or person == report.author) and not report.is_replaced
      expect (take_out_as(scene.people[Int(person)], [report.id]) fails _) != may
      if person == report.author and may { report.is_withdrawn = true }
      if person != report.author and may { report.is_discarded = true }
    }
    :restore(person, number) => {
      taken_out = model.reports.filter(it => it.is_out() and model.today - it.day <= 90)
      if taken_out.is_empty() { return }
      report = taken_out[number % taken_out.size]
      log = officer.send(Server.logbook.at_spot(scene.spot_ids[Int(report.place)]))
      seen = Seen.of(log.entries.first_where(it => it.id == report.id)?.discard)

      may = not report.is_replaced
        and if report.is_discarded { person is :officer } else { person == report.author }
      expect (scene.people[Int(person)].send(Server.discards.restore(report.id, seen)) fails _)
        != may
      for edit other in model.reports {
        if not may or other.id != report.id { continue }
        if other.is_discarded { other.is_discarded = false } else { other.is_withdrawn = false }
      }
    }
    :level(reading) => {
      change = Edit.of(model.level.map(level_of), reading.map(it => level_of(it.cm)))
      _ = officer.send(Server.levels.enter(date_of(model.today), change))
      model.level = reading?.cm
    }
    :forecast(ahead, reading) => {
      day = model.today + ahead
      forecast(officer, [(day + 1, reading.map(it => level_of(it.cm)))])
      match reading {
        some(it) => model.forecasts[day] = Expected { level: it.cm, entered_on: model.today }
        none => _ = model.forecasts.swap_remove(day)
      }
    }
    :list(place, is_listed) => {
      set_listed(officer, place.name, is_listed)
      model.listed =
        Place.all.filter(it => if it == place { is_listed } else { model.listed.has(it) })
    }
    :pass(span) => if span.days > 0 {
      move_clock(24h * span.days)
      model.today += span.days
      model.level = none
    }
    :crash => {
      kill()
      start([])
    }
  }
}

// `meant` is the report at that position, with the figures that the person types.
fn correct(scene: Scene, edit model: Model, person: Person, at: Int, meant: Sounded) {
  was = model.reports[at]
  typed = NewReport {
    spot_id: scene.spot_ids[Int(meant.place)],
    measured_on: date_of(meant.day),
    depth: Depth.of(Meters.units(meant.depth)) else panic("that's a depth"),
    gauge: level_of(meant.gauge),
  }

  may = person == was.author and not was.is_replaced
  is_valid = model.listed.has(meant.place) and model.today - min(was.day, meant.day) <= 30
  reply = scene.people[Int(person)].send(Server.reports.correct(was.id, typed)) catch _ {
    expect not may or (meant != was and not is_valid)
    return
  }

  expect may and (reply is none) == (meant == was)
  corrected = reply else return
  expect is_valid and corrected.is_discarded == was.is_discarded
  model.reports[at].is_replaced = true
  model.reports.push(Sounded { ..meant, id: corrected.id, is_withdrawn: false })
}

fn summary(entries: [Entry]) -> List<(Text, Standing, Int?)> {
  entries.map(entry => (copy entry.id, entry.standing, entry.depth_today?.units))
}

fn compare(scene: Scene, model: Model) {
  ann = scene.people[1]
  today.Today { profile, fall, forecasts, .. } = ann.send(Server.today.estimate())
  expect fall.map(it => (it.level.units, it.difference.units)) == model.fall()
  expect profile.level?.units == model.level
  expect profile.spots.map(spot => spot.km) == model.listed.map(place => place.km)
  for i, place in model.listed {
    (spot, counting) = (profile.spots[i], model.counting(place))
    expect spot.depth?.units == model.depth(place) and spot.report_count == counting.size
    expect spot.measured_on == counting.first().map(it => date_of(it.day))
  }

  limit = limits.of_trip(profile, limits.Trip { from: 10, to: 20, margin: 0.30 })
  expect model.draft() == if limit is :up_to(draft, _) { some(draft.units) } else { none }

  for (from, to) in [(Place.ford, Place.bar), (Place.bar, Place.ford)] {
    trip = limits.Trip { from: from.km, to: to.km, margin: 0.30 }
    for timing in timings {
      for leaving in 0..=2 {
        voyage = Voyage { trip, timing, leaving }
        plan = voyages.plan(Outlook { today: profile, forecasts }, voyage)
        compare_voyage(model, [from, to].filter(it => model.listed.has(it)), voyage, plan)
      }
    }
  }

  for age in Span.all {
    day = model.today - age.days
    low = scene.people[0].send(Server.levels.reports_below(date_of(day), level_of(40)))
    expected = model.below(day, 40)
    places = Place.all.filter(place => expected.any(it => it.place == place))
    expect low.count == expected.size
      and low.spots.map(it => it.details.km) == places.map(it => it.km)
  }

  expect summary(ann.send(Server.logbook.last_month()).entries) == model.log(30, Place.all)
  for place in Place.all {
    log = ann.send(Server.logbook.at_spot(scene.spot_ids[Int(place)]))
    expect summary(log.entries) == model.log(90, [place])
  }
}

const timings: List<Timing> = [
  Timing { pace: 11, spare_days: 0 },
  Timing { pace: 10, spare_days: 1 },
  Timing { pace: 4, spare_days: 0 },
  Timing { pace: 500, spare_days: 3 },
]

fn compare_voyage(model: Model, passed: [Place], voyage: Voyage, plan: voyages.Plan) {
  expected = passed.map(place => model.passage(place, voyage))
  expect plan.passages.map(it => it.spot.km) == passed.map(place => place.km)
  expect plan.passages.map(it => it.spot.depth.map(depth => (it.low?.day else -1, depth.units)))
    == expected

  least = if expected.has(none) { none } else { expected.filter_map(it => it?.1).min() }
  match plan.limit {
    :up_to(draft, _) => expect least == draft.units + 30 and draft > 0
    :impassable(_) => expect least is some(depth) and depth <= 30
    :unknown(_) => expect least is none
  }

  expect plan.unforecast == List.filled_by(10, i => i + 1).filter(ahead => {
    day = model.today + ahead
    model.level_on(day) is none and passed.any(place => model.days_at(place, voyage).has(day))
  })
}

fn signed_in_people() -> List<TestClient> {
  [signed_in("officer"), signed_in("ann"), signed_in("bo")]
}

// Each run starts with a level and a report at each spot, and three days' forecasts, so that there
// are limits to change.
const opening: List<Step> = [
  :level(some(:usual)),
  :report(:ann, :ford, :deep, :usual, :day),
  :report(:bo, :bar, :fair, :usual, :month),
  :forecast(1, some(:usual)),
  :forecast(2, some(:low)),
  :forecast(3, some(:high)),
]

fn play_out(steps: [Step]) {
  play(() => {
    people: List<TestClient> = [signed_in("officer"), invited("ann"), invited("bo")]
    spot_ids = Place.all.map(place => add_spot(people[0], place.name, place.km))
    var scene = Scene { people, spot_ids }, model = Model {}
    for step in opening + steps {
      take_step(scene, edit model, step)
      if step is :pass(:month | :over) { scene.people = signed_in_people() }  // Sessions run out.
      compare(scene, model)
    }
  })
}

test "the server agrees with a plain model of the river" (steps: Steps) with scenarios {
  set_time_limit(5m)
  play_out(steps)
}

test "it agrees on ties, and on a report's last days in each log" with scenarios {
  play_out([
    :report(:ann, :bar, :shoal, :low, :day),
    :report(:bo, :bar, :deep, :high, :day),
    :report(:ann, :bar, :fair, :usual, :month),
    :take_out(:officer, 3),
    :pass(:month),
    :pass(:month),
    :restore(:officer, 0),
    :pass(:day),
  ])
}

// Generated steps seldom meet at one report. The last step here shows what a discard was hiding.
test "it agrees on every order in which an author and an officer take a report out and put it back"
    with scenarios {
  set_time_limit(3m)
  moves: [Step] = [
    :take_out(:ann, 0), :take_out(:officer, 0), :restore(:ann, 0), :restore(:officer, 0),
  ]
  play_out([each(moves[..2]), each(moves), each(moves), :restore(:officer, 0)])
}

// The second correction's report is the first's, if that was saved.
test "it agrees on corrections before and after a report is taken out" with scenarios {
  set_time_limit(3m)
  taken_out: List<Step> = each(
    [],
    [:take_out(:ann, 0)],
    [:take_out(:officer, 0)],
    [:take_out(:ann, 0), :take_out(:officer, 0)],
  )
  play_out(
    taken_out + [
      :correct(:ann, 0, :ford, :deep, :usual, :day),
      :correct(each(:ann, :officer), 0, :bar, :shoal, :low, :nil),
      :take_out(each(:ann, :officer), each(0, 2)),
      :correct(:ann, 2, :ford, :fair, :high, :month),
      :crash,
      :restore(:officer, 2),
      :pass(:day),
      :correct(:bo, 1, :bar, :fair, :usual, :nil),
    ]
  )
}

test "it agrees on a fall as reports, spots, levels and days come and go" with scenarios {
  play_out([
    :report(:bo, :bar, :fair, :low, :nil),
    :list(:bar, false),
    :list(:bar, true),
    :level(some(:high)),
    :report(:ann, :ford, :deep, :usual, :nil),
    :take_out(:officer, 2),
    :level(none),
    :level(some(:high)),
    :crash,
    :pass(:day),
    :level(some(:high)),
  ])
}

test "it agrees on voyages as forecasts are confirmed, lapse and reach their day" with scenarios {
  next_day: List<Step> = [
    :pass(:day), :level(some(:usual)), :report(:bo, :bar, :deep, :usual, :nil),
  ]
  play_out(
    next_day
      + [:forecast(4, some(:low)), :forecast(3, some(:high))]
      + next_day
      + [:forecast(1, none), :crash]
      + next_day
      + next_day
      + [:forecast(1, some(:low))]
  )
}
