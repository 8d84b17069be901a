// The first screen, where a skipper plans a trip on today's river.
import icons { Icon }
import locale
import ../../share/limits { Trip }
import ../../share/measures { Margin, meters }
import ../../share/profile { SpotDepth }
import ../../share/voyages { Outlook, Timing }
import ../../src/account
import ../../src/levels { Gauge }
import ../../src/today { Today }
import ../../src/trips { Route, SavedTrip }
import ./answers
import ./departures { Departures }
import ./fall_warning { FallWarning }
import ./gauge_screen { MissingLevel }
import ./layout { Shell }
import ./profile_chart { ProfileChart }
import ./saved_trips { SaveButton, SavedTrips }
import ./spot_table { SpotTable }
import ./trip_form { TripForm }
import ./until_midnight { UntilMidnight }
import ./verdict { Verdict, VoyageVerdict }
import ./voyage_fields
import ./voyage_fields { VoyageFields }
import ./voyage_table { VoyageTable }

const usual_spare_days = "1"

// The trip is kept in the address, so it can be bookmarked or sent to someone. `from` and `to` are
// the ids of its ends, and without them it's the whole river. A pace makes it a voyage.
view TodayScreen(
  edit from: Text? = none,
  edit to: Text? = none,
  edit margin: Text = "0.30",
  edit pace: Text = "",
  edit leaving: Text = "",
  edit spare: Text = usual_spare_days,
) at "/" in Shell {
  live estimate = await Server.today.estimate()
  live gauge = await Server.levels.last_month()
  live is_officer = await Server.account.is_officer()
  live saved = await Server.trips.mine()
  live spots = @estimate.profile.spots

  // A voyage's days go by its start, so it mustn't follow the river's ends when those change.
  task keep_the_ends {
    run while not @pace.is_blank() and (@from is none or @to is none) and not @spots.is_empty()

    if @from is none { @from = @spots.first()?.id }
    if @to is none { @to = @spots.last()?.id }
  }

  <title>"{@estimate.river} today"</title>
  <UntilMidnight ends_at={min(@estimate.ends_at, @gauge.ends_at)}>
    <Planner
      estimate={@estimate}
      gauge={@gauge}
      is_officer={@is_officer}
      saved={@saved}
      from={edit @from}
      to={edit @to}
      margin={edit @margin}
      pace={edit @pace}
      leaving={edit @leaving}
      spare={edit @spare}
    />
  </UntilMidnight>
}

view Planner(
  estimate: Today,
  gauge: Gauge,
  is_officer: Bool,
  saved: List<SavedTrip>,
  edit from: Text?,
  edit to: Text?,
  edit margin: Text,
  edit pace: Text,
  edit leaving: Text,
  edit spare: Text,
) {
  live spots = estimate.profile.spots
  live start = spot_or(@spots, @from, @spots.first())
  live end = spot_or(@spots, @to, @spots.last())
  live kept = measures.read_margin(@margin)
  live trip = Trip.between(@start, @end, @kept)

  live outlook = Outlook { today: estimate.profile, forecasts: estimate.forecasts }
  live timing = voyage_fields.read_timing(@pace, @spare)
  live leaving_day = voyage_fields.read_leaving(@leaving, estimate.day)
  live corrections = voyage_fields.corrections(@pace, @leaving, @spare, estimate.day)
  live answer = @trip.map(chosen => answers.of_trip(@outlook, chosen, @timing, @leaving_day))
  live limit = copy @answer?.todays
  live plan = copy @answer?.plan

  // A voyage that has to be corrected gets no draft at all, so the profile draws no barge.
  live drawn_limit = if @corrections.is_empty() { @limit } else { none }

  // A voyage with an invalid pace isn't saved as a trip with none.
  live route = if @pace.is_blank() or @timing is not none {
    route_of(@start, @end, @kept, @timing)
  } else {
    none
  }

  fn bring_back(saved_route: Route) {
    (@from, @to, @margin) = (some(saved_route.from), some(saved_route.to), "{saved_route.margin}")
    (@pace, @leaving, @spare) = match saved_route.timing {
      some(kept) => ("{kept.pace}", "{estimate.day}", "{kept.spare_days}")
      none => ("", "", usual_spare_days)
    }
  }

  <header>
    <hgroup>
      <h1>{estimate.river}</h1>
      <p>{locale.date(estimate.day, :full)} <GaugeReading gauge={gauge}/></p>
    </hgroup>
    if not @spots.is_empty() {
      <a class="button primary" href="/report"><Icon name={icons.plus}/>"Report a depth"</a>
    }
  </header>
  if @spots.is_empty() {
    <NoSpots is_officer={is_officer}/>
    return
  }

  if estimate.profile.level is none { <MissingLevel gauge={gauge} is_officer={is_officer}/> }
  <div class="planner">
    <TripForm
      spots={@spots}
      from={@from else @start?.id else ""}
      to={@to else @end?.id else ""}
      margin={edit @margin}
      on.choose={(@from, @to) = (some(value.0), some(value.1))}
    >
      <SaveButton saved={saved} current={@route}/>
      view below() {
        <VoyageFields
          today={estimate.day}
          pace={edit @pace}
          leaving={edit @leaving}
          spare={edit @spare}
        />
      }
    </TripForm>
    <div class="answer">
      // This comes first, so that a phone doesn't show the draft with its warning out of view.
      if estimate.fall is some(fall) { <FallWarning fall={fall} is_officer={is_officer}/> }
      if @pace.is_blank() {
        <Verdict limit={@limit} margin={@kept}/>
      } else {
        <VoyageVerdict
          answer={@answer}
          margin={@kept}
          corrections={@corrections}
          today={estimate.day}
        />
      }
    </div>
  </div>
  if (@trip, @timing) is (some(chosen), some(paced)) {
    <Departures
      outlook={@outlook}
      trip={chosen}
      timing={paced}
      chosen={@leaving_day}
      today={estimate.day}
      on.choose={@leaving = "{value}"}
    />
  }
  if not saved.is_empty() {
    <SavedTrips
      saved={saved}
      outlook={@outlook}
      current={if @pace.is_blank() or @leaving_day == 0 { @route } else { none }}
      on.choose={bring_back(value)}
    />
  }
  if @plan is some(plan) {
    <section>
      <hgroup>
        <h2>"Your voyage"</h2>
        <p>"Each spot in the order passed, on the lowest of the days on which you may pass it."</p>
      </hgroup>
      <VoyageTable plan={plan} today={estimate.day}/>
    </section>
  }
  <section>
    <hgroup>
      <h2>"Today's profile"</h2>
      <p>
        "It's estimated from skippers' reports and one gauge, and isn't a survey of the channel."
        if @plan is not none { " It goes by today's draft, and not the voyage's." }
      </p>
    </hgroup>
    if estimate.profile.level is not none {
      <ProfileChart spots={@spots} trip={@trip} limit={@drawn_limit}/>
    }
    <SpotTable spots={@spots} today={estimate.day} trip={@trip} limit={@drawn_limit}/>
  </section>
}

// This is none if the spot that was asked for isn't listed, since another one would be a different
// trip from the one that the skipper means.
fn spot_or(spots: [SpotDepth], id: Text?, usual: SpotDepth?) -> SpotDepth? {
  if id is none { usual } else { spots.first_where(spot => spot.id == id) }
}

fn route_of(start: SpotDepth?, end: SpotDepth?, margin: Margin?, timing: Timing?) -> Route? {
  Route { from: try start?.id, to: try end?.id, margin: try margin, timing }
}

view GaugeReading(gauge: Gauge) {
  level = gauge.days[0].level else return

  <a class="reading" href="/gauge">
    "{gauge.name} "
    <strong>{meters(level)}</strong>
    if gauge.days[0].change is some(change) {
      if change > 0 { ", up {meters(change)} since yesterday" }
      if change < 0 { ", down {meters(-change)} since yesterday" }
      if change == 0 { ", the same as yesterday" }
    }
  </a>
}

view NoSpots(is_officer: Bool) {
  <div class="empty">
    <Icon name={icons.map_pin}/>
    <p>"No shallow spots have been listed yet."</p>
    if is_officer {
      <a class="button primary" href="/river">"Set up the river"</a>
    } else {
      <p>"Once the navigation officer lists them, you can report depths and plan trips here."</p>
    }
  </div>
}
