// The first screen, where a skipper plans a trip on today's river.
import icons { Icon }
import locale
import time
import ../../share/measures { meters }
import ../../share/voyages { Outlook, Plan }
import ../../src/account
import ../../src/levels { Gauge }
import ../../src/today { Today }
import ../../src/trips
import ./answers { Answer }
import ./departures { Departures }
import ./fall_warning { FallWarning }
import ./gauge_screen { MissingLevel }
import ./layout { Shell }
import ./profile_chart { ProfileChart }
import ./saved_trips { SaveButton, SavedTrips }
import ./spot_table { SpotTable }
import ./trip_choice { Choice, TypedTrip, usual_spare_days }
import ./trip_form { TripForm }
import ./until_midnight { FollowClock, UntilMidnight }
import ./verdict { Verdict }
import ./voyage_fields { VoyageFields }
import ./voyage_table { VoyageTable }

// The trip is kept in the address, so it can be bookmarked or sent to someone. trip_choice.stet
// says what these parameters mean.
view TodayScreen(
  edit from: Text? = none,
  edit to: Text? = none,
  edit margin: Text = "0.30",
  edit pace: Text = "",
  edit leaving: Text = "",
  edit spare: Text = usual_spare_days,
) at "/" in Shell {
  live estimate = await Server.today.estimate()
  live gauge = await Server.levels.last_month()
  live is_officer = await Server.account.is_officer()
  live saved = await Server.trips.mine()

  live spots = @estimate.profile.spots
  live outlook = Outlook { today: @estimate.profile, forecasts: @estimate.forecasts }
  live typed = TypedTrip {
    from: @from,
    to: @to,
    margin: @margin,
    pace: @pace,
    leaving: @leaving,
    spare: @spare,
  }

  live choice = @typed.choice(@spots, @estimate.day)
  live answer = @choice.answer(@outlook)

  // From midnight until the new day's estimate has come, there's no day to pin a voyage to.
  var now = Clock.now()
  live ends_at = min(@estimate.ends_at, @gauge.ends_at)
  live today: time.Date? = if @now < @ends_at { @estimate.day } else { none }
  live pinned = @typed.pinned(@spots, @today)

  task pin_the_voyage {
    run while @typed != @pinned

    fill_in(@pinned)
  }

  fn fill_in(trip: TypedTrip) {
    (@from, @to, @margin) = (trip.from, trip.to, trip.margin)
    (@pace, @leaving, @spare) = (trip.pace, trip.leaving, trip.spare)
  }

  <title>"{@estimate.river} today"</title>
  <FollowClock now={edit @now}/>
  <UntilMidnight ends_at={@ends_at}>
    <Heading estimate={@estimate} gauge={@gauge}/>
    if @spots.is_empty() {
      <NoSpots is_officer={@is_officer}/>
    } else {
      if @estimate.profile.level is none { <MissingLevel gauge={@gauge} is_officer={@is_officer}/> }
      <div class="planner">
        <TripForm
          spots={@spots}
          from={@from else @choice.start?.id else ""}
          to={@to else @choice.end?.id else ""}
          margin={edit @margin}
          on.choose={(@from, @to) = (some(value.0), some(value.1))}
        >
          <SaveButton saved={@saved} choice={@choice}/>
          view below() {
            <VoyageFields
              today={@estimate.day}
              is_voyage={@choice.schedule is not none}
              pace={edit @pace}
              leaving={edit @leaving}
              spare={edit @spare}
            />
          }
        </TripForm>
        <div class="answer">
          // This comes first, so that a phone doesn't show the draft with its warning out of view.
          if @estimate.fall is some(fall) { <FallWarning fall={fall} is_officer={@is_officer}/> }
          <Verdict choice={@choice} answer={@answer} today={@estimate.day}/>
        </div>
      </div>
      <Departures
        outlook={@outlook}
        choice={@choice}
        today={@estimate.day}
        on.choose={@leaving = "{value}"}
      />
      <SavedTrips
        saved={@saved}
        outlook={@outlook}
        choice={@choice}
        on.choose={fill_in(TypedTrip.of_route(value, @estimate.day))}
      />
      if @answer?.plan is some(plan) { <VoyageSection plan={plan} today={@estimate.day}/> }
      <ProfileSection estimate={@estimate} choice={@choice} answer={@answer}/>
    }
  </UntilMidnight>
}

view Heading(estimate: Today, gauge: Gauge) {
  <header>
    <hgroup>
      <h1>{estimate.river}</h1>
      <p>{locale.date(estimate.day, :full)} <GaugeReading gauge={gauge}/></p>
    </hgroup>
    if not estimate.profile.spots.is_empty() {
      <a class="button primary" href="/report"><Icon name={icons.plus}/>"Report a depth"</a>
    }
  </header>
}

view GaugeReading(gauge: Gauge) {
  level = gauge.days[0].level else return

  <a class="reading" href="/gauge">
    "{gauge.name} "
    <strong>{meters(level)}</strong>
    if gauge.days[0].change is some(change) {
      if change > 0 { ", up {meters(change)} since yesterday" }
      if change < 0 { ", down {meters(-change)} since yesterday" }
      if change == 0 { ", the same as yesterday" }
    }
  </a>
}

view NoSpots(is_officer: Bool) {
  <div class="empty">
    <Icon name={icons.map_pin}/>
    <p>"No shallow spots have been listed yet."</p>
    if is_officer {
      <a class="button primary" href="/river">"Set up the river"</a>
    } else {
      <p>"Once the navigation officer lists them, you can report depths and plan trips here."</p>
    }
  </div>
}

view VoyageSection(plan: Plan, today: time.Date) {
  <section>
    <hgroup>
      <h2>"Your voyage"</h2>
      <p>"Each spot in the order passed, on the lowest of the days on which you may pass it."</p>
    </hgroup>
    <VoyageTable plan={plan} today={today}/>
  </section>
}

view ProfileSection(estimate: Today, choice: Choice, answer: Answer?) {
  live spots = estimate.profile.spots
  live trip = choice.trip()

  // A voyage with a fault gets no draft at all, so the profile draws no barge.
  live limit = if choice.has_faults() { none } else { copy answer?.todays }

  <section>
    <hgroup>
      <h2>"Today's profile"</h2>
      <p>
        "It's estimated from skippers' reports and one gauge, and isn't a survey of the channel."
        if answer?.plan is not none { " It goes by today's draft, and not the voyage's." }
      </p>
    </hgroup>
    if estimate.profile.level is not none {
      <ProfileChart spots={@spots} trip={@trip} limit={@limit}/>
    }
    <SpotTable spots={@spots} today={estimate.day} trip={@trip} limit={@limit}/>
  </section>
}
