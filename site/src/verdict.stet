// The answer to a skipper's question: how deep could the barge sit, and where is it tightest?
import locale
import time
import ../../share/limits { Gaps, Limit }
import ../../share/measures { Margin, meters }
import ../../share/month { month_days }
import ../../share/profile { SpotDepth }
import ../../share/voyages { Passage }
import ./answers { Answer }
import ./trip_choice { Choice }
import ./voyage_fields { day_label }

// `answer` is none until the trip has two ends and a margin.
pub view Verdict(choice: Choice, answer: Answer?, today: time.Date) {
  if choice.schedule is some(schedule) {
    <VoyageVerdict answer={answer} margin={choice.margin} faults={schedule.faults()} today={today}/>
  } else {
    <TripVerdict limit={copy answer?.todays} margin={choice.margin}/>
  }
}

view TripVerdict(limit: Limit?, margin: Margin?) {
  <Panel title="Deepest draft today" limit={limit}>
    match (limit, margin) {
      (some(found), some(kept)) => {
        <p class="figure">{figure(found)}</p>
        match found {
          :up_to(_, at) | :impassable(at) => <p class="reason">
            "Set by " <SpotNames spots={at.spots}/>
          </p>
          :unknown(gaps) => <Withheld gaps={gaps}/>
        }
        <Water limit={found} margin={kept}/>
      }
      else => <Unfinished margin={margin}/>
    }
  </Panel>
}

// The answer has no plan while there are faults.
view VoyageVerdict(answer: Answer?, margin: Margin?, faults: List<Text>, today: time.Date) {
  <Panel title="Deepest draft for the voyage" limit={copy answer?.plan?.limit}>
    if answer is some(found) and found.plan is some(plan) and margin is some(kept) {
      <p class="figure">{figure(plan.limit)}</p>
      if found.relies_on_rise() { <p class="rise">"This relies on a rise of the river."</p> }
      if plan.limit is :unknown(gaps) {
        <Withheld gaps={gaps}/>
        <Unforecast days={plan.unforecast} today={today}/>
      } else {
        <Limiting passages={plan.limiting()} today={today}/>
        <Water limit={plan.limit} margin={kept}/>
        <p class="detail">
          if plan.uses_forecast() { "This uses the forecast." } else { "No forecast is used." }
        </p>
      }
      <p class="todays">"Today's draft: " <strong>{figure(found.todays)}</strong></p>
    } else {
      if answer is none { <Unfinished margin={margin}/> }
      for fault in faults { <p class="reason">{fault}</p> }
    }
  </Panel>
}

// "No limit" could be read as "as deep as you like", so this avoids those words.
pub fn figure(limit: Limit) -> Text {
  match limit {
    :up_to(draft, _) => meters(draft)
    :impassable(_) => "Impassable"
    :unknown(_) => "Not known"
  }
}

view Panel(title: Str, limit: Limit?, children: view()) {
  <div
    class="verdict"
    class.has-limit={limit is some(:up_to(_, _))}
    class.impassable={limit is some(:impassable(_))}
    role="status"
  >
    <h2>{title}</h2>
    children()
  </div>
}

view Unfinished(margin: Margin?) {
  <p class="reason">
    if margin is none {
      "Enter a margin in meters, from 0 to 5."
    } else {
      "One end of this trip isn't on the list of spots. Choose another."
    }
  </p>
}

view Water(limit: Limit, margin: Margin) {
  if limit is :up_to(_, at) {
    <p class="detail">"{meters(at.depth)} of water, less your margin of {meters(margin)}."</p>
  }
  if limit is :impassable(at) {
    <p class="detail">
      if at.depth > 0 {
        "Your margin of {meters(margin)} takes all of its {meters(at.depth)} of water."
      } else {
        "The bed is estimated to be dry there."
      }
    </p>
  }
}

view Limiting(passages: List<Passage>, today: time.Date) {
  for i, passage in passages key passage.spot.id {
    low = passage.low else panic("a spot that has a depth has a level")
    <p class="reason">
      if i == 0 { "Set by " } else { "and " }
      <SpotLink spot={passage.spot}/>
      " "
      <span class="when">
        "on {day_label(today, low.day)}, at "
        if low.day == 0 { "today's " } else { "a forecast " }
        {meters(low.level)}
      </span>
    </p>
  }
}

view Withheld(gaps: Gaps) {
  if gaps.is_level_missing { <p class="reason">"Today's level is missing."</p> }
  if not gaps.unreported.is_empty() {
    <p class="reason">
      "No report from the last {month_days} days counts at "
      <SpotNames spots={gaps.unreported}/>
    </p>
  }
}

view Unforecast(days: List<Int>, today: time.Date) {
  if days.is_empty() { return }

  <p class="reason">
    "There's no current forecast for {locale.list(days.map(day => day_label(today, day)))}."
  </p>
}

view SpotNames(spots: List<SpotDepth>) {
  for i, spot in spots {
    if i > 0 {
      {if i == spots.size - 1 { " and " } else { ", " }}
    }
    <SpotLink spot={spot}/>
  }
}

view SpotLink(spot: SpotDepth) { <a href="/spots/{spot.id}">"{spot.name} (km {spot.km})"</a> }
