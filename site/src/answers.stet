// What a skipper is told of a trip. The trip that's being planned, its days of leaving and the
// saved trips all get theirs here, so that they can't disagree.
import ../../share/days_ahead { most_days_ahead }
import ../../share/limits
import ../../share/limits { Limit, Trip }
import ../../share/voyages
import ../../share/voyages { LeavingDay, Outlook, Plan, Timing, Voyage }

// `todays` is the trip's limit at today's level, and `plan` is a voyage's.
pub data Answer { todays: Limit, plan: Plan? }

// There's only a plan if the trip has both a timing and a day of leaving.
pub fn of_trip(outlook: Outlook, trip: Trip, timing: Timing?, leaving: LeavingDay?) -> Answer {
  Answer {
    todays: limits.of_trip(outlook.today, trip),
    plan: Voyage.of(trip, timing, leaving).map(voyage => voyages.plan(outlook, voyage)),
  }
}

// Today's comes first.
pub fn by_day_of_leaving(outlook: Outlook, trip: Trip, timing: Timing) -> List<Answer> {
  todays = limits.of_trip(outlook.today, trip)
  List.filled_by(most_days_ahead + 1, leaving => {
    Answer { todays, plan: voyages.plan(outlook, Voyage { trip, timing, leaving }) }
  })
}

// The plan's if there is one, and otherwise today's.
pub fn Answer.limit(self) -> read Limit {
  if @plan is some(plan) { plan.limit } else { @todays }
}

pub fn Answer.relies_on_rise(self) -> Bool { @plan is some(plan) and plan.relies_on_rise(@todays) }
