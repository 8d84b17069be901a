import test_tabs
import server/scenarios { move_clock }
import ../share/measures { Meters }
import ./levels
import ./main { play }
import ./today
import ./helpers/accounts { invited, signed_in }
import ./helpers/actions { describe_river, enter_level }
import ./helpers/days { days_ago, march }

test "an officer names the river and its gauge, and picks its time zone" with scenarios, test_tabs {
  play(() => {
    tab = signed_in("officer").open_tab("/river")
    tab.type("River's name", "Elbe")
    tab.type("Reference gauge", "Dresden")
    tab.type("Time zone", "berl")
    tab.click("Save details")
    expect tab.is_visible("Choose a time zone from the list, such as Europe/Berlin.")
    tab.type("Time zone", "berli")
    tab.click("Europe/Berlin")
    tab.click("Save details")
    expect invited("ann").send(Server.river.details())
      == River { name: "Elbe", gauge: "Dresden", zone: "Europe/Berlin" }
  })
}

test "a skipper can't describe the river" with scenarios {
  play(() => {
    expect describe_river(invited("ann"), "UTC") fails e and e.kind is :forbidden
  })
}

test "a level that was entered before the time zone was set isn't used as the next day's"
    with scenarios {
  play(() => {
    officer = signed_in("officer")
    move_clock(16h)  // It's 2 March in UTC, and 19:00 on 1 March in Chicago.
    enter_level(officer, march(2), 1.70)
    describe_river(officer, "America/Chicago")
    move_clock(12h)
    estimate = officer.send(Server.today.estimate())
    expect estimate.day == march(2) and estimate.profile.level is none
  })
}

test "a new time zone takes back today's level and no earlier one, and a new name takes none"
    with scenarios {
  (zone, todays) = each(("UTC", some(Meters(1.20))), ("Europe/Berlin", none))
  play(() => {
    officer = signed_in("officer")
    enter_level(officer, days_ago(1), 1.26)
    enter_level(officer, days_ago(0), 1.20)
    describe_river(officer, zone)
    days = officer.send(Server.levels.last_month()).days
    expect days[0].level == todays and days[1].level == some(1.26)
  })
}
