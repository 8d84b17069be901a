import calls { Edit }
import server/access_test { Customer }
import server/scenarios { Reply, anonymous }
import server/two_worlds
import ./account { UserName }
import ./main { play }
import ./people
import ./reports { NewReport }
import ./trips
import ./helpers/accounts { id_of, invited, signed_in }
import ./helpers/actions { add_report, add_spot, restore_as, send_empty_forms, withdraw_as }
import ./helpers/days { days_ago }

// This fails if a user can see or change what's another's, or use what's only for officers. It
// finds each export by itself. What everyone on the river is meant to share is listed here.
test "each route keeps users apart" with scenarios {
  set_time_limit(5m)
  access_test.run(play, set_up_users, [
    :shared("/_calls/account/join"),
    :shared("/_calls/reset/*"),
    :shared("/_calls/levels/last_month"),
    :shared("/_calls/logbook/*"),
    :shared("/_calls/reports/add"),
    :shared("/_calls/river/details"),
    :shared("/_calls/spots/listed"),
    :shared("/_calls/today/*"),

    // A saved trip is private, but the spots at its ends are everyone's.
    :shared_input("POST /_calls/trips/save", "from"),
    :shared_input("POST /_calls/trips/save", "to"),

    // Only its author corrects a report, but they may move it to any spot.
    :shared_input("POST /_calls/reports/correct", "spot_id"),
  ])
}

// The test above lets a `:shared` route send anything. This one plays a scene twice, changing only
// a secret, and fails if any route then sends an outsider something different.
test "only an officer can tell what a skipper's email address is" with scenarios {
  set_time_limit(5m)
  two_worlds.run(play, worlds => {
    (officer, bo) = (signed_in("officer"), invited("bo"))
    _ = worlds.secretly_either(
      owner: officer,
      outsiders: [copy bo, anonymous()],
      () => officer.post_call(Server.people.invite("Ann", "ann@example.com", :skipper)),
      () => officer.post_call(Server.people.invite("Ann", "amy@example.com", :skipper)),
    )
    send_empty_forms([bo, anonymous()])
  })
}

test "a skipper or a demoted officer can't tell a report's author's email address" with scenarios {
  set_time_limit(5m)

  // The search would sign in with the author's own password. The test above covers that route.
  two_worlds.run(play, except: ["POST /_calls/account/sign_in"], worlds => {
    (officer, bo, deputy) = (signed_in("officer"), invited("bo"), invited("deputy", :officer))
    spot_id = add_spot(officer, "Bar", 10)
    officer.send(Server.people.set_role(id_of(officer, "deputy"), :skipper))
    _ = worlds.secretly_either(
      owner: officer,
      outsiders: [copy bo, copy deputy],
      () => report_as_cy("ann", spot_id),
      () => report_as_cy("amy", spot_id),
    )
    send_empty_forms([bo, deputy])
  })
}

// The author's address begins with `login`, and their name is Cy.
fn report_as_cy(login: UserName, spot_id: Str) -> Reply {
  author = invited(login)
  _ = add_report(author, spot_id, 2, gauge: 1)
  author.post_call(Server.account.rename(Edit.of(login, "Cy")))
}

// What a skipper may use is after `except`, so a route that's added to these files is refused too.
const only_for_officers = """
  /_calls/forecasts/* /_calls/levels/* /_calls/people/* /_calls/river/* /_calls/spots/*
  except /_calls/levels/last_month /_calls/river/details /_calls/spots/listed
  """

// A visitor is refused by every other route, including one that's added later.
const not_for_visitors = """
  /_calls/*
  except /_calls/account/join /_calls/account/sign_in /_calls/reset/* /_calls/sign_out
  """

// This is called for each of two skippers, on one server.
fn set_up_users(name: Str) -> Customer {
  (skipper, signed_out, officer) = (invited(name), invited("old-{name}"), signed_in("officer"))
  expect signed_out.post("/_calls/sign_out", "").status() == 204
  (leaver, leaver_id) = (invited("left-{name}", :officer), id_of(officer, "left-{name}"))
  spot_id = add_spot(officer, "Bar", if name == access_test.names[0] { 10 } else { 20 })
  (_, withdrawn) =
    (add_report(skipper, spot_id, 2, gauge: 1), add_report(skipper, spot_id, 3, gauge: 1))
  withdraw_as(skipper, [withdrawn])
  restore_as(skipper, withdrawn)
  withdraw_as(skipper, [withdrawn])
  slip = NewReport { spot_id, measured_on: days_ago(0), depth: 1.08, gauge: 1 }
  slip_id = skipper.send(Server.reports.add(slip))
  _ = skipper.send(Server.reports.correct(slip_id, NewReport { ..slip, depth: 1.80 }))
  skipper.send(Server.trips.save(trips.Route { from: spot_id, to: spot_id, margin: 0.30 }))

  Customer {
    people: [skipper],
    staff: [copy officer],
    staff_only: [only_for_officers],
    refused: [(signed_out, not_for_visitors), (anonymous(), not_for_visitors)],
    leavers: [(leaver, officer.new_call(Server.people.set_disabled(leaver_id, true)))],
  }
}
