import tasks
import test_tabs { css, wait }
import server/scenarios { TestClient, anonymous, kill, move_clock, power_loss, start }
import ./logbook
import ./main { play }
import ./helpers/accounts { invited, signed_in }
import ./helpers/actions { add_report, add_spot, describe_river, enter_level, set_listed }
import ./helpers/days { days_ago, march }
import ./helpers/rivers { alder_before_midnight }
import ./helpers/screens { level_field }

fn log_of(user: TestClient) -> List<logbook.Entry> {
  user.send(Server.logbook.last_month()).entries
}

test "each report is moved by the river's rise or fall since it was measured" with scenarios {
  play(() => {
    (officer, ann, bo) = (signed_in("officer"), invited("ann"), invited("bo"))
    bar = add_spot(officer, "Heron Bar", 20)
    _ = add_report(ann, bar, 2.10, gauge: 1.00, on: days_ago(1))
    _ = add_report(bo, bar, 2.50, gauge: 1.75, on: days_ago(9))
    expect log_of(bo).map(entry => entry.depth_today) == [none, none]

    enter_level(officer, days_ago(0), 1.20)
    expect log_of(bo).map(entry => "{entry.author} {entry.depth_today else 0}")
      == ["ann 2.30", "bo 1.95"]
  })
}

test "a depth is refused for tomorrow, or if it's too old to count" with scenarios {
  play(() => {
    (bar, ann) = (add_spot(signed_in("officer"), "Heron Bar", 20), invited("ann"))
    expect add_report(ann, bar, 2, gauge: 1, on: march(2)) fails e
      and e.message == "That day hasn't come yet."
    expect add_report(ann, bar, 2, gauge: 1, on: days_ago(31)) fails e
      and e.message == "A depth that's over 30 days old no longer counts."
    _ = add_report(ann, bar, 2, gauge: 1, on: days_ago(30))
    expect log_of(ann).size == 1
  })
}

test "reports go by the river's day, even while it's still yesterday in UTC" with scenarios {
  play(() => {
    (officer, ann) = (signed_in("officer"), invited("ann"))
    describe_river(officer, "Pacific/Kiritimati")
    bar = add_spot(officer, "Heron Bar", 20)
    _ = add_report(ann, bar, 1, gauge: 1, on: days_ago(30))
    enter_level(officer, march(1), 1.50)
    move_clock(2h)  // It's now 01:00 on 2 March there.

    enter_level(officer, march(2), 1.20)
    _ = add_report(ann, bar, 2, gauge: 1, on: march(2))
    expect log_of(ann).map(entry => entry.depth_today) == [some(2.20)]
    expect ann.send(Server.logbook.at_spot(bar)).entries.map(entry => entry.standing)
      == [:governs, :too_old]
  })
}

test "a depth is refused from a visitor, or for a spot that isn't listed" with scenarios {
  play(() => {
    (officer, ann) = (signed_in("officer"), invited("ann"))
    bar = add_spot(officer, "Heron Bar", 20)
    expect add_report(anonymous(), bar, 2, gauge: 1) fails e and e.kind is :signed_out
    expect log_of(anonymous()) fails e and e.kind is :signed_out
    expect add_report(ann, "nowhere", 2, gauge: 1) fails e and e.kind is :not_found
    set_listed(officer, "Heron Bar", false)
    expect add_report(ann, bar, 2, gauge: 1) fails e
      and e.message == "An officer has taken Heron Bar off the list."
  })
}

test "a report is saved once, even if it's sent again after a crash" with scenarios {
  play(() => {
    (bar, ann) = (add_spot(signed_in("officer"), "Heron Bar", 20), invited("ann"))
    same_call = ann.with_header("idempotency-key", "k1")
    id = add_report(same_call, bar, 2, gauge: 1)
    if each(true, false) { kill() } else { power_loss() }
    start([])
    expect add_report(same_call, bar, 2, gauge: 1) == id
    expect log_of(ann).size == 1
  })
}

test "skippers who report at once are all recorded, each in their own name" with scenarios {
  play(() => {
    bar = add_spot(signed_in("officer"), "Heron Bar", 20)
    skippers = [invited("ann"), invited("bo"), invited("cy")]
    depths: [Depth] = [2.10, 2.20, 2.30]
    _ = tasks.map_index(3, i => add_report(skippers[i], bar, depths[i], gauge: 1))
    expect log_of(skippers[0]).map(entry => "{entry.author} {entry.depth}").sorted()
      == ["ann 2.10", "bo 2.20", "cy 2.30"]
  })
}

test "a skipper who floods the river with reports is stopped at 100 for a day" with scenarios {
  play(() => {
    (bar, ann) = (add_spot(signed_in("officer"), "Heron Bar", 20), invited("ann"))
    for _ in 0..100 { _ = add_report(ann, bar, 2, gauge: 1) }
    expect add_report(ann, bar, 2, gauge: 1) fails e
      and e.message == "You've already sent 100 reports for that day, which is the most allowed."
    expect log_of(ann).size == 100
  })
}

test "that limit is one skipper's for one day, even if their reports come at once" with scenarios {
  play(() => {
    (officer, ann, bo) = (signed_in("officer"), invited("ann"), invited("bo"))
    (bar, ford) = (add_spot(officer, "Heron Bar", 20), add_spot(officer, "Mill Ford", 10))
    for _ in 0..98 { _ = add_report(ann, bar, 2, gauge: 1) }
    were_saved = tasks.map_index(5, _ => not (add_report(ann, ford, 2, gauge: 1) fails _))
    expect were_saved.count(is_saved => is_saved) == 2

    _ = (add_report(ann, bar, 2, gauge: 1, on: days_ago(1)), add_report(bo, bar, 2, gauge: 1))
    for _ in 0..101 { _ = add_report(officer, bar, 2, gauge: 1) }
    expect log_of(ann).size == 203
  })
}

// ## Through the page

test "a skipper sees the sum as they type, and then finds the report at its spot"
    with scenarios, test_tabs {
  play(() => {
    officer = signed_in("officer")
    _ = (add_spot(officer, "Heron Bar", 20), add_spot(officer, "Mill Ford", 30))
    enter_level(officer, days_ago(2), 1.55)
    enter_level(officer, days_ago(0), 1.20)

    tab = invited("ann").open_tab("/report")
    expect tab.value("Day measured") == "2027-03-01"
    tab.type("Spot", "Mill Ford, km 30.0")
    tab.type("Depth (m)", "2.4")
    tab.type("Day measured", "2027-02-27")
    tab.click("Use the officer's level for Feb 27, 1.55 m")
    expect tab.texts(css(".working dd")) == ["2.40 m", "−0.35 m", "2.05 m"]
    expect tab.has_text(css(".working"), "River has fallen")
    tab.click("Send report")
    expect tab.title() == "Mill Ford"
    expect tab.texts(css("tbody tr > *"))[..6]
      == ["Feb 27", "2.40 m", "1.55 m", "2.05 m", "ann", "Governs"]
  })
}

test "a skipper is told of a depth in centimeters, and of a level far from the officer's"
    with scenarios, test_tabs {
  play(() => {
    officer = signed_in("officer")
    bar = add_spot(officer, "Heron Bar", 20)
    enter_level(officer, days_ago(0), 1.20)
    tab = invited("ann").open_tab("/report?spot={bar}")
    tab.type("Depth (m)", "240")
    tab.type(level_field(), "0.12")
    expect tab.is_visible("Check the level. It's 1.08 m from the officer's for Mar 1.")
    tab.click("Send report")
    expect tab.is_visible("Enter the depth in meters, from 0 to 30.")
    expect log_of(officer).is_empty()
  })
}

test "a report whose reply is lost on the river is saved once" with scenarios, test_tabs {
  play(() => {
    (bar, ann) = (add_spot(signed_in("officer"), "Heron Bar", 20), invited("ann"))
    tab = ann.open_tab("/report?spot={bar}")
    tab.type("Depth (m)", "2.40")
    tab.type(level_field(), "1.20")
    tab.set_network(:lost_reply(1), only: "/_calls/reports/add")
    tab.click("Send report")
    expect test_tabs.becomes_true(30s, () => tab.is_visible("Thank you. Your report now counts."))
    expect log_of(ann).map(entry => entry.spot_id) == [bar]
  })
}

// ## Midnight

test "a form that was open overnight with no signal doesn't offer yesterday's level"
    with scenarios, test_tabs {
  set_time_limit(2m)
  play(() => {
    river = alder_before_midnight()
    tab = river.ann.open_tab("/report?spot={river.bar}")
    tab.set_network(:offline)
    wait(130s)
    tab.type("Depth (m)", "2.40")
    tab.type(level_field("Stonebridge"), "1.60")
    expect tab.value("Day measured") == ""
    expect not tab.screen().contains("officer's")
  })
}

type Begun = not_at_all | with_a_note | with_the_depth
type Detour = stays | reloads | comes_back

// A skipper types a depth when they measure it, which is on 1 March or after the midnight.
test "the form never fills in a day on which the depth wasn't typed" with scenarios, test_tabs {
  set_time_limit(2m)
  (begun, detour, has_signal) = (each(Begun.all), each(Detour.all), each(true, false))
  play(() => {
    river = alder_before_midnight()
    tab = river.ann.open_tab("/report?spot={river.bar}")
    if begun is :with_a_note { tab.type("Note", "By the buoy") }
    if begun is :with_the_depth { tab.type("Depth (m)", "2.40") }
    if detour is :comes_back { tab.click("Your account") }
    if not has_signal { tab.set_network(:offline) }
    wait(130s)

    if detour is :comes_back {
      tab.back()
      wait(10s)  // With no signal, the typing is put back once the screen's queries have given up.
    }

    if detour is :reloads {
      tab.set_network(:ok)
      tab.reload()
    }

    if begun is :with_the_depth { expect tab.screen().contains("2.40") }
    is_from_yesterday = tab.value("Depth (m)") == "2.40"
    if not is_from_yesterday { tab.type("Depth (m)", "2.50") }
    true_day = if is_from_yesterday { "2027-03-01" } else { "2027-03-02" }
    expect ["", true_day].has(tab.value("Day measured"))

    tab.set_network(:ok)
    wait(20s)
    if detour is :comes_back and tab.value("Depth (m)") == "" {
      // After Back, new results start the screen over, and its typing is quoted.
      expect tab.has_text(css("#notices"), if is_from_yesterday { "2.40" } else { "2.50" })
    } else {
      expect ["", true_day].has(tab.value("Day measured"))
    }
  })
}

test "after midnight a skipper chooses either day, and it stands when the signal returns"
    with scenarios, test_tabs {
  set_time_limit(2m)
  day = march(each(1, 2))
  play(() => {
    river = alder_before_midnight()
    tab = river.ann.open_tab("/report?spot={river.bar}")
    tab.set_network(:offline)
    tab.type("Depth (m)", "2.45")
    tab.type(level_field("Stonebridge"), "1.20")
    wait(130s)
    expect tab.attribute("Day measured", "max") is none
    tab.type("Day measured", "{day}")

    tab.set_network(:ok)
    wait(20s)
    tab.click("Send report")
    expect log_of(river.bo).filter(entry => entry.depth == 2.45).map(entry => entry.measured_on)
      == [day]
  })
}

test "midnight leaves an earlier day that was chosen, and moves an untouched form on"
    with scenarios, test_tabs {
  set_time_limit(2m)
  play(() => {
    river = alder_before_midnight()
    (begun, untouched) = (river.ann.open_tab("/report"), river.bo.open_tab("/report"))
    begun.type("Day measured", "2027-02-27")
    wait(130s)
    expect begun.value("Day measured") == "2027-02-27"
    expect untouched.value("Day measured") == "2027-03-02"
  })
}
