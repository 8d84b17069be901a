import test_tabs { BrowserTab, becomes_true, css, wait }
import server/scenarios { anonymous, kill, move_clock, start }
import ../share/measures { Kilometer, RiverKilometer }
import ./main { play }
import ./helpers/accounts { invited, sign_in_by_form, signed_in }
import ./helpers/actions {
  add_report, add_spot, change_level, discard_as, enter_level, set_listed, spot_named, withdraw_as,
}
import ./helpers/days { days_ago, march }
import ./helpers/rivers { BareRiver, alder, alder_before_midnight, bare_river }
import ./helpers/screens { column, level_field, margin_field, save_level, verdict }

test "README.md's example goes from the first start to a draft" with scenarios, test_tabs {
  play(() => {
    tab = test_tabs.open_tab("/")
    sign_in_by_form(tab, "officer", "a-password")
    tab.click("River")
    tab.type("Name", "Alder Bar")
    tab.type("River kilometer", "10")
    tab.click("Add spot")

    tab.click("Today")
    save_level(tab, "Mar 1", "1.20")
    expect verdict(tab)[0] == "Not known"

    tab.click("Report a depth")
    tab.type("Spot", "Alder Bar, km 10.0")
    tab.type("Depth (m)", "2.00")
    tab.type(level_field(), "1.40")
    tab.click("Send report")
    expect verdict(tab)[0] == "1.80 m"

    tab.click(css("nav a", text: "Today"))
    expect tab.is_visible("Deepest draft today")
    expect verdict(tab)
      == ["1.50 m", "Set by Alder Bar (km 10.0)", "1.80 m of water, less your margin of 0.30 m."]
  })
}

test "a skipper chooses a trip and a margin, and sees the limit and what sets it"
    with scenarios, test_tabs {
  play(() => {
    tab = alder().ann.open_tab("/")
    expect tab.is_visible("Stonebridge 1.20 m, down 0.06 m since yesterday")
    expect verdict(tab)
      == ["1.60 m", "Set by Heron Bar (km 20.0)", "1.90 m of water, less your margin of 0.30 m."]

    tab.type("From", "Otter Bend, km 30.0")
    tab.type(margin_field, "0.5")
    shorter: List<Text> = [
      "1.65 m",
      "Set by Otter Bend (km 30.0)",
      "2.15 m of water, less your margin of 0.50 m.",
    ]
    expect verdict(tab) == shorter
    tab.click("Turn the trip around")
    tab.reload()
    expect verdict(tab) == shorter

    tab.type("To", "Swan Reach, km 40.0")
    tab.click("Less margin")
    expect verdict(tab)[..2] == ["2.25 m", "Set by Swan Reach (km 40.0)"]
  })
}

// test/half_loaded.py has the same screen before its scripts have come.
test "once the page has loaded, a draft follows the margin that's typed" with scenarios, test_tabs {
  play(() => {
    (officer, ann) = (signed_in("officer"), invited("ann"))
    enter_level(officer, days_ago(0), 1.20)
    _ = add_report(ann, add_spot(officer, "Alder Bar", 10), 1.50, gauge: 1.20)
    tab = ann.open_tab("/")
    expect verdict(tab)[0] == "1.20 m"
    tab.type(margin_field, "0.80")
    expect verdict(tab)[0] == "0.70 m"
  })
}

test "a margin that takes all the water, or that makes no sense, gives no draft"
    with scenarios, test_tabs {
  play(() => {
    tab = alder().ann.open_tab("/")
    tab.type(margin_field, "1.90")
    expect verdict(tab) == [
      "Impassable",
      "Set by Heron Bar (km 20.0)",
      "Your margin of 1.90 m takes all of its 1.90 m of water.",
    ]
    tab.type(margin_field, each("30", "-0.2", ""))
    expect verdict(tab) == ["Enter a margin in meters, from 0 to 5."]
  })
}

test "More margin doesn't turn a margin in centimeters into a tiny one" with scenarios, test_tabs {
  play(() => {
    tab = alder().ann.open_tab("/")
    tab.type(margin_field, "50")
    tab.click("More margin")
    expect verdict(tab) == ["Enter a margin in meters, from 0 to 5."]
  })
}

// A blank counts as no margin.
test "each button moves the margin that was typed by 0.05 m, or else leaves it alone"
    with scenarios, test_tabs {
  set_time_limit(2m)
  play(() => {
    tab = alder().ann.open_tab("/")
    expect_steps(tab, "0,5", less: "0.45", more: "0.55")
    expect_steps(tab, "0.03", less: "0.03", more: "0.08")
    expect_steps(tab, "5", less: "4.95", more: "5")
    expect_steps(tab, "", less: "", more: "0.05")
    for typed in ["50", "5.01", "-0.02", "0.505", "0.5 m", "30cm", "1,000.5", "1/2", "deep"] {
      expect_steps(tab, typed, less: typed, more: typed)
    }
  })
}

fn expect_steps(tab: BrowserTab, typed: Str, less: Str, more: Str) {
  for (button, expected) in [("Less margin", less), ("More margin", more)] {
    tab.type(margin_field, typed)
    tab.click(button)
    expect tab.value(margin_field) == expected
  }
}

test "a spot that has dried out makes the trip impassable, with any margin"
    with scenarios, test_tabs {
  play(() => {
    river = alder()
    _ = add_report(river.bo, river.bar, 0.50, gauge: 2.00, on: days_ago(25))
    tab = river.ann.open_tab("/?margin=0")
    expect verdict(tab)
      == ["Impassable", "Set by Heron Bar (km 20.0)", "The bed is estimated to be dry there."]
    expect tab.texts(css(".sets-limit .sounding")) == ["−0.30 m"] and tab.count(css(".barge")) == 0
  })
}

test "a new spot withholds the limit of the trips that pass it, until it has a report"
    with scenarios, test_tabs {
  play(() => {
    river = alder()
    sands = add_spot(river.officer, "Gull Sands", 35)
    tab = river.ann.open_tab("/")
    expect verdict(tab)
      == ["Not known", "No report from the last 30 days counts at Gull Sands (km 35.0)"]
    tab.type("To", "Otter Bend, km 30.0")
    expect verdict(tab)[0] == "1.60 m"

    tab.type("To", "Swan Reach, km 40.0")
    _ = add_report(river.bo, sands, 1.80, gauge: 1.10)
    expect becomes_true(5s, () => verdict(tab)[0] == "1.60 m")
    expect verdict(tab)[1] == "Set by Heron Bar (km 20.0) and Gull Sands (km 35.0)"
  })
}

test "an open screen follows a discard and a corrected level, and outlasts a restart"
    with scenarios, test_tabs {
  play(() => {
    river = alder()
    tab = river.ann.open_tab("/")
    discard_as(river.officer, [river.bos_report])
    expect becomes_true(5s, () => verdict(tab)[0] == "1.80 m")
    kill()
    start([])
    change_level(river.officer, days_ago(0), was: 1.20, now: 1.02)
    expect becomes_true(30s, () => verdict(tab)[0] == "1.62 m")
  })
}

test "next morning there's no limit until the level is in, and an old report has run out"
    with scenarios, test_tabs {
  play(() => {
    river = alder()
    move_clock(24h)
    (cabin, office) = (river.ann.open_tab("/"), river.officer.open_tab("/"))
    run_out = "No report from the last 30 days counts at Swan Reach (km 40.0)"
    expect verdict(cabin) == ["Not known", "Today's level is missing.", run_out]
    expect not cabin.is_visible("Save level")
    expect river.ann.send(Server.today.estimate()).profile.spots.all(spot => spot.depth is none)

    save_level(office, "Mar 2", "1.35")
    expect becomes_true(5s, () => verdict(cabin) == ["Not known", run_out])
    expect cabin.is_visible("Stonebridge 1.35 m, up 0.15 m since yesterday")
    cabin.type("To", "Otter Bend, km 30.0")
    expect verdict(cabin)[0] == "1.75 m"
  })
}

test "until today's level is in, no screen shows yesterday's in its place"
    with scenarios, test_tabs {
  play(() => {
    river = alder()
    move_clock(24h)
    tab = river.ann.open_tab("/")
    expect not tab.screen().contains("1.20") and tab.count(css(".profile")) == 0
    tab.visit("/report?spot={river.bar}")
    tab.type("Depth (m)", "2.40")
    tab.type(level_field("Stonebridge"), "1.00")
    expect tab.is_visible("Your report will be adjusted once today's level is in.")
    expect tab.count(css(".working")) == 0
  })
}

test "a trip whose end is taken off the list isn't swapped for another" with scenarios, test_tabs {
  play(() => {
    river = alder()
    set_listed(river.officer, "Heron Bar", false)
    tab = river.ann.open_tab("/?to={river.bar}")
    unlisted: List<Text> = ["One end of this trip isn't on the list of spots. Choose another."]
    expect verdict(tab) == unlisted
    tab.click("Turn the trip around")
    expect verdict(tab) == unlisted
    tab.type("From", "Swan Reach, km 40.0")
    expect verdict(tab)[..2] == ["1.85 m", "Set by Otter Bend (km 30.0)"]
  })
}

test "a trip whose end is off the list isn't swapped for another by a reload"
    with scenarios, test_tabs {
  play(() => {
    river = alder()
    set_listed(river.officer, "Heron Bar", false)
    tab = river.ann.open_tab("/?to={river.bar}")
    tab.click("Turn the trip around")
    tab.reload()
    expect verdict(tab) == ["One end of this trip isn't on the list of spots. Choose another."]
  })
}

test "an open screen keeps a trip's end while it's off the list, and has it again after"
    with scenarios, test_tabs {
  play(() => {
    river = alder()
    tab = river.ann.open_tab("/?to={river.bar}")
    for (is_listed, shown) in [(false, "Choose a spot"), (true, "Heron Bar, km 20.0")] {
      set_listed(river.officer, "Heron Bar", is_listed)
      expect becomes_true(5s, () => (verdict(tab)[0] == "1.60 m") == is_listed)
      expect tab.value("To") == river.bar
      expect tab.texts(css("option:checked")) == ["Mill Ford, km 10.0", shown]
    }
  })
}

test "a visitor gets no estimate" with scenarios {
  play(() => {
    expect anonymous().send(Server.today.estimate()) fails e and e.kind is :signed_out
  })
}

// ## A falling river

fn warning(tab: BrowserTab) -> List<Text> { tab.texts(css(".fall p")) }

fn warning_of(level: Str, difference: Str) -> List<Text> {
  [
    "A report from today gives a level of {level} m, which is {difference} m below the officer's. Every spot may have {difference} m less water than is shown.",
  ]
}

test "every trip has the warning of a fall, until an officer corrects the level"
    with scenarios, test_tabs {
  set_time_limit(2m)
  play(() => {
    BareRiver { officer, ann, bo, bar, ford } = bare_river()
    _ = add_report(ann, bar, 1.50, gauge: 0.95)
    _ = add_report(bo, ford, 2.00, gauge: 1.05)
    (cabin, office) = (bo.open_tab("/?from={ford}"), officer.open_tab("/"))
    expect verdict(cabin)[0] == "1.85 m" and warning(cabin) == warning_of("0.95", "0.25")
    cabin.type("From", "Alder Bar, km 10.0")
    expect verdict(cabin)[..2] == ["1.45 m", "Set by Alder Bar (km 10.0)"]
    expect warning(cabin) == warning_of("0.95", "0.25") and warning(office) == warning(cabin)
    expect cabin.count(css(".fall a, .fall button")) == 0

    office.click("Correct today's level")
    office.click("Correct Mar 1")
    save_level(office, "Mar 1", "0.95")
    expect becomes_true(5s, () => warning(cabin).is_empty())
    expect verdict(cabin)[0] == "1.20 m"
  })
}

test "the warning comes with a reading that's 0.10 m low today, and goes when that's withdrawn"
    with scenarios, test_tabs {
  play(() => {
    BareRiver { ann, bo, bar, ford, .. } = bare_river()
    for spot_id in [bar, ford] {
      _ = add_report(ann, spot_id, 2.00, gauge: 0.50, on: days_ago(1))
    }

    tab = ann.open_tab("/")
    expect verdict(tab)[0] == "2.40 m" and warning(tab).is_empty()
    _ = add_report(bo, bar, 2.00, gauge: 1.11)
    _ = add_report(bo, bar, 2.00, gauge: 1.60)
    expect becomes_true(5s, () => verdict(tab)[0] == "1.30 m")
    expect warning(tab).is_empty()

    low = add_report(bo, bar, 2.00, gauge: 1.10)
    expect becomes_true(5s, () => warning(tab) == warning_of("1.10", "0.10"))
    withdraw_as(bo, [low])
    expect becomes_true(5s, () => warning(tab).is_empty())
  })
}

test "the warning stays when a trip has no draft, since a saved one may, but needs today's level"
    with scenarios, test_tabs {
  play(() => {
    BareRiver { officer, ann, bar, .. } = bare_river()
    _ = add_report(ann, bar, 1.50, gauge: 0.95)
    tab = ann.open_tab("/")
    expect verdict(tab)[0] == "Not known" and warning(tab) == warning_of("0.95", "0.25")
    tab.type(margin_field, "deep")
    expect warning(tab) == warning_of("0.95", "0.25")
    change_level(officer, days_ago(0), was: 1.20, now: none)
    expect becomes_true(5s, () => warning(tab).is_empty())
  })
}

// ## Whatever a skipper presses, the limit is for the trip that they chose

table Stop | title: Str   | km: Str | draft: Str {
  ford     | "Mill Ford"  | "10.0"  | "2.10 m"
  bar      | "Heron Bar"  | "20.0"  | "1.60 m"
  bend     | "Otter Bend" | "30.0"  | "1.85 m"
  reach    | "Swan Reach" | "40.0"  | "2.40 m"
}

type Move = from(Stop) | to(Stop) | turn

// What `alder` should show for that trip with the usual margin.
fn first_line(from: Stop, to: Stop, listed: [Stop]) -> Text {
  if not (listed.has(from) and listed.has(to)) {
    return "One end of this trip isn't on the list of spots. Choose another."
  }

  passed = listed.filter(it => min(Int(from), Int(to)) <= Int(it) <= max(Int(from), Int(to)))
  passed.map(it => Text(it.draft)).min() else panic("a trip passes its ends")
}

test "the limit is for the ends that were chosen, before a reload and after"
    with scenarios, test_tabs {
  set_time_limit(3m)
  unlisted: List<Stop> = each([], [:bar], [:bend], [:bar, :bend])
  moves: [Move] = [:from(:reach), :to(:ford), :turn]
  play(() => {
    river = alder()
    address: Text = "/?from={river.bar}&to={spot_named(river.officer, "Otter Bend").id}"
    for stop in unlisted { set_listed(river.officer, stop.title, false) }

    (tab, listed) = (river.ann.open_tab(address), Stop.all.filter(it => not unlisted.has(it)))
    for first in moves {
      for second in moves {
        tab.visit(address)
        (from, to) = make_move(tab, second, make_move(tab, first, (:bar, :bend)))
        expect verdict(tab)[0] == first_line(from, to, listed)
        tab.reload()
        expect verdict(tab)[0] == first_line(from, to, listed)
      }
    }
  })
}

// Returns the ends that the skipper then means.
fn make_move(tab: BrowserTab, move: Move, ends: (Stop, Stop)) -> (Stop, Stop) {
  match move {
    :from(stop) => {
      tab.type("From", "{stop.title}, km {stop.km}")
      (stop, ends.1)
    }
    :to(stop) => {
      tab.type("To", "{stop.title}, km {stop.km}")
      (ends.0, stop)
    }
    :turn => {
      tab.click("Turn the trip around")
      (ends.1, ends.0)
    }
  }
}

// ## The profile and its table

test "the profile and its table give each spot's depth, and mark the trip"
    with scenarios, test_tabs {
  play(() => {
    river = alder()
    _ = add_spot(river.officer, "Gull Sands", 50)
    tab = river.ann.open_tab("/")
    tab.type("To", "Otter Bend, km 30.0")
    expect tab.texts(css(".profile li strong"))
      == ["Mill Ford", "Heron Bar", "Otter Bend", "Swan Reach", "Gull Sands"]
    expect tab.texts(css(".sounding")) == ["2.40 m", "1.90 m", "2.15 m", "2.70 m", "No report"]
    expect tab.texts(css(".sets-limit strong")) == ["Heron Bar"]
    expect tab.texts(css(".off-trip strong")) == ["Swan Reach", "Gull Sands"]

    expect column(tab, 3) == ["2.40 m", "1.90 m", "2.15 m", "2.70 m", "Not known"]
    expect column(tab, 4) == ["0.80 m", "0.30 m", "0.55 m", "Not on trip", "Not on trip"]
    expect column(tab, 5) == ["3 days ago", "9 days ago", "12 days ago", "30 days ago", "None"]
    expect column(tab, 6) == ["1", "3", "1", "1", "0"]
    expect tab.texts(css("tr:has(.badge) .row-link")) == ["Heron Bar"]

    tab.type(margin_field, "0.10")
    expect column(tab, 4)[..3] == ["0.60 m", "0.10 m", "0.35 m"]
  })
}

test "the bed, the keel and the margin are drawn to the axis" with scenarios, test_tabs {
  play(() => {
    tab = alder().ann.open_tab("/")
    expect tab.texts(css(".axis span")) == ["0.00 m", "1.00 m", "2.00 m", "3.00 m", "4.00 m"]
    water = tab.bounding_box(css(".sets-limit .water"))
    drawn_depths =
      tab.bounding_boxes(css(".bed")).map(bed => (bed.y - water.y) / water.height * 4.0)
    for i, depth in [2.40, 1.90, 2.15, 2.70] { expect (drawn_depths[i] - depth).abs() < 0.03 }

    // Of the axis's 4 m, a draft of 1.60 m is 40%, and a margin of 0.30 m is 7.5%.
    expect tab.attribute(css(".sets-limit line.keel"), "y1") == "40"
    expect tab.attribute(css(".sets-limit .margin-band"), "height") == "7.5"
    expect tab.count(css(".barge")) == 1
    hull = tab.bounding_box(css(".sets-limit .barge path:last-child"))
    expect ((hull.y + hull.height - water.y) / water.height * 4.0 - 1.60).abs() < 0.03
  })
}

test "on a long river the limiting spot is in view, and no screen is too wide for a phone"
    with scenarios, test_tabs {
  play(() => {
    river = alder()
    for number in 1..=25 {
      km = RiverKilometer.of(Kilometer(100 + number)) else panic("that's on the river")
      spot_id = add_spot(river.officer, "Shoal {number}", km)
      _ = add_report(river.bo, spot_id, if number == 20 { 1.50 } else { 2.50 }, gauge: 1.20)
    }

    tab = river.officer.open_tab("/")
    (frame, limiting) = (tab.bounding_box(css(".profile ol")), tab.bounding_box(css(".sets-limit")))
    expect frame.x <= limiting.x and limiting.x + limiting.width <= frame.x + frame.width

    tab.resize(360, 740)
    for address in [
      "/",
      "/spots/{river.bar}",
      "/reports",
      "/report",
      "/gauge",
      "/river",
      "/people",
    ] {
      tab.visit(address)
      expect not tab.overflows_horizontally(css("html"))
    }
  })
}

// ## Midnight

const new_day = "A new day has begun, and this screen hasn't had today's depths."

// Heron Bar has 1.90 m on 1 March, and 1.80 m on the next day if the level is then 1.10 m.
const screens_with_depths: List<Text> = ["/", "/spots/BAR", "/reports"]

test "a screen with no signal drops its limit at the river's midnight" with scenarios, test_tabs {
  set_time_limit(2m)
  play(() => {
    river = alder_before_midnight()
    tab = river.ann.open_tab("/")
    tab.set_network(:offline)
    tab.type("To", "Otter Bend, km 30.0")
    wait(1m)
    expect verdict(tab)[0] == "1.60 m"
    wait(70s)
    expect tab.is_visible(new_day)
    expect not tab.screen().contains("1.60")

    enter_level(river.officer, march(2), 1.10)
    tab.set_network(:ok)
    expect becomes_true(1m, () => verdict(tab).first() == "1.50 m")
  })
}

test "every screen with no signal keeps its depths until midnight, and no longer"
    with scenarios, test_tabs {
  set_time_limit(2m)
  address = each(screens_with_depths)
  play(() => {
    river = alder_before_midnight()
    tab = river.ann.open_tab(address.replace("BAR", river.bar))
    tab.set_network(:offline)
    wait(1m)
    expect tab.screen().contains("1.90 m") and not tab.is_visible(new_day)
    wait(70s)
    expect tab.is_visible(new_day) and not tab.screen().contains("1.90")

    enter_level(river.officer, march(2), 1.10)
    tab.set_network(:ok)
    expect becomes_true(1m, () => tab.screen().contains("1.80 m"))
  })
}

test "going back to a screen after midnight doesn't bring back yesterday's depths"
    with scenarios, test_tabs {
  set_time_limit(2m)
  address = each(screens_with_depths)
  play(() => {
    river = alder_before_midnight()
    tab = river.ann.open_tab(address.replace("BAR", river.bar))
    tab.click(css("nav a", text: if address == "/" { "Reports" } else { "Today" }))
    wait(130s)
    expect not tab.is_visible(new_day)  // With a signal, this screen has moved on by itself.

    tab.set_network(:offline)
    tab.back()
    wait(20s)
    expect tab.is_visible(new_day) and not tab.screen().contains("1.90")
  })
}

test "a weak signal that loses one reply doesn't pass yesterday's figures off as today's"
    with scenarios, test_tabs {
  set_time_limit(2m)
  lost = each("today/estimate", "levels/last_month")
  play(() => {
    tab = alder_before_midnight().ann.open_tab("/")
    tab.set_network(:offline)
    wait(130s)
    tab.set_network(:lost_reply(1000), only: lost)
    wait(40s)
    expect tab.is_visible(new_day)
    expect not tab.screen().contains("1.60") and not tab.screen().contains("1.20")
  })
}

test "at midnight the form for a report drops its sum, and keeps what was typed"
    with scenarios, test_tabs {
  set_time_limit(2m)
  play(() => {
    river = alder_before_midnight()
    tab = river.ann.open_tab("/report?spot={river.bar}")
    tab.set_network(:offline)
    tab.type("Depth (m)", "2.40")
    tab.type(level_field("Stonebridge"), "1.00")
    expect tab.texts(css(".working dd")) == ["2.40 m", "+0.20 m", "2.60 m"]
    wait(130s)
    expect tab.is_visible(new_day) and not tab.screen().contains("2.60")
    expect tab.value("Depth (m)") == "2.40"
  })
}
