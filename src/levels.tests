import tasks
import test_tabs { css, wait }
import server/scenarios { TestClient, move_clock }
import ./main { play }
import ./helpers/accounts { invited, sign_in_by_form, signed_in }
import ./helpers/actions { add_spot, change_level, describe_river, enter_level }
import ./helpers/days { days_ago, march }
import ./helpers/screens { column, save_level }

fn todays_level(user: TestClient) -> Level? { user.send(Server.levels.last_month()).days[0].level }

test "an officer enters today's level, and everyone sees its rise or fall"
    with scenarios, test_tabs {
  play(() => {
    officer = signed_in("officer")
    enter_level(officer, days_ago(3), 0.40)
    enter_level(officer, days_ago(1), 0.12)
    (office, cabin) = (officer.open_tab("/gauge"), invited("ann").open_tab("/gauge"))
    expect cabin.is_visible("Today's level hasn't been entered.")
    expect not cabin.is_visible("Save level") and not cabin.is_visible("Correct Feb 28")

    save_level(office, "Mar 1", "-0.05")
    expect test_tabs.becomes_true(5s, () => cabin.is_visible("−0.05 m"))
    expect not cabin.is_visible("Today's level hasn't been entered.")
    expect column(cabin, 1)[..4] == ["Mar 1", "Feb 28", "Feb 27", "Feb 26"]
    expect column(cabin, 2)[..4] == ["−0.05 m", "0.12 m", "Missing", "0.40 m"]
    expect column(cabin, 3)[..4] == ["−0.17 m", "", "", ""]
  })
}

test "the chart puts each level at its day and its height, and breaks at a missing day"
    with scenarios, test_tabs {
  play(() => {
    officer = signed_in("officer")
    enter_level(officer, days_ago(30), 2.00)
    enter_level(officer, days_ago(1), 1.25)
    enter_level(officer, days_ago(0), 1.00)
    tab = officer.open_tab("/gauge")
    expect tab.texts(css(".tick")) == ["1.00 m", "1.25 m", "1.50 m", "1.75 m", "2.00 m"]
    expect tab.count(css(".plot line")) == 1
    line = ["x1", "y1", "x2", "y2"].map(name => tab.attribute(css(".plot line"), name) else "")
    expect line == ["29", "75", "30", "100"]

    (plot, oldest) =
      (tab.bounding_box(css(".plot")), tab.bounding_box(css("[data-tip='Jan 30: 2.00 m']")))
    expect (oldest.x + oldest.width / 2.0 - plot.x).abs() < 1.0
    expect (oldest.y + oldest.height / 2.0 - plot.y).abs() < 1.0
  })
}

test "a level in centimeters is refused, and a large jump has to be confirmed"
    with scenarios, test_tabs {
  play(() => {
    officer = signed_in("officer")
    enter_level(officer, days_ago(2), 1.40)
    tab = officer.open_tab("/gauge")
    save_level(tab, "Mar 1", "142")
    expect tab.is_visible("Enter the level in meters, from -20 to 30.")
    save_level(tab, "Mar 1", "2.42")
    expect tab.is_visible("That's a change of +1.02 m from the last one entered, 1.40 m.")
    expect todays_level(officer) is none
    tab.click("Yes, save it")
    expect todays_level(officer) == some(2.42)
  })
}

test "a change of 0.50 m is saved at once, and a centimeter more has to be confirmed"
    with scenarios, test_tabs {
  (typed, is_asked) = each(("1.90", false), ("1.91", true))
  play(() => {
    officer = signed_in("officer")
    enter_level(officer, days_ago(1), 1.40)
    tab = officer.open_tab("/gauge")
    save_level(tab, "Mar 1", typed)
    expect tab.is_visible("Yes, save it") == is_asked
      and (todays_level(officer) is none) == is_asked
  })
}

test "a large fall has to be confirmed too, and saying no saves nothing" with scenarios, test_tabs {
  play(() => {
    officer = signed_in("officer")
    enter_level(officer, days_ago(1), 1.40)
    tab = officer.open_tab("/gauge")
    save_level(tab, "Mar 1", "0.14")
    expect tab.is_visible("Is the level really 0.14 m?")
    tab.click("Cancel")
    expect todays_level(officer) is none and tab.value("Level on Mar 1 (m)") == "0.14"
  })
}

fn level_on(user: TestClient, day: time.Date) -> Level? {
  user.send(Server.levels.last_month()).days.first_where(it => it.day == day)?.level
}

test "a jump has to be confirmed however old the last level is" with scenarios, test_tabs {
  set_time_limit(3m)
  (address, days_later, date, age) = each(
    ("/", 31, "Apr 1", 0),
    ("/gauge", 31, "Apr 1", 0),
    ("/gauge", 31, "Mar 31", 1),
    ("/gauge", 200, "Sep 17", 0),
  )
  play(() => {
    enter_level(signed_in("officer"), days_ago(0), 1.20)
    _ = add_spot(signed_in("officer"), "Alder Bar", 10)
    move_clock(24h * days_later)
    officer = signed_in("officer")  // The first session has run out.
    (tab, day) = (officer.open_tab(address), days_ago(age))
    if date == "Mar 31" { tab.click("Enter Mar 31") }
    for (typed, change) in [("2.10", "+0.90"), ("1.71", "+0.51")] {
      save_level(tab, date, typed)
      expect tab.is_visible("That's a change of {change} m from the last one entered, 1.20 m.")
      tab.click("Cancel")
      expect level_on(officer, day) is none
    }

    save_level(tab, date, "1.70")
    expect level_on(officer, day) == some(1.70)
  })
}

test "a river's first level is saved at once" with scenarios, test_tabs {
  play(() => {
    officer = signed_in("officer")
    save_level(officer.open_tab("/gauge"), "Mar 1", "2.10")
    expect todays_level(officer) == some(2.10)
  })
}

test "a jump has to be confirmed from a level that the screen hasn't heard of"
    with scenarios, test_tabs {
  play(() => {
    (officer, deputy) = (signed_in("officer"), invited("deputy", :officer))
    tab = officer.open_tab("/gauge")
    tab.set_network(:offline)
    enter_level(deputy, days_ago(1), 1.20)
    wait(2s)
    tab.set_network(:lost_reply(1000), only: "levels/last_month")
    expect not tab.screen().contains("1.20")
    save_level(tab, "Mar 1", "2.10")
    expect tab.is_visible("That's a change of +0.90 m from the last one entered, 1.20 m.")
    expect todays_level(officer) is none
  })
}

test "a level that changes while the page is asking the server isn't saved unquestioned"
    with scenarios, test_tabs {
  play(() => {
    officer = signed_in("officer")
    enter_level(officer, days_ago(1), 1.20)
    tab = officer.open_tab("/gauge")
    tab.set_network(:late_reply(3s), only: "levels/latest")
    save_level(tab, "Mar 1", "1")
    tab.paste("Level on Mar 1 (m)", "2")
    wait(10s)
    expect todays_level(officer) == some(1.00)
  })
}

test "an officer whose language has a decimal comma may type one" with scenarios, test_tabs {
  play(() => {
    officer = signed_in("officer")
    tab = test_tabs.open_blank_tab()
    tab.set_language("de")
    tab.visit("/gauge")
    sign_in_by_form(tab, "officer", "a-password")
    tab.type(css("form input"), "2,42")
    tab.click("Save level")
    expect todays_level(officer) == some(2.42)
  })
}

test "an officer corrects a level, and then takes it back" with scenarios, test_tabs {
  play(() => {
    officer = signed_in("officer")
    enter_level(officer, days_ago(0), 1.40)
    tab = officer.open_tab("/gauge")
    tab.click("Correct Mar 1")
    save_level(tab, "Mar 1", "1.04")
    expect todays_level(officer) == some(1.04)
    tab.click("Correct Mar 1")
    save_level(tab, "Mar 1", "")
    expect todays_level(officer) is none
  })
}

test "nobody enters tomorrow's level, and a skipper enters none" with scenarios {
  play(() => {
    expect enter_level(signed_in("officer"), march(2), 1.40) fails e
      and e.message == "That day hasn't come yet."
    expect enter_level(invited("ann"), days_ago(0), 1.40) fails e and e.kind is :forbidden
  })
}

test "today's level runs out at the river's midnight" with scenarios {
  play(() => {
    officer = signed_in("officer")
    describe_river(officer, "Asia/Tokyo")  // It's 18:00 there.
    enter_level(officer, march(1), 1.40)
    move_clock(5h + 50m)
    expect todays_level(officer) == some(1.40)
    move_clock(10m)
    expect todays_level(officer) is none
    enter_level(officer, march(2), 1.35)
    expect todays_level(officer) == some(1.35)
  })
}

test "if two officers enter the level at once, one is saved and the other is told" with scenarios {
  play(() => {
    officers = [signed_in("officer"), invited("deputy", :officer)]
    levels: [Level] = [1.40, 1.45]
    were_saved =
      tasks.map_index(2, i => not (enter_level(officers[i], days_ago(0), levels[i]) fails _))
    expect were_saved[0] != were_saved[1]
    expect todays_level(officers[0]) == some(if were_saved[0] { levels[0] } else { levels[1] })
    expect officers[0].send(Server.levels.last_month()).days[0].entered_by
      == if were_saved[0] { "Navigation officer" } else { "deputy" }
  })
}

// ## Which level a jump is from

// The Gauge screen lists the first three of these days.
table Age   | days: Int | date: Str? {
  today     | 0         | "Mar 1"
  yesterday | 1         | "Feb 28"
  month     | 30        | "Jan 30"
  over      | 31        | none
  year      | 400       | none
}

// Neighbors are 0.50 m and 0.01 m apart, so that some pairs are at the limit and some just over.
table Height | cm: Int {
  low        | -20
  usual      | 30
  high       | 31
}

// A Height that's none takes the day's level back.
type Saves = List<(Age, Height?)> where it.size <= 6

fn Height.level(self) -> Level { Level.of(Meters.units(@cm)) else panic("that's a level") }

fn play_saves(saves: [(Age, Height?)]) {
  play(() => {
    officer = signed_in("officer")
    tab = officer.open_tab("/gauge")
    var saved = List<Height?>.filled(Age.all.size, none)
    for (age, height) in saves {
      (day, was) = (days_ago(age.days), saved[Int(age)])
      if age.date is some(date) and height is some(typed) {
        if was is not none { tab.click("Correct {date}") }
        if was is none and age is not :today { tab.click("Enter {date}") }
        save_level(tab, date, "{typed.level()}")

        last = saved[Int(age)..].filter_map(it => it).first()
        is_jump = last is some(earlier) and (typed.cm - earlier.cm).abs() > 50
        expect tab.is_visible("Yes, save it") == is_jump
        if is_jump {
          expect level_on(officer, day) == was?.level()
          tab.click("Yes, save it")
        }

        expect level_on(officer, day) == height?.level()
      } else {
        change_level(officer, day, was: was?.level(), now: height?.level())
      }

      saved[Int(age)] = height
      wait(2s)
    }
  })
}

test "the page asks just if a level is over 0.50 m from the latest on or before its day" (
  saves: Saves,
) with scenarios, test_tabs {
  set_time_limit(5m)
  play_saves(saves + [(:yesterday, :high)])
}

// Only a few generated runs fit in a plain `stet test`.
test "a jump is from the day's own level, or else the nearest earlier one, and never a later one"
    with scenarios, test_tabs {
  set_time_limit(2m)
  play_saves([
    (:year, :low),
    (:today, :high),
    (:over, :usual),
    (:month, :low),
    (:month, :high),
    (:month, none),
    (:over, none),
    (:yesterday, :high),
  ])
}
