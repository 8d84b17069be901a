// Reports that copied an officer's level, which is then corrected.
import test_tabs { BrowserTab, becomes_true, css, wait }
import server/scenarios { move_clock }
import ./main { play }
import ./helpers/accounts { invited, signed_in }
import ./helpers/actions {
  add_report, add_spot, change_level, enter_level, set_listed, withdraw_as,
}
import ./helpers/days { days_ago, march }
import ./helpers/rivers { Alder, BareRiver, Forecasted, bare_river, forecasted }
import ./helpers/screens { level_field, margin_field, save_level, verdict }

fn correct_level(tab: BrowserTab, date: Str, typed: Str) {
  tab.click("Correct {date}")
  save_level(tab, date, typed)
}

// The levels that a log points out, each with what it says.
fn pointed_out(tab: BrowserTab) -> List<Text> { tab.texts(css("tbody td:has(.aside.warning)")) }

test "the logs point out a report that copied a level, until its author corrects it"
    with scenarios, test_tabs {
  set_time_limit(2m)
  play(() => {
    (officer, ann) = (signed_in("officer"), invited("ann"))
    enter_level(officer, march(1), 1.20)
    bar = add_spot(officer, "Alder Bar", 10)
    _ = add_report(ann, bar, 2.10, gauge: 1.20)
    move_clock(24h)
    office = officer.open_tab("/gauge")
    save_level(office, "Mar 2", "1.45")
    expect notices(office).is_empty()
    correct_level(office, "Mar 1", "1.45")
    wait(1m)
    expect notices(office) == [notice_of_one("Mar 1", "1.45")]

    (cabin, log) = (ann.open_tab("/"), ann.open_tab("/reports"))
    copied: List<Text> = ["1.20 m Officer had 1.45 m"]
    expect pointed_out(log) == copied and verdict(cabin)[0] == "2.05 m"
    log.visit("/spots/{bar}")
    expect pointed_out(log) == copied

    log.click("Correct 2.10 m on Mar 1, by ann")
    log.type(level_field(), "1.45")
    log.click("Save correction")
    expect becomes_true(5s, () => verdict(cabin)[0] == "1.80 m")
    expect log.texts(css("tbody .badge")) == ["Governs", "Replaced"]
    expect log.texts(css("tr:has(.aside.warning) .badge")) == ["Replaced"]
  })
}

// Around a level of 1.45 m, these are on both sides of both limits. The level is still 1.20 m.
fn near_the_limits() -> BareRiver {
  river = bare_river()
  BareRiver { ann, bar, ford, .. } = river
  withdraw_as(ann, [add_report(ann, ford, 2.00, gauge: 1.20)])
  _ = add_report(ann, ford, 2.10, gauge: 1.20, on: days_ago(1))
  _ = (add_report(ann, bar, 2.20, gauge: 1.35), add_report(ann, bar, 2.30, gauge: 1.36))
  _ = (add_report(ann, ford, 2.40, gauge: 1.75), add_report(ann, ford, 2.50, gauge: 1.76))
  river
}

test "the logs and the forms point out a level that's 0.10 m below the officer's, or over 0.30 m above"
    with scenarios, test_tabs {
  set_time_limit(2m)
  play(() => {
    BareRiver { officer, ann, bar, ford, .. } = near_the_limits()
    change_level(officer, march(1), was: 1.20, now: 1.45)
    (low, high) = (Text("1.35 m Officer had 1.45 m"), Text("1.76 m Officer had 1.45 m"))
    withdrawn: Text = "1.20 m Officer had 1.45 m"
    tab = ann.open_tab("/spots/{bar}")
    expect pointed_out(tab) == [low]
    tab.visit("/spots/{ford}")
    expect pointed_out(tab) == [high, withdrawn]
    tab.visit("/reports")
    expect pointed_out(tab) == [high, low, withdrawn]

    tab.click("Correct 2.30 m on Mar 1, by ann")
    for form in [tab, ann.open_tab("/report")] {
      for (typed, off) in [("1.35", "0.10"), ("1.36", ""), ("1.75", ""), ("1.76", "0.31")] {
        form.type(level_field(), typed)
        hint: Text = "Check the level. It's {off} m from the officer's for Mar 1."
        expect form.texts(css("form .alert")) == if off.is_empty() { [] } else { [hint] }
      }
    }
  })
}

// ## Telling the officer

// Each one's words, without its buttons.
fn notices(tab: BrowserTab) -> List<Text> {
  tab.texts(css(".toast[data-kind=warning]")).map(text => Text(text.cut_text(" See the reports").0))
}

fn notice_of_one(date: Str, level: Str) -> Text {
  "1 report from {date} gives a level 0.10 m or more below your {level} m, so it may show too much water at Alder Bar."
}

test "the officer is told of the reports that a corrected level leaves below it, or of none"
    with scenarios, test_tabs {
  set_time_limit(2m)
  play(() => {
    tab = near_the_limits().officer.open_tab("/gauge")
    correct_level(tab, "Mar 1", "1.45")
    expect notices(tab) == [notice_of_one("Mar 1", "1.45")]
    correct_level(tab, "Mar 1", "1.44")
    expect notices(tab).is_empty()

    correct_level(tab, "Mar 1", "1.85")
    expect notices(tab) == [
      "3 reports from Mar 1 give a level 0.10 m or more below your 1.85 m, so they may show too much water at Alder Bar and Birch Ford.",
    ]
    correct_level(tab, "Mar 1", "")
    expect notices(tab).is_empty()
  })
}

test "the notice includes a spot that's off the list, which sets no draft"
    with scenarios, test_tabs {
  play(() => {
    Forecasted { officer, ann, .. } = forecasted()
    set_listed(officer, "Alder Bar", false)
    office = officer.open_tab("/gauge")
    correct_level(office, "Mar 1", "1.30")
    expect notices(office) == [
      "3 reports from Mar 1 give a level 0.10 m or more below your 1.30 m, so they may show too much water at Alder Bar, Birch Ford, and Cedar Reach.",
    ]

    cabin = ann.open_tab("/")
    expect verdict(cabin)[..2] == ["1.90 m", "Set by Birch Ford (km 70.0)"]
    expect cabin.has_text(css(".fall"), "Every spot may have 0.10 m less water")
  })
}

test "the notice outlasts time, other changes and other days' levels, until it's dismissed or left"
    with scenarios, test_tabs {
  set_time_limit(3m)
  ending = each("Dismiss", "See the reports", "Today")
  play(() => {
    BareRiver { officer, ann, bar, .. } = bare_river()
    copied = add_report(ann, bar, 2.10, gauge: 1.20)
    tab = officer.open_tab("/gauge")
    correct_level(tab, "Mar 1", "1.45")
    tab.click("Enter Feb 28")
    save_level(tab, "Feb 28", "1.45")
    withdraw_as(ann, [copied])
    wait(1m)
    expect notices(tab) == [notice_of_one("Mar 1", "1.45")]

    tab.click(ending)
    expect notices(tab).is_empty()
      and (tab.address() == "/reports") == (ending == "See the reports")
    tab.click("Gauge")
    expect notices(tab).is_empty()
  })
}

test "a level that's entered on Today gets its notice too, even if the signal drops after the save"
    with scenarios, test_tabs {
  set_time_limit(2m)
  play(() => {
    (officer, ann) = (signed_in("officer"), invited("ann"))
    _ = add_report(ann, add_spot(officer, "Alder Bar", 10), 2.10, gauge: 1.20)
    tab = officer.open_tab("/")
    tab.set_network(:lost_reply(1000), only: "levels/reports_below")
    save_level(tab, "Mar 1", "1.45")
    wait(50s)
    expect notices(tab).is_empty()
    tab.set_network(:ok)
    expect becomes_true(1m, () => notices(tab) == [notice_of_one("Mar 1", "1.45")])
    tab.type(margin_field, "0.50")  // This changes the address.
    expect notices(tab) == [notice_of_one("Mar 1", "1.45")]
  })
}

test "the notice doesn't stay on the screen once the officer's session has ended"
    with scenarios, test_tabs {
  play(() => {
    officer = near_the_limits().officer
    tab = officer.open_tab("/gauge")
    correct_level(tab, "Mar 1", "1.45")
    expect notices(tab).size == 1
    expect officer.post("/_calls/sign_out", "").status() == 204
    expect becomes_true(1m, () => tab.title() == "Sign in again")
    expect notices(tab).is_empty()
  })
}
