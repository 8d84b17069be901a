import tasks
import test_tabs { BrowserTab, becomes_true, css, wait }
import server/scenarios { TestClient, kill, move_clock, start }
import ./levels
import ./main { play }
import ./today
import ./helpers/accounts { invited, signed_in }
import ./helpers/actions { describe_river, enter_level, forecast, forecast_lines }
import ./helpers/days { march }
import ./helpers/screens { column }

fn summary(user: TestClient) -> List<Text> {
  user.send(Server.levels.last_month()).forecasts.map(it => {
    lapsed = if it.is_lapsed { ", lapsed" } else { "" }
    "{it.day.day}: {it.level} by {it.entered_by} on {it.entered_on.day}{lapsed}"
  })
}

test "an officer enters, corrects and takes back forecasts, which outlast a restart"
    with scenarios {
  play(() => {
    (olga, ann) = (invited("olga", :officer), invited("ann"))
    forecast(olga, [(2, 1.10), (4, -0.20), (11, 1.60)])
    forecast(olga, [(2, 1.05), (4, none)])
    kill()
    start([])
    expect summary(ann) == ["2: 1.05 by olga on 1", "11: 1.60 by olga on 1"]
  })
}

test "a skipper's forecast is refused, and so is one for today or eleven days ahead"
    with scenarios {
  play(() => {
    officer = signed_in("officer")
    expect forecast(invited("ann"), [(2, 1.10)]) fails e and e.kind is :forbidden
    shown = forecast_lines(officer)
    for day in [1, 12] {
      stray = Line { day: march(day), level: 1.10 }
      for typed in [[copy stray] + shown[1..], shown + [copy stray]] {
        expect officer.send(Server.forecasts.enter(Edit.of(shown, typed))) fails e
          and e.message == "Forecasts are for the ten days from tomorrow."
      }
    }

    expect summary(officer).is_empty()
  })
}

test "a forecast lapses after the second day, and only a changed or confirmed one is renewed"
    with scenarios {
  play(() => {
    (olga, deputy) = (invited("olga", :officer), invited("deputy", :officer))
    forecast(olga, [(5, 1.30), (6, 1.50), (7, 1.60)])
    move_clock(48h + 14h + 50m)  // It's 23:50 on 3 March.
    expect summary(olga) == ["5: 1.30 by olga on 1", "6: 1.50 by olga on 1", "7: 1.60 by olga on 1"]
    move_clock(10m)
    expect summary(olga).all(line => line.ends_with("lapsed"))

    shown = forecast_lines(deputy)
    var typed = copy shown
    typed[0].is_confirmed = true
    typed[1].level = some(1.45)
    _ = deputy.send(Server.forecasts.enter(Edit.of(shown, typed)))
    expect summary(olga)
      == ["5: 1.30 by deputy on 4", "6: 1.45 by deputy on 4", "7: 1.60 by olga on 1, lapsed"]
    expect olga.send(Server.today.estimate()).forecasts[..4] == [1.30, 1.45, none, none]
  })
}

test "when a forecast's day comes, that day's level is missing until it's entered" with scenarios {
  play(() => {
    officer = signed_in("officer")
    forecast(officer, [(2, 1.10)])
    expect enter_level(officer, march(2), 1.10) fails e and e.kind is :invalid
    move_clock(24h)
    expect summary(officer).is_empty()
    expect officer.send(Server.levels.last_month()).days[0].level is none
    expect officer.send(Server.today.estimate()).profile.level is none
  })
}

test "a save that arrives after midnight is refused" with scenarios {
  play(() => {
    officer = signed_in("officer")
    shown = forecast_lines(officer)
    typed = shown.map(line => Line { ..line, level: 1.10 })
    move_clock(15h)
    expect officer.send(Server.forecasts.enter(Edit.of(shown, typed))) fails _
    expect summary(officer).is_empty()
  })
}

test "a new time zone takes back every forecast, and a new name takes none" with scenarios {
  (zone, left) = each(("UTC", 2), ("Europe/Berlin", 0), ("Pacific/Pago_Pago", 0))
  play(() => {
    officer = signed_in("officer")
    forecast(officer, [(2, 1.10), (4, 0.80), (11, 1.60)])
    move_clock(24h)  // In Pago Pago, 2 March is then still to come.
    describe_river(officer, zone)
    expect summary(officer).size == left
  })
}

test "if two officers forecast at once, one form is saved whole and the other is refused"
    with scenarios {
  play(() => {
    officers = [invited("olga", :officer), invited("deputy", :officer)]
    (shown, levels) = (forecast_lines(officers[0]), [Level(1.40), Level(1.45)])
    forms = levels.map(level => shown.map(line => Line { ..line, level }))
    were_saved = tasks.map_index(2, i => {
      not (officers[i].send(Server.forecasts.enter(Edit.of(shown, forms[i]))) fails _)
    })

    expect were_saved[0] != were_saved[1]
    expect forecast_lines(officers[0]) == forms[if were_saved[0] { 0 } else { 1 }]
  })
}

// ## The Gauge screen

test "everyone sees the forecasts apart from the readings, with who entered each and when"
    with scenarios, test_tabs {
  play(() => {
    (olga, ann) = (invited("olga", :officer), invited("ann"))
    tab = ann.open_tab("/gauge")
    expect tab.is_visible("There are none for the days ahead.") and tab.count(css(".ahead")) == 0
    forecast(olga, [(4, 0.80), (5, 1.30)])
    move_clock(72h)
    enter_level(olga, march(4), 1.00)
    forecast(signed_in("officer"), [(6, 1.50), (7, 1.75), (14, 2.00)])
    tab.reload()
    expect column(tab, 1, of: ".forecasts") == ["Mar 5", "Mar 6", "Mar 7", "Mar 14"]
    expect column(tab, 2, of: ".forecasts") == ["Lapsed 1.30 m", "1.50 m", "1.75 m", "2.00 m"]
    expect column(tab, 3, of: ".forecasts")[..2] == ["olga", "Navigation officer"]
    expect column(tab, 4, of: ".forecasts") == ["Mar 1", "Mar 4", "Mar 4", "Mar 4"]
    expect column(tab, 2, of: "section:last-child")[..2] == ["1.00 m", "Missing"]

    // Today is at 30 of the chart's 40 days, and its axis goes from 1.00 m to 2.00 m.
    expect tab.count(css(".dot.forecast")) == 4 and tab.count(css(".plot line")) == 1
    line = ["x1", "y1", "x2", "y2"].map(name => tab.attribute(css("line.forecast"), name) else "")
    expect line == ["32", "50", "33", "25"]
    expect tab.attribute(css(".dot.lapsed"), "data-tip")
      == "Mar 5: lapsed forecast 1.30 m, by olga on Mar 1"
    (plot, todays) = (tab.bounding_box(css(".plot")), tab.bounding_box(css(".dot:not(.forecast)")))
    last = tab.bounding_box(css("[data-tip^='Mar 14: forecast 2.00 m']"))
    expect (todays.x + todays.width / 2.0 - plot.x - plot.width * 0.75).abs() < 1.0
    expect (last.x + last.width / 2.0 - plot.x - plot.width).abs() < 1.0
    expect (last.y + last.height / 2.0 - plot.y).abs() < 1.0
  })
}

const open_form = "Enter or confirm forecasts"

test "an officer enters, corrects and takes back forecasts in one form" with scenarios, test_tabs {
  play(() => {
    olga = invited("olga", :officer)
    (office, cabin) = (olga.open_tab("/gauge"), invited("ann").open_tab("/gauge"))
    expect not cabin.is_visible(open_form)
    office.click(open_form)
    expect office.count(css(".forecast-form .line")) == 10
    office.type("Forecast for Mar 2 (m)", "110")
    office.type("Forecast for Mar 3 (m)", "0.90")
    office.type("Forecast for Mar 11 (m)", "-0.10")
    office.click("Save forecasts")
    expect office.is_visible("Enter the level in meters, from -20 to 30.")
    office.type("Forecast for Mar 2 (m)", "1.10")
    office.click("Save forecasts")
    expect becomes_true(
      5s,
      () => column(cabin, 2, of: ".forecasts") == ["1.10 m", "0.90 m", "−0.10 m"],
    )

    office.click(open_form)
    office.type("Forecast for Mar 2 (m)", "1.05")
    office.type("Forecast for Mar 3 (m)", "")
    office.click("Save forecasts")
    expect summary(olga) == ["2: 1.05 by olga on 1", "11: -0.10 by olga on 1"]

    office.click(open_form)
    office.type("Forecast for Mar 2 (m)", "2.05")
    office.click("Cancel")
    office.click(open_form)
    expect office.value("Forecast for Mar 2 (m)") == "1.05"
  })
}

test "saving the form renews just the forecasts that are ticked" with scenarios, test_tabs {
  play(() => {
    olga = invited("olga", :officer)
    forecast(olga, [(5, 1.30), (6, 1.50), (7, 1.60)])
    move_clock(72h)
    tab = olga.open_tab("/gauge")
    tab.click(open_form)
    tab.click("Save forecasts")
    expect tab.is_visible("Nothing was changed. To renew a forecast, tick Confirm.")
    tab.click(open_form)
    tab.click("Confirm Mar 5")
    tab.click("Confirm Mar 6")
    tab.click("Save forecasts")
    expect column(tab, 2, of: ".forecasts") == ["1.30 m", "1.50 m", "Lapsed 1.60 m"]
    expect column(tab, 4, of: ".forecasts") == ["Mar 4", "Mar 4", "Mar 1"]
  })
}

test "a form that's open over midnight keeps each level with its day" with scenarios, test_tabs {
  set_time_limit(2m)
  play(() => {
    olga = invited("olga", :officer)
    move_clock(14h + 58m)
    tab = olga.open_tab("/gauge")
    tab.click(open_form)
    tab.type("Forecast for Mar 3 (m)", "0.90")
    wait(130s)
    expect becomes_true(1m, () => tab.is_visible("Forecast for Mar 12 (m)"))
    tab.click("Save forecasts")
    expect summary(olga).is_empty()  // The first press points out that the days have changed.
    tab.click("Save forecasts")
    expect summary(olga) == ["3: 0.90 by olga on 2"]
  })
}

test "an open form doesn't undo or renew another officer's forecast" with scenarios, test_tabs {
  play(() => {
    (olga, deputy) = (invited("olga", :officer), invited("deputy", :officer))
    tab = olga.open_tab("/gauge")
    tab.click(open_form)
    tab.type("Forecast for Mar 2 (m)", "1.10")
    forecast(deputy, [(3, 0.90)])
    expect becomes_true(5s, () => tab.value("Forecast for Mar 3 (m)") == "0.90")
    tab.click("Save forecasts")
    expect summary(olga).size == 1  // The first press points out the other's change.
    tab.click("Save forecasts")
    expect summary(olga) == ["2: 1.10 by olga on 1", "3: 0.90 by deputy on 1"]
  })
}

// ## A day that leaves the form while it's open

fn dropped_notice(date: Str) -> Text {
  "The figure for {date} can't be kept, since that's no longer one of the ten days ahead."
}

// A press may be stopped to point out a change, and may offer a choice.
fn save_until_closed(tab: BrowserTab, choice: Str) {
  for _ in 0..3 {
    if tab.is_visible(choice) { tab.click(choice) }
    if tab.is_visible("Save forecasts") { tab.click("Save forecasts") }
  }

  expect not tab.is_visible("Save forecasts")
}

test "after midnight the figure for the new day is dropped, and the rest can be saved"
    with scenarios, test_tabs {
  set_time_limit(3m)
  (is_ticked, choice) = (each(false, true), each("Keep mine", "Use theirs"))
  play(() => {
    olga = invited("olga", :officer)
    if is_ticked { forecast(olga, [(2, 0.70)]) }
    move_clock(14h + 58m)
    tab = olga.open_tab("/gauge")
    tab.click(open_form)
    if is_ticked { tab.click("Confirm Mar 2") } else { tab.type("Forecast for Mar 2 (m)", "0.70") }
    tab.type("Forecast for Mar 3 (m)", "0.50")
    wait(130s)
    tab.click("Save forecasts")
    is_told = tab.is_visible(dropped_notice("Mar 2"))
    save_until_closed(tab, choice)
    expect is_told and summary(olga) == ["3: 0.50 by olga on 2"]
    today = olga.send(Server.levels.last_month()).days[0]
    expect today.day == march(2) and today.level is none
  })
}

// What the officer does to a day that had a forecast of 1.10 m.
type Touch = nothing | retype | mistype | confirm | clear

// How the ten days move. With `unheard`, the screen only learns of midnight from a refused save.
type Shift = midnight | unheard | two_midnights | eastward | westward

test "however the days move under an open form, all that's typed for the days ahead can be saved"
    with scenarios, test_tabs {
  set_time_limit(5m)
  (touch, shift) = (each(Touch.all), each(Shift.all))
  play(() => {
    olga = invited("olga", :officer)
    (leaving, today) = match shift {
      :midnight | :unheard | :eastward => (2, 2)
      :two_midnights => (3, 3)
      :westward => (11, 28)
    }

    forecast(olga, [(leaving, 1.10)])
    if shift is not :westward { move_clock(14h + 58m) }
    tab = olga.open_tab("/gauge")
    tab.click(open_form)
    field = "Forecast for Mar {leaving} (m)"
    match touch {
      :nothing => {}
      :retype => tab.type(field, "0.70")
      :mistype => tab.type(field, "0.7o")
      :confirm => tab.click("Confirm Mar {leaving}")
      :clear => tab.type(field, "")
    }

    tab.type("Forecast for Mar 5 (m)", "0.50")
    match shift {
      :midnight => wait(130s)
      :unheard => {
        tab.set_network(:offline)
        wait(130s)
        tab.click("Save forecasts")
        tab.set_network(:ok)
      }
      :two_midnights => move_clock(24h + 130s)
      :eastward => describe_river(olga, "Europe/Berlin")
      :westward => describe_river(olga, "Pacific/Pago_Pago")
    }

    wait(1m)
    is_told = tab.is_visible(dropped_notice("Mar {leaving}"))
    expect tab.value("Forecast for Mar 5 (m)") == "0.50"
    save_until_closed(tab, "Keep mine")
    expect summary(olga) == ["5: 0.50 by olga on {today}"]
    expect is_told == (touch is :retype | :mistype | :confirm)
  })
}
