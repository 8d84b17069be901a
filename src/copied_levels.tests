// Reports that copied an officer's level, which is then corrected.
import calls { Edit }
import test_tabs { BrowserTab, becomes_true, css, wait }
import server/scenarios { TestClient, move_clock }
import ./account { joined, signed_in }
import ./discards { discard_as }
import ./forecasts { march }
import ./levels { enter_level, save_level }
import ./main { play }
import ./reports { add_report }
import ./spots { add_spot }
import ./today { BareRiver, bare_river, verdict }

fn correct_level(tab: BrowserTab, date: Str, typed: Str) {
  tab.click("Correct {date}")
  save_level(tab, date, typed)
}

// The levels that a log points out, each with what it says.
fn pointed_out(tab: BrowserTab) -> List<Text> { tab.texts(css("tbody td:has(.aside.warning)")) }

const level_field = "Level at Reference gauge at the time (m)"

test "the logs point out a report that copied a level, until its author corrects it"
    with scenarios, test_tabs {
  set_time_limit(2m)
  play(() => {
    (officer, ann) = (signed_in("officer"), joined("ann"))
    enter_level(officer, march(1), 1.20)
    bar = add_spot(officer, "Alder Bar", 10)
    _ = add_report(ann, bar, 2.10, gauge: 1.20)
    move_clock(24h)
    office = officer.open_tab("/gauge")
    save_level(office, "Mar 2", "1.45")
    correct_level(office, "Mar 1", "1.45")

    (cabin, log) = (ann.open_tab("/"), ann.open_tab("/reports"))
    copied: List<Text> = ["1.20 m Officer had 1.45 m"]
    expect pointed_out(log) == copied and verdict(cabin)[0] == "2.05 m"
    log.visit("/spots/{bar}")
    expect pointed_out(log) == copied

    log.click("Correct 2.10 m on Mar 1, by ann")
    log.type(level_field, "1.45")
    log.click("Save correction")
    expect becomes_true(5s, () => verdict(cabin)[0] == "1.80 m")
    expect log.texts(css("tbody .badge")) == ["Governs", "Replaced"]
    expect log.texts(css("tr:has(.aside.warning) .badge")) == ["Replaced"]
  })
}

// Around a level of 1.45 m, these are on both sides of both limits. The level is still 1.20 m.
fn near_the_limits() -> BareRiver {
  river = bare_river()
  BareRiver { ann, bar, ford, .. } = river
  discard_as(ann, [add_report(ann, ford, 2.00, gauge: 1.20)])
  _ = add_report(ann, ford, 2.10, gauge: 1.20, age: 1)
  _ = (add_report(ann, bar, 2.20, gauge: 1.35), add_report(ann, bar, 2.30, gauge: 1.36))
  _ = (add_report(ann, ford, 2.40, gauge: 1.75), add_report(ann, ford, 2.50, gauge: 1.76))
  river
}

test "the logs and the forms point out a level that's 0.10 m below the officer's, or over 0.30 m above"
    with scenarios, test_tabs {
  set_time_limit(2m)
  play(() => {
    BareRiver { officer, ann, bar, ford, .. } = near_the_limits()
    _ = officer.send(Server.levels.enter(march(1), Edit.of(some(1.20), some(1.45))))
    (low, high) = (Text("1.35 m Officer had 1.45 m"), Text("1.76 m Officer had 1.45 m"))
    withdrawn: Text = "1.20 m Officer had 1.45 m"
    tab = ann.open_tab("/spots/{bar}")
    expect pointed_out(tab) == [low]
    tab.visit("/spots/{ford}")
    expect pointed_out(tab) == [high, withdrawn]
    tab.visit("/reports")
    expect pointed_out(tab) == [high, low, withdrawn]

    tab.click("Correct 2.30 m on Mar 1, by ann")
    for form in [tab, ann.open_tab("/report")] {
      for (typed, off) in [("1.35", "0.10"), ("1.36", ""), ("1.75", ""), ("1.76", "0.31")] {
        form.type(level_field, typed)
        hint: Text = "Check the level. It's {off} m from the officer's for Mar 1."
        expect form.texts(css("form .alert")) == if off.is_empty() { [] } else { [hint] }
      }
    }
  })
}
