// Correcting a slip in a report.
import tasks
import test_tabs { BrowserTab, becomes_true, css, wait }
import server/scenarios { TestClient, anonymous, kill, move_clock, power_loss, start }
import ../share/measures { Depth }
import ./logbook { Entry }
import ./main { play }
import ./reports { NewReport }
import ./today
import ./helpers/actions {
  add_report, describe_river, discard_as, enter_level, forecast, restore_as, set_listed,
  take_out_as, withdraw_as,
}
import ./helpers/days { days_ago, march }
import ./helpers/rivers { BareRiver, Forecasted, bare_river, forecasted }
import ./helpers/screens { level_field, statuses, verdict }

// `id` and `slip` are Ann's report.
data Slipped {
  officer: TestClient,
  ann: TestClient,
  bo: TestClient,
  bar: Text,
  ford: Text,
  id: Text,
  slip: NewReport,
}

// Bo has reported at both spots, and Ann has typed 1.08 m for 1.80 m at Alder Bar.
fn slipped() -> Slipped {
  BareRiver { officer, ann, bo, bar, ford } = bare_river()
  _ = (add_report(bo, bar, 2.40, gauge: 1.20), add_report(bo, ford, 2.10, gauge: 1.20))
  slip = NewReport {
    spot_id: bar,
    measured_on: march(1),
    depth: 1.08,
    gauge: 1.20,
    note: "Left bank",
  }

  id = ann.send(Server.reports.add(slip))
  Slipped { officer, ann, bo, bar, ford, id, slip }
}

// Returns the report's new id.
fn correct_as(user: TestClient, id: Str, report: NewReport) -> Text {
  user.send(Server.reports.correct(id, report))?.id else panic("that changes something")
}

fn Slipped.with_depth(self, depth: Depth) -> NewReport { NewReport { ..@slip, depth } }

// Each spot's depth today, and how many reports count there.
fn Slipped.depths(self) -> List<Text> {
  spots = @bo.send(Server.today.estimate()).profile.spots
  spots.map(spot => "{spot.depth else 0} from {spot.report_count}")
}

const as_typed: List<Text> = ["1.08 from 2", "2.10 from 1"]
const as_meant: List<Text> = ["1.80 from 2", "2.10 from 1"]
const without_anns: List<Text> = ["2.40 from 1", "2.10 from 1"]

// Ann's entries, as she sees them.
fn Slipped.entries(self) -> List<Entry> {
  @ann.send(Server.logbook.last_month()).entries.filter(entry => entry.is_own)
}

fn Slipped.record(self) -> List<Text> {
  @entries().map(entry => "{entry.depth} {entry.standing.name}")
}

const corrected_elsewhere =
  "That report has since been corrected on another screen, so nothing was saved."

test "a correction takes its report's place, and the old figures stay on record" with scenarios {
  play(() => {
    river = slipped()
    first = correct_as(river.ann, river.id, river.with_depth(1.80))
    expect river.depths() == as_meant

    describe_river(river.officer, "Pacific/Kiritimati")
    move_clock(2h)  // It's now 01:00 on 2 March there.
    second = correct_as(river.ann, first, river.with_depth(1.90))
    expect river.record() == ["1.90 governs", "1.80 replaced", "1.08 replaced"]
    expect river.entries().filter_map(it => it.corrected_on) == [march(2), march(2), march(1)]

    withdraw_as(river.ann, [second])
    expect river.record()[0] == "1.90 withdrawn"
  })
}

test "neither another skipper, an officer nor a visitor can correct a report" with scenarios {
  play(() => {
    river = slipped()
    for user in [copy river.bo, copy river.officer] {
      expect correct_as(user, river.id, river.with_depth(1.80)) fails e
        and e.message == "Only its author can correct a report."
    }

    expect correct_as(anonymous(), river.id, river.with_depth(1.80)) fails e
      and e.kind is :signed_out
    expect river.depths() == as_typed
  })
}

test "a correction is refused for a spot that's off the list, but can leave one" with scenarios {
  play(() => {
    river = slipped()
    set_listed(river.officer, "Alder Bar", false)
    expect correct_as(river.ann, river.id, river.with_depth(1.80)) fails e
      and e.message == "An officer has taken Alder Bar off the list."
    _ = correct_as(river.ann, river.id, NewReport { ..river.slip, spot_id: river.ford })
    expect river.depths() == ["1.08 from 2"]
  })
}

test "a report can be corrected for as long as it's young enough to count" with scenarios {
  play(() => {
    river = slipped()
    ids = [29, 30].map(age => add_report(river.ann, river.ford, 2, gauge: 1, on: days_ago(age)))
    move_clock(24h)
    log = river.ann.send(Server.logbook.at_spot(river.ford))
    expect log.entries.map(entry => entry.may_correct) == [false, true, false]
    _ = correct_as(river.ann, ids[0], river.slip)
    expect correct_as(river.ann, ids[1], river.slip) fails e
      and e.message == "A report that's over 30 days old can't be corrected."
  })
}

test "each correction is one of the skipper's 100 for the day that it gives" with scenarios {
  play(() => {
    river = slipped()
    for _ in 0..98 { _ = add_report(river.ann, river.bar, 2, gauge: 1.20) }
    id = correct_as(river.ann, river.id, river.with_depth(1.80))
    full = "You've already sent 100 reports for that day, which is the most allowed."
    expect correct_as(river.ann, id, river.with_depth(1.90)) fails e and e.message == full
    expect river.ann.send(Server.reports.correct(id, river.with_depth(1.80))) is none
    expect river.depths()[0] == "1.80 from 100"

    // Moving a report to another day makes no room on the one that it leaves.
    moved = correct_as(river.ann, id, NewReport { ..river.slip, measured_on: days_ago(1) })
    expect add_report(river.ann, river.bar, 2, gauge: 1) fails e and e.message == full
    expect correct_as(river.ann, moved, river.slip) fails e and e.message == full
  })
}

test "saving a withdrawn report unchanged leaves it withdrawn" with scenarios {
  play(() => {
    river = slipped()
    withdraw_as(river.ann, [river.id])
    expect river.ann.send(Server.reports.correct(river.id, river.slip)) is none
    expect river.record() == ["1.08 withdrawn"] and river.depths() == without_anns
  })
}

test "a discarded report stays so through every correction, until an officer restores it"
    with scenarios {
  is_withdrawn = each(false, true)
  play(() => {
    river = slipped()
    if is_withdrawn { withdraw_as(river.ann, [river.id]) }
    discard_as(river.officer, [river.id], "False")
    moved = correct_as(river.ann, river.id, NewReport { ..river.slip, spot_id: river.ford })
    expect river.depths() == without_anns
    id = correct_as(river.ann, moved, river.with_depth(1.80))
    expect restore_as(river.ann, id) fails e and e.kind is :forbidden
    expect river.depths() == without_anns and river.entries()[0].discard?.reason == "False"

    restore_as(river.officer, id)
    expect river.depths() == as_meant
  })
}

test "an old screen can't correct, withdraw, discard or restore what's been replaced"
    with scenarios {
  play(() => {
    river = slipped()
    withdraw_as(river.ann, [river.id])
    id = correct_as(river.ann, river.id, river.with_depth(1.80))
    _ = correct_as(river.ann, id, river.slip)  // It has its first figures again.
    expect correct_as(river.ann, river.id, river.with_depth(1.70)) fails e
      and e.message == corrected_elsewhere
    for user in [copy river.ann, copy river.officer] {
      expect take_out_as(user, [id]) fails e and e.message == corrected_elsewhere
      expect restore_as(user, river.id) fails e and e.message == corrected_elsewhere
    }

    expect river.depths() == as_typed
  })
}

test "a correction is saved once, even if it's sent again after a crash" with scenarios {
  play(() => {
    river = slipped()
    same_call = river.ann.with_header("idempotency-key", "k1")
    id = correct_as(same_call, river.id, river.with_depth(1.80))
    if each(true, false) { kill() } else { power_loss() }
    start([])
    expect correct_as(same_call, river.id, river.with_depth(1.80)) == id
    expect correct_as(river.ann, river.id, river.with_depth(1.80)) fails e
      and e.message == corrected_elsewhere
    expect river.record() == ["1.80 governs", "1.08 replaced"]
  })
}

test "one of several corrections at once is saved, and a reader sees before or after it"
    with scenarios {
  play(() => {
    river = slipped()
    meant = river.with_depth(1.80)
    (were_saved, seen) = tasks.all(
      () => tasks.map_index(4, _ => not (correct_as(river.ann, river.id, meant) fails _)),
      () => List.filled_by(8, _ => river.depths()),
    )

    expect were_saved.count(is_saved => is_saved) == 1
    expect seen.all(depths => depths == as_typed or depths == as_meant)
    expect river.depths() == as_meant
  })
}

test "a discard that races a correction either stands or is refused" with scenarios {
  play(() => {
    river = slipped()
    (_, is_refused) = tasks.all(
      () => correct_as(river.ann, river.id, river.with_depth(1.80)),
      () => discard_as(river.officer, [river.id]) fails _,
    )

    expect river.depths() == if is_refused { as_meant } else { without_anns }
  })
}

// ## Through the page

const correct_slip = "Correct 1.08 m on Mar 1, by ann"

// Ann's log, with the form open on her report.
fn Slipped.open_form(self) -> BrowserTab {
  tab = @ann.open_tab("/reports")
  tab.click(correct_slip)
  tab
}

fn typed(tab: BrowserTab, gauge: Str = "Reference gauge") -> List<Text> {
  labels: [Text] = ["Day measured", "Depth (m)", level_field(gauge), "Note"]
  tab.texts(css("dialog option:checked")) + labels.map(label => tab.value(label))
}

const filled_in: List<Text> = ["Alder Bar, km 10.0", "2027-03-01", "1.08", "1.20", "Left bank"]

fn save(tab: BrowserTab, field: Str, text: Str) {
  tab.type(field, text)
  tab.click("Save correction")
}

fn expect_draft(tab: BrowserTab, draft: Str) {
  expect becomes_true(5s, () => verdict(tab)[0] == draft)
}

test "Ann corrects her depth twice, and Bo's open screen follows" with scenarios, test_tabs {
  set_time_limit(2m)
  address = each("/reports", "/spots/BAR")
  play(() => {
    river = slipped()
    (anns, bos) = (river.ann.open_tab(address.replace("BAR", river.bar)), river.bo.open_tab("/"))
    anns.click(correct_slip)
    expect typed(anns) == filled_in and verdict(bos)[0] == "0.78 m"
    save(anns, "Depth (m)", "1.80")
    expect anns.is_visible("Your report has been corrected, and counts.")
    expect becomes_true(5s, () => verdict(bos)[0] != "0.78 m")
    expect verdict(bos)[0] == "1.50 m" and river.depths() == as_meant
    expect anns.texts(css("tr:has(.badge.primary) .aside")) == ["Left bank", "Corrected on Mar 1"]
    expect statuses(anns)[..4]
      == ["Governs", "Corrected on Mar 1", "Replaced", "By a correction on Mar 1"]
    expect anns.texts(css("tbody button")) == ["Correct", "Withdraw"]

    anns.click("Correct 1.80 m on Mar 1, by ann")
    save(anns, "Depth (m)", "1.90")
    expect_draft(bos, "1.60 m")
    expect river.depths() == ["1.90 from 2", "2.10 from 1"]
  })
}

test "a correction moves a report to another spot" with scenarios, test_tabs {
  play(() => {
    river = slipped()
    tab = river.open_form()
    tab.type("Spot", "Birch Ford, km 70.0")
    save(tab, "Depth (m)", "1.80")
    expect river.depths() == ["2.40 from 1", "1.80 from 2"]
    expect verdict(river.bo.open_tab("/"))[..2] == ["1.50 m", "Set by Birch Ford (km 70.0)"]
  })
}

test "the warning of a fall follows a corrected level and day" with scenarios, test_tabs {
  set_time_limit(2m)
  play(() => {
    river = slipped()
    (anns, bos) = (river.open_form(), river.bo.open_tab("/"))
    anns.type("Depth (m)", "1.80")
    save(anns, level_field(), "1.05")
    expect_draft(bos, "1.65 m")
    expect bos.has_text(css(".fall"), "a level of 1.05 m, which is 0.15 m below the officer's")

    anns.click("Correct 1.80 m on Mar 1, by ann")
    save(anns, "Day measured", "2027-02-27")
    expect becomes_true(5s, () => bos.count(css(".fall")) == 0)
    expect verdict(bos)[0] == "1.65 m"
  })
}

test "a refusal says why and keeps the typing, and an unchanged save does nothing"
    with scenarios, test_tabs {
  set_time_limit(2m)
  (field, text, reason) = each(
    ("Depth (m)", "31", "Enter the depth in meters, from 0 to 30."),
    ("Day measured", "2027-03-02", "That day hasn't come yet."),
    ("Day measured", "2027-01-29", "A depth that's over 30 days old no longer counts."),
  )
  play(() => {
    river = slipped()
    tab = river.open_form()
    save(tab, field, text)
    expect tab.is_visible(reason) and tab.value(field) == text

    if each(true, false) { tab.click("Cancel") } else { tab.press("escape") }
    tab.click(correct_slip)
    expect typed(tab) == filled_in
    tab.click("Save correction")
    expect tab.count(css("dialog")) == 0 and not tab.screen().lower_ascii().contains("corrected")
    expect river.record() == ["1.08 governs"] and verdict(river.bo.open_tab("/"))[0] == "0.78 m"
  })
}

test "each person has a Correct button on just their own reports" with scenarios, test_tabs {
  play(() => {
    river = slipped()
    for address in ["/reports", "/spots/{river.bar}"] {
      (bos, office) = (river.bo.open_tab(address), river.officer.open_tab(address))
      expect bos.is_visible("Correct 2.40 m on Mar 1, by bo") and not bos.is_visible(correct_slip)
      expect office.texts(css("tbody button")).all(label => label == "Discard")
    }
  })
}

test "the second of two open forms is refused, whether or not its screen has followed"
    with scenarios, test_tabs {
  set_time_limit(2m)
  has_signal = each(true, false)
  play(() => {
    river = slipped()
    (first, second) = (river.open_form(), river.open_form())
    if not has_signal { second.set_network(:offline) }
    save(first, "Depth (m)", "1.80")
    wait(3s)
    second.set_network(:ok)
    save(second, "Depth (m)", "1.70")
    expect becomes_true(5s, () => second.is_visible(corrected_elsewhere))
    expect second.value("Depth (m)") == "1.70" and river.depths() == as_meant
    expect verdict(river.bo.open_tab("/"))[0] == "1.50 m"
  })
}

test "a withdrawn report counts again once it's corrected" with scenarios, test_tabs {
  play(() => {
    river = slipped()
    withdraw_as(river.ann, [river.id], "A slip")
    (anns, bos) = (river.open_form(), river.bo.open_tab("/"))
    expect verdict(bos)[..2] == ["1.80 m", "Set by Birch Ford (km 70.0)"]
    expect anns.has_text(css("dialog"), "Once it's corrected, it counts again.")
    save(anns, "Depth (m)", "1.80")
    expect_draft(bos, "1.50 m")
    expect verdict(bos)[1] == "Set by Alder Bar (km 10.0)"
    expect statuses(anns)[2..5]
      == ["Replaced", "By a correction on Mar 1", "Taken out by ann, Mar 1: A slip"]
    expect anns.texts(css("tbody button")) == ["Correct", "Withdraw"]
  })
}

test "Ann is told that a discarded report won't count, even if that's since she opened the form"
    with scenarios, test_tabs {
  play(() => {
    river = slipped()
    tab = river.open_form()
    discard_as(river.officer, [river.id], "False")
    save(tab, "Depth (m)", "1.80")
    expect tab.is_visible("Your report has been corrected, but is still discarded.")
    expect statuses(tab)[..3]
      == ["Discarded", "Navigation officer, Mar 1: False", "Corrected on Mar 1"]
    tab.click("Correct 1.80 m on Mar 1, by ann")
    expect tab.has_text(css("dialog"), "it won't count unless an officer restores it")
    expect river.depths() == without_anns
  })
}

test "dredging spares a report that's corrected while the dialog is open"
    with scenarios, test_tabs {
  is_moved = each(false, true)
  play(() => {
    river = slipped()
    tab = river.officer.open_tab("/spots/{river.bar}")
    tab.click("After dredging")
    spot_id = if is_moved { river.ford } else { river.bar }
    _ = correct_as(river.ann, river.id, NewReport { ..river.with_depth(1.80), spot_id })
    expect becomes_true(5s, () => tab.is_visible("Discard 1 report"))
    if not is_moved { expect not tab.is_checked("1.80 m on Mar 1, by ann") }
    wait(1s)
    tab.click("Discard 1 report")
    expect tab.is_visible("Those reports no longer count.")
    expect river.record() == ["1.80 governs", "1.08 replaced"]
  })
}

test "two days on, the form has the report's own day and level, and a voyage follows"
    with scenarios, test_tabs {
  play(() => {
    river = slipped()
    move_clock(48h)
    enter_level(river.officer, march(3), 1.00)
    forecast(river.officer, [(4, 0.90)])
    (anns, trip) = (river.open_form(), river.bo.open_tab("/"))
    voyage = river.bo.open_tab("/?from={river.ford}&to={river.bar}&pace=60&spare=0")
    expect typed(anns) == filled_in and verdict(voyage)[0] == "0.48 m"
    save(anns, "Depth (m)", "1.80")
    expect_draft(trip, "1.30 m")
    expect_draft(voyage, "1.20 m")
    expect anns.is_visible("Corrected on Mar 3") and river.entries()[0].measured_on == march(1)
  })
}

test "the form points out a level far from the officer's, and keeps a spot that's off the list"
    with scenarios, test_tabs {
  play(() => {
    river = slipped()
    set_listed(river.officer, "Alder Bar", false)
    tab = river.open_form()
    save(tab, level_field(), "0.12")
    expect tab.is_visible("Check the level. It's 1.08 m from the officer's for Mar 1.")
    expect tab.is_visible("An officer has taken Alder Bar off the list.")
    expect typed(tab) == ["Alder Bar", "2027-03-01", "1.08", "0.12", "Left bank"]
  })
}

test "the form offers the officer's level for the day that's typed" with scenarios, test_tabs {
  play(() => {
    Forecasted { officer, ann, bar, .. } = forecasted()
    enter_level(officer, days_ago(1), 1.50)
    tab = ann.open_tab("/spots/{bar}")
    tab.click("Correct 2.00 m on Mar 1, by ann")
    tab.type("Day measured", "2027-02-28")
    expect tab.is_visible("Check the level. It's 0.30 m from the officer's for Feb 28.")
    tab.click("Use the officer's level for Feb 28, 1.50 m")
    expect tab.count(css("dialog .alert")) == 0
    tab.click("Save correction")
    expect_draft(tab, "1.70 m")
    expect verdict(ann.open_tab("/"))[0] == "1.40 m"
  })
}

test "a correction whose reply is lost on the river is saved once" with scenarios, test_tabs {
  play(() => {
    river = slipped()
    tab = river.open_form()
    tab.set_network(:lost_reply(1), only: "/_calls/reports/correct")
    save(tab, "Depth (m)", "1.80")
    expect becomes_true(30s, () => tab.is_visible("Your report has been corrected, and counts."))
    expect river.record() == ["1.80 governs", "1.08 replaced"]
  })
}

test "a form that's open at midnight with no signal keeps its day and its typing"
    with scenarios, test_tabs {
  set_time_limit(2m)
  address = each("/reports", "/spots/BAR")
  play(() => {
    river = slipped()
    describe_river(river.officer, "Pacific/Kiritimati")
    move_clock(58m)  // It's now 23:58 there.
    tab = river.ann.open_tab(address.replace("BAR", river.bar))
    tab.set_network(:offline)
    tab.click(correct_slip)
    tab.type("Depth (m)", "1.80")
    wait(130s)
    tab.set_network(:ok)
    wait(20s)
    expect typed(tab, "Stonebridge")
      == ["Alder Bar, km 10.0", "2027-03-01", "1.80", "1.20", "Left bank"]
    tab.click("Save correction")
    expect tab.is_visible("Corrected on Mar 2")
  })
}

test "on a phone the buttons and the form fit the screen" with scenarios, test_tabs {
  set_time_limit(2m)
  play(() => {
    river = slipped()
    tab = river.ann.open_tab("/")
    tab.resize(360, 740)
    for address in ["/reports", "/spots/{river.bar}"] {
      tab.visit(address)
      for label in [correct_slip, "Withdraw 1.08 m on Mar 1, by ann"] {
        button = tab.bounding_box(label)
        expect 0.0 <= button.x and button.x + button.width <= 360.0
      }

      tab.click(correct_slip)
      expect typed(tab) == filled_in and not tab.overflows_horizontally(css("dialog"))
      tab.click("Cancel")
    }
  })
}
