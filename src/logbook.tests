import calls { Edit }
import test_tabs { BrowserTab, becomes_true, css }
import server/scenarios { move_clock }
import ./main { play }
import ./people
import ./reports { NewReport }
import ./spots { Details }
import ./helpers/accounts { id_of, invited, signed_in }
import ./helpers/actions { add_report, describe_river, discard_as, enter_level, set_listed }
import ./helpers/days { days_ago, march }
import ./helpers/rivers { BareRiver, alder, bare_river }
import ./helpers/screens { column, verdict }

test "the spot that sets a limit shows its sum, and just its own reports"
    with scenarios, test_tabs {
  play(() => {
    tab = alder().ann.open_tab("/")
    tab.click(css(".verdict a"))
    expect tab.title() == "Heron Bar"
    expect verdict(tab) == ["1.90 m", "The shallowest report is from bo, on Feb 20."]
    expect tab.texts(css(".working dd")) == ["2.60 m", "−0.70 m", "1.90 m"]
    expect column(tab, 1) == ["Mar 1", "Feb 20", "Feb 9"]
    expect column(tab, 4) == ["2.10 m", "1.90 m", "2.30 m"]
    expect column(tab, 6) == ["Counts", "Governs", "Counts"]
  })
}

test "a report that's too old or discarded stays on its spot's page, with no depth for today"
    with scenarios, test_tabs {
  play(() => {
    river = alder()
    discard_as(river.officer, [river.bos_report])
    move_clock(24h * 11)
    tab = river.ann.open_tab("/spots/{river.bar}")
    expect verdict(tab)[..2] == ["Not known", "Today's level is missing."]

    enter_level(river.officer, days_ago(0), 1.00)
    tab.reload()
    expect verdict(tab)[0] == "1.90 m"
    expect column(tab, 4) == ["1.90 m", "–", "–"]
    expect tab.texts(css("tbody .badge")) == ["Governs", "Discarded", "Too old"]
    expect tab.is_visible("Navigation officer, Mar 1: Dredged")
  })
}

test "the log has the last month, and points out a level that's far from the officer's"
    with scenarios, test_tabs {
  play(() => {
    river = alder()
    _ = add_report(river.bo, river.bar, 2.20, gauge: 0.26, on: days_ago(1))
    move_clock(24h)
    tab = river.officer.open_tab("/reports")
    expect column(tab, 2) == ["Mar 1", "Feb 28", "Feb 26", "Feb 20", "Feb 17", "Feb 9"]
    expect tab.texts(css("tbody .aside.warning")) == ["Officer had 1.26 m"]
  })
}

test "an officer's note on a spot and a skipper's on a report are shown" with scenarios, test_tabs {
  play(() => {
    officer = signed_in("officer")
    spot_id =
      officer.send(Server.spots.add(Details { name: "Heron Bar", km: 20, note: "Keep left" }))
    report = NewReport {
      spot_id,
      measured_on: days_ago(0),
      depth: 2,
      gauge: 1,
      note: "By the buoy",
    }

    _ = officer.send(Server.reports.add(report))
    tab = officer.open_tab("/")
    expect tab.is_visible("Keep left")
    tab.visit("/spots/{spot_id}")
    expect tab.is_visible("km 20.0 · Keep left") and tab.is_visible("By the buoy")
  })
}

test "a spot that's off the list says that it limits no trip" with scenarios, test_tabs {
  is_listed = each(true, false)
  play(() => {
    river = alder()
    set_listed(river.officer, "Heron Bar", is_listed)
    tab = river.ann.open_tab("/spots/{river.bar}")
    expect tab.screen().contains("so it limits no trip") != is_listed
    expect tab.is_visible("Report a depth") == is_listed
  })
}

test "a discard is dated by the river's day" with scenarios {
  play(() => {
    river = alder()
    describe_river(river.officer, "Pacific/Kiritimati")
    move_clock(2h)  // It's now 01:00 on 2 March there.
    discard_as(river.officer, [river.bos_report])
    entries = river.ann.send(Server.logbook.last_month()).entries
    expect entries.filter_map(entry => entry.discard?.day) == [march(2)]
  })
}

test "a link to a spot that doesn't exist says so" with scenarios, test_tabs {
  play(() => {
    tab = signed_in("officer").open_tab("/spots/nowhere")
    expect tab.is_visible("There's no such spot on this river.")
  })
}

// ## Telling authors apart

// Ann has reported 1.00 m at Alder Bar and Bo 2.00 m, and both have taken the officer's name.
fn namesakes() -> BareRiver {
  river = bare_river()
  _ = river.ann.send(Server.account.rename(Edit.of("ann", "Navigation officer")))
  _ = river.bo.send(Server.account.rename(Edit.of("bo", "Navigation officer")))
  _ = add_report(river.ann, river.bar, 1.00, gauge: 1.20)
  _ = add_report(river.bo, river.bar, 2.00, gauge: 1.20)
  river
}

const logs: List<Text> = ["/reports", "/spots/BAR"]

// Each row's depth today, and the address that's shown with it.
fn signed_depths(tab: BrowserTab) -> List<Text> {
  addresses = tab.texts(css("tbody .address"))
  var rows = tab.texts(css("tbody strong"))
  for i, address in addresses { rows[i].add(" {address}") }
  rows
}

fn filter_by(tab: BrowserTab, address: Str) {
  tab.click("Filter by Email")
  tab.click(address)
  tab.press("escape")
}

test "an officer sees each author's address and can filter by it, even once they're disabled"
    with scenarios, test_tabs {
  (address, is_disabled) = (each(logs), each(false, true))
  play(() => {
    BareRiver { officer, bar, .. } = namesakes()
    officer.send(Server.people.set_disabled(id_of(officer, "bo"), is_disabled))
    tab = officer.open_tab(address.replace("BAR", bar))
    expect signed_depths(tab) == ["2.00 m bo@example.com", "1.00 m ann@example.com"]
    filter_by(tab, "bo@example.com")
    expect signed_depths(tab) == ["2.00 m bo@example.com"]
  })
}

test "a skipper is sent nobody's address with the reports" with scenarios, test_tabs {
  address = each(logs)
  play(() => {
    BareRiver { ann, bar, .. } = namesakes()
    expect ann.send(Server.account.addresses()).is_empty()
    expect ann.send(Server.logbook.last_month()).entries.all(entry => entry.author_id is none)
    tab = ann.open_tab(address.replace("BAR", bar))
    expect signed_depths(tab) == ["2.00 m", "1.00 m"] and not tab.screen().contains("Email")
  })
}

test "an officer who's demoted loses the addresses and their filter, even on an open screen"
    with scenarios, test_tabs {
  address = each(logs)
  play(() => {
    (river, deputy) = (namesakes(), invited("deputy", :officer))
    tab = deputy.open_tab(address.replace("BAR", river.bar))
    filter_by(tab, "bo@example.com")
    river.officer.send(Server.people.set_role(id_of(river.officer, "deputy"), :skipper))
    expect deputy.send(Server.account.addresses()).is_empty()
    expect becomes_true(5s, () => signed_depths(tab) == ["2.00 m", "1.00 m"])
    expect not tab.screen().contains("@example.com")
  })
}
