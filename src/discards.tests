import tasks
import test_tabs { BrowserTab, becomes_true, css, wait }
import server/scenarios { TestClient, move_clock }
import ../share/measures { Meters }
import ../share/standing { Standing }
import ./logbook
import ./main { play }
import ./people
import ./today
import ./helpers/accounts { id_of, invited, signed_in }
import ./helpers/actions {
  add_report, add_spot, discard_as, enter_level, entry_for, restore_as, take_out_as, withdraw_as,
}
import ./helpers/days { days_ago, march }
import ./helpers/rivers { Alder, BareRiver, Forecasted, alder, bare_river, forecasted }
import ./helpers/screens { statuses, verdict }

test "only an officer can discard another person's report, and has to say why" with scenarios {
  play(() => {
    (officer, ann, bo) = (signed_in("officer"), invited("ann"), invited("bo"))
    id = add_report(ann, add_spot(officer, "Heron Bar", 20), 2, gauge: 1)
    expect discard_as(bo, [id]) fails e
      and e.message == "Only an officer can discard someone else's report."
    expect discard_as(officer, [id], " ") fails e
      and e.message == "Say why, so that the skipper knows."
    expect entry_for(ann, id).standing == :governs

    discard_as(officer, [id])
    entry = entry_for(ann, id)
    expect entry.standing == :discarded
    expect entry.discard?.by == "Navigation officer" and entry.discard?.reason == "Dredged"
  })
}

test "a skipper can't slip someone else's report in among their own" with scenarios {
  play(() => {
    (bar, ann, bo) =
      (add_spot(signed_in("officer"), "Heron Bar", 20), invited("ann"), invited("bo"))
    (anns, bos) = (add_report(ann, bar, 2, gauge: 1), add_report(bo, bar, 3, gauge: 1))
    expect take_out_as(bo, [bos, anns]) fails e and e.kind is :forbidden
    expect entry_for(bo, anns).standing == :governs and entry_for(bo, bos).standing == :counts
  })
}

test "an author undoes their own withdrawal, and an officer undoes a discard" with scenarios {
  play(() => {
    (officer, ann, bo) = (signed_in("officer"), invited("ann"), invited("bo"))
    bar = add_spot(officer, "Heron Bar", 20)
    for (taker, standing) in [(copy ann, Standing.withdrawn), (copy officer, Standing.discarded)] {
      for user in [copy ann, copy bo, copy officer] {
        id = add_report(ann, bar, 2, gauge: 1)
        expect entry_for(user, id).may_discard == (user != bo)
        take_out_as(taker, [id])
        expect entry_for(user, id).standing == standing
        expect entry_for(user, id).may_discard == (user == officer and standing is :withdrawn)

        may_restore = user == taker
        expect entry_for(user, id).may_restore == may_restore
        expect (restore_as(user, id) fails _) != may_restore
        expect (entry_for(user, id).discard is none) == may_restore
      }
    }
  })
}

fn depth_at(user: TestClient, spot_id: Str) -> Meters? {
  user.send(Server.today.estimate()).profile.spots.first_where(it => it.id == spot_id)?.depth
}

test "an author can't restore a withdrawn report that an officer has since discarded"
    with scenarios {
  play(() => {
    BareRiver { officer, ann, ford, .. } = bare_river()
    id = add_report(ann, ford, 4.00, gauge: 1.20, on: days_ago(1))
    withdraw_as(ann, [id], "")
    seen_before = Seen.of(entry_for(ann, id).discard)
    discard_as(officer, [id], "False")

    expect ann.send(Server.discards.restore(id, seen_before)) fails e and e.kind is :forbidden
    expect restore_as(ann, id) fails e and e.kind is :forbidden
    entry = entry_for(ann, id)
    expect entry.standing == :discarded and not entry.may_restore
    expect entry.discard?.by == "Navigation officer" and entry.discard?.reason == "False"
    expect depth_at(ann, ford) is none
  })
}

test "undoing a discard leaves a report withdrawn, whichever of the two came first" with scenarios {
  is_withdrawn_first = each(true, false)
  play(() => {
    BareRiver { officer, ann, ford, .. } = bare_river()
    id = add_report(ann, ford, 4.00, gauge: 1.20, on: days_ago(1))
    if is_withdrawn_first { withdraw_as(ann, [id], "My slip") }
    discard_as(officer, [id], "False")
    if not is_withdrawn_first { withdraw_as(ann, [id], "My slip") }

    restore_as(officer, id)
    expect depth_at(ann, ford) is none
    entry = entry_for(officer, id)
    expect entry.standing == :withdrawn and not entry.may_restore
    expect entry.discard?.by == "ann" and entry.discard?.reason == "My slip"
    expect restore_as(officer, id) fails e and e.kind is :forbidden

    restore_as(ann, id)
    expect depth_at(ann, ford) == some(4.00)
  })
}

test "the first discard stands, and an old screen doesn't undo a newer one" with scenarios {
  play(() => {
    (officer, deputy) = (signed_in("officer"), invited("deputy", :officer))
    id = add_report(invited("ann"), add_spot(officer, "Heron Bar", 20), 2, gauge: 1)
    discard_as(officer, [id], "A typing slip")
    discard_as(deputy, [id], "Dredged")
    seen = entry_for(deputy, id).discard
    expect seen?.reason == "A typing slip"

    restore_as(officer, id)
    discard_as(officer, [id], "Dredged")
    expect deputy.send(Server.discards.restore(id, Seen.of(seen))) fails e
      and e.message.contains("changed since you saw it")
  })
}

test "an officer who has been demoted can't discard or restore" with scenarios {
  play(() => {
    (officer, ann, deputy) = (signed_in("officer"), invited("ann"), invited("deputy", :officer))
    bar = add_spot(officer, "Heron Bar", 20)
    (first, second) = (add_report(ann, bar, 2, gauge: 1), add_report(ann, bar, 3, gauge: 1))
    discard_as(deputy, [first])
    officer.send(Server.people.set_role(id_of(officer, "deputy"), :skipper))
    expect discard_as(deputy, [second]) fails e and e.kind is :forbidden
    expect restore_as(deputy, first) fails e and e.kind is :forbidden
  })
}

test "a discard, a withdrawal and a new report at once are all kept" with scenarios {
  play(() => {
    Alder { officer, ann, bo, bar, bos_report } = alder()
    (_, _, newest) = tasks.all(
      () => discard_as(officer, [bos_report], "Dredged"),
      () => withdraw_as(bo, [bos_report], "My slip"),
      () => add_report(ann, bar, 2.00, gauge: 1.20),
    )

    entry = entry_for(ann, bos_report)
    expect entry.standing == :discarded and entry.discard?.reason == "Dredged"
    restore_as(officer, bos_report)
    expect entry_for(ann, bos_report).discard?.reason == "My slip"
    expect entry_for(ann, newest).standing == :governs
  })
}

// ## Through the page

test "a skipper withdraws their own report and restores it, and is offered nobody else's"
    with scenarios, test_tabs {
  play(() => {
    river = alder()
    tab = river.bo.open_tab("/spots/{river.bar}")
    expect tab.texts(css("tbody button")) == ["Correct", "Withdraw"]
      and not tab.is_visible("After dredging")
    tab.click("Withdraw 2.60 m on Feb 20, by bo")
    expect tab.is_visible("The depth here today would be 2.10 m.")
    tab.click("Withdraw report")
    expect verdict(tab)[0] == "2.10 m"
    tab.click("Restore 2.60 m on Feb 20, by bo")
    expect verdict(tab)[0] == "1.90 m"
  })
}

test "an officer is warned before discarding a spot's only report" with scenarios, test_tabs {
  play(() => {
    river = alder()
    tab = river.officer.open_tab("/reports")
    tab.click("Discard 1.95 m on Feb 17, by bo")
    expect tab.has_text(css("dialog"), "No report would count here")
    tab.type("Reason", "Outside the channel")
    tab.click("Discard report")
    expect tab.is_visible("Navigation officer, Mar 1: Outside the channel")
    expect verdict(river.ann.open_tab("/"))[0] == "Not known"
  })
}

test "after dredging, an officer discards the older reports, and not one that has just come in"
    with scenarios, test_tabs {
  play(() => {
    river = alder()
    tab = river.officer.open_tab("/spots/{river.bar}")
    tab.click("After dredging")
    expect tab.has_text(css("dialog"), "No report would count here")
    tab.click("2.10 m on Mar 1, by ann")
    expect tab.is_visible("The depth here today would be 2.10 m.")

    _ = add_report(river.bo, river.bar, 2.05, gauge: 1.20)
    expect becomes_true(5s, () => tab.is_visible("The depth here today would be 2.05 m."))
    wait(1s)
    tab.click("Discard 2 reports")
    expect tab.texts(css("tbody .badge")) == ["Governs", "Counts", "Discarded", "Discarded"]
    expect verdict(tab)[0] == "2.05 m"
  })
}

test "an officer discards a withdrawn report from the log, and undoing that leaves it withdrawn"
    with scenarios, test_tabs {
  set_time_limit(2m)
  play(() => {
    BareRiver { officer, ann, ford, .. } = bare_river()
    withdraw_as(ann, [add_report(ann, ford, 4.00, gauge: 1.20, on: days_ago(1))], "")
    (cabin, office) = (ann.open_tab("/spots/{ford}"), officer.open_tab("/reports"))
    restore = "Restore 4.00 m on Feb 28, by ann"
    expect office.texts(css("tbody button")) == ["Discard"]
    office.click("Discard 4.00 m on Feb 28, by ann")
    office.type("Reason", "False")
    office.click("Discard report")
    expect office.texts(css("tbody .badge")) == ["Discarded"]
    expect becomes_true(5s, () => cabin.is_visible("Navigation officer, Mar 1: False"))
    expect cabin.texts(css("tbody button")) == ["Correct"] and verdict(cabin)[0] == "Not known"

    wait(1s)
    office.click(restore)
    expect office.is_visible("The discard has been undone. The report is still withdrawn.")
    expect office.texts(css("tbody .badge")) == ["Withdrawn"] and office.is_visible("ann, Mar 1")
    expect office.texts(css("tbody button")) == ["Discard"]
    expect becomes_true(5s, () => cabin.is_visible(restore))
    expect verdict(cabin)[0] == "Not known"

    cabin.reload()  // A screen stops the first press on a record that has changed under it.
    cabin.click(restore)
    expect cabin.is_visible("The report has been restored.") and verdict(cabin)[0] == "4.00 m"
  })
}

test "after dredging, an officer discards a withdrawn report too" with scenarios, test_tabs {
  play(() => {
    BareRiver { officer, ann, bo, bar, .. } = bare_river()
    anns = add_report(ann, bar, 1.00, gauge: 1.20, on: days_ago(5))
    withdraw_as(ann, [anns], "")
    _ = add_report(bo, bar, 1.10, gauge: 1.20, on: days_ago(4))
    tab = officer.open_tab("/spots/{bar}")
    tab.click("After dredging")
    expect tab.texts(css("dialog fieldset label"))
      == ["1.10 m on Feb 25, by bo", "1.00 m on Feb 24, by ann (withdrawn)"]
    tab.click("Discard 2 reports")
    expect tab.texts(css("tbody .badge")) == ["Discarded", "Discarded"]

    _ = add_report(bo, bar, 2.00, gauge: 1.20)
    expect restore_as(ann, anns) fails e and e.kind is :forbidden
    expect depth_at(ann, bar) == some(2.00)
  })
}

test "the dialog for dredging has just the withdrawn reports that someone else could make count"
    with scenarios, test_tabs {
  play(() => {
    BareRiver { officer, ann, bar, .. } = bare_river()
    for age in [29, 30] {
      withdraw_as(ann, [add_report(ann, bar, 1.00, gauge: 1.20, on: days_ago(age))])
    }

    discard_as(officer, [add_report(ann, bar, 2.00, gauge: 1.20)])
    withdraw_as(officer, [add_report(officer, bar, 3.00, gauge: 1.20)])
    move_clock(24h)
    tab = officer.open_tab("/spots/{bar}")
    tab.click("After dredging")
    expect tab.texts(css("dialog fieldset label")) == ["1.00 m on Jan 31, by ann (withdrawn)"]
  })
}

// The buttons on each row of a log.
fn offers(tab: BrowserTab) -> List<Text> { tab.texts(css(".report-buttons")) }

test "dredging withdraws the officer's own report and discards Ann's, and each is offered apart"
    with scenarios, test_tabs {
  set_time_limit(2m)
  play(() => {
    (Forecasted { officer, ann, bar, .. }, deputy) = (forecasted(), invited("deputy", :officer))
    _ = add_report(officer, bar, 1.70, gauge: 1.20)
    office = officer.open_tab("/spots/{bar}")
    office.click("After dredging")
    office.click("Discard 2 reports")
    taken_out = "Navigation officer, Mar 1: Dredged"
    expect statuses(office) == ["Withdrawn", taken_out, "Discarded", taken_out]
    cabin = ann.open_tab("/")
    expect verdict(cabin)[0] == "Not known"

    expect offers(office) == ["Correct Restore", "Restore"]
    expect offers(deputy.open_tab("/spots/{bar}")) == ["Discard", "Restore"]
    expect offers(ann.open_tab("/spots/{bar}")) == ["", "Correct"]
    office.click("Restore 1.70 m on Mar 1, by Navigation officer")
    expect becomes_true(5s, () => verdict(cabin)[0] == "1.40 m")
  })
}

test "the dialog counts the reports that would be left, and gives their depth once the level is in"
    with scenarios, test_tabs {
  play(() => {
    Forecasted { officer, ann, bar, .. } = forecasted()
    _ = (add_report(ann, bar, 2.30, gauge: 1.20), add_report(ann, bar, 2.40, gauge: 1.20))
    move_clock(24h)
    tab = ann.open_tab("/reports")
    tab.click("Withdraw 2.00 m on Mar 1, by ann")
    expect tab.is_visible("2 reports would still count here.")
    enter_level(officer, march(2), 1.00)
    expect becomes_true(5s, () => tab.is_visible("The depth here today would be 2.10 m."))
  })
}

test "a report that's too old to count is only offered for discarding if its author withdrew it"
    with scenarios, test_tabs {
  play(() => {
    BareRiver { officer, ann, bar, .. } = bare_river()
    withdraw_as(ann, [add_report(ann, bar, 1.00, gauge: 1.20, on: days_ago(30))])
    _ = add_report(ann, bar, 2.00, gauge: 1.20, on: days_ago(30))
    move_clock(24h)
    office = officer.open_tab("/spots/{bar}")
    expect office.texts(css("tbody .badge")) == ["Too old", "Withdrawn"]
    expect offers(office) == ["", "Discard"] and not office.is_visible("After dredging")
    expect offers(ann.open_tab("/spots/{bar}")) == ["", "Restore"]
    expect officer.send(Server.logbook.at_spot(bar)).entries.all(entry => entry.may_discard)
  })
}
