import test_tabs { css }
import server/scenarios { TestClient, anonymous }
import ./main { play }
import ./helpers/accounts { invited, signed_in }
import ./helpers/actions { add_spot, set_listed, spot_named }
import ./helpers/screens { column }

fn listed_names(user: TestClient) -> List<Text> {
  user.send(Server.spots.listed()).map(spot => Text(spot.details.name))
}

test "a new river has no spots, and a visitor can't ask" with scenarios, test_tabs {
  play(() => {
    expect invited("ann").open_tab("/").is_visible("No shallow spots have been listed yet.")
    expect anonymous().send(Server.spots.listed()) fails e and e.kind is :signed_out
  })
}

test "spots are in the order of their kilometers, however they were added"
    with scenarios, test_tabs {
  play(() => {
    tab = signed_in("officer").open_tab("/river")
    for (name, km) in [("Alder Reach", "100"), ("Mill Ford", "9.5"), ("Heron Bar", "20")] {
      tab.type("Name", name)
      tab.type("River kilometer", km)
      tab.click("Add spot")
    }

    expect column(tab, 1) == ["Mill Ford", "Heron Bar", "Alder Reach"]
    tab.click("Edit Mill Ford")
    tab.type(css("dialog input[inputmode=decimal]"), "50")
    tab.click("Save")
    expect listed_names(invited("ann")) == ["Heron Bar", "Mill Ford", "Alder Reach"]
  })
}

test "a spot is taken off the list and put back" with scenarios, test_tabs {
  play(() => {
    officer = signed_in("officer")
    _ = add_spot(officer, "Heron Bar", 20)
    tab = officer.open_tab("/river")
    tab.click("Take Heron Bar off the list")
    tab.click("Take it off")
    expect listed_names(officer).is_empty()
    tab.click("Put Heron Bar back")
    expect listed_names(officer) == ["Heron Bar"]
  })
}

test "editing a spot saves each of its details, and leaves it on the list or off it"
    with scenarios {
  is_listed = each(true, false)
  play(() => {
    officer = signed_in("officer")
    id = add_spot(officer, "Heron Bar", 20)
    set_listed(officer, "Heron Bar", is_listed)
    details = Details { name: "Heron Sands", km: 21, note: "Keep to the left" }
    change = Edit.of(spot_named(officer, "Heron Bar").details, details)
    expect officer.send(Server.spots.update(id, change)) == details
    expect officer.send(Server.spots.to_manage()) == [Spot { id, details, is_listed }]
    expect listed_names(officer).has("Heron Sands") == is_listed
  })
}

test "two listed spots never share a kilometer" with scenarios {
  play(() => {
    officer = signed_in("officer")
    (_, ford_id) = (add_spot(officer, "Heron Bar", 20), add_spot(officer, "Mill Ford", 30))
    refusal = "Heron Bar is already listed at km 20.0."
    expect add_spot(officer, "Otter Bend", 20) fails e and e.message == refusal
    ford = spot_named(officer, "Mill Ford").details
    moving = Server.spots.update(ford_id, Edit.of(ford, Details { ..ford, km: 20 }))
    expect officer.send(moving) fails e and e.message == refusal

    set_listed(officer, "Heron Bar", false)
    _ = officer.send(moving)
    expect set_listed(officer, "Heron Bar", true) fails e
      and e.message == "Mill Ford is already listed at km 20.0."
  })
}

test "an officer with an old screen doesn't undo another's change" with scenarios {
  play(() => {
    (officer, deputy) = (signed_in("officer"), invited("deputy", :officer))
    id = add_spot(officer, "Heron Bar", 20)
    seen = spot_named(deputy, "Heron Bar")
    was = seen.details
    _ = officer.send(Server.spots.update(id, Edit.of(was, Details { ..was, km: 21 })))
    expect deputy.send(Server.spots.update(id, Edit.of(was, Details { ..was, km: 22 }))) fails _
    expect deputy.send(Server.spots.set_listed(Seen.of(seen), false)) fails _
    expect spot_named(deputy, "Heron Bar") == Spot { ..seen, details: Details { ..was, km: 21 } }
  })
}

test "a skipper can't change the list, by the page or without it" with scenarios, test_tabs {
  play(() => {
    (officer, ann) = (signed_in("officer"), invited("ann"))
    id = add_spot(officer, "Heron Bar", 20)
    bar = spot_named(officer, "Heron Bar")
    expect not ann.open_tab("/").is_visible("River")
    expect not ann.open_tab("/river").is_visible("Add spot")
    expect add_spot(ann, "Mill Ford", 30) fails e and e.kind is :forbidden
    renaming = Edit.of(bar.details, Details { name: "Ann's Bar", km: 20 })
    expect ann.send(Server.spots.update(id, renaming)) fails e and e.kind is :forbidden
    expect ann.send(Server.spots.set_listed(Seen.of(bar), false)) fails e and e.kind is :forbidden
  })
}
