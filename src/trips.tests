import test_tabs { css }
import server/scenarios { TestClient, anonymous, checkpoint }
import server/two_worlds
import ../share/measures { Meters }
import ./main { play }
import ./people
import ./reset
import ./helpers/accounts { invited, mailed_code, signed_in }
import ./helpers/actions { add_spot, forecast, send_empty_forms, set_listed }
import ./helpers/rivers { alder, forecasted, usual_voyage }
import ./helpers/screens { leaving_field, pace_field, spare_field, verdict }

test "each saved trip shows its own limit, and brings back its ends and its margin"
    with scenarios, test_tabs {
  play(() => {
    tab = alder().ann.open_tab("/")
    tab.click("Save this trip")
    expect tab.is_disabled("Saved")
    tab.type("From", "Otter Bend, km 30.0")
    tab.click("More margin")
    tab.click("Save this trip")
    expect tab.texts(css(".saved-trips strong")) == ["1.60 m", "1.80 m"]

    tab.visit("/")
    tab.click(css(".saved-trips li:last-child .plain"))
    expect verdict(tab)[..2] == ["1.80 m", "Set by Otter Bend (km 30.0)"]
    tab.click("Forget Mill Ford to Swan Reach, 0.30 m margin")
    expect tab.texts(css(".saved-trips strong")) == ["1.80 m"]
  })
}

test "a saved voyage keeps its pace and spare days, and answers for leaving today"
    with scenarios, test_tabs {
  play(() => {
    river = forecasted()

    // This is how the page saved a trip before there were voyages.
    as_before = `{"route":{"from":"FROM","to":"TO","margin":0.30}}`
    sent = as_before.replace("FROM", river.bar).replace("TO", river.reach)
    expect river.ann.post("/_calls/trips/save", sent).status() == 200

    tab = river.ann.open_tab("/?pace=60&leaving=2027-03-05")
    tab.click("Save this trip")
    expect tab.is_disabled("Saved") and tab.count(css(".saved-trips [aria-pressed=true]")) == 0
    tab.type(spare_field, "0")
    tab.click("Save this trip")
    expect tab.texts(css(".saved-trips .outcome"))
      == ["1.70 m", "1.50 m Leaving today", "1.60 m Leaving today"]

    tab.type(pace_field, "0")
    expect not tab.is_visible("Save this trip") and not tab.is_visible("Saved")
    tab.click(css(".saved-trips li:nth-child(2) .plain"))
    expect [pace_field, leaving_field, spare_field].map(it => tab.value(it))
      == ["60", "2027-03-01", "1"]
    expect verdict(tab)[0] == "1.50 m"
    expect tab.texts(css(".saved-trips [aria-pressed=true] strong")) == ["1.50 m"]

    tab.click(css(".saved-trips li:first-child .plain"))
    expect tab.value(pace_field) == "" and verdict(tab)[0] == "1.70 m"
    tab.click("Forget Alder Bar to Cedar Reach, 0.30 m margin, 60 km a day, 1 spare day")
    expect tab.texts(css(".saved-trips strong")) == ["1.70 m", "1.60 m"]
  })
}

test "a saved voyage says when it relies on a rise, and needs its forecasts"
    with scenarios, test_tabs {
  play(() => {
    river = forecasted()
    forecast(river.officer, [(2, 1.30), (3, 1.35)])
    tab = river.ann.open_tab("{usual_voyage}&from={river.reach}&to={river.bar}")
    tab.click("Save this trip")
    expect tab.texts(css(".saved-trips .outcome")) == ["1.85 m Leaving today Relies on a rise"]
    forecast(river.officer, [(3, none)])
    expect test_tabs.becomes_true(5s, () => tab.texts(css(".saved-trips strong")) == ["Not known"])
  })
}

test "a saved trip whose margin takes all the water shows no figure" with scenarios, test_tabs {
  play(() => {
    tab = alder().ann.open_tab("/?margin=1.90")
    tab.click("Save this trip")
    expect tab.texts(css(".saved-trips strong")) == ["Impassable"]
  })
}

test "a saved trip has no limit once one of its ends is off the list" with scenarios, test_tabs {
  play(() => {
    river = alder()
    tab = river.ann.open_tab("/")
    tab.click("Save this trip")
    set_listed(river.officer, "Mill Ford", false)
    tab.reload()
    expect tab.texts(css(".saved-trips strong")) == ["Not known"]
  })
}

test "a trip is saved once, between real spots, and twelve are kept" with scenarios {
  play(() => {
    (bar, ann) = (add_spot(signed_in("officer"), "Heron Bar", 20), invited("ann"))
    astray = Route { from: bar, to: "nowhere", margin: 0 }
    expect ann.send(Server.trips.save(astray)) fails e and e.kind is :not_found
    for centimeters in [1, 1, 2, 3, 4, 5, 6, 7, 8, 9, 10, 11, 12] {
      margin = Margin.of(Meters.units(centimeters)) else panic("that's a margin")
      ann.send(Server.trips.save(Route { from: bar, to: bar, margin }))
    }

    expect ann.send(Server.trips.mine()).size == 12
    expect ann.send(Server.trips.save(Route { from: bar, to: bar, margin: 1 })) fails e
      and e.message == "You can keep 12 trips. Forget one to make room for this."
  })
}

test "nobody else can forget a saved trip" with scenarios {
  play(() => {
    (officer, ann) = (signed_in("officer"), invited("ann"))
    bar = add_spot(officer, "Heron Bar", 20)
    ann.send(Server.trips.save(Route { from: bar, to: bar, margin: 0.30 }))
    officer.send(Server.trips.forget(ann.send(Server.trips.mine())[0].id))
    expect ann.send(Server.trips.mine()).size == 1
  })
}

test "nobody else can tell which trips a skipper has saved, not even an officer" with scenarios {
  set_time_limit(5m)
  two_worlds.run(play, worlds => {
    (officer, ann, bo) = (signed_in("officer"), invited("ann"), invited("bo"))
    (bar, ford) = (add_spot(officer, "Heron Bar", 20), add_spot(officer, "Mill Ford", 10))
    _ = worlds.secretly_either(
      owner: ann,
      outsiders: [copy bo, copy officer, anonymous()],
      () => ann.post_call(Server.trips.save(Route { from: bar, to: ford, margin: 0.30 })),
      () => ann.post_call(Server.trips.save(Route { from: ford, to: ford, margin: 0.50 })),
    )
    send_empty_forms([copy bo, copy officer, anonymous()])
    use_mailed_links(officer, [bo, copy officer, anonymous()])
  })
}

test "nobody else can tell whether a skipper has saved a trip at all" with scenarios {
  set_time_limit(5m)
  two_worlds.run(play, worlds => {
    (officer, ann, bo) = (signed_in("officer"), invited("ann"), invited("bo"))
    bar = add_spot(officer, "Heron Bar", 20)
    route = Route { from: bar, to: bar, margin: 0.30 }
    _ = worlds.secretly(
      owner: ann,
      outsiders: [copy bo, copy officer, anonymous()],
      () => ann.post_call(Server.trips.save(route)),
    )
    send_empty_forms([copy bo, copy officer, anonymous()])
    use_mailed_links(officer, [bo, copy officer, anonymous()])
  })
}

// two_worlds can't make up a mailed code, so each outsider uses a real one.
fn use_mailed_links(officer: TestClient, outsiders: [TestClient]) {
  for i, outsider in outsiders {
    (name, since) = ("guest{i}", checkpoint())
    officer.send(Server.people.invite("Guest", "{name}@example.com", :skipper))
    outsider.send(Server.reset.set_password(mailed_code(name, since), "a-password"))
  }
}
