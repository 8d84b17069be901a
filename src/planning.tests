// Planning a voyage on the Today screen. share/voyages.tests has the sums by themselves.
import calls { Edit }
import test_tabs { BrowserTab, becomes_true, css, wait }
import server/scenarios { TestClient, move_clock }
import ../share/measures { RiverKilometer }
import ./main { play }
import ./spots { Details }
import ./helpers/accounts { invited, signed_in }
import ./helpers/actions {
  add_report, add_spot, describe_river, discard_as, enter_level, forecast, set_listed, spot_named,
}
import ./helpers/days { days_ago, march }
import ./helpers/rivers { Alder, Forecasted, forecasted, usual_voyage }
import ./helpers/screens { column, leaving_field, margin_field, pace_field, spare_field, verdict }

// The server shares an estimate among pages for a second, and moving the clock takes no time.
fn pass_days(count: Int) {
  move_clock(24h * count)
  wait(2s)
}

// The figure, and what sets it or why there's none.
fn answer(tab: BrowserTab) -> List<Text> { tab.texts(css(".verdict .figure, .verdict .reason")) }

const choose_a_day = "Choose a day of leaving, from today to ten days ahead."
const bad_pace = "Enter a pace in whole kilometers a day, from 1 to 500."
const unlisted_end = "One end of this trip isn't on the list of spots. Choose another."

test "a pace makes a trip a voyage, whose draft goes by the forecast" with scenarios, test_tabs {
  play(() => {
    tab = forecasted().ann.open_tab("/")
    tab.type(pace_field, "60")
    expect tab.value(leaving_field) == "2027-03-01" and tab.value(spare_field) == "1"
    tab.type(spare_field, "0")
    expect verdict(tab) == [
      "1.60 m",
      "Set by Cedar Reach (km 150.0) on Mar 3, at a forecast 0.90 m",
      "1.90 m of water, less your margin of 0.30 m.",
      "This uses the forecast.",
      "Today's draft: 1.70 m",
    ]
    expect tab.is_visible("Keel at 1.70 m")
    expect tab.texts(css(".sounding")) == ["2.00 m", "2.10 m", "2.20 m"]

    tab.click("Turn the trip around")
    expect answer(tab) == ["1.40 m", "Set by Alder Bar (km 10.0) on Mar 3, at a forecast 0.90 m"]
    tab.type(pace_field, "")
    for _ in 0..2 {
      expect verdict(tab)
        == ["1.70 m", "Set by Alder Bar (km 10.0)", "2.00 m of water, less your margin of 0.30 m."]
      tab.click("Turn the trip around")
    }

    tab.type(pace_field, "0")
    expect verdict(tab) == [bad_pace] and not tab.screen().contains("1.70")
  })
}

test "each limiting spot is named with its day, and the address keeps the voyage"
    with scenarios, test_tabs {
  play(() => {
    river = forecasted()
    tab = river.ann.open_tab(usual_voyage)
    tab.type("To", "Birch Ford, km 70.0")
    todays = "Set by Alder Bar (km 10.0) on Mar 1, at today's 1.20 m"
    expect answer(tab)
      == ["1.70 m", todays, "and Birch Ford (km 70.0) on Mar 2, at a forecast 1.10 m"]
    tab.type(pace_field, "61")
    expect answer(tab) == ["1.70 m", todays] and tab.is_visible("No forecast is used.")

    tab.type("To", "Cedar Reach, km 150.0")
    tab.type(pace_field, "60")
    tab.type(spare_field, "1")
    expect answer(tab) == [
      "1.50 m",
      "Set by Birch Ford (km 70.0) on Mar 3, at a forecast 0.90 m",
      "and Cedar Reach (km 150.0) on Mar 4, at a forecast 0.80 m",
    ]

    tab.type(spare_field, "2")
    tab.type(leaving_field, "Mar 3")
    sent = river.bo.open_tab(tab.address())
    expect answer(sent) == ["1.30 m", "Set by Alder Bar (km 10.0) on Mar 4, at a forecast 0.80 m"]
    expect [pace_field, leaving_field, spare_field].map(it => sent.value(it))
      == ["60", "2027-03-03", "2"]
  })
}

test "a voyage says when it relies on a rise, lacks a forecast or is impassable"
    with scenarios, test_tabs {
  play(() => {
    tab = forecasted().ann.open_tab(usual_voyage)
    rise = "This relies on a rise of the river."
    tab.type(leaving_field, "Mar 5")
    expect verdict(tab)[..2] == ["1.80 m", rise]
    tab.type(leaving_field, "Mar 6")
    expect verdict(tab)
      == ["Not known", "There's no current forecast for Mar 8.", "Today's draft: 1.70 m"]

    tab.type(leaving_field, "Mar 4")
    tab.type(margin_field, "1.60")
    expect verdict(tab)[..3] == [
      "Impassable",
      "Set by Alder Bar (km 10.0) on Mar 4, at a forecast 0.80 m",
      "Your margin of 1.60 m takes all of its 1.60 m of water.",
    ]
    tab.type(leaving_field, "Mar 5")
    tab.type(margin_field, "2.00")
    expect verdict(tab)[..2] == ["0.10 m", rise] and tab.is_visible("Today's draft: Impassable")
  })
}

test "a table gives each spot in the order passed, with its day, level and depth"
    with scenarios, test_tabs {
  play(() => {
    tab = forecasted().ann.open_tab(usual_voyage)
    expect tab.texts(css(".voyage .row-link")) == ["Alder Bar", "Birch Ford", "Cedar Reach"]
    expect column(tab, 2, of: ".voyage") == ["Mar 1", "Mar 2", "Mar 3"]
    expect column(tab, 3, of: ".voyage") == ["1.20 m Today's", "1.10 m Forecast", "0.90 m Forecast"]
    expect column(tab, 4, of: ".voyage") == ["2.00 m", "2.00 m", "1.90 m"]
    expect tab.texts(css(".voyage tr:has(.badge) .row-link")) == ["Cedar Reach"]

    tab.click("Turn the trip around")
    tab.type(spare_field, "1")
    expect tab.texts(css(".voyage .row-link")) == ["Cedar Reach", "Birch Ford", "Alder Bar"]
    expect column(tab, 2, of: ".voyage")[1] == "Mar 3 Lowest of Mar 2 to Mar 3"
    expect column(tab, 4, of: ".voyage") == ["2.10 m", "1.80 m", "1.60 m"]

    tab.type(leaving_field, "Mar 5")
    expect column(tab, 2, of: ".voyage")[2] == "Mar 7 to Mar 8"
      and column(tab, 3, of: ".voyage")[2] == "Not known"
    expect column(tab, 4, of: ".voyage") == ["2.30 m", "2.40 m", "Not known"]
    tab.type(pace_field, "")
    expect tab.count(css(".voyage, .departures")) == 0
  })
}

fn departures(tab: BrowserTab) -> List<Text> { tab.texts(css(".departures strong")) }

fn not_known(count: Size) -> List<Text> { List.filled(count, Text("Not known")) }

// For leaving on 1 to 5 March.
const usual_drafts: List<Text> = ["1.60 m", "1.50 m", "1.40 m", "1.30 m", "1.80 m"]

test "all eleven days of leaving are answered together, and pressing one chooses it"
    with scenarios, test_tabs {
  play(() => {
    tab = forecasted().ann.open_tab(usual_voyage)
    expect departures(tab) == usual_drafts + not_known(6)
    expect tab.texts(css(".departures button:has(.warning) small"))
      == ["Fri, Mar 5", "Relies on a rise"]
    expect tab.texts(css(".departures [aria-pressed=true] small")) == ["Today, Mar 1"]

    tab.click(css(".departures button:nth-of-type(4)"))
    expect verdict(tab)[0] == "1.30 m" and tab.value(leaving_field) == "2027-03-04"
    expect tab.texts(css(".departures [aria-pressed=true] small")) == ["Thu, Mar 4"]
    tab.resize(360, 740)
    expect not tab.overflows_horizontally(css("html"))
  })
}

test "the reports that count today govern a voyage, and a fall is still warned of"
    with scenarios, test_tabs {
  play(() => {
    river = forecasted()
    aging = add_report(river.bo, river.reach, 1.80, gauge: 1.20, on: days_ago(30))
    tab = river.ann.open_tab(usual_voyage)
    expect verdict(tab)[0] == "1.20 m"
    discard_as(river.officer, [aging])
    expect becomes_true(5s, () => verdict(tab)[0] == "1.60 m")
    _ = add_report(river.bo, river.bar, 2.50, gauge: 1.05)
    expect becomes_true(5s, () => tab.screen().contains("1.05 m, which is 0.15 m below"))
    expect verdict(tab)[0] == "1.60 m"
  })
}

test "an open screen follows a forecast that's taken back" with scenarios, test_tabs {
  play(() => {
    river = forecasted()
    tab = river.ann.open_tab(usual_voyage)
    forecast(river.officer, [(3, none)])
    expect becomes_true(5s, () => verdict(tab)[0] == "Not known")
    expect answer(tab)[1..] == ["There's no current forecast for Mar 3."]
    tab.type("To", "Birch Ford, km 70.0")
    expect verdict(tab)[0] == "1.70 m"
  })
}

test "next day a voyage waits for the level, and yesterday's address asks for a day"
    with scenarios, test_tabs {
  play(() => {
    river = forecasted()
    tab = river.ann.open_tab("/?spare=0")
    tab.type(pace_field, "60")
    kept = tab.address()
    tab.close()
    pass_days(1)
    cabin = river.ann.open_tab(usual_voyage)
    expect answer(cabin) == ["Not known", "Today's level is missing."]
    expect departures(cabin) == not_known(11)
    enter_level(river.officer, march(2), 1.00)
    expect becomes_true(5s, () => verdict(cabin)[0] == "1.50 m")
    expect answer(cabin)[1..] == [
      "Set by Alder Bar (km 10.0) on Mar 2, at today's 1.00 m",
      "and Birch Ford (km 70.0) on Mar 3, at a forecast 0.90 m",
      "and Cedar Reach (km 150.0) on Mar 4, at a forecast 0.80 m",
    ]

    cabin.visit(kept)
    expect verdict(cabin) == [choose_a_day]
    cabin.type(leaving_field, "Today, Mar 2")
    expect verdict(cabin)[0] == "1.50 m"
  })
}

test "a lapsed forecast isn't used until it's confirmed" with scenarios, test_tabs {
  play(() => {
    Forecasted { officer, ann, .. } = forecasted()
    pass_days(2)
    enter_level(officer, march(3), 0.90)
    expect answer(ann.open_tab(usual_voyage)) == [
      "1.40 m",
      "Set by Alder Bar (km 10.0) on Mar 3, at today's 0.90 m",
      "and Birch Ford (km 70.0) on Mar 4, at a forecast 0.80 m",
    ]

    pass_days(1)
    enter_level(officer, march(4), 0.80)
    tab = ann.open_tab(usual_voyage)
    lacking = "There's no current forecast for Mar 5 and Mar 6."
    expect answer(tab) == ["Not known", lacking]
    forecast(officer, [(5, 1.30), (6, 1.50)])
    expect becomes_true(5s, () => verdict(tab)[0] == "1.30 m")
    expect answer(tab)[1..] == ["Set by Alder Bar (km 10.0) on Mar 4, at today's 0.80 m"]

    describe_river(officer, "Europe/Berlin")
    _ = add_spot(officer, "Dogwood Sill", 20)
    unreported = "No report from the last 30 days counts at Dogwood Sill (km 20.0)"
    expect becomes_true(5s, () => {
      answer(tab) == ["Not known", "Today's level is missing.", unreported, lacking]
    })
  })
}

test "an invalid voyage gets no draft and says what to correct, but only if it has a pace"
    with scenarios, test_tabs {
  set_time_limit(2m)
  play(() => {
    tab = forecasted().ann.open_tab(usual_voyage)
    for typed in ["501", "-60", "60.5", "fast", "99999999999999999999"] {
      tab.type(pace_field, typed)
      expect verdict(tab) == [bad_pace]
    }

    tab.type(pace_field, "500")
    expect verdict(tab)[0] == "1.70 m"
    tab.type(pace_field, "1")
    expect answer(tab) == ["Not known", "There's no current forecast for Apr 30 and Jul 19."]

    for day in ["2027-02-28", "2027-03-12", "9999-12-31", "soon"] {
      tab.visit("{usual_voyage}&leaving={day}")
      expect verdict(tab) == [choose_a_day] and tab.count(css(".barge")) == 0
    }

    tab.visit("/?pace=0&leaving=soon&spare=4&margin=deep")
    expect verdict(tab) == [
      "Enter a margin in meters, from 0 to 5.",
      bad_pace,
      choose_a_day,
      "Choose from 0 to 3 spare days.",
    ]
    tab.visit("/?leaving=soon&spare=4")
    expect answer(tab) == ["1.70 m", "Set by Alder Bar (km 10.0)"]
  })
}

test "with no signal, voyages can be planned until the river's midnight" with scenarios, test_tabs {
  set_time_limit(2m)
  play(() => {
    river = forecasted()
    move_clock(14h + 58m)
    tab = river.ann.open_tab("/")
    tab.set_network(:offline)
    tab.type(pace_field, "60")
    tab.type(leaving_field, "Mar 2")
    wait(1m)
    expect verdict(tab)[0] == "1.40 m"
    wait(70s)
    expect verdict(tab).is_empty() and not tab.screen().contains("1.40")

    // The voyage still leaves on 2 March, which is now today.
    enter_level(river.officer, march(2), 0.60)
    tab.set_network(:ok)
    expect becomes_true(1m, () => verdict(tab).first() == "1.10 m")
  })
}

// ## The answer, the days of leaving and a saved voyage's card together

fn cards(tab: BrowserTab) -> List<Text> { tab.texts(css(".saved-trips .plain")) }

const usual_terms = "0.30 m margin, 60 km a day, 0 spare days"

test "a voyage whose day has passed has no draft, but has its days of leaving and can be saved"
    with scenarios, test_tabs {
  play(() => {
    tab = forecasted().ann.open_tab("{usual_voyage}&leaving=2027-02-28")
    expect verdict(tab) == [choose_a_day] and tab.count(css(".barge, .voyage")) == 0
    expect departures(tab) == usual_drafts + not_known(6)
    expect tab.count(css(".departures [aria-pressed=true]")) == 0

    tab.click("Save this trip")
    expect cards(tab) == ["Alder Bar to Cedar Reach {usual_terms} 1.60 m Leaving today"]
    tab.click(css(".departures button:nth-of-type(2)"))
    expect verdict(tab)[0] == "1.50 m" and tab.count(css(".saved-trips [aria-pressed=true]")) == 0

    tab.visit("/?pace=60&spare=4")
    expect verdict(tab) == ["Choose from 0 to 3 spare days."] and departures(tab).is_empty()
    expect not tab.is_visible("Save this trip") and not tab.is_visible("Saved")
  })
}

test "every answer on an open screen follows a spot that's renamed and moved"
    with scenarios, test_tabs {
  play(() => {
    Forecasted { officer, ann, reach, .. } = forecasted()
    tab = ann.open_tab(usual_voyage)
    tab.click("Save this trip")
    was = spot_named(officer, "Cedar Reach").details
    moving = Edit.of(was, Details { name: "Cedar Sands", km: 190 })
    _ = officer.send(Server.spots.update(reach, moving))

    expect becomes_true(5s, () => verdict(tab)[0] == "1.50 m")
    expect answer(tab)[1..] == ["Set by Cedar Sands (km 190.0) on Mar 4, at a forecast 0.80 m"]
    expect tab.is_visible("Today's draft: 1.70 m")
    expect cards(tab) == ["Alder Bar to Cedar Sands {usual_terms} 1.50 m Leaving today"]
    drafts: List<Text> = ["1.50 m", "1.50 m", "1.40 m", "1.30 m"]
    expect departures(tab) == drafts + not_known(7)
  })
}

test "if today is impassable, every answer that has a draft says that it relies on a rise"
    with scenarios, test_tabs {
  play(() => {
    river = forecasted()
    forecast(river.officer, [(2, 1.50), (3, 1.60)])
    tab = river.ann.open_tab(usual_voyage)
    tab.click("Turn the trip around")
    tab.type(margin_field, "2.00")
    tab.click("Save this trip")

    expect verdict(tab)[..2] == ["0.20 m", "This relies on a rise of the river."]
    expect tab.is_visible("Today's draft: Impassable")
    expect tab.texts(css(".saved-trips .outcome")) == ["0.20 m Leaving today Relies on a rise"]
    expect tab.texts(css(".departures button"))[..5] == [
      "Today, Mar 1 0.20 m Relies on a rise",
      "Tue, Mar 2 Impassable",
      "Wed, Mar 3 Impassable",
      "Thu, Mar 4 Impassable",
      "Fri, Mar 5 0.30 m Relies on a rise",
    ]
  })
}

// ## A voyage's ends

fn ends(tab: BrowserTab) -> List<Text> { tab.texts(css(".trip-form > label option:checked")) }

test "a voyage keeps the ends that were offered when spots are listed beyond them"
    with scenarios, test_tabs {
  set_time_limit(2m)
  play(() => {
    (officer, ann) = (signed_in("officer"), invited("ann"))
    enter_level(officer, march(1), 1.20)
    _ = add_report(ann, add_spot(officer, "Alder Bar", 70), 2.00, gauge: 1.20)
    _ = add_report(ann, add_spot(officer, "Birch Ford", 130), 2.10, gauge: 1.20)
    forecast(officer, [(2, 0.80), (3, 1.20), (4, 1.20)])
    (anns, bos) = (ann.open_tab("/"), invited("bo").open_tab("/"))
    anns.type(pace_field, "60")
    anns.type(spare_field, "0")
    anns.type(leaving_field, "Mar 2")
    planned: List<Text> = ["1.30 m", "Set by Alder Bar (km 70.0) on Mar 2, at a forecast 0.80 m"]
    expect answer(anns) == planned
    kept = anns.address()

    _ = (add_spot(officer, "Ash Sill", 10), add_spot(officer, "Willow Cut", 190))
    expect becomes_true(
      5s,
      () => anns.screen().contains("Willow Cut") and answer(bos)[0] == "Not known",
    )
    expect ends(bos) == ["Ash Sill, km 10.0", "Willow Cut, km 190.0"] and bos.address() == "/"
    offered: List<Text> = ["Alder Bar, km 70.0", "Birch Ford, km 130.0"]
    expect ends(anns) == offered and answer(anns) == planned
    anns.reload()
    expect ends(anns) == offered and answer(anns) == planned
    later = ann.open_tab(kept)
    expect ends(later) == offered and answer(later) == planned
  })
}

test "an address with a pace and no ends keeps the river's, even while one is off the list"
    with scenarios, test_tabs {
  set_time_limit(2m)
  play(() => {
    Forecasted { officer, ann, .. } = forecasted()
    tab = ann.open_tab(usual_voyage)
    planned: List<Text> = ["1.60 m", "Set by Cedar Reach (km 150.0) on Mar 3, at a forecast 0.90 m"]
    expect answer(tab) == planned

    set_listed(officer, "Alder Bar", false)
    expect becomes_true(5s, () => answer(tab) != planned)
    expect verdict(tab) == [unlisted_end]
    later = ann.open_tab(tab.address())
    expect verdict(later) == [unlisted_end]

    set_listed(officer, "Alder Bar", true)
    expect becomes_true(5s, () => answer(tab) == planned and answer(later) == planned)
  })
}

// The first and the last begin off the list.
table Place | title: Str    | km: RiverKilometer {
  sill      | "Ash Sill"    | 5
  bar       | "Alder Bar"   | 10
  ford      | "Birch Ford"  | 70
  reach     | "Cedar Reach" | 150
  cut       | "Willow Cut"  | 190
}

table Typed | text: Str {
  blank     | ""
  valid     | "60"
  invalid   | "fast"
}

// The last is the officer's, who puts a spot on the list or takes it off.
type Move =
  | pace(Typed)
  | from(Place)
  | to(Place)
  | turn
  | open(Typed, Place?, Place?)
  | reload
  | leave_and_return
  | relist(Place)

type Moves = List<Move> where it.size <= 8

// What the skipper means. An end that's none is the river's, wherever that is.
data Meant { pace: Typed = :blank, from: Place? = none, to: Place? = none, listed: List<Place> }

fn Meant.ends(self) -> (Place, Place) {
  (@from else @listed[0], @to else @listed[@listed.size - 1])
}

// `ids` is in the order of Place's cases.
fn make_move(officer: TestClient, tab: BrowserTab, ids: [Text], edit meant: Meant, move: Move) {
  (from, to) = meant.ends()
  match move {
    :pace(typed) => {
      tab.type(pace_field, typed.text)
      meant.pace = typed
    }
    :from(place) => if meant.listed.has(place) and place != from {
      tab.type("From", "{place.title}, km {place.km}")
      (meant.from, meant.to) = (some(place), some(to))
    }
    :to(place) => if meant.listed.has(place) and place != to {
      tab.type("To", "{place.title}, km {place.km}")
      (meant.from, meant.to) = (some(from), some(place))
    }
    :turn => {
      tab.click("Turn the trip around")
      (meant.from, meant.to) = (some(to), some(from))
    }
    :open(pace, start, end) => {
      var address: Text = "/?pace={pace.text}"
      if start is some(place) { address.add("&from={ids[Int(place)]}") }
      if end is some(place) { address.add("&to={ids[Int(place)]}") }
      tab.visit(address)
      meant = Meant { pace, from: start, to: end, listed: meant.listed }
    }
    :reload => tab.reload()
    :leave_and_return => {
      tab.click(css("nav a", text: "Gauge"))
      tab.back()
    }
    :relist(place) => if meant.listed != [place] {
      set_listed(officer, place.title, not meant.listed.has(place))
      meant.listed = Place.all.filter(it => meant.listed.has(it) != (it == place))
      expect becomes_true(5s, () => tab.count(css(".profile li")) == meant.listed.size)
      wait(1s)  // The page drops a click on a control that has just moved.
    }
  }

  if meant.pace is not :blank {
    (meant.from, meant.to) = (some(meant.ends().0), some(meant.ends().1))
  }
}

fn play_moves(moves: [Move]) {
  play(() => {
    (officer, ann) = (signed_in("officer"), invited("ann"))
    enter_level(officer, march(1), 1.20)
    ids = Place.all.map(place => add_spot(officer, place.title, place.km))
    for place in [Place.sill, Place.cut] { set_listed(officer, place.title, false) }
    tab = ann.open_tab("/")
    var meant = Meant { listed: [:bar, :ford, :reach] }
    for move in moves {
      make_move(officer, tab, ids, edit meant, move)
      (from, to) = meant.ends()
      expect tab.value("From") == ids[Int(from)] and tab.value("To") == ids[Int(to)]
      expect tab.address().contains("from=") == (meant.from is not none)
      expect tab.address().contains("to=") == (meant.to is not none)
    }
  })
}

const new_ends: List<Move> = [:relist(:sill), :relist(:reach), :reload]

test "whatever happens to the spots, a voyage's ends change only when its skipper changes them" (
  moves: Moves,
) with scenarios, test_tabs {
  set_time_limit(5m)
  play_moves(moves + new_ends)
}

// Only a few generated runs fit in a plain `stet test`.
test "however a voyage begins, it keeps its ends, and a trip with none follows the river's"
    with scenarios, test_tabs {
  set_time_limit(3m)
  beginning: List<Move> = each(
    [:pace(:invalid)],
    [:pace(:valid), :pace(:blank)],
    [:pace(:valid), :leave_and_return],
    [:open(:valid, :ford, none)],
    [:open(:valid, none, :ford)],
    [:pace(:valid), :open(:blank, none, none)],
  )
  play_moves(beginning + new_ends)
}

test "a voyage that's opened before the river has any spots keeps the first ends that it's given"
    with scenarios, test_tabs {
  play(() => {
    officer = signed_in("officer")
    tab = invited("ann").open_tab(usual_voyage)
    for (name, km) in [("Birch Ford", RiverKilometer(70)), ("Alder Bar", RiverKilometer(10))] {
      _ = add_spot(officer, name, km)
      expect becomes_true(5s, () => tab.screen().contains(name))
      expect ends(tab) == ["Birch Ford, km 70.0", "Birch Ford, km 70.0"]
    }
  })
}
