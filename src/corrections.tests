// Correcting a slip in a report.
import calls { Seen }
import tasks
import server/scenarios { TestClient, anonymous, kill, move_clock, power_loss, start }
import ../share/measures { Depth }
import ./account { joined, signed_in }
import ./discards { discard_as, restore_as }
import ./forecasts { march }
import ./levels { days_ago, enter_level }
import ./logbook { Entry }
import ./main { play }
import ./reports { NewReport, add_report }
import ./river { describe_river }
import ./spots { add_spot, spot_named }
import ./today

// `id` and `slip` are Ann's report.
data Slipped {
  officer: TestClient,
  ann: TestClient,
  bo: TestClient,
  bar: Text,
  ford: Text,
  id: Text,
  slip: NewReport,
}

// It's 1 March, with a level of 1.20 m. Ann has typed 1.08 m for 1.80 m at Alder Bar.
fn slipped() -> Slipped {
  (officer, ann, bo) = (signed_in("officer"), joined("ann"), joined("bo"))
  enter_level(officer, march(1), 1.20)
  (bar, ford) = (add_spot(officer, "Alder Bar", 10), add_spot(officer, "Birch Ford", 70))
  _ = (add_report(bo, bar, 2.40, gauge: 1.20), add_report(bo, ford, 2.10, gauge: 1.20))
  slip = NewReport {
    spot_id: bar,
    measured_on: march(1),
    depth: 1.08,
    gauge: 1.20,
    note: "Left bank",
  }

  id = ann.send(Server.reports.add(slip))
  Slipped { officer, ann, bo, bar, ford, id, slip }
}

// Returns the report's new id.
fn correct_as(user: TestClient, id: Str, report: NewReport) -> Text {
  user.send(Server.reports.correct(id, report))?.id else panic("that changes something")
}

fn Slipped.with_depth(self, depth: Depth) -> NewReport { NewReport { ..@slip, depth } }

// Each spot's depth today, and how many reports count there.
fn Slipped.depths(self) -> List<Text> {
  spots = @bo.send(Server.today.estimate()).profile.spots
  spots.map(spot => "{spot.depth else 0} from {spot.report_count}")
}

const as_typed: List<Text> = ["1.08 from 2", "2.10 from 1"]
const as_meant: List<Text> = ["1.80 from 2", "2.10 from 1"]
const without_anns: List<Text> = ["2.40 from 1", "2.10 from 1"]

// Ann's entries, as she sees them.
fn Slipped.entries(self) -> List<Entry> {
  @ann.send(Server.logbook.last_month()).entries.filter(entry => entry.is_own)
}

fn Slipped.record(self) -> List<Text> {
  @entries().map(entry => "{entry.depth} {entry.standing.name}")
}

const corrected_elsewhere =
  "That report has since been corrected on another screen, so nothing was saved."

test "a correction takes its report's place, and the old figures stay on record" with scenarios {
  play(() => {
    river = slipped()
    first = correct_as(river.ann, river.id, river.with_depth(1.80))
    expect river.depths() == as_meant

    describe_river(river.officer, "Pacific/Kiritimati")
    move_clock(2h)  // It's now 01:00 on 2 March there.
    second = correct_as(river.ann, first, river.with_depth(1.90))
    expect river.record() == ["1.90 governs", "1.80 replaced", "1.08 replaced"]
    expect river.entries().filter_map(it => it.corrected_on) == [march(2), march(2), march(1)]

    discard_as(river.ann, [second])
    expect river.record()[0] == "1.90 withdrawn"
  })
}

test "neither another skipper, an officer nor a visitor can correct a report" with scenarios {
  play(() => {
    river = slipped()
    for user in [copy river.bo, copy river.officer] {
      expect correct_as(user, river.id, river.with_depth(1.80)) fails e
        and e.message == "Only its author can correct a report."
    }

    expect correct_as(anonymous(), river.id, river.with_depth(1.80)) fails e
      and e.kind is :signed_out
    expect river.depths() == as_typed
  })
}

test "a correction is refused for a spot that's off the list, but can leave one" with scenarios {
  play(() => {
    river = slipped()
    seen = Seen.of(spot_named(river.officer, "Alder Bar"))
    river.officer.send(Server.spots.set_listed(seen, false))
    expect correct_as(river.ann, river.id, river.with_depth(1.80)) fails e
      and e.message == "An officer has taken Alder Bar off the list."
    _ = correct_as(river.ann, river.id, NewReport { ..river.slip, spot_id: river.ford })
    expect river.depths() == ["1.08 from 2"]
  })
}

test "a report can be corrected for as long as it's young enough to count" with scenarios {
  play(() => {
    river = slipped()
    ids = [29, 30].map(age => add_report(river.ann, river.ford, 2, gauge: 1, age: age))
    move_clock(24h)
    log = river.ann.send(Server.logbook.at_spot(river.ford))
    expect log.entries.map(entry => entry.may_correct) == [false, true, false]
    _ = correct_as(river.ann, ids[0], river.slip)
    expect correct_as(river.ann, ids[1], river.slip) fails e
      and e.message == "A report that's over 30 days old can't be corrected."
  })
}

test "each correction is one of the skipper's 100 for the day that it gives" with scenarios {
  play(() => {
    river = slipped()
    for _ in 0..98 { _ = add_report(river.ann, river.bar, 2, gauge: 1.20) }
    id = correct_as(river.ann, river.id, river.with_depth(1.80))
    full = "You've already sent 100 reports for that day, which is the most allowed."
    expect correct_as(river.ann, id, river.with_depth(1.90)) fails e and e.message == full
    expect river.ann.send(Server.reports.correct(id, river.with_depth(1.80))) is none
    expect river.depths()[0] == "1.80 from 100"

    // Moving a report to another day makes no room on the one that it leaves.
    moved = correct_as(river.ann, id, NewReport { ..river.slip, measured_on: days_ago(1) })
    expect add_report(river.ann, river.bar, 2, gauge: 1) fails e and e.message == full
    expect correct_as(river.ann, moved, river.slip) fails e and e.message == full
  })
}

test "saving a withdrawn report unchanged leaves it withdrawn" with scenarios {
  play(() => {
    river = slipped()
    discard_as(river.ann, [river.id])
    expect river.ann.send(Server.reports.correct(river.id, river.slip)) is none
    expect river.record() == ["1.08 withdrawn"] and river.depths() == without_anns
  })
}

test "a discarded report stays so through every correction, until an officer restores it"
    with scenarios {
  is_withdrawn = each(false, true)
  play(() => {
    river = slipped()
    if is_withdrawn { discard_as(river.ann, [river.id]) }
    discard_as(river.officer, [river.id], "False")
    moved = correct_as(river.ann, river.id, NewReport { ..river.slip, spot_id: river.ford })
    expect river.depths() == without_anns
    id = correct_as(river.ann, moved, river.with_depth(1.80))
    expect restore_as(river.ann, id) fails e and e.kind is :forbidden
    expect river.depths() == without_anns and river.entries()[0].discard?.reason == "False"

    restore_as(river.officer, id)
    expect river.depths() == as_meant
  })
}

test "an old screen can't correct, withdraw, discard or restore what's been replaced"
    with scenarios {
  play(() => {
    river = slipped()
    discard_as(river.ann, [river.id])
    id = correct_as(river.ann, river.id, river.with_depth(1.80))
    _ = correct_as(river.ann, id, river.slip)  // It has its first figures again.
    expect correct_as(river.ann, river.id, river.with_depth(1.70)) fails e
      and e.message == corrected_elsewhere
    for user in [copy river.ann, copy river.officer] {
      expect discard_as(user, [id]) fails e and e.message == corrected_elsewhere
      expect restore_as(user, river.id) fails e and e.message == corrected_elsewhere
    }

    expect river.depths() == as_typed
  })
}

test "a correction is saved once, even if it's sent again after a crash" with scenarios {
  play(() => {
    river = slipped()
    same_call = river.ann.with_header("idempotency-key", "k1")
    id = correct_as(same_call, river.id, river.with_depth(1.80))
    if each(true, false) { kill() } else { power_loss() }
    start([])
    expect correct_as(same_call, river.id, river.with_depth(1.80)) == id
    expect correct_as(river.ann, river.id, river.with_depth(1.80)) fails e
      and e.message == corrected_elsewhere
    expect river.record() == ["1.80 governs", "1.08 replaced"]
  })
}

test "one of several corrections at once is saved, and a reader sees before or after it"
    with scenarios {
  play(() => {
    river = slipped()
    meant = river.with_depth(1.80)
    (were_saved, seen) = tasks.all(
      () => tasks.map_index(4, _ => not (correct_as(river.ann, river.id, meant) fails _)),
      () => List.filled_by(8, _ => river.depths()),
    )

    expect were_saved.count(is_saved => is_saved) == 1
    expect seen.all(depths => depths == as_typed or depths == as_meant)
    expect river.depths() == as_meant
  })
}

test "a discard that races a correction either stands or is refused" with scenarios {
  play(() => {
    river = slipped()
    (_, is_refused) = tasks.all(
      () => correct_as(river.ann, river.id, river.with_depth(1.80)),
      () => discard_as(river.officer, [river.id]) fails _,
    )

    expect river.depths() == if is_refused { as_meant } else { without_anns }
  })
}
