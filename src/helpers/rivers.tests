// The rivers that scenes start from. On each it's 1 March, with a level of 1.20 m.
import server/scenarios { TestClient, move_clock }
import ./accounts { invited, signed_in }
import ./actions { add_report, add_spot, describe_river, enter_level, forecast }
import ./days { days_ago, march }

pub data BareRiver { officer: TestClient, ann: TestClient, bo: TestClient, bar: Text, ford: Text }

// Alder Bar is at km 10 and Birch Ford at km 70, and there are no reports.
pub fn bare_river() -> BareRiver {
  (officer, ann, bo) = (signed_in("officer"), invited("ann"), invited("bo"))
  enter_level(officer, march(1), 1.20)
  (bar, ford) = (add_spot(officer, "Alder Bar", 10), add_spot(officer, "Birch Ford", 70))
  BareRiver { officer, ann, bo, bar, ford }
}

pub data Forecasted { officer: TestClient, ann: TestClient, bo: TestClient, bar: Text, reach: Text }

// The bare river with a third spot, and Ann's report at each. It falls for three days, and then
// rises.
pub fn forecasted() -> Forecasted {
  BareRiver { officer, ann, bo, bar, ford } = bare_river()
  reach = add_spot(officer, "Cedar Reach", 150)
  _ = add_report(ann, bar, 2.00, gauge: 1.20)
  _ = add_report(ann, ford, 2.10, gauge: 1.20)
  _ = add_report(ann, reach, 2.20, gauge: 1.20)
  forecast(officer, [(2, 1.10), (3, 0.90), (4, 0.80), (5, 1.30), (6, 1.50), (7, 1.60)])
  Forecasted { officer, ann, bo, bar, reach }
}

// The address of a voyage along the whole river, leaving today.
pub const usual_voyage = "/?pace=60&spare=0"

pub data Alder { officer: TestClient, ann: TestClient, bo: TestClient, bar: Text, bos_report: Text }

// Four spots with a month of reports, whose depths today are worked out by hand at the right. At
// Heron Bar, Bo's governs, though it's the deepest as measured, and neither the newest nor the
// oldest.
pub fn alder() -> Alder {
  (officer, ann, bo) = (signed_in("officer"), invited("ann"), invited("bo"))
  describe_river(officer, "UTC")
  enter_level(officer, days_ago(1), 1.26)
  enter_level(officer, days_ago(0), 1.20)
  (bend, ford) = (add_spot(officer, "Otter Bend", 30), add_spot(officer, "Mill Ford", 10))
  (reach, bar) = (add_spot(officer, "Swan Reach", 40), add_spot(officer, "Heron Bar", 20))

  _ = add_report(ann, ford, 2.60, gauge: 1.40, on: days_ago(3))         // 2.40
  _ = add_report(ann, bar, 1.70, gauge: 0.60, on: days_ago(20))         // 2.30
  bos_report = add_report(bo, bar, 2.60, gauge: 1.90, on: days_ago(9))  // 1.90
  _ = add_report(ann, bar, 2.10, gauge: 1.20)                           // 2.10
  _ = add_report(bo, bend, 1.95, gauge: 1.00, on: days_ago(12))         // 2.15
  _ = add_report(ann, reach, 3.00, gauge: 1.50, on: days_ago(30))       // 2.70
  Alder { officer, ann, bo, bar, bos_report }
}

// It's 23:58 on this river, and ten in the morning in UTC.
pub fn alder_before_midnight() -> Alder {
  river = alder()
  describe_river(river.officer, "Pacific/Kiritimati")
  enter_level(river.officer, march(1), 1.20)
  move_clock(58m)
  river
}
