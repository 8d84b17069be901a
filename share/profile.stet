// The river as it's estimated to be on one day. src/survey.stet works it out.
import fields
import time
import ./measures { Level, Meters, RiverKilometer }

pub data SpotDepth {
  key id: Text,
  name: Text,
  km: RiverKilometer,
  note: Text = "",
  depth: Meters?,           // none without today's level, or without a report that counts
  measured_on: time.Date?,  // of the report that governs
  report_count: Size,       // of those that count
}

pub SpotDepth is fields.Fields

// `spots` has the listed ones, in the river's order.
pub data Profile { level: Level?, spots: List<SpotDepth> }

// The lowest level at which a depth was measured today, and how far that's below the officer's.
pub data Fall { level: Level, difference: Meters }
