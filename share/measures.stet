// The quantities that people enter, and how they're written. Each is an exact decimal, so no depth
// is ever rounded. A form shows the message that follows each `where`.

// A place along the river, as its kilometer boards give it.
pub type Kilometer = Decimal(1)

pub type RiverKilometer = Kilometer where 0 <= it <= 9_999.9, "Enter a kilometer from 0 to 9999.9."

pub type Meters = Decimal(2)

// A gauge's zero is an arbitrary mark, so a level may be below it. The range is there to catch a
// level that's typed in centimeters.
pub type Level = Meters where -20 <= it <= 30, "Enter the level in meters, from -20 to 30."

pub type Depth = Meters where 0 <= it <= 30, "Enter the depth in meters, from 0 to 30."

// The water that a skipper wants to keep under the keel.
pub type Margin = Meters where 0 <= it <= 5, "Enter the margin in meters, from 0 to 5."

// Reads a margin that has a decimal point or a decimal comma.
pub fn read_margin(typed: Str) -> Margin? {
  Margin.of(try Meters.read(typed.trim().replace(",", ".")))
}

expect read_margin(each("0.3", " 0,30 ", ".3")) == some(0.30)
expect read_margin(each("", "30", "-0.2", "0.305", "1,000.5", "deep")) is none

// What a depth that was measured when the gauge read `gauge` becomes when it reads `level`. It's
// below zero if the bed would be out of the water.
pub fn adjusted(depth: Depth, gauge: Level, level: Level) -> Meters {
  // The bed stays where it is, so the depth moves by exactly as much as the surface does.
  claim result - depth == level - gauge

  depth + level - gauge
}

// A reading that's this far below the officer's level may leave a barge that much short of water.
pub const least_fall: Meters = 0.10

// Whether to point out a report's level, given the officer's for its day. One that's too high only
// costs draft, so that waits until it's further than a river is likely to move in a day.
pub fn is_doubtful(reading: Level, level: Level) -> Bool {
  // Unless it's pointed out, a report shows less than 0.10 m more water than it would by the
  // officer's level, whatever its depth and however the river moves.
  claim result or every depth: Depth {
    every later: Level {
      adjusted(depth, reading, later) - adjusted(depth, level, later) < 0.10
    }
  }

  claim result != (-0.10 < reading - level <= 0.30)

  level - reading >= least_fall or reading - level > 0.30
}

expect is_doubtful(each(1.10, 1.51), 1.20) and not is_doubtful(each(1.11, 1.50), 1.20)

pub fn meters(length: Meters) -> Text {
  if length < 0 { "−{length.abs()} m" } else { "{length} m" }
}

// A rise or a fall, with its sign.
pub fn signed_meters(change: Meters) -> Text {
  if change > 0 { "+{meters(change)}" } else { meters(change) }
}

expect meters(1.5) == "1.50 m" and meters(-0.05) == "−0.05 m"
expect [signed_meters(0.2), signed_meters(0), signed_meters(-1)] == ["+0.20 m", "0.00 m", "−1.00 m"]
