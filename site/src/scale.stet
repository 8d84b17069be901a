// A chart's axis, in meters.
import ../../share/measures { Meters }

pub data Scale { low: Meters, high: Meters, step: Meters } where low < high and step > 0

const round_steps: [Meters] = [0.10, 0.25, 0.50, 1, 2, 5, 10]
const most_steps = 6

// An axis that has room for both values, and begins and ends on a round number.
pub fn covering(low: Meters, high: Meters) -> Scale {
  step: Meters = round_steps.first_where(it => high - low <= it * most_steps) else 20
  first = step * low.units.floor_div(step.units)
  last = step * high.units.ceil_div(step.units)
  Scale { low: first, high: max(last, first + step), step }
}

// How far along the axis a value is, from 0 to 100. One that's beyond an end is drawn at that end.
pub fn Scale.percent(self, value: Meters) -> F64 {
  F64((value.clamp(@low, @high) - @low).units) * 100.0 / F64((@high - @low).units)
}

pub fn Scale.ticks(self) -> List<Meters> {
  List.filled_by((@high - @low).units / @step.units + 1, i => @low + @step * i)
}

expect covering(0, 3.20).ticks() == [0, 1, 2, 3, 4]
expect covering(-0.12, 0.15).ticks() == [-0.20, -0.10, 0, 0.10, 0.20]
expect covering(1.20, 1.20).ticks() == [1.20, 1.30]
expect covering(0, 3.20).percent(1) == 25.0 and covering(0, 3.20).percent(-1) == 0.0
