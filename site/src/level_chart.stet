// The last month's levels as a line, which breaks at a day that has none.
import locale
import ../../share/measures { meters }
import ../../src/levels { GaugeDay }
import ./scale
import ./scale { Scale }

// `days` has today first. The table beside this gives the same figures to a screen reader.
pub view LevelChart(days: List<GaugeDay>) {
  live oldest_first = days.reversed()
  live known = days.filter_map(entry => entry.level)

  (some(lowest), some(highest)) = (@known.min(), @known.max()) else return
  axis = scale.covering(lowest, highest)

  <div
    class="chart"
    role="img"
    aria-label="The level has been from {meters(lowest)} to {meters(highest)}"
  >
    for tick in axis.ticks() key tick.units {
      <span class="tick" style.bottom="{axis.percent(tick)}%">{meters(tick)}</span>
    }
    <div class="plot">
      <svg viewBox="0 0 {days.size - 1} 100" preserveAspectRatio="none">
        for i in 1..days.size {
          (some(earlier), some(later)) =
            (@oldest_first[i - 1].level, @oldest_first[i].level) else continue
          (left, right) = (100.0 - axis.percent(earlier), 100.0 - axis.percent(later))
          <path class="fill" d="M{i - 1} {left} L{i} {right} V100 H{i - 1} Z"/>
          <line x1={i - 1} y1={left} x2={i} y2={right}/>
        }
      </svg>
      for age, entry in days {
        <Day
          entry={entry}
          age={age}
          across={100.0 - 100.0 * F64(age) / F64(days.size - 1)}
          axis={axis}
        />
      }
    </div>
  </div>
}

view Day(entry: GaugeDay, age: Int, across: F64, axis: Scale) {
  date = locale.date(entry.day, :month_and_day)

  if entry.level is some(level) {
    <span
      class="dot"
      style.left="{across}%"
      style.bottom="{axis.percent(level)}%"
      data-tip="{date}: {meters(level)}"
    ></span>
  }
  if age % 7 == 0 { <span class="date" style.left="{across}%">{date}</span> }
}
