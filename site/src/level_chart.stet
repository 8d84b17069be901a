// The last month's levels as a line, which breaks at a day that has none. Any forecasts follow in a
// band of their own, with hollow dots and a dashed line.
import locale
import time
import ../../share/days_ahead { day_after, most_days_ahead }
import ../../share/measures { Level, meters }
import ../../src/forecasts { ForecastDay }
import ../../src/levels { GaugeDay }
import ./scale
import ./scale { Scale }

// `days` has today first. The tables beside this give the same figures to a screen reader.
pub view LevelChart(days: List<GaugeDay>, forecasts: List<ForecastDay>) {
  live oldest_first = days.reversed()
  live readings = days.filter_map(entry => entry.level)
  live known = @readings + forecasts.map(entry => entry.level)

  (some(lowest), some(highest)) = (@known.min(), @known.max()) else return
  axis = scale.covering(lowest, highest)
  (first, today) = (@oldest_first[0].day, days[0].day)
  last = if forecasts.is_empty() { today } else { day_after(today, most_days_ahead) }
  span = Span { first, last }

  <div class="chart" role="img" aria-label={summary(@readings, forecasts)}>
    for tick in axis.ticks() key tick.units {
      <span class="tick" style.bottom="{axis.percent(tick)}%">{meters(tick)}</span>
    }
    <div class="plot">
      if last > today {
        <span class="ahead" style.left="{span.percent(today)}%">
          <span>
            "Forecast"
            if forecasts.any(entry => entry.is_lapsed) {
              <small class="aside warning">"□ Lapsed"</small>
            }
          </span>
        </span>
      }
      <svg viewBox="0 0 {span.x(last)} 100" preserveAspectRatio="none">
        for i in 1..days.size {
          (some(earlier), some(later)) =
            (@oldest_first[i - 1].level, @oldest_first[i].level) else continue
          (left, right) = (100.0 - axis.percent(earlier), 100.0 - axis.percent(later))
          <path class="fill" d="M{i - 1} {left} L{i} {right} V100 H{i - 1} Z"/>
          <line x1={i - 1} y1={left} x2={i} y2={right}/>
        }
        for i in 1..forecasts.size {
          <ForecastLine earlier={forecasts[i - 1]} later={forecasts[i]} span={span} axis={axis}/>
        }
      </svg>
      for entry in days { <Reading entry={entry} span={span} axis={axis}/> }
      for entry in forecasts { <ForecastDot entry={entry} span={span} axis={axis}/> }
      for day in first.through(last) if time.days_between(day, today) % 7 == 0 {
        <span class="date" style.left="{span.percent(day)}%">
          {locale.date(day, :month_and_day)}
        </span>
      }
    </div>
  </div>
}

// The days from the chart's left edge to its right.
data Span { first: time.Date, last: time.Date }

fn Span.x(self, day: time.Date) -> Int { time.days_between(@first, day) }

fn Span.percent(self, day: time.Date) -> F64 { 100.0 * F64(@x(day)) / F64(@x(@last)) }

fn summary(readings: [Level], forecasts: [ForecastDay]) -> Text {
  current = forecasts.filter(entry => not entry.is_lapsed).map(entry => entry.level)
  past = range(readings).map(it => "The level has been {it}") else "There are no readings"
  range(current).map(it => "{past}. The forecast is {it}") else past
}

fn range(levels: [Level]) -> Text? {
  "from {meters(try levels.min())} to {meters(try levels.max())}"
}

view Reading(entry: GaugeDay, span: Span, axis: Scale) {
  level = entry.level else return

  <span
    class="dot"
    style.left="{span.percent(entry.day)}%"
    style.bottom="{axis.percent(level)}%"
    data-tip="{locale.date(entry.day, :month_and_day)}: {meters(level)}"
  ></span>
}

// The line breaks at a day that has no current forecast.
view ForecastLine(earlier: ForecastDay, later: ForecastDay, span: Span, axis: Scale) {
  if earlier.is_lapsed or later.is_lapsed or time.days_between(earlier.day, later.day) > 1 {
    return
  }

  <line
    class="forecast"
    x1={span.x(earlier.day)}
    y1={100.0 - axis.percent(earlier.level)}
    x2={span.x(later.day)}
    y2={100.0 - axis.percent(later.level)}
  />
}

view ForecastDot(entry: ForecastDay, span: Span, axis: Scale) {
  date = locale.date(entry.day, :month_and_day)
  kind = if entry.is_lapsed { "lapsed forecast" } else { "forecast" }
  entered = "{entry.entered_by} on {locale.date(entry.entered_on, :month_and_day)}"

  <span
    class="dot forecast"
    class.lapsed={entry.is_lapsed}
    style.left="{span.percent(entry.day)}%"
    style.bottom="{axis.percent(entry.level)}%"
    data-tip="{date}: {kind} {meters(entry.level)}, by {entered}"
  ></span>
}
