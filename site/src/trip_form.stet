// Where a skipper chooses a trip and a margin.
import icons { Icon }
import ../../share/measures { Margin, Meters, read_margin }
import ../../share/profile { SpotDepth }

const margin_step: Meters = 0.05

// `on.choose` gets the ids of the trip's two ends. `children` is drawn beside the margin.
pub view TripForm(
  spots: List<SpotDepth>,
  start: Text?,
  end: Text?,
  edit margin: Text,
  on.choose: (Text?, Text?),
  children: view(),
) {
  <div class="trip-form" role="group" aria-label="Your trip">
    // An end that's no longer listed is passed on as "", so that it doesn't become the river's end.
    (from, to) = (some(start else ""), some(end else ""))
    <SpotSelect label="From" spots={spots} chosen={start} on.choose={on.choose((value, to))}/>
    <button class="icon" aria-label="Turn the trip around" on.click={on.choose((to, from))}>
      <Icon name={icons.arrow_right_left}/>
    </button>
    <SpotSelect label="To" spots={spots} chosen={end} on.choose={on.choose((from, value))}/>
    <div class="margin"><MarginField margin={edit @margin}/> children()</div>
  </div>
}

view SpotSelect(label: Str, spots: List<SpotDepth>, chosen: Text?, on.choose: Text) {
  <label>
    {label}
    <select value={chosen else ""} on.change={on.choose(value)}>
      if chosen is none { <option value="">"Choose a spot"</option> }
      for spot in spots {
        <option value={spot.id}>"{spot.name}, km {spot.km}"</option>
      }
    </select>
  </label>
}

view MarginField(edit margin: Text) {
  fn nudge(step: Meters) {
    if Margin.of((read_margin(@margin) else 0) + step) is some(next) { @margin = "{next}" }
  }

  <label>
    "Safety margin under the keel (m)"
    <input inputmode="decimal" autocomplete="off" value={edit @margin}/>
  </label>
  <button class="icon" aria-label="Less margin" on.click={nudge(-margin_step)}>
    <Icon name={icons.minus}/>
  </button>
  <button class="icon" aria-label="More margin" on.click={nudge(margin_step)}>
    <Icon name={icons.plus}/>
  </button>
}
