// Where a skipper chooses a trip and a margin.
import icons { Icon }
import ../../share/measures { Margin, Meters, read_margin }
import ../../share/profile { SpotDepth }

const margin_step: Meters = 0.05

// `from` and `to` are the ids of the trip's ends, and `on.choose` gets both. An end that's no
// longer listed keeps its id, so that it doesn't become the river's end. `children` is drawn beside
// the margin, and `below` under it.
pub view TripForm(
  spots: List<SpotDepth>,
  from: Text,
  to: Text,
  edit margin: Text,
  on.choose: (Text, Text),
  children: view(),
  below: view(),
) {
  <div class="trip-form" role="group" aria-label="Your trip">
    <SpotSelect label="From" spots={spots} chosen={from} on.choose={on.choose((value, to))}/>
    <button class="icon" aria-label="Turn the trip around" on.click={on.choose((to, from))}>
      <Icon name={icons.arrow_right_left}/>
    </button>
    <SpotSelect label="To" spots={spots} chosen={to} on.choose={on.choose((from, value))}/>
    <div class="margin"><MarginField margin={edit @margin}/> children()</div>
    below()
  </div>
}

view SpotSelect(label: Str, spots: List<SpotDepth>, chosen: Text, on.choose: Text) {
  <label>
    {label}
    <select value={chosen} on.change={on.choose(value)}>
      if not spots.any(spot => spot.id == chosen) {
        <option value={chosen}>"Choose a spot"</option>
      }
      for spot in spots {
        <option value={spot.id}>"{spot.name}, km {spot.km}"</option>
      }
    </select>
  </label>
}

view MarginField(edit margin: Text) {
  fn nudge(step: Meters) {
    typed = read_margin(if @margin.is_blank() { "0" } else { @margin }) else return
    if Margin.of(typed + step) is some(next) { @margin = "{next}" }
  }

  <label>
    "Safety margin under the keel (m)"
    <input inputmode="decimal" autocomplete="off" value={edit @margin}/>
  </label>
  <button class="icon" aria-label="Less margin" on.click={nudge(-margin_step)}>
    <Icon name={icons.minus}/>
  </button>
  <button class="icon" aria-label="More margin" on.click={nudge(margin_step)}>
    <Icon name={icons.plus}/>
  </button>
}
