// Today's estimated profile: the river seen from the side, with a barge at the trip's limit.
//
// Each spot draws its own stretch, in a square of 100 units whose top is the surface. On a phone
// the style sheet turns the squares, so that the river runs down the screen.
import ../../share/limits { Limit, Trip }
import ../../share/measures { Meters, meters }
import ../../share/profile { SpotDepth }
import ./scale
import ./scale { Scale }

// Nobody has measured the bed between two spots, so it's sketched this far below the deeper one.
const pool: Meters = 0.35

// The width of a spot when there are too many to fit, as in the style sheet.
const stretch_pixels = 88

pub view ProfileChart(spots: List<SpotDepth>, trip: Trip?, limit: Limit?) {
  live deepest: Meters = spots.filter_map(spot => spot.depth).max() else 2
  live axis = scale.covering(0, max(@deepest, 0) + pool * 2)
  live focus = spots.find_where(spot => limit?.is_set_by(spot.id) == true)
    else spots.find_where(spot => trip?.passes(spot.km) == true)
    else 0

  // A long river scrolls sideways, which mustn't hide the spot that matters.
  task show_focus {
    restart on @focus

    await next_draw()
    Window.scroll("stretches", max(0, @focus - 3) * stretch_pixels, 0)
  }

  <figure class="profile">
    <div class="drawing">
      <div class="axis" aria-hidden="true">
        for tick in @axis.ticks() key tick.units {
          <span style.--at="{@axis.percent(tick)}%">{meters(tick)}</span>
        }
      </div>
      <ol id="stretches" aria-label="Depths along the river">
        for i, spot in spots {
          neighbors = (depth_at(spots, i - 1), depth_at(spots, i + 1))
          <Stretch spot={spot} neighbors={neighbors} axis={@axis} trip={trip} limit={limit}/>
        }
      </ol>
    </div>
    <figcaption>
      if limit is some(:up_to(draft, _)) {
        <span class="key keel">"Keel at {meters(draft)}"</span>
        <span class="key margin-band">"Your margin"</span>
      }
      <span>"Between the spots, the bed is only sketched."</span>
    </figcaption>
  </figure>
}

fn depth_at(spots: [SpotDepth], position: Int) -> Meters? { spots.get(position)?.depth }

view Stretch(
  spot: SpotDepth,
  neighbors: (Meters?, Meters?),
  axis: Scale,
  trip: Trip?,
  limit: Limit?,
) {
  live is_passed = trip?.passes(spot.km) == true
  live sets_limit = limit?.is_set_by(spot.id) == true

  <li
    class.off-trip={not @is_passed}
    class.sets-limit={@sets_limit}
    class.unknown={spot.depth is none}
  >
    <a href="/spots/{spot.id}">
      <span class="place"><strong>{spot.name}</strong> <small>"km {spot.km}"</small></span>
      <span class="water">
        <svg class="stretch" viewBox="0 0 100 100" preserveAspectRatio="none" aria-hidden="true">
          <g>
            if @is_passed and limit is some(:up_to(draft, at)) {
              <Keel keel={axis.percent(draft)} bed={axis.percent(at.depth)}/>
            }
            if spot.depth is some(depth) {
              <Shoal depth={depth} neighbors={neighbors} axis={axis}/>
            }
          </g>
        </svg>
        if limit is some(:up_to(draft, at)) and at.spots.first()?.id == spot.id {
          <Barge keel={axis.percent(draft)}/>
        }
        <span
          class="sounding"
          style.--at="{spot.depth.map(depth => axis.percent(depth)) else 40.0}%"
        >
          {spot.depth.map(depth => meters(depth)) else "No report"}
        </span>
      </span>
    </a>
  </li>
}

view Shoal(depth: Meters, neighbors: (Meters?, Meters?), axis: Scale) {
  crest = axis.percent(depth)
  left = axis.percent(max(depth, neighbors.0 else depth) + pool)
  right = axis.percent(max(depth, neighbors.1 else depth) + pool)

  <path
    class="bed"
    d="M-9 {left} H0 C22 {left} 14 {crest} 40 {crest} H60 C86 {crest} 78 {right} 100 {right} H109 V105 H-9 Z"
  />
}

view Keel(keel: F64, bed: F64) {
  <rect class="margin-band" x="-9" width="118" y={keel} height={bed - keel}/>
  <line class="keel" x1="0" x2="100" y1={keel} y2={keel}/>
}

view Barge(keel: F64) {
  <svg class="barge" viewBox="0 0 100 100" preserveAspectRatio="none" aria-hidden="true">
    <path class="cargo" d="M26 -4 L33 -9 L42 -5 L51 -9 L60 -5 L69 -9 L78 -4 Z"/>
    <path d="M7 -4 V-11 H5 V-12.5 H20 V-11 H18 V-4 Z"/>
    <path class="window" d="M9 -10 H16 V-7 H9 Z"/>
    <path d="M1 -4.5 H86 L99 -7 Q97 {keel} 82 {keel} H14 Q3 {keel} 1 -4.5 Z"/>
  </svg>
}
