// Today's estimated profile: the river seen from the side, with a barge at the trip's limit.
//
// Each spot draws its own stretch, in a square of 100 units whose top is the surface. On a phone
// the style sheet turns the squares, so that the river runs down the screen.
import ../../share/limits { Limit, Trip }
import ../../share/measures { Meters, meters }
import ../../share/profile { SpotDepth }
import ./scale
import ./scale { Scale }

// Nobody has measured the bed between two spots, so it's sketched this far below the deeper one.
const pool: Meters = 0.35

pub view ProfileChart(spots: List<SpotDepth>, trip: Trip?, limit: Limit?) {
  live deepest: Meters = spots.filter_map(spot => spot.depth).max() else 2
  live axis = scale.covering(0, max(@deepest, 0) + pool * 2)

  <figure class="profile">
    <div class="drawing">
      <div class="axis" aria-hidden="true">
        for tick in @axis.ticks() key tick.units {
          <span style.--at="{@axis.percent(tick)}%">{meters(tick)}</span>
        }
      </div>
      <ol aria-label="Depths along the river">
        for i, spot in spots {
          neighbors = (depth_at(spots, i - 1), depth_at(spots, i + 1))
          <Stretch spot={spot} neighbors={neighbors} axis={@axis} trip={trip} limit={limit}/>
        }
      </ol>
    </div>
    <figcaption>
      if limit is some(:up_to(draft, _)) {
        <span class="key keel">"Keel at {meters(draft)}"</span>
        <span class="key margin-band">"Your margin"</span>
      }
      <span>"Between the spots, the bed is only sketched."</span>
    </figcaption>
  </figure>
}

fn depth_at(spots: [SpotDepth], position: Int) -> Meters? { spots.get(position)?.depth }

view Stretch(
  spot: SpotDepth,
  neighbors: (Meters?, Meters?),
  axis: Scale,
  trip: Trip?,
  limit: Limit?,
) {
  live is_passed = trip?.passes(spot.km) == true
  live sets_limit = limit?.is_set_by(spot.id) == true

  <li
    class.off-trip={not @is_passed}
    class.sets-limit={@sets_limit}
    class.unknown={spot.depth is none}
  >
    <a href="/spots/{spot.id}">
      <span class="place"><strong>{spot.name}</strong> <small>"km {spot.km}"</small></span>
      <span class="water">
        <svg viewBox="0 0 100 100" preserveAspectRatio="none" aria-hidden="true">
          <g>
            if @is_passed and limit is some(:up_to(draft, at)) {
              <Keel
                keel={axis.percent(draft)}
                bed={axis.percent(at.depth)}
                has_barge={@sets_limit}
              />
            }
            if spot.depth is some(depth) {
              <Shoal depth={depth} neighbors={neighbors} axis={axis}/>
            }
          </g>
        </svg>
        <span
          class="sounding"
          style.--at="{spot.depth.map(depth => axis.percent(depth)) else 40.0}%"
        >
          {spot.depth.map(depth => meters(depth)) else "No report"}
        </span>
      </span>
    </a>
  </li>
}

view Shoal(depth: Meters, neighbors: (Meters?, Meters?), axis: Scale) {
  crest = axis.percent(depth)
  left = axis.percent(max(depth, neighbors.0 else depth) + pool)
  right = axis.percent(max(depth, neighbors.1 else depth) + pool)

  <path
    class="bed"
    d="M-1 {left} C22 {left} 14 {crest} 40 {crest} H60 C86 {crest} 78 {right} 101 {right} V105 H-1 Z"
  />
}

view Keel(keel: F64, bed: F64, has_barge: Bool) {
  <rect class="margin-band" x="0" width="100" y={keel} height={bed - keel}/>
  <line class="keel" x1="0" x2="100" y1={keel} y2={keel}/>
  if has_barge {
    <g class="barge">
      <path d="M16 -4 V-10 H30 V-4 Z M34 -4 L38 -7 H72 L76 -4 Z"/>
      <path class="hull" d="M10 -4 H92 L80 {keel} H16 Z"/>
    </g>
  }
}
