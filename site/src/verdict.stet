// The answer to a skipper's question: how deep could the barge sit, and where is it tightest?
import ../../share/limits { Bottleneck, Gaps, Limit }
import ../../share/measures { Margin, meters }
import ../../share/month { month_days }
import ../../share/profile { SpotDepth }

// `limit` is none until the trip has two ends and a margin.
pub view Verdict(limit: Limit?, margin: Margin?) {
  <div
    class="verdict"
    class.has-limit={limit is some(:up_to(_, _))}
    class.impassable={limit is some(:impassable(_))}
    role="status"
  >
    <h2>"Deepest draft today"</h2>
    match (limit, margin) {
      (some(:up_to(draft, at)), some(kept)) => {
        <p class="figure">{meters(draft)}</p>
        <SetBy bottleneck={at}/>
        <p class="detail">"{meters(at.depth)} of water, less your margin of {meters(kept)}."</p>
      }
      (some(:impassable(at)), some(kept)) => {
        <p class="figure">"Impassable"</p>
        <SetBy bottleneck={at}/>
        <p class="detail">
          if at.depth > 0 {
            "Your margin of {meters(kept)} takes all of its {meters(at.depth)} of water."
          } else {
            "The bed is estimated to be dry there."
          }
        </p>
      }
      (some(:unknown(gaps)), _) => <Withheld gaps={gaps}/>
      (_, none) => <p class="reason">"Enter a margin in meters, from 0 to 5."</p>
      else => <p class="reason">
        "One end of this trip isn't on the list of spots. Choose another."
      </p>
    }
  </div>
}

view SetBy(bottleneck: Bottleneck) {
  <p class="reason">"Set by " <SpotNames spots={bottleneck.spots}/></p>
}

// "No limit" could be read as "as deep as you like", so this avoids those words.
view Withheld(gaps: Gaps) {
  <p class="figure">"Not known"</p>
  if gaps.is_level_missing { <p class="reason">"Today's level is missing."</p> }
  if not gaps.unreported.is_empty() {
    <p class="reason">
      "No report from the last {month_days} days counts at "
      <SpotNames spots={gaps.unreported}/>
    </p>
  }
}

view SpotNames(spots: List<SpotDepth>) {
  for i, spot in spots {
    if i > 0 {
      {if i == spots.size - 1 { " and " } else { ", " }}
    }
    <a href="/spots/{spot.id}">"{spot.name} (km {spot.km})"</a>
  }
}
