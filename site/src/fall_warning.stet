// The warning that goes with a trip's answer when skippers have found the river lower than the
// officer did.
import icons { Icon }
import ../../share/measures { meters }
import ../../share/profile { Fall }

pub view FallWarning(fall: Fall, is_officer: Bool) {
  <div class="alert warning fall" role="alert">
    <Icon name={icons.triangle_alert}/>
    <div>
      <strong>"The river may have fallen"</strong>
      <p>
        "A report from today gives a level of {meters(fall.level)}, which is {meters(fall.difference)} below the officer's. Every spot may have {meters(fall.difference)} less water than is shown."
      </p>
      if is_officer { <a href="/gauge">"Correct today's level"</a> }
    </div>
  </div>
}
