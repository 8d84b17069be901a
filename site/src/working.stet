// The sum that turns a measured depth into today's, set out so that a skipper can check it.
import ../../share/measures { Depth, Level, adjusted, meters, signed_meters }

pub view Working(depth: Depth, gauge: Level, level: Level) {
  <dl class="working">
    <div><dt>"Measured"</dt><dd>{meters(depth)}</dd></div>
    <div>
      <dt>
        if level > gauge { "River has risen" }
        if level < gauge { "River has fallen" }
        if level == gauge { "River is unchanged" }
        <small>"Gauge {meters(gauge)} then, {meters(level)} today"</small>
      </dt>
      <dd>{signed_meters(level - gauge)}</dd>
    </div>
    <div class="total"><dt>"Depth today"</dt><dd>{meters(adjusted(depth, gauge, level))}</dd></div>
  </dl>
}
