// A barge often has no signal. A screen that was left open overnight would then go on showing
// yesterday's depths as today's, so whatever shows today's depths is drawn inside this view.

// Take `ends_at` from the same reply as the depths. Another query's may be newer than they are,
// since a weak signal can lose one reply, and Back shows a screen's last results.
pub view UntilMidnight(ends_at: Moment, children: view()) {
  var now = Clock.now()

  <FollowClock now={edit @now}/>
  if @now < ends_at {
    children()
  } else {
    <div class="no-depths" role="alert">
      <div>
        <strong>"A new day has begun, and this screen hasn't had today's depths."</strong>
        <p>"They'll appear once you have a signal. If you have one, check this device's clock."</p>
      </div>
    </div>
  }
}

// This looks at the clock, since one long sleep would stand still while the device does.
pub view FollowClock(edit now: Moment) {
  task follow {
    loop {
      await sleep(5s)
      @now = Clock.now()
    }
  }
}
