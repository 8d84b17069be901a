// Asking before reports are withdrawn or discarded. That can only make a spot look deeper, so each
// dialog says what the spot will be left with.
import locale
import widgets/dialog
import widgets/toasts
import ../../share/measures { meters }
import ../../share/standing { Offer, take_out_offer }
import ../../src/logbook { Entry }
import ./layout { Field }
import ../../src/discards

// `entries` has the spot's other reports, and may have other spots' too.
pub view TakeOutDialog(entry: Entry, entries: List<Entry>, on.close) {
  live verb = take_out_verb(entry)

  <dialog.Dialog aria-label="{@verb} a report" on.close={on.close()}>
    <form
      on.submit={
        await Server.discards.discard([entry.id], form)
        toasts.show("That report no longer counts.", kind: :success)
        on.close()
      }
    >
      <h2>"{@verb} this report at {entry.spot}?"</h2>
      <p>{summary(entry)}</p>
      <Outcome
        left={counting(entries).filter(it => it.spot_id == entry.spot_id and it.id != entry.id)}
      />
      <Field
        label="Reason"
        name="reason"
        required={not entry.is_own}
        placeholder={if entry.is_own { "Optional" } else { "Everyone can read this" }}
        autocomplete="off"
      />
      <footer>
        <button type="button" on.click={on.close()}>"Cancel"</button>
        <button class="danger">"{@verb} report"</button>
      </footer>
    </form>
  </dialog.Dialog>
}

// For an officer to discard one spot's reports together. A report that comes in while this is open
// isn't ticked, since it may be from after the dredging. Nor is one that's corrected meanwhile.
pub view DredgingDialog(spot: Str, entries: List<Entry>, on.close) {
  var ticked = dredgeable(entries).map(entry => entry.id)
  live replaced =
    Set.of(entries.filter(entry => entry.standing is :replaced).map(entry => entry.id))
  live chosen = @ticked.filter(id => not @replaced.has(id))

  fn tick(id: Str, is_ticked: Bool) {
    @ticked.retain(other => other != id)
    if is_ticked { @ticked.push(id) }
  }

  <dialog.Dialog aria-label="After dredging" on.close={on.close()}>
    <form
      on.submit={
        await Server.discards.discard(@chosen, form)
        toasts.show("Those reports no longer count.", kind: :success)
        on.close()
      }
    >
      <h2>"Has {spot} been dredged?"</h2>
      <fieldset>
        <legend>"Discard the reports that were measured before the work"</legend>
        for entry in dredgeable(entries) {
          <label>
            <input
              type="checkbox"
              checked={@ticked.has(entry.id)}
              on.change={tick(entry.id, checked)}
            />
            {summary(entry)}
            if entry.standing is :withdrawn { " (withdrawn)" }
          </label>
        }
      </fieldset>
      <Outcome left={counting(entries).filter(entry => not @ticked.has(entry.id))}/>
      <Field label="Reason" name="reason" value="Dredged" required autocomplete="off"/>
      <footer>
        <button type="button" on.click={on.close()}>"Cancel"</button>
        <button class="danger">"Discard {@chosen.size.with_noun("report", "reports")}"</button>
      </footer>
    </form>
  </dialog.Dialog>
}

pub fn offer_for(entry: Entry) -> Offer {
  take_out_offer(entry.may_discard, entry.standing, entry.is_own, entry.is_recent)
}

pub fn dredgeable(entries: [Entry]) -> List<Entry> {
  entries.filter(entry => offer_for(entry) is :in_logs_and_dredging)
}

pub fn take_out_verb(entry: Entry) -> Text {
  if entry.is_own { "Withdraw" } else { "Discard" }
}

fn counting(entries: [Entry]) -> List<Entry> {
  entries.filter(entry => entry.standing is :governs | :counts)
}

pub fn summary(entry: Entry) -> Text {
  "{meters(entry.depth)} on {locale.date(entry.measured_on, :month_and_day)}, by {entry.author}"
}

// `left` has the reports that would still count at the spot.
view Outcome(left: List<Entry>) {
  <p class="alert" class.warning={left.is_empty()} role="status">
    if left.is_empty() {
      "No report would count here, so trips past this spot would get no draft until there's a new one."
    } else if left.filter_map(entry => entry.depth_today).min() is some(depth) {
      "The depth here today would be {meters(depth)}."
    } else {
      "{left.size.with_noun("report", "reports")} would still count here."
    }
  </p>
}
