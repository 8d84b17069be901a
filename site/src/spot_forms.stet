// The forms that add a spot and change one.
import editing { Draft }
import widgets/dialog
import ../../src/spots { Details, Spot }
import ./layout { Field }

pub view NewSpotForm() {
  <form
    class="card field-row"
    on.submit={
      _ = await Server.spots.add(form)
      form.reset()
      Window.focus("new-spot")
    }
  >
    <Field label="Name" id="new-spot" name="name" required autocomplete="off"/>
    <Field label="River kilometer" name="km" inputmode="decimal" required autocomplete="off"/>
    <Field label="Note for skippers" name="note" placeholder="Optional" autocomplete="off"/>
    <button class="primary">"Add spot"</button>
  </form>
}

pub view SpotEditor(spot: Spot, on.close) {
  var draft = Draft.of(spot.details)

  <dialog.Dialog aria-label="Edit a spot" on.close={on.close()}>
    <form
      edits={edit @draft}
      key={spot.id}
      on.submit={
        await Server.spots.update(spot.id, form)
        on.close()
      }
    >
      <h2>"Edit {spot.details.name}"</h2>
      <Field label="Name" value={edit @draft.name} required/>
      <Field label="River kilometer" value={edit @draft.km} inputmode="decimal" required/>
      <Field label="Note for skippers" value={edit @draft.note} placeholder="Optional"/>
      <footer>
        <button type="button" on.click={on.close()}>"Cancel"</button>
        <button class="primary">"Save"</button>
      </footer>
    </form>
  </dialog.Dialog>
}
