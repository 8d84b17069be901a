// The form in which an officer describes the river.
import editing { Draft }
import text_search
import widgets/combobox
import widgets/toasts
import ../../src/river { River }
import ./layout { Field }

pub view RiverForm(saved: River) {
  var draft = Draft.of(saved)

  <form
    class="field-row"
    edits={edit @draft}
    key={1}
    on.submit={
      await Server.river.describe(form)
      toasts.show("The river's details have been saved.", kind: :success)
    }
  >
    <Field label="River's name" value={edit @draft.name} required/>
    <Field label="Reference gauge" value={edit @draft.gauge} required/>
    <ZoneField zone={edit @draft.zone}/>
    <button>"Save details"</button>
  </form>
}

view ZoneField(edit zone: Draft<Text>) {
  live all_names = Server.river.zone_names()
  live typed = @zone.text()
  live matches = (@all_names else []).filter(name => text_search.contains(name, @typed))

  <div>
    <label>
      "Time zone"
      <combobox.Combobox
        text={@typed}
        options={@matches[..min(@matches.size, 30)]}
        on.input={@zone.set(value)}
        on.pick={@zone.set(value)}
      >
        view row(name) { {name} }
      </combobox.Combobox>
    </label>
  </div>
}
