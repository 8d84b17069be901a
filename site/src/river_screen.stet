// Where an officer describes the river and lists its spots. A skipper gets the error page.
import calls
import extra/data_table { actions_column, column }
import widgets/dialog
import widgets/toasts
import ../../src/river
import ../../src/spots { Spot }
import ./layout { Shell }
import ./river_form { RiverForm }
import ./spot_forms { NewSpotForm, SpotEditor }

view RiverScreen() at "/river" in Shell {
  live all_spots = await Server.spots.to_manage()
  live details = await Server.river.details()
  live unlisted = @all_spots.filter(spot => not spot.is_listed)

  <title>"The river"</title>
  <hgroup>
    <h1>"The river"</h1>
    <p>"Every level is read at one gauge. Each day begins at midnight in the river's time zone."</p>
  </hgroup>
  <RiverForm saved={@details}/>
  <p class="muted">
    "If you change the time zone, you'll have to enter today's level and the forecasts again."
  </p>
  <p class="muted">
    "Renaming the gauge doesn't convert any reading. If you move to another gauge, discard the reports that were made against this one."
  </p>
  <section>
    <hgroup>
      <h2>"Shallow spots"</h2>
      <p>"Each takes its place in the order by its river kilometer."</p>
    </hgroup>
    <NewSpotForm/>
    <ListedSpots listed={@all_spots.filter(spot => spot.is_listed)}/>
  </section>
  if not @unlisted.is_empty() {
    <section>
      <hgroup>
        <h2>"Off the list"</h2>
        <p>"These limit no trip. Their reports are kept, and count again if they're put back."</p>
      </hgroup>
      <ul class="list">
        for spot in @unlisted { <UnlistedSpot spot={spot}/> }
      </ul>
    </section>
  }
}

view ListedSpots(listed: List<Spot>) {
  live columns = [
    column("details.name", "Spot", sortable: false),
    column("details.km", "Kilometer", sortable: false),
    column("details.note", "Note", sortable: false, cell_class: "wrap"),
    actions_column("Changes", width: 160),
  ]
  live table = data_table.table(listed, spot => spot.id, @columns, is_paged: false)

  <data_table.Table table={@table} label="Shallow spots" empty="Add the first spot above.">
    view cell(spot, field) {
      match field {
        "actions" => <SpotButtons spot={spot} key={spot.id}/>
        else => "{@table.cell_text(spot, field)}"
      }
    }
  </data_table.Table>
}

view SpotButtons(spot: Spot) {
  live decision = calls.deciding_on(spot)
  live name = spot.details.name
  var is_editing = false

  <button class="small" aria-label="Edit {@name}" on.click={@is_editing = true}>"Edit"</button>
  <button
    class="small"
    aria-label="Take {@name} off the list"
    on.click={
      question = "Take {@name} off the list?"
      detail = "It will no longer limit any trip, however shallow its reports are."
      if await dialog.confirm(question, detail, accept: "Take it off", is_destructive: true) {
        await Server.spots.set_listed(@decision.seen, false)
      }
    }
  >
    "Take off"
  </button>
  if @is_editing {
    <SpotEditor spot={spot} key={spot.id} on.close={@is_editing = false}/>
  }
}

view UnlistedSpot(spot: Spot) {
  live decision = calls.deciding_on(spot)
  live name = spot.details.name

  <li tabindex="-1">
    <div>{@name} <small>"km {spot.details.km}"</small></div>
    <button
      class="small"
      aria-label="Put {@name} back"
      on.click={
        await Server.spots.set_listed(@decision.seen, true)
        toasts.show("The spot is on the list again.", kind: :success)
      }
    >
      "Put back"
    </button>
  </li>
}
