// The first screen.
import ../../src/spots
import ./layout { Shell }

view TodayScreen() at "/" in Shell {
  live all_spots = await Server.spots.listed()

  <h1>"Today"</h1>
  if @all_spots.is_empty() {
    <p class="empty">"No shallow spots have been listed yet."</p>
  }
  <ul class="list">
    for spot in @all_spots { <li>{spot.details.name}</li> }
  </ul>
}
