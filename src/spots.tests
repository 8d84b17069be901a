import test_tabs
import server/scenarios { anonymous }
import ./account { joined }
import ./main { play }

test "a new river has no spots, and a visitor can't ask" with scenarios, test_tabs {
  play(() => {
    expect joined("ann").open_tab("/").is_visible("No shallow spots have been listed yet.")
    expect anonymous().send(Server.spots.list()) fails e and e.kind is :signed_out
  })
}
