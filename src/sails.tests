import test_tabs
import server/scenarios
import ./account { joined }
import ./main { play }

test "a new boat has no sails" with scenarios, test_tabs {
  play(() => {
    expect joined("ann").open_tab("/").is_visible("No sails have been listed yet.")
  })
}
