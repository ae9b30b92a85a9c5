import test_tabs
import server/scenarios
import ./people { invited }
import ./main { play }

test "a new boat has no sails" with scenarios, test_tabs {
  play(() => {
    expect invited("ann").0.open_tab("/").is_visible("No sails have been listed yet.")
  })
}
