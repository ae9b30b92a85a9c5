// What people type has to fit a phone. These tests need a real browser, which makes them slower.
import calls { Edit }
import test_tabs { css }
import server/scenarios
import ./account
import ./main { play }
import ./questions { ask_as }
import ./readings { launch }

test "a question fits a phone, though its asker has a long name" with scenarios, test_tabs {
  set_time_limit(2m)
  play(() => {
    boat = launch()
    _ = boat.bo.send(
      Server.account.rename(Edit.of("bo", "Maria de los Angeles Fernandez Gutierrez"))
    )
    ask_as(boat.bo, boat.log(boat.jib, 45, [9.0])[0])
    tab = boat.owner.open_tab("/questions")
    tab.resize(390, 800)
    expect not tab.overflows_horizontally(css("html"))
  })
}
