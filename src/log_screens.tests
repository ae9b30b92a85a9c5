// What the page shows of the instruments' logs. logs.tests has the same cases without the page.
import test_tabs { css }
import server/scenarios { becomes_true }
import ./logbook { rows }
import ./logs { bring, case_1, launch_in_june }
import ./main { play }

test "an outing's table and a reading's page show its minute" with scenarios, test_tabs {
  set_time_limit(2m)
  play(() => {
    boat = launch_in_june()
    _ = boat.log(boat.genoa, 90, [6.0])
    tab = boat.bo.open_tab("/outings/{boat.outing}")
    expect not tab.is_visible("Minute")
    _ = bring(boat, boat.ann, case_1())
    expect becomes_true(15s, () => tab.is_visible("Minute"))
    expect rows(tab) == [
      "Jib | 14:02 | 12.0 kn | 43° P | 5.4 kn | 5.20 kn | 104% | ann",
      "Jib | 14:01 | 12.0 kn | 44° P | 5.0 kn | 5.20 kn | 96% | ann",
      "Jib | 14:00 | 12.5 kn | 46° S | 5.2 kn | 5.20 kn | 100% | ann",
      "Genoa | Typed | 12.0 kn | 90° P | 6.0 kn | No point yet | – | ann",
    ]

    tab.click(css("tbody tr:first-child a"))
    expect tab.is_visible("From the instruments' log, for 14:02 on Jun 1, 2026")
  })
}
