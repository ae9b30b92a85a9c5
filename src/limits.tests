// An outing with as many readings as it may hold. test/full_boat.py fills the whole boat.
import tasks
import time { Date }
import server/scenarios
import ../share/sample_logs { dated, june_first, whole_day }
import ./helpers/boat { Boat, launch_in_june, measured, move_outing, start_outing }
import ./helpers/bringing { saving, set_from }
import ./main { play }
import ./outings
import ./readings

const outing_is_full = "An outing can hold 10,000 readings, and this would make more."

// Moves the boat's outing to a day in June, and has Ann save that day's first minutes.
fn bring_day(boat: Boat, day: Int, minute_count: Int) -> Int {
  date = Date { ..june_first, day }
  move_outing(boat, boat.ann, date)
  text = dated(date, whole_day(minute_count: minute_count))
  boat.ann.send(saving(boat.outing, text, set_from(boat.jib, minute: 0), day: date))
}

fn reading_count(boat: Boat) -> Int {
  boat.bo.send(Server.outings.report(boat.outing)).entries.size
}

test "an outing takes 10,000 readings and no more, however they come" with scenarios {
  set_time_limit(10m)
  play(() => {
    boat = launch_in_june()
    for day in 1..=6 { expect bring_day(boat, day, 1_440) == 1_440 }
    expect bring_day(boat, 7, 1_440) fails e and e.message == outing_is_full
    expect reading_count(boat) == 8_640
    expect bring_day(boat, 7, 1_360) == 1_360 and reading_count(boat) == 10_000
    expect bring_day(boat, 7, 1_360) == 0

    typed = measured(boat.jib, 45, 5.0)
    expect boat.bo.send(Server.readings.log(boat.outing, typed)) fails e
      and e.message == outing_is_full
    _ = boat.bo.send(Server.readings.log(start_outing(boat.bo, "Race"), typed))

    latest = boat.ann.send(Server.outings.report(boat.outing)).entries[0].id
    boat.ann.send(Server.readings.delete(boat.seen(latest)))
    sailors = [boat.ann, boat.bo]
    logging = Server.readings.log(boat.outing, typed)
    simulate(only: [], () => {
      replies = tasks.map_index(2, i => sailors[i].post_call(logging))
      expect replies.map(it => it.status()).sorted() == [200, 400] and reading_count(boat) == 10_000
    })
  })
}
