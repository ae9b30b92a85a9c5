// Puts the sails right for a stretch of an outing, when a log was saved with the wrong ones.
import server/backend { User }
import ../share/minutes { Stretch }
import ./access { Sailor }
import ./readings
import ./state { Reading, State }

// Counts a stretch's readings that have other sails. Only the user's own would change.
pub data Preview { own_count: Int, others_count: Int }

export query preview(
  user: User,
  db: State,
  outing_id: Text,
  stretch: Stretch,
  sails_id: Text,
) -> Preview {
  sailor = access.aboard(user)
  wrong = with_other_sails(db, sailor, outing_id, stretch, sails_id)
  own_count = wrong.count(it => sailor.is_author_of(it.1))
  Preview { own_count, others_count: wrong.size - own_count }
}

// Returns how many readings were changed.
export mutation set_sails(
  user: User,
  edit db: State,
  outing_id: Text,
  stretch: Stretch,
  sails_id: Text,
) -> Int {
  sailor = access.aboard(user)
  _ = access.outing(db, sailor, outing_id)
  readings.check_sails_are_in_use(db, sailor, sails_id)
  wrong = with_other_sails(db, sailor, outing_id, stretch, sails_id)
  own = wrong.filter(it => sailor.is_author_of(it.1))
  for (id, saved) in own {
    var corrected = saved
    corrected.measurement.sails_id = sails_id
    db.readings.put(id, corrected)
  }

  own.size
}

// A reading's day is ignored, since the outing's table doesn't show it.
fn with_other_sails(
  db: State,
  sailor: Sailor,
  outing_id: Str,
  stretch: Stretch,
  sails_id: Str,
) -> List<(Text, Reading)> {
  access.outing_readings(db, sailor, outing_id).filter(((_, saved)) => {
    origin = saved.origin else return false
    stretch.first <= origin.minute <= stretch.last and saved.measurement.sails_id != sails_id
  })
}
