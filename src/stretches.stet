// Puts the sails right for a stretch of an outing, when a log was saved with the wrong ones.
import server/backend { User }
import ../share/measurement { Measurement }
import ../share/minutes { Stretch }
import ./access { Sailor }
import ./readings
import ./roles { Role }
import ./state { Reading, State }

// Counts a stretch's readings that have other sails. Only the user's own would change.
pub data Preview { own_count: Int, others_count: Int }

spec fn is_within(saved: Reading, outing_id: Str, stretch: Stretch) -> Bool {
  saved.outing_id == outing_id
    and saved.origin is some(origin)
    and stretch.first <= origin.minute <= stretch.last
}

spec fn with_sails(saved: Reading, sails_id: Str) -> Reading {
  Reading { ..saved, measurement: Measurement { ..saved.measurement, sails_id } }
}

spec fn count_to_change(
  db: State,
  user_id: Str,
  outing_id: Str,
  stretch: Stretch,
  sails_id: Str,
) -> Int {
  db.readings.entries().count(((_, saved)) => {
    saved.author_id == user_id
      and is_within(saved, outing_id, stretch)
      and saved.measurement.sails_id != sails_id
  })
}

export query preview(
  user: User,
  db: State,
  outing_id: Text,
  stretch: Stretch,
  sails_id: Text,
) -> Preview {
  claim if succeeds {
    result.own_count == count_to_change(db, user.id, outing_id, stretch, sails_id)
  }

  sailor = access.aboard(user)
  wrong = with_other_sails(db, sailor, outing_id, stretch, sails_id)
  own_count = wrong.count(it => sailor.is_author_of(it.1))
  Preview { own_count, others_count: wrong.size - own_count }
}

// Returns how many readings were changed.
export mutation set_sails(
  user: User,
  edit db: State,
  outing_id: Text,
  stretch: Stretch,
  sails_id: Text,
) -> Int {
  claim succeeds
    == (user.role >= Role.crew.rank()
      and (old db).outings.row(outing_id) is not none
      and (old db).sail_plans.row(sails_id)?.is_retired == false)

  claim if succeeds {
    every id: Text {
      db.readings.row(id) == (old db).readings.row(id).map(was => {
        is_changed = was.author_id == user.id and is_within(was, outing_id, stretch)
        if is_changed { with_sails(was, sails_id) } else { was }
      })
    }
  }

  claim if succeeds {
    result == count_to_change(old db, user.id, outing_id, stretch, sails_id)
  }

  claim if fails { identical(db, old db) }

  // A mistaken stretch loses no reading, figure or question, but only which sails were credited.
  claim identical(db, State { ..old db, readings: db.readings })
  claim every id: Text {
    if (old db).readings.row(id) is some(was) {
      db.readings.row(id) is some(now) and with_sails(now, was.measurement.sails_id) == was
    }
  }

  sailor = access.aboard(user)
  _ = access.outing(db, sailor, outing_id)
  readings.check_sails_are_in_use(db, sailor, sails_id)
  wrong = with_other_sails(db, sailor, outing_id, stretch, sails_id)
  own = wrong.filter(it => sailor.is_author_of(it.1))
  for done, (id, saved) in own {
    invariant every other: Text {
      db.readings.row(other) == (old db).readings.row(other).map(was => {
        if own[..done].any(it => it.0 == other) { with_sails(was, sails_id) } else { was }
      })
    }

    var corrected = saved
    corrected.measurement.sails_id = sails_id
    db.readings.put(id, corrected)
  }

  own.size
}

// A reading's day is ignored, since the outing's table doesn't show it.
fn with_other_sails(
  db: State,
  sailor: Sailor,
  outing_id: Str,
  stretch: Stretch,
  sails_id: Str,
) -> List<(Text, Reading)> {
  access.outing_readings(db, sailor, outing_id).filter(((_, saved)) => {
    origin = saved.origin else return false
    stretch.first <= origin.minute <= stretch.last and saved.measurement.sails_id != sails_id
  })
}
