// Everyone's readings, and the curve that they make. Nothing here is saved, so no figure can fall
// behind a correction or a question.
import ./access { Sailor }
import ./polar { Curve, Sample, Velocity }
import ./sails { Sails }
import ./state { Reading, State }

// This has a small sample of every reading. An Entry is many times larger, so those are made only
// for the readings that a page shows.
pub data Logbook { sails: List<Sails>, samples: List<Sample>, curve: Curve }

// Whether each saved reading has one sample, and there are no others.
spec fn are_as_saved(samples: [Sample], db: State) -> Bool {
  saved = db.readings.entries()
  samples.size == saved.size
    and every i, sample in samples { is_sample_of(sample, db, saved[i].0, saved[i].1) }
}

spec fn is_sample_of(sample: Sample, db: State, id: Str, saved: Reading) -> Bool {
  sample.pool == polar.pool_of(saved.measurement)
    and sample.velocity.angle == saved.measurement.true_wind().angle
    and sample.velocity.speed == saved.measurement.speed
    and sample.is_questioned == access.has_open_question(db, id)
}

pub fn read(db: State, sailor: Sailor) -> Logbook {
  claim succeeds
  claim if succeeds { sails.are_as_saved(result.sails, db) }
  claim if succeeds { are_as_saved(result.samples, db) }
  claim if succeeds { polar.is_curve_of(result.curve, result.samples) }

  var samples = List<Sample>()
  for id in access.reading_ids(db, sailor) {
    logged = access.reading(db, sailor, id).measurement
    samples.push(Sample {
      pool: polar.pool_of(logged),
      velocity: Velocity { speed: logged.speed, angle: logged.true_wind().angle },
      is_questioned: access.is_questioned(db, sailor, id),
    })
  }

  Logbook { sails: sails.all(db, sailor), curve: polar.curve(samples), samples }
}
