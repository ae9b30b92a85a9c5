const close_hauled = Pool { sails_id: "jib", band: :moderate, round_angle: 45 }

fn samples_of(speeds: [BoatSpeed]) -> List<Sample> {
  speeds.map(speed => Sample {
    pool: close_hauled,
    velocity: Velocity { speed, angle: 44 },
    is_questioned: false,
  })
}

test "a median is the middle speed, or the mean of the middle two" {
  expect median_speed([5.0, 29.0, 4.8]) == 5.0
  expect median_speed([5.2, 4.0, 9.0, 5.1]) == 5.15
  expect median_speed([5.0, 5.0, 5.0, 1.0]) == 5.0
}

test median_angle {
  [47, 43, 44]         => 44
  [43, 43, 47]         => 43
  [47, 43, 44, 46]     => 45
  [47, 43, 44, 47]     => 46
  [180, 179, 180, 175] => 180
}

test "a point needs three unquestioned readings" {
  expect curve([]).is_empty() and curve(samples_of([5.0, 5.2])).is_empty()

  var samples = samples_of([5.0, 5.9, 5.2])
  expect curve(samples).values()
    == [Point { pool: close_hauled, sailed_angle: 44, speed: 5.2, reading_count: 3 }]
  samples[each(0..3)].is_questioned = true
  expect curve(samples).is_empty()
}

test "readings aren't pooled across sails, bands or angles" {
  logged = Measurement { sails_id: "jib", wind: 13.9, angle: 47, side: :port, speed: 5.0 }
  expect pool_of(logged) == close_hauled
  expect pool_of(Measurement { ..logged, wind: 10.0, angle: 43, side: :starboard }) == close_hauled
  expect pool_of(Measurement { ..logged, sails_id: "genoa" }) != close_hauled
  expect pool_of(Measurement { ..logged, wind: 14.0 }) != close_hauled
  expect pool_of(Measurement { ..logged, angle: 48 }) != close_hauled
}

test "an apparent wind is pooled by its true wind" {
  logged = Measurement {
    sails_id: "jib",
    wind: 16.0,
    angle: 32,
    side: :port,
    speed: 5.0,
    is_apparent: true,
  }

  expect pool_of(logged) == close_hauled
}

test "a questioned reading makes no difference" (speeds: List<BoatSpeed>, doubtful: Velocity) {
  questioned = Sample { pool: close_hauled, velocity: doubtful, is_questioned: true }
  expect curve(samples_of(speeds) + [questioned]) == curve(samples_of(speeds))
}
