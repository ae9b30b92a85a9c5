test "a true wind is used as it was logged" {
  logged = Measurement { sails_id: "jib", wind: 12.0, angle: 44, side: :port, speed: 5.0 }
  expect logged.true_wind() == TrueWind { speed: 12.0, angle: 44 }
}

test "an apparent wind loses the boat's own headwind" {
  // A 3-4-5 triangle, in which the true wind comes from aft of the beam.
  expect from_apparent(4.0, 90, 3.0) == TrueWind { speed: 5.0, angle: 127 }
  expect from_apparent(16.0, 30, 5.0) == TrueWind { speed: 11.9, angle: 42 }
  expect from_apparent(6.0, 180, 5.0) == TrueWind { speed: 11.0, angle: 180 }
}

test "motoring in a calm gives no true wind" {
  expect from_apparent(5.0, 0, 5.0) == TrueWind { speed: 0.0, angle: 0 }
}

test "the true wind is never further forward than the apparent" (
  wind: WindSpeed,
  angle: Angle,
  speed: BoatSpeed,
) {
  converted = from_apparent(wind, angle, speed)
  expect converted.angle >= angle
  expect (wind.units - speed.units).abs() <= converted.speed.units <= wind.units + speed.units
}

// One reading that couldn't be converted would take every diagram down with it.
test "the boat's headwind and the true wind add up to the apparent, even at the extremes" {
  wind: WindSpeed = each(0.1, 0.2, 5.0, 12.3, 29.9, 30.0, 70.0)
  speed: BoatSpeed = each(0.1, 5.0, 30.0)
  for angle in 0..=180 {
    converted = from_apparent(wind, angle, speed)
    (felt, found) =
      (ahead_and_abeam(wind, angle), ahead_and_abeam(converted.speed, converted.angle))

    // The true wind is rounded by up to half a tenth of a knot, and half a degree.
    rounding = 0.5 + F64(converted.speed.units) * 0.5.to_radians()
    expect (found.0 + F64(speed.units) - felt.0).hypot(found.1 - felt.1) <= rounding
  }
}

fn ahead_and_abeam(wind: Knots, angle: Angle) -> (F64, F64) {
  radians = F64(angle).to_radians()
  (F64(wind.units) * radians.cos(), F64(wind.units) * radians.sin())
}
