test "a true wind is used as it was logged" {
  logged = Measurement { sails_id: "jib", wind: 12.0, angle: 44, side: :port, speed: 5.0 }
  expect logged.true_wind() == TrueWind { speed: 12.0, angle: 44 }
}

test "an apparent wind loses the boat's own headwind" {
  // A 3-4-5 triangle, in which the true wind comes from aft of the beam.
  expect from_apparent(4.0, 90, 3.0) == TrueWind { speed: 5.0, angle: 127 }
  expect from_apparent(16.0, 30, 5.0) == TrueWind { speed: 11.9, angle: 42 }
  expect from_apparent(6.0, 180, 5.0) == TrueWind { speed: 11.0, angle: 180 }
}

test "motoring in a calm gives no true wind" {
  expect from_apparent(5.0, 0, 5.0) == TrueWind { speed: 0.0, angle: 0 }
}

test "the true wind is never further forward than the apparent" (
  wind: WindSpeed,
  angle: Angle,
  speed: BoatSpeed,
) {
  converted = from_apparent(wind, angle, speed)
  expect converted.angle >= angle
  expect (wind.units - speed.units).abs() <= converted.speed.units <= wind.units + speed.units
}
