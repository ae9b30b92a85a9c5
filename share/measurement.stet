// What someone reads off the instruments, and the true wind that it stands for.
import ./grid { Angle, Knots }

pub type WindSpeed = Knots where 0.1 <= it <= 70, "Enter a wind of 0.1 to 70 knots."
pub type BoatSpeed = Knots where 0.1 <= it <= 30, "Enter a speed of 0.1 to 30 knots."

// The side that the wind comes over.
pub table Side | label: Str {
  port         | "Port"
  starboard    | "Starboard"
}

// `is_apparent` says that the wind and the angle are as they're felt on the moving boat, which is
// all that a simple masthead instrument can show.
pub data Measurement {
  sails_id: Text,
  wind: WindSpeed,
  angle: Angle,
  side: Side,
  speed: BoatSpeed,
  is_apparent: Bool = false,
}

pub data TrueWind { speed: Knots, angle: Angle }

pub fn Measurement.true_wind(self) -> TrueWind {
  claim if not @is_apparent { result.speed == @wind and result.angle == @angle }

  if @is_apparent {
    from_apparent(@wind, @angle, @speed)
  } else {
    TrueWind { speed: @wind, angle: @angle }
  }
}

// A moving boat makes a headwind of its own speed, which this takes away again.
fn from_apparent(wind: WindSpeed, angle: Angle, boat_speed: BoatSpeed) -> TrueWind {
  radians = F64(angle).to_radians()
  ahead = F64(wind.units) * radians.cos() - F64(boat_speed.units)
  abeam = (F64(wind.units) * radians.sin()).abs()
  TrueWind {
    speed: Knots.units(ahead.hypot(abeam).round().to_int() else panic("both speeds are finite")),
    angle: abeam.atan2(ahead).to_degrees().round().to_int(low: 0, high: 180)
      else panic("abeam isn't negative"),
  }
}
