// The bands of wind and the round angles at which readings are pooled.

pub type Knots = Decimal(1)

// Degrees from the wind, on either side. 0 is straight into it, and 180 is straight away.
pub type Angle = Int where 0 <= it <= 180, "Enter an angle from 0 to 180, and choose the side."

pub table Band | label: Str {
  drifting     | "0–6 kn"
  light        | "6–10 kn"
  moderate     | "10–14 kn"
  brisk        | "14–18 kn"
  fresh        | "18–22 kn"
  strong       | "22+ kn"
}

pub fn band_of(wind: Knots) -> Band {
  claim Int(result) == [60, 100, 140, 180, 220].count(tenths => tenths <= wind.units)

  match wind.to_int(:down) {
    knots if knots < 6 => :drifting
    6..=9 => :light
    10..=13 => :moderate
    14..=17 => :brisk
    18..=21 => :fresh
    else => :strong
  }
}

// The round angles are closer together up to here, since a few degrees matter most upwind.
const fine_limit = 60

// Returns the round angle that's nearest to this one.
pub fn nearest(angle: Angle) -> Angle {
  claim is_round(result)
  claim every other in 0..=180 {
    if is_round(other) { (result - angle).abs() <= (other - angle).abs() }
  }

  // One that's halfway goes to the wider.
  claim every other in result + 1..=180 {
    if is_round(other) { (result - angle).abs() < (other - angle).abs() }
  }

  if angle <= fine_limit { (angle + 2) / 5 * 5 } else { (angle + 5) / 10 * 10 }
}

spec fn is_round(angle: Int) -> Bool { angle % 10 == 0 or (angle < 60 and angle % 5 == 0) }

// The closest and the widest angle that are pooled at this one, if it's a round one.
pub fn pooled_at(round_angle: Angle) -> (Angle, Angle)? {
  claim every angle in 0..=180 {
    (nearest(angle) == round_angle)
      == (result is some((closest, widest)) and closest <= angle <= widest)
  }

  angles = List.filled_by(181, i => Angle(i)).filter(it => nearest(it) == round_angle)
  (try angles.min(), try angles.max())
}

// The next round angle away from the wind.
pub fn wider(round_angle: Angle) -> Angle? {
  // A line joins a point only to this one, so skipping an angle would draw across a gap.
  claim if is_round(round_angle) and round_angle < 180 {
    result is some(next)
      and next > round_angle
      and is_round(next)
      and every between in round_angle + 1..next { not is_round(between) }
  }

  Angle.of(round_angle + if round_angle < fine_limit { 5 } else { 10 })
}

// The next round angle toward the wind.
pub fn closer(round_angle: Angle) -> Angle? {
  Angle.of(round_angle - if round_angle <= fine_limit { 5 } else { 10 })
}

// A sloop can't sail closer to the wind than this.
pub const closest_heading = 30

// A point needs this many unquestioned readings.
pub const least_readings = 3
