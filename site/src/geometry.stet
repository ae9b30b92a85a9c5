// Where things go on the half circle. Its center is at (0, 0), and the wind blows from the top.
import ../../share/grid { Angle }

pub const radius = 300.0

pub data Spot { x: F64, y: F64 }

pub fn at(angle: Angle, distance: F64) -> Spot {
  radians = F64(angle).to_radians()
  Spot { x: (distance * radians.sin()).round_to(1), y: (-distance * radians.cos()).round_to(1) }
}

// The outer ring is at `top` knots, and the rings are `step` knots apart.
pub data Scale { top: Int, step: Int }

const most_rings = 9

pub fn Scale.fitting(speeds: [F64]) -> Scale {
  fastest = speeds.map(it => it.ceil().to_int_clamped(low: 1)).max() else 6
  step = fastest.ceil_div(most_rings)
  Scale { top: fastest.ceil_div(step) * step, step }
}

pub fn Scale.rings(self) -> List<Int> { List.filled_by(@top / @step, i => (i + 1) * @step) }

pub fn Scale.distance(self, speed: F64) -> F64 { speed / F64(@top) * radius }

pub fn Scale.spot(self, angle: Angle, speed: F64) -> Spot { at(angle, @distance(speed)) }

pub fn knots<D: Decimal>(speed: D) -> F64 { F64(speed.units) / 10.0.powi(D.places) }

test "the rings reach the fastest speed, and never crowd" {
  expect Scale.fitting([]).rings() == [1, 2, 3, 4, 5, 6]
  expect Scale.fitting([0.1]).rings() == [1]
  expect Scale.fitting([3.1, 2.0]).rings() == [1, 2, 3, 4]
  expect Scale.fitting([10.5]).rings() == [2, 4, 6, 8, 10, 12]
}
