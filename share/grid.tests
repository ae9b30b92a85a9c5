test "a band includes its lower edge, and not its upper one" {
  edges: List<Knots> = [6.0, 10.0, 14.0, 18.0, 22.0]
  for i, edge in edges {
    expect band_of(edge - 0.1) == Band.all[i] and band_of(edge) == Band.all[i + 1]
  }

  expect band_of(0.0) is :drifting and band_of(70.0) is :strong
}

test "an angle goes to the nearest 5° upwind, and to the nearest 10° beyond" {
  angles: List<Angle> = [0, 42, 43, 58, 64, 65, 94, 95, 174, 175, 180]
  expect angles.map(nearest) == [0, 40, 45, 60, 60, 70, 90, 100, 170, 180, 180]
}

test pooled_at {
  0   => some((0, 2))
  45  => some((43, 47))
  60  => some((58, 64))
  70  => some((65, 74))
  180 => some((175, 180))
  64  => none
}

test "wider and closer step through just the round angles" {
  angle = nearest(each(0..175))
  next = wider(angle) else panic("only 180° has no wider angle")
  expect nearest(next) == next and closer(next) == angle
  for between in angle + 1..next { expect nearest(between) != between }
}

expect wider(180) is none and closer(0) is none
