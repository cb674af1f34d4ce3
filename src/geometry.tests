// The distance in steps, straight from the matrix and in floats.
fn plain_steps(geometry: Geometry, x: Int, y: Int) -> F64 {
  (dx, dy) = (F64(x) - F64(geometry.x) / 256.0, F64(y) - F64(geometry.y) / 256.0)
  (stretch, shear) = (F64(geometry.stretch) / 262_144.0, F64(geometry.shear) / 262_144.0)
  32.0 * ((1.0 + stretch) * dx + shear * dy).hypot(shear * dx + (1.0 - stretch) * dy)
}

test "a step is the true distance, rounded down" (
  geometry: Geometry,
  x: Coordinate,
  y: Coordinate,
) {
  // Rounding each offset to a unit can move it by a fifth of a step.
  expect -0.2 < plain_steps(geometry, x, y) - F64(geometry.step_of(x, y)) < 1.2
}

test "distances, worked by hand" {
  round = Geometry { x: 256, y: 512 }
  expect round.step_of(1, 2) == 0 and round.step_of(4, 6) == 5 * 32

  stretched = Geometry { x: 0, y: 0, stretch: max_stretch }
  expect stretched.step_of(8, 0) == 9 * 32 and stretched.step_of(0, 8) == 7 * 32
}

test "a row has the steps of its pixels" (geometry: Geometry, y: Coordinate) {
  var steps = [u32(0); 37]
  geometry.row_steps(y, edit steps)
  for x, step in steps { expect step == geometry.step_of(x, y) }
}

test "the limit is just past the farthest corner" {
  expect Geometry { x: 256, y: 0 }.step_limit(5, 5) == 5 * 32 + 1
}
