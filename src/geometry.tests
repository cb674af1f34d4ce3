import crc

// The distance in steps, straight from the matrix and in floats.
fn plain_steps(geometry: Geometry, x: Int, y: Int) -> F64 {
  (dx, dy) = (F64(x) - F64(geometry.x) / 256.0, F64(y) - F64(geometry.y) / 256.0)
  (stretch, shear) = (F64(geometry.stretch) / 262_144.0, F64(geometry.shear) / 262_144.0)
  32.0 * ((1.0 + stretch) * dx + shear * dy).hypot(shear * dx + (1.0 - stretch) * dy)
}

test "a step is the true distance, rounded down" (
  geometry: Geometry,
  x: Coordinate,
  y: Coordinate,
) {
  // Rounding each offset to a unit can move it by a fifth of a step.
  expect -0.2 < plain_steps(geometry, x, y) - F64(geometry.step_of(x, y)) < 1.2
}

test "distances, worked by hand" {
  round = Geometry { x: 256, y: 512 }
  expect round.step_of(1, 2) == 0 and round.step_of(4, 6) == 5 * 32

  stretched = Geometry { x: 0, y: 0, stretch: max_stretch }
  expect stretched.step_of(8, 0) == 9 * 32 and stretched.step_of(0, 8) == 7 * 32
}

test "a row has the steps of its pixels" (geometry: Geometry, y: Coordinate) {
  var steps = [u32(0); 37]
  geometry.row_steps(y, edit steps)
  for x, step in steps { expect step == geometry.step_of(x, y) }
}

test "the limit is just past the farthest corner" {
  expect Geometry { x: 256, y: 0 }.step_limit(5, 5) == 5 * 32 + 1
}

// No pinned file is large enough for these. This digest is version 1's, so don't make it again.
test "the steps of the largest images are those that files were packed with" {
  var digest = u32(0)
  for i in 0..1000 {
    placed = Geometry {
      x: max_center - i * 67_108,
      y: (i * 40_503_011) % (2 * max_center) - max_center,
      stretch: (i * 7919) % (2 * max_stretch) - max_stretch,
      shear: (i * 26_821) % (2 * max_stretch) - max_stretch,
    }

    (x, y) = ((i * 30_011) % max_side, (i * 51_001) % max_side)
    digest = crc.crc32c(digest, "{placed.step_of(x, y)} {placed.step_limit(x + 1, y + 1)}")
  }

  expect digest == 4_028_146_099
}
