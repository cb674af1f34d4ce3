const corner = Geometry { x: 0, y: 0 }

fn band(grade: Grade) -> Band { Band { grade, level: 5, spread: 0 } }

fn reread(pattern: Pattern, width: Side) -> Pattern? {
  var encoder = Encoder()
  pattern.write(edit encoder)
  bytes = encoder.finish()
  var decoder = Decoder(bytes)
  read(edit decoder, width, pattern.height)
}

test "the widths of the grades" {
  expect List.filled_by(8, grade => steps_in(grade)) == [1, 2, 3, 4, 6, 8, 12, 16]
}

test "bands follow each other outward, and have to reach the last pixel" {
  // The second pixel is at step 32.
  pattern =
    Pattern.of(corner, 2, 1, [band(1), band(8), band(4), band(0)], 16) else panic("33 steps")
  owners = pattern.band_by_step()
  expect [0, 1, 2, 25, 26, 31, 32].map(step => owners[step]) == [0, 0, 1, 1, 2, 2, 3]
  expect Pattern.of(corner, 2, 1, [band(1), band(8), band(4)], 16) is none
}

test "reading a pattern undoes writing it" (placed: Geometry, wanted: List<Band>, rarity: Rarity) {
  var bands = List<Band>(), reached = 0
  while reached < placed.step_limit(9, 7) {
    next = wanted.get(bands.size) else band(max_grade)
    bands.push(next)
    reached += steps_in(next.grade)
  }

  pattern = Pattern.of(placed, 9, 7, bands, rarity) else panic("the bands reach the limit")
  expect reread(pattern, 9) == pattern
}

test "too few bands for the image are refused, and so are too many" {
  pattern = Pattern.of(corner, 2, 1, [band(9), band(0)], 16) else panic("33 steps")
  expect reread(pattern, 2) == pattern
  expect reread(pattern, each(1, 3)) is none
}

test "any bytes are read without a panic" (bytes: List<u8>) {
  var decoder = Decoder(bytes)
  _ = read(edit decoder, 30, 4)
}
