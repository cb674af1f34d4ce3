type Pixel = Int where -2 <= it <= 1

fn negative_pixels(rows: [[Pixel; 6]]) -> List<Row> {
  rows.map(pixels => Row.of(6, pixels.map(pixel => i32(pixel)), x => pixels[x] < 0))
}

// Returns the size of the frame's own part.
fn round_trip(rows: [Row], shared: [Row]) -> Int {
  var shared_encoder = Encoder(), encoder = Encoder()
  mask.write(edit shared_encoder, shared)
  write(edit encoder, rows, shared)
  (coded_shared, coded) = (shared_encoder.finish(), encoder.finish())

  var decoder = Decoder(coded), reader = Reader(6, coded_shared)
  for row in rows { expect reader.next(edit decoder) == row }
  expect decoder.is_at_end()
  coded.size
}

test "a mask comes back, whatever is shared" (frames: [[[Pixel; 6]; 4]; 5]) {
  masks = frames.map(frame => negative_pixels(frame))
  for rows in masks {
    _ = round_trip(rows, masks[0])
    _ = round_trip(rows, common_to(masks))
  }
}

test "a frame that has just the shared mask takes a few bytes" {
  rows = negative_pixels(List.filled_by(500, y => [0, Pixel(-(y % 3)), 0, 0, Pixel(-(y % 2)), 0]))
  expect round_trip(rows, rows) <= 8
}

test "a segment is shared if several frames have it, unless a commoner one overlaps it" {
  rows: [[Pixel; 6]; 5] = [
    [-1, -1, 0, 0, 0, -2],
    [-1, -1, 0, -1, 0, 0],
    [-1, 0, 0, -1, 0, 0],
    [-1, 0, 0, 0, 0, 0],
    [-1, 0, 0, 0, 0, 0],
  ]

  masks = rows.map(row => negative_pixels([row]))
  expect common_to(masks) == negative_pixels([[-1, 0, 0, -1, 0, 0]])
}

test "any bytes are read without a panic" (shared: List<u8>, bytes: List<u8>) {
  var decoder = Decoder(bytes), reader = Reader(300, shared)
  for _ in 0..4 { _ = reader.next(edit decoder) }
}
