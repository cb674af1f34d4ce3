type Pixel = Int where -2 <= it <= 1

fn negative_pixels(pixels: [Pixel; 6]) -> Row {
  Row.of(6, pixels.map(pixel => i32(pixel)), x => pixels[x] < 0)
}

fn encoded(rows: [Row]) -> List<u8> {
  var encoder = Encoder()
  write(edit encoder, rows)
  encoder.finish()
}

fn read(edit decoder: Decoder, width: Side, height: Int) -> List<Row>? {
  var reader = Reader(width), rows = List<Row>()
  for _ in 0..height { rows.push(try reader.next(edit decoder)) }
  rows
}

test "the segments and the spans together give each pixel once" (pixels: [Pixel; 6]) {
  row = negative_pixels(pixels)
  var restored = [i32(0); 6], visits = [0; 6]
  row.paint(edit restored)
  for span in row.spans() {
    for x in span.start..span.end {
      restored[x] = i32(pixels[x])
      visits[x] += 1
    }
  }

  for x in 0..6 {
    expect restored[x] == pixels[x] and visits[x] == Int(pixels[x] >= 0)
  }

  expect row.masked_pixels() == pixels.count(pixel => pixel < 0)
}

test "reading a mask undoes writing it" (first: [Pixel; 6], others: List<[Pixel; 6]>) {
  rows = [negative_pixels(first)] + others.map(pixels => negative_pixels(pixels))
  bytes = encoded(rows)
  var decoder = Decoder(bytes)
  expect read(edit decoder, 6, rows.size) == rows
  expect decoder.is_at_end()
}

test "a gap down the whole image takes a few bytes" {
  expect encoded(List.filled(2000, negative_pixels([0, -1, -1, 0, -1, 0]))).size <= 32
}

test "a segment outside the image is refused" {
  bytes = encoded([negative_pixels([0, 0, 0, 0, -1, -1])])
  var decoder = Decoder(bytes)
  expect read(edit decoder, 5, 1) is none
}

test "any bytes are read without a panic" (bytes: List<u8>) {
  var decoder = Decoder(bytes)
  _ = read(edit decoder, 300, 4)
}
