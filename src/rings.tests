import ./bands { Band }
import ./image { Image }
import ./noise { Level, Rarity, Spread }
import ./range_coder { Decoder, Encoder }

// One band around the first pixel, and another for the rest.
fn two_bands(image: Image, inner: Level, outer: Level, spread: Spread, rarity: Rarity) -> Pattern {
  both = [
    Band { grade: 12, level: inner, spread },
    Band { grade: bands.max_grade, level: outer, spread },
  ]
  Pattern.of(Geometry { x: 0, y: 0 }, image.width, image.height, copy both[..], rarity)
    else panic("the outer band is wide enough")
}

// Masks each -1, and returns the size in bytes.
fn round_trip(image: Image, pattern: Pattern) -> Int {
  lookup = Lookup(pattern)
  masks = List.filled_by(
    image.height,
    y => mask.Row.of(image.width, image.row(y), x => image.row(y)[x] == -1),
  )
  var encoder = Encoder(), writing = Model(image.width)
  for y, masked in masks {
    var row = copy image.row(y)
    writing.code_row(edit encoder, lookup, y, masked, edit row)
  }

  bytes = encoder.finish()
  var decoder = Decoder(bytes), reading = Model(image.width)
  for y, masked in masks {
    var row = List.filled(image.width, i32(0))
    masked.paint(edit row)
    reading.code_row(edit decoder, lookup, y, masked, edit row)
    expect row == image.row(y)
  }

  bytes.size
}

test "any pixels come back, however badly the bands suit them" (
  pixels: [i32; 24],
  inner: Level,
  outer: Level,
  spread: Spread,
  rarity: Rarity,
) {
  image = Image { width: 6, height: 4, pixels: copy pixels[..] }
  _ = round_trip(image, two_bands(image, inner, outer, spread, rarity))
}

test "the counts on each side of a table's ends come back" (level: Level, spread: Spread) {
  var tables = noise.Tables(16)
  forecast = tables.forecast(level, spread)
  ends = [
    Int(forecast.lowest),
    Int(forecast.lowest) + (Int(forecast.spot_symbol) << forecast.shift),
  ]
  image = Image.filled_by(4, 3, (x, y) => i32.wrap(ends[x / 2] + (x + y) % 2 - 1))
  _ = round_trip(image, two_bands(image, level, level, spread, 16))
}

test "each pixel is judged by its own band" {
  disk = Image.filled_by(32, 32, (x, y) => if x * x + y * y < 9 { 100 } else { 0 })
  expect round_trip(disk, two_bands(disk, 320, 0, 0, 16)) <= 12
}

test "a large spot costs little more than its first pixel" {
  square = Image.filled_by(32, 32, (x, y) => if 8 <= x < 24 and 8 <= y < 24 { 50_000 } else { 0 })
  expect round_trip(square, two_bands(square, 0, 0, 0, 16)) <= 32
}
