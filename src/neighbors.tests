import random
import ./gaps
import ./image { Image }
import ./range_coder { Decoder, Encoder }

// Returns the bits for each pixel.
fn round_trip(image: Image, predictor: Predictor) -> F64 {
  masks = gaps.find(image)
  var encoder = Encoder(), writing = Model(predictor, image.width)
  for y, masked in masks {
    var row = copy image.row(y)
    writing.code_row(edit encoder, masked, edit row)
  }

  bytes = encoder.finish()
  var decoder = Decoder(bytes), reading = Model(predictor, image.width)
  for y, masked in masks {
    var row = List.filled(image.width, i32(0))
    masked.paint(edit row)
    reading.code_row(edit decoder, masked, edit row)
    expect row == image.row(y)
  }

  F64(8 * bytes.size) / F64(image.pixels.size)
}

test "any pixels come back" (pixels: [i32; 24], predictor: Predictor) {
  width = each(1, 6, 24)
  _ = round_trip(Image { width, height: 24 / width, pixels: copy pixels[..] }, predictor)
}

test "the largest errors, over and over" {
  extremes = [i32.min_value(), 0, i32.max_value(), i32.min_value(), i32.max_value()]
  _ = round_trip(Image.filled_by(31, 31, (x, y) => extremes[(x + y) % 5]), each(Predictor.all))
}

test "sharp shapes cost little" {
  tiles = Image.filled_by(128, 128, (x, y) => i32(100 + 37 * (x / 32) + 500 * (y / 32)))
  expect round_trip(tiles, :edges) < 0.1
}

test "a wide average sees through noise, on both sides of a gap" {
  var rng = random.new(1)
  noisy = Image.filled_by(128, 128, (x, _) => {
    if 60 <= x < 64 { -1 } else { i32((1000.5 + 8.0 * rng.normal()).to_int_clamped()) }
  })

  // The noise has 5.05 bits, in 31 of every 32 pixels.
  expect round_trip(noisy, :widest) < 5.05
}
