import ./sample { Scene }

const corner = Geometry { x: 0, y: 0 }

fn fit_unmasked(image: Image, geometry: Geometry) -> Pattern {
  fit(image, List.filled(image.height, mask.Row(image.width)), geometry)
}

fn flat(mean: F64) -> Image {
  Scene { width: 96, height: 96, background: mean, rings: 0 }.expose().image
}

test "a flat image gets one band, with its average and pure counting noise" {
  (mean, level) = each((0.25, 16), (100.0, 320))
  [only] = fit_unmasked(flat(mean), corner).bands else panic("more than one band")
  expect only.level == level and only.spread == 0
}

test "a gain of four is a spread of eight" {
  var image = flat(100.0)
  for i in 0..image.pixels.size { image.pixels[i] *= 4 }
  expect fit_unmasked(image, corner).bands.all(band => band.spread == 8)
}

test "a band ends where a ring does" {
  image = Image.filled_by(64, 64, (x, y) => if 900 <= x * x + y * y < 1600 { 400 } else { 100 })
  pattern = fit_unmasked(image, corner)
  owners = pattern.band_by_step()
  for i, pixel in image.pixels {
    level = pattern.bands[owners[corner.step_of(i % 64, i / 64)]].level
    expect level * level == Int(pixel) * 1024
  }

  expect pattern.bands.size < 12
}

test "spots don't move the average" {
  var image = flat(100.0)
  for i in 0..image.pixels.size by 64 { image.pixels[i] = 1_000_000 }
  pattern = fit_unmasked(image, corner)
  expect pattern.bands.all(band => band.level == 320) and pattern.rarity == 6
}

type NearCenter = Int where -4000 <= it <= 4000

test "any image gets bands" (pixels: [i32; 36], x: NearCenter, y: NearCenter) {
  _ = fit_unmasked(Image { width: 6, height: 6, pixels: copy pixels[..] }, Geometry { x, y })
}
