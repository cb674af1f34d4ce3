import ./banding
import ./gaps
import ./image { Image }
import ./sample { Scene }

fn striped(x: Int, y: Int) -> F64 { 0.8 + 0.05 * F64((7 * x + y * y) % 9) }

fn frames_through(sensitivity: pure fn(Int, Int) -> F64) -> List<Image> {
  scene = Scene { width: 48, height: 48, background: 2000.0, rings: 0 }
  List.filled_by(8, frame => Scene { ..scene, frame }.expose_through(sensitivity).image)
}

fn calibrated(images: [Image]) -> Calibration? {
  calibrate(List.filled(images.size, none), k => Frame {
    image: images[k],
    masks: gaps.find(images[k]),
  })
}

// What a pixel is expected to count in a frame.
fn Calibration.average_at(self, frame: Int, x: Int, y: Int) -> F64 {
  pattern = @patterns[frame]
  band = pattern.bands[pattern.band_by_step()[pattern.geometry.step_of(x, y)]]
  banding.average_of(@sensitivity.scaled(band.level, @sensitivity.roots.row(y)[x]))
}

test "sensitivities are found despite a spot, a hot pixel, a death and a frame with no beam" {
  truth = Image.filled_by(48, 48, (x, y) => if (x, y) == (30, 4) {
    50_000
  } else {
    i32((2000.0 * striped(x, y)).to_int_clamped())
  })

  var images = frames_through((x, y) => F64(truth.row(y)[x]) / 2000.0)
  images[0].pixels.fill(0)
  images[2].pixels[100] = 1_000_000
  for edit image in images[5..] { image.pixels[200] = 3 }

  found = calibrated(images) else panic("the pixels are uneven")
  for y in 0..48 {
    for x in 0..48 {
      expect (found.average_at(3, x, y) / F64(truth.row(y)[x])).is_near(1.0, 0.06)
    }
  }
}

test "a pixel that's always masked isn't measured, and one that never counts expects nothing" {
  var images = frames_through((x, y) => if (x, y) == (5, 0) { 0.0 } else { striped(x, y) })
  for edit image in images { image.pixels[9] = -1 }
  found = calibrated(images) else panic("the pixels are uneven")
  expect found.sensitivity.roots.pixels[9] == rounding.unmeasured
    and found.average_at(0, 5, 0) == 0.0
}

test "an even detector, a dark run and a single frame have no sensitivities" {
  expect calibrated(frames_through((_, _) => 1.0)) is none
  expect calibrated(frames_through((_, _) => 0.0)) is none
  expect calibrated(frames_through(striped)[..1]) is none
}

fn hill(x: Int, y: Int) -> F64 { 1.0 + 0.3 * (F64(x) / 20.0).sin() * (F64(y) / 15.0).cos() }

test "a smooth picture isn't taken for sensitivities, even with gaps" {
  var images = frames_through(hill)
  for edit image in images { image.pixels[48 * 20..48 * 22].fill(-1) }
  expect calibrated(images) is none
}

test "hot pixels and uneven rows are sensitivities, though most pixels are like the next" {
  expect calibrated(frames_through((x, y) => if (x, y) == (9, 30) { 30.0 } else { 1.0 }))
    is not none
  expect calibrated(frames_through((_, y) => 1.0 + 0.1 * F64(y % 3))) is not none
}

test "if only a few pixels stand out, the others all get one sensitivity" {
  found = calibrated(frames_through((x, y) => if (x, y) == (9, 30) { 30.0 } else { 1.0 }))
    else panic("one pixel is hot")
  Sensitivity { roots, fraction_bits } = found.sensitivity
  expect roots.pixels.count(root => root != 1 << fraction_bits) <= 5
  expect (found.average_at(0, 9, 30) / 60_000.0).is_near(1.0, 0.03)
}

fn paneled(x: Int, y: Int) -> F64 { 0.7 + 0.1 * F64((3 * (x / 32) + (y / 32).pow(2)) % 7) }

// Expects each of 16 frames to get its own scene's center, to within a pixel.
fn expect_centers(scene_at: fn(Int, Scene) -> Scene, sensitivity: pure fn(Int, Int) -> F64) {
  first = Scene { width: 128, height: 128, background: 1000.0, rings: 6 }
  scenes = List.filled_by(16, frame => scene_at(frame, Scene { ..first, frame }))
  found = calibrated(scenes.map(scene => scene.expose_through(sensitivity).image))
    else panic("the pixels are uneven")
  for k, pattern in found.patterns {
    (x, y) = (F64(pattern.geometry.x) / 256.0, F64(pattern.geometry.y) / 256.0)
    expect (x - 128.0 * scenes[k].center.0).hypot(y - 128.0 * scenes[k].center.1) < 1.0
  }
}

test "rings that grow are found, though the panels differ by more than they do" {
  set_time_limit(120s)
  expect_centers(
    (k, scene) => Scene { ..scene, contrast: 0.02, growth: 1.0 + 0.002 * F64(k) },
    paneled,
  )
}

test "frames keep their own centers, whether the rings stay still or the detector is moved" {
  expect_centers((_, scene) => scene, striped)
  expect_centers(
    (k, scene) => if k < 9 { scene } else { Scene { ..scene, center: (0.3, 0.7) } },
    striped,
  )
}
