import ./gaps
import ./sample { Scene }

// Returns how far the center that's found is from the true one, in pixels, and the stretch's error.
fn errors(image: Image, scene: Scene) -> (F64, F64) {
  found = find(image, gaps.find(image))
  (
    (F64(found.x) / 256.0 - scene.center.0 * F64(scene.width)).hypot(
      F64(found.y) / 256.0 - scene.center.1 * F64(scene.height)
    ),
    (F64(found.stretch) / 262_144.0 - scene.stretch).hypot(
      F64(found.shear) / 262_144.0 - scene.shear
    ),
  )
}

fn expect_found(scene: Scene, center_tolerance: F64, stretch_tolerance: F64) {
  (center, stretch) = errors(scene.expose().image, scene)
  expect center < center_tolerance
  expect stretch < stretch_tolerance
}

test "bright rings are placed to a 50th of a pixel, despite spots and gaps" {
  scene = Scene { width: 260, height: 210, background: 200.0, rings: 8, spots: 20, gap: -1 }
  expect_found(scene, 0.02, 0.0002)
}

test "rings of less than a count for each pixel are found" {
  expect_found(Scene { width: 200, height: 200, background: 0.05, rings: 6 }, 0.7, 0.01)
}

test "a center that's off the detector is found" {
  expect_found(Scene { width: 160, height: 128, center: (1.3, -0.2), rings: 8 }, 1.5, 0.004)
}

test "even rings that are too close to show on a coarse layer are found" {
  scene = Scene { width: 200, height: 200, center: (0.2, 0.7), stretch: 0.0, shear: 0.0 }
  image = Image.filled_by(200, 200, (x, y) => {
    i32((500.0 + 400.0 * (1.5 * F64(x - 40).hypot(F64(y - 140))).sin()).to_int_clamped())
  })

  expect errors(image, scene).0 < 0.05
}

test "any image gets some geometry" (pixels: [i32; 40]) {
  (width, height) = each((1, 1), (1, 40), (40, 1), (20, 18))
  image = Image.filled_by(width, height, (x, y) => pixels[(x + 7 * y) % 40])
  _ = find(image, gaps.find(image))
}

test "the noise of a nearly empty image doesn't lead the search astray" {
  expect_found(Scene { width: 1024, height: 1024, background: 0.002, seed: each(0, 6) }, 1.0, 0.005)
}

test "spots that cover a 50th of a small image don't pull the center away" {
  scene = Scene { width: 56, height: 48, rings: 4, ring_width: 1.0, background: 300.0, spots: 2 }

  // One spot fills a corner, where it can't be told from a ring, so it leaves the stretch a bit
  // off.
  expect_found(scene, 0.1, 0.006)
}
