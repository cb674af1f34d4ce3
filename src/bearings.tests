import ./gaps
import ./image { Image }
import ./sample { Scene }

fn located(image: Image) -> Estimate? { locate(pyramid.build(image, gaps.find(image))[0]) }

test "the center is found to within a few pixels, on the detector or off it" {
  (center, tolerance) = each(((0.5, 0.5), 0.5), ((0.1, 0.8), 2.0), ((-0.3, 1.2), 8.0))
  scene = Scene { width: 160, height: 128, center, rings: 8, spots: 10, background: 100.0 }
  found = located(scene.expose().image) else panic("no center")
  expect (found.x - 160.0 * center.0).hypot(found.y - 128.0 * center.1) < tolerance
}

test "the stretch is found too" {
  scene = Scene { width: 160, height: 160, stretch: 0.04, shear: -0.03, rings: 6 }
  found = located(scene.expose().image) else panic("no center")
  expect found.stretch.is_near(0.04, 0.005) and found.shear.is_near(-0.03, 0.005)
}

test "a blank image has no center" { expect located(Image.filled_by(15, 15, (_, _) => 7)) is none }
