// Simulates a powder pattern, so that the packer can be tried without a detector.
import math { tau }
import parallel
import random { Rng }
import ./image { Image, Side }

pub data Scene {
  width: Side,
  height: Side,
  seed: Int = 1,
  center: (F64, F64) = (0.46, 0.53),  // As parts of the width and the height.
  stretch: F64 = 0.012,
  shear: F64 = -0.007,
  background: F64 = 20.0,  // The average count between rings, which are up to 20 times as bright.
  rings: Int = 14,
  ring_width: F64 = 2.0,  // The standard deviation of the narrowest, in pixels.
  contrast: F64 = 1.0,    // Multiplies every ring's height.
  growth: F64 = 1.0,      // Multiplies every ring's radius.
  frame: Int = 0,         // Each frame of a scene has the same rings, and its own noise.
  spots: Int = 0,
  gap: i32? = none,  // The value in the gaps between panels, if there are any.
}

// `noise_bits` is what the counts would take if every pixel's true average were known for free.
pub data Exposure { image: Image, noise_bits: F64 }

type Ring { radius: F64, width: F64, height: F64 }
type Spot { x: F64, y: F64, height: F64 }

const spot_reach = 6.0

pub fn Scene.expose(self) -> Exposure { @expose_through((_, _) => 1.0) }

// A pixel whose sensitivity is 0 counts nothing, and has no noise.
pub fn Scene.expose_through(self, sensitivity: pure fn(Int, Int) -> F64) -> Exposure {
  var rng = random.new(@seed)
  rings = @random_rings(edit rng)
  spots = List.filled_by(@spots, _ => Spot {
    x: rng.float() * F64(@width),
    y: rng.float() * F64(@height),
    height: @background * (2.0 + 6.0 * rng.float()).exp(),
  })

  rows = parallel.filled_by(@height, y => @expose_row(y, rings, spots, x => sensitivity(x, y)))
  pixels = rows.flat_map(row => row.0)
  Exposure {
    image: Image { width: @width, height: @height, pixels },
    noise_bits: rows.sum(row => row.1),
  }
}

fn Scene.radius_at(self, x: Int, y: Int) -> F64 {
  (dx, dy) = (F64(x) - @center.0 * F64(@width), F64(y) - @center.1 * F64(@height))
  ((1.0 + @stretch) * dx + @shear * dy).hypot(@shear * dx + (1.0 - @stretch) * dy)
}

// The rings are spread over the distances that the detector sees.
fn Scene.random_rings(self, edit rng: Rng) -> List<Ring> {
  var farthest = 0.0
  for x in [0, Int(@width)] {
    for y in [0, Int(@height)] { farthest = max(farthest, @radius_at(x, y)) }
  }

  nearest = max(farthest - F64(@width).hypot(F64(@height)), 0.0)
  List.filled_by(@rings, i => Ring {
    radius: nearest + (farthest - nearest) * (F64(i) + 0.1 + 0.8 * rng.float()) / F64(@rings),
    width: @ring_width * (1.0 + F64(i) / F64(@rings)),
    height: @contrast * @background * (1.0 + 19.0 * rng.float().powi(2)),
  })
}

fn Scene.expose_row(
  self,
  y: Int,
  rings: [Ring],
  spots: [Spot],
  sensitivity: fn(Int) -> F64,
) -> (List<i32>, F64) {
  var rng = random.stream(@seed, @frame * @height + y), bits = 0.0
  near_spots = spots.filter(spot => (spot.y - F64(y)).abs() < spot_reach)
  pixels = List.filled_by(@width, x => {
    if @gap is some(marker) and is_in_gap(x, y) { return marker }

    radius = @radius_at(x, y)
    var mean = @background
    for ring in rings {
      mean += ring.height * bell((radius - @growth * ring.radius) / ring.width)
    }

    for spot in near_spots {
      mean += spot.height * bell(F64(x) - spot.x) * bell(F64(y) - spot.y)
    }

    mean *= sensitivity(x)
    if mean == 0.0 { return 0 }
    count = poisson(edit rng, mean)
    bits -= ln_poisson(count, mean) / F64(2).ln()
    i32(count.to_int() else panic("a count is a small whole number"))
  })

  (pixels, bits)
}

// Each row of panels is set off from the last, like bricks.
fn is_in_gap(x: Int, y: Int) -> Bool { y % 200 >= 194 or (x + y / 200 * 70) % 256 >= 249 }

fn bell(distance: F64) -> F64 {
  if distance.abs() < spot_reach { (-0.5 * distance * distance).exp() } else { 0.0 }
}

fn ln_poisson(count: F64, mean: F64) -> F64 { count * mean.ln() - mean - (count + 1.0).ln_gamma() }

fn poisson(edit rng: Rng, mean: F64) -> F64 {
  if mean < 10.0 {
    var count = 0.0, product = rng.float() * mean.exp()
    while product > 1.0 {
      count += 1.0
      product *= rng.float()
    }

    return count
  }

  // Hörmann's transformed rejection (1993), with his names and constants.
  b = 0.931 + 2.53 * mean.sqrt()
  a = -0.059 + 0.02483 * b
  loop {
    (u, v) = (rng.float() - 0.5, rng.float())
    us = 0.5 - u.abs()
    count = ((2.0 * a / us + b) * u + mean + 0.43).floor()
    if us >= 0.07 and v <= 0.9277 - 3.6224 / (b - 2.0) { return count }
    if count < 0.0 or (us < 0.013 and v > us) { continue }
    hat = v * (1.1239 + 1.1328 / (b - 3.4)) / (a / (us * us) + b)
    if hat.ln() <= ln_poisson(count, mean) { return count }
  }
}

test "flat counts have Poisson's mean and variance" {
  mean = each(0.3, 9.0, 11.0, 5000.0)
  pixels = Scene { width: 128, height: 128, background: mean, rings: 0 }.expose().image.pixels
  expect (pixels.sum(count => F64(count)) / 16_384.0 - mean).abs() < 0.03 * mean.sqrt()
  expect (pixels.sum(count => (F64(count) - mean).powi(2)) / 16_384.0 / mean).is_near(1.0, 0.05)
}

test "the noise of bright counts is that of a bell curve" {
  bits = Scene { width: 64, height: 64, background: 900.0, rings: 0 }.expose().noise_bits
  expect (bits / 4096.0).is_near(0.5 * (tau * F64(1).exp() * 900.0).log2(), 0.05)
}
