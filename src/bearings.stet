// Finds the center roughly, with nothing to start from. Wherever a ring crosses the image, the
// brightness slopes toward the center or away from it, so the slopes' lines meet there. That holds
// even if the center is off the detector.
import random
import ./estimate { Estimate, LeastSquares }
import ./pyramid { Layer }

// A line through (x, y), in the direction in which a tile's brightness changes most.
type Bearing { x: F64, y: F64, dx: F64, dy: F64, weight: F64 }

const least_tile = 6
const largest_patch = 20
const most_tiles_across = 32
const crossings_tried = 96
const rounds = 8

// The sine of the angle by which a good bearing may miss.
const first_tolerance = 0.15
const last_tolerance = 0.02

pub fn locate(layer: Layer) -> Estimate? {
  var bearings = tile_bearings(layer)
  bearings.sort_by(bearing => -bearing.weight)
  var estimate = try best_crossing(bearings), tolerance = first_tolerance
  for _ in 0..rounds {
    (estimate, tolerance) = try adjusted(bearings, estimate, tolerance)
  }

  estimate
}

fn tile_bearings(layer: Layer) -> List<Bearing> {
  tile = max((layer.width * layer.height).isqrt() / most_tiles_across, least_tile)
  patch = min(tile, largest_patch)
  var bearings = List<Bearing>()
  for top in 1..layer.height - patch by tile {
    for left in 1..layer.width - patch by tile {
      if patch_bearing(layer, left, top, patch) is some(bearing) { bearings.push(bearing) }
    }
  }

  bearings
}

// Slopes are added with their angles doubled, so that a ring's two sides agree and noise cancels.
fn patch_bearing(layer: Layer, left: Int, top: Int, side: Int) -> Bearing? {
  var cosines = 0.0, sines = 0.0, energy = 0.0, sum_x = 0.0, sum_y = 0.0, slopes = 0.0
  for y in top..top + side {
    for x in left..left + side {
      (dx, dy) = slope(layer, x, y)
      square = dx * dx + dy * dy
      if square.is_nan() { continue }
      cosines += dx * dx - dy * dy
      sines += 2.0 * dx * dy
      energy += square
      sum_x += square * F64(x)
      sum_y += square * F64(y)
      slopes += 1.0
    }
  }

  if energy == 0.0 { return none }
  angle = sines.atan2(cosines) / 2.0
  Bearing {
    x: layer.in_pixels(sum_x / energy),
    y: layer.in_pixels(sum_y / energy),
    dx: angle.cos(),
    dy: angle.sin(),
    weight: (cosines.hypot(sines) / energy).powi(2) * slopes / F64(side * side),
  }
}

// Scharr's operator, which is about equally true in every direction.
inline fn slope(layer: Layer, x: Int, y: Int) -> (F64, F64) {
  falling = F64(layer.at(x + 1, y + 1) - layer.at(x - 1, y - 1))
  rising = F64(layer.at(x + 1, y - 1) - layer.at(x - 1, y + 1))
  (
    10.0 * F64(layer.at(x + 1, y) - layer.at(x - 1, y)) + 3.0 * (falling + rising),
    10.0 * F64(layer.at(x, y + 1) - layer.at(x, y - 1)) + 3.0 * (falling - rising),
  )
}

// Tries where pairs of the stronger bearings cross, and returns the point that most others aim at.
fn best_crossing(bearings: [Bearing]) -> Estimate? {
  if bearings.size < 2 { return none }
  strong = bearings.first_items(bearings.size / 4 + 4)
  var rng = random.new(0), crossings = List<Estimate>()
  for _ in 0..crossings_tried {
    (a, b) = (strong[rng.below(strong.size)], strong[rng.below(strong.size)])
    along = ((b.x - a.x) * b.dy - (b.y - a.y) * b.dx) / (a.dx * b.dy - a.dy * b.dx)
    if along.is_finite() {
      crossings.push(Estimate { x: a.x + along * a.dx, y: a.y + along * a.dy })
    }
  }

  crossings.max_by(
    center => bearings.sum(bearing => bearing.trust(bearing.miss(center), first_tolerance))
  )
}

// The sine of the angle between the bearing and the way that its ring should face.
inline fn Bearing.miss(self, estimate: Estimate) -> F64 {
  (_, rates) = estimate.distance(@x, @y)
  @dy * rates[0] - @dx * rates[1]
}

inline fn Bearing.trust(self, miss: F64, tolerance: F64) -> F64 {
  @weight / (1.0 + (miss / tolerance).powi(2))
}

// Moves the center and the stretch to suit the bearings that nearly agree with them, and returns a
// tolerance to suit those too.
fn adjusted(bearings: [Bearing], estimate: Estimate, tolerance: F64) -> (Estimate, F64)? {
  var problem = LeastSquares(), squares = 0.0, total = 0.0
  for bearing in bearings {
    miss = bearing.miss(estimate)
    weight = bearing.trust(miss, tolerance).powi(2) / bearing.weight
    if not (weight > 0.0) { continue }

    (x, y, dx, dy) = (bearing.x - estimate.x, bearing.y - estimate.y, bearing.dx, bearing.dy)
    inverse = 1.0 / ((x * x + y * y).sqrt() + 1.0)
    rates = [dy, -dx, -2.0 * (dx * y + dy * x), 2.0 * (dx * x - dy * y)]
    problem.add(
      [rates[0] * inverse, rates[1] * inverse, rates[2] * inverse, rates[3] * inverse],
      -miss,
      weight,
    )
    squares += weight * miss * miss
    total += weight
  }

  variance = squares / total
  problem.prefer_round(estimate, variance)
  (change, _) = try problem.solve()
  (estimate.moved(change, 1.0), max(2.0 * variance.sqrt(), last_tolerance))
}
