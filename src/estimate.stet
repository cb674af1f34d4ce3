// A guess at the geometry, in floats and in pixels. Only the search uses it: a file stores the
// nearest Geometry, and the bands are measured with that.
import random { Rng }
import ./geometry { Geometry, max_center, max_stretch, stretch_scale, units_per_pixel }

pub data Estimate { x: F64, y: F64, stretch: F64 = 0.0, shear: F64 = 0.0 }

// One number for each of an Estimate's fields, in their order.
pub type Vector = [F64; 4]

// Returns a point's distance from the center, and how fast that changes with each field.
pub inline fn Estimate.distance(self, x: F64, y: F64) -> (F64, Vector) {
  (dx, dy) = (x - @x, y - @y)
  (u, v) = @transform(dx, dy)
  distance = (u * u + v * v).sqrt()
  inverse = 1.0 / (distance + 1e-9)
  (along_x, along_y) = @transform(u * inverse, v * inverse)
  (distance, [-along_x, -along_y, (u * dx - v * dy) * inverse, (u * dy + v * dx) * inverse])
}

inline fn Estimate.transform(self, dx: F64, dy: F64) -> (F64, F64) {
  ((1.0 + @stretch) * dx + @shear * dy, @shear * dx + (1.0 - @stretch) * dy)
}

pub fn Estimate.moved(self, change: Vector, times: F64) -> Estimate {
  Estimate {
    x: @x + times * change[0],
    y: @y + times * change[1],
    stretch: @stretch + times * change[2],
    shear: @shear + times * change[3],
  }
}

// Seen from farther off than this many of the image's longer sides, rings are nearly straight.
const farthest_center = 4.0

// Returns none if a file couldn't store it, or if it's too far from an image of this size.
pub fn Estimate.rounded(self, width: Int, height: Int) -> Geometry? {
  from_middle = max((@x - F64(width) / 2.0).abs(), (@y - F64(height) / 2.0).abs())
  if from_middle > farthest_center * F64(max(width, height)) { return none }
  Geometry {
    x: try (@x * F64(units_per_pixel)).round().to_int(-max_center, max_center),
    y: try (@y * F64(units_per_pixel)).round().to_int(-max_center, max_center),
    stretch: try (@stretch * F64(stretch_scale)).round().to_int(-max_stretch, max_stretch),
    shear: try (@shear * F64(stretch_scale)).round().to_int(-max_stretch, max_stretch),
  }
}

// Finds the change to an Estimate that best explains some errors.
pub type LeastSquares { matrix: [Vector; 4] = [[0.0; 4]; 4], target: Vector = [0.0; 4] }

pub fn LeastSquares.new() -> LeastSquares { LeastSquares {} }

// Asks that the change times `rates` should come to `error`.
pub inline fn LeastSquares.add(edit self, rates: Vector, error: F64, weight: F64) {
  for i in 0..4 {
    for j in 0..4 { @matrix[i][j] += weight * rates[i] * rates[j] }
    @target[i] += weight * rates[i] * error
  }
}

// A stretch is slight. Saying so settles it where short arcs can't tell it from a moved center.
const usual_stretch = 0.02

// The square of the stretch, in usual stretches.
pub fn Estimate.strangeness(self) -> F64 { (@stretch.hypot(@shear) / usual_stretch).powi(2) }

// Returns an estimate whose center is about this many pixels away, with any usual stretch.
pub fn Estimate.jumped(self, pixels: F64, edit rng: Rng) -> Estimate {
  Estimate {
    x: @x + pixels * rng.normal(),
    y: @y + pixels * rng.normal(),
    stretch: usual_stretch * rng.normal(),
    shear: usual_stretch * rng.normal(),
  }
}

// `variance` is that of an error whose weight is 1.
pub fn LeastSquares.prefer_round(edit self, estimate: Estimate, variance: F64) {
  weight = variance / (usual_stretch * usual_stretch)
  @add([0.0, 0.0, 1.0, 0.0], -estimate.stretch, weight)
  @add([0.0, 0.0, 0.0, 1.0], -estimate.shear, weight)
}

// Returns the change, and how much it should take off the sum of squared errors. Returns none if
// the errors don't settle it.
pub fn LeastSquares.solve(self) -> (Vector, F64)? {
  var matrix = @matrix, change = @target
  for pivot in 0..4 {
    if not (matrix[pivot][pivot] > 1e-12 * @matrix[pivot][pivot]) { return none }
    for i in 0..4 {
      if i == pivot { continue }
      factor = matrix[i][pivot] / matrix[pivot][pivot]
      for j in 0..4 { matrix[i][j] -= factor * matrix[pivot][j] }
      change[i] -= factor * change[pivot]
    }
  }

  var saving = 0.0
  for i in 0..4 {
    change[i] /= matrix[i][i]
    saving += change[i] * @target[i]
  }

  (change, saving)
}

const oval = Estimate { x: 10.25, y: -3.5, stretch: 0.05, shear: -0.03 }

test "the rates are those of small moves" {
  (distance, rates) = oval.distance(50.0, 20.0)
  for field in 0..4 {
    var change = [0.0; 4]
    change[field] = 1e-6
    expect ((oval.moved(change, 1.0).distance(50.0, 20.0).0 - distance) * 1e6).is_near(
      rates[field],
      1e-3,
    )
  }
}

test "rounding keeps the distances" {
  placed = oval.rounded(60, 60) else panic("it's near")
  expect F64(placed.step_of(50, 20)).is_near(32.0 * oval.distance(50.0, 20.0).0, 1.2)
  expect Estimate { ..oval, x: each(F64.nan(), 300.0) }.rounded(60, 60) is none
  expect Estimate { ..oval, shear: 0.2 }.rounded(60, 60) is none
}

test "least squares finds an exact answer, once there's enough to go by" {
  var problem = LeastSquares()
  for k in 0..4 {
    expect problem.solve() is none
    t = F64(k)
    problem.add([1.0, t, t * t, t * t * t], 2.0 - t + 3.0 * t * t * t, 1.0)
  }

  (change, _) = problem.solve() else panic("four points settle a cubic")
  for i, wanted in [2.0, -1.0, 0.0, 3.0] { expect change[i].is_near(wanted, 1e-6) }
}
