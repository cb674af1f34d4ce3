// How far each pixel is from the rings' center, once their stretch is undone. It's all in integers,
// so an encoder and a decoder can't disagree.
import ./image { Side, max_side }

pub const units_per_pixel = 256
pub const steps_per_pixel = 32
const units_per_step = units_per_pixel / steps_per_pixel

const stretch_bits = 18
pub const stretch_scale = 1 << stretch_bits

// In units, from the middle of the first pixel. The center may be well off the detector.
pub const max_center = 2 * max_side * units_per_pixel
pub type Center = Int where -max_center <= it <= max_center

// In parts of `stretch_scale`.
pub const max_stretch = stretch_scale / 8
pub type Stretch = Int where -max_stretch <= it <= max_stretch

pub type Coordinate = Int where 0 <= it < max_side

// The rings become circles when each offset from the center is multiplied by this matrix:
//
//   1 + stretch   shear
//   shear         1 - stretch
pub data Geometry { x: Center, y: Center, stretch: Stretch = 0, shear: Stretch = 0 }

// Returns a pixel's distance from the center, in steps. A band is a range of steps.
pub inline fn Geometry.step_of(self, x: Coordinate, y: Coordinate) -> Int {
  claim never panics

  (u, v) = @round_offset(x, y)
  steps_in(u, v)
}

inline fn Geometry.round_offset(self, x: Coordinate, y: Coordinate) -> (Int, Int) {
  (dx, dy) = (x * units_per_pixel - @x, y * units_per_pixel - @y)
  (
    dx + ((dx * @stretch + dy * @shear) >> stretch_bits),
    dy + ((dx * @shear - dy * @stretch) >> stretch_bits),
  )
}

type Offset = Int where -(1 << 27) <= it <= 1 << 27

inline fn steps_in(u: Offset, v: Offset) -> Int { (u * u + v * v).isqrt() / units_per_step }

// Returns a number of steps that no pixel of the image reaches.
pub fn Geometry.step_limit(self, width: Side, height: Side) -> Int {
  claim never panics
  claim 1 <= result <= 1 << 25

  (u, v) = @offset_limit(width, height)
  steps_in(u, v) + 1
}

fn Geometry.offset_limit(self, width: Side, height: Side) -> (Int, Int) {
  dx = max(@x, (width - 1) * units_per_pixel - @x)
  dy = max(@y, (height - 1) * units_per_pixel - @y)
  (
    dx + ((dx * @stretch.abs() + dy * @shear.abs()) >> stretch_bits) + 1,
    dy + ((dx * @shear.abs() + dy * @stretch.abs()) >> stretch_bits) + 1,
  )
}

pub proof fn no_pixel_reaches_the_limit(
  geometry: Geometry,
  width: Side,
  height: Side,
  x: Coordinate,
  y: Coordinate,
) {
  require x < width, y < height

  claim 0 <= geometry.step_of(x, y) < geometry.step_limit(width, height)

  // Each product in an offset is at most the same product in the limit. This shows it for x, and
  // the prover finds it for y.
  dx = x * units_per_pixel - geometry.x
  far_x = max(geometry.x, (width - 1) * units_per_pixel - geometry.x)
  product_is_bounded(dx, far_x, geometry.stretch)
  product_is_bounded(dx, far_x, geometry.shear)

  (u, v) = geometry.round_offset(x, y)
  (far_u, far_v) = geometry.offset_limit(width, height)
  steps_grow(u, v, far_u, far_v)
}

proof fn product_is_bounded(offset: Int, far: Int, factor: Stretch) {
  require -far <= offset <= far

  claim -far * factor.abs() <= offset * factor <= far * factor.abs()
}

proof fn steps_grow(u: Offset, v: Offset, far_u: Offset, far_v: Offset) {
  require -far_u <= u <= far_u, -far_v <= v <= far_v

  claim steps_in(u, v) <= steps_in(far_u, far_v)
}

// Sets the step of each pixel in a row.
pub fn Geometry.row_steps(self, y: Coordinate, edit steps: [u32]) {
  require steps.size <= max_side
  claim never panics
  claim every x in 0..steps.size { steps[x] == @step_of(x, y) }

  for x in 0..steps.size { steps[x] = u32(@step_of(x, y)) }
}
