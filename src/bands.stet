// The rings as a packed file stores them: where they are, and the average and spread of each band.
import ./adaptive { Number }
import ./geometry { Center, Coordinate, Geometry, Stretch }
import ./image { Side }
import ./noise { Level, Rarity, Spread }
import ./range_coder { Decoder, Encoder }

// A band is thin on a ring's slope and wide where the pattern is flat. Its grade gives its width in
// steps: 1, 2, 3, 4, 6, 8, 12, 16…
pub const max_grade = 33
pub type Grade = Int where 0 <= it <= max_grade

pub fn steps_in(grade: Grade) -> Int {
  claim 1 <= result <= 1 << 17

  if grade < 2 { grade + 1 } else { (3 + grade % 2) << (grade / 2 - 1) }
}

pub data Band { grade: Grade, level: Level, spread: Spread }

// Each band begins at the step where the one before it ends, and the first begins at the center.
pub type Pattern {
  pub readonly geometry: Geometry,
  pub readonly width: Side,
  pub readonly height: Side,
  pub readonly bands: List<Band>,
  pub readonly rarity: Rarity,
}
  claim reach(@bands) >= @geometry.step_limit(@width, @height)
  claim @bands.size <= max_bands

const max_bands = 1 << 25  // More than any geometry has steps.

spec fn reach(bands: [Band]) -> Int { bands.sum(band => steps_in(band.grade)) }

pub spec fn is_in_band(bands: [Band], i: Int, step: Int) -> Bool {
  0 <= i < bands.size and reach(bands[..i]) <= step < reach(bands[..i + 1])
}

// Returns none if the bands would leave a pixel out.
pub fn Pattern.of(
  geometry: Geometry,
  width: Side,
  height: Side,
  take bands: List<Band>,
  rarity: Rarity,
) -> Pattern? {
  require bands.size <= max_bands
  claim (result is none) == (reach(old bands) < geometry.step_limit(width, height))

  if bands.sum(band => steps_in(band.grade)) < geometry.step_limit(width, height) { return none }
  Pattern { geometry, width, height, bands, rarity }
}

// Returns the position of each step's band.
pub fn Pattern.band_by_step(self) -> List<u32> {
  claim never panics
  claim result.size >= @geometry.step_limit(@width, @height)
  claim every step, owner in result { is_in_band(@bands, owner, step) }

  var owners = List<u32>()
  for i, band in @bands {
    invariant owners.size == reach(@bands[..i])

    owners.grow_by(steps_in(band.grade), u32(i))
  }

  owners
}

pub proof fn every_pixel_has_a_band(pattern: Pattern, x: Coordinate, y: Coordinate) {
  require x < pattern.width, y < pattern.height

  spec step = pattern.geometry.step_of(x, y)
  claim pattern.band_by_step().get(step) is some(owner) and is_in_band(pattern.bands, owner, step)

  geometry.no_pixel_reaches_the_limit(pattern.geometry, pattern.width, pattern.height, x, y)
}

pub proof fn no_step_has_two_bands(bands: [Band], inner: Int, outer: Int, step: Int) {
  require inner < outer, is_in_band(bands, inner, step)

  claim not is_in_band(bands, outer, step)
}

// Each band is coded as its changes from the one before. On a ring's slope the level keeps rising
// or falling, so it's expected to change by as much as it last did.
type Model { grade: Number = Number(), level: Number = Number(), spread: Number = Number() }

const before_first = Band { grade: 0, level: 0, spread: 0 }
const center_bits = 26
const stretch_bits = 17
const rarity_bits = 5

pub fn Pattern.write(self, edit encoder: Encoder) {
  for center in [@geometry.x, @geometry.y] {
    _ = encoder.bits(center_bits, u32(center + geometry.max_center))
  }

  for stretch in [@geometry.stretch, @geometry.shear] {
    _ = encoder.bits(stretch_bits, u32(stretch + geometry.max_stretch))
  }

  _ = encoder.bits(rarity_bits, u32(@rarity))
  var model = Model {}, last = before_first, rise = 0
  _ = model.level.code(edit encoder, u32(@bands.size))
  for band in @bands {
    _ = model.grade.code_signed(edit encoder, i32(band.grade - last.grade))
    _ = model.level.code_signed(edit encoder, i32(band.level - last.level - rise))
    _ = model.spread.code_signed(edit encoder, i32(band.spread - last.spread))
    (last, rise) = (band, band.level - last.level)
  }
}

// Returns none if a number is out of its range, or if the bands would leave a pixel out.
pub fn read(edit decoder: Decoder, width: Side, height: Side) -> Pattern? {
  claim never panics
  claim if result is some(pattern) { pattern.width == width and pattern.height == height }

  x = try Center.of(Int(decoder.bits(center_bits, 0)) - geometry.max_center)
  y = try Center.of(Int(decoder.bits(center_bits, 0)) - geometry.max_center)
  stretch = try Stretch.of(Int(decoder.bits(stretch_bits, 0)) - geometry.max_stretch)
  shear = try Stretch.of(Int(decoder.bits(stretch_bits, 0)) - geometry.max_stretch)
  placed = Geometry { x, y, stretch, shear }
  rarity = try Rarity.of(decoder.bits(rarity_bits, 0))

  var model = Model {}, last = before_first, rise = 0, bands = List<Band>(), reached = 0
  limit = placed.step_limit(width, height)
  for _ in 0..model.level.code(edit decoder, 0) {
    invariant bands.size <= reached <= limit + (1 << 17) and bands.size <= limit
    invariant -noise.max_level <= rise <= noise.max_level

    // Bands that begin beyond every pixel could only be there to use up memory.
    if reached >= limit { return none }
    grade = try Grade.of(last.grade + model.grade.code_signed(edit decoder, 0))
    rise += model.level.code_signed(edit decoder, 0)
    last = Band {
      grade,
      level: try Level.of(last.level + rise),
      spread: try Spread.of(last.spread + model.spread.code_signed(edit decoder, 0)),
    }

    bands.push(last)
    reached += steps_in(last.grade)
  }

  Pattern.of(placed, width, height, bands, rarity)
}
