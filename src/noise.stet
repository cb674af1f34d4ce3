// The probability of each count, given a band's average and spread. It's worked out in integers,
// since a decoder has to build exactly the same tables.
//
// The distribution is Poisson when the variance equals the average, negative binomial when it's
// larger and binomial when it's smaller.
import ./range_coder { BitCount, Table, max_symbols }

const fraction_bits = 10
const one = 1 << fraction_bits

// An average is stored as 32 times its square root, so a level is always a 16th of the noise.
pub const levels_per_root = 32
pub const max_level = 46_340 * levels_per_root
pub type Level = Int where 0 <= it <= max_level

// The variance is the average times 2^(spread / 4), so 0 is pure counting noise.
pub const min_spread = -8
pub const max_spread = 80
pub type Spread = Int where min_spread <= it <= max_spread
const fourth_roots_of_two = [256, 304, 362, 431]  // Times 256.

// One pixel in 2^rarity is expected to start a spot.
pub const max_rarity = 16
pub type Rarity = Int where 1 <= it <= max_rarity

// What a band expects. A count is `lowest + (symbol << shift)` and then `shift` plain bits.
pub data Forecast {
  average: i32,
  lowest: i32,
  shift: BitCount,
  spot_symbol: u8,  // The table's last symbol, which stands for every count that the others don't.
  table: u32,
}

// A table's mean and variance, with `fraction_bits` after the point.
type Shape { mean: Int, variance: Int }

type Built { table: u32, first_count: Int, size: u8 }

// Bands with the same shape share a table, which keeps the tables in the processor's cache.
pub type Tables { pub readonly all: List<Table>, by_shape: Map<Shape, Built>, rarity: Rarity }

pub fn Tables.new(rarity: Rarity) -> Tables { Tables { all: [], by_shape: Map(), rarity } }

pub fn Tables.forecast(edit self, level: Level, spread: Spread) -> Forecast {
  mean = level * level
  average = (mean + one / 2) >> fraction_bits
  variance = variance_of(mean, spread)

  // Wide noise is scaled down until its deviation is under 16 symbols.
  shift = max((variance / one).bit_width() - 7, 0) / 2
  scaled_variance = variance >> (2 * shift)
  half_symbol = ((1 << shift) - 1) * one / 2

  // Far from zero, a table is only moved along to suit the mean.
  var shape = Shape { mean, variance }, origin = 0
  if mean >> shift >= 64 * one {
    rounded = keep_top_bits(scaled_variance)
    shape = Shape { mean: max(rounded.round_down(one), 64 * one), variance: rounded }
    origin = (mean - half_symbol - (shape.mean << shift) + one / 2) >> fraction_bits
  } else if shift > 0 {
    scaled_mean = max(mean - half_symbol, mean / 2) >> shift
    shape = Shape { mean: keep_top_bits(scaled_mean), variance: keep_top_bits(scaled_variance) }
  }

  built = @table_for(shape)
  Forecast {
    average: i32(average),
    lowest: i32(origin + (built.first_count << shift)),
    shift,
    spot_symbol: built.size,
    table: built.table,
  }
}

fn variance_of(mean: Int, spread: Spread) -> Int {
  scaled = (mean * fourth_roots_of_two[spread.floor_mod(4)]) >> 8
  doublings = spread.floor_div(4)
  if doublings < 0 { scaled >> -doublings } else { scaled << doublings }
}

// Rounds to six significant bits.
fn keep_top_bits(number: Int) -> Int {
  dropped = max(number.bit_width() - 6, 0)
  ((number + ((1 << dropped) >> 1)) >> dropped) << dropped
}

fn Tables.table_for(edit self, shape: Shape) -> Built {
  if @by_shape.get(shape) is some(known) { return known }

  (first_count, weights) = shape.weights()
  built = Built { table: u32(@all.size), first_count, size: u8(weights.size) }
  @all.push(Table(weights + [weights.sum() >> @rarity]))
  @by_shape[shape] = built
  built
}

const middle_weight = 1 << 20

// A count that's this much rarer than the mean is a spot. That's about 4.4 deviations away.
const least_weight = middle_weight >> 14

// Returns the first count that's likely enough for a symbol, and the weights from there on.
fn Shape.weights(self) -> (Int, List<Int>) {
  middle = @mean / one
  var weights: List<Int> = [middle_weight]
  if @variance == 0 { return (middle, weights) }

  var first = middle, weight = middle_weight
  while first > 0 and weights.size < max_symbols / 2 {
    (rise, run) = @ratio(first - 1)
    weight = Int(i128(weight) * run / rise)
    if weight < least_weight { break }
    weights.push(weight)
    first -= 1
  }

  weights.reverse()
  weight = middle_weight
  while weights.size < max_symbols - 1 {
    (rise, run) = @ratio(first + weights.size - 1)
    weight = Int(i128(weight) * rise / run)
    if weight < least_weight { break }
    weights.push(weight)
  }

  (first, weights)
}

// How much likelier `count + 1` is than `count`, as a fraction.
fn Shape.ratio(self, count: Int) -> (Int, Int) {
  (count * one * @variance + @mean * (@mean - count * one), (count + 1) * one * @variance)
}
