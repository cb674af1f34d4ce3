// The probability of each count, given a band's average and spread. It's worked out in integers,
// since a decoder has to build exactly the same tables.
//
// The distribution is Poisson when the variance equals the average, negative binomial when it's
// larger and binomial when it's smaller.
import ./range_coder { Table, max_symbols, total_weight }

const fraction_bits = 10
const one = 1 << fraction_bits

// An average is stored as 32 times its square root, so a level is always a 16th of the noise.
pub const levels_per_root = 32
pub const max_level = 46_340 * levels_per_root
pub type Level = Int where 0 <= it <= max_level

pub spec fn average_count(level: Level) -> Int { (level * level + 512) / 1024 }

// The variance is the average times 2^(spread / 4), so 0 is pure counting noise.
pub const min_spread = -8
pub const max_spread = 80
pub type Spread = Int where min_spread <= it <= max_spread
const fourth_roots_of_two = [256, 304, 362, 431]  // Times 256.

// One pixel in 2^rarity is expected to start a spot.
pub const max_rarity = 16
pub type Rarity = Int where 1 <= it <= max_rarity

// What a band expects. A count is `lowest + (symbol << shift)` and then `shift` plain bits.
pub data Forecast {
  average: i32,
  lowest: i32,
  shift: Shift,
  spot_symbol: u8,  // The table's last symbol, which stands for every count that the others don't.
  table: u32,
}

pub type Shift = Int where 0 <= it <= 22

// Whether the forecast's table is among these, with its spot symbol last.
pub spec fn Forecast.is_in(self, tables: [Table]) -> Bool {
  @table < tables.size and tables[@table].size == @spot_symbol + 1
}

// A table's mean and variance, with `fraction_bits` after the point.
type Shape { mean: Scaled, variance: Scaled }
type Scaled = Int where 0 <= it <= 256 * one

type Built { table: u32, first_count: Int, size: u8 }

// Bands with the same shape share a table, which keeps the tables in the processor's cache.
pub type Tables { pub readonly all: List<Table>, by_shape: Map<Shape, Built>, rarity: Rarity }
  claim @all.size == @by_shape.size
  claim every shape, built in @by_shape { built.is_in(@all, shape) }

spec fn Built.is_in(self, tables: [Table], shape: Shape) -> Bool {
  @table < tables.size
    and tables[@table].size == @size + 1
    and 0 <= @first_count <= shape.mean / one
}

pub fn Tables.new(rarity: Rarity) -> Tables { Tables { all: [], by_shape: Map(), rarity } }

pub fn Tables.forecast(edit self, level: Level, spread: Spread) -> Forecast {
  claim never panics
  claim result.average == average_count(level)
  claim result.is_in(@all) and (old @all).is_prefix_of(@all)

  mean = level * level
  average = (mean + one / 2) >> fraction_bits
  variance = variance_of(mean, spread)

  (shift, scaled_variance) = scaled_down(variance)
  half_symbol = ((1 << shift) - 1) * one / 2

  // Far from zero, a table is only moved along to suit the mean.
  (shape, origin) = if mean >> shift >= 64 * one {
    rounded = keep_top_bits(scaled_variance)
    near_mean = max(rounded.round_down(one), 64 * one)
    moved = (mean - half_symbol - (near_mean << shift) + one / 2) >> fraction_bits
    (Shape { mean: near_mean, variance: rounded }, moved)
  } else if shift > 0 {
    scaled_mean = max(mean - half_symbol, mean / 2) >> shift
    (Shape { mean: keep_top_bits(scaled_mean), variance: keep_top_bits(scaled_variance) }, 0)
  } else {
    (Shape { mean, variance: scaled_variance }, 0)
  }

  built = @table_for(shape)
  Forecast {
    average: i32(average),
    lowest: i32(origin + (built.first_count << shift)),
    shift,
    spot_symbol: built.size,
    table: built.table,
  }
}

// Wide noise is scaled down until its deviation is under 16 symbols.
fn scaled_down(variance: Int) -> (Shift, Int) {
  require 0 <= variance < 1 << 61
  claim never panics
  claim 0 <= result.1 < 256 * one

  shift = max((variance / one).bit_width() - 7, 0) / 2
  (shift, variance >> (2 * shift))
}

fn variance_of(mean: Int, spread: Spread) -> Int {
  require 0 <= mean <= max_level * max_level
  claim never panics
  claim 0 <= result < 1 << 61

  scaled = (mean * fourth_roots_of_two[spread.floor_mod(4)]) >> 8
  doublings = spread.floor_div(4)
  if doublings < 0 { scaled >> -doublings } else { scaled << doublings }
}

// Rounds to six significant bits.
fn keep_top_bits(number: Scaled) -> Scaled {
  claim never panics
  claim if number <= 64 * one { result <= 64 * one }

  dropped = max(number.bit_width() - 6, 0)
  ((number + ((1 << dropped) >> 1)) >> dropped) << dropped
}

fn Tables.table_for(edit self, shape: Shape) -> Built {
  claim never panics
  claim result.is_in(@all, shape) and (old @all).is_prefix_of(@all)

  if @by_shape.get(shape) is some(known) { return known }

  (first_count, weights) = shape.weights()
  built = Built { table: u32(@all.size), first_count, size: u8(weights.size) }
  @all.push(Table(weights + [total_weight(weights) >> @rarity]))
  @by_shape[shape] = built
  built
}

const middle_weight = 1 << 20
const heaviest = 1 << 39

// A count that's this much rarer than the mean is a spot. That's about 4.4 deviations away.
const least_weight = middle_weight >> 14

// Returns the first count that's likely enough for a symbol, and the weights from there on.
fn Shape.weights(self) -> (Int, List<Int>) {
  claim never panics
  claim 0 <= result.0 <= @mean / one and 1 <= result.1.size < max_symbols
  claim every weight in result.1 { 1 <= weight <= heaviest }

  middle = @mean / one
  var weights: List<Int> = [middle_weight]
  if @variance == 0 { return (middle, weights) }

  var first = middle, weight = middle_weight
  while first > 0 and weights.size < max_symbols / 2 {
    // The weights may grow on the way down, but no faster than the counts fall.
    invariant weight * first <= middle_weight * middle

    weight = @weight_before(first, weight)
    if weight < least_weight { break }
    weights.push(weight)
    first -= 1
  }

  weights.reverse()
  weight = middle_weight
  while weights.size < max_symbols - 1 {
    weight = @weight_after(first + weights.size - 1, weight)
    if weight < least_weight { break }
    weights.push(weight)
  }

  (first, weights)
}

// Returns the weight of the count before this one. With a wide spread that may be the heavier.
fn Shape.weight_before(self, count: Int, weight: Int) -> Int {
  proved require @variance > 0, 1 <= count <= @mean / one, 1 <= weight, weight * count <= 1 << 28
  claim never panics
  claim 0 <= result <= heaviest and result * (count - 1) <= weight * count

  (rise, run) = @ratio(count - 1)
  Int(i128(weight) * run / rise)
}

// Returns the weight of the count after this one. Only the first step from the middle can be up.
fn Shape.weight_after(self, count: Int, weight: Int) -> Int {
  proved require @variance > 0, @mean / one <= count <= 512
  proved require 1 <= weight <= if count == @mean / one { middle_weight } else { heaviest }
  claim never panics
  claim result <= heaviest

  (rise, run) = @ratio(count)
  Int(i128(weight) * rise / run)
}

// How much likelier `count + 1` is than `count`, as a fraction.
fn Shape.ratio(self, count: Int) -> (Int, Int) {
  (count * one * @variance + @mean * (@mean - count * one), (count + 1) * one * @variance)
}
