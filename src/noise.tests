import crc
import math { tau }
import ./range_coder { Coder, Encoder }

// How many bits more than its entropy a count costs, when `probability` is the truth.
fn waste(level: Level, spread: Spread, probability: fn(F64) -> F64) -> F64 {
  var tables = Tables(max_rarity)
  forecast = tables.forecast(level, spread)
  var covered = 0.0, wasted = 0.0
  for symbol in 0..Int(forecast.spot_symbol) {
    coded = F64(tables.all[forecast.table].share(u8(symbol))) / F64(65_536 << forecast.shift)
    for low_bits in 0..1 << forecast.shift {
      truth = probability(F64(Int(forecast.lowest) + (symbol << forecast.shift) + low_bits))
      covered += truth
      if truth > 0.0 { wasted += truth * (truth / coded).log2() }
    }
  }

  expect covered > 0.999
  wasted
}

fn mean_of(level: Level) -> F64 { (F64(level) / 32.0).powi(2) }

test "pure counting noise costs its entropy, from the faintest band to the brightest" {
  level = each(1, 3, 10, 32, 100, 255, 256, 300, 511, 512, 700, 3000, 32_000)
  mean = mean_of(level)
  expect waste(level, 0, k => (k * mean.ln() - mean - (k + 1.0).ln_gamma()).exp()) < 0.005
}

test "a wider spread suits a negative binomial" {
  level = each(32, 100, 600)
  mean = mean_of(level)
  size = mean / 3.0  // The variance is four times the mean.
  wasted = waste(level, 8, k => {
    ways = (k + size).ln_gamma() - size.ln_gamma() - (k + 1.0).ln_gamma()
    (ways + size * F64(0.25).ln() + k * F64(0.75).ln()).exp()
  })

  expect wasted < 0.005
}

test "a bright band's spread suits a bell curve" {
  spread = each(-8, -1, 3, 17)
  mean = mean_of(10_000)
  variance = mean * (F64(spread) / 4.0).exp2()
  bell = waste(
    10_000,
    spread,
    k => (-(k - mean).powi(2) / (2.0 * variance)).exp() / (tau * variance).sqrt(),
  )
  expect bell < 0.005
}

fn expect_a_table(level: Level, spread: Spread, rarity: Rarity) {
  var tables = Tables(rarity)
  forecast = tables.forecast(level, spread)
  expect forecast.spot_symbol > 0 and tables.all[forecast.table].share(forecast.spot_symbol) > 0
}

test "whatever a file says, there's a table" (level: Level, spread: Spread, rarity: Rarity) {
  expect_a_table(level, spread, rarity)
}

test "there's a table for every spread, at the ends of the levels" {
  for spread in min_spread..=max_spread {
    for level in [0, 1, 2, 31, 32, 33, 255, 256, max_level] { expect_a_table(level, spread, 1) }
  }
}

// The pinned files only use a few of the tables. This digest is version 1's, so don't make it
// again.
test "every spread's tables are those that files were packed with" {
  var digest = u32(0)
  for spread in min_spread..=max_spread {
    var tables = Tables(1 + spread.floor_mod(max_rarity)), level = 0
    while level <= max_level {
      forecast = tables.forecast(level, spread)
      var encoder = Encoder()
      for symbol in 0..=forecast.spot_symbol {
        _ = encoder.symbol(tables.all[forecast.table], symbol)
      }

      digest = crc.crc32c(digest, "{forecast.average} {forecast.lowest} {forecast.shift}")
      digest = crc.crc32c(digest, encoder.finish())
      level += 1 + level / 8
    }
  }

  expect digest == 3_549_714_488
}
