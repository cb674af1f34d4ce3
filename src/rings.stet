// Codes each count by its band's table. A count that the table doesn't cover is a spot, and is
// coded from the spots beside it.
part rings_proofs, rings_uneven

import ./adaptive { Flag, Number }
import ./bands { Pattern, is_in_band }
import ./geometry { Coordinate, Geometry }
import ./image { Side }
import ./mask
import ./neighbors { plane_or_edge }
import ./noise { Forecast, average_count }
import ./range_coder { Coder, Interval, Table, is_bound_for }
import ./sensitivity { Sensitivity }

// A pattern, made ready for coding. All strips share one.
pub type Lookup {
  pub readonly width: Side,
  pub readonly height: Side,
  geometry: Geometry,
  band_by_step: List<u32>,
  forecasts: List<Forecast>,
  tables: List<Table>,
  pattern: ProofOnly<Pattern>,
}
  claim @width == @pattern.width and @height == @pattern.height and @geometry == @pattern.geometry
  claim @band_by_step.size >= @geometry.step_limit(@width, @height)
  claim every step, band in @band_by_step { is_in_band(@pattern.bands, band, step) }
  claim @forecasts.size == @pattern.bands.size
  claim every i, forecast in @forecasts {
    forecast.average == average_count(@pattern.bands[i].level)
  }
  claim every forecast in @forecasts { forecast.is_in(@tables) }

pub fn Lookup.new(pattern: Pattern) -> Lookup {
  claim never panics
  claim result.pattern == pattern

  var tables = noise.Tables(pattern.rarity), forecasts = List<Forecast>()
  for i, band in pattern.bands {
    invariant forecasts.size == i and every forecast in forecasts { forecast.is_in(tables.all) }

    forecasts.push(tables.forecast(band.level, band.spread))
  }

  Lookup {
    width: pattern.width,
    height: pattern.height,
    geometry: pattern.geometry,
    band_by_step: pattern.band_by_step(),
    forecasts,
    tables: tables.all,
    pattern: proof_only(pattern),
  }
}

// Codes the rows of one strip, from the top.
pub type Model {
  steps: List<u32>,

  // How far each spot is from its band's average, or 0 for any other pixel. Column x is at x + 1.
  above: List<i32>,
  current: List<i32>,

  is_spot: List<Flag> = List.filled(16, Flag()),     // By which of the four neighbors are spots.
  errors: List<Number> = List.filled(17, Number()),  // By how bright they are.
}
  claim @above.size == @steps.size + 2 and @current.size == @steps.size + 2
  claim @is_spot.size == 16 and @errors.size == 17

pub spec fn Model.width(self) -> Int { @steps.size }

pub fn Model.new(width: Side) -> Model {
  claim result.width() == width

  no_spots = List.filled(width + 2, i32(0))
  Model { steps: List.filled(width, u32(0)), above: no_spots, current: no_spots }
}

// An Encoder reads the row's unmasked pixels, and a Decoder sets them.
pub fn Model.code_row<C: Coder>(
  edit self,
  edit coder: C,
  lookup: Lookup,
  y: Coordinate,
  masked: mask.Row,
  edit pixels: [i32],
) {
  require y < lookup.height, masked.width == lookup.width
  require @steps.size == masked.width, pixels.size == masked.width
  claim never panics
  claim @width() == old @width()

  // Each pixel outside the mask is coded once, by its own band, and no other pixel is touched.
  claim before Model.code_pixel<C>(_, _, x, forecast, _, _) {
    0 <= x < masked.width
      and not masked.covers(x)
      and lookup.is_for(forecast, x, y)
      and every Model.code_pixel<C>(_, _, earlier, _, _, _) returned _ { earlier < x }
  }

  claim every x in 0..masked.width {
    if masked.covers(x) { pixels[x] == (old pixels)[x] } else { was_coded<C>(x) }
  }

  lookup.geometry.row_steps(y, edit @steps)
  swap(edit @above, edit @current)
  @current.fill(0)
  spans = masked.spans()
  spec steps = @steps
  for i, span in spans {
    spec done = if i == 0 { 0 } else { spans[i - 1].end }

    invariant @steps == steps and is_coded_up_to<C>(masked, done)
    invariant every k in 0..masked.width { not masked.covers(k) or pixels[k] == (old pixels)[k] }

    for x in span.start..span.end {
      invariant @steps == steps and is_coded_up_to<C>(masked, x)
      invariant every k in 0..masked.width { not masked.covers(k) or pixels[k] == (old pixels)[k] }

      proof geometry.no_pixel_reaches_the_limit(lookup.geometry, lookup.width, lookup.height, x, y)
      forecast = lookup.forecasts[lookup.band_by_step[@steps[x]]]
      pixels[x] = @code_pixel(edit coder, x, forecast, lookup.tables[forecast.table], pixels[x])
    }
  }
}

pub inline fn Model.code_pixel<C: Coder>(
  edit self,
  edit coder: C,
  x: Int,
  forecast: Forecast,
  table: Table,
  pixel: i32,
) -> i32 {
  proved require 0 <= x < @width(), table.size == forecast.spot_symbol + 1
  claim never panics
  claim coder.source() == (old coder).source() and @steps == old @steps
  claim every value: i32 {
    next = (old self).interval_after_pixel((old coder).interval(), x, forecast, table, value)
    if is_bound_for(coder, next, pixel == value) {
      result == value
        and coder.interval() == next
        and self == (old self).after_pixel(x, forecast, value)
    }
  }

  if @is_beside_spot(x) {
    return @code_beside_spot(edit coder, x, forecast, table, pixel)
  }

  code_count(edit coder, forecast, table, pixel) else @code_spot(edit coder, x, forecast, pixel)
}

inline fn offset_of(forecast: Forecast, pixel: i32) -> u32 { u32.wrap(pixel -% forecast.lowest) }

inline fn symbol_for(forecast: Forecast, pixel: i32) -> u8 {
  u8(min(offset_of(forecast, pixel) >> forecast.shift, u32(forecast.spot_symbol)))
}

inline fn is_spot_count(forecast: Forecast, pixel: i32) -> Bool {
  symbol_for(forecast, pixel) == forecast.spot_symbol
}

// Returns none for a spot, whose count is still to be coded.
inline fn code_count<C: Coder>(
  edit coder: C,
  forecast: Forecast,
  table: Table,
  pixel: i32,
) -> i32? {
  proved require table.size == forecast.spot_symbol + 1
  claim coder.source() == (old coder).source()
  claim every value: i32 {
    next = interval_after_count((old coder).interval(), forecast, table, value)
    if is_bound_for(coder, next, pixel == value) {
      coder.interval() == next
        and result == if is_spot_count(forecast, value) { none } else { some(value) }
    }
  }

  spec start = coder.interval()
  symbol = coder.symbol(table, symbol_for(forecast, pixel))
  prove every value: i32 {
    if is_bound_for(coder, interval_after_count(start, forecast, table, value), pixel == value) {
      symbol == symbol_for(forecast, value)
        and coder.interval() == start.after_symbol(table, symbol)
    }
  }

  if symbol == forecast.spot_symbol { return none }

  bits = if forecast.shift > 0 { coder.bits(forecast.shift, offset_of(forecast, pixel)) } else { 0 }
  count_from(forecast, symbol, bits)
}

inline fn count_from(forecast: Forecast, symbol: u8, bits: u32) -> i32 {
  proved require symbol < forecast.spot_symbol, bits < 1 << forecast.shift
  claim never panics
  claim every value: i32 {
    if symbol == symbol_for(forecast, value)
        and bits == offset_of(forecast, value) % (1 << forecast.shift) {
      result == value
    }
  }

  forecast.lowest +% i32.wrap((u32(symbol) << forecast.shift) | bits)
}

// Beside a spot, another is far likelier than the band's table says.
fn Model.code_beside_spot<C: Coder>(
  edit self,
  edit coder: C,
  x: Int,
  forecast: Forecast,
  table: Table,
  pixel: i32,
) -> i32 {
  proved require table.size == forecast.spot_symbol + 1, 0 <= x < @width()
  claim coder.source() == (old coder).source() and @steps == old @steps
  claim every value: i32 {
    next = (old self).interval_beside_spot((old coder).interval(), x, forecast, table, value)
    if is_bound_for(coder, next, pixel == value) {
      result == value
        and coder.interval() == next
        and self == (old self).after_beside_spot(x, forecast, value)
    }
  }

  context = @context(x)
  is_spot = @is_spot[context].code(edit coder, is_spot_count(forecast, pixel))
  if not is_spot and code_count(edit coder, forecast, table, pixel) is some(count) { return count }
  @code_spot(edit coder, x, forecast, pixel)
}

fn Model.code_spot<C: Coder>(
  edit self,
  edit coder: C,
  x: Int,
  forecast: Forecast,
  pixel: i32,
) -> i32 {
  proved require 0 <= x < @width()
  claim coder.source() == (old coder).source() and @steps == old @steps
  claim every value: i32 {
    next = (old self).interval_after_spot((old coder).interval(), x, forecast, value)
    if is_bound_for(coder, next, pixel == value) {
      result == value
        and coder.interval() == next
        and self == (old self).after_spot(x, forecast, value)
    }
  }

  (guess, brightness) = @guess_spot(x, forecast)
  count = @errors[brightness].code_near(edit coder, guess, pixel)
  @current[x + 1] = count -% forecast.average
  count
}

// Returns the likeliest count, and which model of errors suits it.
fn Model.guess_spot(self, x: Int, forecast: Forecast) -> (i32, Int) {
  require 0 <= x < @steps.size
  claim never panics
  claim 0 <= result.1 < 17

  [left, above_left, above, above_right] = @around(x)
  brightest = max(max(left.abs(), above_left.abs()), max(above.abs(), above_right.abs()))
  (forecast.average +% i32(plane_or_edge(left, above, above_left)), (brightest.bit_width() + 1) / 2)
}

fn Model.context(self, x: Int) -> Int {
  require 0 <= x < @steps.size
  claim never panics
  claim 0 <= result < 16

  [a, b, c, d] = @around(x)
  8 * Int(a != 0) + 4 * Int(b != 0) + 2 * Int(c != 0) + Int(d != 0)
}

fn Model.around(self, x: Int) -> [Int; 4] { [@current[x], @above[x], @above[x + 1], @above[x + 2]] }

inline fn Model.is_beside_spot(self, x: Int) -> Bool {
  proved require 0 <= x < @width()
  claim never panics

  @current[x] | @above[x] | @above[x + 1] | @above[x + 2] != 0
}
