// Codes each count by its band's table. A count that the table doesn't cover is a spot, and is
// coded from the spots beside it.
import ./adaptive { Flag, Number }
import ./bands { Pattern, is_in_band }
import ./geometry { Coordinate, Geometry }
import ./image { Side }
import ./mask
import ./neighbors { plane_or_edge }
import ./noise { Forecast, average_count }
import ./range_coder { Coder, Table }

// A pattern, made ready for coding. All strips share one.
pub type Lookup {
  pub readonly width: Side,
  pub readonly height: Side,
  geometry: Geometry,
  band_by_step: List<u32>,
  forecasts: List<Forecast>,
  tables: List<Table>,
  pattern: ProofOnly<Pattern>,
}
  claim @width == @pattern.width and @height == @pattern.height and @geometry == @pattern.geometry
  claim @band_by_step.size >= @geometry.step_limit(@width, @height)
  claim every step, band in @band_by_step { is_in_band(@pattern.bands, band, step) }
  claim @forecasts.size == @pattern.bands.size
  claim every i, forecast in @forecasts {
    forecast.average == average_count(@pattern.bands[i].level)
  }
  claim every forecast in @forecasts { forecast.is_in(@tables) }

pub fn Lookup.new(pattern: Pattern) -> Lookup {
  claim never panics
  claim result.pattern == pattern

  var tables = noise.Tables(pattern.rarity), forecasts = List<Forecast>()
  for i, band in pattern.bands {
    invariant forecasts.size == i and every forecast in forecasts { forecast.is_in(tables.all) }
    invariant every k, forecast in forecasts {
      forecast.average == average_count(pattern.bands[k].level)
    }

    forecasts.push(tables.forecast(band.level, band.spread))
  }

  Lookup {
    width: pattern.width,
    height: pattern.height,
    geometry: pattern.geometry,
    band_by_step: pattern.band_by_step(),
    forecasts,
    tables: tables.all,
    pattern: proof_only(pattern),
  }
}

// Whether this is the forecast of the band that the pixel is in.
spec fn Lookup.is_for(self, forecast: Forecast, x: Coordinate, y: Coordinate) -> Bool {
  any band in 0..@forecasts.size {
    is_in_band(@pattern.bands, band, @geometry.step_of(x, y)) and forecast == @forecasts[band]
  }
}

// Codes the rows of one strip, from the top.
pub type Model {
  steps: List<u32>,

  // How far each spot is from its band's average, or 0 for any other pixel. Column x is at x + 1.
  above: List<i32>,
  current: List<i32>,

  is_spot: List<Flag> = List.filled(16, Flag()),     // By which of the four neighbors are spots.
  errors: List<Number> = List.filled(17, Number()),  // By how bright they are.
}
  claim @above.size == @steps.size + 2 and @current.size == @steps.size + 2
  claim @is_spot.size == 16 and @errors.size == 17

pub spec fn Model.width(self) -> Int { @steps.size }

pub fn Model.new(width: Side) -> Model {
  claim result.width() == width

  no_spots = List.filled(width + 2, i32(0))
  Model { steps: List.filled(width, u32(0)), above: no_spots, current: no_spots }
}

// An Encoder reads the row's unmasked pixels, and a Decoder sets them.
pub fn Model.code_row<C: Coder>(
  edit self,
  edit coder: C,
  lookup: Lookup,
  y: Coordinate,
  masked: mask.Row,
  edit pixels: [i32],
) {
  require y < lookup.height, masked.width == lookup.width
  require @steps.size == masked.width, pixels.size == masked.width
  claim never panics
  claim @width() == old @width()

  // Each pixel outside the mask is coded once, by its own band, and no other pixel is touched.
  claim before Model.code_pixel<C>(_, _, x, forecast, _, _) {
    0 <= x < masked.width
      and not masked.covers(x)
      and lookup.is_for(forecast, x, y)
      and every Model.code_pixel<C>(_, _, earlier, _, _, _) returned _ { earlier < x }
  }

  claim every x in 0..masked.width {
    if masked.covers(x) { pixels[x] == (old pixels)[x] } else { was_coded<C>(x) }
  }

  lookup.geometry.row_steps(y, edit @steps)
  swap(edit @above, edit @current)
  @current.fill(0)
  spans = masked.spans()
  spec steps = @steps
  for i, span in spans {
    spec done = if i == 0 { 0 } else { spans[i - 1].end }

    invariant @steps == steps and is_coded_up_to<C>(masked, done)
    invariant every k in 0..masked.width { not masked.covers(k) or pixels[k] == (old pixels)[k] }

    for x in span.start..span.end {
      invariant @steps == steps and is_coded_up_to<C>(masked, x)
      invariant every k in 0..masked.width { not masked.covers(k) or pixels[k] == (old pixels)[k] }

      proof geometry.no_pixel_reaches_the_limit(lookup.geometry, lookup.width, lookup.height, x, y)
      forecast = lookup.forecasts[lookup.band_by_step[@steps[x]]]
      pixels[x] = @code_pixel(edit coder, x, forecast, lookup.tables[forecast.table], pixels[x])
    }
  }
}

spec fn was_coded<C: Coder>(x: Int) -> Bool {
  any Model.code_pixel<C>(_, _, coded, _, _, _) returned _ { coded == x }
}

spec fn is_coded_up_to<C: Coder>(masked: mask.Row, end: Int) -> Bool {
  (every x in 0..end { masked.covers(x) or was_coded<C>(x) })
    and every Model.code_pixel<C>(_, _, x, _, _, _) returned _ { x < end }
}

inline fn Model.code_pixel<C: Coder>(
  edit self,
  edit coder: C,
  x: Int,
  forecast: Forecast,
  table: Table,
  pixel: i32,
) -> i32 {
  proved require 0 <= x < @width(), table.size == forecast.spot_symbol + 1
  claim never panics
  claim @steps == old @steps

  if @current[x] | @above[x] | @above[x + 1] | @above[x + 2] != 0 {
    return @code_beside_spot(edit coder, x, forecast, table, pixel)
  }

  code_count(edit coder, forecast, table, pixel) else @code_spot(edit coder, x, forecast, pixel)
}

inline fn symbol_for(forecast: Forecast, pixel: i32) -> u8 {
  u8(min(u32.wrap(pixel -% forecast.lowest) >> forecast.shift, u32(forecast.spot_symbol)))
}

// Returns none for a spot, whose count is still to be coded.
inline fn code_count<C: Coder>(
  edit coder: C,
  forecast: Forecast,
  table: Table,
  pixel: i32,
) -> i32? {
  proved require table.size == forecast.spot_symbol + 1

  symbol = coder.symbol(table, symbol_for(forecast, pixel))
  if symbol == forecast.spot_symbol { return none }

  var offset = u32(symbol) << forecast.shift
  if forecast.shift > 0 {
    offset |= coder.bits(forecast.shift, u32.wrap(pixel -% forecast.lowest))
  }

  forecast.lowest +% i32.wrap(offset)
}

// Beside a spot, another is far likelier than the band's table says.
fn Model.code_beside_spot<C: Coder>(
  edit self,
  edit coder: C,
  x: Int,
  forecast: Forecast,
  table: Table,
  pixel: i32,
) -> i32 {
  proved require table.size == forecast.spot_symbol + 1

  var context = 0
  for excess in @around(x) { context = 2 * context + Int(excess != 0) }
  is_spot = @is_spot[context].code(edit coder, symbol_for(forecast, pixel) == forecast.spot_symbol)
  if not is_spot and code_count(edit coder, forecast, table, pixel) is some(count) { return count }
  @code_spot(edit coder, x, forecast, pixel)
}

fn Model.code_spot<C: Coder>(
  edit self,
  edit coder: C,
  x: Int,
  forecast: Forecast,
  pixel: i32,
) -> i32 {
  [left, above_left, above, above_right] = @around(x)
  brightest = max(max(left.abs(), above_left.abs()), max(above.abs(), above_right.abs()))
  guess = forecast.average +% i32(plane_or_edge(left, above, above_left))
  count = @errors[(brightest.bit_width() + 1) / 2].code_near(edit coder, guess, pixel)
  @current[x + 1] = count -% forecast.average
  count
}

fn Model.around(self, x: Int) -> [Int; 4] { [@current[x], @above[x], @above[x + 1], @above[x + 2]] }
