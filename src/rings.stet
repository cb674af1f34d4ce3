// Codes each count by its band's table. A count that the table doesn't cover is a spot, and is
// coded from the spots beside it.
import ./adaptive { Flag, Number }
import ./bands { Pattern }
import ./geometry { Geometry }
import ./mask
import ./neighbors { plane_or_edge }
import ./noise { Forecast }
import ./range_coder { Coder, Table }

// A pattern, made ready for coding. All strips share one.
pub type Lookup {
  geometry: Geometry,
  band_by_step: List<u32>,
  forecasts: List<Forecast>,
  tables: List<Table>,
}
  claim every forecast in @forecasts { forecast.is_in(@tables) }

pub fn Lookup.new(pattern: Pattern) -> Lookup {
  var tables = noise.Tables(pattern.rarity), forecasts = List<Forecast>()
  for band in pattern.bands {
    invariant every forecast in forecasts { forecast.is_in(tables.all) }

    forecasts.push(tables.forecast(band.level, band.spread))
  }

  Lookup {
    geometry: pattern.geometry,
    band_by_step: pattern.band_by_step(),
    forecasts,
    tables: tables.all,
  }
}

// Codes the rows of one strip, from the top.
pub type Model {
  steps: List<u32>,

  // How far each spot is from its band's average, or 0 for any other pixel. Column x is at x + 1.
  above: List<i32>,
  current: List<i32>,

  is_spot: List<Flag> = List.filled(16, Flag()),     // By which of the four neighbors are spots.
  errors: List<Number> = List.filled(17, Number()),  // By how bright they are.
}

pub fn Model.new(width: Int) -> Model {
  no_spots = List.filled(width + 2, i32(0))
  Model { steps: List.filled(width, u32(0)), above: no_spots, current: no_spots }
}

// An Encoder reads the row's unmasked pixels, and a Decoder sets them.
pub fn Model.code_row<C: Coder>(
  edit self,
  edit coder: C,
  lookup: Lookup,
  y: Int,
  masked: mask.Row,
  edit pixels: [i32],
) {
  lookup.geometry.row_steps(y, edit @steps)
  swap(edit @above, edit @current)
  @current.fill(0)
  masked.each_span((start, end) => {
    for x in start..end {
      forecast = lookup.forecasts[lookup.band_by_step[@steps[x]]]
      table = lookup.tables[forecast.table]
      pixels[x] = if @current[x] | @above[x] | @above[x + 1] | @above[x + 2] == 0 {
        code_count(edit coder, forecast, table, pixels[x])
          else @code_spot(edit coder, x, forecast, pixels[x])
      } else {
        @code_beside_spot(edit coder, x, forecast, table, pixels[x])
      }
    }
  })
}

inline fn symbol_for(forecast: Forecast, pixel: i32) -> u8 {
  u8(min(u32.wrap(pixel -% forecast.lowest) >> forecast.shift, u32(forecast.spot_symbol)))
}

// Returns none for a spot, whose count is still to be coded.
inline fn code_count<C: Coder>(
  edit coder: C,
  forecast: Forecast,
  table: Table,
  pixel: i32,
) -> i32? {
  proved require table.size == forecast.spot_symbol + 1

  symbol = coder.symbol(table, symbol_for(forecast, pixel))
  if symbol == forecast.spot_symbol { return none }

  var offset = u32(symbol) << forecast.shift
  if forecast.shift > 0 {
    offset |= coder.bits(forecast.shift, u32.wrap(pixel -% forecast.lowest))
  }

  forecast.lowest +% i32.wrap(offset)
}

// Beside a spot, another is far likelier than the band's table says.
fn Model.code_beside_spot<C: Coder>(
  edit self,
  edit coder: C,
  x: Int,
  forecast: Forecast,
  table: Table,
  pixel: i32,
) -> i32 {
  proved require table.size == forecast.spot_symbol + 1

  var context = 0
  for excess in @around(x) { context = 2 * context + Int(excess != 0) }
  is_spot = @is_spot[context].code(edit coder, symbol_for(forecast, pixel) == forecast.spot_symbol)
  if not is_spot and code_count(edit coder, forecast, table, pixel) is some(count) { return count }
  @code_spot(edit coder, x, forecast, pixel)
}

fn Model.code_spot<C: Coder>(
  edit self,
  edit coder: C,
  x: Int,
  forecast: Forecast,
  pixel: i32,
) -> i32 {
  [left, above_left, above, above_right] = @around(x)
  brightest = max(max(left.abs(), above_left.abs()), max(above.abs(), above_right.abs()))
  guess = forecast.average +% i32(plane_or_edge(left, above, above_left))
  count = guess +% @errors[(brightest.bit_width() + 1) / 2].code_signed(edit coder, pixel -% guess)
  @current[x + 1] = count -% forecast.average
  count
}

fn Model.around(self, x: Int) -> [Int; 4] { [@current[x], @above[x], @above[x + 1], @above[x + 2]] }
