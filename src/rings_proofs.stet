// What the claims in rings.stet are about.
part of rings

// Whether this is the forecast of the band that the pixel is in.
spec fn Lookup.is_for(self, forecast: Forecast, x: Coordinate, y: Coordinate) -> Bool {
  any band in 0..@forecasts.size {
    is_in_band(@pattern.bands, band, @geometry.step_of(x, y)) and forecast == @forecasts[band]
  }
}

// Whether this forecast expects the average of the pixel's band, scaled by its own sensitivity.
spec fn UnevenLookup.is_for(self, forecast: Forecast, x: Coordinate, y: Coordinate) -> Bool {
  root = @sensitivity.roots.pixels.get(y * @pattern.width + x) else return false
  any band in 0..@pattern.bands.size {
    is_in_band(@pattern.bands, band, @pattern.geometry.step_of(x, y))
      and forecast.average == average_count(@sensitivity.scaled(@pattern.bands[band].level, root))
  }
}

spec fn was_coded<C: Coder>(x: Int) -> Bool {
  any Model.code_pixel<C>(_, _, coded, _, _, _) returned _ { coded == x }
}

spec fn is_coded_up_to<C: Coder>(masked: mask.Row, end: Int) -> Bool {
  (every x in 0..end { masked.covers(x) or was_coded<C>(x) })
    and every Model.code_pixel<C>(_, _, x, _, _, _) returned _ { x < end }
}

// The rest say what coding a count does to a coder's interval, and to the model. An Encoder and a
// Decoder are both proved to do just that, which is why round_trip.stet can prove that they agree.
pub spec fn Model.interval_after_pixel(
  self,
  before: Interval,
  x: Int,
  forecast: Forecast,
  table: Table,
  pixel: i32,
) -> Interval {
  require 0 <= x < @width()

  if @is_beside_spot(x) {
    return @interval_beside_spot(before, x, forecast, table, pixel)
  }

  between = interval_after_count(before, forecast, table, pixel)
  if is_spot_count(forecast, pixel) {
    @interval_after_spot(between, x, forecast, pixel)
  } else {
    between
  }
}

pub spec fn Model.after_pixel(self, x: Int, forecast: Forecast, pixel: i32) -> Model {
  require 0 <= x < @width()

  if @is_beside_spot(x) { return @after_beside_spot(x, forecast, pixel) }
  if is_spot_count(forecast, pixel) { @after_spot(x, forecast, pixel) } else { self }
}

spec fn interval_after_count(
  before: Interval,
  forecast: Forecast,
  table: Table,
  pixel: i32,
) -> Interval {
  claim before.narrows_to(result)

  symbol = symbol_for(forecast, pixel)
  between = before.after_symbol(table, symbol)
  if symbol == forecast.spot_symbol or forecast.shift == 0 { return between }
  between.after_bits(forecast.shift, offset_of(forecast, pixel) % (1 << forecast.shift))
}

spec fn Model.interval_beside_spot(
  self,
  before: Interval,
  x: Int,
  forecast: Forecast,
  table: Table,
  pixel: i32,
) -> Interval {
  require 0 <= x < @width()

  between = @is_spot[@context(x)].interval_after(before, is_spot_count(forecast, pixel))
  if is_spot_count(forecast, pixel) {
    @interval_after_spot(between, x, forecast, pixel)
  } else {
    interval_after_count(between, forecast, table, pixel)
  }
}

spec fn Model.after_beside_spot(self, x: Int, forecast: Forecast, pixel: i32) -> Model {
  require 0 <= x < @width()

  is_spot = is_spot_count(forecast, pixel)
  flagged = Model {
    ..self,
    is_spot: @is_spot.with_item_at(@context(x), @is_spot[@context(x)].after(is_spot)),
  }

  if is_spot { flagged.after_spot(x, forecast, pixel) } else { flagged }
}

spec fn Model.interval_after_spot(
  self,
  before: Interval,
  x: Int,
  forecast: Forecast,
  pixel: i32,
) -> Interval {
  require 0 <= x < @width()
  claim before.narrows_to(result)

  (guess, brightness) = @guess_spot(x, forecast)
  @errors[brightness].interval_after(before, adaptive.distance(guess, pixel))
}

spec fn Model.after_spot(self, x: Int, forecast: Forecast, pixel: i32) -> Model {
  require 0 <= x < @width()

  (guess, brightness) = @guess_spot(x, forecast)
  Model {
    ..self,
    errors: @errors.with_item_at(
      brightness,
      @errors[brightness].after(adaptive.distance(guess, pixel)),
    ),
    current: @current.with_item_at(x + 1, pixel -% forecast.average),
  }
}
