// Codes rings on a detector whose pixels differ in sensitivity. Pixels of one band no longer share
// a forecast, so each strip makes the tables that it needs as it goes.
part of rings

pub type UnevenLookup {
  pub readonly pattern: Pattern,
  sensitivity: Frozen<Sensitivity>,
  band_by_step: List<u32>,
}
  claim @sensitivity.roots.width == @pattern.width and @sensitivity.roots.height == @pattern.height
  claim @band_by_step.size >= @pattern.geometry.step_limit(@pattern.width, @pattern.height)
  claim every step, band in @band_by_step { is_in_band(@pattern.bands, band, step) }

pub fn UnevenLookup.new(pattern: Pattern, sensitivity: Frozen<Sensitivity>) -> UnevenLookup {
  require sensitivity.roots.width == pattern.width, sensitivity.roots.height == pattern.height
  claim never panics
  claim result.pattern == pattern

  UnevenLookup { pattern, sensitivity, band_by_step: pattern.band_by_step() }
}

// An Encoder reads the row's unmasked pixels, and a Decoder sets them.
pub fn Model.code_uneven_row<C: Coder>(
  edit self,
  edit coder: C,
  lookup: UnevenLookup,
  edit tables: noise.Tables,
  y: Coordinate,
  masked: mask.Row,
  edit pixels: [i32],
) {
  require y < lookup.pattern.height, masked.width == lookup.pattern.width
  require @steps.size == masked.width, pixels.size == masked.width
  claim never panics
  claim @width() == old @width()

  // Each pixel outside the mask is coded once, by its own band and sensitivity, and no other pixel
  // is touched.
  claim before Model.code_pixel<C>(_, _, x, forecast, _, _) {
    0 <= x < masked.width
      and not masked.covers(x)
      and lookup.is_for(forecast, x, y)
      and every Model.code_pixel<C>(_, _, earlier, _, _, _) returned _ { earlier < x }
  }

  claim every x in 0..masked.width {
    if masked.covers(x) { pixels[x] == (old pixels)[x] } else { was_coded<C>(x) }
  }

  pattern = lookup.pattern
  roots = lookup.sensitivity.roots.row(y)
  pattern.geometry.row_steps(y, edit @steps)
  swap(edit @above, edit @current)
  @current.fill(0)
  spans = masked.spans()
  spec steps = @steps
  for i, span in spans {
    spec done = if i == 0 { 0 } else { spans[i - 1].end }

    invariant @steps == steps and is_coded_up_to<C>(masked, done)
    invariant every k in 0..masked.width { not masked.covers(k) or pixels[k] == (old pixels)[k] }

    for x in span.start..span.end {
      invariant @steps == steps and is_coded_up_to<C>(masked, x)
      invariant every k in 0..masked.width { not masked.covers(k) or pixels[k] == (old pixels)[k] }

      proof geometry.no_pixel_reaches_the_limit(
        pattern.geometry, pattern.width, pattern.height, x, y,
      )
      band = pattern.bands[lookup.band_by_step[@steps[x]]]
      forecast = tables.forecast(lookup.sensitivity.scaled(band.level, roots[x]), band.spread)
      pixels[x] = @code_pixel(edit coder, x, forecast, tables.all[forecast.table], pixels[x])
    }
  }
}
