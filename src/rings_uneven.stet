// Codes rings on a detector whose pixels differ in sensitivity. Pixels of one band no longer share
// a forecast, so each strip makes the tables that it needs as it goes.
part of rings

pub type UnevenLookup {
  pub readonly pattern: Pattern,
  sensitivity: Frozen<Sensitivity>,
  band_by_step: List<u32>,
}
  claim @sensitivity.roots.width == @pattern.width and @sensitivity.roots.height == @pattern.height
  claim @band_by_step.size >= @pattern.geometry.step_limit(@pattern.width, @pattern.height)
  claim every step, band in @band_by_step { is_in_band(@pattern.bands, band, step) }

pub fn UnevenLookup.new(pattern: Pattern, sensitivity: Frozen<Sensitivity>) -> UnevenLookup {
  require sensitivity.roots.width == pattern.width, sensitivity.roots.height == pattern.height
  claim never panics
  claim result.pattern == pattern

  UnevenLookup { pattern, sensitivity, band_by_step: pattern.band_by_step() }
}

// An Encoder reads the row's unmasked pixels, and a Decoder sets them.
pub fn Model.code_uneven_row<C: Coder>(
  edit self,
  edit coder: C,
  lookup: UnevenLookup,
  edit tables: noise.Tables,
  y: Coordinate,
  masked: mask.Row,
  edit pixels: [i32],
) {
  require y < lookup.pattern.height, masked.width == lookup.pattern.width
  require @steps.size == masked.width, pixels.size == masked.width
  claim never panics
  claim @width() == old @width()

  pattern = lookup.pattern
  roots = lookup.sensitivity.roots.row(y)
  pattern.geometry.row_steps(y, edit @steps)
  swap(edit @above, edit @current)
  @current.fill(0)
  for span in masked.spans() {
    for x in span.start..span.end {
      band = pattern.bands[lookup.band_by_step[@steps[x]]]
      forecast = tables.forecast(lookup.sensitivity.scaled(band.level, roots[x]), band.spread)
      pixels[x] = @code_pixel(edit coder, x, forecast, tables.all[forecast.table], pixels[x])
    }
  }
}
