// Finds the gaps that hide among real zeros, in a faint image. They only show once the bands are
// known, as runs of zeros where the bands expect many counts.
import ./banding
import ./bands { Band, Pattern }
import ./image { Image }
import ./mask

// In nats. It's more than a run costs to store, and chance gives it to one run in 10^13.
const least_surprise = 30.0

// The zeros up to a pixel, along its row or down its column.
type Streak { length: Int = 0, surprise: F64 = 0.0 }

// Takes the next pixel's surprise, which is negative if it isn't a zero. If that ends a blank,
// returns the blank's length. Zeros come at random, so this avoids branching on them.
inline fn Streak.extend(edit self, surprise: F64) -> Int {
  goes_on = Int(surprise >= 0.0)
  blank = @length * Int(@surprise >= least_surprise) * (1 - goes_on)
  self = Streak { length: (@length + 1) * goes_on, surprise: (@surprise + surprise) * F64(goes_on) }
  blank
}

// Returns the mask with the blanks added, or none if there aren't any.
pub fn add_to(masks: [mask.Row], image: Image, pattern: Pattern) -> List<mask.Row>? {
  claim if result is some(wider) { mask.is_mask_of(wider, image) }

  width = image.width
  by_band = pattern.bands.map(band => surprise_of_zero(band))
  by_step = pattern.band_by_step().map(band => by_band[band])
  var is_blank = List<Bool>(), columns = List.filled(width, Streak {})
  var steps = List.filled(width, u32(0))

  // The extra row and column end every streak.
  var surprises = List.filled(width + 1, -1.0)
  for y in 0..=image.height {
    surprises.fill(-1.0)
    if y < image.height and image.row(y).has(0) {
      row = image.row(y)
      pattern.geometry.row_steps(y, edit steps)
      for span in masks[y].spans() {
        for x in span.start..span.end { surprises[x] = [-1.0, by_step[steps[x]]][Int(row[x] == 0)] }
      }
    }

    var along_row = Streak {}
    for x, surprise in surprises {
      across = along_row.extend(surprise)
      down = if x < width { columns[x].extend(surprise) } else { 0 }
      if across + down == 0 { continue }

      is_blank.grow_to(image.pixels.size, false)
      for blank_x in x - across..x { is_blank[y * width + blank_x] = true }
      for blank_y in y - down..y { is_blank[blank_y * width + x] = true }
    }
  }

  if is_blank.is_empty() { return none }
  List.filled_by(image.height, y => {
    edit row = is_blank[y * width..][..width]
    for run in masks[y].runs { row[run.start..run.end].fill(true) }
    mask.Row.of(width, image.row(y), x => row[x])
  })
}

// Minus the logarithm of a zero's probability. A wide spread makes zeros likelier.
fn surprise_of_zero(band: Band) -> F64 {
  (mean, dispersion) = (banding.average_of(band.level), banding.dispersion_of(band.spread))
  if dispersion > 1.0 { mean * dispersion.ln() / (dispersion - 1.0) } else { mean }
}
