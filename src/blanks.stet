// Finds the gaps that hide among real zeros, in a faint image. They show as blanks, which are
// lines of zeros where many counts are expected.
import ./banding
import ./bands { Band, Pattern }
import ./image { Image, max_side }
import ./mask

// In nats. It's more than a segment costs to store, and chance gives it to one line in 10^13.
const least_surprise = 30.0

// The zeros up to a pixel, along its row or down its column.
type Streak { length: Int = 0, surprise: F64 = 0.0 }

// Takes the next pixel's surprise, which is negative if it isn't a zero. If that ends a blank,
// returns the blank's length. Zeros come at random, so this avoids branching on them.
inline fn Streak.extend(edit self, surprise: F64) -> Int {
  goes_on = Int(surprise >= 0.0)
  blank = @length * Int(@surprise >= least_surprise) * (1 - goes_on)
  self = Streak { length: (@length + 1) * goes_on, surprise: (@surprise + surprise) * F64(goes_on) }
  blank
}

// Returns the mask with the blanks added, or none if there aren't any. The bands say what to
// expect.
pub fn add_to(masks: [mask.Row], image: Image, pattern: Pattern) -> List<mask.Row>? {
  claim if result is some(wider) { mask.is_mask_of(wider, image) }
  claim if mask.is_mask_of(masks, image) and result is some(wider) { mask.is_within(masks, wider) }

  by_band = pattern.bands.map(band => surprise_of_zero(band))
  by_step = pattern.band_by_step().map(band => by_band[band])
  var steps = List.filled(image.width, u32(0))
  add_surprising(masks, image, (y, edit if_zero) => {
    pattern.geometry.row_steps(y, edit steps)
    for x, step in steps { if_zero[x] = by_step[step] }
  })
}

// Blanks that cover less than one pixel in this many don't mislead the search.
const pixels_per_void_pixel = 32

// Where fewer than one count in this many is a 1, hardly any would be a 0.
const counts_per_one = 1000

// A void is a blank so large that the search takes its edge for a ring, and the bands then expect
// its zeros. So this expects counts to be spread evenly. It's only a guess, since the space between
// real rings can be as empty. Returns none if there's no sign of a void.
pub fn add_voids(masks: [mask.Row], image: Image) -> List<mask.Row>? {
  claim if result is some(wider) { mask.is_mask_of(wider, image) }
  claim if mask.is_mask_of(masks, image) and result is some(wider) { mask.is_within(masks, wider) }

  unmasked = sum_over_spans(masks, image, pixels => pixels.size)
  zeros = sum_over_spans(masks, image, pixels => pixels.count(pixel => pixel == 0))
  if zeros == 0 or zeros == unmasked { return none }

  even_surprise = (F64(unmasked) / F64(zeros)).ln()
  length = (least_surprise / even_surprise).ceil().to_int_clamped(1, max_side)
  empty = sum_over_spans(masks, image, pixels => pixels_in_empty_chunks(pixels, length))
  if empty * pixels_per_void_pixel < unmasked { return none }

  ones = sum_over_spans(masks, image, pixels => pixels.count(pixel => pixel == 1))
  surprise = if ones * counts_per_one < unmasked - zeros { least_surprise } else { even_surprise }
  add_surprising(masks, image, (_, edit if_zero) => if_zero.fill(surprise))
}

fn pixels_in_empty_chunks(pixels: [i32], length: Int) -> Int {
  var empty = 0
  for chunk in pixels.chunks(length) {
    if chunk.size == length and chunk.all(pixel => pixel == 0) { empty += length }
  }

  empty
}

inline fn sum_over_spans(masks: [mask.Row], image: Image, measure: fn([i32]) -> Int) -> Int {
  var sum = 0
  for y, masked in masks {
    for span in masked.spans() { sum += measure(image.row(y)[span.start..span.end]) }
  }

  sum
}

// `set_row` is given a row's number, and sets how surprising a zero would be in each column.
fn add_surprising(
  masks: [mask.Row],
  image: Image,
  set_row: fn(Int, edit [F64]),
) -> List<mask.Row>? {
  claim if result is some(wider) { mask.is_mask_of(wider, image) }
  claim if mask.is_mask_of(masks, image) and result is some(wider) { mask.is_within(masks, wider) }

  width = image.width
  var is_blank = List<Bool>(), columns = List.filled(width, Streak {})
  var if_zero = List.filled(width, 0.0)

  // The extra row and column end every streak.
  var surprises = List.filled(width + 1, -1.0)
  for y in 0..=image.height {
    surprises.fill(-1.0)
    if y < image.height and image.row(y).has(0) {
      row = image.row(y)
      set_row(y, edit if_zero)
      for span in masks[y].spans() {
        for x in span.start..span.end { surprises[x] = [-1.0, if_zero[x]][Int(row[x] == 0)] }
      }
    }

    var along_row = Streak {}
    for x, surprise in surprises {
      across = along_row.extend(surprise)
      down = if x < width { columns[x].extend(surprise) } else { 0 }
      if across + down == 0 { continue }

      is_blank.grow_to(image.pixels.size, false)
      for blank_x in x - across..x { is_blank[y * width + blank_x] = true }
      for blank_y in y - down..y { is_blank[blank_y * width + x] = true }
    }
  }

  if is_blank.is_empty() { return none }
  List.filled_by(image.height, y => widened(masks[y], image.row(y), is_blank[y * width..][..width]))
}

fn widened(masked: mask.Row, pixels: [i32], is_blank: [Bool]) -> mask.Row {
  require pixels.size == masked.width, is_blank.size == masked.width
  claim result.matches(pixels)
  claim every x in 0..masked.width {
    if masked.covers(x) { result.covers(x) }
  }

  var is_masked = copy is_blank
  for i, segment in masked.segments {
    invariant every done in masked.segments[..i] {
      every x in done.start..done.end { is_masked[x] }
    }

    is_masked[segment.start..segment.end].fill(true)
  }

  mask.Row.of(masked.width, pixels, x => is_masked[x])
}

// Minus the logarithm of a zero's probability. A wide spread makes zeros likelier.
fn surprise_of_zero(band: Band) -> F64 {
  (mean, dispersion) = (banding.average_of(band.level), banding.dispersion_of(band.spread))
  if dispersion > 1.0 { mean * dispersion.ln() / (dispersion - 1.0) } else { mean }
}
