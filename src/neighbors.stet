// Codes an image that has no useful rings, by predicting each pixel from those above and before it.
import ./adaptive { Number }
import ./image { Side, max_side }
import ./mask
import ./range_coder { Coder }

// `edges` suits a clean picture. The others average over ever more pixels, as noisy counts need: a
// pixel moves the running average by 1 / 2^smoothing of its error. A packed file names a predictor
// by its position here.
pub table Predictor | smoothing: Int {
  edges             | 0
  near              | 0
  wide              | 2
  widest            | 4
}

const fraction_bits = 8

// Errors are coded by how large the nearby ones were, in steps of a third of a bit.
const roughness_per_context = 85
const contexts = 33 * 256 / roughness_per_context + 1

// Running averages around a pixel, with `fraction_bits` after the point.
type Nearby {
  value: Value = 0,
  roughness: Roughness = 0,  // Of log2(1 + error). Unlike the error, it soon forgets a hot pixel.
}

type Value = Int where -(1 << 39) <= it <= (1 << 39) - (1 << fraction_bits)
type Roughness = Int where 0 <= it <= 31 << fraction_bits

// Codes the rows of one strip, from the top.
pub type Model {
  predictor: Predictor,
  errors: List<Number>,
  rows_seen: Size = 0,

  // Column x is at x + 1, so that each has two neighbors. Up to the pixel that's being coded
  // they're from this row, and from there on they're from the row above.
  columns: List<Nearby>,
}
  claim @errors.size == contexts

pub spec fn Model.width(self) -> Int { @columns.size - 2 }
pub spec fn Model.rows(self) -> Int { @rows_seen }

pub fn Model.new(predictor: Predictor, width: Side) -> Model {
  claim result.width() == width and result.rows() == 0

  Model {
    predictor,
    errors: List.filled(contexts, Number()),
    columns: List.filled(width + 2, Nearby {}),
  }
}

// An Encoder reads the row's unmasked pixels, and a Decoder sets them.
pub fn Model.code_row<C: Coder>(edit self, edit coder: C, masked: mask.Row, edit pixels: [i32]) {
  require @columns.size == masked.width + 2, pixels.size == masked.width, @rows_seen < max_side
  claim never panics
  claim @width() == old @width() and @rows() <= old @rows() + 1
  claim every x in 0..masked.width { not masked.covers(x) or pixels[x] == (old pixels)[x] }

  spans = masked.spans()
  for span in spans {
    @code_span(edit coder, span.start, edit pixels[span.start..span.end])
  }

  if not spans.is_empty() { @rows_seen += 1 }
}

fn Model.code_span<C: Coder>(edit self, edit coder: C, start: Size, edit pixels: [i32]) {
  proved require start + pixels.size <= @width()
  claim never panics
  claim @width() == old @width() and @rows_seen == old @rows_seen

  edit columns = @columns[start..start + pixels.size + 2]
  is_first_row = @rows_seen == 0
  follows_edges = @predictor is :edges

  // An average can't be wide until there are enough rows above it.
  smoothing = min(@predictor.smoothing, @rows_seen.bit_width())
  roughness_smoothing = if is_first_row { 1 } else { max(smoothing, 2) }

  var left = columns[1], above_left = columns[1]
  for x, edit pixel in pixels {
    above = if is_first_row { left } else { columns[x + 1] }
    above_right = if is_first_row { left } else { columns[x + 2] }
    value = if follows_edges {
      plane_or_edge(left.value, above.value, above_left.value)
    } else {
      blend(left.value, above_left.value, above.value, above_right.value)
    }

    roughness = blend(left.roughness, above_left.roughness, above.roughness, above_right.roughness)
    guess = i32((value + (1 << (fraction_bits - 1))) >> fraction_bits)
    pixel = @errors[roughness / roughness_per_context].code_near(edit coder, guess, pixel)
    left = Nearby {
      value: moved(value, Int(pixel) << fraction_bits, smoothing),
      roughness: moved(roughness, rough_log2(Int(pixel -% guess).abs() + 1), roughness_smoothing),
    }

    columns[x + 1] = left
    above_left = if is_first_row { left } else { above }
  }

  columns[pixels.size + 1] = left
}

// Moves an average by 1 / 2^smoothing of the way to a new number.
inline fn moved(average: Int, number: Int, smoothing: Int) -> Int {
  proved require 0 <= smoothing <= 4, average.abs() <= 1 << 39, number.abs() <= 1 << 39
  claim never panics
  claim min(average, number) <= result <= max(average, number)

  average + ((number - average) >> smoothing)
}

inline fn blend(left: Int, above_left: Int, above: Int, above_right: Int) -> Int {
  (3 * left + above_left + 2 * above + 2 * above_right + 4) >> 3
}

// JPEG-LS's predictor: the plane through three neighbors, kept between the nearest two.
pub inline fn plane_or_edge(left: Int, above: Int, above_left: Int) -> Int {
  (left + above - above_left).clamp(min(left, above), max(left, above))
}

// Exact at powers of two, and a straight line between them.
inline fn rough_log2(number: Int) -> Roughness {
  proved require 1 <= number <= (1 << 31) + 1
  claim never panics

  whole = number.bit_width() - 1
  fraction = (number << fraction_bits) >> whole
  prove 256 <= fraction < 512 and (whole < 31 or fraction == 256)
  ((whole - 1) << fraction_bits) + fraction
}
