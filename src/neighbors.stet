// Codes an image that has no useful rings, by predicting each pixel from those above and before it.
import ./adaptive { Number }
import ./mask
import ./range_coder { Coder }

// `edges` suits a clean picture. The others average over ever more pixels, as noisy counts need: a
// pixel moves the running average by 1 / 2^smoothing of its error. A packed file names a predictor
// by its position here.
pub table Predictor | smoothing: Int {
  edges             | 0
  near              | 0
  wide              | 2
  widest            | 4
}

const fraction_bits = 8

// Errors are coded by how large the nearby ones were, in steps of a third of a bit.
const roughness_per_context = 85
const contexts = 33 * 256 / roughness_per_context + 1

// Running averages around a pixel, with `fraction_bits` after the point.
type Nearby {
  value: Int = 0,
  roughness: Int = 0,  // Of log2(1 + error). Unlike the error itself, it soon forgets a hot pixel.
}

// Codes the rows of one strip, from the top.
pub type Model {
  predictor: Predictor,
  errors: List<Number>,
  rows_seen: Int = 0,

  // Column x is at x + 1, so that each has two neighbors. Up to the pixel that's being coded
  // they're from this row, and from there on they're from the row above.
  columns: List<Nearby>,
}

pub fn Model.new(predictor: Predictor, width: Int) -> Model {
  Model {
    predictor,
    errors: List.filled(contexts, Number()),
    columns: List.filled(width + 2, Nearby {}),
  }
}

// An Encoder reads the row's unmasked pixels, and a Decoder sets them.
pub fn Model.code_row<C: Coder>(edit self, edit coder: C, masked: mask.Row, edit pixels: [i32]) {
  for span in masked.spans() {
    @code_span(edit coder, span.start, edit pixels[span.start..span.end])
  }

  if masked.masked_pixels() < masked.width { @rows_seen += 1 }
}

fn Model.code_span<C: Coder>(edit self, edit coder: C, start: Int, edit pixels: [i32]) {
  edit columns = @columns[start..start + pixels.size + 2]
  is_first_row = @rows_seen == 0
  follows_edges = @predictor is :edges

  // An average can't be wide until there are enough rows above it.
  smoothing = min(@predictor.smoothing, @rows_seen.bit_width())
  roughness_smoothing = if is_first_row { 1 } else { max(smoothing, 2) }

  var left = columns[1], above_left = columns[1]
  for x, edit pixel in pixels {
    above = if is_first_row { left } else { columns[x + 1] }
    above_right = if is_first_row { left } else { columns[x + 2] }
    value = if follows_edges {
      plane_or_edge(left.value, above.value, above_left.value)
    } else {
      blend(left.value, above_left.value, above.value, above_right.value)
    }

    roughness = blend(left.roughness, above_left.roughness, above.roughness, above_right.roughness)
    guess = i32((value + (1 << (fraction_bits - 1))) >> fraction_bits)
    error = @errors[roughness / roughness_per_context].code_signed(edit coder, pixel -% guess)
    pixel = guess +% error

    left = Nearby {
      value: value + (((Int(pixel) << fraction_bits) - value) >> smoothing),
      roughness: roughness
        + ((rough_log2(Int(error).abs() + 1) - roughness) >> roughness_smoothing),
    }

    columns[x + 1] = left
    above_left = if is_first_row { left } else { above }
  }

  columns[pixels.size + 1] = left
}

inline fn blend(left: Int, above_left: Int, above: Int, above_right: Int) -> Int {
  (3 * left + above_left + 2 * above + 2 * above_right + 4) >> 3
}

// JPEG-LS's predictor: the plane through three neighbors, kept between the nearest two.
pub inline fn plane_or_edge(left: Int, above: Int, above_left: Int) -> Int {
  (left + above - above_left).clamp(min(left, above), max(left, above))
}

// Exact at powers of two, and a straight line between them.
inline fn rough_log2(number: Int) -> Int {
  whole = number.bit_width() - 1
  ((whole - 1) << fraction_bits) + ((number << fraction_bits) >> whole)
}
