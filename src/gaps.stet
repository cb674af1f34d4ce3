// Guesses which pixels are panel gaps or dead. A wrong guess costs bytes, but never changes a
// count.
import parallel
import ./image { Image, Side }
import ./mask

// Beside a line whose value changes less often than this, another could be all one value by chance.
const least_changes = 16

// A marker that starts more segments than one for this many pixels is part of the noise. It's low
// because masking some noise costs 2% or so, and leaving a gap unmasked can lose the rings.
const pixels_per_marker_segment = 8

// A value that could be a count is only a marker if it's this many times as common as the next.
const least_excess = 16

// Values that a detector writes where it has no count.
type Marker { low: i32, high: i32 }

const negative = Marker { low: i32.min_value(), high: -1 }
const zero = Marker { low: 0, high: 0 }

// Wider pixels often keep these from a 16-bit detector, and may have larger counts too.
const full_16_bits = Marker { low: 65_534, high: 65_535 }

inline fn Marker.matches(self, pixel: i32) -> Bool { (@low <= pixel) & (pixel <= @high) }

// Masks the markers, and the rows and columns that are all one value. A marker that the user has
// `named` is masked however scattered it is.
pub fn find(image: Image, named: i32? = none) -> List<mask.Row> {
  claim mask.is_mask_of(result, image)
  claim if named is some(value) { mask.takes_all(result, image, value) }

  var markers = markers_in(image)
  if named is some(value) { markers.push(Marker { low: value, high: value }) }
  (row_changes, column_changes) = count_changes(image)
  (is_gap_row, is_gap_column) = (gap_lines(row_changes), gap_lines(column_changes))
  parallel.filled_by(
    image.height,
    y => mask_row(image.width, image.row(y), markers, is_gap_row[y], is_gap_column),
  )
}

fn mask_row(
  width: Side,
  row: [i32],
  markers: [Marker],
  is_gap_row: Bool,
  is_gap_column: [Bool],
) -> mask.Row {
  require row.size == width, is_gap_column.size == width
  claim result.matches(row)
  claim every x in 0..width {
    every marker in markers {
      if marker.matches(row[x]) { result.covers(x) }
    }
  }

  mask.Row.of(width, row, x => {
    is_gap_row | is_gap_column[x] | markers.any(marker => marker.matches(row[x]))
  })
}

fn markers_in(image: Image) -> List<Marker> {
  (zeros, largest) =
    parallel.both_complete(() => zero_marker(image.pixels), () => largest_marker(image.pixels))
  parallel
    .map([some(negative), some(full_16_bits), zeros, largest], candidate => {
      marker = try candidate
      if is_scattered(image, marker) { none } else { some(marker) }
    })
    .filter_map(marker => marker)
}

// Where zeros are real counts, either they come with ones or they're most of the image.
simd fn zero_marker(pixels: [i32]) -> Marker? {
  zeros = pixels.count(pixel => pixel == 0)
  ones = pixels.count(pixel => pixel == 1)
  if least_excess * ones > zeros or 2 * zeros > pixels.size { none } else { zero }
}

// A detector's full scale depends on its bits, and it may use the value below for bad pixels. Real
// counts thin out toward the largest.
simd fn largest_marker(pixels: [i32]) -> Marker? {
  var high = i32(0)
  for pixel in pixels { high = max(high, pixel) }
  if high <= 2 { return none }

  marker = Marker { low: high - 1, high }
  marked = pixels.count(pixel => marker.matches(pixel))
  below = pixels.count(pixel => pixel == marker.low - 1)
  if marked > least_excess * (below + 1) { marker } else { none }
}

simd fn is_scattered(image: Image, marker: Marker) -> Bool {
  var segments = 0
  for y in 1..image.height {
    (above, row) = (image.row(y - 1), image.row(y))
    for x in 1..row.size {
      segments += Int(marker.matches(row[x]) & (row[x] != row[x - 1]) & (row[x] != above[x]))
    }
  }

  segments * pixels_per_marker_segment > image.pixels.size
}

// Returns how often the value changes along each row, and down each column.
simd fn count_changes(image: Image) -> (List<u32>, List<u32>) {
  var by_row = List<u32>(), by_column = List.filled(image.width, u32(0))
  for y in 0..image.height {
    (above, row) = (image.row(max(y - 1, 0)), image.row(y))
    var changes = u32(0)
    for x in 1..row.size { changes += u32(row[x] != row[x - 1]) }
    for x in 0..row.size { by_column[x] += u32(row[x] != above[x]) }
    by_row.push(changes)
  }

  (by_row, by_column)
}

// A gap is a group of lines that never change, beside one that often does.
fn gap_lines(changes: [u32]) -> List<Bool> {
  var is_gap = List.filled(changes.size, false), start = 0
  for end in 0..=changes.size {
    if changes.get(end) == 0 { continue }
    has_busy_side = [start - 1, end].any(i => changes.get(i) is some(n) and n >= least_changes)
    is_gap[start..end].fill(has_busy_side)
    start = end + 1
  }

  is_gap
}
