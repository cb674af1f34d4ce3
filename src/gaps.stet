// Guesses which pixels are panel gaps or dead. A wrong guess costs bytes, but never changes a
// count.
import parallel
import ./image { Image }
import ./mask

// Beside a line whose value changes less often than this, another could be all one value by chance.
const least_changes = 16

// A marker that starts more runs than one for this many pixels is really part of the noise.
const pixels_per_marker_run = 50

// The values that detectors write where they have no count.
type Marker = negative | full_scale | zero

inline fn Marker.matches(self, pixel: i32) -> Bool {
  match self {
    :negative => pixel < 0
    :full_scale => pixel >> 1 == 65_535 >> 1
    :zero => pixel == 0
  }
}

// Masks the markers, and the rows and columns that are all one value.
pub fn find(image: Image) -> List<mask.Row> {
  claim mask.is_mask_of(result, image)

  in_use = parallel.map(Marker.all, marker => is_in_use(image, marker))
  (row_changes, column_changes) = count_changes(image)
  (is_gap_row, is_gap_column) = (gap_lines(row_changes), gap_lines(column_changes))
  parallel.filled_by(image.height, y => {
    row = image.row(y)
    mask.Row.of(image.width, row, x => is_gap_row[y] | is_gap_column[x] | is_marker(in_use, row[x]))
  })
}

inline fn is_marker(in_use: [Bool], pixel: i32) -> Bool {
  (in_use[Int(Marker.negative)] & Marker.negative.matches(pixel))
    | (in_use[Int(Marker.full_scale)] & Marker.full_scale.matches(pixel))
    | (in_use[Int(Marker.zero)] & Marker.zero.matches(pixel))
}

simd fn is_in_use(image: Image, marker: Marker) -> Bool {
  pixels = image.pixels
  if marker is :zero {
    // Where zeros are real counts, either they come with ones or they're most of the image.
    zeros = pixels.count(pixel => pixel == 0)
    if 16 * pixels.count(pixel => pixel == 1) > zeros or 2 * zeros > pixels.size { return false }
  }

  var runs = 0
  for y in 1..image.height {
    (above, row) = (image.row(y - 1), image.row(y))
    for x in 1..row.size {
      runs += Int(marker.matches(row[x]) & (row[x] != row[x - 1]) & (row[x] != above[x]))
    }
  }

  runs * pixels_per_marker_run <= pixels.size
}

// Returns how often the value changes along each row, and down each column.
simd fn count_changes(image: Image) -> (List<u32>, List<u32>) {
  var by_row = List<u32>(), by_column = List.filled(image.width, u32(0))
  for y in 0..image.height {
    (above, row) = (image.row(max(y - 1, 0)), image.row(y))
    var changes = u32(0)
    for x in 1..row.size { changes += u32(row[x] != row[x - 1]) }
    for x in 0..row.size { by_column[x] += u32(row[x] != above[x]) }
    by_row.push(changes)
  }

  (by_row, by_column)
}

// A gap is a group of lines that never change, beside one that often does.
fn gap_lines(changes: [u32]) -> List<Bool> {
  var is_gap = List.filled(changes.size, false), start = 0
  for end in 0..=changes.size {
    if changes.get(end) == 0 { continue }
    has_busy_side = [start - 1, end].any(i => changes.get(i) is some(n) and n >= least_changes)
    is_gap[start..end].fill(has_busy_side)
    start = end + 1
  }

  is_gap
}
