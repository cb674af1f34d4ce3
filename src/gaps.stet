// Guesses which pixels are panel gaps or dead. A wrong guess costs bytes, but never changes a
// count.
import parallel
import ./image { Image }
import ./mask

// A shorter row or column could be all one value by chance.
const least_line = 16

// A marker that starts more runs than one for this many pixels is really part of the noise.
const pixels_per_marker_run = 50

// The values that detectors write where they have no count.
type Marker = negative | full_scale | zero

inline fn Marker.matches(self, pixel: i32) -> Bool {
  match self {
    :negative => pixel < 0
    :full_scale => pixel >> 1 == 65_535 >> 1
    :zero => pixel == 0
  }
}

// Masks the markers, and the rows and columns that are all one value.
pub fn find(image: Image) -> List<mask.Row> {
  in_use = parallel.map(Marker.all, marker => is_in_use(image, marker))
  is_flat_column = flat_columns(image)
  parallel.filled_by(image.height, y => {
    row = image.row(y)
    is_flat_row = row.size >= least_line and row.all(pixel => pixel == row[0])
    mask.Row.of(image.width, row, x => is_flat_row | is_flat_column[x] | is_marker(in_use, row[x]))
  })
}

inline fn is_marker(in_use: [Bool], pixel: i32) -> Bool {
  (in_use[Int(Marker.negative)] & Marker.negative.matches(pixel))
    | (in_use[Int(Marker.full_scale)] & Marker.full_scale.matches(pixel))
    | (in_use[Int(Marker.zero)] & Marker.zero.matches(pixel))
}

simd fn is_in_use(image: Image, marker: Marker) -> Bool {
  pixels = image.pixels
  if marker is :zero {
    // Where zeros are real counts, either they come with ones or they're most of the image.
    zeros = pixels.count(pixel => pixel == 0)
    if 16 * pixels.count(pixel => pixel == 1) > zeros or 2 * zeros > pixels.size { return false }
  }

  var runs = 0
  for y in 1..image.height {
    (above, row) = (image.row(y - 1), image.row(y))
    for x in 1..row.size {
      runs += Int(marker.matches(row[x]) & (row[x] != row[x - 1]) & (row[x] != above[x]))
    }
  }

  runs * pixels_per_marker_run <= pixels.size
}

simd fn flat_columns(image: Image) -> List<Bool> {
  var is_flat = List.filled(image.width, image.height >= least_line)
  top = image.row(0)
  for y in 1..image.height {
    row = image.row(y)
    for x in 0..row.size { is_flat[x] &= row[x] == top[x] }
  }

  is_flat
}
