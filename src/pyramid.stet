// The image at ever coarser scales, for the search. Faint rings stand out in large cells, and sharp
// ones are best placed in small ones.
import ./image { Image }
import ./mask
import ./sampling

// A cell is a square of `scale` pixels on each side. It holds their average brightness, or NaN if
// they're all masked.
pub data Layer { width: Int, height: Int, scale: Int, cells: List<F32> }

pub inline fn Layer.at(self, x: Int, y: Int) -> F32 { @cells[y * @width + x] }

// Converts a position among the cells to one among the pixels.
pub fn Layer.in_pixels(self, position: F64) -> F64 { (position + 0.5) * F64(@scale) - 0.5 }

const least_side = 24
const rows_per_job = 32

// Returns the layers, with the finest first.
pub fn build(image: Image, masks: [mask.Row]) -> List<Layer> {
  var layers: List<Layer> = [finest(image, masks)]
  while layers.last() is some(last) and min(last.width, last.height) >= 2 * least_side {
    layers.push(last.halved())
  }

  layers
}

fn finest(image: Image, masks: [mask.Row]) -> Layer {
  ceiling = brightest_kept(image, masks)
  var cells = List.filled(image.pixels.size, F32(0))
  cells.parallel_chunks(rows_per_job * image.width, (first, edit chunk) => {
    set_brightness(image.pixels[first..][..chunk.size], ceiling, edit chunk)
    for i in 0..chunk.size / image.width {
      for segment in masks[first / image.width + i].segments {
        chunk[i * image.width..][segment.start..segment.end].fill(F32.nan())
      }
    }
  })

  Layer { width: image.width, height: image.height, scale: 1, cells }
}

// Brightness is a count's fourth root, up to a ceiling, so that a few spots can't outshine a ring.
simd fn set_brightness(pixels: [i32], ceiling: i32, edit cells: [F32]) {
  require cells.size == pixels.size

  for i in 0..pixels.size {
    cells[i] = F32(max(min(pixels[i], ceiling), 0)).sqrt().sqrt()
  }
}

const ceiling_samples = 1 << 14

// Returns the count that about one pixel in 40 is above.
fn brightest_kept(image: Image, masks: [mask.Row]) -> i32 {
  var counts = List<i32>()
  sampling.each_pixel(image, masks, ceiling_samples, (_, _, count) => counts.push(count))
  if counts.is_empty() { return 1 }
  counts.sort_by_int(count => Int(count))
  max(counts[counts.size * 39 / 40], 1)
}

fn Layer.halved(self) -> Layer {
  width = @width / 2
  var cells = List.filled(width * (@height / 2), F32(0))
  cells.parallel_chunks(rows_per_job * width, (first, edit chunk) => {
    for i in 0..chunk.size / width {
      upper = 2 * (first / width + i) * @width
      halve_rows(
        @cells[upper..][..2 * width],
        @cells[upper + @width..][..2 * width],
        edit chunk[i * width..][..width],
      )
    }
  })

  Layer { width, height: @height / 2, scale: 2 * @scale, cells }
}

simd fn halve_rows(upper: [F32], lower: [F32], edit out: [F32]) {
  require upper.size == 2 * out.size, lower.size == 2 * out.size

  for x in 0..out.size {
    var sum = F32(0), present = F32(0)
    for cell in [upper[2 * x], upper[2 * x + 1], lower[2 * x], lower[2 * x + 1]] {
      sum += if cell.is_nan() { 0.0 } else { cell }
      present += if cell.is_nan() { 0.0 } else { 1.0 }
    }

    out[x] = if present > 0.0 { sum / present } else { F32.nan() }
  }
}

test "coarse cells average what isn't masked, and a spot is cut down" {
  image = Image.filled_by(49, 50, (x, y) => if (x, y) == (9, 9) {
    1 << 30
  } else {
    i32(16 + y % 2 * 240)
  })

  masks = List.filled_by(50, y => mask.Row.of(49, image.row(y), x => x < 3))
  [fine, coarse] = build(image, masks) else panic("not two layers")
  expect fine.at(2, 0).is_nan() and fine.at(3, 0) == 2.0 and fine.at(9, 9) == 4.0
  expect (coarse.width, coarse.height) == (24, 25) and coarse.in_pixels(3.0) == 6.5
  expect coarse.at(0, 0).is_nan() and coarse.at(1, 0) == 3.0 and coarse.at(23, 24) == 3.0
}
