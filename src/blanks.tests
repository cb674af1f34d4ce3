import ./gaps
import ./geometry { Geometry }
import ./sample { Scene }

fn faint_counts() -> Image {
  Scene { width: 96, height: 96, background: 1.5, rings: 0 }.expose().image
}

fn with_blanks(image: Image) -> List<mask.Row>? {
  masks = gaps.find(image)
  add_to(masks, image, banding.fit(image, masks, Geometry { x: 0, y: 0 }))
}

fn is_masked(masks: [mask.Row], x: Int, y: Int) -> Bool {
  masks[y].segments.any(segment => segment.start <= x < segment.end)
}

test "zeros that come by chance are left alone" { expect with_blanks(faint_counts()) is none }

test "part of a row and part of a column are found, up to the image's edges" {
  var image = faint_counts()
  for i in 56..96 {
    image.pixels[20 * 96 + i] = 0
    image.pixels[i * 96 + 30] = 0
  }

  image.pixels[5] = -1
  masks = with_blanks(image) else panic("no blanks")
  expect is_masked(masks, 5, 0)
  for i in 56..96 { expect is_masked(masks, i, 20) and is_masked(masks, 30, i) }

  // A real zero at a blank's end goes with it.
  expect masks.sum(row => row.masked_pixels()) <= 81 + 4
}

test "an image that's evenly faint, or all zeros, has no void" {
  image = each(faint_counts(), Image.filled_by(96, 96, (_, _) => 0))
  expect add_voids(gaps.find(image), image) is none
}
