// Picks a fair sample of an image, for measurements that don't need every pixel.
import random
import ./image { Image }
import ./mask

// Visits one place at random from each `stride` of them. An even grid could keep in step with the
// rings, or with the gaps.
pub inline fn each_place(places: Int, stride: Int, visit: fn(Int)) {
  var rng = random.new(0)
  for first in 0..=places - stride by stride { visit(first + rng.below(stride)) }
}

// Visits the x, the y and the count of at most this many pixels, none of which is masked.
pub inline fn each_pixel(image: Image, masks: [mask.Row], most: Int, visit: fn(Int, Int, i32)) {
  each_place(image.pixels.size, image.pixels.size.ceil_div(most), i => {
    (x, y) = (i % image.width, i / image.width)
    if not masks[y].has_pixel(x) { visit(x, y, image.pixels[i]) }
  })
}

test "every row and column is sampled, but not where it's masked" {
  image = Image.filled_by(64, 64, (x, y) => i32(64 * y + x))
  masks = List.filled_by(64, y => mask.Row.of(64, image.row(y), x => (x + y) % 5 < 2))
  var rows = Set<Int>(), columns = Set<Int>(), visits = 0
  each_pixel(image, masks, 1024, (x, y, count) => {
    expect count == 64 * y + x and (x + y) % 5 >= 2
    rows.add(y)
    columns.add(x)
    visits += 1
  })

  expect rows.size == 64 and columns.size == 64 and 550 < visits < 680
}
