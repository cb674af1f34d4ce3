// Writes pixels of one type as another, without changing any count.
import ./image { PixelType, Range }

// Whole pixels, as a file stores them. Any 64-bit counts have to suit the type, as decoded ones do.
pub data Pixels { pixel_type: PixelType, bytes: List<u8> } where bytes.size % pixel_type.size == 0

// Some count is outside the type that was asked for.
pub data DoesNotFit { counts: Range, wanted: PixelType }

// A batch is small enough to stay in the cache, however much the new type widens it.
const batch_pixels = 1 << 15

fn Pixels.each_batch<E>(self, handle: fn([u8]) fails E) {
  size = @pixel_type.size
  count = @bytes.size / size
  for first in 0..count by batch_pixels {
    handle(@bytes[first * size..min(first + batch_pixels, count) * size])
  }
}

// Widens the range to take in these pixels' counts.
pub fn Pixels.include_in(self, edit counts: Range) {
  @each_batch(batch => include_read(edit counts, @pixel_type, @pixel_type.read(batch)))
}

fn include_read(edit counts: Range, pixel_type: PixelType, pixels: [i32]) {
  claim every wanted: PixelType {
    fits(counts, wanted)
      == (fits(old counts, wanted)
        and every pixel in pixels { wanted.holds(pixel_type.count_of(pixel)) })
  }

  // These counts fit in an Int, which is quicker to compare than a Range's i128.
  var smallest = Int.max_value(), largest = Int.min_value()
  for pixel in pixels {
    count = pixel_type.count_of(pixel)
    (smallest, largest) = (min(smallest, count), max(largest, count))
  }

  counts = counts.joined(Range { smallest, largest })
}

spec fn fits(counts: Range, wanted: PixelType) -> Bool {
  wanted.smallest() <= counts.smallest and counts.largest <= wanted.largest()
}

pub fn check_fits(counts: Range, wanted: PixelType) fails DoesNotFit {
  if counts.smallest < wanted.smallest() or counts.largest > wanted.largest() {
    fail DoesNotFit { counts, wanted }
  }
}

// Passes on the pixels in the wanted type, a batch at a time, so it may fail partway.
pub fn Pixels.convert<E>(self, wanted: PixelType, emit: fn([u8]) fails E) {
  @each_batch(batch => emit(converted(batch, @pixel_type, wanted)))
}

fn converted(bytes: [u8], given: PixelType, wanted: PixelType) -> List<u8> fails DoesNotFit {
  require bytes.size % given.size == 0
  spec size = bytes.size / given.size
  claim if succeeds { result.size == size * wanted.size }
  claim if given.suits(bytes) {
    succeeds == every i in 0..size { wanted.holds(given.count_at(bytes, i)) }
  }

  claim if succeeds and given.suits(bytes) {
    every i in 0..size { wanted.count_at(result, i) == given.count_at(bytes, i) }
  }

  pixels = given.read(bytes)
  var counts = Range {}
  include_read(edit counts, given, pixels)
  check_fits(counts, wanted)

  var out = List.filled(pixels.size * wanted.size, u8(0))
  wanted.coded_type(counts.largest > i32.max_value()).write(pixels, edit out)
  out
}
