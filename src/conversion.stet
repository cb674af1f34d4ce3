// Writes pixels of one type as another, without changing any count.
import ./image { PixelType }

// Whole pixels, as a file stores them. Any 64-bit counts have to suit the type, as decoded ones do.
pub data Pixels { pixel_type: PixelType, bytes: List<u8> } where bytes.size % pixel_type.size == 0

// The smallest and the largest of some counts. It starts out empty.
pub data Range { smallest: Int = Int.max_value(), largest: Int = Int.min_value() }

// Some count is outside the type that was asked for.
pub data DoesNotFit { counts: Range, wanted: PixelType }

// A batch is small enough to stay in the cache, however much the new type widens it.
const batch_pixels = 1 << 15

fn Pixels.each_batch<E>(self, handle: fn([u8]) fails E) {
  size = @pixel_type.size
  count = @bytes.size / size
  for first in 0..count by batch_pixels {
    handle(@bytes[first * size..min(first + batch_pixels, count) * size])
  }
}

pub fn Range.include(edit self, pixels: Pixels) {
  pixel_type = pixels.pixel_type
  pixels.each_batch(batch => @include_read(pixel_type, pixel_type.read(batch)))
}

fn Range.include_read(edit self, pixel_type: PixelType, pixels: [i32]) {
  claim every wanted: PixelType {
    @fits(wanted)
      == ((old self).fits(wanted)
        and every pixel in pixels { wanted.holds(pixel_type.count_of(pixel)) })
  }

  for pixel in pixels {
    count = pixel_type.count_of(pixel)
    (@smallest, @largest) = (min(@smallest, count), max(@largest, count))
  }
}

spec fn Range.fits(self, wanted: PixelType) -> Bool {
  wanted.smallest() <= @smallest and @largest <= wanted.largest()
}

pub fn Range.check_fits(self, wanted: PixelType) fails DoesNotFit {
  if @smallest < wanted.smallest() or @largest > wanted.largest() {
    fail DoesNotFit { counts: self, wanted }
  }
}

// Passes on the pixels in the wanted type, a batch at a time, so it may fail partway.
pub fn Pixels.convert<E>(self, wanted: PixelType, emit: fn([u8]) fails E) {
  @each_batch(batch => emit(converted(batch, @pixel_type, wanted)))
}

fn converted(bytes: [u8], given: PixelType, wanted: PixelType) -> List<u8> fails DoesNotFit {
  require bytes.size % given.size == 0
  spec size = bytes.size / given.size
  claim if succeeds { result.size == size * wanted.size }
  claim if given.suits(bytes) {
    succeeds == every i in 0..size { wanted.holds(given.count_at(bytes, i)) }
  }

  claim if succeeds and given.suits(bytes) {
    every i in 0..size { wanted.count_at(result, i) == given.count_at(bytes, i) }
  }

  pixels = given.read(bytes)
  var counts = Range {}
  counts.include_read(given, pixels)
  counts.check_fits(wanted)

  var out = List.filled(pixels.size * wanted.size, u8(0))
  wanted.coded_type(counts.largest > i32.max_value()).write(pixels, edit out)
  out
}
