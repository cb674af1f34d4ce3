// Pixels in memory, and how a file stores them.

// The geometry's 64-bit arithmetic depends on this limit.
pub const max_side = 65_535
pub type Side = Int where 1 <= it <= max_side

// Pixels are in rows. A count from 2^31 up is held as the negative number with the same 32 bits.
pub data Image { width: Side, height: Side, pixels: List<i32> } where pixels.size == width * height

pub fn Image.filled_by(width: Side, height: Side, pixel: fn(Int, Int) -> i32) -> Image {
  Image { width, height, pixels: List.filled_by(width * height, i => pixel(i % width, i / width)) }
}

pub fn Image.row(self, y: Int) -> [i32] { @pixels[y * @width..(y + 1) * @width] }

// A packed file names a type by its position here, so add new ones at the end.
pub table PixelType | size: Int | is_signed: Bool | is_big_endian: Bool {
  u8                | 1         | false           | false
  i8                | 1         | true            | false
  u16               | 2         | false           | false
  i16               | 2         | true            | false
  u32               | 4         | false           | false
  i32               | 4         | true            | false
  u16be             | 2         | false           | true
  i16be             | 2         | true            | true
  u32be             | 4         | false           | true
  i32be             | 4         | true            | true
  u64               | 8         | false           | false
  i64               | 8         | true            | false
  u64be             | 8         | false           | true
  i64be             | 8         | true            | true
}

pub fn PixelType.smallest(self) -> i128 {
  if @is_signed { -@largest() - 1 } else { 0 }
}

pub fn PixelType.largest(self) -> i128 { u64.max_value() >> (64 - 8 * @size + Int(@is_signed)) }

// The count that other software reads from a pixel's bytes.
pub spec fn PixelType.count_at(self, bytes: [u8], i: Int) -> Int {
  require 0 <= i, (i + 1) * @size <= bytes.size

  match self {
    :u8 => Int(bytes[i])
    :i8 => Int(i8.wrap(bytes[i]))
    :u16 => Int(bytes.load_le16(2 * i))
    :i16 => Int(i16.wrap(bytes.load_le16(2 * i)))
    :u32 => Int(bytes.load_le32(4 * i))
    :i32 => Int(i32.wrap(bytes.load_le32(4 * i)))
    :u64 => Int(bytes.load_le64(8 * i))
    :i64 => Int.wrap(bytes.load_le64(8 * i))
    :u16be => Int(bytes.load_be16(2 * i))
    :i16be => Int(i16.wrap(bytes.load_be16(2 * i)))
    :u32be => Int(bytes.load_be32(4 * i))
    :i32be => Int(i32.wrap(bytes.load_be32(4 * i)))
    :u64be => Int(bytes.load_be64(8 * i))
    :i64be => Int.wrap(bytes.load_be64(8 * i))
  }
}

pub spec fn PixelType.holds(self, count: Int) -> Bool {
  values = match @size {
    1 => 1 << 8
    2 => 1 << 16
    4 => 1 << 32
    else => 1 << 64
  }

  if @is_signed { -values / 2 <= count < values / 2 } else { 0 <= count < values }
}

// The byte that a file of these pixels has at some position.
spec fn PixelType.byte_at(self, pixels: [i32], at: Int) -> Int {
  require 0 <= at < pixels.size * @size

  @byte_in(pixels[at / @size], at % @size)
}

spec fn PixelType.byte_in(self, pixel: i32, at: Int) -> Int {
  require 0 <= at < @size

  place = if @is_big_endian { @size - 1 - at } else { at }
  if place >= 4 {
    return if @is_signed and pixel < 0 { 255 } else { 0 }
  }

  (u32.wrap(pixel) >> (8 * place)) % 256
}

// The count in a 64-bit pixel, whose bytes were loaded lowest first.
inline fn PixelType.wide_count(self, stored: u64) -> i128 {
  bits = if @is_big_endian { stored.swap_bytes() } else { stored }
  if @is_signed { i128(Int.wrap(bits)) } else { i128(bits) }
}

pub spec fn PixelType.all_within(self, bytes: [u8], low: Int, high: Int) -> Bool {
  every i in 0..bytes.size / 8 { low <= @wide_count(bytes.load_le64(8 * i)) <= high }
}

// Whether each pixel's low 32 bits, read with this type's sign, are its whole count.
pub spec fn PixelType.suits(self, bytes: [u8]) -> Bool {
  @size < 8
    or if @is_signed {
      @all_within(bytes, -(1 << 31), (1 << 31) - 1)
    } else {
      @all_within(bytes, 0, (1 << 32) - 1)
    }
}

// Keeps the low 32 bits of a 64-bit pixel, so see `Layout.fitted_to`.
pub fn PixelType.read(self, bytes: [u8]) -> List<i32> {
  require bytes.size % @size == 0
  claim result.size * @size == bytes.size
  claim if @suits(bytes) {
    every at, byte in bytes { byte == @byte_at(result, at) }
  }

  claim if @suits(bytes) {
    every i, pixel in result { @count_of(pixel) == @count_at(bytes, i) }
  }

  match self {
    :u8 => bytes.map(byte => i32(byte))
    :i8 => bytes.map(byte => i32(i8.wrap(byte)))
    :u16 => bytes.load_le16s(bits => i32(bits))
    :i16 => bytes.load_le16s(bits => i32(i16.wrap(bits)))
    :u32 | :i32 => bytes.load_le32s(bits => i32.wrap(bits))
    :u16be => bytes.load_le16s(bits => i32(bits.swap_bytes()))
    :i16be => bytes.load_le16s(bits => i32(i16.wrap(bits.swap_bytes())))
    :u32be | :i32be => bytes.load_le32s(bits => i32.wrap(bits.swap_bytes()))
    :u64 | :i64 | :u64be | :i64be => @read_wide(bytes)
  }
}

fn PixelType.read_wide(self, bytes: [u8]) -> List<i32> {
  require @size == 8, bytes.size % 8 == 0
  claim result.size * 8 == bytes.size
  claim if @suits(bytes) {
    every at, byte in bytes { byte == @byte_at(result, at) }
  }

  pixels = bytes.load_le64s(stored => i32.wrap(@wide_count(stored)))
  prove every at in 0..bytes.size {
    if @suits(bytes) { bytes[at] == @byte_at(pixels, at) }
  } by {
    loaded_word_has_bytes(bytes, 8 * (at / 8))
    if @suits(bytes) {
      word_is_kept(self, bytes.load_le64(8 * (at / 8)), pixels[at / 8], at % 8)
    }
  }

  pixels
}

proof fn word_is_kept(pixel_type: PixelType, stored: u64, pixel: i32, at: Int) {
  require pixel_type.size == 8, 0 <= at < 8
  require pixel_type.count_of(pixel) == pixel_type.wide_count(stored)
  claim byte_of(stored, at) == pixel_type.byte_in(pixel, at)
}

// A count that fits in 32 bits is read as itself, so `fitted_to` never refuses it by misreading it.
pub proof fn fitting_count_is_read(pixel_type: PixelType, stored: u64, pixel: i32) {
  require pixel_type.size == 8
  require every at in 0..8 { byte_of(stored, at) == pixel_type.byte_in(pixel, at) }
  claim pixel_type.wide_count(stored) == pixel_type.count_of(pixel)
}

// The reverse of `read`.
pub fn PixelType.write(self, pixels: [i32], edit bytes: [u8]) {
  require bytes.size == pixels.size * @size
  claim every at, byte in bytes { byte == @byte_at(pixels, at) }
  claim every i, pixel in pixels {
    if @holds(@count_of(pixel)) { @count_at(bytes, i) == @count_of(pixel) }
  }

  match self {
    :u8 | :i8 => for i, pixel in pixels { bytes[i] = u8.wrap(pixel) }
    :u16 | :i16 => for i, pixel in pixels { bytes.store_le16(2 * i, u16.wrap(pixel)) }
    :u32 | :i32 => for i, pixel in pixels { bytes.store_le32(4 * i, u32.wrap(pixel)) }
    :u16be | :i16be => for i, pixel in pixels { bytes.store_be16(2 * i, u16.wrap(pixel)) }
    :u32be | :i32be => for i, pixel in pixels { bytes.store_be32(4 * i, u32.wrap(pixel)) }
    :u64 | :i64 => for i, pixel in pixels { bytes.store_le64(8 * i, u64.wrap(@count_of(pixel))) }
    :u64be | :i64be => for i, pixel in pixels {
      bytes.store_be64(8 * i, u64.wrap(@count_of(pixel)))
    }
  }
}

pub inline fn PixelType.count_of(self, pixel: i32) -> Int {
  if @is_signed { Int(pixel) } else { Int(u32.wrap(pixel)) }
}

// Returns none if no pixel in memory stands for this count.
pub fn PixelType.pixel_for(self, count: i128) -> i32? {
  claim every pixel: i32 { (result == some(pixel)) == (@count_of(pixel) == count) }

  pixel = i32.wrap(count)
  if @count_of(pixel) == count { pixel } else { none }
}

// Where a file keeps its pixels. They begin at the byte `start`, and have no padding.
pub data Layout {
  start: Size,
  width: Side,
  height: Side,
  pixel_type: PixelType,
  has_large_counts: Bool = false,  // Its type is i64 or i64be, and some count is from 2^31 up.
}

pub fn Layout.row_size(self) -> Int { @width * @pixel_type.size }

pub fn Layout.end(self) -> Int { @start + @height * @row_size() }

// The type that reads and writes the pixels.
pub fn Layout.coded_type(self) -> PixelType {
  claim result.size == @pixel_type.size

  @pixel_type.coded_type(@has_large_counts)
}

// Counts from 2^31 up are never beside negative ones, so their file has the same bytes as an
// unsigned one.
pub fn PixelType.coded_type(self, has_large_counts: Bool) -> PixelType {
  match self {
    :i64 if has_large_counts => :u64
    :i64be if has_large_counts => :u64be
    else => self
  }
}

// The smallest and the largest of some counts. It starts out empty.
pub data Range { smallest: i128 = i128.max_value(), largest: i128 = i128.min_value() }

pub fn Range.joined(self, other: Range) -> Range {
  Range { smallest: min(@smallest, other.smallest), largest: max(@largest, other.largest) }
}

// Neither an i32 nor a u32 holds all of an image's counts.
pub data TooWide { counts: Range }

// Returns the layout by which `read` loses nothing of this file.
pub fn Layout.fitted_to(self, file: [u8]) -> Layout fails TooWide {
  require @end() <= file.size
  spec pixels = file[@start..@end()]
  claim succeeds
    == (@pixel_type.size < 8
      or @pixel_type.all_within(pixels, -(1 << 31), (1 << 31) - 1)
      or @pixel_type.all_within(pixels, 0, (1 << 32) - 1))
  claim if succeeds { result.coded_type().suits(pixels) }
  claim if succeeds {
    result == Layout { ..self, has_large_counts: result.has_large_counts }
  }

  if @pixel_type.size < 8 { return self }
  @for_counts(@pixel_type.wide_range(file[@start..@end()]))
}

// The same, given the range of the 64-bit counts.
pub fn Layout.for_counts(self, counts: Range) -> Layout fails TooWide {
  Range { smallest, largest } = counts
  is_large = largest > i32.max_value()
  if smallest < (if is_large { 0 } else { i32.min_value() }) or largest > u32.max_value() {
    fail TooWide { counts }
  }

  Layout { ..self, has_large_counts: is_large and @pixel_type.is_signed }
}

// Only for a 64-bit type.
pub fn PixelType.wide_range(self, bytes: [u8]) -> Range {
  require bytes.size >= 8
  claim @all_within(bytes, result.smallest, result.largest)
  claim any i in 0..bytes.size / 8 { @wide_count(bytes.load_le64(8 * i)) == result.smallest }
  claim any i in 0..bytes.size / 8 { @wide_count(bytes.load_le64(8 * i)) == result.largest }

  var smallest = @wide_count(bytes.load_le64(0)), largest = smallest
  for i in 1..bytes.size / 8 {
    invariant every done in 0..i {
      smallest <= @wide_count(bytes.load_le64(8 * done)) <= largest
    }

    count = @wide_count(bytes.load_le64(8 * i))
    (smallest, largest) = (min(smallest, count), max(largest, count))
  }

  Range { smallest, largest }
}

pub fn Layout.read(self, file: [u8]) -> Image {
  require @end() <= file.size

  Image { width: @width, height: @height, pixels: @coded_type().read(file[@start..@end()]) }
}

test "writing pixels undoes reading them" (pixel_type: PixelType, words: List<u32>) {
  bytes = words.flat_map(word => {
    low = copy word.le_bytes()[..]
    if pixel_type.size < 8 { return low }
    high = List.filled(4, u8(if pixel_type.is_signed and word >= 1 << 31 { 255 } else { 0 }))
    if pixel_type.is_big_endian { high + low.reversed() } else { low + high }
  })

  var written = List.filled(bytes.size, u8(0))
  pixel_type.write(pixel_type.read(bytes), edit written)
  expect written == bytes
}

test "signs and byte orders" {
  expect PixelType.u8.read([0xfe]) == [254] and PixelType.i8.read([0xfe]) == [-2]
  expect PixelType.u16.read([0xfe, 0xff]) == [65_534] and PixelType.i16.read([0xfe, 0xff]) == [-2]
  expect PixelType.u16be.read([1, 2]) == [258] and PixelType.i16be.read([0xff, 0xfe]) == [-2]
  expect PixelType.u32.read([2, 1, 0, 0]) == [258] and PixelType.i32be.read([0, 0, 1, 2]) == [258]
  expect PixelType.u64.read([2, 1, 0, 0, 0, 0, 0, 0]) == [258]
  expect PixelType.i64be.read([0xff, 0xff, 0xff, 0xff, 0xff, 0xff, 0xff, 0xfe]) == [-2]
}
