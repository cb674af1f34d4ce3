// Pixels in memory, and how a file stores them.

// The geometry's 64-bit arithmetic depends on this limit.
pub const max_side = 65_535
pub type Side = Int where 1 <= it <= max_side

// Pixels are in rows. A u32 from 2^31 up is held as the negative number with the same bits.
pub data Image { width: Side, height: Side, pixels: List<i32> } where pixels.size == width * height

pub fn Image.filled_by(width: Side, height: Side, pixel: fn(Int, Int) -> i32) -> Image {
  Image { width, height, pixels: List.filled_by(width * height, i => pixel(i % width, i / width)) }
}

pub fn Image.row(self, y: Int) -> [i32] { @pixels[y * @width..(y + 1) * @width] }

// A packed file names a type by its position here, so add new ones at the end.
pub table PixelType | size: Int | is_signed: Bool | is_big_endian: Bool {
  u8                | 1         | false           | false
  i8                | 1         | true            | false
  u16               | 2         | false           | false
  i16               | 2         | true            | false
  u32               | 4         | false           | false
  i32               | 4         | true            | false
  u16be             | 2         | false           | true
  i16be             | 2         | true            | true
  u32be             | 4         | false           | true
  i32be             | 4         | true            | true
}

// The byte that a file of these pixels has at some position.
spec fn PixelType.byte_at(self, pixels: [i32], at: Int) -> Int {
  require 0 <= at < pixels.size * @size

  place = if @is_big_endian { @size - 1 - at % @size } else { at % @size }
  (u32.wrap(pixels[at / @size]) >> (8 * place)) % 256
}

pub fn PixelType.read(self, bytes: [u8]) -> List<i32> {
  require bytes.size % @size == 0
  claim result.size * @size == bytes.size
  claim every at, byte in bytes { byte == @byte_at(result, at) }

  match self {
    :u8 => bytes.map(byte => i32(byte))
    :i8 => bytes.map(byte => i32(i8.wrap(byte)))
    :u16 => bytes.load_le16s(bits => i32(bits))
    :i16 => bytes.load_le16s(bits => i32(i16.wrap(bits)))
    :u32 | :i32 => bytes.load_le32s(bits => i32.wrap(bits))
    :u16be => bytes.load_le16s(bits => i32(bits.swap_bytes()))
    :i16be => bytes.load_le16s(bits => i32(i16.wrap(bits.swap_bytes())))
    :u32be | :i32be => bytes.load_le32s(bits => i32.wrap(bits.swap_bytes()))
  }
}

// Stores each pixel's low bits, which is the reverse of `read`.
pub fn PixelType.write(self, pixels: [i32], edit bytes: [u8]) {
  require bytes.size == pixels.size * @size
  claim every at, byte in bytes { byte == @byte_at(pixels, at) }

  match self {
    :u8 | :i8 => for i, pixel in pixels { bytes[i] = u8.wrap(pixel) }
    :u16 | :i16 => for i, pixel in pixels { bytes.store_le16(2 * i, u16.wrap(pixel)) }
    :u32 | :i32 => for i, pixel in pixels { bytes.store_le32(4 * i, u32.wrap(pixel)) }
    :u16be | :i16be => for i, pixel in pixels { bytes.store_be16(2 * i, u16.wrap(pixel)) }
    :u32be | :i32be => for i, pixel in pixels { bytes.store_be32(4 * i, u32.wrap(pixel)) }
  }
}

// Where a file keeps its pixels. They begin at the byte `start`, and have no padding.
pub data Layout { start: Size, width: Side, height: Side, pixel_type: PixelType }

pub fn Layout.row_size(self) -> Int { @width * @pixel_type.size }

pub fn Layout.end(self) -> Int { @start + @height * @row_size() }

pub fn Layout.read(self, file: [u8]) -> Image {
  require @end() <= file.size

  Image { width: @width, height: @height, pixels: @pixel_type.read(file[@start..@end()]) }
}

test "writing pixels undoes reading them" (pixel_type: PixelType, words: List<u32>) {
  bytes = words.flat_map(word => copy word.le_bytes()[..])
  var written = List.filled(bytes.size, u8(0))
  pixel_type.write(pixel_type.read(bytes), edit written)
  expect written == bytes
}

test "signs and byte orders" {
  expect PixelType.u8.read([0xfe]) == [254] and PixelType.i8.read([0xfe]) == [-2]
  expect PixelType.u16.read([0xfe, 0xff]) == [65_534] and PixelType.i16.read([0xfe, 0xff]) == [-2]
  expect PixelType.u16be.read([1, 2]) == [258] and PixelType.i16be.read([0xff, 0xfe]) == [-2]
  expect PixelType.u32.read([2, 1, 0, 0]) == [258] and PixelType.i32be.read([0, 0, 1, 2]) == [258]
}
