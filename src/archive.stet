// The packed file of one image. Numbers are LEB128, and a section is its size and then its bytes.
//
//   4 bytes    "RPK" and the version, which is 1
//   3 numbers  the width, the height and the type of pixel
//   1 number   only for i64 and i64be: 1 if some count is from 2^31 up, or else 0
//   section    the original file's bytes before its pixels
//   section    its bytes after them
//   section    range-coded: the mask, and then the method
//   sections   range-coded: each strip's unmasked pixels
//   4 bytes    the CRC-32C of the original file's size and bytes, lowest byte first
//   4 bytes    the CRC-32C of all of the above
import crc
import cursor { Cursor }
import leb128
import ./bands
import ./image { Layout, PixelType, Side, max_side }
import ./mask
import ./neighbors { Predictor }
import ./range_coder { Coder, Decoder, Encoder }
import ./sensitivity { Sensitivity }
import ./shared_mask
import ./strips { Method }

const magic = "RPK"
const image_version = 1

pub table Refusal | message: Str {
  not_packed      | "it isn't a packed image"
  other_version   | "it was packed by another version of this program"
  damaged         | "it's damaged"
}

// A packed file that has been parsed. Its pixels haven't been decoded, and its mask isn't kept.
pub type Archive {
  pub readonly layout: Layout,
  pub readonly header: List<u8>,
  pub readonly trailer: List<u8>,
  pub readonly coded_mask: List<u8>,         // The method follows it.
  pub readonly coded_shared_mask: List<u8>,  // It's empty unless this is a frame that uses one.
  pub readonly masked_pixels: Int,
  pub readonly method: Method,
  pub readonly strips: List<List<u8>>,
  pub readonly checksum: u32,
}
  claim @header.size == @layout.start and 0 <= @masked_pixels <= max_side * max_side
  claim @method.suits(@layout.width, @layout.height)
  claim @strips.size == strips.count(@layout.width, @layout.height)

pub fn Archive.original_size(self) -> Int { @layout.end() + @trailer.size }

// Returns the whole mask, which may be far larger than the file.
pub fn Archive.masks(self) -> List<mask.Row> {
  var decoder = Decoder(@coded_mask), rows = shared_mask.Reader(@layout.width, @coded_shared_mask)
  List.filled_by(@layout.height, _ => rows.next(edit decoder) else panic("it was parsed"))
}

// A CRC can miss zeros that are added to the end, so the original's size goes in first.
pub fn start_checksum(size: Size) -> u32 { crc.crc32c(0, u64(size).le_bytes()) }

// Returns the packed file, given the original and its coded strips.
pub fn write(
  file: [u8],
  layout: Layout,
  masks: [mask.Row],
  method: Method,
  coded: [List<u8>],
) -> List<u8> {
  var out = opening(image_version, layout)
  put_section(edit out, file[..layout.start])
  put_section(edit out, file[layout.end()..])

  var encoder = Encoder()
  mask.write(edit encoder, masks)
  put_pixels(edit out, encoder, method, coded)
  seal(edit out, file)
  out
}

// Adds the sections that follow the original's other bytes. The encoder has had the mask.
pub fn put_pixels(edit out: List<u8>, take encoder: Encoder, method: Method, coded: [List<u8>]) {
  write_method(edit encoder, method)
  put_section(edit out, encoder.finish())
  for strip in coded { put_section(edit out, strip) }
}

// The bytes before the first section.
pub fn opening(version: u8, layout: Layout) -> List<u8> {
  claim result.size <= 12

  var out = concat([magic, [version]])
  put_number(edit out, layout.width)
  put_number(edit out, layout.height)
  put_number(edit out, Int(layout.pixel_type))
  if layout.pixel_type is :i64 | :i64be { put_number(edit out, Int(layout.has_large_counts)) }
  out
}

spec fn most_bytes_for(number: Int) -> Int {
  if number < 1 << 7 { 1 } else if number < 1 << 21 { 3 } else { 9 }
}

pub fn put_number(edit out: List<u8>, number: Size) {
  claim out.size <= old out.size + most_bytes_for(number)

  prove leb128.encoding(number).size <= most_bytes_for(number)

  leb128.put(edit out, u64(number))
}

pub fn put_section(edit out: List<u8>, bytes: [u8]) {
  claim out.size <= old out.size + most_bytes_for(bytes.size) + bytes.size

  put_number(edit out, bytes.size)
  out.extend(bytes)
}

// Adds the two checksums.
pub fn seal(edit out: List<u8>, file: [u8]) {
  out.put_le32(crc.crc32c(start_checksum(file.size), file))
  out.put_le32(crc.crc32c(0, out))
}

// A frame needs at least this many fewer bytes than an image: 4 for "RPK" and the version, 3 for
// the width, the height and the type, 2 for the two empty sections, and 4 for the last checksum.
pub const least_saved_as_frame = 13

// Given raw pixels that this program has packed, returns the part that a run needs to keep.
pub fn as_frame(packed: [u8]) -> [u8] {
  claim result.size + least_saved_as_frame <= packed.size

  var input = cursor.new(packed[magic.size + 1..packed.size - 4])
  {
    _ = read_layout(edit input) else panic("it was just written")
    _ = input.length_prefixed()
    _ = input.length_prefixed()
  } catch _ {
    panic("it was just written")
  }

  input.rest
}

pub fn version_of(packed: [u8]) -> u8? { (try packed.strip_prefix(magic)).first() }

pub fn parse(packed: [u8]) -> Archive fails Refusal {
  claim never panics

  var input = cursor.new(unsealed(packed, image_version))
  archive = parse_body(edit input) catch _ { fail :damaged }
  archive else fail :damaged
}

// Returns the bytes between the version and the last checksum.
pub fn unsealed(packed: [u8], version: u8) -> [u8] fails Refusal {
  if not packed.starts_with(magic) { fail :not_packed }
  if (version_of(packed) else fail :damaged) != version { fail :other_version }

  // No size is believed until the checksum has passed.
  end = packed.size - 4
  body = packed.slice(magic.size + 1, end) else fail :damaged
  if packed.le32(end) != crc.crc32c(0, packed[..end]) { fail :damaged }
  body
}

pub fn read_layout(edit input: Cursor) -> Layout? {
  width = try Side.of(input.varint_size())
  height = try Side.of(input.varint_size())
  pixel_type = try PixelType.all.get(input.varint_size())
  has_large_counts = pixel_type is :i64 | :i64be and try [false, true].get(input.varint_size())
  Layout { start: 0, width, height, pixel_type, has_large_counts }
}

fn parse_body(edit input: Cursor) -> Archive? {
  layout = try read_layout(edit input)
  header = input.length_prefixed()
  trailer = input.length_prefixed()
  parse_pixels(edit input, Layout { ..layout, start: header.size }, header, trailer, Shared {})
}

// Steps over a frame's sections and checksum, and returns them.
pub fn take_frame(edit input: Cursor, layout: Layout) -> [u8] {
  var ahead = copy input
  for _ in 0..=strips.count(layout.width, layout.height) { _ = ahead.length_prefixed() }
  input.bytes(input.remaining() - ahead.remaining() + 4)
}

// What a frame may use of its run's. A single image has none of it.
pub data Shared { coded_mask: [u8] = [], sensitivity: Frozen<Sensitivity>? = none }

pub fn parse_frame(coded: [u8], layout: Layout, shared: Shared = Shared {}) -> Archive
    fails Refusal {
  proved require layout.start == 0
  claim never panics
  claim if succeeds { result.layout == layout }

  var input = cursor.new(coded)
  archive = parse_pixels(edit input, layout, [], [], shared) catch _ { fail :damaged }
  archive else fail :damaged
}

fn parse_pixels(
  edit input: Cursor,
  layout: Layout,
  header: [u8],
  trailer: [u8],
  shared: Shared,
) -> Archive? {
  proved require layout.start == header.size

  Layout { width, height, .. } = layout
  coded_mask = input.length_prefixed()
  var decoder = Decoder(coded_mask), rows = shared_mask.Reader(width, shared.coded_mask)
  var masked_pixels = 0
  for y in 0..height {
    invariant rows.width == width and 0 <= masked_pixels <= y * max_side

    masked_pixels += (try rows.next(edit decoder)).masked_pixels()
  }

  method = try read_method(edit decoder, width, height, shared)
  if not decoder.is_at_end() { return none }

  coded = List.filled_by(strips.count(width, height), _ => copy input.length_prefixed())
  if not coded.all(strip => range_coder.could_be_coded(strip)) { return none }
  checksum = input.le32()
  if not input.is_at_end() { return none }
  Archive {
    layout,
    header,
    trailer,
    coded_mask,
    coded_shared_mask: shared.coded_mask,
    masked_pixels,
    method,
    strips: coded,
    checksum,
  }
}

// A method's code is its predictor's position, or else one of these.
const uneven_rings_code = 14
const rings_code = 15
const method_bits = 4

fn write_method(edit encoder: Encoder, method: Method) {
  match method {
    :neighbors(predictor) => _ = encoder.bits(method_bits, u32(Int(predictor)))
    :rings(pattern) => {
      _ = encoder.bits(method_bits, rings_code)
      pattern.write(edit encoder)
    }
    :uneven_rings(pattern, _) => {
      _ = encoder.bits(method_bits, uneven_rings_code)
      pattern.write(edit encoder)
    }
  }
}

fn read_method(edit decoder: Decoder, width: Side, height: Side, shared: Shared) -> Method? {
  code = decoder.bits(method_bits, 0)
  if code == rings_code { return :rings(try bands.read(edit decoder, width, height)) }
  if code == uneven_rings_code {
    sensitivity = try shared.sensitivity
    if sensitivity.roots.width != width or sensitivity.roots.height != height { return none }
    return :uneven_rings(try bands.read(edit decoder, width, height), sensitivity)
  }

  :neighbors(try Predictor.all.get(code))
}
