// Finds the pixels in an image file. All of its other bytes are packed as they are, so nothing here
// has to understand or rebuild them.
import ./image { Image, Layout, PixelType, Side }
import ./runs { Contents, FrameCount, Run, max_frames }

pub table Unreadable | message: Str {
  unknown_format     | "it isn't a binary PGM or a .npy file. For raw pixels, see pack --help"
  bad_header         | "its header is damaged"
  bad_dimensions     | "its array doesn't have two or three dimensions"
  bad_frame_count    | "its number of frames has to be from 1 to 65,535"
  not_counts         | "its pixels aren't whole numbers of 8, 16, 32 or 64 bits"
  bad_size           | "its width and height have to be from 1 to 65,535"
  cut_short          | "it ends before its last pixel"
}

const npy_magic: [u8] = [0x93, 'N', 'U', 'M', 'P', 'Y']
const digits = ascii_set("0123456789")
const line_ends = ascii_set("\r\n")
const white_space = ascii_set(" \t\n\u{b}\u{c}\r")

pub fn find_contents(file: [u8]) -> Contents {
  first = find_layout(file)
  if file.starts_with("P5") { return pgm_contents(file, first) }

  count = npy_array(file).frames else return :image(first)
  run = Run.in_a_row(:npy, first, count)
  if run.end() > file.size { fail Unreadable.cut_short }
  :run(run)
}

// Finds the file's first image.
pub fn find_layout(file: [u8]) -> Layout {
  claim if succeeds { result.end() <= file.size }

  layout = if file.starts_with("P5") {
    pgm_layout(file)
  } else if file.starts_with(npy_magic) {
    npy_array(file).first
  } else {
    fail Unreadable.unknown_format
  }

  if layout.end() > file.size { fail Unreadable.cut_short }
  layout
}

// Whether an image begins here, after any white space. It needn't be one that could be packed.
pub fn begins_with_image(bytes: [u8]) -> Bool {
  rest = bytes[bytes.skip(0, white_space)..]
  if not rest.starts_with("P5") { return rest.starts_with(npy_magic) }
  if rest.get(2) is some(byte) and white_space.has(byte) { return true }

  // A header can do without that space, as when a comment comes first.
  _ = pgm_layout(rest) catch _ { return false }
  true
}

fn side(text: [u8]) -> Side {
  number = text.parse_digits(10) else fail Unreadable.bad_header
  Side.of(number) else fail Unreadable.bad_size
}

// A run ends at the first thing that isn't another whole image of the same size and type.
fn pgm_contents(file: [u8], first: Layout) -> Contents {
  layout = Layout { ..first, start: 0 }
  var starts: List<Size> = [first.start], end = first.end()
  while starts.size < max_frames and file[end..].starts_with("P5") {
    next = find_layout(file[end..]) catch _ { break }
    if next != Layout { ..layout, start: next.start } { break }
    starts.push(end + next.start)
    end += next.end()
  }

  if starts.size == 1 { :image(first) } else { :run(Run { container: :pgm, layout, starts }) }
}

fn pgm_layout(file: [u8]) -> Layout {
  var at: Size = 2
  width = side(pgm_field(file, edit at))
  height = side(pgm_field(file, edit at))
  pixel_type: PixelType = match pgm_field(file, edit at).parse_digits(10) {
    some(1..=255) => :u8
    some(256..=65_535) => :u16be
    else => fail Unreadable.bad_header
  }

  if not (file.get(at) is some(byte) and byte.is_space()) { fail Unreadable.bad_header }
  Layout { start: at + 1, width, height, pixel_type }
}

// Skips spaces and comments, and returns the digits that follow.
fn pgm_field(file: [u8], edit at: Size) -> [u8] {
  while file.get(at) is some(byte) and (byte.is_space() or byte == '#') {
    at += if byte == '#' { file[at..].find_in_or_end(line_ends) } else { 1 }
  }

  start = at
  at = file.skip(at, digits)
  file[start..at]
}

// `frames` is none if the array has two dimensions.
type Array { first: Layout, frames: FrameCount? }

// Returns the header, and where the pixels start. The header is a Python dictionary:
// {'descr': '<u2', 'fortran_order': False, 'shape': (3, 4), }
fn npy_dictionary(file: [u8]) -> (List<u8>, Size) {
  (header_start, header_size) = match file.get(6) {
    some(1) => (10, Int(file.le16(8) else fail Unreadable.bad_header))
    some(2 | 3) => (12, Int(file.le32(8) else fail Unreadable.bad_header))
    else => fail Unreadable.bad_header
  }

  start = header_start + header_size
  header = file.slice(header_start, start) else fail Unreadable.bad_header
  (header.map(byte => if byte == '"' { '\'' } else { byte }), start)
}

fn is_fortran_order(header: [u8]) -> Bool { npy_value(header, "fortran_order").starts_with("True") }

fn npy_array(file: [u8]) -> Array {
  (header, start) = npy_dictionary(file)
  pixel_type = npy_pixel_type(npy_value(header, "descr"))

  shape = npy_value(header, "shape").strip_prefix("(") else fail Unreadable.bad_header
  var axes = shape.cut(')').0.trim().split(',').filter(part => not part.is_empty())
  if axes.size is not 2 | 3 { fail Unreadable.bad_dimensions }

  // The frames are along the axis that changes most slowly.
  is_by_columns = is_fortran_order(header)
  frames = if axes.size == 3 {
    some(npy_frame_count(axes.remove(if is_by_columns { 2 } else { 0 })))
  } else {
    none
  }

  // An array that's stored by columns is packed as its transpose.
  (rows, columns) = (side(npy_digits(axes[0])), side(npy_digits(axes[1])))
  (width, height) = if is_by_columns { (rows, columns) } else { (columns, rows) }
  Array { first: Layout { start, width, height, pixel_type }, frames }
}

// Returns the rest of the header, from the start of a key's value.
fn npy_value(header: [u8], key: Str) -> [u8] {
  (_, some(rest)) = header.cut_bytes("'{key}'") else fail Unreadable.bad_header
  (rest.trim_start().strip_prefix(":") else fail Unreadable.bad_header).trim_start()
}

// Python 2 wrote a long number as 3L.
fn npy_digits(text: [u8]) -> [u8] { text.trim().strip_suffix("L") else text.trim() }

fn npy_frame_count(text: [u8]) -> FrameCount {
  number = npy_digits(text).parse_digits(10) else fail Unreadable.bad_header
  FrameCount.of(number) else fail Unreadable.bad_frame_count
}

fn npy_pixel_type(value: [u8]) -> PixelType {
  ['\'', order, kind, size, '\'', ..] = value else fail Unreadable.not_counts
  if kind is not 'i' | 'u' { fail Unreadable.not_counts }
  for pixel_type in PixelType.all {
    is_match = size.to_digit(10) == pixel_type.size
      and (kind == 'i') == pixel_type.is_signed
      and (order == '>' and size != '1') == pixel_type.is_big_endian
    if is_match { return pixel_type }
  }

  fail Unreadable.not_counts
}

// Given a run's .npy header, returns one for a frame by itself.
pub fn npy_frame_header(run_header: [u8], frame: Layout) -> List<u8> {
  (header, _) = npy_dictionary(run_header)
  ['\'', order, kind, size, '\'', ..] = npy_value(header, "descr") else fail Unreadable.not_counts
  npy_header([order, kind, size], is_fortran_order(header), frame.width, frame.height)
}

fn npy_header(descr: [u8; 3], is_by_columns: Bool, width: Side, height: Side) -> List<u8> {
  (order, shape) = if is_by_columns {
    ("True", "({width}, {height})")
  } else {
    ("False", "({height}, {width})")
  }

  // NumPy pads its header so that the pixels begin at a multiple of 64 bytes.
  header_size = 118
  var header = concat(["\{'descr': '", descr, "', 'fortran_order': {order}, 'shape': {shape}, }"])
  header.grow_to(header_size - 1, ' ')
  concat([npy_magic, [1, 0], u16(header_size).le_bytes(), header, "\n"])
}

pub fn to_npy(image: Image) -> List<u8> {
  var file = npy_header(['<', 'i', '4'], false, image.width, image.height)
  start = file.size
  file.grow_by(4 * image.pixels.size, 0)
  PixelType.i32.write(image.pixels, edit file[start..])
  file
}
