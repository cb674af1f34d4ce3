// The packed file of a run. Its numbers, sections and checksums are as in archive.stet.
//
//   4 bytes    "RPK" and the version, which is 2
//   numbers    a frame's width, height and type of pixel, as for an image
//   2 numbers  the kind of file that the run came in, and how many frames it has
//   section    the original file's bytes after its last pixel
//   section    range-coded: the mask that frames may share, or nothing
//   section    the pixels' sensitivities, or nothing: a number, which is their bits after the
//              point, and then their roots, as a frame of i32 has its pixels
//   for each frame:
//     section    the original file's bytes between the last frame's pixels and its own
//     1 number   1 if its mask is coded against the shared one, or else 0
//     sections   its mask and method, and its strips, as for an image
//     4 bytes    the checksum of its pixels, as for an image that has no other bytes
//   8 bytes    the checksums of the original file and of all of the above, as for an image
//
// No frame depends on another, so any one can be decoded alone.
import cursor { Cursor }
import ./archive { Archive, Refusal, Shared }
import ./decoding
import ./formats
import ./image { Layout }
import ./runs { Container, FrameCount, Run }
import ./sensitivity { FractionBits, Sensitivity }

const version = 2

// A frame's sections and its checksum.
pub data CodedFrame { shares_mask: Bool, bytes: List<u8> }

// A run as it's to be written.
pub data Draft {
  coded_shared_mask: List<u8> = [],
  coded_sensitivity: List<u8> = [],
  frames: List<CodedFrame>,
}

// An empty section is just its size, which takes a byte.
pub const bytes_to_share_nothing = 2

fn Draft.shared_sections(self) -> List<u8> {
  claim if @coded_shared_mask.is_empty() and @coded_sensitivity.is_empty() {
    result.size <= bytes_to_share_nothing
  }

  var out = List<u8>()
  archive.put_section(edit out, @coded_shared_mask)
  archive.put_section(edit out, @coded_sensitivity)
  out
}

// The size of the parts in which two drafts of a run can differ.
pub fn Draft.size(self) -> Int {
  @shared_sections().size + @frames.sum(frame => frame.bytes.size)
}

type Frame { header: [u8], shares_mask: Bool, coded: [u8] }

// A packed run whose frames have been found, but not parsed.
pub type RunArchive {
  pub readonly layout: Layout,  // Of one frame's pixels.
  pub readonly trailer: [u8],
  pub readonly original_size: Size,
  pub readonly checksum: u32,
  container: Container,
  coded_shared_mask: [u8],
  sensitivity: Frozen<Sensitivity>?,
  frames: List<Frame>,
}
  claim @layout.start == 0 and 1 <= @frames.size <= runs.max_frames

pub fn RunArchive.count(self) -> FrameCount { @frames.size }

pub fn RunArchive.header(self, frame: Int) -> [u8] { @frames[frame].header }

// Returns the bytes that go before a frame's pixels, to make a file of just that frame.
pub fn RunArchive.header_alone(self, frame: Int) -> List<u8> fails Refusal {
  match @container {
    :raw => []
    :pgm => @header(frame)
    :npy => formats.npy_frame_header(@header(0), @layout) catch _ { fail :damaged }
  }
}

// Returns a frame as a packed image of raw pixels.
pub fn RunArchive.frame(self, frame: Int) -> Archive fails Refusal {
  Frame { shares_mask, coded, .. } = @frames[frame]
  coded_mask = if shares_mask { @coded_shared_mask } else { [] }
  archive.parse_frame(coded, @layout, Shared { coded_mask, sensitivity: @sensitivity })
}

// Besides a draft and the original's other bytes, each frame takes up to 9 bytes for its header's
// size, and 1 that says whether it shares the mask.
const most_added_per_frame = 10

// The run itself takes up to 12 for its opening, 1 for its kind of file, 3 for its number of
// frames, 9 for its trailer's size, and 8 for its checksums.
const most_added_per_run = 33

// Returns the packed file, given the original.
pub fn write(file: [u8], run: Run, draft: Draft) -> List<u8> {
  require draft.frames.size == run.count()
  claim result.size
    <= draft.size()
      + run.other_bytes(file)
      + most_added_per_frame * run.count()
      + most_added_per_run

  var out = archive.opening(version, run.layout)
  archive.put_number(edit out, Int(run.container))
  archive.put_number(edit out, run.count())
  archive.put_section(edit out, file[run.end()..])
  out.extend(draft.shared_sections())
  spec before = out.size
  for k, coded in draft.frames {
    spec passed = if k == 0 { 0 } else { run.starts[k - 1] + run.layout.end() }

    invariant out.size - before
      <= draft.frames[..k].sum(frame => frame.bytes.size)
        + passed
        - k * run.layout.end()
        + most_added_per_frame * k

    archive.put_section(edit out, run.header(file, k))
    out.push(u8(coded.shares_mask))
    out.extend(coded.bytes)
  }

  archive.seal(edit out, file)
  out
}

pub fn is_run(packed: [u8]) -> Bool { archive.version_of(packed) == version }

pub fn parse(packed: [u8]) -> RunArchive fails Refusal {
  claim never panics

  var input = cursor.new(archive.unsealed(packed, version))
  run = parse_body(edit input) catch _ { fail :damaged }
  run else fail :damaged
}

fn parse_body(edit input: Cursor) -> RunArchive? {
  layout = try archive.read_layout(edit input)
  container = try Container.all.get(input.varint_size())
  count = try FrameCount.of(input.varint_size())
  trailer = input.length_prefixed()
  coded_shared_mask = input.length_prefixed()
  coded_sensitivity = input.length_prefixed()
  sensitivity = if coded_sensitivity.is_empty() {
    none
  } else {
    some(Frozen.of(try read_sensitivity(coded_sensitivity, layout)))
  }

  var frames = List<Frame>(), header_bytes = 0
  spec available = input.remaining()
  for k in 0..count {
    invariant frames.size == k and 0 <= header_bytes <= available - input.remaining()

    header = input.length_prefixed()
    header_bytes += header.size
    shares_mask = try [false, true].get(input.varint_size())
    frames.push(Frame { header, shares_mask, coded: archive.take_frame(edit input, layout) })
  }

  checksum = input.le32()
  if not input.is_at_end() { return none }
  original_size = header_bytes + count * layout.end() + trailer.size
  RunArchive {
    layout,
    container,
    trailer,
    original_size,
    checksum,
    coded_shared_mask,
    sensitivity,
    frames,
  }
}

// How a run stores the roots of its sensitivities.
pub fn layout_of_roots(frame: Layout) -> Layout {
  Layout { start: 0, width: frame.width, height: frame.height, pixel_type: :i32 }
}

// Given the roots as a packed image, returns their section.
pub fn sensitivity_section(fraction_bits: FractionBits, packed_roots: [u8]) -> List<u8> {
  concat([[u8(fraction_bits)], archive.as_frame(packed_roots)])
}

// The sensitivities are all kept in memory, so a few bytes mustn't stand for billions of them.
// Their roots may take this many bytes, and so many more for each byte of their section. Both are
// part of the format, since lower ones would refuse runs that were packed earlier.
const root_bytes_allowed = 1 << 28
const root_bytes_per_section_byte = 256

pub fn can_hold(section: [u8], frame: Layout) -> Bool {
  layout_of_roots(frame).end() <= root_bytes_allowed + root_bytes_per_section_byte * section.size
}

fn read_sensitivity(section: [u8], frame: Layout) -> Sensitivity? {
  if not can_hold(section, frame) { return none }
  var input = cursor.new(section), bytes = List<u8>()
  fraction_bits = try FractionBits.of(input.varint_size())
  layout = layout_of_roots(frame)
  roots = archive.parse_frame(input.rest, layout)
  decoding.decode_image(roots, piece => bytes.extend(piece.bytes()), decoding.usual_batch_bytes)
  if bytes.size != layout.end() { return none }
  Sensitivity { roots: layout.read(bytes), fraction_bits }
}
