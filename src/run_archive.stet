// The packed file of a run. Its numbers, sections and checksums are as in archive.stet.
//
//   4 bytes    "RPK" and the version, which is 2
//   numbers    a frame's width, height and type of pixel, as for an image
//   2 numbers  the kind of file that the run came in, and how many frames it has
//   section    the original file's bytes after its last pixel
//   for each frame:
//     section    the original file's bytes between the last frame's pixels and its own
//     sections   its mask and method, and its strips, as for an image
//     4 bytes    the checksum of its pixels, as for an image that has no other bytes
//   8 bytes    the checksums of the original file and of all of the above, as for an image
//
// No frame depends on another, so any one can be decoded alone.
import cursor { Cursor }
import leb128
import ./archive { Archive, Refusal }
import ./formats
import ./image { Layout }
import ./runs { Container, FrameCount, Run }

const version = 2

type Frame { header: [u8], coded: [u8] }

// A packed run whose frames have been found, but not parsed.
pub type RunArchive {
  pub readonly layout: Layout,  // Of one frame's pixels.
  pub readonly trailer: [u8],
  pub readonly checksum: u32,
  container: Container,
  frames: List<Frame>,
}
  claim @layout.start == 0 and 1 <= @frames.size <= runs.max_frames

pub fn RunArchive.count(self) -> FrameCount { @frames.size }

pub fn RunArchive.header(self, frame: Int) -> [u8] { @frames[frame].header }

// Returns the bytes that go before a frame's pixels, to make a file of just that frame.
pub fn RunArchive.header_alone(self, frame: Int) -> List<u8> fails Refusal {
  match @container {
    :raw => []
    :pgm => @header(frame)
    :npy => formats.npy_frame_header(@header(0), @layout) catch _ { fail :damaged }
  }
}

pub fn RunArchive.original_size(self) -> Int {
  @frames.sum(frame => frame.header.size) + @count() * @layout.end() + @trailer.size
}

// Returns a frame as a packed image of raw pixels.
pub fn RunArchive.frame(self, frame: Int) -> Archive fails Refusal {
  archive.parse_frame(@frames[frame].coded, @layout)
}

// Returns the packed file, given the original and each frame's sections and checksum.
pub fn write(file: [u8], run: Run, frames: [List<u8>]) -> List<u8> {
  var out = archive.opening(version, run.layout)
  for number in [Int(run.container), run.count()] { leb128.put(edit out, u64(number)) }
  cursor.put_length_prefixed(edit out, file[run.end()..])
  for k, coded in frames {
    cursor.put_length_prefixed(edit out, run.header(file, k))
    out.extend(coded)
  }

  archive.seal(edit out, file)
  out
}

pub fn is_run(packed: [u8]) -> Bool { archive.version_of(packed) == version }

pub fn parse(packed: [u8]) -> RunArchive fails Refusal {
  claim never panics

  var input = cursor.new(archive.unsealed(packed, version))
  run = parse_body(edit input) catch _ { fail :damaged }
  run else fail :damaged
}

fn parse_body(edit input: Cursor) -> RunArchive? {
  layout = try archive.read_layout(edit input)
  container = try Container.all.get(input.varint_size())
  count = try FrameCount.of(input.varint_size())
  trailer = input.length_prefixed()
  frames = List.filled_by(count, _ => Frame {
    header: input.length_prefixed(),
    coded: archive.take_frame(edit input, layout),
  })

  checksum = input.le32()
  if not input.is_at_end() { return none }
  RunArchive { layout, container, trailer, checksum, frames }
}
