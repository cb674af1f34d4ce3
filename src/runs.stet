// A run is a file with several frames of one size and type. This says where their pixels are.
import ./image { Layout, PixelType, TooWide }

pub const max_frames = 65_535
pub type FrameCount = Int where 1 <= it <= max_frames

// The kind of file that a run came in. A packed run names it by its position here.
pub type Container = raw | pgm | npy

// `layout` is that of a frame's pixels by themselves, and `starts` has their places in the file.
pub data Run { container: Container, layout: Layout, starts: List<Size> }
  where layout.start == 0 and 1 <= starts.size <= max_frames

// Each frame's pixels directly follow the last one's.
pub fn Run.in_a_row(container: Container, first: Layout, count: FrameCount) -> Run {
  layout = Layout { ..first, start: 0 }
  Run { container, layout, starts: List.filled_by(count, k => first.start + k * layout.end()) }
}

pub fn Run.count(self) -> FrameCount { @starts.size }

fn Run.end_of(self, frame: Int) -> Int { @starts[frame] + @layout.end() }

pub fn Run.end(self) -> Int { @end_of(@count() - 1) }

// How many of the file's bytes are headers or trailing bytes.
pub spec fn Run.other_bytes(self, file: [u8]) -> Int { file.size - @count() * @layout.end() }

// The bytes between a frame's pixels and the last frame's, or the start of the file.
pub fn Run.header(self, file: [u8], frame: Int) -> [u8] {
  file[if frame == 0 { 0 } else { @end_of(frame - 1) }..@starts[frame]]
}

pub fn Run.pixels(self, file: [u8], frame: Int) -> [u8] { file[@starts[frame]..@end_of(frame)] }

// Whether the 64-bit counts of the first `frames` frames are all in this range.
spec fn Run.all_within(self, file: [u8], frames: Int, low: Int, high: Int) -> Bool {
  every frame in 0..min(frames, @count()) {
    @end_of(frame) <= file.size
      and @layout.pixel_type.all_within(file[@starts[frame]..@end_of(frame)], low, high)
  }
}

// Returns the run whose layout loses nothing of this file. All of its counts have to fit in the
// same 32-bit type.
pub fn Run.fitted_to(self, file: [u8]) -> Run fails TooWide {
  require @starts.all(start => start + @layout.end() <= file.size)
  claim succeeds
    == (@layout.pixel_type.size < 8
      or @all_within(file, @count(), -(1 << 31), (1 << 31) - 1)
      or @all_within(file, @count(), 0, (1 << 32) - 1))
  claim if succeeds {
    every frame in 0..@count() {
      result.layout.coded_type().suits(file[@starts[frame]..@end_of(frame)])
    }
  }

  pixel_type = @layout.pixel_type
  if pixel_type.size < 8 { return self }

  var counts = pixel_type.wide_range(@pixels(file, 0))
  for frame in 1..@count() {
    invariant @all_within(file, frame, counts.smallest, counts.largest)
    invariant if @all_within(file, frame, -(1 << 31), (1 << 31) - 1) {
      -(1 << 31) <= counts.smallest and counts.largest < 1 << 31
    }

    invariant if @all_within(file, frame, 0, (1 << 32) - 1) {
      0 <= counts.smallest and counts.largest < 1 << 32
    }

    counts = counts.joined(pixel_type.wide_range(@pixels(file, frame)))
  }

  Run { ..self, layout: @layout.for_counts(counts) }
}

// What a file holds. A run of one frame isn't the same as an image.
pub type Contents = image(Layout) | run(Run)

pub fn Contents.pixel_type(self) -> PixelType {
  match self {
    :image(layout) => layout.pixel_type
    :run(run) => run.layout.pixel_type
  }
}
