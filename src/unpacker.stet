// Turns a packed file back into the original. It has to give the same bytes on every machine, so
// neither this module nor any that it imports may use floats, as test/integers.py checks.
//
// A small file can stand for a huge image, whether it's honest or forged. So the size that it
// states never decides how much memory is taken.
import crc
import parallel
import ./archive { Archive, Refusal }
import ./conversion { DoesNotFit }
import ./decoding { Piece, decode_image, usual_batch_bytes }
import ./formats
import ./image { PixelType, Range }
import ./mask
import ./range_coder { Decoder }
import ./run_archive { RunArchive }
import ./runs { FrameCount }
import ./shared_mask
import ./strips

pub type Stored = image(Archive) | run(RunArchive) | frame(header: List<u8>, Archive)

pub data NoSuchFrame { count: FrameCount }

// The pixels alone were asked for, and some of them were packed as trailing bytes.
pub data ImageFollows {}

// Returns the whole file, unless a frame is asked for. Either way, all of it has to be undamaged.
pub fn parse(packed: [u8], frame: Int? = none) -> Stored fails Refusal | NoSuchFrame {
  if not run_archive.is_run(packed) {
    image = archive.parse(packed)
    if frame is some(k) and k != 0 { fail NoSuchFrame { count: 1 } }
    return :image(image)
  }

  run = run_archive.parse(packed)
  k = frame else return :run(run)
  if not (0 <= k < run.count()) { fail NoSuchFrame { count: run.count() } }
  :frame(run.header_alone(k), run.frame(k))
}

pub fn Stored.original_size(self) -> Int {
  match self {
    :image(image) => image.original_size()
    :run(run) => run.original_size
    :frame(header, pixels) => header.size + pixels.original_size()
  }
}

fn Stored.trailer(self) -> [u8] {
  match self {
    :image(image) | :frame(_, image) => image.trailer
    :run(run) => run.trailer
  }
}

fn write_piece<E>(piece: Piece, wanted: PixelType?, emit: fn([u8]) fails E) {
  pixel_type = wanted else return emit(piece.bytes())
  if piece is :pixels(pixels) { pixels.convert(pixel_type, emit) }
}

// How much memory unpacking takes. Only tests choose other limits.
pub data Limits {
  batch_bytes: Size = usual_batch_bytes,
  kept_bytes: Size = 1 << 29,  // An original of this size is always kept, and so decoded only once.
}

// This much more is kept for each packed byte, so that an ordinary image is decoded only once,
// however large it is.
const kept_bytes_per_packed_byte = 16

fn Limits.can_keep(self, original_size: Int, packed_size: Size) -> Bool {
  original_size <= @kept_bytes + kept_bytes_per_packed_byte * packed_size
}

// An original whose checksum has passed. If it was too large to keep, it's decoded again.
pub type Original { stored: Stored, batch_bytes: Size, kept: List<Piece>?, wanted: PixelType? }

// If a type is wanted, the result gives just the pixels, in that type.
pub fn unpack(
  packed: [u8],
  limits: Limits = Limits {},
  frame: Int? = none,
  wanted: PixelType? = none,
) -> Original fails Refusal | NoSuchFrame | ImageFollows | DoesNotFit {
  claim never panics
  claim terminates

  stored = parse(packed, frame)
  is_kept = limits.can_keep(stored.original_size(), packed.size)
  var pieces = List<Piece>(), counts = Range {}
  stored.decode((take piece) => {
    if wanted is not none and piece is :pixels(pixels) { pixels.include_in(edit counts) }
    if is_kept { pieces.push(piece) }
  }, limits.batch_bytes)

  // This waits for the checksum, so that a damaged file is called damaged.
  if wanted is not none and frame is none and formats.begins_with_image(stored.trailer()) {
    fail ImageFollows {}
  }

  // A pipe can't take back what it was given, so every count is tested before any is written.
  if wanted is some(pixel_type) { conversion.check_fits(counts, pixel_type) }
  Original {
    stored,
    batch_bytes: limits.batch_bytes,
    kept: if is_kept { pieces } else { none },
    wanted,
  }
}

pub fn Original.each_piece<E>(self, emit: fn([u8]) fails E) {
  claim never panics

  match @kept {
    some(pieces) => for piece in pieces { write_piece(piece, @wanted, emit) }
    none => {
      batch_bytes = min(@batch_bytes, @stored.bytes_per_signal_wait())
      @stored.decode(piece => write_piece(piece, @wanted, emit), batch_bytes)
    }
  }
}

// While a file is being written, a signal has to wait for the batch that's being decoded. Within
// both of these limits, that takes under a second on four cores, even if the pixels are narrow or
// the frames are small.
const pixels_per_signal_wait = 1 << 26
const frames_per_signal_wait = 4096

fn Stored.bytes_per_signal_wait(self) -> Size {
  match self {
    :image(image) | :frame(_, image) => pixels_per_signal_wait * image.layout.pixel_type.size
    :run(run) => min(
      pixels_per_signal_wait * run.layout.pixel_type.size,
      frames_per_signal_wait * run.layout.end(),
    )
  }
}

// Passes on the original a piece at a time. The pieces can't be trusted unless this succeeds.
pub fn Stored.decode<E>(self, emit: fn(take Piece) fails E, batch_bytes: Size = usual_batch_bytes) {
  claim never panics

  match self {
    :image(image) => decode_image(image, emit, batch_bytes)
    :run(run) => decode_run(run, emit, batch_bytes)
    :frame(header, pixels) => {
      emit(:other(header))
      decode_image(pixels, emit, batch_bytes)
    }
  }
}

fn decode_run<E>(run: RunArchive, emit: fn(take Piece) fails E, batch_bytes: Size) {
  var checksum = archive.start_checksum(run.original_size)
  each_piece_of(run, batch_bytes, (take piece) => {
    checksum = crc.crc32c(checksum, piece.bytes())
    emit(piece)
  })

  if checksum != run.checksum { fail Refusal.damaged }
}

// Frames that fit in a batch are decoded together, since one may be too small to keep every core
// busy.
fn each_piece_of<E>(run: RunArchive, batch_bytes: Size, emit: fn(take Piece) fails E) {
  at_once = max(batch_bytes / run.layout.end(), 1)
  for first in 0..run.count() by at_once {
    if at_once == 1 {
      emit(:other(run.header(first)))
      decode_image(run.frame(first), emit, batch_bytes)
      continue
    }

    for pieces in take decode_frames(run, first, min(at_once, run.count() - first), batch_bytes) {
      for piece in take pieces { emit(piece) }
    }
  }

  emit(:other(run.trailer))
}

// Returns each frame's pieces, with its header first.
fn decode_frames(
  run: RunArchive,
  first: Size,
  count: Size,
  batch_bytes: Size,
) -> List<List<Piece>> {
  require first + count <= run.count()
  claim never panics
  claim terminates

  parallel.filled_by(count, i => {
    var pieces: List<Piece> = [:other(run.header(first + i))]
    decode_image(run.frame(first + i), (take piece) => pieces.push(piece), batch_bytes)
    pieces
  })
}
