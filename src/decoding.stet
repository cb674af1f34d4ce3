// Decodes one image, or one frame of a run, a batch of strips at a time.
import crc
import ./archive { Archive, Refusal }
import ./conversion { Pixels }
import ./mask
import ./range_coder { Decoder }
import ./shared_mask
import ./strips

// About how many bytes of pixels and mask are decoded at once. It's enough strips to keep every
// core busy, and bounds the memory that a huge image takes. No answer depends on it.
pub const usual_batch_bytes = 1 << 28

// What one of the mask's segments takes in memory.
const bytes_per_segment = 24

// A part of the original. Its other bytes are its headers and whatever follows its last pixel.
pub type Piece = pixels(Pixels) | other(List<u8>)

pub fn Piece.bytes(self) -> [u8] {
  match self {
    :pixels(pixels) => pixels.bytes
    :other(bytes) => bytes
  }
}

// Passes on the original a piece at a time. The pieces can't be trusted unless this succeeds.
pub fn decode_image<E>(stored: Archive, emit: fn(take Piece) fails E, batch_bytes: Size) {
  claim never panics

  layout = stored.layout
  plan = stored.method.plan()
  rows = strips.rows_per_strip(layout.width)
  var checksum = crc.crc32c(archive.start_checksum(stored.original_size()), stored.header)
  emit(:other(stored.header))

  var decoder = Decoder(stored.coded_mask)
  var reader = shared_mask.Reader(layout.width, stored.coded_shared_mask)
  var masks = List<mask.Row>(), taken = 0
  for y in 0..layout.height {
    invariant reader.width == layout.width and masks.size <= y
    invariant y == layout.height or (y - masks.size) % rows == 0
    invariant every row in masks { row.width == layout.width }
    invariant 0 <= taken <= masks.size << 22

    masked = reader.next(edit decoder) else fail Refusal.damaged
    taken += layout.row_size() + bytes_per_segment * masked.segments.size
    masks.push(masked)
    if y + 1 < layout.height and (taken < batch_bytes or (y + 1) % rows != 0) { continue }

    top = y + 1 - masks.size
    bytes = strips.decode(stored.strips[top / rows..], masks, top, plan, layout) catch _ {
      fail Refusal.damaged
    }

    checksum = crc.crc32c(checksum, bytes)
    emit(:pixels(Pixels { pixel_type: layout.coded_type(), bytes }))
    masks.clear()
    taken = 0
  }

  if crc.crc32c(checksum, stored.trailer) != stored.checksum { fail Refusal.damaged }
  emit(:other(stored.trailer))
}
