// Helpers for the tests of whole files.
import crc
import ./archive
import ./conversion
import ./counting
import ./image { PixelType }
import ./unpacker { Limits }

// Decodes one strip at a time, and keeps an original only for the sake of its packed size.
pub const least_memory = Limits { batch_bytes: 0, kept_bytes: 0 }

pub fn unpacked(packed: [u8], limits: Limits = Limits {}, frame: Int? = none) -> List<u8> {
  var file = List<u8>()
  unpacker.unpack(packed, limits, frame).each_piece(piece => file.extend(piece)) catch e {
    match e {
      archive.Refusal(reason) => fail reason
      unpacker.NoSuchFrame(_) => panic("the test asked for a frame that isn't there")
      unpacker.ImageFollows(_) | conversion.DoesNotFit(_) => panic("no type was asked for")
    }
  }

  file
}

// Returns the counts that --type i64 gives.
pub fn counts_in(packed: [u8], limits: Limits = Limits {}, frame: Int? = none) -> List<i128> {
  var counts = List<i128>()
  unpacker.unpack(packed, limits, frame, :i64).each_piece(piece => {
    counts.extend(piece.load_le64s(bits => i128(Int.wrap(bits))))
  })

  counts
}

// Returns the bytes that a file of this type would have, by the tests' own writer.
pub fn written_as(pixel_type: PixelType, counts: [i128]) -> List<u8> {
  number = counting.all_types().first_where(number => number.name() == pixel_type.name)
    else panic("it's one of the fourteen")
  expect counts.all(count => number.holds(count))
  number.raw(counts)
}

// Says of each pixel whether a packed file's mask has it.
pub fn masked_in(packed: [u8]) -> List<Bool> {
  stored = archive.parse(packed)
  width = stored.layout.width
  var is_masked = List.filled(width * stored.layout.height, false)
  for y, row in stored.masks() {
    for segment in row.segments {
      is_masked[y * width..][segment.start..segment.end].fill(true)
    }
  }

  is_masked
}

// Mends the last checksum, as someone who forged a file would.
pub fn resealed(take packed: List<u8>) -> List<u8> {
  packed.store_le32(packed.size - 4, crc.crc32c(0, packed[..packed.size - 4]))
  packed
}
