// Helpers for the tests of whole files.
import crc
import ./archive
import ./conversion
import ./unpacker

pub fn unpacked(packed: [u8], room: Size = unpacker.usual_room, frame: Int? = none) -> List<u8> {
  var file = List<u8>()
  unpacker.unpack(packed, room, frame).each_piece(piece => file.extend(piece)) catch e {
    match e {
      archive.Refusal(reason) => fail reason
      unpacker.NoSuchFrame(_) => panic("the test asked for a frame that isn't there")
      conversion.DoesNotFit(_) => panic("no type was asked for")
    }
  }

  file
}

// Says of each pixel whether a packed file's mask has it.
pub fn masked_in(packed: [u8]) -> List<Bool> {
  stored = archive.parse(packed)
  width = stored.layout.width
  var is_masked = List.filled(width * stored.layout.height, false)
  for y, row in stored.masks() {
    for run in row.runs { is_masked[y * width..][run.start..run.end].fill(true) }
  }

  is_masked
}

// Mends the last checksum, as someone who forged a file would.
pub fn resealed(take packed: List<u8>) -> List<u8> {
  packed.store_le32(packed.size - 4, crc.crc32c(0, packed[..packed.size - 4]))
  packed
}
