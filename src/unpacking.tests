// Helpers for the tests of whole files.
import crc
import ./unpacker

pub fn unpacked(packed: [u8], room: Size = unpacker.usual_room) -> List<u8> {
  var file = List<u8>()
  unpacker.unpack(packed, room).each_piece(piece => file.extend(piece))
  file
}

// Mends the last checksum, as someone who forged a file would.
pub fn resealed(take packed: List<u8>) -> List<u8> {
  packed.store_le32(packed.size - 4, crc.crc32c(0, packed[..packed.size - 4]))
  packed
}
