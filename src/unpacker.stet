// Turns a packed file back into the original. It has to give the same bytes on every machine, so
// neither this module nor any that it imports may use floats, as test/integers.py checks.
import ./archive { Refusal }
import ./strips

pub fn unpack(packed: [u8]) -> List<u8> fails Refusal {
  stored = archive.parse(packed)
  layout = stored.layout
  var file = List.filled(layout.end() + stored.trailer.size, u8(0))
  file[..layout.start].copy_from(stored.header)
  file[layout.end()..].copy_from(stored.trailer)
  strips.decode(
    stored.strips,
    stored.masks,
    stored.method,
    layout,
    edit file[layout.start..layout.end()],
  ) catch _ {
    fail :damaged
  }

  if archive.checksum_of(file) != stored.checksum { fail :damaged }
  file
}
