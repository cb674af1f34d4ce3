// Turns an image file into a packed one, and back.
import crc
import ./archive { Archive, Refusal }
import ./gaps
import ./image { Layout }
import ./strips { Method }

// The packed bytes didn't unpack to the original, which would take a bug or faulty memory.
pub type FailedCheck {}

pub fn pack(file: [u8], layout: Layout) -> List<u8> fails FailedCheck {
  require layout.end() <= file.size
  claim if succeeds { restores(result, file) }

  packed = choose_archive(file, layout).bytes()
  if not restores(packed, file) { fail FailedCheck {} }
  packed
}

pub fn restores(packed: [u8], file: [u8]) -> Bool {
  restored = unpack(packed) catch _ { return false }
  restored == file
}

fn choose_archive(file: [u8], layout: Layout) -> Archive {
  image = layout.read(file)
  masks = gaps.find(image)
  method: Method = :neighbors(strips.best_predictor(image, masks))
  Archive {
    layout,
    header: copy file[..layout.start],
    trailer: copy file[layout.end()..],
    masks,
    method,
    strips: strips.encode(image, masks, method),
    checksum: crc.crc32c(0, file),
  }
}

pub fn unpack(packed: [u8]) -> List<u8> fails Refusal {
  stored = archive.parse(packed)
  layout = stored.layout
  var file = List.filled(layout.end() + stored.trailer.size, u8(0))
  file[..layout.start].copy_from(stored.header)
  file[layout.end()..].copy_from(stored.trailer)
  strips.decode(
    stored.strips,
    stored.masks,
    stored.method,
    layout,
    edit file[layout.start..layout.end()],
  ) catch _ {
    fail :damaged
  }

  if crc.crc32c(0, file) != stored.checksum { fail :damaged }
  file
}
