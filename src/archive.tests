// These tests pin version 1 of the format. A change that fails one would stop people's files from
// unpacking, so don't make the files or the digests again.
import codec
import sha256
import ./formats
import ./packer
import ./unpacker { ImageFollows }
import ./unpacking { counts_in, resealed, unpacked, written_as }

// Faint, bright and widely spread rings, each predictor, each type of pixel, and several strips.
const golden = embed "../test/golden/"

// The start of each original's SHA-256, from sha256sum. These originals all have headers.
const originals = [
  ("u8.rpk", "5aa60f00c5f0d88e"),
  ("i8.rpk", "3f6a0ab29b797158"),
  ("u16.rpk", "b44d5ce958b498c6"),
  ("i16.rpk", "bebcf8a03fe37ad6"),
  ("u32.rpk", "9f4721c0c2fbc3f9"),
  ("i32.rpk", "9aed3ffc7d7c775f"),
  ("u16be.rpk", "aa695396fdb3f840"),
  ("i16be.rpk", "fcec1ec7e7475e31"),
  ("u32be.rpk", "c33fe0122c2c8a01"),
  ("i32be.rpk", "5ecc755316617a2f"),
  ("tall.rpk", "b1acd9040124b793"),
  ("far.rpk", "9414dc83a50184af"),
  ("u64.rpk", "a01ff15714bad49c"),
  ("i64.rpk", "ea2b0461a2cee399"),
  ("u64be.rpk", "3b20ef9acd56caed"),
  ("i64be.rpk", "fc5c5313c9fb8627"),
  ("large.rpk", "4c5323e9eec18bb0"),
]

fn golden_file(name: Str) -> List<u8> {
  (_, packed) = golden.first_where(((other, _)) => other == name) else panic("no such file")
  copy packed
}

test "files that were packed earlier still unpack to their checksums" {
  expect golden.size == 25
  for (_, packed) in golden { expect unpacked(packed) succeeds }
  expect golden.count(((_, packed)) => parse(packed).method is :rings(_)) == 20
}

test "they unpack to the files that were packed" {
  for (name, digest) in originals {
    expect codec.hex(sha256.sha256(unpacked(golden_file(name)))).starts_with(digest)
  }
}

test "with --type, they give just their originals' counts" {
  (_, packed) = golden[each(0..golden.size)]
  layout = parse(packed).layout
  pixels = unpacked(packed)[layout.start..layout.end()]
  expect written_as(layout.pixel_type, counts_in(packed)) == pixels
}

test "a PGM of several images that was packed before there were runs is refused by --type" {
  file = "P5 2 1 255 abP5 2 1 255 cd"
  var packed = packer.pack(file, formats.find_layout(file))
  expect counts_in(packed) fails ImageFollows {}
  expect counts_in(packed, frame: 0) == [97, 98]

  // Damage is what's reported, even if only decoding shows it.
  packed[packed.size - 5] ^= 1
  expect counts_in(resealed(packed)) fails :damaged
}

test "those originals still pack to the same bytes" {
  for (name, _) in originals {
    file = unpacked(golden_file(name))
    expect packer.pack(file, formats.find_layout(file)) == golden_file(name)
  }
}

test "each type of pixel has a pinned file, with rings, a header and a trailer" {
  pixel_type = each(PixelType.all)
  stored = parse(golden_file("{pixel_type.name}.rpk"))
  expect stored.layout.pixel_type == pixel_type and stored.method is :rings(_)
  expect not stored.header.is_empty() and not stored.trailer.is_empty()
}

test "a pinned file of i64 has counts from 2^31 up" {
  expect parse(golden_file("large.rpk")).layout.has_large_counts
}

test "pinned rings cross strips, with a strong stretch and with a center far off the detector" {
  (tall, far) = (parse(golden_file("tall.rpk")), parse(golden_file("far.rpk")))
  expect tall.strips.size == 3 and far.strips.size == 2
  expect tall.method is :rings(stretched) and stretched.geometry.stretch > 20_000
  expect far.method is :rings(distant) and distant.geometry.x < -250 * 256
}

test "a pinned file with several forged bytes is refused, or still gives the right counts" (
  which: u8,
  changes: [(u16, u8); 3],
) {
  (_, packed) = golden[which % golden.size]
  var forged = copy packed
  for (position, byte) in changes {
    forged[position % forged.size] = byte
    restored = unpacked(resealed(forged)) catch _ { continue }
    expect restored == unpacked(packed)
  }
}
