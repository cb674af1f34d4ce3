import cursor
import leb128
import ./image { Layout }
import ./mask
import ./packer
import ./range_coder { Coder, Encoder }
import ./unpacking { counts_in, least_memory, resealed, unpacked }

// Three strips, the last of which is short.
const tall: [u8] = embed "../test/golden/tall.rpk"

test "the original is the same, however many strips are decoded at once" {
  (limits, pieces, is_kept) = each(
    (least_memory, 5, false),
    (Limits { batch_bytes: 450_000, kept_bytes: 900_000 }, 5, false),
    (Limits { batch_bytes: 600_000, kept_bytes: 1_200_000 }, 4, true),
    (Limits { batch_bytes: 600_000, kept_bytes: 0 }, 4, false),
  )
  original = unpack(tall, limits)
  var count = 0
  original.each_piece(_ => count += 1)
  expect count == pieces and (original.kept is not none) == is_kept
  expect unpacked(tall, limits) == unpacked(tall)
}

test "the pieces that are called pixels are just those between the header and the trailer" {
  layout = archive.parse(tall).layout
  var found = List<u8>()
  parse(tall).decode(
    piece => if piece is :pixels(pixels) {
      expect pixels.pixel_type == layout.pixel_type
      found.extend(pixels.bytes)
    },
    each(0, usual_batch_bytes),
  )
  expect found == unpacked(tall)[layout.start..layout.end()]
}

test "a wrong original is refused before any of it is given out, even if it isn't kept" {
  var forged = copy tall
  forged[forged.size - 5] ^= 1
  expect unpack(resealed(forged), each(least_memory, Limits {})) fails :damaged
}

test "the counts are the same in another type, whether or not the original is kept" {
  limits = each(least_memory, Limits { batch_bytes: 450_000, kept_bytes: 900_000 })
  expect counts_in(tall, limits) == counts_in(tall)
}

test "a count in the last strip that doesn't fit is refused before any is given out" {
  layout = Layout { start: 0, width: 4096, height: 65, pixel_type: :u8 }
  var file = List.filled(layout.end(), u8(1))
  file[file.size - 1] = 128
  packed = packer.pack(file, layout)
  limits = each(least_memory, Limits {})
  expect (unpack(packed, limits).kept is none) == (limits == least_memory)
  expect unpack(packed, limits, wanted: :i8) fails DoesNotFit {
    counts: Range { smallest: 1, largest: 128 },
    wanted: :i8,
  }

  // Counts that failed their checksum mean nothing, so the damage is what's reported.
  var forged = copy packed
  forged[forged.size - 5] ^= 1
  expect unpack(resealed(forged), limits, wanted: :i8) fails :damaged
}

// Says that it has 65,535 by 65,535 pixels of i32, with no mask.
fn largest_forgery(strip: [u8]) -> List<u8> {
  layout = Layout { start: 0, width: 65_535, height: 65_535, pixel_type: :i32 }
  var out = concat(["RPK", [1]]), encoder = Encoder()
  for number in [65_535, 65_535, Int(layout.pixel_type), 0, 0] { leb128.put(edit out, u64(number)) }
  mask.write(edit encoder, List.filled(layout.height, mask.Row(layout.width)))
  _ = encoder.bits(4, 0)
  cursor.put_length_prefixed(edit out, encoder.finish())
  for _ in 0..1024 { cursor.put_length_prefixed(edit out, strip) }
  out.grow_by(8, 0)
  resealed(out)
}

test "a huge image whose strips are empty is refused without decoding them" {
  expect archive.parse(largest_forgery(each("", "abc", "abcde"))) fails :damaged
}

test "a huge image is refused at its first wrong strip" {
  forged = largest_forgery([0, 0, 0, 0])
  expect archive.parse(forged).original_size() > 17_000_000_000
  expect unpack(forged, least_memory) fails :damaged
}
