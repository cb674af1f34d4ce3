import codec
import sha256
import ./banding
import ./drawing { raw_file, raw_layout }
import ./gaps
import ./geometry { Geometry }
import ./image { Image }
import ./mask
import ./packer
import ./range_coder { Encoder }
import ./run_packer
import ./sample { Scene }
import ./strips { Method }
import ./unpacker { Limits }
import ./unpacking { counts_in, least_memory, resealed, unpacked, written_as }

// Packs one frame by these sensitivities and by bands that suit `even`, and expects it to come
// back. Returns the frame's own size.
fn round_trip(image: Image, even: Image, sensitivity: Sensitivity) -> Int {
  layout = raw_layout(image)
  (file, masks) = (raw_file(image), gaps.find(image))
  pattern = banding.fit(even, masks, Geometry { x: 0, y: 0 })
  method = Method.uneven_rings(pattern, Frozen.of(sensitivity))

  var encoder = Encoder(), bytes = List<u8>()
  mask.write(edit encoder, masks)
  archive.put_pixels(edit bytes, encoder, method, strips.encode(image, masks, method))
  bytes.put_le32(archive.parse(packer.pack(file, layout)).checksum)

  roots = packer.pack(raw_file(sensitivity.roots), layout)
  draft = Draft {
    coded_sensitivity: sensitivity_section(sensitivity.fraction_bits, roots),
    frames: [CodedFrame { shares_mask: false, bytes }],
  }

  run = Run.in_a_row(:raw, layout, 1)
  expect unpacked(write(file, run, draft)) == file
  expect unpacked(write(file, run, Draft { ..draft, coded_sensitivity: [] })) fails :damaged
  bytes.size
}

test "any pixels come back, however badly the sensitivities suit them" (
  pixels: [i32; 24],
  roots: [i32; 24],
  fraction_bits: FractionBits,
) {
  image = Image { width: 6, height: 4, pixels: copy pixels[..] }
  _ = round_trip(image, image, Sensitivity {
    roots: Image { ..image, pixels: copy roots[..] },
    fraction_bits,
  })
}

test "each pixel is judged by its own sensitivity, in every strip" {
  scene = Scene { width: 4100, height: 65, background: 100.0, rings: 0 }
  roots = Image.filled_by(4100, 65, (x, y) => i32(4 + (x + y * y) % 9))
  uneven = scene.expose_through((x, y) => (F64(roots.row(y)[x]) / 8.0).powi(2))
  size = round_trip(uneven.image, scene.expose().image, Sensitivity { roots, fraction_bits: 3 })
  expect F64(8 * size) < 1.005 * uneven.noise_bits
}

test "a few bytes can't stand for the sensitivities of a huge frame" {
  huge = Layout { start: 0, width: 65_535, height: 65_535, pixel_type: :u8 }
  expect not can_hold(List.filled(20_000, u8(0)), huge)
  expect can_hold([0], Layout { ..huge, width: 8192, height: 8192 })
}

// The rest pin version 2 of the format. A change that fails one would stop people's runs from
// unpacking, so don't make the files or the digests again.
const golden = embed "../test/golden_runs/"

// The start of each original's SHA-256, from sha256sum.
const originals = [
  ("faint.rpk", "5555fb3bdee3aa0c"),   // A .npy of i64be in Fortran order, whose beam drops out.
  ("strips.rpk", "4fd5bf8e43ae1f01"),  // A .npy of i8, with two strips to a frame.
  ("uneven.rpk", "ca876ebcfb7123a9"),  // A PGM with sensitivities, and a frame without rings.
]

test "pinned runs unpack to the files that were packed, which pack as well as they did" {
  for i, (name, packed) in golden {
    file = unpacked(packed)
    expect name == originals[i].0 and codec.hex(sha256.sha256(file)).starts_with(originals[i].1)
    :run(run) = formats.find_contents(file) else panic("it's a run")
    again = run_packer.pack(file, run)
    expect 1000 * again.size <= 1002 * packed.size
    if name == "faint.rpk" { expect again == packed }
  }
}

test "with --type, pinned runs give just their frames' counts, whether or not they're kept" {
  (_, packed) = golden[each(0..golden.size)]
  file = unpacked(packed)
  :run(run) = formats.find_contents(file) else panic("it's a run")
  var whole = List<i128>()
  for k in 0..run.count() {
    counts = counts_in(packed, frame: k)
    expect written_as(run.layout.pixel_type, counts) == run.pixels(file, k)
    whole.extend(counts)
  }

  for limits in [least_memory, Limits {}] { expect counts_in(packed, limits) == whole }
}

test "the largest frame whose sensitivities a section can hold never changes" {
  // Each row beyond 8,192 takes another 128 bytes of the section.
  (section_size, tallest) = each((127, 8192), (128, 8193), (128_000, 9192))
  section = List.filled(section_size, u8(0))
  frame = Layout { start: 0, width: 8192, height: tallest, pixel_type: :u8 }
  expect can_hold(section, frame) and not can_hold(section, Layout { ..frame, height: tallest + 1 })
}

test "the pinned runs share masks and sensitivities" {
  [faint, tall, uneven] = golden.map(((_, packed)) => parse(packed)) else panic("there are three")
  expect faint.frames.all(frame => frame.shares_mask) and tall.frame(1).strips.size == 2
  expect uneven.frame(0).method is :uneven_rings(_, _) and uneven.frame(3).method is :neighbors(_)
}

test "a pinned run with several forged bytes is refused, or still gives the right counts" (
  is_uneven: Bool,
  changes: [(u16, u8); 3],
) {
  (_, packed) = golden[if is_uneven { 2 } else { 0 }]
  var forged = copy packed
  for (position, byte) in changes {
    forged[position % forged.size] = byte
    restored = unpacked(resealed(forged)) catch _ { continue }
    expect restored == unpacked(packed)
  }
}
