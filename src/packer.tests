import random
import ./archive { Refusal }
import ./drawing { Ground, raw_file, raw_layout }
import ./geometry { Geometry, Stretch }
import ./image { PixelType, Side }
import ./neighbors { Predictor }
import ./sample { Scene }
import ./unpacking { least_memory, masked_in, resealed, unpacked }

fn packed_image(image: Image) -> List<u8> {
  packed = pack(raw_file(image), raw_layout(image))
  expect unpacked(packed) == raw_file(image)
  packed
}

fn refusal(packed: [u8]) -> Refusal? {
  _ = unpacked(packed) catch reason { return reason }
  none
}

fn ramp_with_a_gap() -> Image {
  var rng = random.new(1)
  Image.filled_by(17, 16, (x, y) => if x == 5 { -1 } else { i32(9 * x + y + rng.below(3)) })
}

fn small_rings() -> Image {
  Scene { width: 20, height: 16, rings: 2, spots: 1, background: 300.0 }.expose().image
}

type SmallSide = Int where 1 <= it <= 5

test "any file comes back, with the bytes around its pixels" (
  header: List<u8>,
  rest: List<u8>,
  width: SmallSide,
  height: SmallSide,
  pixel_type: PixelType,
) {
  layout = Layout { start: header.size, width, height, pixel_type }
  var file = header + rest
  file.grow_to(layout.end(), 255)

  // Drawn bytes are hardly ever 64-bit counts that fit. main_wide_counts.tests has the others.
  if pixel_type.size == 8 {
    pixel_type.write(layout.read(file).pixels, edit file[layout.start..layout.end()])
  }

  expect unpacked(pack(file, layout)) == file
}

type DrawnSide = Int where 1 <= it <= 60
data Patch { x: u8, y: u8, width: u8, height: u8, value: i32, is_hatched: Bool }

// Patches stand for gaps, dead pixels, spots and counts that no detector would give.
fn drawn_image(width: Side, height: Side, ground: Ground<u16>, patches: [Patch]) -> Image {
  var image = ground.draw(width, height, 1, counts => {
    Scene { width, height, rings: 3, background: 0.05 + F64(counts) }.expose().image
  })

  for patch in patches {
    (left, top) = (patch.x % width, patch.y % height)
    for y in top..min(top + 1 + patch.height, height) {
      for x in left..min(left + 1 + patch.width, width) by 1 + Int(patch.is_hatched) {
        image.pixels[y * width + x] = patch.value
      }
    }
  }

  image
}

// `pack` only checks the smaller packing, so a fault in another would stay hidden until it won.
test "any image comes back by every method, and with any center" (
  width: DrawnSide,
  height: DrawnSide,
  ground: Ground<u16>,
  patches: List<Patch>,
  pixel_type: PixelType,
  predictor: Predictor,
  center: (i16, i16),
  stretch: (Stretch, Stretch),
) {
  layout = Layout { start: 3, width, height, pixel_type }
  var file = List.filled(layout.end() + 2, u8(7))
  pixels = drawn_image(width, height, ground, patches).pixels
  pixel_type.write(pixels, edit file[3..layout.end()])

  image = layout.read(file)
  masks = gaps.find(image)
  placed = Geometry { x: center.0, y: center.1, stretch: stretch.0, shear: stretch.1 }
  expect unpacked(pack_by_rings(file, layout, image, masks)) == file
  for method in [Method.neighbors(predictor), :rings(banding.fit(image, masks, placed))] {
    expect unpacked(pack_by(method, file, layout, image, masks)) == file
  }
}

test "any image comes back with any of its counts named as the gap, which is masked" (
  width: DrawnSide,
  height: DrawnSide,
  ground: Ground<u16>,
  patches: List<Patch>,
  which: u16,
) {
  image = drawn_image(width, height, ground, patches)
  gap = image.pixels[which % image.pixels.size]
  packed = pack(raw_file(image), raw_layout(image), i128(gap))
  expect unpacked(packed) == raw_file(image)
  is_masked = masked_in(packed)
  for i, pixel in image.pixels { expect pixel != gap or is_masked[i] }
}

// Segments end, go on and begin on each side of the strips' edge, and spots cross it.
test "rings and their mask come back across strips" {
  patches = List.filled_by(40, i => Patch {
    x: u8(6 * i),
    y: u8(58 + i % 8),
    width: u8(i % 5),
    height: u8(i % 7),
    value: i32([-1, 65_535, 9000][i % 3]),
    is_hatched: i % 2 == 0,
  })

  image = drawn_image(4100, 70, :rings(3), patches)
  masks = gaps.find(image)
  method = Method.rings(banding.fit(image, masks, Geometry { x: 482_816, y: 9498 }))
  packed = pack_by(method, raw_file(image), raw_layout(image), image, masks)
  expect archive.parse(packed).strips.size == 2
  expect unpacked(packed, each(least_memory, unpacker.Limits {})) == raw_file(image)
}

test "an image with several strips comes back" {
  packed = packed_image(Image.filled_by(4100, 65, (x, y) => i32(x ^ y)))
  expect archive.parse(packed).strips.size == 2
}

test "the check tells a wrong file from the right one" {
  packed = packed_image(ramp_with_a_gap())
  expect restores(packed, raw_file(ramp_with_a_gap()))
  file = raw_file(ramp_with_a_gap())
  expect not restores(packed, file + [0]) and not restores(packed, file[..file.size - 1])
  expect not restores(packed, file[..file.size - 1] + [file[file.size - 1] ^ 1])
  expect not restores(packed, "other") and not restores("other", "other")
}

test "a file that's cut, longer or changed anywhere is refused" {
  packed = packed_image(each(ramp_with_a_gap(), small_rings()))
  expect unpacked(packed + [0]) fails :damaged
  for at in 0..packed.size {
    var changed = copy packed
    changed[at] ^= 1 << (at % 8)
    expect refusal(packed[..at]) == if at < 3 { Refusal.not_packed } else { Refusal.damaged }
    expect refusal(changed) == match at {
      0..=2 => Refusal.not_packed
      3 => Refusal.other_version
      else => Refusal.damaged
    }
  }
}

test "a forged file is refused, or still gives the right counts" (position: u16, byte: u8) {
  image = each(ramp_with_a_gap(), small_rings())
  var forged = packed_image(image)
  forged[position % forged.size] = byte
  restored = unpacked(resealed(forged)) catch _ { return }
  expect restored == raw_file(image)
}

test "a forged width is refused, even if it only adds zeros that a CRC wouldn't see" {
  var forged = packed_image(Image { width: 2, height: 1, pixels: [-1, 0] })
  forged[4] = 72
  expect unpacked(resealed(forged)) fails :damaged
}

test "rings are used where they help, and neighbors elsewhere" {
  expect archive.parse(packed_image(small_rings())).method is :rings(_)
  expect archive.parse(packed_image(ramp_with_a_gap())).method is :neighbors(_)
}

test "looking for rings never makes a file larger" (pixels: [i32; 30]) {
  image = each(small_rings(), Image.filled_by(20, 18, (x, y) => pixels[(x * y) % 30]))
  by_neighbors = pack_by_neighbors(raw_file(image), raw_layout(image), image, gaps.find(image))
  expect packed_image(image).size <= by_neighbors.size
}

// Returns the packed size, as a part of what the counting noise allows.
fn size_against_noise(scene: Scene) -> F64 {
  exposure = scene.expose()
  F64(8 * packed_image(exposure.image).size) / exposure.noise_bits
}

test "a pattern packs to within 2% of its noise, from faint to bright" {
  background = each(0.1, 20.0, 1000.0)
  expect size_against_noise(Scene { width: 512, height: 512, background }) < 1.02
}

// The search once put this center 190 pixels away, and the file was 2.1% above its noise.
test "thin, faint rings whose center is off a corner are found" {
  scene = Scene {
    width: 512,
    height: 512,
    seed: 364,
    center: (559.7 / 512.0, 3.0 / 512.0),
    stretch: 0.014,
    shear: -0.01,
    background: 0.1,
    rings: 30,
    ring_width: 0.7,
    contrast: 0.15,
  }

  expect size_against_noise(scene) < 1.012
}

test "spots and gaps add little" {
  expect size_against_noise(Scene { width: 260, height: 210, rings: 8, spots: 10, gap: -1 }) < 1.03
}

test "gaps of zeros add little to a faint pattern" {
  expect size_against_noise(Scene { width: 512, height: 512, background: 2.0, gap: 0 }) < 1.02
}

// Returns how much larger an image packs if its gaps hold this marker than if they hold -1.
fn cost_of_marker(background: F64, marker: i32, is_gap: fn(Int, Int) -> Bool) -> F64 {
  counts = Scene { width: 256, height: 256, rings: 6, background }.expose().image
  [marked, plain] = [marker, -1].map(value => {
    packed_image(Image.filled_by(256, 256, (x, y) => if is_gap(x, y) {
      value
    } else {
      counts.row(y)[x]
    }))
  }) else panic("there are two")

  F64(marked.size) / F64(plain.size)
}

fn is_between_tilted_panels(x: Int, y: Int) -> Bool {
  (x + y / 20) % 100 < 6 or (y + x / 20) % 100 < 6
}

test "gaps that hold the largest number of any type cost no more than others" {
  expect cost_of_marker(2.0, i32(each(127, 255, 32_767, 2_147_483_647)), is_between_tilted_panels)
    < 1.001
}

test "gaps are still masked if one pixel in 30 is dead" {
  marker = i32(each(-1, 0, 65_535))
  var image = Scene { width: 256, height: 256, rings: 6 }.expose().image, rng = random.new(1)
  for i in 0..image.pixels.size {
    if rng.below(30) == 0 or is_between_tilted_panels(i % 256, i / 256) { image.pixels[i] = marker }
  }

  stored = archive.parse(packed_image(image))
  expect stored.masked_pixels == image.pixels.count(pixel => pixel == marker)
  expect stored.method is :rings(_)
}

test "zeros around a round detector, or in place of a panel, don't hide the rings" {
  background = each(3.0, 20.0)
  expect cost_of_marker(background, 0, (x, y) => (x - 128).pow(2) + (y - 128).pow(2) > 10_000)
    < 1.02
  expect cost_of_marker(background, 0, (x, y) => x < 160 and y < 160) < 1.02
}

test "evenly spaced gap rows don't hide the rings, whichever row they start at" {
  (side, period) = each((1000, 8), (640, 2))
  counts = Scene { width: side, height: side, spots: side * side / 20_000, gap: -1 }.expose().image
  [top, lower] = [0, 1].map(first => {
    packed_image(Image.filled_by(side, side, (x, y) => if y % period == first {
      -1
    } else {
      counts.row(y)[x]
    }))
  }) else panic("there are two")

  expect archive.parse(top).method is :rings(_) and archive.parse(lower).method is :rings(_)
  expect (F64(top.size) / F64(lower.size)).is_near(1.0, 0.02)
}

test "the empty space between real rings isn't masked as a void" {
  scene = Scene {
    width: 512,
    height: 256,
    rings: 2,
    ring_width: 8.0,
    background: 0.0001,
    contrast: 1e5,
  }

  image = scene.expose().image
  expect blanks.add_voids(gaps.find(image), image) is not none
  expect archive.parse(packed_image(image)).masked_pixels == 0
}

test "a named gap is obeyed even if it's a common count, and the file grows" {
  image = Scene { width: 128, height: 128, rings: 4, background: 0.5 }.expose().image
  named = pack(raw_file(image), raw_layout(image), 0)
  expect masked_in(named) == image.pixels.map(pixel => pixel == 0)
  expect named.size > packed_image(image).size
}
