import random
import ./archive { Refusal }
import ./image { PixelType }
import ./sample { Scene }
import ./unpacking { resealed, unpacked }

fn layout_of(image: Image) -> Layout {
  Layout { start: 0, width: image.width, height: image.height, pixel_type: :i32 }
}

fn file_of(image: Image) -> List<u8> {
  var file = List.filled(4 * image.pixels.size, u8(0))
  PixelType.i32.write(image.pixels, edit file)
  file
}

fn packed_image(image: Image) -> List<u8> {
  packed = pack(file_of(image), layout_of(image))
  expect unpacked(packed) == file_of(image)
  packed
}

fn refusal(packed: [u8]) -> Refusal? {
  _ = unpacked(packed) catch reason { return reason }
  none
}

fn ramp_with_a_gap() -> Image {
  var rng = random.new(1)
  Image.filled_by(17, 16, (x, y) => if x == 5 { -1 } else { i32(9 * x + y + rng.below(3)) })
}

fn small_rings() -> Image {
  Scene { width: 20, height: 16, rings: 2, spots: 1, background: 300.0 }.expose().image
}

type SmallSide = Int where 1 <= it <= 5

test "any file comes back, with the bytes around its pixels" (
  header: List<u8>,
  rest: List<u8>,
  width: SmallSide,
  height: SmallSide,
  pixel_type: PixelType,
) {
  layout = Layout { start: header.size, width, height, pixel_type }
  var file = header + rest
  file.grow_to(layout.end(), 255)
  expect unpacked(pack(file, layout)) == file
}

test "an image with several strips comes back" {
  packed = packed_image(Image.filled_by(4100, 65, (x, y) => i32(x ^ y)))
  expect archive.parse(packed).strips.size == 2
}

test "the check tells a wrong file from the right one" {
  packed = packed_image(ramp_with_a_gap())
  expect restores(packed, file_of(ramp_with_a_gap()))
  expect not restores(packed, "other") and not restores("other", "other")
}

test "a file that's cut, longer or changed anywhere is refused" {
  packed = packed_image(each(ramp_with_a_gap(), small_rings()))
  expect unpacked(packed + [0]) fails :damaged
  for at in 0..packed.size {
    var changed = copy packed
    changed[at] ^= 1 << (at % 8)
    expect refusal(packed[..at]) == if at < 3 { Refusal.not_packed } else { Refusal.damaged }
    expect refusal(changed) == match at {
      0..=2 => Refusal.not_packed
      3 => Refusal.other_version
      else => Refusal.damaged
    }
  }
}

test "a forged file is refused, or still gives the right counts" (position: u16, byte: u8) {
  image = each(ramp_with_a_gap(), small_rings())
  var forged = packed_image(image)
  forged[position % forged.size] = byte
  restored = unpacked(resealed(forged)) catch _ { return }
  expect restored == file_of(image)
}

test "a forged width is refused, even if it only adds zeros that a CRC wouldn't see" {
  var forged = packed_image(Image { width: 2, height: 1, pixels: [-1, 0] })
  forged[4] = 72
  expect unpacked(resealed(forged)) fails :damaged
}

test "rings are used where they help, and neighbors elsewhere" {
  expect archive.parse(packed_image(small_rings())).method is :rings(_)
  expect archive.parse(packed_image(ramp_with_a_gap())).method is :neighbors(_)
}

test "looking for rings never makes a file larger" (pixels: [i32; 30]) {
  image = each(small_rings(), Image.filled_by(20, 18, (x, y) => pixels[(x * y) % 30]))
  by_neighbors = pack_by_neighbors(file_of(image), layout_of(image), image, gaps.find(image))
  expect packed_image(image).size <= by_neighbors.size
}

// Returns the packed size, as a part of what the counting noise allows.
fn size_against_noise(scene: Scene) -> F64 {
  exposure = scene.expose()
  F64(8 * packed_image(exposure.image).size) / exposure.noise_bits
}

test "a pattern packs to within 2% of its noise, from faint to bright" {
  background = each(0.1, 20.0, 1000.0)
  expect size_against_noise(Scene { width: 512, height: 512, background }) < 1.02
}

// The search once put this center 190 pixels away, and the file was 2.1% above its noise.
test "thin, faint rings whose center is off a corner are found" {
  scene = Scene {
    width: 512,
    height: 512,
    seed: 364,
    center: (559.7 / 512.0, 3.0 / 512.0),
    stretch: 0.014,
    shear: -0.01,
    background: 0.1,
    rings: 30,
    ring_width: 0.7,
    contrast: 0.15,
  }

  expect size_against_noise(scene) < 1.012
}

test "spots and gaps add little" {
  expect size_against_noise(Scene { width: 260, height: 210, rings: 8, spots: 10, gap: -1 }) < 1.03
}

test "gaps of zeros add little to a faint pattern" {
  expect size_against_noise(Scene { width: 512, height: 512, background: 2.0, gap: 0 }) < 1.02
}
