// Packs drawn patterns with evenly spaced gap rows, columns or both, from each place where those
// could start. Whatever the program samples evenly will be in step with some of them.
import random { Rng }
import /src/archive
import /src/formats
import /src/mask
import /src/packer
import /src/range_coder { Encoder }
import /src/sample { Exposure, Scene }

type Lines = rows | columns | both
data Gaps { lines: Lines, period: Int, width: Int }

fn Gaps.covers(self, start: Int, x: Int, y: Int) -> Bool {
  (@lines is not :columns and (y - start).floor_mod(@period) < @width)
    or (@lines is not :rows and (x - start).floor_mod(@period) < @width)
}

fn any_gaps(edit rng: Rng) -> Gaps {
  period = 2 + rng.below(7)
  Gaps { lines: Lines.all[rng.below(3)], period, width: 1 + rng.below(period / 2) }
}

fn any_scene(seed: Int, edit rng: Rng) -> Scene {
  (width, height) = (512 + rng.below(300), 512 + rng.below(300))
  Scene {
    width,
    height,
    seed,
    center: (0.2 + 0.6 * rng.float(), 0.2 + 0.6 * rng.float()),
    background: 0.1 * F64(10_000).pow(rng.float()),
    rings: 5 + rng.below(15),
    ring_width: 0.7 + 2.0 * rng.float(),
    spots: width * height / 20_000,
  }
}

// Returns the packed size, as a part of what the noise and the mask take. Those two change with the
// start, as the gaps cover more pixels or brighter ones.
fn size_against_noise(scene: Scene, gaps: Gaps, start: Int) -> F64? {
  var Exposure { image, noise_bits } =
    scene.expose_through((x, y) => if gaps.covers(start, x, y) { 0.0 } else { 1.0 })
  for i, edit pixel in image.pixels {
    if gaps.covers(start, i % scene.width, i / scene.width) { pixel = -1 }
  }

  file = formats.to_npy(image)
  packed = packer.pack(file, formats.find_layout(file)) catch _ { panic("it can't be packed") }
  stored = archive.parse(packed) catch _ { panic("it can't be read") }
  if stored.method is not :rings(_) { return none }

  var encoder = Encoder()
  mask.write(edit encoder, stored.masks())
  F64(packed.size - stored.header.size) / (noise_bits / 8.0 + F64(encoder.finish().size))
}

fn fault(scene: Scene, gaps: Gaps) -> Text? {
  var ratios = List<F64>()
  for start in 0..gaps.period {
    ratios.push(size_against_noise(scene, gaps, start) else return "start {start} has no rings")
  }

  (some(best), some(worst)) = (ratios.min(), ratios.max()) else panic("there are starts")
  if worst <= 1.02 * best and worst < 1.03 { return none }
  "it's {best.to_fixed(4)} to {worst.to_fixed(4)} times its noise"
}

fn main() -> u8 {
  var rng = random.new(1), faults = 0
  for seed in 0..40 {
    (scene, gaps) = (any_scene(seed, edit rng), any_gaps(edit rng))
    if fault(scene, gaps) is some(why) {
      Console.print("{why}: {gaps} in {scene}")
      faults += 1
    }
  }

  u8(faults > 0)
}
