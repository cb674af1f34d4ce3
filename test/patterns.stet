// Packs two hundred drawn patterns, since the search can go wrong on one scene in a hundred.
import random { Rng }
import /src/archive
import /src/banding
import /src/estimate { Estimate }
import /src/formats
import /src/gaps
import /src/geometry { Geometry }
import /src/image { Image }
import /src/packer
import /src/range_coder { Encoder }
import /src/sample { Exposure, Scene }
import /src/strips

// The center is on the detector or up to 30% of its side off it.
fn any_scene(seed: Int, edit rng: Rng) -> Scene {
  Scene {
    width: 512,
    height: 512,
    seed,
    center: (1.6 * rng.float() - 0.3, 1.6 * rng.float() - 0.3),
    stretch: 0.08 * (rng.float() - 0.5),
    shear: 0.08 * (rng.float() - 0.5),
    background: [0.1, 1000.0, 0.1 * F64(10_000).pow(rng.float())][rng.below(3)],
    rings: 1 + rng.below(20),
    ring_width: 0.5 * F64(10).pow(rng.float()),
  }
}

// Thin, weak rings on the faintest background are the hardest to find.
fn faint_scene(seed: Int, edit rng: Rng) -> Scene {
  Scene {
    ..any_scene(seed, edit rng),
    background: 0.1,
    rings: 10 + rng.below(40),
    ring_width: 0.6 + 0.4 * rng.float(),
    contrast: 0.1 + 0.1 * rng.float(),
  }
}

// The format's bands have no slope, so it takes thousands of them to follow these rings.
fn crowded_scene(seed: Int, edit rng: Rng) -> Scene {
  Scene { ..any_scene(seed, edit rng), background: 1000.0, rings: 21 + rng.below(10) }
}

// Returns how many bytes the pixels take, if their rings are taken to be here.
fn size_by(placed: Geometry, image: Image) -> Int {
  masks = gaps.find(image)
  pattern = banding.fit(image, masks, placed)
  var encoder = Encoder()
  pattern.write(edit encoder)
  encoder.finish().size + strips.encode(image, masks, :rings(pattern)).sum(strip => strip.size)
}

// As parts of the noise: the packed size, and how much of that the true center would have saved.
data Limits { size: F64, lost: F64 }

fn fault(scene: Scene, most: Limits) -> Text? {
  Exposure { image, noise_bits } = scene.expose()
  file = formats.to_npy(image)
  packed = packer.pack(file, formats.find_layout(file)) catch _ { return "it can't be packed" }
  stored = archive.parse(packed) catch _ { return "it can't be read" }
  ratio = F64(8 * (packed.size - stored.header.size)) / noise_bits
  if ratio >= most.size { return "it's {ratio.to_fixed(4)} times its noise" }

  // A faint pattern can be near its noise even though the search has gone astray.
  :rings(pattern) = stored.method else return "it has no rings"
  (x, y) = (512.0 * scene.center.0, 512.0 * scene.center.1)
  truth = Estimate { x, y, stretch: scene.stretch, shear: scene.shear }.rounded(512, 512)
    else panic("the center is near")
  lost = size_by(pattern.geometry, image) - size_by(truth, image)
  if F64(8 * lost) > most.lost * noise_bits { return "the true center would save {lost} bytes" }
  none
}

fn count_faults(scenes: Int, most: Limits, draw: fn(Int, edit Rng) -> Scene) -> Int {
  var rng = random.new(1), faults = 0
  for seed in 0..scenes {
    scene = draw(seed, edit rng)
    if fault(scene, most) is some(why) {
      Console.print("{why}: {scene}")
      faults += 1
    }
  }

  faults
}

fn main() -> u8 {
  // One short arc hardly tells a stretch from a moved center, so `any_scene` may lose a bit more.
  faults = count_faults(100, Limits { size: 1.02, lost: 0.005 }, any_scene)
    + count_faults(100, Limits { size: 1.02, lost: 0.003 }, faint_scene)
    + count_faults(10, Limits { size: 1.025, lost: 0.003 }, crowded_scene)
  u8(faults > 0)
}
