// Helpers that simulate a run on a given detector, pack it and compare it with its counting noise.
import random { Rng }
import /src/image { Layout, PixelType }
import /src/run_packer
import /src/runs { Run }
import /src/sample { Scene }

pub const side = 256
const most = 1.05

// A pixel holds -1 from the frame in which it dies.
pub data Pixel { sensitivity: F64 = 1.0, dies: Int = Int.max_value() }

// If it's `troubled`, the beam drops out of every tenth frame, and 20 pixels die halfway.
pub data Experiment { scene: Scene, frames: Int, is_troubled: Bool }

pub fn any_experiment(seed: Int, background: F64, frames: Int, edit rng: Rng) -> Experiment {
  scene = Scene {
    width: side,
    height: side,
    seed,
    center: (0.4 + 0.2 * rng.float(), 0.4 + 0.2 * rng.float()),
    background,
    rings: 10 + rng.below(5),
    ring_width: 0.7 + 1.3 * rng.float(),
    contrast: 0.2 + 0.8 * rng.float(),
  }

  Experiment { scene, frames, is_troubled: seed % 2 == 1 }
}

pub fn round_detector() -> List<Pixel> {
  List.filled_by(side * side, i => {
    is_outside = (i % side - side / 2).pow(2) + (i / side - side / 2).pow(2) > 125 * 125
    if is_outside { Pixel { dies: 0 } } else { Pixel {} }
  })
}

// Returns the packed size, as a part of what the noise allows. Over the run, the rings grow by 2%
// and the beam varies by up to 20%.
fn size_against_noise(experiment: Experiment, take detector: List<Pixel>, edit rng: Rng) -> F64 {
  Experiment { scene, frames, is_troubled } = experiment
  for _ in 0..if is_troubled { 20 } else { 0 } {
    edit pixel = detector[rng.below(detector.size)]
    pixel.dies = min(pixel.dies, frames / 2)
  }

  run = Run.in_a_row(:raw, Layout { start: 0, width: side, height: side, pixel_type: :i32 }, frames)
  var file = List.filled(run.end(), u8(0)), noise_bits = 0.0
  for frame, start in run.starts {
    beam = if is_troubled and frame % 10 == 0 { 0.0 } else { 0.8 + 0.4 * rng.float() }
    growth = 1.0 + 0.02 * F64(frame) / F64(frames - 1)
    var exposure = Scene { ..scene, frame, growth }.expose_through((x, y) => {
      pixel = detector[y * side + x]
      if frame < pixel.dies { beam * pixel.sensitivity } else { 0.0 }
    })

    for i, pixel in detector {
      if frame >= pixel.dies { exposure.image.pixels[i] = -1 }
    }

    PixelType.i32.write(exposure.image.pixels, edit file[start..][..run.layout.end()])
    noise_bits += exposure.noise_bits
  }

  F64(8 * run_packer.pack(file, run).size) / noise_bits
}

pub fn is_near_noise(experiment: Experiment, detector: List<Pixel>, edit rng: Rng) -> Bool {
  ratio = size_against_noise(experiment, detector, edit rng) catch _ { panic("it can't be packed") }
  Console.print("{ratio.to_fixed(4)} times its noise: {experiment}")
  ratio < most
}
