// Packs runs from detectors whose unevenness could hide the rings, and compares each with its
// noise.
import random { Rng }
import /src/sample { Scene }
import ./runs { Experiment, Pixel, any_experiment, is_near_noise, round_detector, side }

// One pixel in 100 is 30 times as sensitive.
fn with_hot_pixels(take detector: List<Pixel>, edit rng: Rng) -> List<Pixel> {
  for edit pixel in detector {
    if rng.below(100) == 0 { pixel.sensitivity *= 30.0 }
  }

  detector
}

fn panels(across: Int, deviation: F64, edit rng: Rng) -> List<Pixel> {
  gains = List.filled_by(across * across, _ => (deviation * rng.normal()).exp())
  List.filled_by(side * side, i => Pixel {
    sensitivity: gains[i / side * across / side * across + i % side * across / side],
  })
}

// The rings add from 1 to 20 times `contrast` to the background.
fn with_contrast(experiment: Experiment, contrast: F64) -> Experiment {
  Experiment { ..experiment, scene: Scene { ..experiment.scene, contrast } }
}

fn main() -> u8 {
  var rng = random.new(1), faults = 0
  faint = with_contrast(any_experiment(0, 0.1, 200, edit rng), 0.05)
  if not is_near_noise(faint, with_hot_pixels(round_detector(), edit rng), edit rng) { faults += 1 }

  bright = with_contrast(any_experiment(0, 1000.0, 50, edit rng), 0.04)
  if not is_near_noise(bright, panels(4, 0.2, edit rng), edit rng) { faults += 1 }

  u8(faults > 0)
}
