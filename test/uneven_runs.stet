// Packs runs from detectors whose unevenness could hide the rings, and compares each with its
// noise.
import random { Rng }
import /src/sample { Scene }
import ./experiments { Experiment, Pixel, any_experiment, is_near_noise, round_detector, side }

// One pixel in 100 is 30 times as sensitive.
fn with_hot_pixels(take detector: List<Pixel>, edit rng: Rng) -> List<Pixel> {
  for edit pixel in detector {
    if rng.below(100) == 0 { pixel.sensitivity *= 30.0 }
  }

  detector
}

fn panels(across: Int, deviation: F64, edit rng: Rng) -> List<Pixel> {
  gains = List.filled_by(across * across, _ => (deviation * rng.normal()).exp())
  List.filled_by(side * side, i => Pixel {
    sensitivity: gains[i / side * across / side * across + i % side * across / side],
  })
}

// The rings add from 1 to 20 times `contrast` to the background.
fn with_contrast(experiment: Experiment, contrast: F64) -> Experiment {
  Experiment { ..experiment, scene: Scene { ..experiment.scene, contrast } }
}

// Its panels always differ. So may its rows, its columns and its pixels, and some may be hot.
fn any_detector(edit rng: Rng) -> List<Pixel> {
  var detector = panels(2 + rng.below(7), 0.2 * rng.float(), edit rng)
  [by_row, by_column, by_pixel] =
    List.filled_by(3, _ => 0.05 * F64(rng.below(2))) else panic("there are three")
  rows = List.filled_by(side, _ => 1.0 + by_row * rng.normal())
  columns = List.filled_by(side, _ => 1.0 + by_column * rng.normal())
  for i, edit pixel in detector {
    pixel.sensitivity *= rows[i / side] * columns[i % side] * (1.0 + by_pixel * rng.normal())
  }

  if rng.below(2) == 0 { with_hot_pixels(detector, edit rng) } else { detector }
}

fn main() -> u8 {
  var rng = random.new(1), faults = 0
  faint = with_contrast(any_experiment(0, 0.1, 200, edit rng), 0.05)
  if not is_near_noise(faint, with_hot_pixels(round_detector(), edit rng), edit rng) { faults += 1 }

  bright = with_contrast(any_experiment(0, 1000.0, 50, edit rng), 0.04)
  if not is_near_noise(bright, panels(4, 0.2, edit rng), edit rng) { faults += 1 }

  // The rings are at most four times the background, since brighter ones may cost up to 7%.
  for seed in 0..8 {
    background = [0.1, 1000.0, 1000.0, 0.1 * F64(10_000).pow(rng.float())][seed / 2 % 4]
    contrast = 0.01 * F64(20).pow(rng.float())
    drawn = with_contrast(any_experiment(seed, background, 50, edit rng), contrast)
    if not is_near_noise(drawn, any_detector(edit rng), edit rng) { faults += 1 }
  }

  u8(faults > 0)
}
