// Packs drawn runs like the owner's, and compares each with its counting noise.
import random { Rng }
import ./experiments { Pixel, any_experiment, is_near_noise, round_detector, side }

fn every_third_row_masked() -> List<Pixel> {
  List.filled_by(side * side, i => if i / side % 3 == 0 { Pixel { dies: 0 } } else { Pixel {} })
}

// Columns differ by 5%, and single pixels by another 5%.
fn uneven_detector(edit rng: Rng) -> List<Pixel> {
  columns = List.filled_by(side, _ => 1.0 + 0.05 * rng.normal())
  List.filled_by(side * side, i => Pixel {
    sensitivity: columns[i % side] * (1.0 + 0.05 * rng.normal()),
  })
}

fn main() -> u8 {
  var rng = random.new(1), faults = 0
  for seed in 0..2 {
    faint = any_experiment(seed, 0.1, 200, edit rng)
    if not is_near_noise(faint, round_detector(), edit rng) { faults += 1 }
  }

  for seed in 0..6 {
    bright = any_experiment(seed, 1000.0, 50, edit rng)
    if not is_near_noise(bright, uneven_detector(edit rng), edit rng) { faults += 1 }
  }

  middling = any_experiment(0, 20.0, 50, edit rng)
  if not is_near_noise(middling, every_third_row_masked(), edit rng) { faults += 1 }

  u8(faults > 0)
}
