// Packs drawn patterns with drawn gaps, and compares each with a packing that was told where the
// gaps and the center are. A gap that's missed can hide the rings from the search.
import random { Rng }
import /src/archive
import /src/banding
import /src/estimate { Estimate }
import /src/formats
import /src/image { Image }
import /src/mask
import /src/packer
import /src/sample { Scene }
import /src/strips { Method }

const side = 512
const most_lost = 0.02

type Shape = bricks | tilted_panels | round_detector | missing_corner

// `extent` is from 0 to 1, and `dead` is the part of the other pixels that hold the marker too.
data Gaps { shape: Shape, extent: F64, marker: i32, dead: F64 }

fn Gaps.covers(self, x: Int, y: Int) -> Bool {
  width = (2.0 + 14.0 * @extent).to_int_clamped()
  match @shape {
    :bricks => y % 128 < width or (x + y / 128 * 50) % 160 < width
    :tilted_panels => (x + y / 20) % 128 < width or (y + (side - x) / 20) % 128 < width
    :round_detector =>
      F64(x - side / 2).hypot(F64(y - side / 2)) > F64(side) * (0.6 - 0.3 * @extent)
    :missing_corner => F64(max(x, y)) < F64(side) * 0.75 * @extent
  }
}

// Among faint counts, a dead pixel that holds 0 can't be told from a live one, nor can a thin gap.
fn any_gaps(counts: Image, background: F64, edit rng: Rng) -> Gaps {
  brightest = counts.pixels.max() else panic("an image has pixels")
  full_scale = [i32(127), 255, 4095, 32_767, 1_048_575].first_where(limit => limit > brightest + 2)
    else panic("no count is that large")
  var markers: List<i32> = [-1, 65_535, full_scale, i32.max_value()]
  if background >= 1.0 { markers.extend([0, 0, 0]) }

  marker = markers[rng.below(markers.size)]
  has_dead = rng.below(2) == 0 and (marker != 0 or background >= 20.0)
  Gaps {
    shape: Shape.all[rng.below(Shape.all.size)],
    extent: rng.float(),
    marker,
    dead: if has_dead { 0.1 * rng.float() } else { 0.0 },
  }
}

// Adds a dozen hot pixels, and returns a marker that's between them and the rings.
fn middling_marker(edit counts: Image, edit rng: Rng) -> i32 {
  marker = (counts.pixels.max() else panic("an image has pixels")) + i32(1 + rng.below(10_000))
  for _ in 0..12 {
    counts.pixels[rng.below(side * side)] = 2 * marker + i32(rng.below(10_000))
  }

  marker
}

// If `is_named`, the marker is one that can't be guessed, and the packer is given it.
fn fault(seed: Int, is_named: Bool) -> Text? {
  var rng = random.new(seed)
  (x, y) = (0.2 + 0.6 * rng.float(), 0.2 + 0.6 * rng.float())
  background = 0.1 * F64(10_000).pow(rng.float())
  scene = Scene { width: side, height: side, seed, center: (x, y), background }
  var image = scene.expose().image
  var gaps = any_gaps(image, background, edit rng)
  if is_named { gaps.marker = middling_marker(edit image, edit rng) }
  is_gap =
    List.filled_by(side * side, i => gaps.covers(i % side, i / side) or rng.float() < gaps.dead)
  for i in 0..is_gap.size {
    if is_gap[i] { image.pixels[i] = gaps.marker }
  }

  file = formats.to_npy(image)
  layout = formats.find_layout(file) catch _ { return "it can't be read" }
  named = if is_named { some(i128(gaps.marker)) } else { none }
  packed = packer.pack(file, layout, named) catch _ { return "it can't be packed" }

  masks =
    List.filled_by(side, row => mask.Row.of(side, image.row(row), i => is_gap[row * side + i]))
  truth = Estimate {
    x: x * F64(side),
    y: y * F64(side),
    stretch: scene.stretch,
    shear: scene.shear,
  }

  method =
    Method.rings(banding.fit(image, masks, truth.rounded(side, side) else panic("it's near")))
  told = archive.write(file, layout, masks, method, strips.encode(image, masks, method))

  lost = F64(packed.size) / F64(told.size) - 1.0
  if lost <= most_lost { return none }
  "seed {seed} loses {(100.0 * lost).to_fixed(1)}% at a background of {background}: {gaps}"
}

fn main() -> u8 {
  // The last two have dead pixels of 0 in an image that's mostly gap, which few seeds draw.
  faults = (List.filled_by(120, seed => seed) + [426, 1156]).filter_map(seed => fault(seed, false))
    + List.filled_by(30, seed => seed).filter_map(seed => fault(seed, true))
  for why in faults { Console.print(why) }
  u8(not faults.is_empty())
}
