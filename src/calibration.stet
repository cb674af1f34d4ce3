// Measures each pixel's sensitivity from a run itself, as its counts over those that the frames'
// rings lead us to expect. Uneven pixels blur the rings in turn, so both are fitted by turns.
import parallel
import ./bands { Pattern }
import ./image { Image }
import ./overlooked_rings
import ./pixel_totals { Frame, Total }
import ./search
import ./sensitivity { Sensitivity, max_fraction_bits }

// `patterns` has each frame's rings, as an even detector would have seen them.
pub data Calibration { sensitivity: Sensitivity, patterns: List<Pattern> }

// The root of a pixel that's masked in every frame.
pub const unmeasured = -1

// The second saves up to 0.6% on steep rings, and takes about a third of the time.
const rounds = 2

// Takes the rings that were found in each frame by itself, if any were. Returns none if the pixels
// differ too little to pay for their sensitivities.
pub fn calibrate(found: [Pattern?], frame_at: pure fn(Int) -> Frame) -> Calibration? {
  if found.size < 2 { return none }
  var patterns = parallel.filled_by(found.size, k => found[k] else fit(frame_at(k)))
  var totals = pixel_totals.measure(patterns, frame_at)
  if not is_uneven(totals) { return none }

  if overlooked_rings.find(patterns, frame_at) is some(placed) {
    patterns = parallel.filled_by(found.size, k => frame_at(k).fit_at(placed))
    totals = pixel_totals.measure(patterns, frame_at)
  } else if found.all(pattern => pattern is none) and is_smooth(totals, patterns[0].width) {
    // A smooth picture with no rings is what the detector saw, and isn't its sensitivity.
    return none
  }

  for _ in 0..rounds {
    patterns =
      parallel.filled_by(found.size, k => fit(pixel_totals.evened(frame_at(k), totals, found.size)))
    totals = pixel_totals.measure(patterns, frame_at)
  }

  Calibration { sensitivity: rounded(totals, patterns[0]), patterns }
}

fn fit(frame: Frame) -> Pattern { frame.fit_at(search.find(frame.image, frame.masks)) }

// Counting noise alone makes the totals miss by one variance on average. Sensitivities take over a
// bit each to store, so they can only pay if the totals miss by twice that.
fn is_uneven(totals: [Total], most_for_a_pixel: F64 = F64.infinity()) -> Bool {
  measured = totals.count(total => total.expected > 0.0)
  totals.sum(total => min(total.squared_miss(), most_for_a_pixel)) > 2.0 * F64(measured)
}

// The most that a smooth picture's pixels miss their neighbors by, in variances, on average.
const most_roughness = 1.5

// Whether the pixels' counts are the average of their four neighbors', to about the noise. It isn't
// a vote, since a few hot pixels or thin rings can cost more than all the rest.
fn is_smooth(totals: [Total], width: Int) -> Bool {
  var excess = 0.0
  for i in width..totals.size - width {
    if i % width == 0 or i % width == width - 1 { continue }
    sides = [totals[i - 1], totals[i + 1], totals[i - width], totals[i + width]]
    if totals[i].expected == 0.0 or sides.any(side => side.expected == 0.0) { continue }
    (middle, around) = (totals[i].counts, sides.sum(side => side.counts))
    excess += (around - 4.0 * middle).powi(2) / (4.0 * (around + middle) + 1.0) - most_roughness
  }

  excess < 0.0
}

// Few totals miss by more variances than this by chance.
const most_by_chance = 12.0

fn rounded(totals: [Total], pattern: Pattern) -> Sensitivity {
  // Halving the step costs a bit for each pixel. This is the step at which it stops saving as much.
  mean =
    totals.sum(total => total.expected) / F64(max(totals.count(total => total.expected > 0.0), 1))
  fraction_bits = (mean / 3.0).sqrt().log2().round().to_int_clamped(0, max_fraction_bits)

  // If only a few pixels stand out, the others' sensitivities would be just noise.
  is_mostly_even = not is_uneven(totals, most_by_chance)
  pixels = totals.map(total => {
    if total.expected == 0.0 { return i32(unmeasured) }
    if is_mostly_even and total.squared_miss() <= most_by_chance { return i32(1 << fraction_bits) }
    root = total.sensitivity().sqrt() * F64(1 << fraction_bits)
    i32(root.round().to_int_clamped(0, i32.max_value()))
  })

  Sensitivity {
    roots: Image { width: pattern.width, height: pattern.height, pixels },
    fraction_bits,
  }
}
