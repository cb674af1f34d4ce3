// Measures each pixel's sensitivity from a run itself, as its counts over those that the frames'
// rings lead us to expect. Uneven pixels blur the rings in turn, so both are fitted by turns.
import parallel
import ./banding
import ./bands { Pattern }
import ./geometry { Geometry }
import ./image { Image }
import ./mask
import ./search
import ./sensitivity { Sensitivity, max_fraction_bits }

pub data Frame { image: Image, masks: List<mask.Row> }

// `patterns` has each frame's rings, as an even detector would have seen them.
pub data Calibration { sensitivity: Sensitivity, patterns: List<Pattern> }

// The root of a pixel that's masked in every frame.
pub const unmeasured = -1

// The second saves up to 0.6% on steep rings, and takes about a third of the time.
const rounds = 2

// Takes the rings that were found in each frame by itself, if any were. Returns none if the pixels
// differ too little to pay for their sensitivities.
pub fn calibrate(found: [Pattern?], frame_at: pure fn(Int) -> Frame) -> Calibration? {
  if found.size < 2 { return none }
  var patterns = parallel.filled_by(found.size, k => found[k] else fit(frame_at(k)))
  var totals = measure(patterns, frame_at)
  if not is_uneven(totals) { return none }

  if overlooked_rings(patterns, frame_at) is some(placed) {
    patterns = parallel.filled_by(found.size, k => fit_at(frame_at(k), placed))
    totals = measure(patterns, frame_at)
  } else if found.all(pattern => pattern is none) and is_smooth(totals, patterns[0].width) {
    // A smooth picture with no rings is what the detector saw, and isn't its sensitivity.
    return none
  }

  for _ in 0..rounds {
    patterns = parallel.filled_by(found.size, k => fit(evened(frame_at(k), totals, found.size)))
    totals = measure(patterns, frame_at)
  }

  Calibration { sensitivity: rounded(totals, patterns[0]), patterns }
}

fn fit(frame: Frame) -> Pattern { fit_at(frame, search.find(frame.image, frame.masks)) }

fn fit_at(frame: Frame, placed: Geometry) -> Pattern {
  banding.fit(frame.image, frame.masks, placed)
}

// In a shorter run, comparing frames would add too much to the time.
const least_frames_to_compare = 16

// Another center has to take this much off the misfit, so that chance can't choose it.
const least_gain = 0.02

// In a frame by itself, the search can take the panels for rings. The rounds wouldn't mend that,
// since the real rings would be taken for sensitivities, which costs much if they change. But what
// changes from frame to frame is free of the detector. So this searches that, in a few frames, and
// returns the rings' place if it suits those frames better than their own patterns do.
fn overlooked_rings(patterns: [Pattern], frame_at: pure fn(Int) -> Frame) -> Geometry? {
  if patterns.size < least_frames_to_compare { return none }
  few = lit_frames(patterns)
  (own, frames) = (few.map(k => copy patterns[k]), parallel.map(few, k => frame_at(k)))
  usual = plain_totals(own, frames)
  offers = [0, frames.size - 1].filter_map(i => {
    changes = evened(frames[i], usual, frames.size)
    placed = try search.find_if_clear(changes.image, changes.masks)
    if own.all(pattern => is_near(pattern.geometry, placed)) { return none }
    some((placed, misfit(parallel.map(frames, frame => fit_at(frame, placed)), frames)))
  })

  (placed, least) = try offers.min_by(offer => offer.1)
  if least < (1.0 - least_gain) * misfit(own, frames) { placed } else { none }
}

// The rounds can mend a center that's this near.
fn is_near(a: Geometry, b: Geometry) -> Bool {
  max((a.x - b.x).abs(), (a.y - b.y).abs()) <= 2 * geometry.units_per_pixel
}

// A pixel's counts over the whole run, and what they'd be at a sensitivity of 1.
type Total { counts: F64 = 0.0, expected: F64 = 0.0 }

fn Total.sensitivity(self) -> F64 {
  if @expected > 0.0 { @counts / @expected } else { 1.0 }
}

// In variances of the counting noise.
fn Total.squared_miss(self) -> F64 {
  if @expected > 0.0 { (@counts - @expected).powi(2) / @expected } else { 0.0 }
}

// A pixel that's less sensitive than this says too little about the rings.
const least_sensitivity = 0.25

// Unevenness that adds less than this to a count's variance is left alone. In a faint run it's
// mostly chance, and correcting counts of 0 or 1 for it would spread them more.
const least_unevenness = 0.05

// Returns the frame as an even detector would have seen it. The totals are of this many frames.
fn evened(take frame: Frame, totals: [Total], frames: Int) -> Frame {
  width = frame.image.width
  for y, edit masked in frame.masks {
    edit row = frame.image.pixels[y * width..][..width]
    var is_left_out = List.filled(width, true)
    for span in masked.spans() {
      for x in span.start..span.end {
        total = totals[y * width + x]
        sensitivity = total.sensitivity()
        if sensitivity < least_sensitivity { continue }
        is_left_out[x] = false
        if total.squared_miss() <= least_unevenness * F64(frames) { continue }
        row[x] =
          i32((F64(row[x]) / sensitivity).round().to_int_clamped(i32.min_value(), i32.max_value()))
      }
    }

    masked = mask.Row.of(width, row, x => is_left_out[x])
  }

  frame
}

const rows_per_job = 16

// Calls `visit` with each unmasked pixel's item, its place, its count and its band's average.
inline fn each_pixel<T>(
  frame: Frame,
  pattern: Pattern,
  edit items: [T],
  visit: pure fn(edit T, Int, F64, F64),
) {
  width = frame.image.width
  averages = pattern.bands.map(band => banding.average_of(band.level))
  band_by_step = pattern.band_by_step()
  items.parallel_chunks(rows_per_job * width, (first, edit chunk) => {
    var steps = List.filled(width, u32(0))
    for i in 0..chunk.size / width {
      y = first / width + i
      pattern.geometry.row_steps(y, edit steps)
      row = frame.image.row(y)
      for span in frame.masks[y].spans() {
        for x in span.start..span.end {
          average = averages[band_by_step[steps[x]]]
          visit(edit chunk[i * width + x], y * width + x, F64(row[x]), average)
        }
      }
    }
  })
}

// A count that's more deviations than this from what's usual for its pixel is a spot or a fault.
const widest_miss = 6.0

fn measure(patterns: [Pattern], frame_at: pure fn(Int) -> Frame) -> List<Total> {
  usual = median_sensitivities(patterns, frame_at)
  var totals = List.filled(usual.size, Total {})
  for k, pattern in patterns {
    each_pixel(frame_at(k), pattern, edit totals, (edit total, at, count, average) => {
      likely = F64(usual[at]) * average

      // The last term allows for bands that don't fit yet.
      variance = 1.0 + max(likely, average) + (0.02 * likely).powi(2)
      if count >= 0.0 and (count - likely).powi(2) <= widest_miss * widest_miss * variance {
        total = Total { counts: total.counts + count, expected: total.expected + average }
      }
    })
  }

  totals
}

// Totals that expect each frame to be flat, so that they take in its rings too.
fn plain_totals(patterns: [Pattern], frames: [Frame]) -> List<Total> {
  var totals = List.filled(patterns[0].width * patterns[0].height, Total {})
  for k, pattern in patterns {
    beam = brightness(pattern)
    each_pixel(frames[k], pattern, edit totals, (edit total, _, count, _) => {
      total = Total { counts: total.counts + count, expected: total.expected + beam }
    })
  }

  totals
}

// How far the counts are from these patterns, once each pixel's sensitivity is allowed for. It's a
// sum of variances, to which a spot can't add much.
fn misfit(patterns: [Pattern], frames: [Frame]) -> F64 {
  usual = median_sensitivities(patterns, k => frames[k])
  var sums = List.filled(usual.size, 0.0)
  for k, pattern in patterns {
    each_pixel(frames[k], pattern, edit sums, (edit sum, at, count, average) => {
      likely = F64(usual[at]) * average
      variance = 1.0 + (count.abs() + likely.abs()) / 2.0
      sum += min((count - likely).powi(2) / variance, widest_miss * widest_miss)
    })
  }

  sums.sum()
}

const median_frames = 7

// Picks a few of the brighter frames, from all along the run.
fn lit_frames(patterns: [Pattern]) -> List<Int> {
  beams = patterns.map(pattern => brightness(pattern))
  least = beams.sum() / F64(2 * beams.size)
  lit = List.filled_by(beams.size, k => k).filter(k => beams[k] >= least)
  taken = min(lit.size, median_frames)
  List.filled_by(taken, i => lit[(2 * i + 1) * lit.size / (2 * taken)])
}

// A rough measure that spots can't pull on.
fn median_sensitivities(patterns: [Pattern], frame_at: pure fn(Int) -> Frame) -> List<F32> {
  var samples = List.filled(patterns[0].width * patterns[0].height, Samples {})
  for k in lit_frames(patterns) {
    each_pixel(frame_at(k), patterns[k], edit samples, (edit pixel, _, count, average) => {
      if average > 0.0 { pixel.add(F32(count / average)) }
    })
  }

  samples.map(pixel => if pixel.size == 0 { F32(1) } else { pixel.sorted[(pixel.size - 1) / 2] })
}

type Samples { sorted: [F32; median_frames] = [0.0; median_frames], size: u8 = 0 }

fn Samples.add(edit self, sample: F32) {
  var at = Int(@size)
  while at > 0 and @sorted[at - 1] > sample {
    @sorted[at] = @sorted[at - 1]
    at -= 1
  }

  @sorted[at] = sample
  @size += 1
}

// The average that the bands expect, on a coarse grid of pixels.
fn brightness(pattern: Pattern) -> F64 {
  band_by_step = pattern.band_by_step()
  var sum = 0.0, pixels = 0.0
  for y in 0..pattern.height by pattern.height.ceil_div(16) {
    for x in 0..pattern.width by pattern.width.ceil_div(16) {
      sum += banding.average_of(pattern.bands[band_by_step[pattern.geometry.step_of(x, y)]].level)
      pixels += 1.0
    }
  }

  sum / pixels
}

// Counting noise alone makes the totals miss by one variance on average. Sensitivities take over a
// bit each to store, so they can only pay if the totals miss by twice that.
fn is_uneven(totals: [Total], most_for_a_pixel: F64 = F64.infinity()) -> Bool {
  measured = totals.count(total => total.expected > 0.0)
  totals.sum(total => min(total.squared_miss(), most_for_a_pixel)) > 2.0 * F64(measured)
}

// The most that a smooth picture's pixels miss their neighbors by, in variances, on average.
const most_roughness = 1.5

// Whether the pixels' counts are the average of their four neighbors', to about the noise. It isn't
// a vote, since a few hot pixels or thin rings can cost more than all the rest.
fn is_smooth(totals: [Total], width: Int) -> Bool {
  var excess = 0.0
  for i in width..totals.size - width {
    if i % width == 0 or i % width == width - 1 { continue }
    sides = [totals[i - 1], totals[i + 1], totals[i - width], totals[i + width]]
    if totals[i].expected == 0.0 or sides.any(side => side.expected == 0.0) { continue }
    (middle, around) = (totals[i].counts, sides.sum(side => side.counts))
    excess += (around - 4.0 * middle).powi(2) / (4.0 * (around + middle) + 1.0) - most_roughness
  }

  excess < 0.0
}

// Few totals miss by more variances than this by chance.
const most_by_chance = 12.0

fn rounded(totals: [Total], pattern: Pattern) -> Sensitivity {
  // Halving the step costs a bit for each pixel. This is the step at which it stops saving as much.
  mean =
    totals.sum(total => total.expected) / F64(max(totals.count(total => total.expected > 0.0), 1))
  fraction_bits = (mean / 3.0).sqrt().log2().round().to_int_clamped(0, max_fraction_bits)

  // If only a few pixels stand out, the others' sensitivities would be just noise.
  is_mostly_even = not is_uneven(totals, most_by_chance)
  pixels = totals.map(total => {
    if total.expected == 0.0 { return i32(unmeasured) }
    if is_mostly_even and total.squared_miss() <= most_by_chance { return i32(1 << fraction_bits) }
    root = total.sensitivity().sqrt() * F64(1 << fraction_bits)
    i32(root.round().to_int_clamped(0, i32.max_value()))
  })

  Sensitivity {
    roots: Image { width: pattern.width, height: pattern.height, pixels },
    fraction_bits,
  }
}
