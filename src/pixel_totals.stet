// Adds up each pixel's counts over a run, beside the counts that the frames' patterns expect of it.
// Their ratio is the pixel's sensitivity.
import ./banding
import ./bands { Pattern }
import ./geometry { Geometry }
import ./image { Image }
import ./mask

pub data Frame { image: Image, masks: List<mask.Row> }

pub fn Frame.fit_at(self, placed: Geometry) -> Pattern { banding.fit(@image, @masks, placed) }

// A pixel's counts over the whole run, and what they'd be at a sensitivity of 1.
pub data Total { counts: F64 = 0.0, expected: F64 = 0.0 }

pub fn Total.is_measured(self) -> Bool { @expected > 0.0 }

pub fn Total.sensitivity(self) -> F64 {
  if @is_measured() { @counts / @expected } else { 1.0 }
}

// In variances of the counting noise.
pub fn Total.squared_miss(self) -> F64 {
  if @is_measured() { (@counts - @expected).powi(2) / @expected } else { 0.0 }
}

const rows_per_job = 16

// Calls `visit` with each unmasked pixel's item, its place, its count and its band's average.
pub inline fn each_unmasked_pixel<T>(
  frame: Frame,
  pattern: Pattern,
  edit items: [T],
  visit: pure fn(edit T, Int, F64, F64),
) {
  width = frame.image.width
  averages = pattern.bands.map(band => banding.average_of(band.level))
  band_by_step = pattern.band_by_step()
  items.parallel_chunks(rows_per_job * width, (first, edit chunk) => {
    var steps = List.filled(width, u32(0))
    for i in 0..chunk.size / width {
      y = first / width + i
      pattern.geometry.row_steps(y, edit steps)
      row = frame.image.row(y)
      for span in frame.masks[y].spans() {
        for x in span.start..span.end {
          average = averages[band_by_step[steps[x]]]
          visit(edit chunk[i * width + x], y * width + x, F64(row[x]), average)
        }
      }
    }
  })
}

// A count that's more deviations than this from what's usual for its pixel is a spot or a fault.
pub const widest_miss = 6.0

// Takes a pattern for each of the run's frames.
pub fn measure(patterns: [Pattern], frame_at: pure fn(Int) -> Frame) -> List<Total> {
  usual = median_sensitivities(patterns, frame_at)
  var totals = List.filled(usual.size, Total {})
  for k, pattern in patterns {
    each_unmasked_pixel(frame_at(k), pattern, edit totals, (edit total, at, count, average) => {
      likely = F64(usual[at]) * average

      // The last term allows for bands that don't fit yet.
      variance = 1.0 + max(likely, average) + (0.02 * likely).powi(2)
      if count >= 0.0 and (count - likely).powi(2) <= widest_miss * widest_miss * variance {
        total = Total { counts: total.counts + count, expected: total.expected + average }
      }
    })
  }

  totals
}

// Totals that expect each frame to be flat, so that they take in its rings too.
pub fn measure_against_flat(patterns: [Pattern], frames: [Frame]) -> List<Total> {
  var totals = List.filled(patterns[0].width * patterns[0].height, Total {})
  for k, pattern in patterns {
    beam = brightness(pattern)
    each_unmasked_pixel(frames[k], pattern, edit totals, (edit total, _, count, _) => {
      total = Total { counts: total.counts + count, expected: total.expected + beam }
    })
  }

  totals
}

const median_frames = 7

// Picks a few of the brighter frames, from all along the run.
pub fn lit_frames(patterns: [Pattern]) -> List<Int> {
  beams = patterns.map(pattern => brightness(pattern))
  least = beams.sum() / F64(2 * beams.size)
  lit = List.filled_by(beams.size, k => k).filter(k => beams[k] >= least)
  taken = min(lit.size, median_frames)
  List.filled_by(taken, i => lit[(2 * i + 1) * lit.size / (2 * taken)])
}

// A rough measure that spots can't pull on.
pub fn median_sensitivities(patterns: [Pattern], frame_at: pure fn(Int) -> Frame) -> List<F32> {
  var samples = List.filled(patterns[0].width * patterns[0].height, Samples {})
  for k in lit_frames(patterns) {
    each_unmasked_pixel(frame_at(k), patterns[k], edit samples, (edit pixel, _, count, average) => {
      if average > 0.0 { pixel.add(F32(count / average)) }
    })
  }

  samples.map(pixel => if pixel.size == 0 { F32(1) } else { pixel.sorted[(pixel.size - 1) / 2] })
}

type Samples { sorted: [F32; median_frames] = [0.0; median_frames], size: u8 = 0 }

fn Samples.add(edit self, sample: F32) {
  var at = Int(@size)
  while at > 0 and @sorted[at - 1] > sample {
    @sorted[at] = @sorted[at - 1]
    at -= 1
  }

  @sorted[at] = sample
  @size += 1
}

// The average that the bands expect, on a coarse grid of pixels.
fn brightness(pattern: Pattern) -> F64 {
  band_by_step = pattern.band_by_step()
  var sum = 0.0, pixels = 0.0
  for y in 0..pattern.height by pattern.height.ceil_div(16) {
    for x in 0..pattern.width by pattern.width.ceil_div(16) {
      sum += banding.average_of(pattern.bands[band_by_step[pattern.geometry.step_of(x, y)]].level)
      pixels += 1.0
    }
  }

  sum / pixels
}

// A pixel that's less sensitive than this says too little about the rings.
const least_sensitivity = 0.25

// Unevenness that adds less than this to a count's variance is left alone. In a faint run it's
// mostly chance, and correcting counts of 0 or 1 for it would spread them more.
const least_unevenness = 0.05

// Returns the frame as an even detector would have seen it. The totals are of this many frames.
pub fn evened(take frame: Frame, totals: [Total], frames: Int) -> Frame {
  width = frame.image.width
  for y, edit masked in frame.masks {
    edit row = frame.image.pixels[y * width..][..width]
    var is_left_out = List.filled(width, true)
    for span in masked.spans() {
      for x in span.start..span.end {
        total = totals[y * width + x]
        sensitivity = total.sensitivity()
        if sensitivity < least_sensitivity { continue }
        is_left_out[x] = false
        if total.squared_miss() <= least_unevenness * F64(frames) { continue }
        row[x] =
          i32((F64(row[x]) / sensitivity).round().to_int_clamped(i32.min_value(), i32.max_value()))
      }
    }

    masked = mask.Row.of(width, row, x => is_left_out[x])
  }

  frame
}
