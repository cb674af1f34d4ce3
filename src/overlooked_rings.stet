// Finds a run's rings where the search of each frame missed them.
//
// In a frame by itself, the search can take the panels for rings. Calibration's rounds wouldn't
// mend that, since the real rings would be taken for sensitivities, which costs much if they
// change. But what changes from frame to frame is free of the detector, so that's searched instead.
import parallel
import ./bands { Pattern }
import ./geometry { Geometry }
import ./pixel_totals { Frame, each_unmasked_pixel, widest_miss }
import ./search

// In a shorter run, comparing frames would add too much to the time.
const least_frames_to_compare = 16

// Another center has to take this much off the misfit, so that chance can't choose it.
const least_gain = 0.02

// Compares a few frames, and returns the rings' place if it suits them better than their own
// patterns do.
pub fn find(patterns: [Pattern], frame_at: pure fn(Int) -> Frame) -> Geometry? {
  if patterns.size < least_frames_to_compare { return none }
  few = pixel_totals.lit_frames(patterns)
  (own, frames) = (few.map(k => copy patterns[k]), parallel.map(few, k => frame_at(k)))
  usual = pixel_totals.measure_against_flat(own, frames)
  offers = [0, frames.size - 1].filter_map(i => {
    changes = pixel_totals.evened(frames[i], usual, frames.size)
    placed = try search.find_if_clear(changes.image, changes.masks)
    if own.all(pattern => is_near(pattern.geometry, placed)) { return none }
    some((placed, misfit(parallel.map(frames, frame => frame.fit_at(placed)), frames)))
  })

  (placed, least) = try offers.min_by(offer => offer.1)
  if least < (1.0 - least_gain) * misfit(own, frames) { placed } else { none }
}

// Calibration's rounds can mend a center that's this near.
fn is_near(a: Geometry, b: Geometry) -> Bool {
  max((a.x - b.x).abs(), (a.y - b.y).abs()) <= 2 * geometry.units_per_pixel
}

// How far the counts are from these patterns, once each pixel's sensitivity is allowed for. It's a
// sum of variances, to which a spot can't add much.
fn misfit(patterns: [Pattern], frames: [Frame]) -> F64 {
  usual = pixel_totals.median_sensitivities(patterns, k => frames[k])
  var sums = List.filled(usual.size, 0.0)
  for k, pattern in patterns {
    each_unmasked_pixel(frames[k], pattern, edit sums, (edit sum, at, count, average) => {
      likely = F64(usual[at]) * average
      variance = 1.0 + (count.abs() + likely.abs()) / 2.0
      sum += min((count - likely).powi(2) / variance, widest_miss * widest_miss)
    })
  }

  sums.sum()
}
