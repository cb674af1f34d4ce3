// Measures each pixel's sensitivity from a run itself, as its counts over those that the frames'
// rings lead us to expect. Uneven pixels blur the rings in turn, so both are fitted by turns.
import parallel
import ./bands { Pattern }
import ./overlooked_rings
import ./pixel_totals { Frame, Total }
import ./rounding
import ./search
import ./sensitivity { Sensitivity }
import ./unevenness

// `patterns` has each frame's rings, as an even detector would have seen them.
pub data Calibration { sensitivity: Sensitivity, patterns: List<Pattern> }

// A pattern for each frame, and the totals that were measured against those.
type Fit { patterns: List<Pattern>, totals: List<Total> }

// The second saves up to 0.6% on steep rings, and takes about a third of the time.
const rounds = 2

// Takes the rings that were found in each frame by itself, if any were. Returns none if the run has
// no sensitivities that are worth storing.
pub fn calibrate(found: [Pattern?], frame_at: pure fn(Int) -> Frame) -> Calibration? {
  frames = found.size
  if frames < 2 { return none }

  var fit = try first_fit(found, frame_at)
  for _ in 0..rounds {
    fit = fit_run(frames, frame_at, k => {
      search_and_fit(pixel_totals.evened(frame_at(k), fit.totals, frames))
    })
  }

  sensitivity = rounding.to_sensitivity(fit.totals, fit.patterns[0].width, fit.patterns[0].height)
  Calibration { sensitivity, patterns: fit.patterns }
}

// Returns the fit that the rounds start from, unless they aren't worth their time.
fn first_fit(found: [Pattern?], frame_at: pure fn(Int) -> Frame) -> Fit? {
  fit = fit_run(found.size, frame_at, k => found[k] else search_and_fit(frame_at(k)))
  if not unevenness.could_pay(fit.totals) { return none }

  if overlooked_rings.find(fit.patterns, frame_at) is some(placed) {
    return fit_run(found.size, frame_at, k => frame_at(k).fit_at(placed))
  }

  if is_smooth_picture(found, fit) { none } else { fit }
}

// A smooth picture with no rings is what the detector saw, and isn't its sensitivity.
fn is_smooth_picture(found: [Pattern?], fit: Fit) -> Bool {
  found.all(pattern => pattern is none) and unevenness.is_smooth(fit.totals, fit.patterns[0].width)
}

fn fit_run(
  frames: Size,
  frame_at: pure fn(Int) -> Frame,
  pattern_at: pure fn(Int) -> Pattern,
) -> Fit {
  patterns = parallel.filled_by(frames, k => pattern_at(k))
  totals = pixel_totals.measure(patterns, frame_at)
  Fit { patterns, totals }
}

fn search_and_fit(frame: Frame) -> Pattern { frame.fit_at(search.find(frame.image, frame.masks)) }
