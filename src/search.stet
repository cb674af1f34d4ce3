// Searches for the rings' center and stretch, from the coarsest layer to the finest. On each, it
// moves the estimate until the cells at the same distance are as alike as they can be.
import parallel
import random
import ./bearings
import ./estimate { Estimate, LeastSquares, Vector }
import ./geometry { Geometry }
import ./image { Image }
import ./mask
import ./pyramid { Layer }
import ./sampling

const spot_rounds = 3

// Where rings explain less of a layer's variance than this, its noise would steer the estimate.
const least_clarity = 0.1

// Where they explain less than this of every layer's, they're faint enough to have been missed.
const sure_clarity = 0.5

// In cells' worth of variance. Rings that the search makes out of noise explain up to about 200.
const clear_evidence = 500.0

pub fn find(image: Image, masks: [mask.Row]) -> Geometry { find_with_evidence(image, masks).0 }

// Returns none if the image may have no rings at all.
pub fn find_if_clear(image: Image, masks: [mask.Row]) -> Geometry? {
  (placed, evidence) = find_with_evidence(image, masks)
  if evidence > clear_evidence { placed } else { none }
}

fn find_with_evidence(image: Image, masks: [mask.Row]) -> (Geometry, F64) {
  layers = pyramid.build(image, masks)
  samples = parallel.map(layers, layer => Cells.of(layer, image))
  guesses = parallel.map(layers, layer => bearings.locate(layer))

  middle = Estimate { x: F64(image.width - 1) / 2.0, y: F64(image.height - 1) / 2.0 }
  var found = descend(samples, guesses, middle)
  if not found.is_sure
      and samples.find_where(cells => cells.all.size <= scouted_cells) is some(at) {
    leads = [found.estimate] + guesses.filter_map(guess => guess)
    if samples[at].scout(leads, layers[at].scale) is some(start) {
      second = descend(samples[..=at], List.filled(at + 1, none), start)
      if second.evidence > found.evidence { found = second }
    }
  }

  // A spot pulls the nearest ring toward itself, and can only be told from it once that's placed.
  var best = found.estimate, cells = copy samples[found.layer]
  for _ in 0..spot_rounds {
    cells.drop_spots(best)
    if cells.refine(best) is some(polished) { best = polished.estimate }
  }

  placed =
    best.rounded(image.width, image.height) else panic("only estimates that can be stored are kept")
  (placed, found.evidence)
}

// `evidence` is how many cells' worth of variance the rings explain, on the layer that placed them.
type Finding { estimate: Estimate, layer: Int, evidence: F64 = 0.0, is_sure: Bool = false }

// Refines an estimate on each layer in turn, from the coarsest.
fn descend(samples: [Cells], guesses: [Estimate?], first: Estimate) -> Finding {
  var best = Finding { estimate: first, layer: samples.size - 1 }
  for layer, cells in reverse samples {
    // Close rings may only show on a fine layer, so each layer makes a guess of its own too.
    starts = [some(best.estimate), guesses[layer]]
    trials = parallel.map(starts, start => cells.refine(try start)).filter_map(trial => trial)
    winner = trials.min_by(trial => trial.misfit) else continue
    clarity = 1.0 - winner.misfit / cells.variance()
    evidence = clarity * F64(cells.all.size)
    if clarity > least_clarity or evidence > best.evidence {
      is_sure = best.is_sure or clarity > sure_clarity
      best = Finding { estimate: winner.estimate, layer, evidence, is_sure }
    }
  }

  best
}

type Cell { x: F32, y: F32, brightness: F32 }

// A sample of a layer's unmasked cells, which are compared in shells around the center.
type Cells { all: List<Cell>, shell_width: F64, image_width: Int, image_height: Int }

// The error that a sample leaves costs a few hundred bytes at most, even of a very large image.
const sample_size = 1 << 16
const cells_per_shell = 24

fn Cells.of(layer: Layer, image: Image) -> Cells {
  diagonal = F64(layer.width).hypot(F64(layer.height))
  stride =
    layer.cells.size.ceil_div(max(sample_size, cells_per_shell * (layer.width + layer.height)))

  var all = List<Cell>()
  sampling.each_place(layer.cells.size, stride, i => {
    if layer.cells[i].is_nan() { return }
    (x, y) = (layer.in_pixels(F64(i % layer.width)), layer.in_pixels(F64(i / layer.width)))
    all.push(Cell { x: F32(x), y: F32(y), brightness: layer.cells[i] })
  })

  in_cells = max(F64(cells_per_shell) * diagonal / F64(all.size + 1), 0.5)
  Cells {
    all,
    shell_width: in_cells * F64(layer.scale),
    image_width: image.width,
    image_height: image.height,
  }
}

fn Cells.variance(self) -> F64 {
  mean = @all.sum(cell => F64(cell.brightness)) / F64(@all.size)
  @all.sum(cell => (F64(cell.brightness) - mean).powi(2)) / F64(@all.size - 1)
}

// `misfit` is the variance of the cells around their shells. `change` should take `saving` off it.
type Trial { estimate: Estimate, misfit: F64, change: Vector, saving: F64 }

const max_trials = 16

// Gauss-Newton steps. Noise in the shells' slopes makes them too short, so each step's length is
// corrected by how the last one turned out.
fn Cells.refine(self, start: Estimate) -> Trial? {
  var best = try @trial(start), length = 1.0
  for _ in 0..max_trials {
    // A step that's smaller than the noise in the sample gains nothing.
    if best.saving * length * F64(@all.size) <= best.misfit { break }

    next = @trial(best.estimate.moved(best.change, length)) else {
      length /= 4.0
      continue
    }

    curvature = (next.misfit - best.misfit + 2.0 * best.saving * length) / (length * length)
    length = (best.saving / max(curvature, 1e-300)).clamp(length / 4.0, length * 3.0)
    if next.misfit < best.misfit { best = next }
  }

  best
}

// These keep scouting to a few hundredths of a second, for an image of any size.
const scouted_cells = 10_000
const scouting_rounds = 4
const scouts = 24
const leaders = 3
const longest_jump = 12.0  // In cells.

// Among faint rings, `refine` stops wherever some of their arcs happen to line up. So this starts
// it again from random places around the best trials so far.
fn Cells.scout(self, leads: [Estimate], scale: Int) -> Estimate? {
  var rng = random.new(0), best = @best_of([], leads)
  if best.is_empty() { return none }
  for _ in 0..scouting_rounds {
    starts = List.filled_by(scouts, i => {
      jump = F64(scale) * F64(longest_jump).pow(rng.float())
      best[i % best.size].estimate.jumped(jump, edit rng)
    })

    best = @best_of(best, starts)
  }

  best[0].estimate
}

// Refines each start, and returns the best few of those and the earlier trials, with the best
// first.
fn Cells.best_of(self, earlier: [Trial], starts: [Estimate]) -> List<Trial> {
  var trials = earlier + parallel.map(starts, start => @refine(start)).filter_map(trial => trial)

  // With so many trials, one with a wild stretch is likely to fit the noise.
  trials.sort_by(trial => trial.misfit * (1.0 + trial.estimate.strangeness() / F64(@all.size)))
  trials.truncate(leaders)
  trials
}

// The averages of the cells in a shell, and how fast the brightness changes outward.
type Shell {
  cells: F64 = 0.0,
  distance: F64 = 0.0,
  brightness: F64 = 0.0,
  rates: Vector = [0.0; 4],
  slope: F64 = 0.0,
}

inline fn Shell.error(self, cell: Cell, distance: F64) -> F64 {
  F64(cell.brightness) - @brightness - @slope * (distance - @distance)
}

// Returns none if the estimate couldn't be stored, or there are too few cells to judge it by.
fn Cells.trial(self, estimate: Estimate) -> Trial? {
  shells = try @shells(estimate)
  freedom = F64(@all.size - shells.count(shell => shell.cells > 0.0))
  if freedom < 1.0 { return none }

  var problem = LeastSquares(), squares = 0.0
  for cell in @all {
    (distance, rates) = estimate.distance(F64(cell.x), F64(cell.y))
    shell = shells[@shell_at(distance)]
    error = shell.error(cell, distance)

    // Whatever moves a whole shell alike changes nothing.
    var effects = [0.0; 4]
    for i in 0..4 { effects[i] = shell.slope * (rates[i] - shell.rates[i]) }
    problem.add(effects, error, 1.0)
    squares += error * error
  }

  misfit = squares / freedom
  problem.prefer_round(estimate, misfit)
  (change, saving) = problem.solve() else ([0.0; 4], 0.0)
  Trial { estimate, misfit, change, saving: saving / freedom }
}

inline fn Cells.shell_at(self, distance: F64) -> Int {
  (distance * (1.0 / @shell_width)).to_int() else panic("a distance is a number")
}

fn Cells.shells(self, estimate: Estimate) -> List<Shell>? {
  placed = try estimate.rounded(@image_width, @image_height)
  farthest = placed.step_limit(@image_width, @image_height) / geometry.steps_per_pixel + 2
  var shells = List.filled(@shell_at(F64(farthest)) + 1, Shell {})
  for cell in @all {
    (distance, rates) = estimate.distance(F64(cell.x), F64(cell.y))
    edit shell = shells[@shell_at(distance)]
    shell.cells += 1.0
    shell.distance += distance
    shell.brightness += F64(cell.brightness)
    for i in 0..4 { shell.rates[i] += rates[i] }
  }

  for edit shell in shells {
    if shell.cells == 0.0 { continue }
    shell.distance /= shell.cells
    shell.brightness /= shell.cells
    for i in 0..4 { shell.rates[i] /= shell.cells }
  }

  for i in 1..shells.size - 1 {
    (inner, outer) = (shells[i - 1], shells[i + 1])
    if inner.cells == 0.0 or outer.cells == 0.0 { continue }
    shells[i].slope = (outer.brightness - inner.brightness) / (outer.distance - inner.distance)
  }

  shells
}

// Drops the cells that are over two deviations brighter than their shells. A spot adds to the
// deviation, so a wider limit would never catch one that covers a tenth of its shell.
fn Cells.drop_spots(edit self, estimate: Estimate) {
  shells = @shells(estimate) else panic("only estimates that can be stored are kept")
  var squares = List.filled(shells.size, 0.0)
  errors = @all.map(cell => {
    distance = estimate.distance(F64(cell.x), F64(cell.y)).0
    i = @shell_at(distance)
    error = shells[i].error(cell, distance)
    squares[i] += error * error
    (i, error)
  })

  var kept = List<Cell>()
  for at, (i, error) in errors {
    if error <= 2.0 * (squares[i] / shells[i].cells).sqrt() { kept.push(@all[at]) }
  }

  @all = kept
}
