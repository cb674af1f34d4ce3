// Chooses the bands for an image: their widths, averages and spreads. Costs here are in nats.
import ./bands { Band, Grade, Pattern, max_grade, steps_in }
import ./geometry { Geometry }
import ./image { Image }
import ./mask
import ./noise { Level, Rarity, Spread }
import ./profile { Profile, Tally }

// About what it takes to store a band, and to store a spread that isn't the last band's.
const band_cost = 8.0
const new_spread_cost = 5.0

pub fn fit(image: Image, masks: [mask.Row], geometry: Geometry) -> Pattern {
  measured = profile.measure(image, masks, geometry)
  tallies = measured.by_step
  dispersion = usual_dispersion(tallies)
  usual_spread = spread_for(dispersion)

  var chosen = List<Band>(), last = Band { grade: 0, level: 0, spread: usual_spread }, start = 0
  for grade in best_grades(tallies, dispersion) {
    var tally = Tally {}
    for part in tallies[start..].first_items(steps_in(grade)) { tally.add(part) }
    start += steps_in(grade)

    // An empty band is cheapest as a copy of the last.
    last.grade = grade
    if tally.pixels > 0.0 { last.level = level_for(tally.mean()) }
    if tally.sum > 0.0 { last.spread = best_spread(tally, last.spread, usual_spread) }
    chosen.push(last)
  }

  Pattern.of(geometry, image.width, image.height, chosen, rarity_for(measured))
    else panic("the grades cover every step")
}

// The variance divided by the mean, among pixels of the same step. It's 1 for pure counting noise.
fn usual_dispersion(tallies: [Tally]) -> F64 {
  // A little of pure counting noise is mixed in, for an image with nothing to go by.
  var total = 1.0, freedom = 1.0
  for tally in tallies {
    if tally.sum <= 0.0 { continue }
    total += tally.scatter() / tally.mean()
    freedom += tally.pixels - 1.0
  }

  max(total / freedom, dispersion_of(noise.min_spread))
}

// The cheapest way that's known to cover the steps before some point, and its last band.
type Route { cost: F64, start: Int, grade: Grade }

// Divides the steps into the bands that cost least, counting both the bands and their pixels.
fn best_grades(tallies: [Tally], dispersion: F64) -> List<Grade> {
  var before: List<Tally> = [Tally {}], running = Tally {}
  for tally in tallies {
    running.add(tally)
    before.push(running)
  }

  var routes = List.filled(before.size, Route { cost: F64.infinity(), start: 0, grade: 0 })
  routes[0].cost = 0.0
  for start in 0..tallies.size {
    for grade in 0..=max_grade {
      // Wide bands only begin at round steps, which makes this about four times as quick.
      if start & ((1 << max(grade / 2 - 2, 0)) - 1) != 0 { break }

      end = min(start + steps_in(grade), tallies.size)
      (pixels, sum) =
        (before[end].pixels - before[start].pixels, before[end].sum - before[start].sum)
      cost = routes[start].cost + band_cost + counts_cost(pixels, sum) / dispersion
      if cost < routes[end].cost { routes[end] = Route { cost, start, grade } }
      if end == tallies.size { break }
    }
  }

  var grades = List<Grade>(), reached = tallies.size
  while reached > 0 {
    grades.push(routes[reached].grade)
    reached = routes[reached].start
  }

  grades.reversed()
}

// The cost of Poisson counts that share a mean, less the part that's the same for any bands.
fn counts_cost(pixels: F64, sum: F64) -> F64 {
  if sum > 0.0 and pixels > 0.0 { -sum * (sum / pixels).ln() } else { 0.0 }
}

pub fn average_of(level: Level) -> F64 { (F64(level) / F64(noise.levels_per_root)).powi(2) }

pub fn dispersion_of(spread: Spread) -> F64 { (F64(spread) / 4.0).exp2() }

fn level_for(mean: F64) -> Level {
  if mean <= 0.0 { return 0 }
  (mean.sqrt() * F64(noise.levels_per_root)).round().to_int_clamped(1, noise.max_level)
}

fn spread_for(dispersion: F64) -> Spread {
  (4.0 * dispersion.log2()).round().to_int_clamped(noise.min_spread, noise.max_spread)
}

// A band only gets a spread of its own if that pays for storing it.
fn best_spread(tally: Tally, last: Spread, usual: Spread) -> Spread {
  dispersion = tally.scatter() / tally.sum

  // Where most pixels are zero, they say little about the spread.
  evidence = (tally.pixels - 1.0) * tally.mean() / (tally.mean() + 0.5)
  offers = [(last, 0.0), (usual, 0.5), (spread_for(dispersion), new_spread_cost)]
  best = offers.min_by(((spread, cost)) => {
    cost + 0.5 * evidence * (dispersion / dispersion_of(spread) + dispersion_of(spread).ln())
  })

  (best else panic("there are offers")).0
}

fn rarity_for(measured: Profile) -> Rarity {
  pixels = measured.by_step.sum(tally => tally.pixels) + 1.0
  (pixels / (F64(measured.spot_rows) + 0.5)).log2().round().to_int_clamped(1, noise.max_rarity)
}
