// Measures the counts at each distance from the center, leaving out the mask and the bright spots.
import parallel
import ./geometry { Geometry }
import ./image { Image }
import ./mask
import ./sampling

pub data Tally { pixels: F64 = 0.0, sum: F64 = 0.0, squares: F64 = 0.0 }

pub inline fn Tally.add(edit self, other: Tally) {
  @pixels += other.pixels
  @sum += other.sum
  @squares += other.squares
}

pub fn Tally.mean(self) -> F64 { @sum / @pixels }

// The sum of the squared differences from the mean.
pub fn Tally.scatter(self) -> F64 { max(@squares - @sum * @mean(), 0.0) }

// `spot_rows` counts a spot once for each row that it's in.
pub data Profile { by_step: List<Tally>, spot_rows: Int = 0 }

// A fixed number, so that the sums don't depend on how many cores there are.
const parts = 4

pub fn measure(image: Image, masks: [mask.Row], geometry: Geometry) -> Profile {
  fences = fences_by_step(image, masks, geometry)
  var profiles = parallel.filled_by(parts, part => {
    var profile = Profile { by_step: List.filled(fences.size, Tally {}) }
    var steps = List.filled(image.width, u32(0))
    for y in part * image.height / parts..(part + 1) * image.height / parts {
      geometry.row_steps(y, edit steps)
      row = image.row(y)
      for span in masks[y].spans() {
        profile.add(row[span.start..span.end], steps[span.start..span.end], fences)
      }
    }

    profile
  })

  var total = profiles.pop() else panic("there are parts")
  for profile in profiles {
    for step, tally in profile.by_step { total.by_step[step].add(tally) }
    total.spot_rows += profile.spot_rows
  }

  total
}

fn Profile.add(edit self, pixels: [i32], steps: [u32], fences: [Fence]) {
  require steps.size == pixels.size

  var is_in_spot = false
  for x, pixel in pixels {
    fence = fences[steps[x]]
    if fence.low <= pixel <= fence.high {
      count = F64(pixel)
      @by_step[steps[x]].add(Tally { pixels: 1.0, sum: count, squares: count * count })
      is_in_spot = false
    } else if not is_in_spot {
      @spot_rows += 1
      is_in_spot = true
    }
  }
}

// A count outside its fence is taken for a spot.
type Fence { low: i32 = i32.min_value(), high: i32 = i32.max_value() }

const max_fence_samples = 1 << 18
const samples_per_fence = 32

// Sorts a sample of the pixels by distance, and sets a fence around each few pixels' quartiles.
fn fences_by_step(image: Image, masks: [mask.Row], geometry: Geometry) -> List<Fence> {
  var samples = List<(u32, i32)>()
  sampling.each_pixel(image, masks, max_fence_samples, (x, y, count) => {
    samples.push((u32(geometry.step_of(x, y)), count))
  })

  samples.sort_by_int(sample => Int(sample.0))
  groups = samples.size / samples_per_fence
  group_fences = parallel.filled_by(groups, i => {
    group = samples[i * samples_per_fence..][..samples_per_fence]
    fence_around(group.map(sample => sample.1))
  })

  var fences = List<Fence>()
  for i, fence in group_fences {
    fences.grow_to(samples[(i + 1) * samples_per_fence - 1].0 + 1, fence)
  }

  fences.grow_to(geometry.step_limit(image.width, image.height), group_fences.last() else Fence {})
  fences
}

// For a bell curve, this is about 5.4 deviations to each side.
fn fence_around(take counts: List<i32>) -> Fence {
  counts.sort()
  (lower, upper) = (F64(counts[counts.size / 4]), F64(counts[counts.size * 3 / 4]))
  margin = 3.5 * max(upper - lower, 1.35 * (upper.abs() + 1.0).sqrt())
  Fence { low: nearest_count(lower - margin), high: nearest_count(upper + margin) }
}

fn nearest_count(number: F64) -> i32 {
  i32(number.round().to_int_clamped(i32.min_value(), i32.max_value()))
}

test "the tallies match a plain count, without the mask and the spot" {
  placed = Geometry { x: 5000, y: 3000, shear: 900 }
  image = Image.filled_by(40, 30, (x, y) => {
    if x == 7 { -1 } else if y == 9 and 20 <= x < 23 { 9000 } else { i32(50 + (x * y) % 7) }
  })

  var expected = List.filled(placed.step_limit(40, 30), Tally {})
  for i, pixel in image.pixels {
    if pixel == -1 or pixel == 9000 { continue }
    edit tally = expected[placed.step_of(i % 40, i / 40)]
    tally.pixels += 1.0
    tally.sum += F64(pixel)
    tally.squares += F64(pixel * pixel)
  }

  masks = List.filled_by(30, y => mask.Row.of(40, image.row(y), x => x == 7))
  expect measure(image, masks, placed) == Profile { by_step: expected, spot_rows: 1 }
}
