// Judges from a run's totals whether its pixels' sensitivities are worth storing.
import ./pixel_totals { Total }

// Counting noise alone makes the totals miss by one variance on average. Sensitivities take over a
// bit each to store, so they can only pay if the totals miss by twice that.
const least_miss_to_pay = 2.0

fn is_enough_to_pay(totals: [Total], miss_of: fn(Total) -> F64) -> Bool {
  measured = totals.count(total => total.is_measured())
  totals.sum(miss_of) > least_miss_to_pay * F64(measured)
}

// Whether the pixels differ enough to pay for their sensitivities, even if only a few of them do.
pub fn could_pay(totals: [Total]) -> Bool {
  is_enough_to_pay(totals, total => total.squared_miss())
}

// Few totals miss by more variances than this by chance.
const most_by_chance = 12.0

pub fn stands_out(total: Total) -> Bool { total.squared_miss() > most_by_chance }

// Whether they'd still pay if no pixel stood out.
pub fn is_widespread(totals: [Total]) -> Bool {
  is_enough_to_pay(totals, total => min(total.squared_miss(), most_by_chance))
}

// The most that a smooth picture's pixels miss their neighbors by, in variances, on average.
const most_roughness = 1.5

// Whether the pixels' counts are the average of their four neighbors', to about the noise. It isn't
// a vote, since a few hot pixels or thin rings can cost more than all the rest.
pub fn is_smooth(totals: [Total], width: Int) -> Bool {
  var excess = 0.0
  for i in width..totals.size - width {
    if i % width == 0 or i % width == width - 1 { continue }
    sides = [totals[i - 1], totals[i + 1], totals[i - width], totals[i + width]]
    if not totals[i].is_measured() or sides.any(side => not side.is_measured()) { continue }
    (middle, around) = (totals[i].counts, sides.sum(side => side.counts))
    excess += (around - 4.0 * middle).powi(2) / (4.0 * (around + middle) + 1.0) - most_roughness
  }

  excess < 0.0
}
