// Rounds a run's totals to the sensitivities that it stores.
import ./image { Image, Side }
import ./pixel_totals { Total }
import ./sensitivity { FractionBits, Sensitivity, max_fraction_bits }
import ./unevenness

// The root of a pixel that's masked in every frame.
pub const unmeasured = -1

pub fn to_sensitivity(totals: [Total], width: Side, height: Side) -> Sensitivity {
  fraction_bits = best_fraction_bits(totals)

  // If only a few pixels stand out, the others' sensitivities would be just noise.
  is_mostly_even = not unevenness.is_widespread(totals)
  pixels = totals.map(total => {
    if not total.is_measured() { return i32(unmeasured) }
    if is_mostly_even and not unevenness.stands_out(total) { return i32(1 << fraction_bits) }
    root = total.sensitivity().sqrt() * F64(1 << fraction_bits)
    i32(root.round().to_int_clamped(0, i32.max_value()))
  })

  Sensitivity { roots: Image { width, height, pixels }, fraction_bits }
}

// Halving the step costs a bit for each pixel. This is the step at which it stops saving as much.
fn best_fraction_bits(totals: [Total]) -> FractionBits {
  measured = totals.count(total => total.is_measured())
  mean = totals.sum(total => total.expected) / F64(max(measured, 1))
  (mean / 3.0).sqrt().log2().round().to_int_clamped(0, max_fraction_bits)
}
