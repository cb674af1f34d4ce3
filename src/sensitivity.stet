// How sensitive each of a detector's pixels is. A run stores this once, and a pixel then expects
// its band's average times its own sensitivity.
import ./image { Image }
import ./noise { Level, max_level }

// The more counts a run has, the more finely it's worth storing its sensitivities.
pub const max_fraction_bits = 15
pub type FractionBits = Int where 0 <= it <= max_fraction_bits

// Like a level, a sensitivity is stored as its square root, with `fraction_bits` after the point.
pub data Sensitivity { roots: Image, fraction_bits: FractionBits }

// Returns what a band's level comes to at a pixel with this root.
pub inline fn Sensitivity.scaled(self, level: Level, root: i32) -> Level {
  claim never panics
  claim if root == 1 << @fraction_bits { result == level }

  half = (1 << @fraction_bits) >> 1
  ((level * root + half) >> @fraction_bits).clamp(0, max_level)
}

test "a pixel that's four times as sensitive expects four times the count" {
  map = Sensitivity { roots: Image.filled_by(1, 1, (_, _) => 0), fraction_bits: 4 }
  expect map.scaled(320, 32) == 640 and map.scaled(100, 17) == 106 and map.scaled(100, 15) == 94
  expect map.scaled(320, each(0, -1)) == 0 and map.scaled(max_level, 17) == max_level
}
