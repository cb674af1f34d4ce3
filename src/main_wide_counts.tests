// Tests of `pack` on 64-bit counts, which have to fit in 32 bits.
import random
import server/scenarios { read_file_bytes, run_command, write_file }
import ./counting { NumberType }
import ./main { file_and_options, refused, round_trip, with_tool }

test "NumPy's default of 64-bit counts comes back" with scenarios {
  with_tool(() => {
    _ = round_trip(NumberType { size: 8, is_signed: true }.npy(2, [1, 2, 3, -1]))
    expect run_command("info packed").stdout.starts_with("image:   2 by 2 pixels of i64\n")
  })
}

test "raw 64-bit counts come back, even from 2^31 up" with scenarios {
  with_tool(() => {
    little = NumberType { size: 8, is_signed: true }
    _ = round_trip(little.raw([5, 0, 300, 7]), "--width 2 --height 2 --type i64")
    big = NumberType { ..little, is_big_endian: true }
    _ = round_trip(big.raw([0x6162_c3a9, 0xc3a9_6162]), "--width 2 --height 1 --type i64be")
  })
}

test "a count that needs more than 32 bits is refused" with scenarios {
  with_tool(() => {
    write_file("in", NumberType { size: 8 }.raw([7, 1 << 32]))
    expect run_command("pack in - --width 2 --height 1 --type u64")
      == refused(1, "in: its pixels run from 7 to 4294967296, which doesn't fit in 32 bits")
  })
}

// Expects counts that fit in 32 bits to come back, and to pack as they would in 32 bits. Any others
// have to be refused.
fn check_counts(number: NumberType, width: Int, counts: [i128], is_raw: Bool) {
  (file, options) = file_and_options(number, width, counts, is_raw)
  (some(low), some(high)) = (counts.min(), counts.max()) else panic("there are counts")
  narrow = NumberType { size: 4, is_signed: low < 0 }
  if low < narrow.smallest() or high > narrow.largest() {
    write_file("in", file)
    expect run_command("pack in refused {options}")
      == refused(1, "in: its pixels run from {low} to {high}, which doesn't fit in 32 bits")
    expect read_file_bytes("refused") is none
    return
  }

  packed = round_trip(file, options)
  expect run_command("info packed").stdout.contains(" pixels of {number.name()}\n")
  (narrow_file, narrow_options) = file_and_options(narrow, width, counts, is_raw)
  expect packed.size <= round_trip(narrow_file, narrow_options).size + 16
}

test "any of NumPy's whole numbers is packed just if the counts fit in 32 bits" with scenarios {
  number = each(counting.all_types())
  edges = number.edges()
  var rng = random.new(1)
  with_tool(() => {
    for edge in edges {
      var counts = List.filled_by(12 * 9, _ => i128(20 + rng.below(9)))
      for odd in [edge, edges[rng.below(edges.size)]] { counts[rng.below(counts.size)] = odd }
      check_counts(number, 12, counts, rng.below(2) == 0)
    }
  })
}

test "64-bit counts on each side of each limit, together" with scenarios {
  number = NumberType { size: 8, is_signed: each(true, false), is_big_endian: each(true, false) }
  edges = number.edges().filter(edge => edge.abs() <= 1 or edge.abs() > 1 << 30)
  with_tool(() => {
    for i, first in edges {
      for second in edges[i..] { check_counts(number, 2, [first, second], true) }
    }
  })
}

test "the limit on 64-bit counts is for the whole run" with scenarios {
  number = NumberType { size: 8, is_signed: true, is_big_endian: each(true, false) }
  options = "--width 2 --height 1 --type {number.name()} --frames 3"
  with_tool(() => {
    _ = round_trip(number.raw([5, 6, 7, -(1 << 31), (1 << 31) - 1, 0]), options)
    _ = round_trip(number.raw([5, 6, 1 << 31, (1 << 32) - 1, 7, 0]), options)
    for (low, high) in [(-1, 1 << 31), (0, 1 << 32)] {
      write_file("in", number.raw([5, low, 6, 7, 8, high]))
      expect run_command("pack in - {options}")
        == refused(1, "in: its pixels run from {low} to {high}, which doesn't fit in 32 bits")
    }
  })
}
