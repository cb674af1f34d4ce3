// Tests of `pack --gap`.
import random
import server/scenarios { CommandResult, read_file, read_file_bytes, run_command, write_file }
import ./archive
import ./counting { NumberType }
import ./formats
import ./image { Image }
import ./main { file_and_options, refused, round_trip, with_tool }
import ./sample { Scene }
import ./unpacking { masked_in }

fn masked_line() -> Text { run_command("info packed").stdout.lines()[1] }

test "--gap masks a value that the program wouldn't" with scenarios {
  with_tool(() => {
    _ = round_trip("P5\n4 2\n255\nabxxcxde", "--gap 120")
    expect masked_line() == "masked:  3 of them"
    expect run_command("pack in - --gap 256")
      == refused(2, "--gap has to be from 0 to 255 for pixels of u8")
  })
}

// A powder pattern with a dozen bright spots, and slanted gaps that hold `marker`.
fn slanted_gaps(background: F64, marker: i32) -> List<u8> {
  counts = Scene { width: 512, height: 512, background }.expose().image
  var image = Image.filled_by(512, 512, (x, y) => if (x + y / 7) % 100 >= 92 {
    marker
  } else {
    counts.row(y)[x]
  })

  for spot in 0..12 {
    image.pixels[(20 + 41 * spot) * 512 + 10] = i32(21_000 + 997 * spot)
  }

  formats.to_npy(image)
}

test "with --gap, gaps of 9,999 among brighter spots cost no more than gaps of -1" with scenarios {
  background = each(20.0, 1.0)
  with_tool(() => {
    plain = round_trip(slanted_gaps(background, -1))
    masked = masked_line()
    named = round_trip(slanted_gaps(background, 9999), "--gap 9999")
    expect 100 * named.size <= 101 * plain.size and masked_line() == masked
    expect archive.parse(named).method is :rings(_)
  })
}

// A third of the pixels hold `common`, at random, so that it's too scattered to be guessed. One
// column is a gap that's found anyway.
fn scattered_counts(common: i128) -> List<i128> {
  var rng = random.new(1)
  List.filled_by(8 * 24, i => if i % 8 == 5 {
    9
  } else if rng.below(3) == 0 {
    common
  } else {
    i128(20 + rng.below(50))
  })
}

fn check_named_gap(number: NumberType, counts: [i128], gap: i128, is_raw: Bool) {
  (file, options) = file_and_options(number, 8, counts, is_raw)
  plain = round_trip(file, options)
  if not number.holds(gap) {
    range = "from {number.smallest()} to {number.largest()}"
    expect run_command("pack in refused {options} --gap {gap}")
      == refused(2, "--gap has to be {range} for pixels of {number.name()}")
    expect read_file_bytes("refused") is none
    return
  }

  named = round_trip(file, "{options} --gap {gap}")
  found = masked_in(plain)
  expected = List.filled_by(counts.size, i => found[i] or counts[i] == gap)
  expect found[5] and masked_in(named) == expected
  expect masked_line() == "masked:  {expected.count(is_masked => is_masked)} of them"
  if not counts.has(gap) { expect named == plain }
}

// The image holds the gap's low bits, which are often another number.
test "--gap adds just the pixels that hold its number, in any type that has it" with scenarios {
  number = each(counting.all_types())
  narrow = NumberType { size: min(number.size, 4), is_signed: number.is_signed }
  gaps = number.edges() + [number.smallest() - 1, number.largest() + 1, 100]
  with_tool(() => {
    for i, gap in gaps {
      check_named_gap(number, scattered_counts(narrow.wrap(gap)), gap, i % 2 == 0)
      if number.size == 8 and number.is_signed {
        check_named_gap(number, scattered_counts(NumberType { size: 4 }.wrap(gap)), gap, i % 2 == 0)
      }
    }
  })
}

test "a second --gap is refused" with scenarios {
  with_tool(() => {
    write_file("in", "P5\n4 2\n255\nabxxcxde")
    expect run_command("pack in - --gap 120 --gap 97") == refused(2, "--gap can only be given once")
  })
}

// Each of the two pixels is named by `--gap N` or `--gap=N`, before or after the other options.
data Naming { is_second_pixel: Bool, is_joined: Bool, is_first: Bool }

test "--gap is obeyed if it's given once, and refused if it's given more often" (
  namings: List<Naming>,
  is_run: Bool,
) with scenarios {
  var options = "--height 1 --type u8 {if is_run { "--width 1 --frames 2" } else { "--width 2" }}"
  for naming in namings {
    option = "--gap{if naming.is_joined { "=" } else { " " }}{97 + Int(naming.is_second_pixel)}"
    options = if naming.is_first { "{option} {options}" } else { "{options} {option}" }
  }

  with_tool(() => {
    write_file("in", "ab")
    result = run_command("pack in packed {options}")
    if namings.size > 1 {
      expect result == refused(2, "--gap can only be given once") and read_file("packed") is none
    } else {
      expect run_command("info packed").stdout.contains("masked:  {namings.size} of them")
    }
  })
}

test "a file that's named --gap isn't a second one" with scenarios {
  with_tool(() => expect run_command("pack --gap 97 -- in.pgm --gap") == CommandResult {})
}
