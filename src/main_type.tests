// Tests of `unpack --type`.
import server/scenarios { CommandResult, read_file, read_file_bytes, run_command, write_file }
import ./counting { NumberType }
import ./main { pgm_run, printed, refused, round_trip, unpacked_with, with_tool }

const another_image = "packed: another image follows its last pixel, and --type would leave it out"

// Expects nothing to be written, either to standard output or over an old file.
fn check_unpack_is_refused(options: Str, message: Str) {
  write_file("kept", "old")
  for output in ["-", "kept"] {
    expect run_command("unpack packed {output} {options}") == refused(1, message)
  }

  expect read_file("kept") == "old"
}

// Expects "packed" to give these counts in the wanted type, or to be refused if it can't hold them.
fn check_unpacked_as(wanted: NumberType, counts: [i128], options: Str = "") {
  all_options = "--type {wanted.name()} {options}"
  if counts.all(count => wanted.holds(count)) {
    expect unpacked_with(all_options) == wanted.raw(counts)
    return
  }

  (some(low), some(high)) = (counts.min(), counts.max()) else panic("there are counts")
  range = "its pixels run from {low} to {high}"
  check_unpack_is_refused(
    all_options,
    "packed: {range}, which doesn't fit in --type {wanted.name()}",
  )
}

test "--type gives a run's pixels alone, or one frame's" with scenarios {
  with_tool(() => {
    _ = round_trip("P5\n2 2\n255\nabxdP5\n# second\n2 2\n255\nefxx\nend", "--gap 120")
    expect printed("unpack packed - --type u16") == "a\0b\0x\0d\0e\0f\0x\0x\0"
    expect printed("unpack packed - --type i32be --frame 1") == "\0\0\0e\0\0\0f\0\0\0x\0\0\0x"
    expect printed("unpack packed - --type u8") == "abxdefxx"
    expect run_command("unpack packed - --type u8 --frame 2")
      == refused(2, "--frame has to be from 0 to 1 for packed")
  })
}

test "--type leaves out skipped bytes, and a single image is still its frame 0" with scenarios {
  with_tool(() => {
    counts = NumberType { size: 8, is_signed: true }.raw([0x4241, 0x43, 0, 0x7a79])
    _ = round_trip(concat(["HHH", counts]), "--width 2 --height 2 --type i64 --skip 3")
    expect printed("unpack packed - --type u16be") == "BA\0C\0\0zy"
    expect printed("unpack packed - --frame 0 --type i32") == "AB\0\0C\0\0\0\0\0\0\0yz\0\0"
    expect unpacked_with("--type i64") == counts
  })
}

test "a PGM of 16 bits is refused as u8, unless a later --type holds its counts" with scenarios {
  with_tool(() => {
    expect run_command("pack - packed", input: "P5\n2 1\n999\n\0a\u{1}b") == CommandResult {}
    check_unpack_is_refused(
      "--type u8",
      "packed: its pixels run from 97 to 354, which doesn't fit in --type u8",
    )
    expect run_command("unpack packed ./packed") == refused(2, "the output would replace the input")
    expect printed("unpack packed - --type u8 --type i16") == "a\0b\u{1}"
  })
}

test "--type takes only the fourteen names, and info doesn't take it" with scenarios {
  with_tool(() => {
    _ = round_trip(pgm_run)
    for command in [
      "unpack packed - --type f32",
      "unpack packed out --type u8be",
      "info packed --type u8",
    ] {
      result = run_command(command)
      expect result.exit_code == 2 and result.stdout == "" and result.stderr.contains("--type")
    }

    expect read_file("out") is none
  })
}

test "a .npy of any type gives its counts in any type that holds them, in order" with scenarios {
  given = each(counting.all_types())
  narrow = NumberType { ..given, size: min(given.size, 4) }
  with_tool(() => {
    for i, edge in [127, narrow.smallest(), narrow.largest()] {
      counts: List<i128> = [1, 2, 3, 4, edge, 6]
      _ = round_trip(given.array("(2, 3)", if i == 0 { "True" } else { "False" }, counts) + [9])
      for wanted in counting.all_types() { check_unpacked_as(wanted, counts) }
    }
  })
}

test "a frame is judged by its own counts, and a run by all, masked or not" with scenarios {
  given = NumberType { size: 8, is_signed: true, is_big_endian: each(true, false) }
  (shape, order) = each(("(3, 1, 2)", "False"), ("(1, 2, 3)", "True"))
  last = each(-1, 1 << 31)
  counts: List<i128> = [1, 2, 300, 4, 5, last]
  with_tool(() => {
    _ = round_trip(given.array(shape, order, counts) + [9], "--gap {last}")
    for wanted in counting.all_types() {
      check_unpacked_as(wanted, counts)
      for k in 0..3 {
        check_unpacked_as(wanted, counts[2 * k..][..2], "--frame {k}")
      }
    }
  })
}

test "--type is refused if a second image follows a newline, but a frame isn't" with scenarios {
  with_tool(() => {
    _ = round_trip("P5\n2 2\n255\nabcd\nP5\n2 2\n255\nefgh\n")
    check_unpack_is_refused("--type u8", another_image)
    expect printed("unpack packed - --type u8 --frame 0") == "abcd"
  })
}

test "--type is refused if a run ends at a dark frame, but a frame isn't" with scenarios {
  with_tool(() => {
    _ = round_trip("P5\n2 1\n999\n\u{1}b\u{1}dP5\n2 1\n999\n\u{2}e\u{2}fP5\n2 1\n255\ngh")
    check_unpack_is_refused("--type {each("u16", "u8")}", another_image)
    expect printed("unpack packed - --type u16 --frame 1") == "e\u{2}f\u{2}"
  })
}

test "--type is refused if a .npy has a second array" with scenarios {
  with_tool(() => {
    _ = round_trip(NumberType { size: 2 }.npy(2, [1, 2]) + NumberType { size: 2 }.npy(2, [3, 4]))
    check_unpack_is_refused("--type u16", another_image)
  })
}

// A dark PGM has 8 bits to a pixel, and a stack is a .npy with three dimensions.
type Saver = pgm | commented_pgm | dark_pgm | npy | stack
type Blank = space | tab | newline | vertical_tab | form_feed | carriage_return
data Saved { saver: Saver, is_wide: Bool, counts: [u8; 4], blanks_after: List<Blank> }

fn Saved.pixels(self) -> List<i128> {
  @counts[..if @is_wide { 4 } else { 2 }].map(count => i128(count))
}

fn Saved.bytes(self) -> List<u8> {
  (number, pixels) = (NumberType { size: 2, is_big_endian: true }, @pixels())
  image = match @saver {
    :pgm => concat(["P5\n{pixels.size} 1\n999\n", number.raw(pixels)])
    :commented_pgm => concat(["P5# a comment\n{pixels.size} 1\n999\n", number.raw(pixels)])
    :dark_pgm => concat(["P5 {pixels.size} 1 255 ", NumberType { size: 1 }.raw(pixels)])
    :npy => number.npy(pixels.size, pixels)
    :stack => number.array("(2, 1, {pixels.size / 2})", "False", pixels)
  }

  image + @blanks_after.map(blank => " \t\n\u{b}\u{c}\r"[Int(blank)])
}

test "whatever images a file holds, --type gives them all or says that it can't" (
  first: Saved,
  others: List<Saved>,
) with scenarios {
  images = [first] + others.first_items(3)
  with_tool(() => {
    _ = round_trip(images.flat_map(image => image.bytes()))
    result = run_command("unpack packed out --type u8")
    if images.size == 1 or result.exit_code == 0 {
      expect read_file_bytes("out")
        == NumberType { size: 1 }.raw(images.flat_map(image => image.pixels()))
    } else {
      expect result == refused(1, another_image) and read_file("out") is none
    }
  })
}
