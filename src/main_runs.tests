// Tests of the commands on runs, and of `--frame`.
import server/scenarios { CommandResult, read_file, run_command, write_file }
import ./counting { NumberType }
import ./image { Image }
import ./main { pgm_run, picture, printed, refused, round_trip, unpacked_with, with_tool }
import ./sample { Scene }

const raw_run = "HHabcdefghijkl"
const raw_frame = "--width 2 --height 2 --type u8 --skip 2"

test "a run of raw frames comes back, and info counts over all of them" with scenarios {
  with_tool(() => {
    packed = round_trip(raw_run, "{raw_frame} --frames 3")
    expect run_command("unpack packed -") == CommandResult { stdout: raw_run }
    bits = (F64(8 * packed.size) / 12.0).to_fixed(3)
    expect run_command("info packed").stdout == """
      image:   2 by 2 pixels of u8
      frames:  3
      masked:  0 of them
      size:    {packed.size} bytes from 14, or {bits} bits a pixel

      """
  })
}

test "--frames has to be in range, beside the raw options, and match the file" with scenarios {
  with_tool(() => {
    write_file("in", raw_run)
    expect run_command("pack in - {raw_frame} --frames 2")
      == refused(1, "in: it has 14 bytes, but the options describe 10")
    expect run_command("pack in - {raw_frame} --frames 65535").exit_code == 1
    expect run_command(
      "pack in - --width 2 --height 2 --type u8 --skip {1 << 56} --frames 2"
    ).exit_code == 1
    for count in [-1, 0, 65_536] {
      expect run_command("pack in - {raw_frame} --frames {count}").exit_code == 2
    }

    for others in ["", "--skip 2", "--width 3 --height 2"] {
      expect run_command("pack in.pgm - --frames 1 {others}")
        == refused(2, "--frames needs all of --width, --height and --type")
    }
  })
}

test "a PGM's run comes back with what follows it, and --gap is for every frame" with scenarios {
  with_tool(() => {
    _ = round_trip(pgm_run, "--gap 120")
    expect run_command("unpack packed -") == CommandResult { stdout: pgm_run }
    expect run_command("info packed").stdout.contains("\nframes:  2\nmasked:  3 of them\n")
    expect run_command("pack in - --gap 256").exit_code == 2
  })
}

test "info counts the pixels that --gap named in one frame, if that frame is there" with scenarios {
  with_tool(() => {
    _ = round_trip("P5\n2 2\n255\nabxdP5\n2 2\n255\nefxx", "--gap=120")
    expect printed("info packed --frame 1")
      == "image:   2 by 2 pixels of u8\nmasked:  2 of them\nmethod:  neighbors\n"
    expect run_command("info packed --frame 2")
      == refused(2, "--frame has to be from 0 to 1 for packed")
  })
}

test "a .npy run comes back in any type, and one with no frames is refused" with scenarios {
  number = each(counting.all_types())
  with_tool(() => {
    _ = round_trip(number.array("(2, 1, 3)", "False", [1, 2, 3, 4, 5, 6]))
    expect run_command("info packed").stdout
      .starts_with("image:   3 by 1 pixels of {number.name()}\nframes:  2\n")
    write_file("in", number.array("(0, 1, 3)", "False", []))
    expect run_command("pack in -")
      == refused(1, "in: its number of frames has to be from 1 to 65,535")
  })
}

test "a raw frame is its pixels alone, and a PGM's has its own header" with scenarios {
  with_tool(() => {
    _ = round_trip(raw_run, "{raw_frame} --frames 3")
    expect run_command("unpack packed - --frame 2") == CommandResult { stdout: "ijkl" }
    expect unpacked_with("--frame 0") == "abcd"
    _ = round_trip("HHabcd", "{raw_frame} --frames 1")
    expect unpacked_with("--frame 0") == "abcd"
    _ = round_trip(pgm_run, "--gap 120")
    expect unpacked_with("--frame 0") == "P5\n2 2\n255\nabxd"
    expect unpacked_with("--frame 1") == "P5\n# second\n2 2\n255\nefxx"
  })
}

test "a .npy frame has two dimensions, and the run's type and order" with scenarios {
  number = each(counting.all_types())
  (shape, order) = each(("(2, 1, 3)", "False"), ("(1, 3, 2)", "True"))
  with_tool(() => {
    _ = round_trip(number.array(shape, order, [1, 2, 3, 4, 5, 6]) + [9])

    // It's padded as NumPy would pad it.
    var expected = number.array("(1, 3)", order, [])
    _ = expected.pop()
    expected.grow_to(127, ' ')
    expected[8] = 118
    expect unpacked_with("--frame 1") == concat([expected, "\n", number.raw([4, 5, 6])])
  })
}

test "a single image is its own frame 0" with scenarios {
  with_tool(() => {
    _ = round_trip(picture)
    expect unpacked_with("--frame 0") == picture
    expect run_command("info packed --frame 0").stdout
      == "image:   3 by 2 pixels of u8\nmasked:  0 of them\nmethod:  neighbors\n"
  })
}

test "a frame that isn't there is a wrong command, and nothing is written" with scenarios {
  command = each("unpack packed out", "unpack packed -", "info packed")
  with_tool(() => {
    _ = round_trip(pgm_run)
    for frame in [2, -1, 65_535] {
      expect run_command("{command} --frame {frame}")
        == refused(2, "--frame has to be from 0 to 1 for packed")
    }

    _ = round_trip(picture)
    expect run_command("{command} --frame 1") == refused(2, "--frame has to be 0 for packed")
    expect read_file("out") is none
  })
}

test "a damaged run is called damaged, even if the frame wouldn't be there" with scenarios {
  command = each("unpack cut -", "info cut")
  with_tool(() => {
    write_file("cut", "RPK\u{2}cut short")
    expect run_command("{command} --frame 5") == refused(1, "cut: it's damaged")
  })
}

test "info gives each frame's own mask and method" with scenarios {
  rings = Scene { width: 100, height: 100, background: 500.0 }.expose().image
  ramp = Image.filled_by(100, 100, (x, y) => if x == y { -1 } else { i32(9 * x + y) })
  counts = (rings.pixels + ramp.pixels).map(pixel => i128(pixel))
  with_tool(() => {
    _ = round_trip(NumberType { size: 4, is_signed: true }.array("(2, 100, 100)", "False", counts))
    first = run_command("info packed --frame 0").stdout
    expect first.lines().map(line => copy line.cut(':').0)
      == ["image", "masked", "method", "center", "stretch"]
    expect first.contains("center:  x 46.00, y 53.00\n")
    expect run_command("info packed --frame 1").stdout
      == "image:   100 by 100 pixels of i32\nmasked:  100 of them\nmethod:  neighbors\n"
  })
}
