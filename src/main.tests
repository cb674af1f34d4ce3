// These tests run the real main on a simulated machine. This file has the shared helpers, and the
// tests of single images and the command line. Each other subject has a file named main_*.tests.
import server/scenarios { CommandResult, read_file, read_file_bytes, run_command, write_file }
import ./counting { NumberType }

pub const picture = "P5\n# a comment\n3 2\n255\nabcdef\n"

// Two frames, and then an image of another size.
pub const pgm_run = "P5\n2 2\n255\nabxdP5\n# second\n2 2\n255\nefxxP5\n3 1\n255\nijk"

pub fn with_tool(scene: fn()) {
  scenarios.run(main, autostart: false, files: [("in.pgm", picture)], scene)
}

pub fn refused(exit_code: u8, message: Str) -> CommandResult {
  CommandResult { exit_code, stderr: "ringpack: {message}\n" }
}

// Expects the command to succeed without a message, and returns its standard output.
pub fn printed(command: Str) -> Text {
  result = run_command(command)
  expect result.exit_code == 0 and result.stderr == ""
  result.stdout
}

// Packs the file "in" as "packed", and expects it to come back.
pub fn round_trip(file: [u8], options: Str = "") -> List<u8> {
  write_file("in", file)
  expect run_command("pack in packed {options}") == CommandResult {}
  expect run_command("unpack packed again") == CommandResult {}
  expect read_file_bytes("again") == copy file
  read_file_bytes("packed") else panic("it was unpacked")
}

// Returns the file that `unpack` makes of "packed".
pub fn unpacked_with(options: Str) -> List<u8> {
  expect run_command("unpack packed unpacked {options}") == CommandResult {}
  read_file_bytes("unpacked") else panic("it was unpacked")
}

// Returns a file of these counts, and the options that describe it.
pub fn file_and_options(
  number: NumberType,
  width: Int,
  counts: [i128],
  is_raw: Bool,
) -> (List<u8>, Text) {
  if not is_raw { return (number.npy(width, counts), "") }
  (number.raw(counts), "--width {width} --height {counts.size / width} --type {number.name()}")
}

test "a file comes back, with its header" with scenarios {
  with_tool(() => {
    expect run_command("pack in.pgm packed") == CommandResult {}
    expect run_command("unpack packed out.pgm") == CommandResult {}
    expect read_file("out.pgm") == picture
  })
}

test "raw pixels, from standard input and back to standard output" with scenarios {
  with_tool(() => {
    options = "--width 2 --height 1 --type i16be --skip 3"
    expect run_command("pack - packed {options}", input: "hdrabcd") == CommandResult {}
    expect run_command("unpack packed -") == CommandResult { stdout: "hdrabcd" }
  })
}

test "info describes a packed file, and refuses any other" with scenarios {
  with_tool(() => {
    _ = run_command("pack in.pgm packed")
    expect run_command("info packed").stdout == """
      image:   3 by 2 pixels of u8
      masked:  0 of them
      method:  neighbors
      size:    55 bytes from 30, or 73.333 bits a pixel

      """
    expect run_command("info in.pgm") == refused(1, "in.pgm: it isn't a packed image")
  })
}

test "a sample's rings are found" with scenarios {
  with_tool(() => {
    expect run_command("sample s.npy --side 100 --background 500").stderr.contains("noise allows")
    _ = run_command("pack s.npy packed")
    expect run_command("info packed").stdout.contains("center:  x 46.00, y 53.00\n")
    expect run_command("sample s.npy --background 0").exit_code == 2
  })
}

test "bad input is refused, and nothing is written" with scenarios {
  with_tool(() => {
    write_file("short", "P5 3 2 255 abc")
    write_file("broken", "RPK\u{1}broken")
    expect run_command("pack short out") == refused(1, "short: it ends before its last pixel")
    expect run_command("unpack in.pgm out") == refused(1, "in.pgm: it isn't a packed image")
    expect run_command("unpack broken out") == refused(1, "broken: it's damaged")
    expect run_command("pack short out --width 2 --height 2 --type u16")
      == refused(1, "short: it has 14 bytes, but the options describe 8")
    expect read_file("out") is none
  })
}

test "mistakes on the command line" with scenarios {
  with_tool(() => {
    expect run_command("pack in.pgm out --width 3")
      == refused(2, "a raw image needs all of --width, --height and --type")
    expect run_command("pack in.pgm out --width 0 --height 1 --type u8").exit_code == 2
    expect run_command("pack x out") == refused(2, "\"x\": no such file or folder")
    expect run_command("pack in.pgm x/out") == refused(3, "\"x/out\": no such file or folder")
  })
}

test "an option that's repeated takes its last value, unless it's --gap" with scenarios {
  with_tool(() => {
    _ = round_trip("ab", "--width 9 --width 2 --height 1 --type i32 --type u8")
    expect printed("unpack packed - --type u16 --type u8 --frame 1 --frame 0") == "ab"
  })
}
