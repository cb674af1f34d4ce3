// Tests that a command which fails or is stopped harms no file.
import unix { SignalKind }
import server/scenarios {
  check_all_or_nothing, main_host, read_file, run_command, set_disk_fault, start_command, wait,
  write_file,
}
import ./main { picture, refused, with_tool }

test "the input is never replaced" with scenarios {
  with_tool(() => {
    expect run_command("{each("pack", "unpack")} in.pgm ./in.pgm")
      == refused(2, "the output would replace the input")
    expect read_file("in.pgm") == picture
  })
}

test "whatever fails, the output is the old file or the new one" with scenarios {
  with_tool(() => {
    write_file("packed", "old")
    check_all_or_nothing("pack in.pgm packed", reads: ["unpack packed -"])
  })
}

test "whatever fails, unpack leaves the old file or the new one, and its input" with scenarios {
  with_tool(() => {
    _ = run_command("pack in.pgm packed")
    write_file("out.pgm", "P5 1 1 255 a")
    check_all_or_nothing("unpack packed out.pgm", reads: ["pack out.pgm -", "unpack packed -"])
  })
}

test "whatever fails, unpack --type leaves the old file or the new one" with scenarios {
  with_tool(() => {
    _ = run_command("pack in.pgm packed")
    write_file("out", "oldpix")
    check_all_or_nothing("unpack packed out --type u8", reads: [
      "pack out - --width 3 --height 2 --type u8",
    ])
  })
}

fn file_names() -> List<Text> { main_host().edit_disk(disk => disk.files.keys()).sorted() }

test "a command that's interrupted as it saves leaves no other file behind" with scenarios {
  command = each("pack in.pgm out", "unpack packed out", "sample out --side 4")
  signal = each(SignalKind.int, :term, :hup)
  with_tool(() => {
    _ = run_command("pack in.pgm packed")
    write_file("out", "old")
    before = file_names()
    set_disk_fault(:slow(1s))
    running = start_command(command)
    wait(500ms)
    expect file_names().size == before.size + 1

    running.signal(signal)
    expect running.wait_for_exit(4s) == signal.exit_code()
    expect file_names() == before
  })
}
