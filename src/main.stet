// The command line. Only this module touches files.
import cli
import io
import sockets
import system
import tasks
import ./archive { Refusal }
import ./conversion { DoesNotFit }
import ./formats
import ./image { Layout, PixelType, Range, Side, TooWide }
import ./packer
import ./report
import ./run_packer
import ./runs { Contents, FrameCount, Run }
import ./sample { Scene }
import ./unpacker { ImageFollows, NoSuchFrame }

// A file only changes by being replaced whole.
claim never uses files except [files.read, write]

// Packs scattering images without loss. A file named - is standard input or output.
type Command =
  | pack(input: cli.FileOrDash, output: cli.FileOrDash, Pack)  // pack a PGM, .npy or raw file
  // restore the file, byte for byte
  | unpack(input: cli.FileOrDash, output: cli.FileOrDash, Unpack)
  | info(input: cli.FileOrDash, Info)       // say what was found in a packed file
  | sample(output: cli.FileOrDash, Sample)  // simulate a powder pattern, as a .npy file

data Pack {
  width: Side?,  // of a raw image, in pixels
  height: Side?,  // of a raw image, in pixels
  pixel_type: PixelType?,  // of a raw image: little-endian, unless it ends in be
  skip: Size?,  // the size of a raw file's header, in bytes
  frames: FrameCount?,  // how many raw frames follow each other, in a run
  gap: i128?,  // mask every pixel that holds this number, besides the gaps that are found
}

data Unpack {
  frame: Int?,             // take just this frame of a run, counting from 0
  pixel_type: PixelType?,  // write just the pixels, in this type, which has to hold every count
}

data Info {
  frame: Int?,  // take just this frame of a run, counting from 0
}

data Sample {
  side: Side = 1024,              // in pixels
  background: Background = 20.0,  // the average count between the rings
  seed: Int = 1,
}

type Background = F64 where 0.001 <= it <= 10_000.0, "has to be from 0.001 to 10000"

Command is cli.Cli
Sample is cli.Cli
Unpack is cli.Cli { frame as "--frame K", pixel_type as "--type" }
Info is cli.Cli { frame as "--frame K" }

Pack is cli.Cli {
  pixel_type as "--type", frames as "--frames N", gap as "--gap N"
}

table Outcome  | exit_code: u8 {
  bad_input    | 1
  bad_usage    | 2
  unreadable   | 2
  unwritable   | 3
  failed_check | 4
}

type Failure { outcome: Outcome, message: Text }

fn failure(outcome: Outcome, take message: Text) -> Failure { Failure { outcome, message } }

fn read(input: cli.FileOrDash) -> List<u8> {
  io.reader_or_stdin(input.path()).read_all() catch e { fail failure(:unreadable, "{e}") }
}

// A file is replaced all at once, or not at all.
fn write<E>(output: cli.FileOrDash, fill: fn(fn([u8]) fails io.Error) fails E | io.Error) {
  claim never uses files except [files.read, io.save_or_print]

  {
    // A stream leaves nothing to clean up, and catching a signal would only delay it.
    if output.path() is some(path) and not is_stream(path) { return save_until_signal(path, fill) }
    io.save_or_print(output.path(), fill)
  } catch io.Error(e) {
    fail failure(:unwritable, "{e}")
  }
}

fn is_stream(path: Path) -> Bool { io.stat(path) is some(found) and found.kind is not :file }

const bytes_between_looks = 1 << 20

// A save that's canceled removes its temporary file, and one that's killed can't. So it gets as
// long as it needs for that.
fn save_until_signal<E>(path: Path, fill: fn(fn([u8]) fails io.Error) fails E | io.Error) {
  (_, received) = sockets.until_signal([:int, :term, :hup], forever, () => {
    io.save_or_print(path, add => fill(bytes => {
      // Writing to a file never waits, so it wouldn't notice the signal by itself.
      for chunk in bytes.chunks(bytes_between_looks) {
        if not tasks.yield_now() { fail io.error(path, :canceled) }
        add(chunk)
      }
    }))
  })

  if received is some(signal) { Signals.exit_with_signal(signal) }
}

fn print(text: Str) {
  io.write_stdout(text) catch e { fail failure(:unwritable, "{e}") }
}

fn refuse_to_overwrite(input: cli.FileOrDash, output: cli.FileOrDash) {
  (some(from), some(to)) = (input.path(), output.path()) else return
  is_same = io.is_same_file(from, to) catch e { fail failure(:unreadable, "{e}") }
  if is_same {
    fail failure(:bad_usage, "the output would replace the input")
  }
}

// Returns none if the file is to describe itself.
fn Pack.raw_layout(self) -> Layout? {
  match (@width, @height, @pixel_type, @skip, @frames) {
    (none, none, none, none, none) => none
    (some(width), some(height), some(pixel_type), _, _) => Layout {
      start: @skip else 0,
      width,
      height,
      pixel_type,
    }
    (_, _, _, _, some(_)) =>
      fail failure(:bad_usage, "--frames needs all of --width, --height and --type")
    else => fail failure(:bad_usage, "a raw image needs all of --width, --height and --type")
  }
}

// std/cli keeps a repeated option's last value. A List would have them all, but then --help would
// say that it can be repeated.
fn refuse_second_gap() {
  var gaps = 0
  for argument in Env.args() {
    if argument == "--" { break }
    if argument == "--gap" or argument.starts_with("--gap=") { gaps += 1 }
  }

  if gaps > 1 { fail failure(:bad_usage, "--gap can only be given once") }
}

fn contents_of(file: [u8], name: Str, raw: Layout?, frames: FrameCount?) -> Contents {
  first = raw else return formats.find_contents(file) catch reason {
    fail failure(:bad_input, "{name}: {reason.message}")
  }

  // A raw file of another size is most likely being described wrongly.
  size = first.start + (frames else 1) * first.height * first.row_size()
  if size != file.size {
    fail failure(:bad_input, "{name}: it has {file.size} bytes, but the options describe {size}")
  }

  if frames is some(count) { :run(Run.in_a_row(:raw, first, count)) } else { :image(first) }
}

fn check_gap(gap: i128, pixel_type: PixelType) {
  (smallest, largest) = (pixel_type.smallest(), pixel_type.largest())
  if not (smallest <= gap <= largest) {
    range = "from {smallest} to {largest}"
    fail failure(:bad_usage, "--gap has to be {range} for pixels of {pixel_type.name}")
  }
}

fn unfit_counts(input: cli.FileOrDash, counts: Range, limit: Str) -> Failure {
  range = "its pixels run from {counts.smallest} to {counts.largest}"
  failure(:bad_input, "{input.text()}: {range}, which doesn't fit in {limit}")
}

fn checked_packing(file: [u8], contents: Contents, gap: i128?) -> List<u8> {
  claim if succeeds { packer.restores(result, file) }

  match contents {
    :image(layout) => packer.pack(file, layout, gap)
    :run(run) => run_packer.pack(file, run, gap)
  }
}

fn pack(input: cli.FileOrDash, output: cli.FileOrDash, options: Pack) {
  claim before write(_, _) { checked_packing returned _ }
  claim before write(to, _) {
    any refuse_to_overwrite(from, checked) returned _ {
      identical(from, input) and identical(checked, to)
    }
  }

  given = options.raw_layout()
  refuse_second_gap()
  refuse_to_overwrite(input, output)
  file = read(input)
  contents = contents_of(file, input.text(), given, options.frames)
  if options.gap is some(gap) { check_gap(gap, contents.pixel_type()) }
  packed = checked_packing(file, contents, options.gap) catch e {
    fail match e {
      TooWide(wide) => unfit_counts(input, wide.counts, "32 bits")
      packer.FailedCheck(_) =>
        failure(:failed_check, "the packed image failed its check, so nothing was written")
    }
  }

  write(output, add => add(packed))
}

fn missing_frame(input: cli.FileOrDash, missing: NoSuchFrame) -> Failure {
  range = if missing.count == 1 { "0" } else { "from 0 to {missing.count - 1}" }
  failure(:bad_usage, "--frame has to be {range} for {input.text()}")
}

fn image_follows(input: cli.FileOrDash) -> Failure {
  reason = "another image follows its last pixel, and --type would leave it out"
  failure(:bad_input, "{input.text()}: {reason}")
}

// Reads a packed file for `use`, and puts into words whatever the unpacker refuses.
fn with_packed(
  input: cli.FileOrDash,
  use: fn([u8]) fails Refusal | NoSuchFrame | ImageFollows | DoesNotFit | Failure,
) {
  use(read(input)) catch e {
    fail match e {
      Refusal(reason) => failure(:bad_input, "{input.text()}: {reason.message}")
      NoSuchFrame(missing) => missing_frame(input, missing)
      ImageFollows(_) => image_follows(input)
      DoesNotFit(unfit) => unfit_counts(input, unfit.counts, "--type {unfit.wanted.name}")
      Failure(worded) => worded
    }
  }
}

fn unpack(input: cli.FileOrDash, output: cli.FileOrDash, options: Unpack) {
  claim never panics
  claim before write(_, _) { unpacker.unpack returned _ }
  claim before write(to, _) {
    any refuse_to_overwrite(from, checked) returned _ {
      identical(from, input) and identical(checked, to)
    }
  }

  refuse_to_overwrite(input, output)
  with_packed(input, packed => {
    original = unpacker.unpack(packed, frame: options.frame, wanted: options.pixel_type)
    write(output, add => original.each_piece(add))
  })
}

fn info(input: cli.FileOrDash, options: Info) {
  claim never panics

  with_packed(input, packed => print(report.describe(packed, options.frame)))
}

const pixels_per_spot = 20_000

fn simulate_sample(output: cli.FileOrDash, options: Sample) {
  Sample { side, background, seed } = options
  spots = side * side / pixels_per_spot
  exposure = Scene { width: side, height: side, background, seed, spots, gap: -1 }.expose()
  write(output, add => add(formats.to_npy(exposure.image)))
  Log.line("counting noise allows {(exposure.noise_bits / 8.0).to_int_clamped()} bytes")
}

fn run(command: Command) fails Failure {
  match command {
    :pack(input, output, options) => pack(input, output, options)
    :unpack(input, output, options) => unpack(input, output, options)
    :info(input, options) => info(input, options)
    :sample(output, options) => simulate_sample(output, options)
  }
}

fn main() -> u8 {
  command = cli.read<Command>("ringpack") catch e { return cli.report(e) }
  run(command) catch e {
    return io.report(e.outcome.exit_code, "ringpack: {system.unquoted_line(e.message)}")
  }

  0
}
