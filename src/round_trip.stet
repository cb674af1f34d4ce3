// Proofs that decoding undoes encoding. The program doesn't call these functions: each runs the
// real encoder and then the real decoder, and claims what comes out.
import ./adaptive { Flag, Number }
import ./image { Layout }
import ./noise { Forecast }
import ./range_coder { BitCount, Coder, Decoder, Encoder, Interval, Table, whole_interval }
import ./rings
import ./runs { Run }

pub type Step = symbol(Table, u8) | bits(BitCount, u32)

spec fn Step.is_valid(self) -> Bool {
  match self {
    :symbol(table, symbol) => symbol < table.size
    :bits(count, bits) => bits < 1 << count
  }
}

spec fn interval_after(steps: [Step]) -> Interval {
  claim result.is_valid()

  last = steps.last() else return whole_interval()
  before = interval_after(steps[..steps.size - 1])
  match last {
    :symbol(table, symbol) => before.after_symbol(table, symbol)
    :bits(count, bits) => before.after_bits(count, bits)
  }
}

// Any symbols and bits come back, and the decoder then stops where the bytes do.
pub fn steps_come_back(steps: [Step]) -> Bool {
  proved require every step in steps { step.is_valid() }
  claim result

  var encoder = Encoder()
  for i, step in steps {
    invariant encoder.interval() == interval_after(steps[..i])

    match step {
      :symbol(table, symbol) => _ = encoder.symbol(table, symbol)
      :bits(count, bits) => _ = encoder.bits(count, bits)
    }
  }

  bytes = encoder.finish()
  var decoder = Decoder(bytes)
  for i, step in steps {
    invariant decoder.input() == bytes and decoder.interval() == interval_after(steps[..i])

    proof earlier_intervals_hold(steps, i + 1, bytes)
    match step {
      :symbol(table, symbol) => if decoder.symbol(table, 0) != symbol { return false }
      :bits(count, bits) => if decoder.bits(count, 0) != bits { return false }
    }
  }

  decoder.is_at_end()
}

proof fn earlier_intervals_hold(steps: [Step], count: Int, bytes: [u8]) {
  require 0 <= count <= steps.size, interval_after(steps).holds(bytes)
  require every step in steps { step.is_valid() }
  decreases steps.size

  claim interval_after(steps[..count]).holds(bytes)

  if count < steps.size {
    before = interval_after(steps[..steps.size - 1])
    match steps[steps.size - 1] {
      :symbol(table, symbol) => range_coder.symbol_narrows(before, table, symbol, bytes)
      :bits(size, bits) => range_coder.bits_narrow(before, size, bits, bytes)
    }

    earlier_intervals_hold(steps[..steps.size - 1], count, bytes)
  }
}

// The rest are about one value, anywhere in a stream. Each supposes that the coders have got to the
// same place with equal models, and that the decoder has the bytes that the encoder goes on to
// write. It claims that the value comes back, and that the coders and the models then agree again.
// `blank` is whatever the decoder is passed in place of the value.
spec fn are_in_step(encoder: Encoder, decoder: Decoder) -> Bool {
  encoder.interval() == decoder.interval()
}

pub fn flag_comes_back(
  edit encoder: Encoder,
  edit decoder: Decoder,
  model: Flag,
  flag: Bool,
  blank: Bool,
) -> Bool {
  proved require are_in_step(encoder, decoder)
  claim if encoder.interval().holds(decoder.input()) { result and are_in_step(encoder, decoder) }

  var writing = model, reading = model
  written = writing.code(edit encoder, flag)
  reading.code(edit decoder, blank) == flag and written == flag and reading == writing
}

pub fn number_comes_back(
  edit encoder: Encoder,
  edit decoder: Decoder,
  model: Number,
  number: u32,
  blank: u32,
) -> Bool {
  proved require are_in_step(encoder, decoder)
  claim if encoder.interval().holds(decoder.input()) { result and are_in_step(encoder, decoder) }

  var writing = model, reading = model
  written = writing.code(edit encoder, number)
  reading.code(edit decoder, blank) == number and written == number and reading == writing
}

// Every predictor codes its pixels in this way.
pub fn guessed_pixel_comes_back(
  edit encoder: Encoder,
  edit decoder: Decoder,
  model: Number,
  guess: i32,
  pixel: i32,
  blank: i32,
) -> Bool {
  proved require are_in_step(encoder, decoder)
  claim if encoder.interval().holds(decoder.input()) { result and are_in_step(encoder, decoder) }

  var writing = model, reading = model
  written = writing.code_near(edit encoder, guess, pixel)
  reading.code_near(edit decoder, guess, blank) == pixel and written == pixel and reading == writing
}

// Whatever its band expects, and whether or not it's a spot or beside one.
pub fn ring_pixel_comes_back(
  edit encoder: Encoder,
  edit decoder: Decoder,
  model: rings.Model,
  x: Size,
  forecast: Forecast,
  table: Table,
  pixel: i32,
  blank: i32,
) -> Bool {
  proved require are_in_step(encoder, decoder)
  proved require x < model.width(), table.size == forecast.spot_symbol + 1
  claim if encoder.interval().holds(decoder.input()) { result and are_in_step(encoder, decoder) }

  var writing = model, reading = model
  written = writing.code_pixel(edit encoder, x, forecast, table, pixel)
  read = reading.code_pixel(edit decoder, x, forecast, table, blank)
  read == pixel and written == pixel and reading == writing
}

// The pixels that are coded lose nothing of the file's bytes. Only 64-bit ones can be refused.
pub fn pixel_bytes_come_back(layout: Layout, file: [u8]) -> Bool {
  require layout.end() <= file.size
  claim if succeeds { result } else { layout.pixel_type.size == 8 }

  fitted = layout.fitted_to(file)
  bytes = file[layout.start..layout.end()]
  var written = List.filled(bytes.size, u8(0))
  fitted.coded_type().write(fitted.read(file).pixels, edit written)
  written == bytes
}

// The same for each frame of a run, though its layout is chosen for all of them together.
pub fn frame_bytes_come_back(run: Run, file: [u8], frame: Size) -> Bool {
  require frame < run.count()
  claim if succeeds { result } else { run.layout.pixel_type.size == 8 }

  layout = run.fitted_to(file).layout
  bytes = run.pixels(file, frame)
  var written = List.filled(bytes.size, u8(0))
  layout.coded_type().write(layout.read(bytes).pixels, edit written)
  written == bytes
}
