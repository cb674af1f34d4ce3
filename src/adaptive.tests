import random
import ./range_coder { Decoder, Encoder }

fn encoded(numbers: [i32]) -> List<u8> {
  var encoder = Encoder(), model = Number()
  for number in numbers { _ = model.code_signed(edit encoder, number) }
  encoder.finish()
}

fn expect_round_trip(numbers: [i32]) {
  bytes = encoded(numbers)
  var decoder = Decoder(bytes), model = Number()
  expect numbers.map(_ => model.code_signed(edit decoder, 0)) == numbers
  expect decoder.is_at_end()
}

test "numbers come back" (numbers: List<i32>) { expect_round_trip(numbers) }

test "numbers come back on each side of every power of two" {
  for width in 0..32 {
    power = i32.wrap(1 << width)
    expect_round_trip([power -% 1, power, power +% 1, i32(0) -% power, i32(-1) -% power])
  }
}

test "flags come back" (flags: List<Bool>) {
  var encoder = Encoder(), writing = Flag(), reading = Flag()
  for flag in flags { _ = writing.code(edit encoder, flag) }
  bytes = encoder.finish()
  var decoder = Decoder(bytes)
  expect flags.map(_ => reading.code(edit decoder, false)) == flags
}

test "a model learns what it's given, and follows a change" {
  var rng = random.new(1)
  two_bits_each = List.filled_by(40_000, _ => i32(rng.below(4)))
  expect encoded(two_bits_each).size < 10_050

  // Without fading, the second half would cost 2 bits for each number.
  changing = List.filled_by(400_000, i => i32(i / 200_000))
  expect encoded(changing).size < 200_000 / 2 / 8
}
