import random

type Step = symbol(u8) | bits(BitCount, u32)

// Symbol 0 takes nearly all of the slots, and most of the others get just one.
fn lopsided_table() -> Table {
  Table(List.filled_by(max_symbols, i => if i == 0 { 1 << 30 } else { i * i }))
}

fn run<C: Coder>(edit coder: C, table: Table, step: Step) -> Step {
  match step {
    :symbol(symbol) => :symbol(coder.symbol(table, symbol))
    :bits(count, bits) => :bits(count, coder.bits(count, bits))
  }
}

fn Step.blanked(self) -> Step {
  if self is :bits(count, _) { :bits(count, 0) } else { :symbol(0) }
}

fn expect_round_trip(steps: [Step]) {
  table = lopsided_table()
  var encoder = Encoder()
  written = steps.map(step => run(edit encoder, table, step))
  bytes = encoder.finish()

  var decoder = Decoder(bytes)
  expect steps.map(step => run(edit decoder, table, step.blanked())) == written
  expect decoder.is_at_end()
}

test "decoding undoes encoding" (steps: List<Step>) { expect_round_trip(steps) }

// Decoding a number just above a word's edge gives steps whose low end stays just below that edge,
// as a row of full words, until a carry tips them all over.
test "a carry runs back through many words" {
  var bytes = List.filled(40, u8(0))
  bytes[0] = 0x80
  bytes[35] = 1
  var decoder = Decoder(bytes), encoder = Encoder()
  for _ in 0..45 { _ = encoder.bits(7, decoder.bits(7, 0)) }
  expect encoder.finish()[..32] == bytes[..32]
}

test "every symbol has a slot, and each slot is found" (weights: List<u32>) {
  padded = weights.first_items(max_symbols - 1).map(weight => Int(weight)) + [1]
  table = Table(padded)
  expect table.starts[0] == 0 and table.starts[padded.size] == slots
  for symbol in 0..padded.size {
    expect table.starts[symbol] < table.starts[symbol + 1]
    expect table.owner(u16(table.starts[symbol])) == symbol
    expect table.owner(u16(table.starts[symbol + 1] - 1)) == symbol
  }
}

test "the size is within a word of the information" {
  table = Table([4, 2, 1, 1])
  var rng = random.new(1), encoder = Encoder(), information = 0
  for _ in 0..10_000 {
    (symbol, bits) = [(0, 1), (0, 1), (0, 1), (0, 1), (1, 2), (1, 2), (2, 3), (3, 3)][rng.below(8)]
    _ = encoder.symbol(table, u8(symbol))
    information += bits
  }

  expect encoder.finish().size <= information / 8 + 4
}

test "any bytes decode without a panic" (bytes: List<u8>, steps: List<Step>) {
  table = lopsided_table()
  for start in [bytes, List.filled(12, u8(255))] {
    var decoder = Decoder(start)
    for step in steps { _ = run(edit decoder, table, step) }
  }
}
