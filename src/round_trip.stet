// Proofs that decoding undoes encoding. The program doesn't call these functions: each runs the
// real encoder and then the real decoder, and claims what comes out.
import ./range_coder { BitCount, Coder, Decoder, Encoder, Interval, Table, whole_interval }

pub type Step = symbol(Table, u8) | bits(BitCount, u32)

spec fn Step.is_valid(self) -> Bool {
  match self {
    :symbol(table, symbol) => symbol < table.size
    :bits(count, bits) => bits < 1 << count
  }
}

spec fn interval_after(steps: [Step]) -> Interval {
  claim result.is_valid()

  last = steps.last() else return whole_interval()
  before = interval_after(steps[..steps.size - 1])
  match last {
    :symbol(table, symbol) => before.after_symbol(table, symbol)
    :bits(count, bits) => before.after_bits(count, bits)
  }
}

// Any symbols and bits come back, and the decoder then stops where the bytes do.
pub fn steps_come_back(steps: [Step]) -> Bool {
  proved require every step in steps { step.is_valid() }
  claim result

  var encoder = Encoder()
  for i, step in steps {
    invariant encoder.interval() == interval_after(steps[..i])

    match step {
      :symbol(table, symbol) => _ = encoder.symbol(table, symbol)
      :bits(count, bits) => _ = encoder.bits(count, bits)
    }
  }

  bytes = encoder.finish()
  var decoder = Decoder(bytes)
  for i, step in steps {
    invariant decoder.input() == bytes and decoder.interval() == interval_after(steps[..i])

    proof earlier_intervals_hold(steps, i + 1, bytes)
    match step {
      :symbol(table, symbol) => if decoder.symbol(table, 0) != symbol { return false }
      :bits(count, bits) => if decoder.bits(count, 0) != bits { return false }
    }
  }

  decoder.is_at_end()
}

proof fn earlier_intervals_hold(steps: [Step], count: Int, bytes: [u8]) {
  require 0 <= count <= steps.size, interval_after(steps).holds(bytes)
  require every step in steps { step.is_valid() }
  decreases steps.size

  claim interval_after(steps[..count]).holds(bytes)

  if count < steps.size {
    before = interval_after(steps[..steps.size - 1])
    match steps[steps.size - 1] {
      :symbol(table, symbol) => range_coder.symbol_narrows(before, table, symbol, bytes)
      :bits(size, bits) => range_coder.bits_narrow(before, size, bits, bytes)
    }

    earlier_intervals_hold(steps[..steps.size - 1], count, bytes)
  }
}
