// What coding a value does to a coder's interval, and to the model. An Encoder and a Decoder are
// both proved to do just that.
part of adaptive

fn Choice.after(self, symbol: u8) -> Choice {
  require symbol < @weights.size
  claim never panics
  claim result.weights.size == @weights.size

  var next = self
  next.learn(symbol)
  next
}

pub spec fn Flag.interval_after(self, before: Interval, flag: Bool) -> Interval {
  claim before.narrows_to(result)

  before.after_symbol(@choice.table, Int(flag))
}

pub spec fn Flag.after(self, flag: Bool) -> Flag { Flag { choice: @choice.after(u8(flag)) } }

pub spec fn Number.interval_after(self, before: Interval, number: u32) -> Interval {
  claim before.narrows_to(result)

  symbol = symbol_of(number)
  between = before.after_symbol(@choice.table, symbol)
  if symbol < 16 { return between }
  between.after_bits(spare_bits(symbol), number % (1 << spare_bits(symbol)))
}

pub spec fn Number.after(self, number: u32) -> Number {
  Number { choice: @choice.after(symbol_of(number)) }
}

pub spec fn distance(guess: i32, number: i32) -> u32 { fold_sign(number -% guess) }
