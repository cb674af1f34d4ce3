// A range coder with 16-bit probabilities, which writes 32 bits at a time.
//
// Encoder and Decoder share the trait Coder, so that a model is written once for both directions
// and the two can't drift apart.

const slot_bits = 16
const slots = 1 << slot_bits
const least_range = u64(1) << 32
pub const max_symbols = 256

// Each call takes the value to encode and returns the value that was coded. An Encoder returns what
// it was given, and a Decoder ignores that and returns what it read.
pub trait Coder {
  symbol(edit self, table: Table, symbol: u8) -> u8
    proved require symbol < table.size
    claim result < table.size

  // Codes the lowest `count` bits of a number, each as likely to be 0 as 1.
  bits(edit self, count: BitCount, bits: u32) -> u32
    claim result < 1 << count
}

pub type BitCount = Int where 0 <= it <= 30

// The probabilities of an alphabet. Symbol s owns the slots from starts[s] up to starts[s + 1].
pub type Table {
  starts: [u32; max_symbols + 1],
  shortcuts: [u8; 256],  // The owner of every 256th slot, where a decoder starts its search.
  pub readonly size: u16,
}
  claim 1 <= @size <= max_symbols and @starts[0] == 0 and @starts[@size] == slots

  // Every symbol has a slot, so any of them can be coded.
  claim every j in 0..=@size {
    every i in 0..j { @starts[i] < @starts[j] }
  }
  claim every i in 0..256 { @shortcuts[i] < @size and @starts[@shortcuts[i]] <= i << 8 }

const max_weight = 1 << 48

spec fn are_weights(weights: [Int]) -> Bool {
  weights.size <= max_symbols and every weight in weights { 0 <= weight <= max_weight }
}

pub fn total_weight(weights: [Int]) -> Int {
  proved require are_weights(weights)
  claim never panics
  claim result == weights.sum()

  var total = 0
  for i, weight in weights {
    invariant total == weights[..i].sum() and 0 <= total <= i * max_weight

    total += weight
  }

  total
}

// Shares out the slots in proportion to the weights. Every symbol gets at least one.
pub fn Table.new(weights: [Int]) -> Table {
  require 1 <= weights.size <= max_symbols
  proved require are_weights(weights), weights.sum() > 0
  claim never panics
  claim result.size == weights.size

  var starts = [u32(slots); max_symbols + 1], shortcuts = [u8(0); 256]
  total = total_weight(weights)
  slots_per_weight = ((slots - weights.size) << 40) / total
  prove 0 <= total * slots_per_weight <= (slots - weights.size) << 40
  var weight_before = 0
  for symbol, weight in weights {
    invariant weight_before == weights[..symbol].sum() and 0 <= weight_before <= total
    invariant every i in symbol..=max_symbols { starts[i] == slots }
    invariant every i in 0..symbol {
      starts[i] < symbol + ((weight_before * slots_per_weight) >> 40)
    }

    invariant every j in 0..symbol {
      every i in 0..j { starts[i] < starts[j] }
    }

    invariant symbol == 0 or starts[0] == 0

    proof product_grows(weight_before, slots_per_weight, total, slots_per_weight)
    starts[symbol] = u32(symbol + ((weight_before * slots_per_weight) >> 40))
    weight_before += weight
  }

  var owner = 0
  for i in 0..256 {
    invariant 0 <= owner < weights.size and starts[owner] <= i << 8
    invariant every k in 0..i {
      shortcuts[k] < weights.size and starts[shortcuts[k]] <= k << 8
    }

    while starts[owner + 1] <= i << 8 { owner += 1 }
    shortcuts[i] = u8(owner)
  }

  Table { starts, shortcuts, size: u16(weights.size) }
}

// Returns how many of the slots a symbol owns.
pub inline fn Table.share(self, symbol: u8) -> u32 { @starts[Int(symbol) + 1] - @starts[symbol] }

inline fn Table.owner(self, slot: u16) -> u8 {
  claim never panics
  claim result < @size and @starts[result] <= slot < @starts[result + 1]

  var symbol = @shortcuts[slot >> 8]
  while @starts[Int(symbol) + 1] <= slot { symbol += 1 }
  symbol
}

pub type Encoder {
  words: List<u32> = [],
  low: u64 = 0,
  range: u64 = u64.max_value(),
  // Whether low has overflowed since the last word. It can only do so once.
  has_carry: Bool = false,
}

pub fn Encoder.new() -> Encoder { Encoder {} }

pub Encoder is Coder {
  inline fn symbol(edit self, table: Table, symbol: u8) -> u8 {
    @narrow(@range >> slot_bits, table.starts[symbol], table.share(symbol))
    symbol
  }

  inline fn bits(edit self, count: BitCount, bits: u32) -> u32 {
    kept = bits & ((u32(1) << count) - 1)
    @narrow(@range >> count, kept, 1)
    kept
  }
}

inline fn Encoder.narrow(edit self, unit: u64, start: u64, size: u64) {
  step = unit * start
  @low = @low +% step
  @has_carry |= @low < step
  @range = unit * size
  if @range < least_range {
    @write_word()
    @range <<= 32
  }
}

inline fn Encoder.write_word(edit self) {
  if @has_carry { add_carry(edit @words) }
  @words.push(u32(@low >> 32))
  @low = @low <<% 32
  @has_carry = false
}

fn add_carry(edit words: [u32]) {
  for i in reverse 0..words.size {
    words[i] = words[i] +% 1
    if words[i] != 0 { return }
  }
}

// Ends on a number in the range whose last 32 bits are zeros, which needn't be written.
pub fn Encoder.finish(take self) -> List<u8> {
  @low = @low +% (least_range - 1)
  @has_carry |= @low < least_range - 1
  @write_word()

  var bytes = List.filled(4 * @words.size, u8(0))
  for i, word in @words { bytes.store_be32(4 * i, word) }
  bytes
}

// Any bytes decode to something, so it's for the caller to tell whether they were damaged.
pub type Decoder {
  bytes: [u8],
  at: Int,
  offset: u64,  // How far the encoder's number is above the low end of the range.
  range: u64,
}
  claim @range >= least_range and 0 <= @at <= @bytes.size + 8

pub fn Decoder.new(bytes: [u8]) -> Decoder {
  offset = (word_at(bytes, 0) << 32) | word_at(bytes, 4)
  Decoder { bytes, at: 8, offset, range: u64.max_value() }
}

// The encoder leaves out its last word, which is zero.
inline fn word_at(bytes: [u8], at: Int) -> u64 { bytes.be32(at) else 0 }

// Only damaged bytes can put the offset beyond the last slot, which is what each `min` is for.
pub Decoder is Coder {
  inline fn symbol(edit self, table: Table, _symbol: u8) -> u8 {
    claim never panics

    unit = @range >> slot_bits
    symbol = table.owner(u16(min(@offset / unit, slots - 1)))
    @narrow(unit, table.starts[symbol], table.share(symbol))
    symbol
  }

  inline fn bits(edit self, count: BitCount, _bits: u32) -> u32 {
    claim never panics

    unit = @range >> count
    bits = u32(min(@offset / unit, (u64(1) << count) - 1))
    @narrow(unit, bits, 1)
    bits
  }
}

inline fn Decoder.narrow(edit self, unit: u64, start: u64, size: u64) {
  proved require unit >= 1, size >= 1, unit * start <= @offset, unit * size <= @range
  claim never panics

  @offset -= unit * start
  @range = unit * size
  if @range < least_range {
    @offset = (@offset <<% 32) | word_at(@bytes, @at)
    @range <<= 32
    @at = min(@at + 4, @bytes.size + 8)  // One word too far is enough for `is_at_end`.
  }
}

// Whether decoding has used just the bytes that there are.
pub fn Decoder.is_at_end(self) -> Bool { @at == @bytes.size + 4 }

// An encoder writes whole words, and at least one.
pub fn could_be_coded(bytes: [u8]) -> Bool { bytes.size >= 4 and bytes.size % 4 == 0 }
