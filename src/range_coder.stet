// A range coder with 16-bit probabilities, which writes 32 bits at a time.
//
// Encoder and Decoder share the trait Coder, so that a model is written once for both directions
// and the two can't drift apart.
part range_coder_proofs

const slot_bits = 16
const slots = 1 << slot_bits
const least_range = u64(1) << 32
pub const max_symbols = 256

// Each call takes the value to encode and returns the value that was coded. An Encoder returns what
// it was given, and a Decoder ignores that and returns what it read.
pub trait Coder {
  spec interval(self) -> Interval

  // The bytes that are being decoded, or none for an Encoder.
  spec source(self) -> [u8]?

  symbol(edit self, table: Table, symbol: u8) -> u8
    proved require symbol < table.size
    claim result < table.size

  // Codes the lowest `count` bits of a number, each as likely to be 0 as 1.
  bits(edit self, count: BitCount, bits: u32) -> u32
    claim result < 1 << count
}

pub type BitCount = Int where 0 <= it <= 30

// The probabilities of an alphabet. Symbol s owns the slots from starts[s] up to starts[s + 1].
pub type Table {
  starts: [u32; max_symbols + 1],
  shortcuts: [u8; 256],  // The owner of every 256th slot, where a decoder starts its search.
  pub readonly size: u16,
}
  claim 1 <= @size <= max_symbols and @starts[0] == 0 and @starts[@size] == slots

  // Every symbol has a slot, so any of them can be coded.
  claim every j in 0..=@size {
    every i in 0..j { @starts[i] < @starts[j] }
  }
  claim every i in 0..256 { @shortcuts[i] < @size and @starts[@shortcuts[i]] <= i << 8 }

const max_weight = 1 << 48

spec fn are_weights(weights: [Int]) -> Bool {
  weights.size <= max_symbols and every weight in weights { 0 <= weight <= max_weight }
}

pub fn total_weight(weights: [Int]) -> Int {
  proved require are_weights(weights)
  claim never panics
  claim result == weights.sum()

  var total = 0
  for weight in weights { total += weight }
  total
}

// Shares out the slots in proportion to the weights. Every symbol gets at least one.
pub fn Table.new(weights: [Int]) -> Table {
  require 1 <= weights.size <= max_symbols
  proved require are_weights(weights), weights.sum() > 0
  claim never panics
  claim result.size == weights.size

  var starts = [u32(slots); max_symbols + 1], shortcuts = [u8(0); 256]
  total = total_weight(weights)
  slots_per_weight = ((slots - weights.size) << 40) / total
  var weight_before = 0
  for symbol, weight in weights {
    invariant weight_before == weights[..symbol].sum() and 0 <= weight_before <= total
    invariant every i in 0..symbol {
      starts[i] < symbol + ((weight_before * slots_per_weight) >> 40)
    }

    invariant symbol == 0 or starts[0] == 0

    starts[symbol] = u32(symbol + ((weight_before * slots_per_weight) >> 40))
    weight_before += weight
  }

  var owner = 0
  for i in 0..256 {
    invariant 0 <= owner < weights.size and starts[owner] <= i << 8
    invariant every k in 0..i {
      shortcuts[k] < weights.size and starts[shortcuts[k]] <= k << 8
    }

    while starts[owner + 1] <= i << 8 { owner += 1 }
    shortcuts[i] = u8(owner)
  }

  Table { starts, shortcuts, size: u16(weights.size) }
}

// Returns how many of the slots a symbol owns.
pub inline fn Table.share(self, symbol: u8) -> u32 { @starts[Int(symbol) + 1] - @starts[symbol] }

inline fn Table.owner(self, slot: u16) -> u8 {
  claim never panics
  claim result < @size and @starts[result] <= slot < @starts[result + 1]

  var symbol = @shortcuts[slot >> 8]
  while @starts[Int(symbol) + 1] <= slot { symbol += 1 }
  symbol
}

pub type Encoder {
  words: List<u32> = [],
  low: u64 = 0,
  range: u64 = u64.max_value(),
  // Whether low has overflowed since the last word. It can only do so once.
  has_carry: Bool = false,
}
  claim @range >= least_range
  claim if @has_carry { @low + @range <= 1 << 64 }
  claim if @has_carry or @low + @range > 1 << 64 { can_take_carry(@words) }

pub fn Encoder.new() -> Encoder {
  claim result.interval() == whole_interval()

  Encoder {}
}

pub Encoder is Coder {
  spec fn interval(self) -> Interval {
    low = ((number_of(@words) + Int(@has_carry)) << 64) + @low
    Interval { words: @words.size, low, range: @range }
  }

  spec fn source(self) -> [u8]? { none }

  inline fn symbol(edit self, table: Table, symbol: u8) -> u8 {
    claim result == symbol and @interval() == (old self).interval().after_symbol(table, symbol)

    unit = @range >> slot_bits
    @narrow(unit * table.starts[symbol], unit * table.share(symbol))
    symbol
  }

  inline fn bits(edit self, count: BitCount, bits: u32) -> u32 {
    claim result == bits % (1 << count)
    claim @interval() == (old self).interval().after_bits(count, result)

    kept = bits & ((u32(1) << count) - 1)
    unit = @range >> count
    @narrow(unit * kept, unit)
    kept
  }
}

inline fn Encoder.narrow(edit self, skipped: u64, range: u64) {
  proved require 1 <= range, skipped + range <= @range
  claim @interval() == (old self).interval().part(skipped, range)

  @low = @low +% skipped
  @has_carry |= @low < skipped
  @range = range
  if range < least_range {
    write_word(edit @words, @has_carry, u32(@low >> 32))
    @low = @low <<% 32
    @has_carry = false
    @range <<= 32
  }
}

inline fn write_word(edit words: List<u32>, has_carry: Bool, word: u32) {
  proved require if has_carry { can_take_carry(words) }
  claim number_of(words) == ((number_of(old words) + Int(has_carry)) << 32) + word
  claim words.size == old words.size + 1
  claim if word < u32.max_value() or (not has_carry and can_take_carry(old words)) {
    can_take_carry(words)
  }

  if has_carry { add_carry(edit words) }
  words.push(word)
}

fn add_carry(edit words: [u32]) {
  proved require can_take_carry(words)
  claim number_of(words) == number_of(old words) + 1

  for i in reverse 0..words.size {
    // The carry has turned full words into zeros so far.
    invariant every k in i..words.size { words[k] == 0 and (old words)[k] == u32.max_value() }

    words[i] = words[i] +% 1
    if words[i] != 0 {
      proof carry_adds_one(old words, words, i)
      return
    }
  }
}

// Ends on a number in the range whose last 32 bits are zeros, which needn't be written.
pub fn Encoder.finish(take self) -> List<u8> {
  claim (old self).interval().holds(result) and result.size == 4 * ((old self).interval().words + 1)

  Encoder { words, low, has_carry, .. } = take self
  rounded = low +% (least_range - 1)
  var all = words
  write_word(edit all, has_carry or rounded < low, u32(rounded >> 32))

  var bytes = List.filled(4 * all.size, u8(0))
  for i, word in all { bytes.store_be32(4 * i, word) }

  proof bytes_spell_words(bytes, all, all.size)
  bytes
}

// Any bytes decode to something, so it's for the caller to tell whether they were damaged.
pub type Decoder {
  bytes: [u8],
  at: Int,
  offset: u64,  // How far the encoder's number is above the low end of the range.
  range: u64,
}
  claim @range >= least_range
    and 8 <= @at <= @bytes.size + 8
    and (@at % 4 == 0 or @at == @bytes.size + 8)

pub fn Decoder.new(bytes: [u8]) -> Decoder {
  claim result.input() == bytes and result.interval() == whole_interval()

  offset = (word_at(bytes, 0) << 32) | word_at(bytes, 4)
  Decoder { bytes, at: 8, offset, range: u64.max_value() }
}

// The encoder leaves out its last word, which is zero.
inline fn word_at(bytes: [u8], at: Int) -> u64 {
  claim result == word_in(bytes, at)

  bytes.be32(at) else 0
}

// Only damaged bytes can put the offset beyond the last slot, which is what each `min` is for.
pub Decoder is Coder {
  // Once it has run past its bytes, they aren't in its interval.
  spec fn interval(self) -> Interval {
    words = (@at + 3) / 4 - 2
    Interval { words, low: leading_words(@bytes, words + 2) - @offset, range: @range }
  }

  spec fn source(self) -> [u8]? { @bytes }

  inline fn symbol(edit self, table: Table, _symbol: u8) -> u8 {
    claim never panics
    claim @input() == (old self).input()
    claim every written in 0..table.size {
      next = (old self).interval().after_symbol(table, written)
      if next.holds(@input()) { result == written and @interval() == next }
    }

    unit = @range >> slot_bits
    symbol = table.owner(u16(min(@offset / unit, slots - 1)))
    prove every written in 0..table.size {
      if @interval().after_symbol(table, written).holds(@bytes) { symbol == written }
    } by {
      symbol_is_found(self, table, written, symbol)
    }

    @narrow(unit * table.starts[symbol], unit * table.share(symbol))
    symbol
  }

  inline fn bits(edit self, count: BitCount, _bits: u32) -> u32 {
    claim never panics
    claim @input() == (old self).input()
    claim every written in 0..1 << count {
      next = (old self).interval().after_bits(count, written)
      if next.holds(@input()) { result == written and @interval() == next }
    }

    unit = @range >> count
    bits = u32(min(@offset / unit, (u64(1) << count) - 1))
    proof bits_fit(@range, count, bits)
    prove every written in 0..1 << count {
      if @interval().after_bits(count, written).holds(@bytes) { bits == written }
    }

    @narrow(unit * bits, unit)
    bits
  }
}

inline fn Decoder.narrow(edit self, skipped: u64, range: u64) {
  proved require 1 <= range, skipped <= @offset
  claim never panics
  claim @bytes == old @bytes

  spec next = (old self).interval().part(skipped, range)
  claim if next.holds(@bytes) { @interval() == next }

  proof part_is_inside(@interval(), skipped, range, @bytes)
  @offset -= skipped
  @range = range
  if range < least_range {
    @offset = (@offset <<% 32) | word_at(@bytes, @at)
    @range <<= 32
    @at = min(@at + 4, @bytes.size + 8)  // One word too far is enough for `is_at_end`.
  }
}

// Whether decoding has used just the bytes that there are.
pub fn Decoder.is_at_end(self) -> Bool {
  claim if @input().size == 4 * (@interval().words + 1) and @interval().holds(@input()) { result }

  @at == @bytes.size + 4
}

// An encoder writes whole words, and at least one.
pub fn could_be_coded(bytes: [u8]) -> Bool { bytes.size >= 4 and bytes.size % 4 == 0 }
