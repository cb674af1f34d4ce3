// What the range coder's claims are about. The coded bytes are one long number, and each step
// narrows the interval that it has to be in. Both coders are proved to narrow it alike.
part of range_coder

// The bytes' first `words + 2` words, as a number, are at least `low` and below `low + range`.
pub spec data Interval { words: Int, low: Int, range: Int }

pub spec fn whole_interval() -> Interval { Interval { words: 0, low: 0, range: (1 << 64) - 1 } }

pub spec fn Interval.is_valid(self) -> Bool { @words >= 0 and @range >= least_range }

pub spec fn Interval.holds(self, bytes: [u8]) -> Bool {
  bytes.size >= 4 * (@words + 1) and @low <= leading_words(bytes, @words + 2) < @low + @range
}

pub spec fn Interval.narrows_to(self, later: Interval) -> Bool {
  not @is_valid()
    or later.is_valid() and every bytes: List<u8> {
      if later.holds(bytes) { @holds(bytes) }
    }
}

// A part that's too narrow takes in another word.
spec fn Interval.part(self, skipped: Int, range: Int) -> Interval {
  if range < least_range {
    Interval { words: @words + 1, low: (@low + skipped) << 32, range: range << 32 }
  } else {
    Interval { words: @words, low: @low + skipped, range }
  }
}

pub spec fn Interval.after_symbol(self, table: Table, symbol: Int) -> Interval {
  claim if @is_valid() { result.is_valid() }

  if not (0 <= symbol < table.size) { return self }
  unit = @range / slots
  @part(unit * table.starts[symbol], unit * (table.starts[symbol + 1] - table.starts[symbol]))
}

pub spec fn Interval.after_bits(self, count: BitCount, bits: Int) -> Interval {
  claim if @is_valid() { result.is_valid() }

  unit = @range >> count
  @part(unit * bits, unit)
}

// Whether a coder is about to code the value that leads to `next`. An Encoder is if it was given
// that value, and a Decoder is if its bytes are in that interval.
pub spec fn is_bound_for<C: Coder>(coder: C, next: Interval, was_given: Bool) -> Bool {
  if coder.source() is some(bytes) { next.holds(bytes) } else { was_given }
}

pub spec fn Decoder.input(self) -> [u8] { @bytes }

spec fn number_of(words: [u32]) -> Int {
  last = words.last() else return 0
  (number_of(words[..words.size - 1]) << 32) + last
}

spec fn leading_words(bytes: [u8], count: Int) -> Int {
  if count <= 0 { return 0 }
  (leading_words(bytes, count - 1) << 32) + word_in(bytes, 4 * (count - 1))
}

spec fn word_in(bytes: [u8], at: Int) -> Int {
  claim 0 <= result < 1 << 32

  if at < 0 or at + 4 > bytes.size { return 0 }
  ((Int(bytes[at]) * 256 + bytes[at + 1]) * 256 + bytes[at + 2]) * 256 + bytes[at + 3]
}

spec fn can_take_carry(words: [u32]) -> Bool {
  any word in words { word < u32.max_value() }
}

proof fn carry_adds_one(before: [u32], after: [u32], at: Int) {
  require 0 <= at < before.size, after.size == before.size
  require after[..at] == before[..at], after[at] == before[at] + 1
  require every k in at + 1..after.size { after[k] == 0 and before[k] == u32.max_value() }
  decreases before.size

  claim number_of(after) == number_of(before) + 1

  if at < before.size - 1 {
    carry_adds_one(before[..before.size - 1], after[..after.size - 1], at)
  }
}

proof fn bytes_spell_words(bytes: [u8], words: [u32], count: Int) {
  require 0 <= count <= words.size
  require every k in 0..words.size { word_in(bytes, 4 * k) == words[k] }
  decreases count

  claim leading_words(bytes, count) == number_of(words[..count])

  if count > 0 { bytes_spell_words(bytes, words, count - 1) }
}

proof fn part_is_inside(whole: Interval, skipped: Int, range: Int, bytes: [u8]) {
  require whole.words >= 0

  claim if whole.part(skipped, range).holds(bytes) {
    bytes.size >= 4 * (whole.words + 1)
      and skipped <= leading_words(bytes, whole.words + 2) - whole.low < skipped + range
  }
}

proof fn bits_fit(range: Int, count: BitCount, bits: Int) {
  require range >= least_range, 0 <= bits < 1 << count

  spec unit = range >> count
  claim unit >= 1 and 0 <= unit * bits and unit * bits + unit <= range
}

// Bytes that are in a later interval were in the one before it.
pub proof fn symbol_narrows(before: Interval, table: Table, symbol: Int, bytes: [u8]) {
  require before.is_valid(), 0 <= symbol < table.size

  about before.after_symbol(table, symbol).holds(bytes)

  claim if before.after_symbol(table, symbol).holds(bytes) { before.holds(bytes) }
}

pub proof fn bits_narrow(before: Interval, count: BitCount, bits: Int, bytes: [u8]) {
  require before.is_valid(), 0 <= bits < 1 << count

  about before.after_bits(count, bits).holds(bytes)

  claim if before.after_bits(count, bits).holds(bytes) { before.holds(bytes) }
}

proof fn symbol_is_found(decoder: Decoder, table: Table, written: Int, found: Int) {
  spec unit = decoder.range / slots

  require 0 <= written < table.size, 0 <= found < table.size
  require table.starts[found] <= min(decoder.offset / unit, slots - 1) < table.starts[found + 1]

  claim if decoder.interval().after_symbol(table, written).holds(decoder.bytes) { found == written }

  (start, end) = (table.starts[written], table.starts[written + 1])
  part_is_inside(decoder.interval(), unit * start, unit * (end - start), decoder.bytes)
}
