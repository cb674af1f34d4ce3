// Models that learn their probabilities from what they code, so a file needn't store any.
part adaptive_proofs

import ./range_coder { Coder, Interval, Table, is_bound_for, max_symbols, total_weight }

// Building a table takes about as long as coding 50 symbols, so it's done ever more rarely.
const longest_wait = 2048

// Halving the weights at this total lets old symbols fade.
const max_total = 1 << 22

// A choice among a few symbols.
type Choice { table: Table, weights: List<Int>, wait: Wait, until_rebuild: Int }
  claim @weights.size == @table.size and 1 <= @until_rebuild <= longest_wait
  claim every weight in @weights { 1 <= weight <= 2 * max_total - max_symbols * @until_rebuild }

type Wait = Int where 1 <= it <= longest_wait

fn Choice.new(symbols: Int) -> Choice {
  require 1 <= symbols <= max_symbols
  claim result.weights.size == symbols

  weights = List.filled(symbols, 1)
  Choice { table: Table(weights), weights, wait: 1, until_rebuild: 1 }
}

inline fn Choice.code<C: Coder>(edit self, edit coder: C, symbol: u8) -> u8 {
  proved require symbol < @weights.size
  claim result < @weights.size and @weights.size == old @weights.size
  claim self == (old self).after(result)
  claim coder.source() == (old coder).source()
  claim every value in 0..@weights.size {
    next = (old coder).interval().after_symbol(old @table, value)
    if is_bound_for(coder, next, symbol == value) { result == value and coder.interval() == next }
  }

  coded = coder.symbol(@table, symbol)
  @learn(coded)
  coded
}

inline fn Choice.learn(edit self, symbol: u8) {
  proved require symbol < @weights.size
  claim never panics
  claim @weights.size == old @weights.size

  // One sighting weighs as much as the whole of the flat start.
  @weights[symbol] += @weights.size
  @until_rebuild -= 1
  if @until_rebuild == 0 {
    rebuild(edit @table, edit @weights)
    @wait = min(@wait + 1 + @wait / 4, longest_wait)
    @until_rebuild = @wait
  }
}

fn rebuild(edit table: Table, edit weights: [Int]) {
  proved require 1 <= weights.size <= max_symbols
  proved require every weight in weights { 1 <= weight <= 2 * max_total }
  claim never panics
  claim table.size == weights.size
  claim every weight in weights { 1 <= weight <= max_total }

  if total_weight(weights) > max_total {
    for edit weight in weights { weight = (weight + 1) / 2 }
  }

  table = Table(weights)
}

pub type Flag { choice: Choice }
  claim @choice.weights.size == 2

pub fn Flag.new() -> Flag { Flag { choice: Choice(2) } }

pub fn Flag.code<C: Coder>(edit self, edit coder: C, flag: Bool) -> Bool {
  claim coder.source() == (old coder).source() and self == (old self).after(result)
  claim every value: Bool {
    next = (old self).interval_after((old coder).interval(), value)
    if is_bound_for(coder, next, flag == value) { result == value and coder.interval() == next }
  }

  @choice.code(edit coder, u8(flag)) == 1
}

// Any 32-bit number. Each number below 16 is a symbol of its own. A larger one's symbol has its
// width and its top three bits, and the other bits follow as they are.
pub type Number { choice: Choice }
  claim @choice.weights.size == number_symbols

const number_symbols = 128

pub fn Number.new() -> Number { Number { choice: Choice(number_symbols) } }

pub inline fn Number.code<C: Coder>(edit self, edit coder: C, number: u32) -> u32 {
  claim coder.source() == (old coder).source()
  claim every value: u32 {
    next = (old self).interval_after((old coder).interval(), value)
    if is_bound_for(coder, next, number == value) {
      result == value and coder.interval() == next and self == (old self).after(value)
    }
  }

  spec start = coder.interval()
  spec model = self
  symbol = @choice.code(edit coder, symbol_of(number))
  prove every value: u32 {
    if is_bound_for(coder, model.interval_after(start, value), number == value) {
      symbol == symbol_of(value)
        and coder.interval() == start.after_symbol(model.choice.table, symbol)
    }
  }

  if symbol < 16 { return symbol }
  bits = coder.bits(spare_bits(symbol), number)
  joined(symbol, bits)
}

inline fn joined(symbol: u8, bits: u32) -> u32 {
  proved require 16 <= symbol < number_symbols, bits < 1 << spare_bits(symbol)
  claim never panics
  claim every value: u32 {
    if symbol == symbol_of(value) and bits == value % (1 << spare_bits(symbol)) { result == value }
  }

  (u32(4 + symbol % 4) << spare_bits(symbol)) | bits
}

pub inline fn Number.code_signed<C: Coder>(edit self, edit coder: C, number: i32) -> i32 {
  unfold_sign(@code(edit coder, fold_sign(number)))
}

// Codes any number by how far it is from a guess.
pub inline fn Number.code_near<C: Coder>(edit self, edit coder: C, guess: i32, number: i32) -> i32 {
  claim coder.source() == (old coder).source()
  claim every value: i32 {
    next = (old self).interval_after((old coder).interval(), distance(guess, value))
    if is_bound_for(coder, next, number == value) {
      result == value
        and coder.interval() == next
        and self == (old self).after(distance(guess, value))
    }
  }

  guess +% @code_signed(edit coder, number -% guess)
}

fn symbol_of(number: u32) -> u8 {
  claim never panics
  claim result < number_symbols

  // The symbol and the spare bits give back the number.
  claim if result < 16 { result == number } else { number >> spare_bits(result) == 4 + result % 4 }

  if number < 16 { return u8(number) }
  count = u64(number).bit_width() - 3
  u8(4 * (count + 1) + Int(number >> count))
}

fn spare_bits(symbol: u8) -> Int { Int(symbol) / 4 - 2 }

// Turns 0, -1, 1, -2, 2… into 0, 1, 2, 3, 4…
fn fold_sign(number: i32) -> u32 {
  claim unfold_sign(result) == number by bits

  (u32.wrap(number) <<% 1) ^ u32.wrap(number >> 31)
}

fn unfold_sign(folded: u32) -> i32 { i32.wrap((folded >> 1) ^ (u32(0) -% (folded & 1))) }
