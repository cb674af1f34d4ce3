// Helpers that write whole numbers as NumPy does. They share no code with the program.

pub data NumberType { size: Int, is_signed: Bool = false, is_big_endian: Bool = false }

pub fn all_types() -> List<NumberType> {
  List.filled_by(16, i => NumberType {
    size: 1 << (i / 4),
    is_signed: i % 2 == 1,
    is_big_endian: i % 4 >= 2,
  })
}

fn NumberType.letter(self) -> Str {
  if @is_signed { "i" } else { "u" }
}

// As --type and info spell it.
pub fn NumberType.name(self) -> Text {
  "{@letter()}{8 * @size}{if @is_big_endian and @size > 1 { "be" } else { "" }}"
}

pub fn NumberType.smallest(self) -> i128 {
  if @is_signed { -@values() / 2 } else { 0 }
}

pub fn NumberType.largest(self) -> i128 { @smallest() + @values() - 1 }
pub fn NumberType.holds(self, number: i128) -> Bool { @smallest() <= number <= @largest() }

// The number of this type that has the same low bits.
pub fn NumberType.wrap(self, number: i128) -> i128 {
  (number - @smallest()).floor_mod(@values()) + @smallest()
}

fn NumberType.values(self) -> i128 { i128(1 << (4 * @size)) * (1 << (4 * @size)) }

// The numbers of this type that are on each side of the end of any type's range.
pub fn NumberType.edges(self) -> List<i128> {
  var edges: List<i128> = [@smallest(), @largest(), 0]
  for bits in [0, 7, 8, 15, 16, 31, 32, 62] {
    power = i128(1 << bits)
    edges.extend([power - 1, power, -power, -power - 1])
  }

  edges.filter(edge => @holds(edge))
}

pub fn NumberType.raw(self, counts: [i128]) -> List<u8> {
  counts.flat_map(count => {
    bytes = u64.wrap(count).le_bytes()
    if @is_big_endian { bytes[..@size].reversed() } else { copy bytes[..@size] }
  })
}

pub fn NumberType.npy(self, width: Int, counts: [i128]) -> List<u8> {
  @array("({counts.size / width}, {width})", "False", counts)
}

pub fn NumberType.array(self, shape: Str, fortran_order: Str, counts: [i128]) -> List<u8> {
  descr = "{if @is_big_endian { ">" } else { "<" }}{@letter()}{@size}"
  header = "\{'descr': '{descr}', 'fortran_order': {fortran_order}, 'shape': {shape}, }\n"
  concat([[0x93], "NUMPY", [1, 0], u16(header.size).le_bytes(), header, @raw(counts)])
}
