// Helpers that write whole numbers as NumPy does. They share no code with the program.

pub type NumberSize = Int where it is 1 | 2 | 4 | 8
pub data NumberType { size: NumberSize, is_signed: Bool = false, is_big_endian: Bool = false }

fn NumberType.letter(self) -> Str {
  if @is_signed { "i" } else { "u" }
}

pub fn NumberType.raw(self, counts: [i128]) -> List<u8> {
  counts.flat_map(count => {
    bytes = u64.wrap(count).le_bytes()
    if @is_big_endian { bytes[..@size].reversed() } else { copy bytes[..@size] }
  })
}

pub fn NumberType.npy(self, width: Int, counts: [i128]) -> List<u8> {
  descr = "{if @is_big_endian { ">" } else { "<" }}{@letter()}{@size}"
  shape = "({counts.size / width}, {width})"
  header = "\{'descr': '{descr}', 'fortran_order': False, 'shape': {shape}, }\n"
  concat([[0x93], "NUMPY", [1, 0], u16(header.size).le_bytes(), header, @raw(counts)])
}
