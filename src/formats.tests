fn npy(descr: Str, shape: Str, fortran_order: Str = "False") -> List<u8> {
  header = "\{'descr': {descr}, 'fortran_order': {fortran_order}, 'shape': {shape}, }\n"
  concat([npy_magic, [1, 0], u16(header.size).le_bytes(), header, [u8(0); 24]])
}

test "a PGM's pixels follow one space, whatever they are" {
  expect find_layout("P5 2 1 255\n\n#")
    == Layout { start: 11, width: 2, height: 1, pixel_type: :u8 }
  expect find_layout("P5\n# 9 9\r1 # one\n2\n256 abcd and more")
    == Layout { start: 23, width: 1, height: 2, pixel_type: :u16be }
}

test "bad PGMs" {
  expect find_layout("P2 1 1 255 7") fails :unknown_format
  expect find_layout("") fails :unknown_format
  expect find_layout(
    each("P5", "P5 1 1 255", "P5 1 1 0 a", "P5 1 1 65536 ab", "P5 1 x", "P5 #")
  ) fails :bad_header
  expect find_layout(each("P5 0 1 255 a", "P5 1 65536 255 a")) fails :bad_size
  expect find_layout("P5 2 2 255 abc") fails :cut_short
}

test "an image is told from other trailing bytes by how it begins" {
  blanks = each("", " \t\n\u{b}\u{c}\r")
  for start in ["P5 ", "P5\nbroken", "P5\u{b}", "P5#\n1 1 255 a", "P51 1 255 a"] {
    expect begins_with_image(blanks + start)
  }

  for other in ["", "P", "P5", "P5x", "P50 is a part", "P5#", "P6 1 1 255 abc", "end P5 "] {
    expect not begins_with_image(blanks + other)
  }

  expect begins_with_image(concat([blanks, npy_magic]))
  expect not begins_with_image(concat([blanks, npy_magic[..5], "X"]))
}

test "a .npy file's type, shape and order" {
  expect find_layout(npy("'<u2'", "(3, 4)"))
    == Layout { start: 70, width: 4, height: 3, pixel_type: :u16 }
  expect find_layout(npy("'>i4'", "(2, 3,)", "True"))
    == Layout { start: 70, width: 2, height: 3, pixel_type: :i32be }
  expect find_layout(npy("'|i1'", "(1, 1)")).pixel_type == :i8
}

test "a .npy file of version 2 has a longer size" {
  header = "\{'shape': (1, 2), 'descr': '|u1', 'fortran_order': False}"
  expect find_layout(concat([npy_magic, [2, 0], u32(header.size).le_bytes(), header, "ab"]))
    == Layout { start: 12 + header.size, width: 2, height: 1, pixel_type: :u8 }
}

test "a .npy file from Python 2 has long numbers in its shape" {
  expect find_layout(npy("'<u2'", "(3L, 4L)"))
    == Layout { start: 72, width: 4, height: 3, pixel_type: :u16 }
}

// The header may be any Python literal of its dictionary, and other programs write them too.
data Spelling {
  has_double_quotes: Bool,
  has_spaces: Bool,
  has_last_commas: Bool,
  has_long_numbers: Bool,
  first_key: u8,
}

test "a .npy header means the same however it's spelled" (spelling: Spelling, is_by_columns: Bool) {
  quote = if spelling.has_double_quotes { "\"" } else { "'" }
  space = if spelling.has_spaces { " " } else { "" }
  comma = if spelling.has_last_commas { "," } else { "" }
  long = if spelling.has_long_numbers { "L" } else { "" }
  entries: List<(Text, Text)> = [
    ("descr", "{quote}>i2{quote}"),
    ("fortran_order", if is_by_columns { "True" } else { "False" }),
    ("shape", "({space}3{long}{space},{space}4{long}{comma}{space})"),
  ]

  spelled = List.filled_by(3, i => {
    (key, value) = entries[(i + spelling.first_key) % 3]
    "{space}{quote}{key}{quote}{space}:{space}{value}"
  })

  header = "\{{spelled.join(",")}{comma}{space}}\n"
  file = concat([npy_magic, [1, 0], u16(header.size).le_bytes(), header, [u8(0); 24]])
  (width, height) = if is_by_columns { (3, 4) } else { (4, 3) }
  expect find_layout(file) == Layout { start: 10 + header.size, width, height, pixel_type: :i16be }
}

test "bad .npy files" {
  expect find_layout(
    npy(each("'<f4'", "'<f8'", "'<i16'", "[('a', '<u2')]"), "(1, 1)")
  ) fails :not_counts
  expect find_layout(npy("'<u2'", each("()", "(4,)", "(1, 2, 3, 1)"))) fails :bad_dimensions
  expect find_layout(npy("'<u2'", "(0, 3)")) fails :bad_size
  expect find_layout(npy("'<u2'", "(5, 3)")) fails :cut_short
}

test "a file that's cut anywhere is refused" {
  for file in [npy("'<u2'", "(3, 4)"), concat(["P5 # c\n2 1 255\nab"])] {
    for size in 0..file.size { expect find_layout(file[..size]) fails _ }
  }
}

test "a .npy file that's written can be read" (pixels: [i32; 6]) {
  image = Image { width: 3, height: 2, pixels: copy pixels[..] }
  file = to_npy(image)
  expect find_layout(file).start == 128 and find_layout(file).read(file) == image
}

fn run_in(file: [u8]) -> Run {
  :run(run) = find_contents(file) else panic("it's a single image")
  run
}

test "a .npy file's frames are along its first axis, or its last in Fortran order" {
  layout = Layout { start: 0, width: 4, height: 3, pixel_type: :u8 }
  expect run_in(npy("'|u1'", "(2, 3, 4)")) == Run { container: :npy, layout, starts: [73, 85] }
  expect run_in(npy("'|u1'", "(4, 3, 2L)", "True")) == run_in(npy("'|u1'", "(2, 3, 4)"))
  expect run_in(npy("'|u1'", "(1, 3, 4)")).count() == 1
  expect find_contents(npy("'|u1'", "(3, 4)")) == :image(Layout { ..layout, start: 70 })
}

test "a .npy run has 1 to 65,535 whole frames" {
  pixels = List.filled(65_536, u8(0))
  expect run_in(npy("'|u1'", "(65535, 1, 1)") + pixels).count() == 65_535
  for count in [0, 65_536] {
    expect find_contents(npy("'|u1'", "({count}, 1, 1)") + pixels) fails :bad_frame_count
    expect find_contents(npy("'|u1'", "(1, 1, {count})", "True") + pixels) fails :bad_frame_count
  }

  expect find_contents(npy("'|u1'", "(2, 0, 1)")) fails :bad_size
  expect find_contents(npy("'|u1'", "(5, 1, 5)")) fails :cut_short
}

test "a PGM's run ends at anything but a whole image of the same size and type" {
  other = each(
    "",
    "\nP5 2 1 255 ef",
    "P5 2 1 255 e",
    "P5 1 2 255 ef",
    "P5 2 1 256 efgh",
    "P5 2 1 0 ef",
    "P5 0 1 255 ef",
    "P2 2 1 255 ef",
    "P5 1 1 255 eP5 2 1 255 gh",
  )

  expect find_contents("P5 2 1 255 ab{other}") is :image(_)
  expect run_in("P5 2 1 255 abP5 # two\n2 1 100 cd{other}").starts == [11, 30]
}

test "a PGM's images after the 65,535th aren't frames" {
  run = run_in("P5 1 1 255 a".repeat(65_536))
  expect run.count() == 65_535 and run.end() == 12 * 65_535
}
