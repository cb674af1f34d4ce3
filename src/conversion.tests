import ./counting { NumberType }

fn type_of(number: NumberType) -> PixelType {
  PixelType.from_name(number.name()) else panic("it's one of the fourteen")
}

// Expects the counts to come out as the tests' own writer has them, or to be refused.
fn check(given: NumberType, wanted: NumberType, counts: [i128]) {
  pixels = Pixels { pixel_type: type_of(given), bytes: given.raw(counts) }
  var range = Range {}, out = List<u8>()
  pixels.include_in(edit range)
  expect some(range.smallest) == counts.min() and some(range.largest) == counts.max()
  if counts.all(count => wanted.holds(count)) {
    check_fits(range, type_of(wanted))
    pixels.convert(type_of(wanted), batch => out.extend(batch))
    expect out == wanted.raw(counts)
  } else {
    expect check_fits(range, type_of(wanted)) fails DoesNotFit { .. }
    expect pixels.convert(type_of(wanted), _ => {}) fails DoesNotFit { .. }
  }
}

// The type whose counts a packed file of this one can have.
fn narrowed(number: NumberType) -> NumberType { NumberType { ..number, size: min(number.size, 4) } }

test "a count at the edge of any type is converted exactly, or refused" {
  (given, wanted) = (each(counting.all_types()), each(counting.all_types()))
  for edge in narrowed(given).edges() { check(given, wanted, [1, edge, 2]) }
}

test "any counts are converted exactly, or refused" (
  types: (u8, u8),
  first: i32,
  others: List<i32>,
) {
  (given, wanted) = (counting.all_types()[types.0 % 16], counting.all_types()[types.1 % 16])
  counts = ([first] + others).map(count => narrowed(given).wrap(count))
  check(given, wanted, counts)
  check(given, wanted, counts.map(count => narrowed(given).wrap(wanted.wrap(count))))
}

test "no pixel is lost or overlooked where batches meet" {
  size = each(batch_pixels - 1, batch_pixels, batch_pixels + 1, 2 * batch_pixels + 1)
  var counts = List.filled_by(size, i => i128(i % 251))
  counts[size - 1] = each(255, 256, -1)
  check(NumberType { size: 2, is_signed: true }, NumberType { size: 1 }, counts)
}
