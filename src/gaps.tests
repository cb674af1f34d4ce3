import random

// Counts from `low` to `low + 4`, apart from where `marked` gives a value.
fn counts(low: Int, marked: fn(Int, Int) -> i32?) -> Image {
  var rng = random.new(1)
  Image.filled_by(40, 30, (x, y) => marked(x, y) else i32(low + rng.below(5)))
}

fn masked_pixels(image: Image) -> Int { find(image).sum(row => row.masked_pixels()) }

test "a blank patch and a dead pixel are masked, whichever marker they have" {
  marker = i32(each(-1, -2, 0, 255, 9999, 65_534, 65_535, 2_147_483_647))
  image = counts(20, (x, y) => if (x < 5 and y < 4) or (x, y) == (9, 9) { marker } else { none })
  expect masked_pixels(image) == 21
  expect find(image)[9].segments == [mask.Segment { start: 9, end: 10, value: marker }]
}

test "whole rows and columns are masked, even among counts of the same value" {
  value = i32(each(0, 3))
  expect masked_pixels(counts(0, (x, y) => if x == 7 or y == 3 { value } else { none })) == 69
}

test "zeros and negative numbers that are part of the noise aren't masked" {
  expect masked_pixels(counts(each(0, -2), (_, _) => none)) == 0
}

test "in a nearly empty image, empty rows and columns are only chance" {
  expect masked_pixels(Image.filled_by(40, 30, (x, y) => i32(x % 9 == 0 and y % 7 == 0))) == 0
}

test "the largest counts are left alone if they come with smaller ones, or are few" {
  expect masked_pixels(counts(251, (_, _) => none)) == 0
  expect masked_pixels(counts(20, (x, y) => if x < 3 and y < 3 { 255 } else { none })) == 0
}
