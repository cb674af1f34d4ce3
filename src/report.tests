import ./bands { Band }
import ./geometry { Geometry }

fn described(placed: Geometry, band_count: Int) -> Text {
  all = List.filled(band_count, Band { grade: 20, level: 1, spread: 0 })
  describe_rings(Pattern.of(placed, 9, 9, all, 16) else panic("the bands are wide"))
}

test "rings whose x is shrunk to make them round are long in x" {
  expect described(Geometry { x: 384, y: -64, stretch: -2621 }, 2) == """
    method:  rings, in 2 bands
    center:  x 1.50, y -0.25
    stretch: 2.02% longer at 0.0 degrees from x toward y

    """
}

test "a negative shear is a stretch along the diagonal" {
  expect described(Geometry { x: 0, y: 0, shear: -2621 }, 2).contains("2.02% longer at 45.0")
}

expect described(Geometry { x: 0, y: 0 }, 1) == "method:  one average for the whole image\n"
