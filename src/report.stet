// Describes a packed file to a person.
import ./archive { Archive }
import ./bands { Pattern }
import ./geometry { stretch_scale, units_per_pixel }

pub fn describe(stored: Archive, packed_size: Int) -> Text {
  layout = stored.layout
  original_size = stored.original_size()
  bits = F64(8 * packed_size) / F64(layout.width * layout.height)

  var text = "image:   {layout.width} by {layout.height} pixels of {layout.pixel_type.name}\n"
  text.add("masked:  {stored.masked_pixels.with_commas()} of them\n")
  text.add(match stored.method {
    :neighbors(_) => "method:  neighbors\n"
    :rings(pattern) => describe_rings(pattern)
  })

  text.add("size:    {packed_size.with_commas()} bytes from {original_size.with_commas()}, ")
  text.add("or {bits.to_fixed(3)} bits a pixel\n")
  text
}

fn describe_rings(pattern: Pattern) -> Text {
  // With only one band, the center means nothing.
  if pattern.bands.size == 1 { return "method:  one average for the whole image\n" }

  placed = pattern.geometry
  (x, y) = (F64(placed.x) / F64(units_per_pixel), F64(placed.y) / F64(units_per_pixel))

  // The matrix shrinks the rings along their long axis, to make them round.
  amount = F64(placed.stretch).hypot(F64(placed.shear)) / F64(stretch_scale)
  percent = 100.0 * ((1.0 + amount) / (1.0 - amount) - 1.0)
  angle = F64(-placed.shear).atan2(F64(-placed.stretch)).to_degrees() / 2.0

  var text = "method:  rings, in {pattern.bands.size.with_commas()} bands\n"
  text.add("center:  x {x.to_fixed(2)}, y {y.to_fixed(2)}\n")
  text.add(
    "stretch: {percent.to_fixed(2)}% longer at {angle.to_fixed(1)} degrees from x toward y\n"
  )
  text
}
