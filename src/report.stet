// Describes a packed file to a person.
import parallel
import ./archive { Archive }
import ./bands { Pattern }
import ./geometry { stretch_scale, units_per_pixel }
import ./image { Layout }
import ./run_archive { RunArchive }
import ./runs { FrameCount }
import ./unpacker { Stored }

// The size is the whole file's, so it's left out if a frame is asked for.
pub fn describe(packed: [u8], frame: Int?) -> Text {
  stored = unpacker.parse(packed, frame)
  match stored {
    :image(image) if frame is none =>
      describe_image(image) + size_line(stored, image.layout, 1, packed.size)
    :image(image) | :frame(_, image) => describe_image(image)
    :run(run) => describe_run(run) + size_line(stored, run.layout, run.count(), packed.size)
  }
}

fn describe_image(image: Archive) -> Text {
  method = match image.method {
    :neighbors(_) => "method:  neighbors\n"
    :rings(pattern) | :uneven_rings(pattern, _) => describe_rings(pattern)
  }

  image_line(image.layout) + masked_line(image.masked_pixels) + method
}

fn describe_run(run: RunArchive) -> Text {
  by_frame = parallel.filled_by(run.count(), k => u32(run.frame(k).masked_pixels))
  masked = by_frame.sum(pixels => Int(pixels))
  image_line(run.layout) + "frames:  {run.count().with_commas()}\n" + masked_line(masked)
}

fn image_line(layout: Layout) -> Text {
  "image:   {layout.width} by {layout.height} pixels of {layout.pixel_type.name}\n"
}

fn masked_line(pixels: Int) -> Text { "masked:  {pixels.with_commas()} of them\n" }

fn size_line(stored: Stored, layout: Layout, frames: FrameCount, packed_size: Int) -> Text {
  bits = F64(8 * packed_size) / F64(frames * layout.width * layout.height)
  sizes = "{packed_size.with_commas()} bytes from {stored.original_size().with_commas()}"
  "size:    {sizes}, or {bits.to_fixed(3)} bits a pixel\n"
}

fn describe_rings(pattern: Pattern) -> Text {
  // With only one band, the center means nothing.
  if pattern.bands.size == 1 { return "method:  one average for the whole image\n" }

  placed = pattern.geometry
  (x, y) = (F64(placed.x) / F64(units_per_pixel), F64(placed.y) / F64(units_per_pixel))

  // The matrix shrinks the rings along their long axis, to make them round.
  amount = F64(placed.stretch).hypot(F64(placed.shear)) / F64(stretch_scale)
  percent = 100.0 * ((1.0 + amount) / (1.0 - amount) - 1.0)
  angle = F64(-placed.shear).atan2(F64(-placed.stretch)).to_degrees() / 2.0

  var text = "method:  rings, in {pattern.bands.size.with_commas()} bands\n"
  text.add("center:  x {x.to_fixed(2)}, y {y.to_fixed(2)}\n")
  text.add(
    "stretch: {percent.to_fixed(2)}% longer at {angle.to_fixed(1)} degrees from x toward y\n"
  )
  text
}
