// Helpers that draw images for the tests, and write them as raw pixels.
import random
import ./image { Image, Layout, PixelType, Side }

// What a drawn image shows. A `Brightness` is whatever the test scales its rings by.
pub type Ground<Brightness> = rings(Brightness) | noise(bits: u8) | flat(i32)

// The seed is for the noise.
pub fn Ground.draw(
  self,
  width: Side,
  height: Side,
  seed: Int,
  draw_rings: fn(Brightness) -> Image,
) -> Image {
  var rng = random.new(seed)
  match self {
    :rings(brightness) => draw_rings(brightness)
    :noise(bits) => Image.filled_by(width, height, (_, _) => i32.wrap(rng.below(2 << (bits % 32))))
    :flat(value) => Image.filled_by(width, height, (_, _) => value)
  }
}

// A file that has just the image's pixels, as i32.
pub fn raw_file(image: Image) -> List<u8> {
  var file = List.filled(4 * image.pixels.size, u8(0))
  PixelType.i32.write(image.pixels, edit file)
  file
}

pub fn raw_layout(image: Image) -> Layout {
  Layout { start: 0, width: image.width, height: image.height, pixel_type: :i32 }
}
