import ./drawing { Ground, raw_file, raw_layout }
import ./image { Image, Layout, PixelType }
import ./sample { Scene }
import ./unpacker { Limits }
import ./unpacking { least_memory, resealed, unpacked }

// Raw frames of i32, after a header of three bytes.
fn run_of(images: [Image]) -> (List<u8>, Run) {
  run = Run.in_a_row(:raw, Layout { ..raw_layout(images[0]), start: 3 }, images.size)
  (List.filled(3, u8(7)) + images.flat_map(image => raw_file(image)), run)
}

// Expects the run and each of its frames to come back, and it to be no larger than the owner's
// bound.
fn checked_pack(file: [u8], run: Run, gap: i128? = none) -> List<u8> {
  packed = pack(file, run, gap)
  in_pairs = Limits { batch_bytes: 2 * run.layout.end(), kept_bytes: 4 * run.layout.end() }
  for limits in [least_memory, in_pairs, Limits {}] { expect unpacked(packed, limits) == file }

  var bound = file.size - run.count() * run.layout.end() + 32
  for k, start in run.starts {
    pixels = file[start..][..run.layout.end()]
    header = if run.container is :pgm { run.header(file, k) } else { [] }
    expect unpacked(packed, frame: k) == concat([header, pixels])
    bound += packer.pack(pixels, run.layout, gap).size
  }

  expect packed.size <= bound
  packed
}

type SmallSide = Int where 1 <= it <= 4
data DrawnFrame { header: List<u8>, pixels: [i32; 16] }

test "any run comes back with the bytes around its frames, within the bound" (
  first: DrawnFrame,
  others: List<DrawnFrame>,
  trailer: List<u8>,
  width: SmallSide,
  height: SmallSide,
  pixel_type: PixelType,
  gap: i8?,
) {
  layout = Layout { start: 0, width, height, pixel_type }
  var file = List<u8>(), starts = List<Size>()
  for frame in [first] + others.first_items(6) {
    file.extend(frame.header)
    start = file.size
    starts.push(start)
    file.grow_by(layout.end(), 0)
    pixel_type.write(frame.pixels[..width * height], edit file[start..])
  }

  _ = checked_pack(file + trailer, Run { container: :pgm, layout, starts }, gap.map(n => i128(n)))
}

test "frames with several strips come back" {
  (file, run) =
    run_of(List.filled_by(3, k => Image.filled_by(4100, 65, (x, y) => i32(x ^ (y * k)))))
  expect run_archive.parse(checked_pack(file, run)).frame(2).strips.size == 2
}

fn patchy(x: Int, y: Int) -> F64 { 0.5 + 0.1 * F64((7 * x * x + y * y * y) % 11) }

fn small_run() -> (List<u8>, Run) {
  run_of(List.filled_by(3, frame => {
    scene = Scene { width: 20, height: 16, frame, rings: 2, background: 300.0 }
    var image = scene.expose_through(patchy).image
    for dead in 0..8 + frame { image.pixels[3 * dead * dead] = -1 }
    image
  }))
}

test "frames share their mask and sensitivities, unless that would cost more" {
  (file, run) = small_run()
  packed = checked_pack(file, run)
  stored = run_archive.parse(packed)
  for k in 0..3 {
    expect stored.frame(k).method is :uneven_rings(_, _)
    expect stored.frame(k).masked_pixels == 8 + k
      and not stored.frame(k).coded_shared_mask.is_empty()
  }

  (one_file, one) = run_of([run.layout.read(run.pixels(file, 0))])
  expect run_archive.parse(checked_pack(one_file, one)).frame(0).coded_shared_mask.is_empty()
}

test "a run that's cut, longer or changed anywhere is refused, whichever frame is asked for" {
  (file, run) = small_run()
  packed = pack(file, run)
  expect unpacked(packed + [0]) fails :damaged
  for at in 4..packed.size {
    var changed = copy packed
    changed[at] ^= 1 << (at % 8)
    for frame in [none, some(0), some(2), some(3)] {
      expect unpacked(packed[..at], frame: frame) fails :damaged
      expect unpacked(changed, frame: frame) fails :damaged
    }
  }
}

test "a forged run is refused, or still gives the right counts" {
  (file, run) = small_run()
  packed = pack(file, run)
  frame = each<Int?>(none, 1)
  expected = if frame is some(k) { run.pixels(file, k) } else { file[..] }
  for at in 0..packed.size {
    var forged = copy packed
    forged[at] ^= 1 << (at % 8)
    restored = unpacked(resealed(forged), frame: frame) catch _ { continue }
    expect restored == expected
  }
}

test "a frame without rings falls back to neighbors, among frames that use sensitivities" {
  scene = Scene { width: 64, height: 64, rings: 3, background: 1000.0 }
  var images = List.filled_by(6, frame => Scene { ..scene, frame }.expose_through(patchy).image)
  images[2] = Image.filled_by(64, 64, (x, y) => i32(9 * x + y))
  (file, run) = run_of(images)
  packed = checked_pack(file, run)
  stored = run_archive.parse(packed)
  for k in 0..6 {
    method = stored.frame(k).method
    expect if k == 2 { method is :neighbors(_) } else { method is :uneven_rings(_, _) }
  }
}

type DrawnSide = Int where 1 <= it <= 24
data DrawnExposure { ground: Ground<u8>, odd_pixels: List<(u16, i32)> }

fn drawn_frame(scene: Scene, exposure: DrawnExposure) -> Image {
  var image = exposure.ground.draw(scene.width, scene.height, scene.frame, beam => {
    scene.expose_through((x, y) => F64(beam) * patchy(x, y)).image
  })

  for (place, count) in exposure.odd_pixels { image.pixels[place % image.pixels.size] = count }
  image
}

test "frames may differ in any way, and a named gap is masked in all of them" (
  width: DrawnSide,
  height: DrawnSide,
  exposures: [DrawnExposure; 5],
  which: u16?,
) {
  images = List.filled_by(5, frame => {
    drawn_frame(Scene { width, height, frame, rings: 2 }, exposures[frame])
  })

  gap = which.map(place => images[0].pixels[place % (width * height)])
  (file, run) = run_of(images)
  packed = checked_pack(file, run, gap.map(count => i128(count)))
  stored = run_archive.parse(packed)
  for k, image in images {
    for y, masked in stored.frame(k).masks() {
      for span in masked.spans() {
        expect image.row(y)[span.start..span.end].all(pixel => some(pixel) != gap)
      }
    }
  }
}
