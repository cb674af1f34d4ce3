// Turns an image file into a packed one.
import parallel
import ./archive
import ./banding
import ./blanks
import ./gaps
import ./image { Image, Layout, TooWide }
import ./mask
import ./search
import ./strips { Method }
import ./unpacker

// The packed bytes didn't unpack to the original, which would take a bug or faulty memory.
pub data FailedCheck {}

// Every pixel whose count is `gap` is masked, even if that makes the file larger.
pub fn pack(file: [u8], layout: Layout, gap: i128? = none) -> List<u8> fails TooWide | FailedCheck {
  require layout.end() <= file.size
  claim if succeeds { restores(result, file) }
  claim if succeeds {
    result.size <= size_by_neighbors(file, layout.fitted_to(file), gap)
  }

  packed = smallest_packing(file, layout.fitted_to(file), gap)
  if not restores(packed, file) { fail FailedCheck {} }
  packed
}

// Looking for rings never costs a byte more than this.
spec fn size_by_neighbors(file: [u8], layout: Layout, gap: i128?) -> Int {
  pixels = layout.read(file)
  pack_by_neighbors(file, layout, pixels, gaps.find(pixels, marker_for(layout, gap))).size
}

fn marker_for(layout: Layout, gap: i128?) -> i32? { layout.coded_type().pixel_for(try gap) }

pub fn restores(packed: [u8], file: [u8]) -> Bool {
  var rest = file
  unpacker.parse(packed).decode(piece => {
    rest = rest.strip_prefix(piece.bytes()) else fail FailedCheck {}
  }) catch _ {
    return false
  }

  rest.is_empty()
}

// Packs the image both ways, since only that tells for sure whether its rings are useful.
fn smallest_packing(file: [u8], layout: Layout, gap: i128?) -> List<u8> {
  claim result.size <= size_by_neighbors(file, layout, gap)

  image = layout.read(file)
  masks = gaps.find(image, marker_for(layout, gap))
  (by_rings, by_neighbors) = parallel.both_complete(
    () => pack_by_rings(file, layout, image, masks),
    () => pack_by_neighbors(file, layout, image, masks),
  )

  if by_rings.size < by_neighbors.size { by_rings } else { by_neighbors }
}

fn pack_by_rings(file: [u8], layout: Layout, image: Image, masks: [mask.Row]) -> List<u8> {
  proved require mask.is_mask_of(masks, image)
  claim before pack_by(_, _, _, _, used) { mask.is_within(masks, used) }

  plain = fit_and_pack(file, layout, image, masks)
  wider = blanks.add_voids(masks, image) else return plain
  without_voids = fit_and_pack(file, layout, image, wider)
  if without_voids.size < plain.size { without_voids } else { plain }
}

fn fit_and_pack(file: [u8], layout: Layout, image: Image, masks: [mask.Row]) -> List<u8> {
  proved require mask.is_mask_of(masks, image)

  pattern = banding.fit(image, masks, search.find(image, masks))
  wider = blanks.add_to(masks, image, pattern)
    else return pack_by(:rings(pattern), file, layout, image, masks)

  // The blanks pulled on the center and lowered the averages.
  pack_by(:rings(banding.fit(image, wider, search.find(image, wider))), file, layout, image, wider)
}

fn pack_by_neighbors(file: [u8], layout: Layout, image: Image, masks: [mask.Row]) -> List<u8> {
  proved require mask.is_mask_of(masks, image)

  pack_by(:neighbors(strips.best_predictor(image, masks)), file, layout, image, masks)
}

fn pack_by(
  method: Method,
  file: [u8],
  layout: Layout,
  image: Image,
  masks: [mask.Row],
) -> List<u8> {
  // However the gaps were guessed, the mask never changes a count.
  proved require mask.is_mask_of(masks, image)

  archive.write(file, layout, masks, method, strips.encode(image, masks, method))
}
