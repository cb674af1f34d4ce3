// Turns a run of frames into one packed file.
//
// Each frame is first packed alone, and those make a draft that shares nothing. A second draft
// shares a mask, and a third adds sensitivities to the better of those. The smallest is written.
import parallel
import ./archive { Archive, least_saved_as_frame }
import ./bands { Pattern }
import ./calibration { Calibration }
import ./image { Layout, TooWide }
import ./mask
import ./packer { FailedCheck, restores }
import ./pixel_totals { Frame }
import ./range_coder { Encoder }
import ./rounding
import ./run_archive { CodedFrame, Draft }
import ./runs { Run }
import ./sensitivity { Sensitivity }
import ./shared_mask
import ./strips { Method }

// `gap` is masked in every frame.
pub fn pack(file: [u8], run: Run, gap: i128? = none) -> List<u8> fails TooWide | FailedCheck {
  require run.end() <= file.size
  claim if succeeds { restores(result, file) }
  claim if succeeds {
    result.size <= one_by_one(file, run, gap).sum(image => image.size) + run.other_bytes(file) + 32
  }

  fitted = run.fitted_to(file)
  packed = smallest_packing(file, fitted, one_by_one(file, run, gap))
  if not restores(packed, file) { fail FailedCheck {} }
  packed
}

fn one_by_one(file: [u8], run: Run, gap: i128?) -> List<List<u8>> {
  parallel.filled_by(run.count(), k => packer.pack(run.pixels(file, k), run.layout, gap))
}

// Starts from each frame as it packs alone. Whatever the frames share has to pay for itself.
//
// So the 32 bytes are the most that a run which shares nothing can add. Writing it takes up to 33,
// and 2 to share nothing. Each frame adds up to 10 but saves at least 13, and there's at least one:
// 33 + 2 + 10 - 13 = 32. run_archive and archive have the parts of those numbers.
fn smallest_packing(file: [u8], run: Run, alone: [List<u8>]) -> List<u8> {
  require alone.size == run.count()
  claim if succeeds {
    result.size <= alone.sum(image => image.size) + run.other_bytes(file) + 32
  }

  unshared = unshared_draft(alone)
  lone = LoneFrames { layout: run.layout, coded: unshared.frames }
  shared = common_mask(lone)
  uncalibrated = smaller_draft(unshared, with_shared_mask(lone, shared))
  best = smaller_draft(uncalibrated, with_sensitivity(file, run, lone, uncalibrated, shared))
  run_archive.write(file, run, best)
}

fn unshared_draft(alone: [List<u8>]) -> Draft {
  claim result.size() + least_saved_as_frame * alone.size
    <= alone.sum(image => image.size) + run_archive.bytes_to_share_nothing

  var frames = List<CodedFrame>()
  for k, image in alone {
    invariant frames.sum(frame => frame.bytes.size) + least_saved_as_frame * k
      <= alone[..k].sum(done => done.size)

    frames.push(CodedFrame { shares_mask: false, bytes: archive.as_frame(image) })
  }

  Draft { frames }
}

fn smaller_draft(take first: Draft, take other: Draft?) -> Draft {
  claim result.size() <= (old first).size()

  second = other else return first
  if second.size() < first.size() { second } else { first }
}

fn smaller_frame(first: CodedFrame, take second: CodedFrame) -> CodedFrame {
  if second.bytes.size < first.bytes.size { second } else { first }
}

// The frames as each packed alone, which is where later drafts get their masks and their rings.
// They stay packed to save memory, since a parsed frame has a second copy of its strips, and its
// mask can be far larger. So each step parses the frame that it's on, which decodes no pixels.
type LoneFrames { layout: Layout, coded: [CodedFrame] } where layout.start == 0

fn LoneFrames.parse(self, frame: Int) -> Archive {
  archive.parse_frame(@coded[frame].bytes, @layout) catch _ { panic("it was checked") }
}

fn LoneFrames.masks(self, frame: Int) -> List<mask.Row> { @parse(frame).masks() }

fn LoneFrames.rings(self, frame: Int) -> Pattern? {
  if @parse(frame).method is :rings(pattern) { some(pattern) } else { none }
}

// This many frames, from all along the run, choose the shared mask.
const mask_voters = 32

fn common_mask(lone: LoneFrames) -> List<mask.Row> {
  count = lone.coded.size
  voters = min(count, mask_voters)
  shared_mask.common_to(parallel.filled_by(voters, i => lone.masks(i * count / voters)))
}

// Returns a draft with this mask, which each frame uses if that makes it smaller.
fn with_shared_mask(lone: LoneFrames, shared: [mask.Row]) -> Draft {
  var encoder = Encoder()
  mask.write(edit encoder, shared)
  frames = parallel.filled_by(lone.coded.size, k => {
    frame = lone.parse(k)
    smaller_frame(lone.coded[k], recode(frame, shared, frame.method, frame.strips))
  })

  Draft { coded_shared_mask: encoder.finish(), frames }
}

fn calibrate(file: [u8], run: Run, lone: LoneFrames) -> Calibration? {
  found = parallel.filled_by(run.count(), k => lone.rings(k))
  calibration.calibrate(found, k => Frame {
    image: run.layout.read(run.pixels(file, k)),
    masks: lone.masks(k),
  })
}

// Returns the draft with sensitivities, which each frame uses if that makes it smaller.
fn with_sensitivity(
  file: [u8],
  run: Run,
  lone: LoneFrames,
  draft: Draft,
  shared: [mask.Row],
) -> Draft? {
  Calibration { sensitivity, patterns } = try calibrate(file, run, lone)
  coded_sensitivity = pack_sensitivity(sensitivity, run.layout)
  if not run_archive.can_hold(coded_sensitivity, run.layout) { return none }

  kept = Frozen.of(sensitivity)
  frames = parallel.filled_by(run.count(), k => {
    frame = lone.parse(k)
    method = Method.uneven_rings(patterns[k], kept)
    pixels = strips.encode(run.layout.read(run.pixels(file, k)), frame.masks(), method)
    against = if draft.frames[k].shares_mask { some(shared) } else { none }
    smaller_frame(draft.frames[k], recode(frame, against, method, pixels))
  })

  Draft { ..draft, coded_sensitivity, frames }
}

fn pack_sensitivity(sensitivity: Sensitivity, frame: Layout) -> List<u8> {
  layout = run_archive.layout_of_roots(frame)
  var roots = List.filled(layout.end(), u8(0))
  layout.pixel_type.write(sensitivity.roots.pixels, edit roots)
  packed = packer.pack(roots, layout, rounding.unmeasured)
  run_archive.sensitivity_section(sensitivity.fraction_bits, packed)
}

// Codes a frame again, with the mask that it had alone.
fn recode(frame: Archive, shared: [mask.Row]?, method: Method, pixels: [List<u8>]) -> CodedFrame {
  var encoder = Encoder(), bytes = List<u8>()
  match shared {
    some(rows) => shared_mask.write(edit encoder, frame.masks(), rows)
    none => mask.write(edit encoder, frame.masks())
  }

  archive.put_pixels(edit bytes, encoder, method, pixels)
  bytes.put_le32(frame.checksum)
  CodedFrame { shares_mask: shared is not none, bytes }
}
