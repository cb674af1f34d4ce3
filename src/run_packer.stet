// Turns a run of frames into one packed file.
import parallel
import ./archive { Archive, least_saved_as_frame }
import ./calibration { Calibration }
import ./image { Layout, TooWide }
import ./mask
import ./packer { FailedCheck, restores }
import ./pixel_totals { Frame }
import ./range_coder { Encoder }
import ./rounding
import ./run_archive { Coded, Draft }
import ./runs { Run }
import ./sensitivity { Sensitivity }
import ./shared_mask
import ./strips { Method }

// `gap` is masked in every frame.
pub fn pack(file: [u8], run: Run, gap: i128? = none) -> List<u8> fails TooWide | FailedCheck {
  require run.end() <= file.size
  claim if succeeds { restores(result, file) }
  claim if succeeds {
    result.size <= one_by_one(file, run, gap).sum(image => image.size) + run.other_bytes(file) + 32
  }

  fitted = run.fitted_to(file)
  packed = smallest_packing(file, fitted, one_by_one(file, run, gap))
  if not restores(packed, file) { fail FailedCheck {} }
  packed
}

fn one_by_one(file: [u8], run: Run, gap: i128?) -> List<List<u8>> {
  parallel.filled_by(run.count(), k => packer.pack(run.pixels(file, k), run.layout, gap))
}

// Starts from each frame as it packs alone. Whatever the frames share has to pay for itself.
//
// So the 32 bytes are the most that a run which shares nothing can add. Writing it takes up to 33,
// and 2 to share nothing. Each frame adds up to 10 but saves at least 13, and there's at least one:
// 33 + 2 + 10 - 13 = 32. run_archive and archive have the parts of those numbers.
fn smallest_packing(file: [u8], run: Run, alone: [List<u8>]) -> List<u8> {
  require alone.size == run.count()
  claim if succeeds {
    result.size <= alone.sum(image => image.size) + run.other_bytes(file) + 32
  }

  plain = plain_draft(alone)
  shared = common_mask(plain, run.layout)
  even = smaller(plain, with_shared_mask(plain, run.layout, shared))
  best = smaller(even, with_sensitivity(file, run, plain, even, shared))
  run_archive.write(file, run, best)
}

fn plain_draft(alone: [List<u8>]) -> Draft {
  claim result.size() + least_saved_as_frame * alone.size
    <= alone.sum(image => image.size) + run_archive.bytes_to_share_nothing

  var frames = List<Coded>()
  for k, image in alone {
    invariant frames.sum(frame => frame.bytes.size) + least_saved_as_frame * k
      <= alone[..k].sum(done => done.size)

    frames.push(Coded { shares_mask: false, bytes: archive.as_frame(image) })
  }

  Draft { frames }
}

fn smaller(take first: Draft, take other: Draft?) -> Draft {
  claim result.size() <= (old first).size()

  second = other else return first
  if second.size() < first.size() { second } else { first }
}

fn parsed(plain: Draft, frame: Int, layout: Layout) -> Archive {
  require layout.start == 0

  archive.parse_frame(plain.frames[frame].bytes, layout) catch _ { panic("it was checked") }
}

// This many frames, from all along the run, choose the shared mask.
const mask_voters = 32

fn common_mask(plain: Draft, layout: Layout) -> List<mask.Row> {
  count = plain.frames.size
  voters = min(count, mask_voters)
  shared_mask.common_to(
    parallel.filled_by(voters, i => parsed(plain, i * count / voters, layout).masks())
  )
}

fn with_shared_mask(plain: Draft, layout: Layout, shared: [mask.Row]) -> Draft {
  var encoder = Encoder()
  mask.write(edit encoder, shared)
  frames = parallel.filled_by(plain.frames.size, k => {
    frame = parsed(plain, k, layout)
    shorter(plain.frames[k], coded(frame, shared, frame.method, frame.strips))
  })

  Draft { coded_shared_mask: encoder.finish(), frames }
}

// Returns `even` with sensitivities, which each frame uses if that makes it smaller.
fn with_sensitivity(file: [u8], run: Run, plain: Draft, even: Draft, shared: [mask.Row]) -> Draft? {
  found = parallel.filled_by(run.count(), k => {
    if parsed(plain, k, run.layout).method is :rings(pattern) { some(pattern) } else { none }
  })

  Calibration { sensitivity, patterns } = try calibration.calibrate(found, k => Frame {
    image: run.layout.read(run.pixels(file, k)),
    masks: parsed(plain, k, run.layout).masks(),
  })

  coded_sensitivity = pack_sensitivity(sensitivity, run.layout)
  if not run_archive.can_hold(coded_sensitivity, run.layout) { return none }

  kept = Frozen.of(sensitivity)
  frames = parallel.filled_by(run.count(), k => {
    frame = parsed(plain, k, run.layout)
    method = Method.uneven_rings(patterns[k], kept)
    pixels = strips.encode(run.layout.read(run.pixels(file, k)), frame.masks(), method)
    against = if even.frames[k].shares_mask { some(shared) } else { none }
    shorter(even.frames[k], coded(frame, against, method, pixels))
  })

  Draft { ..even, coded_sensitivity, frames }
}

fn pack_sensitivity(sensitivity: Sensitivity, frame: Layout) -> List<u8> {
  layout = run_archive.layout_of_roots(frame)
  var roots = List.filled(layout.end(), u8(0))
  layout.pixel_type.write(sensitivity.roots.pixels, edit roots)
  packed = packer.pack(roots, layout, rounding.unmeasured)
  run_archive.sensitivity_section(sensitivity.fraction_bits, packed)
}

// Codes a frame again, with the mask that it had alone.
fn coded(frame: Archive, shared: [mask.Row]?, method: Method, pixels: [List<u8>]) -> Coded {
  var encoder = Encoder(), bytes = List<u8>()
  match shared {
    some(rows) => shared_mask.write(edit encoder, frame.masks(), rows)
    none => mask.write(edit encoder, frame.masks())
  }

  archive.put_pixels(edit bytes, encoder, method, pixels)
  bytes.put_le32(frame.checksum)
  Coded { shares_mask: shared is not none, bytes }
}

fn shorter(first: Coded, take second: Coded) -> Coded {
  if second.bytes.size < first.bytes.size { second } else { first }
}
