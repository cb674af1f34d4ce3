// Turns a run of frames into one packed file.
import parallel
import ./archive { Archive }
import ./image { Layout, TooWide }
import ./mask
import ./packer { FailedCheck, restores }
import ./range_coder { Encoder }
import ./run_archive { Coded, Draft }
import ./runs { Run }
import ./shared_mask

// `gap` is masked in every frame.
pub fn pack(file: [u8], run: Run, gap: i128? = none) -> List<u8> fails TooWide | FailedCheck {
  require run.end() <= file.size
  claim if succeeds { restores(result, file) }

  fitted = run.fitted_to(file)
  alone = parallel.filled_by(run.count(), k => packer.pack(run.pixels(file, k), run.layout, gap))
  packed = smallest_packing(file, fitted, alone)
  if not restores(packed, file) { fail FailedCheck {} }
  packed
}

// Starts from each frame as it packs alone. Whatever the frames share has to pay for itself.
fn smallest_packing(file: [u8], run: Run, alone: [List<u8>]) -> List<u8> {
  plain = Draft {
    frames: alone.map(image => Coded { shares_mask: false, bytes: archive.as_frame(image) }),
  }

  sharing = with_shared_mask(plain, run.layout, common_mask(plain, run.layout))
  run_archive.write(file, run, if sharing.size() < plain.size() { sharing } else { plain })
}

fn parsed(plain: Draft, frame: Int, layout: Layout) -> Archive {
  archive.parse_frame(plain.frames[frame].bytes, layout) catch _ { panic("it was checked") }
}

// This many frames, from all along the run, choose the shared mask.
const mask_voters = 32

fn common_mask(plain: Draft, layout: Layout) -> List<mask.Row> {
  count = plain.frames.size
  voters = min(count, mask_voters)
  shared_mask.common_to(
    parallel.filled_by(voters, i => parsed(plain, i * count / voters, layout).masks())
  )
}

fn with_shared_mask(plain: Draft, layout: Layout, shared: [mask.Row]) -> Draft {
  var encoder = Encoder()
  mask.write(edit encoder, shared)
  frames = parallel.filled_by(plain.frames.size, k => {
    frame = parsed(plain, k, layout)
    var own = Encoder(), bytes = List<u8>()
    shared_mask.write(edit own, frame.masks(), shared)
    archive.put_pixels(edit bytes, own, frame.method, frame.strips)
    bytes.put_le32(frame.checksum)
    if bytes.size < plain.frames[k].bytes.size {
      Coded { shares_mask: true, bytes }
    } else {
      plain.frames[k]
    }
  })

  Draft { coded_shared_mask: encoder.finish(), frames }
}
